// Approving and canceling changes. positions.tests has those that add and remove positions.
import tasks
import server/scenarios { day, move_clock, wait }
import /src/main { with_server }
import /src/replies { outcome }
import /src/studio { hire, new_duck, new_gear, new_shell, new_spring, old_duck, replacing }

with studio

// ## Approvals

test "a spring, a gear and a shell that need each other only start together" {
  with_server(() => {
    team = studio.open()
    _ = (
      team.forbid("SPRING-2", "GEAR-1"),
      team.forbid("GEAR-2", "SHELL-1"),
      team.forbid("SHELL-2", "SPRING-1"),
    )
    for swaps in [
      [new_spring][..],
      [new_gear],
      [new_shell],
      [new_spring, new_gear],
      [new_gear, new_shell],
    ] {
      expect outcome(team.enact("2027-04-01", swaps)) == "409 incompatible"
    }

    expect team.list("DUCK", "2027-04-01") == old_duck
    approved = team.enact("2027-04-01", [new_spring, new_gear, new_shell])
    expect approved.text_at("status") == "approved"
    expect outcome(team.decide(approved.int_at("id"), "approve")) == "409 wrong_status"
    expect team.list("DUCK", "2027-03-31") == old_duck
      and team.list("DUCK", "2027-04-01") == new_duck
    expect team.list("CRAB", "2027-04-01") == "GEAR-2 x8, MOTOR x2, SCREW x9, SPRING-2 x2"
    expect team.lead.get("/parts/MOTOR?on=2027-04-01").text_at("recipe.0.part") == "SPRING-2"
  })
}

// A link binds only its own change.
test "a change may bring in one of another's linked parts early, if no incompatibility forbids it" {
  with_server(() => {
    team = studio.open()
    expect team.enact("2027-04-01", [new_spring, new_gear]).status() == 200
    expect team.enact("2027-03-15", [new_spring]).status() == 200
    expect team.list("MOTOR", "2027-03-15") == "GEAR-1 x3, SCREW x2, SPRING-2 x1"
  })
}

test "a change is refused for a clash on the last date there is" {
  with_server(() => {
    team = studio.open()
    _ = team.forbid("SPRING-2", "SHELL-2")
    expect team.enact("9999-12-31", [new_shell]).status() == 200
    expect team.enact("2027-03-02", [new_spring]).json_at("details")
      == `{"toy":"DUCK","on":"9999-12-31","first":"SHELL-2","second":"SPRING-2"}`
  })
}

test "two changes can't fill one position on one day, and an assembly can't contain itself" {
  with_server(() => {
    team = studio.open()
    expect team.enact("2027-04-01", [new_spring]).status() == 200
    refused = team.enact("2027-04-01", [new_gear, replacing("MOTOR", "spring", "SPRING-1", 2)])
    expect outcome(refused) == "409 position_taken"
      and refused.text_at("details.position") == "spring"
    expect outcome(team.enact("2027-05-01", [replacing("MOTOR", "gear", "MOTOR", 1)]))
      == "409 contains_itself"
    expect team.list("MOTOR", "2027-05-01") == "GEAR-1 x3, SCREW x2, SPRING-2 x1"
  })
}

test "a change may bring a count up to its limit, and a list past that is refused and not cut" {
  with_server(() => {
    team = studio.open()
    _ = team.add("assembly", "BAG", [("screws", "SCREW", 1_000_000)])
    expect team.enact("2027-03-02", [replacing("BAG", "screws", "SCREW", 1)]).status() == 200
    move_clock(day)
    expect team.add("toy", "RATTLE", [("bags", "BAG", 2_000)]).status() == 201
    expect outcome(team.lead.get("/parts/RATTLE/list?on=2027-03-01")) == "409 too_large"

    expect outcome(team.enact("2027-04-01", [replacing("BAG", "screws", "SCREW", 500_001)]))
      == "409 too_large"
    expect team.enact("2027-04-01", [replacing("BAG", "screws", "SCREW", 500_000)]).status() == 200
    expect team.list("RATTLE", "2027-04-01") == "BAG x2000, SCREW x1000000000"
  })
}

test "a toy that's already unbuildable blocks neither its repair nor other changes" {
  with_server(() => {
    team = studio.open()
    expect team.enact("2027-04-01", [new_shell]).status() == 200
    _ = team.forbid("SHELL-2", "SPRING-1")
    expect team.lead.get("/outlook").text_at("first_unbuildable_on") == "2027-04-01"
    expect team.enact("2027-03-10", [new_gear]).status() == 200
    expect outcome(team.enact("2027-03-31", [new_shell])) == "409 incompatible"
    expect team.enact("2027-04-01", [new_spring]).status() == 200
    expect team.lead.get("/outlook").json_at("first_unbuildable_on") == "null"
  })
}

test "a change can't put an incompatible part in a toy that has that clash already" {
  with_server(() => {
    team = studio.open()
    _ = team.add("assembly", "MOTOR-2", [("spring", "SPRING-1", 1)])
    cause = team.enact("2027-04-01", [new_shell]).int_at("id")
    _ = team.forbid("SHELL-2", "SPRING-1")
    for swap in [
      new_shell,
      replacing("MOTOR", "screws", "SHELL-2", 1),
      replacing("MOTOR", "spring", "SPRING-1", 2),
      replacing("DUCK", "motor", "MOTOR-2", 1),
    ] {
      refused = team.enact("2027-05-01", [swap])
      expect outcome(refused) == "409 incompatible"
      expect refused.text_at("error") == "DUCK would hold both SHELL-2 and SPRING-1 on 2027-05-01"
    }

    expect team.decide(cause, "cancel").status() == 200
    expect team.lead.get("/outlook").json_at("first_unbuildable_on") == "null"
  })
}

// ## Cancellations

test "a change records who approved it, and who canceled it" {
  with_server(() => {
    team = studio.open()
    approved = team.enact("2027-04-01", [new_spring])
    expect approved.int_at("approved_by") == 4 and approved.json_at("closed_by") == "null"
    canceled = hire("lead").post("/changes/1/cancel", "")
    expect canceled.int_at("approved_by") == 4 and canceled.int_at("closed_by") == 5
  })
}

test "only an approved change can be canceled, and that leaves its neighbors whole" {
  with_server(() => {
    team = studio.open()
    waiting = team.proposed("2027-04-01", [new_spring])
    rejected = team.proposed("2027-04-01", [new_spring])
    canceled = team.proposed("2027-04-01", [new_spring])
    expect team.enact("2027-04-01", [new_gear, new_shell]).status() == 200
    for (id, verdict) in [(rejected, "reject"), (canceled, "approve"), (canceled, "cancel")] {
      expect team.decide(id, verdict).status() == 200
    }

    expect team.enact("2027-04-01", [new_spring]).status() == 200
    for id in [waiting, rejected, canceled] {
      expect outcome(team.decide(id, "cancel")) == "409 wrong_status"
    }

    expect team.list("DUCK", "2027-04-01") == new_duck
  })
}

test "a change can't be canceled while a later one relies on it" {
  with_server(() => {
    team = studio.open()
    _ = team.forbid("SPRING-2", "GEAR-1")
    gear = team.enact("2027-04-01", [new_gear]).int_at("id")
    later = team.enact("2027-05-01", [new_spring, new_shell]).int_at("id")
    expect team.decide(gear, "cancel").text_at("details.on") == "2027-05-01"
    expect team.list("DUCK", "2027-05-01") == new_duck

    expect team.decide(later, "cancel").status() == 200
      and team.decide(gear, "cancel").status() == 200
    expect team.list("DUCK", "2027-05-01") == old_duck
    expect outcome(team.decide(gear, "approve")) == "409 wrong_status"
  })
}

test "a change can't be approved or canceled once its first day has begun" {
  with_server(() => {
    team = studio.open()
    started = team.enact("2027-03-02", [new_spring]).int_at("id")
    waiting = team.proposed("2027-03-02", [new_gear])
    wait(7h)
    expect outcome(team.decide(waiting, "approve")) == "409 too_late"
    expect outcome(team.decide(started, "cancel")) == "409 too_late"
    expect team.list("MOTOR", "2027-03-02") == "GEAR-1 x3, SCREW x2, SPRING-2 x1"
  })
}

// ## At the same moment

test "when steps that would clash together are taken at once, only one is" {
  with_server(() => {
    team = studio.open()
    _ = (
      team.forbid("SPRING-2", "SHELL-2"),
      team.forbid("GEAR-2", "SHELL-2"),
      team.forbid("GEAR-2", "SPRING-2"),
    )
    ids = [new_spring, new_gear, new_shell].map(swap => team.proposed("2027-04-01", [swap]))
    outcomes = simulate(only: [], () => tasks.map_index(4, at => {
      if at < 3 { return outcome(team.decide(ids[at], "approve")) }
      outcome(team.add("toy", "HEN", [("motor", "MOTOR", 1), ("shell", "SHELL-2", 1)]))
    }))

    // The hen and the duck's new shell don't clash with each other.
    expect outcomes[..3].sorted() == ["200", "409 incompatible", "409 incompatible"]
    expect outcomes[3] == if outcomes[2] == "200" { "201" } else { "409 incompatible" }
    expect team.lead.get("/outlook").json_at("first_unbuildable_on") == "null"
  })
}

test "a change isn't canceled at the same moment as one that relies on it is approved" {
  with_server(() => {
    team = studio.open()
    _ = team.forbid("SPRING-2", "GEAR-1")
    gear = team.enact("2027-04-01", [new_gear]).int_at("id")
    steps = [(gear, "cancel"), (team.proposed("2027-05-01", [new_spring]), "approve")]
    outcomes = simulate(
      only: [],
      () => tasks.map_index(2, at => outcome(team.decide(steps[at].0, steps[at].1))),
    )
    expect outcomes.sorted() == ["200", "409 incompatible"]
    expect team.lead.get("/outlook").json_at("first_unbuildable_on") == "null"
  })
}
