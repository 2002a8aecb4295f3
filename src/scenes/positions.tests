// Changes that add and remove positions.
import tasks
import server/scenarios { day, move_clock }
import /src/main { with_server }
import /src/replies {
  clash, differences, emptied, outcome, position_at_fault, refusal, touched_batches,
}
import /src/studio {
  Studio, added_body, added_washer, adding, march, new_gear, new_shell, new_spring, removing,
  replacing, washers_for_screws,
}

with studio

const entered_motor: Str = "spring, gear, screws"

// Change 1 replaces the gear that change 2 has by then removed.
fn propose_gear_and_its_removal(team: Studio) {
  expect team.propose(march(20), [new_gear]).status() == 201
  expect team.propose(march(10), [removing("MOTOR", "gear"), new_spring]).status() == 201
}

const gear_is_absent: Str = "409 position_absent MOTOR gear 2027-03-20 1"

test "a change adds and removes positions, from its first day and once it's approved" {
  with_server(() => {
    team = studio.open()
    for on in [9, 10] { expect team.plan("CRAB", 100, march(on)).status() == 201 }
    expect team.propose(march(10), washers_for_screws).status() == 201
    expect team.positions("MOTOR", march(10)) == entered_motor
    impact = team.lead.get("/changes/1/impact")
    expect touched_batches(impact) == [2]
    expect differences(impact, 0) == ["CLIP 0 200", "SCREW 900 500", "WASHER 0 400"]

    expect team.decide(1, "approve").status() == 200
    expect team.batch_list(1) == "2027-03-09: GEAR-1 x600, MOTOR x200, SCREW x900, SPRING-1 x200"
    expect team.batch_list(2)
      == "2027-03-10: CLIP x200, GEAR-1 x600, MOTOR x200, SCREW x500, SPRING-1 x200, WASHER x400"
    expect not team.lead.get("/parts/DUCK/list?on={march(10)}").contains("SCREW")
    expect team.positions("MOTOR", march(10)) == "spring, gear, clip, washer"

    expect team.enact(march(20), [adding("MOTOR", "screws", "SCREW", 2)]).status() == 200
    expect team.positions("MOTOR", march(20)) == "spring, gear, screws, clip, washer"
  })
}

test "added positions are in byte order, and each belongs to its own assembly" {
  with_server(() => {
    team = studio.open()
    added =
      ["垫圈", "b", "é", "a", "Z", "Shell", "gear"].map(name => adding("TOP", name, "CLIP", 1))
    expect team.enact(march(2), added + [adding("DUCK", "a", "CLIP", 1)]).status() == 200
    expect team.positions("TOP", march(2)) == "shell, Shell, Z, a, b, gear, é, 垫圈"
    expect team.positions("DUCK", march(2)) == "motor, shell, a"
  })
}

test "a day that has begun neither gains nor loses a position" {
  with_server(() => {
    team = studio.open()
    expect team.enact(march(2), washers_for_screws).status() == 200
    expect team.enact(march(3), [added_body]).status() == 200
    for item in [
      removing("MOTOR", "gear"),
      adding("MOTOR", "gear", "GEAR-2", 4),
      removing("TOP", "shell"),
    ] {
      expect team.propose(march(2), [item]).status() == 201
    }

    move_clock(day * 3)
    expect outcome(team.decide(1, "cancel")) == "409 too_late"
    for id in 3..=5 { expect outcome(team.decide(id, "approve")) == "409 too_late" }
    expect team.positions("MOTOR", march(1)) == entered_motor
    expect team.positions("MOTOR", march(2)) == "spring, gear, clip, washer"

    // As with a taken position, there's no design to show for a misfit or an empty recipe.
    expect team.lead.get("/changes/3/impact").text_at("refusal.code") == "too_late"
    for id in [4, 5] {
      expect outcome(team.lead.get("/changes/{id}/impact")) == "409 too_late"
    }
  })
}

// ## Clashes

test "an added part clashes from the day that it's added until the day that it's removed" {
  with_server(() => {
    team = studio.open()
    _ = team.forbid("WASHER", "SHELL-2")
    expect team.enact(march(10), [added_washer]).status() == 200
    expect clash(team.enact(march(20), [new_shell])) == "409 incompatible DUCK 2027-03-20"
    expect clash(team.add("toy", "HEN", [("motor", "MOTOR", 1), ("shell", "SHELL-2", 1)]))
      == "409 incompatible HEN 2027-03-10"

    expect team.enact(march(15), [removing("MOTOR", "washer")]).status() == 200
    expect team.decide(2, "approve").status() == 200
    expect clash(team.decide(3, "cancel")) == "409 incompatible DUCK 2027-03-20"
  })
}

test "an add can't feed a standing clash, and a remove can end one" {
  with_server(() => {
    team = studio.open()
    _ = team.forbid("SCREW", "SHELL-1")
    expect team.unbuildable() == ["2027-03-01 DUCK SCREW SHELL-1"]
    expect clash(team.enact(march(5), [adding("DUCK", "spare", "SCREW", 1)]))
      == "409 incompatible DUCK 2027-03-05"

    expect team.enact(march(5), [removing("MOTOR", "screws")]).status() == 200
    expect team.lead.get("/parts/DUCK/list?on={march(4)}").json_at("clashes")
      == `[{"first":"SCREW","second":"SHELL-1"}]`
    expect team.lead.get("/parts/DUCK/list?on={march(5)}").json_at("clashes") == "[]"
    expect team.plan("DUCK", 1, march(5)).status() == 201
  })
}

// ## Misfits and empty recipes

test "a decision is refused if it would spoil the fit of a later change" {
  with_server(() => {
    team = studio.open()
    propose_gear_and_its_removal(team)
    expect team.decide(1, "approve").status() == 200
    expect position_at_fault(team.lead.get("/changes/2/impact")) == gear_is_absent
    refused = team.decide(2, "approve")
    expect position_at_fault(refused) == gear_is_absent
      and refused.json_at("details.change") == `"1"`
    expect team.list("MOTOR", march(10)) == "GEAR-1 x3, SCREW x2, SPRING-1 x1"

    expect team.decide(1, "cancel").status() == 200 and team.decide(2, "approve").status() == 200
    expect team.enact(march(25), [adding("MOTOR", "gear", "GEAR-2", 2)]).status() == 200
    expect position_at_fault(team.decide(2, "cancel"))
      == "409 position_exists MOTOR gear 2027-03-25 3"
  })
}

test "changes that add one name mean one position" {
  with_server(() => {
    team = studio.open()
    for on in [10, 5, 10] {
      expect team.propose(march(on), [added_washer]).status() == 201
    }

    is_absent = "409 position_absent MOTOR washer 2027-03-20 4"
    expect position_at_fault(team.enact(march(20), [replacing("MOTOR", "washer", "WASHER", 3)]))
      == is_absent
    expect team.decide(1, "approve").status() == 200 and team.decide(4, "approve").status() == 200
    expect position_at_fault(team.decide(2, "approve"))
      == "409 position_exists MOTOR washer 2027-03-10 1"
    expect outcome(team.decide(3, "approve")) == "409 position_taken"
    expect position_at_fault(team.decide(1, "cancel")) == is_absent

    for on in [15, 20] { expect team.plan("DUCK", 10, march(on)).status() == 201 }
    impact = team.lead.get("/changes/1/impact")
    expect touched_batches(impact) == [1] and differences(impact, 0) == ["WASHER 0 10"]

    expect team.decide(4, "cancel").status() == 200 and team.decide(1, "cancel").status() == 200
    for on in [1, 5, 10, 20] { expect team.positions("MOTOR", march(on)) == entered_motor }
  })
}

test "no decision leaves a recipe empty" {
  with_server(() => {
    team = studio.open()
    (no_shell, is_empty) = (removing("TOP", "shell"), "409 empty_recipe TOP 2027-03-10")
    expect emptied(team.enact(march(10), [no_shell])) == is_empty
    expect emptied(team.lead.get("/changes/1/impact")) == is_empty
    expect team.enact(march(10), [added_body]).status() == 200
    expect team.decide(1, "approve").status() == 200
    expect team.list("TOP", march(10)) == "SHELL-2 x1"
    expect emptied(team.decide(2, "cancel")) == is_empty

    // Without change 2, the top would have no parts.
    _ = team.plan("TOP", 10, march(10))
    expect differences(team.lead.get("/changes/2/impact"), 0) == ["SHELL-2 0 10"]

    expect team.decide(1, "cancel").status() == 200 and team.decide(2, "cancel").status() == 200
    expect team.enact(march(10), [no_shell, added_body]).status() == 200
    expect outcome(team.enact(march(10), [adding("MOTOR", "twin", "MOTOR", 1)]))
      == "409 contains_itself"
  })
}

test "refusals come in their order, whichever has the earliest day" {
  with_server(() => {
    team = studio.open()
    expect team.enact(march(2), [removing("CRAB", "screws")]).status() == 200
    expect team.enact(march(20), [new_gear]).status() == 200
    var items = List<Text>()
    for (item, code) in [
      (adding("MOTOR", "twin", "MOTOR", 1), "contains_itself"),
      (removing("TOP", "shell"), "empty_recipe"),
      (removing("MOTOR", "gear"), "position_absent"),
      (adding("CRAB", "screws", "SCREW", 1), "position_taken"),
    ] {
      items.push(item)
      id = team.proposed(march(2), items)
      expect outcome(team.decide(id, "approve")) == "409 {code}"
      expect outcome(team.lead.get("/changes/{id}/impact")) == "409 {code}"
    }

    expect team.decide(6, "approve").text_at("error")
      == "on 2027-03-02, another change removes CRAB's position screws"
    move_clock(day)
    for id in 3..=6 { expect outcome(team.decide(id, "approve")) == "409 too_late" }
  })
}

test "a position whose name has braces is named as it is, in each refusal" {
  with_server(() => {
    team = studio.open()
    name = `{on}`
    expect team.enact(march(10), [adding("MOTOR", name, "GEAR-1", 1)]).status() == 200
    for (on, gears) in [(20, 2), (25, 3)] {
      expect team.enact(march(on), [replacing("MOTOR", name, "GEAR-1", gears)]).status() == 200
    }

    for (refused, code) in [
      (team.move(1, march(20)), "position_taken"),
      (team.decide(1, "cancel"), "position_absent"),
      (team.move(2, march(28)), "out_of_order"),
    ] {
      expect refusal(refused, ["position"]) == "409 {code} {name}"
      expect refused.text_at("error").contains("position {name}")
    }

    unknown = team.propose(march(10), [removing("MOTOR", `{assembly}`)])
    expect outcome(unknown) == "400 unknown_position"
    expect unknown.text_at("error") == `MOTOR has no position named {assembly}`
  })
}

// ## At the same moment

test "of two approvals at once that don't fit together, just one passes" {
  with_server(() => {
    team = studio.open()
    propose_gear_and_its_removal(team)
    replies = simulate(only: [], () => tasks.map_index(2, at => team.decide(at + 1, "approve")))
    expect replies.count(reply => reply.status() == 200) == 1
    expect replies.filter(reply => reply.status() != 200).map(position_at_fault) == [gear_is_absent]
  })
}

test "of decisions at once that would each take a recipe's other position, just one passes" {
  with_server(() => {
    team = studio.open()
    expect team.enact(march(5), [added_body]).status() == 200
    for name in ["shell", "body"] { _ = team.propose(march(10), [removing("TOP", name)]) }
    steps = [(1, "cancel"), (2, "approve"), (3, "approve")]
    statuses = simulate(
      only: [],
      () => tasks.map_index(3, at => team.decide(steps[at].0, steps[at].1).status()),
    )
    expect statuses.sorted() == [200, 409, 409]
    expect team.positions("TOP", march(10)) == if statuses[1] == 200 { "body" } else { "shell" }
  })
}
