// Moving a change to another day.
import tasks
import server/scenarios { Reply, day, move_clock }
import /src/main { with_server }
import /src/replies {
  clash, counts, differences, emptied, outcome, position_at_fault, refusal, touched_batches,
}
import /src/studio {
  Studio, added_body, added_washer, adding, admin, hire, march, new_gear, new_shell, new_spring,
  removing, replacing, with_approved_change, with_three_batches,
}

with studio

const third_spring = replacing("MOTOR", "spring", "SPRING-3", 1)

// Returns "old" for 100 crabs as entered, "new" for those with change 1, and otherwise the counts.
fn crabs(list: Reply) -> Text {
  match counts(list) {
    "GEAR-1 x600, MOTOR x200, SCREW x900, SPRING-1 x200" => "old"
    "GEAR-2 x800, MOTOR x200, SCREW x900, SPRING-2 x200" => "new"
    else => counts(list)
  }
}

fn crabs_on(team: Studio, on: Int) -> Text {
  crabs(team.buyer.get("/parts/CRAB/list?units=100&on={march(on)}"))
}

fn crab_batches(team: Studio) -> List<Text> {
  [1, 2, 3].map(id => crabs(team.buyer.get("/batches/{id}/list")))
}

test "a proposal that missed its day can be moved, and then approved" {
  with_three_batches(team => {
    move_clock(day * 11)
    expect outcome(team.decide(1, "approve")) == "409 too_late"
    expect outcome(team.move(1, march(10))) == "409 too_late"
    expect team.move(1, march(15)).text_at("status") == "proposed"
    expect team.schedule() == ["2027-03-15 proposed 4"]
    expect crab_batches(team) == ["old", "old", "old"]

    expect team.decide(1, "approve").status() == 200
    expect crabs_on(team, 14) == "old" and crabs_on(team, 15) == "new"
  })
}

test "a move needs a lead, a day that's still to come, and a change that isn't closed" {
  closing = each("reject", "cancel")
  with_three_batches(team => {
    for person in [team.designer, team.buyer, admin()] {
      expect person.post("/changes/1/move", `{"starts_on":"2027-03-17"}`).status() == 403
    }

    for body in [`{}`, `{"starts_on":null}`] {
      expect team.lead.post("/changes/1/move", body).status() == 400
    }

    for to in ["2027-02-30", "0000-01-01"] { expect team.move(1, to).status() == 400 }
    expect team.move(99, march(17)).status() == 404
    for to in ["2027-03-01", "2027-02-28"] { expect outcome(team.move(1, to)) == "409 too_late" }
    expect team.move(1, march(10)).status() == 200
    expect team.schedule() == ["2027-03-10 proposed null"]

    if closing == "cancel" { expect team.decide(1, "approve").status() == 200 }
    closed = team.decide(1, closing).text_at("status")
    for to in [17, 10, 1] {
      expect outcome(team.move(1, march(to))) == "409 wrong_status"
    }

    expect team.schedule() == ["2027-03-10 {closed} null"]
  })
}

test "an approved change that's moved is the same change, from its new day" {
  with_three_batches(team => {
    expect team.decide(1, "approve").json_at("moved_by") == "null"
    expect touched_batches(team.buyer.get("/changes/1/impact")) == [2, 3]
    substitutions = team.buyer.get("/changes/1").json_at("substitutions")

    expect Studio { ..copy team, lead: hire("lead") }.move(1, march(17)).body
      == `{"id":1,"title":"Longer walk","starts_on":"2027-03-17","status":"approved","proposed_by":2,"approved_by":4,"closed_by":null,"moved_by":5}`
    expect crab_batches(team) == ["old", "old", "new"]
    impact = team.buyer.get("/changes/1/impact")
    expect touched_batches(impact) == [3]
    expect differences(impact, 0)
      == ["GEAR-1 600 0", "GEAR-2 0 800", "SPRING-1 200 0", "SPRING-2 0 200"]
    expect team.schedule() == ["2027-03-17 approved 5"]

    expect team.move(1, march(16)).status() == 200
    shown = team.buyer.get("/changes/1")
    expect shown.int_at("moved_by") == 4 and shown.json_at("substitutions") == substitutions
  })
}

test "a change can be moved earlier, then later, and then canceled" {
  with_three_batches(team => {
    expect team.decide(1, "approve").status() == 200 and team.move(1, march(2)).status() == 200
    expect crab_batches(team) == ["new", "new", "new"] and crabs_on(team, 1) == "old"

    expect team.move(1, march(18)).status() == 200
    expect crab_batches(team) == ["old", "old", "old"]
    expect touched_batches(team.buyer.get("/changes/1/impact")).is_empty()
    expect team.decide(1, "cancel").int_at("moved_by") == 4
  })
}

test "a move shifts no other change, and no batch" {
  with_three_batches(team => {
    items = [adding("MOTOR", "washer", "WASHER", 2), replacing("CRAB", "screws", "SHELL-2", 1)]
    expect team.decide(1, "approve").status() == 200
    expect team.enact(march(5), items).status() == 200
    planned = team.buyer.get("/batches").body

    expect team.move(2, march(17)).status() == 200
    expect team.schedule() == ["2027-03-10 approved null", "2027-03-17 approved 4"]
    expect team.buyer.get("/batches").body == planned
    expect crab_batches(team) == [
      "old",
      "new",
      "GEAR-2 x800, MOTOR x200, SCREW x400, SHELL-2 x100, SPRING-2 x200, WASHER x400",
    ]
  })
}

test "a move to the same day alters nothing, and nor does one that's repeated with its key" {
  with_three_batches(team => {
    approved = team.decide(1, "approve")
    expect team.move(1, march(10)).body == approved.body
    expect team.schedule() == ["2027-03-10 approved null"]

    keyed = Studio { ..copy team, lead: team.lead.with_header("idempotency-key", "slip") }
    first = keyed.move(1, march(17))
    expect first.status() == 200 and team.move(1, march(20)).status() == 200
    expect keyed.move(1, march(17)).body == first.body
    expect Studio { ..copy team, lead: hire("lead") }.move(1, march(20)).status() == 200
    expect team.schedule() == ["2027-03-20 approved 4"]
  })
}

test "an approved change can't be moved once its first day has begun" {
  with_three_batches(team => {
    expect team.decide(1, "approve").status() == 200
    expect outcome(team.move(1, march(1))) == "409 too_late"
    move_clock(day * 9)
    for to in [10, 17] {
      expect refusal(team.move(1, march(to)), ["on"]) == "409 too_late 2027-03-10"
    }

    expect team.schedule() == ["2027-03-10 approved null"] and crabs_on(team, 10) == "new"
  })
}

// ## The design that a move leaves

test "a move can't add a clash, on the days that it gains or on those that it gives up" {
  with_server(() => {
    team = studio.open()
    _ = team.forbid("SPRING-2", "GEAR-1")
    _ = (team.enact(march(10), [new_gear]), team.enact(march(15), [new_spring]))
    expect clash(team.move(2, march(9))) == "409 incompatible DUCK 2027-03-09"
    expect clash(team.move(1, march(16))) == "409 incompatible DUCK 2027-03-15"
    expect team.schedule() == ["2027-03-10 approved null", "2027-03-15 approved null"]

    // The gear can't be canceled, but it can come as late as the spring does.
    expect outcome(team.decide(1, "cancel")) == "409 incompatible"
    for id in [2, 1] { expect team.move(id, "9999-12-31").status() == 200 }
  })
}

test "a change that a later finding is against can be put off, but not brought forward" {
  with_three_batches(team => {
    expect team.decide(1, "approve").status() == 200
    _ = team.forbid("SPRING-2", "SHELL-1")
    expect team.unbuildable() == ["2027-03-10 DUCK SHELL-1 SPRING-2"]
    expect team.move(1, march(17)).status() == 200
    expect clash(team.move(1, march(16))) == "409 incompatible DUCK 2027-03-16"
    expect team.unbuildable() == ["2027-03-17 DUCK SHELL-1 SPRING-2"]
  })
}

test "a move can't feed a standing clash on a day when the change didn't" {
  with_server(() => {
    team = studio.open()
    for (on, screws) in [(10, 9), (15, 1)] {
      expect team.enact(march(on), [replacing("MOTOR", "screws", "SCREW", screws)]).status() == 200
    }

    _ = (team.enact(march(10), [new_gear]), team.forbid("SCREW", "SHELL-1"))
    expect clash(team.move(1, march(9))) == "409 incompatible DUCK 2027-03-09"
    expect clash(team.move(1, march(16))) == "409 incompatible DUCK 2027-03-16"
    expect team.move(1, march(14)).status() == 200 and team.move(3, march(2)).status() == 200
  })
}

test "a move can't take another change's position, or spoil a fit" {
  with_server(() => {
    team = studio.open()
    expect team.enact(march(10), [added_washer]).status() == 200
    expect team.enact(march(20), [replacing("MOTOR", "washer", "WASHER", 3)]).status() == 200
    expect refusal(team.move(1, march(20)), ["position", "on"])
      == "409 position_taken washer 2027-03-20"
    expect position_at_fault(team.move(1, march(21)))
      == "409 position_absent MOTOR washer 2027-03-20 2"
    expect position_at_fault(team.move(2, march(9)))
      == "409 position_absent MOTOR washer 2027-03-09 2"
    expect team.schedule() == ["2027-03-10 approved null", "2027-03-20 approved null"]
    expect team.move(1, march(19)).status() == 200

    // A proposal can go anywhere, and it's the approval that's refused.
    _ = team.propose(march(5), [added_washer])
    for (to, code) in [(19, "position_taken"), (25, "position_exists")] {
      expect team.move(3, march(to)).status() == 200
      expect outcome(team.decide(3, "approve")) == "409 {code}"
    }
  })
}

test "a move can't leave a recipe empty, or an assembly inside itself" {
  with_server(() => {
    team = studio.open()
    for item in [added_body, removing("TOP", "shell")] {
      expect team.enact(march(10), [item]).status() == 200
    }

    expect emptied(team.move(1, march(11))) == "409 empty_recipe TOP 2027-03-10"
    expect emptied(team.move(2, march(9))) == "409 empty_recipe TOP 2027-03-09"

    _ = team.add("assembly", "DRIVE", [("core", "MOTOR", 1)])
    expect team.enact(march(10), [replacing("DRIVE", "core", "GEAR-2", 1)]).status() == 200
    expect team.enact(march(20), [replacing("MOTOR", "gear", "DRIVE", 1)]).status() == 200
    expect outcome(team.move(3, march(21))) == "409 contains_itself"
    expect outcome(team.move(4, march(9))) == "409 contains_itself"

    // The duck has a clash to be excused, and would have no list at all without change 3.
    _ = team.forbid("SPRING-1", "SHELL-1")
    expect team.move(3, march(20)).status() == 200
  })
}

// ## The order of changes

test "an approved change can't be moved past another that names one of its positions" {
  with_approved_change(team => {
    expect team.enact(march(15), [third_spring]).status() == 200
    expect outcome(team.move(1, march(20))) == "409 out_of_order"
    expect position_at_fault(team.move(1, march(20)))
      == "409 out_of_order MOTOR spring 2027-03-15 2"
    expect position_at_fault(team.move(2, march(5))) == "409 out_of_order MOTOR spring 2027-03-10 1"
    expect outcome(team.move(1, march(15))) == "409 position_taken"
    expect team.schedule() == ["2027-03-10 approved null", "2027-03-15 approved null"]

    for (id, to) in [(1, 14), (2, 25), (1, 20)] { expect team.move(id, march(to)).status() == 200 }
    expect team.list("CRAB", march(25)) == "GEAR-2 x8, MOTOR x2, SCREW x9, SPRING-3 x2"
  })
}

test "a move that would pass several changes names the earliest, whichever way it goes" {
  with_approved_change(team => {
    _ = (team.enact(march(18), [third_spring]), team.enact(march(15), [new_gear]))
    expect team.enact(march(25), [new_spring, new_gear]).status() == 200
    expect position_at_fault(team.move(1, march(20))) == "409 out_of_order MOTOR gear 2027-03-15 3"
    expect position_at_fault(team.move(4, march(12))) == "409 out_of_order MOTOR gear 2027-03-15 3"
  })
}

test "a move may pass a change that isn't approved, or that names other positions" {
  other = each("proposed", "canceled", "elsewhere")
  with_approved_change(team => {
    swap = if other == "elsewhere" { new_shell } else { third_spring }

    id = team.proposed(march(15), [swap])
    if other != "proposed" { expect team.decide(id, "approve").status() == 200 }
    if other == "canceled" { expect team.decide(id, "cancel").status() == 200 }
    expect team.move(1, march(20)).status() == 200
  })
}

test "a proposal may be moved past an approved change, and a misfit is named before the order" {
  with_approved_change(team => {
    id = team.proposed(march(15), [third_spring])
    expect team.move(id, march(5)).status() == 200 and team.decide(id, "approve").status() == 200

    expect team.enact(march(15), [removing("MOTOR", "gear")]).status() == 200
    expect outcome(team.move(1, march(20))) == "409 position_absent"
  })
}

// ## At the same moment

test "of a move and other decisions at once that would clash with it, just one side passes" {
  with_server(() => {
    team = studio.open()
    _ = (team.forbid("SPRING-2", "GEAR-1"), team.forbid("SHELL-2", "GEAR-1"))
    _ = (team.enact(march(10), [new_gear]), team.enact(march(20), [new_spring]))
    _ = team.proposed(march(12), [new_shell])
    outcomes = simulate(only: [], () => tasks.map_index(3, at => outcome(match at {
      0 => team.move(1, march(17))
      1 => team.move(2, march(12))
      else => team.decide(3, "approve")
    })))

    expect outcomes == ["200", "409 incompatible", "409 incompatible"]
      or outcomes == ["409 incompatible", "200", "200"]
    expect team.unbuildable().is_empty()
  })
}

test "a change that's moved and approved at once never starts on a day that wasn't checked" {
  with_server(() => {
    team = studio.open()
    _ = (team.forbid("SPRING-2", "GEAR-1"), team.enact(march(10), [new_gear]))
    id = team.proposed(march(20), [new_spring])
    outcomes = simulate(only: [], () => tasks.map_index(2, at => {
      outcome(if at == 0 { team.move(id, march(5)) } else { team.decide(id, "approve") })
    }))

    expect outcomes.sorted() == ["200", "409 incompatible"]
    expect team.schedule()[1]
      == if outcomes[0] == "200" { "2027-03-05 proposed 4" } else { "2027-03-20 approved null" }
  })
}

test "of two moves at once that would together swap two changes' order, just one passes" {
  with_server(() => {
    team = studio.open()
    expect team.add("bought", "SPRING-3").status() == 201
    for (on, item) in [(10, new_spring), (20, third_spring)] {
      expect team.enact(march(on), [item]).status() == 200
    }

    days = [17, 13]
    outcomes = simulate(
      only: [],
      () => tasks.map_index(2, at => outcome(team.move(at + 1, march(days[at])))),
    )
    expect outcomes.sorted() == ["200", "409 out_of_order"]
    expect team.list("CRAB", march(25)) == "GEAR-1 x6, MOTOR x2, SCREW x9, SPRING-3 x2"
  })
}
