// A change's impact, and the outlook.
import server/scenarios { day, move_clock }
import /src/main { with_server }
import /src/replies { outcome, rows, touched_batches, unbuildable }
import /src/studio {
  march, new_gear, new_shell, new_spring, replacing, with_approved_change, with_two_batches,
}

with studio

// ## Touched batches

test "a change touches just the planned batches whose parts it alters" {
  with_server(() => {
    team = studio.open()
    _ = team.enact("2027-06-01", [replacing("MOTOR", "gear", "GEAR-1", 2)])
    ids = [
      team.plan("CRAB", 100, "2027-04-01"),
      team.plan("DUCK", 10, "2027-05-31"),
      team.plan("DUCK", 10, "2027-03-31"),  // This is before the change.
      team.plan("DUCK", 10, "2027-06-01"),  // By now, the gear has been replaced again.
      team.plan("TOP", 10, "2027-04-01"),   // This has no motor.
      team.plan("DUCK", 10, "2027-04-01"),  // This is canceled.
    ].map(reply => reply.int_at("id"))
    _ = team.lead.post("/batches/{ids[5]}/cancel", "")

    id = team.proposed("2027-04-01", [new_gear])
    impact = team.buyer.get("/changes/{id}/impact")
    expect touched_batches(impact) == [ids[0], ids[1]]
    expect impact.json_at("batches.0.differences")
      == `[{"part":"GEAR-1","before":600,"after":0},{"part":"GEAR-2","before":0,"after":800}]`
    expect impact.json_at("refusal") == "null" and impact.json_at("first_unbuildable_on") == "null"

    expect team.decide(id, "approve").status() == 200
    expect team.buyer.get("/changes/{id}/impact").body == impact.body
    expect team.decide(id, "cancel").status() == 200
    expect outcome(team.buyer.get("/changes/{id}/impact")) == "409 wrong_status"
  })
}

test "a batch that would have no list without a change is touched by it" {
  with_server(() => {
    team = studio.open()
    _ = team.add("assembly", "DRIVE", [("core", "MOTOR", 1)])
    id = team.enact("2027-04-01", [replacing("DRIVE", "core", "GEAR-2", 1)]).int_at("id")
    expect team.enact("2027-05-01", [replacing("MOTOR", "gear", "DRIVE", 1)]).status() == 200
    batch = team.plan("DUCK", 1, "2027-05-01").int_at("id")

    impact = team.buyer.get("/changes/{id}/impact")
    expect touched_batches(impact) == [batch] and impact.json_at("batches.0.differences") == "null"
    expect outcome(team.decide(id, "cancel")) == "409 contains_itself"
  })
}

test "an overdue batch is touched by a change that has begun, and not by one that's to come" {
  with_two_batches(team => {
    move_clock(day)
    expect touched_batches(team.lead.get("/changes/1/impact")).is_empty()

    move_clock(day * 2)
    impact = team.lead.get("/changes/1/impact")
    expect touched_batches(impact) == [1]
    expect rows(impact, "batches.0.differences", ["part", "before", "after"])
      == ["GEAR-1 300 0", "GEAR-2 0 400", "SPRING-1 100 0", "SPRING-2 0 100"]

    screws = team.proposed(march(5), [replacing("MOTOR", "screws", "SCREW", 3)])
    expect touched_batches(team.lead.get("/changes/{screws}/impact")).is_empty()
  })
}

test "overdue batches are touched in order of their planned days, and not by a change that's spent" {
  with_two_batches(team => {
    for on in [5, 4, 3, 1, 2] { expect team.plan("DUCK", 1, march(on)).status() == 201 }
    spent = team.enact(march(2), [new_shell]).int_at("id")
    expect team.enact(march(4), [replacing("DUCK", "shell", "SHELL-1", 1)]).status() == 200
    move_clock(day * 3)
    expect touched_batches(team.lead.get("/changes/1/impact")) == [6, 1, 7, 5, 4, 3]
    expect touched_batches(team.lead.get("/changes/{spent}/impact")).is_empty()
  })
}

// ## Unbuildable toys

test "an impact shows the first date when any toy would be unbuildable, and the refusal to come" {
  with_server(() => {
    team = studio.open()
    _ = team.enact("2027-09-01", [new_shell])
    _ = team.enact("2027-07-01", [replacing("CRAB", "screws", "SHELL-2", 1)])
    _ = team.forbid("SPRING-2", "SHELL-2")
    id = team.proposed("2027-04-01", [new_spring])
    impact = team.buyer.get("/changes/{id}/impact")
    expect impact.text_at("first_unbuildable_on") == "2027-07-01"
    expect impact.text_at("unbuildable.0.toy") == "CRAB"
    expect impact.text_at("unbuildable.1.toy") == "DUCK"
      and impact.text_at("unbuildable.1.on") == "2027-09-01"
    expect impact.json_at("refusal") == team.decide(id, "approve").body

    for (swap, expected) in [
      (new_shell, "409 position_taken"),
      (replacing("MOTOR", "gear", "MOTOR", 1), "409 contains_itself"),
    ] {
      expect outcome(team.buyer.get("/changes/{team.proposed("2027-09-01", [swap])}/impact"))
        == expected
    }
  })
}

test "a toy's first clash doesn't hide its later ones" {
  path = each("/outlook", "/changes/1/impact")
  with_approved_change(team => {
    _ = (team.forbid("SPRING-1", "GEAR-1"), team.forbid("SPRING-2", "SHELL-1"))
    expect team.lead.get(path).text_at("first_unbuildable_on") == "2027-03-01"
    today: List<Text> = ["2027-03-01 CRAB GEAR-1 SPRING-1", "2027-03-01 DUCK GEAR-1 SPRING-1"]
    expect unbuildable(team.lead.get(path)) == today + ["2027-03-10 DUCK SHELL-1 SPRING-2"]

    expect team.designer.delete("/incompatibilities/2").status() == 204
    expect unbuildable(team.lead.get(path)) == today
  })
}

test "clashes are in order of day, toy and pair, and one that returns isn't shown again" {
  with_approved_change(team => {
    expect team.add("toy", "BEE", [("motor", "MOTOR", 1)]).status() == 201
    expect team.enact(march(20), [replacing("MOTOR", "spring", "SPRING-1", 1)]).status() == 200
    _ = (team.forbid("SPRING-2", "GEAR-2"), team.forbid("SPRING-1", "SHELL-1"))
    _ = team.forbid("SPRING-1", "GEAR-1")
    expect team.unbuildable() == [
      "2027-03-01 BEE GEAR-1 SPRING-1",
      "2027-03-01 CRAB GEAR-1 SPRING-1",
      "2027-03-01 DUCK GEAR-1 SPRING-1",
      "2027-03-01 DUCK SHELL-1 SPRING-1",
      "2027-03-10 BEE GEAR-2 SPRING-2",
      "2027-03-10 CRAB GEAR-2 SPRING-2",
      "2027-03-10 DUCK GEAR-2 SPRING-2",
    ]
  })
}

test "a toy's clash doesn't hide from an impact that it would later have no list" {
  with_approved_change(team => {
    _ = team.forbid("SPRING-1", "GEAR-1")
    id = team.proposed(march(20), [
      replacing("CRAB", "motor", "MOTOR", 1_000_000),
      replacing("MOTOR", "gear", "GEAR-2", 1_001),
    ])
    expect outcome(team.lead.get("/changes/{id}/impact")) == "409 too_large"
  })
}
