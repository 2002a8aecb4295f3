// Proposing a change, and how it's shown.
import tasks
import /src/main { with_server }
import /src/replies { counts, outcome, rows }
import /src/studio {
  added_washer, adding, march, new_gear, new_spring, removing, replacing, washers_for_screws,
}

with studio

test "a proposal is kept whole and alters no list, and a lead can reject it" {
  with_server(() => {
    team = studio.open()
    id = team.proposed("2027-04-01", [new_spring, new_gear])
    change = team.buyer.get("/changes/{id}")
    expect change.text_at("status") == "proposed" and change.int_at("substitutions.size") == 2
    expect change.json_at("substitutions.1")
      == `{"action":"replace","assembly":"MOTOR","position":"gear","part":"GEAR-2","quantity":4}`
    expect counts(team.lead.get("/parts/MOTOR/list?on=2027-04-01"))
      == "GEAR-1 x3, SCREW x2, SPRING-1 x1"

    expect team.decide(id, "reject").text_at("status") == "rejected"
    expect outcome(team.decide(id, "reject")) == "409 wrong_status"
    expect team.decide(id + 1, "reject").status() == 404
    expect team.lead.get("/changes?status=proposed").int_at("items.size") == 0
    expect team.lead.get("/changes?status=rejected").int_at("items.size") == 1
  })
}

test "a proposal with anything wrong in it is refused whole" {
  with_server(() => {
    team = studio.open()
    expect outcome(team.propose("2027-03-01", [new_spring])) == "409 too_late"
    expect outcome(team.propose("2027-03-02", [])) == "400 bad_change"
    for (swap, expected) in [
      (new_spring, "400 bad_change"),
      (replacing("MOTOR", "key", "SCREW", 1), "400 unknown_position"),
      (replacing("SCREW", "gear", "GEAR-2", 1), "400 unknown_position"),
      (replacing("MOTOR", "gear", "GEAR-9", 1), "400 unknown_part"),
      (replacing("MOTOR", "gear", "TOP", 1), "400 toy_as_part"),
    ] {
      expect outcome(team.propose("2027-03-02", [new_spring, swap])) == expected
    }

    expect team.lead.get("/changes").int_at("items.size") == 0
  })
}

test "a proposal is refused whole if a substitution doesn't suit its action or names no position" {
  with_server(() => {
    team = studio.open()
    for (fields, at_fault) in [
      (`"action":"drop"`, "action"),
      (`"action":null,"part":"CLIP","quantity":1`, "action"),
      (`"action":"remove","part":"CLIP"`, "part"),
      (`"action":"remove","quantity":1`, "quantity"),
      (`"action":"remove","part":"CLIP","quantity":1`, "part"),
      (`"action":"add","part":"CLIP"`, "quantity"),
      (`"action":"add","quantity":1`, "part"),
      (`"action":"add","part":"CLIP","quantity":1000001`, "quantity"),
      (`"action":"replace","part":null,"quantity":null`, "part"),
      (`"part":"CLIP"`, "quantity"),
    ] {
      unsuited = "\{\"assembly\":\"MOTOR\",\"position\":\"gear\",{fields}}"
      refused = team.propose(march(10), [added_washer, unsuited])
      expect refused.status() == 400 and refused.text_at("field") == "substitutions[1].{at_fault}"
    }

    expect team.propose(march(1), [`{"assembly":"MOTOR","position":"gear","quantity":1}`]).body
      == `{"error":"substitutions[0].part: is needed","field":"substitutions[0].part"}`

    for (item, expected) in [
      (adding("SCREW", "head", "CLIP", 1), "400 bad_change"),
      (adding("NOPE", "head", "CLIP", 1), "400 unknown_part"),
      (adding("CRAB", "pet", "NOPE", 1), "400 unknown_part"),
      (adding("CRAB", "pet", "DUCK", 1), "400 toy_as_part"),
      (added_washer, "400 bad_change"),
      (removing("MOTOR", "washer"), "400 bad_change"),
      (removing("MOTOR", "washr"), "400 unknown_position"),
      (removing("DUCK", "washer"), "400 unknown_position"),
      (removing("NOPE", "gear"), "400 unknown_position"),
    ] {
      expect outcome(team.propose(march(10), [item, added_washer])) == expected
    }

    expect outcome(team.propose(march(10), [
      removing("MOTOR", "gear"),
      adding("MOTOR", "gear", "GEAR-2", 4),
    ])) == "400 bad_change"
    expect outcome(team.propose(march(1), [added_washer])) == "409 too_late"
    expect team.lead.get("/changes").int_at("items.size") == 0

    // None of those was saved, but a change that's rejected was.
    no_washer = removing("MOTOR", "washer")
    expect outcome(team.propose(march(10), [no_washer])) == "400 unknown_position"
    expect team.decide(team.proposed(march(10), [added_washer]), "reject").status() == 200
    expect outcome(team.enact(march(10), [no_washer])) == "409 position_absent"
  })
}

test "a change shows each action, in a form that can be proposed again" {
  with_server(() => {
    team = studio.open()
    _ = team.propose(march(10), washers_for_screws + [new_gear])
    first = team.lead.get("/changes/1")
    expect rows(first, "substitutions", ["action", "position", "part", "quantity"]) == [
      "replace gear GEAR-2 4",
      "remove screws null null",
      "add washer WASHER 2",
      "add clip CLIP 1",
    ]

    shown = List.filled_by(4, at => first.json_at("substitutions.{at}"))
    expect team.propose(march(10), shown).status() == 201
    expect team.lead.get("/changes/2").json_at("substitutions") == first.json_at("substitutions")
  })
}

test "proposals at once that add one name are both saved, for one position" {
  with_server(() => {
    team = studio.open()
    ids = tasks.map_index(2, _ => team.proposed(march(10), [added_washer]))
    expect ids.map(id => outcome(team.decide(id, "approve"))) == ["200", "409 position_taken"]
  })
}
