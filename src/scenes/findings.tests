// Recording and retracting incompatibilities.
import tasks
import server/scenarios { day, move_clock }
import /src/main { with_server }
import /src/replies { outcome }
import /src/studio { Studio, hire, march, new_shell, with_two_batches }

with studio

test "an incompatibility is recorded once, whichever way round it's given" {
  with_server(() => {
    team = studio.open()
    expect team.forbid("SPRING-2", "GEAR-1").text_at("first") == "GEAR-1"
    expect outcome(team.forbid("GEAR-1", "SPRING-2")) == "409 already_recorded"
    expect outcome(team.forbid("GEAR-1", "GEAR-1")) == "400 same_part"
    expect outcome(team.forbid("GEAR-1", "GEAR-9")) == "400 unknown_part"
    expect outcome(team.forbid("DUCK", "GEAR-2")) == "400 toy_as_part"
    expect team.buyer.get("/incompatibilities").int_at("items.size") == 1
  })
}

test "a finding about today's design makes a toy unbuildable, until it's retracted" {
  with_server(() => {
    team = studio.open()
    clear = `{"first_unbuildable_on":null,"unbuildable":[]}`
    expect team.lead.get("/outlook").body == clear

    id = team.forbid("SPRING-1", "SHELL-1").int_at("id")
    outlook = team.lead.get("/outlook")
    expect outlook.text_at("first_unbuildable_on") == "2027-03-01"
    expect outlook.json_at("unbuildable")
      == `[{"toy":"DUCK","on":"2027-03-01","first":"SHELL-1","second":"SPRING-1"}]`
    expect team.lead.get("/parts/DUCK/list").json_at("clashes")
      == `[{"first":"SHELL-1","second":"SPRING-1"}]`
    expect team.lead.get("/parts/CRAB/list").json_at("clashes") == "[]"

    expect team.designer.delete("/incompatibilities/{id}").status() == 204
    expect team.lead.get("/outlook").body == clear
  })
}

// The first designer's account is 2, and their colleague's is 5.
test "a retracted finding stays on record, and its pair can be recorded again" {
  with_two_batches(team => {
    colleague = hire("designer")
    clashes: List<Text> = ["2027-03-03 CRAB SCREW SPRING-2", "2027-03-03 DUCK SCREW SPRING-2"]
    expect team.forbid("SCREW", "SPRING-2").int_at("id") == 1
    expect team.unbuildable() == clashes

    move_clock(day)
    expect colleague.delete("/incompatibilities/1").status() == 204
    expect team.unbuildable().is_empty() and team.findings().is_empty()
    first = "1 SCREW SPRING-2 It jams. 2 5 2027-03-02"
    expect team.findings("?status=retracted") == [first]

    move_clock(day)
    for id in [1, 9] {
      expect team.designer.delete("/incompatibilities/{id}").status() == 404
    }

    expect team.findings("?status=retracted") == [first]
    for status in ["gone", "", "Retracted"] {
      expect team.buyer.get("/incompatibilities?status={status}").status() == 400
    }

    again = team.forbid("SCREW", "SPRING-2")
    expect again.status() == 201 and again.int_at("id") == 2
    expect again.json_at("retracted_by") == "null" and again.json_at("retracted_on") == "null"
    expect team.unbuildable() == clashes
    expect outcome(team.forbid("SCREW", "SPRING-2")) == "409 already_recorded"
    for query in ["", "?status=standing"] {
      expect team.findings(query) == ["2 SCREW SPRING-2 It jams. 2 null null"]
    }

    expect team.designer.delete("/incompatibilities/2").status() == 204
    second = "2 SCREW SPRING-2 It jams. 2 2 2027-03-03"
    expect team.findings("?status=retracted") == [first, second]
    expect team.findings("?status=retracted&limit=1") == [first]
    next = team.buyer.get("/incompatibilities?status=retracted&limit=1").text_at("next")
    expect team.findings("?status=retracted&after={next}") == [second]
  })
}

test "a retracted finding blocks nothing, but a finished batch keeps the clash that it had" {
  with_two_batches(team => {
    _ = (team.forbid("SPRING-1", "SHELL-1"), team.forbid("SPRING-2", "SHELL-2"))
    shell = team.proposed(march(5), [new_shell])
    expect outcome(team.decide(shell, "approve")) == "409 incompatible"
    expect team.finish(1, march(1)).status() == 200
    built = team.lead.get("/batches/1/list")
    expect built.int_at("clashes.size") == 1

    for id in [1, 2] {
      expect team.designer.delete("/incompatibilities/{id}").status() == 204
    }

    impact = team.lead.get("/changes/{shell}/impact")
    expect impact.json_at("refusal") == "null" and impact.json_at("unbuildable") == "[]"
    expect team.lead.get("/parts/DUCK/list").json_at("clashes") == "[]"
    expect team.decide(shell, "approve").status() == 200
    expect team.decide(1, "cancel").status() == 200
    expect team.plan("DUCK", 1, march(1)).status() == 201
    expect team.add("toy", "HEN", [("a", "SPRING-2", 1), ("b", "SHELL-2", 1)]).status() == 201
    expect team.lead.get("/batches/1/list").body == built.body
  })
}

test "a finding that's retracted twice and recorded again at once is retracted by just one" {
  with_server(() => {
    team = studio.open()
    designers = [team.designer, hire("designer")]
    _ = team.forbid("SCREW", "SPRING-2")
    statuses = simulate(only: [], () => tasks.map_index(3, at => {
      if at == 2 { return team.forbid("SCREW", "SPRING-2").status() }
      designers[at].delete("/incompatibilities/1").status()
    }))

    expect statuses[..2].sorted() == [204, 404]
    winner = if statuses[0] == 204 { 2 } else { 5 }
    expect team.findings("?status=retracted") == ["1 SCREW SPRING-2 It jams. 2 {winner} 2027-03-01"]
    expect (statuses[2], team.findings().size) is (201, 1) | (409, 0)
  })
}

test "a repeated request doesn't bring back a finding that has since been retracted" {
  with_server(() => {
    team = studio.open()
    keyed = Studio { ..copy team, designer: team.designer.with_header("idempotency-key", "jam") }
    first = keyed.forbid("SCREW", "SPRING-2")
    expect team.designer.delete("/incompatibilities/1").status() == 204
    expect keyed.forbid("SCREW", "SPRING-2").body == first.body
    expect team.findings().is_empty()
  })
}
