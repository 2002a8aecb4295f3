// Parts lists, and the costs that price them.
import /src/main { with_server }
import /src/replies { counts, outcome, rows }
import /src/studio { Studio, hire }

with studio

test "a parts list multiplies through subassemblies, and by the number of units" {
  with_server(() => {
    lead = studio.open().lead
    expect counts(lead.get("/parts/CRAB/list")) == "GEAR-1 x6, MOTOR x2, SCREW x9, SPRING-1 x2"
    expect counts(lead.get("/parts/MOTOR/list?on=9999-12-31&units=500"))
      == "GEAR-1 x1500, SCREW x1000, SPRING-1 x500"
    expect lead.get("/parts/SCREW/list").status() == 404
    for query in ["units=0", "units=1000001", "on=2027-02-30", "on=0000-01-01"] {
      expect lead.get("/parts/CRAB/list?{query}").status() == 400
    }
  })
}

test "a list is priced at its own day's costs, and has no total while one is missing" {
  with_server(() => {
    team = studio.open()
    team.price_motor()
    _ = (team.price("GEAR-1", "2027-05-01", "9"), team.price("GEAR-1", "2027-04-01", "0.2"))
    _ = team.price("GEAR-1", "2027-05-01", "0.3")  // This corrects the first.
    for (on, total) in [
      ("2027-03-31", "16.3150"),
      ("2027-04-01", "22.3150"),
      ("2030-01-01", "28.3150"),
    ] {
      expect team.lead.get("/parts/CRAB/list?units=10&on={on}").text_at("total_cost") == total
    }

    expect team.lead.get("/parts/GEAR-1/costs").int_at("items.size") == 3
    expect team.lead.get("/parts/CRAB/list?on=2026-12-31").int_at("unpriced.size") == 3
    duck = team.lead.get("/parts/DUCK/list")
    expect duck.json_at("total_cost") == "null" and duck.json_at("unpriced") == `["SHELL-1"]`
    expect duck.json_at("parts.0")
      == `{"code":"GEAR-1","name":"A bought","kind":"bought","count":3,"unit_cost":0.1000,"cost":"0.3000"}`
  })
}

test "a part that costs nothing is priced" {
  with_server(() => {
    team = studio.open()
    _ = team.add("assembly", "WINDER", [("spring", "SPRING-1", 1), ("gear", "GEAR-1", 3)])
    _ = team.add("toy", "LOBSTER", [("motor", "WINDER", 2), ("shell", "SHELL-1", 1)])
    for (part, unit_cost) in [("SPRING-1", "0.5"), ("GEAR-1", "0"), ("SHELL-1", "0.2")] {
      expect team.price(part, "2027-01-01", unit_cost).status() == 204
    }

    list = team.lead.get("/parts/LOBSTER/list?units=10")
    expect list.json_at("unpriced") == "[]" and list.text_at("total_cost") == "12.0000"
    expect rows(list, "parts", ["code", "cost"]).has("GEAR-1 0.0000")
  })
}

// The first buyer's account is 3, and their colleague's is 5.
test "a part's costs are listed by date, and a corrected one shows who corrected it" {
  with_server(() => {
    team = studio.open()
    expect team.price("SHELL-1", "2027-01-01", "0.2").status() == 204
    expect team.price("SHELL-1", "2026-12-01", "0.1").status() == 204
    colleague = Studio { ..copy team, buyer: hire("buyer") }
    expect colleague.price("SHELL-1", "2027-01-01", "0.3").status() == 204

    costs = team.lead.get("/parts/SHELL-1/costs")
    expect rows(costs, "items", ["starts_on", "unit_cost", "entered_by"])
      == ["2026-12-01 0.1000 3", "2027-01-01 0.3000 5"]
  })
}

test "a cost has to be exact, in range, and for a bought part" {
  with_server(() => {
    team = studio.open()
    for unit_cost in ["-0.0001", "0.00001", "1000000.0001"] {
      expect team.price("SCREW", "2027-01-01", unit_cost).status() == 400
    }

    expect outcome(team.price("MOTOR", "2027-01-01", "1")) == "409 not_bought"
    expect team.price("NUT", "2027-01-01", "1").status() == 404
    expect team.price("SCREW", "0000-01-01", "1").status() == 404
    expect team.lead.get("/parts/NUT/costs").status() == 404
  })
}

test "the largest count at the largest cost is exact" {
  with_server(() => {
    team = studio.open()
    _ = team.add("assembly", "BAG", [("screws", "SCREW", 1_000_000)])
    _ = team.add("toy", "RATTLE", [("bags", "BAG", 1_000)])
    _ = team.price("SCREW", "2027-01-01", "1000000")
    list = team.lead.get("/parts/RATTLE/list?units=1000000")
    expect counts(list) == "BAG x1000000000, SCREW x1000000000000000"
    expect list.text_at("total_cost") == "1000000000000000000000.0000"
  })
}
