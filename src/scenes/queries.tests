// The query parameters that reads take.
import server/scenarios { anonymous }
import /src/main { with_server }
import /src/replies { counts }
import /src/studio { with_approved_change }

with studio

test "a mistyped query is refused, and doesn't get another day's list" {
  with_approved_change(team => {
    for (path, name) in [
      ("/parts/CRAB/list?date=2027-03-10", "date"),
      ("/parts/CRAB/list?on=2027-03-10&unit=500", "unit"),
      ("/parts/CRAB/list?on=", "on"),
      ("/parts/CRAB/list?on", "on"),
      ("/parts/MOTOR?on=", "on"),
      ("/parts/MOTOR?units=5", "units"),
      ("/changes?state=approved", "state"),
      ("/outlook?on=2027-03-10", "on"),
      ("/batches/1/list?on=2027-03-10", "on"),
    ] {
      reply = team.buyer.get(path)
      expect reply.status() == 400 and reply.text_at("error").starts_with("{name}: ")
      expect anonymous().get(path).status() == 401
    }
  })
}

test "a query may be empty or escaped, and so may a filter" {
  with_approved_change(team => {
    expect team.buyer.get("/changes?status=approved&limit=1").int_at("items.size") == 1
    expect anonymous().get("/healthz?probe=1").status() == 200
    expect counts(team.buyer.get("/parts/CRAB/list?on=2027-03-10&units=500"))
      == "GEAR-2 x4000, MOTOR x1000, SCREW x4500, SPRING-2 x1000"
    expect counts(team.buyer.get("/parts/CRAB/list?%6Fn=2027-03-10&&units=100&"))
      == "GEAR-2 x800, MOTOR x200, SCREW x900, SPRING-2 x200"

    _ = team.forbid("SPRING-3", "GEAR-1")
    for (path, query) in [
      ("/parts/CRAB/list", ""),
      ("/changes", "status=&after="),
      ("/batches", "status=&after="),
      ("/parts", "kind=&after="),
      ("/parts/GEAR-1/costs", "after="),
      ("/incompatibilities", "after="),
    ] {
      expect team.buyer.get("{path}?{query}").body == team.buyer.get(path).body
    }
  })
}

test "every read takes its own query parameters, and refuses any other by name" {
  with_approved_change(team => {
    takes: List<(Str, Str)> = [
      ("/parts", "kind after limit"),
      ("/parts/:code", "on"),
      ("/parts/:code/list", "on units"),
      ("/parts/:code/costs", "after limit"),
      ("/incompatibilities", "status after limit"),
      ("/changes", "status after limit"),
      ("/batches", "status after limit"),
    ]

    // A route that isn't listed there takes none.
    for (method, route) in scenarios.served_routes() {
      if method != "GET" or route == "/healthz" { continue }
      path = route.replace(":code", "CRAB").replace(":id", "1")
      for (name, value) in [
        ("on", "2027-03-10"),
        ("units", "5"),
        ("kind", ""),
        ("status", if route == "/incompatibilities" { "retracted" } else { "" }),
        ("after", ""),
        ("limit", "1"),
        ("On", "2027-03-10"),
        ("on[]", "2027-03-10"),
        ("日期", "2027-03-10"),
        ("id", "1"),
        ("code", "CRAB"),
      ] {
        target = "{path}?{name.percent_encode()}={value}"
        reply = team.buyer.get(target)
        if takes.any(((listed, names)) => listed == route and names.words().has(name)) {
          expect reply.status() == 200
        } else {
          expect reply.status() == 400 and reply.text_at("error").contains(name)
          expect anonymous().get(target).status() == 401
        }
      }
    }
  })
}

test "a mistyped query is refused even if there's nothing at its path" {
  with_server(() => {
    buyer = studio.open().buyer
    for (path, query) in [("/changes/99", "x=1"), ("/parts/NOPE/list", "date=2027-03-10")] {
      expect buyer.get(path).status() == 404
      expect buyer.get("{path}?{query}").status() == 400
    }
  })
}

test "a page's limit is from 1 to 100" {
  with_server(() => {
    buyer = studio.open().buyer
    for (limit, status) in [("0", 400), ("1", 200), ("100", 200), ("101", 400), ("", 400)] {
      expect buyer.get("/parts?limit={limit}").status() == status
    }
  })
}
