// Planning, finishing and canceling batches, and the lists that they show.
import tasks
import server/scenarios { day, kill, move_clock, start, wait }
import /src/main { with_server }
import /src/replies { counts, outcome, rows }
import /src/studio { march, new_gear, new_spring, with_two_batches }

with studio

const ducks_on_time: Str =
  "2027-03-02: GEAR-1 x300, MOTOR x100, SCREW x200, SHELL-1 x100, SPRING-1 x100"

const ducks_late: Str =
  "2027-03-04: GEAR-2 x400, MOTOR x100, SCREW x200, SHELL-1 x100, SPRING-2 x100"

// Time passes quickest while the server is off.
fn skip_days(count: Int) {
  kill()
  wait(day * count)
  start([])
}

test "a batch is planned for a day when its toy can be built, and finished once it has been" {
  with_server(() => {
    team = studio.open()
    expect outcome(team.plan("MOTOR", 1, "2027-03-01")) == "400 not_a_toy"
    expect outcome(team.plan("DUCK", 1, "2027-02-28")) == "409 too_late"
    id = team.plan("DUCK", 1, "2027-03-01").int_at("id")
    expect outcome(team.finish(id, "2027-03-02")) == "409 bad_date"
    expect outcome(team.finish(id, "2027-02-28")) == "409 bad_date"

    _ = team.forbid("GEAR-1", "SHELL-1")
    expect outcome(team.plan("DUCK", 1, "2027-03-01")) == "409 incompatible"
    expect team.finish(id, "2027-03-01").status() == 200
    expect team.lead.get("/batches/{id}/list").text_at("clashes.0.first") == "GEAR-1"

    other = team.plan("TOP", 1, "2027-03-01").int_at("id")
    expect team.lead.post("/batches/{other}/cancel", "").text_at("status") == "canceled"
    expect outcome(team.finish(other, "2027-03-01")) == "409 wrong_status"
    expect outcome(team.lead.get("/batches/{other}/list")) == "409 wrong_status"
    expect team.lead.get("/batches?status=finished").int_at("items.size") == 1
  })
}

test "a planned batch follows the design, and a finished one keeps its list" {
  with_server(() => {
    team = studio.open()
    team.price_motor()
    id = team.plan("CRAB", 100, "2027-03-03").int_at("id")
    path = "/batches/{id}/list"
    expect counts(team.buyer.get(path)) == "GEAR-1 x600, MOTOR x200, SCREW x900, SPRING-1 x200"
    _ = team.enact("2027-03-03", [new_spring])
    expect counts(team.buyer.get(path)) == "GEAR-1 x600, MOTOR x200, SCREW x900, SPRING-2 x200"

    // It's built a day early, and that's only recorded after the change has started.
    skip_days(3)
    expect team.finish(id, "2027-03-02").text_at("status") == "finished"
    built = team.buyer.get(path)
    expect counts(built) == "GEAR-1 x600, MOTOR x200, SCREW x900, SPRING-1 x200"
    expect built.text_at("total_cost") == "163.1500"

    expect team.price("GEAR-1", "2027-01-01", "7").status() == 204
    expect team.enact("2027-03-05", [new_gear]).status() == 200
    expect team.forbid("GEAR-1", "SCREW").status() == 201
    expect outcome(team.finish(id, "2027-03-03")) == "409 wrong_status"
    expect outcome(team.lead.post("/batches/{id}/cancel", "")) == "409 wrong_status"
    skip_days(2)
    expect team.buyer.get(path).body == built.body
  })
}

test "a batch that's finished twice and canceled at once ends just one way" {
  with_server(() => {
    team = studio.open()
    id = team.plan("DUCK", 1, "2027-03-01").int_at("id")
    outcomes = tasks.map_index(3, at => {
      outcome(
        if at == 1 {
          team.lead.post("/batches/{id}/cancel", "")
        } else {
          team.finish(id, "2027-03-01")
        }
      )
    })

    expect outcomes.sorted() == ["200", "409 wrong_status", "409 wrong_status"]
    expect team.lead.get("/batches/{id}/list").status()
      == if outcomes[1] == "200" { 409 } else { 200 }
  })
}

test "a plan that's sent six times at once under one key makes one batch" {
  with_server(() => {
    var team = studio.open()
    team.lead = team.lead.with_header("idempotency-key", "crabs")
    plans = simulate(only: [], () => tasks.map_index(6, _ => team.plan("CRAB", 100, march(10))))
    expect plans.all(plan => plan.status() == 201 and plan.body == plans[0].body)

    expect outcome(team.plan("CRAB", 200, march(10))) == "409 key_reused"
    expect rows(team.buyer.get("/batches"), "items", ["toy", "units"]) == ["CRAB 100"]
  })
}

// ## Overdue batches

test "a batch is shown as overdue from the day after its planned one, until it's closed" {
  with_two_batches(team => {
    fields = ["planned_for", "overdue"]
    move_clock(day)
    expect rows(team.buyer.get("/batches"), "items", fields)
      == ["2027-03-02 false", "2027-03-02 false"]
    expect team.buyer.get("/batches/1").json_at("overdue") == "false"

    move_clock(day * 2)
    expect team.buyer.get("/batches/1").body
      == `{"id":1,"toy":"DUCK","units":100,"status":"planned","entered_on":"2027-03-01","planned_for":"2027-03-02","built_on":null,"overdue":true}`
    expect team.buyer.get("/batches/2").json_at("overdue") == "true"
    expect rows(team.buyer.get("/changes/1/impact"), "batches", fields) == ["2027-03-02 true"]
    expect team.plan("TOP", 1, march(4)).json_at("overdue") == "false"
    page = team.buyer.get("/batches?limit=2")
    expect rows(page, "items", fields) == ["2027-03-02 true", "2027-03-02 true"]
    expect rows(team.buyer.get("/batches?after={page.text_at("next")}"), "items", fields)
      == ["2027-03-04 false"]

    expect team.finish(1, march(4)).json_at("overdue") == "false"
    expect team.lead.post("/batches/2/cancel", "").json_at("overdue") == "false"
    expect rows(team.buyer.get("/batches"), "items", fields)
      == ["2027-03-02 false", "2027-03-02 false", "2027-03-04 false"]
  })
}

test "an overdue batch's list has today's parts, costs and clashes" {
  with_two_batches(team => {
    _ = team.forbid("SPRING-2", "SCREW")
    move_clock(day)
    expect team.batch_list(1) == ducks_on_time
    expect team.buyer.get("/batches/1/list").json_at("clashes") == "[]"
    expect team.buyer.get("/batches/2/list").text_at("total_cost") == "20.0000"

    move_clock(day * 2)
    expect team.batch_list(1) == ducks_late
    expect team.buyer.get("/batches/1/list").json_at("clashes")
      == `[{"first":"SCREW","second":"SPRING-2"}]`
    expect team.buyer.get("/batches/2/list").text_at("total_cost") == "25.0000"
  })
}

test "an overdue batch keeps the list of the day that it was built" {
  (built_on, kept) = each((4, ducks_late), (2, ducks_on_time))
  with_two_batches(team => {
    move_clock(day * 3)
    expect team.batch_list(1) == ducks_late
    expect team.finish(1, march(built_on)).status() == 200
    move_clock(day * 6)
    expect team.batch_list(1) == kept
  })
}
