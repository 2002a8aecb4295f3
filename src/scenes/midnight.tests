// When a day begins, whose clock says so, and decisions that are under way then.
import sql
import tasks
import server/db { Db, Schema }
import server/scenarios { day, move_clock, set_peer, wait }
import server/test_db
import /src/database
import /src/main { with_server }
import /src/replies { outcome }
import /src/studio { Studio, march, new_gear, new_spring, replacing }

with studio

// The ways in which someone can learn today's parts.
type Look = list | recipe | planned_batch | overdue_batch | finished_batch | impact

fn Look.path(self, batch: Int, change: Int) -> Text {
  match self {
    :list => "/parts/DUCK/list"
    :recipe => "/parts/MOTOR"
    :planned_batch | :overdue_batch | :finished_batch => "/batches/{batch}/list"
    :impact => "/changes/{change}/impact"
  }
}

fn springs_today(team: Studio) -> Int { team.lead.get("/parts/MOTOR").int_at("recipe.0.quantity") }

// These take the place of the database's own functions.
const clock_runs_an_hour_behind: Sql = """
  create function public.now() returns timestamptz language sql
    return pg_catalog.now() - interval '1 hour';
  create function public.clock_timestamp() returns timestamptz language sql
    return pg_catalog.clock_timestamp() - interval '1 hour';
  do $$ begin
    execute format('alter database %I set search_path = public, pg_catalog', current_database());
  end $$
  """

// The rules are added afterward, so that they read that clock too. It's 00:30 on the server.
fn with_fast_server(scene: fn(Studio)) {
  with_server(database.Migrations.steps[..3], inserts: [clock_runs_an_hour_behind], () => {
    team = studio.open()
    move_clock(7h + 30m)
    scene(team)
  })
}

// A scene begins just after 09:00 UTC, which is 17:00 in Shenzhen.
test "the day turns at midnight in Shenzhen" {
  with_server(() => {
    lead = studio.open().lead
    wait(6h + 55m)
    expect lead.get("/parts/DUCK/list").text_at("on") == "2027-03-01"
    wait(5m)
    expect lead.get("/parts/DUCK/list").text_at("on") == "2027-03-02"
  })
}

// The database takes a second to answer, and each night midnight comes a second further into the
// decision, until it has come at every point, including the commit.
test "a decision that's under way at midnight never alters parts that the new day has shown" {
  set_time_limit(120s)
  (verdict, look) = (each("approve", "cancel", "bring forward", "put off"), each(Look.all))
  with_server(settings: ["STET_CORES=1"], () => {
    team = studio.open()

    // On one core, and after a warm-up, each night's decision takes the same round trips. Otherwise
    // the nights would skip some points.
    for _ in 0..2 {
      id = team.enact("2027-04-01", [new_gear]).int_at("id")
      _ = (team.move(id, "2027-04-02"), team.decide(id, "cancel"))
    }

    var outcomes = List<Text>()
    for night in 0..30 {
      (tomorrow, old_springs, new_springs) = (march(night + 2), springs_today(team), night + 2)
      planned_for = if look is :overdue_batch | :impact { march(night + 1) } else { tomorrow }
      batch = team.plan("DUCK", 1, planned_for).int_at("id")
      next_year = march(400 - night)  // So no move passes an earlier night's change.
      starts_on = if verdict == "bring forward" { next_year } else { tomorrow }
      id = team.proposed(starts_on, [replacing("MOTOR", "spring", "SPRING-1", new_springs)])
      if verdict != "approve" { expect team.decide(id, "approve").status() == 200 }

      set_peer("sql", :slow(1s))
      ((decided, decided_at), (shown, midnight)) = tasks.all(
        () => {
          reply = match verdict {
            "bring forward" => team.move(id, tomorrow)
            "put off" => team.move(id, next_year)
            else => team.decide(id, verdict)
          }

          (outcome(reply), Clock.monotonic())
        },
        () => {
          wait(1s * night + 500ms)
          set_peer("sql", :ok)
          move_clock(day)
          turned = Clock.monotonic()
          if look is :finished_batch { expect team.finish(batch, tomorrow).status() == 200 }
          (team.lead.get(look.path(batch, id)), turned)
        },
      )

      if look is not :impact { expect shown.text_at("on") == tomorrow }
      settled = if look is :recipe | :impact { look } else { Look.list }
      expect shown.body == team.lead.get(settled.path(batch, id)).body
      is_in_force = (verdict is "approve" | "bring forward") == (decided == "200")
      expect springs_today(team) == if is_in_force { new_springs } else { old_springs }

      outcomes.push(if decided_at < midnight { "{decided} in time" } else { decided })
      if decided_at < midnight { break }
    }

    outcomes.dedup()
    expect outcomes == ["409 too_late", "200", "200 in time"]
  })
}

test "a server whose clock is fast doesn't begin a day that can still be altered" {
  with_fast_server(team => {
    shown = team.lead.get("/parts/DUCK/list").body

    // Another server, whose clock is right, saves a change for its tomorrow.
    with db.Pool = db.new_pool(), Db = test_db.of_scene() {
      db.transaction(tx => {
        tx.execute("insert into change values (1, 'Longer walk', '2027-03-02', 'proposed', 2)")
        tx.execute("insert into substitution values (1, 1, 'SPRING-2', 1)")
      })

      db.transaction(tx => tx.execute("update change set status = 'approved', approved_by = 4"))
    }

    expect team.lead.get("/parts/DUCK/list").body == shown
  })
}

test "every route goes by the database's date" {
  with_fast_server(team => {
    expect team.lead.get("/parts/DUCK").text_at("on") == "2027-03-01"
    expect team.enact("2027-03-02", [new_spring]).status() == 200
    expect team.decide(1, "cancel").status() == 200
    expect team.lead.get("/changes/{team.proposed("2027-03-02", [new_gear])}/impact")
        .json_at("refusal")
      == "null"
    expect team.plan("DUCK", 1, "2027-03-01").text_at("entered_on") == "2027-03-01"
    expect team.lead.get("/batches/1").json_at("overdue") == "false"
    expect team.lead.get("/batches").json_at("items.0.overdue") == "false"
    expect team.lead.get("/batches/1/list").text_at("on") == "2027-03-01"
    expect outcome(team.finish(1, "2027-03-02")) == "409 bad_date"

    _ = team.forbid("SPRING-1", "GEAR-1")
    expect team.lead.get("/outlook").text_at("first_unbuildable_on") == "2027-03-01"
    expect team.add("toy", "HEN", [("motor", "MOTOR", 1)]).text_at("details.on") == "2027-03-01"
    expect team.designer.delete("/incompatibilities/1").status() == 204
    expect team.findings("?status=retracted") == ["1 GEAR-1 SPRING-1 It jams. 2 2 2027-03-01"]
  })
}
