// These tests run the real server beside an empty database, on a simulated network and clock.
import sim
import sql
import tasks
import server/db { Schema }
import server/scenarios { checkpoint, day, move_clock, set_peer, wait }
import server/test_db
import ./replies { counts, outcome }
import ./studio {
  Studio, added_washer, hire, march, new_duck, new_gear, new_shell, new_spring, old_duck, replacing,
}

with studio

// The database begins with `migrations` and then `inserts`, and the server runs any later steps.
pub fn with_server(
  migrations: [db.Step] = database.Migrations.steps,
  inserts: [Sql] = [],
  settings: [Str] = [],
  scene: fn(),
) {
  test_db.run(main, migrations, settings: settings, inserts: inserts, scene)
}

test "an upgrade ends a second token that the first admin was given, and no other" {
  old_tokens: Sql = """
    update account set token_hash = 'first';
    insert into account (name, role, token_hash) values ('Wen', 'admin', 'second')
    """
  with_server(database.Migrations.steps[..3], inserts: [old_tokens], () => {
    expect test_db.rows("select name from account where token_hash is not null") == [[some("Wen")]]
  })
}

// A scene begins just after 09:00 UTC, which is 17:00 in Shenzhen.
test "the day turns at midnight in Shenzhen" {
  with_server(() => {
    lead = studio.open().lead
    wait(6h + 55m)
    expect lead.get("/parts/DUCK/list").text_at("on") == "2027-03-01"
    wait(5m)
    expect lead.get("/parts/DUCK/list").text_at("on") == "2027-03-02"
  })
}

const studio_with_a_finding: Sql = """
  with parts as (
    insert into part values
      ('SCREW', 'Screw', 'bought'), ('SPRING-1', 'Spring', 'bought'),
      ('SPRING-2', 'Spring', 'bought'), ('DUCK', 'Duck', 'toy'))
  insert into recipe_position values
    (1, 'DUCK', 'spring', 'SPRING-1', 1), (2, 'DUCK', 'screws', 'SCREW', 2);
  insert into incompatibility values (7, 'SCREW', 'SPRING-2', 'It jams.', 1);
  insert into change values (1, 'Longer walk', '2027-04-01', 'proposed', 1);
  insert into substitution values (1, 1, 'SPRING-2', 1)
  """

test "a finding from before retractions were kept still stands after the upgrade" {
  with_server(database.Migrations.steps[..31], inserts: [studio_with_a_finding], () => {
    team = studio.hire_team()
    expect team.findings() == ["7 SCREW SPRING-2 It jams. 1 null null"]
    expect outcome(team.decide(1, "approve")) == "409 incompatible"
    expect outcome(team.forbid("SCREW", "SPRING-2")) == "409 already_recorded"

    expect team.designer.delete("/incompatibilities/7").status() == 204
    expect team.decide(1, "approve").status() == 200
  })
}

// The ways in which someone can learn today's parts.
type Look = list | recipe | planned_batch | overdue_batch | finished_batch | impact

fn Look.path(self, batch: Int, change: Int) -> Text {
  match self {
    :list => "/parts/DUCK/list"
    :recipe => "/parts/MOTOR"
    :planned_batch | :overdue_batch | :finished_batch => "/batches/{batch}/list"
    :impact => "/changes/{change}/impact"
  }
}

fn springs_today(team: Studio) -> Int { team.lead.get("/parts/MOTOR").int_at("recipe.0.quantity") }

// The database takes a second to answer, and each night midnight comes a second further into the
// decision, until it has come at every point, including the commit.
test "a decision that's under way at midnight never alters parts that the new day has shown" {
  set_time_limit(120s)
  (verdict, look) = (each("approve", "cancel", "bring forward", "put off"), each(Look.all))
  with_server(settings: ["STET_CORES=1"], () => {
    team = studio.open()

    // On one core, and after a warm-up, each night's decision takes the same round trips. Otherwise
    // the nights would skip some points.
    for _ in 0..2 {
      id = team.enact("2027-04-01", [new_gear]).int_at("id")
      _ = (team.move(id, "2027-04-02"), team.decide(id, "cancel"))
    }

    var outcomes = List<Text>()
    for night in 0..30 {
      (tomorrow, old_springs, new_springs) = (march(night + 2), springs_today(team), night + 2)
      planned_for = if look is :overdue_batch | :impact { march(night + 1) } else { tomorrow }
      batch = team.plan("DUCK", 1, planned_for).int_at("id")
      next_year = march(400 - night)  // So no move passes an earlier night's change.
      starts_on = if verdict == "bring forward" { next_year } else { tomorrow }
      id = team.proposed(starts_on, [replacing("MOTOR", "spring", "SPRING-1", new_springs)])
      if verdict != "approve" { expect team.decide(id, "approve").status() == 200 }

      set_peer("sql", :slow(1s))
      ((decided, decided_at), (shown, midnight)) = tasks.all(
        () => {
          reply = match verdict {
            "bring forward" => team.move(id, tomorrow)
            "put off" => team.move(id, next_year)
            else => team.decide(id, verdict)
          }

          (outcome(reply), Clock.monotonic())
        },
        () => {
          wait(1s * night + 500ms)
          set_peer("sql", :ok)
          move_clock(day)
          turned = Clock.monotonic()
          if look is :finished_batch { expect team.finish(batch, tomorrow).status() == 200 }
          (team.lead.get(look.path(batch, id)), turned)
        },
      )

      if look is not :impact { expect shown.text_at("on") == tomorrow }
      settled = if look is :recipe | :impact { look } else { Look.list }
      expect shown.body == team.lead.get(settled.path(batch, id)).body
      is_in_force = (verdict is "approve" | "bring forward") == (decided == "200")
      expect springs_today(team) == if is_in_force { new_springs } else { old_springs }

      outcomes.push(if decided_at < midnight { "{decided} in time" } else { decided })
      if decided_at < midnight { break }
    }

    outcomes.dedup()
    expect outcomes == ["409 too_late", "200", "200 in time"]
  })
}

const studio_before_actions: Sql = """
  with parts as (
    insert into part values
      ('SCREW', 'Screw', 'bought'), ('WASHER', 'Washer', 'bought'), ('SPRING-1', 'Spring', 'bought'),
      ('SPRING-2', 'Spring', 'bought'), ('MOTOR', 'Motor', 'assembly'), ('DUCK', 'Duck', 'toy'))
  insert into recipe_position (assembly, name, part, quantity) values
    ('MOTOR', 'spring', 'SPRING-1', 1), ('MOTOR', 'screws', 'SCREW', 2), ('DUCK', 'motor', 'MOTOR', 1);
  insert into change (title, starts_on, proposed_by) values
    ('Longer walk', '2027-03-10', 1), ('Tighter', '2027-03-20', 1);
  insert into substitution values (1, 1, 'SPRING-2', 1), (2, 2, 'SCREW', 3)
  """

const approval_before_actions: Sql =
  "update change set status = 'approved', approved_by = 1 where id = 1"

const batch_before_actions: Sql = """
  with built as (
    insert into batch values (1, 'DUCK', 5, 'finished', '2027-02-01', '2027-02-02', '2027-02-02'))
  insert into built_list values (1, jsonb_build_object(
    'assembly', 'DUCK', 'on', '2027-02-02', 'units', 5, 'unpriced', '[]'::jsonb, 'clashes', '[]'::jsonb,
    'parts', (select jsonb_agg(line) from (values
      ('MOTOR', 'Motor', 'assembly', 5), ('SCREW', 'Screw', 'bought', 10), ('SPRING-1', 'Spring', 'bought', 5)
    ) line (code, name, kind, count))))
  """

test "a studio from before there were actions is the same after the upgrade, and can gain a position" {
  old_rows = [studio_before_actions, approval_before_actions, batch_before_actions]
  with_server(database.Migrations.steps[..35], inserts: old_rows, () => {
    team = studio.hire_team()
    for id in [1, 2] {
      expect team.lead.get("/changes/{id}").text_at("substitutions.0.action") == "replace"
    }

    expect team.list("DUCK", march(9)) == "MOTOR x1, SCREW x2, SPRING-1 x1"
    expect team.list("DUCK", march(20)) == "MOTOR x1, SCREW x2, SPRING-2 x1"
    expect team.decide(2, "approve").status() == 200
    expect team.enact(march(2), [added_washer]).status() == 200
    expect team.list("DUCK", march(20)) == "MOTOR x1, SCREW x3, SPRING-2 x1, WASHER x1"

    move_clock(day)
    expect team.batch_list(1) == "2027-02-02: MOTOR x5, SCREW x10, SPRING-1 x5"
  })
}

test "changes from before there were moves have no mover, and can be moved" {
  old_rows = [studio_before_actions, approval_before_actions]
  with_server(database.Migrations.steps[..40], inserts: old_rows, () => {
    team = studio.hire_team()
    expect team.schedule() == ["2027-03-10 approved null", "2027-03-20 proposed null"]
    for id in [1, 2] { expect team.move(id, march(5)).status() == 200 }
    expect team.schedule() == ["2027-03-05 approved 4", "2027-03-05 proposed 4"]
    expect team.list("DUCK", march(5)) == "MOTOR x1, SCREW x2, SPRING-2 x1"
  })
}

// Makes each kind of write to the design, on parts that are only this client's.
fn write_design(team: Studio, part: Str) {
  toy = "{part}-TOY"
  expect team.add("bought", part).status() == 201
  expect team.add("toy", toy, [("body", part, 1)]).status() == 201
  finding = team.forbid(part, "SCREW").int_at("id")
  expect team.designer.delete("/incompatibilities/{finding}").status() == 204

  swap = replacing(toy, "body", part, 2)
  expect team.decide(team.proposed(march(10), [swap]), "reject").status() == 200
  id = team.enact(march(10), [swap]).int_at("id")
  expect team.move(id, march(11)).status() == 200
  expect team.decide(id, "cancel").status() == 200
}

fn write_the_rest(team: Studio) {
  _ = hire("buyer")
  expect team.price("SCREW", march(1), "1").status() == 204
  ids = ["DUCK", "CRAB"].map(toy => team.plan(toy, 1, march(1)).int_at("id"))
  expect team.finish(ids[0], march(1)).status() == 200
  expect team.lead.post("/batches/{ids[1]}/cancel", "").status() == 200
}

test "no valid write of any kind fails because others are made at once" {
  set_time_limit(120s)
  with_server(() => {
    team = studio.open()
    set_peer("sql", :slow(50ms))
    _ = tasks.map_index(24, client => {
      for round in 0..2 {
        if client % 2 == 0 { write_design(team, "P{client}-{round}") } else { write_the_rest(team) }
      }
    })

    expect team.lead.get("/changes?status=canceled").int_at("items.size") == 24
    expect team.lead.get("/batches?status=finished").int_at("items.size") == 24
  })
}

test "writes to the design get their turns in the order that they came" {
  with_server(() => {
    team = studio.open()

    // These open the connections, so that each later write takes as long to reach the queue.
    set_peer("sql", :slow(50ms))
    _ = tasks.map_index(16, _ => team.proposed(march(10), [new_spring]))

    ids = tasks.map_index(12, client => {
      wait(150ms * client)
      team.proposed(march(10), [new_spring])
    })

    expect ids.is_sorted()
  })
}

test "a decision isn't kept waiting by finishes that come after it" {
  with_server(() => {
    team = studio.open()
    id = team.proposed(march(10), [new_spring])
    for _ in 0..60 { _ = team.plan("DUCK", 1, march(1)) }

    // These overlap for longer than a request may take.
    set_peer("sql", :slow(200ms))
    (_, approval) = tasks.all(
      () => tasks.map_index(3, client => {
        wait(700ms * client)
        for at in 1..=20 {
          expect team.finish(20 * client + at, march(1)).status() == 200
        }
      }),
      () => team.decide(id, "approve"),
    )
    expect approval.status() == 200
  })
}

test "whatever fails, a change is saved once and whole, and starts whole or not at all" {
  set_time_limit(120s)
  with_server(() => {
    var team = studio.open()
    team.designer = team.designer.with_header("idempotency-key", "proposal")
    team.lead = team.lead.with_header("idempotency-key", "approval")
    swaps = [new_spring, new_gear, new_shell]
    simulate(() => {
      if team.propose("2027-04-01", swaps).end is :status(201) { _ = team.decide(1, "approve") }
    })

    duck = team.list("DUCK", "2027-04-01")
    expect duck == old_duck or duck == new_duck
    expect team.enact("2027-04-01", swaps).status() == 200
    expect team.lead.get("/changes").int_at("items.size") == 1
    expect team.list("DUCK", "2027-04-01") == new_duck
  })
}

test "whatever fails, a batch is finished once, and with its list" {
  set_time_limit(120s)
  with_server(() => {
    var team = studio.open()
    _ = team.plan("DUCK", 1, "2027-03-01")
    team.lead = team.lead.with_header("idempotency-key", "finish")
    simulate(() => { _ = team.finish(1, "2027-03-01") })

    expect counts(team.buyer.get("/batches/1/list")) == old_duck
    expect team.finish(1, "2027-03-01").text_at("status") == "finished"
    expect counts(team.buyer.get("/batches/1/list")) == old_duck
  })
}

fn breaks_rule(rule: Str, statement: sql.Statement) -> Bool {
  with db.Pool = db.new_pool(), Db = test_db.of_scene() {
    db.transaction(tx => tx.execute(statement)) catch failure {
      return "{failure.detail()}".contains(rule)
    }
  }

  false
}

test "the database refuses to split a change, or to alter a finished batch" {
  with_server(() => {
    team = studio.open()
    _ = team.enact("2027-04-01", [new_spring, new_gear])
    expect team.finish(team.plan("DUCK", 1, "2027-03-01").int_at("id"), "2027-03-01").status()
      == 200
    _ = team.plan("DUCK", 1, "2027-03-01")

    expect breaks_rule("move_alters_only_the_date", "update change set starts_on = '2027-05-01'")
    expect breaks_rule(
      "substitution_is_proposed",
      "insert into substitution values (1, 3, 'SCREW', 1)",
    )
    expect breaks_rule("substitution_is_fixed", "update substitution set quantity = 9")
    expect breaks_rule("substitution_is_kept", "delete from substitution where part = 'GEAR-2'")
    expect breaks_rule("only_planned_batch_changes", "update batch set units = 2 where id = 1")
    expect breaks_rule("built_list_is_fixed", "update built_list set list = '[]'")
    expect breaks_rule("finished_batch_has_its_list", "delete from built_list")
    expect breaks_rule(
      "built_list_is_kept",
      """
        with gone as (delete from built_list returning batch_id)
        insert into built_list select batch_id, '[]' from gone
        """,
    )
    expect breaks_rule(
      "finished_batch_has_its_list",
      "update batch set status = 'finished', built_on = planned_for where id = 2",
    )
  })
}

test "the database gives a part and a quantity to every substitution but a remove" {
  with_server(() => {
    _ = studio.open().proposed("2027-04-01", [new_spring])
    rule = "line_suits_action"
    expect breaks_rule(rule, "insert into substitution values (1, 2, 'SCREW', 1, 'remove')")
    expect breaks_rule(rule, "insert into substitution values (1, 2, null, 1, 'remove')")
    expect breaks_rule(rule, "insert into substitution values (1, 2, 'SCREW', null, 'add')")
    expect breaks_rule(rule, "insert into substitution values (1, 2, null, null, 'replace')")
  })
}

test "the database only lets a change's status go forward" {
  with_server(() => {
    team = studio.open()
    for at, (from, verdicts, allowed) in [
      ("proposed", List<Str>(), ["approved", "rejected"][..]),
      ("approved", ["approve"], ["canceled"]),
      ("rejected", ["reject"], []),
      ("canceled", ["approve", "cancel"], []),
    ] {
      id = team.proposed("2027-04-0{1 + at}", [new_spring])
      for verdict in verdicts { expect team.decide(id, verdict).status() == 200 }
      expect team.lead.get("/changes/{id}").text_at("status") == from
      for to in changes.Status.all.filter(status => not allowed.has(status.name)) {
        expect breaks_rule(
          "change_is_decided_or_moved",
          "update change set status = {to} where id = {id}",
        )
      }
    }

    expect breaks_rule(
      "change_begins_proposed",
      "insert into change values (9, 'Unchecked', '2027-05-01', 'approved', 2, 4)",
    )
  })
}

fn approval_of(ids: [Int]) -> sql.Statement {
  "update change set status = 'approved', approved_by = 4 where id = any({ids})"
}

test "the database refuses two approved changes for one position and day, even if they race" {
  with_server(() => {
    team = studio.open()
    rule = "position_is_filled_once_a_day"
    ids = [new_gear, new_shell].map(swap => team.proposed("2027-04-01", [new_spring, swap]))
    expect breaks_rule(rule, approval_of(ids))

    refused = tasks.map_index(2, at => breaks_rule(rule, approval_of([ids[at]])))
    expect refused.sorted() == [false, true]
    expect team.lead.get("/changes?status=approved").int_at("items.size") == 1
    expect team.lead.get("/outlook").status() == 200
  })
}

test "the database refuses to rewrite a part or its recipe" {
  with_server(() => {
    team = studio.open()
    expect breaks_rule("part_is_fixed", "update part set kind = 'assembly' where code = 'DUCK'")
    expect breaks_rule("part_is_kept", "delete from part where code = 'GEAR-2'")
    expect breaks_rule("position_is_fixed", "update recipe_position set part = 'GEAR-2'")
    expect breaks_rule("position_is_fixed", "update recipe_position set quantity = 9")
    expect breaks_rule("position_is_kept", "delete from recipe_position where name = 'gear'")
    expect breaks_rule(
      "original_is_entered_with_its_assembly",
      "insert into recipe_position values (99, 'MOTOR', 'key', 'SCREW', 1)",
    )
    expect breaks_rule(
      "original_is_whole",
      "insert into recipe_position values (99, 'MOTOR', 'key', null, 1)",
    )

    _ = team.proposed("2027-04-01", [new_spring])
    for (assembly, action, is_refused) in [
      ("MOTOR", "replace", true),
      ("SCREW", "add", true),
      ("MOTOR", "add", false),
    ] {
      expect is_refused == breaks_rule(
        "later_position_is_added_by_a_change",
        """
          with key as (insert into recipe_position values (99, {assembly}, 'key') returning id)
          insert into substitution select 1, id, 'SCREW', 1, {action} from key
          """,
      )
    }

    expect team.list("DUCK", "2027-03-01") == old_duck

    // A request with a key also enters a part and its recipe as one.
    keyed = Studio { ..team, designer: team.designer.with_header("idempotency-key", "hen") }
    expect keyed.add("toy", "HEN", [("motor", "MOTOR", 1)]).status() == 201
  })
}

test "the database refuses to lose or rewrite a finding" {
  with_server(() => {
    team = studio.open()
    _ = team.forbid("SCREW", "SPRING-2")
    expect breaks_rule("finding_is_kept", "delete from incompatibility")
    expect breaks_rule("finding_is_fixed", "update incompatibility set id = 9")
    expect breaks_rule("finding_is_fixed", "update incompatibility set first = 'GEAR-1'")
    expect breaks_rule("finding_is_fixed", "update incompatibility set second = 'SPRING-1'")
    expect breaks_rule("finding_is_fixed", "update incompatibility set reason = 'It works.'")
    expect breaks_rule("finding_is_fixed", "update incompatibility set recorded_by = 1")
    expect breaks_rule("retraction_is_whole", "update incompatibility set retracted_by = 2")
    expect breaks_rule(
      "pair_stands_once",
      "insert into incompatibility values (9, 'SCREW', 'SPRING-2', 'Again', 2)",
    )

    expect team.designer.delete("/incompatibilities/1").status() == 204
    expect breaks_rule("finding_is_kept", "delete from incompatibility")
    expect breaks_rule("finding_is_retracted_once", "update incompatibility set retracted_by = 1")
    expect breaks_rule(
      "finding_is_retracted_once",
      "update incompatibility set retracted_by = null, retracted_on = null",
    )
  })
}

test "the database refuses to finish a batch with a list for another toy, day or number" {
  with_server(() => {
    team = studio.open()
    _ = team.plan("DUCK", 5, "2027-03-01")
    for (wanted, is_refused) in [
      ("CRAB/list?units=5", true),
      ("DUCK/list?units=4", true),
      ("DUCK/list?units=5&on=2027-03-02", true),
      ("DUCK/list?units=5", false),
    ] {
      list = team.lead.get("/parts/{wanted}").body
      expect is_refused == breaks_rule(
        "built_list_is_for_its_batch",
        """
          with done as (update batch set status = 'finished', built_on = planned_for returning id)
          insert into built_list select id, {list}::text::jsonb from done
          """,
      )
    }
  })
}

test "the database refuses to approve or cancel a change from midnight in Shenzhen on its first day" {
  with_server(() => {
    team = studio.open()
    ids = [new_spring, new_gear].map(swap => team.proposed("2027-03-02", [swap]))
    move_clock(6h + 55m)
    expect team.decide(ids[0], "approve").status() == 200

    move_clock(5m)
    expect breaks_rule("has already begun", approval_of([ids[1]]))
    expect breaks_rule(
      "has already begun",
      "update change set status = 'canceled', closed_by = 4 where id = {ids[0]}",
    )
    expect team.decide(ids[1], "reject").status() == 200
  })
}

fn move_of(id: Int, to: Str) -> sql.Statement {
  "update change set starts_on = {to}::text::date, moved_by = 4 where id = {id}"
}

test "the database refuses a move that alters more than the date, or doesn't say who made it" {
  with_server(() => {
    team = studio.open()
    _ = team.enact(march(10), [new_spring])
    slips: List<sql.Statement> = [
      "update change set starts_on = '2027-03-17'",
      "update change set starts_on = '2027-03-17', moved_by = 4, title = 'Another'",
      "update change set starts_on = '2027-03-17', moved_by = 4, status = 'canceled'",
      "update change set starts_on = '2027-03-17', moved_by = 4, proposed_by = 1",
      "update change set starts_on = '2027-03-17', moved_by = 4, approved_by = null",
      "update change set starts_on = '2027-03-17', moved_by = 4, closed_by = 4",
      "update change set status = 'canceled', moved_by = 4",
    ]
    for slip in slips { expect breaks_rule("move_alters_only_the_date", slip) }
    expect team.schedule() == ["2027-03-10 approved null"]
  })
}

test "the database refuses to move a change that's closed or has begun, or onto a day it can't have" {
  with_server(() => {
    team = studio.open()
    for on in [2, 10, 17] { expect team.enact(march(on), [new_spring]).status() == 200 }
    expect breaks_rule("position_is_filled_once_a_day", move_of(2, march(17)))
    expect team.decide(3, "cancel").status() == 200
    expect team.decide(team.proposed(march(10), [new_gear]), "reject").status() == 200
    for id in [3, 4] {
      expect breaks_rule("change_is_decided_or_moved", move_of(id, march(20)))
    }

    move_clock(7h)
    expect breaks_rule("has already begun", move_of(1, march(20)))
    expect breaks_rule("has already begun", move_of(2, march(1)))
  })
}

// This stands in for a slip in the statement that saves an approval.
const approves_the_next_too: Sql = """
  create function approve_next() returns trigger language plpgsql as $$
    begin update change set status = 'approved' where id = new.id + 1; return null; end $$;
  create trigger slip after update on change for each row execute function approve_next()
  """

test "an approval is undone if it saves more than was checked" {
  sim.allow_panics(1)
  with_server(inserts: [approves_the_next_too], () => {
    team = studio.open()
    ids = [new_spring, new_gear].map(swap => team.proposed("2027-04-01", [swap]))
    since = checkpoint()
    expect team.decide(ids[0], "approve").status() == 500
    expect since.was_logged("approve was stopped by a panic")
    expect team.list("DUCK", "2027-04-01") == old_duck
  })
}

test "a move is undone if it saves more than was checked" {
  sim.allow_panics(1)
  with_server(inserts: [approves_the_next_too], () => {
    team = studio.open()
    _ = (team.enact(march(10), [new_spring]), team.proposed(march(10), [new_gear]))
    expect team.move(1, march(17)).status() == 500
    expect team.schedule() == ["2027-03-10 approved null", "2027-03-10 proposed null"]
  })
}

// These take the place of the database's own functions.
const clock_runs_an_hour_behind: Sql = """
  create function public.now() returns timestamptz language sql
    return pg_catalog.now() - interval '1 hour';
  create function public.clock_timestamp() returns timestamptz language sql
    return pg_catalog.clock_timestamp() - interval '1 hour';
  do $$ begin
    execute format('alter database %I set search_path = public, pg_catalog', current_database());
  end $$
  """

// The rules are added afterward, so that they read that clock too. It's 00:30 on the server.
fn with_fast_server(scene: fn(Studio)) {
  with_server(database.Migrations.steps[..3], inserts: [clock_runs_an_hour_behind], () => {
    team = studio.open()
    move_clock(7h + 30m)
    scene(team)
  })
}

test "a server whose clock is fast doesn't begin a day that can still be altered" {
  with_fast_server(team => {
    shown = team.lead.get("/parts/DUCK/list").body

    // Another server, whose clock is right, saves a change for its tomorrow.
    with db.Pool = db.new_pool(), Db = test_db.of_scene() {
      db.transaction(tx => {
        tx.execute("insert into change values (1, 'Longer walk', '2027-03-02', 'proposed', 2)")
        tx.execute("insert into substitution values (1, 1, 'SPRING-2', 1)")
      })

      db.transaction(tx => tx.execute("update change set status = 'approved', approved_by = 4"))
    }

    expect team.lead.get("/parts/DUCK/list").body == shown
  })
}

test "every route goes by the database's date" {
  with_fast_server(team => {
    expect team.lead.get("/parts/DUCK").text_at("on") == "2027-03-01"
    expect team.enact("2027-03-02", [new_spring]).status() == 200
    expect team.decide(1, "cancel").status() == 200
    expect team.lead.get("/changes/{team.proposed("2027-03-02", [new_gear])}/impact")
        .json_at("refusal")
      == "null"
    expect team.plan("DUCK", 1, "2027-03-01").text_at("entered_on") == "2027-03-01"
    expect team.lead.get("/batches/1").json_at("overdue") == "false"
    expect team.lead.get("/batches").json_at("items.0.overdue") == "false"
    expect team.lead.get("/batches/1/list").text_at("on") == "2027-03-01"
    expect outcome(team.finish(1, "2027-03-02")) == "409 bad_date"

    _ = team.forbid("SPRING-1", "GEAR-1")
    expect team.lead.get("/outlook").text_at("first_unbuildable_on") == "2027-03-01"
    expect team.add("toy", "HEN", [("motor", "MOTOR", 1)]).text_at("details.on") == "2027-03-01"
    expect team.designer.delete("/incompatibilities/1").status() == 204
    expect team.findings("?status=retracted") == ["1 GEAR-1 SPRING-1 It jams. 2 2 2027-03-01"]
  })
}
