// These tests run the real server beside an empty database, on a simulated network and clock.
import sql
import tasks
import server/db { Schema }
import server/scenarios { day, move_clock }
import server/test_db
import ./replies { outcome }
import ./studio { Studio, added_washer, march, new_gear, new_shell, new_spring, old_duck }

with studio

// The database begins with `migrations` and then `inserts`, and the server runs any later steps.
pub fn with_server(
  migrations: [db.Step] = database.Migrations.steps,
  inserts: [Sql] = [],
  settings: [Str] = [],
  scene: fn(),
) {
  test_db.run(main, migrations, settings: settings, inserts: inserts, scene)
}

test "an upgrade ends a second token that the first admin was given, and no other" {
  old_tokens: Sql = """
    update account set token_hash = 'first';
    insert into account (name, role, token_hash) values ('Wen', 'admin', 'second')
    """
  with_server(database.Migrations.steps[..3], inserts: [old_tokens], () => {
    expect test_db.rows("select name from account where token_hash is not null") == [[some("Wen")]]
  })
}

const studio_with_a_finding: Sql = """
  with parts as (
    insert into part values
      ('SCREW', 'Screw', 'bought'), ('SPRING-1', 'Spring', 'bought'),
      ('SPRING-2', 'Spring', 'bought'), ('DUCK', 'Duck', 'toy'))
  insert into recipe_position values
    (1, 'DUCK', 'spring', 'SPRING-1', 1), (2, 'DUCK', 'screws', 'SCREW', 2);
  insert into incompatibility values (7, 'SCREW', 'SPRING-2', 'It jams.', 1);
  insert into change values (1, 'Longer walk', '2027-04-01', 'proposed', 1);
  insert into substitution values (1, 1, 'SPRING-2', 1)
  """

test "a finding from before retractions were kept still stands after the upgrade" {
  with_server(database.Migrations.steps[..31], inserts: [studio_with_a_finding], () => {
    team = studio.hire_team()
    expect team.findings() == ["7 SCREW SPRING-2 It jams. 1 null null"]
    expect outcome(team.decide(1, "approve")) == "409 incompatible"
    expect outcome(team.forbid("SCREW", "SPRING-2")) == "409 already_recorded"

    expect team.designer.delete("/incompatibilities/7").status() == 204
    expect team.decide(1, "approve").status() == 200
  })
}

const studio_before_actions: Sql = """
  with parts as (
    insert into part values
      ('SCREW', 'Screw', 'bought'), ('WASHER', 'Washer', 'bought'), ('SPRING-1', 'Spring', 'bought'),
      ('SPRING-2', 'Spring', 'bought'), ('MOTOR', 'Motor', 'assembly'), ('DUCK', 'Duck', 'toy'))
  insert into recipe_position (assembly, name, part, quantity) values
    ('MOTOR', 'spring', 'SPRING-1', 1), ('MOTOR', 'screws', 'SCREW', 2), ('DUCK', 'motor', 'MOTOR', 1);
  insert into change (title, starts_on, proposed_by) values
    ('Longer walk', '2027-03-10', 1), ('Tighter', '2027-03-20', 1);
  insert into substitution values (1, 1, 'SPRING-2', 1), (2, 2, 'SCREW', 3)
  """

const approval_before_actions: Sql =
  "update change set status = 'approved', approved_by = 1 where id = 1"

const batch_before_actions: Sql = """
  with built as (
    insert into batch values (1, 'DUCK', 5, 'finished', '2027-02-01', '2027-02-02', '2027-02-02'))
  insert into built_list values (1, jsonb_build_object(
    'assembly', 'DUCK', 'on', '2027-02-02', 'units', 5, 'unpriced', '[]'::jsonb, 'clashes', '[]'::jsonb,
    'parts', (select jsonb_agg(line) from (values
      ('MOTOR', 'Motor', 'assembly', 5), ('SCREW', 'Screw', 'bought', 10), ('SPRING-1', 'Spring', 'bought', 5)
    ) line (code, name, kind, count))))
  """

test "a studio from before there were actions is the same after the upgrade, and can gain a position" {
  old_rows = [studio_before_actions, approval_before_actions, batch_before_actions]
  with_server(database.Migrations.steps[..35], inserts: old_rows, () => {
    team = studio.hire_team()
    for id in [1, 2] {
      expect team.lead.get("/changes/{id}").text_at("substitutions.0.action") == "replace"
    }

    expect team.list("DUCK", march(9)) == "MOTOR x1, SCREW x2, SPRING-1 x1"
    expect team.list("DUCK", march(20)) == "MOTOR x1, SCREW x2, SPRING-2 x1"
    expect team.decide(2, "approve").status() == 200
    expect team.enact(march(2), [added_washer]).status() == 200
    expect team.list("DUCK", march(20)) == "MOTOR x1, SCREW x3, SPRING-2 x1, WASHER x1"

    move_clock(day)
    expect team.batch_list(1) == "2027-02-02: MOTOR x5, SCREW x10, SPRING-1 x5"
  })
}

test "changes from before there were moves have no mover, and can be moved" {
  old_rows = [studio_before_actions, approval_before_actions]
  with_server(database.Migrations.steps[..40], inserts: old_rows, () => {
    team = studio.hire_team()
    expect team.schedule() == ["2027-03-10 approved null", "2027-03-20 proposed null"]
    for id in [1, 2] { expect team.move(id, march(5)).status() == 200 }
    expect team.schedule() == ["2027-03-05 approved 4", "2027-03-05 proposed 4"]
    expect team.list("DUCK", march(5)) == "MOTOR x1, SCREW x2, SPRING-2 x1"
  })
}

fn breaks_rule(rule: Str, statement: sql.Statement) -> Bool {
  with db.Pool = db.new_pool(), Db = test_db.of_scene() {
    db.transaction(tx => tx.execute(statement)) catch failure {
      return "{failure.detail()}".contains(rule)
    }
  }

  false
}

test "the database refuses to split a change, or to alter a finished batch" {
  with_server(() => {
    team = studio.open()
    _ = team.enact("2027-04-01", [new_spring, new_gear])
    expect team.finish(team.plan("DUCK", 1, "2027-03-01").int_at("id"), "2027-03-01").status()
      == 200
    _ = team.plan("DUCK", 1, "2027-03-01")

    expect breaks_rule("move_alters_only_the_date", "update change set starts_on = '2027-05-01'")
    expect breaks_rule(
      "substitution_is_proposed",
      "insert into substitution values (1, 3, 'SCREW', 1)",
    )
    expect breaks_rule("substitution_is_fixed", "update substitution set quantity = 9")
    expect breaks_rule("substitution_is_kept", "delete from substitution where part = 'GEAR-2'")
    expect breaks_rule("only_planned_batch_changes", "update batch set units = 2 where id = 1")
    expect breaks_rule("built_list_is_fixed", "update built_list set list = '[]'")
    expect breaks_rule("finished_batch_has_its_list", "delete from built_list")
    expect breaks_rule(
      "built_list_is_kept",
      """
        with gone as (delete from built_list returning batch_id)
        insert into built_list select batch_id, '[]' from gone
        """,
    )
    expect breaks_rule(
      "finished_batch_has_its_list",
      "update batch set status = 'finished', built_on = planned_for where id = 2",
    )
  })
}

test "the database gives a part and a quantity to every substitution but a remove" {
  with_server(() => {
    _ = studio.open().proposed("2027-04-01", [new_spring])
    rule = "line_suits_action"
    expect breaks_rule(rule, "insert into substitution values (1, 2, 'SCREW', 1, 'remove')")
    expect breaks_rule(rule, "insert into substitution values (1, 2, null, 1, 'remove')")
    expect breaks_rule(rule, "insert into substitution values (1, 2, 'SCREW', null, 'add')")
    expect breaks_rule(rule, "insert into substitution values (1, 2, null, null, 'replace')")
  })
}

test "the database only lets a change's status go forward" {
  with_server(() => {
    team = studio.open()
    for at, (from, verdicts, allowed) in [
      ("proposed", List<Str>(), ["approved", "rejected"][..]),
      ("approved", ["approve"], ["canceled"]),
      ("rejected", ["reject"], []),
      ("canceled", ["approve", "cancel"], []),
    ] {
      id = team.proposed("2027-04-0{1 + at}", [new_spring])
      for verdict in verdicts { expect team.decide(id, verdict).status() == 200 }
      expect team.lead.get("/changes/{id}").text_at("status") == from
      for to in changes.Status.all.filter(status => not allowed.has(status.name)) {
        expect breaks_rule(
          "change_is_decided_or_moved",
          "update change set status = {to} where id = {id}",
        )
      }
    }

    expect breaks_rule(
      "change_begins_proposed",
      "insert into change values (9, 'Unchecked', '2027-05-01', 'approved', 2, 4)",
    )
  })
}

fn approval_of(ids: [Int]) -> sql.Statement {
  "update change set status = 'approved', approved_by = 4 where id = any({ids})"
}

test "the database refuses two approved changes for one position and day, even if they race" {
  with_server(() => {
    team = studio.open()
    rule = "position_is_filled_once_a_day"
    ids = [new_gear, new_shell].map(swap => team.proposed("2027-04-01", [new_spring, swap]))
    expect breaks_rule(rule, approval_of(ids))

    refused = tasks.map_index(2, at => breaks_rule(rule, approval_of([ids[at]])))
    expect refused.sorted() == [false, true]
    expect team.lead.get("/changes?status=approved").int_at("items.size") == 1
    expect team.lead.get("/outlook").status() == 200
  })
}

test "the database refuses to rewrite a part or its recipe" {
  with_server(() => {
    team = studio.open()
    expect breaks_rule("part_is_fixed", "update part set kind = 'assembly' where code = 'DUCK'")
    expect breaks_rule("part_is_kept", "delete from part where code = 'GEAR-2'")
    expect breaks_rule("position_is_fixed", "update recipe_position set part = 'GEAR-2'")
    expect breaks_rule("position_is_fixed", "update recipe_position set quantity = 9")
    expect breaks_rule("position_is_kept", "delete from recipe_position where name = 'gear'")
    expect breaks_rule(
      "original_is_entered_with_its_assembly",
      "insert into recipe_position values (99, 'MOTOR', 'key', 'SCREW', 1)",
    )
    expect breaks_rule(
      "original_is_whole",
      "insert into recipe_position values (99, 'MOTOR', 'key', null, 1)",
    )

    _ = team.proposed("2027-04-01", [new_spring])
    for (assembly, action, is_refused) in [
      ("MOTOR", "replace", true),
      ("SCREW", "add", true),
      ("MOTOR", "add", false),
    ] {
      expect is_refused == breaks_rule(
        "later_position_is_added_by_a_change",
        """
          with key as (insert into recipe_position values (99, {assembly}, 'key') returning id)
          insert into substitution select 1, id, 'SCREW', 1, {action} from key
          """,
      )
    }

    expect team.list("DUCK", "2027-03-01") == old_duck

    // A request with a key also enters a part and its recipe as one.
    keyed = Studio { ..team, designer: team.designer.with_header("idempotency-key", "hen") }
    expect keyed.add("toy", "HEN", [("motor", "MOTOR", 1)]).status() == 201
  })
}

test "the database refuses to lose or rewrite a finding" {
  with_server(() => {
    team = studio.open()
    _ = team.forbid("SCREW", "SPRING-2")
    expect breaks_rule("finding_is_kept", "delete from incompatibility")
    expect breaks_rule("finding_is_fixed", "update incompatibility set id = 9")
    expect breaks_rule("finding_is_fixed", "update incompatibility set first = 'GEAR-1'")
    expect breaks_rule("finding_is_fixed", "update incompatibility set second = 'SPRING-1'")
    expect breaks_rule("finding_is_fixed", "update incompatibility set reason = 'It works.'")
    expect breaks_rule("finding_is_fixed", "update incompatibility set recorded_by = 1")
    expect breaks_rule("retraction_is_whole", "update incompatibility set retracted_by = 2")
    expect breaks_rule(
      "pair_stands_once",
      "insert into incompatibility values (9, 'SCREW', 'SPRING-2', 'Again', 2)",
    )

    expect team.designer.delete("/incompatibilities/1").status() == 204
    expect breaks_rule("finding_is_kept", "delete from incompatibility")
    expect breaks_rule("finding_is_retracted_once", "update incompatibility set retracted_by = 1")
    expect breaks_rule(
      "finding_is_retracted_once",
      "update incompatibility set retracted_by = null, retracted_on = null",
    )
  })
}

test "the database refuses to finish a batch with a list for another toy, day or number" {
  with_server(() => {
    team = studio.open()
    _ = team.plan("DUCK", 5, "2027-03-01")
    for (wanted, is_refused) in [
      ("CRAB/list?units=5", true),
      ("DUCK/list?units=4", true),
      ("DUCK/list?units=5&on=2027-03-02", true),
      ("DUCK/list?units=5", false),
    ] {
      list = team.lead.get("/parts/{wanted}").body
      expect is_refused == breaks_rule(
        "built_list_is_for_its_batch",
        """
          with done as (update batch set status = 'finished', built_on = planned_for returning id)
          insert into built_list select id, {list}::text::jsonb from done
          """,
      )
    }
  })
}

test "the database refuses to approve or cancel a change from midnight in Shenzhen on its first day" {
  with_server(() => {
    team = studio.open()
    ids = [new_spring, new_gear].map(swap => team.proposed("2027-03-02", [swap]))
    move_clock(6h + 55m)
    expect team.decide(ids[0], "approve").status() == 200

    move_clock(5m)
    expect breaks_rule("has already begun", approval_of([ids[1]]))
    expect breaks_rule(
      "has already begun",
      "update change set status = 'canceled', closed_by = 4 where id = {ids[0]}",
    )
    expect team.decide(ids[1], "reject").status() == 200
  })
}

fn move_of(id: Int, to: Str) -> sql.Statement {
  "update change set starts_on = {to}::text::date, moved_by = 4 where id = {id}"
}

test "the database refuses a move that alters more than the date, or doesn't say who made it" {
  with_server(() => {
    team = studio.open()
    _ = team.enact(march(10), [new_spring])
    slips: List<sql.Statement> = [
      "update change set starts_on = '2027-03-17'",
      "update change set starts_on = '2027-03-17', moved_by = 4, title = 'Another'",
      "update change set starts_on = '2027-03-17', moved_by = 4, status = 'canceled'",
      "update change set starts_on = '2027-03-17', moved_by = 4, proposed_by = 1",
      "update change set starts_on = '2027-03-17', moved_by = 4, approved_by = null",
      "update change set starts_on = '2027-03-17', moved_by = 4, closed_by = 4",
      "update change set status = 'canceled', moved_by = 4",
    ]
    for slip in slips { expect breaks_rule("move_alters_only_the_date", slip) }
    expect team.schedule() == ["2027-03-10 approved null"]
  })
}

test "the database refuses to move a change that's closed or has begun, or onto a day it can't have" {
  with_server(() => {
    team = studio.open()
    for on in [2, 10, 17] { expect team.enact(march(on), [new_spring]).status() == 200 }
    expect breaks_rule("position_is_filled_once_a_day", move_of(2, march(17)))
    expect team.decide(3, "cancel").status() == 200
    expect team.decide(team.proposed(march(10), [new_gear]), "reject").status() == 200
    for id in [3, 4] {
      expect breaks_rule("change_is_decided_or_moved", move_of(id, march(20)))
    }

    move_clock(7h)
    expect breaks_rule("has already begun", move_of(1, march(20)))
    expect breaks_rule("has already begun", move_of(2, march(1)))
  })
}
