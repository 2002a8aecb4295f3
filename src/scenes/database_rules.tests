// The writes that the database itself refuses, which no route should make.
import sql
import tasks
import server/db { Db }
import server/scenarios { move_clock }
import server/test_db
import /src/changes
import /src/main { with_server }
import /src/studio { Studio, march, new_gear, new_shell, new_spring, old_duck }

with studio

fn breaks_rule(rule: Str, statement: sql.Statement) -> Bool {
  with db.Pool = db.new_pool(), Db = test_db.of_scene() {
    db.transaction(tx => tx.execute(statement)) catch failure {
      return "{failure.detail()}".contains(rule)
    }
  }

  false
}

fn approval_of(ids: [Int]) -> sql.Statement {
  "update change set status = 'approved', approved_by = 4 where id = any({ids})"
}

fn move_of(id: Int, to: Str) -> sql.Statement {
  "update change set starts_on = {to}::text::date, moved_by = 4 where id = {id}"
}

// ## Parts and findings

test "the database refuses to rewrite a part or its recipe" {
  with_server(() => {
    team = studio.open()
    expect breaks_rule("part_is_fixed", "update part set kind = 'assembly' where code = 'DUCK'")
    expect breaks_rule("part_is_kept", "delete from part where code = 'GEAR-2'")
    expect breaks_rule("position_is_fixed", "update recipe_position set part = 'GEAR-2'")
    expect breaks_rule("position_is_fixed", "update recipe_position set quantity = 9")
    expect breaks_rule("position_is_kept", "delete from recipe_position where name = 'gear'")
    expect breaks_rule(
      "original_is_entered_with_its_assembly",
      "insert into recipe_position values (99, 'MOTOR', 'key', 'SCREW', 1)",
    )
    expect breaks_rule(
      "original_is_whole",
      "insert into recipe_position values (99, 'MOTOR', 'key', null, 1)",
    )

    _ = team.proposed("2027-04-01", [new_spring])
    for (assembly, action, is_refused) in [
      ("MOTOR", "replace", true),
      ("SCREW", "add", true),
      ("MOTOR", "add", false),
    ] {
      expect is_refused == breaks_rule(
        "later_position_is_added_by_a_change",
        """
          with key as (insert into recipe_position values (99, {assembly}, 'key') returning id)
          insert into substitution select 1, id, 'SCREW', 1, {action} from key
          """,
      )
    }

    expect team.list("DUCK", "2027-03-01") == old_duck

    // A request with a key also enters a part and its recipe as one.
    keyed = Studio { ..team, designer: team.designer.with_header("idempotency-key", "hen") }
    expect keyed.add("toy", "HEN", [("motor", "MOTOR", 1)]).status() == 201
  })
}

test "the database refuses to lose or rewrite a finding" {
  with_server(() => {
    team = studio.open()
    _ = team.forbid("SCREW", "SPRING-2")
    expect breaks_rule("finding_is_kept", "delete from incompatibility")
    expect breaks_rule("finding_is_fixed", "update incompatibility set id = 9")
    expect breaks_rule("finding_is_fixed", "update incompatibility set first = 'GEAR-1'")
    expect breaks_rule("finding_is_fixed", "update incompatibility set second = 'SPRING-1'")
    expect breaks_rule("finding_is_fixed", "update incompatibility set reason = 'It works.'")
    expect breaks_rule("finding_is_fixed", "update incompatibility set recorded_by = 1")
    expect breaks_rule("retraction_is_whole", "update incompatibility set retracted_by = 2")
    expect breaks_rule(
      "pair_stands_once",
      "insert into incompatibility values (9, 'SCREW', 'SPRING-2', 'Again', 2)",
    )

    expect team.designer.delete("/incompatibilities/1").status() == 204
    expect breaks_rule("finding_is_kept", "delete from incompatibility")
    expect breaks_rule("finding_is_retracted_once", "update incompatibility set retracted_by = 1")
    expect breaks_rule(
      "finding_is_retracted_once",
      "update incompatibility set retracted_by = null, retracted_on = null",
    )
  })
}

// ## Changes

test "the database gives a part and a quantity to every substitution but a remove" {
  with_server(() => {
    _ = studio.open().proposed("2027-04-01", [new_spring])
    rule = "line_suits_action"
    expect breaks_rule(rule, "insert into substitution values (1, 2, 'SCREW', 1, 'remove')")
    expect breaks_rule(rule, "insert into substitution values (1, 2, null, 1, 'remove')")
    expect breaks_rule(rule, "insert into substitution values (1, 2, 'SCREW', null, 'add')")
    expect breaks_rule(rule, "insert into substitution values (1, 2, null, null, 'replace')")
  })
}

test "the database only lets a change's status go forward" {
  with_server(() => {
    team = studio.open()
    for at, (from, verdicts, allowed) in [
      ("proposed", List<Str>(), ["approved", "rejected"][..]),
      ("approved", ["approve"], ["canceled"]),
      ("rejected", ["reject"], []),
      ("canceled", ["approve", "cancel"], []),
    ] {
      id = team.proposed("2027-04-0{1 + at}", [new_spring])
      for verdict in verdicts { expect team.decide(id, verdict).status() == 200 }
      expect team.lead.get("/changes/{id}").text_at("status") == from
      for to in changes.Status.all.filter(status => not allowed.has(status.name)) {
        expect breaks_rule(
          "change_is_decided_or_moved",
          "update change set status = {to} where id = {id}",
        )
      }
    }

    expect breaks_rule(
      "change_begins_proposed",
      "insert into change values (9, 'Unchecked', '2027-05-01', 'approved', 2, 4)",
    )
  })
}

test "the database refuses two approved changes for one position and day, even if they race" {
  with_server(() => {
    team = studio.open()
    rule = "position_is_filled_once_a_day"
    ids = [new_gear, new_shell].map(swap => team.proposed("2027-04-01", [new_spring, swap]))
    expect breaks_rule(rule, approval_of(ids))

    refused = tasks.map_index(2, at => breaks_rule(rule, approval_of([ids[at]])))
    expect refused.sorted() == [false, true]
    expect team.lead.get("/changes?status=approved").int_at("items.size") == 1
    expect team.lead.get("/outlook").status() == 200
  })
}

test "the database refuses to approve or cancel a change from midnight in Shenzhen on its first day" {
  with_server(() => {
    team = studio.open()
    ids = [new_spring, new_gear].map(swap => team.proposed("2027-03-02", [swap]))
    move_clock(6h + 55m)
    expect team.decide(ids[0], "approve").status() == 200

    move_clock(5m)
    expect breaks_rule("has already begun", approval_of([ids[1]]))
    expect breaks_rule(
      "has already begun",
      "update change set status = 'canceled', closed_by = 4 where id = {ids[0]}",
    )
    expect team.decide(ids[1], "reject").status() == 200
  })
}

test "the database refuses a move that alters more than the date, or doesn't say who made it" {
  with_server(() => {
    team = studio.open()
    _ = team.enact(march(10), [new_spring])
    slips: List<sql.Statement> = [
      "update change set starts_on = '2027-03-17'",
      "update change set starts_on = '2027-03-17', moved_by = 4, title = 'Another'",
      "update change set starts_on = '2027-03-17', moved_by = 4, status = 'canceled'",
      "update change set starts_on = '2027-03-17', moved_by = 4, proposed_by = 1",
      "update change set starts_on = '2027-03-17', moved_by = 4, approved_by = null",
      "update change set starts_on = '2027-03-17', moved_by = 4, closed_by = 4",
      "update change set status = 'canceled', moved_by = 4",
    ]
    for slip in slips { expect breaks_rule("move_alters_only_the_date", slip) }
    expect team.schedule() == ["2027-03-10 approved null"]
  })
}

test "the database refuses to move a change that's closed or has begun, or onto a day it can't have" {
  with_server(() => {
    team = studio.open()
    for on in [2, 10, 17] { expect team.enact(march(on), [new_spring]).status() == 200 }
    expect breaks_rule("position_is_filled_once_a_day", move_of(2, march(17)))
    expect team.decide(3, "cancel").status() == 200
    expect team.decide(team.proposed(march(10), [new_gear]), "reject").status() == 200
    for id in [3, 4] {
      expect breaks_rule("change_is_decided_or_moved", move_of(id, march(20)))
    }

    move_clock(7h)
    expect breaks_rule("has already begun", move_of(1, march(20)))
    expect breaks_rule("has already begun", move_of(2, march(1)))
  })
}

test "the database refuses to split a change, or to alter a finished batch" {
  with_server(() => {
    team = studio.open()
    _ = team.enact("2027-04-01", [new_spring, new_gear])
    expect team.finish(team.plan("DUCK", 1, "2027-03-01").int_at("id"), "2027-03-01").status()
      == 200
    _ = team.plan("DUCK", 1, "2027-03-01")

    expect breaks_rule("move_alters_only_the_date", "update change set starts_on = '2027-05-01'")
    expect breaks_rule(
      "substitution_is_proposed",
      "insert into substitution values (1, 3, 'SCREW', 1)",
    )
    expect breaks_rule("substitution_is_fixed", "update substitution set quantity = 9")
    expect breaks_rule("substitution_is_kept", "delete from substitution where part = 'GEAR-2'")
    expect breaks_rule("only_planned_batch_changes", "update batch set units = 2 where id = 1")
    expect breaks_rule("built_list_is_fixed", "update built_list set list = '[]'")
    expect breaks_rule("finished_batch_has_its_list", "delete from built_list")
    expect breaks_rule(
      "built_list_is_kept",
      """
        with gone as (delete from built_list returning batch_id)
        insert into built_list select batch_id, '[]' from gone
        """,
    )
    expect breaks_rule(
      "finished_batch_has_its_list",
      "update batch set status = 'finished', built_on = planned_for where id = 2",
    )
  })
}

// ## Batches

test "the database refuses to finish a batch with a list for another toy, day or number" {
  with_server(() => {
    team = studio.open()
    _ = team.plan("DUCK", 5, "2027-03-01")
    for (wanted, is_refused) in [
      ("CRAB/list?units=5", true),
      ("DUCK/list?units=4", true),
      ("DUCK/list?units=5&on=2027-03-02", true),
      ("DUCK/list?units=5", false),
    ] {
      list = team.lead.get("/parts/{wanted}").body
      expect is_refused == breaks_rule(
        "built_list_is_for_its_batch",
        """
          with done as (update batch set status = 'finished', built_on = planned_for returning id)
          insert into built_list select id, {list}::text::jsonb from done
          """,
      )
    }
  })
}
