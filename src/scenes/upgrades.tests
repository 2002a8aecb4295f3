// Databases that older builds wrote.
import sql
import server/db { Schema }
import server/scenarios { day, move_clock }
import server/test_db
import /src/database
import /src/main { with_server }
import /src/replies { outcome }
import /src/studio { added_washer, march }

with studio

const studio_with_a_finding: Sql = """
  with parts as (
    insert into part values
      ('SCREW', 'Screw', 'bought'), ('SPRING-1', 'Spring', 'bought'),
      ('SPRING-2', 'Spring', 'bought'), ('DUCK', 'Duck', 'toy'))
  insert into recipe_position values
    (1, 'DUCK', 'spring', 'SPRING-1', 1), (2, 'DUCK', 'screws', 'SCREW', 2);
  insert into incompatibility values (7, 'SCREW', 'SPRING-2', 'It jams.', 1);
  insert into change values (1, 'Longer walk', '2027-04-01', 'proposed', 1);
  insert into substitution values (1, 1, 'SPRING-2', 1)
  """

const studio_before_actions: Sql = """
  with parts as (
    insert into part values
      ('SCREW', 'Screw', 'bought'), ('WASHER', 'Washer', 'bought'), ('SPRING-1', 'Spring', 'bought'),
      ('SPRING-2', 'Spring', 'bought'), ('MOTOR', 'Motor', 'assembly'), ('DUCK', 'Duck', 'toy'))
  insert into recipe_position (assembly, name, part, quantity) values
    ('MOTOR', 'spring', 'SPRING-1', 1), ('MOTOR', 'screws', 'SCREW', 2), ('DUCK', 'motor', 'MOTOR', 1);
  insert into change (title, starts_on, proposed_by) values
    ('Longer walk', '2027-03-10', 1), ('Tighter', '2027-03-20', 1);
  insert into substitution values (1, 1, 'SPRING-2', 1), (2, 2, 'SCREW', 3)
  """

const approval_before_actions: Sql =
  "update change set status = 'approved', approved_by = 1 where id = 1"

const batch_before_actions: Sql = """
  with built as (
    insert into batch values (1, 'DUCK', 5, 'finished', '2027-02-01', '2027-02-02', '2027-02-02'))
  insert into built_list values (1, jsonb_build_object(
    'assembly', 'DUCK', 'on', '2027-02-02', 'units', 5, 'unpriced', '[]'::jsonb, 'clashes', '[]'::jsonb,
    'parts', (select jsonb_agg(line) from (values
      ('MOTOR', 'Motor', 'assembly', 5), ('SCREW', 'Screw', 'bought', 10), ('SPRING-1', 'Spring', 'bought', 5)
    ) line (code, name, kind, count))))
  """

test "an upgrade ends a second token that the first admin was given, and no other" {
  old_tokens: Sql = """
    update account set token_hash = 'first';
    insert into account (name, role, token_hash) values ('Wen', 'admin', 'second')
    """
  with_server(database.Migrations.steps[..3], inserts: [old_tokens], () => {
    expect test_db.rows("select name from account where token_hash is not null") == [[some("Wen")]]
  })
}

test "a finding from before retractions were kept still stands after the upgrade" {
  with_server(database.Migrations.steps[..31], inserts: [studio_with_a_finding], () => {
    team = studio.hire_team()
    expect team.findings() == ["7 SCREW SPRING-2 It jams. 1 null null"]
    expect outcome(team.decide(1, "approve")) == "409 incompatible"
    expect outcome(team.forbid("SCREW", "SPRING-2")) == "409 already_recorded"

    expect team.designer.delete("/incompatibilities/7").status() == 204
    expect team.decide(1, "approve").status() == 200
  })
}

test "a studio from before there were actions is the same after the upgrade, and can gain a position" {
  old_rows = [studio_before_actions, approval_before_actions, batch_before_actions]
  with_server(database.Migrations.steps[..35], inserts: old_rows, () => {
    team = studio.hire_team()
    for id in [1, 2] {
      expect team.lead.get("/changes/{id}").text_at("substitutions.0.action") == "replace"
    }

    expect team.list("DUCK", march(9)) == "MOTOR x1, SCREW x2, SPRING-1 x1"
    expect team.list("DUCK", march(20)) == "MOTOR x1, SCREW x2, SPRING-2 x1"
    expect team.decide(2, "approve").status() == 200
    expect team.enact(march(2), [added_washer]).status() == 200
    expect team.list("DUCK", march(20)) == "MOTOR x1, SCREW x3, SPRING-2 x1, WASHER x1"

    move_clock(day)
    expect team.batch_list(1) == "2027-02-02: MOTOR x5, SCREW x10, SPRING-1 x5"
  })
}

test "changes from before there were moves have no mover, and can be moved" {
  old_rows = [studio_before_actions, approval_before_actions]
  with_server(database.Migrations.steps[..40], inserts: old_rows, () => {
    team = studio.hire_team()
    expect team.schedule() == ["2027-03-10 approved null", "2027-03-20 proposed null"]
    for id in [1, 2] { expect team.move(id, march(5)).status() == 200 }
    expect team.schedule() == ["2027-03-05 approved 4", "2027-03-05 proposed 4"]
    expect team.list("DUCK", march(5)) == "MOTOR x1, SCREW x2, SPRING-2 x1"
  })
}
