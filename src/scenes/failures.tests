// Crashes, lost replies and wrong statements, none of which may leave half a write.
import sim
import sql
import server/scenarios { checkpoint }
import /src/main { with_server }
import /src/replies { counts }
import /src/studio { march, new_duck, new_gear, new_shell, new_spring, old_duck }

with studio

// This stands in for a slip in the statement that saves an approval.
const approves_the_next_too: Sql = """
  create function approve_next() returns trigger language plpgsql as $$
    begin update change set status = 'approved' where id = new.id + 1; return null; end $$;
  create trigger slip after update on change for each row execute function approve_next()
  """

test "whatever fails, a change is saved once and whole, and starts whole or not at all" {
  set_time_limit(120s)
  with_server(() => {
    var team = studio.open()
    team.designer = team.designer.with_header("idempotency-key", "proposal")
    team.lead = team.lead.with_header("idempotency-key", "approval")
    swaps = [new_spring, new_gear, new_shell]
    simulate(() => {
      if team.propose("2027-04-01", swaps).end is :status(201) { _ = team.decide(1, "approve") }
    })

    duck = team.list("DUCK", "2027-04-01")
    expect duck == old_duck or duck == new_duck
    expect team.enact("2027-04-01", swaps).status() == 200
    expect team.lead.get("/changes").int_at("items.size") == 1
    expect team.list("DUCK", "2027-04-01") == new_duck
  })
}

test "whatever fails, a batch is finished once, and with its list" {
  set_time_limit(120s)
  with_server(() => {
    var team = studio.open()
    _ = team.plan("DUCK", 1, "2027-03-01")
    team.lead = team.lead.with_header("idempotency-key", "finish")
    simulate(() => { _ = team.finish(1, "2027-03-01") })

    expect counts(team.buyer.get("/batches/1/list")) == old_duck
    expect team.finish(1, "2027-03-01").text_at("status") == "finished"
    expect counts(team.buyer.get("/batches/1/list")) == old_duck
  })
}

test "an approval is undone if it saves more than was checked" {
  sim.allow_panics(1)
  with_server(inserts: [approves_the_next_too], () => {
    team = studio.open()
    ids = [new_spring, new_gear].map(swap => team.proposed("2027-04-01", [swap]))
    since = checkpoint()
    expect team.decide(ids[0], "approve").status() == 500
    expect since.was_logged("approve was stopped by a panic")
    expect team.list("DUCK", "2027-04-01") == old_duck
  })
}

test "a move is undone if it saves more than was checked" {
  sim.allow_panics(1)
  with_server(inserts: [approves_the_next_too], () => {
    team = studio.open()
    _ = (team.enact(march(10), [new_spring]), team.proposed(march(10), [new_gear]))
    expect team.move(1, march(17)).status() == 500
    expect team.schedule() == ["2027-03-10 approved null", "2027-03-10 proposed null"]
  })
}
