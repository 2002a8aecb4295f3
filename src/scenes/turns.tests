// Many writes at once, which wait for the locks.
import tasks
import server/scenarios { set_peer, wait }
import /src/main { with_server }
import /src/studio { Studio, hire, march, new_spring, replacing }

with studio

// Makes each kind of write to the design, on parts that are only this client's.
fn write_design(team: Studio, part: Str) {
  toy = "{part}-TOY"
  expect team.add("bought", part).status() == 201
  expect team.add("toy", toy, [("body", part, 1)]).status() == 201
  finding = team.forbid(part, "SCREW").int_at("id")
  expect team.designer.delete("/incompatibilities/{finding}").status() == 204

  swap = replacing(toy, "body", part, 2)
  expect team.decide(team.proposed(march(10), [swap]), "reject").status() == 200
  id = team.enact(march(10), [swap]).int_at("id")
  expect team.move(id, march(11)).status() == 200
  expect team.decide(id, "cancel").status() == 200
}

fn write_the_rest(team: Studio) {
  _ = hire("buyer")
  expect team.price("SCREW", march(1), "1").status() == 204
  ids = ["DUCK", "CRAB"].map(toy => team.plan(toy, 1, march(1)).int_at("id"))
  expect team.finish(ids[0], march(1)).status() == 200
  expect team.lead.post("/batches/{ids[1]}/cancel", "").status() == 200
}

test "no valid write of any kind fails because others are made at once" {
  set_time_limit(120s)
  with_server(() => {
    team = studio.open()
    set_peer("sql", :slow(50ms))
    _ = tasks.map_index(24, client => {
      for round in 0..2 {
        if client % 2 == 0 { write_design(team, "P{client}-{round}") } else { write_the_rest(team) }
      }
    })

    expect team.lead.get("/changes?status=canceled").int_at("items.size") == 24
    expect team.lead.get("/batches?status=finished").int_at("items.size") == 24
  })
}

test "writes to the design get their turns in the order that they came" {
  with_server(() => {
    team = studio.open()

    // These open the connections, so that each later write takes as long to reach the queue.
    set_peer("sql", :slow(50ms))
    _ = tasks.map_index(16, _ => team.proposed(march(10), [new_spring]))

    ids = tasks.map_index(12, client => {
      wait(150ms * client)
      team.proposed(march(10), [new_spring])
    })

    expect ids.is_sorted()
  })
}

test "a decision isn't kept waiting by finishes that come after it" {
  with_server(() => {
    team = studio.open()
    id = team.proposed(march(10), [new_spring])
    for _ in 0..60 { _ = team.plan("DUCK", 1, march(1)) }

    // These overlap for longer than a request may take.
    set_peer("sql", :slow(200ms))
    (_, approval) = tasks.all(
      () => tasks.map_index(3, client => {
        wait(700ms * client)
        for at in 1..=20 {
          expect team.finish(20 * client + at, march(1)).status() == 200
        }
      }),
      () => team.decide(id, "approve"),
    )
    expect approval.status() == 200
  })
}
