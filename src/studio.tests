// Helpers for the scenes, which run the real server beside an empty database.
import json
import time
import server/scenarios { Reply, TestClient, as_user }
import ./main { with_server }
import ./replies { counts, rows }

// ## People

pub fn with_token(name: Str, token: Str) -> TestClient {
  as_user(name).with_header("authorization", "Bearer {token}")
}

pub fn admin() -> TestClient { with_token("admin", admin_token) }

pub fn hire(role: Str) -> TestClient {
  body = json.object().text("name", role).text("role", role).finish()
  id = admin().post("/accounts", body).int_at("id")
  with_token(role, admin().post("/accounts/{id}/token", "").text_at("token"))
}

pub data Studio { designer: TestClient, buyer: TestClient, lead: TestClient }

// Their accounts are 2, 3 and 4.
pub fn hire_team() -> Studio {
  Studio { designer: hire("designer"), buyer: hire("buyer"), lead: hire("lead") }
}

// ## How scenes begin

// A duck and a crab share a motor, and a top has none. Today is 2027-03-01.
pub fn open() -> Studio {
  studio = hire_team()
  for code in [
    "SPRING-1", "SPRING-2", "GEAR-1", "GEAR-2", "SHELL-1", "SHELL-2", "SCREW", "WASHER", "CLIP",
  ] {
    expect studio.add("bought", code).status() == 201
  }

  added = [
    studio.add("assembly", "MOTOR", [
      ("spring", "SPRING-1", 1),
      ("gear", "GEAR-1", 3),
      ("screws", "SCREW", 2),
    ]),
    studio.add("toy", "DUCK", [("motor", "MOTOR", 1), ("shell", "SHELL-1", 1)]),
    studio.add("toy", "CRAB", [("motor", "MOTOR", 2), ("screws", "SCREW", 5)]),
    studio.add("toy", "TOP", [("shell", "SHELL-1", 1)]),
  ]
  expect added.all(reply => reply.status() == 201)
  studio
}

// Batch 1 is 100 ducks and batch 2 is 100 tops, both for 2 March. Change 1 gives the motor a new
// spring and gear on the 3rd, and a shell costs more from the 4th.
pub fn with_two_batches(scene: fn(Studio)) {
  with_server(() => {
    team = open()
    expect team.enact(march(3), [new_spring, new_gear]).status() == 200
    for toy in ["DUCK", "TOP"] { expect team.plan(toy, 100, march(2)).status() == 201 }
    expect team.price("SHELL-1", "2027-01-01", "0.20").status() == 204
    expect team.price("SHELL-1", march(4), "0.25").status() == 204
    scene(team)
  })
}

// Change 1 proposes a new spring and gear from 10 March. Batches 1, 2 and 3 are each 100 crabs, for
// the 5th, the 10th and the 17th.
pub fn with_three_batches(scene: fn(Studio)) {
  with_server(() => {
    team = open()
    expect team.proposed(march(10), [new_spring, new_gear]) == 1
    for on in [5, 10, 17] { expect team.plan("CRAB", 100, march(on)).status() == 201 }
    scene(team)
  })
}

// The same, with change 1 approved, and a third spring to choose from.
pub fn with_approved_change(scene: fn(Studio)) {
  with_three_batches(team => {
    expect team.add("bought", "SPRING-3").status() == 201
    expect team.decide(1, "approve").status() == 200
    scene(team)
  })
}

// A long run goes on into April, so day 32 is the 1st of that.
pub fn march(day: Int) -> Text {
  eve = time.Date { year: 2027, month: 2, day: 28 }
  "{time.Date.from_day_number(eve.day_number() + day)}"
}

// ## Substitutions

// A substitution, as the JSON that a proposal has for it.
pub type Substitution = Text

pub const new_spring = replacing("MOTOR", "spring", "SPRING-2", 1)
pub const new_gear = replacing("MOTOR", "gear", "GEAR-2", 4)
pub const new_shell = replacing("DUCK", "shell", "SHELL-2", 1)
pub const added_washer = adding("MOTOR", "washer", "WASHER", 1)
pub const added_body = adding("TOP", "body", "SHELL-2", 1)

pub const washers_for_screws: List<Substitution> = [
  removing("MOTOR", "screws"),
  adding("MOTOR", "washer", "WASHER", 2),
  adding("MOTOR", "clip", "CLIP", 1),
]

// A duck as it's entered, and with the new spring, gear and shell.
pub const old_duck: Str = "GEAR-1 x3, MOTOR x1, SCREW x2, SHELL-1 x1, SPRING-1 x1"
pub const new_duck: Str = "GEAR-2 x4, MOTOR x1, SCREW x2, SHELL-2 x1, SPRING-2 x1"

// This leaves its action to the default.
pub fn replacing(assembly: Str, position: Str, part: Str, quantity: Int) -> Substitution {
  json.object()
    .text("assembly", assembly)
    .text("position", position)
    .text("part", part)
    .int("quantity", quantity)
    .finish()
}

pub fn adding(assembly: Str, position: Str, part: Str, quantity: Int) -> Substitution {
  `{"action":"add",` + replacing(assembly, position, part, quantity)[1..]
}

pub fn removing(assembly: Str, position: Str) -> Substitution {
  json.object()
    .text("action", "remove")
    .text("assembly", assembly)
    .text("position", position)
    .finish()
}

// ## Writes

// Each line of a recipe is a position, a part and a quantity.
pub fn Studio.add(self, kind: Str, code: Str, recipe: [(Str, Str, Int)] = []) -> Reply {
  lines = recipe.map(((position, part, quantity)) => {
    json.object().text("position", position).text("part", part).int("quantity", quantity).finish()
  })

  @designer.post(
    "/parts",
    "\{\"code\":\"{code}\",\"name\":\"A {kind}\",\"kind\":\"{kind}\",\"recipe\":[{lines.join(",")}]}",
  )
}

pub fn Studio.forbid(self, first: Str, second: Str) -> Reply {
  body = json.object().text("first", first).text("second", second).text("reason", "It jams.")
  @designer.post("/incompatibilities", body.finish())
}

pub fn Studio.propose(self, starts_on: Str, items: [Substitution]) -> Reply {
  @designer.post(
    "/changes",
    "\{\"title\":\"Longer walk\",\"starts_on\":\"{starts_on}\",\"substitutions\":[{items.join(",")}]}",
  )
}

pub fn Studio.proposed(self, starts_on: Str, items: [Substitution]) -> Int {
  @propose(starts_on, items).int_at("id")
}

// The verdict is "approve", "reject" or "cancel".
pub fn Studio.decide(self, id: Int, verdict: Str) -> Reply {
  @lead.post("/changes/{id}/{verdict}", "")
}

pub fn Studio.move(self, id: Int, starts_on: Str) -> Reply {
  @lead.post("/changes/{id}/move", json.object().text("starts_on", starts_on).finish())
}

// Proposes a change, and returns how its approval went.
pub fn Studio.enact(self, starts_on: Str, items: [Substitution]) -> Reply {
  @decide(@proposed(starts_on, items), "approve")
}

pub fn Studio.price(self, part: Str, starts_on: Str, unit_cost: Str) -> Reply {
  @buyer.put("/parts/{part}/costs/{starts_on}", "\{\"unit_cost\":{unit_cost}}")
}

// With these, a motor costs 0.8070.
pub fn Studio.price_motor(self) {
  for (part, unit_cost) in [("SPRING-1", "0.5"), ("GEAR-1", "0.1"), ("SCREW", "0.0035")] {
    expect @price(part, "2027-01-01", unit_cost).status() == 204
  }
}

pub fn Studio.plan(self, toy: Str, units: Int, planned_for: Str) -> Reply {
  body = json.object().text("toy", toy).int("units", units).text("planned_for", planned_for)
  @lead.post("/batches", body.finish())
}

pub fn Studio.finish(self, batch: Int, built_on: Str) -> Reply {
  @lead.post("/batches/{batch}/finish", json.object().text("built_on", built_on).finish())
}

// ## Reads

// Writes the names of a recipe's positions as "spring, gear".
pub fn Studio.positions(self, whole: Str, on: Str) -> Text {
  rows(@lead.get("/parts/{whole}?on={on}"), "recipe", ["position"]).join(", ")
}

pub fn Studio.list(self, whole: Str, on: Str) -> Text {
  counts(@lead.get("/parts/{whole}/list?on={on}"))
}

pub fn Studio.unbuildable(self) -> List<Text> { replies.unbuildable(@lead.get("/outlook")) }

pub fn Studio.findings(self, query: Str = "") -> List<Text> {
  rows(@buyer.get("/incompatibilities{query}"), "items", [
    "id", "first", "second", "reason", "recorded_by", "retracted_by", "retracted_on",
  ])
}

// Writes each change as "2027-03-10 approved 4", where the last is whoever moved it.
pub fn Studio.schedule(self) -> List<Text> {
  rows(@buyer.get("/changes"), "items", ["starts_on", "status", "moved_by"])
}

pub fn Studio.batch_list(self, id: Int) -> Text {
  list = @buyer.get("/batches/{id}/list")
  "{list.text_at("on")}: {counts(list)}"
}
