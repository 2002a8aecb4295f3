// The routes for parts: what the studio buys, the assemblies that it makes, and its toys.
import error
import json { Json }
import sql { Row }
import server/db { Page, Tx }
import server/http { Created, SignedIn }
import server/owned
import server/verbs { Verbs }
import ./access { Designer }
import ./calendar { Date }
import ./catalog { Code, Kind, Name, Part, PositionName }
import ./checks
import ./design { Quantity }
import ./locks
import ./query

pub fn add_routes(edit router: http.Router<Text>) {
  router.change("POST /parts", add_part)
  router.read("GET /parts", list_parts)
  router.read("GET /parts/:code", show_part)
}

data RecipeLine is Json { position: PositionName, part: Code, quantity: Quantity }
data NewPart is Json { code: Code, name: Name, kind: Kind, recipe: List<RecipeLine> = [] }
data NewPosition is Row { assembly: Text, name: Text, part: Text, quantity: Int }

fn add_part(designer: Designer, edit tx: Tx, new: NewPart) -> Created<Part> {
  claim if succeeds and new.kind is not :bought {
    checks.refuse_faults_of_new(whole: new.code) returned _
  }

  error.check(
    new.recipe.is_empty() == (new.kind is :bought),
    "a toy or an assembly needs a recipe, and a bought part can't have one",
    code: "bad_recipe",
  )
  error.check(
    Set.of(new.recipe.map(line => line.position)).size == new.recipe.size,
    "a recipe can't name a position twice",
    code: "bad_recipe",
  )

  turn = locks.take_turn(edit tx)
  known = catalog.load(edit tx)
  for line in new.recipe { known.check_component(line.part) }

  part = tx.execute_one<Part>("""
    insert into {access.parts_for(designer, turn)} (code, name, kind)
    values ({new.code}, {new.name}, {new.kind})
    on conflict (code) do nothing returning *
    """)
    else fail error.conflict("another part has that code", code: "code_taken")

  _ = tx.insert_all(
    access.positions_for(designer, turn),
    new.recipe.map(line => NewPosition {
      assembly: new.code,
      name: line.position,
      part: line.part,
      quantity: line.quantity,
    }),
  )

  // A failure here undoes the inserts.
  if new.kind is not :bought {
    checks.refuse_faults_of_new(
      catalog.load(edit tx).design,
      new.code,
      calendar.today(edit tx).day_number(),
    )
  }

  Created(part)
}

data OfKind is http.Query { kind: Kind? = none }

fn list_parts(
  _: SignedIn<Text>,
  request: http.Request,
  filter: OfKind,
  paging: owned.Wanted<100>,
) -> Page<Part> {
  query.allow_only(request, ["kind", "after", "limit"])
  var rows = access.parts()
  if filter.kind is some(kind) { rows = rows.where("kind = {kind}") }
  db.page<Part>(rows, "code", paging.page())
}

data OnDay { on: Date? = none }
OnDay is http.Query { null_is_none = false }

data PartOnDay is Json { code: Text, name: Text, kind: Kind, on: Date, recipe: List<RecipeLine> }

fn show_part(_: SignedIn<Text>, request: http.Request, code: Str, wanted: OnDay) -> PartOnDay {
  query.allow_only(request, ["on"])
  today = locks.settled_today()
  known = db.snapshot(tx => catalog.load(edit tx))
  part = known.parts.get(code) else fail error.not_found()
  on = wanted.on else today

  // The sort is stable, and no name is empty, so the entered positions stay first and in order.
  positions = known.design.recipe(code)
    .sorted_by(position => if position.original is none { position.name[..] } else { "" })
  recipe = positions.filter_map(position => {
    line = try known.design.line_on(position, on.day_number())
    RecipeLine { position: position.name, part: line.part, quantity: line.quantity }
  })

  PartOnDay { code, name: part.name, kind: part.kind, on, recipe }
}
