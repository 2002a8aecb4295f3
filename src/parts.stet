// The routes for parts: what the studio buys, the assemblies that it makes, and its toys.
import error
import json { Json }
import sql { Row }
import server/db { Tx }
import server/http { Created }
import server/row_ids { Id }
import server/verbs { Verbs }
import ./access { Designer, Parts }

pub fn add_routes(edit router: http.Router<Text>) { router.change("POST /parts", add_part) }

// A code goes in paths. It has no lower case, so that one part can't be entered under two
// spellings.
type Code = Text where is_code(it), "must be 1 to 40 capital letters, digits and hyphens"

fn is_code(text: Str) -> Bool {
  1 <= text.size <= 40 and text.bytes.all(byte => byte is 'A'..='Z' | '0'..='9' | '-')
}

type Name = Text where 1 <= it.char_count() <= 200
type Kind = bought | assembly | toy
Kind is Json
Kind is Row

data NewPart is Json { code: Code, name: Name, kind: Kind }
data Part is Json, Row { code: Id<Parts>, name: Text, kind: Kind }

fn add_part(designer: Designer, edit tx: Tx, new: NewPart) -> Created<Part> {
  Created(
    tx.execute_one<Part>("""
      insert into {access.parts_for(designer)} (code, name, kind)
      values ({new.code}, {new.name}, {new.kind})
      on conflict (code) do nothing returning *
      """)
      else fail error.conflict("another part has that code", code: "code_taken")
  )
}
