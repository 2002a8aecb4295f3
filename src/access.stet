// Who is calling, and which tables they may write. Everyone at the studio may read the designs, but
// a statement can only write a table that it gets here, in return for a caller of the right role.

import error
import json { Json }
import keys
import sql { Row }
import server/auth
import server/http { SignedIn, Staff }
import server/row_ids
import server/tables
import server/verbs
import ./locks { Turn }

// ## Callers

// The library knows a role by its number, and takes the last for its Staff. The other three aren't
// ranks: a lead can't do a designer's job.
pub type Role = designer | buyer | lead | admin
pub Role is Json
pub Role is Row

// The first migration adds this account, which is an admin.
pub const admin_id = 1

data TokenOwner is Row { id: Int, role: Role }

// The admin's token is a setting. Every other is stored, as its hash.
pub fn sign_in(request: http.SignInRequest, admin_token: keys.Key) -> auth.SignIn<Text> {
  proof = auth.verify_key("ADMIN_TOKEN", request.bearer(), admin_token) catch e {
    return auth.key_unavailable(e)
  }

  if proof is not none {
    return auth.by_proof_lookup(proof, _ => :found("{admin_id}", Int(Role.admin)))
  }

  auth.by_hash(request.bearer(), hash => {
    owner = Accounts.whole().find_by_token<TokenOwner>("token_hash", hash) else return :unknown
    :found("{owner.id}", Int(owner.role))
  })
}

fn other_roles(role: Role) -> List<Str> {
  Role.all.filter(other => other != role).map(other => other.name)
}

// Returns the id of the caller's account, if they have this role.
fn account_in_role(caller: SignedIn<Text>, role: Role) -> Int {
  if caller.role != Int(role) { fail error.forbidden("only a {role} may do that") }
  caller.id.to_int() else panic("sign_in only returns the ids of accounts")
}

pub check Designer { pub account: Int }

pub Designer is verbs.Caller<Text> {
  checks = other_roles(:designer)
  fn admit(take by: SignedIn<Text>, _given: (), edit _tx: verbs.NoDatabase) -> Designer {
    claim succeeds == (old by.role == Int(Role.designer))

    Designer { account: account_in_role(by, :designer) }
  }
}

pub check Buyer { pub account: Int }

pub Buyer is verbs.Caller<Text> {
  checks = other_roles(:buyer)
  fn admit(take by: SignedIn<Text>, _given: (), edit _tx: verbs.NoDatabase) -> Buyer {
    claim succeeds == (old by.role == Int(Role.buyer))

    Buyer { account: account_in_role(by, :buyer) }
  }
}

pub check Lead { pub account: Int }

pub Lead is verbs.Caller<Text> {
  checks = other_roles(:lead)
  fn admit(take by: SignedIn<Text>, _given: (), edit _tx: verbs.NoDatabase) -> Lead {
    claim succeeds == (old by.role == Int(Role.lead))

    Lead { account: account_in_role(by, :lead) }
  }
}

// ## Tables

// src/watchdog.stet uses these. They're Postgres's own, and reach none of the studio's rows.
pub const plain =
  tables.views_and_functions(["pg_locks", "pg_stat_activity", "pg_terminate_backend"])

pub fn allow_listed_functions() { tables.any_views_and_functions() }

pub type Accounts {}

Accounts is tables.OfMember {
  name = "account"
  member_column = "id"
}

pub fn accounts_for_staff(staff: Staff<Text>) -> sql.Writable<Accounts, sql.Everyone> {
  Accounts.whole().for_staff(staff)
}

pub type Parts {}

Parts is tables.Shared {
  name = "part"
  fixed = ["code", "kind"]
}

pub Parts is row_ids.Table {
  fn column() -> row_ids.Column { Parts.whole().ids_in("code") }
}

pub fn parts() -> sql.Rows<Parts> { Parts.rows().read_only() }

pub fn parts_for(_: Designer, _: Turn) -> sql.Writable<Parts, sql.Everyone> { Parts.rows() }

pub type Positions {}
Positions is tables.Shared { name = "recipe_position" }

pub fn positions() -> sql.Rows<Positions> { Positions.rows().read_only() }

pub fn positions_for(_: Designer, _: Turn) -> sql.Writable<Positions, sql.Everyone> {
  Positions.rows()
}

pub type Incompatibilities {}
Incompatibilities is tables.Shared { name = "incompatibility" }

pub Incompatibilities is row_ids.Table {
  Key = Int
  fn column() -> row_ids.Column { Incompatibilities.whole().ids_in("id") }
}

// A retracted one counts for nothing, so a statement only reaches those by asking for them.
fn standing() -> sql.Writable<Incompatibilities, sql.Everyone> {
  Incompatibilities.rows().where("retracted_by is null")
}

pub fn incompatibilities() -> sql.Rows<Incompatibilities> { standing().read_only() }

pub fn retracted_incompatibilities() -> sql.Rows<Incompatibilities> {
  Incompatibilities.rows().where("retracted_by is not null").read_only()
}

pub fn incompatibilities_for(
  _: Designer,
  _: Turn,
) -> sql.Writable<Incompatibilities, sql.Everyone> {
  standing()
}

pub type Changes {}
Changes is tables.Shared { name = "change" }

pub Changes is row_ids.Table {
  Key = Int
  fn column() -> row_ids.Column { Changes.whole().ids_in("id") }
}

pub fn changes() -> sql.Rows<Changes> { Changes.rows().read_only() }

pub fn changes_to_propose(_: Designer, _: Turn) -> sql.Writable<Changes, sql.Everyone> {
  Changes.rows().restrict_to("status = 'proposed'")
}

pub fn changes_to_decide(_: Lead, _: Turn) -> sql.Writable<Changes, sql.Everyone> { Changes.rows() }

// Only src/locks.stet writes these two, for the sake of older builds.
pub type TurnCount {}
TurnCount is tables.Shared { name = "turn_count" }

pub fn turn_count() -> sql.Writable<TurnCount, sql.Everyone> { TurnCount.rows() }

pub type DecisionCount {}
DecisionCount is tables.Shared { name = "decision_count" }

pub fn decision_count_for(_: Lead) -> sql.Writable<DecisionCount, sql.Everyone> {
  DecisionCount.rows()
}

pub type Substitutions {}
Substitutions is tables.Shared { name = "substitution" }

pub fn substitutions() -> sql.Rows<Substitutions> { Substitutions.rows().read_only() }

pub fn substitutions_for(_: Designer, _: Turn) -> sql.Writable<Substitutions, sql.Everyone> {
  Substitutions.rows()
}

pub type Costs {}
Costs is tables.Shared { name = "cost" }

pub fn costs() -> sql.Rows<Costs> { Costs.rows().read_only() }

pub fn costs_for(_: Buyer) -> sql.Writable<Costs, sql.Everyone> { Costs.rows() }

pub type Batches {}
Batches is tables.Shared { name = "batch" }

pub Batches is row_ids.Table {
  Key = Int
  fn column() -> row_ids.Column { Batches.whole().ids_in("id") }
}

pub fn batches() -> sql.Rows<Batches> { Batches.rows().read_only() }

pub fn batches_for(_: Lead) -> sql.Writable<Batches, sql.Everyone> { Batches.rows() }

pub type BuiltLists {}
BuiltLists is tables.Shared { name = "built_list" }

pub fn built_lists() -> sql.Rows<BuiltLists> { BuiltLists.rows().read_only() }

pub fn built_lists_for(_: Lead) -> sql.Writable<BuiltLists, sql.Everyone> { BuiltLists.rows() }
