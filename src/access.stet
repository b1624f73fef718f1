// Who is calling, and which tables they may write to. Everyone who's signed in works for the one
// plant, and may read all of its records but the accounts.

import error
import json { Json }
import keys
import sql { Row }
import server/auth
import server/db { Tx }
import server/http { SignedIn, Staff }
import server/row
import server/tables
import server/verbs

// ## Callers

// The library knows a role by its position, and lets the last one manage the accounts.
pub type Role = yield_engineer | operator | laboratory | engineer | admin
pub Role is Json
pub Role is Row

// The first migration adds this account, which is the admin's.
const admin_id: Str = "1"

data TokenOwner is Row { id: Int, role: Role }

// The admin's token is a setting. Every other is stored, as its hash.
pub fn sign_in(request: http.SignInRequest, admin_token: keys.Key) -> auth.SignIn<Text> {
  proof = auth.verify_key("ADMIN_TOKEN", request.bearer(), admin_token) catch e {
    return auth.key_unavailable(e)
  }

  if proof is not none {
    return auth.by_proof_lookup(proof, _ => :found(copy admin_id, Int(Role.admin)))
  }

  auth.by_hash(request.bearer(), hash => {
    owner = Accounts.whole().find_by_token<TokenOwner>("token_hash", hash) else return :unknown
    :found("{owner.id}", Int(owner.role))
  })
}

// The right to change the plant's records, until the transaction ends. Writers take turns, because
// batches link the tanks, so that one entry can change the estimates of any of them.
pub check Turn { pub readonly account_id: Int, pub readonly role: Role }

// The admin may do any job, since they could give themselves a token for it anyway.
fn take_turn(edit tx: Tx, caller: SignedIn<Text>, role: Role) -> Turn {
  claim if succeeds { caller.role == Int(role) or caller.role == Int(Role.admin) }
  claim if succeeds { result.role == role }

  if caller.role != Int(role) and caller.role != Int(Role.admin) {
    fail error.forbidden("this needs the role {role}", code: "wrong_role")
  }

  _ = row.required(tx.one<Int>("select id from {Plant.rows()} for update"))
  Turn { account_id: caller.id.to_int() else panic("an account's id is a number"), role }
}

pub check Engineer { pub readonly turn: Turn } where turn.role == :engineer

pub Engineer is verbs.Caller<Text> {
  checks = ["engineer"]
  fn admit(take by: SignedIn<Text>, _given: (), edit tx: Tx) -> Engineer {
    Engineer { turn: take_turn(edit tx, by, :engineer) }
  }
}

pub check Operator { pub readonly turn: Turn } where turn.role == :operator

pub Operator is verbs.Caller<Text> {
  checks = ["operator"]
  fn admit(take by: SignedIn<Text>, _given: (), edit tx: Tx) -> Operator {
    Operator { turn: take_turn(edit tx, by, :operator) }
  }
}

pub check Laboratory { pub readonly turn: Turn } where turn.role == :laboratory

pub Laboratory is verbs.Caller<Text> {
  checks = ["laboratory"]
  fn admit(take by: SignedIn<Text>, _given: (), edit tx: Tx) -> Laboratory {
    Laboratory { turn: take_turn(edit tx, by, :laboratory) }
  }
}

// ## Tables

// Its one row is only there to be locked.
type Plant {}
Plant is tables.Shared { name = "plant" }

pub type Accounts {}
Accounts is tables.Shared { name = "account" }

pub fn accounts_for_staff(_: Staff<Text>) -> sql.Writable<Accounts, sql.Everyone> {
  Accounts.rows()
}

pub type Ingredients {}
Ingredients is tables.Shared { name = "ingredient" }

pub fn ingredients() -> sql.Rows<Ingredients> { Ingredients.rows().read_only() }

pub fn ingredients_for_engineer(_: Engineer) -> sql.Writable<Ingredients, sql.Everyone> {
  Ingredients.rows()
}

pub type Solutions {}
Solutions is tables.Shared { name = "solution" }

pub fn solutions() -> sql.Rows<Solutions> { Solutions.rows().read_only() }

pub fn solutions_for_engineer(_: Engineer) -> sql.Writable<Solutions, sql.Everyone> {
  Solutions.rows()
}

pub type Tanks {}
Tanks is tables.Shared { name = "tank" }

pub fn tanks() -> sql.Rows<Tanks> { Tanks.rows().read_only() }

pub fn tanks_for_engineer(_: Engineer) -> sql.Writable<Tanks, sql.Everyone> { Tanks.rows() }

pub type Entries {}
Entries is tables.Shared { name = "entry" }

pub fn entries() -> sql.Rows<Entries> { Entries.rows().read_only() }

pub fn entries_in_turn(_: Turn) -> sql.Writable<Entries, sql.Everyone> { Entries.rows() }

pub type Estimates {}
Estimates is tables.Shared { name = "estimate" }

pub fn estimates() -> sql.Rows<Estimates> { Estimates.rows().read_only() }

pub fn estimates_in_turn(_: Turn) -> sql.Writable<Estimates, sql.Everyone> { Estimates.rows() }

// Only the database writes to these two.
pub type Doubts {}
Doubts is tables.Shared { name = "doubt" }

pub fn doubts() -> sql.Rows<Doubts> { Doubts.rows().read_only() }

pub type LevelDoubts {}
LevelDoubts is tables.Shared { name = "level_doubt" }

pub fn level_doubts() -> sql.Rows<LevelDoubts> { LevelDoubts.rows().read_only() }

pub type Batches {}
Batches is tables.Shared { name = "batch" }

pub fn batches() -> sql.Rows<Batches> { Batches.rows().read_only() }

pub fn batches_for_operator(_: Operator) -> sql.Writable<Batches, sql.Everyone> { Batches.rows() }
