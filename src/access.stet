// Who is calling, and which tables they may write to. Everyone who's signed in works for the one
// plant, and may read all of its records.

import error
import json { Json }
import keys
import sql { Row }
import server/auth
import server/http { SignedIn, Staff }
import server/tables
import server/verbs

// ## Callers

// The library knows a role by its position, and lets the last one manage the accounts.
pub type Role = yield_engineer | operator | laboratory | engineer | admin
pub Role is Json
pub Role is Row

// The first migration adds this account, which is the admin's.
const admin_id: Str = "1"

data TokenOwner is Row { id: Int, role: Role }

// The admin's token is a setting. Every other is stored, as its hash.
pub fn sign_in(request: http.SignInRequest, admin_token: keys.Key) -> auth.SignIn<Text> {
  proof = auth.verify_key("ADMIN_TOKEN", request.bearer(), admin_token) catch e {
    return auth.key_unavailable(e)
  }

  if proof is not none {
    return auth.by_proof_lookup(proof, _ => :found(copy admin_id, Int(Role.admin)))
  }

  auth.by_hash(request.bearer(), hash => {
    owner = Accounts.whole().find_by_token<TokenOwner>("token_hash", hash) else return :unknown
    :found("{owner.id}", Int(owner.role))
  })
}

// The admin may do any job, since they could give themselves a token for it anyway.
fn require_role(caller: SignedIn<Text>, role: Role) {
  if caller.role != Int(role) and caller.role != Int(Role.admin) {
    fail error.forbidden("this needs the role {role}", code: "wrong_role")
  }
}

pub check Engineer { pub readonly id: Text }

pub Engineer is verbs.Caller<Text> {
  checks = ["engineer"]
  fn admit(take by: SignedIn<Text>, _given: (), edit _tx: verbs.NoDatabase) -> Engineer {
    require_role(by, :engineer)
    Engineer { id: by.id }
  }
}

// ## Tables

pub type Accounts {}
Accounts is tables.Shared { name = "account" }

pub fn accounts_for_staff(_: Staff<Text>) -> sql.Writable<Accounts, sql.Everyone> {
  Accounts.rows()
}

pub type Ingredients {}
Ingredients is tables.Shared { name = "ingredient" }

pub fn ingredients_for_engineer(_: Engineer) -> sql.Writable<Ingredients, sql.Everyone> {
  Ingredients.rows()
}
