// Who is calling, and which tables they may read and change. A statement takes each table from one
// of these functions, so a handler can't write to one without the caller that it asks for.

import error
import json { Json }
import keys
import sql { Row }
import server/auth
import server/db { Tx }
import server/http { SignedIn, Staff }
import server/tables
import server/verbs

// ## Callers

// In order of rank, since the library knows a role by its number.
pub type Role = installer | engineer | admin
pub Role is Json
pub Role is Row

// `token_hash` is none for the admin's token that's a setting.
pub type Login { account_id: Text, token_hash: [u8; 32]? }

// Every role may read.
pub type Reader = SignedIn<Login>

// A change takes one of these three callers, which are admitted in its own transaction. Each role
// may do all that the ones before it may.
pub type Installer = Editor<0>
pub type Engineer = Editor<1>
pub check Admin { staff: Staff<Login> }

expect Int(Role.installer) == 0 and Int(Role.engineer) == 1

pub check Editor<least_role> { pub reader: Reader }

pub Editor<least_role> is verbs.Caller<Login> {
  checks = ["token"]
  role = least_role

  fn admit(take by: Reader, _given: (), edit tx: Tx) -> Editor<least_role> {
    hold_token(edit tx, by)
    Editor { reader: by }
  }
}

pub Admin is verbs.Caller<Login> {
  checks = ["token"]

  fn admit(take by: Staff<Login>, _given: (), edit tx: Tx) -> Admin {
    hold_token(edit tx, http.caller_of_staff(by))
    Admin { staff: by }
  }
}

// A route that begins its own transaction takes this caller, and admits it there.
pub type SignedInEngineer = verbs.HasRole<Login, 1>

pub fn admit_engineer(by: SignedInEngineer, edit tx: Tx) -> Engineer {
  hold_token(edit tx, by.caller)
  Editor { reader: by.caller }
}

// A token may have been replaced, or its account closed, since `sign_in`, which runs before a
// request's body has arrived. If not, the lock makes either of those wait for this transaction.
fn hold_token(edit tx: Tx, caller: Reader) {
  hash = caller.id.token_hash else return
  account = Accounts.writable(caller.owner())
  if tx.one<Int>("select id from {account} where token_hash = {hash} for share") is none {
    fail error.new(401, code: "token_replaced")
  }
}

// The first migration adds this account, which is an admin. The table refuses a token for it.
pub const admin_id = 1

data TokenOwner is Row { id: Int, role: Role }

// The admin's token is a setting. Every other is stored, as its hash.
pub fn sign_in(request: http.SignInRequest, admin_token: keys.Key) -> auth.SignIn<Login> {
  proof = auth.verify_key("ADMIN_TOKEN", request.bearer(), admin_token) catch e {
    return auth.key_unavailable(e)
  }

  if proof is not none {
    return auth.by_proof_lookup_with_id(
      proof,
      _ => :found(Login { account_id: "{admin_id}", token_hash: none }, Int(Role.admin)),
      login => login.account_id,
    )
  }

  auth.by_hash_with_id(
    request.bearer(),
    hash => {
      owner = Accounts.whole().find_by_token<TokenOwner>("token_hash", hash) else return :unknown
      :found(Login { account_id: "{owner.id}", token_hash: hash }, Int(owner.role))
    },
    login => login.account_id,
  )
}

// ## Tables
// Everyone works for one operator, so apart from the accounts, no row has an owner.

pub type Accounts {}

Accounts is tables.OfMember {
  name = "account"
  member_column = "id"
}

pub fn accounts(admin: Admin) -> sql.Writable<Accounts, sql.Everyone> {
  Accounts.whole().for_staff(admin.staff)
}

pub fn accounts_to_list(admin: Staff<Login>) -> sql.Rows<Accounts> {
  Accounts.whole().for_staff(admin).read_only()
}

pub type Satellites {}
Satellites is tables.Shared { name = "satellite" }

pub fn satellites(_: Reader) -> sql.Rows<Satellites> { Satellites.rows().read_only() }

pub fn satellites_to_edit(_: Engineer) -> sql.Writable<Satellites, sql.Everyone> {
  Satellites.rows()
}

pub type Sites {}
Sites is tables.Shared { name = "site" }

pub fn sites(_: Reader) -> sql.Rows<Sites> { Sites.rows().read_only() }

pub fn sites_to_edit(_: Engineer) -> sql.Writable<Sites, sql.Everyone> { Sites.rows() }

pub type Surveys {}
Surveys is tables.Shared { name = "survey" }

pub fn surveys(_: Reader) -> sql.Rows<Surveys> { Surveys.rows().read_only() }

pub fn surveys_to_edit(_: Installer) -> sql.Writable<Surveys, sql.Everyone> { Surveys.rows() }
