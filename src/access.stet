// Who is calling, and which tables they may read and change. A statement takes each table from one
// of these functions, so a handler can't write to one without the caller that it asks for.

import json { Json }
import keys
import sql { Row }
import server/auth
import server/http { SignedIn, Staff }
import server/tables
import server/verbs

// ## Callers

// In order of rank, since the library knows a role by its number.
pub type Role = installer | engineer | admin
pub Role is Json
pub Role is Row

// Each role may do all that the ones before it may. An installer is anyone who is SignedIn.
pub type Engineer = verbs.HasRole<Text, 1>
pub type Admin = Staff<Text>

expect Int(Role.engineer) == 1

// The first migration adds this account, which is an admin.
const admin_id: Str = "1"

data TokenOwner is Row { id: Int, role: Role }

// The admin's token is a setting. Every other is stored, as its hash.
pub fn sign_in(request: http.SignInRequest, admin_token: keys.Key) -> auth.SignIn<Text> {
  proof = auth.verify_key("ADMIN_TOKEN", request.bearer(), admin_token) catch e {
    return auth.key_unavailable(e)
  }

  if proof is not none {
    return auth.by_proof_lookup(proof, _ => :found(copy admin_id, Int(Role.admin)))
  }

  auth.by_hash(request.bearer(), hash => {
    owner = Accounts.whole().find_by_token<TokenOwner>("token_hash", hash) else return :unknown
    :found("{owner.id}", Int(owner.role))
  })
}

// ## Tables
// Everyone works for one operator, so apart from the accounts, no row has an owner.

pub type Accounts {}

Accounts is tables.OfMember {
  name = "account"
  member_column = "id"
}

pub fn accounts(admin: Admin) -> sql.Writable<Accounts, sql.Everyone> {
  Accounts.whole().for_staff(admin)
}

pub type Satellites {}
Satellites is tables.Shared { name = "satellite" }

pub fn satellites(_: SignedIn<Text>) -> sql.Rows<Satellites> { Satellites.rows().read_only() }

pub fn satellites_to_edit(_: Engineer) -> sql.Writable<Satellites, sql.Everyone> {
  Satellites.rows()
}

pub type Sites {}
Sites is tables.Shared { name = "site" }

pub fn sites(_: SignedIn<Text>) -> sql.Rows<Sites> { Sites.rows().read_only() }

pub fn sites_to_edit(_: Engineer) -> sql.Writable<Sites, sql.Everyone> { Sites.rows() }

pub type Surveys {}
Surveys is tables.Shared { name = "survey" }

// Every role may record a survey.
pub fn surveys(_: SignedIn<Text>) -> sql.Writable<Surveys, sql.Everyone> { Surveys.rows() }
