// Who is calling, and which rows they may reach. A statement takes each table from one of these
// functions, so a handler can't forget a role or a font's lock.

import json { Json }
import keys
import sql { Row }
import server/auth
import server/http { SignedIn, Staff }
import server/row_ids { Id }
import server/tables
import server/verbs

// ## Callers

// In order of rank, since the library knows a role by its number.
pub type Role = reviewer | designer | admin
pub Role is Json
pub Role is Row

// A designer or an admin.
pub check Designer {}

pub Designer is verbs.Caller<Text> {
  checks = ["designer"]
  role = Int(Role.designer)
  fn admit(take _by: SignedIn<Text>, _given: (), edit _tx: verbs.NoDatabase) -> Designer {
    Designer {}
  }
}

// The first migration adds this account, which is an admin.
const admin_id: Str = "1"

data TokenOwner is Row { id: Int, role: Role }

// The first admin's token is a setting. Every other is stored, as its hash.
pub fn sign_in(request: http.SignInRequest, admin_token: keys.Key) -> auth.SignIn<Text> {
  proof = auth.verify_key("ADMIN_TOKEN", request.bearer(), admin_token) catch e {
    return auth.key_unavailable(e)
  }

  if proof is not none {
    return auth.by_proof_lookup(proof, _ => :found(copy admin_id, Int(Role.admin)))
  }

  auth.by_hash(request.bearer(), hash => {
    owner = Accounts.whole().find_by_token<TokenOwner>("token_hash", hash) else return :unknown
    :found("{owner.id}", Int(owner.role))
  })
}

// ## Tables

pub type Accounts {}

Accounts is tables.OfMember {
  name = "account"
  member_column = "id"
}

pub fn accounts(admin: Staff<Text>) -> sql.Writable<Accounts, sql.Everyone> {
  Accounts.whole().for_staff(admin)
}

pub type Fonts {}
Fonts is tables.Shared { name = "font" }

pub Fonts is row_ids.Table {
  Key = Int
  fn column() -> row_ids.Column { Fonts.whole().ids_in("id") }
}

pub fn fonts(_: SignedIn<Text>) -> sql.Rows<Fonts> { Fonts.rows().read_only() }
pub fn writable_fonts(_: Designer) -> sql.Writable<Fonts, sql.Everyone> { Fonts.rows() }
