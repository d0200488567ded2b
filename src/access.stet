// Who is calling, and which rows they may reach. A statement takes each table from one of these
// functions, so a handler can't forget a role or a font's lock.

import error
import json { Json }
import keys
import sql { Row }
import server/auth
import server/db { Tx }
import server/http { SignedIn, Staff }
import server/owned
import server/row_ids { Id }
import server/tables
import server/verbs

// ## Callers

// In order of rank, since the library knows a role by its number.
pub type Role = reviewer | designer | admin
pub Role is Json
pub Role is Row

// A designer or an admin.
pub check Designer {}

pub Designer is verbs.Caller<Text> {
  checks = ["designer"]
  role = Int(Role.designer)
  fn admit(take _by: SignedIn<Text>, _given: (), edit _tx: verbs.NoDatabase) -> Designer {
    Designer {}
  }
}

// The first migration adds this account, which is an admin.
const admin_id: Str = "1"

data TokenOwner is Row { id: Int, role: Role }

// The first admin's token is a setting. Every other is stored, as its hash.
pub fn sign_in(request: http.SignInRequest, admin_token: keys.Key) -> auth.SignIn<Text> {
  proof = auth.verify_key("ADMIN_TOKEN", request.bearer(), admin_token) catch e {
    return auth.key_unavailable(e)
  }

  if proof is not none {
    return auth.by_proof_lookup(proof, _ => :found(copy admin_id, Int(Role.admin)))
  }

  auth.by_hash(request.bearer(), hash => {
    owner = Accounts.whole().find_by_token<TokenOwner>("token_hash", hash) else return :unknown
    :found("{owner.id}", Int(owner.role))
  })
}

// ## Tables

pub type Accounts {}

Accounts is tables.OfMember {
  name = "account"
  member_column = "id"
}

pub fn accounts(admin: Staff<Text>) -> sql.Writable<Accounts, sql.Everyone> {
  Accounts.whole().for_staff(admin)
}

pub type Fonts {}
Fonts is tables.Shared { name = "font" }

pub Fonts is row_ids.Table {
  Key = Int
  fn column() -> row_ids.Column { Fonts.whole().ids_in("id") }
}

pub fn fonts(_: SignedIn<Text>) -> sql.Rows<Fonts> { Fonts.rows().read_only() }
pub fn writable_fonts(_: Designer) -> sql.Writable<Fonts, sql.Everyone> { Fonts.rows() }

// ## One font's rows
// A handler for a path under /fonts/:font_id takes an OpenFont to read, or a LockedFont to write.

// Each font is a tenant, so the library keeps a statement to one font's rows.
pub type Font {}
pub Font is auth.TenantKind { name = "font" }

data InFont { font_id: Int }

// Every account works for the one foundry, so there's no membership to check.
fn find_font(edit tx: Tx, id: Int) -> owned.TenantOf<Font> {
  found = error.found(tx.one<Int>("select id from {Fonts.rows()} where id = {id}"))
  owned.any_tenant<Font>("{found}")
}

// A font that the caller may read.
pub check OpenFont { tenant: owned.TenantOf<Font> }

pub OpenFont is verbs.Caller<Text> {
  checks = ["font"]
  may_write = false
  fn admit(take _by: SignedIn<Text>, given: InFont, edit tx: Tx) -> OpenFont {
    OpenFont { tenant: find_font(edit tx, given.font_id) }
  }
}

// A font that the caller may change. Nobody else can change it until the transaction ends, so what
// a handler has read is still true when it commits.
pub check LockedFont { pub readonly open: OpenFont }

pub LockedFont is verbs.Caller<Text> {
  checks = ["designer", "font"]
  role = Int(Role.designer)
  fn admit(take _by: SignedIn<Text>, given: InFont, edit tx: Tx) -> LockedFont {
    tenant = find_font(edit tx, given.font_id)
    tx.lock(tenant)
    LockedFont { open: OpenFont { tenant } }
  }
}

pub type Glyphs {}

Glyphs is tables.OfTenant {
  Tenant = Font
  name = "glyph"
  tenant_column = "font_id"
}

pub fn OpenFont.glyphs(self) -> sql.Rows<Glyphs> { Glyphs.readable(@tenant) }
pub fn LockedFont.glyphs(self) -> sql.Writable<Glyphs> { Glyphs.writable(@open.tenant) }

pub type Components {}

Components is tables.OfTenant {
  Tenant = Font
  name = "component"
  tenant_column = "font_id"
}

pub fn OpenFont.components(self) -> sql.Rows<Components> { Components.readable(@tenant) }
pub fn LockedFont.components(self) -> sql.Writable<Components> { Components.writable(@open.tenant) }

pub type Classes {}

Classes is tables.OfTenant {
  Tenant = Font
  name = "kerning_class"
  tenant_column = "font_id"
}

pub fn OpenFont.classes(self) -> sql.Rows<Classes> { Classes.readable(@tenant) }
pub fn LockedFont.classes(self) -> sql.Writable<Classes> { Classes.writable(@open.tenant) }

pub type Members {}

Members is tables.OfTenant {
  Tenant = Font
  name = "class_member"
  tenant_column = "font_id"
}

pub fn OpenFont.members(self) -> sql.Rows<Members> { Members.readable(@tenant) }
pub fn LockedFont.members(self) -> sql.Writable<Members> { Members.writable(@open.tenant) }

pub type Records {}

Records is tables.OfTenant {
  Tenant = Font
  name = "kerning_record"
  tenant_column = "font_id"
}

pub fn OpenFont.records(self) -> sql.Rows<Records> { Records.readable(@tenant) }
pub fn LockedFont.records(self) -> sql.Writable<Records> { Records.writable(@open.tenant) }
