// Who is calling, and which rows they may reach. A statement takes each table from one of these
// functions, so a handler can't forget a role or a font's lock.

import error
import json { Json }
import keys
import sql { Row }
import server/auth
import server/db { Tx }
import server/http { SignedIn, Staff }
import server/owned
import server/row_ids { Id }
import server/tables
import server/verbs
import ./schema

// ## Callers

// In order of rank, since the library knows a role by its number.
pub type Role = reviewer | designer | admin
pub Role is Json
pub Role is Row

// Whose token a request came with. ADMIN_TOKEN has no hash, since it's a setting and isn't stored.
pub type Bearer { account: Int, token_hash: [u8; 32]? }

// The first migration adds this account, which is an admin.
const first_admin = Bearer { account: 1, token_hash: none }

data TokenOwner is Row { id: Int, role: Role }

pub fn sign_in(request: http.SignInRequest, admin_token: keys.Key) -> auth.SignIn<Bearer> {
  proof = auth.verify_key("ADMIN_TOKEN", request.bearer(), admin_token) catch e {
    return auth.key_unavailable(e)
  }

  if proof is not none {
    return auth.by_proof_lookup_with_id(
      proof,
      _ => :found(first_admin, Int(Role.admin)),
      account_id,
    )
  }

  auth.by_hash_with_id(request.bearer(), find_bearer, account_id)
}

fn find_bearer(take hash: [u8; 32]) -> auth.LookupResult<Bearer> {
  owner = Accounts.whole().find_by_token<TokenOwner>("token_hash", hash) else return :unknown
  :found(Bearer { account: owner.id, token_hash: hash }, Int(owner.role))
}

fn account_id(bearer: Bearer) -> Text { "{bearer.account}" }

// A token can be replaced while its request waits for a body or a lock. So each kind of caller does
// this once those waits are over.
fn check_token(edit tx: Tx, caller: SignedIn<Bearer>) {
  hash = caller.id.token_hash else return
  own = Accounts.readable(caller.owner())
  if tx.one<Int>("select id from {own} where token_hash = {hash}") is none {
    fail error.new(401, "That token has been replaced.")
  }
}

// Anyone who has an account.
pub check Reader {}

pub Reader is verbs.Caller<Bearer> {
  checks = ["token"]
  may_write = false
  fn admit(take by: SignedIn<Bearer>, _given: (), edit tx: Tx) -> Reader {
    check_token(edit tx, by)
    Reader {}
  }
}

// A designer or an admin.
pub check Designer {}

pub Designer is verbs.Caller<Bearer> {
  checks = ["token", "designer"]
  role = Int(Role.designer)
  fn admit(take by: SignedIn<Bearer>, _given: (), edit tx: Tx) -> Designer {
    check_token(edit tx, by)
    Designer {}
  }
}

type Foundry {}
Foundry is auth.TenantKind { name = "foundry" }

// Admins take turns, so that one can't make a new token while another is replacing theirs.
pub check Admin { staff: Staff<Bearer> }

pub Admin is verbs.Caller<Bearer> {
  checks = ["token"]
  fn admit(take by: Staff<Bearer>, _given: (), edit tx: Tx) -> Admin {
    tx.lock(owned.any_tenant<Foundry>("accounts"))
    check_token(edit tx, http.caller_of_staff(by))
    Admin { staff: by }
  }
}

// ## Tables

pub type Accounts {}

Accounts is tables.OfMember {
  name = "account"
  member_column = "id"
}

pub fn accounts(admin: Admin) -> sql.Writable<Accounts, sql.Everyone> {
  Accounts.whole().for_staff(admin.staff)
}

pub type Fonts {}
Fonts is tables.Shared { name = "font" }

pub Fonts is row_ids.Table {
  Key = Int
  fn column() -> row_ids.Column { Fonts.whole().ids_in("id") }
}

pub fn fonts(_: Reader) -> sql.Rows<Fonts> { Fonts.rows().read_only() }
pub fn writable_fonts(_: Designer) -> sql.Writable<Fonts, sql.Everyone> { Fonts.rows() }

// ## One font's rows
// A handler for a path under /fonts/:font_id takes an OpenFont to read, or a LockedFont to write.
// One that writes is added with changes.add_route.

// Each font is a tenant, so the library keeps a statement to one font's rows.
pub type Font {}
pub Font is auth.TenantKind { name = "font" }

data InFont { font_id: Int }

// Every account works for the one foundry, so there's no membership to check.
pub fn find_font(edit tx: Tx, id: Int) -> OpenFont {
  found = error.found(tx.one<Int>("select id from {Fonts.rows()} where id = {id}"))
  OpenFont { id: found, tenant: owned.any_tenant<Font>("{found}") }
}

// A font that the caller may read.
pub check OpenFont { id: Int, tenant: owned.TenantOf<Font> }

pub OpenFont is verbs.Caller<Bearer> {
  checks = ["token", "font"]
  may_write = false
  fn admit(take by: SignedIn<Bearer>, given: InFont, edit tx: Tx) -> OpenFont {
    check_token(edit tx, by)
    schema.restrict_planner(edit tx)
    find_font(edit tx, given.font_id)
  }
}

// A font that the caller may change. Nobody else can change it until the transaction ends, so what
// a handler has read is still true when it commits.
pub check LockedFont { pub readonly open: OpenFont }

// Waits for any other change to the font. The token may have been replaced by then.
pub fn lock_and_check_token(edit tx: Tx, take open: OpenFont, by: SignedIn<Bearer>) -> LockedFont {
  tx.lock(open.tenant)
  check_token(edit tx, by)
  LockedFont { open }
}

pub fn OpenFont.row(self) -> sql.Rows<Fonts> { Fonts.rows().where("id = {@id}").read_only() }

pub fn LockedFont.row(self) -> sql.Writable<Fonts, sql.Everyone> {
  Fonts.rows().where("id = {@open.id}")
}

pub type Glyphs {}

Glyphs is tables.OfTenant {
  Tenant = Font
  name = "glyph"
  tenant_column = "font_id"
}

pub fn OpenFont.glyphs(self) -> sql.Rows<Glyphs> { Glyphs.readable(@tenant) }
pub fn LockedFont.glyphs(self) -> sql.Writable<Glyphs> { Glyphs.writable(@open.tenant) }

pub type Components {}

Components is tables.OfTenant {
  Tenant = Font
  name = "component"
  tenant_column = "font_id"
}

pub fn OpenFont.components(self) -> sql.Rows<Components> { Components.readable(@tenant) }
pub fn LockedFont.components(self) -> sql.Writable<Components> { Components.writable(@open.tenant) }

pub type Classes {}

Classes is tables.OfTenant {
  Tenant = Font
  name = "kerning_class"
  tenant_column = "font_id"
}

pub fn OpenFont.classes(self) -> sql.Rows<Classes> { Classes.readable(@tenant) }
pub fn LockedFont.classes(self) -> sql.Writable<Classes> { Classes.writable(@open.tenant) }

pub type Members {}

Members is tables.OfTenant {
  Tenant = Font
  name = "class_member"
  tenant_column = "font_id"
}

pub fn OpenFont.members(self) -> sql.Rows<Members> { Members.readable(@tenant) }
pub fn LockedFont.members(self) -> sql.Writable<Members> { Members.writable(@open.tenant) }

pub type Records {}

Records is tables.OfTenant {
  Tenant = Font
  name = "kerning_record"
  tenant_column = "font_id"
}

pub fn OpenFont.records(self) -> sql.Rows<Records> {
  Records.readable(@tenant).where(schema.by_pair())
}

pub fn LockedFont.records(self) -> sql.Writable<Records> {
  Records.writable(@open.tenant).where(schema.by_pair())
}
