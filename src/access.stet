// Who is calling, and which rows they may reach. A statement takes each table from one of these
// functions, and the library adds the owner's condition, so a handler can't forget it.

import error
import json { Json }
import keys
import sql { Row }
import server/auth
import server/db { Tx }
import server/http { MaybeStaff, SignedIn, Staff }
import server/rate
import server/row_ids
import server/tables
import server/verbs
import ./stock { Bin }

// ## Callers
// A mentor is what the library calls staff.

// In order of rank, since the library knows a role by its number.
pub type Role = student | mentor
pub Role is Json
pub Role is Row

// The first migration adds this account, which is a mentor. The database refuses it a stored token.
const admin_id = 1

// Whom a request's token belonged to when its headers came. The admin's token has no hash.
pub type Login { account_id: Int, token_hash: [u8; 32]? }

data TokenOwner is Row { id: Int, role: Role }

// The admin's token is a setting. Every other is stored, as its hash.
pub fn sign_in(request: http.SignInRequest, admin_token: keys.Key) -> auth.SignIn<Login> {
  proof = auth.verify_key("ADMIN_TOKEN", request.bearer(), admin_token) catch e {
    return auth.key_unavailable(e)
  }

  if proof is not none {
    admin = Login { account_id: admin_id, token_hash: none }
    return auth.by_proof_lookup_with_id(
      proof,
      _ => :found(admin, Int(Role.mentor)),
      login => "{login.account_id}",
    )
  }

  auth.by_hash_with_id(request.bearer(), find_login, login => "{login.account_id}")
}

fn find_login(take hash: [u8; 32]) -> auth.LookupResult<Login> {
  owner = Accounts.whole().find_by_token<TokenOwner>("token_hash", hash) else return :unknown
  :found(Login { account_id: owner.id, token_hash: hash }, Int(owner.role))
}

// A student or a mentor.
pub check Member { user: MaybeStaff<Login> }

pub Member is verbs.Caller<Login> {
  checks = ["current token"]

  fn enter(by: MaybeStaff<Login>, request: http.Request) { limit_keys(by.caller.id, request) }

  fn admit(take by: MaybeStaff<Login>, _given: (), edit tx: Tx) -> Member {
    check_token(edit tx, by.caller)
    Member { user: by }
  }
}

pub check Mentor { staff: Staff<Login> }

pub Mentor is verbs.Caller<Login> {
  checks = ["current token"]

  fn enter(by: Staff<Login>, request: http.Request) { limit_keys(by.id, request) }

  fn admit(take by: Staff<Login>, _given: (), edit tx: Tx) -> Mentor {
    check_token(edit tx, http.caller_of_staff(by))
    Mentor { staff: by }
  }
}

pub fn Mentor.account_id(self) -> Int { @staff.id.account_id }

// Fails with 403 unless this mentor may issue a token for the holder's account.
pub fn Mentor.check_may_issue_token(self, holder_id: Int, holder_role: Role) {
  if holder_id == admin_id {
    fail error.forbidden("the admin signs in by ADMIN_TOKEN alone")
  }

  if holder_role == :mentor and @account_id() != admin_id and @account_id() != holder_id {
    fail error.forbidden("only the admin can issue a token for another mentor")
  }
}

pub fn Member.as_mentor(self) -> Mentor? { Mentor { staff: try @user.staff } }

// A caller can hold a request open while their token is replaced, so it's looked up again in the
// request's own transaction.
fn check_token(edit tx: Tx, caller: SignedIn<Login>) {
  hash = caller.id.token_hash else return
  own = Accounts.readable(caller.owner())
  if tx.one<Int>("select id from {own} where token_hash = {hash}") is none {
    fail error.new(401, "this token has been replaced")
  }
}

// It's enough for a mentor to stock every size of gear, and to retry each one.
const keyed_writes = rate.Rate { name: "keyed_writes", n: 2_000, per: 1h }

// A write's idempotency key is stored for a day, even if what it saved is deleted.
fn limit_keys(login: Login, request: http.Request) {
  if request.method is "GET" | "HEAD" or request.header("idempotency-key") is none { return }
  rate.enforce(keyed_writes, "{login.account_id}")
}

// ## Tables

pub type Accounts {}

Accounts is tables.OfMember {
  name = "account"
  member_column = "id"
}

pub fn accounts_for_mentor(mentor: Mentor) -> sql.Writable<Accounts, sql.Everyone> {
  Accounts.whole().for_staff(mentor.staff)
}

pub type Bins {}

Bins is tables.Unowned {
  name = "bin"
  Public = Bin
}

pub fn bins() -> sql.Rows<Bin> { Bins.readable() }

pub fn bins_for_mentor(mentor: Mentor) -> sql.Writable<Bins, sql.Everyone> {
  Bins.whole().for_staff(mentor.staff)
}

// A student's request changes these too, so package.stet and main's claims limit who calls this.
pub fn bins_for_returns() -> sql.Writable<Bins, sql.Everyone> { Bins.whole().shared() }

pub type Designs {}

Designs is tables.OfMember {
  name = "design"
  member_column = "owner_id"
}

pub fn own_designs(owner: Member) -> sql.Writable<Designs> {
  Designs.writable(owner.user.caller.owner())
}

pub fn designs_for_mentor(mentor: Mentor) -> sql.Writable<Designs, sql.Everyone> {
  Designs.whole().for_staff(mentor.staff)
}

// A mentor sees everyone's designs, and a student only their own.
pub fn visible_designs(member: Member) -> sql.Rows<Designs> {
  if member.as_mentor() is some(mentor) { return designs_for_mentor(mentor).read_only() }
  own_designs(member).read_only()
}

pub type Suggestions {}

Suggestions is tables.OfParent {
  Parent = Designs
  name = "suggestion"
  parent_column = "design_id"
}

pub Suggestions is row_ids.Table {
  Key = Int
  fn column() -> row_ids.Column { Suggestions.whole(Designs.whole()).ids_in("id") }
}

// A write through these can't leave a suggestion approved, so only a mentor's can.
pub fn own_pending_suggestions(owner: Member, design_id: Int) -> sql.Writable<Suggestions> {
  Suggestions.under(own_designs(owner).as_parents())
    .writable()
    .under_parent(design_id)
    .restrict_to("status = 'pending'")
}

pub fn suggestions_for_mentor(mentor: Mentor) -> sql.Writable<Suggestions, sql.Children> {
  Suggestions.under(designs_for_mentor(mentor).as_parents()).writable()
}

// A suggestion is seen by whoever sees its design.
pub fn visible_suggestions(member: Member) -> sql.Rows<Suggestions> {
  if member.as_mentor() is some(mentor) { return suggestions_for_mentor(mentor).read_only() }
  Suggestions.under(own_designs(member).as_parents()).readable()
}

pub type CupboardGears {}

CupboardGears is tables.OfParent {
  Parent = Designs
  name = "cupboard_gear"
  parent_column = "design_id"
}

pub fn own_cupboard_gears(owner: Member, design_id: Int) -> sql.Writable<CupboardGears> {
  CupboardGears.under(own_designs(owner).as_parents()).writable().under_parent(design_id)
}

pub fn cupboard_gears_for_mentor(mentor: Mentor, design_id: Int) -> sql.Writable<CupboardGears> {
  CupboardGears.under(designs_for_mentor(mentor).as_parents()).writable().under_parent(design_id)
}
