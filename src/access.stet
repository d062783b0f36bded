// Who is calling, and which rows they may reach. A statement takes each table from one of these
// functions, and the library adds the owner's condition, so a handler can't forget it.

import json { Json }
import keys
import sql { Row }
import server/auth
import server/http { MaybeStaff, SignedIn, Staff }
import server/row_ids
import server/tables
import ./stock { Bin }

// ## Callers
// A mentor is what the library calls staff.

// In order of rank, since the library knows a role by its number.
pub type Role = student | mentor
pub Role is Json
pub Role is Row

// The first migration adds this account, which is a mentor.
const admin_id: Str = "1"

data TokenOwner is Row { id: Int, role: Role }

// The admin's token is a setting. Every other is stored, as its hash.
pub fn sign_in(request: http.SignInRequest, admin_token: keys.Key) -> auth.SignIn<Text> {
  proof = auth.verify_key("ADMIN_TOKEN", request.bearer(), admin_token) catch e {
    return auth.key_unavailable(e)
  }

  if proof is not none {
    return auth.by_proof_lookup(proof, _ => :found(copy admin_id, Int(Role.mentor)))
  }

  auth.by_hash(request.bearer(), hash => {
    owner = Accounts.whole().find_by_token<TokenOwner>("token_hash", hash) else return :unknown
    :found("{owner.id}", Int(owner.role))
  })
}

// ## Tables

pub type Accounts {}

Accounts is tables.OfMember {
  name = "account"
  member_column = "id"
}

pub fn accounts_for_mentor(mentor: Staff<Text>) -> sql.Writable<Accounts, sql.Everyone> {
  Accounts.whole().for_staff(mentor)
}

pub type Bins {}

Bins is tables.Unowned {
  name = "bin"
  Public = Bin
}

pub fn bins() -> sql.Rows<Bin> { Bins.readable() }

pub fn bins_for_mentor(mentor: Staff<Text>) -> sql.Writable<Bins, sql.Everyone> {
  Bins.whole().for_staff(mentor)
}

pub type Designs {}

Designs is tables.OfMember {
  name = "design"
  member_column = "owner_id"
}

pub fn own_designs(owner: SignedIn<Text>) -> sql.Writable<Designs> {
  Designs.writable(owner.owner())
}

pub fn designs_for_mentor(mentor: Staff<Text>) -> sql.Writable<Designs, sql.Everyone> {
  Designs.whole().for_staff(mentor)
}

// A mentor sees everyone's designs, and a student only their own.
pub fn visible_designs(user: MaybeStaff<Text>) -> sql.Rows<Designs> {
  if user.staff is some(mentor) { return designs_for_mentor(mentor).read_only() }
  Designs.readable(user.caller.owner())
}

pub type Suggestions {}

Suggestions is tables.OfParent {
  Parent = Designs
  name = "suggestion"
  parent_column = "design_id"
}

pub Suggestions is row_ids.Table {
  Key = Int
  fn column() -> row_ids.Column { Suggestions.whole(Designs.whole()).ids_in("id") }
}

// A write through these can't leave a suggestion approved, so only a mentor's can.
pub fn own_pending_suggestions(owner: SignedIn<Text>, design_id: Int) -> sql.Writable<Suggestions> {
  Suggestions.under(own_designs(owner).as_parents())
    .writable()
    .under_parent(design_id)
    .restrict_to("status = 'pending'")
}

pub fn suggestions_for_mentor(mentor: Staff<Text>) -> sql.Writable<Suggestions, sql.Children> {
  Suggestions.under(designs_for_mentor(mentor).as_parents()).writable()
}

// A suggestion is seen by whoever sees its design.
pub fn visible_suggestions(user: MaybeStaff<Text>) -> sql.Rows<Suggestions> {
  if user.staff is some(mentor) { return suggestions_for_mentor(mentor).read_only() }
  Suggestions.under(own_designs(user.caller).as_parents()).readable()
}
