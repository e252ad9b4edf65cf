// Who is calling, and which rows they may reach. A statement takes each table from one of these
// functions, so a handler can't forget whose rows it's reading.

import error
import json { Json }
import keys
import sql { Row }
import server/auth
import server/http { SignedIn, Staff }
import server/row_ids { Id }
import server/tables
import server/verbs { NoDatabase }

// ## Callers

// In order of rank, since the library knows a role by its number.
pub type Role = crew | lender | support
pub Role is Json
pub Role is Row

pub type Support = Staff<Text>

// Anyone who is signed in.
pub check User { pub readonly id: Int, pub readonly role: Role }

pub User is verbs.Caller<Text> {
  checks = []
  fn admit(take by: SignedIn<Text>, _given: (), edit _tx: NoDatabase) -> User { user_of(by) }
}

pub check Lender { pub readonly user: User }

pub Lender is verbs.Caller<Text> {
  checks = ["crew", "support"]
  fn admit(take by: SignedIn<Text>, _given: (), edit _tx: NoDatabase) -> Lender {
    user = user_of(by)
    if user.role != :lender { fail error.forbidden("Only a lender may do that.") }
    Lender { user }
  }
}

pub check Crew { pub readonly user: User }

pub Crew is verbs.Caller<Text> {
  checks = ["lender", "support"]
  fn admit(take by: SignedIn<Text>, _given: (), edit _tx: NoDatabase) -> Crew {
    user = user_of(by)
    if user.role != :crew { fail error.forbidden("Only the crew may do that.") }
    Crew { user }
  }
}

fn user_of(by: SignedIn<Text>) -> User {
  User { id: by.id.to_int() else panic("sign_in gives an account's id"), role: Role.all[by.role] }
}

// The first migration adds this account, which is support's.
pub const admin_id: Str = "1"

data TokenOwner is Row { id: Int, role: Role }

// The admin's token is a setting. Every other is stored, as its hash.
pub fn sign_in(request: http.SignInRequest, admin_token: keys.Key) -> auth.SignIn<Text> {
  proof = auth.verify_key("ADMIN_TOKEN", request.bearer(), admin_token) catch e {
    return auth.key_unavailable(e)
  }

  if proof is not none {
    return auth.by_proof_lookup(proof, _ => :found(copy admin_id, Int(Role.support)))
  }

  auth.by_hash(request.bearer(), hash => {
    owner = Accounts.whole().find_by_token<TokenOwner>("token_hash", hash) else return :unknown
    :found("{owner.id}", Int(owner.role))
  })
}

// ## Accounts

pub type Accounts {}

Accounts is tables.Shared {
  name = "account"
  fixed = ["role"]
}

pub fn accounts(_: Support) -> sql.Writable<Accounts, sql.Everyone> { Accounts.rows() }

pub fn accounts_seen_by(user: User) -> sql.Rows<Accounts> {
  if user.role == :support { return Accounts.rows().read_only() }
  Accounts.rows().where("id = {user.id}").read_only()
}

// ## The catalog

pub type Models {}

Models is tables.Shared {
  name = "model"
  fixed = ["tracking"]
}

pub Models is row_ids.Table {
  Key = Int
  fn column() -> row_ids.Column { Models.whole().ids_in("id") }
}

pub fn models() -> sql.Rows<Models> { Models.rows().read_only() }

pub fn models_edited_by(user: User) -> sql.Writable<Models, sql.Everyone> {
  if user.role == :crew {
    fail error.forbidden("Only a lender or support may do that.")
  }

  Models.rows()
}

// ## Kits

pub type Kits {}

Kits is tables.Shared {
  name = "kit"
  fixed = ["lender_id"]
}

pub Kits is row_ids.Table {
  Key = Int
  fn column() -> row_ids.Column { Kits.whole().ids_in("id") }
}

// A crew chooses among every lender's kits.
pub fn kits_seen_by(user: User) -> sql.Rows<Kits> {
  if user.role == :lender {
    return Kits.rows().where("lender_id = {user.id}").read_only()
  }

  Kits.rows().read_only()
}

pub fn every_kit(_: Support) -> sql.Rows<Kits> { Kits.rows().read_only() }

pub fn kits_of(lender: Lender) -> sql.Writable<Kits, sql.Everyone> {
  Kits.rows().restrict_to("lender_id = {lender.user.id}")
}

// ## Bookings

pub type Bookings {}

Bookings is tables.Shared {
  name = "booking"
  fixed = ["kit_id", "lender_id", "crew_id"]
}

pub Bookings is row_ids.Table {
  Key = Int
  fn column() -> row_ids.Column { Bookings.whole().ids_in("id") }
}

pub fn bookings_seen_by(user: User) -> sql.Rows<Bookings> { bookings_of(user).read_only() }

// For recording sheets. Support may act for a lender, since one who never records a return holds up
// others' charges.
pub fn bookings_recorded_by(user: User) -> sql.Writable<Bookings, sql.Everyone> {
  if user.role == :crew {
    fail error.forbidden("Only a lender or support may do that.")
  }

  bookings_of(user)
}

pub fn bookings_of(user: User) -> sql.Writable<Bookings, sql.Everyone> {
  match user.role {
    :crew => Bookings.rows().where("crew_id = {user.id}")
    :lender => Bookings.rows().where("lender_id = {user.id}")
    :support => Bookings.rows()
  }
}

pub type Lines {}
Lines is tables.Shared { name = "sheet_line" }

// A sheet is open to whoever could find its booking. These include what corrections have removed.
pub fn written_lines_of(booking_id: Id<Bookings>) -> sql.Writable<Lines, sql.Everyone> {
  Lines.rows().restrict_to("booking_id = {booking_id}")
}

// Sheets were recorded in the order of `(turn, recorded_at)`. The time alone won't do, since of two
// that raced, the second may have the earlier one.
pub data CorrectedLine is Row {
  id: Int,
  booking_id: Int,
  sheet: Text,
  model_id: Int,
  serial: Text?,
  count: Int,
  recorded_by: Int,
  turn: Int,
  recorded_at: Moment,
}

fn corrected(written: sql.Rows<Lines>) -> sql.Rows<CorrectedLine> {
  """
    select id, booking_id, sheet, model_id, serial, count - removed as count, recorded_by,
      coalesce(sheet_turn, id) as turn, recorded_at
    from {written} where removed < count
    """
}

pub fn lines_of(booking_id: Id<Bookings>) -> sql.Rows<CorrectedLine> {
  corrected(written_lines_of(booking_id).read_only())
}

pub type LateReturnKeys {}
LateReturnKeys is tables.Shared { name = "late_return_key" }

pub fn late_return_keys_of(booking_id: Id<Bookings>) -> sql.Writable<LateReturnKeys, sql.Everyone> {
  LateReturnKeys.rows().restrict_to("booking_id = {booking_id}")
}

pub type Corrections {}
Corrections is tables.Shared { name = "correction" }

pub fn corrections_of(booking_id: Id<Bookings>) -> sql.Writable<Corrections, sql.Everyone> {
  Corrections.rows().restrict_to("booking_id = {booking_id}")
}

// ## What a return left over
// Each row is one piece, and is seen by those who see its booking.

pub type Shortages {}

Shortages is tables.Shared {
  name = "shortage"
  fixed = ["booking_id", "model_id", "serial"]
}

pub fn shortages_of(user: User) -> sql.Writable<Shortages, sql.Everyone> {
  Shortages.rows().where("booking_id in (select own.id from {bookings_of(user)} own)")
}

pub fn shortages_seen_by(user: User) -> sql.Rows<Shortages> { shortages_of(user).read_only() }

pub fn every_shortage(_: Support) -> sql.Writable<Shortages, sql.Everyone> { Shortages.rows() }

pub type Surpluses {}

Surpluses is tables.Shared {
  name = "surplus"
  fixed = ["booking_id", "model_id", "serial"]
}

pub fn every_surplus(_: Support) -> sql.Writable<Surpluses, sql.Everyone> { Surpluses.rows() }

pub fn surpluses_seen_by(user: User) -> sql.Rows<Surpluses> {
  Surpluses.rows().where("booking_id in (select own.id from {bookings_of(user)} own)").read_only()
}

// A piece that's found is also shown to the lender who holds it, as a transfer.
pub fn transfers_seen_by(user: User) -> sql.Rows<Shortages> {
  if user.role == :crew {
    fail error.forbidden("Only a lender or support may do that.")
  }

  Shortages.rows()
    .where("state = 'found'")
    .where("""
      (booking_id in (select own.id from {bookings_of(user)} own)
        or surplus_id in (select held.id from {surpluses_seen_by(user)} held))
      """)
    .read_only()
}

// ## Charges

pub type Charges {}

Charges is tables.Shared {
  name = "charge"
  fixed = ["shortage_id", "cents"]
}

pub fn charges_of(user: User) -> sql.Writable<Charges, sql.Everyone> {
  Charges.rows().where("shortage_id in (select short.id from {shortages_of(user)} short)")
}

// ## Across lenders
// Comparing rentals needs everyone's rows. package.stet lists the modules that may call these.

pub fn all_bookings() -> sql.Writable<Bookings, sql.Everyone> { Bookings.rows() }
pub fn all_written_lines() -> sql.Rows<Lines> { Lines.rows().read_only() }
pub fn all_lines() -> sql.Rows<CorrectedLine> { corrected(Lines.rows().read_only()) }
pub fn all_shortages() -> sql.Writable<Shortages, sql.Everyone> { Shortages.rows() }
pub fn all_surpluses() -> sql.Writable<Surpluses, sql.Everyone> { Surpluses.rows() }
pub fn all_charges() -> sql.Writable<Charges, sql.Everyone> { Charges.rows() }

pub data AccountName is Row { id: Int, name: Text }

pub fn all_names() -> sql.Rows<AccountName> { "select id, name from {Accounts.rows()}" }
