// A transfer proposes that one lender hand a piece to another. It has its shortage's id.
import error
import json { Json }
import sql { Row }
import server/db { Page, Tx }
import server/http
import server/verbs { Verbs }
import ./access { Lender, Shortages, Support, User }
import ./bookings { Booking }
import ./inputs { Paging }
import ./pieces { Piece }
import ./sheets { WrittenSerial }
import ./shoots
import ./shortages { Shortage }

pub fn add_routes(edit router: http.Router<Text>) {
  router.read("GET /transfers", list_transfers)
  router.change("POST /transfers/:id/confirm", confirm)
  router.change("POST /transfers/:id/offset", offset)
}

data Transfer is Json, Row {
  id: Int,
  model_id: Int,
  model: Text,
  serial: Text?,
  from_lender_id: Int,
  from_lender: Text,
  to_lender_id: Int,
  to_lender: Text,
}

fn transfers_of(found: sql.Rows<Shortages>) -> sql.Rows<Transfer> {
  """
    select short.id, short.model_id, model.name as model, short.serial,
      giver.id as from_lender_id, giver.name as from_lender,
      taker.id as to_lender_id, taker.name as to_lender
    from {found} short
    join {access.models()} on model.id = short.model_id
    join {access.all_bookings()} home on home.id = short.booking_id
    join {access.all_names()} taker on taker.id = home.lender_id
    join {access.all_surpluses()} extra on extra.id = short.surplus_id
    join {access.all_bookings()} away on away.id = extra.booking_id
    join {access.all_names()} giver on giver.id = away.lender_id
    """
}

fn list_transfers(user: User, paging: Paging) -> Page<Transfer> {
  db.page<Transfer>(transfers_of(access.transfers_seen_by(user)), "id", paging.page())
}

// The serial number is the one on the item that arrived.
data Arrival is Json { serial: WrittenSerial? = none }

// Only the lender who was short can say that a piece has arrived.
fn confirm(lender: Lender, edit tx: Tx, id: Int, arrival: Arrival) {
  shortage = shortages.seen_by(edit tx, lender.user, id)
  serial = match arrival.serial {
    some(text) =>
      some(error.check_field("serial", pieces.plain_serial(text), "isn't a serial number"))
    none => none
  }

  arrived = Piece { model_id: shortage.piece.model_id, serial }
  shortages.advance(edit tx, lender.user, shortage, :receive(arrived))
  own = access.shortages_seen_by(lender.user)
  tx.execute("""
    update {access.all_surpluses()} set state = 'delivered'
    where id in (select short.surplus_id from {own} short where short.id = {id})
    """)
}

// ## Pieces that are on their way

// Returns the first counted piece whose model is on its way to the booking's lender, in its shoot.
pub fn first_awaited(edit tx: Tx, booking: Booking, arrived: [Piece]) -> Piece? {
  model_ids = arrived.filter(piece => piece.serial is none).map(piece => piece.model_id)
  if model_ids.is_empty() { return none }
  shoot_ids = shoots.linked_ids(edit tx, booking)
  awaited = Set.of(tx.all<Int>("""
    select distinct short.model_id from {access.all_shortages()} short
    join {access.all_bookings()} home on home.id = short.booking_id
    where short.state = 'found' and short.model_id = any({model_ids})
      and home.lender_id = {booking.lender_id} and home.shoot_id = any({shoot_ids})
    """))

  arrived.first_where(piece => awaited.has(piece.model_id))
}

// The sheets can't tell which counted piece has arrived. If it's a transfer's, it has canceled a
// shortage already, and as a new surplus it would cancel a second.
pub fn transfer_open() -> error.Error {
  otherwise: error.Sentence = "If it isn't, send this again with besides_transfers set to true."
  error.conflict(
    "A counted piece is on its way. If this is that piece, confirm its transfer. {otherwise}",
    code: "transfer_open",
  )
}

// ## Offsets

data Offset is Json { against_id: Int }
data NoFields is Json {}

// An offset can't be undone, so it isn't made for someone who may think that they chose its other
// half. This reads the bytes, since a handler that takes a record needs a body.
fn refuse_fields(body: http.Body) {
  if body.bytes.trim().is_empty() { return }
  _ = json.decode_strict<NoFields>(body.bytes) catch _ {
    fail error.bad_request("An offset takes no fields. It goes against the oldest that will do.")
  }
}

// Two lenders who each owe the other the same piece keep what they have. So each receives the piece
// that they'd have sent.
fn offset(support: Support, edit tx: Tx, id: Int, body: http.Body) -> Offset {
  refuse_fields(body)
  rows = access.every_shortage(support)
  shortage = error.found(tx.find<Shortage>(shortages.with_waits(rows.read_only()), id))
  _ = shortage.after(:receive(shortage.piece))  // What confirming would refuse comes first.
  other = oldest_crossing(edit tx, support, id) else fail error.conflict(
    "No open transfer of the same counted model goes the other way.",
    code: "no_offset",
  )

  // The lower id goes first, so that offsets from both ends at once can't deadlock.
  (first, second) = if id < other.id { (shortage, other) } else { (other, shortage) }
  for (short, kept) in [(first, second), (second, first)] {
    tx.must_change("""
      update {rows}
      set state = {short.after(:receive(kept.piece))}, offset_at = now(), offset_against_id = {kept.id}
      where id = {short.id}
      """)
  }

  tx.execute("""
    update {access.every_surplus(support)} set state = 'delivered'
    where id in (select short.surplus_id from {rows} short where short.id in ({id}, {other.id}))
    """)

  Offset { against_id: other.id }
}

// An item with a serial number has none, since no other item can settle it.
fn oldest_crossing(edit tx: Tx, support: Support, id: Int) -> Shortage? {
  open = access.every_shortage(support).where("state = 'found' and serial is null").read_only()
  tx.one<Shortage>("""
    select * from {shortages.with_waits(open)} crossing where crossing.id = (
      select min(other.id) from {transfers_of(open)} one
      join {transfers_of(open)} other on other.model_id = one.model_id
        and other.from_lender_id = one.to_lender_id and other.to_lender_id = one.from_lender_id
      where one.id = {id})
    """)
}
