// A lender records what a crew takes away.
import error
import sql { Row }
import server/db { Tx }
import server/http
import server/row
import server/verbs { Verbs }
import ./access { User }
import ./bookings { Booking }
import ./pieces { Piece }
import ./sheets { NewSheet }
import ./shortages
import ./sightings

pub fn add_routes(edit router: http.Router<Text>) {
  router.change("POST /bookings/:id/handover", hand_over)
}

fn hand_over(user: User, edit tx: Tx, id: Int, sheet: NewSheet) -> Booking {
  booking = bookings.to_record(edit tx, user, id, :booked)
  error.check(not sheet.lines.is_empty(), "A handover needs at least one piece.")
  own = access.bookings_recorded_by(user)
  if tx.one<Int>("select id from {own} where kit_id = {booking.kit_id} and status = 'out'")
      is some(out) {
    fail error.conflict("Record the kit's return from booking {out} first.", code: "kit_out")
  }

  lines = sheets.checked_lines(edit tx, sheet.lines)
  _ = sheets.record(edit tx, user, booking, :handover, lines)
  refuse_unavailable_items(edit tx, booking)
  handed_over = row.required(tx.execute_one<Booking>("""
    update {own} set status = 'out', handed_over_at = now() where id = {id} returning *
    """))

  sightings.note_handover(edit tx, handed_over)
  handed_over
}

// An item is owed by one booking at a time. Otherwise its return could be put down to the wrong
// one.
fn refuse_unavailable_items(edit tx: Tx, booking: Booking) {
  lines = tx.all<Whereabouts>("""
    select
      exists (
        select 1 from {items_out()} item
        where item.model_id = line.model_id and item.serial = line.serial) as is_out,
      exists (
        select 1 from {shortages.outstanding(access.all_shortages())} short
        where short.model_id = line.model_id and short.serial = line.serial) as is_missing
    from {access.lines_of(booking.id)} line order by line.id
    """)

  if lines.find_where(line => line.is_out) is some(at) { fail sheets.on_line(at, item_out()) }
  if lines.find_where(line => line.is_missing) is some(at) {
    fail sheets.on_line(at, item_missing())
  }
}

pub fn item_out() -> error.Error {
  error.conflict("That item is out on a booking.", code: "item_out")
}

pub fn item_missing() -> error.Error {
  reason: error.Sentence = "That item is missing from a return. Record that it's back first."
  error.conflict(reason, code: "item_missing")
}

data Whereabouts is Row { is_out: Bool, is_missing: Bool }

// The items with serial numbers that crews have now.
pub fn items_out() -> sql.Rows<Piece> {
  """
    select line.model_id, line.serial from {access.all_lines()} line
    join {access.all_bookings()} on booking.id = line.booking_id
    where line.sheet = 'handover' and line.serial is not null and booking.status = 'out'
    """
}
