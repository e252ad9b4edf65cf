// A lender records what a crew takes away.
import error
import sql { Row }
import server/db { Tx }
import server/http
import server/row
import server/verbs { Verbs }
import ./access { User }
import ./bookings { Booking }
import ./pieces { Piece }
import ./sheets { NewSheet }
import ./sightings

pub fn add_routes(edit router: http.Router<Text>) {
  router.change("POST /bookings/:id/handover", hand_over)
}

fn hand_over(user: User, edit tx: Tx, id: Int, sheet: NewSheet) -> Booking {
  booking = bookings.to_record(edit tx, user, id, :booked)
  error.check(not sheet.lines.is_empty(), "A handover needs at least one piece.")
  own = access.bookings_recorded_by(user)
  if tx.one<Int>("select id from {own} where kit_id = {booking.kit_id} and status = 'out'")
      is some(out) {
    fail error.conflict("Record the kit's return from booking {out} first.", code: "kit_out")
  }

  _ = sheets.record(edit tx, user, booking, :handover, sheet)
  refuse_unavailable_items(edit tx, booking)
  sightings.note_handover(edit tx, booking)
  row.required(tx.execute_one<Booking>("""
    update {own} set status = 'out', handed_over_at = now() where id = {id} returning *
    """))
}

// An item is owed by one booking at a time. Otherwise its return could be put down to the wrong
// one.
fn refuse_unavailable_items(edit tx: Tx, booking: Booking) {
  lines = tx.all<Whereabouts>("""
    select
      exists (
        select 1 from {items_out()} item
        where item.model_id = line.model_id and item.serial = line.serial) as is_out,
      exists (
        select 1 from {access.all_shortages()} short
        where short.model_id = line.model_id and short.serial = line.serial
          and short.state not in ('recovered', 'voided')) as is_missing
    from {access.lines_of(booking.id)} line order by line.id
    """)

  if lines.find_where(line => line.is_out) is some(at) { fail sheets.on_line(at, item_out()) }
  if lines.find_where(line => line.is_missing) is some(at) {
    fail sheets.on_line(at, item_missing())
  }
}

pub fn item_out() -> error.Error {
  error.conflict("That item is out on a booking.", code: "item_out")
}

pub fn item_missing() -> error.Error {
  reason: error.Sentence = "That item is missing from a return. Record that it's back first."
  error.conflict(reason, code: "item_missing")
}

data Whereabouts is Row { is_out: Bool, is_missing: Bool }

// The items with serial numbers that crews have now.
pub fn items_out() -> sql.Rows<Piece> {
  """
    select line.model_id, line.serial from {access.all_lines()} line
    join {access.all_bookings()} on booking.id = line.booking_id
    where line.sheet = 'handover' and line.serial is not null and booking.status = 'out'
    """
}

// What the handovers of other bookings say about an item that's being corrected.
pub data Elsewhere is Row { item: Piece, is_out: Bool, is_missing: Bool, has_moved_on: Bool }

// A slip is often noticed after the kit has gone out again. So for an item that's added to the
// handover of a booking which returned it, this leaves out the handovers after that return.
pub fn elsewhere(edit tx: Tx, booking: Booking, correction_id: Int) -> List<Elsewhere> {
  tx.all<Elsewhere>("""
    select line.model_id, line.serial,
      coalesce(bool_or(other.status = 'out'), false) as is_out,
      coalesce(bool_or(short.booking_id = other.id), false) as is_missing,
      coalesce(bool_or((sent.turn, sent.recorded_at)
        > (coalesce(line.sheet_turn, line.id), line.recorded_at)), false) as has_moved_on
    from {access.written_lines_of(booking.id)} line
    join {access.all_lines()} sent on sent.model_id = line.model_id and sent.serial = line.serial
      and sent.sheet = 'handover' and sent.booking_id <> line.booking_id
    join {access.all_bookings()} other on other.id = sent.booking_id
    left join {access.all_shortages()} short on short.model_id = line.model_id
      and short.serial = line.serial and short.state not in ('recovered', 'voided')
    where line.correction_id = {correction_id}
      and not (line.sheet = 'handover' and line.removed = 0 and exists (
        select 1 from {access.lines_of(booking.id)} back
        where back.model_id = line.model_id and back.serial = line.serial
          and back.sheet <> 'handover'
          and (back.turn, back.recorded_at) < (sent.turn, sent.recorded_at)))
    group by line.model_id, line.serial
    """)
}
