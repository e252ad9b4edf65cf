// A lender records what came back, and the service notes each piece that's short or surplus.
import error
import json { Json }
import server/db { Tx }
import server/http
import server/row
import server/verbs { Verbs }
import ./access { User }
import ./bookings { Booking }
import ./inputs { SentWith }
import ./kept_keys
import ./pieces { Piece, PieceOfBooking }
import ./sheets { Line, NewLines, NewSheet }
import ./shoots
import ./sightings
import ./transfers
import ./untangling

pub fn add_routes(edit router: http.Router<Text>) {
  router.change("POST /bookings/:id/return", take_back)

  // Without a key, a retry would count the same batteries twice, and could cancel a real loss.
  router.change("POST /bookings/:id/late-returns", take_back_late, key: :required)
}

// The sheet is empty if nothing came back.
fn take_back(user: User, edit tx: Tx, id: Int, sheet: NewSheet) -> Booking {
  booking = bookings.to_record(edit tx, user, id, :out)
  lines = sheets.checked_lines(edit tx, sheet.lines)
  came_back = sheets.record(edit tx, user, booking, :return_, lines)
  sightings.note_return(edit tx, came_back)
  differences = pieces.compare(sheets.pieces_of(edit tx, booking, :handover), came_back)
  _ = tx.insert_all(access.all_shortages(), rows_of(booking, differences.short))
  _ = tx.insert_all(access.all_surpluses(), rows_of(booking, differences.surplus))
  sightings.note_items_held_elsewhere(edit tx, booking)

  shoot_id = shoots.join(edit tx, booking)
  returned = row.required(tx.execute_one<Booking>("""
    update {access.bookings_recorded_by(user)}
    set status = 'returned', returned_at = now(), shoot_id = {shoot_id}
    where id = {id} returning *
    """))

  untangling.pair_strays_of(edit tx, returned)
  returned
}

// `besides_transfers` is the lender's word that none of its counted pieces came by a transfer.
data NewLateSheet is Json { lines: NewLines, besides_transfers: Bool = false }

// For pieces that were overlooked in the bag, or that the crew brought afterward.
fn take_back_late(
  user: User,
  edit tx: Tx,
  id: Int,
  sheet: NewLateSheet,
  sent: SentWith,
) -> Booking {
  booking = bookings.to_record(edit tx, user, id, :returned)
  error.check(not sheet.lines.is_empty(), "A late return needs at least one piece.")
  key = kept_keys.unused(edit tx, user, booking, :late_return, sent)
  tx.execute("""
    insert into {access.late_return_keys_of(booking.id)} (booking_id, recorded_by, key_hash)
    values ({booking.id}, {key.recorded_by}, {key.key_hash})
    """)

  lines = sheets.checked_lines(edit tx, sheet.lines)
  refuse_items_already_back(edit tx, user, booking, lines)
  came_back = sheets.record(edit tx, user, booking, :late_return, lines)
  if not sheet.besides_transfers
      and transfers.first_awaited(edit tx, booking, came_back) is not none {
    fail transfers.transfer_open()
  }

  sightings.note_return(edit tx, came_back)
  _ = tx.insert_all(access.all_surpluses(), rows_of(booking, came_back))
  untangling.pair_strays_of(edit tx, booking, goes_first: true)
  booking
}

fn refuse_items_already_back(edit tx: Tx, user: User, booking: Booking, lines: [Line]) {
  back = sheets.returned_among(edit tx, booking, lines).union(recovered_by(edit tx, user, booking))
  if lines.find_where(line => back.has(line.piece())) is some(at) {
    fail sheets.on_line(at, sheets.already_returned())
  }
}

// An item that came by a transfer, or in its lender's other kit, is back without being on this
// booking's returns. Recording it now would look like a sighting during its next rental.
fn recovered_by(edit tx: Tx, user: User, booking: Booking) -> Set<Piece> {
  Set.of(tx.all<Piece>("""
    select model_id, serial from {access.shortages_seen_by(user)}
    where booking_id = {booking.id} and state = 'recovered' and serial is not null
    """))
}

fn rows_of(booking: Booking, found: [Piece]) -> List<PieceOfBooking> {
  found.map(piece => PieceOfBooking { booking_id: booking.id.value, piece })
}
