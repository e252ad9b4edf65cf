// A lender records what came back, and the service notes each piece that's short or surplus.
import error
import server/db { Tx }
import server/http
import server/row
import server/verbs { Verbs }
import ./access { User }
import ./bookings { Booking }
import ./inputs { SentWith }
import ./kept_keys
import ./pieces { Piece, PieceOfBooking }
import ./sheets { NewLateSheet, NewSheet }
import ./shoots
import ./sightings
import ./transfers
import ./untangling

pub fn add_routes(edit router: http.Router<Text>) {
  router.change("POST /bookings/:id/return", take_back)

  // Without a key, a retry would count the same batteries twice, and could cancel a real loss.
  router.change("POST /bookings/:id/late-returns", take_back_late, key: :required)
}

// The sheet is empty if nothing came back.
fn take_back(user: User, edit tx: Tx, id: Int, sheet: NewSheet) -> Booking {
  booking = bookings.to_record(edit tx, user, id, :out)
  came_back = sheets.record(edit tx, user, booking, :return_, sheet)
  sightings.note_return(edit tx, came_back)
  differences = pieces.compare(sheets.pieces_of(edit tx, booking, :handover), came_back)
  _ = tx.insert_all(access.all_shortages(), rows_of(booking, differences.short))
  _ = tx.insert_all(access.all_surpluses(), rows_of(booking, differences.surplus))
  sightings.note_items_held_elsewhere(edit tx, booking)

  shoot_id = shoots.join(edit tx, booking)
  returned = row.required(tx.execute_one<Booking>("""
    update {access.bookings_recorded_by(user)}
    set status = 'returned', returned_at = now(), shoot_id = {shoot_id}
    where id = {id} returning *
    """))

  untangling.pair_strays_of(edit tx, returned)
  returned
}

// For pieces that were overlooked in the bag, or that the crew brought afterward.
fn take_back_late(
  user: User,
  edit tx: Tx,
  id: Int,
  sheet: NewLateSheet,
  sent: SentWith,
) -> Booking {
  booking = bookings.to_record(edit tx, user, id, :returned)
  error.check(not sheet.lines.is_empty(), "A late return needs at least one piece.")
  key = kept_keys.unused(edit tx, user, booking, :late_return, sent)
  tx.execute("""
    insert into {access.late_return_keys_of(booking.id)} (booking_id, recorded_by, key_hash)
    values ({booking.id}, {key.recorded_by}, {key.key_hash})
    """)

  came_back = sheets.record(edit tx, user, booking, :late_return, NewSheet { lines: sheet.lines })
  if not sheet.besides_transfers
      and transfers.first_awaited(edit tx, booking, came_back) is not none {
    fail transfers.transfer_open()
  }

  sightings.note_return(edit tx, came_back)
  _ = tx.insert_all(access.all_surpluses(), rows_of(booking, came_back))
  untangling.pair_strays_of(edit tx, booking, goes_first: true)
  booking
}

fn rows_of(booking: Booking, found: [Piece]) -> List<PieceOfBooking> {
  found.map(piece => PieceOfBooking { booking_id: booking.id.value, piece })
}
