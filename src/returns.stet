// A lender records what came back, and the service notes each piece that's short or surplus.
import error
import server/db { Tx }
import server/http
import server/row
import server/verbs { Verbs }
import ./access { User }
import ./bookings { Booking }
import ./inputs { SentWith }
import ./pieces { Piece }
import ./sheets { NewLateSheet, NewSheet }
import ./shoots
import ./untangling { PieceOfBooking }

pub fn add_routes(edit router: http.Router<Text>) {
  router.change("POST /bookings/:id/return", take_back)

  // Without a key, a retry would count the same batteries twice, and could cancel a real loss.
  router.change("POST /bookings/:id/late-returns", take_back_late, key: :required)
}

// The sheet is empty if nothing came back.
fn take_back(user: User, edit tx: Tx, id: Int, sheet: NewSheet) -> Booking {
  booking = bookings.to_record(edit tx, user, id, :out)
  came_back = sheets.record(edit tx, user, booking, :return_, sheet)
  untangling.note_sightings(edit tx, came_back)
  differences = pieces.compare(sheets.pieces_of(edit tx, booking, :handover), came_back)
  _ = tx.insert_all(access.all_shortages(), rows_of(booking, differences.short))
  _ = tx.insert_all(access.all_surpluses(), rows_of(booking, differences.surplus))
  untangling.note_items_held_elsewhere(edit tx, booking)

  shoot_id = shoots.join(edit tx, booking)
  returned = row.required(tx.execute_one<Booking>("""
    update {access.bookings_recorded_by(user)}
    set status = 'returned', returned_at = now(), shoot_id = {shoot_id}
    where id = {id} returning *
    """))

  untangling.pair_strays_of(edit tx, returned, :return_)
  returned
}

// For pieces that were overlooked in the bag, or that the crew brought afterward.
fn take_back_late(
  user: User,
  edit tx: Tx,
  id: Int,
  sheet: NewLateSheet,
  sent: SentWith,
) -> Booking {
  booking = bookings.to_record(edit tx, user, id, :returned)
  error.check(not sheet.lines.is_empty(), "A late return needs at least one piece.")
  use_key(edit tx, user, booking, sent.idempotency_key)
  came_back = sheets.record(edit tx, user, booking, :late_return, NewSheet { lines: sheet.lines })
  if not sheet.besides_transfers
      and untangling.find_awaited(edit tx, booking, came_back) is not none {
    fail transfer_open()
  }

  untangling.note_sightings(edit tx, came_back)
  _ = tx.insert_all(access.all_surpluses(), rows_of(booking, came_back))
  untangling.pair_strays_of(edit tx, booking, :late_return)
  booking
}

// The library forgets a key after a day, and a lender's device may retry later than that.
fn use_key(edit tx: Tx, user: User, booking: Booking, key: Str) {
  added = tx.execute_one<Int>("""
    insert into {access.late_return_keys_of(booking.id)} (booking_id, recorded_by, key_hash)
    values ({booking.id}, {user.id}, sha256(convert_to({key}, 'UTF8')))
    on conflict do nothing returning booking_id
    """)

  if added is none {
    fail error.conflict("A late return with that key is recorded already.", code: "already_done")
  }
}

// The sheets can't tell which counted piece has arrived. If it's a transfer's, it has canceled a
// shortage already, and as a new surplus it would cancel a second.
pub fn transfer_open() -> error.Error {
  otherwise: error.Sentence = "If it isn't, send this again with besides_transfers set to true."
  error.conflict(
    "A counted piece is on its way. If this is that piece, confirm its transfer. {otherwise}",
    code: "transfer_open",
  )
}

fn rows_of(booking: Booking, found: [Piece]) -> List<PieceOfBooking> {
  found.map(piece => PieceOfBooking { booking_id: booking.id.value, piece })
}
