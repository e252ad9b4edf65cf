// A lender records what came back, and the service notes each piece that's short or surplus.
import sql { Row }
import server/db { Tx }
import server/http
import server/row
import server/verbs { Verbs }
import ./access { User }
import ./bookings { Booking }
import ./pieces { Piece }
import ./sheets { NewSheet }
import ./shoots
import ./untangling

pub fn add_routes(edit router: http.Router<Text>) {
  router.change("POST /bookings/:id/return", take_back)
}

// The sheet is empty if nothing came back.
fn take_back(user: User, edit tx: Tx, id: Int, sheet: NewSheet) -> Booking {
  booking = bookings.to_change(edit tx, user, id, :out)
  came_back = sheets.record(edit tx, user, booking, :return_, sheet)
  differences = pieces.compare(sheets.handed_over(edit tx, booking), came_back)
  _ = tx.insert_all(access.all_shortages(), rows_of(booking, differences.short))
  _ = tx.insert_all(access.all_surpluses(), rows_of(booking, differences.surplus))

  shoot_id = shoots.join(edit tx, booking)
  returned = row.required(tx.execute_one<Booking>("""
    update {access.bookings_edited_by(user)}
    set status = 'returned', returned_at = now(), shoot_id = {shoot_id}
    where id = {id} returning *
    """))

  untangling.pair_strays_of(edit tx, returned)
  returned
}

data PieceOfBooking is Row { booking_id: Int, piece: Piece }

fn rows_of(booking: Booking, found: [Piece]) -> List<PieceOfBooking> {
  found.map(piece => PieceOfBooking { booking_id: booking.id.value, piece })
}
