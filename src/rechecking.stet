// After a correction, brings its pieces' shortages and surpluses into line with the corrected
// sheets.
import server/db { Tx }
import ./bookings { Booking }
import ./database
import ./pieces { Piece }
import ./recounting
import ./retracing
import ./sheets { Kind }

// Give each piece once, and afterward pair the shoot's strays if the booking is back. Fails with
// the `Fault` of the first piece that has one.
pub fn recheck(edit tx: Tx, booking: Booking, sheet: Kind, changed: [Piece], correction_id: Int) {
  for run in changed.chunks_by(piece => piece.serial is none) {
    if run[0].serial is not none {
      for items in run.chunks(database.batch_size) {
        retracing.retrace(edit tx, booking, sheet, items, correction_id)
      }
    } else if booking.status == :returned {
      for piece in run { recounting.recount(edit tx, booking, piece, correction_id) }
    }
  }
}
