// After a correction, brings its pieces' shortages and surpluses into line with the corrected
// sheets. src/recounting.stet does that for a counted piece, and src/retracing.stet for an item.
import server/db { Tx }
import ./bookings { Booking }
import ./database
import ./obstacles { Fault }
import ./pieces { Piece }
import ./recounting
import ./retracing
import ./sheets { Kind }
import ./transfers
import ./untangling

// A correction whose lines are saved. The lists have the piece of each line, in the request's
// order.
pub data SavedCorrection {
  id: Int,
  sheet: Kind,
  removed: List<Piece>,
  added: List<Piece>,
  besides_transfers: Bool,
}

// Fails with a `Fault` if the correction has to be refused after all.
pub fn recheck(edit tx: Tx, booking: Booking, saved: SavedCorrection) {
  obstacles.check_handovers(edit tx, booking, saved.sheet, saved.removed, saved.added, saved.id)

  // This has to look before comparing, which may end the very transfer that's open.
  awaited = if saved.sheet == :return_ and not saved.besides_transfers {
    transfers.first_awaited(edit tx, booking, saved.added)
  } else {
    none
  }

  compare_afresh(edit tx, booking, saved)
  if awaited is some(piece) { fail Fault { piece, refusal: transfers.transfer_open() } }
  if booking.status == :returned { untangling.pair_strays_of(edit tx, booking) }
}

// Takes each piece once, in the order of the lines, so that the first one at fault is named.
fn compare_afresh(edit tx: Tx, booking: Booking, saved: SavedCorrection) {
  changed = Set.of(saved.removed + saved.added).keys()
  for run in changed.chunks_by(piece => piece.serial is none) {
    if run[0].serial is not none {
      for items in run.chunks(database.batch_size) {
        retracing.retrace(edit tx, booking, saved.sheet, items, saved.id)
      }
    } else if booking.status == :returned {
      for piece in run { recounting.recount(edit tx, booking, piece, saved.id) }
    }
  }
}
