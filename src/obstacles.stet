// Says when an item's other rentals stand in the way of correcting it. Only this module gives
// `moved_on`, and it does so if:
// - another booking's handover has had the item since the corrected sheet was recorded
// - the item would be out or missing on two bookings at once
// - it's added to a return after it came home in its lender's other kit, and went out again.
import error
import sql { Row }
import server/db { Tx }
import ./access
import ./bookings { Booking }
import ./handovers
import ./pieces { Piece }
import ./sheets { Kind }
import ./shortages
import ./tracing { History, Outcome }

// A correction's refusal, and the piece that it's for.
pub data Fault { piece: Piece, refusal: error.Error }

fn moved_on(item: Piece) -> Fault {
  refusal = error.conflict("That item has gone out on another booking since.", code: "moved_on")
  Fault { piece: item, refusal }
}

// ## Other bookings' handovers
// These are checked first, for all of a correction's items at once.

pub fn check_handovers(
  edit tx: Tx,
  booking: Booking,
  sheet: Kind,
  removed: [Piece],
  added: [Piece],
  correction_id: Int,
) {
  others = Map.of(elsewhere(edit tx, booking, correction_id), each => (each.item, each))
  if sheet == :handover {
    if added.first_where(piece => others.get(piece)?.is_out == true) is some(piece) {
      fail Fault { piece, refusal: handovers.item_out() }
    }

    if added.first_where(piece => others.get(piece)?.is_missing == true) is some(piece) {
      fail Fault { piece, refusal: handovers.item_missing() }
    }
  }

  for piece in removed + added {
    if others.get(piece)?.is_lent_since == true { fail moved_on(piece) }
  }
}

// What the handovers of other bookings say about an item that's being corrected.
data Elsewhere is Row { item: Piece, is_out: Bool, is_missing: Bool, is_lent_since: Bool }

// A slip is often noticed after the kit has gone out again. So for an item that's added to the
// handover of a booking which returned it, this leaves out the handovers after that return.
fn elsewhere(edit tx: Tx, booking: Booking, correction_id: Int) -> List<Elsewhere> {
  tx.all<Elsewhere>("""
    select line.model_id, line.serial,
      coalesce(bool_or(other.status = 'out'), false) as is_out,
      coalesce(bool_or(short.booking_id = other.id), false) as is_missing,
      coalesce(bool_or((sent.turn, sent.recorded_at)
        > (coalesce(line.sheet_turn, line.id), line.recorded_at)), false) as is_lent_since
    from {access.written_lines_of(booking.id)} line
    join {access.all_lines()} sent on sent.model_id = line.model_id and sent.serial = line.serial
      and sent.sheet = 'handover' and sent.booking_id <> line.booking_id
    join {access.all_bookings()} other on other.id = sent.booking_id
    left join {shortages.outstanding(access.all_shortages())} short
      on short.model_id = line.model_id and short.serial = line.serial
    where line.correction_id = {correction_id}
      and not (line.sheet = 'handover' and line.removed = 0 and exists (
        select 1 from {access.lines_of(booking.id)} back
        where back.model_id = line.model_id and back.serial = line.serial
          and back.sheet <> 'handover'
          and (back.turn, back.recorded_at) < (sent.turn, sent.recorded_at)))
    group by line.model_id, line.serial
    """)
}

// ## An item's whole history
// This is checked as each item is retraced, with the correction in it.

pub fn check_history(
  item: Piece,
  booking_id: Int,
  sheet: Kind,
  history: History,
  outcome: Outcome,
) {
  if outcome.owing > 1 { fail moved_on(item) }

  // This return would pass for a sighting during that next rental.
  if sheet == :return_ and history.came_home_and_went_out(booking_id) { fail moved_on(item) }

  if sheet == :handover and history.lent_what_it_gave(booking_id) {
    fail Fault { piece: item, refusal: shortages.refused(:already_delivered) }
  }
}
