// Looks past a shortage's state before it's charged, for a piece that would explain it.
import server/db { Tx }
import server/row
import ./access
import ./shoots
import ./shortages { Shortage }
import ./sightings

// Call this once the shortage is saved as offered or paid.
pub fn refuse_if_found(edit tx: Tx, shortage: Shortage) {
  if sightings.is_with_another_lender(edit tx, shortage)
      or is_charged_despite_release(edit tx, shortage) {
    fail shortages.refused(:was_found)
  }
}

// An earlier build may have left counted shortages beside released pieces, until their shoot is
// next paired. Returns whether too few of them are still uncharged for those pieces to cancel.
fn is_charged_despite_release(edit tx: Tx, shortage: Shortage) -> Bool {
  if shortage.piece.serial is not none { return false }
  booking_ids = shoots.booking_ids(edit tx, shortage.booking_id)
  model_id = shortage.piece.model_id
  row.required(tx.one<Bool>("""
    select (
      select count(*) from {access.all_shortages()}
      where booking_id = any({booking_ids}) and model_id = {model_id} and state = 'missing'
    ) < (
      select count(*) from {access.all_surpluses()}
      where booking_id = any({booking_ids}) and model_id = {model_id} and state = 'released')
    """))
}
