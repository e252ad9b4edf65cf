// After a correction, gives a booking as many shortages and surpluses of a counted piece as its
// sheets now do.
import sql { Row }
import server/db { Tx }
import server/row
import ./access
import ./bookings { Booking }
import ./pieces { Piece, PieceOfBooking }
import ./refunds
import ./settling { State }
import ./surpluses
import ./undoing { StoredShortage }

// The orders in which they're voided. Those of confirmed transfers come after all of these. Among
// equals, the dearest that's paid for goes first, and then the newest.
const shortage_order: List<State> = [:missing, :offered, :paid, :found, :recovered]
const surplus_order: List<surpluses.Status> = [:released, :unclaimed, :owed, :delivered]

data Totals is Row { sent: Int, back: Int, late: Int }

pub fn recount(edit tx: Tx, booking: Booking, piece: Piece, correction_id: Int) {
  totals = row.required(tx.one<Totals>("""
    select coalesce(sum(count) filter (where sheet = 'handover'), 0)::int8 as sent,
      coalesce(sum(count) filter (where sheet = 'return'), 0)::int8 as back,
      coalesce(sum(count) filter (where sheet = 'late_return'), 0)::int8 as late
    from {access.lines_of(booking.id)} line where model_id = {piece.model_id}
    """))

  one = PieceOfBooking { booking_id: booking.id.value, piece }
  recount_shortages(edit tx, one, max(totals.sent - totals.back, 0), correction_id)
  recount_surpluses(edit tx, one, max(totals.back - totals.sent, 0) + totals.late, correction_id)
}

fn recount_shortages(edit tx: Tx, one: PieceOfBooking, wanted: Int, correction_id: Int) {
  rows = access.all_shortages()
    .where("booking_id = {one.booking_id} and model_id = {one.piece.model_id}")
  stored = tx.all<StoredShortage>("""
    select * from {undoing.stored_shortages(rows)} short
    order by is_confirmed, array_position({shortage_order}::text[], state),
      (select paid.cents from {refunds.agreed_prices()} paid where paid.shortage_id = short.id) desc,
      id desc
    """)

  if stored.size <= wanted {
    _ = tx.insert_all(access.all_shortages(), List.filled(wanted - stored.size, one))
    return
  }

  voided = stored[..stored.size - wanted]
  undoing.undo_shortages(edit tx, voided.map(short => short.undone_by(:void)), correction_id)
  undoing.set_surplus_status(
    edit tx,
    voided.filter_map(short => short.surplus_id),
    :unclaimed,
    correction_id,
  )
}

// Late returns let a booking have any number of these, so they aren't loaded.
fn recount_surpluses(edit tx: Tx, one: PieceOfBooking, wanted: Int, correction_id: Int) {
  own = access.all_surpluses()
    .where("booking_id = {one.booking_id} and model_id = {one.piece.model_id}")
  count = row.required(tx.one<Int>("select count(*) from {own} where state <> 'voided'"))
  if count <= wanted {
    _ = tx.insert_all(access.all_surpluses(), List.filled(wanted - count, one))
    return
  }

  canceled = access.all_shortages().where("surplus_id in (select extra.id from {own} extra)")
  tx.execute("""
    update {access.all_surpluses()} set state = 'voided', correction_id = {correction_id}
    where id in (
      select extra.id from {own} extra where extra.state <> 'voided'
      order by
        extra.id in (select short.surplus_id from {undoing.stored_shortages(canceled)} short where short.is_confirmed),
        array_position({surplus_order}::text[], extra.state),
        extra.id desc
      limit {count - wanted})
    """)

  bereft = access.all_shortages()
    .where("surplus_id in (select extra.id from {own} extra where extra.state = 'voided')")
  unpaired =
    tx.all<StoredShortage>("select * from {undoing.stored_shortages(bereft)} short order by id")
  undoing.undo_shortages(edit tx, unpaired.map(short => short.undone_by(:unpair)), correction_id)
}
