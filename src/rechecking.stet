// After a correction, brings a piece's shortages and surpluses into line with the corrected sheets.
// Each public function fails with a `settling.Refusal` if that would undo a confirmed transfer.
import sql { Row }
import server/db { Tx }
import server/row
import ./access { Shortages }
import ./bookings { Booking }
import ./pieces { Piece }
import ./settling { Case, Event, State }
import ./surpluses
import ./untangling { PieceOfBooking }

// A shortage that isn't voided.
data Listed is Row {
  id: Int,
  booking_id: Int,
  piece: Piece,
  state: State,
  surplus_id: Int?,
  is_confirmed: Bool,
}

// A lender's own surplus needs no transfer, so any other that recovered a piece was confirmed.
fn listed(rows: sql.Writable<Shortages, sql.Everyone>) -> sql.Rows<Listed> {
  """
    select short.id, short.booking_id, short.model_id, short.serial, short.state, short.surplus_id,
      short.state = 'recovered' and away.lender_id is distinct from home.lender_id as is_confirmed
    from {rows} short
    join {access.all_bookings()} home on home.id = short.booking_id
    left join {access.all_surpluses()} extra on extra.id = short.surplus_id
    left join {access.all_bookings()} away on away.id = extra.booking_id
    where short.state <> 'voided'
    """
}

// Voids a shortage, or leaves it missing. Either way it lets go of its surplus, if it has one.
fn undo(edit tx: Tx, short: Listed, event: Event, correction_id: Int) {
  state = Case {
    piece: short.piece,
    state: short.state,
    is_waiting: false,  // It only matters to a charge.
    is_confirmed: short.is_confirmed,
  }.after(event)

  tx.execute("""
    update {access.all_shortages()}
    set state = {state}, surplus_id = null, correction_id = {correction_id} where id = {short.id}
    """)

  if short.state is :offered | :paid { untangling.call_off_charge(edit tx, short.id) }
}

fn set_status(edit tx: Tx, surplus_id: Int, status: surpluses.Status, correction_id: Int) {
  tx.execute("""
    update {access.all_surpluses()} set state = {status}, correction_id = {correction_id}
    where id = {surplus_id}
    """)
}

// ## Counted pieces

data Totals is Row { sent: Int, back: Int, late: Int }

// Call this for a booking that's back, and then pair its shoot's strays.
pub fn recount(edit tx: Tx, booking: Booking, piece: Piece, correction_id: Int) {
  totals = row.required(tx.one<Totals>("""
    select coalesce(sum(count) filter (where sheet = 'handover'), 0)::int8 as sent,
      coalesce(sum(count) filter (where sheet = 'return'), 0)::int8 as back,
      coalesce(sum(count) filter (where sheet = 'late_return'), 0)::int8 as late
    from {access.lines_of(booking.id)} line where model_id = {piece.model_id}
    """))

  one = PieceOfBooking { booking_id: booking.id.value, piece }
  recount_shortages(edit tx, one, max(totals.sent - totals.back, 0), correction_id)
  recount_surpluses(edit tx, one, max(totals.back - totals.sent, 0) + totals.late, correction_id)
}

const voiding_order: List<State> = [:missing, :offered, :paid, :found, :recovered]

fn recount_shortages(edit tx: Tx, one: PieceOfBooking, wanted: Int, correction_id: Int) {
  rows = access.all_shortages()
    .where("booking_id = {one.booking_id} and model_id = {one.piece.model_id}")
  shortages = tx.all<Listed>("""
    select * from {listed(rows)} short
    order by is_confirmed, array_position({voiding_order}::text[], state), id desc
    """)

  if shortages.size <= wanted {
    _ = tx.insert_all(access.all_shortages(), List.filled(wanted - shortages.size, one))
    return
  }

  for short in shortages[..shortages.size - wanted] {
    undo(edit tx, short, :void, correction_id)
    if short.surplus_id is some(freed) { set_status(edit tx, freed, :unclaimed, correction_id) }
  }
}

// Late returns let a booking have any number of these, so they aren't loaded.
fn recount_surpluses(edit tx: Tx, one: PieceOfBooking, wanted: Int, correction_id: Int) {
  own = access.all_surpluses()
    .where("booking_id = {one.booking_id} and model_id = {one.piece.model_id}")
  count = row.required(tx.one<Int>("select count(*) from {own} where state <> 'voided'"))
  if count <= wanted {
    _ = tx.insert_all(access.all_surpluses(), List.filled(wanted - count, one))
    return
  }

  canceled = access.all_shortages().where("surplus_id in (select extra.id from {own} extra)")
  tx.execute("""
    update {access.all_surpluses()} set state = 'voided', correction_id = {correction_id}
    where id in (
      select extra.id from {own} extra where extra.state <> 'voided'
      order by
        extra.id in (select short.surplus_id from {listed(canceled)} short where short.is_confirmed),
        array_position(array['released', 'unclaimed', 'owed', 'delivered'], extra.state),
        extra.id desc
      limit {count - wanted})
    """)

  bereft = access.all_shortages()
    .where("surplus_id in (select extra.id from {own} extra where extra.state = 'voided')")
  for short in tx.all<Listed>("select * from {listed(bereft)} short order by id") {
    undo(edit tx, short, :unpair, correction_id)
  }
}
