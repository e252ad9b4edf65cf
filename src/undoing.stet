// The steps by which a correction takes back what the sheets gave before, whether for a counted
// piece or an item.
import sql { Row }
import server/db { Tx }
import ./access { Shortages }
import ./obstacles { Fault }
import ./pieces { Piece }
import ./refunds
import ./settling { Case, Event, State }
import ./shortages
import ./surpluses

// A shortage that isn't voided.
pub data StoredShortage is Row {
  id: Int,
  booking_id: Int,
  piece: Piece,
  state: State,
  surplus_id: Int?,
  found_in: Int?,  // that surplus's booking
  is_confirmed: Bool,
}

// A lender's own surplus needs no transfer, so any other that recovered a piece was confirmed.
pub fn stored_shortages(rows: sql.Writable<Shortages, sql.Everyone>) -> sql.Rows<StoredShortage> {
  """
    select short.id, short.booking_id, short.model_id, short.serial, short.state, short.surplus_id,
      away.id as found_in,
      short.state = 'recovered' and away.lender_id is distinct from home.lender_id as is_confirmed
    from {rows} short
    join {access.all_bookings()} home on home.id = short.booking_id
    left join {access.all_surpluses()} extra on extra.id = short.surplus_id
    left join {access.all_bookings()} away on away.id = extra.booking_id
    where short.state <> 'voided'
    """
}

// A shortage that's to be voided, or left missing. Either way it lets go of its surplus.
pub data UndoneShortage { id: Int, state: State, was_charged: Bool }

pub fn StoredShortage.undone_by(self, event: Event) -> UndoneShortage {
  state = Case {
    piece: @piece,
    state: @state,
    is_waiting: false,  // It only matters to a charge.
    is_confirmed: @is_confirmed,
  }.after(event) catch refusal {
    fail Fault { piece: @piece, refusal: shortages.refused(refusal) }
  }

  UndoneShortage { id: @id, state, was_charged: @state is :offered | :paid }
}

pub fn undo_shortages(edit tx: Tx, undone: [UndoneShortage], correction_id: Int) {
  for state, alike in undone.group_by(short => short.state) {
    tx.execute("""
      update {access.all_shortages()}
      set state = {state}, surplus_id = null, correction_id = {correction_id}
      where id = any({alike.map(short => short.id)})
      """)
  }

  charged = undone.filter(short => short.was_charged)
  refunds.call_off_charges(edit tx, charged.map(short => short.id))
}

pub fn set_surplus_status(
  edit tx: Tx,
  surplus_ids: [Int],
  status: surpluses.Status,
  correction_id: Int,
) {
  if surplus_ids.is_empty() { return }
  tx.execute("""
    update {access.all_surpluses()} set state = {status}, correction_id = {correction_id}
    where id = any({surplus_ids})
    """)
}
