// After a correction, brings a piece's shortages and surpluses into line with the corrected sheets.
// Each public function fails with a `settling.Refusal` if that would undo a confirmed transfer.
import sql { Row }
import server/db { Tx }
import server/row
import ./access { Shortages }
import ./bookings { Booking }
import ./pieces { Piece }
import ./settling { Case, Event, Refusal, State }
import ./sheets { Kind }
import ./shortages { Shortage }
import ./surpluses
import ./tracing { Entry, History, Stray }
import ./untangling { PieceOfBooking }

// A shortage that isn't voided.
data Listed is Row {
  id: Int,
  booking_id: Int,
  piece: Piece,
  state: State,
  surplus_id: Int?,
  found_in: Int?,  // that surplus's booking
  is_confirmed: Bool,
}

// A lender's own surplus needs no transfer, so any other that recovered a piece was confirmed.
fn listed(rows: sql.Writable<Shortages, sql.Everyone>) -> sql.Rows<Listed> {
  """
    select short.id, short.booking_id, short.model_id, short.serial, short.state, short.surplus_id,
      away.id as found_in,
      short.state = 'recovered' and away.lender_id is distinct from home.lender_id as is_confirmed
    from {rows} short
    join {access.all_bookings()} home on home.id = short.booking_id
    left join {access.all_surpluses()} extra on extra.id = short.surplus_id
    left join {access.all_bookings()} away on away.id = extra.booking_id
    where short.state <> 'voided'
    """
}

// Voids a shortage, or leaves it missing. Either way it lets go of its surplus, if it has one.
fn undo(edit tx: Tx, short: Listed, event: Event, correction_id: Int) {
  state = Case {
    piece: short.piece,
    state: short.state,
    is_waiting: false,  // It only matters to a charge.
    is_confirmed: short.is_confirmed,
  }.after(event)

  tx.execute("""
    update {access.all_shortages()}
    set state = {state}, surplus_id = null, correction_id = {correction_id}
    where id = {short.id}
    """)

  if short.state is :offered | :paid { untangling.call_off_charges(edit tx, [short.id]) }
}

fn set_status(edit tx: Tx, surplus_id: Int, status: surpluses.Status, correction_id: Int) {
  tx.execute("""
    update {access.all_surpluses()} set state = {status}, correction_id = {correction_id}
    where id = {surplus_id}
    """)
}

// ## Counted pieces

data Totals is Row { sent: Int, back: Int, late: Int }

// Call this for a booking that's back, and then pair its shoot's strays.
pub fn recount(edit tx: Tx, booking: Booking, piece: Piece, correction_id: Int) {
  totals = row.required(tx.one<Totals>("""
    select coalesce(sum(count) filter (where sheet = 'handover'), 0)::int8 as sent,
      coalesce(sum(count) filter (where sheet = 'return'), 0)::int8 as back,
      coalesce(sum(count) filter (where sheet = 'late_return'), 0)::int8 as late
    from {access.lines_of(booking.id)} line where model_id = {piece.model_id}
    """))

  one = PieceOfBooking { booking_id: booking.id.value, piece }
  recount_shortages(edit tx, one, max(totals.sent - totals.back, 0), correction_id)
  recount_surpluses(edit tx, one, max(totals.back - totals.sent, 0) + totals.late, correction_id)
}

const voiding_order: List<State> = [:missing, :offered, :paid, :found, :recovered]

fn recount_shortages(edit tx: Tx, one: PieceOfBooking, wanted: Int, correction_id: Int) {
  rows = access.all_shortages()
    .where("booking_id = {one.booking_id} and model_id = {one.piece.model_id}")
  stored = tx.all<Listed>("""
    select * from {listed(rows)} short
    order by is_confirmed, array_position({voiding_order}::text[], state),
      (select paid.cents from {access.all_charges()} paid
        where paid.shortage_id = short.id and paid.status = 'agreed') desc,
      id desc
    """)

  if stored.size <= wanted {
    _ = tx.insert_all(access.all_shortages(), List.filled(wanted - stored.size, one))
    return
  }

  for short in stored[..stored.size - wanted] {
    undo(edit tx, short, :void, correction_id)
    if short.surplus_id is some(freed) { set_status(edit tx, freed, :unclaimed, correction_id) }
  }
}

// Late returns let a booking have any number of these, so they aren't loaded.
fn recount_surpluses(edit tx: Tx, one: PieceOfBooking, wanted: Int, correction_id: Int) {
  own = access.all_surpluses()
    .where("booking_id = {one.booking_id} and model_id = {one.piece.model_id}")
  count = row.required(tx.one<Int>("select count(*) from {own} where state <> 'voided'"))
  if count <= wanted {
    _ = tx.insert_all(access.all_surpluses(), List.filled(wanted - count, one))
    return
  }

  canceled = access.all_shortages().where("surplus_id in (select extra.id from {own} extra)")
  tx.execute("""
    update {access.all_surpluses()} set state = 'voided', correction_id = {correction_id}
    where id in (
      select extra.id from {own} extra where extra.state <> 'voided'
      order by
        extra.id in (select short.surplus_id from {listed(canceled)} short where short.is_confirmed),
        array_position(array['released', 'unclaimed', 'owed', 'delivered'], extra.state),
        extra.id desc
      limit {count - wanted})
    """)

  bereft = access.all_shortages()
    .where("surplus_id in (select extra.id from {own} extra where extra.state = 'voided')")
  for short in tx.all<Listed>("select * from {listed(bereft)} short order by id") {
    undo(edit tx, short, :unpair, correction_id)
  }
}

// ## Items

// The corrected sheets would have the item out or missing on two bookings at once.
pub data OwedTwice {}

// A surplus that isn't voided.
data Held is Row { id: Int, booking_id: Int, state: surpluses.Status, cancels: Int? }

fn Held.stray(self) -> Stray {
  Stray { booking_id: @booking_id, status: @state, cancels: @cancels }
}

// An item's sightings on other bookings may count again, or no longer, so this goes over them all.
pub fn retrace(edit tx: Tx, booking: Booking, sheet: Kind, item: Piece, correction_id: Int) {
  stored = tx.all<Listed>("select * from {listed(shortages_of(item))} short order by id")
  held = surpluses_of(edit tx, item)
  history = history_of(edit tx, item, stored, held)
  outcome = history.outcome()
  if outcome.owing > 1 { fail OwedTwice {} }
  if sheet == :handover and history.lent_what_it_gave(booking.id.value) {
    fail Refusal.already_delivered
  }

  // A surplus that the sheets still give just as it is stays untouched, and so does its pair.
  var wanted = copy outcome.strays, stale = List<Held>()
  for surplus in held {
    if wanted.find(surplus.stray()) is some(at) {
      _ = wanted.remove(at)
    } else {
      stale.push(surplus)
    }
  }

  for short in stored {
    if not outcome.short.has(short.booking_id) {
      undo(edit tx, short, :void, correction_id)
    } else if stale.any(surplus => short.surplus_id == surplus.id) {
      undo(edit tx, short, :unpair, correction_id)
    }
  }

  for booking_id in outcome.short {
    if stored.any(short => short.booking_id == booking_id) { continue }
    tx.insert(access.all_shortages(), PieceOfBooking { booking_id, piece: item })
  }

  for stray in wanted {
    same = stale.find_where(each => each.booking_id == stray.booking_id and each.state != :released)
    surplus_id = if same is some(at) {
      stale.remove(at).id
    } else {
      add_surplus(edit tx, stray, item)
    }

    set_status(edit tx, surplus_id, stray.status, correction_id)
    if stray.cancels is some(booking_id) {
      open = shortages_of(item).where("booking_id = {booking_id} and state <> 'voided'").read_only()
      short = row.required(tx.one<Shortage>("select * from {shortages.with_waits(open)} short"))
      is_own = stray.status == :delivered
      untangling.save_pairs(edit tx, [untangling.Pair { short, surplus_id, piece: item, is_own }])
    }
  }

  for surplus in stale { set_status(edit tx, surplus.id, :voided, correction_id) }
}

fn shortages_of(item: Piece) -> sql.Writable<Shortages, sql.Everyone> {
  access.all_shortages().where("serial = {item.serial} and model_id = {item.model_id}")
}

fn surpluses_of(edit tx: Tx, item: Piece) -> List<Held> {
  tx.all<Held>("""
    select extra.id, extra.booking_id, extra.state, short.booking_id as cancels
    from {access.all_surpluses()} extra
    left join {access.all_shortages()} short on short.surplus_id = extra.id
    where extra.serial = {item.serial} and extra.model_id = {item.model_id}
      and extra.state <> 'voided'
    order by extra.id
    """)
}

fn history_of(edit tx: Tx, item: Piece, stored: [Listed], held: [Held]) -> History {
  entries = tx.all<Entry>("""
    select line.sheet, line.recorded_at, line.booking_id, booking.lender_id, booking.returned_at,
      least(booking.starts_at, booking.handed_over_at) as began_at
    from {access.all_lines()} line join {access.all_bookings()} on booking.id = line.booking_id
    where line.model_id = {item.model_id} and line.serial = {item.serial}
    order by line.turn, line.recorded_at, line.id
    """)

  var confirmed = Map<Int, Int>()
  for short in stored {
    if short.is_confirmed and short.found_in is some(giver) { confirmed[short.booking_id] = giver }
  }

  released = held.filter(surplus => surplus.state == :released).map(surplus => surplus.booking_id)
  History { entries, confirmed, released: Set.of(released) }
}

fn add_surplus(edit tx: Tx, stray: Stray, item: Piece) -> Int {
  row.required(tx.execute_one<Int>("""
    insert into {access.all_surpluses()} (booking_id, model_id, serial)
    values ({stray.booking_id}, {item.model_id}, {item.serial}) returning id
    """))
}
