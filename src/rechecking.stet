// After a correction, brings its pieces' shortages and surpluses into line with the corrected
// sheets.
import sql { Row }
import server/db { Tx }
import server/row
import ./access { Shortages }
import ./bookings { Booking }
import ./database
import ./pieces { Piece, PieceOfBooking }
import ./refunds
import ./settling { Case, Event, Refusal, State }
import ./sheets { Kind }
import ./shortages { Shortage }
import ./surpluses
import ./tracing { Entry, History, Outcome, Stray }
import ./untangling { Pair }

// Why a piece can't be corrected. It has `moved_on` if another booking's handover stands in the
// way, and is `refused` if the correction would undo a confirmed transfer.
pub type Fault = moved_on(Piece) | refused(Piece, Refusal)

// Give each piece once, and afterward pair the shoot's strays if the booking is back. Fails with
// the `Fault` of the first piece that has one.
pub fn recheck(edit tx: Tx, booking: Booking, sheet: Kind, changed: [Piece], correction_id: Int) {
  for run in changed.chunks_by(piece => piece.serial is none) {
    if run[0].serial is not none {
      for items in run.chunks(database.batch_size) {
        retrace(edit tx, booking, sheet, items, correction_id)
      }
    } else if booking.status == :returned {
      for piece in run { recount(edit tx, booking, piece, correction_id) }
    }
  }
}

// A shortage that isn't voided.
data Listed is Row {
  id: Int,
  booking_id: Int,
  piece: Piece,
  state: State,
  surplus_id: Int?,
  found_in: Int?,  // that surplus's booking
  is_confirmed: Bool,
}

// A lender's own surplus needs no transfer, so any other that recovered a piece was confirmed.
fn listed(rows: sql.Writable<Shortages, sql.Everyone>) -> sql.Rows<Listed> {
  """
    select short.id, short.booking_id, short.model_id, short.serial, short.state, short.surplus_id,
      away.id as found_in,
      short.state = 'recovered' and away.lender_id is distinct from home.lender_id as is_confirmed
    from {rows} short
    join {access.all_bookings()} home on home.id = short.booking_id
    left join {access.all_surpluses()} extra on extra.id = short.surplus_id
    left join {access.all_bookings()} away on away.id = extra.booking_id
    where short.state <> 'voided'
    """
}

// A shortage that's to be voided, or left missing. Either way it lets go of its surplus.
data Undone { id: Int, state: State, was_charged: Bool }

fn Listed.undone_by(self, event: Event) -> Undone {
  state = Case {
    piece: @piece,
    state: @state,
    is_waiting: false,  // It only matters to a charge.
    is_confirmed: @is_confirmed,
  }.after(event) catch refusal {
    fail Fault.refused(@piece, refusal)
  }

  Undone { id: @id, state, was_charged: @state is :offered | :paid }
}

fn undo(edit tx: Tx, undone: [Undone], correction_id: Int) {
  for state, alike in undone.group_by(short => short.state) {
    tx.execute("""
      update {access.all_shortages()}
      set state = {state}, surplus_id = null, correction_id = {correction_id}
      where id = any({alike.map(short => short.id)})
      """)
  }

  charged = undone.filter(short => short.was_charged)
  refunds.call_off_charges(edit tx, charged.map(short => short.id))
}

fn set_status(edit tx: Tx, surplus_ids: [Int], status: surpluses.Status, correction_id: Int) {
  if surplus_ids.is_empty() { return }
  tx.execute("""
    update {access.all_surpluses()} set state = {status}, correction_id = {correction_id}
    where id = any({surplus_ids})
    """)
}

// ## Counted pieces

data Totals is Row { sent: Int, back: Int, late: Int }

fn recount(edit tx: Tx, booking: Booking, piece: Piece, correction_id: Int) {
  totals = row.required(tx.one<Totals>("""
    select coalesce(sum(count) filter (where sheet = 'handover'), 0)::int8 as sent,
      coalesce(sum(count) filter (where sheet = 'return'), 0)::int8 as back,
      coalesce(sum(count) filter (where sheet = 'late_return'), 0)::int8 as late
    from {access.lines_of(booking.id)} line where model_id = {piece.model_id}
    """))

  one = PieceOfBooking { booking_id: booking.id.value, piece }
  recount_shortages(edit tx, one, max(totals.sent - totals.back, 0), correction_id)
  recount_surpluses(edit tx, one, max(totals.back - totals.sent, 0) + totals.late, correction_id)
}

const voiding_order: List<State> = [:missing, :offered, :paid, :found, :recovered]

fn recount_shortages(edit tx: Tx, one: PieceOfBooking, wanted: Int, correction_id: Int) {
  rows = access.all_shortages()
    .where("booking_id = {one.booking_id} and model_id = {one.piece.model_id}")
  stored = tx.all<Listed>("""
    select * from {listed(rows)} short
    order by is_confirmed, array_position({voiding_order}::text[], state),
      (select paid.cents from {access.all_charges()} paid
        where paid.shortage_id = short.id and paid.status = 'agreed') desc,
      id desc
    """)

  if stored.size <= wanted {
    _ = tx.insert_all(access.all_shortages(), List.filled(wanted - stored.size, one))
    return
  }

  voided = stored[..stored.size - wanted]
  undo(edit tx, voided.map(short => short.undone_by(:void)), correction_id)
  set_status(edit tx, voided.filter_map(short => short.surplus_id), :unclaimed, correction_id)
}

// Late returns let a booking have any number of these, so they aren't loaded.
fn recount_surpluses(edit tx: Tx, one: PieceOfBooking, wanted: Int, correction_id: Int) {
  own = access.all_surpluses()
    .where("booking_id = {one.booking_id} and model_id = {one.piece.model_id}")
  count = row.required(tx.one<Int>("select count(*) from {own} where state <> 'voided'"))
  if count <= wanted {
    _ = tx.insert_all(access.all_surpluses(), List.filled(wanted - count, one))
    return
  }

  canceled = access.all_shortages().where("surplus_id in (select extra.id from {own} extra)")
  tx.execute("""
    update {access.all_surpluses()} set state = 'voided', correction_id = {correction_id}
    where id in (
      select extra.id from {own} extra where extra.state <> 'voided'
      order by
        extra.id in (select short.surplus_id from {listed(canceled)} short where short.is_confirmed),
        array_position(array['released', 'unclaimed', 'owed', 'delivered'], extra.state),
        extra.id desc
      limit {count - wanted})
    """)

  bereft = access.all_shortages()
    .where("surplus_id in (select extra.id from {own} extra where extra.state = 'voided')")
  unpaired = tx.all<Listed>("select * from {listed(bereft)} short order by id")
  undo(edit tx, unpaired.map(short => short.undone_by(:unpair)), correction_id)
}

// ## Items

// A surplus that isn't voided.
data Held is Row { id: Int, booking_id: Int, piece: Piece, state: surpluses.Status, cancels: Int? }

fn Held.stray(self) -> Stray {
  Stray { booking_id: @booking_id, status: @state, cancels: @cancels }
}

// What's stored about one item.
data Trace { stored: List<Listed> = [], held: List<Held> = [], entries: List<Entry> = [] }

// A surplus that the sheets give, and that isn't stored just so. It has no id if it's a new one.
data Wanted { item: Piece, stray: Stray, surplus_id: Int? }

// What has to change for some items.
data Mends {
  undone: List<Undone> = [],
  new_shortages: List<PieceOfBooking> = [],
  wanted: List<Wanted> = [],
  voided_surplus_ids: List<Int> = [],
}

// An item's sightings on other bookings may count again, or no longer, so this goes over them all.
fn retrace(edit tx: Tx, booking: Booking, sheet: Kind, items: [Piece], correction_id: Int) {
  var mends = Mends {}
  for item, trace in traces_of(edit tx, items) {
    history = trace.history()
    outcome = history.outcome()

    // An item is out or missing on one booking at a time.
    if outcome.owing > 1 { fail Fault.moved_on(item) }

    // If it came home in another kit and was lent again, this return would pass for a sighting
    // during that next rental.
    if sheet == :return_
        and trace.came_home_in(booking) is some(other_kit)
        and history.was_lent_after(other_kit) {
      fail Fault.moved_on(item)
    }

    if sheet == :handover and history.lent_what_it_gave(booking.id.value) {
      fail Fault.refused(item, :already_delivered)
    }

    mends.add(item, trace, outcome)
  }

  undo(edit tx, mends.undone, correction_id)
  _ = tx.insert_all(access.all_shortages(), mends.new_shortages)
  save_wanted(edit tx, mends.wanted, correction_id)
  set_status(edit tx, mends.voided_surplus_ids, :voided, correction_id)
}

fn Mends.add(edit self, item: Piece, trace: Trace, outcome: Outcome) {
  // A surplus that the sheets still give just as it is stays untouched, and so does its pair.
  var strays = copy outcome.strays, stale = List<Held>()
  for surplus in trace.held {
    if strays.find(surplus.stray()) is some(at) {
      _ = strays.remove(at)
    } else {
      stale.push(surplus)
    }
  }

  for short in trace.stored {
    if not outcome.short.has(short.booking_id) {
      @undone.push(short.undone_by(:void))
    } else if stale.any(surplus => short.surplus_id == surplus.id) {
      @undone.push(short.undone_by(:unpair))
    }
  }

  for booking_id in outcome.short {
    if trace.stored.any(short => short.booking_id == booking_id) { continue }
    @new_shortages.push(PieceOfBooking { booking_id, piece: item })
  }

  for stray in strays {
    same = stale.find_where(each => each.booking_id == stray.booking_id and each.state != :released)
    surplus_id = if same is some(at) { some(stale.remove(at).id) } else { none }
    @wanted.push(Wanted { item, stray, surplus_id })
  }

  @voided_surplus_ids.extend(stale.map(surplus => surplus.id))
}

// Call this once the items' shortages are as the sheets give them.
fn save_wanted(edit tx: Tx, wanted: [Wanted], correction_id: Int) {
  if wanted.is_empty() { return }
  var new_ids = add_surpluses(edit tx, wanted.filter(each => each.surplus_id is none)).reversed()
  rows = shortages_of(wanted.map(each => each.item)).where("state <> 'voided'").read_only()
  open = Map.of(
    tx.all<Shortage>("select * from {shortages.with_waits(rows)} short"),
    short => ((short.booking_id, short.piece), short),
  )

  var ids_by_status = Map<surpluses.Status, List<Int>>(), pairs = List<Pair>()
  for each in wanted {
    (item, stray) = (each.item, each.stray)
    surplus_id = each.surplus_id else new_ids.pop() else panic("each new surplus has an id")
    ids_by_status.get_or_insert(stray.status, []).push(surplus_id)
    if stray.cancels is some(booking_id) {
      short = open[(booking_id, item)]
      pairs.push(Pair { short, surplus_id, piece: item, is_own: stray.status == :delivered })
    }
  }

  for status, ids in ids_by_status { set_status(edit tx, ids, status, correction_id) }

  untangling.save_pairs(edit tx, pairs)
}

// Returns their ids, in the same order.
fn add_surpluses(edit tx: Tx, new: [Wanted]) -> List<Int> {
  if new.is_empty() { return [] }
  (model_ids, serials) = pieces.columns(new.map(each => each.item))
  tx.execute_all<Int>("""
    insert into {access.all_surpluses()} (booking_id, model_id, serial)
    select booking_id, model_id, serial
    from unnest({new.map(each => each.stray.booking_id)}::int8[], {model_ids}::int8[], {serials}::text[])
      with ordinality as added (booking_id, model_id, serial, place)
    order by place returning id
    """)
    .sorted()
}

fn shortages_of(items: [Piece]) -> sql.Writable<Shortages, sql.Everyone> {
  (model_ids, serials) = pieces.columns(items)
  access.all_shortages().where("""
    serial is not null
      and (model_id, serial) in (select * from unnest({model_ids}::int8[], {serials}::text[]))
    """)
}

data EntryOf is Row { item: Piece, entry: Entry }

// The map is in the order of `items`.
fn traces_of(edit tx: Tx, items: [Piece]) -> Map<Piece, Trace> {
  var traces = Map.of(items, item => (item, Trace {}))
  for short in tx.all<Listed>("select * from {listed(shortages_of(items))} short order by id") {
    traces[short.piece].stored.push(short)
  }

  (model_ids, serials) = pieces.columns(items)
  for surplus in tx.all<Held>("""
    select extra.id, extra.booking_id, extra.model_id, extra.serial, extra.state,
      short.booking_id as cancels
    from {access.all_surpluses()} extra
    left join {access.all_shortages()} short on short.surplus_id = extra.id
    where extra.state <> 'voided' and extra.serial is not null and (extra.model_id, extra.serial) in (
      select * from unnest({model_ids}::int8[], {serials}::text[]))
    order by extra.id
    """) {
    traces[surplus.piece].held.push(surplus)
  }

  for line in tx.all<EntryOf>("""
    select line.model_id, line.serial, line.sheet, line.recorded_at, line.booking_id,
      booking.lender_id, booking.returned_at,
      least(booking.starts_at, booking.handed_over_at) as began_at
    from {access.all_lines()} line join {access.all_bookings()} on booking.id = line.booking_id
    where line.serial is not null and (line.model_id, line.serial) in (
      select * from unnest({model_ids}::int8[], {serials}::text[]))
    order by line.turn, line.recorded_at, line.id
    """) {
    traces[line.item].entries.push(line.entry)
  }

  traces
}

// Returns the lender's own booking whose surplus recovered this one's shortage.
fn Trace.came_home_in(self, booking: Booking) -> Int? {
  short = try @stored.first_where(short => short.booking_id == booking.id.value)
  if short.state == :recovered and not short.is_confirmed { short.found_in } else { none }
}

fn Trace.history(self) -> History {
  var confirmed = Map<Int, Int>()
  for short in @stored {
    if short.is_confirmed and short.found_in is some(giver) { confirmed[short.booking_id] = giver }
  }

  released = @held.filter(surplus => surplus.state == :released).map(surplus => surplus.booking_id)
  History { entries: @entries, confirmed, released: Set.of(released) }
}
