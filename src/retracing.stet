// After a correction, makes the stored shortages and surpluses of its items what src/tracing.stet
// says that they should be.
import sql { Row }
import server/db { Tx }
import ./access { Shortages }
import ./bookings { Booking }
import ./obstacles
import ./pieces { Piece, PieceOfBooking }
import ./sheets { Kind }
import ./surpluses
import ./tracing { Entry, History, Outcome, TracedSurplus }
import ./undoing { StoredShortage, UndoneShortage }
import ./untangling { Pair, ShortageToPair }

// A surplus that isn't voided.
data StoredSurplus is Row {
  id: Int,
  booking_id: Int,
  piece: Piece,
  state: surpluses.Status,
  cancels: Int?,
}

fn StoredSurplus.traced(self) -> TracedSurplus {
  TracedSurplus { booking_id: @booking_id, status: @state, cancels: @cancels }
}

// What's stored about one item.
data Trace {
  shortages: List<StoredShortage> = [],
  surpluses: List<StoredSurplus> = [],
  entries: List<Entry> = [],
}

// A surplus that the sheets give, and that has no row yet.
data NewSurplus { item: Piece, traced: TracedSurplus }

// A surplus's row, and what the sheets say that it should be.
data MendedSurplus { id: Int, item: Piece, traced: TracedSurplus }

// What has to change for some items.
data Mends {
  undone_shortages: List<UndoneShortage> = [],
  new_shortages: List<PieceOfBooking> = [],
  new_surpluses: List<NewSurplus> = [],
  mended_surpluses: List<MendedSurplus> = [],
  voided_surplus_ids: List<Int> = [],
}

// An item's sightings on other bookings may count again, or no longer, so this goes over them all.
pub fn retrace(edit tx: Tx, booking: Booking, sheet: Kind, items: [Piece], correction_id: Int) {
  var mends = Mends {}
  for item, trace in traces_of(edit tx, items) {
    history = trace.history()
    outcome = history.outcome()
    obstacles.check_history(item, booking.id.value, sheet, history, outcome)
    mends.add(item, trace, outcome)
  }

  undoing.undo_shortages(edit tx, mends.undone_shortages, correction_id)
  _ = tx.insert_all(access.all_shortages(), mends.new_shortages)
  added = add_surpluses(edit tx, mends.new_surpluses)
  save_surpluses(edit tx, mends.mended_surpluses + added, correction_id)
  undoing.set_surplus_status(edit tx, mends.voided_surplus_ids, :voided, correction_id)
}

fn Mends.add(edit self, item: Piece, trace: Trace, outcome: Outcome) {
  // A surplus that the sheets still give just as it is stays untouched, and so does its pair.
  var unstored = copy outcome.surpluses, stale = List<StoredSurplus>()
  for surplus in trace.surpluses {
    if unstored.find(surplus.traced()) is some(at) {
      _ = unstored.remove(at)
    } else {
      stale.push(surplus)
    }
  }

  for short in trace.shortages {
    if not outcome.short.has(short.booking_id) {
      @undone_shortages.push(short.undone_by(:void))
    } else if stale.any(surplus => short.surplus_id == surplus.id) {
      @undone_shortages.push(short.undone_by(:unpair))
    }
  }

  for booking_id in outcome.short {
    if trace.shortages.any(short => short.booking_id == booking_id) { continue }
    @new_shortages.push(PieceOfBooking { booking_id, piece: item })
  }

  for traced in unstored {
    same =
      stale.find_where(each => each.booking_id == traced.booking_id and each.state != :released)
    if same is some(at) {
      @mended_surpluses.push(MendedSurplus { id: stale.remove(at).id, item, traced })
    } else {
      @new_surpluses.push(NewSurplus { item, traced })
    }
  }

  @voided_surplus_ids.extend(stale.map(surplus => surplus.id))
}

// Gives each a row, whose status and pair are still to be saved.
fn add_surpluses(edit tx: Tx, new: [NewSurplus]) -> List<MendedSurplus> {
  if new.is_empty() { return [] }
  booking_ids = new.map(each => each.traced.booking_id)
  (model_ids, serials) = pieces.columns(new.map(each => each.item))
  returned = tx.execute_all<Int>("""
    insert into {access.all_surpluses()} (booking_id, model_id, serial)
    select booking_id, model_id, serial
    from unnest({booking_ids}::int8[], {model_ids}::int8[], {serials}::text[])
      with ordinality as added (booking_id, model_id, serial, place)
    order by place returning id
    """)

  // The ids are given out in the order of `new`, but may be returned in any.
  ids = returned.sorted()
  List.filled_by(new.size, at => MendedSurplus {
    id: ids[at],
    item: new[at].item,
    traced: new[at].traced,
  })
}

// Call this once the items' shortages are as the sheets give them.
fn save_surpluses(edit tx: Tx, mended: [MendedSurplus], correction_id: Int) {
  if mended.is_empty() { return }
  rows = shortages_of(mended.map(each => each.item))
  standing = Map.of(
    tx.all<ShortageToPair>("select * from {rows} where state <> 'voided'"),
    short => ((short.booking_id, short.piece), short),
  )

  for status, alike in mended.group_by(each => each.traced.status) {
    undoing.set_surplus_status(edit tx, alike.map(each => each.id), status, correction_id)
  }

  pairs = mended.filter_map(each => Pair {
    short: standing[(try each.traced.cancels, each.item)],
    surplus_id: each.id,
    piece: each.item,
    is_own: each.traced.status == :delivered,
  })

  untangling.save_pairs(edit tx, pairs)
}

fn shortages_of(items: [Piece]) -> sql.Writable<Shortages, sql.Everyone> {
  access.all_shortages().where("{pieces.is_one_of(items)}")
}

data EntryOf is Row { item: Piece, entry: Entry }

// The map is in the order of `items`.
fn traces_of(edit tx: Tx, items: [Piece]) -> Map<Piece, Trace> {
  var traces = Map.of(items, item => (item, Trace {}))
  for short in tx.all<StoredShortage>(
    "select * from {undoing.stored_shortages(shortages_of(items))} short order by id"
  ) {
    traces[short.piece].shortages.push(short)
  }

  extras = access.all_surpluses().where("state <> 'voided' and {pieces.is_one_of(items)}")
  for surplus in tx.all<StoredSurplus>("""
    select extra.id, extra.booking_id, extra.model_id, extra.serial, extra.state,
      short.booking_id as cancels
    from {extras} extra
    left join {access.all_shortages()} short on short.surplus_id = extra.id
    order by extra.id
    """) {
    traces[surplus.piece].surpluses.push(surplus)
  }

  lines = access.all_lines().where("{pieces.is_one_of(items)}")
  for line in tx.all<EntryOf>("""
    select line.model_id, line.serial, line.sheet, line.recorded_at, line.booking_id,
      rental.lender_id, rental.began_at, rental.returned_at
    from {lines} line
    join {bookings.rentals(access.all_bookings())} rental on rental.id = line.booking_id
    order by line.turn, line.recorded_at, line.id
    """) {
    traces[line.item].entries.push(line.entry)
  }

  traces
}

fn Trace.history(self) -> History {
  var confirmed = Map<Int, Int>(), came_home = Map<Int, Int>()
  for short in @shortages {
    found_in = short.found_in else continue
    if short.is_confirmed {
      confirmed[short.booking_id] = found_in
    } else if short.state == :recovered {
      came_home[short.booking_id] = found_in
    }
  }

  released =
    @surpluses.filter(surplus => surplus.state == :released).map(surplus => surplus.booking_id)
  History { entries: @entries, confirmed, came_home, released: Set.of(released) }
}
