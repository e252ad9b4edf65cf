// Works out an item's shortages and surpluses from every sheet that has its serial number. They're
// what recording those sheets one at a time would have given, if they'd been right at first.
import sql { Row }
import ./sheets { Kind }
import ./surpluses { Status }

// One line that has the item, and the rental that it's from.
pub data Entry is Row {
  sheet: Kind,
  recorded_at: Moment,
  booking_id: Int,
  lender_id: Int,
  began_at: Moment,
  returned_at: Moment?,
}

// A booking has the item on one return at most, so its id names a sighting as well as a shortage.
pub data History {
  entries: List<Entry>,      // in the order of their sheets
  confirmed: Map<Int, Int>,  // for each confirmed transfer, from the taker's booking to the giver's
  came_home: Map<Int, Int>,  // the same for each shortage that its lender's own surplus recovered
  released: Set<Int>,        // the bookings whose surplus of it support released
}

// A surplus that the sheets give. `cancels` is the booking whose shortage it cancels.
pub data TracedSurplus { booking_id: Int, status: Status, cancels: Int? = none }

// `short` has the bookings that came back without the item. `owing` counts those that it's still
// out with or missing from.
pub data Outcome { short: List<Int> = [], surpluses: List<TracedSurplus> = [], owing: Int = 0 }

pub fn History.outcome(self) -> Outcome {
  (lent, in_bag) = (@bookings_with(:handover), @bookings_with(:return_))
  var outcome = Outcome {}
  for at, sent in @entries {
    if sent.sheet != :handover or in_bag.has(sent.booking_id) { continue }
    var trail = List<TracedSurplus>()
    if sent.returned_at is some(returned_at) {
      outcome.short.push(sent.booking_id)
      trail = @trail(at, returned_at)
    }

    if trail.last()?.status != :delivered { outcome.owing += 1 }
    outcome.surpluses.append(trail)
  }

  claimed = Set.of(outcome.surpluses.map(surplus => surplus.booking_id))
  for at, seen in @entries {
    booking_id = seen.booking_id
    is_surplus = seen.sheet == :late_return or not lent.has(booking_id)
    if not is_surplus { continue }
    if @released.has(booking_id) {
      outcome.surpluses.push(TracedSurplus { booking_id, status: :released })
    } else if not claimed.has(booking_id) {
      has_moved = @entries[at + 1..].any(later => later.outdates(seen))
      outcome.surpluses.push(TracedSurplus {
        booking_id,
        status: if has_moved { :seen_elsewhere } else { :unclaimed },
      })
    }
  }

  outcome
}

// Whether the item was on this booking's handover and its return, though it went from there by a
// confirmed transfer to a booking that already had it. Then it was no surplus to give.
pub fn History.lent_what_it_gave(self, booking_id: Int) -> Bool {
  back_at = @entries.find_where(entry => entry.sheet == :return_ and entry.booking_id == booking_id)
    else return false
  sent = @entries[..back_at].filter(entry => entry.sheet == :handover)
  sent.any(entry => entry.booking_id == booking_id)
    and sent.any(entry => @confirmed.get(entry.booking_id) == booking_id)
}

// Whether the item that this booking lacked came home on one of its lender's returns, and has been
// on a handover since.
pub fn History.came_home_and_went_out(self, booking_id: Int) -> Bool {
  found_in = @came_home.get(booking_id) else return false
  back_at = @entries.find_where(entry => entry.sheet != :handover and entry.booking_id == found_in)
    else return false
  @entries[back_at..].any(entry => entry.sheet == :handover)
}

fn History.bookings_with(self, sheet: Kind) -> Set<Int> {
  Set.of(@entries.filter(entry => entry.sheet == sheet).map(entry => entry.booking_id))
}

// A handover that's recorded late doesn't outdate another lender's sighting from during its rental.
fn Entry.outdates(self, seen: Entry) -> Bool {
  @sheet != :handover or @lender_id == seen.lender_id or seen.recorded_at <= @began_at
}

// The surpluses that a shortage is paired with in turn: where the item was last seen when its kit
// came back, and then each later sighting until its lender has it.
fn History.trail(self, sent_at: Int, returned_at: Moment) -> List<TracedSurplus> {
  sent = @entries[sent_at]
  giver = @confirmed.get(sent.booking_id)
  givers = Set.of(@confirmed.values())
  var trail = List<TracedSurplus>()
  for at, seen in @entries {
    if seen.sheet == :handover { continue }
    if at < sent_at or seen.recorded_at <= returned_at {
      trail.clear()
    } else if edit trail.last() is some(previous) {
      if previous.status == :delivered { break }
      previous = TracedSurplus { booking_id: previous.booking_id, status: :seen_elsewhere }
    }

    found = TracedSurplus { booking_id: seen.booking_id, status: :owed, cancels: sent.booking_id }
    if giver == seen.booking_id {
      return trail + [TracedSurplus { ..found, status: :delivered }]
    }

    if at < sent_at and sent.outdates(seen) { continue }
    if seen.lender_id == sent.lender_id and giver is none {
      trail.push(TracedSurplus { ..found, status: :delivered })
    } else if not givers.has(seen.booking_id) {
      trail.push(found)
    }
  }

  trail
}
