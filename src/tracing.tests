// Ann is lender 1, Bo 2 and Cy 3, and a booking's id begins with its lender's. Times are in hours,
// and a rental lasts from 0 to 5 unless a test says otherwise.
fn hour(n: Int) -> Moment { Moment.from_seconds(3600 * n) }

fn entry(sheet: Kind, booking_id: Int, at: Int, began: Int = 0, returned: Int? = 5) -> Entry {
  Entry {
    sheet,
    recorded_at: hour(at),
    booking_id,
    lender_id: booking_id / 10,
    began_at: hour(began),
    returned_at: returned.map(n => hour(n)),
  }
}

fn history(entries: [Entry], confirmed: [(Int, Int)] = [], released: [Int] = []) -> History {
  History {
    entries,
    confirmed: Map.of_pairs(confirmed),
    came_home: Map(),
    released: Set.of(released),
  }
}

fn surplus(booking_id: Int, status: Status, cancels: Int? = none) -> TracedSurplus {
  TracedSurplus { booking_id, status, cancels }
}

test "an item is short once its kit is back without it" {
  expect history([]).outcome() == Outcome {}
  expect history([entry(:handover, 10, 0), entry(:return_, 10, 5)]).outcome() == Outcome {}
  expect history([entry(:handover, 10, 0, returned: none)]).outcome() == Outcome { owing: 1 }
  expect history([entry(:handover, 10, 0)]).outcome() == Outcome { short: [10], owing: 1 }
}

test "a shortage follows its item from return to return, until its own lender has it" {
  seen = [entry(:handover, 10, 0), entry(:return_, 20, 6), entry(:return_, 30, 7)]
  expect history(seen).outcome().surpluses == [surplus(20, :seen_elsewhere), surplus(30, :owed, 10)]

  home = history(seen + [entry(:late_return, 10, 8), entry(:return_, 21, 9)]).outcome()
  expect home.surpluses[2..] == [surplus(10, :delivered, 10), surplus(21, :unclaimed)]
    and home.owing == 0
}

test "only the last sighting before a kit's return says where the item is" {
  seen = [entry(:handover, 10, 0), entry(:return_, 11, 2), entry(:return_, 20, 3)]
  expect history(seen).outcome().surpluses == [surplus(20, :owed, 10), surplus(11, :seen_elsewhere)]
}

test "a sighting before a handover counts if it's another lender's, from during the rental" {
  for (holder, began, fate) in [
    (20, 1, surplus(20, :owed, 10)),
    (20, 2, surplus(20, :seen_elsewhere)),
    (11, 1, surplus(11, :seen_elsewhere)),
  ] {
    seen = [entry(:return_, holder, 2), entry(:handover, 10, 3, began)]
    expect history(seen).outcome().surpluses == [fate]
  }
}

test "an item that was lent out and back, or released, is a new surplus if its own kit lacks it" {
  late = entry(:handover, 10, 3)
  expect history([entry(:handover, 20, 1), entry(:return_, 20, 2), late]).outcome().surpluses
    == [surplus(20, :owed, 10)]
  expect history([entry(:return_, 20, 2), late], released: [20]).outcome().surpluses
    == [surplus(20, :owed, 10), surplus(20, :released)]
}

test "a confirmed transfer stands, whatever sightings come before it or after" {
  seen = [entry(:handover, 10, 0), entry(:return_, 11, 6), entry(:return_, 20, 7)]
  expect history(seen, [(10, 20)]).outcome().surpluses
    == [surplus(11, :seen_elsewhere), surplus(20, :delivered, 10)]

  early = [entry(:handover, 10, 0), entry(:return_, 20, 2), entry(:return_, 30, 3)]
  expect history(early, [(10, 20)]).outcome().surpluses
    == [surplus(20, :delivered, 10), surplus(30, :unclaimed)]
}

test "an item that went on to a third lender is owed to nobody else" {
  seen = [entry(:return_, 20, 1), entry(:handover, 30, 2), entry(:handover, 10, 6, returned: 7)]
  expect history(seen, [(30, 20)]).outcome()
    == Outcome { short: [30, 10], surpluses: [surplus(20, :delivered, 30)], owing: 1 }
}
