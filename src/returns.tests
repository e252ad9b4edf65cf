import keys { KeyChecks }
import tasks
import server/scenarios { day, move_clock }
import ./scenes { Rental, batteries, book, expect_refusal, lens, rent, support, with_cast }

with scenarios
with Keys, KeyChecks = scenes.test_keys()

test "a complete return leaves nothing to settle, however it's written" {
  with_cast(cast => {
    rental = rent(cast.ann, cast.crew, [batteries(3), lens("AB-12")])
    returned = rental.take_back([lens("ab 12"), batteries(1), batteries(2)])
    expect returned.text_at("status") == "returned"
    expect rental.shortages().is_empty() and rental.surpluses().is_empty()
    expect rental.take_back([]).text_at("code") == "wrong_status"
    expect book(cast.ann, cast.crew).take_back([]).text_at("code") == "wrong_status"
  })
}

test "a return is checked piece by piece" {
  with_cast(cast => {
    rental = rent(cast.ann, cast.crew, [batteries(3), lens("A")])
    _ = rental.take_back([batteries(1), lens("B")])
    expect rental.shortages("model_id") == ["1", "1", "2"]
    expect cast.crew.client.get("/shortages").json_at("items.2")
      == `{"id":3,"booking_id":1,"model_id":2,"serial":"A","status":"lost","has_stand_in":false}`
    expect rental.surpluses("serial") == ["B"]
    for path in ["/shortages", "/surpluses"] {
      expect cast.bo.client.get(path).int_at("items.size") == 0
    }
  })
}

test "support can record that nothing came back, and a missing item can't go out" {
  with_cast(cast => {
    rental = rent(cast.ann, cast.crew, [lens("A")])
    expect Rental { ..rental, lender: cast.bo }.take_back([]).status() == 404
    expect support().post("/bookings/{rental.id}/return", scenes.sheet([])).status() == 200
    expect rental.shortages() == ["lost"]
    expect book(cast.bo, cast.crew).hand_over([lens("A")]).text_at("code") == "item_missing"
  })
}

test "a late return settles its own kit's shortages, and counts once if it's sent twice" {
  with_cast(cast => {
    other = rent(cast.ann, cast.crew, [batteries(1)])
    rental = rent(cast.ann, cast.crew, [batteries(2), lens("A")])
    expect rental.take_back_late([batteries(1)]).text_at("code") == "wrong_status"
    _ = (other.take_back([]), rental.take_back([]))
    for _ in 0..2 {
      expect rental.take_back_late([batteries(1), lens("A")]).status() == 200
    }

    expect rental.shortages() == ["recovered", "lost", "recovered"]
    expect other.shortages() == ["lost"]
    expect rental.take_back_late([lens("A")], key: "again").status() == 409
    expect rental.take_back_late([], key: "empty").status() == 400
    keyless = cast.ann.client.post("/bookings/{rental.id}/late-returns", scenes.sheet([lens("B")]))
    expect keyless.status() == 400
  })
}

test "a piece that another lender finds late is a swap" {
  with_cast(cast => {
    (ann, bo) = (rent(cast.ann, cast.crew, [lens("A")]), rent(cast.bo, cast.crew, [lens("B")]))
    _ = (ann.take_back([]), bo.take_back([lens("B")]), bo.take_back_late([lens("A")]))
    expect ann.shortages() == ["swapped"]
  })
}

test "one late battery cancels one shortage, even if its sheet is sent again days later" {
  with_cast(cast => {
    ann = rent(cast.ann, cast.crew, [batteries(2)])
    bo = rent(cast.bo, cast.crew, [batteries(1)])
    _ = (ann.take_back([]), bo.take_back([batteries(1)]), bo.take_back_late([batteries(1)]))
    move_clock(day * 3)
    again = bo.take_back_late([batteries(1)])
    expect ann.shortages() == ["swapped", "lost"]
    expect_refusal(again, "already_done")
  })
}

type OneOfTwo = Int where 0 <= it <= 1
type Days = Int where 0 <= it <= 400
data Sending { booking: OneOfTwo, key: OneOfTwo, pause: Days }
type Sendings = List<Sending> where 1 <= it.size <= 5

test "a booking gets one late sheet for each key, whenever it's sent" (sendings: Sendings) {
  set_time_limit(5m)
  with_cast(cast => {
    rentals = [cast.ann, cast.bo].map(lender => rent(lender, cast.crew, [batteries(1)]))
    for rental in rentals { _ = rental.take_back([batteries(1)]) }

    for sending in sendings + sendings {
      rental = rentals[sending.booking]
      client = rental.lender.client.with_header("idempotency-key", "key-{sending.key}")
      _ = client.post("/bookings/{rental.id}/late-returns", scenes.sheet([batteries(1)]))
      move_clock(day * sending.pause)
    }

    for at, rental in rentals {
      used = sendings.filter(sending => sending.booking == at).map(sending => sending.key)
      expect rental.surpluses().size == Set.of(used).size
    }
  })
}

// ## Items that are back already

test "a late return says which of its items is back already" {
  with_cast(cast => {
    ann = rent(cast.ann, cast.crew, [lens("S-100"), lens("S-200")])
    _ = ann.take_back([lens("S-100")])
    expect_refusal(
      ann.take_back_late([lens("S-200"), lens("s100")]),
      "already_returned",
      "lines[1]",
    )
    expect ann.shortages("serial") == ["S200"] and ann.shortages() == ["lost"]
  })
}

test "an item that's back already is refused before a battery that's on its way" {
  with_cast(cast => {
    ann = rent(cast.ann, cast.crew, [batteries(1), lens("A")])
    bo = rent(cast.bo, cast.crew, [batteries(1)])
    _ = (ann.take_back([lens("A")]), bo.take_back([batteries(2)]))
    expect_refusal(ann.take_back_late([batteries(1), lens("A")]), "already_returned", "lines[1]")
  })
}

test "a lens that came home by a transfer isn't taken back again, to hide the next crew's loss" {
  with_cast(cast => {
    (four, a1) = (batteries(4), lens("A1"))
    (first, bo) = (rent(cast.ann, cast.crew, [four, a1]), rent(cast.bo, cast.crew, [four]))
    _ = (first.take_back([four]), bo.take_back([four, a1]))
    expect cast.ann.confirm(1, "A1").status() == 204
    second = rent(cast.ann, scenes.add_party("other", "crew"), [a1])

    before = scenes.records_of([first])
    expect_refusal(first.take_back_late([batteries(1), a1]), "already_returned", "lines[1]")
    expect scenes.records_of([first]) == before and first.surpluses().is_empty()

    _ = second.take_back([])
    expect second.shortages() == ["lost"] and second.charge().status() == 201
    expect second.take_back_late([a1]).status() == 200 and second.shortages() == ["recovered"]
  })
}

test "a lens that came home in its lender's other kit is refused as a repeated one is" {
  with_cast(cast => {
    first = rent(cast.ann, cast.crew, [lens("A1"), lens("A2")])
    second = rent(cast.ann, cast.crew, [batteries(4)])
    _ = (first.take_back([lens("A2")]), second.take_back([batteries(4), lens("A1")]))
    for (one, other) in [("A1", "A2"), ("A2", "A1")] {
      expect_refusal(
        first.take_back_late([lens("X"), lens(one), lens(other)]),
        "already_returned",
        "lines[1]",
      )
    }
  })
}

test "a lens whose transfer isn't confirmed can come on a late return" {
  with_cast(cast => {
    (ann, bo) = (rent(cast.ann, cast.crew, [lens("A1")]), rent(cast.bo, cast.crew, [batteries(4)]))
    _ = (ann.take_back([]), bo.take_back([batteries(4), lens("A1")]))
    expect ann.take_back_late([lens("A1")]).status() == 200 and ann.shortages() == ["recovered"]
  })
}

type Entry = lens_a | lens_b | monitor_a | battery
type Entries = List<Entry> where 1 <= it.size <= 4
data Bag { booking: OneOfTwo, entries: Entries, is_lowercase: Bool }
type Bags = List<Bag> where 2 <= it.size <= 6

fn Entry.line(self, is_lowercase: Bool) -> Text {
  written = match self {
    :lens_a => lens("A")
    :lens_b => lens("B")
    :monitor_a => scenes.monitor("A")
    :battery => batteries(2)
  }

  if is_lowercase { written.lower_ascii() } else { written }
}

test "an item comes back once on each booking, and a refusal names the first repeat" (bags: Bags) {
  set_time_limit(5m)
  with_cast(cast => {
    _ = scenes.add_model("Monitor", "serial")
    rentals = ["A", "B"].map(serial => rent(cast.ann, cast.crew, [lens(serial)]))
    var recorded = List.filled(2, List<Entry>())
    for bag in bags {
      (rental, entries) = (rentals[bag.booking], Set.of(bag.entries).keys())
      lines = entries.map(entry => entry.line(bag.is_lowercase))
      edit back = recorded[bag.booking]
      reply = if back.is_empty() {
        rental.take_back(lines)
      } else {
        rental.take_back_late(lines, key: "late-{back.size}")
      }

      if entries.find_where(entry => entry != :battery and back.has(entry)) is some(at) {
        expect_refusal(reply, "already_returned", "lines[{at}]")
      } else {
        expect reply.status() == 200
        back.extend(entries)
      }

      expect support().get("/bookings/{rental.id}/sheets").int_at("items.size") == 1 + back.size
    }
  })
}

test "of two late returns that race with one item, the second is told that it's back" {
  set_time_limit(5m)
  with_cast(cast => {
    ann = rent(cast.ann, cast.crew, [lens("A")])
    _ = ann.take_back([])
    replies = simulate(only: [], () => {
      tasks.map_index(2, i => ann.take_back_late([lens("A")], key: "late-{i}"))
    })

    in_order = replies.sorted_by(reply => reply.status())
    expect in_order[0].status() == 200
    expect_refusal(in_order[1], "already_returned", "lines[0]")
  })
}

// ## A lens that's lent again and again

// Ann lends one lens to a new crew each time, and it comes home in one of these ways. While each
// crew has it, and once they're back without it, she records it again on an earlier booking.
type WayHome = own_bag | late | her_other_kit | transfer | late_from_bos | corrected_return
type Earlier = Int where 0 <= it < 4
data Loan { way_home: WayHome, repeat_on: Earlier, is_correction: Bool }
type Loans = List<Loan> where 2 <= it.size <= 5

test "an item that's recorded again where it's back already never settles a later loss" (
  loans: Loans,
) {
  set_time_limit(5m)
  with_cast(cast => {
    var past = List<Rental>()
    for loan in loans {
      crew = scenes.add_party("crew-{past.size}", "crew")
      rental = rent(cast.ann, crew, [lens("A")])
      loan.repeat(past, key: "out-{past.size}")
      if loan.way_home == :own_bag {
        expect rental.take_back([lens("A")]).status() == 200
      } else {
        expect rental.take_back([]).status() == 200 and rental.shortages() == ["lost"]
        rental.pay()
        loan.repeat(past, key: "lost-{past.size}")
        expect rental.shortages() == ["paid"]
        bring_home(cast, rental, loan.way_home)
      }

      past.push(rental)
    }
  })
}

// Whether it's refused is left to the tests above. This one is about what it does to the next crew.
fn Loan.repeat(self, past: [Rental], key: Str) {
  if past.is_empty() { return }
  earlier = past[@repeat_on % past.size]
  _ = if @is_correction {
    earlier.correct("return", add: [lens("A")])
  } else {
    earlier.take_back_late([lens("A")], key)
  }
}

fn bring_home(cast: scenes.Cast, rental: Rental, way: WayHome) {
  if way is :her_other_kit | :transfer | :late_from_bos {
    finder = if way == :her_other_kit { cast.ann } else { cast.bo }
    _ = rent(finder, cast.crew, [batteries(1)]).take_back([batteries(1), lens("A")])
  }

  if way is :late | :late_from_bos { _ = rental.take_back_late([lens("A")]) }
  if way == :corrected_return { _ = rental.correct("return", add: [lens("A")]) }
  if way == :transfer { _ = cast.ann.confirm(rental.shortage_id(0), "A") }

  expect rental.shortages() == [if way == :corrected_return { "voided" } else { "recovered" }]
}
