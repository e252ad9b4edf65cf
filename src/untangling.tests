import json
import keys { KeyChecks }
import tasks
import time
import server/scenarios { day, move_clock }
import server/test_db
import ./scenes {
  Cast, Party, Rental, add_party, batteries, book, column, expect_refusal, lens, monitor, rent,
  support, with_cast,
}

with scenarios
with Keys, KeyChecks = scenes.test_keys()

test "a crew's pieces in the wrong bags are swaps, and the rest are losses" {
  with_cast(cast => {
    ann = rent(cast.ann, cast.crew, [batteries(4), lens("A")])
    bo = rent(cast.bo, cast.crew, [batteries(2), lens("B")])
    cy = rent(cast.cy, cast.crew, [batteries(2), lens("C")])
    _ = ann.take_back([batteries(2), lens("B")])
    _ = bo.take_back([batteries(3), lens("A")])
    _ = cy.take_back([batteries(2), lens("X")])
    expect ann.shortages() == ["swapped", "lost", "swapped"]
    expect bo.shortages() == ["swapped"] and bo.surpluses() == ["owed", "owed"]
    expect cy.shortages() == ["lost"] and cy.surpluses() == ["unclaimed"]
  })
}

test "one surplus battery cancels one shortage, even if the returns race" {
  with_cast(cast => {
    rentals = [cast.ann, cast.bo, cast.cy].map(lender => rent(lender, cast.crew, [batteries(2)]))
    statuses = tasks.map_index(3, i => rentals[i].take_back([batteries([1, 1, 3][i])]).status())
    expect statuses == [200, 200, 200]
    expect (rentals[0].shortages() + rentals[1].shortages()).sorted() == ["lost", "swapped"]
  })
}

test "a piece in another of its own lender's kits is recovered at once" {
  with_cast(cast => {
    first = rent(cast.ann, cast.crew, [batteries(1), lens("A")])
    second = rent(cast.ann, cast.crew, [batteries(1)])
    _ = (first.take_back([]), second.take_back([batteries(2), lens("A")]))
    expect first.shortages() == ["recovered", "recovered"]
    expect book(cast.ann, cast.crew).hand_over([lens("A")]).status() == 200
  })
}

test "another crew's return, or a later shoot's, only explains an item with a serial number" {
  with_cast(cast => {
    ann = rent(cast.ann, cast.crew, [batteries(1), lens("A"), lens("B")])
    other = rent(cast.bo, add_party("other", "crew"), [batteries(1)])
    _ = (ann.take_back([]), other.take_back([batteries(2), lens("A")]))
    expect ann.shortages() == ["lost", "swapped", "lost"]

    move_clock(day * 4)
    _ = rent(cast.cy, cast.crew, [batteries(1)], 5, 7).take_back([batteries(2), lens("B")])
    expect ann.shortages() == ["lost", "swapped", "swapped"]
  })
}

test "a long rental joins two that don't overlap each other" {
  with_cast(cast => {
    long = rent(cast.bo, cast.crew, [batteries(1)], 1, 9)
    first = rent(cast.ann, cast.crew, [batteries(1)], 1, 2)
    _ = first.take_back([])
    move_clock(day * 4)
    _ = rent(cast.cy, cast.crew, [batteries(1)], 5, 7).take_back([batteries(2)])
    _ = long.take_back([batteries(1)])
    expect first.shortages() == ["swapped"]
  })
}

test "rentals overlap if a handover is recorded late, or happens early" {
  with_cast(cast => {
    ann = rent(cast.ann, cast.crew, [batteries(2)])
    early = rent(cast.bo, cast.crew, [batteries(1)], 20, 22)
    late = book(cast.cy, cast.crew)
    _ = ann.take_back([])
    move_clock(day)
    _ = early.take_back([batteries(2)])
    expect ann.shortages().count(status => status == "swapped") == 1

    move_clock(day)
    _ = (late.hand_over([batteries(1)]), late.take_back([batteries(2)]))
    expect ann.shortages() == ["swapped", "swapped"]
  })
}

test "a transfer follows an item that turns up again" {
  with_cast(cast => {
    ann = rent(cast.ann, cast.crew, [lens("A")])
    (bo, cy) = (rent(cast.bo, cast.crew, [lens("B")]), rent(cast.cy, cast.crew, [lens("C")]))
    _ = (ann.take_back([]), bo.take_back([lens("B"), lens("A")]))
    _ = cy.take_back([lens("C"), lens("A")])
    expect column(cast.ann.client, "/transfers", "from_lender") == ["cy"]
    expect bo.surpluses() == ["seen_elsewhere"]

    _ = ann.take_back_late([lens("A")])
    expect ann.shortages() == ["recovered"] and cy.surpluses() == ["seen_elsewhere"]
  })
}

test "an old sighting doesn't explain a later loss" {
  with_cast(cast => {
    _ = rent(cast.bo, cast.crew, [lens("B")]).take_back([lens("B"), lens("A")])
    ann = rent(cast.ann, cast.crew, [lens("A")], 2, 4)
    _ = ann.take_back([])
    expect ann.shortages() == ["lost"]
  })
}

test "a monitor with a lens's serial number says nothing about the lens" {
  with_cast(cast => {
    _ = scenes.add_model("Monitor", "serial")
    ann = rent(cast.ann, cast.crew, [lens("A"), lens("B")])
    _ = (ann.take_back([]), rent(cast.bo, cast.crew, [batteries(1)]).take_back([lens("A")]))

    // Both monitors can go out, and their return neither moves lens A nor finds lens B.
    kit = [monitor("A"), monitor("B"), lens("C")]
    _ = rent(cast.cy, cast.crew, kit).take_back(kit)
    expect ann.shortages() == ["swapped", "lost"]
    expect column(support(), "/surpluses", "status") == ["owed"]
    ann.pay(at: 1)
  })
}

test "a scarce surplus goes to the kit that's needed soonest" {
  with_cast(cast => {
    lenders = [cast.ann, cast.ann, cast.bo, cast.bo, cast.cy]
    rentals = lenders.map(lender => rent(lender, cast.crew, [batteries(1)]))
    for at, from_day in [9, 4, 6] {
      rental = rentals[at + 1]
      _ = scenes.book_kit(rental.lender, rental.kit_id, cast.crew, from_day, 12)
    }

    for rental in rentals[..4] { _ = rental.take_back([]) }

    _ = cast.bo.client.put("/shortages/3/stand-in", `{"has_stand_in":true}`)
    _ = rentals[4].take_back([batteries(2)])
    expect rentals.flat_map(rental => rental.shortages()) == ["lost", "lost", "lost", "swapped"]
  })
}

test "a kit that joins two shoots doesn't take the surplus from one that's needed sooner" {
  with_cast(cast => {
    long = rent(cast.bo, cast.crew, [batteries(1)], 1, 9)
    needed = rent(cast.ann, cast.crew, [batteries(1)], 1, 2)
    _ = (needed.take_back([]), scenes.book_kit(cast.ann, needed.kit_id, cast.crew, 10, 12))
    move_clock(day * 4)
    _ = rent(cast.cy, cast.crew, [batteries(1)], 5, 7).take_back([batteries(2)])
    _ = long.take_back([])
    expect needed.shortages() == ["swapped"] and long.shortages() == ["lost"]
  })
}

// ## Handovers that are recorded late

// Bo's kit went out to this crew two days ago, with two batteries.
fn rent_from_bo(cast: Cast, crew: Party) -> Rental {
  rental = rent(cast.bo, crew, [batteries(2)], 1, 9)
  move_clock(day * 2)
  rental
}

test "a lens in another lender's return is a swap, even if its handover is recorded afterward" {
  with_cast(cast => {
    ann = book(cast.ann, cast.crew)
    bo = rent_from_bo(cast, each(cast.crew, add_party("other", "crew")))
    _ = bo.take_back([batteries(2), lens("S-100")])
    expect ann.hand_over([lens("S-100")]).status() == 200
    expect bo.surpluses() == ["unclaimed"]

    _ = ann.take_back([])
    expect ann.shortages() == ["swapped"] and bo.surpluses() == ["owed"]
    for (field, value) in [("serial", "S100"), ("from_lender", "bo"), ("to_lender", "ann")] {
      expect column(support(), "/transfers", field) == [value]
    }

    expect_refusal(ann.charge(), "was_found")
    expect cast.ann.confirm(1, "S-100").status() == 204
    expect ann.shortages() == ["recovered"]
  })
}

test "a lens and a battery on the same late handover are both swaps" {
  with_cast(cast => {
    (ann, bo) = (book(cast.ann, cast.crew), rent_from_bo(cast, cast.crew))
    _ = bo.take_back([batteries(3), lens("S-100")])
    _ = (ann.hand_over([batteries(4), lens("S-100")]), ann.take_back([batteries(3)]))
    expect ann.shortages() == ["swapped", "swapped"]
    expect column(support(), "/transfers", "from_lender") == ["bo", "bo"]
  })
}

test "a lens on a late return is a swap, even if its own kit is booked afterward" {
  with_cast(cast => {
    bo = rent_from_bo(cast, cast.crew)
    _ = (bo.take_back([batteries(2)]), bo.take_back_late([lens("S-100")]))
    ann = rent(cast.ann, cast.crew, [lens("S-100")])
    _ = ann.take_back([])
    expect ann.shortages() == ["swapped"]
  })
}

test "a lender who has lent out a stray lens, and got it back, is asked to hand it over" {
  with_cast(cast => {
    (ann, bo) = (book(cast.ann, cast.crew), rent_from_bo(cast, cast.crew))
    _ = bo.take_back([batteries(2), lens("A")])
    _ = rent(cast.bo, add_party("other", "crew"), [lens("A")]).take_back([lens("A")])
    _ = (ann.hand_over([lens("A")]), ann.take_back([]))
    expect ann.shortages() == ["swapped"]
    expect column(cast.bo.client, "/transfers", "to_lender") == ["ann"]
    expect column(support(), "/support/unresolved-pieces", "held_by") == ["bo"]
    expect cast.ann.confirm(1, "A").status() == 204

    // Once it's home, Bo's return doesn't explain another loss.
    again = rent(cast.ann, cast.crew, [lens("A")])
    _ = again.take_back([])
    again.pay()
  })
}

test "a lens that comes back in its own kit after a late handover needs no transfer" {
  with_cast(cast => {
    (ann, bo) = (book(cast.ann, cast.crew), rent_from_bo(cast, cast.crew))
    _ = bo.take_back([batteries(2), lens("S-100")])
    _ = (ann.hand_over([lens("S-100")]), ann.take_back([lens("S-100")]))
    expect ann.shortages().is_empty() and column(support(), "/transfers", "id").is_empty()
    expect bo.surpluses() == ["seen_elsewhere"]
  })
}

test "a return from before the booked start doesn't explain a loss after a late handover" {
  with_cast(cast => {
    (ann, bo) = (book(cast.ann, cast.crew, 4, 6), rent_from_bo(cast, cast.crew))
    _ = bo.take_back([batteries(2), lens("S-100")])
    move_clock(day * 2)
    _ = (ann.hand_over([lens("S-100")]), ann.take_back([]))
    expect bo.surpluses() == ["seen_elsewhere"] and ann.shortages() == ["lost"]
    ann.pay()
  })
}

test "a lender's own surplus doesn't explain a loss after their late handover" {
  with_cast(cast => {
    (second, first) = (book(cast.bo, cast.crew), rent_from_bo(cast, cast.crew))
    _ = first.take_back([batteries(2), lens("S-100")])
    _ = (second.hand_over([lens("S-100")]), second.take_back([]))
    expect first.surpluses() == ["seen_elsewhere"] and second.shortages() == ["lost"]
    second.pay()
  })
}

test "a sighting at the very moment that a rental begins is too early to explain its loss" {
  with_cast(cast => {
    bo = rent_from_bo(cast, cast.crew)
    seen_at = time.parse(bo.take_back([batteries(2), lens("A")]).text_at("returned_at"))
      else panic("a return has a time")
    (lead, status, answer) = each((0us, "lost", 201), (1us, "swapped", 409))
    kit_id = scenes.add_kit(cast.ann)
    body = json.object()
      .put("kit_id", kit_id)
      .put("starts_at", seen_at - lead)
      .put("ends_at", seen_at + day)
    id = cast.crew.client.post("/bookings", body.finish()).int_at("id")
    ann = Rental { id, kit_id, lender: cast.ann, crew: cast.crew }
    _ = (ann.hand_over([lens("A")]), ann.take_back([]))
    expect ann.shortages() == [status] and ann.charge().status() == answer
  })
}

test "each item on a late handover goes by its own sheet, even if support records them" {
  with_cast(cast => {
    (ann, bo) = (book(cast.ann, cast.crew, 4, 6), rent_from_bo(cast, cast.crew))
    by_support = Party { ..cast.ann, client: support() }
    _ = Rental { ..bo, lender: by_support }.take_back([batteries(2), lens("A")])
    move_clock(day * 2)
    _ = Rental { ..bo, lender: by_support }.take_back_late([lens("B")])
    _ = Rental { ..ann, lender: by_support }.hand_over([lens("A"), lens("B")])
    expect bo.surpluses() == ["seen_elsewhere", "unclaimed"]

    _ = ann.take_back([])
    expect ann.shortages() == ["lost", "swapped"]
  })
}

test "a monitor's later sighting doesn't keep open that of a lens with its serial number" {
  with_cast(cast => {
    _ = scenes.add_model("Monitor", "serial")
    (ann, bo) = (book(cast.ann, cast.crew, 4, 6), rent_from_bo(cast, cast.crew))
    _ = bo.take_back([batteries(2), lens("A")])
    move_clock(day * 2)
    _ = bo.take_back_late([monitor("A")])
    expect ann.hand_over([lens("A"), monitor("A")]).status() == 200
    expect bo.surpluses() == ["seen_elsewhere", "unclaimed"]
  })
}

test "a lens is a swap if its late handover races the return that it's in" {
  with_cast(cast => {
    (ann, bo) = (book(cast.ann, cast.crew), rent_from_bo(cast, cast.crew))
    statuses = simulate(only: [], () => tasks.map_index(2, i => {
      if i == 0 { ann.hand_over([lens("A")]).status() } else { bo.take_back([lens("A")]).status() }
    }))

    _ = ann.take_back([])
    expect statuses == [200, 200] and ann.shortages() == ["swapped"]
  })
}

test "a kit can be returned, and its lens is settled, if an early handover races a sighting" {
  with_cast(cast => {
    (ann, bo) = (book(cast.ann, cast.crew, 8, 9), rent_from_bo(cast, cast.crew))
    statuses = simulate(only: [], () => tasks.map_index(2, i => {
      if i == 0 { ann.hand_over([lens("A")]).status() } else { bo.take_back([lens("A")]).status() }
    }))

    // The rental begins with the handover, so either may have come first.
    is_seen_since = bo.surpluses() == ["unclaimed"]
    expect statuses == [200, 200] and ann.take_back([]).status() == 200
    expect ann.shortages() == [if is_seen_since { "swapped" } else { "lost" }]
    expect ann.charge().status() == if is_seen_since { 409 } else { 201 }
  })
}

// ## What a return loads

type Pile = Int where 1 <= it <= 50
type Lack = Int where 0 <= it <= 3

test "a return loads only the spares that its shoot's shortages could take" (
  pile: Pile,
  lack: Lack,
) {
  with_cast(cast => {
    for lender in [cast.bo, cast.cy] {
      lenses = List.filled_by(pile, at => lens("{lender.id}X{at}"))
      _ = rent(lender, cast.crew, [batteries(1)]).take_back(lenses + [batteries(1 + pile)])
    }

    with db.Pool = db.new_pool(), db.Db = test_db.of_scene() {
      (open, unclaimed) = db.transaction(tx => {
        tx.execute("""
          insert into {access.all_shortages()} (booking_id, model_id, serial) values (1, 2, 'A')
          """)
        battery = PieceOfBooking { booking_id: 1, piece: Piece { model_id: 1, serial: none } }
        _ = tx.insert_all(access.all_shortages(), List.filled(lack, battery))
        booking = tx.find<Booking>(access.all_bookings(), 1) else panic("it was just returned")
        load_strays(edit tx, booking, goes_first: false)
      })

      expect open.size == 1 + lack and unclaimed.size == 2 * min(pile, lack)
    }
  })
}
