// A battery that support has released gives way to any shortage in its shoot. Releasing itself, and
// released items, are tested in src/surpluses.tests.
import keys { KeyChecks }
import tasks
import server/scenarios { day, move_clock }
import ./scenes {
  Cast, Party, Rental, add_party, batteries, besides_transfers, charge_statuses, column, correction,
  expect_refusal, rent, support, try_to_release, who_owes_whom, with_shoot,
}

with scenarios
with Keys, KeyChecks = scenes.test_keys()

fn rent_four(lender: Party, cast: Cast, from_day: Int = 1) -> Rental {
  rent(lender, cast.crew, [batteries(4)], from_day, from_day + 2)
}

// The crew rents four batteries from each of these lenders. Then their returns have these counts.
fn returned(cast: Cast, lenders: [Party], counts: [Int]) -> List<Rental> {
  rentals = lenders.map(lender => rent_four(lender, cast))
  for at, count in counts {
    expect rentals[at].take_back([batteries(count)]).status() == 200
  }

  rentals
}

fn ann_and_bo(cast: Cast, in_anns: Int, in_bos: Int) -> (Rental, Rental) {
  both = returned(cast, [cast.ann, cast.bo], [in_anns, in_bos])
  (both[0], both[1])
}

// This lender's kit comes back with a spare, and support releases it.
fn release_spare(lender: Party, cast: Cast) -> Rental {
  rental = returned(cast, [lender], [5])[0]
  rental.release()
  rental
}

fn take_off_return(rental: Rental, count: Int = 1) {
  expect rental.correct("return", remove: [batteries(count)]).status() == 200
}

// ## A shortage that a return shows

test "a released battery is a swap once a kit that another rental links to it comes back short" {
  with_shoot(cast => {
    (bo, cy) = (rent_four(cast.bo, cast, 10), rent_four(cast.cy, cast, 10))
    _ = bo.take_back([batteries(5)])
    ann = rent_four(cast.ann, cast, 10)
    _ = cy.take_back([batteries(4)])
    bo.release()

    _ = ann.take_back([batteries(3)])
    expect ann.shortages() == ["swapped"] and who_owes_whom() == ["bo>ann"]
    expect bo.surpluses() == ["owed"] and bo.surpluses("id") == ["1"]
    expect_refusal(ann.charge(), "was_found")

    take_off_return(bo)
    expect bo.surpluses() == ["voided"] and ann.shortages() == ["lost"]
    ann.pay()
  })
}

test "a released battery cancels one shortage of a kit that's only booked into its shoot later" {
  with_shoot(cast => {
    bo = release_spare(cast.bo, cast)
    (lender, from_day, first, spare) = each(
      (cast.ann, 1, "swapped", "owed"),
      (cast.bo, 1, "recovered", "delivered"),
      (cast.ann, 10, "lost", "released"),
    )

    second = rent_four(lender, cast, from_day)
    _ = second.take_back([batteries(2)])
    expect second.shortages() == [first, "lost"] and bo.surpluses() == [spare]
    second.pay(at: 1)
  })
}

test "a return's shortage takes an unclaimed battery before a released one" {
  with_shoot(cast => {
    bo = release_spare(cast.bo, cast)
    (cy, ann) = (rent_four(cast.cy, cast), rent_four(cast.ann, cast))
    _ = (cy.take_back([batteries(5)]), ann.take_back([batteries(3)]))
    expect column(cast.ann.client, "/transfers", "from_lender") == ["cy"]
    expect bo.surpluses() == ["released"]
  })
}

test "of two released batteries, a return's shortage takes the older" {
  with_shoot(cast => {
    (bo, cy) = (release_spare(cast.bo, cast), release_spare(cast.cy, cast))
    _ = rent_four(cast.ann, cast).take_back([batteries(3)])
    expect bo.surpluses() == ["owed"] and cy.surpluses() == ["released"]
  })
}

// ## A shortage that a correction shows

test "a released battery is a swap once a correction shows that another lender lacks it" {
  with_shoot(cast => {
    (ann, bo) = ann_and_bo(cast, 4, 5)
    bo.release()
    next = scenes.book_kit(cast.ann, ann.kit_id, cast.crew, 10, 12)
    take_off_return(ann)
    expect ann.shortages() == ["swapped"] and who_owes_whom() == ["bo>ann"]
    expect_refusal(ann.charge(), "was_found")
    expect bo.surpluses() == ["owed"] and bo.surpluses("id") == ["1"]
    expect column(support(), "/support/incomplete-bookings", "id") == ["{next.id}"]

    expect cast.ann.confirm(1).status() == 204
    expect ann.shortages() == ["recovered"] and bo.surpluses() == ["delivered"]
  })
}

test "a lender's own released battery recovers the one that a correction shows them to lack" {
  with_shoot(cast => {
    ann = rent(cast.ann, cast.crew, [batteries(3)])
    _ = (ann.take_back([batteries(3)]), ann.take_back_late([batteries(1)]))
    ann.release()
    expect ann.correct("handover", add: [batteries(1)]).status() == 200
    expect ann.shortages() == ["recovered"] and ann.surpluses() == ["delivered"]
    expect who_owes_whom().is_empty()
    expect_refusal(ann.charge(), "settled")
  })
}

test "a released battery takes the place of a surplus that's voided" {
  with_shoot(cast => {
    [ann, bo, cy] =
      returned(cast, [cast.ann, cast.bo, cast.cy], [3, 5, 5]) else panic("there are three")
    expect who_owes_whom() == ["bo>ann"]
    cy.release()
    take_off_return(bo)
    expect bo.surpluses() == ["voided"] and who_owes_whom() == ["cy>ann"]
    expect ann.shortages() == ["swapped"] and ann.shortages("id") == ["1"]
  })
}

test "a released battery cancels one shortage, and is unclaimed once that's voided" {
  with_shoot(cast => {
    (ann, bo) = ann_and_bo(cast, 4, 5)
    bo.release()
    take_off_return(ann, 2)
    expect ann.shortages() == ["swapped", "lost"]
    ann.pay(at: 1)

    body = besides_transfers(correction("return", add: [batteries(2)]))
    expect ann.send_correction(support(), body).status() == 200
    expect ann.shortages() == ["voided", "voided"] and charge_statuses() == ["reversed"]
    expect who_owes_whom().is_empty() and bo.surpluses() == ["unclaimed"]
    bo.release()
  })
}

test "an unclaimed battery is used before a released one" {
  with_shoot(cast => {
    (ann, bo) = ann_and_bo(cast, 4, 6)
    bo.release()
    take_off_return(ann)
    expect bo.surpluses() == ["released", "owed"]
    take_off_return(ann)
    expect bo.surpluses() == ["owed", "owed"] and ann.shortages() == ["swapped", "swapped"]
  })
}

test "a released battery in another crew's shoot stays released" {
  with_shoot(cast => {
    ann = rent_four(cast.ann, cast)
    bo = rent(cast.bo, add_party("other", "crew"), [batteries(4)])
    _ = (ann.take_back([batteries(4)]), bo.take_back([batteries(5)]))
    bo.release()
    take_off_return(ann)
    expect bo.surpluses() == ["released"] and ann.shortages() == ["lost"]
    ann.pay()
  })
}

test "a battery is lost after all if the released one is taken off its return" {
  with_shoot(cast => {
    (ann, bo) = ann_and_bo(cast, 4, 5)
    bo.release()
    for rental in [ann, bo] { take_off_return(rental) }

    expect bo.surpluses() == ["voided"]
      and ann.shortages() == ["lost"]
      and who_owes_whom().is_empty()
    ann.pay()
  })
}

test "a released battery gives way when a later return links it to the corrected sheet's shoot" {
  with_shoot(cast => {
    _ = release_spare(cast.bo, cast)
    move_clock(day * 2)
    ann = rent_four(cast.ann, cast, 5)
    _ = ann.take_back([batteries(4)])
    take_off_return(ann)
    is_paid_first = each(false, true)
    if is_paid_first { ann.pay() }

    // Cy's papers are late, and his rental overlapped both of theirs.
    _ = returned(cast, [cast.cy], [4])
    expect ann.shortages() == ["swapped"] and who_owes_whom() == ["bo>ann"]
    expect charge_statuses().join("") == if is_paid_first { "reversed" } else { "" }
  })
}

test "a released battery goes to its own lender first, then to the kit that's needed soonest" {
  with_shoot(cast => {
    [ann, cy, bo] =
      returned(cast, [cast.ann, cast.cy, cast.bo], [3, 3, 6]) else panic("there are three")
    (holder, needed, anns, cys) = each(
      (cast.bo, ann, "swapped", "lost"),
      (cast.bo, cy, "lost", "swapped"),
      (cast.cy, ann, "lost", "recovered"),
    )

    _ = release_spare(holder, cast)
    _ = scenes.book_kit(needed.lender, needed.kit_id, cast.crew, 10, 12)
    take_off_return(bo, 2)
    expect ann.shortages() == [anns] and cy.shortages() == [cys]
  })
}

test "a release gives way to a return's shortage and a correction's alike" {
  with_shoot(cast => {
    (ann, bo) = ann_and_bo(cast, 4, 6)
    for at in 0..2 { bo.release(at) }

    cy = returned(cast, [cast.cy], [3])[0]
    expect cy.shortages() == ["swapped"] and bo.surpluses() == ["owed", "released"]
    take_off_return(ann)
    expect ann.shortages() == ["swapped"] and bo.surpluses() == ["owed", "owed"]
  })
}

test "two corrections that race a release are given its battery once" {
  set_time_limit(5m)
  with_shoot(cast => {
    rentals = returned(cast, [cast.ann, cast.cy, cast.bo], [4, 4, 5])
    head_start = each(0ms, 30ms, 1s)
    statuses = simulate(only: [], () => tasks.map_index(3, i => {
      if i < 2 {
        body = correction("return", remove: [batteries(1)])
        return rentals[i].send_correction(support(), body, "key-{i}").status()
      }

      scenarios.wait(head_start)
      try_to_release(1).status()
    }))

    expect statuses is [200, 200, 204 | 409] and rentals[2].surpluses() == ["owed"]
    expect column(support(), "/shortages", "status").sorted() == ["lost", "swapped"]
  })
}
