import keys { KeyChecks }
import tasks
import server/scenarios { day, move_clock }
import ./scenes {
  add_party, batteries, besides_transfers, book, charge_statuses, column, correction,
  expect_refusal, lens, records_of, rent, support, try_to_release, who_owes_whom, with_shoot,
}

with scenarios
with Keys, KeyChecks = scenes.test_keys()

// ## Counted pieces

test "a miscounted return loses its false transfer, but never one that's confirmed" {
  with_shoot(cast => {
    (ann, bo) =
      (rent(cast.ann, cast.crew, [batteries(4)]), rent(cast.bo, cast.crew, [batteries(4)]))
    _ = (ann.take_back([batteries(2)]), bo.take_back([batteries(6)]))
    expect cast.ann.confirm(2).status() == 204

    before = records_of([ann, bo])
    expect_refusal(bo.correct("return", remove: [batteries(2)]), "already_delivered", "remove[0]")
    expect_refusal(bo.correct("handover", add: [batteries(2)]), "already_delivered", "add[0]")
    expect_refusal(ann.correct("return", add: [batteries(2)]), "already_delivered", "add[0]")
    expect records_of([ann, bo]) == before

    expect bo.correct("return", remove: [batteries(1)]).status() == 200
    expect bo.surpluses() == ["voided", "delivered"] and who_owes_whom().is_empty()
    expect ann.shortages() == ["lost", "recovered"] and ann.charge().status() == 201
  })
}

test "a voided shortage's charge is reversed, and its surplus cancels another" {
  with_shoot(cast => {
    [ann, bo, cy] = [cast.ann, cast.bo, cast.cy].map(each => rent(each, cast.crew, [batteries(4)]))
      else panic("there are three")
    _ = (ann.take_back([batteries(2)]), bo.take_back([batteries(5)]), cy.take_back([batteries(3)]))
    ann.pay(at: 1)
    cy.pay()

    before = records_of([ann])
    expect_refusal(ann.correct("return", add: [batteries(1)]), "transfer_open", "add[0]")
    expect records_of([ann]) == before
    body = besides_transfers(correction("return", add: [batteries(1)]))
    expect ann.send_correction(support(), body).status() == 200
    expect ann.shortages() == ["swapped", "voided"] and charge_statuses() == ["reversed", "agreed"]
    expect who_owes_whom() == ["bo>ann"]

    // The battery that's on its way is still refused when it's the only one that she lacks.
    expect_refusal(ann.correct("return", add: [batteries(1)]), "transfer_open", "add[0]")
    expect ann.correct("handover", remove: [batteries(1)]).status() == 200
    expect ann.shortages() == ["voided", "voided"] and cy.shortages() == ["swapped"]
    expect charge_statuses() == ["reversed", "reversed"] and who_owes_whom() == ["bo>cy"]
    expect ann.charge().text_at("code") == "settled"
    expect cast.ann.confirm(1).text_at("code") == "settled"
  })
}

test "a shortage is lost again if its late return was a mistake, and its old charge stays reversed" {
  with_shoot(cast => {
    ann = rent(cast.ann, cast.crew, [batteries(4)])
    _ = ann.take_back([batteries(2)])
    for at in 0..2 { ann.pay(at) }

    expect ann.correct("late_return", remove: [batteries(1)]).text_at("code") == "wrong_status"
    _ = ann.take_back_late([batteries(1)])
    expect ann.shortages() == ["recovered", "paid"] and charge_statuses() == ["reversed", "agreed"]
    expect ann.correct("late_return", add: [batteries(1)]).status() == 400
    expect_refusal(ann.correct("late_return", remove: [batteries(2)]), "not_on_sheet", "remove[0]")

    expect ann.correct("late_return", remove: [batteries(1)]).status() == 200
    expect ann.shortages() == ["lost", "paid"] and charge_statuses() == ["reversed", "agreed"]
    ann.pay()
    expect_refusal(ann.correct("late_return", remove: [batteries(1)]), "not_on_sheet", "remove[0]")
  })
}

test "a correction of the late returns takes from all of them, however many they hold" {
  with_shoot(cast => {
    ann = rent(cast.ann, cast.crew, [batteries(1)])
    _ = ann.take_back([batteries(1)])
    for key in ["first", "second"] { _ = ann.take_back_late([batteries(600)], key) }

    expect ann.correct("late_return", remove: [batteries(1)]).status() == 200
    expect ann.correct("late_return", remove: [batteries(1000), batteries(197)]).status() == 200
    expect column(support(), "/bookings/1/sheets", "count") == ["1", "1", "2"]
    expect column(support(), "/surpluses?status=unclaimed", "id") == ["1", "2"]
  })
}

// Returns the positions of a list's rows, in the order that `void_one` voids them.
fn order_of_voiding(statuses: fn() -> List<Text>, void_one: fn() -> scenarios.Reply) -> List<Int> {
  var order = List<Int>()
  while void_one().status() == 200 {
    for at, status in statuses() {
      if status == "voided" { order.push_unique(at) }
    }
  }

  order
}

test "the shortages that matter least are voided first, and the newest among equals" {
  with_shoot(cast => {
    (ann, bo) =
      (rent(cast.ann, cast.crew, [batteries(9)]), rent(cast.bo, cast.crew, [batteries(1)]))
    _ = (ann.take_back([batteries(1)]), ann.take_back_late([batteries(1)]))
    _ = bo.take_back([batteries(3)])
    _ = cast.ann.confirm(3)
    _ = ann.charge(at: 5)
    for at in [6, 7] { ann.pay(at) }

    expect ann.shortages()
      == ["recovered", "swapped", "recovered", "lost", "lost", "payment_asked", "paid", "paid"]
    expect order_of_voiding(() => ann.shortages(), () => ann.correct("handover", [batteries(1)]))
      == [4, 3, 5, 7, 6, 1, 0]
    expect charge_statuses() == ["withdrawn", "reversed", "reversed"]
    expect ann.surpluses() == ["unclaimed"] and bo.surpluses() == ["unclaimed", "delivered"]
  })
}

test "the surpluses that matter least are voided first, and the newest among equals" {
  with_shoot(cast => {
    [own, ann, bo] = [cast.bo, cast.ann, cast.bo].map(each => rent(each, cast.crew, [batteries(2)]))
      else panic("there are three")
    _ = (own.take_back([batteries(1)]), ann.take_back([]), bo.take_back([batteries(8)]))
    _ = cast.ann.confirm(3)
    _ = try_to_release(4)
    expect bo.surpluses()
      == ["delivered", "owed", "delivered", "released", "unclaimed", "unclaimed"]
    expect order_of_voiding(() => bo.surpluses(), () => bo.correct("return", [batteries(1)]))
      == [3, 5, 4, 1, 0]
    expect own.shortages() == ["lost"] and ann.shortages() == ["lost", "recovered"]
  })
}

test "a loss that a miscount hid waits for the kits that are out, and is paired like any other" {
  with_shoot(cast => {
    (ann, bo) =
      (rent(cast.ann, cast.crew, [batteries(2)]), rent(cast.bo, cast.crew, [batteries(1)]))
    _ = ann.take_back([batteries(3)])
    expect ann.correct("handover", add: [batteries(2)]).status() == 200
    expect ann.shortages() == ["waiting"] and ann.surpluses() == ["voided"]
    _ = bo.take_back([batteries(3)])
    expect ann.correct("return", remove: [batteries(2)]).status() == 200
    expect ann.shortages() == ["swapped", "swapped", "lost"]
  })
}

test "a correction that races a confirmation or an agreement comes wholly before it or after" {
  set_time_limit(5m)
  with_shoot(cast => {
    (ann, bo) =
      (rent(cast.ann, cast.crew, [batteries(3)]), rent(cast.bo, cast.crew, [batteries(1)]))
    _ = (ann.take_back([batteries(1)]), bo.take_back([batteries(2)]))
    offer = ann.charge(at: 1)

    // A correction takes longer, so it only wins with a head start.
    head_start = each(0ms, 30ms, 1s)
    statuses = simulate(only: [], () => tasks.map_index(3, i => {
      if i > 0 { scenarios.wait(head_start) }
      match i {
        0 => ann.correct("handover", remove: [batteries(2)]).status()
        1 => cast.ann.confirm(1).status()
        else => cast.crew.decide(offer, "agree").status()
      }
    }))

    if statuses[0] == 200 {
      expect statuses[1] == 409 and ann.shortages() == ["voided", "voided"]
      expect charge_statuses() == [if statuses[2] == 200 { "reversed" } else { "withdrawn" }]
    } else {
      expect statuses == [409, 204, 200] and ann.shortages() == ["recovered", "paid"]
    }
  })
}

// ## Items

fn mend_typo() -> Text {
  correction("handover", [lens("5123O")], [lens("51230")], "A letter O")
}

test "a mistyped serial number is corrected, even after the lens has gone out again" {
  with_shoot(cast => {
    ann = rent(cast.ann, cast.crew, [batteries(4), lens("5123O")])
    _ = ann.take_back([batteries(3), lens("51230")])
    ann.pay(at: 1)
    _ = (ann.charge(), rent(cast.ann, add_party("other", "crew"), [lens("51230")]))
    for client in [cast.ann.client, cast.crew.client] {
      expect ann.send_correction(client, mend_typo()).status() == 403
    }

    expect ann.send_correction(support(), mend_typo(), "key").status() == 200
    expect ann.shortages() == ["payment_asked", "voided"] and ann.shortages("id") == ["1", "2"]
    expect ann.surpluses() == ["voided"] and charge_statuses() == ["reversed", "offered"]
    expect column(support(), "/support/unresolved-pieces", "id") == ["1"]

    lines = support().get("/bookings/1/sheets")
    expect lines.text_at("items.3.sheet") == "handover" and not lines.contains("5123O")
    expect lines.text_at("items.3.serial") == "51230"
    listed = cast.crew.client.get("/bookings/1/corrections")
    expect listed.int_at("items.size") == 1 and listed.text_at("items.0.reason") == "A letter O"
    expect listed.text_at("items.0.remove.0.serial") == "5123O"
    expect listed.text_at("items.0.add.0.serial") == "51230"
    expect cast.bo.client.get("/bookings/1/corrections").status() == 404

    move_clock(day * 2)
    expect_refusal(ann.send_correction(support(), mend_typo(), "key"), "already_done")
    expect book(cast.bo, cast.crew).hand_over([lens("5123O")]).status() == 200
  })
}

test "a corrected serial number is found in another lender's return" {
  with_shoot(cast => {
    (ann, bo) =
      (rent(cast.ann, cast.crew, [lens("5123O")]), rent(cast.bo, cast.crew, [batteries(4)]))
    _ = (bo.take_back([batteries(4), lens("51230")]), ann.take_back([]))
    ann.pay()
    expect ann.send_correction(support(), mend_typo()).status() == 200
    expect ann.shortages() == ["voided", "swapped"]
      and ann.shortages("serial") == ["5123O", "51230"]
    expect charge_statuses() == ["reversed"] and who_owes_whom() == ["bo>ann"]
    expect_refusal(ann.charge(at: 1), "was_found")
  })
}

test "an item's earlier sighting counts again when its last is removed" {
  with_shoot(cast => {
    (ann, one) = (rent(cast.ann, cast.crew, [lens("S-100")]), [batteries(1)])
    (bo, cy) = (rent(cast.bo, cast.crew, one), rent(cast.cy, cast.crew, one))
    _ = (
      ann.take_back([]),
      bo.take_back(one + [lens("S-100")]),
      cy.take_back(one + [lens("S-100")]),
    )
    expect who_owes_whom() == ["cy>ann"]

    expect cy.correct("return", remove: [lens("S-100")]).status() == 200
    expect ann.shortages() == ["swapped"] and who_owes_whom() == ["bo>ann"]
    expect bo.surpluses() == ["owed"] and cy.surpluses() == ["voided"]
    expect bo.correct("return", remove: [lens("S-100")]).status() == 200
    expect ann.shortages() == ["lost"]
      and ann.shortages("id") == ["1"]
      and who_owes_whom().is_empty()
    ann.pay()
  })
}

test "an item that's removed from a handover is free to go out, and then has moved on" {
  with_shoot(cast => {
    (bo, ann) = (rent(cast.bo, cast.crew, [lens("S-100")]), book(cast.ann, cast.crew))
    (s100, s101) = ([lens("S-100")], [lens("S-101")])
    expect ann.hand_over(s100).text_at("code") == "item_out"
    expect bo.send_correction(cast.bo.client, correction("handover", s100, s101)).status() == 200
    expect ann.hand_over(s100).status() == 200

    by_bo = [
      correction("handover", add: s100),
      correction("handover", s101),
      correction("return", s101),
    ].map(body => bo.send_correction(cast.bo.client, body))
    expect_refusal(by_bo[0], "item_out", "add[0]")
    expect by_bo[1].status() == 400
    expect_refusal(by_bo[2], "wrong_status")

    _ = (ann.take_back(s100), rent(cast.ann, add_party("other", "crew"), s100))
    expect_refusal(ann.correct("return", remove: s100), "moved_on", "remove[0]")
    expect_refusal(ann.correct("handover", s100, [batteries(1)]), "moved_on", "remove[0]")
  })
}

test "lenses that were wrongly on a return become a swap and a loss, which support sees" {
  with_shoot(cast => {
    both = [lens("S-100"), lens("S-200")]
    (ann, bo) = (rent(cast.ann, cast.crew, both), rent(cast.bo, cast.crew, [batteries(1)]))
    next = scenes.book_kit(cast.ann, ann.kit_id, cast.crew, 10, 12)
    _ = (bo.take_back([batteries(1), lens("S-100")]), ann.take_back(both))
    expect ann.shortages().is_empty()

    expect ann.correct("return", remove: both).status() == 200
    expect ann.shortages() == ["swapped", "lost"] and who_owes_whom() == ["bo>ann"]
    expect column(support(), "/support/unresolved-pieces", "serial") == ["S100", "S200"]
    incomplete = support().get("/support/incomplete-bookings")
    expect incomplete.int_at("items.0.id") == next.id
    expect incomplete.json_at("items.0.shortage_ids") == "[1,2]"
  })
}

test "no correction undoes an item's confirmed transfer" {
  with_shoot(cast => {
    (a, one) = ([lens("A")], [batteries(1)])
    (ann, bo) = (rent(cast.ann, cast.crew, a[..] + one), rent(cast.bo, cast.crew, one))
    _ = (ann.take_back(one), bo.take_back(one[..] + a))
    expect cast.ann.confirm(1, "A").status() == 204
    before = records_of([ann, bo])
    expect_refusal(ann.correct("handover", remove: a), "already_delivered", "remove[0]")
    expect_refusal(ann.correct("return", add: a), "already_delivered", "add[0]")
    expect_refusal(bo.correct("return", remove: one[..] + a), "already_delivered", "remove[1]")
    expect_refusal(bo.correct("handover", add: a), "already_delivered", "add[0]")
    expect records_of([ann, bo]) == before
  })
}

test "a correction of more items than one batch keeps its lines' order, and names the first fault" {
  with_shoot(cast => {
    many = List.filled_by(database.batch_size + 2, at => lens("N{at}"))
    (ann, bo) =
      (rent(cast.ann, cast.crew, many + [batteries(1)]), rent(cast.bo, cast.crew, [lens("B")]))
    _ = (bo.take_back([lens("B")]), ann.take_back(many + [batteries(1)]))
    expect ann.correct("return", remove: many[..1] + [batteries(1)] + many[1..]).status() == 200
    expect ann.shortages("model_id")[..3] == ["2", "1", "2"]

    expect bo.correct("return", add: many).status() == 200
    for at in [database.batch_size, database.batch_size + 1] {
      expect cast.ann.confirm(at + 2, "N{at}").status() == 204
    }

    field = "remove[{database.batch_size}]"
    expect_refusal(bo.correct("return", remove: many), "already_delivered", field)
  })
}

// ## An added item counts from when its sheet was first recorded

test "an item that's added to an earlier return doesn't take the transfer from a later one" {
  with_shoot(cast => {
    (ann, one) = (rent(cast.ann, cast.crew, [lens("A")]), [batteries(1)])
    (bo, cy) = (rent(cast.bo, cast.crew, one), rent(cast.cy, cast.crew, one))
    _ = (ann.take_back([]), bo.take_back(each<List<Text>>([], [batteries(1)])))
    _ = cy.take_back([batteries(1), lens("A")])
    expect bo.correct("return", add: [lens("A")]).status() == 200
    expect bo.surpluses() == ["seen_elsewhere"] and who_owes_whom() == ["cy>ann"]

    // Nor does it look like the last sighting to a kit that comes back afterward.
    expect ann.correct("return", add: [lens("A")]).status() == 200
    cy.release()
    _ = rent(cast.ann, cast.crew, [lens("A")]).take_back([])
    expect ann.shortages() == ["voided"] and who_owes_whom() == ["cy>ann"]
  })
}

test "handovers after its return never stop an item being added to a booking's handover" {
  with_shoot(cast => {
    (ann, a) = (rent(cast.ann, cast.crew, [batteries(1)]), [lens("A")])
    is_late = each(false, true)
    _ = ann.take_back(if is_late { [batteries(1)] } else { [batteries(1), lens("A")] })
    if is_late { _ = ann.take_back_late(a) }

    move_clock(day * 2)
    next = rent(cast.ann, cast.crew, a, 5, 7)
    fate = each("out", "back", "paid")
    if fate == "back" { _ = next.take_back(a) }
    if fate == "paid" { _ = (next.take_back([]), next.pay()) }

    expect ann.correct("handover", add: a).status() == 200
    expect ann.surpluses() == [if is_late { "delivered" } else { "voided" }]
    expect ann.shortages().join("") == if is_late { "recovered" } else { "" }
    expect next.shortages().join("") == if fate == "paid" { "paid" } else { "" }
    if fate == "out" { _ = (next.take_back([]), next.pay()) }
  })
}

test "a handover from before its return does stop that" {
  with_shoot(cast => {
    (ann, a) = (rent(cast.ann, cast.crew, [batteries(1)]), [lens("A")])
    bo = rent(cast.bo, cast.crew, a)
    _ = ann.take_back(a)
    expect_refusal(ann.correct("handover", add: a), "item_out", "add[0]")
    _ = bo.take_back([])
    expect_refusal(ann.correct("handover", add: a), "item_missing", "add[0]")
    _ = bo.take_back_late(a)
    expect_refusal(ann.correct("handover", add: a), "moved_on", "add[0]")
  })
}

test "a late handover's transfer stands when its giver turns out to have lent the item" {
  with_shoot(cast => {
    (bo, a) = (rent(cast.bo, cast.crew, [batteries(1)]), [lens("A")])
    _ = (bo.take_back([batteries(1), lens("A")]), rent(cast.ann, cast.crew, a).take_back([]))
    if each(false, true) { _ = cast.ann.confirm(1, "A") }

    before = records_of([])
    expect bo.correct("handover", add: a).status() == 200
    expect records_of([]) == before
  })
}

test "a surplus that only a false shortage made is voided with it" {
  with_shoot(cast => {
    (bo, a) = (rent(cast.bo, cast.crew, [lens("A")]), [lens("A")])
    _ = bo.take_back(a)
    ann = rent(cast.ann, cast.crew, [batteries(1), lens("A")])
    _ = ann.take_back([batteries(1)])
    expect bo.surpluses() == ["owed"]
    expect ann.correct("handover", remove: a).status() == 200
    expect bo.surpluses() == ["voided"] and who_owes_whom().is_empty()
  })
}

test "an item that's added to a handover is found in any return since, even if it was released" {
  with_shoot(cast => {
    ann = rent(cast.ann, cast.crew, [batteries(1)])
    (holder, status) = each((cast.ann, "recovered"), (cast.bo, "swapped"))
    over = rent(holder, add_party("other", "crew"), [batteries(1)])
    _ = over.take_back([batteries(1), lens("A")])
    expect try_to_release(1).status() == 204

    is_back_first = each(false, true)
    if is_back_first { _ = ann.take_back([batteries(1)]) }
    expect ann.correct("handover", add: [lens("A")]).status() == 200
    if not is_back_first { _ = ann.take_back([batteries(1)]) }
    expect ann.shortages() == [status] and over.surpluses()[0] == "released"
  })
}

test "no correction has two bookings owe one item, for which two crews could be charged" {
  with_shoot(cast => {
    (ann, bo) = (rent(cast.ann, cast.crew, [lens("A")]), rent(cast.bo, cast.crew, [batteries(1)]))
    _ = ann.take_back([lens("A")])
    expect bo.correct("handover", add: [lens("A")]).status() == 200
    expect_refusal(ann.correct("return", remove: [lens("A")]), "moved_on", "remove[0]")
    expect bo.take_back([batteries(1)]).status() == 200
    expect_refusal(ann.correct("return", remove: [lens("A")]), "moved_on", "remove[0]")
    expect who_owes_whom() == ["ann>bo"]
  })
}

test "an item that came home in another kit and went out again isn't added to its own return" {
  with_shoot(cast => {
    (a, one) = ([lens("A")], [batteries(1)])
    first = rent(cast.ann, cast.crew, a)
    _ = rent(cast.ann, cast.crew, one).take_back(one[..] + a)

    // The first kit's return is recorded late, so the lens only gets on this handover afterward.
    next = rent(cast.ann, add_party("other", "crew"), one)
    expect first.take_back([]).status() == 200 and first.shortages() == ["recovered"]
    expect next.correct("handover", add: a).status() == 200

    is_back_first = each(false, true)
    if is_back_first { _ = next.take_back(one) }
    reply = first.correct("return", add: a)
    if not is_back_first { _ = next.take_back(one) }
    expect next.shortages() == ["lost"]
    expect_refusal(reply, "moved_on", "add[0]")
  })
}

test "an item that came home in another kit can be added to its own return until it's lent again" {
  with_shoot(cast => {
    (first, second) =
      (rent(cast.ann, cast.crew, [lens("A")]), rent(cast.ann, cast.crew, [batteries(1)]))
    _ = (second.take_back([batteries(1), lens("A")]), first.take_back([]))
    expect first.correct("return", add: [lens("A")]).status() == 200
    expect first.shortages() == ["voided"]
  })
}
