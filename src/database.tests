// No route should be able to break these rules, so the tests write to the tables themselves.
import keys { KeyChecks }
import sql { Sql }
import server/scenarios { day, move_clock }
import server/test_db
import ./scenes { add_party, batteries, book, lens, rent, with_cast }

with scenarios
with Keys, KeyChecks = scenes.test_keys()

// Shortage 1 is a battery that's found as surplus 1. 2 is a battery that's paid for, 3 is a lost
// battery and 4 is the lost lens A. Surplus 2 is the unclaimed lens X.
fn with_tangle(scene: fn()) {
  with_cast(cast => {
    ann = rent(cast.ann, cast.crew, [batteries(3), lens("A")])
    bo = rent(cast.bo, cast.crew, [batteries(1)])
    _ = (ann.take_back([]), bo.take_back([batteries(2), lens("X")]))
    _ = cast.crew.decide(ann.charge(at: 1), "agree")
    scene()
  })
}

// Returns why the database refused these statements, or "saved".
fn outcome(statements: [Sql]) -> Text {
  with db.Pool = db.new_pool(), db.Db = test_db.of_scene() {
    db.transaction(tx => {
      for statement in statements { tx.execute(db.unchecked(statement)) }
    }) catch e {
      return e.operator_message()
    }
  }

  "saved"
}

test "the database refuses to charge for a piece that's found, or to charge twice" {
  with_tangle(() => {
    expect outcome(["insert into charge (shortage_id, cents) values (1, 1)"])
      .contains("charged_only_while_lost")
    expect outcome(["update shortage set state = 'missing', surplus_id = null where id = 1"])
      .contains("found_stays_found")
    expect outcome(["insert into charge (shortage_id, cents, status) values (2, 1, 'agreed')"])
      .contains("piece_is_charged_once")

    offer: List<Sql> = [
      "update shortage set state = 'offered' where id = 3",
      "insert into charge (shortage_id, cents) values (3, 1)",
    ]
    overlooked: Sql = "insert into surplus (booking_id, model_id) values (2, 1)"
    expect outcome(offer + [overlooked]).contains("not_offered_if_found")
    expect outcome(offer) == "saved"
    expect outcome([
      overlooked,
      "update shortage set state = 'paid' where id = 3",
      "update charge set status = 'agreed' where shortage_id = 3",
    ]).contains("not_agreed_if_found")
  })
}

test "the database refuses to use a surplus twice, or to settle an item with anything else" {
  with_tangle(() => {
    expect outcome(["update shortage set state = 'found', surplus_id = 1 where id = 3"])
      .contains("surplus_cancels_one_shortage")
    expect outcome([
      "update surplus set state = 'owed' where id = 2",
      "update shortage set state = 'found', surplus_id = 2 where id = 4",
    ]).contains("canceled_by_the_same_piece")
    expect outcome(["update shortage set state = 'recovered' where id = 4"])
      .contains("found_as_a_surplus")
    expect outcome(["update shortage set state = 'paid' where id = 4"])
      .contains("charged_only_while_lost")
  })
}

// ## Charges are checked against the sheets

// These skip the server's own checks.
fn offer_for(shortage_id: Int) -> List<Sql> {
  [
    "update shortage set state = 'offered' where id = {shortage_id}",
    "insert into charge (shortage_id, cents) values ({shortage_id}, 1)",
  ]
}

fn agreement_to(shortage_id: Int) -> List<Sql> {
  [
    "update shortage set state = 'paid' where id = {shortage_id}",
    "update charge set status = 'agreed' where shortage_id = {shortage_id}",
  ]
}

// Lists the lens A as shortage 1, as a return would if it overlooked where the lens is.
fn lens_listed_as_lost(booking_id: Int) -> Sql {
  "insert into shortage (id, booking_id, model_id, serial) values (1, {booking_id}, 2, 'A')"
}

// Puts a piece on a late return of booking 2, as if no surplus were made, or it was closed at once.
fn unnoticed(model_id: Int, serial: Text? = none) -> Sql {
  """
    insert into sheet_line (booking_id, sheet, model_id, serial, count, recorded_by)
    values (2, 'late_return', {model_id}, {serial}, 1, 1)
    """
}

test "the database refuses to charge for an item that's on a return, with no surplus to show it" {
  with_tangle(() => {
    expect outcome(offer_for(4) + [unnoticed(2, "A")]).contains("item_is_on_no_sheet")
    expect outcome(offer_for(4) + [unnoticed(2, "B")]) == "saved"
    expect outcome(agreement_to(4) + [unnoticed(2, "A")]).contains("item_is_on_no_sheet")
    expect outcome(agreement_to(4)) == "saved"
  })
}

test "the database refuses to charge for more batteries than the shoot's sheets lack" {
  with_tangle(() => {
    expect outcome(offer_for(3) + [unnoticed(1)]).contains("count_is_short_on_sheets")
    expect outcome(offer_for(3)) == "saved"
    expect outcome(agreement_to(3) + [unnoticed(1)]).contains("count_is_short_on_sheets")
    expect outcome(agreement_to(3)) == "saved"

    listed_twice: Sql = "insert into shortage (id, booking_id, model_id) values (9, 1, 1)"
    expect outcome([listed_twice] + offer_for(9)).contains("count_is_short_on_sheets")
  })
}

test "the database refuses to charge for an item that another lender lent out and got back" {
  with_cast(cast => {
    // Bo's return is during Ann's rental only if that starts on the first day.
    (from_day, verdict) = each((1, "item_is_on_no_sheet"), (2, "saved"))
    ann = book(cast.ann, cast.crew, from_day)
    _ = rent(cast.bo, add_party("other", "crew"), [lens("A")]).take_back([lens("A")])
    move_clock(day * 2)
    _ = ann.hand_over([lens("A")])
    expect outcome([lens_listed_as_lost(ann.id)]) == "saved"
    expect outcome(offer_for(1)).contains(verdict)
  })
}

test "the database refuses to charge for an item whose surplus was closed or released" {
  with_cast(cast => {
    _ = rent(cast.bo, cast.crew, [batteries(1)]).take_back([batteries(1), lens("A")])
    ann = rent(cast.ann, cast.crew, [lens("A")])
    closed: Text = each("seen_elsewhere", "released")
    expect outcome(["update surplus set state = {closed}"]) == "saved"
    expect outcome([lens_listed_as_lost(ann.id)]) == "saved"
    expect outcome(offer_for(1)).contains("item_is_on_no_sheet")
  })
}

test "the database refuses to let a payment stand once its item is on a return" {
  with_tangle(() => {
    expect outcome(offer_for(4)) == "saved" and outcome(agreement_to(4)) == "saved"
    expect outcome([unnoticed(2, "A")]).contains("item_on_a_return_is_found")
  })
}

test "the database refuses to change a sheet" {
  with_tangle(() => {
    expect outcome(["update sheet_line set count = 9 where id = 1"]).contains("never_edited")
    expect outcome(["delete from sheet_line where id = 1"]).contains("never_deleted")
  })
}

// ## Corrections

fn correction(id: Int) -> Sql {
  """
    insert into correction (id, booking_id, sheet, removed, added, reason, recorded_by, key_hash)
    values ({id}, 1, 'handover', '[]', '[]', 'A slip', 1, int8send({id}))
    """
}

// Line 1 has the batteries on Ann's handover.
fn battery_removed() -> List<Sql> {
  [correction(1), "update sheet_line set removed = 1, correction_id = 1 where id = 1"]
}

test "the database lets only a correction remove a piece, and keeps what was first written" {
  with_tangle(() => {
    expect outcome(["update sheet_line set removed = 1 where id = 1"]).contains("never_edited")
    rewrite: Sql = "update sheet_line set count = 9, removed = 1, correction_id = 1 where id = 1"
    expect outcome([correction(1), rewrite]).contains("never_edited")
    expect outcome(battery_removed()) == "saved"

    revival: Sql = "update sheet_line set removed = 0, correction_id = 2 where id = 1"
    expect outcome([correction(2), revival]).contains("never_edited")
    expect outcome(["update correction set reason = 'None'"]).contains("never_edited")
    expect outcome([correction(2), "delete from correction where id = 2"]).contains("never_deleted")
  })
}

test "the database checks a charge against the sheets as corrected" {
  with_tangle(() => {
    expect outcome(battery_removed() + offer_for(3)).contains("count_is_short_on_sheets")
    expect outcome(offer_for(3)) == "saved"
  })
}

test "the database doesn't count a sighting that a correction removed" {
  with_cast(cast => {
    _ = rent(cast.bo, cast.crew, [batteries(1)]).take_back([batteries(1), lens("A")])
    ann = rent(cast.ann, cast.crew, [lens("A")])
    expect outcome(["update surplus set state = 'released'", lens_listed_as_lost(ann.id)])
      == "saved"
    expect outcome(offer_for(1)).contains("item_is_on_no_sheet")
    removal: Sql = "update sheet_line set removed = 1, correction_id = 1 where id = 3"
    expect outcome([correction(1), removal] + offer_for(1)) == "saved"
  })
}

// Voids shortage 1, which surplus 1 cancels, and frees that surplus.
fn pair_voided() -> List<Sql> {
  [
    correction(1),
    "update shortage set state = 'voided', surplus_id = null, correction_id = 1 where id = 1",
    "update surplus set state = 'unclaimed', correction_id = 1 where id = 1",
  ]
}

test "the database lets a correction void a shortage, for good, and with no charge left" {
  with_tangle(() => {
    expect outcome(["update shortage set state = 'voided' where id = 2"])
      .contains("charged_only_while_lost")
    expect outcome(pair_voided()) == "saved"
    expect outcome(["update surplus set state = 'voided' where id = 1"]) == "saved"
    revival: Sql = "update shortage set state = 'missing', correction_id = 2 where id = 1"
    expect outcome([correction(2), revival]).contains("voided_is_final")
    reopening: Sql = "update surplus set state = 'unclaimed', correction_id = 2 where id = 1"
    expect outcome([correction(2), reopening]).contains("closed_surplus_stays_closed")
  })
}

test "the database refuses to undo a confirmed transfer, even for a correction" {
  with_tangle(() => {
    expect outcome([
      "update shortage set state = 'recovered' where id = 1",
      "update surplus set state = 'delivered' where id = 1",
    ]) == "saved"
    expect outcome(pair_voided()).contains("confirmed_transfer_stands")
    surplus_voided: Sql = "update surplus set state = 'voided', correction_id = 1 where id = 1"
    expect outcome([correction(1), surplus_voided]).contains("canceled_by_the_same_piece")
  })
}

test "the database refuses to have an item short twice, unless one is voided" {
  with_tangle(() => {
    again: Sql = "insert into shortage (booking_id, model_id, serial) values (2, 2, 'A')"
    expect outcome([again]).contains("item_is_short_once")
    expect outcome([again, "update shortage set state = 'voided' where id = 4"]) == "saved"
  })
}

// Adds a battery to a late return of Bo's, as surplus 9, which is released.
fn battery_released() -> List<Sql> {
  [
    unnoticed(1),
    "insert into surplus (id, booking_id, model_id, state) values (9, 2, 1, 'released')",
  ]
}

test "the database refuses to charge for a battery that a released one would cancel" {
  with_tangle(() => {
    expect outcome(battery_released() + offer_for(3)).contains("count_is_short_on_sheets")
    expect outcome(offer_for(3)) == "saved"
    expect outcome(battery_released() + agreement_to(3)).contains("count_is_short_on_sheets")
    expect outcome(agreement_to(3)) == "saved"
  })
}

test "the database lets only a shortage reopen a released battery, and none an item" {
  with_tangle(() => {
    expect outcome(battery_released()) == "saved"
    pair: List<Sql> = [
      "update surplus set state = 'owed' where id = 9",
      "update shortage set state = 'found', surplus_id = 9 where id = 3",
    ]
    expect outcome(pair[..1]).contains("release_gives_way_to_a_shortage")
    freed: Sql = "update surplus set state = 'unclaimed', correction_id = 1 where id = 9"
    expect outcome([correction(1), freed]).contains("closed_surplus_stays_closed")
    expect outcome(pair) == "saved"

    expect outcome([
      "insert into surplus (id, booking_id, model_id, serial, state) values (8, 2, 2, 'A', 'released')",
      "update surplus set state = 'owed' where id = 8",
      "update shortage set state = 'found', surplus_id = 8 where id = 4",
    ]).contains("closed_surplus_stays_closed")
  })
}

// ## Old sightings

test "the database refuses a handover that leaves an older sighting open" {
  with_cast(cast => {
    // Bo's return is from before Ann's rental only if that starts on the second day.
    (from_day, verdict) = each((1, "saved"), (2, "handover_closes_old_sightings"))
    _ = rent(cast.bo, cast.crew, [batteries(1)]).take_back([batteries(1), lens("A")])
    _ = book(cast.ann, cast.crew, from_day)
    move_clock(day * 2)
    expect outcome([
      """
        insert into sheet_line (booking_id, sheet, model_id, serial, count, recorded_by)
        values (2, 'handover', 2, 'A', 1, 1)
        """,
      "update booking set status = 'out', handed_over_at = now() where id = 2",
    ]).contains(verdict)
  })
}

test "the database refuses to explain a loss by a surplus that's closed" {
  with_cast(cast => {
    _ = rent(cast.bo, cast.crew, [batteries(1)]).take_back([batteries(1), lens("A")])
    _ = rent(cast.ann, cast.crew, [lens("A")], 2).take_back([])
    pair: Sql = "update shortage set state = 'found', surplus_id = 1"
    expect outcome([pair]).contains("canceled_by_the_same_piece")
    expect outcome([pair, "update surplus set state = 'owed'"])
      .contains("closed_surplus_stays_closed")
  })
}

// ## Offsets

// Shortages 1 and 2 are batteries that Bo owes Ann, and 3 is one that she owes him. 4 is a cable
// that she owes him, 5 a battery that she owes Cy and 6 one that Cy owes Bo. 7 and 8 are lenses of
// Ann's and Bo's that each other has.
fn with_debts(scene: fn()) {
  with_cast(cast => {
    cable = scenes.add_model("Cable", "count")
    _ = (cast.bo.owes(cast.ann, 2), cast.ann.owes(cast.bo), cast.ann.owes(cast.bo, model_id: cable))
    _ = (cast.ann.owes(cast.cy), cast.cy.owes(cast.bo))
    (ann, bo) = (rent(cast.ann, cast.crew, [lens("A")]), rent(cast.bo, cast.crew, [lens("B")]))
    _ = (ann.take_back([lens("B")]), bo.take_back([lens("A")]))
    scene()
  })
}

fn half_offset(id: Int, against_id: Int) -> List<Sql> {
  [
    """
      update shortage set state = 'recovered', offset_at = now(), offset_against_id = {against_id}
      where id = {id}
      """,
    "update surplus set state = 'delivered' where id = (select surplus_id from shortage where id = {id})",
  ]
}

fn offset(id: Int, against_id: Int) -> List<Sql> {
  half_offset(id, against_id) + half_offset(against_id, id)
}

test "the database refuses an offset unless it settles two counted pieces that would cross" {
  with_debts(() => {
    expect outcome(half_offset(1, 3)).contains("offset_settles_both_once")
    for other in [1, 2, 4, 5, 6] {
      expect outcome(offset(1, other)).contains("offset_settles_both_once")
    }

    expect outcome(offset(7, 8)).contains("offset_recovers_a_counted_piece")
    expect outcome([
      "update shortage set offset_at = now(), offset_against_id = 4 - id where id in (1, 3)",
    ]).contains("offset_recovers_a_counted_piece")
    expect outcome(offset(1, 3)) == "saved"
  })
}

test "the database refuses to offset a transfer that's settled, or to undo an offset" {
  with_debts(() => {
    expect outcome([
      "update shortage set state = 'recovered' where id = 1",
      "update surplus set state = 'delivered' where id = 1",
    ]) == "saved"
    expect outcome(offset(1, 3)).contains("offset_settles_both_once")
    expect outcome(offset(2, 3)) == "saved"
    expect outcome(half_offset(1, 3)).contains("offset_settles_both_once")
    expect outcome(["update shortage set offset_at = null, offset_against_id = null"])
      .contains("offset_settles_both_once")
  })
}
