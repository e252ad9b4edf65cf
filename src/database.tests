// No route should be able to break these rules, so the tests write to the tables themselves.
import keys { KeyChecks }
import sql { Sql }
import server/scenarios
import server/test_db
import ./scenes { batteries, lens, rent, with_cast }

with scenarios
with Keys, KeyChecks = scenes.test_keys()

// Shortage 1 is a battery that's found as surplus 1. 2 is a battery that's paid for, 3 is a lost
// battery and 4 is the lost lens A. Surplus 2 is the unclaimed lens X.
fn with_tangle(scene: fn()) {
  with_cast(cast => {
    ann = rent(cast.ann, cast.crew, [batteries(3), lens("A")])
    bo = rent(cast.bo, cast.crew, [batteries(1)])
    _ = (ann.take_back([]), bo.take_back([batteries(2), lens("X")]))
    _ = cast.crew.decide(ann.charge(at: 1), "agree")
    scene()
  })
}

// Returns why the database refused these statements, or "saved".
fn outcome(statements: [Sql]) -> Text {
  with db.Pool = db.new_pool(), db.Db = test_db.of_scene() {
    db.transaction(tx => {
      for statement in statements { tx.execute(db.unchecked(statement)) }
    }) catch e {
      return e.operator_message()
    }
  }

  "saved"
}

test "the database refuses to charge for a piece that's found, or to charge twice" {
  with_tangle(() => {
    expect outcome(["insert into charge (shortage_id, cents) values (1, 1)"])
      .contains("charged_only_while_lost")
    expect outcome(["update shortage set state = 'missing', surplus_id = null where id = 1"])
      .contains("found_stays_found")
    expect outcome(["insert into charge (shortage_id, cents, status) values (2, 1, 'agreed')"])
      .contains("piece_is_charged_once")

    offer: List<Sql> = [
      "update shortage set state = 'offered' where id = 3",
      "insert into charge (shortage_id, cents) values (3, 1)",
    ]
    overlooked: Sql = "insert into surplus (booking_id, model_id) values (2, 1)"
    expect outcome(offer + [overlooked]).contains("not_offered_if_found")
    expect outcome(offer) == "saved"
    expect outcome([
      overlooked,
      "update shortage set state = 'paid' where id = 3",
      "update charge set status = 'agreed' where shortage_id = 3",
    ]).contains("not_agreed_if_found")
  })
}

test "the database refuses to use a surplus twice, or to settle an item with anything else" {
  with_tangle(() => {
    expect outcome(["update shortage set state = 'found', surplus_id = 1 where id = 3"])
      .contains("surplus_cancels_one_shortage")
    expect outcome([
      "update surplus set state = 'owed' where id = 2",
      "update shortage set state = 'found', surplus_id = 2 where id = 4",
    ]).contains("canceled_by_the_same_piece")
    expect outcome(["update shortage set state = 'recovered' where id = 4"])
      .contains("found_as_a_surplus")
    expect outcome(["update shortage set state = 'paid' where id = 4"])
      .contains("charged_only_while_lost")
  })
}
