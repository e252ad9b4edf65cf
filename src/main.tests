// Tests of the whole service against what really happened to the pieces.
import json { Json }
import keys { KeyChecks }
import tasks
import server/scenarios { day, move_clock }
import ./scenes {
  Cast, Party, Rental, add_party, batteries, book, column, lens, rent, support, with_cast,
}

with scenarios
with Keys, KeyChecks = scenes.test_keys()

type Owner = Int where 0 <= it < 3
type Fate = lost | in_bag(Owner) | in_side_pocket(Owner)
data Thing { owner: Owner, is_lens: Bool, fate: Fate }
type Things = List<Thing> where it.size <= 8

// A lens's serial number is its position.
fn lines_for(things: [Thing], is_listed: fn(Thing) -> Bool) -> List<Text> {
  var lines = List<Text>()
  for at, thing in things {
    if is_listed(thing) {
      lines.push(if thing.is_lens { lens("{at}") } else { batteries(1) })
    }
  }

  lines
}

// Each lender charges for all that they can, and the crew agrees to everything.
fn charge_everything(cast: Cast, rental: Rental) {
  for at in 0..rental.shortages().size {
    charge = rental.charge(at)
    if charge.status() == 201 { expect cast.crew.decide(charge, "agree").status() == 200 }
  }
}

test "the crew pays for just what it lost, and each lender ends up whole" (drawn: Things) {
  set_time_limit(5m)
  with_cast(cast => {
    // Every kit has at least one battery, which comes back in its own bag.
    things = drawn + List.filled_by(3, i => Thing { owner: i, is_lens: false, fate: :in_bag(i) })
    lenders = [cast.ann, cast.bo, cast.cy]
    rentals = List.filled_by(3, i => {
      rent(lenders[i], cast.crew, lines_for(things, thing => thing.owner == i))
    })

    for i, rental in rentals {
      expect rental.take_back(lines_for(things, thing => thing.fate == :in_bag(i))).status() == 200
      charge_everything(cast, rental)
    }

    for rental in rentals { charge_everything(cast, rental) }

    for i, rental in rentals {
      late = lines_for(things, thing => thing.fate == :in_side_pocket(i))
      if not late.is_empty() { expect rental.take_back_late(late).status() == 200 }
    }

    // Where each thing is, as the lenders follow the proposals.
    var places = things.map(thing => match thing.fate {
      :lost => none
      :in_bag(i) | :in_side_pocket(i) => some(lenders[i].id)
    })

    for transfer in json.decode<Transfers>(support().get("/transfers").body).items {
      carry(things, edit places, transfer)
      taker = lenders.first_where(lender => lender.id == transfer.to_lender_id)
        else panic("it's for one of the three")
      arrival = json.encode(Arrival { serial: transfer.serial })
      expect taker.client.post("/transfers/{transfer.id}/confirm", arrival).status() == 204
    }

    lost = things.count(thing => thing.fate == :lost)
    expect column(support(), "/charges?status=agreed", "id").size == lost
    expect column(support(), "/support/unresolved-pieces", "id").is_empty()
    for i, rental in rentals { expect_whole(things, places, i, rental) }
  })
}

data Transfer { id: Int, serial: Text? = none, from_lender_id: Int, to_lender_id: Int }
data Transfers is Json { items: List<Transfer> }
data Arrival is Json { serial: Text? }

fn carry(things: [Thing], edit places: List<Int?>, transfer: Transfer) {
  expect transfer.from_lender_id != transfer.to_lender_id
  for at, thing in things {
    serial = if thing.is_lens { some("{at}") } else { none }
    if serial == transfer.serial and places[at] == transfer.from_lender_id {
      places[at] = transfer.to_lender_id
      return
    }
  }

  panic("a lender was asked for a piece that they don't have")
}

// The lender has each lens that wasn't lost, and as many batteries as they lent or were paid for.
fn expect_whole(things: [Thing], places: [Int?], owner: Int, rental: Rental) {
  (statuses, models) = (rental.shortages(), rental.shortages("model_id"))
  var batteries_owed = 0
  for at, status in statuses {
    if status == "paid" and models[at] == "1" { batteries_owed -= 1 }
  }

  for at, thing in things {
    is_here = places[at] == rental.lender.id
    if thing.is_lens {
      expect is_here == (thing.owner == owner and thing.fate != :lost)
    } else {
      if thing.owner == owner { batteries_owed += 1 }
      if is_here { batteries_owed -= 1 }
    }
  }

  expect batteries_owed == 0
}

// A lens is in one return a day, while Ann's booking of it starts and her handover is recorded.
// Those two each come before that day's return. Ann is lender 0, and has other kits too.
type Day = Int where 0 <= it <= 3
type Way = in_return | in_late_return | lent_out | lent_out_and_back_late
data Sighting { lender: Owner, way: Way, is_other_crew: Bool }
type Sightings = List<Sighting> where it.size <= 3

test "a lens is charged only if it's lost, whenever its handover is recorded" (
  sightings: Sightings,
  starts_on: Day,
  recorded_on: Day,
) {
  set_time_limit(5m)
  with_cast(cast => {
    (lenders, other) = ([cast.ann, cast.bo, cast.cy], add_party("other", "crew"))
    ann = book(cast.ann, cast.crew, 1 + starts_on, 9)
    var holder: Int? = none  // the last lender to have it since the rental began
    var was_lent = false     // whether it had gone out with that lender's kit
    for today in 0..=3 {
      if today == recorded_on { expect ann.hand_over([lens("A")]).status() == 200 }
      if sightings.get(today) is some(seen) {
        crew = if seen.is_other_crew { other } else { cast.crew }
        was_lent = record(seen.way, lenders[seen.lender], crew)
        expect was_lent == (seen.way is :lent_out | :lent_out_and_back_late and today < recorded_on)
        if today >= min(starts_on, recorded_on) { holder = seen.lender }

        // If Ann had it before she recorded the handover, she could have sent it out again.
        if seen.lender == 0 and today < recorded_on { holder = none }
      }

      move_clock(day)
    }

    expect ann.take_back([]).status() == 200
    charge_everything(cast, ann)
    (status, givers): (Text, List<Text>) = match holder {
      none => ("paid", [])
      some(0) => ("recovered", [])
      some(_) if was_lent => ("lost", [])  // It's nobody's surplus, but isn't charged either.
      some(i) => ("swapped", ["{lenders[i].id}"])
    }

    expect ann.shortages() == [status]
    expect column(support(), "/transfers", "from_lender_id") == givers
  })
}

// Puts the lens in one of this lender's returns, and says whether it was on their handover too.
fn record(way: Way, lender: Party, crew: Party) -> Bool {
  rental = book(lender, crew)
  was_lent = way is :lent_out | :lent_out_and_back_late
    and rental.hand_over([batteries(1), lens("A")]).status() == 200
  if not was_lent { expect rental.hand_over([batteries(1)]).status() == 200 }

  reply = match way {
    :in_return | :lent_out => rental.take_back([batteries(1), lens("A")])
    :in_late_return | :lent_out_and_back_late => {
      _ = rental.take_back([batteries(1)])
      rental.take_back_late([lens("A")])
    }
  }

  expect reply.status() == 200
  was_lent
}

test "whatever fails, returns that are sent again are counted once" {
  set_time_limit(5m)
  with_cast(cast => {
    rentals = [cast.ann, cast.bo].map(lender => rent(lender, cast.crew, [batteries(2)]))
    _ = rentals[1].take_back([batteries(2)])
    _ = simulate(() => send_returns(rentals))

    replies = send_returns(rentals)
    expect replies[0].status() == 200 or replies[0].text_at("code") == "wrong_status"
    expect replies[1].status() == 200
    expect rentals[0].shortages() == ["swapped", "lost"] and rentals[1].surpluses() == ["owed"]
  })
}

fn send_returns(rentals: [Rental]) -> List<scenarios.Reply> {
  tasks.map_index(2, i => {
    if i == 0 { rentals[0].take_back([]) } else { rentals[1].take_back_late([batteries(1)]) }
  })
}
