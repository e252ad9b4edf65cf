// Tests of the whole service against what really happened to the pieces.
import json { Json }
import keys { KeyChecks }
import tasks
import server/scenarios { day, move_clock }
import ./scenes {
  Cast, Party, Rental, add_party, batteries, book, column, lens, rent, support, with_cast,
}

with scenarios
with Keys, KeyChecks = scenes.test_keys()

type Owner = Int where 0 <= it < 3
type Fate = lost | in_bag(Owner) | in_side_pocket(Owner)
data Thing { owner: Owner, is_lens: Bool, fate: Fate }
type Things = List<Thing> where it.size <= 8

// A lens's serial number is its position.
fn lines_for(things: [Thing], is_listed: fn(Thing) -> Bool) -> List<Text> {
  var lines = List<Text>()
  for at, thing in things {
    if is_listed(thing) {
      lines.push(if thing.is_lens { lens("{at}") } else { batteries(1) })
    }
  }

  lines
}

// The lender charges for all that they can, and the crew agrees to everything. Returns how many
// charges that made.
fn charge_everything(cast: Cast, rental: Rental) -> Int {
  var charged = 0
  for id in rental.shortages("id") {
    charge = rental.lender.client.post("/shortages/{id}/charges", `{"cents":9000}`)
    if charge.status() == 409 { continue }
    expect charge.status() == 201 and cast.crew.decide(charge, "agree").status() == 200
    charged += 1
  }

  charged
}

// The three kits went out together, but each one's papers reach the service in their own time.
type Paper = booking | handover | return_ | late_return
type Step = next_paper(Owner) | follow_transfers
type Steps = List<Step> where it.size <= 12

data Desk { lender: Party, rental: Rental? = none, papers: List<Paper> = [] }

// `places` has the lender who holds each thing, once it's on a sheet.
data Shoot { cast: Cast, things: List<Thing>, desks: List<Desk>, places: List<Int?> }

test "the crew pays for just what it lost, and each lender ends up whole" (
  drawn: Things,
  steps: Steps,
) {
  set_time_limit(5m)
  play_shoot(drawn, steps)
}

test "a tangle of lenses and batteries ends the same way, whichever lender is late" {
  set_time_limit(5m)
  things = [true, false].flat_map(is_lens => [
    Thing { owner: 0, is_lens, fate: :in_bag(1) },
    Thing { owner: 0, is_lens, fate: :in_side_pocket(2) },
    Thing { owner: 1, is_lens, fate: :lost },
    Thing { owner: 2, is_lens, fate: :in_bag(0) },
  ])

  // Two lenders finish in turn. The third has yet to be booked, or to record the handover.
  (first, second) = each((0, 1), (0, 2), (1, 0), (1, 2), (2, 0), (2, 1))
  play_shoot(
    things,
    List.filled(each(0, 1), Step.next_paper(3 - first - second))
      + List.filled(4, Step.next_paper(first))
      + List.filled(4, Step.next_paper(second))
      + [:follow_transfers],
  )
}

fn play_shoot(drawn: [Thing], steps: [Step]) {
  with_cast(cast => {
    // Every kit has at least one battery, which comes back in its own bag.
    things = drawn + List.filled_by(3, i => Thing { owner: i, is_lens: false, fate: :in_bag(i) })
    desks = [cast.ann, cast.bo, cast.cy].map(lender => Desk { lender })
    var shoot = Shoot { cast, things, desks, places: List.filled(things.size, none) }
    for step in steps {
      match step {
        :next_paper(kit) => shoot.file_next_paper(kit)
        :follow_transfers => shoot.follow_transfers()
      }
    }

    // What's left comes in the usual order, with every handover before any return.
    for paper in Paper.all {
      for kit in 0..3 {
        if not shoot.desks[kit].papers.has(paper) { shoot.file_next_paper(kit) }
      }
    }

    shoot.follow_transfers()
    lost = things.count(thing => thing.fate == :lost)
    expect column(support(), "/charges?status=agreed", "id").size == lost
    expect column(support(), "/support/unresolved-pieces", "id").is_empty()
    for kit, desk in shoot.desks { expect_whole(things, shoot.places, kit, desk.booked()) }
  })
}

fn Desk.booked(self) -> Rental { @rental else panic("the booking comes first") }
fn Desk.is_back(self) -> Bool { @papers.has(:return_) }

fn Shoot.file_next_paper(edit self, kit: Owner) {
  desk = copy @desks[kit]
  paper = Paper.all.get(desk.papers.size) else return
  match paper {
    :booking => @desks[kit].rental = book(desk.lender, @cast.crew)
    :handover => expect desk.booked()
        .hand_over(lines_for(@things, thing => thing.owner == kit))
        .status()
      == 200
    :return_ => expect desk.booked().take_back(@unpack(kit, :in_bag(kit))).status() == 200
    :late_return => {
      late = @unpack(kit, :in_side_pocket(kit))
      if not late.is_empty() { expect desk.booked().take_back_late(late).status() == 200 }
    }
  }

  @desks[kit].papers.push(paper)
  @charge_and_check()
}

// Gives this kit's lender the things that had this fate, and returns their lines.
fn Shoot.unpack(edit self, kit: Owner, fate: Fate) -> List<Text> {
  for at, thing in @things {
    if thing.fate == fate { @places[at] = @desks[kit].lender.id }
  }

  lines_for(@things, thing => thing.fate == fate)
}

// A kit that hasn't been booked yet holds nothing up, so a charge can be made and later reversed.
fn Shoot.charge_and_check(self) {
  is_waiting = @desks.any(desk => desk.rental is not none and not desk.is_back())
  for kit, desk in @desks {
    if not desk.is_back() { continue }
    charged = charge_everything(@cast, desk.booked())
    if is_waiting { expect charged == 0 }
    @expect_shortages(kit)
  }

  // What went out with the kits that are back, less what's on any return so far.
  var lenses_gone = 0, batteries_gone = 0
  for at, thing in @things {
    (is_due, is_seen) = (@desks[thing.owner].is_back(), @places[at] is not none)
    if thing.is_lens and is_due and not is_seen { lenses_gone += 1 }
    if not thing.is_lens and is_due { batteries_gone += 1 }
    if not thing.is_lens and is_seen { batteries_gone -= 1 }
  }

  paid = column(support(), "/charges?status=agreed", "id").size
  gone = lenses_gone + max(batteries_gone, 0)
  if is_waiting { expect paid <= gone } else { expect paid == gone }
}

// Just what wasn't in the kit's own bag is listed, and each lens's status says where it is.
fn Shoot.expect_shortages(self, kit: Owner) {
  rental = @desks[kit].booked()
  listed = json.decode<Shortages>(support().get("/shortages?booking_id={rental.id}").body).items
  sent = @things.count(thing => not thing.is_lens and thing.owner == kit)
  back = @things.count(thing => not thing.is_lens and thing.fate == :in_bag(kit))
  expect listed.count(short => short.serial is none) == max(sent - back, 0)

  for at, thing in @things {
    if not thing.is_lens { continue }
    statuses = listed.filter(short => short.serial == "{at}").map(short => short.status)
    if thing.owner != kit or thing.fate == :in_bag(kit) {
      expect statuses.is_empty()
    } else if @places[at] is some(holder) {
      expect statuses == [if holder == rental.lender.id { "recovered" } else { "swapped" }]
    } else {
      expect statuses is ["waiting" | "paid"]
    }
  }
}

fn Shoot.follow_transfers(edit self) {
  for transfer in json.decode<Transfers>(support().get("/transfers").body).items {
    carry(@things, edit @places, transfer)
    taker = @desks.first_where(desk => desk.lender.id == transfer.to_lender_id)
      else panic("it's for one of the three")
    arrival = json.encode(Arrival { serial: transfer.serial })
    expect taker.lender.client.post("/transfers/{transfer.id}/confirm", arrival).status() == 204
  }
}

data Shortage { serial: Text? = none, status: Text }
data Shortages is Json { items: List<Shortage> }
data Transfer { id: Int, serial: Text? = none, from_lender_id: Int, to_lender_id: Int }
data Transfers is Json { items: List<Transfer> }
data Arrival is Json { serial: Text? }

fn carry(things: [Thing], edit places: List<Int?>, transfer: Transfer) {
  expect transfer.from_lender_id != transfer.to_lender_id
  for at, thing in things {
    serial = if thing.is_lens { some("{at}") } else { none }
    if serial == transfer.serial and places[at] == transfer.from_lender_id {
      places[at] = transfer.to_lender_id
      return
    }
  }

  panic("a lender was asked for a piece that they don't have")
}

// The lender has each lens that wasn't lost, and as many batteries as they lent or were paid for.
fn expect_whole(things: [Thing], places: [Int?], owner: Int, rental: Rental) {
  (statuses, models) = (rental.shortages(), rental.shortages("model_id"))
  var batteries_owed = 0
  for at, status in statuses {
    if status == "paid" and models[at] == "1" { batteries_owed -= 1 }
  }

  for at, thing in things {
    is_here = places[at] == rental.lender.id
    if thing.is_lens {
      expect is_here == (thing.owner == owner and thing.fate != :lost)
    } else {
      if thing.owner == owner { batteries_owed += 1 }
      if is_here { batteries_owed -= 1 }
    }
  }

  expect batteries_owed == 0
}

// A lens is in one return a day, while Ann's booking of it starts and her handover is recorded.
// Those two each come before that day's return. Ann is lender 0, and has other kits too.
type Day = Int where 0 <= it <= 3
type Way = in_return | in_late_return | lent_out | lent_out_and_back_late
data Sighting { lender: Owner, way: Way, is_other_crew: Bool }
type Sightings = List<Sighting> where it.size <= 3

test "a lens is charged only if it's lost, whenever its handover is recorded" (
  sightings: Sightings,
  starts_on: Day,
  recorded_on: Day,
) {
  set_time_limit(5m)
  with_cast(cast => {
    (lenders, other) = ([cast.ann, cast.bo, cast.cy], add_party("other", "crew"))
    ann = book(cast.ann, cast.crew, 1 + starts_on, 9)
    var holder: Int? = none  // the last lender to have it since the rental began
    var was_lent = false     // whether it had gone out with that lender's kit
    for today in 0..=3 {
      if today == recorded_on { expect ann.hand_over([lens("A")]).status() == 200 }
      if sightings.get(today) is some(seen) {
        crew = if seen.is_other_crew { other } else { cast.crew }
        was_lent = record(seen.way, lenders[seen.lender], crew)
        expect was_lent == (seen.way is :lent_out | :lent_out_and_back_late and today < recorded_on)
        if today >= min(starts_on, recorded_on) { holder = seen.lender }

        // If Ann had it before she recorded the handover, she could have sent it out again.
        if seen.lender == 0 and today < recorded_on { holder = none }
      }

      move_clock(day)
    }

    expect ann.take_back([]).status() == 200
    _ = charge_everything(cast, ann)
    (status, givers): (Text, List<Text>) = match holder {
      none => ("paid", [])
      some(0) => ("recovered", [])
      some(_) if was_lent => ("lost", [])  // It's nobody's surplus, but isn't charged either.
      some(i) => ("swapped", ["{lenders[i].id}"])
    }

    expect ann.shortages() == [status]
    expect column(support(), "/transfers", "from_lender_id") == givers
  })
}

// Puts the lens in one of this lender's returns, and says whether it was on their handover too.
fn record(way: Way, lender: Party, crew: Party) -> Bool {
  rental = book(lender, crew)
  was_lent = way is :lent_out | :lent_out_and_back_late
    and rental.hand_over([batteries(1), lens("A")]).status() == 200
  if not was_lent { expect rental.hand_over([batteries(1)]).status() == 200 }

  reply = match way {
    :in_return | :lent_out => rental.take_back([batteries(1), lens("A")])
    :in_late_return | :lent_out_and_back_late => {
      _ = rental.take_back([batteries(1)])
      rental.take_back_late([lens("A")])
    }
  }

  expect reply.status() == 200
  was_lent
}

test "whatever fails, returns that are sent again are counted once" {
  set_time_limit(5m)
  with_cast(cast => {
    rentals = [cast.ann, cast.bo].map(lender => rent(lender, cast.crew, [batteries(2)]))
    _ = rentals[1].take_back([batteries(2)])
    _ = simulate(() => send_returns(rentals))

    replies = send_returns(rentals)
    expect replies[0].status() == 200 or replies[0].text_at("code") == "wrong_status"
    expect replies[1].status() == 200
    expect rentals[0].shortages() == ["swapped", "lost"] and rentals[1].surpluses() == ["owed"]
  })
}

fn send_returns(rentals: [Rental]) -> List<scenarios.Reply> {
  tasks.map_index(2, i => {
    if i == 0 { rentals[0].take_back([]) } else { rentals[1].take_back_late([batteries(1)]) }
  })
}
