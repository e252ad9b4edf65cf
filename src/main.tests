// Tests of the whole service against what really happened to the pieces.
import json { Json }
import keys { KeyChecks }
import tasks
import server/scenarios { day, move_clock }
import ./scenes {
  Cast, Party, Rental, ShownPiece, ShownTransfer, add_party, batteries, book, charge_everything,
  column, lens, rent, shown_pieces, shown_transfers, support, with_cast,
}

with scenarios
with Keys, KeyChecks = scenes.test_keys()

// ## Mix-ups in one shoot

type Owner = Int where 0 <= it < 3
type Fate = lost | in_bag(Owner) | in_side_pocket(Owner)
data Thing { owner: Owner, is_lens: Bool, fate: Fate }
type Things = List<Thing> where it.size <= 8

// A lens's serial number is its position.
fn lines_for(things: [Thing], is_listed: fn(Thing) -> Bool) -> List<Text> {
  var lines = List<Text>()
  for at, thing in things {
    if is_listed(thing) {
      lines.push(if thing.is_lens { lens("{at}") } else { batteries(1) })
    }
  }

  lines
}

// The three kits went out together, but each one's papers reach the service in their own time.
type Paper = booking | handover | return_ | late_return
type Step = next_paper(Owner) | follow_transfers
type Steps = List<Step> where it.size <= 12

data Desk { lender: Party, rental: Rental? = none, papers: List<Paper> = [] }

// `places` has the lender who holds each thing, once it's on a sheet.
data Shoot { cast: Cast, things: List<Thing>, desks: List<Desk>, places: List<Int?> }

test "the crew pays for just what it lost, and each lender ends up whole" (
  drawn: Things,
  steps: Steps,
) {
  set_time_limit(5m)
  play_shoot(drawn, steps)
}

test "a tangle of lenses and batteries ends the same way, whichever lender is late" {
  set_time_limit(5m)
  things = [true, false].flat_map(is_lens => [
    Thing { owner: 0, is_lens, fate: :in_bag(1) },
    Thing { owner: 0, is_lens, fate: :in_side_pocket(2) },
    Thing { owner: 1, is_lens, fate: :lost },
    Thing { owner: 2, is_lens, fate: :in_bag(0) },
  ])

  // Two lenders finish in turn. The third has yet to be booked, or to record the handover.
  (first, second) = each((0, 1), (0, 2), (1, 0), (1, 2), (2, 0), (2, 1))
  play_shoot(
    things,
    List.filled(each(0, 1), Step.next_paper(3 - first - second))
      + List.filled(4, Step.next_paper(first))
      + List.filled(4, Step.next_paper(second))
      + [:follow_transfers],
  )
}

fn play_shoot(drawn: [Thing], steps: [Step]) {
  with_cast(cast => {
    // Every kit has at least one battery, which comes back in its own bag.
    things = drawn + List.filled_by(3, i => Thing { owner: i, is_lens: false, fate: :in_bag(i) })
    desks = [cast.ann, cast.bo, cast.cy].map(lender => Desk { lender })
    var shoot = Shoot { cast, things, desks, places: List.filled(things.size, none) }
    for step in steps {
      match step {
        :next_paper(kit) => shoot.file_next_paper(kit)
        :follow_transfers => shoot.follow_transfers()
      }
    }

    // What's left comes in the usual order, with every handover before any return.
    for paper in Paper.all {
      for kit in 0..3 {
        if not shoot.desks[kit].papers.has(paper) { shoot.file_next_paper(kit) }
      }
    }

    shoot.follow_transfers()
    lost = things.count(thing => thing.fate == :lost)
    expect column(support(), "/charges?status=agreed", "id").size == lost
    expect column(support(), "/support/unresolved-pieces", "id").is_empty()
    for kit, desk in shoot.desks { expect_whole(things, shoot.places, kit, desk.booked()) }
  })
}

fn Desk.booked(self) -> Rental { @rental else panic("the booking comes first") }
fn Desk.is_back(self) -> Bool { @papers.has(:return_) }

fn Shoot.file_next_paper(edit self, kit: Owner) {
  desk = copy @desks[kit]
  paper = Paper.all.get(desk.papers.size) else return
  match paper {
    :booking => @desks[kit].rental = book(desk.lender, @cast.crew)
    :handover => expect desk.booked()
        .hand_over(lines_for(@things, thing => thing.owner == kit))
        .status()
      == 200
    :return_ => expect desk.booked().take_back(@unpack(kit, :in_bag(kit))).status() == 200
    :late_return => @empty_side_pocket(kit)
  }

  @desks[kit].papers.push(paper)
  @charge_and_check()
}

// The lender only has to say where these came from if one could be a battery that's on its way.
fn Shoot.empty_side_pocket(edit self, kit: Owner) {
  (late, rental) = (@unpack(kit, :in_side_pocket(kit)), @desks[kit].booked())
  if late.is_empty() or rental.take_back_late(late).status() == 200 { return }
  expect late.has(batteries(1))
  expect shortages_of(rental).any(short => short.serial is none and short.status == "swapped")
  expect rental.take_back_besides_transfers(late).status() == 200
}

// Gives this kit's lender the things that had this fate, and returns their lines.
fn Shoot.unpack(edit self, kit: Owner, fate: Fate) -> List<Text> {
  for at, thing in @things {
    if thing.fate == fate { @places[at] = @desks[kit].lender.id }
  }

  lines_for(@things, thing => thing.fate == fate)
}

// A kit that hasn't been booked yet holds nothing up, so a charge can be made and later reversed.
fn Shoot.charge_and_check(self) {
  is_waiting = @desks.any(desk => desk.rental is not none and not desk.is_back())
  for kit, desk in @desks {
    if not desk.is_back() { continue }
    billing = charge_everything([desk.booked()], shortages_of(desk.booked()))
    if is_waiting { expect billing.paid == 0 }
    @expect_shortages(kit)
  }

  // What went out with the kits that are back, less what's on any return so far.
  var lenses_gone = 0, batteries_gone = 0
  for at, thing in @things {
    (is_due, is_seen) = (@desks[thing.owner].is_back(), @places[at] is not none)
    if thing.is_lens and is_due and not is_seen { lenses_gone += 1 }
    if not thing.is_lens and is_due { batteries_gone += 1 }
    if not thing.is_lens and is_seen { batteries_gone -= 1 }
  }

  paid = column(support(), "/charges?status=agreed", "id").size
  gone = lenses_gone + max(batteries_gone, 0)
  if is_waiting { expect paid <= gone } else { expect paid == gone }
}

// Just what wasn't in the kit's own bag is listed, and each lens's status says where it is.
fn Shoot.expect_shortages(self, kit: Owner) {
  rental = @desks[kit].booked()
  listed = shortages_of(rental)
  sent = @things.count(thing => not thing.is_lens and thing.owner == kit)
  back = @things.count(thing => not thing.is_lens and thing.fate == :in_bag(kit))
  expect listed.count(short => short.serial is none) == max(sent - back, 0)

  for at, thing in @things {
    if not thing.is_lens { continue }
    statuses = listed.filter(short => short.serial == "{at}").map(short => short.status)
    if thing.owner != kit or thing.fate == :in_bag(kit) {
      expect statuses.is_empty()
    } else if @places[at] is some(holder) {
      expect statuses == [if holder == rental.lender.id { "recovered" } else { "swapped" }]
    } else {
      expect statuses is ["waiting" | "paid"]
    }
  }
}

// A battery that arrives looks like any other, so its lender also tries to record it as late.
fn Shoot.follow_transfers(edit self) {
  for transfer in shown_transfers() {
    carry(@things, edit @places, transfer)
    taker = @desks.first_where(desk => desk.lender.id == transfer.to_lender_id)
      else panic("it's for one of the three")
    if transfer.serial is none {
      _ = taker.booked().take_back_late([batteries(1)], key: "transfer-{transfer.id}")
    }

    expect taker.lender.confirm(transfer.id, transfer.serial).status() == 204
  }
}

fn shortages_of(rental: Rental) -> List<ShownPiece> {
  shown_pieces("/shortages?booking_id={rental.id}")
}

fn carry(things: [Thing], edit places: List<Int?>, transfer: ShownTransfer) {
  expect transfer.from_lender_id != transfer.to_lender_id
  for at, thing in things {
    serial = if thing.is_lens { some("{at}") } else { none }
    if serial == transfer.serial and places[at] == transfer.from_lender_id {
      places[at] = transfer.to_lender_id
      return
    }
  }

  panic("a lender was asked for a piece that they don't have")
}

// The lender has each lens that wasn't lost, and as many batteries as they lent or were paid for.
fn expect_whole(things: [Thing], places: [Int?], owner: Int, rental: Rental) {
  (statuses, models) = (rental.shortages(), rental.shortages("model_id"))
  var batteries_owed = 0
  for at, status in statuses {
    if status == "paid" and models[at] == "1" { batteries_owed -= 1 }
  }

  for at, thing in things {
    is_here = places[at] == rental.lender.id
    if thing.is_lens {
      expect is_here == (thing.owner == owner and thing.fate != :lost)
    } else {
      if thing.owner == owner { batteries_owed += 1 }
      if is_here { batteries_owed -= 1 }
    }
  }

  expect batteries_owed == 0
}

// ## A late handover among other rentals

// One rental a day is returned, while Ann's booking starts and her handover is recorded. Those two
// each come before that day's return. Ann is lender 0, and has other kits too. Her kit has two
// lenses, a monitor with the first one's serial number, and three batteries, and none comes back.
const items: List<Item> = [
  Item { model_id: 2, serial: "A" },
  Item { model_id: 2, serial: "B" },
  Item { model_id: 3, serial: "A" },
]

const batteries_sent = 3

data Item is Json { model_id: Int, serial: Text }
type Day = Int where 0 <= it <= 3
type Spares = Int where 0 <= it <= 2
type Way = in_return | in_late_return | lent_out | lent_out_and_back_late | absent

// `ways` has one for each item.
data Sighting {
  lender: Owner,
  is_other_crew: Bool,
  ways: [Way; 3],
  spares: Spares,
  late_spares: Spares,
}

type Sightings = List<Sighting> where it.size <= 4
data Paperwork { sightings: Sightings, starts_on: Day, recorded_on: Day }

test "a piece is charged only if it's lost, whenever its handover is recorded" (drawn: Paperwork) {
  set_time_limit(5m)
  with_cast(cast => {
    _ = scenes.add_model("Monitor", "serial")
    (lenders, other) = ([cast.ann, cast.bo, cast.cy], add_party("other", "crew"))
    ann = book(cast.ann, cast.crew, 1 + drawn.starts_on, 9)
    kit = items.map(item => json.encode(item)) + [batteries(batteries_sent)]
    for today in 0..=3 {
      if today == drawn.recorded_on { expect ann.hand_over(kit).status() == 200 }
      if drawn.sightings.get(today) is some(seen) {
        crew = if seen.is_other_crew { other } else { cast.crew }
        record(seen, book(lenders[seen.lender], crew), is_lendable: today < drawn.recorded_on)
      }

      move_clock(day)
    }

    expect ann.take_back([]).status() == 200
    _ = charge_everything([ann], shortages_of(ann))

    listed = shortages_of(ann)
    transfers = shown_transfers()
    for at, item in items {
      short = listed[at]
      (status, giver) = drawn.outcome_of_item(at)
      expect short.model_id == item.model_id and short.serial == item.serial
      expect short.status == status
      expect transfers.first_where(each => each.id == short.id)?.from_lender_id
        == giver.map(i => lenders[i].id)
    }

    expect listed[items.size..].map(short => short.status) == drawn.outcomes_of_batteries()
    expect transfers.size == listed.count(short => short.status == "swapped")
  })
}

fn Paperwork.began_on(self) -> Int { min(@starts_on, @recorded_on) }

// Returns the item's status once all that can be charged is, and who should hand it to Ann.
fn Paperwork.outcome_of_item(self, at: Int) -> (Text, Int?) {
  today = @sightings.find_last_where(seen => seen.ways[at] != :absent) else return ("paid", none)
  seen = @sightings[today]
  is_before_handover = today < @recorded_on
  if today < @began_on() { return ("paid", none) }

  // If Ann had it before she recorded the handover, she could have sent it out again.
  if seen.lender == 0 {
    return (if is_before_handover { "paid" } else { "recovered" }, none)
  }

  ("swapped", seen.lender)
}

// The crew's other rentals all start on the first day, so they're all in Ann's shoot if any of them
// lasted until hers began.
fn Paperwork.outcomes_of_batteries(self) -> List<Text> {
  last = @sightings.find_last_where(seen => not seen.is_other_crew)
  is_one_shoot = last is some(today) and today >= @began_on()
  var statuses = List<Text>()
  for seen in @sightings.sorted_by(seen => seen.lender) {
    if seen.is_other_crew or not is_one_shoot { continue }
    status: Text = if seen.lender == 0 { "recovered" } else { "swapped" }
    statuses.grow_by(seen.spares + seen.late_spares, status)
  }

  statuses.grow_by(batteries_sent, "paid")
  copy statuses[..batteries_sent]
}

fn is_lent(way: Way) -> Bool { way is :lent_out | :lent_out_and_back_late }

fn Sighting.lines(self, is_listed: fn(Way) -> Bool) -> List<Text> {
  var lines = List<Text>()
  for at, item in items {
    if is_listed(@ways[at]) { lines.push(json.encode(item)) }
  }

  lines
}

// Once Ann's handover is recorded, her items can't be lent out, so they're just in the return.
fn record(seen: Sighting, rental: Rental, is_lendable: Bool) {
  var lent = seen.lines(is_lent)
  if not is_lendable and not lent.is_empty() {
    expect rental.hand_over(lent).text_at("code") == "item_out"
    lent.clear()
  }

  expect rental.hand_over(lent + [batteries(1)]).status() == 200
  in_bag = seen.lines(way => way is :in_return | :lent_out) + [batteries(1 + seen.spares)]
  expect rental.take_back(in_bag).status() == 200

  var late = seen.lines(way => way is :in_late_return | :lent_out_and_back_late)
  if seen.late_spares > 0 { late.push(batteries(seen.late_spares)) }
  if not late.is_empty() { expect rental.take_back_late(late).status() == 200 }
}

// ## Too few spares

// Each kit comes back a battery short. The last is returned a day after the others, and Cy's spares
// reach a sheet before that, after it or on a late return.
type NextDay = Int where 10 <= it <= 12
data ShortKit { needed_on: NextDay?, has_stand_in: Bool, is_paid: Bool }
type ShortKits = List<ShortKit> where 2 <= it.size <= 4
type SparesCome = first | last | late

test "scarce spares go by need, whichever sheet brings them into the shoot" (kits: ShortKits) {
  set_time_limit(5m)
  (spares, spares_come) = (kits.size / 2, each(SparesCome.all))
  with_cast(cast => {
    other = add_party("other", "crew")
    var rentals = List<Rental>(), ranks = List<(Bool, Int, Int)>()
    for at, kit in kits {
      rental = rent([cast.ann, cast.bo][at % 2], cast.crew, [batteries(1)])
      if kit.needed_on is some(from_day) {
        _ = scenes.book_kit(rental.lender, rental.kit_id, other, from_day, 20)
      }

      is_back = at < kits.size - 1
      (is_paid, has_stand_in) = (is_back and kit.is_paid, is_back and kit.has_stand_in)
      if is_back { expect rental.take_back([]).status() == 200 }
      if is_paid {
        expect charge_everything([rental], shortages_of(rental)).paid == 1
      }

      if has_stand_in {
        _ = rental.lender.client.put("/shortages/{at + 1}/stand-in", `{"has_stand_in":true}`)
      }

      needed_on = if has_stand_in { none } else { kit.needed_on }
      ranks.push((is_paid, needed_on else Int.max_value(), at))
      rentals.push(rental)
    }

    move_clock(day * 2)
    (cy, bag) = (rent(cast.cy, cast.crew, [batteries(1)], 2), [batteries(1 + spares)])
    if spares_come == :first { _ = cy.take_back(bag) }
    _ = rentals[kits.size - 1].take_back([])
    if spares_come == :last { _ = cy.take_back(bag) }
    if spares_come == :late { _ = (cy.take_back([]), cy.take_back_late(bag)) }

    for at, rental in rentals {
      ahead = ranks.count(rank => rank < ranks[at])
      expect (rental.shortages() == ["swapped"]) == (ahead < spares)
    }
  })
}

// ## A transfer that's recorded on another kit

// Ann's first kit and Bo's come back on day 0, and her second is rented on day 2. Cy's rentals may
// link them. One that's due after day 2 is still out when Bo's battery reaches Ann.
type LinkDay = Int where 0 <= it <= 2
data Link { starts_on: LinkDay, extra_days: LinkDay, is_handover_late: Bool, is_other_crew: Bool }
type Links = List<Link> where 1 <= it.size <= 3

test "a battery that's carried over settles one shortage, whatever links its lender's kits" (
  links: Links,
) {
  set_time_limit(5m)
  play_links(links)
}

test "a kit that's still out links two others, even through one that's back" {
  set_time_limit(5m)
  back = Link { starts_on: 0, extra_days: 0, is_handover_late: false, is_other_crew: false }
  out = Link { ..back, starts_on: 1, extra_days: 2, is_handover_late: each(false, true) }
  play_links(each([back, out], [back, Link { ..out, is_other_crew: true }], [out, out]))
}

fn play_links(links: [Link]) {
  with_cast(cast => {
    (one, other) = ([batteries(1)], add_party("other", "crew"))
    (first, bo) = (rent(cast.ann, cast.crew, [batteries(2)]), rent(cast.bo, cast.crew, one))
    _ = (first.take_back([]), bo.take_back([batteries(2)]))
    second = book(cast.ann, cast.crew, 3, 4)
    rentals = links.map(link => {
      book(cast.cy, if link.is_other_crew { other } else { cast.crew }, 1 + link.starts_on, 9)
    })

    var was_refused = false
    for today in 0..=5 {
      for at, link in links {
        due_on = link.starts_on + 1 + link.extra_days
        recorded_on = if link.is_handover_late { due_on } else { link.starts_on }
        if today == recorded_on { expect rentals[at].hand_over(one).status() == 200 }
        if today == due_on { expect rentals[at].take_back(one).status() == 200 }
      }

      if today == 2 {
        _ = (second.hand_over(one), second.take_back(one))
        was_refused = second.take_back_late(one).status() != 200
        expect cast.ann.confirm(1).status() == 204
      }

      move_clock(day)
    }

    expect first.shortages() == ["recovered", "lost"]

    // It was refused just if a battery on that kit does settle the first kit's loss.
    expect second.take_back_late(one, key: "other").status() == 200
    expect (first.shortages() == ["recovered", "recovered"]) == was_refused
  })
}

// ## Releases

// Two lenses are on all the same sheets, of one rental a day. Support releases the lens R whenever
// it's unclaimed, and never K. A rental that's backdated began on the first day.
data Outing { lender: Owner, is_lent: Bool, is_back: Bool, is_backdated: Bool }
type Outings = List<Outing> where 1 <= it.size <= 5

test "an item that support releases fares just as one that it doesn't" (outings: Outings) {
  set_time_limit(5m)
  with_cast(cast => {
    (lenders, twins) = ([cast.ann, cast.bo, cast.cy], [lens("K"), lens("R")])
    first = Outing { lender: 1, is_lent: false, is_back: true, is_backdated: false }
    for today, outing in [first] + outings {
      from_day = if outing.is_backdated { 1 } else { 1 + today }
      rental = book(lenders[outing.lender], cast.crew, from_day, 9)

      // They can't be lent while they're missing.
      is_out = outing.is_lent and rental.hand_over(twins + [batteries(1)]).status() == 200
      if not is_out { expect rental.hand_over([batteries(1)]).status() == 200 }
      var bag: List<Text> = [batteries(1)]
      if outing.is_back { bag.extend(twins) }
      expect rental.take_back(bag).status() == 200
      if is_out and not outing.is_back { settle_twins(rental) }
      if rental.surpluses() == ["unclaimed", "unclaimed"] { rental.release(at: 1) }

      move_clock(day)
    }

    statuses = column(support(), "/shortages", "status")
    for pair in statuses.chunks(2) { expect pair[0] == pair[1] }
  })
}

// The lender charges for both if they can, and confirms any transfers.
fn settle_twins(rental: Rental) {
  _ = charge_everything([rental], shortages_of(rental))
  statuses = rental.shortages()
  expect statuses[0] == statuses[1]
  if statuses[0] != "swapped" { return }

  expect column(support(), "/transfers", "from_lender") is [kept, released] and kept == released
  for short in shortages_of(rental) {
    expect rental.lender.confirm(short.id, short.serial).status() == 204
  }
}

// ## Failures

test "whatever fails, returns that are sent again are counted once" {
  set_time_limit(5m)
  with_cast(cast => {
    rentals = [cast.ann, cast.bo].map(lender => rent(lender, cast.crew, [batteries(2)]))
    _ = rentals[1].take_back([batteries(2)])
    _ = simulate(() => send_returns(rentals))

    replies = send_returns(rentals)
    expect replies[0].status() == 200 or replies[0].text_at("code") == "wrong_status"
    expect replies[1].status() == 200
    expect rentals[0].shortages() == ["swapped", "lost"] and rentals[1].surpluses() == ["owed"]
  })
}

fn send_returns(rentals: [Rental]) -> List<scenarios.Reply> {
  tasks.map_index(2, i => {
    if i == 0 { rentals[0].take_back([]) } else { rentals[1].take_back_late([batteries(1)]) }
  })
}
