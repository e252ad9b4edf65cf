// Generated paperwork, with generated corrections.
import keys { KeyChecks }
import server/scenarios { Reply, day, move_clock }
import ./scenes {
  Cast, Party, Rental, ShownPiece, add_party, batteries, book, charge_everything, lens,
  shown_pieces, support, try_to_release, with_cast,
}

with scenarios
with Keys, KeyChecks = scenes.test_keys()

// Ann has the first two kits, and the rest are Bo's, Cy's and Bo's. Each is rented once.
type Kit = Int where 0 <= it < 5

fn lender_of(cast: Cast, kit: Kit) -> Party { [cast.ann, cast.ann, cast.bo, cast.cy, cast.bo][kit] }

// In the order in which a rental gets them.
table Kind    | written: Str {
  handover    | "handover"
  return_     | "return"
  late_return | "late_return"
}

// A rental's next sheet, when this many are recorded.
fn next_sheet(recorded: Int) -> Kind { Kind.all.get(recorded) else :late_return }

fn file(rental: Rental, sheet: Kind, lines: [Text], today: Int) -> Reply {
  match sheet {
    :handover => rental.hand_over(lines)
    :return_ => rental.take_back(lines)
    :late_return => rental.take_back_besides_transfers(lines, key: "late-{today}")
  }
}

// ## Right at first, or corrected later

// Two lenses are on the same sheets, of which one a day is recorded. But on one sheet the lens W
// is left off, or is written down by mistake. Each rental has a crew of its own.
data Paper { kit: Kit, has_lenses: Bool, is_backdated: Bool, is_followed_up: Bool }
type Papers = List<Paper> where 6 <= it.size <= 14
type Delay = Int where 0 <= it <= 6
type SlipDay = Int where 0 <= it <= 9
data Slip { on_day: SlipDay, noticed_after: Delay }
data Mend { rental: Rental, body: Text }

test "an item whose sheet is corrected fares just as one whose sheet was right" (
  papers: Papers,
  slip: Slip,
) {
  set_time_limit(5m)
  with_cast(cast => {
    var rentals = Map<Int, Rental>(), recorded = Map<Int, Int>(), mend: Mend? = none
    for today, paper in papers {
      rental = copy rentals.get_or_insert_by(paper.kit, () => {
        from_day = if paper.is_backdated { 1 } else { 1 + today }
        book(lender_of(cast, paper.kit), add_party("crew-{today}", "crew"), from_day, 30)
      })

      // Lenses that the service refuses are left off.
      sheet = next_sheet(recorded.get(paper.kit) else 0)
      is_slip = today == min(slip.on_day, papers.size - 1)
        and (sheet != :late_return or not paper.has_lenses)
      var lines: List<Text> = [batteries(1)]
      if paper.has_lenses { lines.push(lens("R")) }
      if paper.has_lenses != is_slip { lines.push(lens("W")) }
      if file(rental, sheet, lines, today).status() != 200 {
        expect file(rental, sheet, [batteries(1)], today).status() == 200
      } else if is_slip {
        (remove, add) =
          (lines[1..].filter(line => line == lens("W")), lines[1..].map(_ => lens("W")))
        body = scenes.correction(sheet.written, remove, if paper.has_lenses { add } else { [] })
        mend = Mend { rental, body }
      }

      recorded.increment(paper.kit)
      is_due = today >= slip.on_day + slip.noticed_after or today == papers.size - 1
      if is_due and mend.take() is some(due) {
        reply = due.rental.send_correction(support(), due.body)
        if reply.status() != 200 {
          expect reply.text_at("code") is "moved_on" | "item_out" | "item_missing"
          return
        }
      }

      if mend is none {
        if paper.is_followed_up { follow_up(rentals.values()) }
        expect fate_of("W") == fate_of("R")
      }

      move_clock(day)
    }
  })
}

// Confirms each transfer, and releases each surplus that can be.
fn follow_up(rentals: [Rental]) {
  for short in shown_pieces("/shortages") {
    if short.status == "swapped" {
      expect rentals[short.booking_id - 1].lender.confirm(short.id, short.serial).status() == 204
    }
  }

  for surplus in shown_pieces("/surpluses?status=unclaimed") {
    if surplus.serial is not none { _ = try_to_release(surplus.id) }
  }
}

fn fate_of(serial: Str) -> List<Text> {
  ["/shortages", "/surpluses"].flat_map(path => {
    live = shown_pieces(path).filter(row => row.serial == serial and row.status != "voided")
    live.map(row => "{path} {row.booking_id} {row.status}").sorted()
  })
}

// ## Any corrections at all

// A correction moves the batteries by up to two, and may put the lens on the sheet or take it off.
// One crew has the first four kits from the first day, and another has the last.
type Bag = Int where 0 <= it <= 3
type Shift = Int where -2 <= it <= 2
data Fix { sheet: Kind, shift: Shift, flips_lens: Bool }
data Turn { kit: Kit, has_lens: Bool, bag: Bag, fix: Fix?, is_followed_up: Bool }
type Turns = List<Turn> where 8 <= it.size <= 16

// What a sheet should have by now, and the days on which it and its lens count as recorded.
data Sheet { day: Int, batteries: Int = 0, lens_day: Int? = none }
data File { rental: Rental, sheets: Map<Kind, Sheet> = Map() }

// `finals` has the shortages that are voided or confirmed, which must never change again.
data Office { files: List<File>, finals: List<ShownPiece> = [] }

test "after any corrections, just what the sheets lack is short, and nothing else is charged" (
  turns: Turns,
) {
  set_time_limit(5m)
  with_cast(cast => {
    crews = List.filled(4, cast.crew) + [add_party("other", "crew")]
    var office = Office { files: [] }
    for kit in 0..5 {
      office.files.push(File { rental: book(lender_of(cast, kit), crews[kit], 1, 30) })
    }

    for today, turn in turns {
      office.file_paper(turn.kit, turn.has_lens, turn.bag, today)
      if turn.fix is some(fix) { office.correct((turn.kit + turn.bag) % 5, fix) }
      office.check()
      if turn.is_followed_up { office.follow_up() }
      move_clock(day)
    }

    // Every kit can still come back. Then all that's lost is charged, and corrected some more.
    for kit in 0..5 {
      while not office.files[kit].is_back() { office.file_paper(kit, false, 1, turns.size + kit) }
    }

    for turn in turns.first_items(6) {
      office.charge_losses()
      if turn.fix is some(fix) { office.correct(turn.kit, fix) }
      office.check()
    }
  })
}

fn lines(battery_count: Int, has_lens: Bool) -> List<Text> {
  var written = List<Text>()
  if battery_count > 0 { written.push(batteries(battery_count)) }
  if has_lens { written.push(lens("A")) }
  written
}

fn Office.file_paper(edit self, kit: Int, has_lens: Bool, bag: Int, today: Int) {
  edit filed = @files[kit]
  sheet = next_sheet(filed.sheets.size)
  count = if sheet == :return_ { bag } else { max(bag, 1) }
  reply = file(filed.rental, sheet, lines(count, has_lens), today)
  if reply.status() != 200 {
    expect reply.text_at("code") is "item_out" | "item_missing" | "already_returned"
    expect file(filed.rental, sheet, lines(count, false), today).status() == 200
  }

  edit recorded = filed.sheets.get_or_insert(sheet, Sheet { day: today })
  recorded.batteries += count
  if has_lens and reply.status() == 200 { recorded.lens_day = today }
}

fn Office.correct(edit self, kit: Int, fix: Fix) {
  edit filed = @files[kit]
  if filed.sheets.is_empty() { return }
  (rental, kind) = (copy filed.rental, Kind.all[Int(fix.sheet) % filed.sheets.size])
  edit sheet = filed.sheets[kind]
  had_lens = sheet.lens_day is not none
  remove = lines(min(-fix.shift, sheet.batteries), fix.flips_lens and had_lens)
  add = if kind == :late_return { [] } else { lines(fix.shift, fix.flips_lens and not had_lens) }
  if remove.is_empty() and add.is_empty() { return }

  after = Sheet {
    day: sheet.day,
    batteries: max(
      sheet.batteries + if kind == :late_return { min(fix.shift, 0) } else { fix.shift },
      0,
    ),
    lens_day: if add.has(lens("A")) {
      sheet.day
    } else if remove.has(lens("A")) {
      none
    } else {
      sheet.lens_day
    },
  }

  before = scenes.records_of([rental])
  body = scenes.besides_transfers(scenes.correction(kind.written, remove, add))
  reply = rental.send_correction(support(), body)
  if reply.status() == 200 {
    sheet = after
    return
  }

  expect scenes.records_of([rental]) == before
  if kind == :handover and after.batteries == 0 and after.lens_day is none {
    expect reply.status() == 400
  } else if reply.text_at("code") != "already_delivered" {
    expect fix.flips_lens
    expect reply.text_at("code") is "item_out" | "item_missing" | "already_returned" | "moved_on"
  }
}

fn Office.follow_up(edit self) {
  if shown_pieces("/shortages").last_where(short => short.status == "swapped") is some(short) {
    expect @files[short.booking_id - 1].rental.lender.confirm(short.id, short.serial).status()
      == 204
    @finals.push(ShownPiece { ..short, status: "recovered" })
  } else if shown_pieces("/surpluses?status=unclaimed").last() is some(surplus) {
    _ = try_to_release(surplus.id)
  }

  @charge_losses()
}

fn lost() -> List<ShownPiece> {
  shown_pieces("/shortages").filter(short => short.status == "lost")
}

// Only an item can be listed as lost while a sheet has it.
fn Office.charge_losses(self) {
  for (short, code) in charge_everything(@files.map(filed => filed.rental), lost()).refused {
    expect short.serial is not none and code == "was_found"
  }
}

fn File.sheet(self, kind: Kind) -> Sheet { @sheets.get(kind) else Sheet { day: 0 } }
fn File.is_back(self) -> Bool { @sheets.has(:return_) }

fn File.batteries_short(self) -> Int {
  if @is_back() { @sheet(:handover).batteries - @sheet(:return_).batteries } else { 0 }
}

fn count(listed: [ShownPiece], statuses: [Str]) -> Int {
  listed.count(row => statuses.has(row.status))
}

fn Office.check(edit self) {
  (shortages, surpluses) = (shown_pieces("/shortages"), shown_pieces("/surpluses"))
  for row in @finals { expect shortages.has(row) }

  @finals.extend(shortages.filter(short => short.status == "voided" and not @finals.has(short)))
  for kit, filed in @files {
    (short, extra) = (live(shortages, kit), live(surpluses, kit))
    lacks_lens = filed.is_back()
      and filed.sheet(:handover).lens_day is not none
      and filed.sheet(:return_).lens_day is none
    expect short.count(row => row.serial is not none) == if lacks_lens { 1 } else { 0 }
    expect short.count(row => row.serial is none) == max(filed.batteries_short(), 0)
    expect extra.count(row => row.serial is none)
      == max(-filed.batteries_short(), 0) + filed.sheet(:late_return).batteries
    if filed.sheet(:return_).lens_day is none and filed.sheet(:late_return).lens_day is none {
      expect extra.all(row => row.serial is none)
    }

    if short.any(row => row.serial is not none and row.status == "paid") {
      @expect_lens_gone(filed, shortages)
    }
  }

  // Each surplus cancels one shortage, and each live charge is for one that's paid.
  expect count(shortages, ["swapped"]) == count(surpluses, ["owed"])
  expect count(shortages, ["recovered"]) == count(surpluses, ["delivered"])
  expect count(shortages, ["paid"]) == scenes.column(support(), "/charges?status=agreed", "id").size

  // Of the first crew's batteries, just those that are on no return are still unexplained.
  lack = @files[..4].sum(filed => filed.batteries_short() - filed.sheet(:late_return).batteries)
  expect count(of_shoot(shortages), ["waiting", "lost", "paid"]) == max(lack, 0)
}

fn live(listed: [ShownPiece], kit: Int) -> List<ShownPiece> {
  listed.filter(row => row.booking_id == kit + 1 and row.status != "voided")
}

fn of_shoot(listed: [ShownPiece]) -> List<ShownPiece> {
  listed.filter(row => row.booking_id <= 4 and row.serial is none)
}

// Every rental began before any return. So a lens that's paid for is on none, or was last seen
// before its handover, and then reached its lender.
fn Office.expect_lens_gone(self, payer: File, shortages: [ShownPiece]) {
  lender = payer.rental.lender.id
  last = @files.max_by(filed => filed.lens_seen_on() else -1) else panic("there are five")
  seen_on = last.lens_seen_on() else return
  expect seen_on < payer.sheet(:handover).day
  expect last.rental.lender.id == lender or shortages.any(short => {
    short.serial is not none
      and short.status == "recovered"
      and @files[short.booking_id - 1].rental.lender.id == lender
  })
}

fn File.lens_seen_on(self) -> Int? { @sheet(:return_).lens_day else @sheet(:late_return).lens_day }

// ## Releases among corrections

// One crew rents two batteries a day, and a rental that's backdated may link earlier shoots. Its
// kit comes back with `bag` batteries, that day or the next. Then an earlier sheet may be
// corrected.
type Days = Int where 0 <= it <= 3
type Recount = Int where 1 <= it <= 4
data Miscount { days_ago: Days, sheet: Kind, is_too_low: Bool }

data Stint {
  kit: Kit,
  backdated_by: Days,
  bag: Recount,
  stays_overnight: Bool,
  is_released: Bool,
  miscount: Miscount?,
  is_charged: Bool,
}

type Stints = List<Stint> where 6 <= it.size <= 10

// `lack` is how many more batteries are on its handover than on its returns.
data Span { rental: Rental, began: Int, returned: Int? = none, lack: Int = 2 }

// The rows are as they were last seen.
data Season {
  spans: List<Span> = [],
  shortages: List<ShownPiece> = [],
  surpluses: List<ShownPiece> = [],
}

test "whatever support releases, a shoot is missing just the batteries that its sheets lack" (
  stints: Stints,
) {
  set_time_limit(5m)
  with_cast(cast => {
    var season = Season {}
    for today, stint in stints {
      if today > 0 and stints[today - 1].stays_overnight {
        season.take_back(today - 1, stints[today - 1].bag, today)
      }

      began = max(today - stint.backdated_by, 0)
      rental = scenes.rent(lender_of(cast, stint.kit), cast.crew, [batteries(2)], 1 + began, 30)
      season.spans.push(Span { rental, began })
      if not stint.stays_overnight { season.take_back(today, stint.bag, today) }
      if stint.is_released { season.release_everything() }
      if stint.miscount is some(miscount) { season.correct(miscount, today) }
      if stint.is_charged {
        expect charge_everything(season.spans.map(span => span.rental), lost()).refused.is_empty()
      }

      move_clock(day)
    }

    // Last, every return turns out to have had one fewer.
    season.release_everything()
    for at in 0..stints.size {
      season.correct(Miscount { days_ago: 0, sheet: :return_, is_too_low: false }, at)
    }
  })
}

// Of a bag of four, the last battery comes late.
fn Season.take_back(edit self, at: Int, bag: Int, today: Int) {
  expect @spans[at].rental.take_back([batteries(min(bag, 3))]).status() == 200
  @spans[at].returned = today
  @spans[at].lack -= min(bag, 3)
  @check()
  if bag < 4 { return }
  expect @spans[at].rental.take_back_besides_transfers([batteries(1)]).status() == 200
  @spans[at].lack -= 1
  @check()
}

fn Season.release_everything(edit self) {
  for surplus in @surpluses {
    if surplus.status != "unclaimed" { continue }
    reply = try_to_release(surplus.id)
    expect reply.status() == 204 or reply.text_at("code") == "kits_out"
  }

  @check()
}

fn Season.correct(edit self, miscount: Miscount, today: Int) {
  is_added = miscount.is_too_low and miscount.sheet != :late_return
  (remove, add) = if is_added { (0, 1) } else { (1, 0) }
  body = scenes.correction(miscount.sheet.written, lines(remove, false), lines(add, false))
  edit span = @spans[max(today - miscount.days_ago, 0)]
  reply = span.rental.send_correction(support(), scenes.besides_transfers(body))
  if reply.status() == 200 {
    span.lack += if miscount.sheet == :handover { add - remove } else { remove - add }
  }

  expect reply.status() == 200
    or (reply.status() == 400 and miscount.sheet == :handover and not is_added)
    or reply.text_at("code") is "wrong_status" | "not_on_sheet"
  @check()
}

// A shoot is known here by the day on which it began. A rental links others once it's back.
fn Season.shoot_on(self, began: Int) -> Int {
  var first = began
  while @spans.first_where(span => span.began < first <= (span.returned else -1)) is some(earlier) {
    first = earlier.began
  }

  first
}

fn Season.shoot_of(self, row: ShownPiece) -> Int { @shoot_on(@spans[row.booking_id - 1].began) }

fn Season.has_beside(self, row: ShownPiece, status: Str) -> Bool {
  @surpluses.any(surplus => surplus.status == status and @shoot_of(surplus) == @shoot_of(row))
}

fn status_in(listed: [ShownPiece], row: ShownPiece) -> Text {
  listed.first_where(each => each.id == row.id)?.status else "new"
}

fn is_paired(status: Str) -> Bool { status is "owed" | "delivered" }
fn is_missing(status: Str) -> Bool { status is "waiting" | "lost" | "paid" }

fn Season.check(edit self) {
  @shortages = shown_pieces("/shortages")
  old_surpluses = replace(edit @surpluses, shown_pieces("/surpluses"))
  for shoot, spans in @spans
      .filter(span => span.returned is not none)
      .group_by(span => @shoot_on(span.began)) {
    missing = @shortages.count(short => is_missing(short.status) and @shoot_of(short) == shoot)
    expect missing == max(spans.sum(span => span.lack), 0)
  }

  // A release gives way only to a shortage, and only when nothing is unclaimed.
  for surplus in @surpluses {
    was = status_in(old_surpluses, surplus)
    if was == "released" and surplus.status is not "released" | "voided" {
      expect is_paired(surplus.status) and not @has_beside(surplus, "unclaimed")
    }
  }

  expect count(@shortages, ["swapped"]) == count(@surpluses, ["owed"])
  expect count(@shortages, ["recovered"]) == count(@surpluses, ["delivered"])
}
