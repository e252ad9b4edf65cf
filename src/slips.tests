// Generated paperwork, with generated corrections.
import json { Json }
import keys { KeyChecks }
import server/scenarios { Reply, day, move_clock }
import ./scenes { Cast, Party, Rental, add_party, batteries, book, lens, support, with_cast }

with scenarios
with Keys, KeyChecks = scenes.test_keys()

// A shortage or a surplus.
data Row { id: Int, booking_id: Int, serial: Text? = none, status: Text }
data Rows is Json { items: List<Row> }

fn rows(path: Str) -> List<Row> { json.decode<Rows>(support().get(path).body).items }

// Ann has the first two kits, and the rest are Bo's, Cy's and Bo's. Each is rented once.
type Kit = Int where 0 <= it < 5

fn lender_of(cast: Cast, kit: Kit) -> Party { [cast.ann, cast.ann, cast.bo, cast.cy, cast.bo][kit] }

const sheet_names: List<Text> = ["handover", "return", "late_return"]

// A rental's next sheet, when this many are recorded.
fn next_sheet(recorded: Int) -> Int { min(recorded, 2) }

fn file(rental: Rental, sheet: Int, lines: [Text], today: Int) -> Reply {
  match sheet {
    0 => rental.hand_over(lines)
    1 => rental.take_back(lines)
    else => rental.take_back_besides_transfers(lines, key: "late-{today}")
  }
}

fn confirm(rental: Rental, short: Row) {
  arrival = json.object().put("serial", short.serial).finish()
  expect rental.lender.client.post("/transfers/{short.id}/confirm", arrival).status() == 204
}

// ## Right at first, or corrected later

// Two lenses are on the same sheets, of which one a day is recorded. But on one sheet the lens W
// is left off, or is written down by mistake. Each rental has a crew of its own.
data Paper { kit: Kit, has_lenses: Bool, is_backdated: Bool, is_followed_up: Bool }
type Papers = List<Paper> where 6 <= it.size <= 14
type Delay = Int where 0 <= it <= 6
type SlipDay = Int where 0 <= it <= 9
data Slip { on_day: SlipDay, noticed_after: Delay }
data Mend { rental: Rental, body: Text }

test "an item whose sheet is corrected fares just as one whose sheet was right" (
  papers: Papers,
  slip: Slip,
) {
  set_time_limit(5m)
  with_cast(cast => {
    var rentals = Map<Int, Rental>(), recorded = Map<Int, Int>(), mend: Mend? = none
    for today, paper in papers {
      rental = copy rentals.get_or_insert_by(paper.kit, () => {
        from_day = if paper.is_backdated { 1 } else { 1 + today }
        book(lender_of(cast, paper.kit), add_party("crew-{today}", "crew"), from_day, 30)
      })

      // Lenses that the service refuses are left off.
      sheet = next_sheet(recorded.get(paper.kit) else 0)
      is_slip = today == min(slip.on_day, papers.size - 1) and (sheet < 2 or not paper.has_lenses)
      var lines: List<Text> = [batteries(1)]
      if paper.has_lenses { lines.push(lens("R")) }
      if paper.has_lenses != is_slip { lines.push(lens("W")) }
      if file(rental, sheet, lines, today).status() != 200 {
        expect file(rental, sheet, [batteries(1)], today).status() == 200
      } else if is_slip {
        (remove, add) =
          (lines[1..].filter(line => line == lens("W")), lines[1..].map(_ => lens("W")))
        body =
          scenes.correction(sheet_names[sheet], remove, if paper.has_lenses { add } else { [] })
        mend = Mend { rental, body }
      }

      recorded.increment(paper.kit)
      is_due = today >= slip.on_day + slip.noticed_after or today == papers.size - 1
      if is_due and mend.take() is some(due) {
        reply = due.rental.send_correction(support(), due.body)
        if reply.status() != 200 {
          expect reply.text_at("code") is "moved_on" | "item_out" | "item_missing"
          return
        }
      }

      if mend is none {
        if paper.is_followed_up { follow_up(rentals.values()) }
        expect fate_of("W") == fate_of("R")
      }

      move_clock(day)
    }
  })
}

// Confirms each transfer, and releases each surplus that can be.
fn follow_up(rentals: [Rental]) {
  for short in rows("/shortages") {
    if short.status == "swapped" { confirm(rentals[short.booking_id - 1], short) }
  }

  for surplus in rows("/surpluses?status=unclaimed") {
    if surplus.serial is not none { _ = support().post("/surpluses/{surplus.id}/release", "") }
  }
}

fn fate_of(serial: Str) -> List<Text> {
  ["/shortages", "/surpluses"].flat_map(path => {
    live = rows(path).filter(row => row.serial == serial and row.status != "voided")
    live.map(row => "{path} {row.booking_id} {row.status}").sorted()
  })
}
