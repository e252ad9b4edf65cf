// A sheet lists what a lender handed over or got back. Only a correction can change it.
import error
import json { Json }
import sql { Row }
import server/db { Page, Tx }
import server/http
import server/verbs { Verbs }
import ./access { User }
import ./bookings { Booking }
import ./inputs { Paging }
import ./models { Model, Tracking }
import ./pieces { Piece }

pub fn add_routes(edit router: http.Router<Text>) {
  router.query("GET /bookings/:id/sheets", list_lines)
}

const max_pieces = 1000

pub type Kind = handover | return_ | late_return
Kind is Json { return_ as "return" }
Kind is Row { return_ as "return" }

type Count = Int where 1 <= it <= max_pieces
pub type WrittenSerial = Text where it.size <= 64

data NewLine is Json { model_id: Int, serial: WrittenSerial? = none, count: Count? = none }
type NewLines = List<NewLine> where it.size <= max_pieces
pub data NewSheet is Json { lines: NewLines }

// `besides_transfers` is the lender's word that none of its counted pieces came by a transfer.
pub data NewLateSheet is Json { lines: NewLines, besides_transfers: Bool = false }

data Line is Row { model_id: Int, serial: Text?, count: Int }
data LineToAdd is Row { booking_id: Int, sheet: Kind, recorded_by: Int, line: Line }

// Checks a sheet against the catalog and its booking's returns, saves it, and returns its pieces.
pub fn record(
  edit tx: Tx,
  user: User,
  booking: Booking,
  sheet: Kind,
  new: NewSheet,
) -> List<Piece> {
  model_ids = new.lines.map(line => line.model_id)
  catalog = tx.all<Model>("select * from {access.models()} where id = any({model_ids})")
  lines = checked_lines(new.lines, Map.of(catalog, model => (model.id.value, model.tracking)))
  if sheet == :late_return { refuse_returned_items(edit tx, booking, lines) }
  _ = tx.insert_all(
    access.written_lines_of(booking.id),
    lines.map(line => {
      LineToAdd { booking_id: booking.id.value, sheet, recorded_by: user.id, line }
    }),
  )

  pieces_on(lines)
}

pub fn handed_over(edit tx: Tx, booking: Booking) -> List<Piece> {
  pieces_on(tx.all<Line>("""
    select * from {access.lines_of(booking.id)} line where sheet = 'handover' order by id
    """))
}

fn checked_lines(written: [NewLine], catalog: Map<Int, Tracking>) -> List<Line> {
  var lines = List<Line>(), items = Set<Piece>()
  for at, new in written {
    tracking = catalog.get(new.model_id) else fail bad_line(at, "That model isn't in the catalog.")
    match (tracking, new.serial, new.count) {
      (:count, none, some(count)) =>
        lines.push(Line { model_id: new.model_id, serial: none, count })
      (:count, _, _) => fail bad_line(at, "That model needs a count, and no serial number.")
      (:serial, some(text), none | some(1)) => {
        serial = pieces.plain_serial(text)
          else fail bad_line(at, "A serial number is ASCII, with at least one letter or digit.")
        if not items.add(Piece { model_id: new.model_id, serial }) {
          fail bad_line(at, "That item is on the sheet twice.")
        }

        lines.push(Line { model_id: new.model_id, serial, count: 1 })
      }
      (:serial, _, _) =>
        fail bad_line(at, "That model needs a line with each item's serial number.")
    }
  }

  error.check(lines.sum(line => line.count) <= max_pieces, "A sheet holds {max_pieces} pieces.")
  lines
}

// An item comes back once from each booking.
fn refuse_returned_items(edit tx: Tx, booking: Booking, lines: [Line]) {
  (model_ids, serials) = (lines.map(line => line.model_id), lines.map(line => line.serial))
  returned = Set.of(tx.all<Line>("""
    select * from {access.lines_of(booking.id)} line
    where sheet <> 'handover'
      and (model_id, serial) in (select * from unnest({model_ids}::int8[], {serials}::text[]))
    """))

  if lines.find_where(line => returned.has(line)) is some(at) {
    reason: error.Sentence = "That item is already on one of this booking's returns."
    fail on_line(at, error.conflict(reason, code: "already_returned"))
  }
}

fn bad_line(at: Int, why: error.Sentence) -> error.Error { on_line(at, error.bad_request(why)) }

pub fn on_line(at: Int, e: error.Error) -> error.Error { error.with_field(e, "lines[{at}]") }

fn pieces_on(lines: [Line]) -> List<Piece> {
  lines.flat_map(line => List.filled(line.count, Piece {
    model_id: line.model_id,
    serial: line.serial,
  }))
}

data ShownLine is Json, Row {
  id: Int,
  sheet: Kind,
  model_id: Int,
  serial: Text?,
  count: Int,
  recorded_by: Int,
  recorded_at: Moment,
}

fn list_lines(user: User, edit tx: Tx, id: Int, paging: Paging) -> Page<ShownLine> {
  booking = error.found(tx.find<Booking>(access.bookings_seen_by(user), id))
  tx.page<ShownLine>(access.lines_of(booking.id), "id", paging.page())
}
