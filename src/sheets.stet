// A sheet lists what a lender handed over or got back. Only a correction can change it.
import error
import json { Json }
import sql { Row }
import server/db { Page, Tx }
import server/http
import server/verbs { Verbs }
import ./access { User }
import ./bookings { Booking }
import ./inputs { Paging }
import ./models { Model, Tracking }
import ./pieces { Piece }

pub fn add_routes(edit router: http.Router<Text>) {
  router.query("GET /bookings/:id/sheets", list_lines)
}

pub const max_pieces = 1000

pub type Kind = handover | return_ | late_return
pub Kind is Json { return_ as "return" }
pub Kind is Row { return_ as "return" }

pub type Count = Int where 1 <= it <= max_pieces
pub type WrittenSerial = Text where it.size <= 64

// A line as it's sent. One that's out of these bounds is refused before the handler runs.
pub data NewLine is Json { model_id: Int, serial: WrittenSerial? = none, count: Count? = none }
pub type NewLines = List<NewLine> where it.size <= max_pieces
pub data NewSheet is Json { lines: NewLines }

// A line that fits the catalog, with its serial number in plain form.
pub data Line is Json, Row { model_id: Int, serial: Text?, count: Int }
data LineToAdd is Row { booking_id: Int, sheet: Kind, recorded_by: Int, line: Line }

// Saves a sheet, and returns its pieces.
pub fn record(
  edit tx: Tx,
  user: User,
  booking: Booking,
  sheet: Kind,
  lines: [Line],
) -> List<Piece> {
  _ = tx.insert_all(
    access.written_lines_of(booking.id),
    lines.map(line => {
      LineToAdd { booking_id: booking.id.value, sheet, recorded_by: user.id, line }
    }),
  )

  pieces_on(lines)
}

pub fn pieces_of(edit tx: Tx, booking: Booking, sheet: Kind) -> List<Piece> {
  pieces_on(tx.all<Line>("""
    select * from {access.lines_of(booking.id)} line where sheet = {sheet} order by id
    """))
}

// Returns none if the booking has no such sheet.
pub fn first_recorded_at(edit tx: Tx, booking: Booking, sheet: Kind) -> Moment? {
  match sheet {
    :handover => booking.handed_over_at
    :return_ => booking.returned_at
    :late_return => tx.one<Moment>("""
      select recorded_at from {access.written_lines_of(booking.id)}
      where sheet = 'late_return' order by id limit 1
      """)
  }
}

pub type Catalog = Map<Int, Tracking>

pub fn catalog_of(edit tx: Tx, model_ids: [Int]) -> Catalog {
  models = tx.all<Model>("select * from {access.models()} where id = any({model_ids})")
  Map.of(models, model => (model.id.value, model.tracking))
}

pub fn checked_lines(edit tx: Tx, sent: [NewLine]) -> List<Line> {
  catalog = catalog_of(edit tx, sent.map(new => new.model_id))
  var lines = List<Line>(), items = Set<Piece>()
  for at, new in sent {
    field = "lines[{at}]"
    check_tracking(catalog, new.model_id, new.serial, new.count, field)
    line = new.plain(field)
    add_item_once(edit items, line, field)
    lines.push(line)
  }

  check_size(lines.sum(line => line.count))
  lines
}

// Fails unless a line has what its model is tracked by, and nothing else.
pub fn check_tracking(catalog: Catalog, model_id: Int, serial: Str?, count: Int?, field: Str) {
  tracking = catalog.get(model_id) else fail bad_line(field, "That model isn't in the catalog.")
  match (tracking, serial, count) {
    (:count, none, some(_)) | (:serial, some(_), none | some(1)) => {}
    (:count, _, _) => fail bad_line(field, "That model needs a count, and no serial number.")
    (:serial, _, _) =>
      fail bad_line(field, "That model needs a line with each item's serial number.")
  }
}

// Call `check_tracking` first, after which only an item's line can lack a count.
pub fn NewLine.plain(self, field: Str) -> Line {
  serial = @serial.map(text => {
    pieces.plain_serial(text)
      else fail bad_line(field, "A serial number is ASCII, with at least one letter or digit.")
  })

  Line { model_id: @model_id, serial, count: @count else 1 }
}

pub fn add_item_once(edit items: Set<Piece>, line: Line, field: Str) {
  if line.serial is not none and not items.add(line.piece()) {
    fail bad_line(field, "That item is on the sheet twice.")
  }
}

pub fn check_size(size: Int) {
  error.check(size <= max_pieces, "A sheet holds {max_pieces} pieces.")
}

// An item comes back once from each booking. Returns those of these that are on one of its returns.
pub fn returned_among(edit tx: Tx, booking: Booking, lines: [Line]) -> Set<Piece> {
  Set.of(tx.all<Piece>("""
    select model_id, serial from {access.lines_of(booking.id)} line
    where sheet <> 'handover' and {pieces.is_one_of(lines.map(line => line.piece()))}
    """))
}

pub fn already_returned() -> error.Error {
  error.conflict("This booking has that item back already.", code: "already_returned")
}

pub fn bad_line(field: Str, why: error.Sentence) -> error.Error {
  error.with_field(error.bad_request(why), field)
}

pub fn on_line(at: Int, e: error.Error) -> error.Error { error.with_field(e, "lines[{at}]") }

pub fn Line.piece(self) -> Piece { Piece { model_id: @model_id, serial: @serial } }

fn pieces_on(lines: [Line]) -> List<Piece> {
  lines.flat_map(line => List.filled(line.count, line.piece()))
}

data ShownLine is Json, Row {
  id: Int,
  sheet: Kind,
  model_id: Int,
  serial: Text?,
  count: Int,
  recorded_by: Int,
  recorded_at: Moment,
}

fn list_lines(user: User, edit tx: Tx, id: Int, paging: Paging) -> Page<ShownLine> {
  booking = error.found(tx.find<Booking>(access.bookings_seen_by(user), id))
  tx.page<ShownLine>(access.lines_of(booking.id), "id", paging.page())
}
