// A correction takes pieces off a sheet that was recorded wrongly, and puts others on it.
import error
import json { AsText, Json }
import sql { Row }
import unicode
import server/db { Page, Tx }
import server/http
import server/row
import server/verbs { Verbs }
import ./access { User }
import ./bookings { Booking }
import ./inputs { Paging, SentWith }
import ./kept_keys { KeptKey }
import ./obstacles { Fault }
import ./pieces { Piece }
import ./rechecking { SavedCorrection }
import ./sheets { Catalog, Count, Kind, Line, NewLine, WrittenSerial }

pub fn add_routes(edit router: http.Router<Text>) {
  router.change("POST /bookings/:id/corrections", correct, key: :required)
  router.query("GET /bookings/:id/corrections", list_corrections)
}

const max_reason_bytes = 1000

// The reason and the lines have no bounds here, since `wrong_status` is given before their faults.
data NewCorrection is Json {
  sheet: Kind,
  reason: Text,
  remove: List<UnboundedLine> = [],
  add: List<UnboundedLine> = [],
  besides_transfers: Bool = false,
}

data UnboundedLine is Json { model_id: Int, serial: Text? = none, count: Int? = none }

// A line that has been checked. `field` says where it was in the request.
data Change { line: Line, field: Text }
data Changes { sheet: Kind, removed: List<Change>, added: List<Change> }

fn Change.at_fault(self, e: error.Error) -> error.Error { error.with_field(e, @field) }

// Names the first line that has the fault's piece.
fn Changes.blame(self, fault: Fault) -> error.Error {
  lines = @removed + @added
  change = lines.first_where(each => each.line.piece() == fault.piece)
    else panic("only the changed pieces are rechecked")
  change.at_fault(fault.refusal)
}

// The refusals come in the order that NOTES.md lists, and each rolls back what was written.
fn correct(user: User, edit tx: Tx, id: Int, new: NewCorrection, sent: SentWith) -> Booking {
  booking = error.found(tx.find_for_update<Booking>(access.bookings_recorded_by(user), id))
  if user.role != :support and booking.status == :returned {
    fail error.forbidden("Once a kit is back, only support may correct its sheets.")
  }

  key = kept_keys.unused(edit tx, user, booking, :correction, sent)
  recorded_at = sheets.first_recorded_at(edit tx, booking, new.sheet)
    else fail error.conflict("That sheet isn't recorded.", code: "wrong_status")
  changes = checked(edit tx, new)

  correction_id = save(edit tx, booking, changes, new.reason, key)
  remove_lines(edit tx, booking, changes, correction_id)
  refuse_bad_sheet(edit tx, booking, changes)
  add_lines(edit tx, user, booking, changes, correction_id, recorded_at)

  saved = SavedCorrection {
    id: correction_id,
    sheet: new.sheet,
    removed: changes.removed.map(change => change.line.piece()),
    added: changes.added.map(change => change.line.piece()),
    besides_transfers: new.besides_transfers,
  }

  rechecking.recheck(edit tx, booking, saved) catch Fault(fault) { fail changes.blame(fault) }
  booking
}

fn checked(edit tx: Tx, new: NewCorrection) -> Changes {
  if unicode.trim(new.reason).is_empty() or new.reason.size > max_reason_bytes {
    why: error.Sentence = "A correction needs a reason, of up to {max_reason_bytes} bytes."
    fail error.with_field(error.bad_request(why), "reason")
  }

  model_ids = (new.remove + new.add).map(line => line.model_id)
  error.check(not model_ids.is_empty(), "A correction needs a line to remove or to add.")
  catalog = sheets.catalog_of(edit tx, model_ids)
  removed = checked_list("remove", new.remove, catalog)
  added = checked_list("add", new.add, catalog)

  gone = Set.of(removed.map(change => change.line.piece()))
  if added.first_where(change => gone.has(change.line.piece())) is some(change) {
    fail change.at_fault(error.bad_request("That piece is also to be removed."))
  }

  if new.sheet == :late_return and added.first() is some(change) {
    fail change.at_fault(error.bad_request("To add a piece, record another late return."))
  }

  Changes { sheet: new.sheet, removed, added }
}

fn checked_list(name: Str, written: [UnboundedLine], catalog: Catalog) -> List<Change> {
  List.filled_by(written.size, at => {
    field = "{name}[{at}]"
    Change { line: written[at].checked(catalog, field), field }
  })
}

// A line that doesn't fit its model is told so, even if it's also out of bounds.
fn UnboundedLine.checked(self, catalog: Catalog, field: Str) -> Line {
  sheets.check_tracking(catalog, @model_id, @serial, @count, field)
  serial = @serial.map(text => {
    WrittenSerial.of(text) else fail sheets.bad_line(field, "That serial number is too long.")
  })

  count = @count.map(number => {
    Count.of(number) else fail sheets.bad_line(field, "A count is from 1 to {sheets.max_pieces}.")
  })

  NewLine { model_id: @model_id, serial, count }.plain(field)
}

fn save(edit tx: Tx, booking: Booking, changes: Changes, reason: Str, key: KeptKey) -> Int {
  removed = AsText(changes.removed.map(change => change.line))
  added = AsText(changes.added.map(change => change.line))
  row.required(tx.execute_one<Int>("""
    insert into {access.corrections_of(booking.id)}
      (booking_id, sheet, removed, added, reason, recorded_by, key_hash)
    values ({booking.id}, {changes.sheet}, {removed}, {added}, {reason}, {key.recorded_by},
      {key.key_hash})
    returning id
    """))
}

data Standing is Row { id: Int, line: Line }

// A counted piece may be on several lines, and comes off the newest first.
fn remove_lines(edit tx: Tx, booking: Booking, changes: Changes, correction_id: Int) {
  model_ids = changes.removed.map(change => change.line.model_id)
  var standing = Map<Piece, List<Standing>>(), taken = Map<Int, Int>()
  for each in tx.all<Standing>("""
    select * from {access.lines_of(booking.id)} line
    where sheet = {changes.sheet} and model_id = any({model_ids}) order by id
    """) {
    standing.get_or_insert(each.line.piece(), []).push(each)
  }

  for change in changes.removed {
    edit lines = standing.get_or_insert(change.line.piece(), [])
    for _ in 0..change.line.count {
      newest = lines.last() else fail change.at_fault(
        error.conflict("The sheet doesn't have that.", code: "not_on_sheet")
      )

      taken.increment(newest.id)
      if taken[newest.id] == newest.line.count { _ = lines.pop() }
    }
  }

  for count, ids in taken.keys().group_by(id => taken[id]) {
    tx.execute("""
      update {access.written_lines_of(booking.id)}
      set removed = removed + {count}, correction_id = {correction_id} where id = any({ids})
      """)
  }
}

// Call this once the removed pieces are off the sheet.
fn refuse_bad_sheet(edit tx: Tx, booking: Booking, changes: Changes) {
  if changes.sheet == :late_return { return }  // Each of those has only shrunk.
  kept = sheets.pieces_of(edit tx, booking, changes.sheet)
  var items = Set.of(kept)
  for change in changes.added { sheets.add_item_once(edit items, change.line, change.field) }

  size = kept.size + changes.added.sum(change => change.line.count)
  sheets.check_size(size)
  error.check(size > 0 or changes.sheet != :handover, "A handover needs at least one piece.")
  if changes.sheet != :return_ { return }
  back = sheets.returned_among(edit tx, booking, changes.added.map(change => change.line))
  if changes.added.first_where(change => back.has(change.line.piece())) is some(change) {
    fail change.at_fault(sheets.already_returned())
  }
}

data AddedLine is Row {
  booking_id: Int,
  sheet: Kind,
  line: Line,
  recorded_by: Int,
  recorded_at: Moment,
  sheet_turn: Int,
  correction_id: Int,
}

// An added piece counts from when its sheet was first recorded.
fn add_lines(
  edit tx: Tx,
  user: User,
  booking: Booking,
  changes: Changes,
  correction_id: Int,
  recorded_at: Moment,
) {
  if changes.added.is_empty() { return }
  sheet_turn = turn_of(edit tx, booking, changes.sheet, recorded_at)
  _ = tx.insert_all(
    access.written_lines_of(booking.id),
    changes.added.map(change => AddedLine {
      booking_id: booking.id.value,
      sheet: changes.sheet,
      line: change.line,
      recorded_by: user.id,
      recorded_at,
      sheet_turn,
      correction_id,
    }),
  )
}

// A return that was empty has no line to go by, so it follows the last that was written before it.
fn turn_of(edit tx: Tx, booking: Booking, sheet: Kind, recorded_at: Moment) -> Int {
  own = tx.one<Int>("""
    select coalesce(sheet_turn, id) from {access.written_lines_of(booking.id)}
    where sheet = {sheet} order by id limit 1
    """)

  own else row.required(tx.one<Int>("""
    select id from {access.all_written_lines()}
    where sheet_turn is null and (recorded_at <= {recorded_at}
      or (booking_id = {booking.id} and sheet = 'handover'))
    order by id desc limit 1
    """))
}

data Correction is Json {
  id: Int,
  sheet: Kind,
  remove: AsText<List<Line>>,
  add: AsText<List<Line>>,
  reason: Text,
  recorded_by: Int,
  recorded_at: Moment,
}

Correction is Row {
  remove as "removed"
  add as "added"
}

fn list_corrections(user: User, edit tx: Tx, id: Int, paging: Paging) -> Page<Correction> {
  booking = error.found(tx.find<Booking>(access.bookings_seen_by(user), id))
  tx.page<Correction>(access.corrections_of(booking.id), "id", paging.page())
}
