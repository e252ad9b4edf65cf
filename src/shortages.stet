// A shortage is one piece that went out and wasn't in the return.
import error
import json { Json }
import sql { Row }
import server/db { Page, Tx }
import server/http
import server/verbs { Verbs }
import ./access { Bookings, Lender, Shortages, User }
import ./bookings
import ./inputs { Paging }
import ./pieces { Piece }
import ./settling { Case, Event, Refusal, State }
import ./shoots

pub fn add_routes(edit router: http.Router<Text>) {
  router.read("GET /shortages", list_shortages)
  router.change("PUT /shortages/:id/stand-in", set_stand_in)
}

// `is_waiting` says whether the crew still has a kit that the piece could be in.
pub data Shortage is Row {
  id: Int,
  booking_id: Int,
  piece: Piece,
  state: State,
  is_waiting: Bool,
  has_stand_in: Bool,
  offset_at: Moment?,
}

pub fn with_waits(rows: sql.Rows<Shortages>) -> sql.Rows<Shortage> {
  """
    select short.id, short.booking_id, short.model_id, short.serial, short.state, short.has_stand_in,
      short.offset_at,
      exists (select 1 from {shoots.waits()} wait where wait.booking_id = short.booking_id) as is_waiting
    from {rows} short
    """
}

// Those whose lender still lacks the piece, even if it's paid for or on its way.
pub fn outstanding(rows: sql.Writable<Shortages, sql.Everyone>) -> sql.Rows<Shortages> {
  rows.where("state not in ('recovered', 'voided')").read_only()
}

// A row about a shortage, and when its kit next goes out without the piece.
pub data Needed<R> { row: R, needed_at: Moment? }
pub Needed<R: Row> is Row

// Each of the rows has a shortage's `has_stand_in`, and its booking's `kit_id`.
pub fn with_needs<R: Row + sql.Named>(
  rows: sql.Rows<R>,
  among: sql.Rows<Bookings>,
) -> sql.Rows<Needed<R>> {
  """
    select short.*,
      (select min(next.starts_at) from {bookings.upcoming(among)} next
        where next.kit_id = short.kit_id and not short.has_stand_in) as needed_at
    from {rows} short
    """
}

pub fn seen_by(edit tx: Tx, user: User, id: Int) -> Shortage {
  error.found(tx.find<Shortage>(with_waits(access.shortages_seen_by(user)), id))
}

// Returns the state that this event leads to, or refuses the request.
pub fn Shortage.after(self, event: Event) -> State {
  Case { piece: @piece, state: @state, is_waiting: @is_waiting }.after(event) catch refusal {
    fail refused(refusal)
  }
}

pub fn refused(refusal: Refusal) -> error.Error {
  code = if refusal == :voided { Refusal.settled } else { refusal }
  error.conflict(reason_for(refusal), code: "{code}")
}

pub fn advance(edit tx: Tx, user: User, shortage: Shortage, event: Event) {
  state = shortage.after(event)
  tx.must_change("update {access.shortages_of(user)} set state = {state} where id = {shortage.id}")
}

fn reason_for(refusal: Refusal) -> error.Sentence {
  match refusal {
    :other_piece => "That isn't the item that's missing."
    :was_found => "The piece is in another lender's return, so it isn't lost."
    :not_swapped => "The piece isn't in any return."
    :kits_out => "The crew still has a kit that the piece could be in."
    :already_charged => "The piece has a charge already."
    :no_offer => "No payment is being asked for."
    :settled => "The piece is back with its lender."
    :voided => "The corrected sheets don't lack that piece."
    :already_delivered => "That would undo a transfer that has been confirmed."
  }
}

pub type Status = waiting | lost | payment_asked | paid | swapped | recovered | voided

table status_of(state: State, is_waiting: Bool) -> Status {
  :missing   | true  => :waiting
  :missing   | false => :lost
  :offered   | _     => :payment_asked
  :paid      | _     => :paid
  :found     | _     => :swapped
  :recovered | _     => :recovered
  :voided    | _     => :voided
}

pub data ShortageView is Json {
  id: Int,
  booking_id: Int,
  model_id: Int,
  serial: Text?,
  status: Status,
  has_stand_in: Bool,
  offset_at: Moment?,
}

pub fn Shortage.view(self) -> ShortageView {
  ShortageView {
    id: @id,
    booking_id: @booking_id,
    model_id: @piece.model_id,
    serial: @piece.serial,
    status: status_of(@state, @is_waiting),
    has_stand_in: @has_stand_in,
    offset_at: @offset_at,
  }
}

data Filter is http.Query { booking_id: Int? = none }

fn list_shortages(user: User, filter: Filter, paging: Paging) -> Page<ShortageView> {
  var rows = access.shortages_seen_by(user)
  if filter.booking_id is some(id) { rows = rows.where("booking_id = {id}") }
  page = db.page<Shortage>(with_waits(rows), "id", paging.page())
  Page { items: page.items.map(shortage => shortage.view()), next: page.next }
}

data StandIn is Json { has_stand_in: Bool }

// A spare makes the kit complete for its next bookings, but settles nothing.
fn set_stand_in(lender: Lender, edit tx: Tx, id: Int, new: StandIn) {
  own = access.shortages_of(lender.user)
  tx.must_change("update {own} set has_stand_in = {new.has_stand_in} where id = {id}")
}
