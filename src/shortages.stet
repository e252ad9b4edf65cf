// A shortage is one piece that went out and wasn't in the return.
import error
import json { Json }
import sql { Row }
import server/db { Page, Tx }
import server/http
import server/verbs { Verbs }
import ./access { User }
import ./inputs { OfBooking, Paging }
import ./pieces { Piece }
import ./settling { Case, Event, Refusal, State }

pub fn add_routes(edit router: http.Router<Text>) { router.read("GET /shortages", list_shortages) }

pub data Shortage is Row { id: Int, booking_id: Int, piece: Piece, state: State }

pub fn seen_by(edit tx: Tx, user: User, id: Int) -> Shortage {
  error.found(tx.find<Shortage>(access.shortages_seen_by(user), id))
}

// Returns the state that this event leads to, or refuses the request.
pub fn Shortage.after(self, event: Event) -> State {
  Case { piece: @piece, state: @state, is_waiting: false }.after(event) catch refusal {
    fail error.conflict(reason_for(refusal), code: "{refusal}")
  }
}

fn reason_for(refusal: Refusal) -> error.Sentence {
  match refusal {
    :other_piece => "That isn't the item that's missing."
    :was_found => "The piece is in another lender's return, so it isn't lost."
    :not_swapped => "The piece isn't in any return."
    :kits_out => "The crew still has a kit that the piece could be in."
    :already_charged => "The piece has a charge already."
    :no_offer => "No payment is being asked for."
    :settled => "The piece is back with its lender."
  }
}

pub type Status = lost | payment_asked | paid | swapped | recovered

table status_of(state: State) -> Status {
  :missing   => :lost
  :offered   => :payment_asked
  :paid      => :paid
  :found     => :swapped
  :recovered => :recovered
}

pub data ShortageView is Json {
  id: Int,
  booking_id: Int,
  model_id: Int,
  serial: Text?,
  status: Status,
}

pub fn Shortage.view(self) -> ShortageView {
  ShortageView {
    id: @id,
    booking_id: @booking_id,
    model_id: @piece.model_id,
    serial: @piece.serial,
    status: status_of(@state),
  }
}

fn list_shortages(user: User, filter: OfBooking, paging: Paging) -> Page<ShortageView> {
  var rows = access.shortages_seen_by(user)
  if filter.booking_id is some(id) { rows = rows.where("booking_id = {id}") }
  page = db.page<Shortage>(rows, "id", paging.page())
  Page { items: page.items.map(shortage => shortage.view()), next: page.next }
}
