// A shortage is one piece that went out and wasn't in the return.
import json { Json }
import sql { Row }
import server/db { Page }
import server/http
import server/verbs { Verbs }
import ./access { User }
import ./inputs { OfBooking, Paging }
import ./pieces { Piece }
import ./settling { State }

pub fn add_routes(edit router: http.Router<Text>) { router.read("GET /shortages", list_shortages) }

pub data Shortage is Row { id: Int, booking_id: Int, piece: Piece, state: State }

pub type Status = lost | payment_asked | paid | swapped | recovered

table status_of(state: State) -> Status {
  :missing   => :lost
  :offered   => :payment_asked
  :paid      => :paid
  :found     => :swapped
  :recovered => :recovered
}

pub data ShortageView is Json {
  id: Int,
  booking_id: Int,
  model_id: Int,
  serial: Text?,
  status: Status,
}

pub fn Shortage.view(self) -> ShortageView {
  ShortageView {
    id: @id,
    booking_id: @booking_id,
    model_id: @piece.model_id,
    serial: @piece.serial,
    status: status_of(@state),
  }
}

fn list_shortages(user: User, filter: OfBooking, paging: Paging) -> Page<ShortageView> {
  var rows = access.shortages_seen_by(user)
  if filter.booking_id is some(id) { rows = rows.where("booking_id = {id}") }
  page = db.page<Shortage>(rows, "id", paging.page())
  Page { items: page.items.map(shortage => shortage.view()), next: page.next }
}
