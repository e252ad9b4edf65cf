// A transfer proposes that one lender hand a piece to another. It has its shortage's id.
import error
import json { Json }
import sql { Row }
import server/db { Page, Tx }
import server/http
import server/verbs { Verbs }
import ./access { Lender, User }
import ./inputs { Paging }
import ./pieces { Piece }
import ./sheets { WrittenSerial }
import ./shortages

pub fn add_routes(edit router: http.Router<Text>) {
  router.read("GET /transfers", list_transfers)
  router.change("POST /transfers/:id/confirm", confirm)
}

data Transfer is Json, Row {
  id: Int,
  model_id: Int,
  model: Text,
  serial: Text?,
  from_lender_id: Int,
  from_lender: Text,
  to_lender_id: Int,
  to_lender: Text,
}

fn seen_by(user: User) -> sql.Rows<Transfer> {
  """
    select short.id, short.model_id, model.name as model, short.serial,
      giver.id as from_lender_id, giver.name as from_lender,
      taker.id as to_lender_id, taker.name as to_lender
    from {access.transfers_seen_by(user)} short
    join {access.models()} on model.id = short.model_id
    join {access.all_bookings()} home on home.id = short.booking_id
    join {access.all_names()} taker on taker.id = home.lender_id
    join {access.all_surpluses()} extra on extra.id = short.surplus_id
    join {access.all_bookings()} away on away.id = extra.booking_id
    join {access.all_names()} giver on giver.id = away.lender_id
    """
}

fn list_transfers(user: User, paging: Paging) -> Page<Transfer> {
  db.page<Transfer>(seen_by(user), "id", paging.page())
}

// The serial number is the one on the item that arrived.
data Arrival is Json { serial: WrittenSerial? = none }

// Only the lender who was short can say that a piece has arrived.
fn confirm(lender: Lender, edit tx: Tx, id: Int, arrival: Arrival) {
  shortage = shortages.seen_by(edit tx, lender.user, id)
  serial = match arrival.serial {
    some(text) =>
      some(error.check_field("serial", pieces.plain_serial(text), "isn't a serial number"))
    none => none
  }

  arrived = Piece { model_id: shortage.piece.model_id, serial }
  shortages.advance(edit tx, lender.user, shortage, :receive(arrived))
  own = access.shortages_seen_by(lender.user)
  tx.execute("""
    update {access.all_surpluses()} set state = 'delivered'
    where id in (select short.surplus_id from {own} short where short.id = {id})
    """)
}
