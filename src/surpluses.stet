// A surplus is one piece that was in a return and hadn't gone out with that kit.
import json { Json }
import sql { Row }
import server/db { Page }
import server/http
import server/verbs { Verbs }
import ./access { User }
import ./inputs { OfBooking, Paging }

pub fn add_routes(edit router: http.Router<Text>) { router.read("GET /surpluses", list_surpluses) }

// - unclaimed: nobody is short of it, so far.
// - owed: it cancels a shortage, and has yet to reach that lender.
// - delivered: it has reached them.
// - seen_elsewhere: its serial number is on a later sheet, so it has moved since.
// - released: support has found that it's no lender's.
pub type Status = unclaimed | owed | delivered | seen_elsewhere | released
pub Status is Json
pub Status is Row

pub data Surplus is Json { id: Int, booking_id: Int, model_id: Int, serial: Text?, status: Status }
pub Surplus is Row { status as "state" }

fn list_surpluses(user: User, filter: OfBooking, paging: Paging) -> Page<Surplus> {
  var rows = access.surpluses_seen_by(user)
  if filter.booking_id is some(id) { rows = rows.where("booking_id = {id}") }
  db.page<Surplus>(rows, "id", paging.page())
}
