// A surplus is one piece that was in a return and hadn't gone out with that kit, or had but
// turns out to be another lender's.
import error
import json { Json }
import sql { Row }
import server/db { Page, Tx }
import server/http
import server/row
import server/verbs { Verbs }
import ./access { Support, User }
import ./handovers
import ./inputs { Paging }
import ./shoots

pub fn add_routes(edit router: http.Router<Text>) {
  router.read("GET /surpluses", list_surpluses)
  router.change("POST /surpluses/:id/release", release)
}

// - unclaimed: nobody is short of it, so far.
// - owed: it cancels a shortage, and has yet to reach that lender.
// - delivered: it has reached them.
// - seen_elsewhere: another sheet shows that it has moved since.
// - released: support took it to be no lender's. An item that is one's gets a new surplus, and a
//   counted piece can still cancel a shortage in its shoot.
// - voided: the corrected sheets don't give it.
pub type Status = unclaimed | owed | delivered | seen_elsewhere | released | voided
pub Status is Json
pub Status is Row

pub data Surplus is Json { id: Int, booking_id: Int, model_id: Int, serial: Text?, status: Status }
pub Surplus is Row { status as "state" }

data Filter is http.Query { booking_id: Int? = none, status: Status? = none }

fn list_surpluses(user: User, filter: Filter, paging: Paging) -> Page<Surplus> {
  var rows = access.surpluses_seen_by(user)
  if filter.booking_id is some(id) { rows = rows.where("booking_id = {id}") }
  if filter.status is some(status) { rows = rows.where("state = {status}") }
  db.page<Surplus>(rows, "id", paging.page())
}

// For a piece that's the crew's own, or a slip on the sheet. It's refused while a lender could
// still turn out to be short of the piece, or it would be charged as lost.
fn release(support: Support, edit tx: Tx, id: Int) {
  rows = access.every_surplus(support)
  surplus = error.found(tx.find<Surplus>(rows, id))
  if surplus.status != :unclaimed {
    fail error.conflict("The piece is {surplus.status} already.", code: "wrong_status")
  }

  may_be_claimed = row.required(tx.one<Bool>("""
    select (
      exists (select 1 from {shoots.waits()} wait where wait.booking_id = {surplus.booking_id})
      or exists (
        select 1 from {handovers.items_out()} item
        where item.model_id = {surplus.model_id} and item.serial = {surplus.serial}))
    """))

  if may_be_claimed {
    fail error.conflict("The piece may be from a kit that's still out.", code: "kits_out")
  }

  tx.save(rows, surplus, Surplus { ..surplus, status: :released })
}
