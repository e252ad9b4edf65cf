// A lender asks a price for a lost piece, and it's settled once the crew agrees.
import error
import json { Json }
import sql { Row }
import server/db { Page, Tx }
import server/http { Created }
import server/row
import server/verbs { Verbs }
import ./access { Crew, Lender, User }
import ./charge_guards
import ./inputs { Paging }
import ./settling { Event }
import ./shortages

pub fn add_routes(edit router: http.Router<Text>) {
  router.change("POST /shortages/:id/charges", offer)
  router.change("POST /charges/:id/agree", agree)
  router.change("POST /charges/:id/decline", decline)
  router.change("POST /charges/:id/withdraw", withdraw)
  router.read("GET /charges", list_charges)
}

// A charge is reversed if its piece turns up after the crew agreed. They're then owed a refund.
type Status = offered | agreed | declined | withdrawn | reversed
Status is Json
Status is Row

data Charge is Json, Row {
  id: Int,
  shortage_id: Int,
  cents: Int,
  status: Status,
  offered_at: Moment,
  agreed_at: Moment?,
}

type Cents = Int where 0 <= it <= 1_000_000_000_000
data NewCharge is Json { cents: Cents }

fn offer(lender: Lender, edit tx: Tx, id: Int, new: NewCharge) -> Created<Charge> {
  advance(edit tx, lender.user, id, :offer)
  Created(row.required(tx.execute_one<Charge>("""
    insert into {access.charges_of(lender.user)} (shortage_id, cents) values ({id}, {new.cents})
    returning *
    """)))
}

fn agree(crew: Crew, edit tx: Tx, id: Int) -> Charge { close(edit tx, crew.user, id, :agreed) }
fn decline(crew: Crew, edit tx: Tx, id: Int) -> Charge { close(edit tx, crew.user, id, :declined) }

fn withdraw(lender: Lender, edit tx: Tx, id: Int) -> Charge {
  close(edit tx, lender.user, id, :withdrawn)
}

// An offer is answered by its own id, so a crew can't agree to a price that it hasn't seen.
fn close(edit tx: Tx, user: User, id: Int, status: Status) -> Charge {
  charge = error.found(tx.find<Charge>(access.charges_of(user), id))
  if charge.status != :offered {
    fail error.conflict("The charge is {charge.status} already.", code: "wrong_status")
  }

  is_agreed = status == :agreed
  event: Event = if is_agreed { :agree } else { :call_off }
  advance(edit tx, user, charge.shortage_id, event)
  row.required(tx.execute_one<Charge>("""
    update {access.charges_of(user)}
    set status = {status}, agreed_at = case when {is_agreed} then now() end
    where id = {id} returning *
    """))
}

// Agreeing looks at the returns too, since an earlier build may have made the offer without that.
fn advance(edit tx: Tx, user: User, shortage_id: Int, event: Event) {
  shortage = shortages.seen_by(edit tx, user, shortage_id)
  shortages.advance(edit tx, user, shortage, event)
  if event is :offer | :agree { charge_guards.refuse_if_found(edit tx, shortage) }
}

data Filter is http.Query { status: Status? = none }

fn list_charges(user: User, filter: Filter, paging: Paging) -> Page<Charge> {
  var rows = access.charges_of(user).read_only()
  if filter.status is some(status) { rows = rows.where("status = {status}") }
  db.page<Charge>(rows, "id", paging.page())
}
