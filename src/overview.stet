// What support works from: the unresolved pieces, and the bookings that will be short of them.
import format { Flat }
import json { Json }
import sql { Row }
import server/db { Page }
import server/http
import server/verbs { Verbs }
import ./access { Bookings, Shortages, Support }
import ./bookings
import ./inputs { Paging }
import ./shoots
import ./shortages { Needed, Shortage, ShortageView }

pub fn add_routes(edit router: http.Router<Text>) {
  router.read("GET /support/unresolved-pieces", list_unresolved)
  router.read("GET /support/incomplete-bookings", list_incomplete)
}

// A piece that's swapped stays unresolved until it reaches its lender.
fn unresolved() -> sql.Rows<Shortages> {
  access.all_shortages().where("state in ('missing', 'offered', 'found')").read_only()
}

fn upcoming() -> sql.Rows<Bookings> { bookings.upcoming(access.all_bookings().read_only()) }

data Parties is Json, Row {
  kit_id: Int,
  kit: Text,
  lender_id: Int,
  lender: Text,
  crew_id: Int,
  crew: Text,
}

data NamedBooking is Row { booking_id: Int, parties: Parties }

fn named_bookings(support: Support) -> sql.Rows<NamedBooking> {
  """
    select booking.id as booking_id, booking.kit_id, kit.name as kit,
      booking.lender_id, lender.name as lender, booking.crew_id, crew.name as crew
    from {access.all_bookings()}
    join {access.every_kit(support)} on kit.id = booking.kit_id
    join {access.all_names()} lender on lender.id = booking.lender_id
    join {access.all_names()} crew on crew.id = booking.crew_id
    """
}

// ## Unresolved pieces

data Leads is Json, Row {
  model: Text,
  held_by: Text?,          // the lender whose return it was found in
  waiting_for: List<Int>,  // the crew's unreturned bookings, which it could be in
}

data Unresolved is Row { shortage: Shortage, parties: Parties, leads: Leads }

data UnresolvedView is Json {
  shortage: Flat<ShortageView>,
  parties: Flat<Parties>,
  leads: Flat<Leads>,
  needed_at: Moment?,
}

data OfKit is http.Query { kit_id: Int? = none }

fn list_unresolved(support: Support, filter: OfKit, paging: Paging) -> Page<UnresolvedView> {
  var rows: sql.Rows<Unresolved> = """
    select short.*, home.kit_id, home.kit, home.lender_id, home.lender, home.crew_id, home.crew,
      model.name as model,
      (select holder.name from {access.all_shortages()} found
        join {access.every_surplus(support)} extra on extra.id = found.surplus_id
        join {access.all_bookings()} away on away.id = extra.booking_id
        join {access.all_names()} holder on holder.id = away.lender_id
        where found.id = short.id) as held_by,
      array(select wait.unreturned_id from {shoots.waits()} wait
        where wait.booking_id = short.booking_id and short.state <> 'found'
        order by wait.unreturned_id) as waiting_for
    from {shortages.with_waits(unresolved())} short
    join {named_bookings(support)} home on home.booking_id = short.booking_id
    join {access.models()} on model.id = short.model_id
    """

  if filter.kit_id is some(id) { rows = rows.where("kit_id = {id}") }
  needs = shortages.with_needs(rows, access.all_bookings().read_only())
  page = db.page<Needed<Unresolved>>(needs, "id", paging.page())
  items = page.items.map(each => UnresolvedView {
    shortage: Flat(each.row.shortage.view()),
    parties: Flat(each.row.parties),
    leads: Flat(each.row.leads),
    needed_at: each.needed_at,
  })

  Page { items, next: page.next }
}

// ## Incomplete bookings

data Gap is Json, Row { id: Int, starts_at: Moment, ends_at: Moment, shortage_ids: List<Int> }
data Incomplete is Row { gap: Gap, parties: Parties }
data IncompleteView is Json { gap: Flat<Gap>, parties: Flat<Parties> }

fn list_incomplete(support: Support, paging: Paging) -> Page<IncompleteView> {
  lacks: sql.Rows<Lack> = """
    select earlier.kit_id, short.id as shortage_id from {unresolved()} short
    join {access.all_bookings()} earlier on earlier.id = short.booking_id
    where not short.has_stand_in
    """

  rows: sql.Rows<Incomplete> = """
    select next.id, next.starts_at, next.ends_at,
      array(select lack.shortage_id from {lacks} lack where lack.kit_id = next.kit_id
        order by lack.shortage_id) as shortage_ids,
      named.kit_id, named.kit, named.lender_id, named.lender, named.crew_id, named.crew
    from {upcoming()} next join {named_bookings(support)} named on named.booking_id = next.id
    where next.kit_id in (select lack.kit_id from {lacks} lack)
    """

  page = db.page<Incomplete>(rows, "starts_at, id", paging.page())
  items = page.items.map(row => IncompleteView { gap: Flat(row.gap), parties: Flat(row.parties) })
  Page { items, next: page.next }
}

data Lack is Row { kit_id: Int, shortage_id: Int }
