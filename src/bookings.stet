// A booking is one rental of one kit by one crew.
import error
import json { Json }
import sql { Row }
import server/db { Page, Tx }
import server/http { Created }
import server/row_ids { Id }
import server/verbs { Verbs }
import ./access { Bookings, Crew, User }
import ./inputs { Paging }
import ./kits { Kit }

pub fn add_routes(edit router: http.Router<Text>) {
  router.change("POST /bookings", create_booking)
  router.read("GET /bookings", list_bookings)
  router.change("POST /bookings/:id/cancel", cancel)
}

pub type Status = booked | out | returned | canceled
pub Status is Json
pub Status is Row

pub data Booking is Json, Row {
  id: Id<Bookings>,
  kit_id: Int,
  lender_id: Int,
  crew_id: Int,
  starts_at: Moment,
  ends_at: Moment,
  status: Status,
  handed_over_at: Moment?,
  returned_at: Moment?,
}

// Returns the booking, or fails unless the user may record its sheets and it has this status.
pub fn to_record(edit tx: Tx, user: User, id: Int, status: Status) -> Booking {
  booking = error.found(tx.find_for_update<Booking>(access.bookings_recorded_by(user), id))
  booking.check_status(status)
  booking
}

fn Booking.check_status(self, needed: Status) {
  if @status != needed {
    fail error.conflict("The booking is {@status}, and not {needed}.", code: "wrong_status")
  }
}

// Those that have yet to be handed over, and still could be.
pub fn upcoming(rows: sql.Rows<Bookings>) -> sql.Rows<Bookings> {
  rows.where("status = 'booked' and ends_at > now()")
}

// A rental begins at its booked start, or its handover if that was earlier. So late paperwork can't
// hide that a crew had the kit. `rentals` says so for a statement, and `began_at` for one booking.
pub data Rental is Row {
  id: Int,
  lender_id: Int,
  crew_id: Int,
  status: Status,
  began_at: Moment,
  returned_at: Moment?,
}

pub fn rentals(rows: sql.Writable<Bookings, sql.Everyone>) -> sql.Rows<Rental> {
  """
    select id, lender_id, crew_id, status, least(starts_at, handed_over_at) as began_at, returned_at
    from {rows}
    """
}

pub fn Booking.began_at(self) -> Moment { min(@starts_at, @handed_over_at else @starts_at) }

data NewBooking is Json { kit_id: Int, starts_at: Moment, ends_at: Moment }

// Only the crew books, since a booking can hold up or undo the charges on those that it overlaps.
fn create_booking(crew: Crew, edit tx: Tx, new: NewBooking) -> Created<Booking> {
  error.check(new.starts_at < new.ends_at, "A booking has to end after it starts.")
  kit = error.found(tx.find<Kit>(access.kits_seen_by(crew.user), new.kit_id))
  added = tx.execute_one<Booking>("""
    insert into {access.bookings_of(crew.user)} (kit_id, lender_id, crew_id, starts_at, ends_at)
    values ({kit.id}, {kit.lender_id}, {crew.user.id}, {new.starts_at}, {new.ends_at})
    on conflict do nothing returning *
    """)

  Created(added else fail error.conflict("The kit is booked at that time.", code: "kit_booked"))
}

data Filter is http.Query { status: Status? = none }

fn list_bookings(user: User, filter: Filter, paging: Paging) -> Page<Booking> {
  var rows = access.bookings_seen_by(user)
  if filter.status is some(status) { rows = rows.where("status = {status}") }
  db.page<Booking>(rows, "id", paging.page())
}

fn cancel(user: User, edit tx: Tx, id: Int) -> Booking {
  own = access.bookings_of(user)
  booking = error.found(tx.find_for_update<Booking>(own, id))
  booking.check_status(:booked)

  // The crew may have the kit by now, with its handover not yet recorded.
  if user.role == :crew and booking.starts_at <= Clock.now() {
    fail error.forbidden("Once a booking has started, only its lender or support may cancel it.")
  }

  canceled = Booking { ..booking, status: :canceled }
  tx.save(own, booking, canceled)
  canceled
}
