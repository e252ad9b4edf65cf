// A booking is one rental of one kit by one crew.
import error
import json { Json }
import sql { Row }
import server/db { Page, Tx }
import server/http { Created }
import server/row_ids { Id }
import server/verbs { Verbs }
import ./access { Bookings, Lender, User }
import ./inputs { Paging }
import ./kits { Kit }

pub fn add_routes(edit router: http.Router<Text>) {
  router.change("POST /bookings", create_booking)
  router.read("GET /bookings", list_bookings)
  router.change("POST /bookings/:id/cancel", cancel)
}

pub type Status = booked | out | returned | canceled
pub Status is Json
pub Status is Row

pub data Booking is Json, Row {
  id: Id<Bookings>,
  kit_id: Int,
  lender_id: Int,
  crew_id: Int,
  starts_at: Moment,
  ends_at: Moment,
  status: Status,
  handed_over_at: Moment?,
  returned_at: Moment?,
}

// Returns the booking, or fails unless the user may change it and it has this status.
pub fn to_change(edit tx: Tx, user: User, id: Int, status: Status) -> Booking {
  booking = error.found(tx.find_for_update<Booking>(access.bookings_edited_by(user), id))
  if booking.status != status {
    fail error.conflict("The booking is {booking.status}, and not {status}.", code: "wrong_status")
  }

  booking
}

// Those that have yet to be handed over, and still could be.
pub fn upcoming(rows: sql.Rows<Bookings>) -> sql.Rows<Bookings> {
  rows.where("status = 'booked' and ends_at > now()")
}

data NewBooking is Json { kit_id: Int, crew_id: Int, starts_at: Moment, ends_at: Moment }

fn create_booking(lender: Lender, edit tx: Tx, new: NewBooking) -> Created<Booking> {
  error.check(new.starts_at < new.ends_at, "A booking has to end after it starts.")
  kit = error.found(tx.find<Kit>(access.kits_of(lender), new.kit_id))
  if not access.is_crew(edit tx, new.crew_id) { fail error.not_found("There's no such crew.") }

  added = tx.execute_one<Booking>("""
    insert into {access.bookings_edited_by(lender.user)}
      (kit_id, lender_id, crew_id, starts_at, ends_at)
    values ({kit.id}, {lender.user.id}, {new.crew_id}, {new.starts_at}, {new.ends_at})
    on conflict do nothing returning *
    """)

  Created(added else fail error.conflict("The kit is booked at that time.", code: "kit_booked"))
}

data Filter is http.Query { status: Status? = none }

fn list_bookings(user: User, filter: Filter, paging: Paging) -> Page<Booking> {
  var rows = access.bookings_seen_by(user)
  if filter.status is some(status) { rows = rows.where("status = {status}") }
  db.page<Booking>(rows, "id", paging.page())
}

fn cancel(user: User, edit tx: Tx, id: Int) -> Booking {
  booking = to_change(edit tx, user, id, :booked)
  canceled = Booking { ..booking, status: :canceled }
  tx.save(access.bookings_edited_by(user), booking, canceled)
  canceled
}
