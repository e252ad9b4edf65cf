// A shoot is a run of one crew's rentals that overlap, directly or through others, so that their
// pieces can have been mixed up. A rental lasts until its return is recorded.
import sql { Row }
import server/db { Tx }
import server/row
import ./access
import ./bookings { Booking }

// Merges the shoots that overlap a booking which is being returned now, and returns the merged
// shoot's id, which is that of one of its bookings.
pub fn join(edit tx: Tx, booking: Booking) -> Int {
  overlapping = tx.all<Int>("""
    select distinct coalesce(shoot_id, id) from {access.all_bookings()}
    where crew_id = {booking.crew_id} and returned_at >= {booking.began_at()}
    """)

  shoot_id = overlapping.min() else return booking.id.value
  tx.execute("""
    update {access.all_bookings()} set shoot_id = {shoot_id}
    where shoot_id = any({overlapping}) and shoot_id <> {shoot_id}
    """)

  shoot_id
}

pub fn booking_ids(edit tx: Tx, booking_id: Int) -> List<Int> {
  tx.all<Int>("""
    select other.id from {access.all_bookings()} one
    join {access.all_bookings()} other on other.shoot_id = one.shoot_id
    where one.id = {booking_id}
    """)
}

// Returns the ids that a returned booking's shoot goes by. It can have several, since a rental only
// merges those that it overlaps once it's back. The rentals that aren't back all last until now, so
// they link whatever was returned after the first of them began.
pub fn linked_ids(edit tx: Tx, booking: Booking) -> List<Int> {
  own = row.required(tx.one<Int>("""
    select coalesce(shoot_id, id) from {access.all_bookings()} where id = {booking.id}
    """))

  unmerged = tx.all<Int>("""
    select distinct coalesce(back.shoot_id, back.id) from {access.all_bookings()} back
    where back.crew_id = {booking.crew_id} and back.returned_at >= (
      select min(other.began_at) from {bookings.rentals(access.all_bookings())} other
      where other.crew_id = {booking.crew_id} and other.status in ('booked', 'out'))
    """)

  if unmerged.has(own) { unmerged } else { [own] }
}

pub data Wait is Row { booking_id: Int, unreturned_id: Int }

// Pairs each returned booking with those that overlapped it and aren't back yet. One whose handover
// isn't recorded counts too, until it's canceled, since the crew may have it all the same.
pub fn waits() -> sql.Rows<Wait> {
  """
    select back.id as booking_id, other.id as unreturned_id from {access.all_bookings()} back
    join {bookings.rentals(access.all_bookings())} other on other.crew_id = back.crew_id
    where other.status in ('booked', 'out') and other.began_at <= back.returned_at
    """
}
