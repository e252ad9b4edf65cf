// A sheet that has a serial number says where that item was at some time. This keeps the items'
// surpluses in step with those sightings as each sheet is recorded.
import sql { Row }
import server/db { Tx }
import ./access { Shortages }
import ./bookings { Booking }
import ./pieces { Piece, PieceOfBooking }
import ./shortages { Shortage }

// An item that's in a new return is no longer where an earlier return had it. If it was owed to a
// lender, pairing then points their shortage at its new place.
pub fn note_return(edit tx: Tx, seen: [Piece]) {
  tx.execute("""
    update {access.all_surpluses()} set state = 'seen_elsewhere'
    where state in ('unclaimed', 'owed') and {pieces.is_one_of(seen)}
    """)
}

// A handover says where its items were when the rental began, which may be long before it's
// recorded. So a surplus that another lender has recorded since then stands. None of these items
// is owed, since a missing one can't be handed over. Give it the booking once that's out.
pub fn note_handover(edit tx: Tx, booking: Booking) {
  tx.execute("""
    update {access.all_surpluses()} set state = 'seen_elsewhere'
    where state = 'unclaimed'
      and (model_id, serial) in (
        select sent.model_id, sent.serial from {access.lines_of(booking.id)} sent)
      and not exists (
        select 1 from {access.all_lines()} line
        join {access.all_bookings()} away on away.id = line.booking_id
        where line.booking_id = surplus.booking_id and line.sheet <> 'handover'
          and line.model_id = surplus.model_id and line.serial = surplus.serial
          and away.lender_id <> {booking.lender_id}
          and line.recorded_at > {booking.began_at()})
    """)
}

// `booking_id` is that of the return. The item has moved on if it went from there to a third
// lender, who was short of it too.
data Sighting is Row { booking_id: Int, piece: Piece, has_moved_on: Bool }

// The last return of each missing item, if that was another lender's and made during its rental. A
// return doesn't count if the item has gone home from there. But any counts that was recorded after
// its handover. Only a correction of that handover can leave one of those without a surplus.
fn last_seen_elsewhere(missing: sql.Rows<Shortages>) -> sql.Rows<Sighting> {
  """
    select line.booking_id, short.model_id, short.serial,
      coalesce(fate.has_moved_on, false) as has_moved_on
    from {missing} short
    join {bookings.rentals(access.all_bookings())} home on home.id = short.booking_id
    cross join lateral (
      select seen.booking_id, seen.turn, seen.recorded_at from {access.all_lines()} seen
      where seen.model_id = short.model_id and seen.serial = short.serial
        and seen.sheet <> 'handover'
      order by seen.turn desc, seen.recorded_at desc limit 1) line
    join {access.all_bookings()} away on away.id = line.booking_id
    cross join lateral (
      select bool_or(taker.lender_id = home.lender_id) as is_outdated,
        bool_or(taker.lender_id <> away.lender_id) as has_moved_on
      from {access.all_surpluses()} extra
      left join {access.all_shortages()} canceled on canceled.surplus_id = extra.id
      left join {access.all_bookings()} taker on taker.id = canceled.booking_id
      where extra.booking_id = line.booking_id
        and extra.model_id = short.model_id and extra.serial = short.serial) fate
    where (away.lender_id <> home.lender_id
        and line.recorded_at > home.began_at
        and fate.is_outdated is not true)
      or exists (
        select 1 from {access.all_lines()} sent
        where sent.booking_id = home.id and sent.sheet = 'handover'
          and sent.model_id = short.model_id and sent.serial = short.serial
          and (sent.turn, sent.recorded_at) < (line.turn, line.recorded_at))
    """
}

pub fn is_with_another_lender(edit tx: Tx, shortage: Shortage) -> Bool {
  missing = access.all_shortages().where("id = {shortage.id}").read_only()
  tx.one<Sighting>("select * from {last_seen_elsewhere(missing)} sighting") is not none
}

// An item that another lender lent out and got back, before its own handover was recorded, wasn't
// a surplus then, and one that support released no longer is. Each becomes a new surplus when its
// own kit comes back without it.
pub fn note_items_held_elsewhere(edit tx: Tx, booking: Booking) {
  unexplained = access.all_shortages()
    .where("booking_id = {booking.id} and serial is not null")
    .where("""
      not exists (
        select 1 from {access.all_surpluses()} spare where spare.state = 'unclaimed'
          and spare.model_id = shortage.model_id and spare.serial = shortage.serial)
      """)
    .read_only()

  held = tx.all<PieceOfBooking>("""
    select * from {last_seen_elsewhere(unexplained)} sighting where not has_moved_on
    order by model_id, serial
    """)

  _ = tx.insert_all(access.all_surpluses(), held)
}
