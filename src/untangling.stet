// After each return, sets the surpluses against the shortages that they could explain.
import sql { Row }
import server/db { Tx }
import server/row
import ./access { Shortages, Surpluses }
import ./bookings { Booking }
import ./pairing { Stray }
import ./pieces { Piece }
import ./settling { State }
import ./sheets
import ./shoots
import ./shortages { Shortage }
import ./surpluses

// An item that's in a new return is no longer where an earlier return had it. If it was owed to a
// lender, `pair_strays_of` then points their shortage at its new place.
pub fn note_sightings(edit tx: Tx, seen: [Piece]) {
  (model_ids, serials) = pieces.columns(seen.filter(piece => piece.serial is not none))
  tx.execute("""
    update {access.all_surpluses()} set state = 'seen_elsewhere'
    where state in ('unclaimed', 'owed')
      and (model_id, serial) in (select * from unnest({model_ids}::int8[], {serials}::text[]))
    """)
}

// A handover says where its items were when the rental began, which may be long before it's
// recorded. So a surplus that another lender has recorded since then stands. None of these items
// is owed, since a missing one can't be handed over.
pub fn note_handover(edit tx: Tx, booking: Booking) {
  tx.execute("""
    update {access.all_surpluses()} set state = 'seen_elsewhere'
    where state = 'unclaimed'
      and (model_id, serial) in (
        select sent.model_id, sent.serial from {access.lines_of(booking.id)} sent)
      and not exists (
        select 1 from {access.all_lines()} line
        join {access.all_bookings()} away on away.id = line.booking_id
        where line.booking_id = surplus.booking_id and line.sheet <> 'handover'
          and line.model_id = surplus.model_id and line.serial = surplus.serial
          and away.lender_id <> {booking.lender_id}
          and line.recorded_at > least({booking.starts_at}::timestamptz, now()))
    """)
}

// `booking_id` is that of the return. The item has moved on if it went from there to a third
// lender, who was short of it too.
data Sighting is Row { booking_id: Int, piece: Piece, has_moved_on: Bool }

// The last return of each missing item, if that was another lender's and made during its rental. A
// return doesn't count if the item has gone home from there. But any counts that was recorded after
// its handover. Only a correction of that handover can leave one of those without a surplus.
fn last_seen_elsewhere(missing: sql.Rows<Shortages>) -> sql.Rows<Sighting> {
  """
    select line.booking_id, short.model_id, short.serial,
      coalesce(fate.has_moved_on, false) as has_moved_on
    from {missing} short
    join {access.all_bookings()} home on home.id = short.booking_id
    cross join lateral (
      select seen.booking_id, seen.turn, seen.recorded_at from {access.all_lines()} seen
      where seen.model_id = short.model_id and seen.serial = short.serial
        and seen.sheet <> 'handover'
      order by seen.turn desc, seen.recorded_at desc limit 1) line
    join {access.all_bookings()} away on away.id = line.booking_id
    cross join lateral (
      select bool_or(taker.lender_id = home.lender_id) as is_outdated,
        bool_or(taker.lender_id <> away.lender_id) as has_moved_on
      from {access.all_surpluses()} extra
      left join {access.all_shortages()} canceled on canceled.surplus_id = extra.id
      left join {access.all_bookings()} taker on taker.id = canceled.booking_id
      where extra.booking_id = line.booking_id
        and extra.model_id = short.model_id and extra.serial = short.serial) fate
    where (away.lender_id <> home.lender_id
        and line.recorded_at > least(home.starts_at, home.handed_over_at)
        and fate.is_outdated is not true)
      or exists (
        select 1 from {access.all_lines()} sent
        where sent.booking_id = home.id and sent.sheet = 'handover'
          and sent.model_id = short.model_id and sent.serial = short.serial
          and (sent.turn, sent.recorded_at) < (line.turn, line.recorded_at))
    """
}

pub fn is_with_another_lender(edit tx: Tx, shortage: Shortage) -> Bool {
  missing = access.all_shortages().where("id = {shortage.id}").read_only()
  tx.one<Sighting>("select * from {last_seen_elsewhere(missing)} sighting") is not none
}

// An earlier build may have left counted shortages beside released pieces, until their shoot is
// next paired. Returns whether too few of them are still uncharged for those pieces to cancel.
pub fn is_charged_despite_release(edit tx: Tx, shortage: Shortage) -> Bool {
  if shortage.piece.serial is not none { return false }
  booking_ids = shoots.booking_ids(edit tx, shortage.booking_id)
  model_id = shortage.piece.model_id
  row.required(tx.one<Bool>("""
    select (
      select count(*) from {access.all_shortages()}
      where booking_id = any({booking_ids}) and model_id = {model_id} and state = 'missing'
    ) < (
      select count(*) from {access.all_surpluses()}
      where booking_id = any({booking_ids}) and model_id = {model_id} and state = 'released')
    """))
}

pub data PieceOfBooking is Row { booking_id: Int, piece: Piece }

// An item that another lender lent out and got back, before its own handover was recorded, wasn't
// a surplus then, and one that support released no longer is. Each becomes a new surplus when its
// own kit comes back without it.
pub fn note_items_held_elsewhere(edit tx: Tx, booking: Booking) {
  unexplained = access.all_shortages()
    .where("booking_id = {booking.id} and serial is not null")
    .where("""
      not exists (
        select 1 from {access.all_surpluses()} spare where spare.state = 'unclaimed'
          and spare.model_id = shortage.model_id and spare.serial = shortage.serial)
      """)
    .read_only()

  held = tx.all<PieceOfBooking>("""
    select * from {last_seen_elsewhere(unexplained)} sighting where not has_moved_on
    order by model_id, serial
    """)

  _ = tx.insert_all(access.all_surpluses(), held)
}

// Returns the position of the first counted piece that the booking's lender is waiting for one
// like, in its shoot.
pub fn find_awaited(edit tx: Tx, booking: Booking, arrived: [Piece]) -> Int? {
  model_ids = arrived.filter(piece => piece.serial is none).map(piece => piece.model_id)
  if model_ids.is_empty() { return none }
  shoot_ids = shoots.linked_ids(edit tx, booking)
  awaited = Set.of(tx.all<Int>("""
    select distinct short.model_id from {access.all_shortages()} short
    join {access.all_bookings()} home on home.id = short.booking_id
    where short.state = 'found' and short.model_id = any({model_ids})
      and home.lender_id = {booking.lender_id} and home.shoot_id = any({shoot_ids})
    """))

  arrived.find_where(piece => awaited.has(piece.model_id))
}

data Open is Row { shortage: Shortage, lender_id: Int, shoot_id: Int?, paid_cents: Int? }
data Spare is Row { id: Int, piece: Piece, lender_id: Int, shoot_id: Int? }

// Call this in the transaction that adds a booking's shortages or surpluses. Pairs that were made
// before are left alone, since those pieces may be on their way.
pub fn pair_strays_of(edit tx: Tx, booking: Booking, sheet: sheets.Kind) {
  (open, unclaimed) = load_strays(edit tx, booking, sheet)
  left = pair_with(edit tx, open, unclaimed)

  // A release rested on the sheets as they stood, so a counted piece's gives way to any shortage in
  // its shoot. An item gets a new surplus instead.
  counted = left.filter(each => each.shortage.piece.serial is none)
  if counted.is_empty() { return }
  released = access.all_surpluses().where("state = 'released'").read_only()
  spares = spares_for(edit tx, counted, released, shoots.booking_ids(edit tx, booking.id.value))
  _ = pair_with(edit tx, counted, spares)
}

// Returns the shortages that none of these spares cancels.
fn pair_with(edit tx: Tx, open: [Open], spares: [Spare]) -> List<Open> {
  partners = pairing.pair_up(
    open.map(each => stray(each.shortage.piece, each.lender_id, each.shoot_id)),
    spares.map(each => stray(each.piece, each.lender_id, each.shoot_id)),
  )

  var pairs = List<Pair>(), left = List<Open>()
  for at, short in open {
    if partners[at] is some(to) {
      surplus = spares[to]
      is_own = surplus.lender_id == short.lender_id
      pairs.push(Pair {
        short: short.shortage,
        surplus_id: surplus.id,
        piece: surplus.piece,
        is_own,
      })
    } else {
      left.push(short)
    }
  }

  save_pairs(edit tx, pairs)
  left
}

fn load_strays(edit tx: Tx, booking: Booking, sheet: sheets.Kind) -> (List<Open>, List<Spare>) {
  booking_ids = shoots.booking_ids(edit tx, booking.id.value)
  serials =
    tx.all<Text?>("select serial from {access.lines_of(booking.id)} line where serial is not null")

  unexplained = access.all_shortages()
    .where("state not in ('recovered', 'voided')")
    .where("(booking_id = any({booking_ids}) or serial = any({serials}))")
    .where("""
      not exists (
        select 1 from {access.all_surpluses()} partner
        where partner.id = shortage.surplus_id and partner.state = 'owed')
      """)
    .read_only()

  // A late return settles its own booking's shortages first. One that's paid for comes last, since
  // its lender isn't waiting for it. Of the rest, the kit that's needed soonest goes first.
  is_late = sheet == :late_return
  upcoming = bookings.upcoming(access.all_bookings().read_only())
  in_line = tx.all<Open>("""
    select shortage.*, home.lender_id, home.shoot_id,
      case when shortage.state = 'paid' then (
        select paid.cents from {access.all_charges()} paid
        where paid.shortage_id = shortage.id and paid.status = 'agreed') end as paid_cents
    from {shortages.with_waits(unexplained)} shortage
    join {access.all_bookings()} home on home.id = shortage.booking_id
    order by ({is_late} and shortage.booking_id = {booking.id}) desc, shortage.state = 'paid',
      (select min(next.starts_at) from {upcoming} next
        where next.kit_id = home.kit_id and not shortage.has_stand_in) nulls last,
      shortage.id
    """)

  open = dearest_first(in_line)
  unclaimed = access.all_surpluses().where("state = 'unclaimed'").read_only()
  spares = spares_for(edit tx, open, unclaimed, booking_ids)
  (open, spares)
}

// A booking's paid shortages of one piece only trade places with each other, so that their prices
// don't decide which booking gets a surplus.
fn dearest_first(in_line: [Open]) -> List<Open> {
  var stacks = Map<PieceOfBooking, List<Open>>()
  for short in in_line.reversed().sorted_by(each => each.paid_cents else 0) {
    if short.paid_cents is not none { stacks.get_or_insert(short.of(), []).push(short) }
  }

  in_line.map(short => {
    if short.paid_cents is none { return short }
    stacks[short.of()].pop() else panic("each paid shortage was stacked")
  })
}

fn Open.of(self) -> PieceOfBooking {
  PieceOfBooking { booking_id: @shortage.booking_id, piece: @shortage.piece }
}

// Late returns let a lender add any number of spares. So this takes only each lender's oldest, and
// no more of a model than are missing.
fn spares_for(
  edit tx: Tx,
  open: [Open],
  rows: sql.Rows<Surpluses>,
  booking_ids: [Int],
) -> List<Spare> {
  model_ids = open.map(each => each.shortage.piece.model_id)
  serials = open.filter_map(each => each.shortage.piece.serial)
  tx.all<Spare>("""
    select spare.id, spare.model_id, spare.serial, spare.lender_id, spare.shoot_id from (
      select surplus.*, home.lender_id, home.shoot_id, row_number() over (
        partition by surplus.model_id, surplus.serial, home.lender_id order by surplus.id) as turn
      from {rows} surplus
      join {access.all_bookings()} home on home.id = surplus.booking_id
      where surplus.model_id = any({model_ids})
        and (surplus.serial = any({serials})
          or (surplus.serial is null and surplus.booking_id = any({booking_ids})))) spare
    join (
      select model_id, count(*) as pieces from unnest({model_ids}::int8[]) as model_id
      group by model_id) lack on lack.model_id = spare.model_id
    where spare.turn <= lack.pieces
    order by spare.id
    """)
}

fn stray(piece: Piece, lender_id: Int, shoot_id: Int?) -> Stray {
  Stray { piece, lender_id, shoot_id: shoot_id else panic("a returned booking is in a shoot") }
}

// `piece` is the surplus's, and `is_own` says whether the two have the same lender.
pub data Pair { short: Shortage, surplus_id: Int, piece: Piece, is_own: Bool }

// A piece that's in another of its own lender's kits has nowhere to go.
fn Pair.states(self) -> (State, surpluses.Status) {
  found = Shortage { ..@short, state: @short.after(:turn_up(@piece)) }
  if @is_own { (found.after(:receive(@piece)), :delivered) } else { (found.state, :owed) }
}

// Other writes may have to wait for a large one, so rows are read and written this many at a time.
pub const batch_size = 100

pub fn save_pairs(edit tx: Tx, pairs: [Pair]) {
  for (state, surplus_state), alike in pairs.group_by(pair => pair.states()) {
    for batch in alike.chunks(batch_size) {
      (ids, surplus_ids) = (batch.map(pair => pair.short.id), batch.map(pair => pair.surplus_id))
      tx.execute("""
        update {access.all_shortages()}
        set state = {state}, surplus_id = ({surplus_ids}::int8[])[array_position({ids}::int8[], id)]
        where id = any({ids})
        """)
      tx.execute("""
        update {access.all_surpluses()} set state = {surplus_state} where id = any({surplus_ids})
        """)
    }
  }

  charged = pairs.filter(pair => pair.short.state is :offered | :paid)
  call_off_charges(edit tx, charged.map(pair => pair.short.id))
}

pub fn call_off_charges(edit tx: Tx, shortage_ids: [Int]) {
  if shortage_ids.is_empty() { return }
  tx.must_change("""
    update {access.all_charges()}
    set status = case status when 'agreed' then 'reversed' else 'withdrawn' end
    where shortage_id = any({shortage_ids}) and status in ('offered', 'agreed')
    """)
}
