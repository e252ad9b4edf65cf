// After each return or correction, pairs the surpluses with the shortages that they could explain.
// src/pairing.stet decides which cancels which. This loads them, in order, and saves its answer.
import sql { Row }
import server/db { Tx }
import ./access { Surpluses }
import ./bookings { Booking }
import ./database
import ./pairing { Stray }
import ./pieces { Piece, PieceOfBooking }
import ./refunds
import ./settling { Case, Event, State }
import ./shoots
import ./shortages
import ./surpluses

// What pairing needs to know of a shortage. It leaves out the kits that the shortage is waiting
// for, which are slow to look up and only matter to a charge.
pub data ShortageToPair is Row { id: Int, booking_id: Int, piece: Piece, state: State }

fn ShortageToPair.after(self, event: Event) -> State {
  Case { piece: @piece, state: @state, is_waiting: false }.after(event) catch refusal {
    fail shortages.refused(refusal)
  }
}

// A shortage that no surplus cancels. It only has a price if it's paid for.
data OpenShortage is Row {
  shortage: ShortageToPair,
  has_stand_in: Bool,
  kit_id: Int,
  lender_id: Int,
  shoot_id: Int?,
  paid_cents: Int?,
}

// A surplus that cancels no shortage.
data Spare is Row { id: Int, piece: Piece, lender_id: Int, shoot_id: Int? }

// Call this in the transaction that adds a booking's shortages or surpluses. Pairs that were made
// before are left alone, since those pieces may be on their way. With `goes_first`, this booking's
// shortages are ahead of all the others.
pub fn pair_strays_of(edit tx: Tx, booking: Booking, goes_first: Bool = false) {
  (open, unclaimed) = load_strays(edit tx, booking, goes_first)
  left = pair_with(edit tx, open, unclaimed)

  // A release rested on the sheets as they stood, so a counted piece's gives way to any shortage in
  // its shoot. An item gets a new surplus instead.
  counted = left.filter(each => each.shortage.piece.serial is none)
  if counted.is_empty() { return }
  released = access.all_surpluses().where("state = 'released'").read_only()
  spares = spares_for(edit tx, counted, released, shoots.booking_ids(edit tx, booking.id.value))
  _ = pair_with(edit tx, counted, spares)
}

// Returns the shortages that none of these spares cancels.
fn pair_with(edit tx: Tx, open: [OpenShortage], spares: [Spare]) -> List<OpenShortage> {
  partners = pairing.pair_up(
    open.map(each => stray(each.shortage.piece, each.lender_id, each.shoot_id)),
    spares.map(each => stray(each.piece, each.lender_id, each.shoot_id)),
  )

  var pairs = List<Pair>(), left = List<OpenShortage>()
  for at, short in open {
    if partners[at] is some(to) {
      surplus = spares[to]
      is_own = surplus.lender_id == short.lender_id
      pairs.push(Pair {
        short: short.shortage,
        surplus_id: surplus.id,
        piece: surplus.piece,
        is_own,
      })
    } else {
      left.push(short)
    }
  }

  save_pairs(edit tx, pairs)
  left
}

fn load_strays(
  edit tx: Tx,
  booking: Booking,
  goes_first: Bool,
) -> (List<OpenShortage>, List<Spare>) {
  booking_ids = shoots.booking_ids(edit tx, booking.id.value)
  serials =
    tx.all<Text?>("select serial from {access.lines_of(booking.id)} line where serial is not null")

  unexplained = shortages.outstanding(access.all_shortages())
    .where("(booking_id = any({booking_ids}) or serial = any({serials}))")
    .where("""
      not exists (
        select 1 from {access.all_surpluses()} partner
        where partner.id = shortage.surplus_id and partner.state = 'owed')
      """)

  rows: sql.Rows<OpenShortage> = """
    select short.id, short.booking_id, short.model_id, short.serial, short.state, short.has_stand_in,
      home.kit_id, home.lender_id, home.shoot_id,
      case when short.state = 'paid' then (
        select paid.cents from {refunds.agreed_prices()} paid where paid.shortage_id = short.id)
      end as paid_cents
    from {unexplained} short join {access.all_bookings()} home on home.id = short.booking_id
    """

  // One that's paid for comes last, since its lender isn't waiting for it. Of the rest, the kit
  // that's needed soonest goes first.
  in_line = tx.all<OpenShortage>("""
    select * from {shortages.with_needs(rows, access.all_bookings().read_only())} short
    order by ({goes_first} and booking_id = {booking.id}) desc, state = 'paid',
      needed_at nulls last, id
    """)

  open = dearest_first(in_line)
  unclaimed = access.all_surpluses().where("state = 'unclaimed'").read_only()
  spares = spares_for(edit tx, open, unclaimed, booking_ids)
  (open, spares)
}

// A booking's paid shortages of one piece only trade places with each other, so that their prices
// don't decide which booking gets a surplus. The sort is stable, so equal prices keep their order.
fn dearest_first(in_line: [OpenShortage]) -> List<OpenShortage> {
  var paid_places = Map<PieceOfBooking, List<Int>>()
  for at, each in in_line {
    if each.paid_cents is none { continue }
    key = PieceOfBooking { booking_id: each.shortage.booking_id, piece: each.shortage.piece }
    paid_places.get_or_insert(key, []).push(at)
  }

  var reordered = copy in_line
  for _, places in paid_places {
    by_price = places.sorted_by(at => -(in_line[at].paid_cents else panic("it's paid for")))
    for rank, at in places { reordered[at] = in_line[by_price[rank]] }
  }

  reordered
}

// Late returns let a lender add any number of spares. So this takes only each lender's oldest, and
// no more of a model than are missing.
fn spares_for(
  edit tx: Tx,
  open: [OpenShortage],
  rows: sql.Rows<Surpluses>,
  booking_ids: [Int],
) -> List<Spare> {
  model_ids = open.map(each => each.shortage.piece.model_id)
  serials = open.filter_map(each => each.shortage.piece.serial)
  tx.all<Spare>("""
    select spare.id, spare.model_id, spare.serial, spare.lender_id, spare.shoot_id from (
      select surplus.*, home.lender_id, home.shoot_id, row_number() over (
        partition by surplus.model_id, surplus.serial, home.lender_id order by surplus.id) as turn
      from {rows} surplus
      join {access.all_bookings()} home on home.id = surplus.booking_id
      where surplus.model_id = any({model_ids})
        and (surplus.serial = any({serials})
          or (surplus.serial is null and surplus.booking_id = any({booking_ids})))) spare
    join (
      select model_id, count(*) as pieces from unnest({model_ids}::int8[]) as model_id
      group by model_id) lack on lack.model_id = spare.model_id
    where spare.turn <= lack.pieces
    order by spare.id
    """)
}

fn stray(piece: Piece, lender_id: Int, shoot_id: Int?) -> Stray {
  Stray { piece, lender_id, shoot_id: shoot_id else panic("a returned booking is in a shoot") }
}

// `piece` is the surplus's, and `is_own` says whether the two have the same lender.
pub data Pair { short: ShortageToPair, surplus_id: Int, piece: Piece, is_own: Bool }

// A piece that's in another of its own lender's kits has nowhere to go.
fn Pair.states(self) -> (State, surpluses.Status) {
  found = ShortageToPair { ..@short, state: @short.after(:turn_up(@piece)) }
  if @is_own { (found.after(:receive(@piece)), :delivered) } else { (found.state, :owed) }
}

pub fn save_pairs(edit tx: Tx, pairs: [Pair]) {
  for (state, surplus_state), alike in pairs.group_by(pair => pair.states()) {
    for batch in alike.chunks(database.batch_size) {
      (ids, surplus_ids) = (batch.map(pair => pair.short.id), batch.map(pair => pair.surplus_id))
      tx.execute("""
        update {access.all_shortages()}
        set state = {state}, surplus_id = ({surplus_ids}::int8[])[array_position({ids}::int8[], id)]
        where id = any({ids})
        """)
      tx.execute("""
        update {access.all_surpluses()} set state = {surplus_state} where id = any({surplus_ids})
        """)
    }
  }

  charged = pairs.filter(pair => pair.short.state is :offered | :paid)
  refunds.call_off_charges(edit tx, charged.map(pair => pair.short.id))
}
