// The tables, and the rules that the database keeps whichever route writes to them.
import server/db
import server/db_rules
import server/idempotency_sql

pub type Migrations {}

// This looks at the returns afresh, so a charge is refused even if pairing has overlooked a piece.
const piece_is_in_no_return: Literal = """
  new.status not in ('offered', 'agreed') or not exists (
    select 1 from shortage short
    join booking home on home.id = short.booking_id
    join surplus extra on extra.model_id = short.model_id and extra.state = 'unclaimed'
    join booking away on away.id = extra.booking_id
    where short.id = new.shortage_id
      and (extra.serial = short.serial or (short.serial is null and away.shoot_id = home.shoot_id)))
  """

// The next two go by the sheets, so they also hold if a surplus was closed by mistake or never
// made.

// An item is in a return if it has been on any since its handover was recorded. Before that,
// another lender's counts if it was made during the rental, unless the item has since been back
// with its own lender, or been released.
const item_is_on_no_sheet: Literal = """
  new.status not in ('offered', 'agreed') or not exists (
    select 1 from shortage short
    join booking home on home.id = short.booking_id
    join sheet_line sent on sent.model_id = short.model_id and sent.serial = short.serial
      and sent.booking_id = home.id and sent.sheet = 'handover'
    join sheet_line seen on seen.model_id = short.model_id and seen.serial = short.serial
      and seen.sheet <> 'handover'
    where short.id = new.shortage_id
      and (seen.id > sent.id or (
        seen.recorded_at > least(home.starts_at, home.handed_over_at)
        and not exists (
          select 1 from sheet_line since
          join booking holder on holder.id = since.booking_id
          left join surplus extra on extra.booking_id = since.booking_id
            and extra.model_id = since.model_id and extra.serial = since.serial
          left join shortage canceled on canceled.surplus_id = extra.id
          left join booking taker on taker.id = canceled.booking_id
          where since.model_id = seen.model_id and since.serial = seen.serial
            and since.sheet <> 'handover' and since.id >= seen.id
            and (holder.lender_id = home.lender_id or taker.lender_id = home.lender_id
              or extra.state = 'released')))))
  """

// A shoot is charged for no more of a counted model than went out and didn't come back. A piece
// that support released wasn't a lender's, so it doesn't count as having come back.
const count_is_short_on_sheets: Literal = """
  new.status not in ('offered', 'agreed') or not exists (
    select 1 from shortage short
    join booking home on home.id = short.booking_id
    where short.id = new.shortage_id and short.serial is null
      and (
        select count(*) from booking rental
        join shortage other on other.booking_id = rental.id
        where rental.shoot_id = home.shoot_id and other.model_id = short.model_id
          and other.state in ('offered', 'paid')
      ) > (
        select coalesce(sum(case line.sheet when 'handover' then line.count else -line.count end), 0)
        from booking rental
        join sheet_line line on line.booking_id = rental.id
        where rental.shoot_id = home.shoot_id and line.model_id = short.model_id
      ) + (
        select count(*) from booking rental
        join surplus extra on extra.booking_id = rental.id
        where rental.shoot_id = home.shoot_id and extra.model_id = short.model_id
          and extra.state = 'released'))
  """

// To change a table, add a step at the end. Never edit one that has run.
pub Migrations is db.Schema {
  steps = [
    db.app_id("86b19488ad542043"),
    idempotency_sql.create_table,
    db.step(
      "create_account",
      """
        create table account (
          id bigserial primary key,
          name text not null,
          role text not null check (role in ('crew', 'lender', 'support')),
          token_hash bytea unique);
        insert into account (name, role) values ('admin', 'support')
        """,
    ),
    db.step(
      "create_model",
      """
        create table model (
          id bigserial primary key,
          name text not null,
          name_key text not null unique,
          tracking text not null check (tracking in ('serial', 'count')))
        """,
    ),
    db.step(
      "create_kit",
      """
        create table kit (
          id bigserial primary key,
          lender_id bigint not null references account,
          name text not null,
          unique (lender_id, id))
        """,
    ),
    db.step(
      "create_booking",
      """
        create table booking (
          id bigserial primary key,
          kit_id bigint not null,
          lender_id bigint not null,
          crew_id bigint not null references account,
          starts_at timestamptz not null,
          ends_at timestamptz not null check (starts_at < ends_at),
          status text not null default 'booked'
            check (status in ('booked', 'out', 'returned', 'canceled')),
          foreign key (lender_id, kit_id) references kit (lender_id, id),
          constraint kit_is_booked_once exclude using gist (
            int8range(kit_id, kit_id, '[]') with &&, tstzrange(starts_at, ends_at) with &&)
            where (status in ('booked', 'out')));
        create index on booking (lender_id, id);
        create index on booking (crew_id, id)
        """,
    ),
    db.step(
      "create_sheet_line",
      """
        alter table booking add column handed_over_at timestamptz;
        create unique index kit_is_out_once on booking (kit_id) where status = 'out';
        create table sheet_line (
          id bigserial primary key,
          booking_id bigint not null references booking,
          sheet text not null check (sheet in ('handover', 'return', 'late_return')),
          model_id bigint not null references model,
          serial text,
          count bigint not null check (count >= 1 and (serial is null or count = 1)),
          recorded_by bigint not null references account,
          recorded_at timestamptz not null default now());
        create index on sheet_line (booking_id, id);
        create unique index item_goes_each_way_once
          on sheet_line (model_id, serial, booking_id, (sheet = 'handover'))
          where serial is not null
        """,
    ),
    db.step(
      "create_shortage_and_surplus",
      """
        alter table booking add column returned_at timestamptz;
        create table surplus (
          id bigserial primary key,
          booking_id bigint not null references booking,
          model_id bigint not null references model,
          serial text,
          state text not null default 'unclaimed'
            check (state in ('unclaimed', 'owed', 'delivered', 'seen_elsewhere', 'released')));
        create index on surplus (booking_id, state);
        create table shortage (
          id bigserial primary key,
          booking_id bigint not null references booking,
          model_id bigint not null references model,
          serial text,
          state text not null default 'missing'
            check (state in ('missing', 'offered', 'paid', 'found', 'recovered')));
        create index on shortage (booking_id, state);
        create unique index item_is_short_once on shortage (serial, model_id)
          where serial is not null and state <> 'recovered'
        """,
    ),
    db.step(
      "pair_within_shoots",
      """
        alter table booking add column shoot_id bigint,
          add check ((status = 'returned') = (shoot_id is not null));
        create index on booking (crew_id, returned_at);
        create index on booking (shoot_id);
        create index on surplus (serial) where serial is not null;
        alter table shortage
          add column surplus_id bigint references surplus,
          add constraint surplus_cancels_one_shortage unique (surplus_id),
          add constraint found_as_a_surplus
            check ((state in ('found', 'recovered')) = (surplus_id is not null))
        """,
    ),
    db_rules.always(
      "canceled_by_the_same_piece",
      "shortage",
      """
        surplus_id is null or exists (
          select 1 from surplus where surplus.id = shortage.surplus_id
            and surplus.model_id = shortage.model_id
            and surplus.serial is not distinct from shortage.serial
            and surplus.state = case shortage.state when 'found' then 'owed' else 'delivered' end)
        """,
    ),
    db_rules.on_update(
      "found_stays_found",
      "shortage",
      "old.surplus_id is null or new.surplus_id is not null",
    ),
    db.step(
      "index_unresolved",
      """
        create index on shortage (state, id) where state in ('missing', 'offered', 'found')
        """,
    ),
    db.step(
      "index_unreturned",
      """
        create index on booking (crew_id) where status in ('booked', 'out')
        """,
    ),
    db.step(
      "create_charge",
      """
        create table charge (
          id bigserial primary key,
          shortage_id bigint not null references shortage,
          cents bigint not null check (cents >= 0),
          status text not null default 'offered'
            check (status in ('offered', 'agreed', 'declined', 'withdrawn', 'reversed')),
          offered_at timestamptz not null default now(),
          agreed_at timestamptz);
        create index on charge (shortage_id);
        create unique index piece_is_charged_once on charge (shortage_id)
          where status in ('offered', 'agreed');
        create index on surplus (model_id) where state = 'unclaimed'
        """,
    ),
    db_rules.always(
      "charged_only_while_lost",
      "shortage",
      """
        (state = 'offered') = exists (
          select 1 from charge where shortage_id = shortage.id and status = 'offered')
        and (state = 'paid') = exists (
          select 1 from charge where shortage_id = shortage.id and status = 'agreed')
        """,
    ),
    db_rules.on_insert("not_offered_if_found", "charge", piece_is_in_no_return),
    db_rules.on_update("not_agreed_if_found", "charge", piece_is_in_no_return),
    db.step(
      "index_upcoming",
      """
        create index on booking (kit_id, starts_at)
        """,
    ),
    db.step(
      "add_stand_in",
      """
        alter table shortage add column has_stand_in boolean not null default false
        """,
    ),
    db_rules.on_insert("not_offered_if_on_a_sheet", "charge", item_is_on_no_sheet),
    db_rules.on_update("not_agreed_if_on_a_sheet", "charge", item_is_on_no_sheet),
    db_rules.on_insert("not_offered_past_the_count", "charge", count_is_short_on_sheets),
    db_rules.on_update("not_agreed_past_the_count", "charge", count_is_short_on_sheets),

    // These two keep a sighting from before a rental from explaining its loss. The times aren't
    // compared when a pair is made, since a return that raced the handover may have the earlier
    // time, and then the kit's own return could never be recorded.
    db_rules.on_update(
      "handover_closes_old_sightings",
      "booking",
      """
        old.status <> 'booked' or not exists (
          select 1 from sheet_line sent
          join surplus extra on extra.model_id = sent.model_id and extra.serial = sent.serial
          join sheet_line seen on seen.model_id = extra.model_id and seen.serial = extra.serial
            and seen.booking_id = extra.booking_id and seen.sheet <> 'handover'
          where sent.booking_id = new.id and extra.state in ('unclaimed', 'owed')
            and seen.recorded_at <= least(new.starts_at, new.handed_over_at))
        """,
    ),
    db_rules.on_update(
      "closed_surplus_stays_closed",
      "surplus",
      "old.state in ('unclaimed', 'owed') or new.state = old.state",
    ),

    // The rules on charges only look when one is offered or agreed, and an item may turn up later.
    db_rules.on_insert(
      "item_on_a_return_is_found",
      "sheet_line",
      """
        new.serial is null or new.sheet = 'handover' or not exists (
          select 1 from shortage short
          where short.serial = new.serial and short.model_id = new.model_id
            and short.state in ('missing', 'offered', 'paid'))
        """,
    ),
    db_rules.on_update("sheet_is_never_edited", "sheet_line", "false"),
    db_rules.on_delete("sheet_is_never_deleted", "sheet_line", "false"),
  ]
}
