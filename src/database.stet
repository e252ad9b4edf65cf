// The tables, and the rules that the database keeps whichever route writes to them.
import sql { Sql }
import server/db
import server/db_rules
import server/idempotency_sql
import ./retired_checks
import ./sheet_checks

// Other writes may have to wait for a large one, so it reads and writes this many pieces at a time.
pub const batch_size = 100

pub type Migrations {}

// This looks at the returns afresh, so a charge is refused even if pairing has overlooked a piece.
const piece_is_in_no_return: Literal = """
  new.status not in ('offered', 'agreed') or not exists (
    select 1 from shortage short
    join booking home on home.id = short.booking_id
    join surplus extra on extra.model_id = short.model_id and extra.state = 'unclaimed'
    join booking away on away.id = extra.booking_id
    where short.id = new.shortage_id
      and (extra.serial = short.serial or (short.serial is null and away.shoot_id = home.shoot_id)))
  """

// This ran without its last semicolon. Its last part has one all the same, since Stet would add a
// space after a part that ended in `$$`, and even that would change the migration.
const checks_read_corrected_sheets: Sql = """
  {sheet_checks.corrected_line}

  {sheet_checks.item_is_on_no_sheet}

  {retired_checks.count_is_short_on_sheets_v2}

  {sheet_checks.handover_closes_old_sightings}
  """

// To change a table, add a step at the end. Never edit one that has run. A step keeps the name that
// it ran under, and a rule is in force unless a later `db_rules.drop` names it.
pub Migrations is db.Schema {
  steps = [
    db.app_id("86b19488ad542043"),
    idempotency_sql.create_table,
    db.step(
      "create_account",
      """
        create table account (
          id bigserial primary key,
          name text not null,
          role text not null check (role in ('crew', 'lender', 'support')),
          token_hash bytea unique);
        insert into account (name, role) values ('admin', 'support')
        """,
    ),
    db.step(
      "create_model",
      """
        create table model (
          id bigserial primary key,
          name text not null,
          name_key text not null unique,
          tracking text not null check (tracking in ('serial', 'count')))
        """,
    ),
    db.step(
      "create_kit",
      """
        create table kit (
          id bigserial primary key,
          lender_id bigint not null references account,
          name text not null,
          unique (lender_id, id))
        """,
    ),
    db.step(
      "create_booking",
      """
        create table booking (
          id bigserial primary key,
          kit_id bigint not null,
          lender_id bigint not null,
          crew_id bigint not null references account,
          starts_at timestamptz not null,
          ends_at timestamptz not null check (starts_at < ends_at),
          status text not null default 'booked'
            check (status in ('booked', 'out', 'returned', 'canceled')),
          foreign key (lender_id, kit_id) references kit (lender_id, id),
          constraint kit_is_booked_once exclude using gist (
            int8range(kit_id, kit_id, '[]') with &&, tstzrange(starts_at, ends_at) with &&)
            where (status in ('booked', 'out')));
        create index on booking (lender_id, id);
        create index on booking (crew_id, id)
        """,
    ),
    db.step(
      "create_sheet_line",
      """
        alter table booking add column handed_over_at timestamptz;
        create unique index kit_is_out_once on booking (kit_id) where status = 'out';
        create table sheet_line (
          id bigserial primary key,
          booking_id bigint not null references booking,
          sheet text not null check (sheet in ('handover', 'return', 'late_return')),
          model_id bigint not null references model,
          serial text,
          count bigint not null check (count >= 1 and (serial is null or count = 1)),
          recorded_by bigint not null references account,
          recorded_at timestamptz not null default now());
        create index on sheet_line (booking_id, id);
        create unique index item_goes_each_way_once
          on sheet_line (model_id, serial, booking_id, (sheet = 'handover'))
          where serial is not null
        """,
    ),
    db.step(
      "create_shortage_and_surplus",
      """
        alter table booking add column returned_at timestamptz;
        create table surplus (
          id bigserial primary key,
          booking_id bigint not null references booking,
          model_id bigint not null references model,
          serial text,
          state text not null default 'unclaimed'
            check (state in ('unclaimed', 'owed', 'delivered', 'seen_elsewhere', 'released')));
        create index on surplus (booking_id, state);
        create table shortage (
          id bigserial primary key,
          booking_id bigint not null references booking,
          model_id bigint not null references model,
          serial text,
          state text not null default 'missing'
            check (state in ('missing', 'offered', 'paid', 'found', 'recovered')));
        create index on shortage (booking_id, state);
        create unique index item_is_short_once on shortage (serial, model_id)
          where serial is not null and state <> 'recovered'
        """,
    ),
    db.step(
      "pair_within_shoots",
      """
        alter table booking add column shoot_id bigint,
          add check ((status = 'returned') = (shoot_id is not null));
        create index on booking (crew_id, returned_at);
        create index on booking (shoot_id);
        create index on surplus (serial) where serial is not null;
        alter table shortage
          add column surplus_id bigint references surplus,
          add constraint surplus_cancels_one_shortage unique (surplus_id),
          add constraint found_as_a_surplus
            check ((state in ('found', 'recovered')) = (surplus_id is not null))
        """,
    ),
    db_rules.always(
      "canceled_by_the_same_piece",
      "shortage",
      """
        surplus_id is null or exists (
          select 1 from surplus where surplus.id = shortage.surplus_id
            and surplus.model_id = shortage.model_id
            and surplus.serial is not distinct from shortage.serial
            and surplus.state = case shortage.state when 'found' then 'owed' else 'delivered' end)
        """,
    ),
    db_rules.on_update(
      "found_stays_found",
      "shortage",
      "old.surplus_id is null or new.surplus_id is not null",
    ),
    db.step(
      "index_unresolved",
      """
        create index on shortage (state, id) where state in ('missing', 'offered', 'found')
        """,
    ),
    db.step(
      "index_unreturned",
      """
        create index on booking (crew_id) where status in ('booked', 'out')
        """,
    ),
    db.step(
      "create_charge",
      """
        create table charge (
          id bigserial primary key,
          shortage_id bigint not null references shortage,
          cents bigint not null check (cents >= 0),
          status text not null default 'offered'
            check (status in ('offered', 'agreed', 'declined', 'withdrawn', 'reversed')),
          offered_at timestamptz not null default now(),
          agreed_at timestamptz);
        create index on charge (shortage_id);
        create unique index piece_is_charged_once on charge (shortage_id)
          where status in ('offered', 'agreed');
        create index on surplus (model_id) where state = 'unclaimed'
        """,
    ),
    db_rules.always(
      "charged_only_while_lost",
      "shortage",
      """
        (state = 'offered') = exists (
          select 1 from charge where shortage_id = shortage.id and status = 'offered')
        and (state = 'paid') = exists (
          select 1 from charge where shortage_id = shortage.id and status = 'agreed')
        """,
    ),
    db_rules.on_insert("not_offered_if_found", "charge", piece_is_in_no_return),
    db_rules.on_update("not_agreed_if_found", "charge", piece_is_in_no_return),
    db.step(
      "index_upcoming",
      """
        create index on booking (kit_id, starts_at)
        """,
    ),
    db.step(
      "add_stand_in",
      """
        alter table shortage add column has_stand_in boolean not null default false
        """,
    ),

    // These are only checks, so the build before them can still run.
    db.step(
      "item_is_on_no_sheet",
      """
        {retired_checks.item_is_on_no_sheet_v1}
        {sheet_checks.item_is_on_no_sheet_trigger}
        """,
    ).ignorable(),
    db.step(
      "count_is_short_on_sheets",
      """
        {retired_checks.count_is_short_on_sheets_v1}
        {sheet_checks.count_is_short_on_sheets_trigger}
        """,
    ).ignorable(),
    db.step(
      "item_on_a_return_is_found",
      """
        {retired_checks.item_on_a_return_is_found_v1}
        {sheet_checks.item_on_a_return_is_found_trigger}
        """,
    ).ignorable(),
    db.step(
      "handover_closes_old_sightings",
      """
        {retired_checks.handover_closes_old_sightings_v1}
        {sheet_checks.handover_closes_old_sightings_trigger}
        """,
    ).ignorable(),
    db_rules.on_update(
      "closed_surplus_stays_closed",
      "surplus",
      "old.state in ('unclaimed', 'owed') or new.state = old.state",
    ).ignorable(),
    db_rules.on_update("sheet_is_never_edited", "sheet_line", "false").ignorable(),
    db_rules.on_delete("sheet_is_never_deleted", "sheet_line", "false").ignorable(),

    db.step(
      "create_late_return_key",
      """
        create table late_return_key (
          booking_id bigint not null references booking,
          recorded_by bigint not null references account,
          key_hash bytea not null,
          primary key (booking_id, recorded_by, key_hash))
        """,
    ).ignorable(),

    // Keys lose every kind of separator. Of two models that would share a key, one keeps its old
    // key.
    db.step(
      "rekey_models",
      """
        update model set name_key = wanted.name_key from (
          select min(id) as id, regexp_replace(name_key,
            '[\\u0009-\\u000d\\u0085\\u00a0\\u00ad\\u034f\\u058a\\u05be\\u061c\\u115f\\u1160\\u1400'
            '\\u1680\\u17b4\\u17b5\\u1806\\u180b-\\u180f\\u2000-\\u2015\\u2028-\\u202f\\u2053'
            '\\u205f-\\u206f\\u207b\\u208b\\u2212\\u2e17\\u2e1a\\u2e3a\\u2e3b\\u2e40\\u2e5d\\u3000'
            '\\u301c\\u3030\\u30a0\\u3164\\ufe00-\\ufe0f\\ufe31\\ufe32\\ufe58\\ufe63\\ufeff\\uff0d'
            '\\uffa0\\ufff0-\\ufff8\\U00010d6e\\U00010ead\\U0001bca0-\\U0001bca3'
            '\\U0001d173-\\U0001d17a\\U000e0000-\\U000e0fff]', '', 'g') as name_key
          from model group by 2) wanted
        where model.id = wanted.id
          and not exists (select 1 from model taken where taken.name_key = wanted.name_key)
        """,
    ).ignorable(),

    db.step("sighting_outlasts_release", retired_checks.item_is_on_no_sheet_v2).ignorable(),

    // An older build would count removed pieces, so it mustn't start.
    db.step(
      "create_correction",
      """
        create table correction (
          id bigserial primary key,
          booking_id bigint not null references booking,
          sheet text not null check (sheet in ('handover', 'return', 'late_return')),
          removed jsonb not null,
          added jsonb not null,
          reason text not null,
          recorded_by bigint not null references account,
          recorded_at timestamptz not null default now(),
          key_hash bytea not null,
          unique (booking_id, recorded_by, key_hash))
        """,
    ).block_rollback(),

    // A line keeps what was written, and `removed` says how much of its count no longer stands.
    // Lines are in the order of their ids, but one that was added takes its sheet's turn.
    db.step(
      "correct_sheet_lines",
      """
        alter table sheet_line
          add column removed bigint not null default 0 check (removed between 0 and count),
          add column sheet_turn bigint,
          add column correction_id bigint references correction;
        drop index item_goes_each_way_once;
        create unique index item_goes_each_way_once
          on sheet_line (model_id, serial, booking_id, (sheet = 'handover'))
          where serial is not null and removed < count
        """,
    ),
    db_rules.drop("sheet_is_never_edited"),
    db_rules.on_update(
      "sheet_is_never_edited_only_corrected",
      "sheet_line",
      """
        new.removed > old.removed and new.correction_id > coalesce(old.correction_id, 0)
        and (new.id, new.booking_id, new.sheet, new.model_id, new.serial, new.count,
            new.recorded_by, new.recorded_at, new.sheet_turn)
          is not distinct from (old.id, old.booking_id, old.sheet, old.model_id, old.serial,
            old.count, old.recorded_by, old.recorded_at, old.sheet_turn)
        """,
    ),
    db_rules.on_update("correction_is_never_edited", "correction", "false"),
    db_rules.on_delete("correction_is_never_deleted", "correction", "false"),
    db.step("checks_read_corrected_sheets", checks_read_corrected_sheets.without_final_semicolon()),

    // `correction_id` is the last correction that voided or reopened the row. A correction may list
    // an item as short before it finds it, so `item_is_short_once` waits for the commit.
    db.step(
      "void_shortages",
      """
        alter table shortage add column correction_id bigint references correction,
          drop constraint shortage_state_check,
          add constraint shortage_state_check
            check (state in ('missing', 'offered', 'paid', 'found', 'recovered', 'voided'));
        drop index item_is_short_once;
        alter table shortage add constraint item_is_short_once exclude (serial with =, model_id with =)
          where (serial is not null and state not in ('recovered', 'voided')) initially deferred
        """,
    ),
    db.step(
      "void_surpluses",
      """
        alter table surplus add column correction_id bigint references correction,
          drop constraint surplus_state_check,
          add constraint surplus_state_check check (
            state in ('unclaimed', 'owed', 'delivered', 'seen_elsewhere', 'released', 'voided'))
        """,
    ),
    db_rules.drop("found_stays_found"),
    db_rules.on_update(
      "found_stays_found_until_corrected",
      "shortage",
      """
        old.surplus_id is null or new.surplus_id is not null
          or coalesce(new.correction_id, 0) > coalesce(old.correction_id, 0)
        """,
    ),
    db_rules.on_update(
      "voided_is_final",
      "shortage",
      "old.state <> 'voided' or new.state = 'voided'",
    ),
    db_rules.drop("closed_surplus_stays_closed"),
    db_rules.on_update(
      "closed_surplus_stays_closed_uncorrected",
      "surplus",
      """
        old.state in ('unclaimed', 'owed') or new.state = old.state
          or (coalesce(new.correction_id, 0) > coalesce(old.correction_id, 0)
            and (old.state in ('delivered', 'seen_elsewhere') or new.state = 'voided'))
        """,
    ),
    db.step("confirmed_transfer_stands", sheet_checks.confirmed_transfer_stands),
    db.step("voided_item_is_not_sought", sheet_checks.item_on_a_return_is_found),
    db.step("index_short_items", "create index on shortage (serial) where serial is not null"),

    // Only retired checks read `is_revealed`. It stays while an older build may still be serving.
    db.step(
      "mark_revealed_shortages",
      "alter table shortage add column is_revealed boolean not null default false",
    ),
    db.step("release_allows_no_revealed_loss", retired_checks.release_allows_no_revealed_loss),
    db_rules.drop("closed_surplus_stays_closed_uncorrected"),
    db_rules.on_update(
      "closed_surplus_stays_closed_or_gives_way",
      "surplus",
      """
        old.state in ('unclaimed', 'owed') or new.state = old.state
          or (coalesce(new.correction_id, 0) > coalesce(old.correction_id, 0)
            and (old.state in ('delivered', 'seen_elsewhere') or new.state = 'voided'))
          or (old.state = 'released' and old.serial is null and new.state in ('owed', 'delivered'))
        """,
    ),
    db.step(
      "release_gives_way_only_if_revealed",
      retired_checks.release_gives_way_only_if_revealed,
    ),

    // An older build takes an offset transfer to be confirmed, which it counts as.
    db.step(
      "offset_shortages",
      """
        alter table shortage add column offset_at timestamptz, add column offset_against_id bigint,
          add constraint offset_recovers_a_counted_piece check (
            (offset_at is null and offset_against_id is null)
              or (offset_at is not null and offset_against_id is not null
                and state = 'recovered' and serial is null))
        """,
    ).ignorable(),
    db.step("offset_settles_both_once", sheet_checks.offset_settles_both_once).ignorable(),

    db.step(
      "released_piece_counts_as_back",
      """
        {sheet_checks.count_is_short_on_sheets}
        drop trigger release_allows_no_revealed_loss on charge;
        drop function release_allows_no_revealed_loss
        """,
    ),
    db.step(
      "release_gives_way_to_any_shortage",
      """
        drop trigger release_gives_way_only_if_revealed on surplus;
        drop function release_gives_way_only_if_revealed;
        {sheet_checks.release_gives_way_to_a_shortage}
        """,
    ),
  ]
}
