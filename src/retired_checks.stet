// Nothing here is in force. These are the checks that later migrations replaced or dropped, and
// src/sheet_checks.stet has today's. They're parts of migrations that have run, so never edit one.
import sql { Sql }

// ## Replaced

// This took no account of a sighting that was released.
pub const item_is_on_no_sheet_v1: Sql = """
  create function item_is_on_no_sheet() returns trigger language plpgsql as $$
  begin
    if exists (
      select 1 from shortage short
      join booking home on home.id = short.booking_id
      join sheet_line sent on sent.model_id = short.model_id and sent.serial = short.serial
        and sent.booking_id = home.id and sent.sheet = 'handover'
      join sheet_line seen on seen.model_id = short.model_id and seen.serial = short.serial
        and seen.sheet <> 'handover'
      where short.id = new.shortage_id
        and (seen.id > sent.id or (
          seen.recorded_at > least(home.starts_at, home.handed_over_at)
          and not exists (
            select 1 from sheet_line since
            join booking holder on holder.id = since.booking_id
            left join surplus extra on extra.booking_id = since.booking_id
              and extra.model_id = since.model_id and extra.serial = since.serial
            left join shortage canceled on canceled.surplus_id = extra.id
            left join booking taker on taker.id = canceled.booking_id
            where since.model_id = seen.model_id and since.serial = seen.serial
              and since.sheet <> 'handover' and since.id >= seen.id
              and (holder.lender_id = home.lender_id or taker.lender_id = home.lender_id
                or extra.state = 'released')))))
    then raise check_violation using constraint = tg_name;
    end if;
    return null;
  end $$;
  """

// This read the sheets as first written.
pub const item_is_on_no_sheet_v2: Sql = """
  create or replace function item_is_on_no_sheet() returns trigger language plpgsql as $$
  begin
    if exists (
      select 1 from shortage short
      join booking home on home.id = short.booking_id
      join sheet_line sent on sent.model_id = short.model_id and sent.serial = short.serial
        and sent.booking_id = home.id and sent.sheet = 'handover'
      join sheet_line seen on seen.model_id = short.model_id and seen.serial = short.serial
        and seen.sheet <> 'handover'
      where short.id = new.shortage_id
        and (seen.id > sent.id or (
          seen.recorded_at > least(home.starts_at, home.handed_over_at)
          and not exists (
            select 1 from sheet_line since
            join booking holder on holder.id = since.booking_id
            left join surplus extra on extra.booking_id = since.booking_id
              and extra.model_id = since.model_id and extra.serial = since.serial
            left join shortage canceled on canceled.surplus_id = extra.id
            left join booking taker on taker.id = canceled.booking_id
            where since.model_id = seen.model_id and since.serial = seen.serial
              and since.sheet <> 'handover' and since.id >= seen.id
              and (holder.lender_id = home.lender_id or taker.lender_id = home.lender_id)))))
    then raise check_violation using constraint = tg_name;
    end if;
    return null;
  end $$
  """

// This read the sheets as first written, and didn't count a released piece as back.
pub const count_is_short_on_sheets_v1: Sql = """
  create function count_is_short_on_sheets() returns trigger language plpgsql as $$
  declare
    counted record;
    charged bigint;
    unreturned bigint;
    released bigint;
  begin
    select short.model_id,
      array(select id from booking where shoot_id = home.shoot_id) as booking_ids
    into counted
    from shortage short join booking home on home.id = short.booking_id
    where short.id = new.shortage_id and short.serial is null;
    if not found then return null; end if;

    select count(*) into charged from shortage
    where booking_id = any(counted.booking_ids) and model_id = counted.model_id
      and state in ('offered', 'paid');
    select coalesce(sum(case sheet when 'handover' then count else -count end), 0)
    into unreturned from sheet_line
    where booking_id = any(counted.booking_ids) and model_id = counted.model_id;
    select count(*) into released from surplus
    where booking_id = any(counted.booking_ids) and model_id = counted.model_id
      and state = 'released';

    if charged > unreturned + released
    then raise check_violation using constraint = tg_name;
    end if;
    return null;
  end $$;
  """

// This still didn't count a released piece as back.
pub const count_is_short_on_sheets_v2: Sql = """
  create or replace function count_is_short_on_sheets() returns trigger language plpgsql as $$
  declare
    counted record;
    charged bigint;
    unreturned bigint;
    released bigint;
  begin
    select short.model_id,
      array(select id from booking where shoot_id = home.shoot_id) as booking_ids
    into counted
    from shortage short join booking home on home.id = short.booking_id
    where short.id = new.shortage_id and short.serial is null;
    if not found then return null; end if;

    select count(*) into charged from shortage
    where booking_id = any(counted.booking_ids) and model_id = counted.model_id
      and state in ('offered', 'paid');
    select coalesce(sum(case sheet when 'handover' then count else -count end), 0)
    into unreturned from corrected_line
    where booking_id = any(counted.booking_ids) and model_id = counted.model_id;
    select count(*) into released from surplus
    where booking_id = any(counted.booking_ids) and model_id = counted.model_id
      and state = 'released';

    if charged > unreturned + released
    then raise check_violation using constraint = tg_name;
    end if;
    return null;
  end $$;
  """

// This knew nothing of voided shortages, or of lines that a correction adds.
pub const item_on_a_return_is_found_v1: Sql = """
  create function item_on_a_return_is_found() returns trigger language plpgsql as $$
  begin
    if (
      select state from shortage
      where serial = new.serial and model_id = new.model_id and state <> 'recovered') <> 'found'
    then raise check_violation using constraint = tg_name;
    end if;
    return null;
  end $$;
  """

// This read the sheets as first written.
pub const handover_closes_old_sightings_v1: Sql = """
  create function handover_closes_old_sightings() returns trigger language plpgsql as $$
  begin
    if exists (
      select 1 from sheet_line sent
      join surplus extra on extra.model_id = sent.model_id and extra.serial = sent.serial
      join sheet_line seen on seen.model_id = extra.model_id and seen.serial = extra.serial
        and seen.booking_id = extra.booking_id and seen.sheet <> 'handover'
      where sent.booking_id = new.id and extra.state in ('unclaimed', 'owed')
        and seen.recorded_at <= least(new.starts_at, new.handed_over_at))
    then raise check_violation using constraint = tg_name;
    end if;
    return null;
  end $$;
  """

// ## Dropped
// These date from when a release gave way only to a shortage that a correction had revealed.

// `count_is_short_on_sheets` now covers this.
pub const release_allows_no_revealed_loss: Sql = """
  create function release_allows_no_revealed_loss() returns trigger language plpgsql as $$
  begin
    if exists (
      select 1 from shortage short
      join booking home on home.id = short.booking_id
      join booking away on away.shoot_id = home.shoot_id
      join surplus extra on extra.booking_id = away.id and extra.model_id = short.model_id
      where short.id = new.shortage_id and short.is_revealed and short.serial is null
        and extra.state = 'released')
    then raise check_violation using constraint = tg_name;
    end if;
    return null;
  end $$;
  create constraint trigger release_allows_no_revealed_loss after insert or update on charge
    initially deferred for each row when (new.status in ('offered', 'agreed'))
    execute function release_allows_no_revealed_loss()
  """

// `release_gives_way_to_a_shortage` took its place.
pub const release_gives_way_only_if_revealed: Sql = """
  create function release_gives_way_only_if_revealed() returns trigger language plpgsql as $$
  begin
    if not exists (select 1 from shortage where surplus_id = new.id and is_revealed)
    then raise check_violation using constraint = tg_name;
    end if;
    return null;
  end $$;
  create constraint trigger release_gives_way_only_if_revealed after update on surplus
    initially deferred for each row
    when (old.state = 'released' and new.state in ('owed', 'delivered'))
    execute function release_gives_way_only_if_revealed()
  """
