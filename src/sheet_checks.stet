// The checks that the database makes today at a commit, against the sheets themselves. So they also
// hold if a surplus was closed by mistake, or never made.
//
// They're plain triggers, since db_rules would add work to every write of each table that they
// read, which doubles the time of a large return. That's safe while every writer is serializable.
//
// Each constant is part of a migration that has run, so never edit one. To change a check, move its
// constant to src/retired_checks.stet, point its step there, and add a step for the new one.
import sql { Sql }

// The checks read the sheets as corrected.
pub const corrected_line: Sql = """
  create view corrected_line as
    select booking_id, sheet, model_id, serial, count - removed as count,
      coalesce(sheet_turn, id) as turn, recorded_at
    from sheet_line where removed < count;
  """

// ## When a charge is offered or agreed

// An item isn't charged if it has been on any return since its handover was recorded. An earlier
// return counts too if it was made during the rental, unless the item has since been back with its
// own lender.
pub const item_is_on_no_sheet: Sql = """
  create or replace function item_is_on_no_sheet() returns trigger language plpgsql as $$
  begin
    if exists (
      select 1 from shortage short
      join booking home on home.id = short.booking_id
      join corrected_line sent on sent.model_id = short.model_id and sent.serial = short.serial
        and sent.booking_id = home.id and sent.sheet = 'handover'
      join corrected_line seen on seen.model_id = short.model_id and seen.serial = short.serial
        and seen.sheet <> 'handover'
      where short.id = new.shortage_id
        and ((seen.turn, seen.recorded_at) > (sent.turn, sent.recorded_at) or (
          seen.recorded_at > least(home.starts_at, home.handed_over_at)
          and not exists (
            select 1 from corrected_line since
            join booking holder on holder.id = since.booking_id
            left join surplus extra on extra.booking_id = since.booking_id
              and extra.model_id = since.model_id and extra.serial = since.serial
            left join shortage canceled on canceled.surplus_id = extra.id
            left join booking taker on taker.id = canceled.booking_id
            where since.model_id = seen.model_id and since.serial = seen.serial
              and since.sheet <> 'handover'
              and (since.turn, since.recorded_at) >= (seen.turn, seen.recorded_at)
              and (holder.lender_id = home.lender_id or taker.lender_id = home.lender_id)))))
    then raise check_violation using constraint = tg_name;
    end if;
    return null;
  end $$;
  """

pub const item_is_on_no_sheet_trigger: Sql = """
  create constraint trigger item_is_on_no_sheet after insert or update on charge
    initially deferred for each row when (new.status in ('offered', 'agreed'))
    execute function item_is_on_no_sheet()
  """

// A shoot is charged for no more of a counted model than went out and didn't come back, whatever
// support has released.
pub const count_is_short_on_sheets: Sql = """
  create or replace function count_is_short_on_sheets() returns trigger language plpgsql as $$
  declare
    counted record;
    charged bigint;
    unreturned bigint;
  begin
    select short.model_id,
      array(select id from booking where shoot_id = home.shoot_id) as booking_ids
    into counted
    from shortage short join booking home on home.id = short.booking_id
    where short.id = new.shortage_id and short.serial is null;
    if not found then return null; end if;

    select count(*) into charged from shortage
    where booking_id = any(counted.booking_ids) and model_id = counted.model_id
      and state in ('offered', 'paid');
    select coalesce(sum(case sheet when 'handover' then count else -count end), 0)
    into unreturned from corrected_line
    where booking_id = any(counted.booking_ids) and model_id = counted.model_id;

    if charged > unreturned
    then raise check_violation using constraint = tg_name;
    end if;
    return null;
  end $$;
  """

pub const count_is_short_on_sheets_trigger: Sql = """
  create constraint trigger count_is_short_on_sheets after insert or update on charge
    initially deferred for each row when (new.status in ('offered', 'agreed'))
    execute function count_is_short_on_sheets()
  """

// ## When a sheet is recorded

// An item may turn up after it's charged, and then it has to be found. But a line that a correction
// adds may be older than a sighting from which the item went to a third lender. Then it can stay
// missing, so long as it isn't charged.
pub const item_on_a_return_is_found: Sql = """
  create or replace function item_on_a_return_is_found() returns trigger language plpgsql as $$
  begin
    if exists (
      select 1 from shortage
      where serial = new.serial and model_id = new.model_id
        and state not in ('recovered', 'voided') and state <> 'found'
        and (state <> 'missing' or new.correction_id is null))
    then raise check_violation using constraint = tg_name;
    end if;
    return null;
  end $$
  """

pub const item_on_a_return_is_found_trigger: Sql = """
  create constraint trigger item_on_a_return_is_found after insert on sheet_line
    initially deferred for each row when (new.serial is not null and new.sheet <> 'handover')
    execute function item_on_a_return_is_found()
  """

// A closed surplus stays closed, so this keeps a sighting from before a rental from explaining its
// loss. The times aren't compared when a pair is made, since a return that raced the handover may
// have the earlier time, and then the kit's own return could never be recorded.
pub const handover_closes_old_sightings: Sql = """
  create or replace function handover_closes_old_sightings() returns trigger language plpgsql as $$
  begin
    if exists (
      select 1 from corrected_line sent
      join surplus extra on extra.model_id = sent.model_id and extra.serial = sent.serial
      join corrected_line seen on seen.model_id = extra.model_id and seen.serial = extra.serial
        and seen.booking_id = extra.booking_id and seen.sheet <> 'handover'
      where sent.booking_id = new.id and extra.state in ('unclaimed', 'owed')
        and seen.recorded_at <= least(new.starts_at, new.handed_over_at))
    then raise check_violation using constraint = tg_name;
    end if;
    return null;
  end $$;
  """

pub const handover_closes_old_sightings_trigger: Sql = """
  create constraint trigger handover_closes_old_sightings after update on booking
    initially deferred for each row when (old.status = 'booked' and new.status = 'out')
    execute function handover_closes_old_sightings()
  """

// ## When a shortage or a surplus changes

// A shortage that's recovered by another lender's surplus had its transfer confirmed, and stays so.
pub const confirmed_transfer_stands: Sql = """
  create function confirmed_transfer_stands() returns trigger language plpgsql as $$
  begin
    if exists (
      select 1 from surplus extra
      join booking away on away.id = extra.booking_id
      join booking home on home.id = old.booking_id
      where extra.id = old.surplus_id and away.lender_id <> home.lender_id)
    then raise check_violation using constraint = tg_name;
    end if;
    return null;
  end $$;
  create constraint trigger confirmed_transfer_stands after update on shortage
    initially deferred for each row when (old.state = 'recovered'
      and (new.state, new.surplus_id) is distinct from (old.state, old.surplus_id))
    execute function confirmed_transfer_stands()
  """

// Only an open transfer is offset, and only along with one that it would have crossed.
// `confirmed_transfer_stands` then keeps both as they are.
pub const offset_settles_both_once: Sql = """
  create function offset_settles_both_once() returns trigger language plpgsql as $$
  begin
    if old.state <> 'found' or not exists (
      select 1 from shortage other
      join booking other_home on other_home.id = other.booking_id
      join surplus other_extra on other_extra.id = other.surplus_id
      join booking other_away on other_away.id = other_extra.booking_id
      join booking home on home.id = new.booking_id
      join surplus extra on extra.id = new.surplus_id
      join booking away on away.id = extra.booking_id
      where other.id = new.offset_against_id and other.offset_against_id = new.id
        and other.model_id = new.model_id
        and other_home.lender_id = away.lender_id and other_away.lender_id = home.lender_id)
    then raise check_violation using constraint = tg_name;
    end if;
    return null;
  end $$;
  create constraint trigger offset_settles_both_once after update on shortage
    initially deferred for each row when ((new.offset_at, new.offset_against_id)
      is distinct from (old.offset_at, old.offset_against_id))
    execute function offset_settles_both_once()
  """

// A released piece is only reopened to cancel a shortage.
pub const release_gives_way_to_a_shortage: Sql = """
  create function release_gives_way_to_a_shortage() returns trigger language plpgsql as $$
  begin
    if not exists (select 1 from shortage where surplus_id = new.id)
    then raise check_violation using constraint = tg_name;
    end if;
    return null;
  end $$;
  create constraint trigger release_gives_way_to_a_shortage after update on surplus
    initially deferred for each row
    when (old.state = 'released' and new.state in ('owed', 'delivered'))
    execute function release_gives_way_to_a_shortage()
  """
