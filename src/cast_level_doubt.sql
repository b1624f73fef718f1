-- A migration, so never edit it. It keeps a table of the steps that readings put in doubt, in the
-- way that cast_doubt.sql does for results. No reading is stored yet, so it starts empty.

-- Only the next reading in its tank can doubt a step.
create table level_doubt (
  step_id bigint primary key references entry,
  reading_id bigint not null references entry);
create index level_doubt_by_reading on level_doubt (reading_id);

-- Postgres guesses that a new table has many rows, and never looks at one that stays empty. That
-- would slow the search for batches in a plant that takes no readings.
analyze level_doubt;

-- Goes back from a reading that found water missing, as far as the previous reading or an entry
-- that left the tank empty. A step is in doubt if it would have been low without that water.
-- It mustn't sort, since that would read the tank's whole history before the first row.
create function cast_level_doubt(reading entry) returns void language plpgsql
set search_path from current set enable_seqscan = off set jit = off
set plan_cache_mode = force_generic_plan set enable_sort = off as $$
declare
  corrected_ml constant bigint :=
    (select outcome -> 'corrected_ml' from estimate where entry_id = reading.id);
  earlier record;
  remaining_ml bigint;
  arrived_to_ml bigint;
  low_ml bigint;  -- It's looked up again for the first step before each recipe.
begin
  if corrected_ml >= 0 then return; end if;

  for earlier in
    select id, at, event ->> 'kind' as kind,
      (select outcome from estimate where entry_id = id) as outcome
    from entry
    where tank = reading.tank and voided_at is null
      and (at, precedence, id) < (reading.at, reading.precedence, reading.id)
    order by at desc, precedence desc, id desc
  loop
    remaining_ml := earlier.outcome #> '{remaining, ml}';
    exit when earlier.kind = 'reading' or remaining_ml = 0;
    if earlier.kind = 'recipe' then low_ml := null; end if;
    continue when earlier.kind <> 'batch';

    if low_ml is null then
      low_ml := coalesce(
        (select event from entry
          where tank = reading.tank and precedence = 0 and voided_at is null and at <= earlier.at
          order by at desc, precedence desc, id desc limit 1),
        (select first_recipe from tank where name = reading.tank)) #> '{level, low_ml}';
    end if;

    arrived_to_ml := remaining_ml + (earlier.outcome #> '{left, ml}')::bigint
      + (earlier.outcome #> '{spilled, ml}')::bigint - (earlier.outcome #> '{entered, ml}')::bigint;
    if arrived_to_ml + corrected_ml < low_ml then
      insert into level_doubt values (earlier.id, reading.id);
    end if;
  end loop;
end $$;

create function cast_level_doubt_again() returns trigger language plpgsql
set search_path from current set enable_seqscan = off set jit = off
set plan_cache_mode = force_generic_plan as $$
declare
  readings constant bigint[] := array(
    select id from entry
    where tank = old.tank and at >= old.first_at and precedence = 1 and event ->> 'kind' = 'reading');
begin
  if readings = '{}' then return null; end if;

  -- All of the old doubts go first, since a step can pass from one reading to another.
  delete from level_doubt where reading_id = any(readings);
  perform cast_level_doubt(entry) from entry where id = any(readings) and voided_at is null;
  return null;
end $$;

create trigger level_doubt_follows_estimates after delete on unchecked_period
  for each row execute function cast_level_doubt_again();
