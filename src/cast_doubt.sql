-- A migration, so never edit it. It keeps a table of the steps that failed results put in doubt.
--
-- What a result puts in doubt depends only on the entries before it in its tank. So each commit
-- works that out again for the results from the first changed estimate on. The database does it, so
-- that it also covers the results that are stored already, and those that an older build writes.
-- The functions have the same settings as those in check_estimates.sql, for the same reason.

create table doubt (
  step_id bigint references entry,
  measurement_id bigint references entry,
  ingredients text[] not null,
  primary key (step_id, measurement_id));
create index doubt_by_measurement on doubt (measurement_id);

-- The ingredients that a result gives outside the ranges in force when it was sampled.
create function failed_ingredients(result entry) returns text[] language plpgsql stable
set search_path from current set enable_seqscan = off set jit = off
set plan_cache_mode = force_generic_plan as $$
declare
  found_levels constant jsonb := result.event -> 'mg_per_l';
  recipe constant jsonb := coalesce(
    (select event from entry
      where tank = result.tank and precedence = 0 and voided_at is null and at <= result.at
      order by at desc, precedence desc, id desc limit 1),
    (select first_recipe from tank where name = result.tank));
begin
  return array(
    select ingredient from jsonb_each(recipe -> 'ranges') as ranges (ingredient, limits)
    where found_levels -> ingredient not between limits -> 'low' and limits -> 'high');
end $$;

-- Goes back through the tank's entries from a result's sample. Each ingredient that failed is in
-- doubt as far as an earlier result that gave it, and none past an entry that left the tank empty.
-- It mustn't sort, since that would read the tank's whole history before the first row.
create function cast_doubt(result entry) returns void language plpgsql
set search_path from current set enable_seqscan = off set jit = off
set plan_cache_mode = force_generic_plan set enable_sort = off as $$
declare
  in_doubt text[] := failed_ingredients(result);
  earlier record;
begin
  if in_doubt = '{}' then return; end if;

  -- This leaves out the results and the batches of the sample's own instant.
  for earlier in
    select id, batch_id, event -> 'mg_per_l' as tested,
      (select outcome #> '{remaining, ml}' from estimate where entry_id = id) as remaining_ml
    from entry
    where tank = result.tank and voided_at is null
      and (at, precedence) < (result.at, result.precedence)
    order by at desc, precedence desc, id desc
  loop
    if earlier.tested is not null then
      in_doubt := array(select name from unnest(in_doubt) name where not earlier.tested ? name);
    end if;

    exit when in_doubt = '{}' or earlier.remaining_ml = '0';
    if earlier.batch_id is not null then
      insert into doubt values (earlier.id, result.id, in_doubt);
    end if;
  end loop;
end $$;

create function cast_doubt_again() returns trigger language plpgsql
set search_path from current set enable_seqscan = off set jit = off
set plan_cache_mode = force_generic_plan as $$
declare
  result entry;
begin
  for result in
    select * from entry where tank = old.tank and at >= old.first_at and precedence = 2
  loop
    delete from doubt where measurement_id = result.id;
    if result.voided_at is null then perform cast_doubt(result); end if;
  end loop;
  return null;
end $$;

-- Each commit takes a row from that table for each tank whose estimates it has changed. Recording
-- an entry always adds an estimate, and voiding one removes it.
create trigger doubt_follows_estimates after delete on unchecked_period
  for each row execute function cast_doubt_again();

select count(cast_doubt(entry)) from entry where precedence = 2 and voided_at is null;
