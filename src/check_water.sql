-- A migration, so never edit it. It replaces two functions of check_estimates.sql, so that the rule
-- estimates_follow_on counts the water that evaporated, and the water that a reading corrected.
-- An estimate that was stored before has neither field, and so passes as it did.

-- The ingredients whose nanograms in `outcome` don't add up to those that were `held` before it.
-- One that was `measured`, in mg/L, starts from that concentration instead, in the volume that
-- evaporation had left.
create or replace function unbalanced(held jsonb, measured jsonb, outcome jsonb) returns setof text
language sql immutable as $$
  select name
  from (
    -- The offset has each of these taken out once, and not once for each name.
    select (held -> 'ml')::numeric - coalesce((outcome -> 'evaporated_ml')::numeric, 0) as ml,
      held -> 'ng' as had, outcome -> 'consumed' as consumed,
      outcome #> '{entered, ng}' as entered, outcome #> '{left, ng}' as gone,
      outcome #> '{spilled, ng}' as spilled, outcome #> '{remaining, ng}' as remaining
    offset 0) amounts,
    -- If one of them is missing, this raises an error.
    jsonb_object_keys(
      coalesce(had || measured || entered || consumed || gone || spilled || remaining, 'null')) name
  where coalesce((measured -> name)::numeric * 1000 * ml, (had -> name)::numeric, 0)
      + coalesce((entered -> name)::numeric, 0)
    <> coalesce((consumed -> name)::numeric, 0) + coalesce((gone -> name)::numeric, 0)
      + coalesce((spilled -> name)::numeric, 0) + coalesce((remaining -> name)::numeric, 0)
$$;

create or replace function check_unchecked_periods() returns trigger language plpgsql
set search_path from current set enable_seqscan = off set jit = off
set plan_cache_mode = force_generic_plan as $$
declare
  no_liquid constant jsonb := '{"ml": 0, "ng": {}}';
  period unchecked_period;
  batches bigint[] := '{}';
  broken bigint;
begin
  for period in delete from unchecked_period returning * loop
    -- It reads the entries on either side of the period too, since they have to join up with it.
    with around as (
      (select at, precedence, id, event, batch_id from entry
        where tank = period.tank and voided_at is null and at < period.first_at
        order by at desc, precedence desc, id desc limit 1)
      union all
      (select at, precedence, id, event, batch_id from entry
        where tank = period.tank and voided_at is null
          and at between period.first_at and period.last_at)
      union all
      (select at, precedence, id, event, batch_id from entry
        where tank = period.tank and voided_at is null and at > period.last_at
        order by at, precedence, id limit 1)
    ), linked as (
      select at, id, batch_id, coalesce(event -> 'mg_per_l', '{}') as measured, outcome,
        event ->> 'kind' as kind,
        coalesce((outcome -> 'evaporated_ml')::bigint, 0) as evaporated_ml,
        coalesce((outcome -> 'corrected_ml')::bigint, 0) as corrected_ml,
        lag(outcome -> 'remaining', 1, no_liquid) over (order by at, precedence, id) as held
      from around, lateral (select outcome from estimate where entry_id = id limit 1) estimate
    )
    select min(id) filter (where
        (held -> 'ml')::bigint - evaporated_ml + (outcome #> '{entered, ml}')::bigint + corrected_ml
          is distinct from (outcome #> '{left, ml}')::bigint + (outcome #> '{spilled, ml}')::bigint
            + (outcome #> '{remaining, ml}')::bigint
        or evaporated_ml < 0 or (corrected_ml <> 0 and kind <> 'reading')
        or exists (select from unbalanced(held, measured, outcome))),
      batches || array_agg(batch_id) filter (where batch_id is not null and at <= period.last_at)
    into broken, batches from linked where at >= period.first_at;

    if broken is not null then
      raise 'entry % would break the rule estimates_follow_on', broken
        using errcode = '23R01', constraint = 'estimates_follow_on';
    end if;
  end loop;

  select min(step.id) into broken
  from (select distinct unnest(batches) as id) batch, lateral (
    select entry.id, outcome -> 'entered' as entered,
      lag(outcome -> 'left', 1, no_liquid) over (order by entry.id) as carried
    from entry, lateral (select outcome from estimate where entry_id = entry.id limit 1) estimate
    where entry.batch_id = batch.id) step
  where step.entered is distinct from step.carried;

  if broken is not null then
    raise 'entry % would break the rule liquid_carries_over', broken
      using errcode = '23R01', constraint = 'liquid_carries_over';
  end if;
  return null;
end $$;
