// What the database holds today, and below that the migrations that built it, oldest first. When
// you add one, update this summary. `stet test` checks every statement in the program against them.
//
// ## Tables
// Each is followed by the migrations that define it, with its indexes and its constraints.
//
//   account           Who may sign in: a name, a role and the hash of a token.
//                     create_account, make_token_no_key
//   plant             One row, which a write locks to take its turn.
//                     create_plant
//   ingredient        The names of what's tracked.
//                     create_ingredient
//   solution          What can be poured, and its concentrations.
//                     create_solution
//   tank              A name, a capacity and the first recipe. Later recipes are entries.
//                     create_tank
//   batch             A name, a number of wafers, and whether it's void. Its steps are entries.
//                     create_batch, allow_voiding
//   entry             The ledger: an event in a tank, its time, who recorded and who voided it, and
//                     for a step its batch and next tank. None is dated after it was recorded.
//                     create_entry, create_batch, index_recipes, allow_voiding
//   estimate          An entry's `Outcome` as JSON, and whether it's a step that was out of range.
//                     create_entry, mark_out_of_range
//   doubt             A step, a failed result that puts it in doubt, and the ingredients.
//                     cast_doubt.sql
//   level_doubt       A step, and the reading that puts its level in doubt.
//                     cast_level_doubt.sql
//   unchecked_period  The span of time in each tank whose estimates this transaction has changed.
//                     check_estimates.sql
//
// The server library has tables of its own: acted_once, for retries, st_step and st_rule_turns.
//
// ## Rules
// A commit that breaks one is refused. Each of these is the migration of the same name below.
//
//   entry_is_voided_once              An entry changes only by being voided, and only once.
//   batch_is_voided_once              The same, for a batch.
//   ingredient_is_final, solution_is_final, tank_is_final
//                                     These rows never change.
//   account_is_kept, entry_is_kept, ingredient_is_kept, solution_is_kept, tank_is_kept
//                                     These rows are never deleted.
//   entry_suits_its_kind              An entry has its kind's precedence, and only a step has a
//                                     batch or a next tank.
//   result_is_not_tied                No result is added at the instant of a top-up or a drain in
//                                     its tank, nor the reverse.
//   batch_is_whole                    A batch's steps lead to each other in order of time, and are
//                                     void together or not at all.
//   only_void_entries_lack_estimates  An entry has an estimate just when it isn't void.
//   estimate_keeps_its_entry          An estimate never moves to another entry.
//
// Two more are checked by the trigger periods_checked.
//
//   estimates_follow_on               Each estimate starts from what the one before it in its tank
//                                     left, and balances.
//   liquid_carries_over               A step brings in just what the step before it carried out.
//
// ## Triggers
// They run in this order, and each is followed by the functions that it runs.
//
//   estimates_inserted, estimates_updated, estimates_deleted (check_estimates.sql)
//     As estimates change, these fill unchecked_period.
//     note_unchecked_periods (check_estimates.sql)
//   periods_checked (check_estimates.sql)
//     At the commit, this empties that table, and checks the two rules above for each period.
//     check_unchecked_periods, unbalanced (check_water.sql)
//   doubt_follows_estimates (cast_doubt.sql)
//     As a period is taken out, this works out the table doubt again from the period's start on.
//     cast_doubt_again, cast_doubt, failed_ingredients (cast_doubt.sql)
//   level_doubt_follows_estimates (cast_level_doubt.sql)
//     It does the same for level_doubt.
//     cast_level_doubt_again, cast_level_doubt (cast_level_doubt.sql)
//
// ## No longer in force
// The rules entry_is_only_voided and entry_fits_its_kind have been dropped. The functions
// unbalanced and check_unchecked_periods in check_estimates.sql never run, since check_water.sql
// replaces them.

import sql
import server/db
import server/db_rules
import server/idempotency_sql

const check_estimates: Sql = embed "check_estimates.sql"
const cast_doubt: Sql = embed "cast_doubt.sql"
const check_water: Sql = embed "check_water.sql"
const cast_level_doubt: Sql = embed "cast_level_doubt.sql"

pub type Migrations {}

// At startup the server runs any of these that it hasn't run before. To change a table, add a step
// at the end, and never edit one that has run. For a rule that spans rows, such as a total, add a
// step from server/db_rules (`stet doc SQL-RULES.checked`).
pub Migrations is db.Schema {
  steps = [
    // Another app has another id, so neither starts on the other's database. Only change it if you
    // copy this project to begin a new app.
    db.app_id("9408b25167790ef3"),
    idempotency_sql.create_table,
    db.step(
      "create_account",
      """
        create table account (
          id bigserial primary key,
          name text not null,
          role text not null,
          token_hash bytea unique);
        insert into account (name, role) values ('admin', 'admin')
        """,
    ),
    db.step("create_ingredient", "create table ingredient (name text primary key)"),
    db.step(
      "create_plant",
      "create table plant (id int primary key); insert into plant values (1)",
    ),
    db.step(
      "create_solution",
      """
        create table solution (name text primary key, mg_per_l jsonb not null);
        insert into solution values ('water', '\{}')
        """,
    ),
    db.step(
      "create_tank",
      """
        create table tank (
          name text primary key,
          capacity_ml bigint not null check (capacity_ml > 0),
          first_recipe jsonb not null)
        """,
    ),
    db.step(
      "create_entry",
      """
        create table entry (
          id bigserial primary key,
          tank text not null references tank,
          at timestamptz not null,
          precedence smallint not null,
          event jsonb not null,
          recorded_by bigint not null references account,
          recorded_at timestamptz not null,
          constraint not_in_the_future check (at <= recorded_at));
        create index entry_by_tank on entry (tank, at, precedence, id);
        create table estimate (entry_id bigint primary key references entry, outcome jsonb not null)
        """,
    ),
    db.step(
      "create_batch",
      """
        create table batch (id bigserial primary key, name text not null, wafers int not null);
        create unique index batch_by_name on batch (name);
        alter table entry
          add column batch_id bigint references batch,
          add column next_tank text references tank;
        create index entry_by_batch on entry (batch_id) where batch_id is not null;
        create index entry_in_order on entry (at, precedence, id)
        """,
    ),
    db.step(
      "mark_out_of_range",
      """
        alter table estimate add column is_out_of_range boolean not null
          generated always as (outcome -> 'breaches' <> '[]') stored;
        create index estimate_out_of_range on estimate (entry_id) where is_out_of_range
        """,
    ),
    db.step(
      "index_recipes",
      "create index recipe_by_tank on entry (tank, at, precedence, id) where precedence = 0",
    ),
    db.step(
      "allow_voiding",
      """
        alter table entry
          add column voided_by bigint references account,
          add column voided_at timestamptz;
        alter table batch add column is_void boolean not null default false;
        drop index batch_by_name;
        create unique index batch_by_name on batch (name) where not is_void
        """,
    ),
    db_rules.on_delete("entry_is_kept", "entry", "false"),
    db_rules.on_update(
      "entry_is_only_voided",
      "entry",
      """
        old.voided_at is null
          and new.tank = old.tank and new.at = old.at and new.event = old.event
          and new.recorded_by = old.recorded_by and new.recorded_at = old.recorded_at
        """,
    ),

    // ## What was recorded never changes
    db_rules.on_update(
      "entry_is_voided_once",
      "entry",
      """
        old.voided_at is null and new.voided_at is not null and new.voided_by is not null
          and new.id = old.id and new.tank = old.tank and new.at = old.at
          and new.precedence = old.precedence and new.event = old.event
          and new.batch_id is not distinct from old.batch_id
          and new.next_tank is not distinct from old.next_tank
          and new.recorded_by = old.recorded_by and new.recorded_at = old.recorded_at
        """,
    ),
    db_rules.drop("entry_is_only_voided"),
    db_rules.on_update(
      "batch_is_voided_once",
      "batch",
      """
        not old.is_void and new.is_void
          and new.id = old.id and new.name = old.name and new.wafers = old.wafers
        """,
    ),
    db_rules.on_update("ingredient_is_final", "ingredient", "false"),
    db_rules.on_update("solution_is_final", "solution", "false"),
    db_rules.on_update("tank_is_final", "tank", "false"),

    // A batch needs no such rule, since its entries refer to it.
    db_rules.on_delete("account_is_kept", "account", "false"),
    db_rules.on_delete("ingredient_is_kept", "ingredient", "false"),
    db_rules.on_delete("solution_is_kept", "solution", "false"),
    db_rules.on_delete("tank_is_kept", "tank", "false"),

    // ## The rows agree with each other
    db_rules.always(
      "only_void_entries_lack_estimates",
      "entry",
      "(voided_at is null) = exists (select 1 from estimate where entry_id = entry.id)",
    ),
    db_rules.always(
      "entry_fits_its_kind",
      "entry",
      """
        precedence = case event ->> 'kind'
            when 'recipe' then 0 when 'top_up' then 1 when 'drain' then 1
            when 'measurement' then 2 when 'batch' then 3 end
          and (event ->> 'kind' = 'batch') = (batch_id is not null)
          and (next_tank is null or batch_id is not null)
        """,
    ),

    // A batch has steps, each leads to the next, and they're void together or not at all.
    db_rules.always(
      "batch_is_whole",
      "batch",
      """
        (select bool_and(step.fits) from (
          select (entry.voided_at is not null) = batch.is_void
            and entry.next_tank is not distinct from lead(entry.tank) over (order by entry.id)
            and entry.at <= lead(entry.at, 1, entry.at) over (order by entry.id) as fits
          from entry where entry.batch_id = batch.id) step)
        """,
    ),
    db_rules.on_update("estimate_keeps_its_entry", "estimate", "new.entry_id = old.entry_id"),
    db.step("check_estimates", check_estimates),

    // ## Doubt
    db.step("cast_doubt", cast_doubt),

    // ## Evaporation and readings
    db.step("check_water", check_water),
    db_rules.always(
      "entry_suits_its_kind",
      "entry",
      """
        precedence = case event ->> 'kind'
            when 'recipe' then 0 when 'top_up' then 1 when 'drain' then 1 when 'reading' then 1
            when 'measurement' then 2 when 'batch' then 3 end
          and (event ->> 'kind' = 'batch') = (batch_id is not null)
          and (next_tank is null or batch_id is not null)
        """,
    ),
    db_rules.drop("entry_fits_its_kind"),
    db.step("cast_level_doubt", cast_level_doubt),

    // ## No result shares its tank and instant with a top-up or a drain
    // It's only about new entries, since ties that were stored before it stay.
    db_rules.on_insert(
      "result_is_not_tied",
      "entry",
      """
        new.voided_at is not null
          or new.event ->> 'kind' not in ('top_up', 'drain', 'measurement')
          or not exists (
            select 1 from entry other
            where other.tank = new.tank and other.at = new.at and other.voided_at is null
              and other.event ->> 'kind' in ('top_up', 'drain', 'measurement')
              and other.precedence <> new.precedence)
        """,
    ),

    // ## A token can be replaced during its account's write
    // Until it commits, a write locks the keys of the account that its entries refer to. Postgres
    // counts a unique column as a key, unless its index is partial.
    db.step(
      "make_token_no_key",
      """
        alter table account drop constraint account_token_hash_key;
        create unique index account_token_hash_key on account (token_hash)
          where token_hash is not null
        """,
    ),
  ]
}
