// Databases that older builds wrote. Each starts with that build's migrations and rows, and the
// server runs the later migrations as it starts.
import keys
import sql
import server/db { Schema }
import server/scenarios
import /src/database { Migrations }
import ./helpers/scenes { with_server }

with scenarios

with Keys, keys.KeyChecks = scenes.fake_keys()

const check_estimates: Sql = embed "../check_estimates.sql"
const cast_doubt: Sql = embed "../cast_doubt.sql"
const cast_level_doubt: Sql = embed "../cast_level_doubt.sql"

// The migrations of the build for which this one was the last.
fn migrations_through(last: Sql) -> List<db.Step> {
  index = Migrations.steps.find_where(step => step.statement() == last)
    else panic("a migration is never dropped")
  copy Migrations.steps[..index + 1]
}

// As the build before doubt left them: a fill, lot A, a void result, lot B and a result that fails.
// There's no drag-out or consumption, and the range is from 0 to 1 mg/L.
const rows_before_doubt: Sql = `
  do $$ begin
  insert into ingredient values ('copper');
  insert into tank values ('plate', 1000, '{"level": {"low_ml": 1, "target_ml": 1000},
    "drag_out_ml_per_wafer": 0, "ranges": {"copper": {"low": 0, "target": 0, "high": 1}}}');
  insert into batch (name, wafers) values ('A', 25), ('B', 25);
  insert into entry (tank, at, precedence, batch_id, event, voided_at, recorded_by, recorded_at)
  select 'plate', now() - hours * interval '1 hour', precedence, batch_id, event::jsonb,
    case when is_void then now() end, 1, now()
  from (values
    (5, 1, null, false, '{"kind": "top_up", "add": [{"solution": "water", "mg_per_l": {}, "ml": 1000}]}'),
    (4, 3, 1, false, '{"kind": "batch", "wafers": 25, "amp_hours": 0}'),
    (3, 2, null, true, '{"kind": "measurement", "mg_per_l": {"copper": 9}}'),
    (2, 3, 2, false, '{"kind": "batch", "wafers": 25, "amp_hours": 0}'),
    (1, 2, null, false, '{"kind": "measurement", "mg_per_l": {"copper": 2}}')
  ) as given (hours, precedence, batch_id, is_void, event);
  insert into estimate
  select id, '{"entered": {"ml": 0, "ng": {}}, "left": {"ml": 0, "ng": {}},
    "spilled": {"ml": 0, "ng": {}}, "remaining": {"ml": 1000, "ng": {}},
    "consumed": {}, "short_ml": 0, "breaches": []}'::jsonb || differences::jsonb
  from (values
    (1, '{"entered": {"ml": 1000, "ng": {}}}'), (2, '{}'), (4, '{}'),
    (5, '{"remaining": {"ml": 1000, "ng": {"copper": 2000000}}}')
  ) as given (id, differences);
  end $$
  `

test "a failed result that was stored before there was any doubt casts it" {
  old_steps = migrations_through(check_estimates)
  with_server(migrations: old_steps, inserts: [rows_before_doubt], scene: () => {
    crew = scenes.hire_crew()
    expect crew.lists() == "AB / "
    for lot in ["A", "B"] { expect crew.findings(lot) == "copper in doubt from 5" }

    expect crew.lab.post("/measurements/5/void", "").status() == 204
    expect crew.lists() == " / AB"
  })
}

// README.md's example, as the build before evaporation stored it.
const rows_before_evaporation: Sql = `
  do $$ begin
  insert into ingredient values ('copper');
  insert into solution values ('copper-80', '{"copper": 80000.000}');
  insert into tank values
    ('plate', 100000, '{"level": {"low_ml": 80000, "target_ml": 90000},
      "ranges": {"copper": {"low": 36000.000, "high": 44000.000, "target": 40000.000}},
      "consumption": {"copper": {"mg_per_wafer": 5.000, "mg_per_amp_hour": 1185.000}},
      "supplies": ["water", "copper-80"], "act_at_percent": 50, "max_drain_percent": 50,
      "drag_out_ml_per_wafer": 4.000}'),
    ('rinse', 20000, '{"level": {"low_ml": 10000, "target_ml": 18000}, "ranges": {},
      "consumption": {}, "supplies": ["water"], "act_at_percent": 50, "max_drain_percent": 50,
      "drag_out_ml_per_wafer": 4.000}');
  insert into batch (name, wafers) values ('lot 1', 25);
  insert into entry (tank, at, precedence, batch_id, next_tank, recorded_by, recorded_at, event) values
    ('plate', '2026-12-01 06:00Z', 1, null, null, 1, now(), '{"kind": "top_up", "add": [
      {"ml": 45000, "mg_per_l": {}, "solution": "water"},
      {"ml": 45000, "mg_per_l": {"copper": 80000.000}, "solution": "copper-80"}]}'),
    ('rinse', '2026-12-01 06:00Z', 1, null, null, 1, now(),
      '{"kind": "top_up", "add": [{"ml": 18000, "mg_per_l": {}, "solution": "water"}]}'),
    ('plate', '2026-12-01 08:00Z', 3, 1, 'rinse', 1, now(),
      '{"kind": "batch", "wafers": 25, "amp_hours": 12.500}'),
    ('rinse', '2026-12-01 08:10Z', 3, 1, null, 1, now(),
      '{"kind": "batch", "wafers": 25, "amp_hours": 0.000}'),
    ('plate', '2026-12-01 07:30Z', 2, null, null, 1, now(),
      '{"kind": "measurement", "mg_per_l": {"copper": 35000.000}}');
  insert into estimate
  select id, '{"entered": {"ml": 0, "ng": {}}, "left": {"ml": 0, "ng": {}},
    "spilled": {"ml": 0, "ng": {}}, "consumed": {}, "short_ml": 0, "breaches": []}'::jsonb
      || differences::jsonb
  from (values
    (1, '{"entered": {"ml": 90000, "ng": {"copper": 3600000000000}},
      "remaining": {"ml": 90000, "ng": {"copper": 3600000000000}}}'),
    (2, '{"entered": {"ml": 18000, "ng": {}}, "remaining": {"ml": 18000, "ng": {}}}'),
    (3, '{"left": {"ml": 100, "ng": {"copper": 3483402777}}, "consumed": {"copper": 14937500000},
      "breaches": [{"problem": "too_low", "ingredient": "copper"}],
      "remaining": {"ml": 89900, "ng": {"copper": 3131579097223}}}'),
    (4, '{"entered": {"ml": 100, "ng": {"copper": 3483402777}},
      "left": {"ml": 100, "ng": {"copper": 19245319}},
      "remaining": {"ml": 18000, "ng": {"copper": 3464157458}}}'),
    (5, '{"remaining": {"ml": 90000, "ng": {"copper": 3150000000000}}}')
  ) as given (id, differences);
  end $$
  `

test "what was stored before evaporation has none, and can be given a late reading" {
  old_steps = migrations_through(cast_doubt)
  with_server(migrations: old_steps, inserts: [rows_before_evaporation], scene: () => {
    crew = scenes.hire_crew()
    for tank in ["plate", "rinse"] {
      expect crew.yields.get("/tanks/{tank}").json_at("recipe.evaporation_ml_per_hour") == "0.000"
    }

    for id in 1..=5 {
      shown = crew.yields.get("/entries/{id}")
      expect shown.int_at("estimate.evaporated_ml") == 0
        and shown.int_at("estimate.corrected_ml") == 0
    }

    // These are that build's answers.
    expect crew.look("plate") == "89900 mL at 34834.028"
    expect crew.look("rinse") == "18000 mL at 192.453"
    expect crew.lists() == "lot 1 / " and crew.findings("lot%201") == "too_low copper"
    expect crew.yields.get("/tanks/plate/recommendation").json_at("add")
      == `[{"solution":"copper-80","ml":10100}]`

    late = `{"ml": 89000, "at": "2026-12-01T07:30:00Z"}`
    id = crew.operator.post("/tanks/plate/readings", late).int_at("id")
    ledger = crew.yields.get("/tanks/plate/entries")
    expect List.filled_by(4, i => ledger.int_at("items.{i}.id")) == [1, id, 5, 3]
    expect ledger.json_at("items.2.estimate.remaining")
      == `{"ml":89000,"mg":{"copper":3115000.000000}}`
    expect ledger.int_at("items.3.estimate.remaining.ml") == 88_900
  })
}

// The build before pour steps stored those rows with these fields too. This adds a later recipe.
const rows_before_pour_steps: Sql = `
  do $$ begin
  update estimate set outcome = outcome || '{"evaporated_ml": 0, "corrected_ml": 0, "vapor": 0}';
  insert into entry (tank, at, precedence, recorded_by, recorded_at, event)
  select name, '2026-12-01 09:00Z', 0, 1, now(),
    first_recipe || '{"kind": "recipe", "evaporation_ml_per_hour": 0.000}'
  from tank where name = 'rinse';
  insert into estimate
  select 6, outcome || '{"entered": {"ml": 0, "ng": {}}, "left": {"ml": 0, "ng": {}}}'
  from estimate where entry_id = 4;
  end $$
  `

test "a recipe that was stored before pour steps has none" {
  inserts = [rows_before_evaporation, rows_before_pour_steps]
  with_server(inserts: inserts, scene: () => {
    crew = scenes.hire_crew()
    for tank in ["plate", "rinse"] {
      expect crew.yields.get("/tanks/{tank}").json_at("recipe.pour_step_ml") == `{}`
    }

    expect crew.yields.get("/entries/6").json_at("event.pour_step_ml") == `{}`

    // These are that build's answers.
    expect crew.look("plate") == "89900 mL at 34834.028"
    expect crew.look("rinse") == "18000 mL at 192.453"
    expect crew.lists() == "lot 1 / "
    expect crew.yields.get("/tanks/plate/recommendation").json_at("add")
      == `[{"solution":"copper-80","ml":10100}]`
  })
}

// As the build before `no_range` and `same_time` stored them. The recipe has no range for the acid
// among its supplies, and a result, a drain of all and a refill are all for 09:00.
const rows_with_a_tie: Sql = `
  do $$ begin
  insert into ingredient values ('copper'), ('acid');
  insert into solution values
    ('copper-80', '{"copper": 80000.000}'), ('acid-98', '{"acid": 1800000.000}');
  insert into tank values ('plate', 100000, '{"level": {"low_ml": 80000, "target_ml": 90000},
    "ranges": {"copper": {"low": 36000.000, "high": 44000.000, "target": 40000.000}},
    "consumption": {"copper": {"mg_per_wafer": 5.000, "mg_per_amp_hour": 1185.000}},
    "supplies": ["acid-98", "copper-80", "water"], "pour_step_ml": {}, "act_at_percent": 50,
    "max_drain_percent": 50, "drag_out_ml_per_wafer": 4.000, "evaporation_ml_per_hour": 1000.000}');
  insert into batch (name, wafers) values ('A', 25);
  insert into entry (tank, at, precedence, batch_id, event, recorded_by, recorded_at)
  select 'plate', date '2027-02-28' + at::timetz, precedence, batch_id, event::jsonb, 1, now()
  from (values
    ('06:00Z', 1, null, '{"kind": "top_up", "add": [
      {"ml": 45000, "mg_per_l": {}, "solution": "water"},
      {"ml": 45000, "mg_per_l": {"copper": 80000.000}, "solution": "copper-80"}]}'),
    ('08:00Z', 3, 1, '{"kind": "batch", "wafers": 25, "amp_hours": 12.500}'),
    ('09:00Z', 2, null, '{"kind": "measurement", "mg_per_l": {"copper": 30000.000}}'),
    ('09:00Z', 1, null, '{"kind": "drain"}'),
    ('09:00Z', 1, null, '{"kind": "top_up", "add": [
      {"ml": 45000, "mg_per_l": {}, "solution": "water"},
      {"ml": 45000, "mg_per_l": {"copper": 80000.000}, "solution": "copper-80"}]}')
  ) as given (at, precedence, batch_id, event);
  insert into estimate
  select id, '{"entered": {"ml": 0, "ng": {}}, "left": {"ml": 0, "ng": {}},
    "spilled": {"ml": 0, "ng": {}}, "consumed": {}, "short_ml": 0, "breaches": [],
    "evaporated_ml": 0, "corrected_ml": 0, "vapor": 0}'::jsonb || differences::jsonb
  from (values
    (1, '{"entered": {"ml": 90000, "ng": {"copper": 3600000000000}},
      "remaining": {"ml": 90000, "ng": {"copper": 3600000000000}}}'),
    (2, '{"evaporated_ml": 2000, "consumed": {"copper": 14937500000},
      "left": {"ml": 100, "ng": {"copper": 4073934659}},
      "remaining": {"ml": 87900, "ng": {"copper": 3580988565341}}}'),
    (3, '{"remaining": {"ml": 90000, "ng": {"copper": 2700000000000}}}'),
    (4, '{"evaporated_ml": 1000, "left": {"ml": 86900, "ng": {"copper": 3580988565341}},
      "remaining": {"ml": 0, "ng": {"copper": 0}}}'),
    (5, '{"entered": {"ml": 90000, "ng": {"copper": 3600000000000}},
      "remaining": {"ml": 90000, "ng": {"copper": 3600000000000}}}')
  ) as given (id, differences);
  end $$
  `

test "a stored tie keeps its order, and a stored recipe that lacks a range stays in force" {
  old_steps = migrations_through(cast_level_doubt)
  with_server(migrations: old_steps, inserts: [rows_with_a_tie], scene: () => {
    crew = scenes.hire_crew()

    // These are that build's answers.
    expect crew.look("plate", "09:00") == "90000 mL at 30000.000"
    expect crew.lists() == " / A"
    expect crew.plan("05:00") == "fresh_fill: drain 0, acid-98 45000, copper-80 45000"
    expect crew.plan("09:00") == "partial_replacement: drain 9000, copper-80 19000"

    // The tie is worked out again, in the same order.
    expect crew.measure("plate", 35_000, "07:30").status() == 201
    expect crew.lists() == "A / "
    expect crew.look("plate", "09:00") == "90000 mL at 30000.000"

    // It can't be added to, but it can be put right.
    expect crew.measure("plate", 30_000, "09:00").text_at("code") == "same_time"
    expect crew.top_up("plate", "water", 1, "09:00").text_at("code") == "same_time"
    expect crew.lab.post("/measurements/3/void", "").status() == 204
    expect crew.measure("plate", 30_000, "08:59").status() == 201
    expect crew.look("plate", "09:00") == "90000 mL at 40000.000"
  })
}
