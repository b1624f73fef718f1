// No route should be able to break the database's rules, so these tests send it statements of their
// own, as a faulty route or another program might.
import error
import keys
import sql
import server/scenarios
import server/test_db
import ./server_tests/helpers/recipes { example_plate }
import ./server_tests/helpers/scenes { Crew, with_plant, with_server }

with scenarios

with Keys, keys.KeyChecks = scenes.fake_keys()

// Entries 1 and 2 fill the tanks, 3 and 4 are the steps of batch 1, and 5 and 6 follow in "plate".
fn with_history(scene: fn(Crew)) {
  with_plant(crew => {
    crew.run_lot("lot 1", "08:00", "08:10")
    expect crew.measure("plate", 39_000, "09:00").status() == 201
    expect crew.drain("plate", 900, "10:00").status() == 201
    scene(crew)
  })
}

// Sends the statements in one transaction, and expects that rule to refuse it.
fn expect_refusal(rule: Str, statements: [sql.Statement]) {
  with db.Pool = db.new_pool(), db.Db = test_db.of_scene() {
    db.transaction(tx => {
      for statement in statements { tx.execute(statement) }
    }) catch e {
      expect e.status == 500 and "{e.detail()}".contains(rule)
      return
    }
  }

  panic("{rule} let it through")
}

// ## What was recorded never changes

type Change {}

test "an entry can only be voided, and only once" {
  with_history(crew => {
    changes: List<sql.Fragment<Change>> = [
      "tank = 'rinse'",
      "at = at - interval '1 hour'",
      "precedence = 2",
      "event = jsonb_set(event, '\{wafers}', '24')",
      "batch_id = null",
      "next_tank = null",
      "recorded_by = 1",
      "recorded_at = recorded_at + interval '1 hour'",
    ]
    for change in changes {
      expect_refusal("entry_is_voided_once", ["update entry set {change} where id = 3"])
      expect_refusal("entry_is_voided_once", [
        "update entry set voided_by = 1, voided_at = now(), {change} where id = 3",
      ])
    }

    expect_refusal("entry_is_voided_once", ["update entry set voided_at = now() where id = 6"])
    expect crew.operator.post("/drains/6/void", "").status() == 204
    expect_refusal("entry_is_voided_once", ["update entry set voided_by = 1 where id = 6"])
    expect_refusal("entry_is_voided_once", [
      "update entry set voided_by = null, voided_at = null where id = 6",
    ])
  })
}

test "so can a batch" {
  with_history(crew => {
    expect_refusal("batch_is_voided_once", ["update batch set is_void = true, name = 'lot 2'"])
    expect_refusal("batch_is_voided_once", ["update batch set is_void = true, wafers = 24"])
    expect crew.operator.post("/batches/1/void", "").status() == 204
    expect_refusal("batch_is_voided_once", ["update batch set is_void = false"])
  })
}

test "ingredients, solutions and tanks never change" {
  with_history(_ => {
    expect_refusal("ingredient_is_final", ["update ingredient set name = name || '-2'"])
    expect_refusal("solution_is_final", ["update solution set mg_per_l = '\{}'"])
    expect_refusal("tank_is_final", ["update tank set capacity_ml = 2 * capacity_ml"])
    expect_refusal("tank_is_final", ["update tank set first_recipe = first_recipe - 'ranges'"])
  })
}

test "nothing is deleted" {
  with_history(crew => {
    spare = scenes.new_tank("spare", 100_000, example_plate)
    expect crew.engineer.post("/tanks", spare).status() == 204

    expect_refusal("entry_is_kept", ["delete from estimate", "delete from entry"])
    expect_refusal("account_is_kept", ["delete from account where name = 'yan'"])
    expect_refusal("ingredient_is_kept", ["delete from ingredient"])
    expect_refusal("solution_is_kept", ["delete from solution"])
    expect_refusal("tank_is_kept", ["delete from tank where name = 'spare'"])
  })
}

// ## The rows agree with each other

test "no two accounts have the same token" {
  with_history(_ => {
    with db.Pool = db.new_pool(), db.Db = test_db.of_scene() {
      expect db.execute(
        "update account set token_hash = 'same' where id in (2, 3)"
      ) fails error.Error { cause: :duplicate(_), .. }
    }
  })
}

test "an entry has an estimate exactly when it isn't void" {
  with_history(crew => {
    rule = "only_void_entries_lack_estimates"
    expect_refusal(rule, ["delete from estimate where entry_id = 6"])
    expect_refusal(rule, ["update entry set voided_by = 1, voided_at = now() where id = 6"])
    expect_refusal(rule, [copy_of(6, "precedence, batch_id, next_tank")])

    expect crew.operator.post("/drains/6/void", "").status() == 204
    expect_refusal(rule, [
      "insert into estimate select 6, outcome from estimate where entry_id = 5",
    ])
  })
}

type Links {}

// Adds an entry that's like another, apart from its precedence, its batch and its next tank.
fn copy_of(id: Int, links: sql.Fragment<Links>, is_void: Bool = false) -> sql.Statement {
  """
    insert into entry
      (precedence, batch_id, next_tank, tank, at, event, recorded_by, recorded_at, voided_at)
    select {links}, tank, at, event, recorded_by, recorded_at, case when {is_void} then now() end
    from entry where id = {id}
    """
}

test "an entry sorts by its kind, and only a step has a batch or a next tank" {
  with_history(crew => {
    rule = "entry_suits_its_kind"
    reading = crew.read_level("plate", 99_000, "11:00").int_at("id")
    expect_refusal(rule, [copy_of(reading, "2, null, null", is_void: true)])
    expect_refusal(rule, [copy_of(5, "1, null, null", is_void: true)])
    expect_refusal(rule, [
      "insert into batch values (2, 'lot 2', 25, true)",
      copy_of(5, "2, 2, null", is_void: true),
    ])
    expect_refusal(rule, [copy_of(5, "2, null, 'rinse'", is_void: true)])
    expect_refusal(rule, [copy_of(4, "3, null, null", is_void: true)])
  })
}

// Adds an entry of that kind at another's instant. It changes nothing, so its estimate balances.
fn tied_with(id: Int, kind: Str, precedence: Int) -> List<sql.Statement> {
  [
    """
      insert into entry (tank, at, precedence, event, recorded_by, recorded_at)
      select tank, at, {precedence}, jsonb_build_object('kind', {kind}::text), 1, now()
      from entry where id = {id}
      """,
    """
      insert into estimate
      select (select max(id) from entry),
        outcome || jsonb_build_object('entered', outcome -> 'spilled', 'left', outcome -> 'spilled')
      from estimate where entry_id = {id}
      """,
  ]
}

test "a result and a top-up or a drain can't be added at each other's instant" {
  with_history(_ => {
    for id in [1, 6] {
      expect_refusal("result_is_not_tied", tied_with(id, "measurement", 2))
    }

    for kind in ["top_up", "drain"] { expect_refusal("result_is_not_tied", tied_with(5, kind, 1)) }
  })
}

test "a batch is void whole or not at all" {
  with_history(_ => {
    expect_refusal("batch_is_whole", ["update batch set is_void = true"])
    expect_refusal("batch_is_whole", [
      "update entry set voided_by = 1, voided_at = now() where id = 4",
      "delete from estimate where entry_id = 4",
    ])
  })
}

test "a batch has steps, each of which names the next one's tank and is no later than it" {
  with_history(_ => {
    add: sql.Statement = "insert into batch values (2, 'lot 2', 25, true)"
    expect_refusal("batch_is_whole", [add])
    expect_refusal("batch_is_whole", [add, copy_of(3, "3, 2, 'rinse'", is_void: true)])
    expect_refusal("batch_is_whole", [
      add,
      copy_of(3, "3, 2, 'plate'", is_void: true),
      copy_of(4, "3, 2, null", is_void: true),
    ])
    expect_refusal("batch_is_whole", [
      add,
      copy_of(4, "3, 2, 'plate'", is_void: true),
      copy_of(3, "3, 2, null", is_void: true),
    ])
  })
}

// ## The estimates join up

// Adds to a number in an entry's estimate, at a path such as "left.ml". A missing one counts as 0.
fn add_to(id: Int, path: Str, more: Int) -> sql.Statement {
  """
    update estimate set outcome = jsonb_set(outcome, string_to_array({path}, '.'),
      to_jsonb(coalesce((outcome #> string_to_array({path}, '.'))::bigint, 0) + {more}))
    where entry_id = {id}
    """
}

test "no estimate can gain or lose a milliliter or a nanogram" {
  with_history(_ => {
    for id in 1..=6 {
      for part in ["entered", "left", "spilled", "remaining"] {
        for amount in ["ml", "ng.copper", "ng.gold"] {
          expect_refusal("estimates_follow_on", [add_to(id, "{part}.{amount}", 1)])
        }
      }

      for path in ["consumed.copper", "evaporated_ml", "corrected_ml"] {
        expect_refusal("estimates_follow_on", [add_to(id, path, 1)])
      }
    }

    expect_refusal("estimates_follow_on", [
      "update estimate set outcome = outcome #- '\{remaining,ng,copper}' where entry_id = 6",
    ])
  })
}

// Each of these balances.
test "evaporation brings no water, and only a reading corrects any" {
  with_history(_ => {
    for (path, ml) in [("evaporated_ml", -1), ("corrected_ml", 1)] {
      expect_refusal("estimates_follow_on", [add_to(6, path, ml), add_to(6, "remaining.ml", 1)])
    }
  })
}

test "a result's concentrations are of the volume that evaporation had left" {
  with_history(_ => {
    expect_refusal("estimates_follow_on", [
      add_to(5, "evaporated_ml", 1),
      add_to(5, "remaining.ml", -1),
      add_to(6, "remaining.ml", -1),
    ])
  })
}

test "an estimate can't change unless the next one in its tank does" {
  with_history(_ => {
    first = [add_to(5, "entered.ml", 1), add_to(5, "remaining.ml", 1)]
    expect_refusal("estimates_follow_on", first)

    // This would balance, if the drain's estimate had been worked out again.
    expect_refusal("estimates_follow_on", [
      "update entry set voided_by = 1, voided_at = now() where id = 5",
      "delete from estimate where entry_id = 5",
    ])

    // And so would this, if the tank had been empty.
    expect_refusal("estimates_follow_on", [
      copy_of(2, "precedence, batch_id, next_tank"),
      "insert into estimate select (select max(id) from entry), outcome from estimate where entry_id = 2",
    ])

    expect_refusal("estimate_keeps_its_entry", [
      copy_of(6, "precedence, batch_id, next_tank"),
      "update entry set voided_by = 1, voided_at = now() where id = 6",
      "update estimate set entry_id = (select max(id) from entry) where entry_id = 6",
    ])
  })
}

// Each of these balances in its own tank.
test "a step brings in just what the step before it carried out" {
  with_history(_ => {
    for amount in ["ml", "ng.copper"] {
      expect_refusal("liquid_carries_over", [
        add_to(3, "left.{amount}", -1),
        add_to(3, "spilled.{amount}", 1),
      ])
      for id in [3, 4] {
        expect_refusal("liquid_carries_over", [
          add_to(id, "entered.{amount}", 1),
          add_to(id, "spilled.{amount}", 1),
        ])
      }
    }
  })
}

// ## Old rows

// README.md's example, as the build before evaporation stored it.
const rows_before_evaporation: Sql = `
  do $$ begin
  insert into ingredient values ('copper');
  insert into solution values ('copper-80', '{"copper": 80000.000}');
  insert into tank values
    ('plate', 100000, '{"level": {"low_ml": 80000, "target_ml": 90000},
      "ranges": {"copper": {"low": 36000.000, "high": 44000.000, "target": 40000.000}},
      "consumption": {"copper": {"mg_per_wafer": 5.000, "mg_per_amp_hour": 1185.000}},
      "supplies": ["water", "copper-80"], "act_at_percent": 50, "max_drain_percent": 50,
      "drag_out_ml_per_wafer": 4.000}'),
    ('rinse', 20000, '{"level": {"low_ml": 10000, "target_ml": 18000}, "ranges": {},
      "consumption": {}, "supplies": ["water"], "act_at_percent": 50, "max_drain_percent": 50,
      "drag_out_ml_per_wafer": 4.000}');
  insert into batch (name, wafers) values ('lot 1', 25);
  insert into entry (tank, at, precedence, batch_id, next_tank, recorded_by, recorded_at, event) values
    ('plate', '2026-12-01 06:00Z', 1, null, null, 1, now(), '{"kind": "top_up", "add": [
      {"ml": 45000, "mg_per_l": {}, "solution": "water"},
      {"ml": 45000, "mg_per_l": {"copper": 80000.000}, "solution": "copper-80"}]}'),
    ('rinse', '2026-12-01 06:00Z', 1, null, null, 1, now(),
      '{"kind": "top_up", "add": [{"ml": 18000, "mg_per_l": {}, "solution": "water"}]}'),
    ('plate', '2026-12-01 08:00Z', 3, 1, 'rinse', 1, now(),
      '{"kind": "batch", "wafers": 25, "amp_hours": 12.500}'),
    ('rinse', '2026-12-01 08:10Z', 3, 1, null, 1, now(),
      '{"kind": "batch", "wafers": 25, "amp_hours": 0.000}'),
    ('plate', '2026-12-01 07:30Z', 2, null, null, 1, now(),
      '{"kind": "measurement", "mg_per_l": {"copper": 35000.000}}');
  insert into estimate
  select id, '{"entered": {"ml": 0, "ng": {}}, "left": {"ml": 0, "ng": {}},
    "spilled": {"ml": 0, "ng": {}}, "consumed": {}, "short_ml": 0, "breaches": []}'::jsonb
      || differences::jsonb
  from (values
    (1, '{"entered": {"ml": 90000, "ng": {"copper": 3600000000000}},
      "remaining": {"ml": 90000, "ng": {"copper": 3600000000000}}}'),
    (2, '{"entered": {"ml": 18000, "ng": {}}, "remaining": {"ml": 18000, "ng": {}}}'),
    (3, '{"left": {"ml": 100, "ng": {"copper": 3483402777}}, "consumed": {"copper": 14937500000},
      "breaches": [{"problem": "too_low", "ingredient": "copper"}],
      "remaining": {"ml": 89900, "ng": {"copper": 3131579097223}}}'),
    (4, '{"entered": {"ml": 100, "ng": {"copper": 3483402777}},
      "left": {"ml": 100, "ng": {"copper": 19245319}},
      "remaining": {"ml": 18000, "ng": {"copper": 3464157458}}}'),
    (5, '{"remaining": {"ml": 90000, "ng": {"copper": 3150000000000}}}')
  ) as given (id, differences);
  end $$
  `

test "what was stored before evaporation has none, and can be given a late reading" {
  old_steps = Migrations.steps[..30]  // The last of these is "cast_doubt".
  with_server(migrations: old_steps, inserts: [rows_before_evaporation], scene: () => {
    crew = scenes.hire_crew()
    for tank in ["plate", "rinse"] {
      expect crew.yields.get("/tanks/{tank}").json_at("recipe.evaporation_ml_per_hour") == "0.000"
    }

    for id in 1..=5 {
      shown = crew.yields.get("/entries/{id}")
      expect shown.int_at("estimate.evaporated_ml") == 0
        and shown.int_at("estimate.corrected_ml") == 0
    }

    // These are that build's answers.
    expect crew.look("plate") == "89900 mL at 34834.028"
    expect crew.look("rinse") == "18000 mL at 192.453"
    expect crew.lists() == "lot 1 / " and crew.findings("lot%201") == "too_low copper"
    expect crew.yields.get("/tanks/plate/recommendation").json_at("add")
      == `[{"solution":"copper-80","ml":10100}]`

    late = `{"ml": 89000, "at": "2026-12-01T07:30:00Z"}`
    id = crew.operator.post("/tanks/plate/readings", late).int_at("id")
    ledger = crew.yields.get("/tanks/plate/entries")
    expect List.filled_by(4, i => ledger.int_at("items.{i}.id")) == [1, id, 5, 3]
    expect ledger.json_at("items.2.estimate.remaining")
      == `{"ml":89000,"mg":{"copper":3115000.000000}}`
    expect ledger.int_at("items.3.estimate.remaining.ml") == 88_900
  })
}

// The build before pour steps stored those rows with these fields too. This adds a later recipe.
const rows_before_pour_steps: Sql = `
  do $$ begin
  update estimate set outcome = outcome || '{"evaporated_ml": 0, "corrected_ml": 0, "vapor": 0}';
  insert into entry (tank, at, precedence, recorded_by, recorded_at, event)
  select name, '2026-12-01 09:00Z', 0, 1, now(),
    first_recipe || '{"kind": "recipe", "evaporation_ml_per_hour": 0.000}'
  from tank where name = 'rinse';
  insert into estimate
  select 6, outcome || '{"entered": {"ml": 0, "ng": {}}, "left": {"ml": 0, "ng": {}}}'
  from estimate where entry_id = 4;
  end $$
  `

test "a recipe that was stored before pour steps has none" {
  inserts = [rows_before_evaporation, rows_before_pour_steps]
  with_server(inserts: inserts, scene: () => {
    crew = scenes.hire_crew()
    for tank in ["plate", "rinse"] {
      expect crew.yields.get("/tanks/{tank}").json_at("recipe.pour_step_ml") == `{}`
    }

    expect crew.yields.get("/entries/6").json_at("event.pour_step_ml") == `{}`

    // These are that build's answers.
    expect crew.look("plate") == "89900 mL at 34834.028"
    expect crew.look("rinse") == "18000 mL at 192.453"
    expect crew.lists() == "lot 1 / "
    expect crew.yields.get("/tanks/plate/recommendation").json_at("add")
      == `[{"solution":"copper-80","ml":10100}]`
  })
}

// As the build before `no_range` and `same_time` stored them. The recipe has no range for the acid
// among its supplies, and a result, a drain of all and a refill are all for 09:00.
const rows_with_a_tie: Sql = `
  do $$ begin
  insert into ingredient values ('copper'), ('acid');
  insert into solution values
    ('copper-80', '{"copper": 80000.000}'), ('acid-98', '{"acid": 1800000.000}');
  insert into tank values ('plate', 100000, '{"level": {"low_ml": 80000, "target_ml": 90000},
    "ranges": {"copper": {"low": 36000.000, "high": 44000.000, "target": 40000.000}},
    "consumption": {"copper": {"mg_per_wafer": 5.000, "mg_per_amp_hour": 1185.000}},
    "supplies": ["acid-98", "copper-80", "water"], "pour_step_ml": {}, "act_at_percent": 50,
    "max_drain_percent": 50, "drag_out_ml_per_wafer": 4.000, "evaporation_ml_per_hour": 1000.000}');
  insert into batch (name, wafers) values ('A', 25);
  insert into entry (tank, at, precedence, batch_id, event, recorded_by, recorded_at)
  select 'plate', date '2027-02-28' + at::timetz, precedence, batch_id, event::jsonb, 1, now()
  from (values
    ('06:00Z', 1, null, '{"kind": "top_up", "add": [
      {"ml": 45000, "mg_per_l": {}, "solution": "water"},
      {"ml": 45000, "mg_per_l": {"copper": 80000.000}, "solution": "copper-80"}]}'),
    ('08:00Z', 3, 1, '{"kind": "batch", "wafers": 25, "amp_hours": 12.500}'),
    ('09:00Z', 2, null, '{"kind": "measurement", "mg_per_l": {"copper": 30000.000}}'),
    ('09:00Z', 1, null, '{"kind": "drain"}'),
    ('09:00Z', 1, null, '{"kind": "top_up", "add": [
      {"ml": 45000, "mg_per_l": {}, "solution": "water"},
      {"ml": 45000, "mg_per_l": {"copper": 80000.000}, "solution": "copper-80"}]}')
  ) as given (at, precedence, batch_id, event);
  insert into estimate
  select id, '{"entered": {"ml": 0, "ng": {}}, "left": {"ml": 0, "ng": {}},
    "spilled": {"ml": 0, "ng": {}}, "consumed": {}, "short_ml": 0, "breaches": [],
    "evaporated_ml": 0, "corrected_ml": 0, "vapor": 0}'::jsonb || differences::jsonb
  from (values
    (1, '{"entered": {"ml": 90000, "ng": {"copper": 3600000000000}},
      "remaining": {"ml": 90000, "ng": {"copper": 3600000000000}}}'),
    (2, '{"evaporated_ml": 2000, "consumed": {"copper": 14937500000},
      "left": {"ml": 100, "ng": {"copper": 4073934659}},
      "remaining": {"ml": 87900, "ng": {"copper": 3580988565341}}}'),
    (3, '{"remaining": {"ml": 90000, "ng": {"copper": 2700000000000}}}'),
    (4, '{"evaporated_ml": 1000, "left": {"ml": 86900, "ng": {"copper": 3580988565341}},
      "remaining": {"ml": 0, "ng": {"copper": 0}}}'),
    (5, '{"entered": {"ml": 90000, "ng": {"copper": 3600000000000}},
      "remaining": {"ml": 90000, "ng": {"copper": 3600000000000}}}')
  ) as given (id, differences);
  end $$
  `

test "a stored tie keeps its order, and a stored recipe that lacks a range stays in force" {
  old_steps = Migrations.steps[..34]  // The last of these is "cast_level_doubt".
  with_server(migrations: old_steps, inserts: [rows_with_a_tie], scene: () => {
    crew = scenes.hire_crew()

    // These are that build's answers.
    expect crew.look("plate", "09:00") == "90000 mL at 30000.000"
    expect crew.lists() == " / A"
    expect crew.plan("05:00") == "fresh_fill: drain 0, acid-98 45000, copper-80 45000"
    expect crew.plan("09:00") == "partial_replacement: drain 9000, copper-80 19000"

    // The tie is worked out again, in the same order.
    expect crew.measure("plate", 35_000, "07:30").status() == 201
    expect crew.lists() == "A / "
    expect crew.look("plate", "09:00") == "90000 mL at 30000.000"

    // It can't be added to, but it can be put right.
    expect crew.measure("plate", 30_000, "09:00").text_at("code") == "same_time"
    expect crew.top_up("plate", "water", 1, "09:00").text_at("code") == "same_time"
    expect crew.lab.post("/measurements/3/void", "").status() == 204
    expect crew.measure("plate", 30_000, "08:59").status() == 201
    expect crew.look("plate", "09:00") == "90000 mL at 40000.000"
  })
}
