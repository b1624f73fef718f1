// No route should be able to break the database's rules, so these tests send it statements of their
// own, as a faulty route or another program might.
import error
import keys
import sql
import server/db
import server/scenarios
import server/test_db
import ./helpers/recipes { example_plate }
import ./helpers/scenes { Crew, new_tank, with_plant }

with scenarios

with Keys, keys.KeyChecks = scenes.fake_keys()

// Entries 1 and 2 fill the tanks, 3 and 4 are the steps of batch 1, and 5 and 6 follow in "plate".
fn with_history(scene: fn(Crew)) {
  with_plant(crew => {
    crew.run_lot("lot 1", "08:00", "08:10")
    expect crew.measure("plate", 39_000, "09:00").status() == 201
    expect crew.drain("plate", 900, "10:00").status() == 201
    scene(crew)
  })
}

// Sends the statements in one transaction, and expects that rule to refuse it.
fn expect_refusal(rule: Str, statements: [sql.Statement]) {
  with db.Pool = db.new_pool(), db.Db = test_db.of_scene() {
    db.transaction(tx => {
      for statement in statements { tx.execute(statement) }
    }) catch e {
      expect e.status == 500 and "{e.detail()}".contains(rule)
      return
    }
  }

  panic("{rule} let it through")
}

// ## What was recorded never changes

type Change {}

test "an entry can only be voided, and only once" {
  with_history(crew => {
    changes: List<sql.Fragment<Change>> = [
      "tank = 'rinse'",
      "at = at - interval '1 hour'",
      "precedence = 2",
      "event = jsonb_set(event, '\{wafers}', '24')",
      "batch_id = null",
      "next_tank = null",
      "recorded_by = 1",
      "recorded_at = recorded_at + interval '1 hour'",
    ]
    for change in changes {
      expect_refusal("entry_is_voided_once", ["update entry set {change} where id = 3"])
      expect_refusal("entry_is_voided_once", [
        "update entry set voided_by = 1, voided_at = now(), {change} where id = 3",
      ])
    }

    expect_refusal("entry_is_voided_once", ["update entry set voided_at = now() where id = 6"])
    expect crew.operator.post("/drains/6/void", "").status() == 204
    expect_refusal("entry_is_voided_once", ["update entry set voided_by = 1 where id = 6"])
    expect_refusal("entry_is_voided_once", [
      "update entry set voided_by = null, voided_at = null where id = 6",
    ])
  })
}

test "a batch can only be voided, and only once" {
  with_history(crew => {
    expect_refusal("batch_is_voided_once", ["update batch set is_void = true, name = 'lot 2'"])
    expect_refusal("batch_is_voided_once", ["update batch set is_void = true, wafers = 24"])
    expect crew.operator.post("/batches/1/void", "").status() == 204
    expect_refusal("batch_is_voided_once", ["update batch set is_void = false"])
  })
}

test "ingredients, solutions and tanks never change" {
  with_history(_ => {
    expect_refusal("ingredient_is_final", ["update ingredient set name = name || '-2'"])
    expect_refusal("solution_is_final", ["update solution set mg_per_l = '\{}'"])
    expect_refusal("tank_is_final", ["update tank set capacity_ml = 2 * capacity_ml"])
    expect_refusal("tank_is_final", ["update tank set first_recipe = first_recipe - 'ranges'"])
  })
}

test "nothing is deleted" {
  with_history(crew => {
    spare = new_tank("spare", 100_000, example_plate)
    expect crew.engineer.post("/tanks", spare).status() == 204

    expect_refusal("entry_is_kept", ["delete from estimate", "delete from entry"])
    expect_refusal("account_is_kept", ["delete from account where name = 'yan'"])
    expect_refusal("ingredient_is_kept", ["delete from ingredient"])
    expect_refusal("solution_is_kept", ["delete from solution"])
    expect_refusal("tank_is_kept", ["delete from tank where name = 'spare'"])
  })
}

// ## The rows agree with each other

test "no two accounts have the same token" {
  with_history(_ => {
    with db.Pool = db.new_pool(), db.Db = test_db.of_scene() {
      expect db.execute(
        "update account set token_hash = 'same' where id in (2, 3)"
      ) fails error.Error { cause: :duplicate(_), .. }
    }
  })
}

test "an entry has an estimate exactly when it isn't void" {
  with_history(crew => {
    rule = "only_void_entries_lack_estimates"
    expect_refusal(rule, ["delete from estimate where entry_id = 6"])
    expect_refusal(rule, ["update entry set voided_by = 1, voided_at = now() where id = 6"])
    expect_refusal(rule, [copy_of(6, "precedence, batch_id, next_tank")])

    expect crew.operator.post("/drains/6/void", "").status() == 204
    expect_refusal(rule, [
      "insert into estimate select 6, outcome from estimate where entry_id = 5",
    ])
  })
}

type Links {}

// Adds an entry that's like another, apart from its precedence, its batch and its next tank.
fn copy_of(id: Int, links: sql.Fragment<Links>, is_void: Bool = false) -> sql.Statement {
  """
    insert into entry
      (precedence, batch_id, next_tank, tank, at, event, recorded_by, recorded_at, voided_at)
    select {links}, tank, at, event, recorded_by, recorded_at, case when {is_void} then now() end
    from entry where id = {id}
    """
}

test "an entry sorts by its kind, and only a step has a batch or a next tank" {
  with_history(crew => {
    rule = "entry_suits_its_kind"
    reading = crew.read_level("plate", 99_000, "11:00").int_at("id")
    expect_refusal(rule, [copy_of(reading, "2, null, null", is_void: true)])
    expect_refusal(rule, [copy_of(5, "1, null, null", is_void: true)])
    expect_refusal(rule, [
      "insert into batch values (2, 'lot 2', 25, true)",
      copy_of(5, "2, 2, null", is_void: true),
    ])
    expect_refusal(rule, [copy_of(5, "2, null, 'rinse'", is_void: true)])
    expect_refusal(rule, [copy_of(4, "3, null, null", is_void: true)])
  })
}

// Adds an entry of that kind at another's instant. It changes nothing, so its estimate balances.
fn tied_with(id: Int, kind: Str, precedence: Int) -> List<sql.Statement> {
  [
    """
      insert into entry (tank, at, precedence, event, recorded_by, recorded_at)
      select tank, at, {precedence}, jsonb_build_object('kind', {kind}::text), 1, now()
      from entry where id = {id}
      """,
    """
      insert into estimate
      select (select max(id) from entry),
        outcome || jsonb_build_object('entered', outcome -> 'spilled', 'left', outcome -> 'spilled')
      from estimate where entry_id = {id}
      """,
  ]
}

test "a result and a top-up or a drain can't be added at each other's instant" {
  with_history(_ => {
    for id in [1, 6] {
      expect_refusal("result_is_not_tied", tied_with(id, "measurement", 2))
    }

    for kind in ["top_up", "drain"] { expect_refusal("result_is_not_tied", tied_with(5, kind, 1)) }
  })
}

test "a batch is void whole or not at all" {
  with_history(_ => {
    expect_refusal("batch_is_whole", ["update batch set is_void = true"])
    expect_refusal("batch_is_whole", [
      "update entry set voided_by = 1, voided_at = now() where id = 4",
      "delete from estimate where entry_id = 4",
    ])
  })
}

test "a batch has steps, each of which names the next one's tank and is no later than it" {
  with_history(_ => {
    add: sql.Statement = "insert into batch values (2, 'lot 2', 25, true)"
    expect_refusal("batch_is_whole", [add])
    expect_refusal("batch_is_whole", [add, copy_of(3, "3, 2, 'rinse'", is_void: true)])
    expect_refusal("batch_is_whole", [
      add,
      copy_of(3, "3, 2, 'plate'", is_void: true),
      copy_of(4, "3, 2, null", is_void: true),
    ])
    expect_refusal("batch_is_whole", [
      add,
      copy_of(4, "3, 2, 'plate'", is_void: true),
      copy_of(3, "3, 2, null", is_void: true),
    ])
  })
}

// ## The estimates join up

// Adds to a number in an entry's estimate, at a path such as "left.ml". A missing one counts as 0.
fn add_to(id: Int, path: Str, more: Int) -> sql.Statement {
  """
    update estimate set outcome = jsonb_set(outcome, string_to_array({path}, '.'),
      to_jsonb(coalesce((outcome #> string_to_array({path}, '.'))::bigint, 0) + {more}))
    where entry_id = {id}
    """
}

test "no estimate can gain or lose a milliliter or a nanogram" {
  with_history(_ => {
    for id in 1..=6 {
      for part in ["entered", "left", "spilled", "remaining"] {
        for amount in ["ml", "ng.copper", "ng.gold"] {
          expect_refusal("estimates_follow_on", [add_to(id, "{part}.{amount}", 1)])
        }
      }

      for path in ["consumed.copper", "evaporated_ml", "corrected_ml"] {
        expect_refusal("estimates_follow_on", [add_to(id, path, 1)])
      }
    }

    expect_refusal("estimates_follow_on", [
      "update estimate set outcome = outcome #- '\{remaining,ng,copper}' where entry_id = 6",
    ])
  })
}

// Each of these balances.
test "evaporation brings no water, and only a reading corrects any" {
  with_history(_ => {
    for (path, ml) in [("evaporated_ml", -1), ("corrected_ml", 1)] {
      expect_refusal("estimates_follow_on", [add_to(6, path, ml), add_to(6, "remaining.ml", 1)])
    }
  })
}

test "a result's concentrations are of the volume that evaporation had left" {
  with_history(_ => {
    expect_refusal("estimates_follow_on", [
      add_to(5, "evaporated_ml", 1),
      add_to(5, "remaining.ml", -1),
      add_to(6, "remaining.ml", -1),
    ])
  })
}

test "an estimate can't change unless the next one in its tank does" {
  with_history(_ => {
    first = [add_to(5, "entered.ml", 1), add_to(5, "remaining.ml", 1)]
    expect_refusal("estimates_follow_on", first)

    // This would balance, if the drain's estimate had been worked out again.
    expect_refusal("estimates_follow_on", [
      "update entry set voided_by = 1, voided_at = now() where id = 5",
      "delete from estimate where entry_id = 5",
    ])

    // And so would this, if the tank had been empty.
    expect_refusal("estimates_follow_on", [
      copy_of(2, "precedence, batch_id, next_tank"),
      "insert into estimate select (select max(id) from entry), outcome from estimate where entry_id = 2",
    ])

    expect_refusal("estimate_keeps_its_entry", [
      copy_of(6, "precedence, batch_id, next_tank"),
      "update entry set voided_by = 1, voided_at = now() where id = 6",
      "update estimate set entry_id = (select max(id) from entry) where entry_id = 6",
    ])
  })
}

// Each of these balances in its own tank.
test "a step brings in just what the step before it carried out" {
  with_history(_ => {
    for amount in ["ml", "ng.copper"] {
      expect_refusal("liquid_carries_over", [
        add_to(3, "left.{amount}", -1),
        add_to(3, "spilled.{amount}", 1),
      ])
      for id in [3, 4] {
        expect_refusal("liquid_carries_over", [
          add_to(id, "entered.{amount}", 1),
          add_to(id, "spilled.{amount}", 1),
        ])
      }
    }
  })
}
