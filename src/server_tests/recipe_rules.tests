// Which recipes are accepted, and why the others are refused.
import keys
import server/scenarios
import ./helpers/recipes { Level, Rates, SentRecipe, example_plate }
import ./helpers/scenes { body, hire, new_tank, with_empty_plant, with_plant, with_server }

with scenarios

with Keys, keys.KeyChecks = scenes.fake_keys()

test "a tank's recipe has to make sense" {
  with_empty_plant(crew => {
    eve = crew.engineer
    expect eve.post("/tanks", new_tank("plate", 100_000, example_plate)).status() == 409
    expect eve.post("/tanks", new_tank("b", 89_999, example_plate)).text_at("code")
      == "level_too_high"

    for (recipe, status) in [
      (example_plate.with_range("coper", 36_000, 40_000, 44_000), 422),
      (example_plate.with_rates("coper", Rates {}), 422),
      (example_plate.with_range("copper", 41_000, 40_000, 44_000), 400),
      (example_plate.with_low_ml(95_000), 400),
    ] {
      expect eve.post("/tanks", new_tank("b", 100_000, recipe)).status() == status
    }

    expect eve.get("/tanks").int_at("items.size") == 2
  })
}

test "a recipe with several faults is refused for each in turn" {
  no_range = example_plate.with_supplies(["acid-98"])
  unknown_solution = no_range.with_supplies(["acid-98", "polish"])
  not_a_supply = unknown_solution.with_pour_steps([("copper-80", 10)])
  too_high = SentRecipe { ..not_a_supply, level: Level { low_ml: 80_000, target_ml: 100_001 } }
  with_plant(crew => {
    for (recipe, code) in [
      (too_high.with_range("gold", 0, 0, 1), "unknown_ingredient"),
      (too_high, "level_too_high"),
      (not_a_supply, "not_a_supply"),
      (unknown_solution, "unknown_solution"),
      (no_range, "no_range"),
      (example_plate.with_supplies(["water"]), "no_fresh_fill"),
    ] {
      refused = crew.set_recipe("plate", recipe, "07:00")
      expect refused.status() == 422 and refused.text_at("code") == code
    }

    expect crew.set_recipe("plate", example_plate, "07:00").status() == 201
  })
}

test "a recipe is refused if its supplies can't make up a fresh bath" {
  with_empty_plant(crew => {
    for (supply, code) in [("water", "no_fresh_fill"), ("polish", "unknown_solution")] {
      recipe = example_plate.with_range("brightener", 8, 10, 12)
        .with_supplies(["water", "copper-80", supply])
      expect crew.engineer.post("/tanks", new_tank("b", 100_000, recipe)).text_at("code") == code
      expect crew.set_recipe("plate", recipe, "08:00").text_at("code") == code
    }
  })
}

test "a recipe that's hard to fill is accepted, and has a recommendation" {
  with_server(() => {
    eve = hire("eve", "engineer")
    for name in ["a", "b", "c"] {
      expect eve.post("/ingredients", body("<'name': '{name}'>")).status() == 204
    }

    for (name, of, mg_per_l) in [
      ("a-stock", "a", 50_000),
      ("b-stock", "b", 10_000),
      ("c-stock", "c", 15_000),
      ("b-weak", "b", 50),
    ] {
      sent = body("<'name': '{name}', 'mg_per_l': <'{of}': {mg_per_l}>>")
      expect eve.post("/solutions", sent).status() == 204
    }

    recipe = SentRecipe { level: Level { low_ml: 2100, target_ml: 2700 }, drag_out_ml_per_wafer: 0 }
      .with_range("a", 87, 100, 113)
      .with_range("b", 95, 100, 105)
      .with_range("c", 98, 100, 102)
      .with_supplies(["water", "a-stock", "b-stock", "c-stock", "b-weak"])
    expect eve.post("/tanks", new_tank("cell", 3000, recipe)).status() == 204
    expect eve.get("/tanks/cell/recommendation").text_at("action") == "fresh_fill"
  })
}

// ## Supplies

const warm_plate = example_plate.with_evaporation(1000.0)

test "a recipe is refused if a supply holds an ingredient that it gives no range for" {
  with_plant(crew => {
    with_acid: List<List<Text>> = [
      ["acid-98", "copper-80", "water"],
      ["water", "acid-98", "copper-80"],
      ["water", "copper-80", "acid-98"],
      ["acid-98"],  // This has no fresh fill either.
    ]
    for supplies in with_acid {
      recipe = warm_plate.with_supplies(supplies)
      consumed = recipe.with_rates("acid", Rates { mg_per_wafer: 1 })
      for refused in crew.offer("b", "plate", recipe) + crew.offer("b", "plate", consumed) {
        expect refused.status() == 422 and refused.text_at("code") == "no_range"
      }
    }

    expect crew.yields.get("/tanks").int_at("items.size") == 2
    expect crew.yields.get("/tanks/plate/entries").int_at("items.size") == 1
  })
}

test "the least trace in a supply needs a range, and the refusal names it and the supply" {
  with_plant(crew => {
    impure =
      body("<'name': 'impure', 'mg_per_l': <'copper': 80000, 'brightener': 0, 'acid': 0.001>>")
    expect crew.engineer.post("/solutions", impure).status() == 204
    for refused in crew.offer("b", "plate", warm_plate.with_supplies(["water", "impure"])) {
      expect refused.text_at("code") == "no_range"
      expect refused.text_at("field") == "impure.acid"
      expect refused.text_at("error").starts_with("impure.acid: ")
    }
  })
}

test "with a range for acid, evaporation is made up with water" {
  recipe =
    warm_plate.with_supplies(["acid-98", "copper-80", "water"]).with_range("acid", 0, 0, 1000)
  with_plant(recipe, scene: crew => {
    expect crew.set_recipe("plate", recipe, "07:00").status() == 201
    expect crew.plan("12:10") == "dose: drain 0, water 6166"
  })
}

test "a top-up needs no range, and nor does an ingredient that a supply has none of" {
  with_plant(crew => {
    expect crew.top_up("plate", "acid-98", 100, "07:00").status() == 201

    pure = body("<'name': 'pure', 'mg_per_l': <'copper': 80000, 'acid': 0>>")
    expect crew.engineer.post("/solutions", pure).status() == 204
    replies = crew.offer("b", "plate", example_plate.with_supplies(["water", "pure"]))
    expect replies.map(reply => reply.status()) == [204, 201]
  })
}
