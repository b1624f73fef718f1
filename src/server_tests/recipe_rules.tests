// Which recipes are accepted, and why the others are refused.
import keys
import server/scenarios
import ./helpers/recipes { Rates, example_plate }
import ./helpers/scenes { body, with_plant }

with scenarios

with Keys, keys.KeyChecks = scenes.fake_keys()

// ## Supplies

const warm_plate = example_plate.with_evaporation(1000.0)

test "a recipe is refused if a supply holds an ingredient that it gives no range for" {
  with_plant(crew => {
    with_acid: List<List<Text>> = [
      ["acid-98", "copper-80", "water"],
      ["water", "acid-98", "copper-80"],
      ["water", "copper-80", "acid-98"],
      ["acid-98"],  // This has no fresh fill either.
    ]
    for supplies in with_acid {
      recipe = warm_plate.with_supplies(supplies)
      consumed = recipe.with_rates("acid", Rates { mg_per_wafer: 1 })
      for refused in crew.offer("b", "plate", recipe) + crew.offer("b", "plate", consumed) {
        expect refused.status() == 422 and refused.text_at("code") == "no_range"
      }
    }

    expect crew.yields.get("/tanks").int_at("items.size") == 2
    expect crew.yields.get("/tanks/plate/entries").int_at("items.size") == 1
  })
}

test "the least trace is enough, and the refusal names the supply and the ingredient" {
  with_plant(crew => {
    impure =
      body("<'name': 'impure', 'mg_per_l': <'copper': 80000, 'brightener': 0, 'acid': 0.001>>")
    expect crew.engineer.post("/solutions", impure).status() == 204
    for refused in crew.offer("b", "plate", warm_plate.with_supplies(["water", "impure"])) {
      expect refused.text_at("code") == "no_range"
      expect refused.text_at("field") == "impure.acid"
      expect refused.text_at("error").starts_with("impure.acid: ")
    }
  })
}

test "with a range for acid, evaporation is made up with water" {
  recipe =
    warm_plate.with_supplies(["acid-98", "copper-80", "water"]).with_range("acid", 0, 0, 1000)
  with_plant(recipe, scene: crew => {
    expect crew.set_recipe("plate", recipe, "07:00").status() == 201
    expect crew.plan("12:10") == "dose: drain 0, water 6166"
  })
}

test "a top-up needs no range, and nor does an ingredient that a supply has none of" {
  with_plant(crew => {
    expect crew.top_up("plate", "acid-98", 100, "07:00").status() == 201

    pure = body("<'name': 'pure', 'mg_per_l': <'copper': 80000, 'acid': 0>>")
    expect crew.engineer.post("/solutions", pure).status() == 204
    replies = crew.offer("b", "plate", example_plate.with_supplies(["water", "pure"]))
    expect replies.map(reply => reply.status()) == [204, 201]
  })
}
