// Recommended pours are rounded to the steps that they can be measured in.
import keys
import server/scenarios
import ./helpers/recipes { PourSteps, SentRecipe, example_plate, example_rinse }
import ./helpers/scenes { Crew, at, body, new_tank, with_plant }

with scenarios

with Keys, keys.KeyChecks = scenes.fake_keys()

const jug_and_pump: PourSteps = [("water", 500), ("copper-80", 100)]

fn with_steps(steps: PourSteps, plate: SentRecipe = example_plate, scene: fn(Crew)) {
  with_plant(plate.with_pour_steps(steps), scene: scene)
}

test "a recipe shows its pour steps, in its tank and in the ledger" {
  with_steps(jug_and_pump, scene: crew => {
    expect crew.yields.get("/tanks/plate").json_at("recipe.pour_step_ml")
      == `{"water":500,"copper-80":100}`
    expect crew.yields.get("/tanks/rinse").json_at("recipe.pour_step_ml") == `{}`

    id = crew.set_recipe("plate", example_plate.with_pour_steps([("water", 7)]), "07:00")
      .int_at("id")
    for (path, field) in [
      ("/tanks/plate", "recipe"),
      ("/entries/{id}", "event"),
      ("/tanks/plate/entries", "items.1.event"),
    ] {
      expect crew.yields.get(path).json_at("{field}.pour_step_ml") == `{"water":7}`
    }
  })
}

test "a pour step is a whole number from 1 to 100,000" {
  with_steps(jug_and_pump, scene: crew => {
    bad_steps: List<F64?> = [0, -5, 2.5, 100_001, none]
    for step in bad_steps {
      replies = crew.offer("b", "plate", example_plate.with_pour_steps([("water", step)]))
      expect replies.map(reply => reply.status()) == [400, 400]
    }

    replies = crew.offer("b", "plate", example_plate.with_pour_steps([
      ("water", 1),
      ("copper-80", 100_000),
    ]))
    expect replies.map(reply => reply.status()) == [204, 201]
  })
}

test "a pour step is for one of that recipe's supplies" {
  with_steps(jug_and_pump, scene: crew => {
    strays: List<PourSteps> = [
      [("copper-80", 100)],
      [("polish", 100)],
      [("water", 500), ("copper", 100)],
    ]
    for steps in strays {
      for refused in crew.offer("b", "rinse", example_rinse.with_pour_steps(steps)) {
        expect refused.status() == 422 and refused.text_at("code") == "not_a_supply"
      }
    }

    misspelled = crew.offer("b", "rinse", example_rinse.with_pour_steps([("Water", 500)]))
    expect misspelled.map(reply => reply.status()) == [400, 400]
  })
}

// Drains at 07:00 and samples at 07:30, and then compares the plans with and without the steps.
fn expect_plans(
  drain_ml: Int,
  copper: Int,
  rounded: Str,
  exact: Str,
  steps: PourSteps = jug_and_pump,
) {
  with_steps(steps, scene: crew => {
    if drain_ml > 0 {
      expect crew.drain("plate", drain_ml, "07:00").status() == 201
    }

    expect crew.measure("plate", copper, "07:30").status() == 201
    expect crew.plan() == rounded
    expect crew.set_recipe("plate", example_plate, "08:00").status() == 201
    expect crew.plan() == exact
  })
}

test "a dose is rounded to its supply's step" {
  expect_plans(0, 37_700, "dose: drain 0, copper-80 5200", "dose: drain 0, copper-80 5175")
}

test "the water that makes up for evaporation is rounded to its pour step" {
  warm = example_plate.with_evaporation(1000.0)
  with_steps(jug_and_pump, warm, crew => {
    expect crew.plan("10:00") == "nothing: drain 0"
    expect crew.plan("12:10") == "dose: drain 0, water 6000"
    expect crew.set_recipe("plate", warm, "12:00").status() == 201
    expect crew.plan("12:10") == "dose: drain 0, water 6166"
  })
}

test "a fresh fill is rounded, in just the supplies that have a pour step" {
  (steps, pours): (PourSteps, Str) = each(
    ([("water", 2000), ("copper-80", 400)], "water 46000, copper-80 45200"),
    ([("water", 2000)], "water 46000, copper-80 45000"),
    ([], "water 45000, copper-80 45000"),
  )
  with_steps(steps, scene: crew => { expect crew.plan("05:00") == "fresh_fill: drain 0, {pours}" })
}

test "a pour that rounds to 0 is left out" {
  expect_plans(6000, 42_820, "dose: drain 0, water 6000", "dose: drain 0, water 5961, copper-80 39")
}

test "a partial replacement's pours are rounded, and its drain isn't" {
  expect_plans(
    30,
    48_000,
    "partial_replacement: drain 4499, water 14500",
    "partial_replacement: drain 4499, water 14529",
  )
}

test "a dose that reaches the brim is rounded down, and not up past it" {
  expect_plans(
    30,
    35_000,
    "dose: drain 0, copper-80 9600",
    "dose: drain 0, copper-80 10030",
    steps: [("copper-80", 600)],
  )
}

test "pour steps are those in force at the time, and don't bind a top-up" {
  with_steps(jug_and_pump, scene: crew => {
    expect crew.measure("plate", 37_700, "07:30").status() == 201
    coarser = example_plate.with_pour_steps([("copper-80", 250)])
    id = crew.set_recipe("plate", coarser, "09:00").int_at("id")
    expect crew.plan("08:00") == "dose: drain 0, copper-80 5200"
    expect crew.plan("09:00") == "dose: drain 0, copper-80 5250"

    expect crew.engineer.post("/recipes/{id}/void", "").status() == 204
    expect crew.plan("09:00") == "dose: drain 0, copper-80 5200"

    expect crew.top_up("plate", "copper-80", 5175, "10:00").status() == 201
    expect crew.look("plate", "10:00") == "95175 mL at 40000.000"
  })
}

test "a drain isn't left without the pour that does the good" {
  with_steps([("water", 20_000)], scene: crew => {
    expect crew.top_up("plate", "water", 10_000, "07:00").status() == 201
    expect crew.measure("plate", 42_500, "07:30").status() == 201
    expect crew.plan() == "partial_replacement: drain 5000, water 5000"
  })
}

test "a dose isn't rounded to nothing, but goes up a step or else stays as it is" {
  (copper, step, rounded, exact) = each((37_000, 20_000, 6750, 6750), (37_900, 9500, 9500, 4725))
  expect_plans(
    0,
    copper,
    "dose: drain 0, copper-80 {rounded}",
    "dose: drain 0, copper-80 {exact}",
    steps: [("copper-80", F64(step))],
  )
}

test "a fresh fill isn't rounded so that it has to be dumped again" {
  with_plant(crew => {
    recipe = SentRecipe { ..example_plate, max_drain_percent: 0 }.with_range("brightener", 4, 5, 6)
      .with_supplies(["water", "copper-80", "shine"])
      .with_pour_steps([("shine", 50)])
    cell = new_tank("cell", 90_100, recipe)
    expect crew.engineer.post("/tanks", cell).status() == 204

    expect crew.plan("06:00", "cell")
      == "fresh_fill: drain 0, water 44910, copper-80 45000, shine 90"
    sent = body("<'add': {crew.advice("cell", "06:00").json_at("add")}, 'at': '{at("06:00")}'>")
    expect crew.operator.post("/tanks/cell/top-ups", sent).status() == 201
    expect crew.plan("06:10", "cell") == "nothing: drain 0"
  })
}
