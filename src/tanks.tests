// Evaporation, readings, pour steps, supplies and ties, in the plant of README.md's example.
import keys
import tasks
import server/scenarios { Reply }
import ./server_tests/helpers/recipes { PourSteps, Rates, SentRecipe, example_plate, example_rinse }
import ./server_tests/helpers/scenes { Crew, at, body, with_plant }

with scenarios

with Keys, keys.KeyChecks = scenes.fake_keys()

fn with_evaporation(plate: F64, rinse: F64 = 0.0, scene: fn(Crew)) {
  with_plant(example_plate.with_evaporation(plate), example_rinse.with_evaporation(rinse), scene)
}

fn Crew.evaporated_ml(self, entry: Reply) -> Int {
  @yields.get("/entries/{entry.int_at("id")}").int_at("estimate.evaporated_ml")
}

test "a lot meets the bath as evaporation has left it, however the time is divided" {
  with_evaporation(100.5, scene: crew => {
    expect crew.look("plate", "07:00") == "89900 mL at 40044.494"

    crew.run_lot("A", "08:00", "08:10")
    lot = crew.yields.get("/batches/1")
    expect lot.int_at("steps.0.estimate.evaporated_ml") == 201
    expect lot.int_at("steps.0.estimate.remaining.ml") == 89_699
    expect lot.json_at("steps.0.estimate.left") == `{"ml":100,"mg":{"copper":3992.318956}}`
    expect lot.json_at("steps.1.estimate.entered") == lot.json_at("steps.0.estimate.left")

    again = crew.set_recipe("plate", example_plate.with_evaporation(100.5), "07:00")
    expect crew.evaporated_ml(again) == 100
    expect crew.yields.get("/batches/1").body
      == lot.body.replace(`"evaporated_ml":201`, `"evaporated_ml":101`)
  })
}

test "each rate applies while its recipe is in force" {
  with_evaporation(100.5, scene: crew => {
    crew.run_lot("A", "08:00", "08:10")
    slower = crew.set_recipe("plate", example_plate.with_evaporation(0.5), "07:00")
    expect crew.evaporated_ml(slower) == 100
    expect crew.yields.get("/batches/1").int_at("steps.0.estimate.evaporated_ml") == 1
  })
}

test "the tank and each refusal go by the level at their own time" {
  with_evaporation(1000.0, scene: crew => {
    expect crew.look("plate", "10:00").starts_with("86000 mL")
    expect crew.look("plate", "16:00") == "80000 mL at 45000.000"
    expect crew.yields.get("/tanks/plate?at={at("16:00")}").json_at("out_of_range")
      == `[{"problem":"too_high","ingredient":"copper"}]`

    expect crew.drain("plate", 80_001, "16:00").text_at("code") == "not_enough_liquid"
    expect crew.top_up("plate", "water", 20_001, "16:00").text_at("code") == "overfill"
    expect crew.top_up("plate", "water", 20_000, "16:00").status() == 201
  })
}

test "a lot is listed if evaporation had taken its bath out of range" {
  with_evaporation(1000.0, scene: crew => {
    crew.run_lot("A", "14:00", "14:10")
    crew.run_lot("B", "17:00", "17:10")
    expect crew.findings("A") == "" and crew.findings("B") == "low_level bath, too_high copper"
    expect crew.lists() == "B / A"
  })
}

test "a result is of the volume that evaporation had left" {
  with_evaporation(1000.0, scene: crew => {
    expect crew.evaporated_ml(crew.measure("plate", 40_000, "08:00")) == 2000
    expect crew.look("plate", "08:00") == "88000 mL at 40000.000"
    expect crew.look("plate", "16:00") == "80000 mL at 44000.000"
  })
}

test "evaporation stops short of a dry tank, and isn't owed afterward" {
  with_evaporation(100_000.0, 100_000.0, crew => {
    expect crew.look("plate", "07:00") == "1800 mL at 2000000.000"
    expect crew.look("rinse", "07:00") == "1 mL at 0.000"

    expect crew.evaporated_ml(crew.top_up("plate", "water", 88_200, "08:00")) == 88_200
    expect crew.look("plate", "08:00") == "90000 mL at 40000.000"
    expect crew.look("plate", "08:03").starts_with("85000 mL")
    expect crew.yields.get("/tanks/plate?at=9999-12-31T23:59:59Z").int_at("ml") == 1800
    expect crew.yields.get("/tanks/plate?at=0000-01-01T00:00:00Z").int_at("ml") == 0
  })
}

test "a rate is from 0 to 100,000, with three decimals at most" {
  with_evaporation(0.0, scene: crew => {
    for rate in [100_000.001, -1.0, 0.0001] {
      recipe = example_plate.with_evaporation(rate)
      expect crew.set_recipe("plate", recipe, "07:00").status() == 400
      expect crew.engineer.post("/tanks", scenes.new_tank("b", 100_000, recipe)).status() == 400
    }
  })
}

// ## Recommendations

test "a recommendation is for the bath at the moment that it shows" {
  with_evaporation(1000.0, scene: crew => {
    expect crew.advice("plate", "10:00").text_at("action") == "nothing"

    advised = crew.advice("plate", "16:00")
    expect advised.text_at("at") == at("16:00").replace("Z", ".000Z")
    expect advised.text_at("action") == "dose"
    expect advised.json_at("reasons")
      == `[{"problem":"low_level"},{"problem":"too_high","ingredient":"copper"}]`

    sent = body("<'add': {advised.json_at("add")}, 'at': '{at("16:00")}'>")
    expect crew.operator.post("/tanks/plate/top-ups", sent).status() == 201
    expect crew.advice("plate", "16:00").text_at("action") == "nothing"
  })
}

test "with no time given, that's now" {
  with_evaporation(1000.0, scene: crew => {
    advised = crew.operator.get("/tanks/plate/recommendation")
    expect advised.text_at("at").starts_with("2027-03-01T09:0")
    expect advised.text_at("action") == "dose"
    expect crew.operator.get("/tanks/plate/recommendation?at={advised.text_at("at")}").body
      == advised.body

    expect crew.operator.get("/tanks/plate/recommendation?at=noon").status() == 400
  })
}

test "a bath that's as dry as it can get has one too" {
  with_evaporation(100_000.0, 100_000.0, crew => {
    for tank in ["plate", "rinse"] {
      expect crew.advice(tank, "07:00").text_at("action") == "dose"
    }
  })
}

// ## Readings

// What an entry did to the water, such as "evaporated 1, corrected -2, short 0, leaving 97".
fn Crew.water(self, id: Int) -> Text {
  shown = @yields.get("/entries/{id}")
  [evaporated, corrected, short, remaining] = [
    "evaporated_ml", "corrected_ml", "short_ml", "remaining.ml",
  ].map(field => { shown.int_at("estimate.{field}") }) else panic("there are four")
  "evaporated {evaporated}, corrected {corrected}, short {short}, leaving {remaining}"
}

test "a reading sets the volume, whatever is recorded before it, until it's voided" {
  with_evaporation(100.5, scene: crew => {
    id = crew.read_level("plate", 88_000, "07:00").int_at("id")
    expect crew.yields.get("/entries/{id}").json_at("event") == `{"kind":"reading","ml":88000}`
    expect crew.water(id) == "evaporated 100, corrected -1900, short 0, leaving 88000"
    expect crew.look("plate", "07:00") == "88000 mL at 40909.091"

    expect crew.top_up("plate", "water", 2000, "07:00").status() == 201
    expect crew.look("plate", "07:00").starts_with("90000 mL")
    expect crew.look("plate", "08:00").starts_with("89900 mL")

    expect crew.top_up("plate", "water", 500, "06:30").status() == 201
    expect crew.water(id) == "evaporated 50, corrected -2400, short 0, leaving 88000"
    expect crew.look("plate", "08:00").starts_with("89900 mL")

    expect crew.operator.post("/readings/{id}/void", "").status() == 204
    expect crew.look("plate", "08:00").starts_with("92299 mL")
  })
}

test "a sample comes after a reading of the same instant, whichever was recorded first" {
  is_sample_first = each(true, false)
  with_evaporation(0.0, scene: crew => {
    if is_sample_first {
      expect crew.measure("plate", 40_000, "08:00").status() == 201
    }

    id = crew.read_level("plate", 96_000, "08:00").int_at("id")
    if not is_sample_first {
      expect crew.measure("plate", 40_000, "08:00").status() == 201
    }

    expect crew.water(id) == "evaporated 0, corrected 6000, short 0, leaving 96000"
    expect crew.yields.get("/entries/{id}").json_at("estimate.mg_per_l.copper") == "37500.000"
    expect crew.look("plate", "08:00") == "96000 mL at 40000.000"
  })
}

test "a reading that can't be right is refused, with the first code that applies" {
  with_evaporation(0.0, scene: crew => {
    for ml in [0, -1, 100_000_001] { expect crew.read_level("plate", ml, "08:00").status() == 400 }
    expect crew.operator.post("/tanks/plate/readings", `{"all":true}`).status() == 400
    expect crew.read_level("sink", 1, "08:00").status() == 404

    for (ml, time, code) in [
      (100_001, "08:00", "overfill"),
      (1799, "08:00", "too_concentrated"),
      (50_000, "05:00", "empty_tank"),
      (100_001, "05:00", "overfill"),
    ] {
      refused = crew.read_level("plate", ml, time)
      expect refused.status() == 409 and refused.text_at("code") == code
    }

    expect crew.look("plate") == "90000 mL at 40000.000"
    for ml in [100_000, 1800] { expect crew.read_level("plate", ml, "08:00").status() == 201 }
    expect crew.read_level("rinse", 1, "08:00").status() == 201
  })
}

test "one that a late record makes too concentrated stops where evaporation would" {
  with_evaporation(0.0, scene: crew => {
    id = crew.read_level("plate", 1800, "08:00").int_at("id")
    expect crew.top_up("plate", "copper-80", 1000, "07:00").status() == 201
    expect crew.water(id) == "evaporated 0, corrected -89160, short 40, leaving 1840"
  })
}

test "one that a void leaves with an empty tank gives it that much water" {
  with_evaporation(0.0, scene: crew => {
    id = crew.read_level("plate", 1800, "08:00").int_at("id")
    expect crew.operator.post("/top-ups/1/void", "").status() == 204
    expect crew.water(id) == "evaporated 0, corrected 1800, short 0, leaving 1800"
    expect crew.look("plate") == "1800 mL at 0.000"
  })
}

// ## Pour steps

const jug_and_pump: PourSteps = [("water", 500), ("copper-80", 100)]

fn with_steps(steps: PourSteps, plate: SentRecipe = example_plate, scene: fn(Crew)) {
  with_plant(plate.with_pour_steps(steps), scene: scene)
}

test "a recipe shows its pour steps, in its tank and in the ledger" {
  with_steps(jug_and_pump, scene: crew => {
    expect crew.yields.get("/tanks/plate").json_at("recipe.pour_step_ml")
      == `{"water":500,"copper-80":100}`
    expect crew.yields.get("/tanks/rinse").json_at("recipe.pour_step_ml") == `{}`

    id = crew.set_recipe("plate", example_plate.with_pour_steps([("water", 7)]), "07:00")
      .int_at("id")
    for (path, field) in [
      ("/tanks/plate", "recipe"),
      ("/entries/{id}", "event"),
      ("/tanks/plate/entries", "items.1.event"),
    ] {
      expect crew.yields.get(path).json_at("{field}.pour_step_ml") == `{"water":7}`
    }
  })
}

// The replies to a recipe for a new tank, and to the same as a later one.
fn Crew.offer(self, new_name: Str, tank: Str, recipe: SentRecipe) -> List<Reply> {
  [
    @engineer.post("/tanks", scenes.new_tank(new_name, 100_000, recipe)),
    @set_recipe(tank, recipe, "07:00"),
  ]
}

test "a pour step is a whole number from 1 to 100,000" {
  with_steps(jug_and_pump, scene: crew => {
    bad_steps: List<F64?> = [0, -5, 2.5, 100_001, none]
    for step in bad_steps {
      replies = crew.offer("b", "plate", example_plate.with_pour_steps([("water", step)]))
      expect replies.map(reply => reply.status()) == [400, 400]
    }

    replies = crew.offer("b", "plate", example_plate.with_pour_steps([
      ("water", 1),
      ("copper-80", 100_000),
    ]))
    expect replies.map(reply => reply.status()) == [204, 201]
  })
}

test "a pour step is for one of that recipe's supplies" {
  with_steps(jug_and_pump, scene: crew => {
    strays: List<PourSteps> = [
      [("copper-80", 100)],
      [("polish", 100)],
      [("water", 500), ("copper", 100)],
    ]
    for steps in strays {
      for refused in crew.offer("b", "rinse", example_rinse.with_pour_steps(steps)) {
        expect refused.status() == 422 and refused.text_at("code") == "not_a_supply"
      }
    }

    misspelled = crew.offer("b", "rinse", example_rinse.with_pour_steps([("Water", 500)]))
    expect misspelled.map(reply => reply.status()) == [400, 400]
  })
}

// Drains at 07:00 and samples at 07:30, and then compares the plans with and without the steps.
fn expect_plans(
  drain_ml: Int,
  copper: Int,
  rounded: Str,
  exact: Str,
  steps: PourSteps = jug_and_pump,
) {
  with_steps(steps, scene: crew => {
    if drain_ml > 0 {
      expect crew.drain("plate", drain_ml, "07:00").status() == 201
    }

    expect crew.measure("plate", copper, "07:30").status() == 201
    expect crew.plan() == rounded
    expect crew.set_recipe("plate", example_plate, "08:00").status() == 201
    expect crew.plan() == exact
  })
}

test "a dose is rounded to its supply's step" {
  expect_plans(0, 37_700, "dose: drain 0, copper-80 5200", "dose: drain 0, copper-80 5175")
}

test "so is the water that makes up for evaporation" {
  warm = example_plate.with_evaporation(1000.0)
  with_steps(jug_and_pump, warm, crew => {
    expect crew.plan("10:00") == "nothing: drain 0"
    expect crew.plan("12:10") == "dose: drain 0, water 6000"
    expect crew.set_recipe("plate", warm, "12:00").status() == 201
    expect crew.plan("12:10") == "dose: drain 0, water 6166"
  })
}

test "so is a fresh fill, in just the supplies that have a step" {
  (steps, pours): (PourSteps, Str) = each(
    ([("water", 2000), ("copper-80", 400)], "water 46000, copper-80 45200"),
    ([("water", 2000)], "water 46000, copper-80 45000"),
    ([], "water 45000, copper-80 45000"),
  )
  with_steps(steps, scene: crew => { expect crew.plan("05:00") == "fresh_fill: drain 0, {pours}" })
}

test "a pour that rounds to 0 is left out" {
  expect_plans(6000, 42_820, "dose: drain 0, water 6000", "dose: drain 0, water 5961, copper-80 39")
}

test "a partial replacement's pours are rounded, and its drain isn't" {
  expect_plans(
    30,
    48_000,
    "partial_replacement: drain 4499, water 14500",
    "partial_replacement: drain 4499, water 14529",
  )
}

test "a dose that reaches the brim is rounded down, and not up past it" {
  expect_plans(
    30,
    35_000,
    "dose: drain 0, copper-80 9600",
    "dose: drain 0, copper-80 10030",
    steps: [("copper-80", 600)],
  )
}

test "the steps are those in force at the time, and don't bind a top-up" {
  with_steps(jug_and_pump, scene: crew => {
    expect crew.measure("plate", 37_700, "07:30").status() == 201
    coarser = example_plate.with_pour_steps([("copper-80", 250)])
    id = crew.set_recipe("plate", coarser, "09:00").int_at("id")
    expect crew.plan("08:00") == "dose: drain 0, copper-80 5200"
    expect crew.plan("09:00") == "dose: drain 0, copper-80 5250"

    expect crew.engineer.post("/recipes/{id}/void", "").status() == 204
    expect crew.plan("09:00") == "dose: drain 0, copper-80 5200"

    expect crew.top_up("plate", "copper-80", 5175, "10:00").status() == 201
    expect crew.look("plate", "10:00") == "95175 mL at 40000.000"
  })
}

test "a drain isn't left without the pour that does the good" {
  with_steps([("water", 20_000)], scene: crew => {
    expect crew.top_up("plate", "water", 10_000, "07:00").status() == 201
    expect crew.measure("plate", 42_500, "07:30").status() == 201
    expect crew.plan() == "partial_replacement: drain 5000, water 5000"
  })
}

test "a dose isn't rounded to nothing, but goes up a step or else stays as it is" {
  (copper, step, rounded, exact) = each((37_000, 20_000, 6750, 6750), (37_900, 9500, 9500, 4725))
  expect_plans(
    0,
    copper,
    "dose: drain 0, copper-80 {rounded}",
    "dose: drain 0, copper-80 {exact}",
    steps: [("copper-80", F64(step))],
  )
}

test "a fresh fill isn't rounded so that it has to be dumped again" {
  with_plant(crew => {
    recipe = SentRecipe { ..example_plate, max_drain_percent: 0 }.with_range("brightener", 4, 5, 6)
      .with_supplies(["water", "copper-80", "shine"])
      .with_pour_steps([("shine", 50)])
    cell = scenes.new_tank("cell", 90_100, recipe)
    expect crew.engineer.post("/tanks", cell).status() == 204

    expect crew.plan("06:00", "cell")
      == "fresh_fill: drain 0, water 44910, copper-80 45000, shine 90"
    sent = body("<'add': {crew.advice("cell", "06:00").json_at("add")}, 'at': '{at("06:00")}'>")
    expect crew.operator.post("/tanks/cell/top-ups", sent).status() == 201
    expect crew.plan("06:10", "cell") == "nothing: drain 0"
  })
}

// ## Supplies

const warm_plate = example_plate.with_evaporation(1000.0)

test "a recipe is refused if a supply holds an ingredient that it gives no range for" {
  with_plant(crew => {
    with_acid: List<List<Text>> = [
      ["acid-98", "copper-80", "water"],
      ["water", "acid-98", "copper-80"],
      ["water", "copper-80", "acid-98"],
      ["acid-98"],  // This has no fresh fill either.
    ]
    for supplies in with_acid {
      recipe = warm_plate.with_supplies(supplies)
      consumed = recipe.with_rates("acid", Rates { mg_per_wafer: 1 })
      for refused in crew.offer("b", "plate", recipe) + crew.offer("b", "plate", consumed) {
        expect refused.status() == 422 and refused.text_at("code") == "no_range"
      }
    }

    expect crew.yields.get("/tanks").int_at("items.size") == 2
    expect crew.yields.get("/tanks/plate/entries").int_at("items.size") == 1
  })
}

test "the least trace is enough, and the refusal names the supply and the ingredient" {
  with_plant(crew => {
    impure =
      body("<'name': 'impure', 'mg_per_l': <'copper': 80000, 'brightener': 0, 'acid': 0.001>>")
    expect crew.engineer.post("/solutions", impure).status() == 204
    for refused in crew.offer("b", "plate", warm_plate.with_supplies(["water", "impure"])) {
      expect refused.text_at("code") == "no_range"
      expect refused.text_at("field") == "impure.acid"
      expect refused.text_at("error").starts_with("impure.acid: ")
    }
  })
}

test "with a range for acid, evaporation is made up with water" {
  recipe =
    warm_plate.with_supplies(["acid-98", "copper-80", "water"]).with_range("acid", 0, 0, 1000)
  with_plant(recipe, scene: crew => {
    expect crew.set_recipe("plate", recipe, "07:00").status() == 201
    expect crew.plan("12:10") == "dose: drain 0, water 6166"
  })
}

test "a top-up needs no range, and nor does an ingredient that a supply has none of" {
  with_plant(crew => {
    expect crew.top_up("plate", "acid-98", 100, "07:00").status() == 201

    pure = body("<'name': 'pure', 'mg_per_l': <'copper': 80000, 'acid': 0>>")
    expect crew.engineer.post("/solutions", pure).status() == 204
    replies = crew.offer("b", "plate", example_plate.with_supplies(["water", "pure"]))
    expect replies.map(reply => reply.status()) == [204, 201]
  })
}

// ## A result at the instant of a top-up or a drain

fn is_same_time(reply: Reply) -> Bool {
  reply.status() == 409
    and reply.text_at("code") == "same_time"
    and reply.text_at("error").contains("earlier or later time")
}

test "a bath can't be dumped at the instant of its sample, so its lots stay held" {
  with_plant(crew => {
    crew.run_lot("A", "08:00", "08:10")
    expect crew.measure("plate", 30_000, "09:00").status() == 201
    expect is_same_time(crew.drain_all("plate", "09:00"))

    // These wouldn't have been possible at any time.
    expect is_same_time(crew.top_up("plate", "water", 45_000, "09:00"))
    expect is_same_time(crew.drain("plate", 95_000, "09:00"))

    expect crew.drain_all("plate", "09:01").status() == 201
    crew.fill_plate("09:01")
    expect crew.lists() == "A / "
    expect crew.look("plate", "09:02") == "90000 mL at 40000.000"
    expect crew.plan("09:02") == "nothing: drain 0"
  })
}

test "if the dump is recorded first, it's the result that needs another time" {
  with_plant(crew => {
    crew.run_lot("A", "08:00", "08:10")
    expect crew.drain_all("plate", "09:00").status() == 201
    expect is_same_time(crew.measure("plate", 30_000, "09:00"))
    expect crew.measure("plate", 30_000, "08:59").status() == 201
    expect crew.lists() == "A / "
  })
}

test "a dose can't be recorded at the instant of its sample, so it isn't asked for again" {
  with_plant(crew => {
    expect crew.measure("plate", 37_700, "07:30").status() == 201
    expect is_same_time(crew.top_up("plate", "copper-80", 5175, "07:30"))
    dose = crew.top_up("plate", "copper-80", 5175, "07:31").int_at("id")
    expect crew.look("plate", "08:00") == "95175 mL at 40000.000"
    expect crew.plan() == "nothing: drain 0"

    expect is_same_time(crew.measure("plate", 40_000, "07:31"))
    expect crew.operator.post("/top-ups/{dose}/void", "").status() == 204
    expect crew.measure("plate", 40_000, "07:31").status() == 201
  })
}

test "all else may share a sample's instant, and so may a top-up once the result is void" {
  with_plant(crew => {
    results = [37_700, 37_800].map(copper => crew.measure("plate", copper, "07:30").int_at("id"))
    expect crew.read_level("plate", 90_000, "07:30").status() == 201
    expect crew.send_lot("A", [("plate", "07:30")]).status() == 201
    expect crew.set_recipe("plate", example_plate, "07:30").status() == 201
    expect crew.top_up("rinse", "water", 100, "07:30").status() == 201

    for id in results {
      expect is_same_time(crew.top_up("plate", "water", 100, "07:30"))
      expect crew.lab.post("/measurements/{id}/void", "").status() == 204
    }

    expect crew.top_up("plate", "water", 100, "07:30").status() == 201
  })
}

test "an instant is the same however it's written, and a microsecond later is another" {
  with_plant(crew => {
    expect crew.measure("plate", 37_700, "07:30").status() == 201
    for time in ["08:30:00+01:00", "07:30:00.000000Z", "07:30:00.0000001Z"] {
      sent = body("<'ml': 1, 'at': '2027-02-28T{time}'>")
      expect is_same_time(crew.operator.post("/tanks/plate/drains", sent))
    }

    sent = body("<'ml': 1, 'at': '2027-02-28T07:30:00.000001Z'>")
    expect crew.operator.post("/tanks/plate/drains", sent).status() == 201
  })
}

test "of results and top-ups or drains that are sent at once, only one side is accepted" {
  with_plant(crew => {
    for minute in 0..8 {
      time = "07:0{minute}"
      replies = tasks.map_index(4, i => {
        match (i + minute) % 4 {
          0 => (false, crew.top_up("plate", "water", 10, time))
          2 => (false, crew.drain("plate", 10, time))
          else => (true, crew.measure("plate", 40_000, time))
        }
      })

      accepted = replies.filter(((_, reply)) => not is_same_time(reply))
      expect accepted.map(((_, reply)) => reply.status()) == [201, 201]
      expect accepted[0].0 == accepted[1].0
    }
  })
}
