// What evaporates from a bath, and how that shows in estimates, refusals and recommendations.
import keys
import server/scenarios { Reply }
import ./helpers/recipes { example_plate, example_rinse }
import ./helpers/scenes { Crew, at, body, new_tank, with_plant }

with scenarios

with Keys, keys.KeyChecks = scenes.fake_keys()

fn with_evaporation(plate: F64, rinse: F64 = 0.0, scene: fn(Crew)) {
  with_plant(example_plate.with_evaporation(plate), example_rinse.with_evaporation(rinse), scene)
}

fn Crew.evaporated_ml(self, entry: Reply) -> Int {
  @yields.get("/entries/{entry.int_at("id")}").int_at("estimate.evaporated_ml")
}

test "a lot meets the bath as evaporation has left it, however the time is divided" {
  with_evaporation(100.5, scene: crew => {
    expect crew.look("plate", "07:00") == "89900 mL at 40044.494"

    crew.run_lot("A", "08:00", "08:10")
    lot = crew.yields.get("/batches/1")
    expect lot.int_at("steps.0.estimate.evaporated_ml") == 201
    expect lot.int_at("steps.0.estimate.remaining.ml") == 89_699
    expect lot.json_at("steps.0.estimate.left") == `{"ml":100,"mg":{"copper":3992.318956}}`
    expect lot.json_at("steps.1.estimate.entered") == lot.json_at("steps.0.estimate.left")

    again = crew.set_recipe("plate", example_plate.with_evaporation(100.5), "07:00")
    expect crew.evaporated_ml(again) == 100
    expect crew.yields.get("/batches/1").body
      == lot.body.replace(`"evaporated_ml":201`, `"evaporated_ml":101`)
  })
}

test "each rate of evaporation applies while its recipe is in force" {
  with_evaporation(100.5, scene: crew => {
    crew.run_lot("A", "08:00", "08:10")
    slower = crew.set_recipe("plate", example_plate.with_evaporation(0.5), "07:00")
    expect crew.evaporated_ml(slower) == 100
    expect crew.yields.get("/batches/1").int_at("steps.0.estimate.evaporated_ml") == 1
  })
}

test "the tank and each refusal go by the level at their own time" {
  with_evaporation(1000.0, scene: crew => {
    expect crew.look("plate", "10:00").starts_with("86000 mL")
    expect crew.look("plate", "16:00") == "80000 mL at 45000.000"
    expect crew.yields.get("/tanks/plate?at={at("16:00")}").json_at("out_of_range")
      == `[{"problem":"too_high","ingredient":"copper"}]`

    expect crew.drain("plate", 80_001, "16:00").text_at("code") == "not_enough_liquid"
    expect crew.top_up("plate", "water", 20_001, "16:00").text_at("code") == "overfill"
    expect crew.top_up("plate", "water", 20_000, "16:00").status() == 201
  })
}

test "a lot is listed if evaporation had taken its bath out of range" {
  with_evaporation(1000.0, scene: crew => {
    crew.run_lot("A", "14:00", "14:10")
    crew.run_lot("B", "17:00", "17:10")
    expect crew.findings("A") == "" and crew.findings("B") == "low_level bath, too_high copper"
    expect crew.lists() == "B / A"
  })
}

test "a result is of the volume that evaporation had left" {
  with_evaporation(1000.0, scene: crew => {
    expect crew.evaporated_ml(crew.measure("plate", 40_000, "08:00")) == 2000
    expect crew.look("plate", "08:00") == "88000 mL at 40000.000"
    expect crew.look("plate", "16:00") == "80000 mL at 44000.000"
  })
}

test "evaporation stops short of a dry tank, and isn't owed afterward" {
  with_evaporation(100_000.0, 100_000.0, crew => {
    expect crew.look("plate", "07:00") == "1800 mL at 2000000.000"
    expect crew.look("rinse", "07:00") == "1 mL at 0.000"

    expect crew.evaporated_ml(crew.top_up("plate", "water", 88_200, "08:00")) == 88_200
    expect crew.look("plate", "08:00") == "90000 mL at 40000.000"
    expect crew.look("plate", "08:03").starts_with("85000 mL")
    expect crew.yields.get("/tanks/plate?at=9999-12-31T23:59:59Z").int_at("ml") == 1800
    expect crew.yields.get("/tanks/plate?at=0000-01-01T00:00:00Z").int_at("ml") == 0
  })
}

test "a rate of evaporation is from 0 to 100,000, with three decimals at most" {
  with_plant(crew => {
    for rate in [100_000.001, -1.0, 0.0001] {
      recipe = example_plate.with_evaporation(rate)
      expect crew.set_recipe("plate", recipe, "07:00").status() == 400
      expect crew.engineer.post("/tanks", new_tank("b", 100_000, recipe)).status() == 400
    }
  })
}

// ## Recommendations

test "a recommendation is for the bath at the moment that it shows" {
  with_evaporation(1000.0, scene: crew => {
    expect crew.advice("plate", "10:00").text_at("action") == "nothing"

    advised = crew.advice("plate", "16:00")
    expect advised.text_at("at") == at("16:00").replace("Z", ".000Z")
    expect advised.text_at("action") == "dose"
    expect advised.json_at("reasons")
      == `[{"problem":"low_level"},{"problem":"too_high","ingredient":"copper"}]`

    sent = body("<'add': {advised.json_at("add")}, 'at': '{at("16:00")}'>")
    expect crew.operator.post("/tanks/plate/top-ups", sent).status() == 201
    expect crew.advice("plate", "16:00").text_at("action") == "nothing"
  })
}

test "a recommendation with no time given is for now" {
  with_evaporation(1000.0, scene: crew => {
    advised = crew.operator.get("/tanks/plate/recommendation")
    expect advised.text_at("at").starts_with("2027-03-01T09:0")
    expect advised.text_at("action") == "dose"
    expect crew.operator.get("/tanks/plate/recommendation?at={advised.text_at("at")}").body
      == advised.body

    expect crew.operator.get("/tanks/plate/recommendation?at=noon").status() == 400
  })
}

test "a bath that's as dry as it can get has a recommendation" {
  with_evaporation(100_000.0, 100_000.0, crew => {
    for tank in ["plate", "rinse"] {
      expect crew.advice(tank, "07:00").text_at("action") == "dose"
    }
  })
}
