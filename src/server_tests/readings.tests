// Readings of a tank's level. The doubt that they cast is in doubt.tests.
import keys
import server/scenarios
import ./helpers/recipes { example_plate }
import ./helpers/scenes { Crew, with_plant }

with scenarios

with Keys, keys.KeyChecks = scenes.fake_keys()

// What an entry did to the water, such as "evaporated 1, corrected -2, short 0, leaving 97".
fn Crew.water(self, id: Int) -> Text {
  shown = @yields.get("/entries/{id}")
  [evaporated, corrected, short, remaining] = [
    "evaporated_ml", "corrected_ml", "short_ml", "remaining.ml",
  ].map(field => { shown.int_at("estimate.{field}") }) else panic("there are four")
  "evaporated {evaporated}, corrected {corrected}, short {short}, leaving {remaining}"
}

test "a reading sets the volume, whatever is recorded before it, until it's voided" {
  with_plant(example_plate.with_evaporation(100.5), scene: crew => {
    id = crew.read_level("plate", 88_000, "07:00").int_at("id")
    expect crew.yields.get("/entries/{id}").json_at("event") == `{"kind":"reading","ml":88000}`
    expect crew.water(id) == "evaporated 100, corrected -1900, short 0, leaving 88000"
    expect crew.look("plate", "07:00") == "88000 mL at 40909.091"

    expect crew.top_up("plate", "water", 2000, "07:00").status() == 201
    expect crew.look("plate", "07:00").starts_with("90000 mL")
    expect crew.look("plate", "08:00").starts_with("89900 mL")

    expect crew.top_up("plate", "water", 500, "06:30").status() == 201
    expect crew.water(id) == "evaporated 50, corrected -2400, short 0, leaving 88000"
    expect crew.look("plate", "08:00").starts_with("89900 mL")

    expect crew.operator.post("/readings/{id}/void", "").status() == 204
    expect crew.look("plate", "08:00").starts_with("92299 mL")
  })
}

test "a sample comes after a reading of the same instant, whichever was recorded first" {
  is_sample_first = each(true, false)
  with_plant(crew => {
    if is_sample_first {
      expect crew.measure("plate", 40_000, "08:00").status() == 201
    }

    id = crew.read_level("plate", 96_000, "08:00").int_at("id")
    if not is_sample_first {
      expect crew.measure("plate", 40_000, "08:00").status() == 201
    }

    expect crew.water(id) == "evaporated 0, corrected 6000, short 0, leaving 96000"
    expect crew.yields.get("/entries/{id}").json_at("estimate.mg_per_l.copper") == "37500.000"
    expect crew.look("plate", "08:00") == "96000 mL at 40000.000"
  })
}

test "a reading just after a test shifts what it set, unless there's a result for that instant" {
  with_plant(crew => {
    expect crew.measure("plate", 40_000, "08:00").status() == 201
    expect crew.read_level("plate", 80_000, "08:01").status() == 201
    expect crew.look("plate", "08:01") == "80000 mL at 45000.000"
    expect crew.plan("08:01") == "dose: drain 0, water 10000"

    expect crew.measure("plate", 40_000, "08:01").status() == 201
    expect crew.look("plate", "08:01") == "80000 mL at 40000.000"
  })
}

test "a reading that can't be right is refused, with the first code that applies" {
  with_plant(crew => {
    for ml in [0, -1, 100_000_001] { expect crew.read_level("plate", ml, "08:00").status() == 400 }
    expect crew.operator.post("/tanks/plate/readings", `{"all":true}`).status() == 400
    expect crew.read_level("sink", 1, "08:00").status() == 404

    for (ml, time, code) in [
      (100_001, "08:00", "overfill"),
      (1799, "08:00", "too_concentrated"),
      (50_000, "05:00", "empty_tank"),
      (100_001, "05:00", "overfill"),
    ] {
      refused = crew.read_level("plate", ml, time)
      expect refused.status() == 409 and refused.text_at("code") == code
    }

    expect crew.look("plate") == "90000 mL at 40000.000"
    for ml in [100_000, 1800] { expect crew.read_level("plate", ml, "08:00").status() == 201 }
    expect crew.read_level("rinse", 1, "08:00").status() == 201
  })
}

test "a tank that a wrong rate empties refuses readings and results, until that's corrected" {
  with_plant(example_plate.with_drag_out(400), scene: crew => {
    for minute in 0..9 { crew.run_lot("lot {minute}", "08:0{minute}") }
    for refused in [
      crew.read_level("plate", 89_000, "09:00"),
      crew.measure("plate", 30_000, "09:00"),
    ] {
      expect refused.status() == 409 and refused.text_at("code") == "empty_tank"
    }

    expect crew.set_recipe("plate", example_plate, "06:00").status() == 201
    expect crew.look("plate", "09:00").starts_with("89100 mL")
    id = crew.read_level("plate", 89_000, "09:00").int_at("id")
    expect crew.water(id) == "evaporated 0, corrected -100, short 0, leaving 89000"
  })
}

test "a reading that a late record makes too concentrated stops where evaporation would" {
  with_plant(crew => {
    id = crew.read_level("plate", 1800, "08:00").int_at("id")
    expect crew.top_up("plate", "copper-80", 1000, "07:00").status() == 201
    expect crew.water(id) == "evaporated 0, corrected -89160, short 40, leaving 1840"
  })
}

test "a reading that a void leaves with an empty tank gives it that much water" {
  with_plant(crew => {
    id = crew.read_level("plate", 1800, "08:00").int_at("id")
    expect crew.operator.post("/top-ups/1/void", "").status() == 204
    expect crew.water(id) == "evaporated 0, corrected 1800, short 0, leaving 1800"
    expect crew.look("plate") == "1800 mL at 0.000"
  })
}
