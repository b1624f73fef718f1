// The doubt that a failed result or a low reading casts on the lots before it.
import keys
import server/scenarios
import ./helpers/recipes { example_plate, example_rinse }
import ./helpers/scenes { Crew, at, body, with_plant }

with scenarios

with Keys, keys.KeyChecks = scenes.fake_keys()

// ## Doubt from a result

// The ids of two results for copper in "plate".
data Results { passed: Int, failed: Int }

// Lots A to D are plated at 08:00, 10:00, 11:59 and 12:00. A sample passes at 09:00, and one fails
// at 12:00.
fn with_four_lots(scene: fn(Crew, Results)) {
  with_plant(crew => {
    crew.run_lot("A", "08:00", "08:10")
    crew.run_lot("B", "10:00", "10:10")
    crew.run_lot("C", "11:59", "12:09")
    crew.run_lot("D", "12:00", "12:10")
    passed = crew.measure("plate", 39_800, "09:00").int_at("id")
    failed = crew.measure("plate", 30_000, "12:00").int_at("id")
    scene(crew, Results { passed, failed })
  })
}

test "a lot that met a bad bath isn't released because its rinse was fine" {
  with_four_lots((crew, _) => {
    expect crew.search("out_of_range=true").has("D")
    for filter in ["", "&tank=rinse", "&from={at("12:05")}", "&name=D"] {
      expect not crew.search("out_of_range=false{filter}").has("D")
    }

    expect crew.search("out_of_range=false&tank=rinse&to={at("09:00")}") == ["A"]
  })
}

fn copper_doubt(result: Int) -> Text { "copper in doubt from {result}" }

test "a failed test puts the lots since the last one in doubt" {
  with_four_lots((crew, results) => {
    expect crew.lists() == "BCD / A"
    expect crew.lists("tank=rinse") == " / A"
    expect crew.lists("to={at("11:00")}") == "B / A"

    expect crew.findings("A") == ""
    expect crew.findings("B") == copper_doubt(results.failed)
    expect crew.findings("C") == copper_doubt(results.failed)
    expect crew.findings("D") == "too_low copper"
    for lot in ["A", "B", "C", "D"] { expect crew.findings(lot, "rinse") == "" }

    expect crew.yields.get("/batches?name=B").json_at("items.0.steps.0.in_doubt")
      == body("[<'ingredient':'copper','measurement':{results.failed}>]")
  })
}

test "a late result on a limit clears the lots before it" {
  with_four_lots((crew, results) => {
    expect crew.measure("plate", 36_000, "11:00").status() == 201
    expect crew.lists() == "CD / AB"
    expect crew.findings("C") == "too_low copper, {copper_doubt(results.failed)}"
  })
}

test "a test that passes after a dose releases the lots before it, until an earlier one fails" {
  with_plant(crew => {
    crew.run_lot("A", "08:00")
    expect crew.top_up("plate", "copper-80", 10_000, "08:10").status() == 201
    expect crew.measure("plate", 38_000, "08:20").status() == 201
    expect crew.lists() == " / A"

    expect crew.measure("plate", 33_300, "08:05").status() == 201
    expect crew.lists() == "A / "
  })
}

test "a result for another ingredient, which has no range, clears none and doubts none" {
  with_four_lots((crew, results) => {
    sent = body("<'mg_per_l': <'acid': 36000>, 'sampled_at': '{at("11:00")}'>")
    expect crew.lab.post("/tanks/plate/measurements", sent).status() == 201
    expect crew.lists() == "BCD / A"
    for lot in ["B", "C"] { expect crew.findings(lot) == copper_doubt(results.failed) }
  })
}

test "a void result casts no doubt" {
  with_four_lots((crew, results) => {
    expect crew.lab.post("/measurements/{results.failed}/void", "").status() == 204
    expect crew.lists() == " / ABCD"
  })
}

test "a void result doesn't stop doubt from going further back" {
  with_four_lots((crew, results) => {
    expect crew.lab.post("/measurements/{results.passed}/void", "").status() == 204
    expect crew.lists() == "ABCD / "
    for lot in ["A", "B", "C"] { expect crew.findings(lot) == copper_doubt(results.failed) }
  })
}

test "doubt doesn't reach the bath from before the tank was emptied" {
  with_four_lots((crew, _) => {
    expect crew.drain_all("plate", "11:00").status() == 201
    crew.fill_plate("11:00")
    expect crew.lists() == "CD / AB"
  })
}

test "a result is judged by the range in force when it was sampled" {
  with_four_lots((crew, _) => {
    wider = example_plate.with_range("copper", 30_000, 40_000, 44_000)
    expect crew.set_recipe("plate", wider, "12:00").status() == 201
    expect crew.lists() == "D / ABC"
    expect crew.findings("D") == "too_low copper"
  })
}

test "a late lot is in doubt too, and from each result of one instant" {
  with_four_lots((crew, results) => {
    crew.run_lot("E", "09:00", "09:10")
    second = crew.measure("plate", 45_000, "12:00").int_at("id")
    for lot in ["E", "B", "C"] {
      expect crew.findings(lot) == "{copper_doubt(results.failed)}, {copper_doubt(second)}"
    }

    expect crew.findings("D") == "too_high copper"
    expect crew.lists() == "BCDE / A"
  })
}

test "a sample a millisecond after a lot doubts it, if it's past a limit by the least amount" {
  with_four_lots((crew, _) => {
    crew.run_lot("E", "13:00", "13:10")
    sampled_at = at("13:00").replace("Z", ".001Z")
    (copper, fails_it) = each(("35999.999", true), ("44000", false), ("44000.001", true))
    sent = body("<'mg_per_l': <'copper': {copper}>, 'sampled_at': '{sampled_at}'>")
    id = crew.lab.post("/tanks/plate/measurements", sent).int_at("id")
    expect crew.findings("E").ends_with(copper_doubt(id)) == fails_it
  })
}

test "doubt stops at a lot that emptied the tank, for as long as it did" {
  with_four_lots((crew, _) => {
    ranged = example_rinse.with_range("copper", 0, 0, 2000)

    // With these rates, lot B carries out all of the rinse.
    expect crew.set_recipe("rinse", ranged.with_drag_out(1000), "10:00").status() == 201
    expect crew.set_recipe("rinse", ranged, "11:00").status() == 201
    expect crew.top_up("rinse", "water", 10_000, "11:00").status() == 201
    doubt = copper_doubt(crew.measure("rinse", 2001, "13:00").int_at("id"))
    expect ["A", "B", "C"].map(lot => crew.findings(lot, "rinse")) == ["", "", doubt]

    // A change upstream has it bring in more than it takes out.
    expect crew.set_recipe("plate", example_plate.with_drag_out(300), "09:30").status() == 201
    expect crew.findings("A", "rinse") == doubt
    expect crew.findings("B", "rinse") == "too_high copper, {doubt}"
  })
}

// ## Doubt from a reading

// Lots A, B and C are plated at 08:00, 09:00 and 10:00, and arrive to 90,000, 89,900 and 89,800 mL.
fn with_three_lots(scene: fn(Crew)) {
  with_plant(crew => {
    crew.run_lot("A", "08:00", "08:10")
    crew.run_lot("B", "09:00", "09:10")
    crew.run_lot("C", "10:00", "10:10")
    scene(crew)
  })
}

fn level_doubt(reading: Int) -> Text { "level in doubt from {reading}" }

fn Crew.corrected_ml(self, reading: Int) -> Int {
  @yields.get("/entries/{reading}").int_at("estimate.corrected_ml")
}

test "a reading doubts the lots that would have been low without the water that's missing" {
  with_three_lots(crew => {
    id = crew.read_level("plate", 79_800, "11:00").int_at("id")
    expect crew.corrected_ml(id) == -9900
    expect ["A", "B", "C"].map(lot => crew.findings(lot)) == ["", "", level_doubt(id)]
    expect crew.yields.get("/batches?name=C").json_at("items.0.steps.0.in_doubt")
      == body("[<'reading':{id}>]")
    expect crew.lists() == "C / AB" and crew.lists("tank=rinse") == " / AB"

    expect crew.operator.post("/readings/{id}/void", "").status() == 204
    expect crew.lists() == " / ABC"
  })
}

test "readings and results don't end each other's doubt, and a reading's comes last" {
  with_three_lots(crew => {
    reading = level_doubt(crew.read_level("plate", 79_000, "11:00").int_at("id"))
    for lot in ["A", "B", "C"] { expect crew.findings(lot) == reading }

    result = copper_doubt(crew.measure("plate", 30_000, "10:30").int_at("id"))
    both = "{result}, {reading}"
    for lot in ["A", "B", "C"] { expect crew.findings(lot) == both }

    expect crew.read_level("plate", 89_900, "09:00").status() == 201
    expect ["A", "B", "C"].map(lot => crew.findings(lot)) == [result, both, both]
  })
}

test "a level that's low because of a recorded drain doubts no lot before it" {
  with_three_lots(crew => {
    expect crew.drain("plate", 40_000, "10:30").status() == 201
    expect crew.corrected_ml(crew.read_level("plate", 49_000, "11:00").int_at("id")) == -700
    expect crew.lists() == " / ABC"
  })
}

test "a lot's doubt passes to a late reading, and back when that's voided" {
  with_three_lots(crew => {
    last = level_doubt(crew.read_level("plate", 79_000, "11:00").int_at("id"))
    late = crew.read_level("plate", 79_200, "08:30").int_at("id")
    expect crew.findings("A") == level_doubt(late)

    expect crew.operator.post("/readings/{late}/void", "").status() == 204
    expect crew.findings("A") == last
  })
}

test "a reading judges each lot by the low level of its own time" {
  with_three_lots(crew => {
    expect crew.read_level("plate", 79_000, "11:00").status() == 201
    expect crew.set_recipe("plate", example_plate.with_low_ml(79_200), "09:00").status() == 201
    expect crew.lists() == "AC / B"

    expect crew.set_recipe("plate", example_plate.with_low_ml(1), "10:30").status() == 201
    expect crew.lists() == "AC / B"
  })
}

test "a reading doesn't judge a lot by the low level of a void recipe" {
  with_three_lots(crew => {
    expect crew.read_level("plate", 79_000, "11:00").status() == 201
    slip = crew.set_recipe("plate", example_plate.with_low_ml(1), "07:00").int_at("id")
    expect crew.lists() == " / ABC"
    expect crew.engineer.post("/recipes/{slip}/void", "").status() == 204
    expect crew.lists() == "ABC / "
  })
}

test "a reading that finds no water missing doubts no lot, even one that was low" {
  with_three_lots(crew => {
    expect crew.drain("plate", 20_000, "07:00").status() == 201
    expect crew.corrected_ml(crew.read_level("plate", 69_700, "11:00").int_at("id")) == 0
    expect crew.findings("A") == "low_level bath"
  })
}

test "a lot arrives to the volume from before the liquid that it brought, spilled or not" {
  with_three_lots(crew => {
    if each(false, true) {
      expect crew.set_recipe("rinse", example_rinse.with_drag_out(0), "07:00").status() == 201
      expect crew.top_up("rinse", "water", 2000, "07:00").status() == 201
      expect crew.yields.get("/batches/1").int_at("steps.1.estimate.spilled.ml") == 100
    }

    (ml, lists) = each((10_000, " / ABC"), (9999, "ABC / "))
    expect crew.read_level("rinse", ml, "11:00").status() == 201
    expect crew.lists() == lists
  })
}

test "a reading doesn't look back past an empty tank" {
  with_three_lots(crew => {
    expect crew.read_level("plate", 79_000, "11:00").status() == 201
    expect crew.drain_all("plate", "09:30").status() == 201
    crew.fill_plate("09:30")
    expect crew.lists() == "C / AB"
  })
}
