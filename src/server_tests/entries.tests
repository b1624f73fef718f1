// Recording what was done to one tank, on time or late, and reading it back.
import keys
import tasks
import server/scenarios
import ./helpers/scenes { at, body, with_empty_plant }

with scenarios

with Keys, keys.KeyChecks = scenes.fake_keys()

// ## Top-ups and drains

test "top-ups and drains change a bath from their own time on" {
  with_empty_plant(crew => {
    expect crew.yields.get("/tanks/plate").text_at("out_of_range.0.problem") == "low_level"
    expect crew.top_up("plate", "makeup", 90_000, "08:00").status() == 201
    expect crew.top_up("plate", "water", 10_000, "10:00").status() == 201
    expect crew.look("plate") == "100000 mL at 36000.000"

    // This one is recorded late, so the water went into less of the old bath.
    expect crew.drain("plate", 50_000, "09:00").status() == 201
    expect crew.look("plate", "08:59") == "90000 mL at 40000.000"
    expect crew.look("plate") == "50000 mL at 32000.000"

    expect crew.operator.post("/tanks/plate/drains", `{"all":true}`).status() == 201
    expect crew.yields.get("/tanks/plate").int_at("ml") == 0
  })
}

test "an entry that can't have happened is refused" {
  with_empty_plant(crew => {
    expect crew.top_up("rinse", "water", 20_001, "08:00").text_at("code") == "overfill"
    expect crew.top_up("rinse", "water", 20_000, "08:00").status() == 201
    expect crew.drain("rinse", 20_001, "09:00").text_at("code") == "not_enough_liquid"
    expect crew.drain("rinse", 1, "07:00").text_at("code") == "not_enough_liquid"
    expect crew.top_up("rinse", "wine", 1, "09:00").text_at("code") == "unknown_solution"
    expect crew.drain("sink", 1, "09:00").status() == 404

    for (sent, status) in [
      ("<>", 400),
      ("<'ml': 0>", 400),
      ("<'ml': 1.5>", 400),
      ("<'ml': 1, 'all': true>", 400),
      ("<'ml': 1, 'at': '2027-03-02T00:00:00Z'>", 422),
      ("<'ml': 1, 'at': '9999-12-31T23:59:59Z'>", 422),
      ("<'ml': 1, 'at': '0000-01-01T00:00:00Z'>", 409),
    ] {
      expect crew.operator.post("/tanks/rinse/drains", body(sent)).status() == status
    }

    expect crew.yields.get("/tanks/rinse").int_at("ml") == 20_000
  })
}

test "operators who top up at once can't overfill a tank between them" {
  with_empty_plant(crew => {
    sent = body("<'add': [<'solution': 'water', 'ml': 8000>]>")
    statuses = tasks.map_index(4, _ => crew.operator.post("/tanks/rinse/top-ups", sent).status())
    expect statuses.sorted() == [201, 201, 409, 409]
    expect crew.yields.get("/tanks/rinse").int_at("ml") == 16_000
  })
}

// ## Measurements

test "a late result applies from its sample on, until the next sample" {
  with_empty_plant(crew => {
    _ = crew.top_up("plate", "makeup", 50_000, "08:00")
    _ = crew.top_up("plate", "water", 50_000, "10:00")
    expect crew.measure("plate", 21_000, "11:00").status() == 201
    expect crew.measure("plate", 38_000, "09:00").status() == 201

    expect crew.look("plate", "08:59") == "50000 mL at 40000.000"
    expect crew.look("plate", "09:00") == "50000 mL at 38000.000"
    expect crew.look("plate", "10:00") == "100000 mL at 19000.000"
    expect crew.look("plate", "11:00") == "100000 mL at 21000.000"
    expect crew.yields.get("/tanks/plate").json_at("mg_per_l.brightener") == "5.000"
  })
}

test "a result needs a known ingredient, and a bath to have come from" {
  with_empty_plant(crew => {
    _ = crew.top_up("plate", "makeup", 50_000, "08:00")
    expect crew.measure("plate", 38_000, "07:59").text_at("code") == "empty_tank"

    for (results, status) in [("<'gold': 1>", 422), ("<>", 400), ("<'copper': 0.0001>", 400)] {
      sent = body("<'mg_per_l': {results}, 'sampled_at': '{at("09:00")}'>")
      expect crew.lab.post("/tanks/plate/measurements", sent).status() == status
    }
  })
}

// ## The ledger

test "a tank's entries are listed by when they happened, a page at a time" {
  with_empty_plant(crew => {
    _ = crew.top_up("plate", "makeup", 50_000, "08:00")
    _ = crew.drain("plate", 1000, "10:00")
    _ = crew.measure("plate", 38_000, "09:00")

    first = crew.yields.get("/tanks/plate/entries?limit=2")
    expect first.text_at("items.0.event.add.0.solution") == "makeup"
    expect first.text_at("items.1.event.kind") == "measurement"
    rest = crew.yields.get("/tanks/plate/entries?after={first.text_at("next")}")
    expect rest.json_at("items.0.estimate.left.mg.copper") == "38000.000000"

    period = "from={at("09:00")}&to={at("10:00")}"
    expect crew.yields.get("/tanks/plate/entries?{period}").int_at("items.size") == 1
    expect crew.yields.get("/tanks/sink/entries").status() == 404
    expect crew.yields.get("/entries/99").status() == 404
  })
}

test "what a late entry makes impossible shows as spilled or short" {
  with_empty_plant(crew => {
    _ = crew.top_up("rinse", "water", 10_000, "08:00")
    to_the_brim = crew.top_up("rinse", "water", 10_000, "10:00").int_at("id")
    drained = crew.drain("rinse", 20_000, "12:00").int_at("id")

    expect crew.top_up("rinse", "water", 300, "09:00").status() == 201
    expect crew.drain("rinse", 200, "11:00").status() == 201
    expect crew.yields.get("/entries/{to_the_brim}").int_at("estimate.spilled.ml") == 300
    expect crew.yields.get("/entries/{drained}").int_at("estimate.short_ml") == 200
  })
}
