// These tests run the real server beside an empty database, on a simulated network and clock.
import random
import tasks
import server/scenarios { wait }
import server/test_db
import ./server_tests/helpers/model
import ./server_tests/helpers/model_scene { Action, Twins }
import ./server_tests/helpers/recipes { Level, Rates, SentRecipe, example_plate, example_rinse }
import ./server_tests/helpers/scenes {
  admin, body, hire, new_tank, with_empty_plant, with_plant, with_server,
}

with scenarios

with Keys, KeyChecks = scenes.fake_keys()

test "an engineer declares each ingredient once" {
  with_server(() => {
    (eve, otto) = (hire("eve", "engineer"), hire("otto", "operator"))
    expect otto.post("/ingredients", `{"name":"copper"}`).status() == 403
    expect eve.post("/ingredients", `{"name":"Copper"}`).status() == 400
    expect eve.post("/ingredients", `{"name":"copper"}`).status() == 204
    expect eve.post("/ingredients", `{"name":"copper"}`).text_at("code") == "name_taken"
  })
}

test "engineers who declare ingredients at once can't pass the quota" {
  with_server(() => {
    eve = hire("eve", "engineer")
    for n in 0..98 { _ = eve.post("/ingredients", "\{\"name\":\"metal-{n}\"}") }
    statuses =
      tasks.map_index(4, n => eve.post("/ingredients", "\{\"name\":\"last-{n}\"}").status())
    expect statuses.sorted() == [204, 204, 409, 409]
    expect eve.get("/ingredients").int_at("items.size") == 100
  })
}

test "a solution holds known ingredients, and water is there from the start" {
  with_server(() => {
    eve = hire("eve", "engineer")
    concentrate = `{"name":"concentrate","mg_per_l":{"copper":80000.5}}`
    expect eve.post("/solutions", concentrate).text_at("code") == "unknown_ingredient"
    _ = eve.post("/ingredients", `{"name":"copper"}`)
    expect eve.post("/solutions", concentrate.replace("80000.5", "-1")).status() == 400
    expect eve.post("/solutions", concentrate).status() == 204
    expect eve.post("/solutions", concentrate).text_at("code") == "name_taken"

    listed = hire("yan", "yield_engineer").get("/solutions")
    expect listed.json_at("items.0.mg_per_l.copper") == "80000.500"
    expect listed.text_at("items.1.name") == "water"
  })
}

test "a tank's recipe has to make sense" {
  with_empty_plant(crew => {
    eve = crew.engineer
    expect eve.post("/tanks", new_tank("plate", 100_000, example_plate)).status() == 409
    expect eve.post("/tanks", new_tank("b", 89_999, example_plate)).text_at("code")
      == "level_too_high"

    for (recipe, status) in [
      (example_plate.with_range("coper", 36_000, 40_000, 44_000), 422),
      (example_plate.with_rates("coper", Rates {}), 422),
      (example_plate.with_range("copper", 41_000, 40_000, 44_000), 400),
      (example_plate.with_low_ml(95_000), 400),
    ] {
      expect eve.post("/tanks", new_tank("b", 100_000, recipe)).status() == status
    }

    expect eve.get("/tanks").int_at("items.size") == 2
  })
}

// ## Top-ups and drains

test "top-ups and drains change a bath from their own time on" {
  with_empty_plant(crew => {
    expect crew.yields.get("/tanks/plate").text_at("out_of_range.0.problem") == "low_level"
    expect crew.top_up("plate", "makeup", 90_000, "08:00").status() == 201
    expect crew.top_up("plate", "water", 10_000, "10:00").status() == 201
    expect crew.look("plate") == "100000 mL at 36000.000"

    // This one is recorded late, so the water went into less of the old bath.
    expect crew.drain("plate", 50_000, "09:00").status() == 201
    expect crew.look("plate", "08:59") == "90000 mL at 40000.000"
    expect crew.look("plate") == "50000 mL at 32000.000"

    expect crew.operator.post("/tanks/plate/drains", `{"all":true}`).status() == 201
    expect crew.yields.get("/tanks/plate").int_at("ml") == 0
  })
}

test "an entry that can't have happened is refused" {
  with_empty_plant(crew => {
    expect crew.top_up("rinse", "water", 20_001, "08:00").text_at("code") == "overfill"
    expect crew.top_up("rinse", "water", 20_000, "08:00").status() == 201
    expect crew.drain("rinse", 20_001, "09:00").text_at("code") == "not_enough_liquid"
    expect crew.drain("rinse", 1, "07:00").text_at("code") == "not_enough_liquid"
    expect crew.top_up("rinse", "wine", 1, "09:00").text_at("code") == "unknown_solution"
    expect crew.drain("sink", 1, "09:00").status() == 404

    for (sent, status) in [
      ("<>", 400),
      ("<'ml': 0>", 400),
      ("<'ml': 1.5>", 400),
      ("<'ml': 1, 'all': true>", 400),
      ("<'ml': 1, 'at': '2027-03-02T00:00:00Z'>", 422),
      ("<'ml': 1, 'at': '9999-12-31T23:59:59Z'>", 422),
      ("<'ml': 1, 'at': '0000-01-01T00:00:00Z'>", 409),
    ] {
      expect crew.operator.post("/tanks/rinse/drains", body(sent)).status() == status
    }

    expect crew.yields.get("/tanks/rinse").int_at("ml") == 20_000
  })
}

test "operators who top up at once can't overfill a tank between them" {
  with_empty_plant(crew => {
    sent = body("<'add': [<'solution': 'water', 'ml': 8000>]>")
    statuses = tasks.map_index(4, _ => crew.operator.post("/tanks/rinse/top-ups", sent).status())
    expect statuses.sorted() == [201, 201, 409, 409]
    expect crew.yields.get("/tanks/rinse").int_at("ml") == 16_000
  })
}

test "a retry doesn't top up twice, even if a reply is lost" {
  with_empty_plant(crew => {
    otto = crew.operator.with_header("idempotency-key", "k")
    sent = body("<'add': [<'solution': 'water', 'ml': 4000>]>")
    _ = simulate(only: [:lost_reply], () => otto.post("/tanks/rinse/top-ups", sent))
    expect otto.post("/tanks/rinse/top-ups", sent).status() == 201
    expect otto.get("/tanks/rinse").int_at("ml") == 4000
  })
}

test "every other kind of record is made once too, however often it's sent" {
  with_plant(crew => {
    for (path, sent) in [
      ("/tanks/plate/drains", "<'ml': 100>"),
      ("/tanks/plate/readings", "<'ml': 99000>"),
      ("/tanks/plate/recipes", "<'recipe': {example_plate.json()}>"),
      (
        "/tanks/plate/measurements",
        "<'mg_per_l': <'copper': 1>, 'sampled_at': '{scenes.at("09:00")}'>",
      ),
      ("/batches", "<'name': 'lot 1', 'wafers': 25, 'steps': [<'tank': 'plate', 'amp_hours': 0>]>"),
    ] {
      client = admin().with_header("idempotency-key", path)
      first = client.post(path, body(sent)).int_at("id")
      expect client.post(path, body(sent)).int_at("id") == first
    }

    expect crew.yields.get("/tanks/plate/entries").int_at("items.size") == 6
  })
}

// ## Measurements

test "a late result applies from its sample on, until the next sample" {
  with_empty_plant(crew => {
    _ = crew.top_up("plate", "makeup", 50_000, "08:00")
    _ = crew.top_up("plate", "water", 50_000, "10:00")
    expect crew.measure("plate", 21_000, "11:00").status() == 201
    expect crew.measure("plate", 38_000, "09:00").status() == 201

    expect crew.look("plate", "08:59") == "50000 mL at 40000.000"
    expect crew.look("plate", "09:00") == "50000 mL at 38000.000"
    expect crew.look("plate", "10:00") == "100000 mL at 19000.000"
    expect crew.look("plate", "11:00") == "100000 mL at 21000.000"
    expect crew.yields.get("/tanks/plate").json_at("mg_per_l.brightener") == "5.000"
  })
}

test "a result needs a known ingredient, and a bath to have come from" {
  with_empty_plant(crew => {
    _ = crew.top_up("plate", "makeup", 50_000, "08:00")
    expect crew.measure("plate", 38_000, "07:59").text_at("code") == "empty_tank"

    for (results, status) in [("<'gold': 1>", 422), ("<>", 400), ("<'copper': 0.0001>", 400)] {
      sent = body("<'mg_per_l': {results}, 'sampled_at': '{scenes.at("09:00")}'>")
      expect crew.lab.post("/tanks/plate/measurements", sent).status() == status
    }
  })
}

// ## The ledger

test "a tank's entries are listed by when they happened, a page at a time" {
  with_empty_plant(crew => {
    _ = crew.top_up("plate", "makeup", 50_000, "08:00")
    _ = crew.drain("plate", 1000, "10:00")
    _ = crew.measure("plate", 38_000, "09:00")

    first = crew.yields.get("/tanks/plate/entries?limit=2")
    expect first.text_at("items.0.event.add.0.solution") == "makeup"
    expect first.text_at("items.1.event.kind") == "measurement"
    rest = crew.yields.get("/tanks/plate/entries?after={first.text_at("next")}")
    expect rest.json_at("items.0.estimate.left.mg.copper") == "38000.000000"

    period = "from={scenes.at("09:00")}&to={scenes.at("10:00")}"
    expect crew.yields.get("/tanks/plate/entries?{period}").int_at("items.size") == 1
    expect crew.yields.get("/tanks/sink/entries").status() == 404
    expect crew.yields.get("/entries/99").status() == 404
  })
}

test "what a late entry makes impossible shows as spilled or short" {
  with_empty_plant(crew => {
    _ = crew.top_up("rinse", "water", 10_000, "08:00")
    to_the_brim = crew.top_up("rinse", "water", 10_000, "10:00").int_at("id")
    drained = crew.drain("rinse", 20_000, "12:00").int_at("id")

    expect crew.top_up("rinse", "water", 300, "09:00").status() == 201
    expect crew.drain("rinse", 200, "11:00").status() == 201
    expect crew.yields.get("/entries/{to_the_brim}").int_at("estimate.spilled.ml") == 300
    expect crew.yields.get("/entries/{drained}").int_at("estimate.short_ml") == 200
  })
}

// ## Batches

test "a batch consumes some of a bath, and carries some into the next tank" {
  recipe = example_plate.with_rates("brightener", Rates { mg_per_amp_hour: 10 })
  with_empty_plant(recipe, crew => {
    expect crew.top_up("plate", "makeup", 90_000, "06:00").status() == 201
    expect crew.top_up("rinse", "water", 18_000, "06:00").status() == 201
    id = crew.send_lot("lot 1", [("plate", "08:00"), ("rinse", "08:10")]).int_at("id")

    // 14,937.5 mg of copper from 90 liters is 165.972 mg/L, and the rinse dilutes 100 mL 181 times.
    expect crew.look("plate") == "89900 mL at 39834.028"
    expect crew.look("rinse", "08:09") == "18000 mL at 0.000"
    expect crew.look("rinse") == "18000 mL at 220.078"

    shown = crew.yields.get("/batches/{id}")
    expect shown.json_at("steps.0.estimate.consumed_mg.brightener") == "125.000000"
    expect shown.json_at("steps.0.estimate.left.mg.copper") == "3983.402777"
    expect shown.json_at("steps.0.estimate.left") == shown.json_at("steps.1.estimate.entered")
  })
}

test "a late result reaches the tanks downstream, but not liquid that had already left" {
  with_plant(crew => {
    crew.run_lot("lot 1", "08:00", "08:10")
    _ = crew.measure("plate", 30_100, "08:05")
    expect crew.look("rinse") == "18000 mL at 220.078"
    _ = crew.measure("plate", 20_100, "08:00")
    expect crew.look("rinse") == "18000 mL at 110.133"

    // This replays the rinse alone, with what the batch is known to have brought.
    _ = crew.measure("rinse", 100, "08:05")
    expect crew.look("rinse") == "18000 mL at 209.580"
  })
}

test "a batch is recorded whole and once, or not at all" {
  with_plant(crew => {
    expect crew.send_lot("lot 1", [("plate", "08:00"), ("sink", "08:10")]).status() == 422
    expect crew.send_lot("lot 1", [("plate", "08:10"), ("rinse", "08:00")]).status() == 422
    expect crew.send_lot("lot 1", []).status() == 400
    expect crew.look("plate") == "90000 mL at 40000.000"

    statuses = tasks.map_index(3, _ => crew.send_lot("lot 1", [("plate", "08:00")]).status())
    expect statuses.sorted() == [201, 409, 409]
    expect crew.look("plate") == "89900 mL at 39834.028"
  })
}

test "a late result puts the batches after its sample on the list, and a later one takes them off" {
  with_plant(crew => {
    for hour in ["07", "08", "09", "10"] { crew.run_lot(hour, "{hour}:00") }
    expect crew.search("out_of_range=true").is_empty()

    _ = crew.measure("plate", 35_000, "07:30")
    expect crew.search("out_of_range=true") == ["07", "08", "09", "10"]
    _ = crew.measure("plate", 39_000, "09:30")
    expect crew.search("out_of_range=true") == ["07", "08", "09"]

    // The one before the sample is only in doubt.
    expect crew.yields.get("/batches?name=07").json_at("items.0.steps.0.out_of_range") == "[]"
    step = crew.yields.get("/batches?name=08").json_at("items.0.steps.0.out_of_range")
    expect step == `[{"problem":"too_low","ingredient":"copper"}]`
  })
}

test "batches can be found by the tank that they fouled, and by time" {
  with_plant(rinse: example_rinse.with_range("copper", 0, 0, 300), scene: crew => {
    for hour in ["07", "08", "09"] {
      _ = crew.send_lot(hour, [
        ("plate", "{hour}:00"),
        ("rinse", "{hour}:10"),
        ("rinse", "{hour}:20"),
      ])
    }

    expect crew.search("") == ["07", "08", "09"]
    expect crew.search("out_of_range=true&tank=plate").is_empty()
    expect crew.search("out_of_range=true&tank=rinse") == ["08", "09"]
    expect crew.search("from={scenes.at("07:20")}&to={scenes.at("09:00")}") == ["07", "08"]
    expect crew.yields.get("/batches?out_of_range=true&tank=rins").status() == 404

    next = crew.yields.get("/batches?out_of_range=true&limit=1").text_at("next")
    expect crew.search("out_of_range=true&after={next}") == ["09"]
  })
}

// ## Corrections

test "new rates and ranges apply from their own time on" {
  with_plant(crew => {
    crew.run_lot("before", "08:00")
    stricter =
      example_plate.with_range("copper", 39_950, 40_000, 44_000).with_rates("copper", Rates {})
    expect crew.set_recipe("plate", stricter, "09:00").status() == 201
    crew.run_lot("after", "10:00")
    expect crew.look("plate") == "89800 mL at 39834.028"
    expect crew.search("out_of_range=true") == ["after"]

    // Dated before both batches, it corrects what the first was taken to have consumed.
    expect crew.set_recipe("plate", stricter, "07:00").status() == 201
    expect crew.look("plate") == "89800 mL at 40000.000"
    expect crew.search("out_of_range=true").is_empty()

    expect crew.set_recipe("rinse", stricter, "07:00").text_at("code") == "level_too_high"
    expect crew.set_recipe("sink", stricter, "07:00").status() == 404
  })
}

test "a void entry stays in the ledger, and no longer counts" {
  with_plant(crew => {
    crew.run_lot("lot 1", "08:00", "08:10")
    slip = crew.measure("plate", 4000, "07:00").int_at("id")
    expect crew.search("out_of_range=true") == ["lot 1"]

    expect crew.operator.post("/drains/{slip}/void", "").status() == 404
    expect crew.lab.post("/measurements/{slip}/void", "").status() == 204
    expect crew.lab.post("/measurements/{slip}/void", "").text_at("code") == "already_void"
    expect crew.search("out_of_range=true").is_empty()
    expect crew.look("rinse") == "18000 mL at 220.078"

    shown = crew.yields.get("/entries/{slip}")
    expect shown.int_at("voided_by") == shown.int_at("recorded_by")
    expect not shown.contains("estimate")
  })
}

test "a void recipe gives way to the one before it, for batches that are recorded later too" {
  with_plant(crew => {
    unused = example_plate.with_rates("copper", Rates {})
    slip = crew.set_recipe("plate", unused, "07:00").int_at("id")
    crew.run_lot("before", "08:00")
    expect crew.look("plate") == "89900 mL at 40000.000"

    expect crew.engineer.post("/recipes/{slip}/void", "").status() == 204
    expect crew.look("plate") == "89900 mL at 39834.028"
    expect crew.yields.get("/tanks/plate").json_at("recipe.consumption.copper.mg_per_wafer")
      == "5.000"

    id = crew.send_lot("after", [("plate", "09:00")]).int_at("id")
    expect crew.yields.get("/batches/{id}").json_at("steps.0.estimate.consumed_mg.copper")
      == "14937.500000"
  })
}

test "a void batch leaves no trace in any of its tanks, and can be recorded again" {
  with_plant(crew => {
    steps: List<(Str, Str)> = [("plate", "08:00"), ("rinse", "08:10")]
    id = crew.send_lot("lot 1", steps).int_at("id")
    _ = crew.drain("rinse", 900, "09:00")

    expect crew.operator.post("/batches/{id}/void", "").status() == 204
    expect crew.look("plate") == "90000 mL at 40000.000"
      and crew.look("rinse") == "17100 mL at 0.000"
    expect crew.search("").is_empty()
    expect crew.send_lot("lot 1", steps).status() == 201
  })
}

// ## Recommendations

test "a recommendation can be recorded as it stands, and then nothing more is due" {
  recipe =
    example_plate.with_range("brightener", 8, 10, 12).with_supplies(["water", "copper-80", "shine"])
  with_empty_plant(recipe, crew => {
    expect crew.follow_advice("plate") == "fresh_fill"
    expect crew.yields.get("/tanks/plate").json_at("mg_per_l")
      == `{"brightener":10.000,"copper":40000.000}`

    for (copper, action) in [
      (39_000, "nothing"),
      (37_000, "dose"),
      (60_000, "partial_replacement"),
      (120_000, "fresh_fill"),
    ] {
      wait(1m)
      sent = body(
        "<'mg_per_l': <'copper': {copper}>, 'sampled_at': '{crew.yields.get("/tanks/plate").text_at("at")}'>"
      )
      expect crew.lab.post("/tanks/plate/measurements", sent).status() == 201
      expect crew.follow_advice("plate") == action
      expect crew.follow_advice("plate") == "nothing"
      expect crew.yields.get("/tanks/plate").int_at("out_of_range.size") == 0
    }
  })
}

test "a rinse is due once batches have carried enough copper into it" {
  with_plant(rinse: example_rinse.with_range("copper", 0, 0, 300), scene: crew => {
    crew.run_lot("lot 1", "08:00", "08:10")
    reasons = crew.operator.get("/tanks/rinse/recommendation").json_at("reasons")
    expect reasons == `[{"problem":"too_high","ingredient":"copper"}]`
    expect crew.follow_advice("rinse") == "partial_replacement"
    expect crew.operator.get("/tanks/sink/recommendation").status() == 404
  })
}

test "a recipe is refused if its supplies can't make up a fresh bath" {
  with_empty_plant(crew => {
    for (supply, code) in [("water", "no_fresh_fill"), ("polish", "unknown_solution")] {
      recipe = example_plate.with_range("brightener", 8, 10, 12)
        .with_supplies(["water", "copper-80", supply])
      expect crew.engineer.post("/tanks", new_tank("b", 100_000, recipe)).text_at("code") == code
      expect crew.set_recipe("plate", recipe, "08:00").text_at("code") == code
    }
  })
}

test "a recipe that's hard to fill is accepted, and has a recommendation" {
  with_server(() => {
    eve = hire("eve", "engineer")
    for name in ["a", "b", "c"] {
      expect eve.post("/ingredients", body("<'name': '{name}'>")).status() == 204
    }

    for (name, of, mg_per_l) in [
      ("a-stock", "a", 50_000),
      ("b-stock", "b", 10_000),
      ("c-stock", "c", 15_000),
      ("b-weak", "b", 50),
    ] {
      sent = body("<'name': '{name}', 'mg_per_l': <'{of}': {mg_per_l}>>")
      expect eve.post("/solutions", sent).status() == 204
    }

    recipe = SentRecipe { level: Level { low_ml: 2100, target_ml: 2700 }, drag_out_ml_per_wafer: 0 }
      .with_range("a", 87, 100, 113)
      .with_range("b", 95, 100, 105)
      .with_range("c", 98, 100, 102)
      .with_supplies(["water", "a-stock", "b-stock", "c-stock", "b-weak"])
    expect eve.post("/tanks", new_tank("cell", 3000, recipe)).status() == 204
    expect eve.get("/tanks/cell/recommendation").text_at("action") == "fresh_fill"
  })
}

// ## Against the model

type Actions = List<Action> where it.size <= 12

test "records in any order come to what the model says" (actions: Actions) {
  set_time_limit(120s)
  with_empty_plant(crew => {
    var twins = Twins(crew)
    for action in actions {
      twins.act(action)
      twins.compare()
    }

    twins.compare_reports()
  })
}

test "so does a history that's longer than a replay's page" {
  set_time_limit(120s)
  with_empty_plant(crew => {
    var twins = Twins(crew), rng = random.new(1)
    for count in 1..=260 {
      twins.act(model_scene.any_action(edit rng))
      if count % 20 == 0 {
        twins.compare()
        twins.compare_reports()
      }
    }

    expect test_db.rows("select id from entry where voided_at is null").size > 250
    twins.act(:void(0))  // This is the very first fill.
    twins.compare()
    twins.compare_reports()
  })
}

test "so do many results that fail, with the records and voids that move their doubt" {
  set_time_limit(120s)
  var rng = random.new(u64(each(0..12)))
  with_empty_plant(crew => {
    var twins = Twins(crew)
    for _ in 0..30 {
      twins.act(model_scene.any_action_around_tests(edit rng))
      twins.compare()
    }

    twins.compare_reports()
  })
}

test "so do evaporation and readings, with the records and voids that move them" {
  set_time_limit(120s)
  var rng = random.new(u64(each(0..12)))
  with_empty_plant(crew => {
    var twins = Twins(crew)
    for _ in 0..40 {
      twins.act(model_scene.any_action_around_levels(edit rng))
      twins.compare()
    }

    twins.compare_reports()
  })
}

test "and a long history of them, with the part of a milliliter kept from page to page" {
  set_time_limit(120s)
  with_empty_plant(crew => {
    var twins = Twins(crew), rng = random.new(1)
    for count in 1..=350 {
      twins.act(model_scene.any_action_around_levels(edit rng))
      if count % 50 == 0 { twins.compare() }
    }

    expect test_db.rows("select id from entry where voided_at is null").size > 250
    twins.act(:void(0))
    twins.compare()
    twins.compare_reports()
  })
}

test "pour steps change no estimate, list or refusal, and the advice still leaves nothing due" {
  set_time_limit(120s)
  var rng = random.new(u64(each(0..8)))
  with_empty_plant(crew => {
    var twins = Twins(crew)
    for _ in 0..30 { twins.act(model_scene.any_action_with_pour_steps(edit rng)) }
    twins.compare()
    twins.compare_reports()
  })
}

fn visit(tank: model.Tank, minute: model.Minute) -> model.Step { model.Step { tank, minute } }

// No two of these tie or can be refused, so the order in which they're saved mustn't matter.
test "so do late records that several people send at once" {
  with_empty_plant(crew => {
    var twins = Twins(crew)
    records: List<model.Record> = [
      :batch(25, [visit(:a, 5), visit(:b, 6), visit(:c, 7)]),
      :sample(:a, 1, :copper, 28, none),
      :batch(25, [visit(:c, 2), visit(:a, 3)]),
      :drain(:b, 4, 2),
      :recipe(:c, 1, model.Settings { drag_out: 60 }),
      :recipe(:a, 2, model.Settings { warmth: 3 }),
      :reading(:a, 4, 250),
      :reading(:a, 7, 100),
      :sample(:b, 5, :copper, 45, 30),
      :sample(:c, 8, :copper, 20, 55),
      :sample(:c, 4, :brightener, 40, none),
    ]
    replies = tasks.map_index(records.size, i => {
      model_scene.send(twins.crew, twins.records.size + i, records[i]).0
    })

    for i, record in records {
      expect replies[i].status() == 201
      twins.ids[twins.records.size] = replies[i].int_at("id")
      twins.records.push(record)
    }

    twins.compare()
    twins.compare_reports()
  })
}

test "and voids that race with each other and with a late result" {
  with_empty_plant(crew => {
    var twins = Twins(crew)
    twins.act(:record(:batch(25, [visit(:a, 2), visit(:b, 3)])))
    twins.act(:record(:batch(25, [visit(:b, 4), visit(:c, 5)])))
    late: model.Record = :sample(:a, 1, :copper, 28, none)
    statuses = tasks.map_index(3, i => {
      if i == 1 { return model_scene.send(twins.crew, 5, late).0.status() }
      twins.crew.operator.post("{twins.paths[3]}/void", "").status()
    })

    expect statuses.sorted() == [201, 204, 409]
    twins.records[3] = none
    twins.records.push(late)
    twins.compare()
  })
}

// ## Roles and faults

test "a route voids only its own kind of record" {
  with_plant(crew => {
    made = [
      ("recipes", crew.set_recipe("plate", example_plate, "07:00").int_at("id")),
      ("top-ups", crew.top_up("rinse", "water", 1, "07:00").int_at("id")),
      ("drains", crew.drain("plate", 1, "07:00").int_at("id")),
      ("readings", crew.read_level("plate", 99_000, "07:00").int_at("id")),
      ("measurements", crew.measure("plate", 39_000, "07:30").int_at("id")),
    ]
    step = crew.yields.get("/batches/{crew.send_lot("lot 1", [("plate", "08:00")]).int_at("id")}")
      .int_at("steps.0.id")

    for (route, _) in made {
      expect admin().post("/{route}/{step}/void", "").status() == 404
      for (kind, id) in made {
        if kind != route {
          expect admin().post("/{route}/{id}/void", "").status() == 404
        }
      }
    }

    for (kind, id) in made {
      expect admin().post("/batches/{id}/void", "").status() == 404
      expect admin().post("/{kind}/{id}/void", "").status() == 204
    }
  })
}

test "whatever fails, a late result reaches every tank or none" {
  set_time_limit(5m)
  with_plant(crew => {
    crew.run_lot("lot 1", "08:00", "08:10")
    reply = simulate(() => crew.measure("plate", 20_100, "07:00"))
    wait(11m)  // A write runs on after its client is cut off, until its time limit at most.

    is_saved = crew.yields.get("/tanks/plate/entries").int_at("items.size") == 3
    expect is_saved or reply.end is not :status(201)
    expect crew.look("plate")
      == if is_saved { "89900 mL at 19934.028" } else { "89900 mL at 39834.028" }
    expect crew.look("rinse")
      == if is_saved { "18000 mL at 110.133" } else { "18000 mL at 220.078" }
    expect crew.search("out_of_range=true").size == if is_saved { 1 } else { 0 }
  })
}
