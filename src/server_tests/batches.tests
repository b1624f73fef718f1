// Recording a batch, and what it carries from tank to tank.
import keys
import tasks
import server/scenarios
import ./helpers/recipes { Rates, example_plate }
import ./helpers/scenes { with_empty_plant, with_plant }

with scenarios

with Keys, keys.KeyChecks = scenes.fake_keys()

test "a batch consumes some of a bath, and carries some into the next tank" {
  recipe = example_plate.with_rates("brightener", Rates { mg_per_amp_hour: 10 })
  with_empty_plant(recipe, crew => {
    expect crew.top_up("plate", "makeup", 90_000, "06:00").status() == 201
    expect crew.top_up("rinse", "water", 18_000, "06:00").status() == 201
    id = crew.send_lot("lot 1", [("plate", "08:00"), ("rinse", "08:10")]).int_at("id")

    // 14,937.5 mg of copper from 90 liters is 165.972 mg/L, and the rinse dilutes 100 mL 181 times.
    expect crew.look("plate") == "89900 mL at 39834.028"
    expect crew.look("rinse", "08:09") == "18000 mL at 0.000"
    expect crew.look("rinse") == "18000 mL at 220.078"

    shown = crew.yields.get("/batches/{id}")
    expect shown.json_at("steps.0.estimate.consumed_mg.brightener") == "125.000000"
    expect shown.json_at("steps.0.estimate.left.mg.copper") == "3983.402777"
    expect shown.json_at("steps.0.estimate.left") == shown.json_at("steps.1.estimate.entered")
  })
}

test "a late result reaches the tanks downstream, but not liquid that had already left" {
  with_plant(crew => {
    crew.run_lot("lot 1", "08:00", "08:10")
    _ = crew.measure("plate", 30_100, "08:05")
    expect crew.look("rinse") == "18000 mL at 220.078"
    _ = crew.measure("plate", 20_100, "08:00")
    expect crew.look("rinse") == "18000 mL at 110.133"

    // This replays the rinse alone, with what the batch is known to have brought.
    _ = crew.measure("rinse", 100, "08:05")
    expect crew.look("rinse") == "18000 mL at 209.580"
  })
}

test "a batch is recorded whole and once, or not at all" {
  with_plant(crew => {
    expect crew.send_lot("lot 1", [("plate", "08:00"), ("sink", "08:10")]).status() == 422
    expect crew.send_lot("lot 1", [("plate", "08:10"), ("rinse", "08:00")]).status() == 422
    expect crew.send_lot("lot 1", []).status() == 400
    expect crew.look("plate") == "90000 mL at 40000.000"

    statuses = tasks.map_index(3, _ => crew.send_lot("lot 1", [("plate", "08:00")]).status())
    expect statuses.sorted() == [201, 409, 409]
    expect crew.look("plate") == "89900 mL at 39834.028"
  })
}

test "new rates and ranges apply from their own time on" {
  with_plant(crew => {
    crew.run_lot("before", "08:00")
    stricter =
      example_plate.with_range("copper", 39_950, 40_000, 44_000).with_rates("copper", Rates {})
    expect crew.set_recipe("plate", stricter, "09:00").status() == 201
    crew.run_lot("after", "10:00")
    expect crew.look("plate") == "89800 mL at 39834.028"
    expect crew.search("out_of_range=true") == ["after"]

    // Dated before both batches, it corrects what the first was taken to have consumed.
    expect crew.set_recipe("plate", stricter, "07:00").status() == 201
    expect crew.look("plate") == "89800 mL at 40000.000"
    expect crew.search("out_of_range=true").is_empty()

    expect crew.set_recipe("rinse", stricter, "07:00").text_at("code") == "level_too_high"
    expect crew.set_recipe("sink", stricter, "07:00").status() == 404
  })
}
