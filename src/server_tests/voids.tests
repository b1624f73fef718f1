// Taking back a mistaken record.
import keys
import server/scenarios
import ./helpers/recipes { Rates, example_plate }
import ./helpers/scenes { admin, with_plant }

with scenarios

with Keys, keys.KeyChecks = scenes.fake_keys()

test "a void entry stays in the ledger, and no longer counts" {
  with_plant(crew => {
    crew.run_lot("lot 1", "08:00", "08:10")
    slip = crew.measure("plate", 4000, "07:00").int_at("id")
    expect crew.search("out_of_range=true") == ["lot 1"]

    expect crew.operator.post("/drains/{slip}/void", "").status() == 404
    expect crew.lab.post("/measurements/{slip}/void", "").status() == 204
    expect crew.lab.post("/measurements/{slip}/void", "").text_at("code") == "already_void"
    expect crew.search("out_of_range=true").is_empty()
    expect crew.look("rinse") == "18000 mL at 220.078"

    shown = crew.yields.get("/entries/{slip}")
    expect shown.int_at("voided_by") == shown.int_at("recorded_by")
    expect not shown.contains("estimate")
  })
}

test "a void recipe gives way to the one before it, for batches that are recorded later too" {
  with_plant(crew => {
    unused = example_plate.with_rates("copper", Rates {})
    slip = crew.set_recipe("plate", unused, "07:00").int_at("id")
    crew.run_lot("before", "08:00")
    expect crew.look("plate") == "89900 mL at 40000.000"

    expect crew.engineer.post("/recipes/{slip}/void", "").status() == 204
    expect crew.look("plate") == "89900 mL at 39834.028"
    expect crew.yields.get("/tanks/plate").json_at("recipe.consumption.copper.mg_per_wafer")
      == "5.000"

    id = crew.send_lot("after", [("plate", "09:00")]).int_at("id")
    expect crew.yields.get("/batches/{id}").json_at("steps.0.estimate.consumed_mg.copper")
      == "14937.500000"
  })
}

test "a void batch leaves no trace in any of its tanks, and can be recorded again" {
  with_plant(crew => {
    steps: List<(Str, Str)> = [("plate", "08:00"), ("rinse", "08:10")]
    id = crew.send_lot("lot 1", steps).int_at("id")
    _ = crew.drain("rinse", 900, "09:00")

    expect crew.operator.post("/batches/{id}/void", "").status() == 204
    expect crew.look("plate") == "90000 mL at 40000.000"
      and crew.look("rinse") == "17100 mL at 0.000"
    expect crew.search("").is_empty()
    expect crew.send_lot("lot 1", steps).status() == 201
  })
}

test "a route voids only its own kind of record" {
  with_plant(crew => {
    made = [
      ("recipes", crew.set_recipe("plate", example_plate, "07:00").int_at("id")),
      ("top-ups", crew.top_up("rinse", "water", 1, "07:00").int_at("id")),
      ("drains", crew.drain("plate", 1, "07:00").int_at("id")),
      ("readings", crew.read_level("plate", 99_000, "07:00").int_at("id")),
      ("measurements", crew.measure("plate", 39_000, "07:30").int_at("id")),
    ]
    step = crew.yields.get("/batches/{crew.send_lot("lot 1", [("plate", "08:00")]).int_at("id")}")
      .int_at("steps.0.id")

    for (route, _) in made {
      expect admin().post("/{route}/{step}/void", "").status() == 404
      for (kind, id) in made {
        if kind != route {
          expect admin().post("/{route}/{id}/void", "").status() == 404
        }
      }
    }

    for (kind, id) in made {
      expect admin().post("/batches/{id}/void", "").status() == 404
      expect admin().post("/{kind}/{id}/void", "").status() == 204
    }
  })
}

test "a drain that's voided and recorded again comes after a refill of the same instant" {
  with_plant(crew => {
    first = crew.drain("plate", 89_000, "08:00").int_at("id")
    crew.fill_plate("08:00")
    expect crew.look("plate", "08:00") == "91000 mL at 40000.000"

    expect crew.operator.post("/drains/{first}/void", "").status() == 204
    second = crew.drain_all("plate", "08:00").int_at("id")
    expect crew.look("plate", "08:00") == "0 mL at 0.000"

    expect crew.operator.post("/drains/{second}/void", "").status() == 204
    expect crew.drain_all("plate", "07:59").status() == 201
    expect crew.look("plate", "08:00") == "90000 mL at 40000.000"
  })
}
