// Retries, lost replies and crashes.
import keys
import server/scenarios { wait }
import ./helpers/recipes { example_plate }
import ./helpers/scenes { admin, at, body, with_empty_plant, with_plant }

with scenarios

with Keys, keys.KeyChecks = scenes.fake_keys()

test "a retry doesn't top up twice, even if a reply is lost" {
  with_empty_plant(crew => {
    otto = crew.operator.with_header("idempotency-key", "k")
    sent = body("<'add': [<'solution': 'water', 'ml': 4000>]>")
    _ = simulate(only: [:lost_reply], () => otto.post("/tanks/rinse/top-ups", sent))
    expect otto.post("/tanks/rinse/top-ups", sent).status() == 201
    expect otto.get("/tanks/rinse").int_at("ml") == 4000
  })
}

test "a retry doesn't repeat a drain, a reading, a recipe, a result or a batch" {
  with_plant(crew => {
    for (path, sent) in [
      ("/tanks/plate/drains", "<'ml': 100>"),
      ("/tanks/plate/readings", "<'ml': 99000>"),
      ("/tanks/plate/recipes", "<'recipe': {example_plate.json()}>"),
      ("/tanks/plate/measurements", "<'mg_per_l': <'copper': 1>, 'sampled_at': '{at("09:00")}'>"),
      ("/batches", "<'name': 'lot 1', 'wafers': 25, 'steps': [<'tank': 'plate', 'amp_hours': 0>]>"),
    ] {
      client = admin().with_header("idempotency-key", path)
      first = client.post(path, body(sent)).int_at("id")
      expect client.post(path, body(sent)).int_at("id") == first
    }

    expect crew.yields.get("/tanks/plate/entries").int_at("items.size") == 6
  })
}

test "whatever fails, a late result reaches every tank or none" {
  set_time_limit(5m)
  with_plant(crew => {
    crew.run_lot("lot 1", "08:00", "08:10")
    reply = simulate(() => crew.measure("plate", 20_100, "07:00"))
    wait(11m)  // A write runs on after its client is cut off, until its time limit at most.

    is_saved = crew.yields.get("/tanks/plate/entries").int_at("items.size") == 3
    expect is_saved or reply.end is not :status(201)
    expect crew.look("plate")
      == if is_saved { "89900 mL at 19934.028" } else { "89900 mL at 39834.028" }
    expect crew.look("rinse")
      == if is_saved { "18000 mL at 110.133" } else { "18000 mL at 220.078" }
    expect crew.search("out_of_range=true").size == if is_saved { 1 } else { 0 }
  })
}
