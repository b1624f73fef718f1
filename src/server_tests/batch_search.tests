// Finding batches, and the lists that they are held and released by.
import keys
import server/scenarios
import ./helpers/recipes { example_rinse }
import ./helpers/scenes { at, with_plant }

with scenarios

with Keys, keys.KeyChecks = scenes.fake_keys()

test "a late result puts the batches after its sample on the list, and a later one takes them off" {
  with_plant(crew => {
    for hour in ["07", "08", "09", "10"] { crew.run_lot(hour, "{hour}:00") }
    expect crew.search("out_of_range=true").is_empty()

    _ = crew.measure("plate", 35_000, "07:30")
    expect crew.search("out_of_range=true") == ["07", "08", "09", "10"]
    _ = crew.measure("plate", 39_000, "09:30")
    expect crew.search("out_of_range=true") == ["07", "08", "09"]

    // The one before the sample is only in doubt.
    expect crew.yields.get("/batches?name=07").json_at("items.0.steps.0.out_of_range") == "[]"
    step = crew.yields.get("/batches?name=08").json_at("items.0.steps.0.out_of_range")
    expect step == `[{"problem":"too_low","ingredient":"copper"}]`
  })
}

test "batches can be found by the tank that they fouled, and by time" {
  with_plant(rinse: example_rinse.with_range("copper", 0, 0, 300), scene: crew => {
    for hour in ["07", "08", "09"] {
      _ = crew.send_lot(hour, [
        ("plate", "{hour}:00"),
        ("rinse", "{hour}:10"),
        ("rinse", "{hour}:20"),
      ])
    }

    expect crew.search("") == ["07", "08", "09"]
    expect crew.search("out_of_range=true&tank=plate").is_empty()
    expect crew.search("out_of_range=true&tank=rinse") == ["08", "09"]
    expect crew.search("from={at("07:20")}&to={at("09:00")}") == ["07", "08"]
    expect crew.yields.get("/batches?out_of_range=true&tank=rins").status() == 404

    next = crew.yields.get("/batches?out_of_range=true&limit=1").text_at("next")
    expect crew.search("out_of_range=true&after={next}") == ["09"]
  })
}

test "a mistyped filter is refused, and doesn't list a held lot as if it were released" {
  with_plant(crew => {
    expect crew.measure("plate", 35_000, "07:30").status() == 201
    crew.run_lot("A", "08:00", "08:10")

    for (path, name) in [
      ("/batches?out-of-range=false", "out-of-range"),
      ("/batches?out_of_range=", "out_of_range"),
      ("/batches?out_of_range", "out_of_range"),
      ("/batches?tank=", "tank"),
      ("/tanks/plate?at=", "at"),
      ("/tanks/plate/recommendation?time={at("07:00")}", "time"),
    ] {
      refused = crew.yields.get(path)
      expect refused.status() == 400 and refused.text_at("field") == name
    }

    for query in ["out_of_range=false", "out_of_range=0", "&out%5Fof%5Frange=FALSE&&"] {
      expect crew.search(query).is_empty()
    }

    expect crew.search("out_of_range=true&tank=plate&limit=10&after=") == ["A"]
  })
}
