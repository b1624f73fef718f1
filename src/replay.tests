import ./liquid { copper }
import ./recipe { Level, Work }

fn place(id: Int) -> Position { Position { at: Moment.epoch(), precedence: 3, id } }

// A liter in each of three tanks, from which a batch carries 100 mL.
fn line() -> Replay {
  recipe = Recipe { level: Level { low_ml: 1, target_ml: 1000 }, drag_out_ml_per_wafer: 100 }
  var replay = Replay(place(1))
  for (tank, liquid) in [
    ("weak", copper(1000, 10)),
    ("strong", copper(1000, 90)),
    ("rinse", copper(1000, 0)),
  ] {
    bath = Bath { capacity_ml: 2000, recipe, liquid }
    replay.follow(tank, DatedBath { bath, at: Moment.epoch() })
  }

  replay
}

fn Replay.dip(edit self, batch_id: Int, tank: Name, next_tank: Name?) -> Outcome {
  passage = Passage { batch_id, next_tank, carried_in: copper(7, 7) }
  @apply(tank, Moment.epoch(), :batch(Work { wafers: 1, amp_hours: 0 }), passage)
}

test "batches that overtake each other keep their own liquid" {
  var replay = line()
  first = replay.dip(1, "weak", "rinse").left
  second = replay.dip(2, "strong", "rinse").left
  expect first != second and first.ml == 100
  expect replay.dip(2, "rinse", none).entered == second
  expect replay.dip(1, "rinse", none).entered == first
  expect replay.in_transit.is_empty()
}

test "a batch whose last tank wasn't replayed brings what it brought before" {
  var replay = line()
  expect replay.dip(1, "rinse", none).entered == copper(7, 7)
}

fn step(id: Int, tank: Name, next_tank: Name?) -> Entry {
  passage = Passage { batch_id: 1, next_tank, carried_in: Liquid {} }
  event: Event = :batch(Work { wafers: 1, amp_hours: 0 })
  Entry { position: place(id), tank, event, passage, estimate: none }
}

test "a page is replayed as far as a batch that goes on to another tank" {
  var replay = line()
  page = [step(1, "weak", "rinse"), step(2, "rinse", "dry"), step(4, "strong", none)]
  outcomes = replay.run(page)
  expect outcomes.size == 2 and outcomes[1].entered == copper(100, 10)
  expect replay.done == place(2) and replay.newly_reached(page[1]) == "dry"
}
