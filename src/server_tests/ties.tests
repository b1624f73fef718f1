// A result at the instant of a top-up or a drain.
import keys
import tasks
import server/scenarios { Reply }
import ./helpers/recipes { example_plate }
import ./helpers/scenes { body, with_plant }

with scenarios

with Keys, keys.KeyChecks = scenes.fake_keys()

fn is_same_time(reply: Reply) -> Bool {
  reply.status() == 409
    and reply.text_at("code") == "same_time"
    and reply.text_at("error").contains("earlier or later time")
}

test "a bath can't be dumped at the instant of its sample, so its lots stay held" {
  with_plant(crew => {
    crew.run_lot("A", "08:00", "08:10")
    expect crew.measure("plate", 30_000, "09:00").status() == 201
    expect is_same_time(crew.drain_all("plate", "09:00"))

    // These wouldn't have been possible at any time.
    expect is_same_time(crew.top_up("plate", "water", 45_000, "09:00"))
    expect is_same_time(crew.drain("plate", 95_000, "09:00"))

    expect crew.drain_all("plate", "09:01").status() == 201
    crew.fill_plate("09:01")
    expect crew.lists() == "A / "
    expect crew.look("plate", "09:02") == "90000 mL at 40000.000"
    expect crew.plan("09:02") == "nothing: drain 0"
  })
}

test "a result needs another time if its bath was dumped at that instant" {
  with_plant(crew => {
    crew.run_lot("A", "08:00", "08:10")
    expect crew.drain_all("plate", "09:00").status() == 201
    expect is_same_time(crew.measure("plate", 30_000, "09:00"))
    expect crew.measure("plate", 30_000, "08:59").status() == 201
    expect crew.lists() == "A / "
  })
}

test "a dose can't be recorded at the instant of its sample, so it isn't asked for again" {
  with_plant(crew => {
    expect crew.measure("plate", 37_700, "07:30").status() == 201
    expect is_same_time(crew.top_up("plate", "copper-80", 5175, "07:30"))
    dose = crew.top_up("plate", "copper-80", 5175, "07:31").int_at("id")
    expect crew.look("plate", "08:00") == "95175 mL at 40000.000"
    expect crew.plan() == "nothing: drain 0"

    expect is_same_time(crew.measure("plate", 40_000, "07:31"))
    expect crew.operator.post("/top-ups/{dose}/void", "").status() == 204
    expect crew.measure("plate", 40_000, "07:31").status() == 201
  })
}

test "only a top-up or a drain ties with a result, and only until that's void" {
  with_plant(crew => {
    results = [37_700, 37_800].map(copper => crew.measure("plate", copper, "07:30").int_at("id"))
    expect crew.read_level("plate", 90_000, "07:30").status() == 201
    expect crew.send_lot("A", [("plate", "07:30")]).status() == 201
    expect crew.set_recipe("plate", example_plate, "07:30").status() == 201
    expect crew.top_up("rinse", "water", 100, "07:30").status() == 201

    for id in results {
      expect is_same_time(crew.top_up("plate", "water", 100, "07:30"))
      expect crew.lab.post("/measurements/{id}/void", "").status() == 204
    }

    expect crew.top_up("plate", "water", 100, "07:30").status() == 201
  })
}

test "an instant is the same however it's written, and a microsecond later is another" {
  with_plant(crew => {
    expect crew.measure("plate", 37_700, "07:30").status() == 201
    for time in ["08:30:00+01:00", "07:30:00.000000Z", "07:30:00.0000001Z"] {
      sent = body("<'ml': 1, 'at': '2027-02-28T{time}'>")
      expect is_same_time(crew.operator.post("/tanks/plate/drains", sent))
    }

    sent = body("<'ml': 1, 'at': '2027-02-28T07:30:00.000001Z'>")
    expect crew.operator.post("/tanks/plate/drains", sent).status() == 201
  })
}

test "of results and top-ups or drains that are sent at once, only one side is accepted" {
  with_plant(crew => {
    for minute in 0..8 {
      time = "07:0{minute}"
      replies = tasks.map_index(4, i => {
        match (i + minute) % 4 {
          0 => (false, crew.top_up("plate", "water", 10, time))
          2 => (false, crew.drain("plate", 10, time))
          else => (true, crew.measure("plate", 40_000, time))
        }
      })

      accepted = replies.filter(((_, reply)) => not is_same_time(reply))
      expect accepted.map(((_, reply)) => reply.status()) == [201, 201]
      expect accepted[0].0 == accepted[1].0
    }
  })
}
