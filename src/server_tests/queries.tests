// The parameters that each read takes in its query.
import keys
import server/scenarios { Reply, anonymous }
import ./helpers/routes { reads }
import ./helpers/scenes { admin, at, with_empty_plant, with_plant }

with scenarios

with Keys, keys.KeyChecks = scenes.fake_keys()

fn is_refused_for(reply: Reply, name: Str) -> Bool {
  reply.status() == 400 and reply.text_at("field") == name
}

fn good_value(name: Str) -> Text {
  match name {
    "at" | "from" | "to" => at("09:00")
    "name" | "tank" => "plate"
    "after" => ""
    else => "1"
  }
}

test "a read takes just its own parameters, and each but `after` needs a value" {
  with_empty_plant(crew => {
    crew.run_lot("lot 1", "08:00")
    names = Set.of(reads.flat_map(((_, taken)) => taken)).keys()
    slips = names.flat_map(name => [name.upper_ascii(), "{name}s", "{name}[]", "?{name}"])
    for (path, taken) in reads {
      for name in names + slips {
        given = admin().get("{path}?{name}={good_value(name)}")
        expect if taken.has(name) { given.status() == 200 } else { is_refused_for(given, name) }
      }

      // Alone, and after all of the others.
      for name in names {
        others = taken.filter(other => other != name).map(other => "{other}={good_value(other)}")
        for query in [name, "{name}=", (others + ["{name}="]).join("&")] {
          empty = admin().get("{path}?{query}")
          is_first_page = name == "after" and taken.has(name)
          expect if is_first_page { empty.status() == 200 } else { is_refused_for(empty, name) }
        }
      }

      expect admin().get("{path}?=1").status() == 400
    }
  })
}

test "a read looks at each parameter that it takes, and at who's calling before that" {
  with_empty_plant(crew => {
    crew.run_lot("lot 1", "08:00")
    for (path, taken) in reads {
      expect anonymous().get("{path}?slip=1").status() == 401
      for name in taken {
        expect admin().get("{path}?{name}=%20").body != admin().get(path).body
      }
    }

    expect crew.yields.get("/accounts?slip=1").status() == 403
  })
}

test "a bad query is refused before a missing record is, but not on a write or /healthz" {
  with_plant(crew => {
    for path in ["/tanks/sink", "/entries/99", "/batches/99"] {
      expect crew.yields.get(path).status() == 404
      expect is_refused_for(crew.yields.get("{path}?slip=1"), "slip")
    }

    expect anonymous().get("/healthz?slip=1").status() == 200
    expect crew.operator.post("/tanks/plate/drains?slip=1", `{"ml":1}`).status() == 201
  })
}
