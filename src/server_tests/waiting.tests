// Writes wait for their turn, and hold up nothing else meanwhile.
import keys
import sql
import tasks
import server/db
import server/scenarios { anonymous }
import server/test_db
import ./helpers/recipes { example_plate }
import ./helpers/routes { reads, writes }
import ./helpers/scenes { admin, at, body, new_tank, with_empty_plant, with_plant }

with scenarios

with Keys, keys.KeyChecks = scenes.fake_keys()

// Only a long snapshot may sleep, and it can only select. So it has a function take the lock.
fn hold_lock(table_name: Str, time: Duration) {
  var no_output = ()
  with db.Pool = db.new_pool(), db.Db = test_db.of_scene() {
    _ = db.execute("""
      create or replace function lock_table(name text) returns int language plpgsql
      as $$ begin execute format('lock table %I in exclusive mode', name); return 1; end $$
      """)

    db.long_snapshot(edit no_output, (tx, _) => {
      _ = tx.one<Int>("select lock_table({table_name})")
      _ = tasks.sleep(time)
    })
  }
}

// Runs `meanwhile` while another writer has the turn for a minute, as a long replay might, and
// more writes to `path` are waiting than the server has connections. Returns their statuses.
fn behind_a_long_write(path: Str, sent: Str, meanwhile: concurrent fn()) -> List<Int> {
  (_, statuses, _) = tasks.all(
    () => hold_lock("plant", 1m),
    () => {
      _ = tasks.sleep(1s)
      tasks.map_index(20, _ => admin().post(path, sent).status())
    },
    () => {
      _ = tasks.sleep(2s)
      meanwhile()
    },
  )

  statuses
}

test "a tank can be read while writers wait for their turn" {
  with_plant(crew => {
    statuses = behind_a_long_write("/tanks/rinse/drains", `{"ml":1}`, () => {
      expect crew.yields.with_timeout(5s).get("/tanks/rinse").int_at("ml") == 18_000
    })

    expect statuses.all(status => status == 201)
    expect crew.yields.get("/tanks/rinse").int_at("ml") == 17_980
  })
}

test "clients who are slow to send their writes hold nobody up" {
  with_plant(crew => {
    (path, sent) = ("/tanks/rinse/drains", `{"ml":1}`)
    slow = each(anonymous(), crew.operator).with_slow_body(20s)
    _ = tasks.all(
      () => tasks.map_index(40, _ => slow.post(path, sent).status()),
      () => {
        _ = tasks.sleep(1s)
        expect crew.operator.with_timeout(5s).post(path, sent).status() == 201
      },
    )
  })
}

test "whichever writes are waiting, each gets its turn, and all that needs no turn goes on" {
  set_time_limit(120s)
  with_empty_plant(crew => {
    crew.run_lot("lot 1", "08:00")
    for (path, role) in writes {
      if role == "admin" { continue }

      // These are refused, but not before their turn.
      statuses = behind_a_long_write(path.replace("/1/", "/99/"), `{}`, () => {
        hurried = admin().with_timeout(5s)
        for (read_path, _) in reads { expect hurried.get(read_path).status() == 200 }
        expect hurried.post("/accounts/2/token", "").status() == 201
      })

      expect statuses.all(status => status == if path.ends_with("/void") { 404 } else { 400 })
    }
  })
}

test "an account can be shut out during its own long write, which is still saved" {
  with_plant(settings: [each("SQL_POOL=4", "SQL_POOL=16")], scene: crew => {
    crew.run_lot("lot 1", "08:00")

    // The result's entry is added, and its estimates then have to wait.
    (_, late, _) = tasks.all(
      () => hold_lock("estimate", 1m),
      () => {
        _ = tasks.sleep(1s)
        crew.measure("plate", 35_000, "07:30")
      },
      () => {
        _ = tasks.sleep(2s)
        hurried = admin().with_timeout(5s)

        // The laboratory's account is 4.
        replies = tasks.map_index(16, i => {
          if i < 15 { hurried.post("/accounts/4/token", "") } else { hurried.get("/tanks/plate") }
        })

        expect replies[..15].all(reply => reply.end is :status(201))
        expect replies[15].int_at("ml") == 89_900
        expect crew.lab.get("/tanks/plate").status() == 401
        expect crew.measure("plate", 36_000, "07:45").status() == 401

        holders = replies[..15].map(reply => scenes.with_token("lee", reply.text_at("token")))
        expect holders.count(holder => holder.get("/tanks/plate").status() == 200) == 1
        expect crew.search("out_of_range=true").is_empty()
      },
    )

    expect late.status() == 201
    expect crew.yields.get("/entries/{late.int_at("id")}").int_at("recorded_by") == 4
    expect crew.yields.get("/tanks/plate/entries").int_at("items.size") == 3
    expect crew.search("out_of_range=true") == ["lot 1"]
  })
}

// With this, a write to the plant's records can't commit while the table "gate" is locked. So it
// waits with every row that it has changed or referred to still locked.
const gate_at_commit: Sql = `
  do $$ declare name text; begin
  create table gate ();
  create function pass_gate() returns trigger language plpgsql
    as 'begin lock table gate in row exclusive mode; return null; end';
  foreach name in array array['ingredient', 'solution', 'tank', 'entry'] loop
    execute format('create constraint trigger waits_at_gate after insert or update on %I
      deferrable initially deferred for each row execute function pass_gate()', name);
  end loop;
  end $$
  `

// Other tests' databases share the list of locks.
fn writes_at_gate() -> Int {
  test_db.rows("""
    select 1 from pg_locks join pg_database on pg_database.oid = database
    where datname = current_database() and relation = 'gate'::regclass and not granted
    """).size
}

fn good_body(path: Str) -> Text {
  body(match path {
    "/ingredients" => "<'name': 'tin'>"
    "/solutions" => "<'name': 'tin-1', 'mg_per_l': <'tin': 1000>>"
    "/tanks" => new_tank("spare", 100_000, example_plate)
    "/tanks/plate/recipes" => "<'recipe': {example_plate.json()}>"
    "/tanks/plate/top-ups" => "<'add': [<'solution': 'water', 'ml': 1>]>"
    "/tanks/plate/drains" | "/tanks/plate/readings" => "<'ml': 80000>"
    "/batches" => "<'name': 'lot 2', 'wafers': 25, 'steps': [<'tank': 'plate', 'amp_hours': 0>]>"
    "/tanks/plate/measurements" => "<'mg_per_l': <'copper': 1>, 'sampled_at': '{at("09:00")}'>"
    else => ""
  })
}

test "no write delays a read or a route for accounts, whatever it has locked" {
  set_time_limit(120s)
  with_plant(settings: ["SQL_POOL=4"], inserts: [gate_at_commit], scene: crew => {
    crew.run_lot("lot 1", "08:00")

    // Each void takes back the write before it.
    var last_id = 0
    for (listed, role) in writes {
      if role == "admin" { continue }

      path = listed.replace("/1/", "/{last_id}/")
      writer = admin().with_header("idempotency-key", path)
      (_, replies, _) = tasks.all(
        () => hold_lock("gate", 1m),
        () => {
          _ = tasks.sleep(1s)
          tasks.map_index(5, _ => writer.post(path, good_body(path)))
        },
        () => {
          _ = tasks.sleep(2s)
          hurried = admin().with_timeout(5s)
          for id in 1..=5 {
            expect hurried.post("/accounts/{id}/token", "").end is :status(201)
          }

          expect hurried.post("/accounts", `{"name":"new","role":"operator"}`).status() == 201
          for (read_path, _) in reads { expect hurried.get(read_path).status() == 200 }
          expect writes_at_gate() == 1
        },
      )

      expect replies.all(reply => reply.status() is 201 | 204)
      if replies[0].status() == 201 { last_id = replies[0].int_at("id") }
    }
  })
}
