// The lists that lots are held and released by, in the plant of README.md's example.
import keys
import server/db { Schema }
import server/scenarios
import server/test_db
import ./database
import ./main
import ./scenes { Crew, at, body, new_tank }

with scenarios

with Keys, keys.KeyChecks = scenes.fake_keys()

const plate_recipe = body("""
  <
    'level': <'low_ml': 80000, 'target_ml': 90000>,
    'drag_out_ml_per_wafer': 4,
    'ranges': <'copper': <'low': 36000, 'target': 40000, 'high': 44000>>,
    'consumption': <'copper': <'mg_per_wafer': 5, 'mg_per_amp_hour': 1185>>,
    'supplies': ['water', 'copper-80']
  >
  """)

const rinse_recipe =
  body("<'level': <'low_ml': 10000, 'target_ml': 18000>, 'drag_out_ml_per_wafer': 4>")

fn Crew.fill_plate(self, time: Str) {
  pours = "<'solution': 'water', 'ml': 45000>, <'solution': 'copper-80', 'ml': 45000>"
  sent = body("<'add': [{pours}], 'at': '{at(time)}'>")
  expect @operator.post("/tanks/plate/top-ups", sent).status() == 201
}

// Returns the batch's id.
fn Crew.run_lot(self, name: Str, plated: Str, rinsed: Str) -> Int {
  sent = body("""
    <'name': '{name}', 'wafers': 25, 'steps': [
      <'tank': 'plate', 'amp_hours': 12.5, 'at': '{at(plated)}'>,
      <'tank': 'rinse', 'amp_hours': 0, 'at': '{at(rinsed)}'>]>
    """)
  @operator.post("/batches", sent).int_at("id")
}

// The ids of two results for copper in "plate".
data Results { passed: Int, failed: Int }

// Lots A to D are plated at 08:00, 10:00, 11:59 and 12:00. A sample passes at 09:00, and one fails
// at 12:00.
fn with_four_lots(scene: fn(Crew, Results)) {
  test_db.run(main.main, database.Migrations.steps, () => {
    crew = scenes.hire_crew()
    for (path, sent) in [
      ("/ingredients", body("<'name': 'copper'>")),
      ("/solutions", body("<'name': 'copper-80', 'mg_per_l': <'copper': 80000>>")),
      ("/tanks", new_tank("plate", 100_000, plate_recipe)),
      ("/tanks", new_tank("rinse", 20_000, rinse_recipe)),
    ] {
      expect crew.engineer.post(path, sent).status() == 204
    }

    crew.fill_plate("06:00")
    expect crew.top_up("rinse", "water", 18_000, "06:00").status() == 201
    _ = crew.run_lot("A", "08:00", "08:10")
    _ = crew.run_lot("B", "10:00", "10:10")
    _ = crew.run_lot("C", "11:59", "12:09")
    _ = crew.run_lot("D", "12:00", "12:10")
    passed = crew.measure("plate", 39_800, "09:00").int_at("id")
    failed = crew.measure("plate", 30_000, "12:00").int_at("id")
    scene(crew, Results { passed, failed })
  })
}

test "a lot that met a bad bath isn't released because its rinse was fine" {
  with_four_lots((crew, _) => {
    expect crew.search("out_of_range=true").has("D")
    for filter in ["", "&tank=rinse", "&from={at("12:05")}", "&name=D"] {
      expect not crew.search("out_of_range=false{filter}").has("D")
    }

    expect crew.search("out_of_range=false&tank=rinse&to={at("09:00")}") == ["A"]
  })
}
