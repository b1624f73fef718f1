// Helpers for the tests that run the real server beside an empty database, on a simulated network
// and clock.
import json
import keys { FakeKeys }
import sql
import server/db { Schema }
import server/scenarios { Reply, TestClient, as_user }
import server/test_db
import /src/database { Migrations }
import /src/main
import ./recipes { SentRecipe, example_plate, example_rinse }

const admin_token: Str = "the admin's token for tests"

// The test database accepts any client, so its password is empty.
pub fn fake_keys() -> FakeKeys {
  FakeKeys.with_keys([("DATABASE_URL", "".bytes), ("ADMIN_TOKEN", admin_token.bytes)])
}

// Every test starts the server through this. The database begins with `migrations` and then the
// rows in `inserts`, and the server runs any other migrations itself.
pub fn with_server(
  settings: [Str] = [],
  migrations: [db.Step] = Migrations.steps,
  inserts: [Sql] = [],
  scene: fn(),
) {
  test_db.run(main.main, migrations, settings: settings, inserts: inserts, scene: scene)
}

// ## The plant of README.md's example

// Runs a scene from the two top-ups at 06:00 on. The tanks may have other first recipes.
pub fn with_plant(
  plate: SentRecipe = example_plate,
  rinse: SentRecipe = example_rinse,
  settings: [Str] = [],
  inserts: [Sql] = [],
  scene: fn(Crew),
) {
  with_server(settings, inserts: inserts, scene: () => {
    crew = open_plant(plate, rinse)
    crew.fill_plate("06:00")
    expect crew.top_up("rinse", "water", 18_000, "06:00").status() == 201
    scene(crew)
  })
}

// The same, from before those top-ups.
pub fn with_empty_plant(plate: SentRecipe = example_plate, scene: fn(Crew)) {
  with_server(() => scene(open_plant(plate, example_rinse)))
}

// Besides the example's copper and "copper-80", it has two ingredients and three solutions that
// neither tank's recipe names.
fn open_plant(plate: SentRecipe, rinse: SentRecipe) -> Crew {
  crew = hire_crew()
  for (path, sent) in [
    ("/ingredients", body("<'name': 'copper'>")),
    ("/ingredients", body("<'name': 'acid'>")),
    ("/ingredients", body("<'name': 'brightener'>")),
    ("/solutions", body("<'name': 'copper-80', 'mg_per_l': <'copper': 80000>>")),
    ("/solutions", body("<'name': 'acid-98', 'mg_per_l': <'acid': 1800000>>")),
    ("/solutions", body("<'name': 'shine', 'mg_per_l': <'brightener': 5000>>")),
    ("/solutions", body("<'name': 'makeup', 'mg_per_l': <'copper': 40000, 'brightener': 10>>")),
    ("/tanks", new_tank("plate", 100_000, plate)),
    ("/tanks", new_tank("rinse", 20_000, rinse)),
  ] {
    expect crew.engineer.post(path, sent).status() == 204
  }

  crew
}

// ## People

pub fn with_token(name: Str, token: Str) -> TestClient {
  as_user(name).with_header("authorization", "Bearer {token}")
}

pub fn admin() -> TestClient { with_token("admin", admin_token) }

pub fn hire(name: Str, role: Str) -> TestClient {
  body = json.object().text("name", name).text("role", role).finish()
  id = admin().post("/accounts", body).int_at("id")
  with_token(name, admin().post("/accounts/{id}/token", "").text_at("token"))
}

pub data Crew { engineer: TestClient, operator: TestClient, lab: TestClient, yields: TestClient }

pub fn hire_crew() -> Crew {
  Crew {
    engineer: hire("eve", "engineer"),
    operator: hire("otto", "operator"),
    lab: hire("lee", "laboratory"),
    yields: hire("yan", "yield_engineer"),
  }
}

// ## Recording

// JSON with single quotes, and angle brackets for braces, so that values can be interpolated.
pub fn body(loose: Str) -> Text {
  loose.replace("'", "\"").replace("<", "\{").replace(">", "}")
}

// A time on the day before the scene's clock starts, from one such as "08:30".
pub fn at(time: Str) -> Text { "2027-02-28T{time}:00Z" }

pub fn new_tank(name: Str, capacity_ml: Int, recipe: SentRecipe) -> Text {
  body("<'name': '{name}', 'capacity_ml': {capacity_ml}, 'recipe': {recipe.json()}>")
}

pub fn Crew.top_up(self, tank: Str, solution: Str, ml: Int, time: Str) -> Reply {
  sent = body("<'add': [<'solution': '{solution}', 'ml': {ml}>], 'at': '{at(time)}'>")
  @operator.post("/tanks/{tank}/top-ups", sent)
}

// Pours the example's fresh bath.
pub fn Crew.fill_plate(self, time: Str) {
  pours = "<'solution': 'water', 'ml': 45000>, <'solution': 'copper-80', 'ml': 45000>"
  sent = body("<'add': [{pours}], 'at': '{at(time)}'>")
  expect @operator.post("/tanks/plate/top-ups", sent).status() == 201
}

pub fn Crew.drain(self, tank: Str, ml: Int, time: Str) -> Reply {
  @operator.post("/tanks/{tank}/drains", body("<'ml': {ml}, 'at': '{at(time)}'>"))
}

pub fn Crew.drain_all(self, tank: Str, time: Str) -> Reply {
  @operator.post("/tanks/{tank}/drains", body("<'all': true, 'at': '{at(time)}'>"))
}

pub fn Crew.read_level(self, tank: Str, ml: Int, time: Str) -> Reply {
  @operator.post("/tanks/{tank}/readings", body("<'ml': {ml}, 'at': '{at(time)}'>"))
}

pub fn Crew.measure(self, tank: Str, copper: Int, time: Str) -> Reply {
  sent = body("<'mg_per_l': <'copper': {copper}>, 'sampled_at': '{at(time)}'>")
  @lab.post("/tanks/{tank}/measurements", sent)
}

// Sends a lot of 25 wafers, with 12.5 amp-hours in "plate" and none elsewhere. A step is a tank and
// a time.
pub fn Crew.send_lot(self, name: Str, steps: [(Str, Str)]) -> Reply {
  listed = steps.map(((tank, time)) => {
    amp_hours = if tank == "plate" { 12.5 } else { 0.0 }
    "<'tank': '{tank}', 'amp_hours': {amp_hours}, 'at': '{at(time)}'>"
  })

  sent = body("<'name': '{name}', 'wafers': 25, 'steps': [{listed.join(",")}]>")
  @operator.post("/batches", sent)
}

// Records such a lot, which goes through "plate" and then, if it has a time for that, "rinse".
pub fn Crew.run_lot(self, name: Str, plated: Str, rinsed: Str? = none) {
  var steps: List<(Str, Str)> = [("plate", plated)]
  if rinsed is some(time) { steps.push(("rinse", time)) }
  expect @send_lot(name, steps).status() == 201
}

pub fn Crew.set_recipe(self, tank: Str, recipe: SentRecipe, time: Str) -> Reply {
  @engineer.post("/tanks/{tank}/recipes", body("<'recipe': {recipe.json()}, 'at': '{at(time)}'>"))
}

// The replies to a recipe for a new tank, and to the same as a later one.
pub fn Crew.offer(self, new_name: Str, tank: Str, recipe: SentRecipe) -> List<Reply> {
  [
    @engineer.post("/tanks", new_tank(new_name, 100_000, recipe)),
    @set_recipe(tank, recipe, "07:00"),
  ]
}

// ## Reading

pub fn Crew.advice(self, tank: Str, time: Str) -> Reply {
  @operator.get("/tanks/{tank}/recommendation?at={at(time)}")
}

// Such as "dose: drain 0, water 500".
pub fn Crew.plan(self, time: Str = "08:00", tank: Str = "plate") -> Text {
  shown = json.parse(@advice(tank, time).body)
  pours =
    shown.at("add").items().map(pour => ", {pour.at("solution").text()} {pour.at("ml").int()}")
  "{shown.at("action").text()}: drain {shown.at("drain_ml").int()}{pours.join("")}"
}

// Records just what's recommended, and returns its action.
pub fn Crew.follow_advice(self, tank: Str) -> Text {
  advised = @operator.get("/tanks/{tank}/recommendation")
  drain_ml = advised.int_at("drain_ml")
  if drain_ml > 0 {
    expect @operator.post("/tanks/{tank}/drains", body("<'ml': {drain_ml}>")).status() == 201
  }

  if advised.int_at("add.size") > 0 {
    sent = body("<'add': {advised.json_at("add")}>")
    expect @operator.post("/tanks/{tank}/top-ups", sent).status() == 201
  }

  advised.text_at("action")
}

// A tank's volume and its copper, such as "9000 mL at 40.500".
pub fn Crew.look(self, tank: Str, time: Str = "23:59") -> Text {
  shown = @yields.get("/tanks/{tank}?at={at(time)}")
  copper = if shown.contains(`"mg_per_l":{}`) { "0.000" } else { shown.json_at("mg_per_l.copper") }
  "{shown.int_at("ml")} mL at {copper}"
}

// The names of the batches that a search finds.
pub fn Crew.search(self, query: Str) -> List<Text> {
  found = @yields.get("/batches?{query}")
  List.filled_by(found.int_at("items.size"), i => found.text_at("items.{i}.name"))
}

// The lots to hold and those to release, such as "BCD / A".
pub fn Crew.lists(self, filter: Str = "") -> Text {
  held = @search("out_of_range=true&{filter}")
  released = @search("out_of_range=false&{filter}")
  "{held.join("")} / {released.join("")}"
}

// What's wrong with a step, such as "too_low copper, copper in doubt from 12".
fn findings_in(shown: json.Node) -> Text {
  breaches = shown.at("out_of_range").items().map(item => {
    "{item.at("problem").text()} {item.at("ingredient").opt_text() else "bath"}"
  })

  doubts = shown.at("in_doubt").items().map(item => {
    if item.at("reading").opt_int() is some(id) { return "level in doubt from {id}" }
    "{item.at("ingredient").text()} in doubt from {item.at("measurement").int()}"
  })

  (breaches + doubts).join(", ")
}

// The same for a lot's step in a tank. Each route that shows the step has to agree.
pub fn Crew.findings(self, lot: Str, tank: Str = "plate") -> Text {
  found = json.parse(@yields.get("/batches?name={lot}").body)
  batch = found.at("items").item(0)
  place = if tank == "plate" { 0 } else { 1 }
  step = batch.at("steps").item(place)
  (id, findings) = (step.at("id").int(), findings_in(step))

  whole = json.parse(@yields.get("/batches/{batch.at("id").int()}").body)
  expect findings_in(whole.at("steps").item(place).at("estimate")) == findings
  expect findings_in(json.parse(@yields.get("/entries/{id}").body).at("estimate")) == findings

  ledger = json.parse(@yields.get("/tanks/{tank}/entries").body)
  listed = ledger.at("items").items().filter(entry => entry.at("id").int() == id)
  expect listed.map(entry => findings_in(entry.at("estimate"))) == [findings]
  findings
}
