// Makes the same records in the server and in the model, and compares what they come to.
import json
import random
import server/scenarios { Reply }
import ./model {
  Estimate, Held, Ingredient, Line, Pour, Record, Route, Settings, Solution, Step, Tank,
}
import ./scenes { Crew, body }

// `void` counts around the records so far.
pub type Action = record(Record) | void(u8)

// ## Sending

type Thousandths = Decimal(3)

fn mg_per_l(ingredient: Ingredient, strength: Int) -> Thousandths {
  Thousandths.units(strength * ingredient.ng_per_ml)
}

fn recipe(settings: Settings) -> Text {
  var ranges = List<Text>(), rates = List<Text>()
  for i, ingredient in Ingredient.all {
    one_ml = Thousandths.units(model.target * ingredient.ng_per_ml / 1000)
    rates.push("""
      '{ingredient.name}': <'mg_per_wafer': {one_ml * settings.per_wafer[i]},
        'mg_per_amp_hour': {one_ml * settings.per_amp_hour[i]}>
      """)

    margin = settings.margins[i] else continue
    ranges.push("""
      '{ingredient.name}': <'low': {mg_per_l(ingredient, model.target - margin)},
        'target': {mg_per_l(ingredient, model.target)},
        'high': {mg_per_l(ingredient, model.target + margin)}>
      """)
  }

  pour_steps = settings.supplies().filter_map(solution => {
    settings.pour_steps[Int(solution)].map(ml => "'{solution.label}': {ml}")
  })

  body("""
    <
      'level': <'low_ml': {100 * settings.low_dl}, 'target_ml': {model.target_ml}>,
      'drag_out_ml_per_wafer': {Thousandths.units(100 * settings.drag_out)},
      'evaporation_ml_per_hour': {Thousandths.units(60 * model.microliters_a_minute * settings.warmth)},
      'ranges': <{ranges.join(",")}>,
      'consumption': <{rates.join(",")}>,
      'act_at_percent': {10 * settings.act_at_tenths},
      'max_drain_percent': {settings.max_drain_percent},
      'pour_step_ml': <{pour_steps.join(",")}>,
      'supplies': [{settings.supplies().map(solution => "'{solution.label}'").join(",")}]
    >
    """)
}

// As the server writes it.
fn time(minute: Int) -> Text {
  scenes.at(if minute < 0 { "07:59" } else { "08:0{minute}" }).replace("Z", ".000Z")
}

// Returns the reply, and the word for such records in the path that voids one.
pub fn send(crew: Crew, index: Int, record: Record) -> (Reply, Text) {
  match record {
    :top_up(tank, minute, first, second) => {
      var pours: List<Pour> = [first]
      if second is some(pour) { pours.push(pour) }
      listed = pours.map(pour => "<'solution': '{pour.solution.label}', 'ml': {pour.ml()}>")
      sent = body("<'add': [{listed.join(",")}], 'at': '{time(minute)}'>")
      (crew.operator.post("/tanks/{tank.name}/top-ups", sent), "top-ups")
    }
    :drain(tank, minute, dl) => {
      amount = if dl is some(given) { "'ml': {100 * given}" } else { "'all': true" }
      sent = body("<{amount}, 'at': '{time(minute)}'>")
      (crew.operator.post("/tanks/{tank.name}/drains", sent), "drains")
    }
    :reading(tank, minute, ml) => {
      sent = body("<'ml': {ml}, 'at': '{time(minute)}'>")
      (crew.operator.post("/tanks/{tank.name}/readings", sent), "readings")
    }
    :sample(tank, minute, one, strength, of_other) => {
      var results = "'{one.name}': {mg_per_l(one, strength)}"
      if of_other is some(found) {
        results += ", '{one.other().name}': {mg_per_l(one.other(), found)}"
      }

      sent = body("<'mg_per_l': <{results}>, 'sampled_at': '{time(minute)}'>")
      (crew.lab.post("/tanks/{tank.name}/measurements", sent), "measurements")
    }
    :recipe(tank, minute, settings) => {
      sent = body("<'recipe': {recipe(settings)}, 'at': '{time(minute)}'>")
      (crew.engineer.post("/tanks/{tank.name}/recipes", sent), "recipes")
    }
    :batch(wafers, route) => {
      steps = route.map(step => {
        amp_hours = Thousandths.units(100 * step.tenth_amp_hours)
        "<'tank': '{step.tank.name}', 'amp_hours': {amp_hours}, 'at': '{time(step.minute)}'>"
      })

      sent = body("<'name': '{index}', 'wafers': {wafers}, 'steps': [{steps.join(",")}]>")
      (crew.operator.post("/batches", sent), "batches")
    }
  }
}

pub data Twins {
  crew: Crew,
  records: List<Record?> = [],
  paths: List<Text> = [],
  ids: Map<Int, Int> = Map(),  // What the server calls the record at each position.
}

// Adds the model's three tanks to the plant, and fills them.
pub fn Twins.new(crew: Crew) -> Twins {
  var twins = Twins { crew }
  for tank in Tank.all {
    new = body("""
      <'name': '{tank.name}', 'capacity_ml': {model.capacity_ml}, 'recipe': {recipe(Settings {})}>
      """)
    expect twins.crew.engineer.post("/tanks", new).status() == 204
    twins.act(:record(:top_up(tank, 0, Pour { solution: :makeup, measures: 8 }, none)))
  }

  twins
}

pub fn Twins.act(edit self, action: Action) {
  match action {
    :record(:batch(wafers, route)) => {
      // The server takes 1 to 50 steps, in order of time. Other tests see it refuse the rest.
      if not route.is_empty() {
        @record(:batch(wafers, route.first_items(50).sorted_by(step => step.minute)))
      }
    }
    :record(record) => @record(record)
    :void(count) => {
      index = Int(count) % @records.size
      if @records[index] is none { return }
      expect scenes.admin().post("{@paths[index]}/void", "").status() == 204
      @records[index] = none
    }
  }
}

fn Twins.record(edit self, record: Record) {
  index = @records.size
  @records.push(record)
  (reply, kind) = send(@crew, index, record)
  if model.plant_after(@records).impossible.get(index) is some(code) {
    expect reply.status() == if record is :recipe(_, _, _) { 422 } else { 409 }
    expect reply.text_at("code") == code
    @records[index] = none
    @paths.push("")
  } else {
    @ids[index] = reply.int_at("id")
    @paths.push("/{kind}/{@ids[index]}")
  }
}

// ## Comparing

// Each ingredient and result's id, and then any reading's, in the order that they're shown.
fn Twins.doubts_of(self, line: Line) -> List<(Text, Int)> {
  var shown = line.doubts.map(doubt => (copy doubt.ingredient.name, @ids[doubt.index])).sorted()
  if line.doubting_reading is some(index) { shown.push(("reading", @ids[index])) }
  shown
}

// Every entry of every tank has to have the model's estimate and doubts, and each batch has to be
// on its list.
pub fn Twins.compare(self) {
  lines = model.plant_after(@records).lines
  for tank in Tank.all {
    wanted = lines.filter(line => line.tank == tank)
    entries = all_items(@crew, "/tanks/{tank.name}/entries?limit=40")
    shown = entries.filter(entry => entry.at("voided_at").opt_text() is none)
    expect shown.size == wanted.size
    for i, line in wanted {
      expect shown[i].at("at").text() == time(line.minute)
      expect estimate_in(shown[i].at("estimate")) == line.estimate
      expect doubts_in(shown[i].at("estimate")) == @doubts_of(line)
    }
  }

  @compare_search(lines, Search { is_suspect: true })
  @compare_search(lines, Search { is_suspect: false })
}

// All else that people read has to agree with the model too.
pub fn Twins.compare_reports(self) {
  for minute in -1..=9 { @compare_tanks(minute) }

  // It's now over a day later, by when a bath that evaporates at all has stopped.
  (plant, midway) = (model.plant_after(@records, 24 * 60), model.plant_after(@records, 5))
  for tank in Tank.all {
    @check_advice(tank, "", plant)
    @check_advice(tank, "at={time(5)}", midway)
    @compare_search(plant.lines, Search { tank, is_suspect: true })
    @compare_search(plant.lines, Search { tank, is_suspect: false })
  }

  for search in [
    Search {},
    Search { from: 5 },
    Search { from: 5, is_suspect: false },
    Search { to: 5, is_suspect: true },
    Search { tank: :a, from: 2, to: 7 },
    Search { tank: :b, from: 1, to: 9, is_suspect: true },
    Search { tank: :c, from: 2, to: 7, is_suspect: false },
    Search { index: @records.size - 1, is_suspect: true },
    Search { index: @records.size - 1, is_suspect: false },
  ] {
    @compare_search(plant.lines, search)
  }

  @check_lists()
}

// Whatever the model says, each batch is either held or released, and no batch that's released
// shows anything wrong.
fn Twins.check_lists(self) {
  held = all_items(@crew, "/batches?out_of_range=true")
  released = all_items(@crew, "/batches?out_of_range=false")
  expect (ids_of(held) + ids_of(released)).sorted() == ids_of(all_items(@crew, "/batches?"))
  expect held.all(batch => shows_a_problem(batch))
  expect not released.any(batch => shows_a_problem(batch))
}

fn ids_of(batches: [json.Doc]) -> List<Int> { batches.map(batch => batch.at("id").int()) }

fn shows_a_problem(batch: json.Doc) -> Bool {
  batch.at("steps").items().any(step => {
    step.at("out_of_range").items().count() + step.at("in_doubt").items().count() > 0
  })
}

fn Twins.compare_tanks(self, minute: Int) {
  plant = model.plant_after(@records, minute)
  for tank in Tank.all {
    (held, settings) = (plant.held[Int(tank)], plant.settings[Int(tank)])
    shown = json.parse(@crew.yields.get("/tanks/{tank.name}?at={time(minute)}").body)
    expect shown.at("ml").int() == held.ml
    expect problems_in(shown.at("out_of_range")) == held.problems(settings)
    expect shown.at("recipe").at("drag_out_ml_per_wafer").decode<Thousandths>().units
      == 100 * settings.drag_out

    levels = shown.at("mg_per_l").decode<Map<Text, Thousandths>>()
    for i, ingredient in Ingredient.all {
      ng_per_ml = levels.get(ingredient.name)?.units else 0
      expect 2 * (ng_per_ml * held.ml - held.ng[i]).abs() <= held.ml
    }
  }
}

// Any plan will do if it settles the model's bath, within the limits of the tank and the recipe.
fn Twins.check_advice(self, tank: Tank, query: Str, plant: model.Plant) {
  (held, settings) = (plant.held[Int(tank)], plant.settings[Int(tank)])
  shown = json.parse(@crew.operator.get("/tanks/{tank.name}/recommendation?{query}").body)
  (action, drain_ml) = (shown.at("action").text(), shown.at("drain_ml").int())
  reasons = held.reasons_to_act(settings)
  expect problems_in(shown.at("reasons")) == reasons

  var after = held
  expect after.take_out(drain_ml).ml == drain_ml
  for pour in shown.at("add").items() {
    label = pour.at("solution").text()
    solution = Solution.all.first_where(each => each.label == label) else panic("it's a supply")
    expect settings.has_ranges_for(solution)
    after.add(solution.poured(pour.at("ml").int()))
  }

  expect after.ml <= model.capacity_ml and after.problems(settings).is_empty()
  expect after.reasons_to_act(settings).is_empty()

  if reasons.is_empty() {
    expect action == "nothing" and after == held
  } else if drain_ml == held.ml {
    expect action == "fresh_fill"
  } else {
    expect action == if drain_ml == 0 { "dose" } else { "partial_replacement" }
    expect 100 * drain_ml <= settings.max_drain_percent * held.ml
  }
}

data Search {
  index: Int? = none,
  tank: Tank? = none,
  from: Int? = none,
  to: Int? = none,
  is_suspect: Bool? = none,
}

fn Search.query(self) -> Text {
  var parts = List<Text>()
  if @index is some(index) { parts.push("name={index}") }
  if @tank is some(tank) { parts.push("tank={tank.name}") }
  if @from is some(minute) { parts.push("from={time(minute)}") }
  if @to is some(minute) { parts.push("to={time(minute)}") }
  if @is_suspect is some(wanted) { parts.push("out_of_range={wanted}") }
  parts.join("&")
}

// Whether this step gets its batch listed. `steps` are those of every batch.
fn Search.finds(self, step: Line, steps: [Line]) -> Bool {
  (@index else step.index) == step.index
    and (@tank else step.tank) == step.tank
    and (@from else 0) <= step.minute < (@to else 10)
    and match @is_suspect {
      none => true
      some(true) => step.is_suspect()
      some(false) => not steps.any(other => other.index == step.index and other.is_suspect())
    }
}

// A batch that's found is listed once, with all of its steps and what was wrong at each.
fn Twins.compare_search(self, lines: [Line], search: Search) {
  steps = lines.filter(line => @records[line.index] is some(:batch(_, _)))
  var wanted = Set.of(steps.filter(step => search.finds(step, steps)).map(step => step.index))

  listed = all_items(@crew, "/batches?{search.query()}")
  expect listed.size == wanted.size
  for batch in listed {
    index = batch.at("name").text().to_int() else panic("it's named for its position")
    expect wanted.swap_remove(index)
    shown = batch.at("steps").items().map(step => {
      problems = problems_in(step.at("out_of_range"))
      (step.at("tank").text(), step.at("at").text(), problems, doubts_in(step))
    })

    expect shown == steps.filter(step => step.index == index).map(step => {
      (copy step.tank.name, time(step.minute), step.estimate.problems, @doubts_of(step))
    })
  }
}

// ## Reading replies

// From every page of a list.
fn all_items(crew: Crew, path: Str) -> List<json.Doc> {
  var found = List<json.Doc>(), after = ""
  loop {
    page = crew.yields.get("{path}&after={after}")
    for item in json.parse(page.body).at("items").items() { found.push(json.parse(item.json())) }
    if not page.contains(`"next"`) { return found }
    after = page.text_at("next")
  }
}

fn estimate_in(shown: json.Node) -> Estimate {
  Estimate {
    evaporated_ml: shown.at("evaporated_ml").int(),
    entered: held_in(shown.at("entered")),
    corrected_ml: shown.at("corrected_ml").int(),
    consumed: nanograms_in(shown.at("consumed_mg")),
    left: held_in(shown.at("left")),
    short_ml: shown.at("short_ml").int(),
    spilled: held_in(shown.at("spilled")),
    remaining: held_in(shown.at("remaining")),
    problems: problems_in(shown.at("out_of_range")),
  }
}

fn held_in(shown: json.Node) -> Held {
  Held { ml: shown.at("ml").int(), ng: nanograms_in(shown.at("mg")) }
}

type Milligrams = Decimal(6)

fn nanograms_in(shown: json.Node) -> [Int; 2] {
  mg = shown.decode<Map<Text, Milligrams>>()
  [mg.get("copper")?.units else 0, mg.get("brightener")?.units else 0]
}

fn problems_in(shown: json.Node) -> Set<Text> {
  var found = Set<Text>()
  for item in shown.items() {
    named = "{item.at("problem").text()} {item.at("ingredient").opt_text() else ""}"
    expect not found.has(named.trim())
    found.add(named.trim())
  }

  found
}

fn doubts_in(shown: json.Node) -> List<(Text, Int)> {
  shown.at("in_doubt").items().map(item => {
    if item.at("reading").opt_int() is some(id) { return (copy "reading", id) }
    (item.at("ingredient").text(), item.at("measurement").int())
  })
}

// ## A busy plant

fn any_step(edit rng: random.Rng) -> Step {
  Step { tank: Tank.all[rng.below(3)], minute: rng.below(10), tenth_amp_hours: rng.below(61) }
}

fn any_margin(edit rng: random.Rng) -> model.Margin? {
  if rng.below(4) == 0 { none } else { 2 + rng.below(19) }
}

fn any_settings(edit rng: random.Rng) -> Settings {
  Settings {
    drag_out: rng.below(61),
    low_dl: 3 + rng.below(5),
    margins: [any_margin(edit rng), any_margin(edit rng)],
    per_wafer: [rng.below(3), rng.below(3)],
    per_amp_hour: [rng.below(3), rng.below(3)],
    act_at_tenths: 1 + rng.below(10),
    max_drain_percent: rng.below(100),
    extra_supply: Solution.all[rng.below(4)],
  }
}

// Most are batches, with enough top-ups to keep the tanks in use.
pub fn any_action(edit rng: random.Rng) -> Action {
  first = any_step(edit rng)
  (tank, minute, is_rare) = (first.tank, first.minute, rng.below(4) == 0)
  match rng.below(12) {
    0 => :void(u8(rng.below(256)))
    1 => :record(:drain(tank, minute, if is_rare { none } else { 1 + rng.below(2) }))
    2 => :record(:recipe(tank, minute, any_settings(edit rng)))
    3 | 4 => {
      of_other: model.Strength? = if is_rare { none } else { 25 + rng.below(30) }
      :record(:sample(tank, minute, Ingredient.all[rng.below(2)], 25 + rng.below(30), of_other))
    }
    5..=7 => {
      extra = Pour { solution: Solution.all[rng.below(4)], measures: 1 }
      makeup = Pour { solution: :makeup, measures: 1 + rng.below(4) }
      :record(:top_up(tank, minute, makeup, if is_rare { extra } else { none }))
    }
    else => {
      var route: Route = [first]
      for _ in 0..rng.below(4) { route.push(any_step(edit rng)) }
      :record(:batch(1 + rng.below(25), route))
    }
  }
}

// ## A busy laboratory

// Half are on a limit of the first recipe, or just past one.
fn strength_near_a_limit(edit rng: random.Rng) -> model.Strength {
  [29, 30, 50, 51, 20, 40, 40, 60][rng.below(8)]
}

// In two tanks, results fail and tie, ranges change, and a drain or a batch empties a bath.
pub fn any_action_around_tests(edit rng: random.Rng) -> Action {
  (tank, minute, is_rare) = (Tank.all[rng.below(2)], rng.below(10), rng.below(3) == 0)
  match rng.below(14) {
    0 | 1 => :void(u8(rng.below(256)))
    2 => :record(:drain(tank, minute, if is_rare { none } else { 7 }))
    3 => :record(:top_up(tank, minute, Pour { solution: :makeup, measures: 7 }, none))
    4 => :record(:recipe(tank, minute, any_settings(edit rng)))
    5..=9 => {
      (ingredient, strength) = (Ingredient.all[rng.below(2)], strength_near_a_limit(edit rng))
      of_other: model.Strength? = if is_rare { strength_near_a_limit(edit rng) } else { none }
      :record(:sample(tank, minute, ingredient, strength, of_other))
    }
    else => :record(:batch(1 + rng.below(25), [Step { tank, minute }, any_step(edit rng)]))
  }
}

// ## A warm plant

// Baths evaporate, and some dry up. Readings find them near their low levels, or nearly dry.
pub fn any_action_around_levels(edit rng: random.Rng) -> Action {
  (tank, minute, is_rare) = (Tank.all[rng.below(2)], rng.below(10), rng.below(4) == 0)
  match rng.below(10) {
    0 | 1 => {
      warmth = if is_rare { 60 } else { rng.below(10) }
      :record(:recipe(tank, minute, Settings { ..any_settings(edit rng), warmth }))
    }
    2..=4 => :record(:reading(tank, minute, 1 + rng.below(if is_rare { 40 } else { 1050 })))
    5 => any_action(edit rng)
    else => any_action_around_tests(edit rng)
  }
}

// ## A plant with jugs and pumps

fn any_pour_step(edit rng: random.Rng) -> model.PourStep? {
  if rng.below(4) == 0 { none } else { 1 + rng.below([3, 30, 300][rng.below(3)]) }
}

pub fn any_action_with_pour_steps(edit rng: random.Rng) -> Action {
  if rng.below(4) > 0 { return any_action(edit rng) }

  var settings = Settings { ..any_settings(edit rng), warmth: rng.below(3) }
  for edit step in settings.pour_steps { step = any_pour_step(edit rng) }
  :record(:recipe(Tank.all[rng.below(3)], rng.below(10), settings))
}
