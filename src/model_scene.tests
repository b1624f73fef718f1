// Makes the same records in the server and in the model, and compares what they come to.
import arrays
import json
import random
import server/scenarios { Reply }
import ./model { Estimate, Held, Ingredient, Pour, Record, Route, Settings, Solution, Step, Tank }
import ./scenes { Crew, body }

// `void` counts around the records so far.
pub type Action = record(Record) | void(u8)

// ## Sending

type Thousandths = Decimal(3)

fn mg_per_l(ingredient: Ingredient, strength: Int) -> Thousandths {
  Thousandths.units(strength * ingredient.ng_per_ml)
}

fn recipe(settings: Settings) -> Text {
  var ranges = List<Text>(), rates = List<Text>()
  for i, ingredient in Ingredient.all {
    one_ml = Thousandths.units(model.target * ingredient.ng_per_ml / 1000)
    rates.push("""
      '{ingredient.name}': <'mg_per_wafer': {one_ml * settings.per_wafer[i]},
        'mg_per_amp_hour': {one_ml * settings.per_amp_hour[i]}>
      """)

    margin = settings.margins[i] else continue
    ranges.push("""
      '{ingredient.name}': <'low': {mg_per_l(ingredient, model.target - margin)},
        'target': {mg_per_l(ingredient, model.target)},
        'high': {mg_per_l(ingredient, model.target + margin)}>
      """)
  }

  body("""
    <
      'level': <'low_ml': {100 * settings.low_dl}, 'target_ml': {model.target_ml}>,
      'drag_out_ml_per_wafer': {Thousandths.units(100 * settings.drag_out)},
      'ranges': <{ranges.join(",")}>,
      'consumption': <{rates.join(",")}>,
      'supplies': [{Solution.all.map(solution => "'{solution.label}'").join(",")}]
    >
    """)
}

// As the server writes it.
fn time(minute: Int) -> Text { scenes.at("08:0{minute}").replace("Z", ".000Z") }

// Returns the reply, and the word for such records in the path that voids one.
pub fn send(crew: Crew, index: Int, record: Record) -> (Reply, Text) {
  match record {
    :top_up(tank, minute, first, second) => {
      var pours: List<Pour> = [first]
      if second is some(pour) { pours.push(pour) }
      listed = pours.map(pour => "<'solution': '{pour.solution.label}', 'ml': {pour.ml()}>")
      sent = body("<'add': [{listed.join(",")}], 'at': '{time(minute)}'>")
      (crew.operator.post("/tanks/{tank.name}/top-ups", sent), "top-ups")
    }
    :drain(tank, minute, dl) => {
      amount = if dl is some(given) { "'ml': {100 * given}" } else { "'all': true" }
      sent = body("<{amount}, 'at': '{time(minute)}'>")
      (crew.operator.post("/tanks/{tank.name}/drains", sent), "drains")
    }
    :sample(tank, minute, one, strength, of_other) => {
      var results = "'{one.name}': {mg_per_l(one, strength)}"
      if of_other is some(found) {
        results += ", '{one.other().name}': {mg_per_l(one.other(), found)}"
      }

      sent = body("<'mg_per_l': <{results}>, 'sampled_at': '{time(minute)}'>")
      (crew.lab.post("/tanks/{tank.name}/measurements", sent), "measurements")
    }
    :recipe(tank, minute, settings) => {
      sent = body("<'recipe': {recipe(settings)}, 'at': '{time(minute)}'>")
      (crew.engineer.post("/tanks/{tank.name}/recipes", sent), "recipes")
    }
    :batch(wafers, route) => {
      steps = route.map(step => {
        amp_hours = Thousandths.units(100 * step.tenth_amp_hours)
        "<'tank': '{step.tank.name}', 'amp_hours': {amp_hours}, 'at': '{time(step.minute)}'>"
      })

      sent = body("<'name': '{index}', 'wafers': {wafers}, 'steps': [{steps.join(",")}]>")
      (crew.operator.post("/batches", sent), "batches")
    }
  }
}

pub data Twins { crew: Crew, records: List<Record?> = [], paths: List<Text> = [] }

pub fn Twins.new() -> Twins {
  var twins = Twins { crew: scenes.open_plant() }
  for tank in Tank.all {
    new = scenes.new_tank(tank.name, model.capacity_ml, recipe(Settings {}))
    expect twins.crew.engineer.post("/tanks", new).status() == 204
    twins.act(:record(:top_up(tank, 0, Pour { solution: :makeup, measures: 8 }, none)))
  }

  twins
}

pub fn Twins.act(edit self, action: Action) {
  match action {
    :record(:batch(wafers, route)) => {
      // The server takes 1 to 50 steps, in order of time. Other tests see it refuse the rest.
      if not route.is_empty() {
        @record(:batch(wafers, route.first_items(50).sorted_by(step => step.minute)))
      }
    }
    :record(record) => @record(record)
    :void(count) => {
      index = Int(count) % @records.size
      if @records[index] is none { return }
      expect scenes.admin().post("{@paths[index]}/void", "").status() == 204
      @records[index] = none
    }
  }
}

fn Twins.record(edit self, record: Record) {
  index = @records.size
  @records.push(record)
  (reply, kind) = send(@crew, index, record)
  if model.plant_after(@records).impossible.has(index) {
    expect reply.status() == 409
    @records[index] = none
    @paths.push("")
  } else {
    @paths.push("/{kind}/{reply.int_at("id")}")
  }
}

// ## Comparing

// Every entry of every tank has to have the model's estimate, and the same batches are suspect.
pub fn Twins.compare(self) {
  lines = model.plant_after(@records).lines
  for tank in Tank.all {
    wanted = lines.filter(line => line.tank == tank)
    shown = ledger_of(@crew, tank)
    expect shown.size == wanted.size
    for i, line in wanted { expect shown[i] == (time(line.minute), line.estimate) }
  }

  suspect = lines.filter(line => not line.estimate.problems.is_empty())
  expect Set.of(@crew.search("out_of_range=true")) == Set.of(suspect.map(line => "{line.index}"))
}

// The time and the estimate of each entry that isn't void.
fn ledger_of(crew: Crew, tank: Tank) -> List<(Text, Estimate)> {
  var found = List<(Text, Estimate)>(), after = ""
  loop {
    page = crew.yields.get("/tanks/{tank.name}/entries?after={after}")
    for item in json.parse(page.body).at("items").items() {
      if item.at("voided_at").opt_text() is not none { continue }
      found.push((item.at("at").text(), estimate_in(item.at("estimate"))))
    }

    if not page.contains(`"next"`) { return found }
    after = page.text_at("next")
  }
}

fn estimate_in(shown: json.Node) -> Estimate {
  Estimate {
    entered: held_in(shown.at("entered")),
    consumed: nanograms_in(shown.at("consumed_mg")),
    left: held_in(shown.at("left")),
    short_ml: shown.at("short_ml").int(),
    spilled: held_in(shown.at("spilled")),
    remaining: held_in(shown.at("remaining")),
    problems: problems_in(shown.at("out_of_range")),
  }
}

fn held_in(shown: json.Node) -> Held {
  Held { ml: shown.at("ml").int(), ng: nanograms_in(shown.at("mg")) }
}

type Milligrams = Decimal(6)

fn nanograms_in(shown: json.Node) -> [Int; 2] {
  mg = shown.decode<Map<Text, Milligrams>>()
  arrays.map([0, 1], i => mg.get(Ingredient.all[i].name)?.units else 0)
}

fn problems_in(shown: json.Node) -> Set<Text> {
  var found = Set<Text>()
  for item in shown.items() {
    named = "{item.at("problem").text()} {item.at("ingredient").opt_text() else ""}"
    expect not found.has(named.trim())
    found.add(named.trim())
  }

  found
}

// ## A busy plant

fn any_step(edit rng: random.Rng) -> Step {
  Step { tank: Tank.all[rng.below(3)], minute: rng.below(10), tenth_amp_hours: rng.below(61) }
}

fn any_margin(edit rng: random.Rng) -> model.Margin? {
  if rng.below(4) == 0 { none } else { 2 + rng.below(19) }
}

fn any_settings(edit rng: random.Rng) -> Settings {
  Settings {
    drag_out: rng.below(61),
    low_dl: 3 + rng.below(5),
    margins: [any_margin(edit rng), any_margin(edit rng)],
    per_wafer: [rng.below(3), rng.below(3)],
    per_amp_hour: [rng.below(3), rng.below(3)],
  }
}

// Most are batches, with enough top-ups to keep the tanks in use.
pub fn any_action(edit rng: random.Rng) -> Action {
  first = any_step(edit rng)
  (tank, minute, is_rare) = (first.tank, first.minute, rng.below(4) == 0)
  match rng.below(12) {
    0 => :void(u8(rng.below(256)))
    1 => :record(:drain(tank, minute, if is_rare { none } else { 1 + rng.below(2) }))
    2 => :record(:recipe(tank, minute, any_settings(edit rng)))
    3 | 4 => {
      of_other: model.Strength? = if is_rare { none } else { 25 + rng.below(30) }
      :record(:sample(tank, minute, Ingredient.all[rng.below(2)], 25 + rng.below(30), of_other))
    }
    5..=7 => {
      extra = Pour { solution: Solution.all[rng.below(4)], measures: 1 }
      makeup = Pour { solution: :makeup, measures: 1 + rng.below(4) }
      :record(:top_up(tank, minute, makeup, if is_rare { extra } else { none }))
    }
    else => {
      var route: Route = [first]
      for _ in 0..rng.below(4) { route.push(any_step(edit rng)) }
      :record(:batch(1 + rng.below(25), route))
    }
  }
}
