// Makes the same records in the server and in the model, and compares what they come to.
import json
import random
import server/scenarios { Reply }
import ./model { Record, Route, Tank }
import ./scenes { Crew, body }

// `void` counts around the records so far.
pub type Action = record(Record) | void(u8)

fn recipe(drag_out: Int) -> Text {
  body("""
    <
      'level': <'low_ml': {model.low_ml}, 'target_ml': 800>,
      'drag_out_ml_per_wafer': {drag_out},
      'ranges': <'copper': <'low': 30000, 'target': 40000, 'high': 50000>>,
      'consumption': <'copper': <'mg_per_wafer': 40>>,
      'supplies': ['makeup']
    >
    """)
}

fn time(minute: Int) -> Text { "08:0{minute}" }

// Returns the reply, and the word for such records in the path that voids one.
pub fn send(crew: Crew, index: Int, record: Record) -> (Reply, Text) {
  match record {
    :makeup(tank, minute, dl) =>
      (crew.top_up(tank.name, "makeup", 100 * dl, time(minute)), "top-ups")
    :drain(tank, minute, dl) => (crew.drain(tank.name, 100 * dl, time(minute)), "drains")
    :sample(tank, minute, grams) =>
      (crew.measure(tank.name, 1000 * grams, time(minute)), "measurements")
    :drag_out(tank, minute, ml) => (crew.set_recipe(tank.name, recipe(ml), time(minute)), "recipes")
    :batch(route) => {
      times = route.map(step => time(step.1))
      (
        crew.run("{index}", List.filled_by(route.size, i => (route[i].0.name, times[i][..]))),
        "batches",
      )
    }
  }
}

pub data Twins { crew: Crew, records: List<Record?> = [], paths: List<Text> = [] }

pub fn Twins.new() -> Twins {
  var twins = Twins { crew: scenes.open_plant() }
  for tank in Tank.all {
    new = scenes.new_tank(tank.name, model.capacity_ml, recipe(model.first_drag_out))
    expect twins.crew.engineer.post("/tanks", new).status() == 204
    twins.act(:record(:makeup(tank, 0, 8)))
  }

  twins
}

pub fn Twins.act(edit self, action: Action) {
  match action {
    :record(:batch(route)) => {
      // The server takes 1 to 50 steps, in order of time. Other tests see it refuse the rest.
      if not route.is_empty() {
        @record(:batch(route.first_items(50).sorted_by(step => step.1)))
      }
    }
    :record(record) => @record(record)
    :void(count) => {
      index = Int(count) % @records.size
      if @records[index] is none { return }
      expect scenes.admin().post("{@paths[index]}/void", "").status() == 204
      @records[index] = none
    }
  }
}

fn Twins.record(edit self, record: Record) {
  index = @records.size
  @records.push(record)
  (reply, kind) = send(@crew, index, record)
  if model.plant_after(@records).impossible.has(index) {
    expect reply.status() == 409
    @records[index] = none
    @paths.push("")
  } else {
    @paths.push("/{kind}/{reply.int_at("id")}")
  }
}

pub fn Twins.compare(self) {
  plant = model.plant_after(@records)
  for tank in Tank.all { expect last_estimate(@crew, tank) == plant.held[Int(tank)] }
  expect Set.of(@crew.search("out_of_range=true")) == Set.of(plant.suspect.map(index => "{index}"))
}

type Milligrams = Decimal(6)

fn last_estimate(crew: Crew, tank: Tank) -> model.Held {
  var held = model.Held {}, after = ""
  loop {
    page = crew.yields.get("/tanks/{tank.name}/entries?after={after}")
    for item in json.parse(page.body).at("items").items() {
      remaining = item.at("estimate").at("remaining")
      ml = remaining.at("ml").opt_int() else continue
      mg = remaining.at("mg").decode<Map<Text, Milligrams>>()
      held = model.Held { ml, ng: mg.get("copper")?.units else 0 }
    }

    if not page.contains(`"next"`) { return held }
    after = page.text_at("next")
  }
}

fn any_place(edit rng: random.Rng) -> (Tank, model.Minute) {
  (Tank.all[rng.below(3)], rng.below(10))
}

// Most are batches, with enough top-ups to keep the tanks in use.
pub fn any_action(edit rng: random.Rng) -> Action {
  (tank, minute) = any_place(edit rng)
  match rng.below(12) {
    0 => :void(u8(rng.below(256)))
    1 => :record(:drain(tank, minute, 1 + rng.below(2)))
    2 => :record(:drag_out(tank, minute, rng.below(7)))
    3 | 4 => :record(:sample(tank, minute, 25 + rng.below(30)))
    5..=7 => :record(:makeup(tank, minute, 1 + rng.below(4)))
    else => {
      var route: Route = [(tank, minute)]
      for _ in 0..rng.below(4) { route.push(any_place(edit rng)) }
      :record(:batch(route))
    }
  }
}
