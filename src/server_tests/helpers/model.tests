// A slow, plain model of three tanks and two ingredients. It's written from the spec and README.md,
// and uses none of the service's code. For each question it starts again from empty tanks.

pub type Tank = a | b | c
pub type Minute = Int where 0 <= it <= 9  // So few that records often tie.
pub type Deciliters = Int where 1 <= it <= 8

// The model counts each ingredient in fortieths of its target, which are this many ng in a mL.
pub table Ingredient | ng_per_ml: Int {
  copper             | 1_000_000
  brightener         | 250
}

pub const target = 40
pub type Strength = Int where 0 <= it <= 60

pub table Solution | label: Str  | strengths: [Int; 2] | measure_ml: Int {
  makeup           | "makeup"    | [40, 40]            | 100
  water            | "water"     | [0, 0]              | 100
  concentrate      | "copper-80" | [80, 0]             | 100
  shine            | "shine"     | [0, 20_000]         | 1
}

pub data Pour { solution: Solution, measures: Deciliters }

pub type Margin = Int where 2 <= it <= 20
pub type Tenths = Int where 0 <= it <= 60
pub type Rate = Int where 0 <= it <= 2
pub type LowLevel = Int where 3 <= it <= 7
pub type ActAt = Int where 1 <= it <= 10
pub type MaxDrain = Int where 0 <= it <= 99
pub type Warmth = Int where 0 <= it <= 60
pub type PourStep = Int where 1 <= it <= 300

// What evaporates in a minute for each degree of warmth. That's 100.5 mL an hour.
pub const microliters_a_minute = 1675

pub data Settings {
  drag_out: Tenths = 30,  // Of a milliliter, for each wafer.
  warmth: Warmth = 0,
  low_dl: LowLevel = 3,
  // How far each ingredient may be from its target, if it has a range.
  margins: [Margin?; 2] = [10, 10],
  // A wafer and an amp-hour each use up this many milliliters' worth of an ingredient.
  per_wafer: [Rate; 2] = [1, 0],
  per_amp_hour: [Rate; 2] = [0, 1],
  act_at_tenths: ActAt = 5,
  max_drain_percent: MaxDrain = 50,
  // The supplies are the solutions whose ingredients all have ranges, and this one.
  extra_supply: Solution = :water,
  // For each solution. They're only for advice, so nothing in this file reads them.
  pour_steps: [PourStep?; 4] = [none, none, none, none],
}

pub type Wafers = Int where 1 <= it <= 25
pub data Step { tank: Tank, minute: Minute, tenth_amp_hours: Tenths = 20 }
pub type Route = List<Step>
pub type Gauge = Int where 1 <= it <= 1050

pub type Record =
  | top_up(Tank, Minute, Pour, Pour?)
  | drain(Tank, Minute, Deciliters?)  // With no volume, it's of all that there is.
  | reading(Tank, Minute, Gauge)
  | sample(Tank, Minute, Ingredient, Strength, Strength?)  // It may measure the other one too.
  | recipe(Tank, Minute, Settings)
  | batch(Wafers, Route)

pub const capacity_ml = 1000
pub const target_ml = 800

pub fn Ingredient.other(self) -> Ingredient { Ingredient.all[1 - Int(self)] }

pub fn Settings.has_ranges_for(self, solution: Solution) -> Bool {
  Ingredient.all.all(each => solution.strengths[Int(each)] == 0 or @margins[Int(each)] is not none)
}

pub fn Settings.supplies(self) -> List<Solution> {
  Solution.all.filter(solution => solution == @extra_supply or @has_ranges_for(solution))
}

// ## Liquid

pub data Held { ml: Int = 0, ng: [Int; 2] = [0, 0] }

pub fn Held.add(edit self, more: Held) {
  @ml += more.ml
  for i in 0..2 { @ng[i] += more.ng[i] }
}

pub fn Held.take_out(edit self, wanted_ml: Int) -> Held {
  if wanted_ml >= @ml { return replace(edit self, Held {}) }
  var part = Held { ml: wanted_ml }
  for i in 0..2 {
    part.ng[i] = @ng[i] * wanted_ml / @ml
    @ng[i] -= part.ng[i]
  }

  @ml -= wanted_ml
  part
}

// Takes water a milliliter at a time, for as long as it may, and returns how much.
fn Held.dry(edit self, wanted_ml: Int) -> Int {
  for taken in 0..wanted_ml {
    if @ml <= 1 or @ng.any(ng => ng > 2_000_000_000 * (@ml - 1)) { return taken }
    @ml -= 1
  }

  wanted_ml
}

pub fn Solution.poured(self, ml: Int) -> Held {
  var held = Held { ml }
  for i, ingredient in Ingredient.all { held.ng[i] = @strengths[i] * ingredient.ng_per_ml * ml }
  held
}

pub fn Pour.ml(self) -> Int { @measures * @solution.measure_ml }

// Such as "low_level" and "too_high copper". The limits are `percent` of the way from the targets.
pub fn Held.problems(self, settings: Settings, percent: Int = 100) -> Set<Text> {
  var found = Set<Text>()
  if 100 * (target_ml - @ml) > percent * (target_ml - 100 * settings.low_dl) {
    found.add("low_level")
  }

  for i, ingredient in Ingredient.all {
    margin = settings.margins[i] else continue
    excess = @ng[i] - target * ingredient.ng_per_ml * @ml
    if 100 * excess.abs() > percent * margin * ingredient.ng_per_ml * @ml {
      found.add("{if excess < 0 { "too_low" } else { "too_high" }} {ingredient.name}")
    }
  }

  found
}

pub fn Held.reasons_to_act(self, settings: Settings) -> Set<Text> {
  @problems(settings, 10 * settings.act_at_tenths)
}

// ## History

pub data Estimate {
  evaporated_ml: Int = 0,
  entered: Held = Held {},
  corrected_ml: Int = 0,
  consumed: [Int; 2] = [0, 0],
  left: Held = Held {},
  short_ml: Int = 0,
  spilled: Held = Held {},
  remaining: Held = Held {},
  problems: Set<Text> = Set(),
}

// `index` is the position of the failed result's record.
pub data Doubt { ingredient: Ingredient, index: Int }

// One line of a tank's ledger. `index` is the position of its record.
pub data Line {
  minute: Int,
  rank: Int,
  index: Int,
  step: Int = 0,
  tank: Tank,
  estimate: Estimate = Estimate {},
  tested: List<Ingredient> = [],  // Those that a sample gives.
  doubts: List<Doubt> = [],
  spare_ml: Int = 0,              // How far the volume that it arrived to was above the low level.
  doubting_reading: Int? = none,  // The position of its record.
}

pub fn Line.is_suspect(self) -> Bool {
  not (@estimate.problems.is_empty() and @doubts.is_empty() and @doubting_reading is none)
}

fn lines_of(index: Int, record: Record) -> List<Line> {
  match record {
    :recipe(tank, minute, _) => [Line { minute, rank: 0, index, tank }]
    :top_up(tank, minute, _, _) | :drain(tank, minute, _) | :reading(tank, minute, _) => [
      Line { minute, rank: 1, index, tank },
    ]
    :sample(tank, minute, _, _, _) => [Line { minute, rank: 2, index, tank }]
    :batch(_, route) => List.filled_by(route.size, step => {
      Line { minute: route[step].minute, rank: 3, index, step, tank: route[step].tank }
    })
  }
}

pub data Plant {
  held: [Held; 3] = [Held {}; 3],
  settings: [Settings; 3] = [Settings {}; 3],
  lines: List<Line> = [],
  impossible: Map<Int, Text> = Map(),  // The code that would refuse the record at each position.
  minute: Int = 0,
  exact_microliters: [Int; 3] = [0; 3],  // Since each tank was last empty or read.
  evaporated_ml: [Int; 3] = [0; 3],      // Since each tank's last line.
}

fn Plant.wait_until(edit self, minute: Int) {
  while @minute < minute {
    @minute += 1
    for tank in 0..3 {
      if @held[tank].ml == 0 { continue }
      counted_ml = @exact_microliters[tank] / 1000
      @exact_microliters[tank] += microliters_a_minute * @settings[tank].warmth
      @evaporated_ml[tank] += @held[tank].dry(@exact_microliters[tank] / 1000 - counted_ml)
    }
  }
}

// A record that's none was refused or voided.
pub fn plant_after(records: [Record?], last_minute: Int = 9) -> Plant {
  var all = List<Line>()
  for index, record in records {
    if record is some(kept) { all += lines_of(index, kept) }
  }

  var plant = Plant {}, carried = Map<Int, Held>()
  for line in all.sorted_by(one => (one.minute, one.rank, one.index, one.step)) {
    if line.minute > last_minute { break }
    plant.wait_until(line.minute)
    tank = Int(line.tank)
    spare_ml = plant.held[tank].ml - 100 * plant.settings[tank].low_dl
    var held = plant.held[tank], estimate = Estimate {}, tested = List<Ingredient>()
    match records[line.index] else panic("it happened") {
      :recipe(_, _, settings) => {
        plant.settings[tank] = settings
        if not settings.has_ranges_for(settings.extra_supply) {
          plant.impossible[line.index] = "no_range"
        }
      }
      :top_up(_, _, first, second) => {
        estimate.entered = first.solution.poured(first.ml())
        if second is some(pour) { estimate.entered.add(pour.solution.poured(pour.ml())) }
        held.add(estimate.entered)
        if held.ml > capacity_ml { plant.impossible[line.index] = "overfill" }
      }
      :drain(_, _, dl) => {
        wanted_ml = if dl is some(given) { 100 * given } else { held.ml }
        estimate.left = held.take_out(wanted_ml)
        estimate.short_ml = wanted_ml - estimate.left.ml
        if estimate.short_ml > 0 { plant.impossible[line.index] = "not_enough_liquid" }
      }
      :reading(_, _, ml) => {
        was_empty = held.ml == 0
        if ml < held.ml {
          estimate.corrected_ml = -held.dry(held.ml - ml)
          estimate.short_ml = held.ml - ml
          cast_level_doubt(edit plant.lines, records, line, estimate.corrected_ml)
        } else {
          estimate.corrected_ml = ml - held.ml
          held.ml = ml
        }

        plant.exact_microliters[tank] = 0
        if ml > capacity_ml {
          plant.impossible[line.index] = "overfill"
        } else if was_empty {
          plant.impossible[line.index] = "empty_tank"
        } else if estimate.short_ml > 0 {
          plant.impossible[line.index] = "too_concentrated"
        }
      }
      :sample(_, _, ingredient, strength, of_other) => {
        for (measured, given) in [(ingredient, some(strength)), (ingredient.other(), of_other)] {
          found = given else continue
          held.ng[Int(measured)] = found * measured.ng_per_ml * held.ml
          tested.push(measured)

          margin = plant.settings[tank].margins[Int(measured)] else continue
          if (found - target).abs() > margin { cast_doubt(edit plant.lines, line, measured) }
        }

        if held.ml == 0 { plant.impossible[line.index] = "empty_tank" }
      }
      :batch(wafers, route) => {
        brought = carried.get(line.index) else Held {}
        estimate = dip(edit held, plant.settings[tank], wafers, route[line.step], brought)
        carried[line.index] = estimate.left
      }
    }

    if is_tied(line.index, records) { plant.impossible[line.index] = "same_time" }
    if held.ml > capacity_ml { estimate.spilled = held.take_out(held.ml - capacity_ml) }
    if held.ml == 0 { plant.exact_microliters[tank] = 0 }
    estimate.evaporated_ml = replace(edit plant.evaporated_ml[tank], 0)
    estimate.remaining = held
    plant.held[tank] = held
    plant.lines.push(Line { ..line, estimate, tested, spare_ml })
  }

  plant.wait_until(last_minute)
  plant
}

// Whether it's a result with a top-up or a drain in its tank and minute, or the reverse.
fn is_tied(index: Int, records: [Record?]) -> Bool {
  records.any(other => is_sample_at(records[index], other) or is_sample_at(other, records[index]))
}

fn is_sample_at(sample: Record?, work: Record?) -> Bool {
  sample is some(:sample(sampled, sampled_at, _, _, _))
    and work is some(:top_up(tank, minute, _, _) | :drain(tank, minute, _))
    and (sampled, sampled_at) == (tank, minute)
}

// Goes back through the lines before a sample that failed for this ingredient.
fn cast_doubt(edit earlier: List<Line>, sample: Line, ingredient: Ingredient) {
  for at in reverse 0..earlier.size {
    edit line = earlier[at]
    if line.tank != sample.tank { continue }
    if line.tested.has(ingredient) and line.minute < sample.minute { return }
    if line.estimate.remaining.ml == 0 { return }
    if line.rank == 3 { line.doubts.push(Doubt { ingredient, index: sample.index }) }
  }
}

// Goes back through the lines before a reading.
fn cast_level_doubt(
  edit earlier: List<Line>,
  records: [Record?],
  reading: Line,
  corrected_ml: Int,
) {
  if corrected_ml == 0 { return }
  for at in reverse 0..earlier.size {
    edit line = earlier[at]
    if line.tank != reading.tank { continue }
    if records[line.index] is some(:reading(_, _, _)) or line.estimate.remaining.ml == 0 { return }
    if line.rank == 3 and line.spare_ml + corrected_ml < 0 { line.doubting_reading = reading.index }
  }
}

fn dip(edit held: Held, settings: Settings, wafers: Int, step: Step, brought: Held) -> Estimate {
  var estimate = Estimate { entered: brought, problems: held.problems(settings) }
  held.add(brought)
  estimate.problems.add_all(held.problems(settings))

  for i, ingredient in Ingredient.all {
    tenths = 10 * wafers * settings.per_wafer[i] + step.tenth_amp_hours * settings.per_amp_hour[i]
    estimate.consumed[i] = min(tenths * target * ingredient.ng_per_ml / 10, held.ng[i])
    held.ng[i] -= estimate.consumed[i]
  }

  estimate.problems.add_all(held.problems(settings))
  wanted_ml = (wafers * settings.drag_out + 5) / 10
  estimate.left = held.take_out(wanted_ml)
  estimate.short_ml = wanted_ml - estimate.left.ml
  estimate
}
