// What the engineers set for a tank: how fast batches wear its bath, and what it should hold.
import json { Json }
import ./liquid { Liquid, amount_in }
import ./units {
  AmpHours, Amounts, Concentration, Milliliters, Name, Thousandths, Volume, Wafers, max_pours,
}

pub data Level { low_ml: Volume, target_ml: Volume }
  where low_ml <= target_ml, "must have low_ml <= target_ml"

// In milligrams per liter. Both ends are in range.
pub data Range { low: Concentration, target: Concentration, high: Concentration }
  where low <= target and target <= high, "must have low <= target <= high"

pub type Ranges = Map<Name, Range> where it.size <= 20, "must have at most 20 ingredients"

pub type Rate = Thousandths where 0 <= it <= 1_000_000
pub data Consumption { mg_per_wafer: Rate = 0, mg_per_amp_hour: Rate = 0 }
pub type DragOut = Thousandths where 0 <= it <= 1000
pub type Evaporation = Thousandths where 0 <= it <= 100_000

// One top-up can record a pour of each.
pub type Supplies = List<Name> where 1 <= it.size <= max_pours, "must have 1 to 20 items"

// What a supply can be measured in, such as the marks on a jug or a pump's stroke.
pub type PourStep = Int where 1 <= it <= 100_000

pub type Percent = Int where 1 <= it <= 100
pub type DrainPercent = Int where 0 <= it <= 99

pub data Recipe is Json {
  level: Level,
  drag_out_ml_per_wafer: DragOut,
  evaporation_ml_per_hour: Evaporation = 0,
  ranges: Ranges = Map(),
  consumption: Map<Name, Consumption> = Map(),
  // The solutions that may be recommended.
  supplies: Supplies = ["water"],
  // Recommended pours are rounded to these. A supply that isn't named has a step of 1 mL.
  pour_step_ml: Map<Name, PourStep> = Map(),
  // A bath is due once anything has gone more than this much of the way from target to limit.
  act_at_percent: Percent = 50,
  // The most that a partial replacement may drain, before a fresh fill is better.
  max_drain_percent: DrainPercent = 50,
}

// ## Rates

// What one batch did in one tank.
pub data Work is Json { wafers: Wafers, amp_hours: AmpHours }

// Whether `ml` is the nearest milliliter to what all of the wafers drag out, with halves going up.
pub spec fn is_drag_out(ml: Int, recipe: Recipe, work: Work) -> Bool {
  microliters = recipe.drag_out_ml_per_wafer.units * work.wafers
  1000 * ml - 500 <= microliters < 1000 * ml + 500
}

// A rate's units are micrograms, and those of the amp-hours are thousandths.
pub spec fn demanded_ng(recipe: Recipe, work: Work, name: Name) -> Int {
  rate = recipe.consumption.get(name) else return 0
  rate.mg_per_wafer.units * 1000 * work.wafers + rate.mg_per_amp_hour.units * work.amp_hours.units
}

// It's rounded once for the whole batch, to the nearest milliliter.
pub fn Recipe.drag_out_ml(self, work: Work) -> Milliliters {
  claim is_drag_out(result, self, work)

  (@drag_out_ml_per_wafer.units * work.wafers + 500) / 1000
}

pub fn Recipe.demand(self, work: Work) -> Amounts {
  claim every name: Name { amount_in(result, name) == demanded_ng(self, work, name) }

  var wanted: Amounts = Map()
  for name, rate in @consumption {
    by_wafers = rate.mg_per_wafer.units * 1000 * work.wafers
    by_charge = rate.mg_per_amp_hour.units * work.amp_hours.units
    wanted[name] = by_wafers + by_charge
  }

  wanted
}

// ## Ranges

pub spec fn is_in_range(bath: Liquid, recipe: Recipe) -> Bool {
  bath.ml >= recipe.level.low_ml and every name, range in recipe.ranges {
    range.low.units * bath.ml <= bath.amount(name) <= range.high.units * bath.ml
  }
}

// One way in which a bath is out of range.
pub type Breach = low_level | too_low(Ingredient) | too_high(Ingredient)
pub data Ingredient { ingredient: Name }
pub Breach is Json { tag = :member("problem") }

// Whether `ml` with these amounts is out of range in just that way.
pub spec fn is_breach(breach: Breach, recipe: Recipe, ml: Int, ng: fn(Name) -> Int) -> Bool {
  match breach {
    :low_level => ml < recipe.level.low_ml
    :too_low(of) =>
      recipe.ranges.get(of.ingredient) is some(range) and ng(of.ingredient) < range.low.units * ml
    :too_high(of) =>
      recipe.ranges.get(of.ingredient) is some(range) and ng(of.ingredient) > range.high.units * ml
  }
}

fn Range.breach(self, bath: Liquid, ingredient: Name) -> Breach? {
  ng = bath.amount(ingredient)
  if ng < @low.units * bath.ml { return :too_low(Ingredient { ingredient }) }
  if ng > @high.units * bath.ml { return :too_high(Ingredient { ingredient }) }
  none
}

pub fn Recipe.breaches(self, bath: Liquid) -> List<Breach> {
  claim result.is_empty() == is_in_range(bath, self)
  claim every breach: Breach {
    result.has(breach) == is_breach(breach, self, bath.ml, name => bath.amount(name))
  }

  var found = List<Breach>()
  if bath.ml < @level.low_ml { found.push(:low_level) }

  for ingredient, range in @ranges {
    invariant every breach: Breach {
      is_done = match breach {
        :low_level => true
        :too_low(of) | :too_high(of) => not _rest.has(of.ingredient)
      }

      found.has(breach) == (is_done and is_breach(breach, self, bath.ml, name => bath.amount(name)))
    }

    if range.breach(bath, ingredient) is some(breach) { found.push(breach) }
  }

  found
}

// ## When to replenish

// How far something may go toward a limit that's `room` away, in whole units.
spec fn leeway(room: Int, percent: Percent) -> Int { (room * percent + 99) / 100 }

spec fn is_near_target(range: Range, percent: Percent, ml: Int, ng: Int) -> Bool {
  (low, target, high) = (range.low.units, range.target.units, range.high.units)
  (target - leeway(target - low, percent)) * ml
    <= ng
    <= (target + leeway(high - target, percent)) * ml
}

// Whether `ml` with these amounts is close enough to every target that it isn't due.
pub spec fn is_near_targets(recipe: Recipe, ml: Int, ng: fn(Name) -> Int) -> Bool {
  (level, percent) = (recipe.level, recipe.act_at_percent)
  ml >= level.target_ml - leeway(level.target_ml - level.low_ml, percent)
    and every name, range in recipe.ranges { is_near_target(range, percent, ml, ng(name)) }
}

// The point that's `percent` of the way from the target to the limit, rounded toward the limit so
// that a narrow range doesn't shrink to a point that no dose could hit.
fn part_way(target: Int, limit: Int, percent: Percent) -> Int {
  claim min(target, limit) <= result <= max(target, limit)

  distance = ((limit - target).abs() * percent).ceil_div(100)
  if limit < target { target - distance } else { target + distance }
}

pub fn Range.narrowed(self, percent: Percent) -> Range {
  claim result.low.units == @target.units - leeway(@target.units - @low.units, percent)
  claim result.high.units == @target.units + leeway(@high.units - @target.units, percent)

  Range {
    low: Concentration.units(part_way(@target.units, @low.units, percent)),
    target: @target,
    high: Concentration.units(part_way(@target.units, @high.units, percent)),
  }
}

pub fn Level.narrowed(self, percent: Percent) -> Level {
  Level { low_ml: part_way(@target_ml, @low_ml, percent), target_ml: @target_ml }
}

// What has drifted far enough for the bath to be due.
pub fn Recipe.drifts(self, bath: Liquid) -> List<Breach> {
  claim if not is_in_range(bath, self) { not result.is_empty() }
  claim result.is_empty() == is_near_targets(self, bath.ml, name => bath.amount(name))

  var found = List<Breach>()
  if bath.ml < @level.narrowed(@act_at_percent).low_ml { found.push(:low_level) }

  for ingredient, range in @ranges {
    invariant if found.is_empty() {
      every name, each in @ranges {
        _rest.has(name) or is_near_target(each, @act_at_percent, bath.ml, bath.amount(name))
      }
    }

    if range.narrowed(@act_at_percent).breach(bath, ingredient) is some(breach) {
      found.push(breach)
    }
  }

  found
}
