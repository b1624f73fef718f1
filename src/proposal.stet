// Proposes what to pour, by stating a bath's targets and limits as goals for goals.stet. It works
// in floats and isn't proved, so advice.stet checks every proposal exactly.
import ./bath { Bath }
import ./goals { Goal }
import ./liquid { Liquid }
import ./plan { Plan }
import ./recipe { Level, Range, Recipe }
import ./supply { Supply, pours_of }
import ./units { Milliliters, Name }

// How the pours are brought to whole milliliters. The first is quick, and nearly always enough.
pub type Method = all_at_once | one_at_a_time | search

// The solver aims at the targets, but gives any of that up to stay within the limits.
const cost_past_limit = 10_000.0

// The other limits have some room behind them, and the brim has none.
const cost_past_brim = 100.0 * cost_past_limit

// A search may give up all of that, to keep to the exact limits at which a bath is due.
const cost_when_due = 100.0 * cost_past_brim

// The solver's other limits are a little inside those, to leave room for rounding.
fn inside(limit: Int, target: Int) -> F64 { F64(target) + 0.9 * F64(limit - target) }

// The milliliters of each supply.
pub fn propose(
  method: Method,
  bath: Bath,
  supplies: [Supply],
  drain_ml: Milliliters,
) -> List<Int>? {
  var kept = bath.liquid
  _ = kept.draw(drain_ml)

  // The names are sorted, so that the order in which a recipe lists them can't change the answer.
  (count, most) = (supplies.size, bath.capacity_ml)
  var wanted = level_goals(bath, kept.ml, count), limits = level_limits(bath, kept.ml, count)
  for name in bath.recipe.ranges.keys().sorted() {
    wanted += ingredient_goals(bath.recipe, name, kept, supplies)
    limits += ingredient_limits(bath.recipe, name, kept, supplies)
  }

  match method {
    :all_at_once => goals.best_amounts(wanted, count, most)
    :one_at_a_time => goals.amounts_one_at_a_time(wanted, count, most)
    :search => goals.search(wanted, limits, count, most, amounts => {
      Plan { drain_ml, add: pours_of(amounts, supplies) }.settles(bath)
    })
  }
}

// Being a tenth under the target level costs 1. Being over it costs much less, so that a dose uses
// the tank's spare room to bring the ingredients nearer to their targets.
fn level_goals(bath: Bath, kept_ml: Milliliters, count: Size) -> List<Goal> {
  level = bath.recipe.level.narrowed(bath.recipe.act_at_percent)
  least_ml = inside(level.low_ml, level.target_ml)
  [
    Goal {
      ..to_fill(F64(level.target_ml), level, kept_ml, count),
      cost_under: 1.0,
      cost_over: 0.1,
    },
    Goal { ..to_fill(least_ml, level, kept_ml, count), cost_under: cost_past_limit },
    Goal { ..to_fill(F64(bath.capacity_ml), level, kept_ml, count), cost_over: cost_past_brim },
  ]
}

fn level_limits(bath: Bath, kept_ml: Milliliters, count: Size) -> List<Goal> {
  level = bath.recipe.level.narrowed(bath.recipe.act_at_percent)
  [
    Goal { ..to_fill(F64(level.low_ml), level, kept_ml, count), cost_under: cost_when_due },
    Goal { ..to_fill(F64(bath.capacity_ml), level, kept_ml, count), cost_over: cost_when_due },
  ]
}

fn to_fill(ml: F64, level: Level, kept_ml: Milliliters, count: Size) -> Goal {
  scale = F64(level.target_ml) / 10.0
  Goal { weights: List.filled(count, 1.0 / scale), aim: (ml - F64(kept_ml)) / scale }
}

// Missing the target by the width of the narrowed range costs 1.
fn scale_of(range: Range, level: Level) -> F64 {
  F64(max(range.high.units - range.low.units, 1)) * F64(level.target_ml)
}

fn ingredient_goals(recipe: Recipe, name: Name, kept: Liquid, supplies: [Supply]) -> List<Goal> {
  range = recipe.ranges[name].narrowed(recipe.act_at_percent)
  (low, target, high) = (range.low.units, range.target.units, range.high.units)
  scale = scale_of(range, recipe.level)
  [
    Goal {
      ..to_reach(aim_within(range), name, kept, supplies, scale),
      cost_under: 1.0,
      cost_over: 1.0,
    },
    Goal {
      ..to_reach(inside(low, target), name, kept, supplies, scale),
      cost_under: cost_past_limit,
    },
    Goal {
      ..to_reach(inside(high, target), name, kept, supplies, scale),
      cost_over: cost_past_limit,
    },
  ]
}

fn ingredient_limits(recipe: Recipe, name: Name, kept: Liquid, supplies: [Supply]) -> List<Goal> {
  range = recipe.ranges[name].narrowed(recipe.act_at_percent)
  (low, high) = (range.low.units, range.high.units)
  scale = scale_of(range, recipe.level)
  [
    Goal { ..to_reach(F64(low), name, kept, supplies, scale), cost_under: cost_when_due },
    Goal { ..to_reach(F64(high), name, kept, supplies, scale), cost_over: cost_when_due },
  ]
}

// The target, moved a little if it sits on a limit, where any rounding could cross that. Nothing
// can round to below zero.
fn aim_within(range: Range) -> F64 {
  if range.target == 0 { return 0.0 }
  room = F64(range.high.units - range.low.units) / 20.0
  F64(range.target.units).clamp(F64(range.low.units) + room, F64(range.high.units) - room)
}

// A mixture has `ng_per_ml` when the nanograms that the pours have beyond it make up for those that
// the kept liquid lacks. That's linear in the pours, though the concentration itself isn't.
fn to_reach(ng_per_ml: F64, name: Name, kept: Liquid, supplies: [Supply], scale: F64) -> Goal {
  strengths = supplies.map(supply => F64(supply.mg_per_l.get(name)?.units else 0))
  Goal {
    weights: strengths.map(strength => (strength - ng_per_ml) / scale),
    aim: (ng_per_ml * F64(kept.ml) - F64(kept.amount(name))) / scale,
  }
}
