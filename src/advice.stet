// Decides what to do about a bath. The solver proposes what to add after each size of drain, from
// none upward, and the first plan that passes the exact check is the one recommended.
import json { Json }
import ./bath { Bath, Pour }
import ./goals { Goal }
import ./liquid { Liquid }
import ./plan { Plan, is_safe }
import ./recipe { Range, Recipe, is_in_range }
import ./units { Concentrations, Milliliters, Name }

pub data Supply { name: Name, mg_per_l: Concentrations }

pub type Action = nothing | dose | partial_replacement | fresh_fill
pub Action is Json

pub data Advice { action: Action, plan: Plan }

// Partial replacements go up in steps, so that one leaves some room before the next is due.
const drain_step_percent = 5

// It's none only if `fresh_fill` is.
pub fn advise(bath: Bath, supplies: [Supply]) -> Advice? {
  claim if result is some(advice) {
    if advice.action == :nothing {
      is_in_range(bath.liquid, bath.recipe)
        and advice.plan.drain_ml == 0
        and advice.plan.add.is_empty()
    } else {
      is_safe(advice.plan, bath)
    }
  }

  claim if result is some(advice) and advice.action != :fresh_fill {
    100 * advice.plan.drain_ml <= bath.recipe.max_drain_percent * bath.liquid.ml
  }

  if bath.recipe.drifts(bath.liquid).is_empty() {
    return Advice { action: :nothing, plan: Plan {} }
  }

  most = bath.recipe.max_drain_percent
  most_ml = bath.liquid.ml * most / 100
  for step in 0..=most.ceil_div(drain_step_percent) {
    drain_ml = min((bath.liquid.ml * step * drain_step_percent).ceil_div(100), most_ml)
    if drain_ml == bath.liquid.ml { break }

    if plan_for(bath, supplies, drain_ml) is some(plan) {
      return Advice { action: if drain_ml == 0 { :dose } else { :partial_replacement }, plan }
    }
  }

  Advice { action: :fresh_fill, plan: try fresh_fill(bath, supplies) }
}

// Whether there is one doesn't depend on what the tank holds now.
pub fn fresh_fill(bath: Bath, supplies: [Supply]) -> Plan? {
  plan_for(bath, supplies, bath.liquid.ml)
}

fn plan_for(bath: Bath, supplies: [Supply], drain_ml: Milliliters) -> Plan? {
  claim if result is some(plan) { is_safe(plan, bath) and plan.drain_ml == drain_ml }

  plan = Plan { drain_ml, add: propose(bath, supplies, drain_ml) }
  if plan.settles(bath) { plan } else { none }
}

// ## Proposing

// The solver aims at the targets, but gives any of that up to stay within the limits.
const cost_past_limit = 10_000.0

// The other limits have some room behind them, and the brim has none.
const cost_past_brim = 100.0 * cost_past_limit

// The solver's limits are a little inside those at which a bath is due, to leave room for rounding.
fn inside(limit: Int, target: Int) -> F64 { F64(target) + 0.9 * F64(limit - target) }

fn propose(bath: Bath, supplies: [Supply], drain_ml: Milliliters) -> List<Pour> {
  var kept = bath.liquid
  _ = kept.draw(drain_ml)

  // The names are sorted, so that the order in which a recipe lists them can't change the answer.
  var wanted = level_goals(bath, kept.ml, supplies.size)
  for name in bath.recipe.ranges.keys().sorted() {
    wanted += ingredient_goals(bath.recipe, name, kept, supplies)
  }

  var pours = List<Pour>()
  for i, amount in goals.best_amounts(wanted, supplies.size, bath.capacity_ml) {
    if amount == 0 { continue }
    pours.push(Pour { solution: supplies[i].name, mg_per_l: supplies[i].mg_per_l, ml: amount })
  }

  pours
}

// Being a tenth under the target level costs 1. Being over it costs much less, so that a dose uses
// the tank's spare room to bring the ingredients nearer to their targets.
fn level_goals(bath: Bath, kept_ml: Milliliters, count: Size) -> List<Goal> {
  level = bath.recipe.level.narrowed(bath.recipe.act_at_percent)
  scale = F64(level.target_ml) / 10.0
  weights = List.filled(count, 1.0 / scale)
  least_to_add = inside(level.low_ml, level.target_ml) - F64(kept_ml)
  [
    Goal { weights, aim: F64(level.target_ml - kept_ml) / scale, cost_under: 1.0, cost_over: 0.1 },
    Goal { weights, aim: least_to_add / scale, cost_under: cost_past_limit },
    Goal { weights, aim: F64(bath.capacity_ml - kept_ml) / scale, cost_over: cost_past_brim },
  ]
}

// Missing the target by the width of the narrowed range costs 1.
fn ingredient_goals(recipe: Recipe, name: Name, kept: Liquid, supplies: [Supply]) -> List<Goal> {
  range = recipe.ranges[name].narrowed(recipe.act_at_percent)
  (low, target, high) = (range.low.units, range.target.units, range.high.units)
  scale = F64(max(high - low, 1)) * F64(recipe.level.target_ml)
  [
    Goal {
      ..to_reach(aim_within(range), name, kept, supplies, scale),
      cost_under: 1.0,
      cost_over: 1.0,
    },
    Goal {
      ..to_reach(inside(low, target), name, kept, supplies, scale),
      cost_under: cost_past_limit,
    },
    Goal {
      ..to_reach(inside(high, target), name, kept, supplies, scale),
      cost_over: cost_past_limit,
    },
  ]
}

// The target, moved a little if it sits on a limit, where any rounding could cross that. Nothing
// can round to below zero.
fn aim_within(range: Range) -> F64 {
  if range.target == 0 { return 0.0 }
  room = F64(range.high.units - range.low.units) / 20.0
  F64(range.target.units).clamp(F64(range.low.units) + room, F64(range.high.units) - room)
}

// A mixture has `ng_per_ml` when the nanograms that the pours have beyond it make up for those that
// the kept liquid lacks. That's linear in the pours, though the concentration itself isn't.
fn to_reach(ng_per_ml: F64, name: Name, kept: Liquid, supplies: [Supply], scale: F64) -> Goal {
  strengths = supplies.map(supply => F64(supply.mg_per_l.get(name)?.units else 0))
  Goal {
    weights: strengths.map(strength => (strength - ng_per_ml) / scale),
    aim: (ng_per_ml * F64(kept.ml) - F64(kept.amount(name))) / scale,
  }
}
