// Decides what to do about a bath. The solver proposes what to add after each size of drain, from
// none upward, and the first plan that passes the exact check is the one recommended, with its
// pours rounded to the recipe's steps.
import json { Json }
import ./bath { Bath, Pour, poured_ng }
import ./goals { Goal }
import ./liquid { Liquid, has_no_residue }
import ./plan { Plan, is_safe, leaves_nothing_due }
import ./recipe { Level, Range, Recipe, is_in_range, is_near_targets }
import ./rounding { in_steps }
import ./units { Concentrations, Milliliters, Name, Volume }

pub data Supply { name: Name, mg_per_l: Concentrations }

pub type Action = nothing | dose | partial_replacement | fresh_fill
pub Action is Json

pub data Advice { action: Action, plan: Plan }

// Partial replacements go up in steps, so that one leaves some room before the next is due.
const drain_step_percent = 5
const last_step = 100 / drain_step_percent

// The drain to try at a step: none, 5%, 10% and so on, up to what the recipe allows.
fn drain_at(step: Int, bath: Bath) -> Milliliters {
  require 0 <= step <= last_step
  claim result == min(
    (bath.liquid.ml * 5 * step + 99) / 100,
    bath.liquid.ml * bath.recipe.max_drain_percent / 100,
  )

  most_ml = bath.liquid.ml * bath.recipe.max_drain_percent / 100
  min((bath.liquid.ml * step * drain_step_percent).ceil_div(100), most_ml)
}

spec fn is_named_for_its_drain(advice: Advice, bath: Bath) -> Bool {
  drain_ml = advice.plan.drain_ml
  match advice.action {
    :nothing => drain_ml == 0
    :dose => drain_ml == 0 and bath.liquid.ml > 0
    :partial_replacement => 0 < drain_ml < bath.liquid.ml
    :fresh_fill => drain_ml == bath.liquid.ml
  }
}

// Whether one top-up could record the pours, and they hold what the check took them to.
spec fn is_from_supplies(pours: [Pour], supplies: [Supply]) -> Bool {
  pours.size <= supplies.size and every pour in pours {
    any supply in supplies {
      supply.name == pour.solution and identical(supply.mg_per_l, pour.mg_per_l)
    }
  }
}

pub spec fn has_ranges_for(recipe: Recipe, supplies: [Supply]) -> Bool {
  every supply in supplies {
    every name, level in supply.mg_per_l { level == 0 or recipe.ranges.has(name) }
  }
}

pub fn advise(bath: Bath, supplies: [Supply]) -> Advice? {
  // Whatever the tank holds, there's advice if its recipe has a fresh fill.
  claim if fresh_fill(bath.capacity_ml, bath.recipe, supplies) is not none
      and has_no_residue(bath.liquid) {
    result is not none
  }

  claim if result is some(advice) {
    if advice.action == :nothing {
      is_in_range(bath.liquid, bath.recipe)
        and advice.plan.drain_ml == 0
        and advice.plan.add.is_empty()
    } else {
      is_safe(advice.plan, bath)
    }
  }

  claim (result?.action == :nothing)
    == is_near_targets(bath.recipe, bath.liquid.ml, name => bath.liquid.amount(name))

  claim if result is some(advice) {
    is_named_for_its_drain(advice, bath) and is_from_supplies(advice.plan.add, supplies)
  }

  // Nothing is poured that no range limits, unless the recipe is from before those were refused.
  claim if result is some(advice) and has_ranges_for(bath.recipe, supplies) {
    every pour in advice.plan.add {
      every name: Name { poured_ng(pour, name) == 0 or bath.recipe.ranges.has(name) }
    }
  }

  // Following it leaves nothing due, whatever the pour steps are.
  claim if result is some(advice) {
    advice.action == :nothing or leaves_nothing_due(advice.plan, bath)
  }

  // The plan is the solver's, in the recipe's steps.
  claim if result is some(advice) and advice.action != :nothing {
    drain_ml = advice.plan.drain_ml
    add = if advice.action == :fresh_fill {
      fresh_fill(bath.capacity_ml, bath.recipe, supplies)
    } else {
      plan_for(bath, supplies, drain_ml)?.add
    }

    add is some(exact) and identical(advice.plan, in_steps(Plan { drain_ml, add: exact }, bath))
  }

  // No bath is thrown away for which a smaller drain was found to work.
  claim if result is some(advice) {
    every step in 0..=last_step {
      tried_ml = drain_at(step, bath)
      if tried_ml < advice.plan.drain_ml { plan_for(bath, supplies, tried_ml) is none }
    }
  }

  claim if result is some(advice) and advice.action != :fresh_fill {
    100 * advice.plan.drain_ml <= bath.recipe.max_drain_percent * bath.liquid.ml
  }

  if bath.recipe.drifts(bath.liquid).is_empty() {
    return Advice { action: :nothing, plan: Plan {} }
  }

  for step in 0..=bath.recipe.max_drain_percent.ceil_div(drain_step_percent) {
    drain_ml = drain_at(step, bath)
    if drain_ml == bath.liquid.ml { break }

    if plan_for(bath, supplies, drain_ml) is some(plan) {
      action: Action = if drain_ml == 0 { :dose } else { :partial_replacement }
      return Advice { action, plan: in_steps(plan, bath) }
    }
  }

  add = try fresh_fill(bath.capacity_ml, bath.recipe, supplies)
  plan = Plan { drain_ml: bath.liquid.ml, add }
  if plan.settles(bath) { Advice { action: :fresh_fill, plan: in_steps(plan, bath) } } else { none }
}

// What to pour into an empty tank. A search can run out of tries, and a stored recipe may have been
// accepted for a fill that only `one_at_a_time` finds.
pub fn fresh_fill(capacity_ml: Volume, recipe: Recipe, supplies: [Supply]) -> List<Pour>? {
  // No fill is missed that any of the methods would find.
  claim every method: Method {
    found = plan_by(method, Bath { capacity_ml, recipe, liquid: Liquid {} }, supplies, 0)
    if found is not none { result is not none }
  }

  empty = Bath { capacity_ml, recipe, liquid: Liquid {} }
  (plan_for(empty, supplies, 0) else plan_by(:one_at_a_time, empty, supplies, 0))?.add
}

fn plan_for(bath: Bath, supplies: [Supply], drain_ml: Milliliters) -> Plan? {
  plan_by(:all_at_once, bath, supplies, drain_ml) else plan_by(:search, bath, supplies, drain_ml)
}

fn plan_by(method: Method, bath: Bath, supplies: [Supply], drain_ml: Milliliters) -> Plan? {
  claim if result is some(plan) { is_safe(plan, bath) and plan.drain_ml == drain_ml }
  claim if result is some(plan) {
    leaves_nothing_due(plan, bath) and is_from_supplies(plan.add, supplies)
  }

  plan = Plan { drain_ml, add: pours_of(try propose(method, bath, supplies, drain_ml), supplies) }
  if plan.settles(bath) { plan } else { none }
}

fn pours_of(amounts: [Int], supplies: [Supply]) -> List<Pour> {
  require amounts.size == supplies.size
  claim is_from_supplies(result, supplies)

  var pours = List<Pour>()
  for i, amount in amounts {
    if amount == 0 { continue }
    pours.push(Pour { solution: supplies[i].name, mg_per_l: supplies[i].mg_per_l, ml: amount })
  }

  pours
}

// ## Proposing

// How the pours are brought to whole milliliters. The first is quick, and nearly always enough.
type Method = all_at_once | one_at_a_time | search

// The solver aims at the targets, but gives any of that up to stay within the limits.
const cost_past_limit = 10_000.0

// The other limits have some room behind them, and the brim has none.
const cost_past_brim = 100.0 * cost_past_limit

// A search may give up all of that, to keep to the exact limits at which a bath is due.
const cost_when_due = 100.0 * cost_past_brim

// The solver's other limits are a little inside those, to leave room for rounding.
fn inside(limit: Int, target: Int) -> F64 { F64(target) + 0.9 * F64(limit - target) }

// The milliliters of each supply.
fn propose(method: Method, bath: Bath, supplies: [Supply], drain_ml: Milliliters) -> List<Int>? {
  var kept = bath.liquid
  _ = kept.draw(drain_ml)

  // The names are sorted, so that the order in which a recipe lists them can't change the answer.
  (count, most) = (supplies.size, bath.capacity_ml)
  var wanted = level_goals(bath, kept.ml, count), limits = level_limits(bath, kept.ml, count)
  for name in bath.recipe.ranges.keys().sorted() {
    wanted += ingredient_goals(bath.recipe, name, kept, supplies)
    limits += ingredient_limits(bath.recipe, name, kept, supplies)
  }

  match method {
    :all_at_once => goals.best_amounts(wanted, count, most)
    :one_at_a_time => goals.amounts_one_at_a_time(wanted, count, most)
    :search => goals.search(wanted, limits, count, most, amounts => {
      Plan { drain_ml, add: pours_of(amounts, supplies) }.settles(bath)
    })
  }
}

// Being a tenth under the target level costs 1. Being over it costs much less, so that a dose uses
// the tank's spare room to bring the ingredients nearer to their targets.
fn level_goals(bath: Bath, kept_ml: Milliliters, count: Size) -> List<Goal> {
  level = bath.recipe.level.narrowed(bath.recipe.act_at_percent)
  least_ml = inside(level.low_ml, level.target_ml)
  [
    Goal {
      ..to_fill(F64(level.target_ml), level, kept_ml, count),
      cost_under: 1.0,
      cost_over: 0.1,
    },
    Goal { ..to_fill(least_ml, level, kept_ml, count), cost_under: cost_past_limit },
    Goal { ..to_fill(F64(bath.capacity_ml), level, kept_ml, count), cost_over: cost_past_brim },
  ]
}

fn level_limits(bath: Bath, kept_ml: Milliliters, count: Size) -> List<Goal> {
  level = bath.recipe.level.narrowed(bath.recipe.act_at_percent)
  [
    Goal { ..to_fill(F64(level.low_ml), level, kept_ml, count), cost_under: cost_when_due },
    Goal { ..to_fill(F64(bath.capacity_ml), level, kept_ml, count), cost_over: cost_when_due },
  ]
}

fn to_fill(ml: F64, level: Level, kept_ml: Milliliters, count: Size) -> Goal {
  scale = F64(level.target_ml) / 10.0
  Goal { weights: List.filled(count, 1.0 / scale), aim: (ml - F64(kept_ml)) / scale }
}

// Missing the target by the width of the narrowed range costs 1.
fn scale_of(range: Range, level: Level) -> F64 {
  F64(max(range.high.units - range.low.units, 1)) * F64(level.target_ml)
}

fn ingredient_goals(recipe: Recipe, name: Name, kept: Liquid, supplies: [Supply]) -> List<Goal> {
  range = recipe.ranges[name].narrowed(recipe.act_at_percent)
  (low, target, high) = (range.low.units, range.target.units, range.high.units)
  scale = scale_of(range, recipe.level)
  [
    Goal {
      ..to_reach(aim_within(range), name, kept, supplies, scale),
      cost_under: 1.0,
      cost_over: 1.0,
    },
    Goal {
      ..to_reach(inside(low, target), name, kept, supplies, scale),
      cost_under: cost_past_limit,
    },
    Goal {
      ..to_reach(inside(high, target), name, kept, supplies, scale),
      cost_over: cost_past_limit,
    },
  ]
}

fn ingredient_limits(recipe: Recipe, name: Name, kept: Liquid, supplies: [Supply]) -> List<Goal> {
  range = recipe.ranges[name].narrowed(recipe.act_at_percent)
  (low, high) = (range.low.units, range.high.units)
  scale = scale_of(range, recipe.level)
  [
    Goal { ..to_reach(F64(low), name, kept, supplies, scale), cost_under: cost_when_due },
    Goal { ..to_reach(F64(high), name, kept, supplies, scale), cost_over: cost_when_due },
  ]
}

// The target, moved a little if it sits on a limit, where any rounding could cross that. Nothing
// can round to below zero.
fn aim_within(range: Range) -> F64 {
  if range.target == 0 { return 0.0 }
  room = F64(range.high.units - range.low.units) / 20.0
  F64(range.target.units).clamp(F64(range.low.units) + room, F64(range.high.units) - room)
}

// A mixture has `ng_per_ml` when the nanograms that the pours have beyond it make up for those that
// the kept liquid lacks. That's linear in the pours, though the concentration itself isn't.
fn to_reach(ng_per_ml: F64, name: Name, kept: Liquid, supplies: [Supply], scale: F64) -> Goal {
  strengths = supplies.map(supply => F64(supply.mg_per_l.get(name)?.units else 0))
  Goal {
    weights: strengths.map(strength => (strength - ng_per_ml) / scale),
    aim: (ng_per_ml * F64(kept.ml) - F64(kept.amount(name))) / scale,
  }
}
