// Decides what to do about a bath. After each size of drain, from none upward, the solver in
// proposal.stet proposes what to add. The first plan that passes the exact check in plan.stet is
// the one recommended, with its pours rounded to the recipe's pour steps.
import json { Json }
import ./bath { Bath, Pour, poured_ng }
import ./liquid { Liquid, has_no_residue }
import ./plan { Plan, is_safe_and_enough }
import ./proposal { Method, propose }
import ./recipe { Recipe, is_in_range, is_near_targets }
import ./rounding { in_pour_steps }
import ./supply { Supply, has_ranges_for, is_from_supplies, pours_of }
import ./units { Milliliters, Name, Volume }

pub type Action = nothing | dose | partial_replacement | fresh_fill
pub Action is Json

pub data Advice { action: Action, plan: Plan }

// The drains that are tried go up by this much, so that a partial replacement leaves some room
// before the next is due.
const drain_percent_per_attempt = 5
const last_attempt = 100 / drain_percent_per_attempt

// The drain for each attempt: none, 5%, 10% and so on, up to what the recipe allows.
fn drain_at(attempt: Int, bath: Bath) -> Milliliters {
  require 0 <= attempt <= last_attempt
  claim result == min(
    (bath.liquid.ml * 5 * attempt + 99) / 100,
    bath.liquid.ml * bath.recipe.max_drain_percent / 100,
  )

  most_ml = bath.liquid.ml * bath.recipe.max_drain_percent / 100
  min((bath.liquid.ml * attempt * drain_percent_per_attempt).ceil_div(100), most_ml)
}

spec fn is_named_for_its_drain(advice: Advice, bath: Bath) -> Bool {
  drain_ml = advice.plan.drain_ml
  match advice.action {
    :nothing => drain_ml == 0
    :dose => drain_ml == 0 and bath.liquid.ml > 0
    :partial_replacement => 0 < drain_ml < bath.liquid.ml
    :fresh_fill => drain_ml == bath.liquid.ml
  }
}

pub fn advise(bath: Bath, supplies: [Supply]) -> Advice? {
  // Whatever the tank holds, there's advice if its recipe has a fresh fill.
  claim if fresh_fill(bath.capacity_ml, bath.recipe, supplies) is not none
      and has_no_residue(bath.liquid) {
    result is not none
  }

  // Following it leaves the bath in range with nothing due, whatever the pour steps are.
  claim if result is some(advice) {
    if advice.action == :nothing {
      is_in_range(bath.liquid, bath.recipe)
        and advice.plan.drain_ml == 0
        and advice.plan.add.is_empty()
    } else {
      is_safe_and_enough(advice.plan, bath)
    }
  }

  claim (result?.action == :nothing)
    == is_near_targets(bath.recipe, bath.liquid.ml, name => bath.liquid.amount(name))

  claim if result is some(advice) {
    is_named_for_its_drain(advice, bath) and is_from_supplies(advice.plan.add, supplies)
  }

  // Nothing is poured that no range limits, unless the recipe is from before those were refused.
  claim if result is some(advice) and has_ranges_for(bath.recipe, supplies) {
    every pour in advice.plan.add {
      every name: Name { poured_ng(pour, name) == 0 or bath.recipe.ranges.has(name) }
    }
  }

  // The plan is the solver's, in the recipe's pour steps.
  claim if result is some(advice) and advice.action != :nothing {
    drain_ml = advice.plan.drain_ml
    add = if advice.action == :fresh_fill {
      fresh_fill(bath.capacity_ml, bath.recipe, supplies)
    } else {
      plan_for(bath, supplies, drain_ml)?.add
    }

    add is some(exact)
      and identical(advice.plan, in_pour_steps(Plan { drain_ml, add: exact }, bath))
  }

  // No bath is thrown away for which a smaller drain was found to work.
  claim if result is some(advice) {
    every attempt in 0..=last_attempt {
      tried_ml = drain_at(attempt, bath)
      if tried_ml < advice.plan.drain_ml { plan_for(bath, supplies, tried_ml) is none }
    }
  }

  claim if result is some(advice) and advice.action != :fresh_fill {
    100 * advice.plan.drain_ml <= bath.recipe.max_drain_percent * bath.liquid.ml
  }

  if bath.recipe.drifts(bath.liquid).is_empty() {
    return Advice { action: :nothing, plan: Plan {} }
  }

  for attempt in 0..=bath.recipe.max_drain_percent.ceil_div(drain_percent_per_attempt) {
    drain_ml = drain_at(attempt, bath)
    if drain_ml == bath.liquid.ml { break }

    if plan_for(bath, supplies, drain_ml) is some(plan) {
      action: Action = if drain_ml == 0 { :dose } else { :partial_replacement }
      return Advice { action, plan: in_pour_steps(plan, bath) }
    }
  }

  add = try fresh_fill(bath.capacity_ml, bath.recipe, supplies)
  plan = Plan { drain_ml: bath.liquid.ml, add }
  if plan.settles(bath) {
    Advice { action: :fresh_fill, plan: in_pour_steps(plan, bath) }
  } else {
    none
  }
}

// What to pour into an empty tank. A search can run out of tries, and a stored recipe may have been
// accepted for a fill that only `one_at_a_time` finds.
pub fn fresh_fill(capacity_ml: Volume, recipe: Recipe, supplies: [Supply]) -> List<Pour>? {
  // No fill is missed that any of the methods would find.
  claim every method: Method {
    found = plan_by(method, Bath { capacity_ml, recipe, liquid: Liquid {} }, supplies, 0)
    if found is not none { result is not none }
  }

  empty = Bath { capacity_ml, recipe, liquid: Liquid {} }
  (plan_for(empty, supplies, 0) else plan_by(:one_at_a_time, empty, supplies, 0))?.add
}

fn plan_for(bath: Bath, supplies: [Supply], drain_ml: Milliliters) -> Plan? {
  plan_by(:all_at_once, bath, supplies, drain_ml) else plan_by(:search, bath, supplies, drain_ml)
}

fn plan_by(method: Method, bath: Bath, supplies: [Supply], drain_ml: Milliliters) -> Plan? {
  claim if result is some(plan) { is_safe_and_enough(plan, bath) }
  claim if result is some(plan) {
    plan.drain_ml == drain_ml and is_from_supplies(plan.add, supplies)
  }

  plan = Plan { drain_ml, add: pours_of(try propose(method, bath, supplies, drain_ml), supplies) }
  if plan.settles(bath) { plan } else { none }
}
