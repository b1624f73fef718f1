// Rounds a plan's pours to amounts that an operator can measure. Rounding changes what ends up in
// the bath, so each rounded plan is checked again.
import ./bath { Bath, Pour }
import ./plan { Plan }
import ./recipe { PourStep, Recipe }
import ./units { Milliliters, Volume }

fn step_of(pour: Pour, recipe: Recipe) -> PourStep { recipe.pour_step_ml.get(pour.solution) else 1 }

// Halves go up.
fn nearest_multiple(ml: Volume, step: PourStep) -> Milliliters { (ml + step / 2) / step * step }

// The plan with these amounts for its pours, and without those of 0. It's none if an amount is more
// than any tank holds.
fn with_amounts(plan: Plan, amounts: [Milliliters]) -> Plan? {
  require amounts.size == plan.add.size

  var add = List<Pour>()
  for i, ml in amounts {
    if ml > 0 { add.push(Pour { ..plan.add[i], ml: try Volume.of(ml) }) }
  }

  Plan { drain_ml: plan.drain_ml, add }
}

// Each pour goes to the nearest multiple of its step, unless that would be unsafe.
pub fn in_steps(exact: Plan, bath: Bath) -> Plan {
  nearest = exact.add.map(pour => nearest_multiple(pour.ml, step_of(pour, bath.recipe)))
  if with_amounts(exact, nearest) is some(plan) and plan.is_safe_for(bath) { return plan }
  as_far_as_it_settles(exact, bath)
}

// Each pour in turn goes to its nearest multiple, or else to the one on its other side. If the plan
// would settle the bath with neither, that pour stays as it is.
fn as_far_as_it_settles(exact: Plan, bath: Bath) -> Plan {
  var best = exact, amounts: List<Milliliters> = exact.add.map(pour => pour.ml)
  for i, pour in exact.add {
    step = step_of(pour, bath.recipe)
    if pour.ml % step == 0 { continue }

    nearest = nearest_multiple(pour.ml, step)
    other = if nearest > pour.ml { nearest - step } else { nearest + step }
    for ml in [nearest, other] {
      var tried = amounts
      tried[i] = ml
      if with_amounts(exact, tried) is some(plan) and plan.settles(bath) {
        (best, amounts) = (plan, tried)
        break
      }
    }
  }

  best
}
