// Rounds a plan's pours to amounts that an operator can measure. Rounding changes what ends up in
// the bath, so each rounded plan is checked again.
import ./bath { Bath, Pour }
import ./plan { Plan, is_safe_and_enough }
import ./recipe { PourStep, Recipe }
import ./units { Milliliters, Volume, max_ml }

// Each pour goes to the nearest multiple of its pour step, unless the plan then wouldn't settle the
// bath.
pub fn in_pour_steps(exact: Plan, bath: Bath) -> Plan {
  proved require is_safe_and_enough(exact, bath)
  claim is_safe_and_enough(result, bath)
  claim changes_only_amounts(exact, result)
  claim if bath.recipe.pour_step_ml.is_empty() { identical(result, exact) }
  claim if to_nearest(exact, bath.recipe) is some(plan) {
    if is_safe_and_enough(plan, bath) { identical(result, plan) }
  }

  if to_nearest(exact, bath.recipe) is some(plan) and plan.settles(bath) { return plan }
  as_far_as_it_settles(exact, bath)
}

// The drain is the same, and there's no new pour.
pub spec fn changes_only_amounts(before: Plan, after: Plan) -> Bool {
  after.drain_ml == before.drain_ml
    and after.add.size <= before.add.size
    and every pour in after.add {
      any was in before.add {
        was.solution == pour.solution and identical(was.mg_per_l, pour.mg_per_l)
      }
    }
}

spec fn rounded_ml(pour: Pour, recipe: Recipe) -> Int {
  step = recipe.pour_step_ml.get(pour.solution) else 1
  over = pour.ml % step
  if 2 * over < step { pour.ml - over } else { pour.ml - over + step }
}

fn to_nearest(exact: Plan, recipe: Recipe) -> Plan? {
  claim (result is none) == exact.add.any(pour => rounded_ml(pour, recipe) > max_ml)
  claim if result is some(plan) {
    kept = exact.add.filter(pour => rounded_ml(pour, recipe) > 0)
    plan.add.map(pour => pour.solution) == kept.map(pour => pour.solution)
      and plan.add.map(pour => pour.ml) == kept.map(pour => rounded_ml(pour, recipe))
  }

  with_amounts(exact, exact.add.map(pour => nearest_multiple(pour.ml, pour_step_of(pour, recipe))))
}

// Each pour in turn goes to its nearest multiple, or else to the one on its other side. If the plan
// would settle the bath with neither, that pour stays as it is.
fn as_far_as_it_settles(exact: Plan, bath: Bath) -> Plan {
  var best = exact, amounts: List<Milliliters> = exact.add.map(pour => pour.ml)
  for i, pour in exact.add {
    step = pour_step_of(pour, bath.recipe)
    if pour.ml % step == 0 { continue }

    nearest = nearest_multiple(pour.ml, step)
    other = if nearest > pour.ml { nearest - step } else { nearest + step }
    for ml in [nearest, other] {
      var tried = amounts
      tried[i] = ml
      if with_amounts(exact, tried) is some(plan) and plan.settles(bath) {
        (best, amounts) = (plan, tried)
        break
      }
    }
  }

  best
}

fn pour_step_of(pour: Pour, recipe: Recipe) -> PourStep {
  recipe.pour_step_ml.get(pour.solution) else 1
}

// Halves go up.
fn nearest_multiple(ml: Volume, step: PourStep) -> Milliliters {
  claim result % step == 0 and -step < 2 * (result - ml) <= step

  (ml + step / 2) / step * step
}

// The plan with these amounts for its pours, and without those of 0. It's none if an amount is more
// than any tank holds.
fn with_amounts(plan: Plan, amounts: [Milliliters]) -> Plan? {
  require amounts.size == plan.add.size
  claim if result is some(changed) { changes_only_amounts(plan, changed) }

  var add = List<Pour>()
  for i, ml in amounts {
    if ml > 0 { add.push(Pour { ..plan.add[i], ml: try Volume.of(ml) }) }
  }

  Plan { drain_ml: plan.drain_ml, add }
}
