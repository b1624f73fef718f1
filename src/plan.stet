// A way to replenish a bath, and the exact check that decides whether it may be recommended.
import ./bath { Bath, Pour, all_together, poured_ng }
import ./liquid { Liquid }
import ./recipe { is_near_targets }
import ./units { Milliliters, Name }

// First drain, and then add all of the pours.
pub data Plan { drain_ml: Milliliters = 0, add: List<Pour> = [] }

spec fn ml_after(plan: Plan, liquid: Liquid) -> Int {
  liquid.ml - plan.drain_ml + plan.add.sum(pour => pour.ml)
}

spec fn ng_after(plan: Plan, liquid: Liquid, name: Name) -> Int {
  drained = if liquid.ml == 0 { 0 } else { liquid.amount(name) * plan.drain_ml / liquid.ml }
  liquid.amount(name) - drained + plan.add.sum(pour => poured_ng(pour, name))
}

// The bath has what the plan drains, has room for what it adds, and ends wholly in range.
spec fn is_safe(plan: Plan, bath: Bath) -> Bool {
  ml = ml_after(plan, bath.liquid)
  plan.drain_ml <= bath.liquid.ml
    and bath.recipe.level.low_ml <= ml <= bath.capacity_ml
    and every name, range in bath.recipe.ranges {
      range.low.units * ml <= ng_after(plan, bath.liquid, name) <= range.high.units * ml
    }
}

spec fn leaves_nothing_due(plan: Plan, bath: Bath) -> Bool {
  ml = ml_after(plan, bath.liquid)
  is_near_targets(bath.recipe, ml, name => ng_after(plan, bath.liquid, name))
}

// What's asked of every plan: it's safe, and does enough that the bath isn't due again at once.
pub spec fn is_safe_and_enough(plan: Plan, bath: Bath) -> Bool {
  is_safe(plan, bath) and leaves_nothing_due(plan, bath)
}

// The check that runs, on each plan that's proposed or rounded.
pub fn Plan.settles(self, bath: Bath) -> Bool {
  claim result == is_safe_and_enough(self, bath)

  if @drain_ml > bath.liquid.ml { return false }
  after = @followed(bath.liquid)
  after.ml <= bath.capacity_ml and bath.recipe.drifts(after).is_empty()
}

fn Plan.followed(self, liquid: Liquid) -> Liquid {
  require @drain_ml <= liquid.ml
  claim result.ml == ml_after(self, liquid)
  claim every name: Name { result.amount(name) == ng_after(self, liquid, name) }

  var after = liquid
  _ = after.draw(@drain_ml)
  after.mix_in(all_together(@add))
  after
}
