// The rules for accepting a recipe, beyond those of its type. They're checked in the order of their
// refusals, and only as a recipe is saved.
import error
import server/db { Tx }
import ./advice
import ./lookup { supplies_of }
import ./recipe { Recipe }
import ./supply { Supply, has_ranges_for }
import ./units { Volume }

pub fn check_recipe(edit tx: Tx, recipe: Recipe, capacity_ml: Volume) {
  claim if succeeds {
    any supplies_of(_, asked) returned supplies {
      identical(asked, recipe)
        and has_ranges_for(recipe, supplies)
        and advice.fresh_fill(capacity_ml, recipe, supplies) is not none
    }
  }

  lookup.require_ingredients(edit tx, recipe.ranges.keys() + recipe.consumption.keys())
  if recipe.level.target_ml > capacity_ml {
    fail error.new(422, "the target level is more than the tank holds", code: "level_too_high")
  }

  for name, _ in recipe.pour_step_ml {
    if not recipe.supplies.has(name) {
      fail error.with_field(error.new(422, "isn't one of the supplies", code: "not_a_supply"), name)
    }
  }

  supplies = supplies_of(edit tx, recipe)
  require_ranges(recipe, supplies)

  // So there's always something safe to recommend, however bad the bath gets.
  if advice.fresh_fill(capacity_ml, recipe, supplies) is none {
    fail error.new(
      422,
      "no mix of the supplies was found that's near the targets",
      code: "no_fresh_fill",
    )
  }
}

// Only the ranges limit what's recommended, so an ingredient with none would be poured like water.
fn require_ranges(recipe: Recipe, supplies: [Supply]) {
  claim succeeds == has_ranges_for(recipe, supplies)

  for supply in supplies {
    for ingredient, level in supply.mg_per_l {
      if level > 0 and not recipe.ranges.has(ingredient) {
        refusal =
          error.new(422, "the supply holds this ingredient, so it needs a range", code: "no_range")
        fail error.with_field(refusal, "{supply.name}.{ingredient}")
      }
    }
  }
}
