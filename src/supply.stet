// The solutions that a recipe allows a recommendation to pour.
import ./bath { Pour }
import ./recipe { Recipe }
import ./units { Concentrations, Name }

pub data Supply { name: Name, mg_per_l: Concentrations }

pub spec fn has_ranges_for(recipe: Recipe, supplies: [Supply]) -> Bool {
  every supply in supplies {
    every name, level in supply.mg_per_l { level == 0 or recipe.ranges.has(name) }
  }
}

// Whether one top-up could record the pours, and they hold what the check took them to.
pub spec fn is_from_supplies(pours: [Pour], supplies: [Supply]) -> Bool {
  pours.size <= supplies.size and every pour in pours {
    any supply in supplies {
      supply.name == pour.solution and identical(supply.mg_per_l, pour.mg_per_l)
    }
  }
}

// `amounts` has the milliliters of each supply.
pub fn pours_of(amounts: [Int], supplies: [Supply]) -> List<Pour> {
  require amounts.size == supplies.size
  claim is_from_supplies(result, supplies)

  var pours = List<Pour>()
  for i, amount in amounts {
    if amount == 0 { continue }
    pours.push(Pour { solution: supplies[i].name, mg_per_l: supplies[i].mg_per_l, ml: amount })
  }

  pours
}
