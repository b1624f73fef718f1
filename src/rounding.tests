import ./liquid { Liquid }
import ./recipe { Level, Range }
import ./units { Concentration, Name, max_ml }

test "half of a pour step rounds up, and anything less rounds down" {
  expect [1, 249, 250, 500, 749, 750].map(ml => nearest_multiple(ml, 500))
    == [0, 0, 500, 500, 500, 1000]
  expect [2, 3, 7, 8].map(ml => nearest_multiple(ml, 5)) == [0, 5, 5, 10]
}

// It's in a tank of 10 liters, and is due under 8000 mL, or outside 90 to 110 mg/L of "shine".
fn bath_of(
  ml: Milliliters,
  shine: Concentration,
  water_step: PourStep,
  shine_step: PourStep = 1,
) -> Bath {
  recipe = Recipe {
    level: Level { low_ml: 7000, target_ml: 9000 },
    drag_out_ml_per_wafer: 0,
    ranges: Map.of_pairs([("shine", Range { low: 80, target: 100, high: 120 })]),
    pour_step_ml: Map.of_pairs([("water", water_step), ("shine", shine_step)]),
  }

  Bath { capacity_ml: 10_000, recipe, liquid: Liquid.of(ml, Map.of_pairs([("shine", shine)])) }
}

// Each milliliter of "shine" is 10 mg.
fn rounded(bath: Bath, amounts: [(Name, Volume)]) -> Text {
  add = amounts.map(((solution, ml)) => {
    strength: Concentration = if solution == "shine" { 10_000 } else { 0 }
    Pour { solution, mg_per_l: Map.of_pairs([("shine", strength)]), ml }
  })

  expect Plan { add }.settles(bath)
  in_pour_steps(Plan { add }, bath).add.map(pour => "{pour.solution} {pour.ml}").join(", ")
}

test "a pour may round up to the brim, and no further" {
  expect rounded(bath_of(9000, 115, 500), [("water", 800)]) == "water 1000"
  expect rounded(bath_of(9001, 115, 1000), [("water", 800)]) == "water 800"
}

test "a pour isn't rounded up past the most that any tank holds" {
  level = Level { low_ml: max_ml, target_ml: max_ml }
  recipe = Recipe { ..bath_of(0, 0, 60_000).recipe, level, ranges: Map() }
  bath = Bath { capacity_ml: max_ml, recipe, liquid: Liquid {} }
  expect rounded(bath, [("water", max_ml)]) == "water {max_ml}"
}

test "a pour may round to where the bath is nearly due, and no further" {
  // With 21 mL of "shine", there are 990 mg in 9000 mL.
  expect rounded(bath_of(7800, 100, 1, 21), [("water", 1179), ("shine", 15)])
    == "water 1179, shine 21"
  expect rounded(bath_of(7800, 100, 1, 21), [("water", 1178), ("shine", 15)])
    == "water 1178, shine 15"

  // With 30 mL, it would be in range, but only just.
  expect rounded(bath_of(7800, 100, 1, 30), [("water", 1170), ("shine", 15)])
    == "water 1170, shine 15"
}

test "a pour isn't left out if the others would then dilute its ingredient too far" {
  expect rounded(bath_of(8100, 100, 900, 100), [("water", 891), ("shine", 9)]) == "water 900"
  expect rounded(bath_of(7200, 100, 900, 100), [("water", 1782), ("shine", 18)])
    == "water 1800, shine 18"
  expect rounded(bath_of(7100, 100, 1900, 100), [("water", 1900), ("shine", 19)])
    == "water 1900, shine 19"
}

test "the only pour isn't left out, even if the bath is in range without it" {
  expect rounded(bath_of(each(7000, 6999), 120, 5000), [("water", 1400)]) == "water 1400"
}

// ## When the nearest multiples don't settle the bath

test "a pour that can't go up goes down, and the others still go to their nearest" {
  expect rounded(bath_of(7100, 100, 1000, 13), [("water", 2870), ("shine", 25)])
    == "water 2000, shine 26"
}

test "a pour that can't be rounded down goes up" {
  expect rounded(bath_of(7100, 100, 100, 26), [("water", 1860), ("shine", 12)])
    == "water 1900, shine 26"
}

test "a pour that can go neither way stays as it is, and the others are still rounded" {
  expect rounded(bath_of(7100, 100, 100, 100), [("shine", 19), ("water", 1940)])
    == "shine 19, water 1900"
}
