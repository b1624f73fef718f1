import random
import ./bath { Drain, TopUp }
import ./recipe { Level }
import ./units { Concentration }

fn mix(pairs: [(Name, Concentration)]) -> Concentrations { Map.of_pairs(pairs) }

// The copper concentrate has acid in it too.
const stock: List<Supply> = [
  Supply { name: "water", mg_per_l: Map() },
  Supply { name: "copper", mg_per_l: mix([("copper", 80_000), ("acid", 5000)]) },
  Supply { name: "acid", mg_per_l: mix([("acid", 500_000)]) },
]

// A tank of 100 liters, which is kept at 90.
fn bath_of(
  ml: Milliliters,
  copper: Concentration,
  acid: Concentration,
  iron: Concentration = 0,
) -> Bath {
  recipe = Recipe {
    level: Level { low_ml: 80_000, target_ml: 90_000 },
    drag_out_ml_per_wafer: 0,
    ranges: Map.of_pairs([
      ("copper", Range { low: 36_000, target: 40_000, high: 44_000 }),
      ("acid", Range { low: 9000, target: 10_000, high: 11_000 }),
      ("iron", Range { low: 0, target: 0, high: 20 }),
    ]),
  }

  liquid = Liquid.of(ml, mix([("copper", copper), ("acid", acid), ("iron", iron)]))
  Bath { capacity_ml: 100_000, recipe, liquid }
}

fn summary(bath: Bath) -> Text {
  advice = advise(bath, stock) else return "no plan"
  pours = advice.plan.add.map(pour => ", {pour.solution} {pour.ml}")
  "{advice.action.name}: drain {advice.plan.drain_ml}{pours.join("")}"
}

test "a bath that's near its targets is left alone" {
  expect summary(bath_of(85_000, 38_000, 10_500, iron: 10)) == "nothing: drain 0"
}

test "a dose makes up for what its concentrate dilutes" {
  // 6750 mL of the concentrate has the missing 540 g of copper, and 33.75 g of the missing 90 g of
  // acid.
  expect summary(bath_of(81_000, 37_777.778, 10_000))
    == "dose: drain 0, water 2137, copper 6750, acid 113"
}

test "a dose goes over the target level to reach an ingredient's target" {
  expect summary(bath_of(90_000, 37_000, 10_000)) == "dose: drain 0, copper 6820, acid 70"
}

test "a full tank is partly drained to make room" {
  expect summary(bath_of(100_000, 36_000, 10_000)).starts_with("partial_replacement: drain 5000,")
}

test "a contaminant is bled off, or else the bath is replaced" {
  expect summary(bath_of(90_000, 40_000, 10_000, iron: 15))
    .starts_with("partial_replacement: drain 27000,")

  fresh = "water 43650, copper 45000, acid 1350"
  expect summary(bath_of(90_000, 40_000, 10_000, iron: 50)) == "fresh_fill: drain 90000, {fresh}"
  expect summary(bath_of(0, 0, 0)) == "fresh_fill: drain 0, {fresh}"
}

test "no more is drained than the recipe allows" {
  var bath = bath_of(90_000, 40_000, 10_000, iron: 15)
  bath.recipe.max_drain_percent = 28
  expect summary(bath).starts_with("partial_replacement: drain 25200,")
  bath.recipe.max_drain_percent = 0
  expect summary(bath).starts_with("fresh_fill")
}

test "nor by rounding the drain up to a whole milliliter" {
  var bath = bath_of(90_001, 40_000, 10_000, iron: 15)
  bath.recipe.max_drain_percent = each(28, 30)
  most_ml = 90_001 * bath.recipe.max_drain_percent / 100
  expect summary(bath).starts_with("partial_replacement: drain {most_ml},")
}

test "nothing is drained if a dose only just fits" {
  expect summary(bath_of(91_000, 34_000, 9000)).starts_with("dose: drain 0,")
}

// 1 mL of "shine" is 5 mg, so this bath needs just 2 mL, and then at least 158 mL of water.
test "a small bath isn't thrown away because a milliliter of a supply is coarse" {
  supplies: List<Supply> = [
    Supply { name: "water", mg_per_l: Map() },
    Supply { name: "shine", mg_per_l: mix([("brightener", 5000)]) },
  ]

  recipe = Recipe {
    level: Level { low_ml: 300, target_ml: 800 },
    drag_out_ml_per_wafer: 0,
    ranges: Map.of_pairs([("brightener", Range { low: 8, target: 10, high: 12 })]),
  }

  bath = Bath { capacity_ml: 1000, recipe, liquid: Liquid { ml: 750 } }
  expect expect_advice_to_work(bath, supplies) == :dose
}

test "supplies that can't make up the bath give no plan" {
  expect advise(bath_of(0, 0, 0), stock[..2]) is none
}

// Does what the advice says, as the ledger would record it.
fn expect_advice_to_work(before: Bath, supplies: [Supply]) -> Action {
  advice = advise(before, supplies) else panic("there's always a fresh fill")
  var bath = before
  if advice.plan.drain_ml > 0 {
    expect bath.undergo(:drain(Drain { ml: advice.plan.drain_ml }), Liquid {}).short_ml == 0
  }

  expect bath.undergo(:top_up(TopUp { add: advice.plan.add }), Liquid {}).spilled.ml == 0
  expect bath.recipe.breaches(bath.liquid).is_empty()
  expect advise(bath, supplies)?.action == :nothing
  advice.action
}

type Fill = Int where 0 <= it <= 100_000

test "following the advice settles any bath" (
  ml: Fill,
  copper: Concentration,
  acid: Concentration,
  iron: Concentration,
) {
  _ = expect_advice_to_work(bath_of(ml, copper, acid, iron), stock)
}

// Each ingredient has a concentrate, which is 30 to 1000 times as strong as its target and has some
// of the next ingredient in it. A quarter of the level and up to 15% of each ingredient are gone,
// so there's room for a dose.
fn worn_bath(seed: Int) -> (Bath, List<Supply>) {
  var rng = random.new(u64(seed))
  capacity_ml = 10.pow(5 + rng.below(4))
  targets = List.filled_by(1 + rng.below(19), _ => (10 + rng.below(90)) * 10.pow(rng.below(5)))

  var ranges = Map<Name, Range>(), levels: Concentrations = Map()
  var supplies: List<Supply> = [Supply { name: "water", mg_per_l: Map() }]
  for i, target in targets {
    (name, next) = ("part-{i}", (i + 1) % targets.size)
    ranges[name] = Range {
      low: units(target * 9 / 10),
      target: units(target),
      high: units(target * 11 / 10),
    }

    levels[name] = units(target * (85 + rng.below(16)) / 100)
    mg_per_l =
      mix([("part-{next}", units(targets[next])), (name, units(target * (30 + rng.below(971))))])
    supplies.push(Supply { name, mg_per_l })
  }

  level = Level { low_ml: capacity_ml * 8 / 10, target_ml: capacity_ml }
  recipe = Recipe { level, drag_out_ml_per_wafer: 0, ranges }
  (Bath { capacity_ml, recipe, liquid: Liquid.of(capacity_ml * 3 / 4, levels) }, supplies)
}

fn units(count: Int) -> Concentration { Concentration.units(count) }

test "nothing is drained from a worn bath that has room for a dose" {
  for seed in 0..300 {
    (bath, supplies) = worn_bath(seed)
    expect fresh_fill(bath.capacity_ml, bath.recipe, supplies) is not none
    expect expect_advice_to_work(bath, supplies) == :dose
  }
}

test "a target may sit on one of its limits" {
  // With these, rounding at the brim once left no plan.
  hard_seeds: List<Int> = [387, 883, 945, 949, 1672, 2998, 3226, 4266, 5505, 7796]
  for seed in List.filled_by(300, i => i) + hard_seeds {
    (worn, supplies) = worn_bath(seed)
    var bath = copy worn
    for i, name in worn.recipe.ranges.keys() {
      range = worn.recipe.ranges[name]
      bath.recipe.ranges[name] = if i % 2 == 0 {
        Range { ..range, low: range.target }
      } else {
        Range { ..range, high: range.target }
      }
    }

    expect fresh_fill(bath.capacity_ml, bath.recipe, supplies) is not none
    expect expect_advice_to_work(bath, supplies) == :dose
  }
}

// A recipe is checked as it was sent, and used as the database returns it, with its keys reordered.
test "a fresh fill doesn't depend on the order of a recipe's ranges" {
  for seed in 0..100 {
    (bath, supplies) = worn_bath(seed)
    ranges = Map.of(bath.recipe.ranges.keys().reversed(), name => (name, bath.recipe.ranges[name]))
    expect fresh_fill(bath.capacity_ml, Recipe { ..bath.recipe, ranges }, supplies)
      == fresh_fill(bath.capacity_ml, bath.recipe, supplies)
  }
}

// The solver's first answer has 1.6 mL of "shine", and both 1 and 2 are too far from the target.
test "a small tank has a fresh fill even if a milliliter of one supply is too coarse" {
  supplies: List<Supply> = [
    Supply { name: "makeup", mg_per_l: mix([("copper", 40_000), ("brightener", 10)]) },
    Supply { name: "water", mg_per_l: Map() },
    Supply { name: "copper", mg_per_l: mix([("copper", 80_000)]) },
    Supply { name: "shine", mg_per_l: mix([("brightener", 5000)]) },
  ]

  for n in 0..400 {
    ranges: Map<Name, Range> = Map.of_pairs([
      ("copper", around(40_000_000, 1 + n / 20)),
      ("brightener", around(10_000, 1 + n % 20)),
    ])
    level = Level { low_ml: 300, target_ml: 800 }
    recipe = Recipe { level, drag_out_ml_per_wafer: 0, ranges }
    bath = Bath { capacity_ml: 1000, recipe, liquid: Liquid {} }
    expect fresh_fill(1000, recipe, supplies) is not none
    expect expect_advice_to_work(bath, supplies) == :fresh_fill
  }
}

fn around(target: Int, fortieths: Int) -> Range {
  margin = target * fortieths / 40
  Range { low: units(target - margin), target: units(target), high: units(target + margin) }
}
