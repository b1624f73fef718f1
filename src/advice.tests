import random
import ./bath { Drain, TopUp, all_together }
import ./recipe { Level, Range }
import ./units { Concentration, Concentrations }

fn mix(pairs: [(Name, Concentration)]) -> Concentrations { Map.of_pairs(pairs) }

// The copper concentrate has acid in it too.
const stock: List<Supply> = [
  Supply { name: "water", mg_per_l: Map() },
  Supply { name: "copper", mg_per_l: mix([("copper", 80_000), ("acid", 5000)]) },
  Supply { name: "acid", mg_per_l: mix([("acid", 500_000)]) },
]

// A tank of 100 liters, which is kept at 90.
fn bath_of(
  ml: Milliliters,
  copper: Concentration,
  acid: Concentration,
  iron: Concentration = 0,
) -> Bath {
  recipe = Recipe {
    level: Level { low_ml: 80_000, target_ml: 90_000 },
    drag_out_ml_per_wafer: 0,
    ranges: Map.of_pairs([
      ("copper", Range { low: 36_000, target: 40_000, high: 44_000 }),
      ("acid", Range { low: 9000, target: 10_000, high: 11_000 }),
      ("iron", Range { low: 0, target: 0, high: 20 }),
    ]),
  }

  liquid = Liquid.of(ml, mix([("copper", copper), ("acid", acid), ("iron", iron)]))
  Bath { capacity_ml: 100_000, recipe, liquid }
}

fn summary(bath: Bath) -> Text {
  advice = advise(bath, stock) else return "no plan"
  pours = advice.plan.add.map(pour => ", {pour.solution} {pour.ml}")
  "{advice.action.name}: drain {advice.plan.drain_ml}{pours.join("")}"
}

test "a bath that's near its targets is left alone" {
  expect summary(bath_of(85_000, 38_000, 10_500, iron: 10)) == "nothing: drain 0"
}

test "a dose makes up for what its concentrate dilutes" {
  // 6750 mL of the concentrate has the missing 540 g of copper, and 33.75 g of the missing 90 g of
  // acid.
  expect summary(bath_of(81_000, 37_777.778, 10_000))
    == "dose: drain 0, water 2137, copper 6750, acid 113"
}

test "a dose goes over the target level to reach an ingredient's target" {
  expect summary(bath_of(90_000, 37_000, 10_000)) == "dose: drain 0, copper 6820, acid 70"
}

test "a full tank is partly drained to make room" {
  expect summary(bath_of(100_000, 36_000, 10_000)).starts_with("partial_replacement: drain 5000,")
}

test "a contaminant is bled off, or else the bath is replaced" {
  expect summary(bath_of(90_000, 40_000, 10_000, iron: 15))
    .starts_with("partial_replacement: drain 27000,")

  fresh = "water 43650, copper 45000, acid 1350"
  expect summary(bath_of(90_000, 40_000, 10_000, iron: 50)) == "fresh_fill: drain 90000, {fresh}"
  expect summary(bath_of(0, 0, 0)) == "fresh_fill: drain 0, {fresh}"
}

test "no more is drained than the recipe allows" {
  var bath = bath_of(90_000, 40_000, 10_000, iron: 15)
  bath.recipe.max_drain_percent = 28
  expect summary(bath).starts_with("partial_replacement: drain 25200,")
  bath.recipe.max_drain_percent = 0
  expect summary(bath).starts_with("fresh_fill")
}

test "a drain isn't rounded up past what the recipe allows" {
  var bath = bath_of(90_001, 40_000, 10_000, iron: 15)
  bath.recipe.max_drain_percent = each(28, 30)
  most_ml = 90_001 * bath.recipe.max_drain_percent / 100
  expect summary(bath).starts_with("partial_replacement: drain {most_ml},")
}

test "nothing is drained if a dose only just fits" {
  expect summary(bath_of(91_000, 34_000, 9000)).starts_with("dose: drain 0,")
}

// 1 mL of "shine" is 5 mg, so this bath needs 2 mL of it, and then at least 158 mL of water.
test "a small bath isn't thrown away because a milliliter of a supply is coarse" {
  supplies: List<Supply> = [
    Supply { name: "water", mg_per_l: Map() },
    Supply { name: "shine", mg_per_l: mix([("brightener", 5000)]) },
  ]

  recipe = Recipe {
    level: Level { low_ml: 300, target_ml: 800 },
    drag_out_ml_per_wafer: 0,
    ranges: Map.of_pairs([("brightener", Range { low: 8, target: 10, high: 12 })]),
  }

  bath = Bath { capacity_ml: 1000, recipe, liquid: Liquid { ml: 750 } }
  expect expect_advice_to_work(bath, supplies) == :dose
}

test "supplies that can't make up the bath give no plan" {
  expect advise(bath_of(0, 0, 0), stock[..2]) is none
}

// Does what the advice says, as the ledger would record it.
fn expect_advice_to_work(before: Bath, supplies: [Supply]) -> Action {
  advice = advise(before, supplies) else panic("there's always a fresh fill")
  var bath = before
  if advice.plan.drain_ml > 0 {
    expect bath.undergo(:drain(Drain { ml: advice.plan.drain_ml }), Liquid {}).short_ml == 0
  }

  expect bath.undergo(:top_up(TopUp { add: advice.plan.add }), Liquid {}).spilled.ml == 0
  expect bath.recipe.breaches(bath.liquid).is_empty()
  expect advise(bath, supplies)?.action == :nothing
  advice.action
}

type Fill = Int where 0 <= it <= 100_000

test "following the advice settles any bath" (
  ml: Fill,
  copper: Concentration,
  acid: Concentration,
  iron: Concentration,
) {
  _ = expect_advice_to_work(bath_of(ml, copper, acid, iron), stock)
}

// Each ingredient has a concentrate, which is 30 to 1000 times as strong as its target and has some
// of the next ingredient in it. A quarter of the level and up to 15% of each ingredient are gone,
// so there's room for a dose.
fn worn_bath(seed: Int) -> (Bath, List<Supply>) {
  var rng = random.new(u64(seed))
  capacity_ml = 10.pow(5 + rng.below(4))
  targets = List.filled_by(1 + rng.below(19), _ => (10 + rng.below(90)) * 10.pow(rng.below(5)))

  var ranges = Map<Name, Range>(), levels: Concentrations = Map()
  var supplies: List<Supply> = [Supply { name: "water", mg_per_l: Map() }]
  for i, target in targets {
    (name, next) = ("part-{i}", (i + 1) % targets.size)
    ranges[name] = Range {
      low: units(target * 9 / 10),
      target: units(target),
      high: units(target * 11 / 10),
    }

    levels[name] = units(target * (85 + rng.below(16)) / 100)
    mg_per_l =
      mix([("part-{next}", units(targets[next])), (name, units(target * (30 + rng.below(971))))])
    supplies.push(Supply { name, mg_per_l })
  }

  level = Level { low_ml: capacity_ml * 8 / 10, target_ml: capacity_ml }
  recipe = Recipe { level, drag_out_ml_per_wafer: 0, ranges }
  (Bath { capacity_ml, recipe, liquid: Liquid.of(capacity_ml * 3 / 4, levels) }, supplies)
}

fn units(count: Int) -> Concentration { Concentration.units(count) }

test "nothing is drained from a worn bath that has room for a dose" {
  for seed in 0..300 {
    (bath, supplies) = worn_bath(seed)
    expect fresh_fill(bath.capacity_ml, bath.recipe, supplies) is not none
    expect expect_advice_to_work(bath, supplies) == :dose
  }
}

test "a target may sit on one of its limits" {
  // With these, rounding at the brim once left no plan.
  hard_seeds: List<Int> = [387, 883, 945, 949, 1672, 2998, 3226, 4266, 5505, 7796]
  for seed in List.filled_by(300, i => i) + hard_seeds {
    (worn, supplies) = worn_bath(seed)
    var bath = copy worn
    for i, name in worn.recipe.ranges.keys() {
      range = worn.recipe.ranges[name]
      bath.recipe.ranges[name] = if i % 2 == 0 {
        Range { ..range, low: range.target }
      } else {
        Range { ..range, high: range.target }
      }
    }

    expect fresh_fill(bath.capacity_ml, bath.recipe, supplies) is not none
    expect expect_advice_to_work(bath, supplies) == :dose
  }
}

// A recipe is checked as it was sent, and used as the database returns it, with its keys reordered.
test "a fresh fill doesn't depend on the order of a recipe's ranges" {
  for seed in 0..100 {
    (bath, supplies) = worn_bath(seed)
    ranges = Map.of(bath.recipe.ranges.keys().reversed(), name => (name, bath.recipe.ranges[name]))
    expect fresh_fill(bath.capacity_ml, Recipe { ..bath.recipe, ranges }, supplies)
      == fresh_fill(bath.capacity_ml, bath.recipe, supplies)
  }
}

// The solver's first answer has 1.6 mL of "shine", and both 1 and 2 are too far from the target.
test "a small tank has a fresh fill even if a milliliter of one supply is too coarse" {
  supplies: List<Supply> = [
    Supply { name: "makeup", mg_per_l: mix([("copper", 40_000), ("brightener", 10)]) },
    Supply { name: "water", mg_per_l: Map() },
    Supply { name: "copper", mg_per_l: mix([("copper", 80_000)]) },
    Supply { name: "shine", mg_per_l: mix([("brightener", 5000)]) },
  ]

  for n in 0..400 {
    ranges: Map<Name, Range> = Map.of_pairs([
      ("copper", around(40_000_000, 1 + n / 20)),
      ("brightener", around(10_000, 1 + n % 20)),
    ])
    level = Level { low_ml: 300, target_ml: 800 }
    recipe = Recipe { level, drag_out_ml_per_wafer: 0, ranges }
    bath = Bath { capacity_ml: 1000, recipe, liquid: Liquid {} }
    expect fresh_fill(1000, recipe, supplies) is not none
    expect expect_advice_to_work(bath, supplies) == :fresh_fill
  }
}

fn around(target: Int, fortieths: Int) -> Range {
  margin = target * fortieths / 40
  Range { low: units(target - margin), target: units(target), high: units(target + margin) }
}

// ## A recipe that was accepted keeps its fresh fill
// Each of these recipes is accepted, so a plant may have it stored, and it can never be dropped.

const letters: List<Name> = ["a", "b", "c", "d", "e", "f"]

// Every target is 100 mg/L. For each ingredient, `parts` has how far its limits are from that, and
// the strength of its stock. The last supply is a weak solution of "b".
fn expect_a_fresh_fill(capacity_ml: Volume, parts: [(Int, Int)], weak_mg_per_l: Int) {
  var ranges = Map<Name, Range>(), supplies = with_water([])
  for i, (margin, strength) in parts {
    (low, high) = (units(1000 * (100 - margin)), units(1000 * (100 + margin)))
    ranges[letters[i]] = Range { low, target: 100, high }
    mg_per_l = mix([(letters[i], units(1000 * strength))])
    supplies.push(Supply { name: "{letters[i]}-stock", mg_per_l })
  }

  supplies.push(Supply { name: "b-weak", mg_per_l: mix([("b", units(1000 * weak_mg_per_l))]) })
  level = Level { low_ml: capacity_ml * 7 / 10, target_ml: capacity_ml * 9 / 10 }
  recipe = Recipe { level, drag_out_ml_per_wafer: 0, ranges }
  expect fresh_fill(capacity_ml, recipe, supplies) is not none
  expect expect_advice_to_work(Bath { capacity_ml, recipe, liquid: Liquid {} }, supplies)
    == :fresh_fill
}

// For each of these, rounding all at once misses a range, and the search runs out of tries.
test "a recipe has its fill even if only rounding one amount at a time finds it" {
  expect_a_fresh_fill(3000, [(13, 50_000), (5, 10_000), (2, 15_000)], 50)
  expect_a_fresh_fill(1500, [(2, 15_000), (18, 10_000), (13, 25_000)], 80)
  expect_a_fresh_fill(3000, [(2, 15_000), (15, 50_000), (14, 35_000), (13, 50_000)], 30)
  expect_a_fresh_fill(3000, [(1, 50_000), (6, 10_000), (7, 20_000), (11, 5000)], 60)
  expect_a_fresh_fill(3000, [(15, 50_000), (4, 25_000), (1, 50_000), (3, 15_000)], 70)
  expect_a_fresh_fill(3000, [(7, 20_000), (3, 20_000), (1, 50_000), (12, 20_000)], 30)
  expect_a_fresh_fill(
    7000,
    [(2, 30_000), (17, 20_000), (13, 50_000), (14, 70_000), (9, 20_000), (20, 140_000)],
    190,
  )
}

// Such recipes are rare among drawn ones, so these keep the "a" and "c" that make the first one
// hard. About a tenth of them need that way of rounding too.
test "drawn recipes that are hard to round have their fill, in tanks of many sizes" {
  for seed in 0..100 {
    var rng = random.new(u64(seed))
    size = 1 + rng.below(20)
    var parts = List.filled_by(3 + rng.below(4), _ => {
      (5 + rng.below(16), 1000 * size * (1 + rng.below(6)))
    })

    (parts[0], parts[2]) = ((13, 25_000 * size), (2, 7500 * size))
    expect_a_fresh_fill(1500 * size, parts, 10 * (1 + rng.below(20)))
  }
}

// ## No more is drained than has to be

fn with_water(take supplies: List<Supply>) -> List<Supply> {
  supplies + [Supply { name: "water", mg_per_l: Map() }]
}

fn pour_of(supply: Supply, ml: Int) -> List<Pour> {
  if ml == 0 {
    []
  } else {
    [Pour { solution: supply.name, mg_per_l: supply.mg_per_l, ml }]
  }
}

type CupFill = Int where 0 <= it <= 100
type Level20 = Int where 0 <= it <= 20
type Strength = Int where 10 <= it <= 1000
type Fortieths = Int where 1 <= it <= 20

// This tries every drain that NOTES.md lists, and after each, every pair of pours that fits.
test "the drain is the first after which any pours would do" (
  ml: CupFill,
  held: Level20,
  strength: Strength,
  margin: Fortieths,
) {
  supplies =
    with_water([Supply { name: "shine", mg_per_l: mix([("shine", units(1000 * strength))]) }])
  recipe = Recipe {
    level: Level { low_ml: 60, target_ml: 80 },
    drag_out_ml_per_wafer: 0,
    ranges: Map.of_pairs([("shine", around(10_000, margin))]),
  }

  bath = Bath {
    capacity_ml: 100,
    recipe,
    liquid: Liquid.of(ml, mix([("shine", units(1000 * held))])),
  }

  drains = List.filled_by(11, attempt => min((ml * attempt).ceil_div(20), ml / 2)) + [ml]
  least = drains.first_where(drain_ml => {
    room_ml = 100 - ml + drain_ml
    for shine_ml in 0..=room_ml {
      for water_ml in 0..=room_ml - shine_ml {
        add = pour_of(supplies[0], shine_ml) + pour_of(supplies[1], water_ml)
        if Plan { drain_ml, add }.settles(bath) { return true }
      }
    }

    false
  })

  expect advise(bath, supplies)?.plan.drain_ml == least
}

// Draws a bath and a plan, and then a recipe and a tank that the plan just suits. The tank holds
// from 100 mL to 100,000 liters, and one in four is empty, so that its plan is a fresh fill.
fn bath_with_a_plan(seed: Int) -> (Bath, List<Supply>, Plan) {
  var rng = random.new(u64(seed))
  size_ml = 5 * 10.pow(1 + rng.below(7))
  usual = List.filled_by(1 + rng.below(6), _ => (10 + rng.below(90)) * 10.pow(2 + rng.below(3)))

  var levels: Concentrations = Map(), supplies = with_water([])
  var plan = Plan { add: pour_of(supplies[0], size_ml / 10 + rng.below(size_ml / 5)) }
  for i, level in usual {
    (name, other) = ("part-{i}", rng.below(usual.size))
    levels[name] = units(level * (50 + rng.below(100)) / 100)
    if rng.below(6) == 0 { continue }  // It's a contaminant.

    times = 5 + rng.below(10.pow(1 + rng.below(3)))
    mg_per_l = mix([("part-{other}", units(usual[other])), (name, units(level * times))])
    supply = Supply { name, mg_per_l }
    plan.add += pour_of(supply, rng.below(2 + size_ml / 2 / times))
    supplies.push(supply)
  }

  liquid = if rng.below(4) == 0 { Liquid {} } else { Liquid.of(size_ml, levels) }
  if rng.below(2) == 0 { plan.drain_ml = (liquid.ml * rng.below(11)).ceil_div(20) }
  var after = copy liquid
  _ = after.draw(plan.drain_ml)
  after.mix_in(all_together(plan.add))

  // Each ingredient ends anywhere short of being due, and as often as not within a tenth of that.
  var ranges = Map<Name, Range>()
  for name in levels.keys() {
    ends_at = after.amount(name) / after.ml
    leeway = ends_at * (1 + rng.below(10)) / 100
    percent = if rng.below(2) == 0 { 90 + rng.below(10) } else { rng.below(100) }
    target = ends_at + (2 * rng.below(2) - 1) * leeway * percent / 100
    ranges[name] = Range {
      low: units(target - 2 * leeway),
      target: units(target),
      high: units(target + 2 * leeway + 2),
    }
  }

  capacity_ml = max(liquid.ml, after.ml + rng.below(2) * rng.below(after.ml / 10 + 1))
  level = Level { low_ml: after.ml * 8 / 10, target_ml: after.ml }
  recipe = Recipe { level, drag_out_ml_per_wafer: 0, ranges }
  (Bath { capacity_ml, recipe, liquid }, supplies, plan)
}

test "the advice drains no more than a plan that's known to work" {
  for seed in 0..3000 {
    (worn, supplies, known) = bath_with_a_plan(seed)
    expect known.settles(worn)
    expect advise(worn, supplies) is some(advice) and advice.plan.drain_ml <= known.drain_ml
  }
}

// ## Pour steps

// README.md's rule for rounding, written without the program's code.
fn to_nearest_steps(plan: Plan, recipe: Recipe) -> Plan {
  add = plan.add.filter_map(pour => {
    step = recipe.pour_step_ml.get(pour.solution) else 1
    over = pour.ml % step
    ml = if 2 * over >= step { pour.ml - over + step } else { pour.ml - over }
    if ml == 0 { none } else { some(Pour { ..pour, ml }) }
  })

  Plan { ..plan, add }
}

// As the ledger would record it.
fn fits_and_leaves_nothing_due(plan: Plan, before: Bath) -> Bool {
  var bath = before
  if plan.drain_ml > 0 {
    _ = bath.undergo(:drain(Drain { ml: plan.drain_ml }), Liquid {})
  }

  bath.undergo(:top_up(TopUp { add: plan.add }), Liquid {}).spilled.ml == 0
    and bath.recipe.breaches(bath.liquid).is_empty()
    and bath.recipe.drifts(bath.liquid).is_empty()
}

test "with any steps, the advice settles the bath, and is rounded to the nearest whenever that does" {
  var clashes = 0
  for seed in 0..3000 {
    (worn, supplies, _) = bath_with_a_plan(seed)
    var bath = copy worn, rng = random.new(u64(seed))
    for supply in supplies {
      if rng.below(4) == 0 { continue }
      bath.recipe.pour_step_ml[supply.name] = 1 + rng.below(10.pow(1 + rng.below(5)))
    }

    exact = advise(worn, supplies) else panic("there's a plan")
    advice = advise(bath, supplies) else panic("steps don't take it away")
    expect advice.action == exact.action and advice.plan.drain_ml == exact.plan.drain_ml
    expect fits_and_leaves_nothing_due(advice.plan, bath)

    nearest = to_nearest_steps(exact.plan, bath.recipe)
    if fits_and_leaves_nothing_due(nearest, bath) {
      expect advice.plan == nearest
      continue
    }

    clashes += 1
    expect advice.plan.settles(bath)
    for pour in exact.plan.add {
      step = bath.recipe.pour_step_ml.get(pour.solution) else 1
      ml = advice.plan.add.first_where(each => each.solution == pour.solution)?.ml else 0
      expect ml == pour.ml or (ml % step == 0 and (ml - pour.ml).abs() < step)
    }
  }

  expect 500 < clashes < 2500
}
