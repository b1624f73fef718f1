import ./liquid { copper }
import ./recipe { Consumption, Ingredient, Level, Range }
import ./units { Wafers, max_ml, max_pours }

// Each wafer uses up 1 mg of copper, and carries out 10 mL.
fn bath_of(liquid: Liquid) -> Bath {
  recipe = Recipe {
    level: Level { low_ml: 500, target_ml: 1000 },
    drag_out_ml_per_wafer: 10,
    ranges: Map.of_pairs([("copper", Range { low: 80, target: 100, high: 120 })]),
    consumption: Map.of_pairs([("copper", Consumption { mg_per_wafer: 1 })]),
  }

  Bath { capacity_ml: 1000, recipe, liquid }
}

fn batch(wafers: Wafers) -> Event { :batch(Work { wafers, amp_hours: 0 }) }

const of_copper = Ingredient { ingredient: "copper" }

test "a batch mixes in what it brings, consumes, and then carries some of the result out" {
  var bath = bath_of(copper(900, 100))
  outcome = bath.undergo(batch(5), copper(100, 0))
  expect outcome.consumed["copper"] == 5_000_000
  expect outcome.left == copper(50, 85) and bath.liquid == copper(950, 85)
  expect outcome.breaches.is_empty()
}

test "a full tank spills only what a batch brings beyond what it takes" {
  var bath = bath_of(copper(1000, 100))
  expect bath.undergo(batch(5), copper(50, 100)).spilled.ml == 0
  expect bath.undergo(batch(5), copper(80, 100)).spilled.ml == 30
}

test "a batch that takes the bath out of range met it out of range" {
  var bath = bath_of(copper(1000, 81))
  expect bath.undergo(batch(2), Liquid {}).breaches == [:too_low(of_copper)]
}

test "a batch that dilutes the bath back into range still met it out of range" {
  var bath = bath_of(copper(900, 121))
  expect bath.undergo(batch(1), copper(100, 0)).breaches == [:too_high(of_copper)]
}

test "an empty tank has nothing to consume or carry out" {
  var bath = bath_of(Liquid {})
  outcome = bath.undergo(batch(5), Liquid {})
  expect outcome.left.ml == 0 and outcome.short_ml == 50 and outcome.breaches == [:low_level]
}

test "a drain takes what it asks for, or what there is" {
  var bath = bath_of(copper(1000, 100))
  expect bath.undergo(:drain(Drain { ml: 400 }), Liquid {}).left == copper(400, 100)
  expect bath.undergo(:drain(Drain { ml: 700 }), Liquid {}).short_ml == 100

  bath = bath_of(copper(1000, 100))
  expect bath.undergo(:drain(Drain { ml: none }), Liquid {}).left == copper(1000, 100)
}

test "a measurement replaces only what was measured" {
  var bath = bath_of(copper(1000, 100))
  _ = bath.undergo(:measurement(Measurement { mg_per_l: Map.of_pairs([("tin", 2)]) }), Liquid {})
  expect bath.liquid == Liquid.of(1000, Map.of_pairs([("copper", 100), ("tin", 2)]))
}

test "the largest top-up of the strongest solution fits in the arithmetic" {
  strongest = Pour {
    solution: "stock",
    mg_per_l: Map.of_pairs([("copper", 2_000_000)]),
    ml: max_ml,
  }

  var bath = Bath { ..bath_of(copper(max_ml, 2_000_000)), capacity_ml: max_ml }
  outcome = bath.undergo(:top_up(TopUp { add: List.filled(max_pours, strongest) }), Liquid {})
  expect outcome.spilled.ml == max_pours * max_ml and bath.liquid == copper(max_ml, 2_000_000)
}
