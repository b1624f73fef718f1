import ./recipe { Level, Range, Recipe }
import ./units { Concentration, Concentrations, Volume }

// 900 mL in a tank of 1000, with too little copper.
fn weak_bath(acid: Concentration) -> Bath {
  range = Range { low: 80, target: 100, high: 120 }
  recipe = Recipe {
    level: Level { low_ml: 500, target_ml: 900 },
    drag_out_ml_per_wafer: 0,
    ranges: Map.of_pairs([("copper", range), ("acid", range)]),
  }

  liquid = Liquid.of(900, Map.of_pairs([("copper", 70), ("acid", acid)]))
  Bath { capacity_ml: 1000, recipe, liquid }
}

fn dose(ml: Volume, copper: Concentration, acid: Concentration) -> Plan {
  mg_per_l: Concentrations = Map.of_pairs([("copper", copper), ("acid", acid)])
  Plan { add: [Pour { solution: "stock", mg_per_l, ml }] }
}

test "a dose may fill the tank to the brim, and no further" {
  expect dose(100, 370, 100).settles(weak_bath(100))
  expect not dose(101, 370, 100).settles(weak_bath(100))
  expect Plan { ..dose(101, 370, 100), drain_ml: 1 }.settles(weak_bath(100))
}

test "a dose may not dilute or enrich another ingredient too far" {
  expect dose(100, 370, 0).settles(weak_bath(100))
  expect not dose(100, 370, 0).settles(weak_bath(85))
  expect not dose(100, 370, 400).settles(weak_bath(100))
}

test "a dose that only just brings the bath into range isn't enough" {
  expect not dose(100, 180, 100).settles(weak_bath(100))
}

test "a plan can't drain more than there is" {
  expect Plan { ..dose(900, 100, 100), drain_ml: 900 }.settles(weak_bath(100))
  expect not Plan { ..dose(900, 100, 100), drain_ml: 901 }.settles(weak_bath(100))
}
