import ./bath { Drain, Pour, TopUp }
import ./recipe { Evaporation, Level, Recipe }
import ./units { Concentration, max_ml }

const start = Moment.epoch()

fn bath_of(ml: Milliliters, copper: Concentration, ml_per_hour: Evaporation) -> DatedBath {
  recipe = Recipe {
    level: Level { low_ml: 1, target_ml: 1 },
    drag_out_ml_per_wafer: 0,
    evaporation_ml_per_hour: ml_per_hour,
  }

  liquid = Liquid.of(ml, Map.of_pairs([("copper", copper)]))
  DatedBath { bath: Bath { capacity_ml: max_ml, recipe, liquid }, at: start }
}

const liter_of_water: Event =
  :top_up(TopUp { add: [Pour { solution: "water", mg_per_l: Map(), ml: 1000 }] })

test "the slowest evaporation takes a milliliter after a thousand hours, and no sooner" {
  var dated = bath_of(1000, 10, 0.001)
  expect dated.evaporate(start + 1000h - 1us) == 0
  expect dated.evaporate(start + 1000h) == 1
}

test "the fastest evaporation for the longest time fits in the arithmetic" {
  var dated = DatedBath { ..bath_of(max_ml, 0, 100_000), at: Moment.from_seconds(-576_460_752_303) }
  expect dated.evaporate(Moment.from_seconds(576_460_752_303)) == max_ml - 1
}

test "evaporation stops at the strongest that a solution can be, to the nanogram" {
  var dated = bath_of(1000, 1_000_000, 1000)
  extra_ng = each(0, 1)
  dated.bath.liquid.ng["copper"] += extra_ng
  expect dated.evaporate(start + 1h) == 500 - extra_ng
}

test "whole milliliters that couldn't evaporate aren't owed, but the part of one goes on" {
  var dated = bath_of(2, 0, 1)
  expect dated.undergo(start + 630m, liter_of_water, Liquid {}).evaporated_ml == 1
  expect dated.evaporate(start + 659m) == 0
  expect dated.evaporate(start + 660m) == 1
}

test "evaporation is counted afresh when an empty tank is filled" {
  var dated = bath_of(1000, 10, 1)
  _ = dated.undergo(start + 50m, :drain(Drain { ml: none }), Liquid {})
  filled_at = start + each(50m, 100m)
  expect dated.undergo(filled_at, liter_of_water, Liquid {}).evaporated_ml == 0
  expect dated.evaporate(filled_at + 59m) == 0
  expect dated.evaporate(filled_at + 60m) == 1
}
