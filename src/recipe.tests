const plating = json.decode<Recipe>("""
  \{
    "level": \{"low_ml": 900, "target_ml": 1000},
    "drag_out_ml_per_wafer": 2.5,
    "ranges": \{"copper": \{"low": 36, "target": 40, "high": 44}},
    "consumption": \{"copper": \{"mg_per_wafer": 0.5, "mg_per_amp_hour": 1185.5}}
  }
  """)

fn copper_ng(ml: Milliliters, ng: Int) -> Liquid {
  Liquid { ml, ng: Map.of_pairs([("copper", ng)]) }
}

test "drag-out is rounded for the batch, and not for each wafer" {
  expect plating.drag_out_ml(Work { wafers: 24, amp_hours: 0 }) == 60
  expect plating.drag_out_ml(Work { wafers: 25, amp_hours: 0 }) == 63
}

test "a batch consumes by its wafers and by its charge" {
  wanted = plating.demand(Work { wafers: 25, amp_hours: 0.002 })
  expect wanted["copper"] == 12_500_000 + 2_371_000
}

test "a limit is in range, and one nanogram past it isn't" {
  name = Ingredient { ingredient: "copper" }
  expect plating.breaches(copper_ng(1000, each(36_000_000, 44_000_000))).is_empty()
  expect plating.breaches(copper_ng(1000, 35_999_999)) == [:too_low(name)]
  expect plating.breaches(copper_ng(1000, 44_000_001)) == [:too_high(name)]
}

test "a bath below its low level is out of range, and so is an empty one" {
  expect plating.breaches(copper_ng(900, 36_000_000)).is_empty()
  expect plating.breaches(copper_ng(899, 36_000_000)) == [:low_level]
  expect plating.breaches(Liquid {}) == [:low_level]
}

test "a bath is due before it's out of range" {
  name = Ingredient { ingredient: "copper" }
  expect plating.drifts(copper_ng(1000, each(38_000_000, 42_000_000))).is_empty()
  expect plating.drifts(copper_ng(1000, 37_999_999)) == [:too_low(name)]
  expect plating.drifts(copper_ng(1000, 42_000_001)) == [:too_high(name)]
  expect plating.drifts(copper_ng(950, 38_000_000)).is_empty()
  expect plating.drifts(copper_ng(949, 38_000_000)) == [:low_level]
  expect Recipe { ..plating, act_at_percent: 100 }.drifts(copper_ng(1000, 36_000_000)).is_empty()
}

test "the narrowest range doesn't shrink to a point" {
  range = Range { low: 0.009, target: 0.010, high: 0.011 }
  expect range.narrowed(50) == range
}
