// Recipes as an engineer sends them. These aren't the program's own types, so that a test can send
// a value that has to be refused, and so that a field which is none is left to its default.
import json { Json }

pub data Level { low_ml: Int, target_ml: Int }
pub data Range { low: Int, target: Int, high: Int }
pub data Rates { mg_per_wafer: Int? = none, mg_per_amp_hour: Int? = none }

// A supply and its pour step, which is sent as null if it's none.
pub type PourSteps = List<(Text, F64?)>

pub data SentRecipe is Json {
  level: Level,
  drag_out_ml_per_wafer: Int,
  evaporation_ml_per_hour: F64? = none,
  ranges: Map<Text, Range>? = none,
  consumption: Map<Text, Rates>? = none,
  supplies: List<Text>? = none,
  pour_step_ml: Map<Text, F64?>? = none,
  max_drain_percent: Int? = none,
}

pub fn SentRecipe.json(self) -> Text { json.encode(self) }

// ## The recipes of README.md's example

pub const example_plate = SentRecipe {
  level: Level { low_ml: 80_000, target_ml: 90_000 },
  drag_out_ml_per_wafer: 4,
  ranges: Map.of_pairs([("copper", Range { low: 36_000, target: 40_000, high: 44_000 })]),
  consumption: Map.of_pairs([("copper", Rates { mg_per_wafer: 5, mg_per_amp_hour: 1185 })]),
  supplies: ["water", "copper-80"],
}

pub const example_rinse = SentRecipe {
  level: Level { low_ml: 10_000, target_ml: 18_000 },
  drag_out_ml_per_wafer: 4,
}

// ## Varying one

pub fn SentRecipe.with_low_ml(self, low_ml: Int) -> SentRecipe {
  SentRecipe { ..self, level: Level { ..@level, low_ml } }
}

pub fn SentRecipe.with_drag_out(self, ml_per_wafer: Int) -> SentRecipe {
  SentRecipe { ..self, drag_out_ml_per_wafer: ml_per_wafer }
}

pub fn SentRecipe.with_evaporation(self, ml_per_hour: F64) -> SentRecipe {
  SentRecipe { ..self, evaporation_ml_per_hour: ml_per_hour }
}

pub fn SentRecipe.with_supplies(self, supplies: [Text]) -> SentRecipe {
  SentRecipe { ..self, supplies: copy supplies }
}

pub fn SentRecipe.with_pour_steps(self, steps: PourSteps) -> SentRecipe {
  SentRecipe { ..self, pour_step_ml: Map.of_pairs(steps) }
}

// These two add the ingredient, or replace what the recipe had for it.
pub fn SentRecipe.with_range(
  self,
  ingredient: Str,
  low: Int,
  target: Int,
  high: Int,
) -> SentRecipe {
  var ranges = @ranges else Map()
  ranges[ingredient] = Range { low, target, high }
  SentRecipe { ..self, ranges }
}

pub fn SentRecipe.with_rates(self, ingredient: Str, rates: Rates) -> SentRecipe {
  var consumption = @consumption else Map()
  consumption[ingredient] = rates
  SentRecipe { ..self, consumption }
}
