// A step is *in doubt* if the next test of its bath failed, or the next reading found so much water
// missing that its level may have been low. cast_doubt.sql and cast_level_doubt.sql have the exact
// rules, by which the database keeps the tables that are read here.
import json { Json }
import sql { Row }
import server/db { Tx }
import ./access
import ./units { Name }

// It has either the first two fields or the last. The JSON has no tag, so this can't be a variant.
pub data Doubt is Json { ingredient: Name? = none, measurement: Int? = none, reading: Int? = none }

// The doubts about some entries. Only a step can have any.
pub type Doubts {
  results: Map<Int, List<(Name, Int)>> = Map(),  // Each ingredient, and the result that it failed.
  readings: Map<Int, Int> = Map(),
}

data DoubtRow is Row { step_id: Int, measurement_id: Int, ingredients: List<Name> }
data LevelDoubtRow is Row { step_id: Int, reading_id: Int }

pub fn about(edit tx: Tx, entry_ids: [Int]) -> Doubts {
  var doubts = Doubts {}
  for row in tx.all<DoubtRow>("select * from {access.doubts()} where step_id = any({entry_ids})") {
    edit own = doubts.results.get_or_insert(row.step_id, [])
    own += row.ingredients.map(ingredient => (ingredient, row.measurement_id))
  }

  rows =
    tx.all<LevelDoubtRow>("select * from {access.level_doubts()} where step_id = any({entry_ids})")
  doubts.readings = Map.of(rows, row => (row.step_id, row.reading_id))
  doubts
}

// They're sorted by ingredient and then by the result's id, and a reading's comes last.
pub fn Doubts.of(self, entry_id: Int) -> List<Doubt> {
  var found = List<Doubt>()
  if @results.get(entry_id) is some(failed) {
    found = failed.sorted().map(((ingredient, measurement)) => Doubt { ingredient, measurement })
  }

  if @readings.get(entry_id) is some(reading) { found.push(Doubt { reading }) }
  found
}
