// A step is *in doubt* if the next test of its bath failed. cast_doubt.sql has the exact rule, by
// which the database keeps the table that's read here.
import json { Json }
import sql { Row }
import server/db { Tx }
import ./access
import ./units { Name }

// Doubts sort by ingredient, and then by the result's id.
pub data Doubt is Json { ingredient: Name, measurement: Int }
pub Doubt is Ordered

// The doubts about some entries. Only a step can have any.
pub type Doubts { by_step: Map<Int, List<Doubt>> = Map() }

data DoubtRow is Row { step_id: Int, measurement_id: Int, ingredients: List<Name> }

pub fn about(edit tx: Tx, entry_ids: [Int]) -> Doubts {
  var doubts = Doubts {}
  for row in tx.all<DoubtRow>("select * from {access.doubts()} where step_id = any({entry_ids})") {
    edit own = doubts.by_step.get_or_insert(row.step_id, [])
    own += row.ingredients.map(ingredient => Doubt { ingredient, measurement: row.measurement_id })
  }

  doubts
}

pub fn Doubts.of(self, entry_id: Int) -> List<Doubt> {
  (@by_step.get(entry_id) else return []).sorted()
}
