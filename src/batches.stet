// The route that records a batch, with its whole way through the tanks.
import json { Json }
import server/db { Tx }
import server/http { Created }
import server/verbs { Verbs }
import ./access { Operator }
import ./api { Recorded }
import ./ledger { Step }
import ./recipe { Work }
import ./units { AmpHours, Name, Wafers }

pub fn add_routes(edit router: http.Router<Text>) { router.change("POST /batches", add_batch) }

type BatchName = Text where 1 <= it.char_count() <= 100

// `amp_hours` has no default, since leaving it out by mistake would hide what plating consumed.
data NewStep { tank: Name, amp_hours: AmpHours, at: Moment? }
type NewSteps = List<NewStep> where 1 <= it.size <= 50, "must have 1 to 50 items"
data NewBatch is Json { name: BatchName, wafers: Wafers, steps: NewSteps }

fn add_batch(operator: Operator, edit tx: Tx, new: NewBatch) -> Created<Recorded> {
  tanks = tx.all<Name>(
    "select name from {access.tanks()} where name = any({new.steps.map(step => step.tank)})"
  )
  for step in new.steps {
    if not tanks.has(step.tank) { fail api.unknown(step.tank, "tank") }
  }

  id = tx.execute_one<Int>("""
    insert into {access.batches_for_operator(operator)} (name, wafers)
    values ({new.name}, {new.wafers})
    on conflict do nothing returning id
    """)
    else fail api.name_taken()

  steps = new.steps.map(step => {
    Step {
      tank: step.tank,
      at: step.at,
      work: Work { wafers: new.wafers, amp_hours: step.amp_hours },
    }
  })

  ledger.record_batch(edit tx, operator.turn, id, steps)
  Created(Recorded { id })
}
