// The routes that take back a mistaken record. Each is for the role that makes such records.
import server/db { Tx }
import server/http
import server/verbs { Verbs }
import ./access { Engineer, Laboratory, Operator }
import ./ledger

pub fn add_routes(edit router: http.Router<Text>) {
  router.change("POST /recipes/:id/void", void_recipe)
  router.change("POST /top-ups/:id/void", void_top_up)
  router.change("POST /drains/:id/void", void_drain)
  router.change("POST /readings/:id/void", void_reading)
  router.change("POST /measurements/:id/void", void_measurement)
  router.change("POST /batches/:id/void", void_batch)
}

fn void_recipe(engineer: Engineer, edit tx: Tx, id: Int) {
  ledger.void_entry(edit tx, engineer.turn, :recipe, id)
}

fn void_top_up(operator: Operator, edit tx: Tx, id: Int) {
  ledger.void_entry(edit tx, operator.turn, :top_up, id)
}

fn void_drain(operator: Operator, edit tx: Tx, id: Int) {
  ledger.void_entry(edit tx, operator.turn, :drain, id)
}

fn void_reading(operator: Operator, edit tx: Tx, id: Int) {
  ledger.void_entry(edit tx, operator.turn, :reading, id)
}

fn void_measurement(lab: Laboratory, edit tx: Tx, id: Int) {
  ledger.void_entry(edit tx, lab.turn, :measurement, id)
}

// This frees the batch's name, so that it can be recorded again correctly.
fn void_batch(operator: Operator, edit tx: Tx, id: Int) {
  ledger.void_steps(edit tx, operator.turn, id)
  tx.must_change(
    "update {access.batches_for_operator(operator)} set is_void = true where id = {id}"
  )
}
