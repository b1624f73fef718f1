// The route that finds batches, and above all those that met a bath while it was out of range.
import json { Json }
import sql { Row }
import server/db { Page, Tx }
import server/http { SignedIn }
import server/verbs { Verbs }
import ./access
import ./catalog { Paging }
import ./recipe { Breach }
import ./reports { BatchRow }
import ./units { Name, Wafers }

pub fn add_routes(edit router: http.Router<Text>) { router.query("GET /batches", list_batches) }

// A batch is listed if one of its steps meets all of the conditions after `name`. But if
// `out_of_range` is false, that has to hold of all of its steps, whatever the others are.
data Search {
  name: Text? = none,
  tank: Name? = none,
  from: Moment? = none,
  to: Moment? = none,
  out_of_range: Bool? = none,
}

Search is http.Query

data StepRow is Row {
  id: Int,
  batch_id: Int?,
  tank: Name,
  at: Moment,
  is_out_of_range: Bool,
  breaches: json.AsText<List<Breach>>,
}

data FoundStep { id: Int, tank: Name, at: Moment, out_of_range: List<Breach> }
data Found is Json { id: Int, name: Text, wafers: Wafers, steps: List<FoundStep> }

fn all_steps() -> sql.Rows<StepRow> {
  """
    select id, batch_id, tank, at, is_out_of_range, outcome -> 'breaches' as breaches
    from {access.entries()} join {access.estimates()} on entry_id = id
    where batch_id is not null
    """
}

// One of these puts its batch on the list to hold, and keeps it off the list to release.
fn suspect_steps() -> sql.Rows<StepRow> { all_steps().where("is_out_of_range") }

fn matching_steps(search: Search) -> sql.Rows<StepRow> {
  var steps = if search.out_of_range == true { suspect_steps() } else { all_steps() }
  if search.tank is some(tank) { steps = steps.where("tank = {tank}") }
  if search.from is some(from) { steps = steps.where("at >= {from}") }
  if search.to is some(to) { steps = steps.where("at < {to}") }
  steps
}

fn list_batches(_: SignedIn<Text>, edit tx: Tx, search: Search, paging: Paging) -> Page<Found> {
  if search.tank is some(tank) { reports.require_tank(edit tx, tank) }

  var batches: sql.Rows<BatchRow> = """
    select id, name, wafers from {access.batches()}
    where not is_void and id in (select step.batch_id from {matching_steps(search)} as step)
    """
  if search.name is some(name) { batches = batches.where("name = {name}") }
  if search.out_of_range == false {
    batches = """
      select * from {batches} as batch
      where not exists (select from {suspect_steps()} as step where step.batch_id = batch.id)
      """
  }

  page = tx.page<BatchRow>(batches, "id", paging.page())

  ids = page.items.map(batch => batch.id)
  steps =
    tx.all<StepRow>("select * from {all_steps()} as step where batch_id = any({ids}) order by id")
  Page { items: page.items.map(batch => with_its_steps(batch, steps)), next: page.next }
}

fn with_its_steps(batch: BatchRow, steps: [StepRow]) -> Found {
  own = steps.filter(step => step.batch_id == batch.id).map(step => {
    FoundStep { id: step.id, tank: step.tank, at: step.at, out_of_range: step.breaches.value }
  })

  Found { id: batch.id, name: batch.name, wafers: batch.wafers, steps: own }
}
