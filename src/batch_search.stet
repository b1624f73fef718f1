// The route that finds batches, and above all those to hold and those to release.
import json { Json }
import sql { Row }
import server/db { Page, Tx }
import server/http { SignedIn }
import server/verbs { Verbs }
import ./access { Batches }
import ./doubt { Doubt, Doubts }
import ./lookup { BatchRow }
import ./query { Paging, paging_names }
import ./recipe { Breach }
import ./units { Name, Wafers }

pub fn add_routes(edit router: http.Router<Text>) { router.query("GET /batches", list_batches) }

// A batch is listed if one of its steps meets all of the conditions after `name`. But if
// `out_of_range` is false, that has to hold of all of its steps, whatever the others are.
data Search {
  name: Text? = none,
  tank: Name? = none,
  from: Moment? = none,
  to: Moment? = none,
  out_of_range: Bool? = none,
}

Search is http.Query

data StepRow is Row {
  id: Int,
  batch_id: Int?,
  tank: Name,
  at: Moment,
  is_out_of_range: Bool,
  breaches: json.AsText<List<Breach>>,
}

data FoundStep {
  id: Int,
  tank: Name,
  at: Moment,
  out_of_range: List<Breach>,
  in_doubt: List<Doubt>,
}

data Found is Json { id: Int, name: Text, wafers: Wafers, steps: List<FoundStep> }

fn all_steps() -> sql.Rows<StepRow> {
  """
    select id, batch_id, tank, at, is_out_of_range, outcome -> 'breaches' as breaches
    from {access.entries()} join {access.estimates()} on entry_id = id
    where batch_id is not null
    """
}

fn matching_steps(search: Search) -> sql.Rows<StepRow> {
  var steps = all_steps()
  if search.tank is some(tank) { steps = steps.where("tank = {tank}") }
  if search.from is some(from) { steps = steps.where("at >= {from}") }
  if search.to is some(to) { steps = steps.where("at < {to}") }
  steps
}

// A step of any of these kinds puts its batch on the list to hold, and keeps it off the list to
// release. They're kept apart so that each is found by its own index.
fn suspects_among(steps: sql.Rows<StepRow>) -> List<sql.Rows<StepRow>> {
  [
    steps.where("is_out_of_range"),
    steps.where("id in (select doubt.step_id from {access.doubts()})"),
    steps.where("id in (select level_doubt.step_id from {access.level_doubts()})"),
  ]
}

fn has_one_of(steps: sql.Rows<StepRow>) -> sql.Where<Batches> {
  "exists (select from {steps} as step where step.batch_id = batch.id)"
}

fn matching_batches(search: Search) -> sql.Rows<Batches> {
  var batches = access.batches().where("not is_void")
  if search.name is some(name) { batches = batches.where("name = {name}") }

  steps = matching_steps(search)
  if search.out_of_range == true {
    return batches.where_any(suspects_among(steps).map(suspects => has_one_of(suspects)))
  }

  if search.out_of_range == false {
    for suspects in suspects_among(all_steps()) {
      batches = batches.where("not {has_one_of(suspects)}")
    }
  }

  batches.where(has_one_of(steps))
}

fn list_batches(
  _: SignedIn<Text>,
  edit tx: Tx,
  search: Search,
  paging: Paging,
  request: http.Request,
) -> Page<Found> {
  query.allow_only(request, ["name", "tank", "from", "to", "out_of_range"] + paging_names)
  if search.tank is some(tank) { lookup.require_tank(edit tx, tank) }

  page = tx.page<BatchRow>(matching_batches(search), "id", paging.page())
  ids = page.items.map(batch => batch.id)
  steps =
    tx.all<StepRow>("select * from {all_steps()} as step where batch_id = any({ids}) order by id")
  doubts = doubt.about(edit tx, steps.map(step => step.id))
  Page { items: page.items.map(batch => with_its_steps(batch, steps, doubts)), next: page.next }
}

fn with_its_steps(batch: BatchRow, steps: [StepRow], doubts: Doubts) -> Found {
  own = steps.filter(step => step.batch_id == batch.id).map(step => {
    FoundStep {
      id: step.id,
      tank: step.tank,
      at: step.at,
      out_of_range: step.breaches.value,
      in_doubt: doubts.of(step.id),
    }
  })

  Found { id: batch.id, name: batch.name, wafers: batch.wafers, steps: own }
}
