// The routes that show the ledger.
import error
import json { Json }
import sql { Row }
import server/db { Page, Tx }
import server/http { SignedIn }
import server/verbs { Verbs }
import ./access
import ./bath { Event, Outcome }
import ./doubt { Doubt, Doubts }
import ./liquid { Liquid }
import ./lookup { BatchRow }
import ./query { Paging, paging_names }
import ./recipe { Breach }
import ./units { Amounts, Concentrations, Milliliters, Name, Wafers }

pub fn add_routes(edit router: http.Router<Text>) {
  router.query("GET /tanks/:tank/entries", list_entries)
  router.query("GET /entries/:id", show_entry)
  router.query("GET /batches/:id", show_batch)
}

// ## Views

// With six places, these are the exact nanograms, so that a reader's sums balance too.
type Milligrams = Decimal(6)

fn in_milligrams(amounts: Amounts) -> Map<Name, Milligrams> {
  Map.of(amounts.keys().sorted(), name => (name, Milligrams.units(amounts[name])))
}

data LiquidView { ml: Milliliters, mg: Map<Name, Milligrams> }

fn liquid_view(liquid: Liquid) -> LiquidView {
  LiquidView { ml: liquid.ml, mg: in_milligrams(liquid.ng) }
}

data EstimateView {
  evaporated_ml: Milliliters,
  entered: LiquidView,
  corrected_ml: Int,
  consumed_mg: Map<Name, Milligrams>,
  left: LiquidView,
  short_ml: Milliliters,
  spilled: LiquidView,
  remaining: LiquidView,
  mg_per_l: Concentrations,
  out_of_range: List<Breach>,
  in_doubt: List<Doubt>,
}

fn estimate_view(outcome: Outcome, in_doubt: [Doubt]) -> EstimateView {
  EstimateView {
    evaporated_ml: outcome.evaporated_ml,
    entered: liquid_view(outcome.entered),
    corrected_ml: outcome.corrected_ml,
    consumed_mg: in_milligrams(outcome.consumed),
    left: liquid_view(outcome.left),
    short_ml: outcome.short_ml,
    spilled: liquid_view(outcome.spilled),
    remaining: liquid_view(outcome.remaining),
    mg_per_l: outcome.remaining.mg_per_l(),
    out_of_range: outcome.breaches,
    in_doubt,
  }
}

data EntryRow is Row {
  id: Int,
  tank: Name,
  at: Moment,
  precedence: Int,
  event: json.AsText<Event>,
  batch_id: Int?,
  recorded_by: Int,
  recorded_at: Moment,
  voided_by: Int?,
  voided_at: Moment?,
  outcome: json.AsText<Outcome>?,
}

data EntryView is Json {
  id: Int,
  tank: Name,
  at: Moment,
  event: Event,
  batch_id: Int?,
  recorded_by: Int,
  recorded_at: Moment,
  voided_by: Int?,
  voided_at: Moment?,
  estimate: EstimateView?,  // A void entry has none.
}

fn EntryRow.view(self, doubts: Doubts) -> EntryView {
  EntryView {
    id: @id,
    tank: @tank,
    at: @at,
    event: @event.value,
    batch_id: @batch_id,
    recorded_by: @recorded_by,
    recorded_at: @recorded_at,
    voided_by: @voided_by,
    voided_at: @voided_at,
    estimate: @outcome.map(outcome => estimate_view(outcome.value, doubts.of(@id))),
  }
}

fn entry_rows() -> sql.Rows<EntryRow> {
  """
    select id, tank, at, precedence, event, batch_id, recorded_by, recorded_at, voided_by, voided_at,
      (select outcome from {access.estimates()} where entry_id = entry.id) as outcome
    from {access.entries()}
    """
}

// ## Routes

// It includes `from`, and stops short of `to`.
data Period is http.Query { from: Moment? = none, to: Moment? = none }

fn list_entries(
  _: SignedIn<Text>,
  edit tx: Tx,
  tank: Name,
  period: Period,
  paging: Paging,
  request: http.Request,
) -> Page<EntryView> {
  query.allow_only(request, ["from", "to"] + paging_names)
  lookup.require_tank(edit tx, tank)
  var rows = entry_rows().where("tank = {tank}")
  if period.from is some(from) { rows = rows.where("at >= {from}") }
  if period.to is some(to) { rows = rows.where("at < {to}") }

  page = tx.page<EntryRow>(rows, "at, precedence, id", paging.page())
  doubts = doubt.about(edit tx, page.items.map(entry => entry.id))
  Page { items: page.items.map(entry => entry.view(doubts)), next: page.next }
}

fn show_entry(_: SignedIn<Text>, edit tx: Tx, id: Int, request: http.Request) -> EntryView {
  query.allow_only(request, [])
  error.found(tx.find<EntryRow>(entry_rows(), id)).view(doubt.about(edit tx, [id]))
}

data BatchView is Json { id: Int, name: Text, wafers: Wafers, steps: List<EntryView> }

fn show_batch(_: SignedIn<Text>, edit tx: Tx, id: Int, request: http.Request) -> BatchView {
  query.allow_only(request, [])
  batch = error.found(tx.find<BatchRow>(access.batches(), id))
  steps = tx.all<EntryRow>("select * from {entry_rows()} as step where batch_id = {id} order by id")
  doubts = doubt.about(edit tx, steps.map(step => step.id))
  shown = steps.map(step => step.view(doubts))
  BatchView { id, name: batch.name, wafers: batch.wafers, steps: shown }
}
