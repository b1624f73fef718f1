// Records entries and voids them. An *entry* is something that happened in a tank, and its
// *estimate* is the outcome that follows from the entries before it. An entry can be recorded late,
// so each write works out the estimates again from that point on, in the same transaction.
import error
import json
import sql { Row }
import server/db { Tx }
import server/row
import ./access { Entries, Role, Turn }
import ./bath { Event }
import ./estimates
import ./history
import ./order { Kind, Position }
import ./recipe { Work }
import ./refusals
import ./units { Name }

// ## Recording

data NewEntry {
  tank: Name,
  at: Moment,
  event: Event,
  batch_id: Int? = none,
  next_tank: Name? = none,
}

spec fn role_for(event: Event) -> Role {
  match event {
    :recipe(_) => :engineer
    :top_up(_) | :drain(_) | :reading(_) | :batch(_) => :operator
    :measurement(_) => :laboratory
  }
}

// Records an event in one tank, at the given time or else now, and returns the entry's id.
pub fn record(edit tx: Tx, turn: Turn, tank: Name, given: Moment?, event: Event) -> Int {
  proved require turn.role == role_for(event)

  recorded_at = history.now(edit tx)
  at = refusals.time_of(given, recorded_at)

  before = error.found(history.bath_after(edit tx, tank, order.last_of_its_kind(event, at)))
  refusals.refuse_if_tied(edit tx, tank, at, event)
  refusals.refuse_if_impossible(before, at, event)

  position = insert(edit tx, turn, NewEntry { tank, at, event }, recorded_at)
  estimates.estimate_again(edit tx, turn, [tank], position)
  position.id
}

pub data Step { tank: Name, at: Moment?, work: Work }

// Records an entry for each of a batch's steps. No state of a bath refuses one, since a batch that
// went through a bad bath is the one that most needs to be on record.
pub fn record_batch(edit tx: Tx, turn: Turn, batch_id: Int, steps: [Step]) {
  require not steps.is_empty()
  proved require turn.role == :operator

  recorded_at = history.now(edit tx)
  times = steps.map(step => refusals.time_of(step.at, recorded_at))
  if not times.is_sorted() {
    fail error.new(422, "the steps have to be in order of time", code: "out_of_order")
  }

  // Steps of the same instant stay in order too, since their ids rise.
  var positions = List<Position>()
  for i, step in steps {
    next_tank = steps.get(i + 1)?.tank
    new = NewEntry { tank: step.tank, at: times[i], event: :batch(step.work), batch_id, next_tank }
    positions.push(insert(edit tx, turn, new, recorded_at))
  }

  estimates.estimate_again(edit tx, turn, [steps[0].tank], positions[0])
}

fn insert(edit tx: Tx, turn: Turn, new: NewEntry, recorded_at: Moment) -> Position {
  proved require turn.role == role_for(new.event)

  row.required(tx.execute_one<Position>("""
    insert into {access.entries_in_turn(turn)}
      (tank, at, precedence, event, batch_id, next_tank, recorded_by, recorded_at)
    values ({new.tank}, {new.at}, {order.precedence(new.event)}, {json.AsText(new.event)},
      {new.batch_id}, {new.next_tank}, {turn.account_id}, {recorded_at})
    returning at, precedence, id
    """))
}

// ## Voiding

// It's not found if the entry is of another kind.
pub fn void_entry(edit tx: Tx, turn: Turn, kind: Kind, id: Int) {
  void(edit tx, turn, "id = {id} and {order.is_one_of([kind])}")
}

pub fn void_steps(edit tx: Tx, turn: Turn, batch_id: Int) {
  void(edit tx, turn, "batch_id = {batch_id}")
}

data Voided is Row { position: Position, tank: Name, voided_at: Moment? }

// Makes it as if these entries had never been recorded. They stay on show, with no estimate.
fn void(edit tx: Tx, turn: Turn, which: sql.Fragment<Entries>) {
  found = tx.all<Voided>("""
    select at, precedence, id, tank, voided_at from {access.entries()} where {which}
    order by at, precedence, id
    """)
  first = error.found(found.first())
  if first.voided_at is not none {
    fail error.conflict("it's already void", code: "already_void")
  }

  (ids, at) = (found.map(entry => entry.position.id), history.now(edit tx))
  tx.execute("""
    update {access.entries_in_turn(turn)} set voided_by = {turn.account_id}, voided_at = {at}
    where id = any({ids})
    """)
  estimates.remove(edit tx, turn, ids)
  tanks = Set.of(found.map(entry => entry.tank)).keys()
  estimates.estimate_again(edit tx, turn, tanks, first.position)
}
