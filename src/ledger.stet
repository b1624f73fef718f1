// Records entries and voids them. An *entry* is something that happened in a tank, and its
// *estimate* is the outcome that follows from the entries before it. An entry can be recorded late,
// so each write works out the estimates again from that point on, in the same transaction.
import error
import json
import sql { Row }
import server/db { Tx }
import server/row
import ./access { Entries, Role, Turn }
import ./bath { Event, Outcome }
import ./estimates
import ./history
import ./liquid { Liquid }
import ./order { Kind, Position }
import ./recipe { Work }
import ./units { Name }

// ## Recording

data NewEntry {
  tank: Name,
  at: Moment,
  event: Event,
  batch_id: Int? = none,
  next_tank: Name? = none,
}

spec fn role_for(event: Event) -> Role {
  match event {
    :recipe(_) => :engineer
    :top_up(_) | :drain(_) | :reading(_) | :batch(_) => :operator
    :measurement(_) => :laboratory
  }
}

// Records an event in one tank, at the given time or else now, and returns the entry's id.
pub fn record(edit tx: Tx, turn: Turn, tank: Name, given: Moment?, event: Event) -> Int {
  proved require turn.role == role_for(event)

  recorded_at = history.now(edit tx)
  at = time_of(given, recorded_at)

  var bath = error.found(history.bath_after(edit tx, tank, order.last_of_its_kind(event, at)))
  refuse_if_tied(edit tx, tank, at, event)
  refuse_if_impossible(event, bath.undergo(at, event, Liquid {}))

  position = insert(edit tx, turn, NewEntry { tank, at, event }, recorded_at)
  estimates.estimate_again(edit tx, turn, [tank], position)
  position.id
}

pub data Step { tank: Name, at: Moment?, work: Work }

// Records an entry for each of a batch's steps. No state of a bath refuses one, since a batch that
// went through a bad bath is the one that most needs to be on record.
pub fn record_batch(edit tx: Tx, turn: Turn, batch_id: Int, steps: [Step]) {
  require not steps.is_empty()
  proved require turn.role == :operator

  recorded_at = history.now(edit tx)
  times = steps.map(step => time_of(step.at, recorded_at))
  if not times.is_sorted() {
    fail error.new(422, "the steps have to be in order of time", code: "out_of_order")
  }

  // Steps of the same instant stay in order too, since their ids rise.
  var positions = List<Position>()
  for i, step in steps {
    next_tank = steps.get(i + 1)?.tank
    new = NewEntry { tank: step.tank, at: times[i], event: :batch(step.work), batch_id, next_tank }
    positions.push(insert(edit tx, turn, new, recorded_at))
  }

  estimates.estimate_again(edit tx, turn, [steps[0].tank], positions[0])
}

fn time_of(given: Moment?, recorded_at: Moment) -> Moment {
  at = given else recorded_at
  if at > recorded_at {
    fail error.new(422, "that time is in the future", code: "in_the_future")
  }

  at
}

// The records couldn't say whether a sample was taken before or after a top-up or a drain of its
// own instant, and either guess could blame the wrong bath.
fn refuse_if_tied(edit tx: Tx, tank: Name, at: Moment, event: Event) {
  (kinds, other): (List<Kind>, Literal) = match event {
    :measurement(_) => ([:top_up, :drain], "a top-up or a drain")
    :top_up(_) | :drain(_) => ([:measurement], "a result")
    :recipe(_) | :reading(_) | :batch(_) => return
  }

  tied = tx.one<Int>("""
    select id from {access.entries()}
    where tank = {tank} and at = {at} and voided_at is null and {order.is_one_of(kinds)}
    limit 1
    """)

  if tied is not none {
    fail error.conflict(
      "the tank has {other} at that instant, so give an earlier or later time",
      code: "same_time",
    )
  }
}

// An entry that can't have happened is most likely a slip, so it's refused while whoever made it
// can still correct it.
fn refuse_if_impossible(event: Event, outcome: Outcome) {
  if outcome.spilled.ml > 0 {
    fail error.conflict("that's {outcome.spilled.ml} mL more than fits", code: "overfill")
  }

  // All that remains after either is what the tank held, and the water that a reading added.
  if event is :measurement(_) | :reading(_) and outcome.remaining.ml == outcome.corrected_ml {
    fail error.conflict("the tank was empty at that time", code: "empty_tank")
  }

  if event is :reading(_) and outcome.short_ml > 0 {
    fail error.conflict(
      "what's in the bath needs at least {outcome.remaining.ml} mL",
      code: "too_concentrated",
    )
  }

  if outcome.short_ml > 0 {
    fail error.conflict("the bath held only {outcome.left.ml} mL", code: "not_enough_liquid")
  }
}

fn insert(edit tx: Tx, turn: Turn, new: NewEntry, recorded_at: Moment) -> Position {
  proved require turn.role == role_for(new.event)

  row.required(tx.execute_one<Position>("""
    insert into {access.entries_in_turn(turn)}
      (tank, at, precedence, event, batch_id, next_tank, recorded_by, recorded_at)
    values ({new.tank}, {new.at}, {order.precedence(new.event)}, {json.AsText(new.event)},
      {new.batch_id}, {new.next_tank}, {turn.account_id}, {recorded_at})
    returning at, precedence, id
    """))
}

// ## Voiding

// It's not found if the entry is of another kind.
pub fn void_entry(edit tx: Tx, turn: Turn, kind: Kind, id: Int) {
  void(edit tx, turn, "id = {id} and {order.is_one_of([kind])}")
}

pub fn void_steps(edit tx: Tx, turn: Turn, batch_id: Int) {
  void(edit tx, turn, "batch_id = {batch_id}")
}

data Voided is Row { position: Position, tank: Name, voided_at: Moment? }

// Makes it as if these entries had never been recorded. They stay on show, with no estimate.
fn void(edit tx: Tx, turn: Turn, which: sql.Fragment<Entries>) {
  found = tx.all<Voided>("""
    select at, precedence, id, tank, voided_at from {access.entries()} where {which}
    order by at, precedence, id
    """)
  first = error.found(found.first())
  if first.voided_at is not none {
    fail error.conflict("it's already void", code: "already_void")
  }

  (ids, at) = (found.map(entry => entry.position.id), history.now(edit tx))
  tx.execute("""
    update {access.entries_in_turn(turn)} set voided_by = {turn.account_id}, voided_at = {at}
    where id = any({ids})
    """)
  estimates.remove(edit tx, turn, ids)
  estimates.estimate_again(
    edit tx,
    turn,
    Set.of(found.map(entry => entry.tank)).keys(),
    first.position,
  )
}
