// The plant's history. An *entry* is something that happened in a tank, and its *estimate* is the
// outcome that follows from the entries before it. An entry can be recorded late, so each write
// works out the estimates again from that point on, in the same transaction.
import error
import json
import sql { Row }
import server/db { Tx }
import server/row
import ./access { Turn }
import ./bath { Bath, Event, Outcome }
import ./liquid { Liquid }
import ./recipe { Recipe }
import ./units { Name, Volume }

// ## The order of entries

// Entries go by when they happened, then by their kind, and last by when they were recorded.
pub data Position is Row { at: Moment, precedence: Int, id: Int }

// So at one instant, a batch meets the rates, the liquid and the test results of that instant.
table precedence(event: Event) -> Int {
  :recipe(_)              => 0
  :top_up(_) or :drain(_) => 1
  :measurement(_)         => 2
  :batch(_)               => 3
}

fn Position.just_before(self) -> Position { Position { ..self, id: @id - 1 } }

// Comes after every entry of that moment.
pub fn end_of(at: Moment) -> Position { Position { at, precedence: 4, id: 0 } }

// The time, which is later than every entry's. The database's `now()` may not be, since it's when
// the transaction began, before the wait for its turn.
pub fn now(edit tx: Tx) -> Moment {
  row.required(tx.one<Moment>("""
    select greatest(
      now(),
      (select recorded_at + interval '1 microsecond' from {access.entries()} order by id desc limit 1))
    """))
}

// ## Reading

data TankRow is Row { capacity_ml: Volume, first_recipe: json.AsText<Recipe> }

// The tank's bath after the entries up to `position`, or none if there's no such tank.
pub fn bath_at(edit tx: Tx, tank: Name, position: Position) -> Bath? {
  found = try tx.one<TankRow>(
    "select capacity_ml, first_recipe from {access.tanks()} where name = {tank}"
  )

  last = tx.one<json.AsText<Outcome>>("""
    select outcome from {access.entries()} join {access.estimates()} on entry_id = id
    where tank = {tank}
      and (at, precedence, id) <= ({position.at}, {position.precedence}, {position.id})
    order by at desc, precedence desc, id desc limit 1
    """)

  liquid = if last is some(outcome) { outcome.value.remaining } else { Liquid {} }
  Bath { capacity_ml: found.capacity_ml, recipe: found.first_recipe.value, liquid }
}

// ## Writing

// Records an event in one tank, at the given time or else now, and returns the entry's id.
pub fn record(edit tx: Tx, turn: Turn, tank: Name, given: Moment?, event: Event) -> Int {
  recorded_at = now(edit tx)
  at = given else recorded_at
  if at > recorded_at {
    fail error.new(422, "that time is in the future", code: "in_the_future")
  }

  // It'll be the last of its kind at that moment.
  var bath = error.found(bath_at(edit tx, tank, Position {
    at,
    precedence: precedence(event),
    id: Int.max_value(),
  }))

  refuse_if_impossible(event, bath.undergo(event, Liquid {}))

  position = row.required(tx.execute_one<Position>("""
    insert into {access.entries_in_turn(turn)} (tank, at, precedence, event, recorded_by, recorded_at)
    values ({tank}, {at}, {precedence(event)}, {json.AsText(event)}, {turn.account_id}, {recorded_at})
    returning at, precedence, id
    """))
  estimate_again(edit tx, turn, tank, position)
  position.id
}

// An entry that can't have happened is most likely a slip, so it's refused while whoever made it
// can still correct it.
fn refuse_if_impossible(event: Event, outcome: Outcome) {
  if outcome.spilled.ml > 0 {
    fail error.conflict("that's {outcome.spilled.ml} mL more than fits", code: "overfill")
  }

  if outcome.short_ml > 0 {
    fail error.conflict("the bath held only {outcome.left.ml} mL", code: "not_enough_liquid")
  }

  if event is :measurement(_) and outcome.remaining.ml == 0 {
    fail error.conflict("the tank was empty at that time", code: "empty_tank")
  }
}

// However long the history is, only this many entries are in memory at once.
const page_size = 200

data Stored is Row { position: Position, event: json.AsText<Event>, outcome: json.AsText<Outcome>? }

data Estimate is Row { entry_id: Int, outcome: json.AsText<Outcome> }

fn estimate_again(edit tx: Tx, turn: Turn, tank: Name, first: Position) {
  var done = first.just_before()
  var bath = bath_at(edit tx, tank, done) else panic("an entry's tank exists")
  loop {
    page = entries_after(edit tx, tank, done)
    if page.is_empty() { return }

    var changed = List<Estimate>()
    for stored in page {
      outcome = bath.undergo(stored.event.value, Liquid {})
      if stored.outcome?.value != outcome {
        changed.push(Estimate { entry_id: stored.position.id, outcome: json.AsText(outcome) })
      }

      done = stored.position
    }

    _ = tx.insert_all(
      access.estimates_in_turn(turn),
      changed,
      on_conflict: "(entry_id) do update set outcome = excluded.outcome",
    )
  }
}

fn entries_after(edit tx: Tx, tank: Name, done: Position) -> List<Stored> {
  tx.all<Stored>("""
    select at, precedence, id, event,
      (select outcome from {access.estimates()} where entry_id = entry.id) as outcome
    from {access.entries()}
    where tank = {tank} and (at, precedence, id) > ({done.at}, {done.precedence}, {done.id})
    order by at, precedence, id limit {page_size}
    """)
}
