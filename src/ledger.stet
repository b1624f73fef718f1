// The plant's history. An *entry* is something that happened in a tank, and its *estimate* is the
// outcome that follows from the entries before it. An entry can be recorded late, so each write
// works out the estimates again from that point on, in the same transaction.
import error
import json
import sql { Row }
import server/db { Tx }
import server/row
import ./access { Entries, Role, Turn }
import ./bath { Bath, Event, Outcome }
import ./evaporation { DatedBath }
import ./liquid { Liquid }
import ./order { Kind, Position }
import ./recipe { Recipe, Work }
import ./replay { Entry, Passage, Replay }
import ./units { Name, Volume }

// The time, which is later than every entry's. The database's `now()` may not be, since it's when
// the transaction began, before the wait for its turn.
pub fn now(edit tx: Tx) -> Moment {
  row.required(tx.one<Moment>("""
    select greatest(
      now(),
      (select recorded_at + interval '1 microsecond' from {access.entries()} order by id desc limit 1))
    """))
}

// ## Reading

data TankRow is Row { capacity_ml: Volume, first_recipe: json.AsText<Recipe> }
data LastEstimate is Row { at: Moment, outcome: json.AsText<Outcome> }

// The tank's bath at a moment, or none if there's no such tank.
pub fn bath_at(edit tx: Tx, tank: Name, at: Moment) -> Bath? {
  claim before bath_after(_, asked, position) { asked == tank and position == order.end_of(at) }
  claim if succeeds {
    last bath_after(_, _, _) returned found and match found {
      none => result is none
      some(dated) => identical(result, some(evaporation.left_until(dated, at).bath))
    }
  }

  var dated = try bath_after(edit tx, tank, order.end_of(at))
  _ = dated.evaporate(at)
  dated.bath
}

// The bath as the last of the tank's entries up to `position` left it. Nothing has evaporated
// since, because that belongs in the next entry's estimate.
fn bath_after(edit tx: Tx, tank: Name, position: Position) -> DatedBath? {
  found = try tx.one<TankRow>(
    "select capacity_ml, first_recipe from {access.tanks()} where name = {tank}"
  )

  last = tx.one<LastEstimate>("""
    select at, outcome from {access.entries()} join {access.estimates()} on entry_id = id
    where tank = {tank}
      and (at, precedence, id) <= ({position.at}, {position.precedence}, {position.id})
    order by at desc, precedence desc, id desc limit 1
    """)

  changed = tx.one<json.AsText<Event>>("""
    select event from {access.entries()}
    where tank = {tank} and {order.is_a_recipe()} and voided_at is null
      and (at, precedence, id) <= ({position.at}, {position.precedence}, {position.id})
    order by at desc, precedence desc, id desc limit 1
    """)

  recipe = match changed?.value {
    none => found.first_recipe.value
    some(:recipe(latest)) => latest
    some(_) => panic("no other kind has a recipe's precedence")
  }

  (at, outcome) = if last is some(stored) {
    (stored.at, stored.outcome.value)
  } else {
    (position.at, Outcome {})
  }

  bath = Bath { capacity_ml: found.capacity_ml, recipe, liquid: outcome.remaining }
  DatedBath { bath, at, vapor: outcome.vapor }
}

// ## Recording

data NewEntry {
  tank: Name,
  at: Moment,
  event: Event,
  batch_id: Int? = none,
  next_tank: Name? = none,
}

spec fn role_for(event: Event) -> Role {
  match event {
    :recipe(_) => :engineer
    :top_up(_) | :drain(_) | :reading(_) | :batch(_) => :operator
    :measurement(_) => :laboratory
  }
}

// Records an event in one tank, at the given time or else now, and returns the entry's id.
pub fn record(edit tx: Tx, turn: Turn, tank: Name, given: Moment?, event: Event) -> Int {
  proved require turn.role == role_for(event)

  recorded_at = now(edit tx)
  at = time_of(given, recorded_at)

  var bath = error.found(bath_after(edit tx, tank, order.last_of_its_kind(event, at)))
  refuse_if_tied(edit tx, tank, at, event)
  refuse_if_impossible(event, bath.undergo(at, event, Liquid {}))

  position = insert(edit tx, turn, NewEntry { tank, at, event }, recorded_at)
  estimate_again(edit tx, turn, [tank], position)
  position.id
}

pub data Step { tank: Name, at: Moment?, work: Work }

// Records an entry for each of a batch's steps. No state of a bath refuses one, since a batch that
// went through a bad bath is the one that most needs to be on record.
pub fn record_batch(edit tx: Tx, turn: Turn, batch_id: Int, steps: [Step]) {
  require not steps.is_empty()
  proved require turn.role == :operator

  recorded_at = now(edit tx)
  times = steps.map(step => time_of(step.at, recorded_at))
  if not times.is_sorted() {
    fail error.new(422, "the steps have to be in order of time", code: "out_of_order")
  }

  // Steps of the same instant stay in order too, since their ids rise.
  var positions = List<Position>()
  for i, step in steps {
    next_tank = steps.get(i + 1)?.tank
    new = NewEntry { tank: step.tank, at: times[i], event: :batch(step.work), batch_id, next_tank }
    positions.push(insert(edit tx, turn, new, recorded_at))
  }

  estimate_again(edit tx, turn, [steps[0].tank], positions[0])
}

fn time_of(given: Moment?, recorded_at: Moment) -> Moment {
  at = given else recorded_at
  if at > recorded_at {
    fail error.new(422, "that time is in the future", code: "in_the_future")
  }

  at
}

// The records couldn't say whether a sample was taken before or after a top-up or a drain of its
// own instant, and either guess could blame the wrong bath.
fn refuse_if_tied(edit tx: Tx, tank: Name, at: Moment, event: Event) {
  (kinds, other): (List<Kind>, Literal) = match event {
    :measurement(_) => ([:top_up, :drain], "a top-up or a drain")
    :top_up(_) | :drain(_) => ([:measurement], "a result")
    :recipe(_) | :reading(_) | :batch(_) => return
  }

  tied = tx.one<Int>("""
    select id from {access.entries()}
    where tank = {tank} and at = {at} and voided_at is null and {order.is_one_of(kinds)}
    limit 1
    """)

  if tied is not none {
    fail error.conflict(
      "the tank has {other} at that instant, so give an earlier or later time",
      code: "same_time",
    )
  }
}

// An entry that can't have happened is most likely a slip, so it's refused while whoever made it
// can still correct it.
fn refuse_if_impossible(event: Event, outcome: Outcome) {
  if outcome.spilled.ml > 0 {
    fail error.conflict("that's {outcome.spilled.ml} mL more than fits", code: "overfill")
  }

  // All that remains after either is what the tank held, and the water that a reading added.
  if event is :measurement(_) | :reading(_) and outcome.remaining.ml == outcome.corrected_ml {
    fail error.conflict("the tank was empty at that time", code: "empty_tank")
  }

  if event is :reading(_) and outcome.short_ml > 0 {
    fail error.conflict(
      "what's in the bath needs at least {outcome.remaining.ml} mL",
      code: "too_concentrated",
    )
  }

  if outcome.short_ml > 0 {
    fail error.conflict("the bath held only {outcome.left.ml} mL", code: "not_enough_liquid")
  }
}

fn insert(edit tx: Tx, turn: Turn, new: NewEntry, recorded_at: Moment) -> Position {
  proved require turn.role == role_for(new.event)

  row.required(tx.execute_one<Position>("""
    insert into {access.entries_in_turn(turn)}
      (tank, at, precedence, event, batch_id, next_tank, recorded_by, recorded_at)
    values ({new.tank}, {new.at}, {order.precedence(new.event)}, {json.AsText(new.event)},
      {new.batch_id}, {new.next_tank}, {turn.account_id}, {recorded_at})
    returning at, precedence, id
    """))
}

data Voided is Row { position: Position, tank: Name, voided_at: Moment? }

// It's not found if the entry is of another kind.
pub fn void_entry(edit tx: Tx, turn: Turn, kind: Kind, id: Int) {
  void(edit tx, turn, "id = {id} and {order.is_one_of([kind])}")
}

pub fn void_steps(edit tx: Tx, turn: Turn, batch_id: Int) {
  void(edit tx, turn, "batch_id = {batch_id}")
}

// Makes it as if these entries had never been recorded. They stay on show, with no estimate.
fn void(edit tx: Tx, turn: Turn, which: sql.Fragment<Entries>) {
  found = tx.all<Voided>("""
    select at, precedence, id, tank, voided_at from {access.entries()} where {which}
    order by at, precedence, id
    """)
  first = error.found(found.first())
  if first.voided_at is not none {
    fail error.conflict("it's already void", code: "already_void")
  }

  (ids, at) = (found.map(entry => entry.position.id), now(edit tx))
  tx.execute("""
    update {access.entries_in_turn(turn)} set voided_by = {turn.account_id}, voided_at = {at}
    where id = any({ids})
    """)
  tx.execute("delete from {access.estimates_in_turn(turn)} where entry_id = any({ids})")
  estimate_again(edit tx, turn, Set.of(found.map(entry => entry.tank)).keys(), first.position)
}

// ## Estimating

// However long the history is, only this many entries are in memory at once.
const page_size = 200

data Stored is Row {
  position: Position,
  tank: Name,
  event: json.AsText<Event>,
  batch_id: Int?,
  next_tank: Name?,
  outcome: json.AsText<Outcome>?,  // A new entry has none yet.
}

fn Stored.entry(take self) -> Entry {
  Stored { position, tank, event, batch_id, next_tank, outcome } = take self
  estimate = if take outcome is some(stored) { some(take stored.value) } else { none }
  passage = batch_id.map(id => Passage {
    batch_id: id,
    next_tank,
    carried_in: estimate?.entered else Liquid {},
  })

  Entry { position, tank, event: take event.value, passage, estimate }
}

data Estimate is Row { entry_id: Int, outcome: json.AsText<Outcome> }

// Whether it follows these tanks, and each that a batch has gone on to from an entry replayed so
// far.
spec fn has_reached(replay: Replay, tanks: [Name]) -> Bool {
  every tank in tanks { replay.baths.has(tank) }
    and every Replay.run(_, page) returned outcomes {
      every at, entry in page { at >= outcomes.size or replay.newly_reached(entry) is none }
    }
}

// Works out the estimates from `first` on, in these tanks and in each that a batch links them to.
fn estimate_again(edit tx: Tx, turn: Turn, tanks: [Name], first: Position) {
  // Nothing earlier changes.
  claim before save(_, _, page, outcomes) {
    every at in 0..outcomes.size { at < page.size and page[at].position >= first }
  }

  // It replays each page that it reads, saves what that came to, and only then reads another.
  claim before Replay.run(_, page) {
    last next_page(_, _) returned read_last and identical(read_last, page)
  }

  claim before save(_, _, page, outcomes) {
    last Replay.run(_, given) returned found
      and identical(given, page)
      and identical(found, outcomes)
  }

  claim before next_page(_, _) { save.calls.size == Replay.run.calls.size }

  // It reads on in every tank that the change has reached, until none has an entry left.
  claim before next_page(_, replay) { has_reached(replay, tanks) }
  claim if succeeds { last next_page(_, _) returned page and page.is_empty() }

  var replay = Replay(first)
  for at, tank in tanks {
    invariant has_reached(replay, tanks[..at])

    follow(edit tx, edit replay, tank)
  }

  loop {
    invariant every other: Position {
      if other > replay.done { other >= first }
    }

    page = next_page(edit tx, replay)
    if page.is_empty() { return }

    outcomes = replay.run(page)
    last = page[outcomes.size - 1]
    save(edit tx, turn, page, outcomes)
    if replay.newly_reached(last) is some(tank) { follow(edit tx, edit replay, tank) }
  }
}

// The change hasn't reached this tank yet, so its estimates so far still hold.
fn follow(edit tx: Tx, edit replay: Replay, tank: Name) {
  claim before bath_after(_, asked, position) { asked == tank and position == old replay.done }
  claim if succeeds {
    last bath_after(_, _, _) returned found and identical(replay.baths.get(tank), found)
  }

  claim replay.done == old replay.done
  claim if succeeds {
    every each: Name {
      replay.baths.has(each) == (each == tank or (old replay).baths.has(each))
    }
  }

  replay.follow(tank, bath_after(edit tx, tank, replay.done) else panic("an entry's tank exists"))
}

fn next_page(edit tx: Tx, replay: Replay) -> List<Entry> {
  (tanks, done) = (replay.baths.keys(), replay.done)
  rows = tx.all<Stored>("""
    select at, precedence, id, tank, event, batch_id, next_tank,
      (select outcome from {access.estimates()} where entry_id = entry.id) as outcome
    from {access.entries()}
    where tank = any({tanks}) and voided_at is null
      and (at, precedence, id) > ({done.at}, {done.precedence}, {done.id})
    order by at, precedence, id limit {page_size}
    """)

  var page = List<Entry>()
  for stored in take rows { page.push(stored.entry()) }
  page
}

// The estimates that differ from those that are stored.
fn changes(page: [Entry], outcomes: [Outcome]) -> List<Estimate> {
  require outcomes.size <= page.size
  claim every at, outcome in outcomes {
    page[at].estimate == outcome or any saved in result {
      saved.entry_id == page[at].position.id and identical(saved.outcome.value, outcome)
    }
  }

  claim every saved in result {
    any at, outcome in outcomes {
      saved.entry_id == page[at].position.id and identical(saved.outcome.value, outcome)
    }
  }

  var changed = List<Estimate>()
  for at, outcome in outcomes {
    if page[at].estimate != outcome {
      changed.push(Estimate { entry_id: page[at].position.id, outcome: json.AsText(outcome) })
    }
  }

  changed
}

fn save(edit tx: Tx, turn: Turn, page: [Entry], outcomes: [Outcome]) {
  claim if succeeds {
    any changes(of_page, of_outcomes) returned changed {
      identical(of_page, page)
        and identical(of_outcomes, outcomes)
        and any Tx.insert_all<access.Estimates, sql.Everyone, Estimate>(_, _, items) returned _ {
          identical(items, changed)
        }
    }
  }

  _ = tx.insert_all(
    access.estimates_in_turn(turn),
    changes(page, outcomes),
    on_conflict: "(entry_id) do update set outcome = excluded.outcome",
  )
}
