// Follows entries in order through several tanks, and holds the liquid that each batch is carrying
// between them. A replay starts partway through history, with just the tanks that a change has
// reached so far.
import ./bath { Bath, Event, Outcome, balances_volume }
import ./evaporation { DatedBath }
import ./liquid { Liquid }
import ./order { Position }
import ./recipe { Recipe }
import ./units { Name }

// A batch's passage through one tank.
pub data Passage {
  batch_id: Int,
  next_tank: Name?,
  // What it was last estimated to bring. That stands unless its last tank is replayed too.
  carried_in: Liquid,
}

pub data Entry {
  position: Position,
  tank: Name,
  event: Event,
  passage: Passage?,
  estimate: Outcome?,  // The one that's stored. A new entry has none yet.
}

pub type Replay {
  pub readonly done: Position,  // The estimates are right up to here.
  pub readonly baths: Map<Name, DatedBath> = Map(),
  pub readonly in_transit: Map<Int, Liquid> = Map(),  // By batch.
}

pub fn Replay.new(first: Position) -> Replay {
  claim every other: Position { (other > result.done) == (other >= first) }

  Replay { done: first.just_before() }
}

pub fn Replay.follow(edit self, tank: Name, take bath: DatedBath) {
  require not @baths.has(tank)
  claim identical(@in_transit, old @in_transit) and @done == old @done
  claim identical(@baths.get(tank), some(old bath))
  claim every other: Name {
    other == tank or identical(@baths.get(other), (old @baths).get(other))
  }

  @baths[tank] = bath
}

// The tank that this entry's batch goes on to, if that isn't being followed yet.
pub fn Replay.newly_reached(self, entry: Entry) -> Name? {
  claim every tank: Name {
    (result == tank) == (entry.passage?.next_tank == tank and not @baths.has(tank))
  }

  next = try (try entry.passage).next_tank
  if @baths.has(next) { none } else { next }
}

// ## A page of entries

spec fn last_in_tank(entries: [Entry], tank: Name) -> Int? {
  claim if result is some(index) { 0 <= index < entries.size }

  last = try entries.last()
  if last.tank == tank { entries.size - 1 } else { last_in_tank(entries[..entries.size - 1], tank) }
}

spec fn last_of_batch(entries: [Entry], batch_id: Int) -> Int? {
  claim if result is some(index) { 0 <= index < entries.size }

  last = try entries.last()
  if last.passage?.batch_id == batch_id { return entries.size - 1 }
  last_of_batch(entries[..entries.size - 1], batch_id)
}

spec fn last_recipe(entries: [Entry], tank: Name) -> Recipe? {
  last = try entries.last()
  if last.tank == tank and last.event is :recipe(recipe) { return recipe }
  last_recipe(entries[..entries.size - 1], tank)
}

// A tank has the latest recipe, and stands as its latest entry left it.
spec fn bath_after(
  start: DatedBath,
  tank: Name,
  entries: [Entry],
  outcomes: [Outcome],
) -> DatedBath {
  bath = Bath { ..start.bath, recipe: last_recipe(entries, tank) else start.bath.recipe }
  if last_in_tank(entries, tank) is some(index) and outcomes.get(index) is some(outcome) {
    DatedBath {
      bath: Bath { ..bath, liquid: outcome.remaining },
      at: entries[index].position.at,
      vapor: outcome.vapor,
    }
  } else {
    DatedBath { ..start, bath }
  }
}

// A batch carries what left with it at its latest step, unless that was its last.
spec fn carried_after(
  start: Replay,
  batch_id: Int,
  entries: [Entry],
  outcomes: [Outcome],
) -> Liquid? {
  index = last_of_batch(entries, batch_id) else return start.in_transit.get(batch_id)
  _ = try (try entries[index].passage).next_tank
  (try outcomes.get(index)).left
}

spec fn brought(start: Replay, entry: Entry, earlier: [Entry], outcomes: [Outcome]) -> Liquid {
  own = entry.passage else return Liquid {}
  carried_after(start, own.batch_id, earlier, outcomes) else own.carried_in
}

// Whether every tank and every batch is as those entries left it.
spec fn Replay.is_after(self, start: Replay, entries: [Entry], outcomes: [Outcome]) -> Bool {
  every tank: Name {
    identical(
      @baths.get(tank),
      start.baths.get(tank).map(bath => bath_after(bath, tank, entries, outcomes)),
    )
  }
    and every id: Int {
      identical(@in_transit.get(id), carried_after(start, id, entries, outcomes))
    }
}

// This is for claims, which can't call a function that edits.
fn outcome_of(bath: DatedBath, entry: Entry, carried_in: Liquid) -> Outcome {
  var after = bath
  after.undergo(entry.position.at, entry.event, carried_in)
}

// Returns the outcomes of the entries that come next in the tanks that are followed. It stops at a
// batch that goes on to another tank, since the page lacks that tank's entries.
pub fn Replay.run(edit self, page: [Entry]) -> List<Outcome> {
  require not page.is_empty() and @done < page[0].position
  require every index in 1..page.size { page[index - 1].position < page[index].position }

  claim 1 <= result.size <= page.size and @done == page[result.size - 1].position
  claim every index in 0..result.size { page[index].position > old @done }
  claim every index in 0..result.size - 1 { @newly_reached(page[index]) is none }
  claim result.size == page.size or @newly_reached(page[result.size - 1]) is not none

  // Each outcome follows from those before it, and the next page goes on from them.
  claim every index, outcome in result {
    (entry, earlier) = (page[index], page[..index])
    bath = bath_after((old @baths)[entry.tank], entry.tank, earlier, result)
    identical(outcome, outcome_of(bath, entry, brought(old self, entry, earlier, result)))
  }

  claim @is_after(old self, page[..result.size], result)

  var outcomes = List<Outcome>()
  for index, entry in page {
    invariant outcomes.size == index and @is_after(old self, page[..index], outcomes)
    invariant if index > 0 { @done == page[index - 1].position }
    invariant every i in 0..index {
      page[i].position > old @done and (old self).newly_reached(page[i]) is none
    }

    invariant every i, outcome in outcomes {
      (each, earlier) = (page[i], page[..i])
      (old @baths).get(each.tank) is some(start)
        and identical(
          outcome,
          outcome_of(
            bath_after(start, each.tank, earlier, outcomes),
            each,
            brought(old self, each, earlier, outcomes),
          ),
        )
    }

    outcomes.push(@apply(entry.tank, entry.position.at, entry.event, entry.passage))
    @done = entry.position
    if @newly_reached(entry) is not none { break }
  }

  outcomes
}

// ## One entry

fn Replay.apply(edit self, tank: Name, at: Moment, event: Event, passage: Passage?) -> Outcome {
  require @baths.has(tank)
  require (event is :batch(_)) == (passage is not none)

  // A batch holds on to just what it carried out, whatever else happens, and brings that in next.
  claim if passage is some(own) and own.next_tank is not none {
    identical(@in_transit.get(own.batch_id), some(result.left))
  }

  claim every id: Int {
    if passage?.batch_id != id { identical(@in_transit.get(id), (old @in_transit).get(id)) }
  }

  claim if passage is some(own) {
    identical(result.entered, (old @in_transit).get(own.batch_id) else own.carried_in)
  }

  // The outcome accounts for all of the change in its own tank, and no other tank changes.
  claim balances_volume((old @baths)[tank].bath.liquid, result)
  claim identical(@baths[tank].bath.liquid, result.remaining)
  claim every other: Name {
    other == tank or identical(@baths.get(other), (old @baths).get(other))
  }

  own = passage else return @baths[tank].undergo(at, event, Liquid {})
  carried_in = @in_transit.swap_remove(own.batch_id) else own.carried_in
  outcome = @baths[tank].undergo(at, event, carried_in)
  if own.next_tank is not none { @in_transit[own.batch_id] = outcome.left }
  outcome
}
