// Follows entries in order through several tanks, and holds the liquid that each batch is carrying
// between them. A replay starts partway through history, with just the tanks that a change has
// reached so far.
import ./bath { Bath, Event, Outcome, balances_volume }
import ./liquid { Liquid }
import ./units { Name }

// A batch's passage through one tank.
pub data Passage {
  batch_id: Int,
  next_tank: Name?,
  // What it was last estimated to bring. That stands unless its last tank is replayed too.
  carried_in: Liquid,
}

pub type Replay {
  pub readonly baths: Map<Name, Bath> = Map(),
  pub readonly in_transit: Map<Int, Liquid> = Map(),  // By batch.
}

pub fn Replay.new() -> Replay { Replay {} }

pub fn Replay.follow(edit self, tank: Name, take bath: Bath) {
  require not @baths.has(tank)
  claim identical(@in_transit, old @in_transit)

  @baths[tank] = bath
}

pub fn Replay.apply(edit self, tank: Name, event: Event, passage: Passage?) -> Outcome {
  require @baths.has(tank)
  require (event is :batch(_)) == (passage is not none)

  // A batch holds on to just what it carried out, whatever else happens, and brings that in next.
  claim if passage is some(own) and own.next_tank is not none {
    identical(@in_transit.get(own.batch_id), some(result.left))
  }

  claim every id: Int {
    if passage?.batch_id != id { identical(@in_transit.get(id), (old @in_transit).get(id)) }
  }

  claim if passage is some(own) {
    identical(result.entered, (old @in_transit).get(own.batch_id) else own.carried_in)
  }

  // The outcome accounts for all of the change in its own tank, and no other tank changes.
  claim balances_volume((old @baths)[tank].liquid, result)
  claim identical(@baths[tank].liquid, result.remaining)
  claim every other: Name {
    other == tank or identical(@baths.get(other), (old @baths).get(other))
  }

  own = passage else return @baths[tank].undergo(event, Liquid {})
  carried_in = @in_transit.swap_remove(own.batch_id) else own.carried_in
  outcome = @baths[tank].undergo(event, carried_in)
  if own.next_tank is not none { @in_transit[own.batch_id] = outcome.left }
  outcome
}
