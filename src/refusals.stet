// Why an entry may be refused as it's recorded. An entry that's already in the ledger stands,
// whatever is later recorded before it.
import error
import server/db { Tx }
import ./access
import ./bath { Event }
import ./evaporation { DatedBath }
import ./liquid { Liquid }
import ./order { Kind }
import ./units { Name }

// An entry's time is the one that was given, or else when it's recorded.
pub fn time_of(given: Moment?, recorded_at: Moment) -> Moment {
  at = given else recorded_at
  if at > recorded_at {
    fail error.new(422, "that time is in the future", code: "in_the_future")
  }

  at
}

// The records couldn't say whether a sample was taken before or after a top-up or a drain of its
// own instant, and either guess could blame the wrong bath.
pub fn refuse_if_tied(edit tx: Tx, tank: Name, at: Moment, event: Event) {
  (kinds, other): (List<Kind>, Literal) = match event {
    :measurement(_) => ([:top_up, :drain], "a top-up or a drain")
    :top_up(_) | :drain(_) => ([:measurement], "a result")
    :recipe(_) | :reading(_) | :batch(_) => return
  }

  tied = tx.one<Int>("""
    select id from {access.entries()}
    where tank = {tank} and at = {at} and voided_at is null and {order.is_one_of(kinds)}
    limit 1
    """)

  if tied is not none {
    fail error.conflict(
      "the tank has {other} at that instant, so give an earlier or later time",
      code: "same_time",
    )
  }
}

// An entry that can't have happened is most likely a slip, so it's refused while whoever made it
// can still correct it.
pub fn refuse_if_impossible(take dated: DatedBath, at: Moment, event: Event) {
  was_empty = dated.bath.liquid.ml == 0  // Evaporation never empties a tank.
  outcome = dated.undergo(at, event, Liquid {})

  if outcome.spilled.ml > 0 {
    fail error.conflict("that's {outcome.spilled.ml} mL more than fits", code: "overfill")
  }

  if event is :measurement(_) | :reading(_) and was_empty {
    fail error.conflict("the tank was empty at that time", code: "empty_tank")
  }

  if event is :reading(_) and outcome.short_ml > 0 {
    fail error.conflict(
      "what's in the bath needs at least {outcome.remaining.ml} mL",
      code: "too_concentrated",
    )
  }

  if outcome.short_ml > 0 {
    fail error.conflict("the bath held only {outcome.left.ml} mL", code: "not_enough_liquid")
  }
}
