// Reads what the ledger says a tank held, at any moment of its history.
import json
import sql { Row }
import server/db { Tx }
import server/row
import ./access
import ./bath { Bath, Event, Outcome }
import ./evaporation { DatedBath }
import ./order { Position }
import ./recipe { Recipe }
import ./units { Name, Volume }

// The time, which is later than every entry's. The database's `now()` may not be, since it's when
// the transaction began, before the wait for its turn.
pub fn now(edit tx: Tx) -> Moment {
  row.required(tx.one<Moment>("""
    select greatest(
      now(),
      (select recorded_at + interval '1 microsecond' from {access.entries()} order by id desc limit 1))
    """))
}

data TankRow is Row { capacity_ml: Volume, first_recipe: json.AsText<Recipe> }
data LastEstimate is Row { at: Moment, outcome: json.AsText<Outcome> }

// The tank's bath at a moment, or none if there's no such tank.
pub fn bath_at(edit tx: Tx, tank: Name, at: Moment) -> Bath? {
  claim before bath_after(_, asked, position) { asked == tank and position == order.end_of(at) }
  claim if succeeds {
    last bath_after(_, _, _) returned found and match found {
      none => result is none
      some(dated) => identical(result, some(evaporation.left_until(dated, at).bath))
    }
  }

  var dated = try bath_after(edit tx, tank, order.end_of(at))
  _ = dated.evaporate(at)
  dated.bath
}

// The bath as the last of the tank's entries up to `position` left it. Nothing has evaporated
// since, because that belongs in the next entry's estimate.
pub fn bath_after(edit tx: Tx, tank: Name, position: Position) -> DatedBath? {
  found = try tx.one<TankRow>(
    "select capacity_ml, first_recipe from {access.tanks()} where name = {tank}"
  )

  last = tx.one<LastEstimate>("""
    select at, outcome from {access.entries()} join {access.estimates()} on entry_id = id
    where tank = {tank}
      and (at, precedence, id) <= ({position.at}, {position.precedence}, {position.id})
    order by at desc, precedence desc, id desc limit 1
    """)

  changed = tx.one<json.AsText<Event>>("""
    select event from {access.entries()}
    where tank = {tank} and {order.is_a_recipe()} and voided_at is null
      and (at, precedence, id) <= ({position.at}, {position.precedence}, {position.id})
    order by at desc, precedence desc, id desc limit 1
    """)

  recipe = match changed?.value {
    none => found.first_recipe.value
    some(:recipe(latest)) => latest
    some(_) => panic("no other kind has a recipe's precedence")
  }

  (at, outcome) = if last is some(stored) {
    (stored.at, stored.outcome.value)
  } else {
    (position.at, Outcome {})
  }

  bath = Bath { capacity_ml: found.capacity_ml, recipe, liquid: outcome.remaining }
  DatedBath { bath, at, vapor: outcome.vapor }
}
