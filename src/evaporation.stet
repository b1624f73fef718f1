// What time does to a bath between one entry and the next. Only water goes.
import ./bath { Bath, Event, Outcome, balances_amount, balances_volume }
import ./liquid { Liquid, is_enough_water, is_water_loss }
import ./units { Milliliters, Name, Vapor, vapor_per_ml }

// A bath as it stood at a moment.
pub data DatedBath { bath: Bath, at: Moment, vapor: Vapor = 0 }

// A rate's units are microliters an hour, and there are 3,600,000,000 microseconds in one.
spec fn exact_total(from: DatedBath, to: Moment) -> Int {
  from.vapor + from.bath.recipe.evaporation_ml_per_hour.units * (to.micros() - from.at.micros())
}

spec fn whole_ml(total: Int) -> Int { total / 3_600_000_000 / 1000 }

// Brings the bath up to `at`, and returns how much evaporated on the way.
pub fn DatedBath.evaporate(edit self, at: Moment) -> Milliliters {
  require @at <= at
  claim @at == at and @bath.liquid.ml == old @bath.liquid.ml - result
  claim identical(@bath, Bath {
    ..old @bath,
    liquid: Liquid { ..old @bath.liquid, ml: @bath.liquid.ml },
  })

  claim is_water_loss(old @bath.liquid, whole_ml(exact_total(old self, at)), result)

  // The part of a milliliter is kept, and what couldn't be taken isn't.
  claim @vapor == if @bath.liquid.ml == 0 { 0 } else { exact_total(old self, at) % vapor_per_ml }

  rate = @bath.recipe.evaporation_ml_per_hour
  total = i128(rate.units) * (at.micros() - @at.micros()) + @vapor
  @vapor = if @bath.liquid.ml == 0 { 0 } else { Int(total % vapor_per_ml) }
  @at = at
  @bath.liquid.lose_water(Int(total / vapor_per_ml))
}

// The event meets the bath as evaporation has left it at that time.
pub fn DatedBath.undergo(edit self, at: Moment, event: Event, carried_in: Liquid) -> Outcome {
  claim @at == at and @vapor == result.vapor and identical(@bath.liquid, result.remaining)
  claim balances_volume(old @bath.liquid, result)
  claim if event is not :measurement(_) {
    every name: Name { balances_amount(old @bath.liquid, result, name) }
  }

  claim {
    met = left_until(old self, at)
    (after, outcome) = instant_outcome(met.bath, event, carried_in)
    evaporated_ml = old @bath.liquid.ml - met.bath.liquid.ml

    // The total starts again once the tank is empty or read.
    vapor = if after.liquid.ml == 0 or event is :reading(_) { 0 } else { met.vapor }
    identical(@bath, after) and identical(result, Outcome { ..outcome, evaporated_ml, vapor })
  }

  evaporated_ml = @evaporate(at)
  outcome = @bath.undergo(event, carried_in)
  if @bath.liquid.ml == 0 or event is :reading(_) { @vapor = 0 }
  Outcome { ..outcome, evaporated_ml, vapor: @vapor }
}

// ## What follows

// These two are for claims, which can't call a function that edits.
pub fn left_until(start: DatedBath, at: Moment) -> DatedBath {
  var dated = start
  _ = dated.evaporate(at)
  dated
}

fn instant_outcome(before: Bath, event: Event, carried_in: Liquid) -> (Bath, Outcome) {
  var bath = before
  outcome = bath.undergo(event, carried_in)
  (bath, outcome)
}

// Stopping on the way changes nothing, even if evaporation has reached its limit by then.
pub proof fn time_can_be_divided(start: DatedBath, between: Moment, end: Moment) {
  require start.at <= between <= end
  claim identical(left_until(left_until(start, between), end), left_until(start, end))
}

// However long it's left, a tank doesn't run dry, and no ingredient becomes impossibly strong.
pub proof fn time_does_no_harm(start: DatedBath, end: Moment) {
  require start.at <= end
  claim {
    (before, after) = (start.bath.liquid, left_until(start, end).bath.liquid)
    identical(after.ng, before.ng)
      and (after.ml == 0) == (before.ml == 0)
      and (after.ml == before.ml or (after.ml < before.ml and is_enough_water(after, after.ml)))
  }
}

pub proof fn no_rate_means_no_change(start: DatedBath, end: Moment) {
  require start.at <= end and start.bath.recipe.evaporation_ml_per_hour == 0
  claim identical(left_until(start, end).bath, start.bath)
}
