// What time does to a bath between one entry and the next. Only water goes.
import ./bath { Bath, Event, Outcome }
import ./liquid { Liquid }
import ./units { Milliliters, Vapor, vapor_per_ml }

// A bath as it stood at a moment.
pub data DatedBath { bath: Bath, at: Moment, vapor: Vapor = 0 }

// Brings the bath up to `at`, and returns how much evaporated on the way.
pub fn DatedBath.evaporate(edit self, at: Moment) -> Milliliters {
  require @at <= at

  rate = @bath.recipe.evaporation_ml_per_hour
  total = i128(rate.units) * (at.micros() - @at.micros()) + @vapor
  @vapor = if @bath.liquid.ml == 0 { 0 } else { Int(total % vapor_per_ml) }
  @at = at

  // What it can't take is dropped, and isn't owed later.
  @bath.liquid.lose_water(Int(total / vapor_per_ml))
}

// The event meets the bath as evaporation has left it at that time.
pub fn DatedBath.undergo(edit self, at: Moment, event: Event, carried_in: Liquid) -> Outcome {
  evaporated_ml = @evaporate(at)
  outcome = @bath.undergo(event, carried_in)
  if @bath.liquid.ml == 0 or event is :reading(_) { @vapor = 0 }
  Outcome { ..outcome, evaporated_ml, vapor: @vapor }
}
