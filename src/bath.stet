// What each kind of event does to one tank's bath.
//
// Every event has an outcome, even one that no longer fits because something was recorded late
// before it. Liquid that doesn't fit is then counted as spilled, and liquid that wasn't there to
// take as short.
import json { Json }
import ./liquid { Liquid, amount_in, has_no_residue, is_share, is_water_loss }
import ./recipe { Breach, Recipe, Work, demanded_ng, is_breach, is_drag_out, is_in_range }
import ./units { Amounts, Concentrations, Milliliters, Name, Vapor, Volume }

pub data Pour { solution: Name, mg_per_l: Concentrations, ml: Volume }
pub data TopUp { add: List<Pour> }

pub spec fn poured_ng(pour: Pour, name: Name) -> Int {
  if pour.mg_per_l.get(name) is some(level) { level.units * pour.ml } else { 0 }
}

pub fn all_together(pours: [Pour]) -> Liquid {
  claim result.ml == pours.sum(pour => pour.ml)
  claim every name: Name {
    result.amount(name) == pours.sum(pour => poured_ng(pour, name))
  }

  var liquid = Liquid {}
  for pour in pours { liquid.mix_in(Liquid.of(pour.ml, pour.mg_per_l)) }
  liquid
}

// With no `ml`, it empties the tank.
pub data Drain { ml: Volume? }

// The volume that an operator found in the tank.
pub data Reading { ml: Volume }

pub data Measurement { mg_per_l: Concentrations }

pub type Event =
  | recipe(Recipe)
  | top_up(TopUp)
  | drain(Drain)
  | reading(Reading)
  | measurement(Measurement)
  | batch(Work)

pub Event is Json { tag = :member("kind") }

pub data Outcome is Json {
  evaporated_ml: Milliliters = 0,  // Since the tank's previous entry.
  entered: Liquid = Liquid {},     // Poured in, or carried in by a batch.
  corrected_ml: Int = 0,           // The water that a reading added. It's negative if it took some.
  consumed: Amounts = Map(),
  left: Liquid = Liquid {},   // Drained, or carried out by a batch.
  short_ml: Milliliters = 0,  // How much more would have left, if the bath could have given it.
  spilled: Liquid = Liquid {},
  remaining: Liquid = Liquid {},
  vapor: Vapor = 0,  // It's stored so that the next entry's evaporation can go on from it.
  breaches: List<Breach> = [],  // What was out of range while a batch was in the bath.
}

pub data Bath { capacity_ml: Volume, recipe: Recipe, liquid: Liquid }

pub spec fn balances_volume(before: Liquid, outcome: Outcome) -> Bool {
  before.ml - outcome.evaporated_ml + outcome.entered.ml + outcome.corrected_ml
    == outcome.remaining.ml + outcome.left.ml + outcome.spilled.ml
}

pub spec fn balances_amount(before: Liquid, outcome: Outcome, name: Name) -> Bool {
  before.amount(name) + outcome.entered.amount(name)
    == outcome.remaining.amount(name)
      + outcome.left.amount(name)
      + outcome.spilled.amount(name)
      + amount_in(outcome.consumed, name)
}

spec fn left_as_it_was_in_the_bath(outcome: Outcome, name: Name) -> Bool {
  ng = outcome.left.amount(name) + outcome.spilled.amount(name) + outcome.remaining.amount(name)
  ml = outcome.left.ml + outcome.spilled.ml + outcome.remaining.ml
  is_share(outcome.left.amount(name), outcome.left.ml, ng, ml)
}

spec fn spilled_as_it_was_in_the_bath(outcome: Outcome, name: Name) -> Bool {
  ng = outcome.spilled.amount(name) + outcome.remaining.amount(name)
  ml = outcome.spilled.ml + outcome.remaining.ml
  is_share(outcome.spilled.amount(name), outcome.spilled.ml, ng, ml)
}

spec fn brings_in(event: Event, carried_in: Liquid, entered: Liquid) -> Bool {
  match event {
    :batch(_) => identical(entered, carried_in)
    :top_up(top_up) => entered.ml == top_up.add.sum(pour => pour.ml) and every name: Name {
      entered.amount(name) == top_up.add.sum(pour => poured_ng(pour, name))
    }
    :recipe(_) | :drain(_) | :reading(_) | :measurement(_) =>
      entered.ml == 0 and entered.ng.is_empty()
  }
}

// The volume that the event asks for leaves, and falls short only if that empties the tank.
spec fn takes_out(event: Event, before: Bath, outcome: Outcome) -> Bool {
  asked_ml = outcome.left.ml + if event is :reading(_) { 0 } else { outcome.short_ml }
  outcome.left.ml == min(asked_ml, before.liquid.ml + outcome.entered.ml) and match event {
    :drain(drain) => asked_ml == (drain.ml else before.liquid.ml)
    :batch(work) => is_drag_out(asked_ml, before.recipe, work)
    :recipe(_) | :top_up(_) | :reading(_) | :measurement(_) => asked_ml == 0
  }
}

// Only a reading corrects. It adds water up to its volume, or takes it as evaporation would.
spec fn corrects(event: Event, before: Liquid, outcome: Outcome) -> Bool {
  :reading(reading) = event else return outcome.corrected_ml == 0
  before.ml + outcome.corrected_ml == reading.ml + outcome.short_ml
    and if reading.ml >= before.ml {
      outcome.short_ml == 0
    } else {
      is_water_loss(before, before.ml - reading.ml, -outcome.corrected_ml)
    }
}

// Only a batch consumes. It takes what the rates say, or else all that there is.
spec fn consumes(event: Event, before: Bath, outcome: Outcome, name: Name) -> Bool {
  demanded = if event is :batch(work) { demanded_ng(before.recipe, work, name) } else { 0 }
  amount_in(outcome.consumed, name)
    == min(demanded, before.liquid.amount(name) + outcome.entered.amount(name))
}

// Whether the bath was in range as the batch arrived, once what it carried had mixed in, and when
// it had consumed its share.
spec fn stayed_in_range(before: Bath, outcome: Outcome) -> Bool {
  ml = before.liquid.ml + outcome.entered.ml
  is_in_range(before.liquid, before.recipe) and every name, range in before.recipe.ranges {
    mixed = before.liquid.amount(name) + outcome.entered.amount(name)
    range.low.units * ml <= mixed - amount_in(outcome.consumed, name)
      and mixed <= range.high.units * ml
  }
}

// Whether the bath was out of range in that way, at any of the same three points.
spec fn met(breach: Breach, before: Bath, outcome: Outcome) -> Bool {
  (held, entered) = (before.liquid, outcome.entered)
  is_breach(breach, before.recipe, held.ml, name => held.amount(name))
    or is_breach(
      breach,
      before.recipe,
      held.ml + entered.ml,
      name => held.amount(name) + entered.amount(name),
    )
    or is_breach(
      breach,
      before.recipe,
      held.ml + entered.ml,
      name => held.amount(name) + entered.amount(name) - amount_in(outcome.consumed, name),
    )
}

// This takes no time, so nothing evaporates. `carried_in` is what a batch brings from its last
// tank. Other events ignore it.
pub fn Bath.undergo(edit self, event: Event, carried_in: Liquid) -> Outcome {
  claim identical(result.remaining, @liquid)
  claim @capacity_ml == old @capacity_ml and @liquid.ml <= @capacity_ml
  claim balances_volume(old @liquid, result)
  claim if result.spilled.ml > 0 { @liquid.ml == @capacity_ml }
  claim if event is not :measurement(_) {
    every name: Name { balances_amount(old @liquid, result, name) }
  }

  claim if event is :measurement(measured) and old @liquid.ml <= @capacity_ml {
    @liquid.ml == old @liquid.ml and every name: Name {
      found = measured.mg_per_l.get(name)
      @liquid.amount(name)
        == if found is some(level) { level.units * @liquid.ml } else { (old @liquid).amount(name) }
    }
  }

  // A reading that fits in the tank moves only water.
  claim if event is :reading(reading) and max(reading.ml, old @liquid.ml) <= @capacity_ml {
    @liquid.ml == reading.ml + result.short_ml
      and every name: Name { @liquid.amount(name) == (old @liquid).amount(name) }
  }

  claim every name: Name { left_as_it_was_in_the_bath(result, name) }
  claim every name: Name { spilled_as_it_was_in_the_bath(result, name) }
  claim has_no_residue(result.left)
  claim if has_no_residue(old @liquid) and has_no_residue(carried_in) { has_no_residue(@liquid) }

  // Each event does what it says, and nothing else.
  claim identical(@recipe, if event is :recipe(new) { new } else { old @recipe })
  claim brings_in(event, carried_in, result.entered)
  claim takes_out(event, old self, result)
  claim corrects(event, old @liquid, result) and result.evaporated_ml == 0
  claim every name: Name { consumes(event, old self, result, name) }
  claim if event is not :batch(_) { result.breaches.is_empty() }

  claim if event is :batch(_) {
    result.breaches.is_empty() == stayed_in_range(old self, result)
  }

  claim if event is :batch(_) {
    every breach: Breach { result.breaches.has(breach) == met(breach, old self, result) }
  }

  var outcome = Outcome {}
  match event {
    :recipe(recipe) => @recipe = recipe
    :top_up(top_up) => {
      outcome.entered = all_together(top_up.add)
      @liquid.mix_in(outcome.entered)
    }
    :drain(drain) => (outcome.left, outcome.short_ml) = @take_out(drain.ml else @liquid.ml)
    :reading(reading) => (outcome.corrected_ml, outcome.short_ml) = @set_level(reading.ml)
    :measurement(measured) => @liquid.correct(measured.mg_per_l)
    :batch(work) => outcome = @treat(work, carried_in)
  }

  // This comes last, so that a full tank doesn't spill if a batch takes as much as it brings.
  outcome.spilled = @liquid.draw(max(@liquid.ml - @capacity_ml, 0))
  outcome.remaining = @liquid
  outcome
}

fn Bath.treat(edit self, work: Work, carried_in: Liquid) -> Outcome {
  claim result.breaches.is_empty() == stayed_in_range(old self, result)
  claim every breach: Breach { result.breaches.has(breach) == met(breach, old self, result) }

  on_arrival = @recipe.breaches(@liquid)
  @liquid.mix_in(carried_in)
  once_mixed = @recipe.breaches(@liquid)
  consumed = @liquid.use_up(@recipe.demand(work))
  when_done = @recipe.breaches(@liquid)
  (left, short_ml) = @take_out(@recipe.drag_out_ml(work))

  breaches = without_repeats(on_arrival + once_mixed + when_done)
  Outcome { entered: carried_in, consumed, left, short_ml, breaches }
}

// Returns what it took, and how far short that fell.
fn Bath.take_out(edit self, wanted_ml: Milliliters) -> (Liquid, Milliliters) {
  ml = min(wanted_ml, @liquid.ml)
  (@liquid.draw(ml), wanted_ml - ml)
}

// Returns the water that it added, and how far short it fell of taking enough.
fn Bath.set_level(edit self, ml: Volume) -> (Int, Milliliters) {
  held_ml = @liquid.ml
  if ml >= held_ml { @liquid.ml = ml } else { _ = @liquid.lose_water(held_ml - ml) }
  (@liquid.ml - held_ml, @liquid.ml - ml)
}

fn without_repeats(breaches: [Breach]) -> List<Breach> {
  claim result.is_empty() == breaches.is_empty()
  claim every breach: Breach { result.has(breach) == breaches.has(breach) }
  claim every breach: Breach { result.count(each => each == breach) <= 1 }

  var distinct_ones = List<Breach>()
  for breach in breaches { _ = distinct_ones.push_unique(breach) }
  distinct_ones
}
