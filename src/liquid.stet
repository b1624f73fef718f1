// A volume of well-mixed liquid. It holds amounts and not concentrations, so that rounding can move
// a nanogram from one share to another, but never create or lose one.
import json { Json }
import ./units {
  Amounts, Concentration, Concentrations, Milliliters, Name, Nanograms, max_ng_per_ml,
}

pub data Liquid is Json { ml: Milliliters = 0, ng: Amounts = Map() }

pub fn amount_in(amounts: Amounts, name: Name) -> Nanograms { amounts.get(name) else 0 }

pub fn Liquid.amount(self, name: Name) -> Nanograms { amount_in(@ng, name) }

// Nothing is dissolved in no liquid, so a tank that's empty is as good as new.
pub spec fn has_no_residue(liquid: Liquid) -> Bool {
  liquid.ml > 0 or every name: Name { liquid.amount(name) == 0 }
}

// To the nearest microgram in a liter. An empty tank has none.
pub fn Liquid.mg_per_l(self) -> Concentrations {
  claim every name: Name { result.has(name) == (@ml > 0 and @ng.has(name)) }
  claim every name, level in result { 2 * (level.units * @ml - @amount(name)).abs() <= @ml }

  var levels: Concentrations = Map()
  if @ml == 0 { return levels }

  for name in @ng.keys().sorted() {
    units = @amount(name).mul_div(1, @ml, :half_even) else panic("a quotient fits")
    levels[name] = Concentration.units(units)
  }

  levels
}

pub fn Liquid.of(ml: Milliliters, mg_per_l: Concentrations) -> Liquid {
  claim result.ml == ml
  claim every name: Name {
    result.amount(name) == if mg_per_l.get(name) is some(level) { level.units * ml } else { 0 }
  }

  var liquid = Liquid { ml }
  liquid.correct(mg_per_l)
  liquid
}

// Sets the concentrations that are given, and leaves the others.
pub fn Liquid.correct(edit self, mg_per_l: Concentrations) {
  claim @ml == old @ml
  claim every name: Name {
    @amount(name)
      == if mg_per_l.get(name) is some(level) { level.units * @ml } else { (old self).amount(name) }
  }

  for name, level in mg_per_l { @ng[name] = level.units * @ml }
}

pub fn Liquid.mix_in(edit self, other: Liquid) {
  claim @ml == old @ml + other.ml
  claim every name: Name {
    @amount(name) == (old self).amount(name) + other.amount(name)
  }

  @ml += other.ml
  for name, ng in other.ng { @ng[name] = @amount(name) + ng }
}

// Whether a part has the concentration of the whole, to the nanogram below.
pub spec fn is_share(part_ng: Int, part_ml: Int, whole_ng: Int, whole_ml: Int) -> Bool {
  if part_ml == 0 { part_ng == 0 } else { 0 <= whole_ng * part_ml - part_ng * whole_ml < whole_ml }
}

// Takes out `ml`, and returns it.
pub fn Liquid.draw(edit self, ml: Milliliters) -> Liquid {
  require ml <= @ml
  claim result.ml == ml and @ml == old @ml - ml
  claim every name: Name {
    @amount(name) + result.amount(name) == (old self).amount(name)
  }

  claim every name: Name {
    is_share(result.amount(name), ml, (old self).amount(name), old @ml)
  }

  var drawn = Liquid { ml }
  if ml == 0 { return drawn }

  for name, ng in @ng {
    drawn.ng[name] = ng.mul_div(ml, @ml, :floor) else panic("a share is no more than the whole")
  }

  _ = @use_up(drawn.ng)
  @ml -= ml
  drawn
}

// Takes out the amounts that are wanted, or as much of each as there is, and returns what it took.
pub fn Liquid.use_up(edit self, wanted: Amounts) -> Amounts {
  claim @ml == old @ml
  claim every name: Name {
    amount_in(result, name) == min(amount_in(wanted, name), (old self).amount(name))
  }

  claim every name: Name {
    @amount(name) + amount_in(result, name) == (old self).amount(name)
  }

  var used: Amounts = Map()
  for name, ng in wanted {
    invariant every each: Name {
      had = (old self).amount(each)
      gone = if _rest.has(each) { 0 } else { min(amount_in(wanted, each), had) }
      amount_in(used, each) == gone and @amount(each) == had - gone
    }

    taken = min(ng, @amount(name))
    used[name] = taken
    @ng[name] = @amount(name) - taken
  }

  used
}

// Whether these amounts would be at no more than 2,000,000 mg/L in that volume, and it isn't 0.
pub spec fn is_enough_water(liquid: Liquid, ml: Int) -> Bool {
  ml >= 1 and every name: Name { liquid.amount(name) <= 2_000_000_000 * ml }
}

// All that's wanted is lost, unless one more milliliter wouldn't leave enough.
pub spec fn is_water_loss(before: Liquid, wanted_ml: Int, lost_ml: Int) -> Bool {
  0 <= lost_ml <= wanted_ml
    and (lost_ml == 0 or is_enough_water(before, before.ml - lost_ml))
    and (lost_ml == wanted_ml or not is_enough_water(before, before.ml - lost_ml - 1))
}

// Takes out up to `wanted_ml` of water alone, and returns how much it took.
pub fn Liquid.lose_water(edit self, wanted_ml: Milliliters) -> Milliliters {
  claim @ml == old @ml - result and identical(@ng, old @ng)
  claim is_water_loss(old self, wanted_ml, result)

  if wanted_ml == 0 { return 0 }

  var least_ml = 1
  for name, ng in @ng {
    invariant least_ml >= 1 and not is_enough_water(self, least_ml - 1)
    invariant every each: Name { _rest.has(each) or @amount(each) <= max_ng_per_ml * least_ml }

    prove ng == @amount(name)
    least_ml = max(least_ml, ng.ceil_div(max_ng_per_ml))
  }

  lost_ml = min(wanted_ml, max(@ml - least_ml, 0))
  @ml -= lost_ml
  lost_ml
}
