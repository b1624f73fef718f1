import ./units { Concentration, Volume }

// Other modules' tests import this too.
pub fn copper(ml: Milliliters, mg_per_l: Concentration) -> Liquid {
  Liquid.of(ml, Map.of_pairs([("copper", mg_per_l)]))
}

test "a liter at 40 g/L holds 40 g, and mixing adds it up" {
  var bath = copper(1000, 40_000)
  expect bath.amount("copper") == 40_000_000_000 and bath.amount("tin") == 0
  bath.mix_in(copper(3000, 0))
  expect bath == copper(4000, 10_000)
}

test "a nanogram that can't be shared out stays behind, until the last drop takes it" {
  var bath = Liquid { ml: 3, ng: Map.of_pairs([("copper", 10)]) }
  expect bath.draw(1).amount("copper") == 3
  expect bath.draw(2).amount("copper") == 7
  expect bath.ml == 0 and bath.amount("copper") == 0
}

test "no more is used up than there is" {
  var bath = copper(1, 1)
  expect amount_in(bath.use_up(Map.of_pairs([("copper", 5000)])), "copper") == 1000
  expect bath == copper(1, 0)
}

test "drawing liquid leaves the concentration as it was" (a: Volume, b: Volume, c: Concentration) {
  var bath = copper(a + b, c)
  expect bath.draw(a) == copper(a, c) and bath == copper(b, c)
}
