import scores { Score, TooLarge }
import ./helpers/model { SmallTerm, SmallWeight, plain_value, settings, term, terms_of }

test "arithmetic on scores is arithmetic on their values" (
  left: List<SmallTerm>,
  right: List<SmallTerm>,
  factor: SmallWeight,
) {
  (first, second) = (Score.of(terms_of(left)), Score.of(terms_of(right)))
  (sum, difference, product) = (first.plus(second), first.minus(second), first.times(second))
  for on in settings() {
    (a, b) = (plain_value(terms_of(left), on), plain_value(terms_of(right), on))
    expect sum.value(on) == a + b and difference.value(on) == a - b and product.value(on) == a * b
    expect first.scaled(factor).value(on) == factor * a and first.negated().value(on) == -a
  }
}

test "two ways to work out a score give the same one" (
  left: List<SmallTerm>,
  right: List<SmallTerm>,
) {
  (a, b) = (Score.of(terms_of(left)), Score.of(terms_of(right)))
  expect a.plus(b).times(a.minus(b)) == a.times(a).minus(b.times(b))
  expect a.minus(a) == Score.zero() and a.scaled(0) == Score.zero()
}

test "a switch times itself is that switch" {
  score = Score.weighted([(0, 2), (1, -3)]).plus(Score.constant(1))
  expect "{score.times(score)}" == "1 + 8*x0 + 3*x1 - 12*x0*x1"
}

test "a sum that's too large is refused, and changes nothing" {
  most = Int.max_value()
  var score = Score.weighted([(0, most)])
  expect score.add(Score.weighted([(0, -1), (1, 2)])) fails TooLarge {}
  expect score.terms() == [term(most, [0])]
  score.add(Score.weighted([(1, 2), (0, -2)]))
  expect score.terms() == [term(most - 2, [0]), term(2, [1])]
}

test "a product is refused only if what's left of it is too large" {
  huge = Score.weighted([(0, Int.max_value())])
  expect huge.times(huge) fails TooLarge {}
  expect huge.scaled(Int.min_value()) fails TooLarge {}
  expect huge.times(Score.of([term(1 << 61, []), term(-(1 << 61), [0])])) == Score.zero()
}
