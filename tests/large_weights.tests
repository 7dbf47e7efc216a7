// Each call has to give the exact answer if that fits in a score, and otherwise fail with TooLarge.

import scores { Score, Switch, Term }
import scores/penalties { at_least, at_most, equal_to, strict_weight }
import ./helpers/formulas { Formula, condition_of, is_true }
import ./helpers/model { FewSwitch, SmallTerm, SmallWeight, few, settings, term, terms_of }
import ./helpers/model { with_switch }
import ./helpers/wide { WideTerm, WideWeight, nearest_int, outcome, square, terms_for }
import ./helpers/wide { terms_that_fit, wide_terms, wide_value }

test "the model finds terms from values, and refuses those that are too large" {
  most = Int.max_value()
  expect terms_for(on => if on.has(1) { 0 } else { 3 }) == [term(3, []), term(-3, [1])]
  expect terms_for(on => if on.has(1) { most } else { 0 }) == [term(most, [1])]
  expect terms_for(on => if on.has(1) { 0 } else { most / 2 + 1 }) is none
  expect terms_for(_ => Int.min_value()) is none
}

test "terms are refused only if their sum doesn't fit" (wide: List<WideTerm>) {
  terms = wide_terms(wide)
  expect outcome(() => Score.of(terms)) == terms_for(on => wide_value(terms, on))
}

test "weights are refused only if their sum doesn't fit" (wide: List<(FewSwitch, WideWeight)>) {
  weights = wide.map(((switch, weight)) => (Switch(switch), weight.value()))
  terms = wide_terms(wide.map(((switch, weight)) => WideTerm { weight, switches: [switch] }))
  expect outcome(() => Score.weighted(weights)) == terms_for(on => wide_value(terms, on))
}

test "arithmetic is refused only if its answer doesn't fit" (
  left: List<WideTerm>,
  right: List<WideTerm>,
  wide_factor: WideWeight,
) {
  (a, b) = (terms_that_fit(wide_terms(left)), terms_that_fit(wide_terms(right)))
  (first, second, factor) = (Score.of(a), Score.of(b), wide_factor.value())
  expect outcome(() => first.plus(second)) == terms_for(on => wide_value(a, on) + wide_value(b, on))
  expect outcome(() => first.minus(second))
    == terms_for(on => wide_value(a, on) - wide_value(b, on))
  expect outcome(() => first.times(second))
    == terms_for(on => wide_value(a, on) * wide_value(b, on))
  expect outcome(() => first.scaled(factor)) == terms_for(on => wide_value(a, on) * factor)
  expect first.negated().terms() == terms_for(on => -wide_value(a, on))
}

test "a substitution is refused only if its answer doesn't fit" (
  wide: List<WideTerm>,
  switch: FewSwitch,
  formula: Formula,
) {
  terms = terms_that_fit(wide_terms(wide))
  (score, condition) = (Score.of(terms), condition_of(formula))
  expect outcome(() => score.substitute(switch, condition))
    == terms_for(on => wide_value(terms, with_switch(on, switch, is_true(formula, on))))
}

test "a condition's worth is refused only if it doesn't fit" (formula: Formula, wide: WideWeight) {
  (condition, weight) = (condition_of(formula), wide.value())
  expect outcome(() => condition.worth(weight))
    == terms_for(on => if is_true(formula, on) { weight } else { 0 })
}

test "values, bounds and flips are exact for any score" (wide: List<WideTerm>) {
  terms = terms_that_fit(wide_terms(wide))
  score = Score.of(terms)
  for on in settings() {
    expect score.value(on) == wide_value(terms, on)
    expect score.bounds().low <= score.value(on) <= score.bounds().high
    for switch in 0..few {
      change = wide_value(terms, with_switch(on, switch, not on.has(switch))) - score.value(on)
      expect score.flip_effect(switch, on) == change
      expect (score.flip_effects(on).get(switch) else 0) == change
    }
  }
}

test "the strict weight is 1 more than the sizes of the terms that can change" (
  wide: List<WideTerm>,
) {
  score = Score.of(terms_that_fit(wide_terms(wide)))
  spread = score.terms().sum(each => if each.switches.is_empty() { 0 } else { each.weight.abs() })
  weight: Int? = strict_weight(score) catch _ { none }
  expect weight == spread.checked_add(1)
}

// A constant of any size, with a few small terms, and a target that's near it.
data Nearby { constant: WideWeight, small: List<SmallTerm>, distance: SmallWeight }
  where small.size <= 3

fn Nearby.terms(self) -> List<Term> {
  terms_that_fit([term(max(@constant.value(), -Int.max_value()), [])] + terms_of(@small))
}

fn Nearby.target(self) -> Int { nearest_int(i128(@constant.value()) + @distance) }

fn check_target(terms: [Term], target: Int) {
  amount = Score.of(terms)
  expect outcome(() => equal_to(amount, target))
    == terms_for(on => square(wide_value(terms, on) - target))
}

test "a target is refused only if its penalty doesn't fit" (
  wide: List<WideTerm>,
  target: WideWeight,
  nearby: Nearby,
) {
  check_target(terms_that_fit(wide_terms(wide)), target.value())
  check_target(nearby.terms(), nearby.target())
}

test "a limit's penalty stays the same when the amount and the limit move together" (
  nearby: Nearby,
) {
  (terms, limit) = (nearby.terms(), nearby.target())
  constant = terms[0].weight
  (amount, moved) = (Score.of(terms), Score.of(terms[1..]))
  var count: Size = few, moved_count: Size = few
  expect at_most(amount, limit, edit count) == at_most(moved, limit - constant, edit moved_count)
  expect at_least(amount, limit, edit count) == at_least(moved, limit - constant, edit moved_count)
  expect count == moved_count
}

test "the least Int can be a target or a limit" {
  (amount, least) = (Score.constant(-Int.max_value()), Int.min_value())
  var switch_count: Size = 0
  expect equal_to(amount, least) == Score.constant(1)
  expect at_most(amount, least, edit switch_count) == Score.constant(1)
}

test "a limit's slack needn't fit beside the amount's constant" {
  constant = Int.max_value() - 2
  amount = Score.of([term(constant, []), term(1, [0]), term(1, [1])])
  var switch_count: Size = 2
  expect "{at_most(amount, constant + 1, edit switch_count)}"
    == "1 - x0 - x1 - x2 + 2*x0*x1 + 2*x0*x2 + 2*x1*x2"
}
