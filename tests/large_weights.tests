// Each call has to give the exact answer if that fits in a score, and otherwise fail with TooLarge.

import scores { Score, Switch }
import scores/penalties { strict_weight }
import ./logic { Formula, condition_of, is_true }
import ./model { FewSwitch, few, settings, with_switch }
import ./wide { WideTerm, WideWeight, outcome, terms_for, terms_that_fit, wide_terms, wide_value }

test "terms are refused only if their sum doesn't fit" (wide: List<WideTerm>) {
  terms = wide_terms(wide)
  expect outcome(() => Score.of(terms)) == terms_for(on => wide_value(terms, on))
}

test "weights are refused only if their sum doesn't fit" (wide: List<(FewSwitch, WideWeight)>) {
  weights = wide.map(((switch, weight)) => (Switch(switch), weight.value()))
  terms = wide_terms(wide.map(((switch, weight)) => WideTerm { weight, switches: [switch] }))
  expect outcome(() => Score.weighted(weights)) == terms_for(on => wide_value(terms, on))
}

test "arithmetic is refused only if its answer doesn't fit" (
  left: List<WideTerm>,
  right: List<WideTerm>,
  wide_factor: WideWeight,
) {
  (a, b) = (terms_that_fit(wide_terms(left)), terms_that_fit(wide_terms(right)))
  (first, second, factor) = (Score.of(a), Score.of(b), wide_factor.value())
  expect outcome(() => first.plus(second)) == terms_for(on => wide_value(a, on) + wide_value(b, on))
  expect outcome(() => first.minus(second))
    == terms_for(on => wide_value(a, on) - wide_value(b, on))
  expect outcome(() => first.times(second))
    == terms_for(on => wide_value(a, on) * wide_value(b, on))
  expect outcome(() => first.scaled(factor)) == terms_for(on => wide_value(a, on) * factor)
  expect first.negated().terms() == terms_for(on => -wide_value(a, on))
}

test "a substitution is refused only if its answer doesn't fit" (
  wide: List<WideTerm>,
  switch: FewSwitch,
  formula: Formula,
) {
  terms = terms_that_fit(wide_terms(wide))
  (score, condition) = (Score.of(terms), condition_of(formula))
  expect outcome(() => score.substitute(switch, condition))
    == terms_for(on => wide_value(terms, with_switch(on, switch, is_true(formula, on))))
}

test "a condition's worth is refused only if it doesn't fit" (formula: Formula, wide: WideWeight) {
  (condition, weight) = (condition_of(formula), wide.value())
  expect outcome(() => condition.worth(weight))
    == terms_for(on => if is_true(formula, on) { weight } else { 0 })
}

test "values, bounds and flips are exact for any score" (wide: List<WideTerm>) {
  terms = terms_that_fit(wide_terms(wide))
  score = Score.of(terms)
  for on in settings() {
    expect score.value(on) == wide_value(terms, on)
    expect score.bounds().low <= score.value(on) <= score.bounds().high
    for switch in 0..few {
      change = wide_value(terms, with_switch(on, switch, not on.has(switch))) - score.value(on)
      expect score.flip_effect(switch, on) == change
      expect (score.flip_effects(on).get(switch) else 0) == change
    }
  }
}

test "the strict weight is 1 more than the sizes of the terms that can change" (
  wide: List<WideTerm>,
) {
  score = Score.of(terms_that_fit(wide_terms(wide)))
  spread = score.terms().sum(each => if each.switches.is_empty() { 0 } else { each.weight.abs() })
  weight: Int? = strict_weight(score) catch _ { none }
  expect weight == spread.checked_add(1)
}
