import scores { Bounds, Score, Switch, TooLarge }
import scores/penalties { at_most_one, equal_to, exactly, exactly_one, strict_weight, unless }
import ./helpers/formulas { Formula, condition_of, is_true }
import ./helpers/model { FewSwitch, SmallTerm, SmallWeight, plain_value, settings, term, terms_of }

test "a counting rule charges for just the settings that break it" (
  listed: List<FewSwitch>,
  wanted: SmallWeight,
) {
  switches = listed.map(switch => Switch(switch))
  for on in settings() {
    count = on.count(switch => switches.has(switch))
    expect exactly_one(switches).value(on) == (count - 1) * (count - 1)
    expect exactly(wanted, switches).value(on) == (count - wanted) * (count - wanted)
    expect at_most_one(switches).value(on) == count * (count - 1) / 2
  }
}

test "an amount is charged the square of its distance from the target" (
  small: List<SmallTerm>,
  target: SmallWeight,
) {
  terms = terms_of(small)
  penalty = equal_to(Score.of(terms), target)
  for on in settings() {
    expect penalty.value(on) == (plain_value(terms, on) - target).pow(2)
  }
}

test "at the strict weight, breaking a rule never pays" (small: List<SmallTerm>, rule: Formula) {
  objective = Score.of(terms_of(small))
  score = objective.plus(unless(condition_of(rule)).scaled(strict_weight(objective)))
  kept = settings().filter(on => is_true(rule, on))
  for on in kept { expect score.value(on) == objective.value(on) }
  worst_kept = kept.map(on => score.value(on)).max() else return
  expect settings().all(on => is_true(rule, on) or score.value(on) > worst_kept)
}

test "exactly one has the usual terms, and can't be kept with no switches" {
  expect "{exactly_one([0, 1, 2])}" == "1 - x0 - x1 - x2 + 2*x0*x1 + 2*x0*x2 + 2*x1*x2"
  expect exactly_one([]) == Score.constant(1) and at_most_one([]) == Score.zero()
}

test "a constant moves the bounds, and doesn't raise the strict weight" {
  score = Score.of([term(100, []), term(3, [0]), term(-4, [1])])
  expect score.bounds() == Bounds { low: 96, high: 103 } and strict_weight(score) == 8
  expect strict_weight(Score.weighted([(0, Int.max_value())])) fails TooLarge {}
}
