import scores { Score, Switch, TooLarge }
import scores/conditions { differ, is_off, is_on }
import ./helpers/formulas { Formula, condition_of, is_true }
import ./helpers/model { FewSwitch, SmallTerm, plain_value, settings, term, terms_of, with_switch }

test "a replaced switch counts as on when its condition holds" (
  small: List<SmallTerm>,
  switch: FewSwitch,
  formula: Formula,
) {
  terms = terms_of(small)
  replaced = Score.of(terms).substitute(switch, condition_of(formula))
  for on in settings() {
    expect replaced.value(on) == plain_value(terms, with_switch(on, switch, is_true(formula, on)))
  }
}

test "a switch that's given keeps its setting" (
  small: List<SmallTerm>,
  choices: List<(FewSwitch, Bool)>,
) {
  terms = terms_of(small)
  fixed = Map.of(choices, ((switch, setting)) => (Switch(switch), setting))
  rest = Score.of(terms).given(fixed)
  expect not rest.switches().any(switch => fixed.has(switch))
  for on in settings() {
    var whole = copy on
    for switch, setting in fixed { whole = with_switch(whole, switch, setting) }
    expect rest.value(on) == plain_value(terms, whole)
  }
}

test "a switch can be renamed, merged with another or inverted" {
  score = Score.of([term(2, [0]), term(5, [0, 1])])
  expect "{score.substitute(0, is_on(7))}" == "2*x7 + 5*x1*x7"
  expect "{score.substitute(0, is_on(1))}" == "7*x1"
  expect "{score.substitute(0, is_off(0))}" == "2 - 2*x0 + 5*x1 - 5*x0*x1"
}

test "a substitution that's too large is refused" {
  huge = Score.weighted([(0, Int.max_value())])
  expect huge.substitute(0, differ(is_on(1), is_on(2))) fails TooLarge {}
}
