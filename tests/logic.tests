import scores/conditions { all_of, any_of, both, constant, differ, either, implies, is_on }
import scores/conditions { opposite }
import ./helpers/formulas { Formula, condition_of, is_true }
import ./helpers/model { settings }

test "a condition is 1 when its formula is true, and otherwise 0" (formula: Formula) {
  condition = condition_of(formula)
  for on in settings() {
    expect condition.holds(on) == is_true(formula, on)
    expect condition.holds_in(Set.of(on)) == is_true(formula, on)
    expect condition.score.value(on) == Int(is_true(formula, on))
    expect condition.worth(-7).value(on) == if is_true(formula, on) { -7 } else { 0 }
  }
}

test "conditions that mean the same are equal" (first: Formula, second: Formula) {
  (a, b) = (condition_of(first), condition_of(second))
  expect opposite(both(a, b)) == either(opposite(a), opposite(b))
  expect implies(a, b) == implies(opposite(b), opposite(a))
  expect differ(a, a) == constant(false)
}

test "the building blocks have the usual terms" {
  (a, b) = (is_on(0), is_on(1))
  expect "{either(a, b).score}" == "x0 + x1 - x0*x1"
  expect "{differ(a, b).score}" == "x0 + x1 - 2*x0*x1"
  expect "{implies(a, b).score}" == "1 - x0 + x0*x1"
  expect all_of([]) == constant(true) and any_of([]) == constant(false)
}
