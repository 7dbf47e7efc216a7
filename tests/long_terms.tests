// A call has to take time in proportion to the terms' total length. These scores are large enough
// that a test runs out of time if it takes the square.

import scores { Score, Term }
import scores/conditions { all_of, all_on, both, is_off, is_on }
import scores/fixing { fix_evident }
import ./helpers/model { numbers, term }

test "a bonus for having a great many switches on fixes them all" {
  switches = numbers(0, 100_000)
  fixing = fix_evident(Score.of([term(-1, switches)]))
  expect fixing.complete([]) == switches and fixing.rest == Score.constant(-1)
}

const length = 40_000

// How it becomes evident that the switches below `length` are best on.
type Cause = at_once | along_pairs | as_long_terms_cancel

fn Cause.terms_for(self, switch: Size) -> List<Term> {
  next = numbers(switch + 1, min(switch + 2, length))
  padded = numbers(length, length + 8) + [switch]
  match self {
    :at_once => [term(-2, [switch])]
    :along_pairs => [term(2, [switch]), term(-4, next + [switch])]
    :as_long_terms_cancel => [term(-2, [switch]), term(9, padded), term(-9, padded + next)]
  }
}

test "a long term doesn't slow fixing, however its switches become evident" {
  (cause, weight) = (each(Cause.all), each(-1, 1))
  switches = numbers(0, length)
  terms = switches.flat_map(switch => cause.terms_for(switch)) + [term(weight, switches)]
  fixing = fix_evident(Score.of(terms))
  expect fixing.complete([]) == switches and fixing.rest == Score.constant(weight - 2 * length)
}

test "many long terms that overlap are fixed in good time" {
  count = 1200
  fixing = fix_evident(Score.of(numbers(0, count).map(first => term(-1, numbers(first, count)))))
  expect fixing.complete([]) == numbers(0, count) and fixing.rest == Score.constant(-count)
}

test "a great many switches are joined in good time, wherever another condition comes" {
  switches = numbers(1, 100_000)
  var parts = switches.map(switch => is_on(switch))
  parts.insert(each(0, switches.size / 2, switches.size), is_off(0))
  expect all_of(parts) == both(all_on(switches), is_off(0))
}
