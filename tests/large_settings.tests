// Checks one large setting against many small scores. A test runs out of time if each check goes
// through the whole setting.

import scores { Switch }
import scores/conditions { implies, is_on }
import scores/penalties { count }
import ./model { numbers }

const length = 150_000

fn two_of_each_three() -> List<Switch> { numbers(0, length).filter(switch => switch % 3 != 0) }

test "many small amounts and conditions are checked in good time" {
  on = two_of_each_three()
  counts = numbers(0, length).map(i => count([i, i + 1, i + 2]).value(on))
  expect counts == List.filled(length - 1, 2) + [1]
  expect numbers(0, length).count(i => implies(is_on(i), is_on(i + 1)).holds(on)) == 100_000
}
