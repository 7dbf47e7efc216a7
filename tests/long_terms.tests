// Fixing has to take time in proportion to the terms' total length. These scores are large enough
// that a test runs out of time if it takes the square.

import scores { Score }
import scores/fixing { fix_evident }
import ./model { numbers, term }

test "a bonus for having a great many switches on fixes them all" {
  switches = numbers(0, 100_000)
  fixing = fix_evident(Score.of([term(-1, switches)]))
  expect fixing.complete([]) == switches and fixing.rest == Score.constant(-1)
}
