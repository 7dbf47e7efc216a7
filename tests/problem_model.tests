// Compares random problems with their plain model.

import ./helpers/model { settings }
import ./helpers/plain_problems { checked_report, expect_best_of, expect_numbered_in_order }
import ./helpers/plain_problems { random_problem, stated }

test "every best answer keeps the strict rules, and has the best total" (seed: u64) {
  plain = random_problem(seed)
  expect_best_of(settings(4), plain, stated(plain).prepare())
}

test "a report on any answer is true of the names that it lists" (seed: u64, picks: List<u8>) {
  plain = random_problem(seed)
  _ = checked_report(plain, stated(plain).prepare(), picks)
}

test "the tables have no gaps, and the unfixed switches come first, in order" (seed: u64) {
  expect_numbered_in_order(stated(random_problem(seed)).prepare())
}
