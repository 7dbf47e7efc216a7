import scores { Score, TooLarge }
import scores/penalties { at_least, at_most, count }
import ./helpers/model { ShortScore, SmallWeight, few, numbers, plain_value, settings, terms_of }
import ./helpers/optimizer { least_over_slack }

test "with its slack set best, a limit charges the square of the excess" (
  small: ShortScore,
  limit: SmallWeight,
) {
  terms = terms_of(small)
  var upper_count: Size = few, lower_count: Size = few
  upper = at_most(Score.of(terms), limit, edit upper_count)
  lower = at_least(Score.of(terms), limit, edit lower_count)
  for on in settings() {
    amount = plain_value(terms, on)
    expect least_over_slack(upper, on, upper_count) == max(amount - limit, 0).pow(2)
    expect least_over_slack(lower, on, lower_count) == max(limit - amount, 0).pow(2)
  }
}

test "each limit gets its own slack switches, and no more than it needs" {
  var switch_count: Size = 20
  upper = at_most(count(numbers(0, 20)), 7, edit switch_count)
  lower = at_least(count(numbers(0, 20)), 1, edit switch_count)
  expect upper.switches() == numbers(0, 23)
  expect lower.switches() == numbers(0, 20) + numbers(23, 28) and switch_count == 28
}

test "a limit that's always kept costs nothing" {
  var switch_count: Size = 2
  amount = Score.weighted([(0, 5), (1, -5)])
  expect at_most(amount, each(5, Int.max_value()), edit switch_count) == Score.zero()
  expect at_least(amount, each(-5, Int.min_value()), edit switch_count) == Score.zero()
  expect switch_count == 2
}

test "a limit that's refused takes no switches" {
  var switch_count: Size = 2
  expect at_most(count([0, 2]), 1, edit switch_count) fails :uncounted(2)
  expect at_most(Score.weighted([(0, 1 << 40)]), 1000, edit switch_count) fails TooLarge {}
  expect at_most(count([0]), Int.min_value(), edit switch_count) fails TooLarge {}
  expect switch_count == 2

  switch_count = 1 << 56
  expect at_most(count([0, 1]), 1, edit switch_count) fails :no_numbers_left
}
