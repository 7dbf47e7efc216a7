// Checks one large setting against many small scores. A test runs out of time if each check goes
// through the whole setting.

import random
import scores { Switch }
import scores/conditions { all_on, implies, is_on }
import scores/penalties { count }
import ./helpers/model { numbers }

const length = 150_000

fn two_of_each_three() -> List<Switch> { numbers(0, length).filter(switch => switch % 3 != 0) }

test "many small amounts and conditions are checked in good time" {
  on = Set.of(two_of_each_three())
  counts = numbers(0, length).map(i => count([i, i + 1, i + 2]).value_in(on))
  expect counts == List.filled(length - 1, 2) + [1]
  expect numbers(0, length).count(i => implies(is_on(i), is_on(i + 1)).holds_in(on)) == 100_000
}

type Order = ascending | descending | shuffled_with_repeats

fn Order.arrange(self, on: [Switch]) -> List<Switch> {
  match self {
    :ascending => on
    :descending => on.reversed()
    :shuffled_with_repeats => {
      var rng = random.new(1), twice = on + on
      rng.shuffle(edit twice)
      twice
    }
  }
}

// Each call that reads a score at a setting.
type Question = value | holds | flip_effect | flip_effects

test "no question about a small score is slowed by a large setting, in any order" {
  (question, order) = (each(Question.all), each(Order.all))
  on = Set.of(order.arrange(two_of_each_three()))
  for i in 0..length - 1 by 5 {
    pair = all_on([i, i + 1])
    (first, second) = (Int(i % 3 != 0), Int(i % 3 != 2))
    effect = (1 - 2 * first) * second
    match question {
      :value => expect pair.score.value_in(on) == first * second
      :holds => expect pair.holds_in(on) == (first + second == 2)
      :flip_effect => expect pair.score.flip_effect_in(i, on) == effect
      :flip_effects => expect pair.score.flip_effects_in(on)[i] == effect
    }
  }
}
