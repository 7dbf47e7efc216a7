// Rules as scores. A penalty is 0 when its rule is kept, and at least 1 when it's broken. Scale one
// by `strict_weight`, or by what breaking it should cost, and add it to a score to be minimized.
//
// A switch that's listed twice counts once.

pub module

must not panic
must terminate

import ./conditions { Condition, is_on, opposite }
import ./scores { NumberingError, Score, Switch, Term, TooLarge, is_too_large }
import ./src/groups { agree_below, group_of }
import ./src/numbering { check_count, number_limit }
import ./src/polynomial { constant_and_spread, size_of }
import ./src/slack

// The largest number whose square is an Int.
pub const largest_root = 3_037_000_499

// Returns a weight that makes a rule unbreakable: with the penalty scaled by it, any setting that
// breaks the rule scores worse than any that keeps it. Pass the score without its strict penalties,
// and use the one weight for them all.
pub fn strict_weight(objective: Score) -> Int fails TooLarge {
  claim if succeeds {
    every a: SpecSet<Switch> {
      every b: SpecSet<Switch> { objective.at(a) < objective.at(b) + result }
    }
  }

  claim if fails { objective.spread() == Int.max_value() } else { result == objective.spread() + 1 }

  bounds = objective.bounds()
  Int.of(i128(bounds.high) - bounds.low + 1) else fail TooLarge {}
}

// Costs 1 unless the condition holds.
pub fn unless(condition: Condition) -> Score fails TooLarge {
  claim if succeeds {
    every on: SpecSet<Switch> {
      result.at(on) == if condition.holds_at(on) { 0 } else { 1 }
    }
  }

  spec most = 1 + condition.magnitude()
  claim if fails { most > Int.max_value() } else { result.magnitude() <= most }

  opposite(condition).score
}

// Costs the square of how far the amount is from the target.
pub fn equal_to(amount: Score, target: Int) -> Score fails TooLarge {
  claim if succeeds {
    every on: SpecSet<Switch> {
      result.at(on) == (amount.at(on) - target) * (amount.at(on) - target)
        and charges_unless(result.at(on), amount.at(on) == target)
    }
  }

  claim if fails {
    is_too_large(on => amount.at(on) - target)
      or is_too_large(on => (amount.at(on) - target) * (amount.at(on) - target))
  }

  spec most = amount.distance_to(target)
  claim if fails { most > largest_root } else { result.magnitude() <= most * most }

  gap = amount.gap_to(target)
  gap.times(gap)
}

// Costs the square of how many switches too many, or too few, are on.
pub fn exactly(wanted: Int, switches: [Switch]) -> Score fails TooLarge {
  claim if succeeds {
    every on: SpecSet<Switch> {
      result.at(on) == (count_on(switches, on) - wanted) * (count_on(switches, on) - wanted)
        and charges_unless(result.at(on), count_on(switches, on) == wanted)
    }
  }

  spec most = switches.size + size_of(wanted)
  claim if fails { most > largest_root } else { result.magnitude() <= most * most }

  amount = count(switches)
  proof constant_and_spread(amount.polynomial)
  proof squares_keep_order(amount.distance_to(wanted), most)
  equal_to(amount, wanted)
}

pub fn exactly_one(switches: [Switch]) -> Score fails TooLarge {
  claim if succeeds {
    every on: SpecSet<Switch> {
      result.at(on) == (count_on(switches, on) - 1) * (count_on(switches, on) - 1)
        and charges_unless(result.at(on), count_on(switches, on) == 1)
    }
  }

  spec most = switches.size + 1
  claim if fails { most > largest_root } else { result.magnitude() <= most * most }

  exactly(1, switches)
}

// Costs 1 for each pair of the switches that are both on.
pub fn at_most_one(switches: [Switch]) -> Score fails TooLarge {
  claim if succeeds {
    every on: SpecSet<Switch> {
      2 * result.at(on) == count_on(switches, on) * (count_on(switches, on) - 1)
        and charges_unless(result.at(on), count_on(switches, on) <= 1)
    }
  }

  spec most = switches.size
  claim if fails { most > largest_root } else { result.magnitude() <= most * most }

  distinct = group_of(switches)
  var pairs = Score.zero(), earlier = Score.zero()
  for at, switch in distinct {
    invariant earlier.magnitude() <= at and pairs.magnitude() <= at * at
    invariant every on: SpecSet<Switch> {
      earlier.at(on) == distinct[..at].count(each => on.has(each))
        and 2 * pairs.at(on) == earlier.at(on) * (earlier.at(on) - 1)
        and charges_unless(pairs.at(on), earlier.at(on) <= 1)
    }

    next = is_on(switch).score
    prove earlier.magnitude() * next.magnitude() <= at
    pairs.add(earlier.times(next))
    earlier.add(next)
  }

  pairs
}

// Charges for an amount that's over the limit. This needs slack switches, about as many as the
// amount's range has bits, which are numbered from `switch_count` and added to it. The penalty is 0
// for a kept rule once they're set right, which an optimizer does as it minimizes the score.
pub fn at_most(amount: Score, limit: Int, edit switch_count: Size) -> Score
    fails TooLarge | NumberingError {
  // With its slack set best, it costs the square of the excess, which is 0 for a kept limit.
  claim if succeeds {
    every on: SpecSet<Switch> {
      costs_at_best(result, on, old switch_count, square(max(amount.at(on) - limit, 0)))
    }
  }

  claim if succeeds {
    switch_count >= old switch_count and result.depends_only_below(switch_count)
  }

  claim if succeeds { adds_only_slack(result, amount, old switch_count) }
  claim if fails { switch_count == old switch_count }

  claim if has_room(amount, limit, old switch_count) { succeeds }
  claim if not amount.depends_only_below(old switch_count) { fails NumberingError }

  check_count(amount.polynomial, switch_count)
  bounds = amount.bounds()
  if bounds.high <= limit { return Score.zero() }

  var new_count = switch_count
  steps = slack.steps(max(limit, bounds.low) - bounds.low, edit new_count)
  padding = Score.of(steps.map(step => Term { weight: step.weight, switches: [step.switch] }))

  // The limit comes off first, since the padding might not fit beside a large constant.
  padded = amount.gap_to(limit).plus(padding)
  proof constant_and_spread(padded.polynomial)
  penalty = equal_to(padded, 0)
  prove every on: SpecSet<Switch> { padding.at(on) == slack.slack_at(steps, on) }
  proof padding_makes_a_limit(penalty, padded, amount, limit, steps, switch_count)
  switch_count = new_count
  penalty
}

// Charges for an amount that's under the limit, with slack switches as `at_most` does.
pub fn at_least(amount: Score, limit: Int, edit switch_count: Size) -> Score
    fails TooLarge | NumberingError {
  claim if succeeds {
    every on: SpecSet<Switch> {
      costs_at_best(result, on, old switch_count, square(max(limit - amount.at(on), 0)))
    }
  }

  claim if succeeds {
    switch_count >= old switch_count and result.depends_only_below(switch_count)
  }

  claim if succeeds { adds_only_slack(result, amount, old switch_count) }
  claim if fails { switch_count == old switch_count }

  claim if has_room(amount, limit, old switch_count) { succeeds }
  claim if not amount.depends_only_below(old switch_count) { fails NumberingError }

  // Any limit up to the lowest amount is always kept, and the least Int couldn't be negated.
  low = amount.bounds().low
  at_most(amount.negated(), -max(limit, low), edit switch_count)
}

// Returns the amount that counts how many of the switches are on.
pub fn count(switches: [Switch]) -> Score fails TooLarge {
  claim if succeeds {
    every on: SpecSet<Switch> { result.at(on) == count_on(switches, on) }
  }

  claim succeeds and result.magnitude() <= switches.size

  distinct = group_of(switches)
  var total = Score.zero()
  for at, switch in distinct {
    invariant total.magnitude() <= at
    invariant every on: SpecSet<Switch> {
      total.at(on) == distinct[..at].count(each => on.has(each))
    }

    total.add(is_on(switch).score)
  }

  total
}

pub spec fn charges_unless(cost: Int, is_kept: Bool) -> Bool {
  if is_kept { cost == 0 } else { cost >= 1 }
}

// The penalty is no less than the cost, and some setting of the slack switches makes it just that.
pub spec fn costs_at_best(
  penalty: Score,
  on: SpecSet<Switch>,
  first_slack: Int,
  cost: Int,
) -> Bool {
  penalty.at(on) >= cost and any filled: SpecSet<Switch> {
    agree_below(first_slack, on, filled) and penalty.at(filled) == cost
  }
}

pub spec fn square(number: Int) -> Int { number * number }

// Apart from its slack, the penalty has no switch that the amount lacks.
pub spec fn adds_only_slack(penalty: Score, amount: Score, first_slack: Int) -> Bool {
  every switch: Switch {
    if switch < first_slack and amount.ignores(switch) { penalty.ignores(switch) }
  }
}

// A limit is accepted if the amount's switches are counted, there are numbers left for the slack,
// and the amount with its slack can't be too far from the limit.
pub spec fn has_room(amount: Score, limit: Int, switch_count: Int) -> Bool {
  amount.depends_only_below(switch_count)
    and switch_count + 63 <= number_limit
    and amount.distance_to(limit) + amount.spread() <= largest_root
}

// The slack can make up any shortfall from the limit, so the square of the padded gap only charges
// for an excess.
proof fn padding_makes_a_limit(
  penalty: Score,
  padded: Score,
  amount: Score,
  limit: Int,
  steps: [slack.Step],
  first_slack: Int,
) {
  require amount.depends_only_below(first_slack), slack.has_no_gaps(steps, first_slack)
  require every on: SpecSet<Switch> {
    limit - amount.at(on) <= slack.reach(steps)
      and padded.at(on) == amount.at(on) - limit + slack.slack_at(steps, on)
      and penalty.at(on) == square(padded.at(on))
  }

  claim every on: SpecSet<Switch> {
    costs_at_best(penalty, on, first_slack, square(max(amount.at(on) - limit, 0)))
  } by {
    slack.fills_exactly(on, steps, first_slack, max(limit - amount.at(on), 0))
  }

  claim penalty.depends_only_below(first_slack + steps.size)
  claim adds_only_slack(penalty, amount, first_slack)

  prove every a: SpecSet<Switch> {
    every b: SpecSet<Switch> {
      if agree_below(first_slack + steps.size, a, b) { penalty.at(a) == penalty.at(b) }
    }
  }

  prove every switch: Switch {
    every on: SpecSet<Switch> {
      if switch < first_slack and amount.ignores(switch) {
        penalty.at(on) == penalty.at(on.without(switch))
      }
    }
  } by {
    prove slack.slack_at(steps, on) == slack.slack_at(steps, on.without(switch))
  }
}

proof fn squares_keep_order(a: Int, b: Int) {
  claim if 0 <= a <= b { a * a <= b * b }
}

pub spec fn count_on(switches: [Switch], on: SpecSet<Switch>) -> Int {
  switches.sorted().deduped().count(switch => on.has(switch))
}
