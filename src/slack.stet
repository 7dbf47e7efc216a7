// Slack switches, whose weights can add up to any whole number from 0 to some total.

import ./groups { Switch, agree_below }
import ./numbering { NumberingError, new_switch, number_limit }
import ./substitution { with_switch }

pub data Step { switch: Switch, weight: Int }

// Returns new switches that weigh 1, 2, 4 and so on, and then whatever is left of the total.
pub fn steps(total: Int, edit switch_count: Size) -> List<Step> fails NumberingError {
  claim if succeeds {
    has_no_gaps(result, old switch_count) and reach(result) == max(total, 0)
  }

  claim if succeeds { switch_count == old switch_count + result.size }
  claim if fails { old switch_count + 63 > number_limit } else { result.size <= 63 }

  var made = List<Step>(), covered = 0
  while covered < total {
    // The switches so far can add up to any number from 0 to `covered`.
    invariant has_no_gaps(made, old switch_count) and covered == reach(made) <= max(total, 0)
    invariant covered >= total or covered + 1 == 1 << made.size

    weight = min(covered + 1, total - covered)
    made.push(Step { switch: new_switch(edit switch_count), weight })
    covered += weight
  }

  made
}

pub spec fn reach(steps: [Step]) -> Int { steps.sum(step => step.weight) }

pub spec fn slack_at(steps: [Step], on: SpecSet<Switch>) -> Int {
  steps.sum(step => if on.has(step.switch) { step.weight } else { 0 })
}

// The switches are numbered in a row, and none weighs more than 1 over all those before it.
pub spec fn has_no_gaps(steps: [Step], first: Int) -> Bool {
  every at, step in steps {
    step.switch == first + at and 1 <= step.weight <= reach(steps[..at]) + 1
  }
}

// Sets the slack switches so that they add up to the value.
pub spec fn filled(on: SpecSet<Switch>, steps: [Step], value: Int) -> SpecSet<Switch> {
  last = steps.last() else return on
  earlier = steps[..steps.size - 1]
  is_needed = value > reach(earlier)
  with_switch(
    filled(on, earlier, if is_needed { value - last.weight } else { value }),
    last.switch,
    is_needed,
  )
}

pub proof fn fills_exactly(on: SpecSet<Switch>, steps: [Step], first: Int, value: Int) {
  require has_no_gaps(steps, first), 0 <= value <= reach(steps)
  claim agree_below(first, on, filled(on, steps, value))
  claim slack_at(steps, filled(on, steps, value)) == value

  last = steps.last() else return
  earlier = steps[..steps.size - 1]
  rest = if value > reach(earlier) { value - last.weight } else { value }
  fills_exactly(on, earlier, first, rest)
}
