// Turns a named problem into one score to minimize, and packs that.

import ../pairs { is_best }
import ../penalties { costs_at_best, strict_weight }
import ../problems { Problem, ProblemError }
import ../scores { NumberingError, Score, Switch, TooLarge }
import ./groups { agree_below }
import ./packing { Packed, pack }
import ./rules { Rule, all_allow, charges_at }
import ./substitution { respects }

pub fn prepare(problem: Problem) -> Packed fails ProblemError {
  claim if succeeds {
    solves(result, problem, Map()) and leaves_out_idle(result, problem)
  }

  pack_whole(problem) catch _ {
    name = culprit(problem) else fail :too_large
    fail :rule_too_large(name)
  }
}

// If any setting keeps the pins and the strict rules, then a best answer keeps those rules, it
// costs no more, and its cost is its value in the tables.
pub spec fn solves(packed: Packed, problem: Problem, pins: Map<Switch, Bool>) -> Bool {
  every answer: List<Switch> {
    every chosen: SpecSet<Switch> {
      every on: SpecSet<Switch> {
        if is_best(packed.tables, answer)
            and packed.stands_for(answer, chosen)
            and problem.allows(on)
            and respects(on, pins) {
          problem.allows(chosen)
            and problem.cost_at(chosen) <= problem.cost_at(on)
            and problem.cost_at(chosen) == packed.tables.at(SpecSet.of(answer))
        }
      }
    }
  }
}

pub spec fn leaves_out_idle(packed: Packed, problem: Problem) -> Bool {
  every switch: Switch {
    if is_idle(switch, problem) { packed.leaves_out(switch) }
  }
}

// The problem has the switch, but neither its objective nor any rule depends on it.
pub spec fn is_idle(switch: Switch, problem: Problem) -> Bool {
  switch < problem.names.size
    and problem.objective.ignores(switch)
    and every rule in problem.rules { rule.demand.amount().ignores(switch) }
}

spec fn ignores_idle(score: Score, problem: Problem) -> Bool {
  every switch: Switch {
    if is_idle(switch, problem) { score.ignores(switch) }
  }
}

fn pack_whole(problem: Problem) -> Packed fails TooLarge | NumberingError {
  claim if succeeds {
    solves(result, problem, Map()) and leaves_out_idle(result, problem)
  }

  score = whole_score(problem)
  packed = pack(score)
  prove every answer: List<Switch> {
    every on: SpecSet<Switch> {
      if is_best(packed.tables, answer) and problem.allows(on) {
        packed.tables.at(SpecSet.of(answer)) <= problem.cost_at(on)
      }
    }
  }

  packed
}

fn whole_score(problem: Problem) -> Score fails TooLarge | NumberingError {
  claim if succeeds { models(result, problem) and ignores_idle(result, problem) }

  spec own_count = problem.names.size
  var total = to_minimize(problem), strict = Score.zero(), switch_count: Size = problem.names.size
  spec objective = total
  for at, rule in problem.rules {
    invariant switch_count >= own_count
    invariant total.depends_only_below(switch_count) and strict.depends_only_below(switch_count)
    invariant ignores_idle(total, problem) and ignores_idle(strict, problem)
    invariant every on: SpecSet<Switch> {
      total.at(on) >= objective.at(on) + charges_at(problem.rules[..at], on) and strict.at(on) >= 0
    }

    invariant if can_all_be_kept(problem.rules) {
      every on: SpecSet<Switch> { all_allow(problem.rules[..at], on) or strict.at(on) >= 1 }
    }

    invariant every on: SpecSet<Switch> {
      if all_allow(problem.rules[..at], on) {
        can_settle(
          total,
          strict,
          on,
          own_count,
          objective.at(on) + charges_at(problem.rules[..at], on),
        )
      }
    }

    prove rule.demand.depends_only_below(own_count)
    spec (earlier_total, earlier_strict, next_slack) = (total, strict, switch_count)
    penalty = rule.penalty(edit switch_count)
    if rule.price is none { strict.add(penalty) } else { total.add(penalty) }

    // Set the earlier slack first. This rule's can then be set without disturbing it.
    prove every on: SpecSet<Switch> {
      if all_allow(problem.rules[..at + 1], on) {
        can_settle(
          total,
          strict,
          on,
          own_count,
          objective.at(on) + charges_at(problem.rules[..at + 1], on),
        )
      }
    } by {
      spec cost = objective.at(on) + charges_at(problem.rules[..at], on)
      prove all_allow(problem.rules[..at], on) and rule.allows(on)
      prove every filled: SpecSet<Switch> {
        if agree_below(own_count, on, filled)
            and earlier_total.at(filled) == cost
            and earlier_strict.at(filled) == 0 {
          can_settle(total, strict, on, own_count, cost + rule.charge_at(on))
        }
      } by {
        prove rule.demand.miss_at(filled) == rule.demand.miss_at(on)
        prove costs_at_best(penalty, filled, next_slack, rule.charge_at(on))
      }
    }
  }

  // The weight might not fit, and that's no reason to refuse a problem that has no use for it.
  if strict == Score.zero() { return total }

  // Breaking a strict rule has to cost more than it could save in charges too.
  weight = strict_weight(total)
  total.plus(strict.scaled(weight))
}

// With its slack set best, a setting that keeps the strict rules scores just its cost, and one that
// breaks them scores worse than any that keeps them.
spec fn models(score: Score, problem: Problem) -> Bool {
  every on: SpecSet<Switch> {
    if problem.allows(on) {
      costs_at_best(score, on, problem.names.size, problem.cost_at(on))
        and every other: SpecSet<Switch> {
          problem.allows(other) or score.at(other) > problem.cost_at(on)
        }
    }
  }
}

spec fn can_all_be_kept(rules: [Rule]) -> Bool {
  any on: SpecSet<Switch> { all_allow(rules, on) }
}

// One setting of the slack gives the total this cost, and makes the strict penalties 0.
spec fn can_settle(
  total: Score,
  strict: Score,
  on: SpecSet<Switch>,
  own_count: Int,
  cost: Int,
) -> Bool {
  any filled: SpecSet<Switch> {
    agree_below(own_count, on, filled) and total.at(filled) == cost and strict.at(filled) == 0
  }
}

fn to_minimize(problem: Problem) -> Score {
  if problem.wants_highest { problem.objective.negated() } else { problem.objective }
}

// Returns the name of the rule to blame for a problem that's too large, if there is one.
fn culprit(problem: Problem) -> Text? {
  if first_too_large_alone(problem) is some(name) { return name }

  // An objective that's too large already is no rule's fault.
  _ = pack(to_minimize(problem)) catch _ { return none }
  first_too_large_beside_objective(problem)
}

fn first_too_large_alone(problem: Problem) -> Text? {
  rule = try problem.rules.first_where(rule => not fits_alone(rule, problem.names.size))
  rule.name
}

// Only a strict rule grows with the objective, which it has to outweigh.
fn first_too_large_beside_objective(problem: Problem) -> Text? {
  bounds = problem.objective.bounds()
  spread = bounds.high - bounds.low
  for rule in problem.rules {
    if rule.price is none and not can_outweigh(rule, spread, problem.names.size) {
      return rule.name
    }
  }

  none
}

fn fits_alone(rule: Rule, own_count: Size) -> Bool {
  proved require rule.demand.depends_only_below(own_count)

  var switch_count = own_count
  _ = pack(rule.penalty(edit switch_count)) catch _ { return false }
  true
}

// Returns whether a strict rule fits at the weight that an objective with this spread calls for,
// which is 1 more. That may not be an Int, so the penalty is scaled by the spread and added again.
fn can_outweigh(rule: Rule, spread: Int, own_count: Size) -> Bool {
  proved require rule.demand.depends_only_below(own_count)

  var switch_count = own_count
  penalty = rule.penalty(edit switch_count) catch _ { return false }
  _ = pack(penalty.scaled(spread).plus(penalty)) catch _ { return false }
  true
}
