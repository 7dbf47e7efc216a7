// Claims about the whole path, from an objective and its rules to the answer that's read back.
// These functions make the calls that a user would, and nothing calls them.

must not panic
must terminate

import ./conditions { Condition }
import ./fixing { fix_evident }
import ./pairs { Tables, completed, is_best, reduce }
import ./penalties { at_least, at_most, costs_at_best, strict_weight }
import ./problems { Prepared, ProblemError, Report }
import ./scores { NumberingError, Score, Switch, TooLarge, only_members_matter }
import ./src/groups { agree_below }
import ./src/polynomial { same_value }
import ./src/substitution { overridden, respects }

pub data Limit { amount: Score, limit: Int, is_upper: Bool }

// The tables that go to the optimizer, and the setting that its answer stands for.
pub data Solved { tables: Tables, setting: List<Switch> }

pub spec fn Limit.is_kept(self, on: SpecSet<Switch>) -> Bool {
  if @is_upper { @amount.at(on) <= @limit } else { @amount.at(on) >= @limit }
}

pub spec fn are_kept(limits: [Limit], on: SpecSet<Switch>) -> Bool {
  every limit in limits { limit.is_kept(on) }
}

pub spec fn all_depend_only_below(limits: [Limit], switch_count: Int) -> Bool {
  every limit in limits { limit.amount.depends_only_below(switch_count) }
}

// If the optimizer's answer is the best for the tables, then it's the best for the score.
pub fn solve(score: Score, switch_count: Size, answer: [Switch]) -> Solved
    fails TooLarge | NumberingError {
  claim if succeeds and is_best(result.tables, answer) {
    score.at(SpecSet.of(result.setting)) == result.tables.at(SpecSet.of(answer))
      and every on: SpecSet<Switch> { score.at(SpecSet.of(result.setting)) <= score.at(on) }
  }

  fixing = fix_evident(score)
  reduction = reduce(fixing.rest, switch_count)
  own = reduction.without_helpers(answer)
  setting = fixing.complete(own)
  tables = reduction.tables()

  proof same_value(score.polynomial, SpecSet.of(setting), overridden(SpecSet.of(own), fixing.fixed))
  prove agree_below(switch_count, SpecSet.of(own), SpecSet.of(answer))

  // Any other setting, with its helpers set right, was an answer that the optimizer could have
  // given.
  prove every on: SpecSet<Switch> { tables.at(completed(on, reduction.helpers)) <= score.at(on) }
  Solved { tables, setting }
}

// One limit's slack switches never get in the way of another's.
pub fn penalty_for(limits: [Limit], edit switch_count: Size) -> Score
    fails TooLarge | NumberingError {
  spec first_slack = old switch_count
  proved require all_depend_only_below(limits, switch_count)
  claim if succeeds { charges_for(result, limits, first_slack) }

  var total = Score.zero()
  for at, limit in limits {
    invariant charges_for(total, limits[..at], first_slack)

    spec earlier = total
    spec next_slack = switch_count
    penalty = if limit.is_upper {
      at_most(limit.amount, limit.limit, edit switch_count)
    } else {
      at_least(limit.amount, limit.limit, edit switch_count)
    }

    total.add(penalty)
    prove every on: SpecSet<Switch> {
      if are_kept(limits[..at + 1], on) { costs_at_best(total, on, first_slack, 0) }
    } by {
      free_together(total, earlier, penalty, limit, on, first_slack, next_slack)
    }
  }

  total
}

pub spec fn charges_for(penalty: Score, limits: [Limit], first_slack: Int) -> Bool {
  every on: SpecSet<Switch> {
    if are_kept(limits, on) {
      costs_at_best(penalty, on, first_slack, 0)
    } else {
      penalty.at(on) >= 1
    }
  }
}

// Set the earlier slack switches first. The later ones can then be set without disturbing those.
proof fn free_together(
  total: Score,
  earlier: Score,
  later: Score,
  limit: Limit,
  on: SpecSet<Switch>,
  first_slack: Int,
  next_slack: Int,
) {
  require first_slack <= next_slack, costs_at_best(earlier, on, first_slack, 0), limit.is_kept(on)
  require limit.amount.depends_only_below(first_slack), earlier.depends_only_below(next_slack)
  require every other: SpecSet<Switch> { total.at(other) == earlier.at(other) + later.at(other) }
  require every other: SpecSet<Switch> {
    if limit.is_kept(other) { costs_at_best(later, other, next_slack, 0) }
  }

  claim costs_at_best(total, on, first_slack, 0)

  prove every filled: SpecSet<Switch> {
    if agree_below(first_slack, on, filled) and earlier.at(filled) == 0 {
      costs_at_best(total, on, first_slack, 0)
    }
  }
}

// If any setting keeps all the rules, then the best answer for the tables keeps them too, and no
// setting that keeps them has a lower objective. `others` is the sum of the penalties that need no
// slack, such as those for conditions, counts and targets, so it's 0 when those rules are kept.
pub fn solve_within(
  objective: Score,
  limits: [Limit],
  others: Score,
  own_count: Size,
  answer: [Switch],
) -> Solved fails TooLarge | NumberingError {
  proved require objective.depends_only_below(own_count), all_depend_only_below(limits, own_count)
  proved require others.depends_only_below(own_count),
    every on: SpecSet<Switch> { others.at(on) >= 0 }
  claim if succeeds and is_best(result.tables, answer) {
    every on: SpecSet<Switch> {
      if are_kept(limits, on) and others.at(on) == 0 {
        are_kept(limits, SpecSet.of(result.setting))
          and others.at(SpecSet.of(result.setting)) == 0
          and objective.at(SpecSet.of(result.setting)) <= objective.at(on)
      }
    }
  }

  var switch_count = own_count
  penalty = penalty_for(limits, edit switch_count)
  weight = strict_weight(objective)
  score = objective.plus(others.plus(penalty).scaled(weight))
  solved = solve(score, switch_count, answer)

  spec chosen = SpecSet.of(solved.setting)
  prove every on: SpecSet<Switch> {
    if is_best(solved.tables, answer) and are_kept(limits, on) and others.at(on) == 0 {
      score.at(chosen) <= objective.at(on)
    }
  } by {
    prove costs_at_best(penalty, on, own_count, 0)
  }

  spec is_allowed = are_kept(limits, chosen) and others.at(chosen) == 0

  // Breaking a rule costs the strict weight, which is more than the objective could gain.
  prove score.at(chosen) >= objective.at(chosen) + if is_allowed { 0 } else { weight }
  solved
}

// The tables that go to the optimizer, and the report on its answer.
pub data Reported { tables: Tables, report: Report }

// If the strict rules and any pins can all be kept, then the report on any best answer says that
// the rules are, no setting that keeps them all has a better total, and that total is the answer's
// value in the tables. `Problem.prepare` claims to give the caller's own problem, with no pins.
pub fn solve_prepared(prepared: Prepared, answer: [Switch]) -> Reported fails ProblemError {
  spec problem = prepared.problem
  claim if succeeds and is_best(result.tables, answer) {
    every on: SpecSet<Switch> {
      if problem.allows(on) and respects(on, prepared.pins) {
        result.report.keeps_strict_rules
          and if problem.wants_highest {
            problem.total_at(on) <= result.report.total == -result.tables.at(SpecSet.of(answer))
          } else {
            problem.total_at(on) >= result.report.total == result.tables.at(SpecSet.of(answer))
          }
      }
    }
  }

  report = prepared.report(answer)

  spec chosen = SpecSet.of(prepared.packed.unpack(answer).keys())
  prove prepared.packed.stands_for(answer, chosen) and problem.is_named(chosen, report.on)
  prove report.is_true_of(problem, chosen)
  Reported { tables: prepared.tables(), report }
}

// A list and a set of the same switches get the same answers, whatever their order or repeats.
pub proof fn a_setting_is_the_same_in_either_form(
  score: Score,
  condition: Condition,
  list: [Switch],
  set: Set<Switch>,
) {
  require every switch: Switch { set.has(switch) == list.has(switch) }
  claim score.value_in(set) == score.value(list)
    and condition.holds_in(set) == condition.holds(list)
  claim every switch: Switch {
    score.flip_effect_in(switch, set) == score.flip_effect(switch, list)
  }

  only_members_matter(score, SpecSet.of(set.keys()), SpecSet.of(list))
  only_members_matter(condition.score, SpecSet.of(set.keys()), SpecSet.of(list))
}
