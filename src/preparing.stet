// Turns a named problem into one score to minimize, and packs that.

import ../penalties { strict_weight }
import ../problems { Problem, ProblemError }
import ../scores { NumberingError, Score, TooLarge }
import ./packing { Packed, pack }
import ./rules { Rule }

pub fn prepare(problem: Problem) -> Packed fails ProblemError {
  pack(whole_score(problem)) catch _ {
    name = culprit(problem) else fail :too_large
    fail :rule_too_large(name)
  }
}

fn whole_score(problem: Problem) -> Score fails TooLarge | NumberingError {
  var total = to_minimize(problem)
  var strict = Score.zero(), switch_count: Size = problem.names.size
  for rule in problem.rules {
    invariant switch_count >= problem.names.size

    prove rule.demand.is_counted(problem.names.size)
    penalty = rule.penalty(edit switch_count)
    if rule.price is none { strict.add(penalty) } else { total.add(penalty) }
  }

  // The weight might not fit, and that's no reason to refuse a problem that has no use for it.
  if strict == Score.zero() { return total }

  // Breaking a strict rule has to cost more than it could save in charges too.
  weight = strict_weight(total)
  total.plus(strict.scaled(weight))
}

fn to_minimize(problem: Problem) -> Score {
  if problem.wants_highest { problem.objective.negated() } else { problem.objective }
}

// Returns the first rule that's too large by itself, or else the first that's too large once it
// outweighs the objective. No rule is blamed for that if the objective is too large already.
fn culprit(problem: Problem) -> Text? {
  if first_too_large(problem, 1) is some(name) { return name }
  _ = pack(to_minimize(problem)) catch _ { return none }
  weight = strict_weight(problem.objective) catch _ { return none }
  first_too_large(problem, weight)
}

fn first_too_large(problem: Problem, weight: Int) -> Text? {
  rule = try problem.rules.first_where(rule => not fits_alone(rule, weight, problem.names.size))
  rule.name
}

fn fits_alone(rule: Rule, weight: Int, own_count: Size) -> Bool {
  proved require rule.demand.is_counted(own_count)

  var switch_count = own_count
  factor = if rule.price is none { weight } else { 1 }
  _ = pack(rule.penalty(edit switch_count).scaled(factor)) catch _ { return false }
  true
}
