// Turns a named problem into one score to minimize, and packs that.

import ../penalties { strict_weight }
import ../problems { Problem, ProblemError }
import ../scores { NumberingError, Score, TooLarge }
import ./packing { Packed, pack }

pub fn prepare(problem: Problem) -> Packed fails ProblemError {
  pack(whole_score(problem)) catch _ { fail :too_large }
}

fn whole_score(problem: Problem) -> Score fails TooLarge | NumberingError {
  var total = if problem.wants_highest { problem.objective.negated() } else { problem.objective }
  var strict = Score.zero(), switch_count: Size = problem.names.size
  for rule in problem.rules {
    penalty = rule.penalty(edit switch_count)
    if rule.price is none { strict.add(penalty) } else { total.add(penalty) }
  }

  // The weight might not fit, and that's no reason to refuse a problem that has no use for it.
  if strict == Score.zero() { return total }

  // Breaking a strict rule has to cost more than it could save in charges too.
  weight = strict_weight(total)
  total.plus(strict.scaled(weight))
}
