// Takes an objective and several strict rules through fixing and reduction, solves the tables, and
// compares the answer with a search that knows nothing of penalties.

import random
import scores { Score, Term }
import scores/fixing { fix_evident }
import scores/pairs { reduce }
import scores/penalties { at_least, at_most, at_most_one, equal_to, exactly_one, strict_weight }
import scores/penalties { unless }
import ./helpers/demands { PlainDemand, plain_miss }
import ./helpers/formulas { Formula, condition_of }
import ./helpers/model { few, numbers, plain_value, random_terms, settings, term }
import ./helpers/optimizer { one_best_answer }

fn penalty_of(rule: PlainDemand, edit switch_count: Size) -> Score {
  match rule {
    :holds(formula) => unless(condition_of(formula))
    :at_most(amount, limit) => at_most(Score.of(amount), limit, edit switch_count)
    :at_least(amount, limit) => at_least(Score.of(amount), limit, edit switch_count)
    :exactly(amount, target) => equal_to(Score.of(amount), target)
    :exactly_one(switches) => exactly_one(switches)
    :at_most_one(switches) => at_most_one(switches)
  }
}

fn check_path(terms: [Term], rules: [PlainDemand]) {
  objective = Score.of(terms)
  var switch_count: Size = few, penalties = Score.zero()
  for rule in rules { penalties.add(penalty_of(rule, edit switch_count)) }

  fixing = fix_evident(objective.plus(penalties.scaled(strict_weight(objective))))
  reduction = reduce(fixing.rest, switch_count)
  (answer, value) = one_best_answer(reduction.tables())
  whole = fixing.complete(reduction.without_helpers(answer))
  chosen = whole.filter(switch => switch < few)

  allowed = settings().filter(on => rules.all(rule => plain_miss(rule, on) == 0))
  expect (penalties.value(whole) == 0) == not allowed.is_empty()
  best = allowed.map(on => plain_value(terms, on)).min() else return
  expect allowed.has(chosen) and plain_value(terms, chosen) == best and value == best
}

// Returns two to four limits that one setting keeps, most of them only just.
fn random_limits(seed: u64) -> List<PlainDemand> {
  var rng = random.new(seed)
  keeper = numbers(0, few).filter(_ => rng.below(2) == 0)
  List.filled_by(2 + rng.below(3), _ => {
    amount = numbers(0, few).map(switch => term(rng.below(7) - 3, [switch]))
    (value, room) = (plain_value(amount, keeper), rng.below(3))
    if rng.below(2) == 0 {
      PlainDemand.at_most(amount, value + room)
    } else {
      :at_least(amount, value - room)
    }
  })
}

test "the answer is the best setting that keeps several limits" (seed: u64, limit_seed: u64) {
  check_path(random_terms(seed, few, 8, 5), random_limits(limit_seed))
}

test "the same holds among other rules, which may leave no setting" (
  seed: u64,
  limit_seed: u64,
  formula: Formula,
) {
  var rng = random.new(seed)
  switches = numbers(0, few).filter(_ => rng.below(2) == 0)
  var rules = random_limits(limit_seed)
  rules.insert(1, :holds(formula))
  rules.push(match rng.below(3) {
    0 => :exactly_one(switches)
    1 => :at_most_one(switches)
    else => :exactly(switches.map(switch => term(switch, [switch])), rng.below(6))
  })

  check_path(random_terms(seed, few, 8, 5), rules)
}

test "limits on products have slack switches in long terms" {
  upper = PlainDemand.at_most([term(2, [0, 1]), term(1, [2])], each(0..3))
  lower = PlainDemand.at_least([term(1, [2, 3]), term(2, [4])], each(1..5))
  check_path([term(-5, [0, 1, 2]), term(-2, [0, 1]), term(3, [4]), term(1, [3])], [upper, lower])
}
