// Takes an objective and several strict rules through fixing and reduction, solves the tables, and
// compares the answer with a search that knows nothing of penalties.

import random
import scores { Score, Switch, Term }
import scores/fixing { fix_evident }
import scores/pairs { Tables, reduce }
import scores/penalties { at_least, at_most, at_most_one, equal_to, exactly_one, strict_weight }
import scores/penalties { unless }
import ./helpers/formulas { Formula, condition_of, is_true }
import ./helpers/model { few, numbers, plain_value, random_terms, settings, subsets, term }

type Rule =
  | upper(List<Term>, Int)
  | lower(List<Term>, Int)
  | target(List<Term>, Int)
  | one_of(List<Switch>)
  | one_or_none(List<Switch>)
  | logic(Formula)

fn is_kept(rule: Rule, on: [Switch]) -> Bool {
  match rule {
    :upper(amount, limit) => plain_value(amount, on) <= limit
    :lower(amount, limit) => plain_value(amount, on) >= limit
    :target(amount, target) => plain_value(amount, on) == target
    :one_of(switches) => on.count(switch => switches.has(switch)) == 1
    :one_or_none(switches) => on.count(switch => switches.has(switch)) <= 1
    :logic(formula) => is_true(formula, on)
  }
}

fn penalty_of(rule: Rule, edit switch_count: Size) -> Score {
  match rule {
    :upper(amount, limit) => at_most(Score.of(amount), limit, edit switch_count)
    :lower(amount, limit) => at_least(Score.of(amount), limit, edit switch_count)
    :target(amount, target) => equal_to(Score.of(amount), target)
    :one_of(switches) => exactly_one(switches)
    :one_or_none(switches) => at_most_one(switches)
    :logic(formula) => unless(condition_of(formula))
  }
}

// Tries every setting of the first few switches. The others fall into clusters that share no term,
// and it tries every setting of each cluster by itself.
fn best_setting(tables: Tables) -> (List<Switch>, Int) {
  terms = tables.singles.map(single => term(single.weight, [single.switch]))
    + tables.pairs.map(pair => term(pair.weight, [pair.first, pair.second]))

  var clusters: List<List<Switch>> = numbers(few, tables.switch_count).map(switch => [switch])
  for pair in tables.pairs.filter(pair => pair.first >= few) {
    joined = clusters.filter(cluster => cluster.has(pair.first) or cluster.has(pair.second))
    clusters.retain(cluster => not joined.has(cluster))
    clusters.push(joined.flat_map(cluster => cluster))
  }

  var candidates = settings()
  for cluster in clusters {
    its_terms = terms.filter(each => each.switches.any(switch => cluster.has(switch)))
    choices = subsets(cluster)
    for edit on in candidates { on = lowest(its_terms, choices.map(choice => on + choice)) }
  }

  best = lowest(terms, candidates)
  (best, tables.constant + plain_value(terms, best))
}

fn lowest(terms: [Term], choices: [List<Switch>]) -> List<Switch> {
  choices.min_by(on => plain_value(terms, on)) else panic("there's always a setting")
}

fn check_path(terms: [Term], rules: [Rule]) {
  objective = Score.of(terms)
  var switch_count: Size = few, penalties = Score.zero()
  for rule in rules { penalties.add(penalty_of(rule, edit switch_count)) }

  fixing = fix_evident(objective.plus(penalties.scaled(strict_weight(objective))))
  reduction = reduce(fixing.rest, switch_count)
  (answer, value) = best_setting(reduction.tables())
  whole = fixing.complete(reduction.without_helpers(answer))
  chosen = whole.filter(switch => switch < few)

  allowed = settings().filter(on => rules.all(rule => is_kept(rule, on)))
  expect (penalties.value(whole) == 0) == not allowed.is_empty()
  best = allowed.map(on => plain_value(terms, on)).min() else return
  expect allowed.has(chosen) and plain_value(terms, chosen) == best and value == best
}

// Returns two to four limits that one setting keeps, most of them only just.
fn random_limits(seed: u64) -> List<Rule> {
  var rng = random.new(seed)
  keeper = numbers(0, few).filter(_ => rng.below(2) == 0)
  List.filled_by(2 + rng.below(3), _ => {
    amount = numbers(0, few).map(switch => term(rng.below(7) - 3, [switch]))
    (value, room) = (plain_value(amount, keeper), rng.below(3))
    if rng.below(2) == 0 { Rule.upper(amount, value + room) } else { :lower(amount, value - room) }
  })
}

test "the answer is the best setting that keeps several limits" (seed: u64, limit_seed: u64) {
  check_path(random_terms(seed, few, 8, 5), random_limits(limit_seed))
}

test "the same holds among other rules, which may leave no setting" (
  seed: u64,
  limit_seed: u64,
  formula: Formula,
) {
  var rng = random.new(seed)
  switches = numbers(0, few).filter(_ => rng.below(2) == 0)
  var rules = random_limits(limit_seed)
  rules.insert(1, :logic(formula))
  rules.push(match rng.below(3) {
    0 => :one_of(switches)
    1 => :one_or_none(switches)
    else => :target(switches.map(switch => term(switch, [switch])), rng.below(6))
  })

  check_path(random_terms(seed, few, 8, 5), rules)
}

test "limits on products have slack switches in long terms" {
  upper = Rule.upper([term(2, [0, 1]), term(1, [2])], each(0..3))
  lower = Rule.lower([term(1, [2, 3]), term(2, [4])], each(1..5))
  check_path([term(-5, [0, 1, 2]), term(-2, [0, 1]), term(3, [4]), term(1, [3])], [upper, lower])
}
