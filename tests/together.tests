import scores { Score, Term }
import scores/fixing { fix_evident }
import scores/pairs { reduce }
import scores/penalties { at_most, count, strict_weight }
import ./helpers/model { few, numbers, plain_value, random_terms, settings, term }

test "the best setting of a fixed and reduced score is the best that keeps the rule" (seed: u64) {
  terms = random_terms(seed, few, 10, 5)
  objective = Score.of(terms)
  var switch_count: Size = few
  rule = at_most(count(numbers(0, 4)), 2, edit switch_count)
  fixing = fix_evident(objective.plus(rule.scaled(strict_weight(objective))))
  reduction = reduce(fixing.rest, switch_count)

  answer = settings(reduction.switch_count()).min_by(on => reduction.score.value(on))
    else panic("there's always a setting")
  chosen = fixing.complete(reduction.without_helpers(answer)).filter(switch => switch < few)
  allowed = settings().filter(on => on.count(switch => switch < 4) <= 2)
  expect allowed.has(chosen)
  expect plain_value(terms, chosen) == allowed.map(on => plain_value(terms, on)).min()
}

test "a long chain is fixed, though each link waits for the next" {
  length = 20_000
  var terms: List<Term> = [term(-9, [length])]
  for switch in 0..length {
    terms.extend([term(2, [switch]), term(-4, [switch, switch + 1])])
  }

  fixing = fix_evident(Score.of(terms))
  expect fixing.complete([]) == numbers(0, length + 1)
  expect fixing.rest == Score.constant(-9 - 2 * length)
}

test "a large score keeps its value when it's reduced" {
  score = Score.of(random_terms(1, 200, 10_000, 6))
  reduction = reduce(score, 200)
  on = numbers(0, 200).filter(switch => switch % 5 != 0)
  best = reduction.with_helpers(on)
  expect reduction.score.degree() == 2 and reduction.score.value(best) == score.value(on)
  effects = reduction.score.flip_effects(best)
  expect reduction.helpers.all(helper => effects[helper.switch] > 0)
}
