// Compares what a refusal names with a model in 128 bits, for objectives and prices of every size.
// No term has more than two switches, so reduction adds nothing to their sizes.

import scores { Score }
import scores/problems { ProblemError }
import ./helpers/examples { problem_with }
import ./helpers/formulas { Formula, Joint, condition_of, is_true }
import ./helpers/model { FewSwitch, settings, term }
import ./helpers/wide { WideWeight, terms_for, terms_that_fit }

data PairRule { joint: Joint, first: FewSwitch, second: FewSwitch, price: WideWeight? }
type PairRules = List<PairRule> where it.size <= 3

fn PairRule.formula(self) -> Formula { :joined(@joint, :off(@first), :on(@second)) }

fn PairRule.charge(self) -> Int? { @price.map(price => max(price.value(), 1)) }

fn PairRule.is_too_large(self, strict_weight: i128) -> Bool {
  formula = @formula()
  weight = @charge().map(price => i128(price)) else strict_weight

  // A strict rule that never holds is left out of the tables.
  if @price is none and not settings().any(on => is_true(formula, on)) { return false }
  terms_for(on => if is_true(formula, on) { 0 } else { weight }) is none
}

fn expected_refusal(rules: [PairRule], strict_weight: i128) -> ProblemError {
  culprit = rules.find_where(rule => rule.is_too_large(1))
    else rules.find_where(rule => rule.is_too_large(strict_weight))
  if culprit is some(at) { :rule_too_large("rule {at}") } else { :too_large }
}

test "a refusal names the first rule that's too large alone, or else beside the objective" (
  weights: [WideWeight; 2],
  rules: PairRules,
  wants_highest: Bool,
) {
  terms = terms_that_fit([term(weights[0].value(), [0]), term(weights[1].value(), [1, 2])])
  var problem = problem_with(["a", "b", "c", "d", "e"])
  if wants_highest { problem.maximize(Score.of(terms)) } else { problem.minimize(Score.of(terms)) }
  for at, rule in rules {
    problem.add_rule("rule {at}", :holds(condition_of(rule.formula())), rule.charge())
  }

  strict_weight = i128(terms.sum(each => each.weight.abs())) + 1
  _ = problem.prepare() catch e { expect e == expected_refusal(rules, strict_weight) }
}
