#!/bin/sh
# Adds the package to a new project, and proves that a function which calls each module can't
# panic or run forever. `stet add` proves the package again without proofs/found/, so a proof that
# only just passes here can fail there. The cache is empty, as it would be for a new user.
set -eu

package=$(cd "$(dirname "$0")/.." && pwd)
work=$(mktemp -d)
trap 'rm -rf "$work"' EXIT
export STET_CACHE="$work/cache"

stet new "$work/user" tool empty
cd "$work/user"
stet add "$package" local/scores > "$work/added" 2>&1 || { cat "$work/added"; exit 1; }
if grep -E 'unproved guard|may not terminate' "$work/added"; then exit 1; fi

cat > src/main.stet <<'STET'
must terminate

import local/scores { Score }
import local/scores/conditions { any_of, is_off, is_on }
import local/scores/fixing { fix_evident }
import local/scores/pairs { reduce }
import local/scores/penalties { at_least, at_most_one, exactly_one, strict_weight }
import local/scores/problems { Problem }

fn describe(weight: Int) -> Text {
  claim never panics

  amount = Score.weighted([(0, weight), (1, 2)]).substitute(1, any_of([is_on(2), is_off(3)]))
  var switch_count: Size = 4
  rules = at_least(amount, weight, edit switch_count)
    .plus(exactly_one([0, 1]))
    .plus(at_most_one([2, 3]))
  fixing = fix_evident(amount.plus(rules.scaled(strict_weight(amount))))
  reduction = reduce(fixing.rest, switch_count)
  on = fixing.complete(reduction.without_helpers(reduction.with_helpers([0])))
  set = Set.of(on)
  quick = "{amount.value_in(set)} {amount.flip_effects_in(set)} {is_on(0).holds_in(set)}"
  "{reduction.tables().constant} {amount} {amount.value(on)} {amount.flip_effects(on)} {quick}"
}

fn solve(weight: Int) -> Text {
  claim never panics

  var problem = Problem()
  amount = Score.weighted([(problem.add_switch("a"), weight), (problem.add_switch("b"), 2)])
  problem.maximize(amount)
  problem.add_rule("strict", :at_most(amount, weight))
  problem.add_rule("priced", :holds(is_off(0)), price: weight)
  prepared = problem.prepare()
  name = prepared.name_of(weight) else ""
  pinned = prepared.pin(name, weight > 0).pin_all([("a", true), (name, weight > 1)])
  "{prepared.tables().is_safe_for_floats()} {name} {prepared.report([weight])} {pinned.report([])}"
}

fn main() { Console.print(describe(Env.args().size) + solve(Env.args().size)) }
STET
stet prove
