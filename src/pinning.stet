// The proof that tables for what's left of a problem, once its pins are put in, solve the whole.

import ../pairs { is_best }
import ../problems { Problem }
import ./groups { Switch }
import ./numbering { agree_below }
import ./packing { Packed }
import ./preparing { solves }
import ./rules { judged_alike }
import ./substitution { overridden, respects }

// The rest judges any setting as the problem would, had it been changed to obey the pins.
pub spec fn is_given(rest: Problem, problem: Problem, pins: Map<Switch, Bool>) -> Bool {
  every on: SpecSet<Switch> {
    rest.allows(on) == problem.allows(overridden(on, pins))
      and rest.cost_at(on) == problem.cost_at(overridden(on, pins))
  }
}

pub proof fn pins_carry_over(
  pinned: Packed,
  problem: Problem,
  pins: Map<Switch, Bool>,
  packed: Packed,
  rest: Problem,
) {
  require is_given(rest, problem, pins),
    solves(packed, rest, Map()),
    pinned.is_pinned_form_of(packed, pins)
  claim solves(pinned, problem, pins)

  prove every answer: List<Switch> {
    every chosen: SpecSet<Switch> {
      every on: SpecSet<Switch> {
        if is_best(pinned.tables, answer)
            and pinned.stands_for(answer, chosen)
            and problem.allows(on)
            and respects(on, pins) {
          problem.allows(chosen)
            and problem.cost_at(chosen) <= problem.cost_at(on)
            and problem.cost_at(chosen) == pinned.tables.at(SpecSet.of(answer))
        }
      }
    }
  } by {
    spec unpinned = chosen.filter(switch => not pins.has(switch))
    prove packed.stands_for(answer, unpinned)
    costs_alike(problem, chosen, overridden(unpinned, pins))
    costs_alike(problem, on, overridden(on, pins))
  }
}

proof fn costs_alike(problem: Problem, a: SpecSet<Switch>, b: SpecSet<Switch>) {
  require agree_below(problem.names.size, a, b)
  claim problem.allows(a) == problem.allows(b) and problem.cost_at(a) == problem.cost_at(b)

  judged_alike(problem.rules, problem.names.size, a, b)
}
