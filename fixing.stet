// Shrinks a score that's to be minimized, by fixing the switches whose best setting is evident.

pub module

must not panic
must terminate

import ./scores { Score, Switch }
import ./src/effect_ranges { has_nothing_evident }
import ./src/fixer { is_split }
import ./src/groups { group_of, is_group }
import ./src/substitution { overridden }

// Each of the score's switches is either fixed, as on (true) or off (false), or still in the rest.
pub data Fixing { fixed: Map<Switch, Bool>, rest: Score }

// Fixes a switch if the signs and sizes of its terms show that one setting is never worse, and
// goes on until no more are evident. The rest has the same lowest value as the score. Where several
// settings reach that value, some of them may be lost, but never all.
pub fn fix_evident(score: Score) -> Fixing {
  claim every on: SpecSet<Switch> { result.rest.at(on) == score.at(overridden(on, result.fixed)) }

  // Whatever setting you had in mind, it's no worse with the fixed switches as they were fixed.
  claim every on: SpecSet<Switch> { score.at(overridden(on, result.fixed)) <= score.at(on) }

  claim has_nothing_evident(result.rest.polynomial)

  // None of your switches goes missing, and none that isn't in the score is set for you.
  claim is_split(score.polynomial, result.fixed, result.rest.polynomial)

  fixed = fixer.evident_settings(score)
  Fixing { rest: score.given(fixed), fixed }
}

// Turns a setting for the rest into one for the whole score, which has the same value.
pub fn Fixing.complete(self, on: [Switch]) -> List<Switch> {
  claim is_group(result)
  claim every switch: Switch {
    result.has(switch) == overridden(SpecSet.of(on), @fixed).has(switch)
  }

  free = on.filter(switch => not @fixed.has(switch))
  group_of(free + @fixed.keys().filter(switch => @fixed[switch]))
}
