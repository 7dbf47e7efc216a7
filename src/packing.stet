// Turns a score into tables whose switches have no gaps, and reads an answer for them back.

import ../fixing { Fixing, fix_evident }
import ../pairs { Tables, reduce }
import ../scores { NumberingError, Score, Switch, Term, TooLarge }
import ./groups { is_group }

// The tables' first switches stand for `unfixed`, in order, and the others are helpers.
pub data Packed { tables: Tables, unfixed: List<Switch>, fixed_on: List<Switch> }

pub fn pack(score: Score) -> Packed fails TooLarge | NumberingError {
  fixing = fix_evident(score)
  unfixed = fixing.rest.switches()
  reduction = reduce(renumbered(fixing.rest, unfixed), unfixed.size)
  Packed { tables: reduction.tables(), unfixed, fixed_on: fixing.complete([]) }
}

// Returns the score's switches that are on, given the tables' switches that are.
pub fn Packed.unpack(self, answer: [Int]) -> Set<Switch> {
  var on = Set.of(@fixed_on)
  for number in answer {
    if @unfixed.get(number) is some(switch) { on.add(switch) }
  }

  on
}

// Gives each switch the number of its position in the list.
fn renumbered(score: Score, switches: [Switch]) -> Score fails TooLarge {
  proved require is_group(switches)
  proved require every switch: Switch { switches.has(switch) == score.polynomial.has(switch) }

  var numbers = Map<Switch, Switch>()
  for at, switch in switches {
    invariant every done, each in switches[..at] { numbers.get(each) == done }

    numbers[switch] = at
  }

  Score.of(score.polynomial.weights.map((group, weight) => Term {
    weight: Int(weight),
    switches: group.map(switch => numbers[switch]),
  }))
}
