// Turns a score into tables whose switches have no gaps, and reads an answer for them back.

import ../fixing { Fixing, fix_evident }
import ../pairs { Tables, reduce }
import ../scores { NumberingError, Score, Switch, Term, TooLarge }
import ./groups { is_group }

// The tables' first switches stand for `unfixed`, in order, and the others are helpers.
pub data Packed { tables: Tables, unfixed: List<Switch>, fixed_on: List<Switch> }

pub fn pack(score: Score) -> Packed fails TooLarge | NumberingError {
  fixing = fix_evident(score)
  unfixed = fixing.rest.switches()
  reduction = reduce(renumbered(fixing.rest, unfixed), unfixed.size)
  Packed { tables: reduction.tables(), unfixed, fixed_on: fixing.complete([]) }
}

// The switch is fixed on, or the answer has the number that stands for it.
pub spec fn Packed.turns_on(self, answer: [Int], switch: Switch) -> Bool {
  @fixed_on.has(switch) or any number in answer { @unfixed.get(number) == switch }
}

pub spec fn Packed.stands_for(self, answer: [Int], on: SpecSet<Switch>) -> Bool {
  every switch: Switch { on.has(switch) == @turns_on(answer, switch) }
}

// Returns the score's switches that are on, given the tables' switches that are.
pub fn Packed.unpack(self, answer: [Int]) -> Set<Switch> {
  claim every switch: Switch { result.has(switch) == @turns_on(answer, switch) }

  var on = Set.of(@fixed_on)
  for at, number in answer {
    invariant every switch: Switch { on.has(switch) == @turns_on(answer[..at], switch) }

    if @unfixed.get(number) is some(switch) { on.add(switch) }
  }

  on
}

// Gives each switch the number of its position in the list.
fn renumbered(score: Score, switches: [Switch]) -> Score fails TooLarge {
  proved require is_group(switches)
  proved require every switch: Switch { switches.has(switch) == score.polynomial.has(switch) }

  var numbers = Map<Switch, Switch>()
  for at, switch in switches {
    invariant every done, each in switches[..at] { numbers.get(each) == done }

    numbers[switch] = at
  }

  Score.of(score.polynomial.weights.map((group, weight) => Term {
    weight: Int(weight),
    switches: group.map(switch => numbers[switch]),
  }))
}
