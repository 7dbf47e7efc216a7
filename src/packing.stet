// Turns a score into tables whose switches have no gaps, and reads an answer for them back.

import ../fixing { Fixing, fix_evident }
import ../pairs { Tables, completed, reduce }
import ../scores { NumberingError, Score, Switch, Term, TooLarge }
import ./groups { is_all_on, is_group }
import ./polynomial { same_value, share }
import ./substitution { overridden, with_switch }
import ./uniqueness { switches_in_terms_matter }

// The tables' first switches stand for `unfixed`, in order, and the others are helpers.
pub data Packed { tables: Tables, unfixed: List<Switch>, fixed_on: List<Switch> }

pub fn pack(score: Score) -> Packed fails TooLarge | NumberingError {
  claim if succeeds { result.never_flatters(score) and result.loses_nothing(score) }
  claim if succeeds { is_group(result.unfixed) }
  claim if succeeds {
    every switch: Switch {
      if score.ignores(switch) { result.leaves_out(switch) }
    }
  }

  fixing = fix_evident(score)
  unfixed = fixing.rest.switches()
  compact = renumbered(fixing.rest, unfixed)
  reduction = reduce(compact, unfixed.size)
  packed = Packed { tables: reduction.tables(), unfixed, fixed_on: fixing.complete([]) }

  prove every answer: List<Switch> {
    every on: SpecSet<Switch> {
      if packed.stands_for(answer, on) { score.at(on) <= packed.tables.at(SpecSet.of(answer)) }
    }
  } by {
    prove every at, switch in packed.unfixed { on.has(switch) == SpecSet.of(answer).has(at) } by {
      prove fixing.rest.polynomial.has(switch) and not fixing.fixed.has(switch)
      prove not packed.fixed_on.has(switch)
    }

    prove correspond(packed.unfixed, on, SpecSet.of(answer))
    prove every switch: Switch { on.has(switch) == overridden(on, fixing.fixed).has(switch) }
    same_value(score.polynomial, on, overridden(on, fixing.fixed))
  }

  prove every switch: Switch {
    if score.ignores(switch) { packed.leaves_out(switch) }
  } by {
    switches_in_terms_matter(score.polynomial, switch)
  }

  // A setting's own answer has its unfixed switches, with the helpers set right.
  prove every on: SpecSet<Switch> {
    packed.tables.at(completed(positions(packed.unfixed, on), reduction.helpers)) <= score.at(on)
  }

  packed
}

// No answer has a lower value in the tables than the setting that it stands for has in the score.
pub spec fn Packed.never_flatters(self, score: Score) -> Bool {
  every answer: List<Switch> {
    every on: SpecSet<Switch> {
      if @stands_for(answer, on) { score.at(on) <= @tables.at(SpecSet.of(answer)) }
    }
  }
}

// For any setting, some answer is at least as good.
pub spec fn Packed.loses_nothing(self, score: Score) -> Bool {
  every on: SpecSet<Switch> {
    any answer: SpecSet<Switch> { @tables.at(answer) <= score.at(on) }
  }
}

// The switch isn't in the tables, and no answer turns it on.
pub spec fn Packed.leaves_out(self, switch: Switch) -> Bool {
  not @unfixed.has(switch) and not @fixed_on.has(switch)
}

// No pinned switch is in the tables, and each is set as it was pinned.
pub spec fn Packed.obeys(self, pins: Map<Switch, Bool>) -> Bool {
  every switch, is_on in pins { not @unfixed.has(switch) and @fixed_on.has(switch) == is_on }
}

// The switch is fixed on, or the answer has the number that stands for it.
pub spec fn Packed.turns_on(self, answer: [Int], switch: Switch) -> Bool {
  @fixed_on.has(switch) or any number in answer { @unfixed.get(number) == switch }
}

pub spec fn Packed.stands_for(self, answer: [Int], on: SpecSet<Switch>) -> Bool {
  every switch: Switch { on.has(switch) == @turns_on(answer, switch) }
}

// Returns the score's switches that are on, given the tables' switches that are.
pub fn Packed.unpack(self, answer: [Int]) -> Set<Switch> {
  claim every switch: Switch { result.has(switch) == @turns_on(answer, switch) }

  var on = Set.of(@fixed_on)
  for number in answer {
    if @unfixed.get(number) is some(switch) { on.add(switch) }
  }

  on
}

// Has every answer turn on the switches that are pinned on. Those pinned off are off already.
pub fn Packed.with_pins(take self, pins: Map<Switch, Bool>) -> Packed {
  proved require every switch, _ in pins { @leaves_out(switch) }
  claim result.obeys(pins) and result.is_pinned_form_of(old self, pins)

  @fixed_on.append(pins.keys().filter(switch => pins[switch]))
  self
}

// The only difference is in the pinned switches, which the plain form leaves out.
pub spec fn Packed.is_pinned_form_of(self, plain: Packed, pins: Map<Switch, Bool>) -> Bool {
  identical(self, Packed { ..plain, fixed_on: @fixed_on })
    and (every switch, _ in pins { plain.leaves_out(switch) })
    and every switch: Switch {
      @fixed_on.has(switch) == (pins.get(switch) else plain.fixed_on.has(switch))
    }
}

// Gives each switch the number of its position in the list.
fn renumbered(score: Score, switches: [Switch]) -> Score fails TooLarge {
  proved require is_group(switches)
  proved require every switch: Switch { switches.has(switch) == score.polynomial.has(switch) }
  claim if succeeds {
    every on: SpecSet<Switch> {
      every answer: SpecSet<Switch> {
        if correspond(switches, on, answer) { result.at(answer) == score.at(on) }
      }
    }
  }

  var numbers = Map<Switch, Switch>()
  for at, switch in switches {
    invariant every done, each in switches[..at] { numbers.get(each) == done }

    numbers[switch] = at
  }

  terms = score.terms()
  moved = terms.map(term => Term { ..term, switches: term.switches.map(switch => numbers[switch]) })
  prove every on: SpecSet<Switch> {
    every answer: SpecSet<Switch> {
      if correspond(switches, on, answer) {
        moved.sum(term => share(term.switches, term.weight, answer))
          == terms.sum(term => share(term.switches, term.weight, on))
      }
    }
  } by {
    prove every at, term in terms {
      is_all_on(moved[at].switches, answer) == is_all_on(term.switches, on)
    }
  }

  Score.of(moved)
}

// The answer has the positions of just those switches in the list that are on.
spec fn correspond(switches: [Switch], on: SpecSet<Switch>, answer: SpecSet<Switch>) -> Bool {
  every at, switch in switches { answer.has(at) == on.has(switch) }
}

spec fn positions(switches: [Switch], on: SpecSet<Switch>) -> SpecSet<Switch> {
  require switches.size <= 1 << 56
  claim correspond(switches, on, result)

  last = switches.last() else return SpecSet()
  with_switch(positions(switches[..switches.size - 1], on), switches.size - 1, on.has(last))
}
