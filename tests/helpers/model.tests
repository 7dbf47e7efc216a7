// The plain model that the tests compare with. It keeps terms just as they were written, and tries
// every setting of a few switches.

import random
import scores { Switch, Term }

pub const few = 5

pub type FewSwitch = Size where it < few
pub type SmallWeight = Int where -9 <= it <= 9
pub data SmallTerm { weight: SmallWeight, switches: List<FewSwitch> }

// An amount that's small enough to try every setting of a limit's slack.
pub type ShortScore = List<SmallTerm> where it.size <= 6

pub fn term(weight: Int, switches: [Switch]) -> Term { Term { weight, switches } }

pub fn terms_of(small: [SmallTerm]) -> List<Term> {
  small.map(each => term(each.weight, each.switches.map(switch => Switch(switch))))
}

pub fn plain_value(terms: [Term], on: [Switch]) -> Int {
  terms.sum(each => if each.switches.all(switch => on.has(switch)) { each.weight } else { 0 })
}

pub fn with_switch(on: [Switch], switch: Switch, is_on: Bool) -> List<Switch> {
  others = on.filter(other => other != switch)
  if is_on { others + [switch] } else { others }
}

pub fn numbers(from: Size, to: Size) -> List<Switch> {
  List.filled_by(to - from, at => Switch(from + at))
}

// Every choice of which of these switches are on.
pub fn subsets(switches: [Switch]) -> List<List<Switch>> {
  var all: List<List<Switch>> = [[]]
  for switch in switches { all.append(all.map(on => on + [switch])) }
  all
}

pub fn settings(count: Size = few) -> List<List<Switch>> { subsets(numbers(0, count)) }

// Generated lists are mostly short, so this makes scores whose terms overlap more.
pub fn random_terms(seed: u64, switch_count: Size, term_count: Size, degree: Size) -> List<Term> {
  var rng = random.new(seed)
  List.filled_by(term_count, _ => {
    switches = List.filled_by(rng.below(degree + 1), _ => Switch(rng.below(switch_count)))
    term(rng.below(19) - 9, switches)
  })
}
