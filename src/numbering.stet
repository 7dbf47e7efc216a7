// Gives numbers to new switches. The caller says how many are in use, since a score can't tell: a
// switch whose terms have all canceled is still the caller's.

import ./groups { Switch }
import ./polynomial { Polynomial }
import ./uniqueness { idle_switch_has_no_term }

// There can be this many switches.
pub const number_limit = 1 << 56

pub type NumberingError = uncounted(Switch) | no_numbers_left

pub NumberingError is Shown {
  fn text(self) -> Text {
    match self {
      :uncounted(switch) => "the score uses switch {switch}, which isn't below the switch count"
      :no_numbers_left => "there's no number left for a new switch"
    }
  }
}

pub spec fn agree_below(count: Int, a: SpecSet<Switch>, b: SpecSet<Switch>) -> Bool {
  every switch: Switch { switch >= count or a.has(switch) == b.has(switch) }
}

pub spec fn is_counted(polynomial: Polynomial, count: Int) -> Bool {
  every group, _ in polynomial.weights {
    every switch in group { switch < count }
  }
}

pub spec fn depends_only_below(polynomial: Polynomial, count: Int) -> Bool {
  every a: SpecSet<Switch> {
    every b: SpecSet<Switch> {
      if agree_below(count, a, b) { polynomial.at(a) == polynomial.at(b) }
    }
  }
}

// Fails if a new switch could get the number of one that's in the polynomial.
pub fn check_count(polynomial: Polynomial, count: Size) fails NumberingError {
  claim succeeds == is_counted(polynomial, count)
  claim succeeds == depends_only_below(polynomial, count)

  proof counted_by_values(polynomial, count)
  for group, _ in polynomial.weights {
    if group.last() is some(highest) and highest >= count { fail :uncounted(highest) }
  }
}

pub fn new_switch(edit count: Size) -> Switch fails NumberingError {
  claim if succeeds { result == old count and count == old count + 1 }
  claim fails == (old count == number_limit)

  switch = count
  count = Size.of(count + 1) else fail :no_numbers_left
  switch
}

pub proof fn counted_by_values(polynomial: Polynomial, count: Int) {
  claim is_counted(polynomial, count) == depends_only_below(polynomial, count)

  if depends_only_below(polynomial, count) {
    prove every group, _ in polynomial.weights {
      every switch in group { switch < count }
    } by {
      if switch >= count { idle_switch_has_no_term(polynomial, switch, group) }
    }
  }
}
