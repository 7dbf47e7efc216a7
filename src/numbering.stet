// Gives numbers to new switches. The caller says how many are in use, since a score can't tell: a
// switch whose terms have all canceled is still the caller's.

import ./groups { Switch }
import ./polynomial { Polynomial }
import ./uniqueness { ignored_switch_has_no_term }

// There can be this many switches.
pub const number_limit = 1 << 56

pub type NumberingError = uncounted(Switch) | no_numbers_left

pub NumberingError is Shown {
  fn text(self) -> Text {
    match self {
      :uncounted(switch) => "the score uses switch {switch}, which isn't below the switch count"
      :no_numbers_left => "there's no number left for a new switch"
    }
  }
}

// Fails if a new switch could get the number of one that's in the polynomial.
pub fn check_count(polynomial: Polynomial, count: Size) fails NumberingError {
  claim succeeds == polynomial.terms_are_below(count)
  claim succeeds == polynomial.depends_only_below(count)

  proof below_by_terms_or_values(polynomial, count)
  for group, _ in polynomial.weights {
    if group.last() is some(highest) and highest >= count { fail :uncounted(highest) }
  }
}

pub fn new_switch(edit count: Size) -> Switch fails NumberingError {
  claim if succeeds { result == old count and count == old count + 1 }
  claim fails == (old count == number_limit)

  switch = count
  count = Size.of(count + 1) else fail :no_numbers_left
  switch
}

pub proof fn below_by_terms_or_values(polynomial: Polynomial, count: Int) {
  claim polynomial.terms_are_below(count) == polynomial.depends_only_below(count)

  if polynomial.depends_only_below(count) {
    prove every group, _ in polynomial.weights {
      every switch in group { switch < count }
    } by {
      if switch >= count { ignored_switch_has_no_term(polynomial, switch, group) }
    }
  }
}
