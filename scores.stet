// Scores that depend on which switches are on: polynomials with whole-number weights, in variables
// that are either 0 or 1.

pub module

import ./src/groups { group_of }
import ./src/polynomial { Polynomial, share, size_of }

// You choose the switches' numbers, which start at 0 and may have gaps.
pub type Switch = groups.Switch

// A term adds its weight when all of its switches are on. With no switches, it always does.
pub data Term { weight: Int, switches: List<Switch> }

// Two scores are `==` exactly when they agree on every setting.
pub type Score { polynomial: Polynomial }
  claim @polynomial.magnitude <= Int.max_value()

pub Score is Equal

// The sizes of a score's weights have to add up to an Int. Then each of its values fits in one too.
pub data TooLarge {}

pub TooLarge is Shown {
  fn text(self) -> Text {
    "the sizes of the score's weights add up to more than 2^63 - 1"
  }
}

// For claims: the score's value when just these switches are on.
pub spec fn Score.at(self, on: SpecSet<Switch>) -> Int { @polynomial.at(on) }

// Returns the sum of the terms. They may be in any order, and may repeat a switch or each other.
pub fn Score.of(terms: [Term]) -> Score fails TooLarge {
  claim if succeeds {
    every on: SpecSet<Switch> {
      result.at(on) == terms.sum(term => share(term.switches, term.weight, on))
    }
  }

  claim if terms.sum(term => size_of(term.weight)) <= Int.max_value() { succeeds }

  var total = Polynomial()
  for at, term in terms {
    invariant total.magnitude <= terms[..at].sum(each => size_of(each.weight))
    invariant every on: SpecSet<Switch> {
      total.at(on) == terms[..at].sum(each => share(each.switches, each.weight, on))
    }

    total.add_term(group_of(term.switches), term.weight)
  }

  Score.checked(total)
}

fn Score.checked(take polynomial: Polynomial) -> Score fails TooLarge {
  claim if succeeds { identical(result.polynomial, old polynomial) }
  claim fails == ((old polynomial).magnitude > Int.max_value())

  if polynomial.magnitude > Int.max_value() { fail TooLarge {} }
  Score { polynomial }
}

// Returns the score when the listed switches are on and all the others are off.
pub fn Score.value(self, on: [Switch]) -> Int {
  claim result == @at(SpecSet.of(on))

  Int(@polynomial.value(Set.of(on)))
}

// Returns the terms, ordered by how many switches they have, and then by those switches. Each lists
// its switches in ascending order, no two have the same ones, and none has a weight of 0.
pub fn Score.terms(self) -> List<Term> {
  var terms = @polynomial.weights.map((switches, weight) => Term { weight: Int(weight), switches })
  terms.sort_by(term => (term.switches.size, term.switches[..]))
  terms
}

// Returns the switches that can affect the score, in ascending order.
pub fn Score.switches(self) -> List<Switch> {
  var found = Set<Switch>()
  for group, _ in @polynomial.weights { found.extend(group) }
  group_of(found.into_list())
}

// Returns the most switches that any one term has.
pub fn Score.degree(self) -> Size {
  var most: Size = 0
  for group, _ in @polynomial.weights { most = max(most, group.size) }
  most
}

// A score prints as in "3 + 2*x0 - x0*x1".
pub Score is Shown {
  fn text(self) -> Text {
    var out = ""
    for at, term in @terms() {
      if at > 0 {
        out.add(if term.weight < 0 { " - " } else { " + " })
      } else if term.weight < 0 {
        out.add("-")
      }

      var factors = term.switches.map(switch => "x{switch}")
      if term.weight.abs() != 1 or factors.is_empty() { factors.insert(0, "{term.weight.abs()}") }
      out.add(factors.join("*"))
    }

    if out.is_empty() { "0" } else { out }
  }
}
