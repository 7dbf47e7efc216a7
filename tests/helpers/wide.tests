// Weights of every size, most of them near a limit, and a model in 128 bits that says whether an
// answer fits in a score.

import scores { Score, Switch, Term, TooLarge }
import ./model { FewSwitch, SmallWeight, few, settings, term }

pub table Scale | size: Int {
  small         | 0
  million       | 1_000_000
  half_root     | 1_518_500_249
  root          | 3_037_000_499  // The largest number whose square is an Int.
  sixteenth     | 0x800_0000_0000_0000
  eighth        | 0x1000_0000_0000_0000
  quarter       | 0x2000_0000_0000_0000
  half          | 0x4000_0000_0000_0000
  most          | 0x7fff_ffff_ffff_ffff
}

pub data WideWeight { scale: Scale, is_negative: Bool, offset: SmallWeight }
pub data WideTerm { weight: WideWeight, switches: List<FewSwitch> }

// A number that's beyond an Int becomes the least or the greatest Int.
pub fn nearest_int(number: i128) -> Int {
  Int.of(number) else if number < 0 { Int.min_value() } else { Int.max_value() }
}

pub fn WideWeight.value(self) -> Int {
  nearest_int(i128(if @is_negative { -@scale.size } else { @scale.size }) + @offset)
}

pub fn wide_terms(wide: [WideTerm]) -> List<Term> {
  wide.map(each => term(each.weight.value(), each.switches.map(switch => Switch(switch))))
}

// Leaves out each term that would take the sum of the sizes over the limit, so the rest are a
// score.
pub fn terms_that_fit(terms: [Term]) -> List<Term> {
  var kept = List<Term>(), room = i128(Int.max_value())
  for each in terms {
    size = i128(each.weight).abs()
    if size > room { continue }
    room -= size
    kept.push(each)
  }

  kept
}

pub fn wide_value(terms: [Term], on: [Switch]) -> i128 {
  var total: i128 = 0
  for each in terms {
    if each.switches.all(switch => on.has(switch)) { total += each.weight }
  }

  total
}

// Returns the only terms that have these values, or none if their sizes add up to too much.
pub fn terms_for(value: fn([Switch]) -> i128, switch_count: Size = few) -> List<Term>? {
  var found = List<Term>()
  for on in settings(switch_count).sorted_by(on => (on.size, on[..])) {
    missing = try Int.of(value(on) - wide_value(found, on))
    if missing != 0 { found.push(term(missing, on)) }
  }

  if terms_that_fit(found) == found { found } else { none }
}

// Returns the terms of the call's answer, or none if it's refused as too large.
pub fn outcome(call: fn() -> Score fails TooLarge) -> List<Term>? {
  score = call() catch _ { return none }
  score.terms()
}

// A number whose square is beyond 128 bits gets a smaller one, which is still too large for a
// score.
pub fn square(number: i128) -> i128 {
  size = min(number.abs(), 1 << 40)
  size * size
}
