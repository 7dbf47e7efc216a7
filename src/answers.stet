// Checks that an optimizer's answer is a list of the tables' switches, once each.

part of problems

fn check_answer(answer: [Int], switch_count: Size) fails ProblemError {
  for number in answer {
    if number < 0 or number >= switch_count { fail :not_in_tables(number) }
  }

  // A repeat is the sign of an answer in 0s and 1s, which would be read as the wrong switches.
  if first_repeat(answer) is some(number) { fail :repeated_in_answer(number) }
}

// Returns the first number to come a second time.
fn first_repeat(answer: [Int]) -> Int? {
  var seen = Set<Int>()
  for at, number in answer {
    invariant not has_repeat(answer[..at])
    invariant every each: Int { seen.has(each) == answer[..at].has(each) }

    if not seen.add(number) { return number }
  }

  none
}

// For claims: some number is listed twice.
pub spec fn has_repeat(answer: [Int]) -> Bool {
  any at, number in answer { answer[..at].has(number) }
}
