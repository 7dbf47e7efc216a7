import ../tests/helpers/model { few, plain_value, random_terms, settings, term }
import ../tests/helpers/optimizer { best_answers, has_no_gaps }

test "gaps and fixed switches leave the tables, and a helper comes last" {
  score =
    Score.of([term(-1, [3]), term(2, [5]), term(2, [20]), term(2, [70]), term(-9, [5, 20, 70])])
  packed = pack(score)
  expect packed.unfixed == [5, 20, 70] and packed.tables.switch_count == 4
  expect packed.unpack([3, 2, 0, 2]) == Set.of([3, 5, 70])
}

test "every best answer unpacks to a best setting, with the same value" (seed: u64) {
  terms = random_terms(seed, few, 10, 4)
  packed = pack(Score.of(terms))
  expect has_no_gaps(packed.tables)

  (answers, value) = best_answers(packed.tables)
  expect value == settings().map(on => plain_value(terms, on)).min()
  for answer in answers {
    expect plain_value(terms, packed.unpack(answer).keys()) == value
  }
}
