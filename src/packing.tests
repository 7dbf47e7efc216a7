import ../tests/model { few, numbers, plain_value, random_terms, settings, term }

// Every setting of the tables' switches, with its value.
pub fn answers(tables: Tables) -> List<(List<Switch>, Int)> {
  terms = tables.singles.map(single => term(single.weight, [single.switch]))
    + tables.pairs.map(pair => term(pair.weight, [pair.first, pair.second]))

  settings(tables.switch_count).map(on => (on, tables.constant + plain_value(terms, on)))
}

pub fn has_no_gaps(tables: Tables) -> Bool {
  used = tables.singles.map(single => single.switch)
    + tables.pairs.flat_map(pair => [pair.first, pair.second])

  Set.of(used) == Set.of(numbers(0, tables.switch_count))
}

test "gaps and fixed switches leave the tables, and a helper comes last" {
  score =
    Score.of([term(-1, [3]), term(2, [5]), term(2, [20]), term(2, [70]), term(-9, [5, 20, 70])])
  packed = pack(score)
  expect packed.unfixed == [5, 20, 70] and packed.tables.switch_count == 4
  expect packed.unpack([3, 2, 0, 2]) == Set.of([3, 5, 70])
}

test "every best answer unpacks to a best setting, with the same value" (seed: u64) {
  terms = random_terms(seed, few, 10, 4)
  packed = pack(Score.of(terms))
  expect has_no_gaps(packed.tables)

  lowest = settings().map(on => plain_value(terms, on)).min()
  all = answers(packed.tables)
  expect all.map(((_, value)) => value).min() == lowest
  for (answer, value) in all {
    if value == lowest {
      expect plain_value(terms, packed.unpack(answer).keys()) == value
    }
  }
}
