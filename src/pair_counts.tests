test "the pair that's in the most long terms comes first" {
  groups: List<List<Switch>> = [[0, 1, 2], [2, 3, 4], [0, 1], [1, 3, 4], [0, 1]]
  var counts = PairCounts()
  for at, group in groups { counts.add(group, at) }
  expect counts.next_pair() == ((3, 4), [1, 3])

  counts.remove(groups[1])
  counts.remove(groups[3])
  expect counts.next_pair() == ((0, 1), [0])

  counts.remove(groups[0])
  expect counts.next_pair() is none
}

test "a pair whose count has fallen waits for its turn" {
  groups: List<List<Switch>> = [[0, 1, 2], [0, 1, 3], [0, 1, 4], [0, 2, 5], [6, 7, 8], [6, 7, 9]]
  var counts = PairCounts()
  for at, group in groups { counts.add(group, at) }
  expect counts.next_pair() == ((0, 1), [0, 1, 2])

  for group in groups[..3] { counts.remove(group) }
  expect counts.next_pair() == ((6, 7), [4, 5])
}

test "a very long term has few pairs counted" {
  var counts = PairCounts()
  counts.add(List.filled_by(1000, at => Switch(at)), 0)
  expect counts.tallies.size == 66
}
