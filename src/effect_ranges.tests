import ./groups { group_of }

fn ranges_of(terms: [(List<Switch>, Int)]) -> EffectRanges {
  var ranges = EffectRanges()
  for (group, weight) in terms { ranges.add_term(group_of(group), weight) }
  ranges
}

test "a setting is evident when a switch's own weight outweighs the terms that it shares" {
  ranges = ranges_of([([0], 3), ([1], -2), ([2], 1), ([0, 1], 2), ([0, 2], -3)])
  expect ranges.evident_setting(0) == false and ranges.evident_setting(1) == true
  expect ranges.evident_setting(2) is none
}

test "a term that has canceled no longer counts" {
  var ranges = ranges_of([([0], -1), ([0, 1], 5)])
  expect ranges.evident_setting(0) is none
  ranges.add_term([0, 1], -5)
  expect ranges.evident_setting(0) == true and ranges.evident_setting(1) == false
}
