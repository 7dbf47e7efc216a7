// Counts the terms that each pair of switches is in, so that one helper can serve as many as it
// can. Nothing here affects a reduction's values, only how many helpers it has.

import ./groups { Switch, is_group }

// A term's pairs grow as the square of its length, so only its first few switches are counted. The
// others move up as those are replaced.
const counted_switches = 12

pub type SwitchPair = (Switch, Switch)

// The positions may include terms that no longer have the pair. The count isn't changed by `+= 1`
// or `-= 1`, which `stet add` reports as unproved guards whatever is proved of them.
data Tally { count: Size = 0, positions: List<Size> = [] }

pub type PairCounts {
  tallies: Map<SwitchPair, Tally> = Map(),
  // May have a pair's older counts too.
  ranking: Heap<(Int, SwitchPair)> = Heap(),
  changed: Set<SwitchPair> = Set(),
}
  claim every _, tally in @tallies { 1 <= tally.count <= tally.positions.size }
  claim every pair, tally in @tallies {
    @changed.has(pair) or @ranking.items().has((tally.count, pair))
  }

// The pair is one of those that are counted for this group.
pub spec fn has_pair(group: [Switch], pair: SwitchPair) -> Bool {
  group.size > 2 and is_among(group[..min(group.size, counted_switches)], pair)
}

pub spec fn PairCounts.count(self, pair: SwitchPair) -> Int {
  if @tallies.get(pair) is some(tally) { tally.count } else { 0 }
}

pub spec fn PairCounts.lists(self, pair: SwitchPair, position: Size) -> Bool {
  @tallies.get(pair) is some(tally) and tally.positions.has(position)
}

pub fn PairCounts.new() -> PairCounts {
  claim every pair: SwitchPair { result.count(pair) == 0 }

  PairCounts {}
}

// Counts the pairs of the term at this position, unless it's short enough already.
pub fn PairCounts.add(edit self, group: [Switch], position: Size) {
  proved require is_group(group)
  claim every pair: SwitchPair {
    @is_raised_from(old self, pair, position, has_pair(group, pair))
  }

  pairs = pairs_of(group)
  for done, pair in pairs {
    invariant every other: SwitchPair {
      @is_raised_from(old self, other, position, pairs[..done].has(other))
    }

    @raise(pair, position)
  }
}

fn PairCounts.raise(edit self, pair: SwitchPair, position: Size) {
  claim every other: SwitchPair { @is_raised_from(old self, other, position, other == pair) }

  edit tally = @tallies.get_or_insert(pair, Tally {})
  tally.count = Size(tally.count + 1)
  tally.positions.push(position)
  @changed.add(pair)
}

pub spec fn PairCounts.is_raised_from(
  self,
  earlier: PairCounts,
  pair: SwitchPair,
  position: Size,
  is_raised: Bool,
) -> Bool {
  @count(pair) == earlier.count(pair) + Int(is_raised) and every at: Size {
    @lists(pair, at) == (earlier.lists(pair, at) or (is_raised and at == position))
  }
}

// Undoes the `add` of this group.
pub fn PairCounts.remove(edit self, group: [Switch]) {
  proved require is_group(group),
    every pair: SwitchPair { @count(pair) >= Int(has_pair(group, pair)) }
  claim every pair: SwitchPair { @is_lowered_from(old self, pair, has_pair(group, pair)) }

  pairs = pairs_of(group)
  for done, pair in pairs {
    invariant every other: SwitchPair {
      @is_lowered_from(old self, other, pairs[..done].has(other))
    }

    @lower(pair)
  }
}

fn PairCounts.lower(edit self, pair: SwitchPair) {
  proved require @count(pair) >= 1
  claim every other: SwitchPair { @is_lowered_from(old self, other, other == pair) }

  edit tally = @tallies.get(pair) else never
  tally.count = Size(tally.count - 1)
  if tally.count == 0 { @tallies.swap_remove(pair) } else { @changed.add(pair) }
}

pub spec fn PairCounts.is_lowered_from(
  self,
  earlier: PairCounts,
  pair: SwitchPair,
  is_lowered: Bool,
) -> Bool {
  @count(pair) == earlier.count(pair) - Int(is_lowered) and every at: Size {
    @lists(pair, at) == (earlier.lists(pair, at) and @count(pair) > 0)
  }
}

// Returns the pair that's in the most terms, or the lowest of those that tie, with the positions of
// its terms.
pub fn PairCounts.next_pair(edit self) -> (SwitchPair, List<Size>)? {
  claim identical(@tallies, old @tallies)
  claim if result is some((pair, positions)) {
    @count(pair) >= 1 and every at: Size { positions.has(at) == @lists(pair, at) }
  } else {
    every pair: SwitchPair { @count(pair) == 0 }
  }

  changed = replace(edit @changed, Set()).into_list()
  for done, pair in changed {
    invariant every other, tally in @tallies {
      changed[done..].has(other) or @ranking.items().has((tally.count, other))
    }

    if @tallies.get(pair) is some(tally) { @ranking.push((tally.count, pair), ranks_higher) }
  }

  while @ranking.peek() is some((count, pair)) {
    decreases @ranking.size
    invariant every other, tally in @tallies { @ranking.items().has((tally.count, other)) }

    if @tallies.get(pair) is some(tally) and tally.count == count { return (pair, tally.positions) }
    @ranking.pop(ranks_higher)
  }

  none
}

fn ranks_higher(a: (Int, SwitchPair), b: (Int, SwitchPair)) -> Bool {
  if a.0 == b.0 { a.1 < b.1 } else { a.0 > b.0 }
}

fn pairs_of(group: [Switch]) -> List<SwitchPair> {
  proved require is_group(group)
  claim every pair: SwitchPair { result.count_of(pair) == Int(has_pair(group, pair)) }

  var pairs = List<SwitchPair>()
  if group.size <= 2 { return pairs }
  counted = group.first_items(counted_switches)
  for at, second in counted {
    // Each pair of the earlier switches has been listed once.
    invariant every pair: SwitchPair { pairs.count_of(pair) == Int(is_among(counted[..at], pair)) }

    for done, first in counted[..at] {
      invariant every pair: SwitchPair {
        pairs.count_of(pair) == Int(
          is_among(counted[..at], pair) or (pair.1 == second and counted[..done].has(pair.0))
        )
      }

      pairs.push((first, second))
    }
  }

  pairs
}

spec fn is_among(switches: [Switch], pair: SwitchPair) -> Bool {
  pair.0 < pair.1 and switches.has(pair.0) and switches.has(pair.1)
}
