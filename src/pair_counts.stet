// Counts the terms that each pair of switches is in, so that one helper can serve as many as it
// can. Nothing here affects a reduction's values, only how many helpers it has.

import ./groups { Switch }

// A term's pairs grow as the square of its length, so only its first few switches are counted. The
// others move up as those are replaced.
const counted_switches = 12

pub type Pair = (Switch, Switch)

// The positions may include terms that no longer have the pair.
data Tally { count: Int = 0, positions: List<Size> = [] }

pub type PairCounts {
  tallies: Map<Pair, Tally> = Map(),
  // Has each pair with its current count, unless it's in `changed`, and may have older counts too.
  ranking: Heap<(Int, Pair)> = Heap(),
  changed: Set<Pair> = Set(),
}

pub fn PairCounts.new() -> PairCounts { PairCounts {} }

// Counts the pairs of the term at this position, unless it's short enough already.
pub fn PairCounts.add(edit self, group: [Switch], position: Size) {
  each_pair(group, pair => {
    edit tally = @tallies.get_or_insert(pair, Tally {})
    tally.count += 1
    tally.positions.push(position)
    @changed.add(pair)
  })
}

// Undoes the `add` of this group.
pub fn PairCounts.remove(edit self, group: [Switch]) {
  each_pair(group, pair => {
    edit tally = @tallies.get(pair) else panic("a group is added before it's removed")
    tally.count -= 1
    if tally.count == 0 { @tallies.swap_remove(pair) } else { @changed.add(pair) }
  })
}

// Returns the pair that's in the most terms, or the lowest of those that tie, with the positions of
// its terms. The caller has to remove those terms before it asks again.
pub fn PairCounts.next_pair(edit self) -> (Pair, List<Size>)? {
  for pair in replace(edit @changed, Set()) {
    if @tallies.get(pair) is some(tally) { @ranking.push((tally.count, pair), ranks_higher) }
  }

  while @ranking.pop(ranks_higher) is some((count, pair)) {
    if @tallies.get(pair) is some(tally) and tally.count == count { return (pair, tally.positions) }
  }

  none
}

fn ranks_higher(a: (Int, Pair), b: (Int, Pair)) -> Bool {
  if a.0 == b.0 { a.1 < b.1 } else { a.0 > b.0 }
}

fn each_pair(group: [Switch], visit: fn(Pair)) {
  if group.size <= 2 { return }
  counted = group.first_items(counted_switches)
  for at, second in counted {
    for first in counted[..at] { visit((first, second)) }
  }
}
