// The terms that are being reduced, with counts of their pairs that are always up to date.

import ../scores { Term }
import ./groups { Switch, is_group }
import ./pair_counts { PairCounts, SwitchPair, has_pair }

pub type CountedTerms { pub readonly list: List<Term>, counts: PairCounts }
  claim every term in @list { is_group(term.switches) }
  claim counts_match(@list, @counts)

spec fn counts_match(terms: [Term], counts: PairCounts) -> Bool {
  every pair: SwitchPair {
    counts.count(pair) == terms.count(term => has_pair(term.switches, pair))
      and (every at, term in terms { counts.lists(pair, at) or not has_pair(term.switches, pair) })
      and every at: Size { at < terms.size or not counts.lists(pair, at) }
  }
}

pub fn CountedTerms.new(take list: List<Term>) -> CountedTerms {
  proved require every term in list { is_group(term.switches) }
  claim result.list == old list

  var counts = PairCounts()
  for at, term in list {
    invariant counts_match(list[..at], counts)

    counts.add(term.switches, at)
  }

  CountedTerms { list, counts }
}

pub fn CountedTerms.set_switches(edit self, at: Size, take switches: List<Switch>) {
  proved require at < @list.size, is_group(switches)
  claim @list
    == (old @list).with_item_at(at, Term { weight: (old @list)[at].weight, switches: old switches })

  @counts.remove(@list[at].switches)
  @counts.add(switches, at)
  @list[at].switches = switches
}

// Returns the pair to replace next, and the positions of terms that may have it.
pub fn CountedTerms.next_pair(edit self) -> (SwitchPair, List<Size>)? {
  claim @list == old @list
  claim if result is some((pair, positions)) {
    (every at in positions { at < @list.size })
      and any at in positions { has_pair(@list[at].switches, pair) }
  } else {
    every term in @list { term.switches.size <= 2 }
  }

  prove every term in @list {
    term.switches.size <= 2 or has_pair(term.switches, (term.switches[0], term.switches[1]))
  }

  @counts.next_pair()
}
