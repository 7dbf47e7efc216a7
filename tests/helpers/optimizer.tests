// Stands in for an outside optimizer, by trying every answer.

import scores { Switch }
import scores/pairs { Tables }
import ./model { numbers }

// Returns all the answers that have the lowest value, and that value.
pub fn best_answers(tables: Tables) -> (List<List<Switch>>, Int) {
  // An answer's bits say which switches are on. Each switch doubles the list.
  var values: List<Int> = [tables.constant]
  for switch in 0..tables.switch_count {
    var effects: List<Int> = [
      tables.singles.sum(single => if single.switch == switch { single.weight } else { 0 }),
    ]
    for earlier in 0..switch {
      weight = tables.pairs.sum(pair => {
        if pair.first == earlier and pair.second == switch { pair.weight } else { 0 }
      })

      effects.append(effects.map(effect => effect + weight))
    }

    for bits, effect in effects { values.push(values[bits] + effect) }
  }

  lowest = values.min() else panic("there's always an answer")
  best = numbers(0, values.size).filter(bits => values[bits] == lowest)
  (best.map(bits => numbers(0, tables.switch_count).filter(at => (bits >> at) & 1 == 1)), lowest)
}

pub fn has_no_gaps(tables: Tables) -> Bool {
  used = tables.singles.map(single => single.switch)
    + tables.pairs.flat_map(pair => [pair.first, pair.second])

  Set.of(used) == Set.of(numbers(0, tables.switch_count))
}
