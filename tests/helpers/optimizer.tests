// Stands in for an outside optimizer, by exhaustive search.

import scores { Score, Switch, Term }
import scores/pairs { Tables }
import ./model { few, numbers, plain_value, settings, subsets, term }

// Returns all the answers that have the lowest value, and that value.
pub fn best_answers(tables: Tables) -> (List<List<Switch>>, Int) {
  // An answer's bits say which switches are on. Each switch doubles the list.
  var values: List<Int> = [tables.constant]
  for switch in 0..tables.switch_count {
    var effects: List<Int> = [
      tables.singles.sum(single => if single.switch == switch { single.weight } else { 0 }),
    ]
    for earlier in 0..switch {
      weight = tables.pairs.sum(pair => {
        if pair.first == earlier and pair.second == switch { pair.weight } else { 0 }
      })

      effects.append(effects.map(effect => effect + weight))
    }

    for bits, effect in effects { values.push(values[bits] + effect) }
  }

  lowest = values.min() else panic("there's always an answer")
  best = numbers(0, values.size).filter(bits => values[bits] == lowest)
  (best.map(bits => numbers(0, tables.switch_count).filter(at => (bits >> at) & 1 == 1)), lowest)
}

// Returns one answer that has the lowest value, and that value, for tables with too much slack and
// too many helpers for `best_answers`. It tries every setting of the first few switches. The others
// fall into clusters that share no term, and it tries every setting of each cluster by itself.
pub fn one_best_answer(tables: Tables) -> (List<Switch>, Int) {
  terms = tables.singles.map(single => term(single.weight, [single.switch]))
    + tables.pairs.map(pair => term(pair.weight, [pair.first, pair.second]))

  var clusters: List<List<Switch>> = numbers(few, tables.switch_count).map(switch => [switch])
  for pair in tables.pairs.filter(pair => pair.first >= few) {
    joined = clusters.filter(cluster => cluster.has(pair.first) or cluster.has(pair.second))
    clusters.retain(cluster => not joined.has(cluster))
    clusters.push(joined.flat_map(cluster => cluster))
  }

  var candidates = settings()
  for cluster in clusters {
    its_terms = terms.filter(each => each.switches.any(switch => cluster.has(switch)))
    choices = subsets(cluster)
    for edit on in candidates { on = lowest(its_terms, choices.map(choice => on + choice)) }
  }

  best = lowest(terms, candidates)
  (best, tables.constant + plain_value(terms, best))
}

fn lowest(terms: [Term], choices: [List<Switch>]) -> List<Switch> {
  choices.min_by(on => plain_value(terms, on)) else panic("there's always a setting")
}

// The least that the penalty can be at this setting of the first few switches, by the best choice
// of slack.
pub fn least_over_slack(penalty: Score, on: [Switch], switch_count: Size) -> Int? {
  subsets(numbers(few, switch_count)).map(slack => penalty.value(on + slack)).min()
}

pub fn has_no_gaps(tables: Tables) -> Bool {
  used = tables.singles.map(single => single.switch)
    + tables.pairs.flat_map(pair => [pair.first, pair.second])

  Set.of(used) == Set.of(numbers(0, tables.switch_count))
}
