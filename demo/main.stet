// Packs for a hike: builds a score, shrinks it, reduces it to pairs and reads back the answer.

import scores { Score, Switch }
import scores/conditions { all_on, implies, is_on }
import scores/fixing { fix_evident }
import scores/pairs { Tables, reduce }
import scores/penalties { at_most, exactly_one, strict_weight, unless }

table Item | comfort: Int | kilos: Int {
  tent     | 9            | 4
  hammock  | 5            | 1
  stove    | 3            | 2
  fuel     | 0            | 1
  coffee   | 1            | 1
  chair    | 6            | 3
  map      | 2            | 0
}

const most_kilos = 8

fn Item.switch(self) -> Switch { Int(self) }

fn main() {
  var switch_count: Size = Item.all.size

  // Lower is better, so comfort is negated. Hot coffee takes three items.
  var comfort = Score.weighted(Item.all.map(item => (item.switch(), item.comfort)))
  comfort.add(all_on([Item.stove.switch(), Item.fuel.switch(), Item.coffee.switch()]).worth(7))
  objective = comfort.negated()

  load = Score.weighted(Item.all.map(item => (item.switch(), item.kilos)))
  var rules = exactly_one([Item.tent.switch(), Item.hammock.switch()])
  rules.add(unless(implies(is_on(Item.stove.switch()), is_on(Item.fuel.switch()))))
  rules.add(at_most(load, most_kilos, edit switch_count))
  score = objective.plus(rules.scaled(strict_weight(objective)))

  fixing = fix_evident(score)
  reduction = reduce(fixing.rest, switch_count)
  Console.print(
    "switches: {switch_count}, fixed: {fixing.fixed.size}, helpers: {reduction.helpers.size}"
  )

  answer = outside_optimizer(reduction.tables())
  on = fixing.complete(reduction.without_helpers(answer))

  // If the rules can't all be kept, even the best setting breaks one.
  if rules.value(on) > 0 { Console.print("this pack breaks a rule") }

  packed = Item.all.filter(item => on.has(item.switch())).map(item => item.name)
  Console.print("pack: {packed.join(", ")}")
  Console.print("{load.value(on)} kg, comfort {comfort.value(on)}")
}

// Stands in for a real optimizer, by trying every setting.
fn outside_optimizer(tables: Tables) -> List<Switch> {
  var best = List<Switch>(), lowest = 0
  for bits in 0..(1 << tables.switch_count) {
    on = List.filled_by(tables.switch_count, at => Switch(at)).filter(at => (bits >> at) & 1 == 1)
    value = tables.singles.sum(single => if on.has(single.switch) { single.weight } else { 0 })
      + tables.pairs.sum(pair => if on.has(pair.first) and on.has(pair.second) {
        pair.weight
      } else {
        0
      })

    if value < lowest { (best, lowest) = (on, value) }
  }

  best
}
