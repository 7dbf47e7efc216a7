// Packs for a hike: states the problem by name, prepares it, and reports on an optimizer's answer.

import scores { Score, Switch }
import scores/conditions { all_on, implies, is_on }
import scores/pairs { Tables }
import scores/penalties { count }
import scores/problems { Problem }

table Item | comfort: Int | kilos: Int {
  tent     | 9            | 4
  hammock  | 5            | 1
  stove    | 3            | 2
  fuel     | 0            | 1
  coffee   | 1            | 1
  chair    | 6            | 3
  map      | 2            | 0
}

// The items are added in this order, so that gives their numbers.
fn Item.switch(self) -> Switch { Int(self) }

fn main() {
  var problem = Problem()
  for item in Item.all { _ = problem.add_switch(item.name) }

  // Hot coffee takes three items.
  var comfort = Score.weighted(Item.all.map(item => (item.switch(), item.comfort)))
  comfort.add(all_on([Item.stove.switch(), Item.fuel.switch(), Item.coffee.switch()]).worth(7))
  problem.maximize(comfort)

  load = Score.weighted(Item.all.map(item => (item.switch(), item.kilos)))
  problem.add_rule("shelter", :exactly(count([Item.tent.switch(), Item.hammock.switch()]), 1))
  problem.add_rule("burner", :holds(implies(is_on(Item.stove.switch()), is_on(Item.fuel.switch()))))
  problem.add_rule("load", :at_most(load, 8))
  problem.add_rule("light", :at_most(load, 6), price: 1)

  prepared = problem.prepare()
  tables = prepared.tables()
  Console.print("switches: {tables.switch_count}, safe for floats: {tables.is_safe_for_floats()}")
  Console.print("{prepared.report(outside_optimizer(tables))}")
}

// Stands in for a real optimizer, by trying every setting.
fn outside_optimizer(tables: Tables) -> List<Switch> {
  var best = List<Switch>(), lowest = 0
  for bits in 0..(1 << tables.switch_count) {
    on = List.filled_by(tables.switch_count, at => Switch(at)).filter(at => (bits >> at) & 1 == 1)
    value = tables.singles.sum(single => if on.has(single.switch) { single.weight } else { 0 })
      + tables.pairs.sum(pair => if on.has(pair.first) and on.has(pair.second) {
        pair.weight
      } else {
        0
      })

    if value < lowest { (best, lowest) = (on, value) }
  }

  best
}
