// A group is the switches that one term multiplies together. It lists them in ascending order with
// no repeats, since a switch times itself is that switch. So each product has only one spelling.

pub type Switch = Size

// In a claim, a setting is the set of the switches that are on.
pub spec fn is_all_on(switches: [Switch], on: SpecSet<Switch>) -> Bool {
  every switch in switches { on.has(switch) }
}

pub spec fn agree_below(count: Int, a: SpecSet<Switch>, b: SpecSet<Switch>) -> Bool {
  every switch: Switch { switch >= count or a.has(switch) == b.has(switch) }
}

pub spec fn is_group(switches: [Switch]) -> Bool {
  every j in 0..switches.size {
    every i in 0..j { switches[i] < switches[j] }
  }
}

pub fn group_of(take switches: List<Switch>) -> List<Switch> {
  claim is_group(result)
  claim every switch: Switch { result.has(switch) == (old switches).has(switch) }
  claim result.size <= old switches.size

  switches.sort()
  switches.dedup()
  switches
}

expect group_of([3, 1, 3, 2, 1]) == [1, 2, 3]

// Returns the product of two groups.
pub fn union(left: [Switch], right: [Switch]) -> List<Switch> {
  claim is_group(result)
  claim every on: SpecSet<Switch> {
    is_all_on(result, on) == (is_all_on(left, on) and is_all_on(right, on))
  }

  group_of(left + right)
}

expect union([1, 3], [2, 3]) == [1, 2, 3]
