import scores { Score }
import ./helpers/model { SmallTerm, few, plain_value, settings, term, terms_of, with_switch }

test "a flip's effect is the score after it minus the score before" (small: List<SmallTerm>) {
  terms = terms_of(small)
  score = Score.of(terms)
  for on in settings() {
    effects = score.flip_effects(on)
    expect effects.keys() == score.switches()
    expect score.flip_effects_in(Set.of(on.reversed())).entry_list() == effects.entry_list()

    // The last of these switches isn't in any term.
    for switch in 0..=few {
      after = with_switch(on, switch, not on.has(switch))
      change = plain_value(terms, after) - plain_value(terms, on)
      expect score.flip_effect(switch, on) == change
      expect score.flip_effect_in(switch, Set.of(on)) == change
      expect (effects.get(switch) else 0) == change
    }
  }
}

test "the largest effects fit" {
  most = Int.max_value()
  score = Score.of([term(1 - most, [0, 1]), term(-1, [0])])
  expect score.flip_effect(0, [1]) == -most and score.flip_effect(0, [0, 1]) == most
  expect score.flip_effects([0, 1]) == Map.of_pairs([(0, most), (1, most - 1)])
}
