// Times the two costs that grow fastest, for the figures in README.md. Each run does just one, so
// that its peak memory can be measured too.

import random
import scores { Score, Switch, Term }
import scores/pairs { reduce }
import scores/penalties { count }
import scores/problems { Problem }

fn main() -> u8 {
  match Env.args().map(argument => Size.of(try argument.to_int())) {
    [some(width)] => time_wide_rule(width)
    [some(term_count), some(length), some(switch_count)] if switch_count > 0 => {
      time_reduction(term_count, length, switch_count)
    }
    else => {
      Log.line("give a rule's width, or the number of terms, their length and the switch count")
      return 2
    }
  }

  0
}

// Requires at least one of the switches, each of which has a cost.
fn time_wide_rule(width: Size) {
  var problem = Problem()
  switches = List.filled_by(width, at => problem.add_switch("switch {at}"))
  problem.minimize(Score.weighted(switches.map(switch => (switch, 1 + switch % 7))))
  problem.add_rule("one of many", :at_least(count(switches), 1))

  start = Clock.monotonic()
  pair_count = problem.prepare().tables().pairs.size
  Console.print("{pair_count} pairs in {(Clock.monotonic() - start).ms()} ms")
}

fn time_reduction(term_count: Size, length: Size, switch_count: Size) {
  var rng = random.new(1)
  score = Score.of(List.filled_by(term_count, _ => Term {
    weight: 1 + rng.below(99),
    switches: List.filled_by(length, _ => Switch(rng.below(switch_count))),
  }))

  start = Clock.monotonic()
  helper_count = reduce(score, switch_count).helpers.size
  Console.print("{helper_count} helpers in {(Clock.monotonic() - start).ms()} ms")
}
