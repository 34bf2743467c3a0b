import sim
import ./bay { Container }
import ./rule { max_weight }
import ./samples { any_rule }
import ./terms { Term }

// Scores each stack of up to three containers, for each container, with bookings from 0 to `span`.
// Returns how many different scores are below each.
fn order_of_stacks(rule: Rule, span: Hour) -> List<Size> {
  containers = List.filled_by(span + 1, booked => Container { ticket: 0, booked })
  var stacks: List<List<Container>> = [[]]
  for at, a in containers {
    stacks.push([a])
    for b in containers[at..] {
      stacks.push([a, b])
      for c in containers[b.booked..] { stacks.push([a, b, c]) }
    }
  }

  containers.flat_map(container => {
    all = stacks.map(stack => rule.score(stack, container))
    different = Set.of(all).keys().sorted()
    all.map(score => different.partition_point(other => other < score))
  })
}

fn small_weight() -> Int { sim.one_of([0, Sim.below(7) - 3, Sim.below(61) - 30]) }

test "rules that have the same signature put the stacks in the same order" (_run: u8) {
  var rule = any_rule()
  if Sim.below(4) > 0 {
    for term in Term.all {
      rule = terms.changed(rule, term, small_weight()) else continue
    }

    rule.margin = Sim.below(3)
  }

  (term, span) = (sim.one_of(Term.all), Sim.below(4))
  var seen = Map<Signature, List<Size>>()
  for number in [0, 1, 2, 3, 4, 6, 10, 30, 60, 200, max_weight] {
    for signed in [number, -number] {
      other = terms.changed(rule, term, signed) else continue
      order = order_of_stacks(other, span)
      expect seen.get_or_insert(signature_of(other, 4, span), order) == order
    }
  }
}

fn are_alike(a: Rule, b: Rule) -> Bool { signature_of(a, 5, 1000) == signature_of(b, 5, 1000) }

expect are_alike(Rule { height: 1 }, Rule { height: 500, empty: -7 })
expect are_alike(Rule { overrun: 1, buried: 3000 }, Rule { overrun: 1, buried: 30_000 })
expect are_alike(Rule { height: 1, overrun: 10 }, Rule { height: 1, overrun: 10_000 })
expect not are_alike(Rule { overrun: 1, buried: 500 }, Rule { overrun: 1, buried: 3000 })
expect not are_alike(Rule { buried: 1 }, Rule { buried: 1, margin: 1 })
