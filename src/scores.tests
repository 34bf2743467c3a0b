import sim
import ./bay { Container }
import ./samples { any_rule }

test "a stack's score is in the run for its height and what it would bury" (_run: u8) {
  (rule, span, height) = (any_rule(), Sim.below(9), Sim.below(4))
  stack = List.filled_by(height, _ => Container { ticket: 0, booked: Sim.below(span + 1) })
  container = Container { ticket: 0, booked: Sim.below(span + 1) }
  buried = stack.count(below => below.booked < container.booked + rule.margin)
  run = runs(rule, 4, span)[height * (height + 1) / 2 + buried]
  score = rule.score(stack, container)
  expect run.low <= score <= run.high
  expect run.step == 0 or (score - run.low) % run.step == 0
}

expect range(Rule { height: -2, empty: 7, overrun: 3, margin: 1 }, 3, 10) == (-4, 31)
