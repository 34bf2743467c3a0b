// A stacking rule is a set of weights. It gives each stack a score, and the lowest score wins.
import ./bay { Bay, Container }

// These ranges keep every score within the 32 bits of a lane.
pub const max_weight = 30_000
pub const max_margin = 365 * 24
pub type Weight = Int where -max_weight <= it <= max_weight
pub type Margin = Int where 0 <= it <= max_margin

// The container that's being placed is "due" `margin` hours after its booked hour. It "buries" each
// container in the stack that's booked before then.
pub data Rule {
  height: Weight = 0,   // for each container in the stack
  empty: Weight = 0,    // if the stack is empty
  buries: Weight = 0,   // if it would bury any container
  buried: Weight = 0,   // for each container that it would bury
  overrun: Weight = 0,  // if it would bury any, for each hour that it's due after the soonest
  slack: Weight = 0,    // if it would bury none, for each hour that it's due before the soonest
  margin: Margin = 0,
}

// All that a rule sees of a stack, which comes from booked hours alone. `hours` runs from the due
// hour to the stack's soonest booking, so it's negative if any container would be buried.
pub spec data Outlook { height: Int, buried: Int, hours: Int }

pub spec fn outlook(stack: [Container], due: Int) -> Outlook {
  claim result.height == stack.size and 0 <= result.buried <= stack.size
  claim result.buried == stack.count(below => below.booked < due)
  claim (result.buried > 0) == (result.hours < 0)
  claim every below in stack { below.booked >= due + result.hours }
  claim if stack.is_empty() {
    result.hours == 0
  } else {
    any below in stack { below.booked == due + result.hours }
  }

  top = stack.last() else return Outlook { height: 0, buried: 0, hours: 0 }
  rest = outlook(stack[..stack.size - 1], due)
  Outlook {
    height: rest.height + 1,
    buried: rest.buried + Int(top.booked < due),
    hours: if rest.height == 0 { top.booked - due } else { min(rest.hours, top.booked - due) },
  }
}

// What the weights mean.
pub spec fn Rule.weighed(self, seen: Outlook) -> Int {
  if seen.height == 0 { return @empty }
  @height * seen.height
    + if seen.buried > 0 {
      @buries + @buried * seen.buried - @overrun * seen.hours
    } else {
      @slack * seen.hours
    }
}

pub spec fn Rule.score_for(self, stack: [Container], booked: Int) -> Int {
  @weighed(outlook(stack, booked + @margin))
}

pub fn Rule.score(self, stack: [Container], container: Container) -> Int {
  claim result == @score_for(stack, container.booked)

  due = container.booked + @margin
  soonest = stack.min_by(below => below.booked) else return @empty
  buried = stack.count(below => below.booked < due)
  timing = if buried > 0 {
    @buries + @buried * buried + @overrun * (due - soonest.booked)
  } else {
    @slack * (soonest.booked - due)
  }

  @height * stack.size + timing
}

spec fn is_open(bay: Bay, stack: Int, barred: Size?) -> Bool {
  0 <= stack < bay.stacks.size and bay.stacks[stack].size < bay.shape.tiers and barred != stack
}

// Picks a stack for a container. `barred` is the stack that it's being dug out of, if any.
pub fn Rule.choose(self, bay: Bay, container: Container, barred: Size?) -> Size? {
  claim if result is some(chosen) { is_open(bay, chosen, barred) }
  claim if result is none {
    every stack in 0..bay.stacks.size { not is_open(bay, stack, barred) }
  }

  // No open stack scores lower, and the leftmost wins a tie.
  claim if result is some(chosen) {
    every stack in 0..bay.stacks.size {
      if is_open(bay, stack, barred) {
        lead = @score_for(bay.stacks[stack], container.booked)
          - @score_for(bay.stacks[chosen], container.booked)
        lead > 0 or (lead == 0 and chosen <= stack)
      }
    }
  }

  var best: Size? = none, best_score = 0
  for at, stack in bay.stacks {
    invariant if best is some(chosen) {
      chosen < at and best_score == @score_for(bay.stacks[chosen], container.booked)
    }

    if barred == at or not bay.has_room(at) { continue }
    score = @score(stack, container)
    if best is none or score < best_score { (best, best_score) = (at, score) }
  }

  best
}

pub data NamedRule { name: Text, rule: Rule }

// Buries nothing if it can, on the stack that it fits most tightly, and otherwise buries the stack
// that's needed last. These weights say so only while bookings are under 10,000 hours apart.
const min_max = Rule { empty: 10_000, buries: 20_000, overrun: 1, slack: 1 }

pub const built_in: List<NamedRule> = [
  NamedRule { name: "leftmost", rule: Rule {} },
  NamedRule { name: "lowest", rule: Rule { height: 1 } },
  NamedRule { name: "fewest-buried", rule: Rule { height: 1, buried: 100 } },
  NamedRule { name: "nearest-time", rule: Rule { overrun: 1, slack: 1 } },
  NamedRule { name: "min-max", rule: min_max },
  NamedRule { name: "cautious", rule: Rule { ..min_max, margin: 6 } },
]
