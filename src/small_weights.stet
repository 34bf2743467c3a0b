// A rule that ignores bookings only compares heights, so it can be played with weights that are
// small enough for the narrowest lanes.
import ./bay { max_tiers }
import ./rule { Outlook, Rule }

pub fn ignores_bookings(rule: Rule) -> Bool {
  rule.buries == 0 and rule.buried == 0 and rule.overrun == 0 and rule.slack == 0
}

// Neither rule looks at bookings, and they put every two heights in the same order.
pub spec fn order_heights_alike(a: Rule, b: Rule) -> Bool {
  ignores_bookings(a) and ignores_bookings(b) and every x in 0..max_tiers {
    every y in 0..max_tiers {
      (at_height(a, x) < at_height(a, y)) == (at_height(b, x) < at_height(b, y))
    }
  }
}

pub spec fn at_height(rule: Rule, height: Int) -> Int {
  rule.weighed(Outlook { height, buried: 0, hours: 0 })
}

// Returns a rule that makes the same moves, and whose scores fit in a byte. Each container counts
// 2, which leaves the odd numbers for an empty stack that falls between two heights.
pub fn with_small_weights(rule: Rule) -> Rule {
  require ignores_bookings(rule)
  claim result.margin == 0 and result.height.abs() <= 2 and result.empty.abs() <= 2 * max_tiers + 1
  claim order_heights_alike(result, rule)

  unit = max(rule.height.abs(), 1)
  containers = rule.empty.floor_div(unit).clamp(-max_tiers, max_tiers)
  Rule { height: 2 * rule.height.sign(), empty: 2 * containers + Int(rule.empty % unit != 0) }
}
