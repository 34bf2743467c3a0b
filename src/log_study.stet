// Plays every rule on the bays of a gate log, and ranks the rules. The lanes need an arrival after
// each pickup, so a log is played by the plain simulation.
import parallel
import ./bay { Shape }
import ./crane
import ./gate_log { Fault, Stay }
import ./history { History }
import ./log_check
import ./model { Game }
import ./ranking { Ranking }
import ./rule { NamedRule, Rule }
import ./tally { Tally }

pub data LogStudy {
  shape: Shape,
  stays: Size,
  unbooked: Size,
  first: Moment,          // The whole log's first arrival,
  last: Moment,           // and its last arrival or pickup.
  ranked: List<History>,  // Each is a trial, whose number is its index.
  kept: List<History>,    // The search for a tuned rule practices on these.
}

pub fn LogStudy.new(shape: Shape, stays: [Stay], tunes: Bool = false) -> LogStudy {
  log_check.check(stays, shape)
  first = stays.map(stay => stay.arrived).min() else panic("a log has a stay")
  last = stays.map(stay => stay.left else stay.arrived).max() else panic("a log has a stay")
  var ranked = List<History>(), kept = List<History>()
  for at, each in take history.by_bay(stays) {
    if tunes and at % 2 == 0 { kept.push(each) } else { ranked.push(each) }
  }

  if ranked.is_empty() {
    fail Fault { message: "there's only one bay, and --tune needs another to rank the rules on" }
  }

  unbooked = stays.count(stay => stay.booked is none)
  LogStudy { shape, stays: stays.size, unbooked, first, last, ranked, kept }
}

// The fullest that any ranked bay gets, to the nearest percent.
pub fn LogStudy.fullest_percent(self) -> Int {
  containers = @ranked.map(each => each.fullest).max() else panic("a log has a bay to rank")
  (200 * containers + @shape.slots()) / (2 * @shape.slots())
}

fn LogStudy.tally(self, rule: Rule) -> Tally {
  claim result.trials == @ranked.size
  claim result.extra_moves == Game { shape: @shape, rule }.moves_in(@ranked)

  var total = Tally {}
  for number, each in @ranked {
    cost = crane.log_outcome(@shape, rule, each.events).cost
    total.add(Tally.of(number, each.pickups(), cost))
  }

  total
}

pub fn LogStudy.rank(self, entries: [NamedRule]) -> Ranking {
  Ranking.of(entries, parallel.map(entries, entry => @tally(entry.rule)))
}
