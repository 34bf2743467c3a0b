// Plays every rule on the bays of a gate log, and ranks the rules. The lanes need an arrival after
// each pickup, so a log is played by the plain simulation.
import parallel
import ./bay { Shape }
import ./crane
import ./gate_log { Stay }
import ./history { History }
import ./rule { NamedRule, Rule }
import ./study { Level, Ranking }
import ./tally { Tally }

// Each ranked bay is a trial, whose number is its index.
pub data LogStudy { shape: Shape, ranked: List<History> }

pub fn LogStudy.new(shape: Shape, stays: [Stay]) -> LogStudy {
  gate_log.check(stays, shape)
  LogStudy { shape, ranked: history.by_bay(stays) }
}

// The fullest that any ranked bay gets, to the nearest percent.
fn LogStudy.level(self) -> Level {
  containers = @ranked.map(each => each.fullest).max() else panic("a log has a bay to rank")
  Level { percent: (200 * containers + @shape.slots()) / (2 * @shape.slots()), containers }
}

fn LogStudy.tally(self, rule: Rule) -> Tally {
  var total = Tally {}
  for number, each in @ranked {
    total.add(Tally.of(number, each.pickups(), 0, crane.play_log(@shape, rule, each.events).cost()))
  }

  total
}

pub fn LogStudy.rank(self, entries: [NamedRule]) -> Ranking {
  Ranking.of(@level(), entries, parallel.map(entries, entry => @tally(entry.rule)))
}
