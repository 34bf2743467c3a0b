// Ranks the rules by their extra moves, whether those were counted in drawn trials or on a log.
import ./rule { NamedRule }
import ./tally { Tally }

pub data Standing { rank: Int, entry: NamedRule, tally: Tally }

// The standings of rules that met the same trucks, best first.
pub data Ranking { standings: List<Standing> }

// Rules that tie share a rank, and keep their order.
pub fn Ranking.of(entries: [NamedRule], tallies: [Tally]) -> Ranking {
  standings = List.filled_by(entries.size, at => Standing {
    rank: 1 + tallies.count(other => other.extra_moves < tallies[at].extra_moves),
    entry: entries[at],
    tally: tallies[at],
  })

  Ranking { standings: standings.sorted_by(standing => standing.rank) }
}
