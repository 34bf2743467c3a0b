// Why every track is counted once, and why a run gives up only when its total reaches the limit.
part of lanes

spec fn is_playable(game: Game, tape: Tape) -> Bool {
  tape.is_sound() and tape.most_containers <= game.shape.capacity()
}

// `left` has the moves of each track that isn't finished, and 0 for the rest.
spec data Ledger { is_finished: List<Bool>, left: List<Int> }

spec fn Ledger.is_kept(
  self,
  game: Game,
  tape: Tape,
  costs: [Cost],
  finished: Int,
  finished_moves: Int,
) -> Bool {
  @is_finished.size == tape.tracks.size
    and @left.size == tape.tracks.size
    and costs.size == tape.tracks.size
    and finished == @is_finished.count(each => each)
    and finished_moves + @left.sum() == moves_by_track(game, tape).sum()
    and every at, track in tape.tracks {
      if @is_finished[at] {
        @left[at] == 0 and game.costs(tape.steps(track), costs[at])
      } else {
        @left[at] == moves_by_track(game, tape)[at]
      }
    }
}

spec fn Ledger.with_finished(self, at: Int) -> Ledger {
  require 0 <= at < min(@is_finished.size, @left.size)

  Ledger { is_finished: @is_finished.with_item_at(at, true), left: @left.with_item_at(at, 0) }
}

// No track is in two lanes, or in one after it's finished.
spec fn Ledger.allows(self, playing: [Int], begun: Int) -> Bool {
  (every at, is_over in @is_finished { at < begun or not is_over })
    and (every k, at in playing {
      at >= 0
        and (at >= @is_finished.size or (at < begun and not @is_finished[at]))
        and (begun > @is_finished.size or k >= begun or at < @is_finished.size)
    })
    and every b in 0..playing.size {
      every a in 0..b { playing[a] != playing[b] or playing[a] >= @is_finished.size }
    }
}

// Parts of different items add up to no more than all of the items.
proof fn parts_are_within(items: [Int], picks: [Int], parts: [Int]) {
  require picks.size == parts.size and every item in items { item >= 0 }
  require every k, at in picks { 0 <= at < items.size and parts[k] <= items[at] }
  require every b in 0..picks.size {
    every a in 0..b { picks[a] != picks[b] }
  }

  decreases picks.size
  claim parts.sum() <= items.sum()

  if picks.size > 0 {
    last = picks.size - 1
    parts_are_within(items.with_item_at(picks[last], 0), picks[..last], parts[..last])
  }
}

spec fn Counts.moves(self) -> [Int] { range_list(0, n).map(k => @extra_moves[k].number()) }

// Each lane that has begun is partway through the track that `playing` names, or else is free.
spec fn Lanes.are_playing(
  self,
  weights: Weights<W>,
  progress: [Progress],
  playing: [Int],
  begun: Int,
  free: u64,
) -> Bool {
  progress.size == n
    and playing.size == n
    and (every k in n..64 { not has(free, k) })
    and every k in 0..n {
      if k < begun {
        @is_at(k, weights, progress[k])
          and has(free, k) == progress[k].is_over()
          and (begun >= n or not has(free, k))
          and (playing[k] >= weights.tape.tracks.size
            or weights.tape.tracks.get(playing[k]) == progress[k].track)
      } else {
        has(free, k) and playing[k] == weights.tape.tracks.size
      }
    }
}

// A free lane has its track's cost, and no lane has counted more than its track has left to add.
proof fn lane_is_finished<W: Word, C: Word, tiers, n>(
  lanes: Lanes<W, C, tiers, n>,
  weights: Weights<W>,
  ledger: Ledger,
  progress: [Progress],
  playing: [Int],
  begun: Int,
  free: u64,
  lane: Int,
) {
  spec game = weights.game
  spec tape = weights.tape
  spec moves = lanes.counts.moves()

  require lanes.are_playing(weights, progress, playing, begun, free)
    and ledger.allows(playing, begun)
  require ledger.is_finished.size == tape.tracks.size and ledger.left.size == tape.tracks.size
  require every at, is_over in ledger.is_finished {
    ledger.left[at] == if is_over { 0 } else { moves_by_track(game, tape)[at] }
  }

  require 0 <= lane < n and has(free, lane) and playing[lane] < tape.tracks.size

  claim n <= begun and game.costs(tape.steps(tape.tracks[playing[lane]]), lanes.counts.cost(lane))
  claim moves[lane] == ledger.left[playing[lane]] and moves[lane] <= ledger.left.sum()
  claim if begun <= tape.tracks.size { moves[lane] <= moves.sum() <= ledger.left.sum() } by {
    prove every k in 0..n {
      0 <= playing[k] < tape.tracks.size and 0 <= moves[k] <= ledger.left[playing[k]]
    } by {
      prove lanes.is_at(k, weights, progress[k])
      count_is_bounded(progress[k])
    }

    parts_are_within(ledger.left, playing, moves)
  }

  prove lane < begun and lanes.is_at(lane, weights, progress[lane])
  prove every each in ledger.left { each >= 0 }
}

proof fn ledger_is_closed(
  ledger: Ledger,
  game: Game,
  tape: Tape,
  costs: [Cost],
  finished_moves: Int,
) {
  require ledger.is_kept(game, tape, costs, costs.size, finished_moves)
  claim finished_moves == moves_by_track(game, tape).sum()
  claim every at, track in tape.tracks { game.costs(tape.steps(track), costs[at]) }
}

proof fn small_weights_cost_the_same(small: Game, game: Game, tape: Tape) {
  require small.shape == game.shape and order_heights_alike(small.rule, game.rule)
  claim every track in tape.tracks {
    small.count(tape.steps(track), track.steps) == game.count(tape.steps(track), track.steps)
  } by {
    same_moves.heights_decide(small, game, tape.steps(track), tape.steps(track))
  }

  claim moves_by_track(small, tape) == moves_by_track(game, tape)
}
