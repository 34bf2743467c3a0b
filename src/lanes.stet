// Plays trials side by side, with a bay in each SIMD lane.
//
// In each round, every lane lifts one container and stacks one. If it lifted the wanted container,
// it stacks the arrival and goes on to its next truck. Otherwise it stacks the one that it lifted,
// which is an extra move. When its trial ends, it takes the tape's next. So no lane waits for
// another.
//
// A round takes as long as its vector instructions do, and nearly all of those are in the two loops
// over the stacks. Scores are worked out modulo the size of a word, from a base that keeps every
// finished score within it. `is_answer` says what's proved of the counts.
import masks
import cpu/simd
import cpu/simd512
import ./bay { Container, Shape, StackCount, max_depth, max_stacks }
import ./mask { blend, has, lanes_where }
import ./model { Count, Game, Lift, Stacks, Step, has_exactly, lift, nowhere, spot_of }
import ./rule { Outlook, Rule, max_weight, outlook }
import ./same_moves
import ./scores { is_possible }
import ./small_weights { ignores_bookings, order_heights_alike, with_small_weights }
import ./tape { Tape, Track }
import ./trial { Cost, Pickups }
import ./word { Shift, Word }

part lane_weights, lane_bays
part proofs/lane_scores, proofs/lane_moves, proofs/lane_progress, proofs/lane_ledger

// The lanes fill a vector of 64 bytes, with the smallest words that will do.
const ticket_lanes = 64
const narrow_lanes = 32
pub const wide_lanes = 16

// Each lane's step. The one after it is read a round early, to hide the time that reading takes.
data Reader<W: Word, n> {
  wanted: [W; n],
  arriving: [W; n],
  next_at: [i32; n],
  next_wanted: [W; n],
  next_arriving: [W; n],
}

inline fn step_at<W: Word>(tape: Tape, at: Size) -> (W, W) {
  (leaving, arriving) = tape.step(at)
  (W.low_bits_of(leaving), W.low_bits_of(arriving))
}

inline fn Reader.read_ahead(edit self, tape: Tape) {
  claim @wanted == old @wanted and @arriving == old @arriving and @next_at == old @next_at
  claim every k in 0..n {
    if (n == wide_lanes or tape.width is not :wide) and 0 <= @next_at[k] <= 1 << 29 {
      @has_read_ahead(k, tape)
    }
  }

  if n == wide_lanes and tape.width is :wide {
    for k in 0..n {
      at = @next_at[k] *% 2
      @next_wanted[k] = W.low_bits_of(tape.words[at])
      @next_arriving[k] = W.low_bits_of(tape.words[at +% 1])
    }
  } else {
    var words = [u32(0); n]
    for k in 0..n { words[k] = tape.words[@next_at[k]] }
    for k in 0..n {
      @next_wanted[k] = W.low_bits_of(words[k] & 0xffff)
      @next_arriving[k] = W.low_bits_of(words[k] >> 16)
    }
  }
}

inline fn Reader.advance(edit self, tape: Tape, reached: u64) {
  claim every k in 0..n {
    at = (old self).next_at[k] - 1
    if (n == wide_lanes or tape.width is not :wide)
        and (old self).is_at(k, tape, at)
        and 0 <= at < (1 << 29) - 1 {
      @is_at(k, tape, at + Int(has(reached, k)))
    }
  }

  for k in 0..n {
    @wanted[k] = if has(reached, k) { @next_wanted[k] } else { @wanted[k] }
    @arriving[k] = if has(reached, k) { @next_arriving[k] } else { @arriving[k] }
  }

  for k in 0..n {
    @next_at[k] = if has(reached, k) { @next_at[k] +% 1 } else { @next_at[k] }
  }

  @read_ahead(tape)
}

// `per_move` is 0 until a lane's warm-up ends, and then 1.
data Counts<C: Word, n> {
  per_move: [C; n],
  extra_moves: [C; n],
  second_part: [C; n],
  today: [C; n],
  worst_day: [C; n],
}

inline fn Counts.add(edit self, digging: u64, in_second_part: u64, day_ends: u64) {
  // No count wraps while there's room for one more.
  claim every k in 0..n {
    was = (old self).of(k)
    count = was.plus(Int(has(digging, k)), has(in_second_part, k))
    if (old self).show(k, was)
        and was.today <= was.worst_day <= was.extra_moves
        and was.second_part <= was.extra_moves
        and count.extra_moves <= C.most.number() {
      @show(k, if has(day_ends, k) { count.next_day() } else { count })
    }
  }

  for k in 0..n {
    (moves, second_part, today) = (@extra_moves[k], @second_part[k], @today[k])
    @extra_moves[k] = if has(digging, k) { moves.plus(@per_move[k]) } else { moves }
    @second_part[k] = if has(digging & in_second_part, k) {
      second_part.plus(@per_move[k])
    } else {
      second_part
    }

    so_far = if has(digging, k) { today.plus(@per_move[k]) } else { today }
    @worst_day[k] = max(@worst_day[k], so_far)
    @today[k] = if has(day_ends, k) { C.low_bits_of(0) } else { so_far }
    @per_move[k] = if has(day_ends, k) { C.low_bits_of(1) } else { @per_move[k] }
  }
}

inline fn Counts.cost(self, lane: Size) -> Cost {
  Cost {
    extra_moves: @extra_moves[lane].number(),
    second_part_moves: @second_part[lane].number(),
    worst_day_moves: @worst_day[lane].number(),
  }
}

inline fn Counts.all_moves(self) -> Int {
  claim result == @moves().sum()

  var total = 0
  for k in 0..n { total += @extra_moves[k].number() }
  total
}

type Lanes<W: Word, C: Word, tiers, n> {
  bays: Bays<W, tiers, n>,
  cranes: Cranes<W, n>,
  reader: Reader<W, n>,
  counts: Counts<C, n>,
  split_at: [i32; n],  // The step of the tape at which each lane's second part begins.
  key_mask: W,
  trial_ends: W,
}

// `begin` sets each lane's values. They mustn't start as a constant, or the compiler (Stet 55)
// gives up on optimizing `run`, which is then 100 times slower. test/speed.sh would catch that.
inline fn new_lanes<W: Word, C: Word, tiers, n>(tape: Tape) -> Lanes<W, C, tiers, n> {
  claim result.are_set_up(tape)

  (unset, uncounted) = ([W.modulo(tape.span); n], [C.modulo(tape.span); n])
  stack = Stack<W, tiers, n> { slots: [unset; tiers], height_score: unset, number: unset }
  var lanes = Lanes<W, C, tiers, n> {
    bays: Bays { stacks: [stack; max_stacks], undisturbed: [0; max_stacks] },
    cranes: Cranes { holding: unset, to: unset },
    reader: Reader {
      wanted: unset,
      arriving: unset,
      next_at: [0; n],
      next_wanted: unset,
      next_arriving: unset,
    },
    counts: Counts {
      per_move: uncounted,
      extra_moves: uncounted,
      second_part: uncounted,
      today: uncounted,
      worst_day: uncounted,
    },
    split_at: [0; n],
    key_mask: W.low_bits_of(tape.width.key_mask),
    trial_ends: W.low_bits_of(tape.width.trial_ends()),
  }

  for at in 0..max_stacks { lanes.bays.stacks[at].number = [W.modulo(at); n] }
  lanes
}

inline fn Stack.empty_lane(edit self, weights: Weights<W>, lane: Size) {
  require lane < n
  claim @number == old @number and @is_empty_in(lane, weights) and @differs_only_in(lane, old self)

  for tier in 0..tiers { @slots[tier][lane] = W.most }
  @height_score[lane] = weights.base
}

// Empties a lane's bay, and gives it a track's trial.
inline fn Lanes.begin(
  edit self,
  count: StackCount,
  weights: Weights<W>,
  tape: Tape,
  lane: Size,
  track: Track,
) {
  require lane < n
  proved require @are_set_up(tape) and weights.tape == tape and weights.game.shape.stacks == count
  claim @are_set_up(tape)
  claim every now: Progress {
    if now.is_start(weights.game, tape, track) { @is_at(lane, weights, now) }
  }

  // The other lanes go on as they were.
  claim every k in 0..n {
    every now: Progress {
      if k != lane and (old self).is_at(k, weights, now) { @is_at(k, weights, now) }
    }
  }

  for at in 0..count {
    invariant every other in 0..max_stacks {
      (stack, was) = (@bays.stacks[other], (old self).bays.stacks[other])
      stack.number == was.number
        and stack.differs_only_in(lane, was)
        and (other >= at or stack.is_empty_in(lane, weights))
    }

    @bays.stacks[at].empty_lane(weights, lane)
  }

  edit counts = @counts
  zero = C.modulo(0)
  (counts.per_move[lane], counts.extra_moves[lane]) = (zero, zero)
  (counts.today[lane], counts.worst_day[lane]) = (zero, zero)
  counts.second_part[lane] = zero
  start = track.start
  @split_at[lane] = i32(start + track.split())
  @cranes.to[lane] = W.most
  edit reader = @reader
  (reader.wanted[lane], reader.arriving[lane]) = step_at<W>(tape, start)
  (reader.next_wanted[lane], reader.next_arriving[lane]) = step_at<W>(tape, start + 1)
  reader.next_at[lane] = i32(start + 1)
  prove every now: Progress {
    if now.is_start(weights.game, tape, track) { @is_at(lane, weights, now) }
  } by {
    begins_empty(now)
  }

  prove every k in 0..n {
    every now: Progress {
      if k != lane and (old self).is_at(k, weights, now) { @is_at(k, weights, now) }
    }
  } by {
    prove every at in 0..count {
      @bays.stacks[at].will_show(k, weights, @cranes, now.piles()[at])
    } by {
      prove (old self).bays.stacks[at].will_show(k, weights, (old self).cranes, now.piles()[at])
      prove @bays.stacks[at].differs_only_in(lane, (old self).bays.stacks[at])
    }
  }
}

// A crane that has lifted the wanted container swaps it for the arrival.
inline fn loads<W: Word, n>(
  lifted: [W; n],
  wanted: [W; n],
  arriving: [W; n],
  key_mask: W,
) -> [W; n] {
  claim every k in 0..n {
    result[k] == if lifted[k] == wanted[k] { arriving[k].masked(key_mask) } else { lifted[k] }
  }

  var row = [W.most; n]
  for k in 0..n {
    row[k] = if lifted[k] == wanted[k] { arriving[k].masked(key_mask) } else { lifted[k] }
  }

  row
}

// Plays a round, and returns the lanes whose trials it ended. The branches on the weights are out
// here so that each gets a loop over the stacks with no branch in it.
inline fn Lanes.round(edit self, count: StackCount, weights: Weights<W>, tape: Tape) -> u64 {
  proved require @are_set_up(tape)
    and weights.tape == tape
    and suits<W, C, n>(weights)
    and weights.game.shape == Shape { stacks: count, tiers }
  claim @are_set_up(tape) and every k in n..64 { not has(result, k) }

  // Each lane makes the model's next move.
  claim every k in 0..n {
    every now: Progress {
      if (old self).is_at(k, weights, now) and not now.is_over() {
        @is_at(k, weights, now.next()) and has(result, k) == now.next().is_over()
      }
    }
  }

  (wanted, arriving) = (@reader.wanted, @reader.arriving)
  (key_mask, trial_ends) = (@key_mask, @trial_ends)
  lifted = if weights.needs_height {
    @bays.put_and_lift(count, weights, @cranes, wanted, true)
  } else {
    @bays.put_and_lift(count, weights, @cranes, wanted, false)
  }

  holding = loads(lifted, wanted, arriving, key_mask)
  has_bookings = n != ticket_lanes
  to = match (has_bookings and weights.needs_count, has_bookings and weights.needs_soonest) {
    _ if n == narrow_lanes and weights.needs_high_word =>
      @bays.choose(count, weights, holding, true, true, true)
    (true, true) => @bays.choose(count, weights, holding, true, true)
    (true, false) => @bays.choose(count, weights, holding, true, false)
    (false, true) => @bays.choose(count, weights, holding, false, true)
    (false, false) => @bays.choose(count, weights, holding, false, false)
  }

  // The rest comes last so that it can run while the choice is still being worked out.
  @cranes = Cranes { holding, to }
  reached = lanes_where<n>(k => lifted[k] == wanted[k])
  day_ends = lanes_where<n>(k => has(reached, k) & (arriving[k] > key_mask))
  in_second_part = lanes_where<n>(k => @reader.next_at[k] > @split_at[k])
  @counts.add(lanes_where<n>(k => lifted[k] != wanted[k]), in_second_part, day_ends)
  @reader.advance(tape, reached)
  ended = lanes_where<n>(k => @reader.arriving[k] == trial_ends)
  prove every k in 0..n {
    every now: Progress {
      if (old self).is_at(k, weights, now) and not now.is_over() {
        @is_at(k, weights, now.next()) and has(ended, k) == now.next().is_over()
      }
    }
  } by {
    (plan, next) = (now.plan(), now.next())
    (wanted_key, arriving_key) = ((old self).reader.wanted[k], (old self).reader.arriving[k])
    heights_are_known(weights)
    plan_is_right(now)
    progress_goes_on(now)
    count_is_bounded(now)
    count_is_bounded(next)
    prove wanted_key.number() == tape.leaving(now.at())
      and arriving_key.number() == tape.arriving(now.at())
    prove plan.lifts(wanted_key)
      and (old self).bays.will_show(k, count, weights, (old self).cranes, plan.before)
    prove @bays.shows(k, count, weights, plan) and lifted[k].number() == plan.lifted
    prove has(reached, k) == not now.is_digging()
    prove plan.places(holding[k], count, weights)
    prove is_stack(to[k], weights.game.destination(plan.lift))
    prove @bays.will_show(k, count, weights, @cranes, next.piles())
    prove has(in_second_part, k) == now.in_second_part()
    prove @counts.show(k, next.count())
    prove @reader.is_at(k, tape, next.at())
  }

  ended
}

// Each track's extra moves in the model.
pub spec fn moves_by_track(game: Game, tape: Tape) -> [Int] {
  claim every moves in result { moves >= 0 }

  tape.tracks.map(track => game.extra_moves(tape.steps(track)))
}

// Each track has the model's cost, or else there's no answer, because their total reaches the
// limit.
pub spec fn is_answer(game: Game, tape: Tape, limit: Int, answer: List<Cost>?) -> Bool {
  total = moves_by_track(game, tape).sum()
  costs = answer else return total >= limit
  costs.size == tape.tracks.size
    and (total < limit or costs.is_empty())
    and every at, track in tape.tracks { game.costs(tape.steps(track), costs[at]) }
}

simd fn run<W: Word, C: Word, tiers, n>(
  count: StackCount,
  weights: Weights<W>,
  tape: Tape,
  limit: Int,
) -> List<Cost>? {
  proved require weights.tape == tape
    and suits<W, C, n>(weights)
    and weights.game.shape == Shape { stacks: count, tiers }
    and is_playable(weights.game, tape)
  claim is_answer(weights.game, tape, limit, result)

  simd512.enable()
  simd.enable_gathers()
  var lanes = new_lanes<W, C, tiers, n>(tape), costs = List.filled(tape.tracks.size, Cost {})
  var playing = [costs.size; n], begun = 0, finished = 0, finished_moves = 0
  var free = lanes_where<n>(_ => true)
  spec game = weights.game
  spec var ledger = Ledger {
    is_finished: tape.tracks.map(_ => false),
    left: moves_by_track(game, tape),
  }

  spec no_track = Track {
    number: 0,
    start: 0,
    steps: 0,
    pickups: Pickups { all: 0, second_part: 0 },
  }

  spec var progress = range_list(0, n).map(_ => Progress { game, tape, track: no_track })
  while finished < costs.size {
    invariant free != 0
      and begun >= 0
      and lanes.are_set_up(tape)
      and (finished == 0 or finished_moves < limit)
    invariant ledger.is_kept(game, tape, costs, finished, finished_moves)
      and ledger.allows(playing, begun)
    invariant lanes.are_playing(weights, progress, playing, begun, free)

    lane = masks.first_set_bit(free)
    prove lane < n and has(free, lane) and (begun >= n or lane == begun)
    if playing[lane] < costs.size {
      cost = lanes.counts.cost(lane)
      costs[playing[lane]] = cost
      moves_in_lanes = if begun <= costs.size { lanes.counts.all_moves() } else { cost.extra_moves }
      proof lane_is_finished(lanes, weights, ledger, progress, playing, begun, free, lane)
      if finished_moves + moves_in_lanes >= limit { return none }
      spec ledger = ledger.with_finished(playing[lane])
      finished_moves += cost.extra_moves
      finished += 1
      prove ledger.is_kept(game, tape, costs, finished, finished_moves)
      if finished == costs.size { break }
    }

    // Once the trials run out, a lane plays the first one again, and nobody reads its counts. That
    // spares every round a test for idle lanes.
    playing[lane] = begun
    track = tape.tracks[if begun < costs.size { begun } else { 0 }]
    lanes.begin(count, weights, tape, lane, track)
    spec progress = progress.with_item_at(lane, Progress { game, tape, track })
    prove progress[lane].is_start(game, tape, track)
    begun += 1
    free = masks.clear_first_set_bit(free)
    while free == 0 {
      invariant lanes.are_set_up(tape)
        and lanes.are_playing(weights, progress, playing, begun, free)

      prove begun >= n by { prove not has(free, n - 1) }
      prove every k in 0..n {
        not has(free, k) and lanes.is_at(k, weights, progress[k]) and not progress[k].is_over()
      }

      free = lanes.round(count, weights, tape)
      spec progress = progress.map(now => now.next())
    }
  }

  proof ledger_is_closed(ledger, game, tape, costs, finished_moves)
  costs
}

fn play_in<W: Word, C: Word, n>(
  tape: Tape,
  shape: Shape,
  weights: Weights<W>,
  limit: Int,
) -> List<Cost>? {
  proved require weights.tape == tape
    and weights.game.shape == shape
    and suits<W, C, n>(weights)
    and is_playable(weights.game, tape)
  claim is_answer(weights.game, tape, limit, result)

  match shape.tiers {
    2 => run<W, C, 2, n>(shape.stacks, weights, tape, limit)
    3 => run<W, C, 3, n>(shape.stacks, weights, tape, limit)
    4 => run<W, C, 4, n>(shape.stacks, weights, tape, limit)
    5 => run<W, C, 5, n>(shape.stacks, weights, tape, limit)
    6 => run<W, C, 6, n>(shape.stacks, weights, tape, limit)
    7 => run<W, C, 7, n>(shape.stacks, weights, tape, limit)
    8 => run<W, C, 8, n>(shape.stacks, weights, tape, limit)
    9 => run<W, C, 9, n>(shape.stacks, weights, tape, limit)
    10 => run<W, C, 10, n>(shape.stacks, weights, tape, limit)
    else => panic("every TierCount has an arm")
  }
}

// Returns the cost of each of the tape's tracks, or none as soon as their extra moves reach
// `limit`.
pub fn play_below(tape: Tape, shape: Shape, rule: Rule, limit: Int) -> List<Cost>? {
  require tape.most_containers <= shape.capacity()
  require tape.width is not :tickets or ignores_bookings(rule)
  proved require tape.is_sound()
  claim is_answer(Game { shape, rule }, tape, limit, result)

  if tape.width is :tickets {
    small = with_small_weights(rule)
    found = weights_for<u8>(small, shape, tape)

    // The panic below can't happen.
    prove found is not none
    weights = found else panic("they're small")
    proof small_weights_cost_the_same(Game { shape, rule: small }, Game { shape, rule }, tape)
    return play_in<u8, u16, ticket_lanes>(tape, shape, weights, limit)
  }

  if weights_for<u16>(rule, shape, tape) is some(weights) {
    return play_in<u16, u16, narrow_lanes>(tape, shape, weights, limit)
  }

  found = weights_for<u32>(rule, shape, tape)

  // Nor can this one, so every rule has lanes that can play it.
  prove found is not none
  weights = found else panic("the ranges of Weight and Hour fit")
  play_in<u32, u32, wide_lanes>(tape, shape, weights, limit)
}

pub fn play(tape: Tape, shape: Shape, rule: Rule) -> List<Cost> {
  proved require tape.is_sound()
  claim result.size == tape.tracks.size
  claim every at, track in tape.tracks { Game { shape, rule }.costs(tape.steps(track), result[at]) }

  play_below(tape, shape, rule, Int.max_value()) else panic("there can't be that many moves")
}
