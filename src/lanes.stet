// Plays trials side by side, with a bay in each SIMD lane.
//
// In each round, every lane lifts one container and stacks one. If it lifted the wanted container,
// it stacks the arrival and goes on to its next truck. Otherwise it stacks the one that it lifted,
// which is an extra move. When its trial ends, it takes the tape's next. So no lane waits for
// another.
//
// A round takes as long as its vector instructions do, and nearly all of those are in the two loops
// over the stacks. Scores are worked out modulo the size of a word, from a base that keeps every
// finished score within it.
import masks
import cpu/simd
import cpu/simd512
import ./bay { Shape, StackCount, max_stacks }
import ./mask { has, lanes_where }
import ./rule { Rule }
import ./tape { Tape, key_mask, tie_bits, trial_ends }
import ./trial { Cost }

pub const lane_count = 16
const n = lane_count

type Row = [u32; n]

const vacant = u32.max_value()  // An empty slot, which is later than any container.

// A rule as the lanes use it.
data Weights {
  base: u32,
  height: u32,
  empty: u32,
  buries: u32,
  buried: u32,
  per_hour_buried: u32,  // This and `slack` are both for each hour from due to soonest.
  slack: u32,
  margin: u32,

  // The work for a weight of 0 is skipped.
  needs_height: Bool,
  needs_count: Bool,
  needs_soonest: Bool,
}

fn Weights.new(rule: Rule) -> Weights {
  base = 1 << 31  // The ranges of Weight, Margin and Hour keep a score within 1.3 billion of 0.
  Weights {
    base: u32(base),
    height: u32.wrap(rule.height),
    empty: u32(base + rule.empty),
    buries: u32.wrap(rule.buries),
    buried: u32.wrap(rule.buried),
    per_hour_buried: u32.wrap(-rule.overrun),
    slack: u32.wrap(rule.slack),
    margin: u32(rule.margin),
    needs_height: rule.height != 0,
    needs_count: rule.buried != 0,
    needs_soonest: rule.buries != 0 or rule.overrun != 0 or rule.slack != 0,
  }
}

// A stack is kept from its top down, so that the top is in the same row in every lane, and the
// vacant slots come last. With `tiers` known to the compiler, the loops over them are unrolled.
data Stack<tiers> {
  slots: [Row; tiers],
  height_score: Row,  // The base, and what its height adds.
  number: Row,        // Loading this is cheaper than broadcasting the loop's counter.
}

// This is an array and not a List, whose rows wouldn't be aligned with cache lines.
type Bays<tiers> {
  stacks: [Stack<tiers>; max_stacks],
  undisturbed: [u64; max_stacks],  // For each stack, the lanes that aren't digging in it.
}

// The container that each lane's crane holds, and the stack that it's going to.
data Cranes { holding: Row, to: Row }

// Sets down the cranes' containers, and then lifts the top off the stack that has the wanted one.
// Returns what was lifted, which is `wanted` if that isn't in the bay.
inline fn Bays.put_and_lift(
  edit self,
  count: StackCount,
  weights: Weights,
  cranes: Cranes,
  wanted: Row,
  needs_height: Bool,
) -> Row {
  var lifted = copy wanted
  for at in 0..count {
    edit stack = @stacks[at]
    passed_over = lanes_where<n>(k => cranes.to[k] != stack.number[k])
    var slots = [[vacant; n]; tiers + 1], above = cranes.holding
    for tier in 0..tiers {
      was = stack.slots[tier]
      for k in 0..n {
        slots[tier][k] = if has(passed_over, k) { was[k] } else { above[k] }
      }

      above = was
    }

    undisturbed = lanes_where<n>(k => {
      var is_elsewhere = true
      for tier in 1..tiers { is_elsewhere = is_elsewhere & (slots[tier][k] != wanted[k]) }
      is_elsewhere
    })

    @undisturbed[at] = undisturbed
    keeps = lanes_where<n>(k => has(undisturbed, k) & (slots[0][k] != wanted[k]))
    for tier in 0..tiers {
      for k in 0..n {
        stack.slots[tier][k] = if has(keeps, k) { slots[tier][k] } else { slots[tier + 1][k] }
      }
    }

    for k in 0..n {
      lifted[k] = if has(keeps, k) { lifted[k] } else { slots[0][k] }
    }

    // Not gaining a container is one tier less than gaining it, and keeping the top is one more
    // than losing it. That way round, each is one masked instruction.
    if needs_height {
      for k in 0..n {
        was = stack.height_score[k]
        score = if has(passed_over, k) { was -% weights.height } else { was }
        stack.height_score[k] = if has(keeps, k) { score +% weights.height } else { score }
      }
    }
  }

  lifted
}

// Scores every stack, and returns each lane's best. This is all of the rule, and it can't see the
// tape, which holds the future.
inline fn Bays.choose(
  self,
  count: StackCount,
  weights: Weights,
  container: Row,
  needs_count: Bool,
  needs_soonest: Bool,
) -> Row {
  var due: Row = [0; n], due_key: Row = [0; n]
  for k in 0..n {
    due[k] = (container[k] >> tie_bits) +% weights.margin
    due_key[k] = due[k] <<% tie_bits
  }

  var best: Row = [vacant; n], best_score: Row = [u32.max_value(); n]
  for at in 0..count {
    stack = @stacks[at]
    var score = copy stack.height_score

    // The last tier is vacant in any stack that can be chosen, so these two leave it out.
    if needs_count {
      for tier in 0..tiers - 1 {
        for k in 0..n {
          is_buried = stack.slots[tier][k] < due_key[k]
          score[k] = if is_buried { score[k] +% weights.buried } else { score[k] }
        }
      }
    }

    if needs_soonest {
      var soonest = copy stack.slots[0]
      for tier in 1..tiers - 1 {
        for k in 0..n { soonest[k] = min(soonest[k], stack.slots[tier][k]) }
      }

      for k in 0..n {
        buries = soonest[k] < due_key[k]
        hours = (soonest[k] >> tie_bits) -% due[k]
        timing = hours *% (if buries { weights.per_hour_buried } else { weights.slack })
        score[k] = (if buries { score[k] +% weights.buries } else { score[k] }) +% timing
      }
    }

    undisturbed = @undisturbed[at]
    for k in 0..n {
      total = if stack.slots[0][k] == vacant { weights.empty } else { score[k] }
      has_room = stack.slots[tiers - 1][k] == vacant
      is_better = has(undisturbed, k) & has_room & (total < best_score[k])
      best[k] = if is_better { stack.number[k] } else { best[k] }
      best_score[k] = if is_better { total } else { best_score[k] }
    }
  }

  best
}

// Each lane's step. The one after it is read a round early, to hide the time that reading takes.
data Reader { wanted: Row, arriving: Row, next_at: [i32; n], next_wanted: Row, next_arriving: Row }

inline fn Reader.read_ahead(edit self, tape: Tape) {
  for k in 0..n {
    at = @next_at[k] *% 2
    (@next_wanted[k], @next_arriving[k]) = (tape.words[at], tape.words[at +% 1])
  }
}

inline fn Reader.advance(edit self, tape: Tape, reached: u64) {
  for k in 0..n {
    @wanted[k] = if has(reached, k) { @next_wanted[k] } else { @wanted[k] }
    @arriving[k] = if has(reached, k) { @next_arriving[k] } else { @arriving[k] }
  }

  for k in 0..n {
    @next_at[k] = if has(reached, k) { @next_at[k] +% 1 } else { @next_at[k] }
  }

  @read_ahead(tape)
}

// `per_move` is 0 until a lane's warm-up ends, and then 1.
data Counts { per_move: Row, extra_moves: Row, today: Row, worst_day: Row }

inline fn Counts.add(edit self, digging: u64, day_ends: u64) {
  for k in 0..n {
    (moves, today) = (@extra_moves[k], @today[k])
    @extra_moves[k] = if has(digging, k) { moves +% @per_move[k] } else { moves }
    so_far = if has(digging, k) { today +% @per_move[k] } else { today }
    @worst_day[k] = max(@worst_day[k], so_far)
    @today[k] = if has(day_ends, k) { 0 } else { so_far }
    @per_move[k] = if has(day_ends, k) { 1 } else { @per_move[k] }
  }
}

type Lanes<tiers> { bays: Bays<tiers>, cranes: Cranes, reader: Reader, counts: Counts }

// `begin` sets each lane's values.
inline fn new_lanes<tiers>() -> Lanes<tiers> {
  unset: Row = [vacant; n]
  stack = Stack<tiers> { slots: [unset; tiers], height_score: unset, number: unset }
  var lanes = Lanes<tiers> {
    bays: Bays { stacks: [stack; max_stacks], undisturbed: [0; max_stacks] },
    cranes: Cranes { holding: unset, to: unset },
    reader: Reader {
      wanted: unset,
      arriving: unset,
      next_at: [0; n],
      next_wanted: unset,
      next_arriving: unset,
    },
    counts: Counts { per_move: unset, extra_moves: unset, today: unset, worst_day: unset },
  }

  for at in 0..max_stacks { lanes.bays.stacks[at].number = [u32(at); n] }
  lanes
}

// Empties a lane's bay, and gives it the trial that begins at the step `start`.
inline fn Lanes.begin(
  edit self,
  count: StackCount,
  weights: Weights,
  tape: Tape,
  lane: Size,
  start: Size,
) {
  require lane < n

  for at in 0..count {
    edit stack = @bays.stacks[at]
    for tier in 0..tiers { stack.slots[tier][lane] = vacant }
    stack.height_score[lane] = weights.base
  }

  edit counts = @counts
  (counts.per_move[lane], counts.extra_moves[lane]) = (0, 0)
  (counts.today[lane], counts.worst_day[lane]) = (0, 0)
  @cranes.to[lane] = vacant
  edit reader = @reader
  words = tape.words[2 * start..]
  (reader.wanted[lane], reader.arriving[lane]) = (words[0], words[1])
  (reader.next_wanted[lane], reader.next_arriving[lane]) = (words[2], words[3])
  reader.next_at[lane] = i32(start + 1)
}

// Plays a round, and returns the lanes whose trials it ended. The branches on the weights are out
// here so that each gets a loop over the stacks with no branch in it.
inline fn Lanes.round(edit self, count: StackCount, weights: Weights, tape: Tape) -> u64 {
  (wanted, arriving) = (@reader.wanted, @reader.arriving)
  lifted = if weights.needs_height {
    @bays.put_and_lift(count, weights, @cranes, wanted, true)
  } else {
    @bays.put_and_lift(count, weights, @cranes, wanted, false)
  }

  var holding: Row = [0; n]
  for k in 0..n {
    holding[k] = if lifted[k] == wanted[k] { arriving[k] & key_mask } else { lifted[k] }
  }

  to = match (weights.needs_count, weights.needs_soonest) {
    (true, true) => @bays.choose(count, weights, holding, true, true)
    (true, false) => @bays.choose(count, weights, holding, true, false)
    (false, true) => @bays.choose(count, weights, holding, false, true)
    (false, false) => @bays.choose(count, weights, holding, false, false)
  }

  // The rest comes last so that it can run while the choice is still being worked out.
  @cranes = Cranes { holding, to }
  reached = lanes_where<n>(k => lifted[k] == wanted[k])
  day_ends = lanes_where<n>(k => has(reached, k) & (arriving[k] > key_mask))
  @counts.add(lanes_where<n>(k => lifted[k] != wanted[k]), day_ends)
  @reader.advance(tape, reached)
  lanes_where<n>(k => @reader.arriving[k] == trial_ends)
}

simd fn run<tiers>(count: StackCount, weights: Weights, tape: Tape) -> List<Cost> {
  simd512.enable()
  simd.enable_gathers()
  var lanes = new_lanes<tiers>(), costs = List.filled(tape.tracks.size, Cost {})
  var playing = [costs.size; n], begun = 0, finished = 0, free = lanes_where<n>(_ => true)
  while finished < costs.size {
    lane = masks.first_set_bit(free)
    if playing[lane] < costs.size {
      costs[playing[lane]] = Cost {
        extra_moves: lanes.counts.extra_moves[lane],
        worst_day_moves: lanes.counts.worst_day[lane],
      }

      finished += 1
      if finished == costs.size { break }
    }

    // Once the trials run out, a lane plays the first one again, and nobody reads its counts. That
    // spares every round a test for idle lanes.
    playing[lane] = begun
    lanes.begin(
      count,
      weights,
      tape,
      lane,
      tape.tracks[if begun < costs.size { begun } else { 0 }].start,
    )
    begun += 1
    free = masks.clear_first_set_bit(free)
    while free == 0 { free = lanes.round(count, weights, tape) }
  }

  costs
}

// Returns the cost of each of the tape's tracks.
pub fn play(tape: Tape, shape: Shape, rule: Rule) -> List<Cost> {
  require tape.most_containers <= shape.capacity()

  (count, weights) = (shape.stacks, Weights.new(rule))
  match shape.tiers {
    2 => run<2>(count, weights, tape)
    3 => run<3>(count, weights, tape)
    4 => run<4>(count, weights, tape)
    5 => run<5>(count, weights, tape)
    6 => run<6>(count, weights, tape)
    7 => run<7>(count, weights, tape)
    8 => run<8>(count, weights, tape)
    9 => run<9>(count, weights, tape)
    10 => run<10>(count, weights, tape)
    else => panic("every TierCount has an arm")
  }
}
