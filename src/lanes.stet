// Plays 16 trials side by side, with a bay in each SIMD lane.
//
// In each round, every lane lifts one container and stacks one. If it lifted the wanted container,
// it stacks the arrival and goes on to its next truck. Otherwise it stacks the one that it lifted,
// which is an extra move. So a lane never waits for another to finish digging.
//
// The arithmetic wraps only to keep guards out of the vector code. The ranges of Weight, Margin and
// Hour keep a score within 1.3 billion.
import cpu/simd
import ./bay { Container, Shape }
import ./rule { Rule }
import ./trial { Outcome, Trial }

pub const lane_count = 16

type Row = [i32; lane_count]

// A container is packed as its booked hour above its ticket, so one comparison orders two bookings.
const ticket_bits = 8
const vacant: i32 = 1 << 30  // An empty slot, which is later than any container.
const nothing: i32 = -1      // No container, or no stack.

fn packed(container: Container) -> i32 { i32((container.booked << ticket_bits) | container.ticket) }

// One truck. An opening container has nothing leaving, and a lane ends at nothing arriving.
data Step { leaving: i32, arriving: i32, day: i32 }

const end = Step { leaving: nothing, arriving: nothing, day: 0 }

// The steps of up to 16 trials, one trial after another. It's packed once, for all the rules. Lanes
// that have no trial start at the first step, and so end at once.
pub type Batch {
  steps: List<Step> = [end],
  starts: Row = [0; lane_count],
  trial_count: Size = 0,
  most_containers: Size = 0,
}

pub fn Batch.new() -> Batch { Batch {} }

// Gives the trial the next lane.
pub fn Batch.add(edit self, trial: Trial) {
  require @trial_count < lane_count

  @starts[@trial_count] = i32(@steps.size)
  @trial_count += 1
  @most_containers = max(@most_containers, trial.opening.size)
  var by_ticket = List<i32>()
  for ticket, booked in trial.opening {
    arriving = packed(Container { ticket, booked })
    @steps.push(Step { leaving: nothing, arriving, day: 0 })
    by_ticket.push(arriving)
  }

  for visit in trial.visits {
    arriving = packed(visit.arrival())
    leaving = replace(edit by_ticket[visit.ticket], arriving)
    @steps.push(Step { leaving, arriving, day: i32(trial.day_of(visit)) })
  }

  @steps.push(end)
}

// A stack is kept from its top down, so that the top is in the same row in every lane, and the
// vacant slots come last. With `tiers` known to the compiler, the loops over them are unrolled.
data Stack<tiers> { slots: [Row; tiers], height: Row }
type Bays<tiers> { stacks: List<Stack<tiers>> }

fn empty_bays<tiers>(stack_count: Size) -> Bays<tiers> {
  empty = Stack<tiers> { slots: [[vacant; lane_count]; tiers], height: [0; lane_count] }
  Bays { stacks: List.filled(stack_count, empty) }
}

// Takes the top container off the stack that has each lane's wanted container. Returns that stack
// and the container, or nothing for both.
inline fn Bays.lift(edit self, wanted: Row) -> (Row, Row) {
  var from: Row = [nothing; lane_count], lifted: Row = [nothing; lane_count]
  for at, edit stack in @stacks {
    number = i32.wrap(at)
    for tier in 0..tiers {
      for k in 0..lane_count {
        from[k] = if stack.slots[tier][k] == wanted[k] { number } else { from[k] }
      }
    }

    var below: Row = [vacant; lane_count]
    for tier in reverse 0..tiers {
      was = stack.slots[tier]
      for k in 0..lane_count {
        stack.slots[tier][k] = if from[k] == number { below[k] } else { was[k] }
      }

      below = was
    }

    for k in 0..lane_count {
      lifted[k] = if from[k] == number { below[k] } else { lifted[k] }
      stack.height[k] = stack.height[k] -% (if from[k] == number { 1 } else { 0 })
    }
  }

  (from, lifted)
}

// Sets each lane's container on top of its stack `to`.
inline fn Bays.put(edit self, to: Row, container: Row) {
  for at, edit stack in @stacks {
    number = i32.wrap(at)
    var above = container
    for tier in 0..tiers {
      was = stack.slots[tier]
      for k in 0..lane_count {
        stack.slots[tier][k] = if to[k] == number { above[k] } else { was[k] }
      }

      above = was
    }

    for k in 0..lane_count {
      stack.height[k] = stack.height[k] +% (if to[k] == number { 1 } else { 0 })
    }
  }
}

// Scores every stack, and returns each lane's best, or nothing if it has no container to place.
// This is all of the rule, and it can't see the batch, which holds the future.
inline fn Bays.choose(self, rule: Rule, container: Row, barred: Row) -> Row {
  (per_height, if_empty, if_buries) = (i32(rule.height), i32(rule.empty), i32(rule.buries))
  (per_buried, per_overrun, per_slack) = (i32(rule.buried), i32(rule.overrun), i32(rule.slack))
  (margin, limit) = (i32(rule.margin), i32(tiers))
  var due: Row = [0; lane_count], packed_due: Row = [0; lane_count]
  for k in 0..lane_count {
    due[k] = (container[k] >> ticket_bits) +% margin
    packed_due[k] = due[k] <<% ticket_bits
  }

  var best: Row = [nothing; lane_count], best_score: Row = [i32.max_value(); lane_count]
  for at, stack in @stacks {
    (number, height) = (i32.wrap(at), stack.height)
    var soonest: Row = [vacant; lane_count], burying: Row = [if_buries; lane_count]
    for tier in 0..tiers {
      slot = stack.slots[tier]
      for k in 0..lane_count {
        soonest[k] = min(soonest[k], slot[k])
        burying[k] = if slot[k] < packed_due[k] { burying[k] +% per_buried } else { burying[k] }
      }
    }

    for k in 0..lane_count {
      slack = (soonest[k] >> ticket_bits) -% due[k]
      per_hour = if slack < 0 { 0 -% per_overrun } else { per_slack }
      timing = slack *% per_hour +% (if slack < 0 { burying[k] } else { 0 })
      score = if height[k] == 0 { if_empty } else { height[k] *% per_height +% timing }
      is_better = (score < best_score[k]) & (height[k] < limit) & (barred[k] != number)
      best[k] = if is_better { number } else { best[k] }
      best_score[k] = if is_better { score } else { best_score[k] }
    }
  }

  for k in 0..lane_count {
    best[k] = if container[k] == nothing { nothing } else { best[k] }
  }

  best
}

data Counts {
  extra_moves: Row = [0; lane_count],
  day: Row = [0; lane_count],
  day_moves: Row = [0; lane_count],
  worst_day: Row = [0; lane_count],
  worst_day_moves: Row = [0; lane_count],
}

// Counts a move in each lane that's digging in a stack, unless it's still warming up.
inline fn Counts.add(edit self, day: Row, digging_in: Row) {
  for k in 0..lane_count {
    moves: i32 = if (digging_in[k] != nothing) & (day[k] >= 1) { 1 } else { 0 }
    @extra_moves[k] = @extra_moves[k] +% moves
    @day_moves[k] = (if day[k] == @day[k] { @day_moves[k] } else { 0 }) +% moves
    @day[k] = day[k]
    @worst_day[k] = if @day_moves[k] > @worst_day_moves[k] { day[k] } else { @worst_day[k] }
    @worst_day_moves[k] = max(@worst_day_moves[k], @day_moves[k])
  }
}

simd fn Bays.run(edit self, rule: Rule, batch: Batch) -> Counts {
  simd.enable_gathers()
  var counts = Counts {}, at = batch.starts
  loop {
    var wanted: Row = [0; lane_count], arriving: Row = [0; lane_count], day: Row = [0; lane_count]
    for k in 0..lane_count {
      step = batch.steps[at[k]]
      (wanted[k], arriving[k], day[k]) = (step.leaving, step.arriving, step.day)
    }

    var latest = nothing
    for k in 0..lane_count { latest = max(latest, arriving[k]) }
    if latest == nothing { return counts }

    (from, lifted) = @lift(wanted)
    var container: Row = [0; lane_count], digging_in: Row = [0; lane_count]
    for k in 0..lane_count {
      is_reached = lifted[k] == wanted[k]
      container[k] = if is_reached { arriving[k] } else { lifted[k] }
      digging_in[k] = if is_reached { nothing } else { from[k] }
      at[k] = if is_reached & (arriving[k] != nothing) { at[k] +% 1 } else { at[k] }
    }

    @put(@choose(rule, container, digging_in), container)
    counts.add(day, digging_in)
  }
}

fn Batch.counts<tiers>(self, stack_count: Size, rule: Rule) -> Counts {
  var bays = empty_bays<tiers>(stack_count)
  bays.run(rule, self)
}

// Returns the outcome of each trial.
pub fn Batch.play(self, shape: Shape, rule: Rule) -> List<Outcome> {
  require @most_containers <= shape.capacity()

  counts = match shape.tiers {
    2 => @counts<2>(shape.stacks, rule)
    3 => @counts<3>(shape.stacks, rule)
    4 => @counts<4>(shape.stacks, rule)
    5 => @counts<5>(shape.stacks, rule)
    6 => @counts<6>(shape.stacks, rule)
    7 => @counts<7>(shape.stacks, rule)
    8 => @counts<8>(shape.stacks, rule)
    9 => @counts<9>(shape.stacks, rule)
    10 => @counts<10>(shape.stacks, rule)
    else => panic("every TierCount has an arm")
  }

  List.filled_by(@trial_count, lane => Outcome {
    extra_moves: counts.extra_moves[lane],
    worst_day: counts.worst_day[lane],
    worst_day_moves: counts.worst_day_moves[lane],
  })
}
