// Plays 16 trials side by side, with a bay in each SIMD lane.
//
// In each round, every lane lifts one container and stacks one. If it lifted the wanted container,
// it stacks the arrival and goes on to its next truck. Otherwise it stacks the one that it lifted,
// which is an extra move. So a lane never waits for another to finish digging.
//
// The arithmetic wraps only to keep guards out of the vector code. The ranges of Weight, Margin and
// Hour keep a score within 1.3 billion.
import ./bay { Container, Shape }
import ./rule { Rule }
import ./trial { Outcome, Trial }

pub const lane_count = 16

type Row = [i32; lane_count]

// A container is packed as its booked hour above its ticket, so one comparison orders two bookings.
const ticket_bits = 8
const vacant: i32 = 1 << 30  // An empty slot, which is later than any container.
const nothing: i32 = -1      // No container, or no stack.

fn packed(container: Container) -> i32 { i32((container.booked << ticket_bits) | container.ticket) }

// One truck. An opening container has nothing leaving, and a lane ends at nothing arriving.
data Step { leaving: i32, arriving: i32, day: i32 }

// The steps of up to 16 trials, one trial after another. It's packed once, for all the rules.
pub type Batch { steps: List<Step>, starts: Row, trial_count: Size, containers: Size }

pub fn Batch.new(trials: [Trial]) -> Batch {
  require trials.size <= lane_count

  // Lanes that have no trial start at this first step, and so end at once.
  end = Step { leaving: nothing, arriving: nothing, day: 0 }
  var steps: List<Step> = [end], starts: Row = [0; lane_count], containers: Size = 0
  steps.reserve(trials.sum(trial => trial.opening.size + trial.visits.size + 1))
  for lane, trial in trials {
    starts[lane] = i32(steps.size)
    containers = max(containers, trial.opening.size)
    var by_ticket = List<i32>()
    for ticket, booked in trial.opening {
      arriving = packed(Container { ticket, booked })
      steps.push(Step { leaving: nothing, arriving, day: 0 })
      by_ticket.push(arriving)
    }

    for visit in trial.visits {
      arriving = packed(visit.arrival())
      leaving = replace(edit by_ticket[visit.ticket], arriving)
      steps.push(Step { leaving, arriving, day: i32(trial.day_of(visit)) })
    }

    steps.push(end)
  }

  Batch { steps, starts, trial_count: trials.size, containers }
}

// `slots` has `tiers` rows for each stack. A stack is kept from its top down, so that the top is in
// the same row in every lane, and the vacant slots come last.
type Bays { tiers: Size, slots: List<Row>, heights: List<Row> }

fn Bays.new(shape: Shape) -> Bays {
  Bays {
    tiers: shape.tiers,
    slots: List.filled(shape.slots(), [vacant; lane_count]),
    heights: List.filled(shape.stacks, [i32(0); lane_count]),
  }
}

// Returns the stack that has each lane's wanted container, or nothing.
inline fn Bays.find(self, wanted: Row) -> Row {
  var found: Row = [nothing; lane_count]
  for stack in 0..@heights.size {
    number = i32.wrap(stack)
    for slot in @slots[stack * @tiers..(stack + 1) * @tiers] {
      for k in 0..lane_count {
        found[k] = if slot[k] == wanted[k] { number } else { found[k] }
      }
    }
  }

  found
}

// Takes the top container off each lane's stack `from`, and returns it, or nothing.
inline fn Bays.lift(edit self, from: Row) -> Row {
  var lifted: Row = [nothing; lane_count]
  for stack, edit height in @heights {
    number = i32.wrap(stack)
    var below: Row = [vacant; lane_count]
    for edit slot in reverse @slots[stack * @tiers..(stack + 1) * @tiers] {
      was = slot
      for k in 0..lane_count {
        slot[k] = if from[k] == number { below[k] } else { was[k] }
      }

      below = was
    }

    for k in 0..lane_count {
      lifted[k] = if from[k] == number { below[k] } else { lifted[k] }
      height[k] = if from[k] == number { height[k] -% 1 } else { height[k] }
    }
  }

  lifted
}

// Sets each lane's container on top of its stack `to`.
inline fn Bays.put(edit self, to: Row, container: Row) {
  for stack, edit height in @heights {
    number = i32.wrap(stack)
    var above = container
    for edit slot in @slots[stack * @tiers..(stack + 1) * @tiers] {
      was = slot
      for k in 0..lane_count {
        slot[k] = if to[k] == number { above[k] } else { was[k] }
      }

      above = was
    }

    for k in 0..lane_count {
      height[k] = if to[k] == number { height[k] +% 1 } else { height[k] }
    }
  }
}

// Scores every stack, and returns each lane's best, or nothing if it has no container to place.
// This is all of the rule, and it can't see the batch, which holds the future.
inline fn Bays.choose(self, rule: Rule, container: Row, barred: Row) -> Row {
  (per_height, if_empty, if_buries) = (i32(rule.height), i32(rule.empty), i32(rule.buries))
  (per_buried, per_overrun, per_slack) = (i32(rule.buried), i32(rule.overrun), i32(rule.slack))
  (margin, limit) = (i32(rule.margin), i32.wrap(@tiers))
  var due: Row = [0; lane_count], packed_due: Row = [0; lane_count]
  for k in 0..lane_count {
    due[k] = (container[k] >> ticket_bits) +% margin
    packed_due[k] = due[k] <<% ticket_bits
  }

  var best: Row = [nothing; lane_count], best_score: Row = [i32.max_value(); lane_count]
  for stack, height in @heights {
    number = i32.wrap(stack)
    var soonest: Row = [vacant; lane_count], burying: Row = [if_buries; lane_count]
    for slot in @slots[stack * @tiers..(stack + 1) * @tiers] {
      for k in 0..lane_count {
        soonest[k] = min(soonest[k], slot[k])
        burying[k] = if slot[k] < packed_due[k] { burying[k] +% per_buried } else { burying[k] }
      }
    }

    for k in 0..lane_count {
      slack = (soonest[k] >> ticket_bits) -% due[k]
      per_hour = if slack < 0 { 0 -% per_overrun } else { per_slack }
      timing = slack *% per_hour +% (if slack < 0 { burying[k] } else { 0 })
      score = if height[k] == 0 { if_empty } else { height[k] *% per_height +% timing }
      is_better = (score < best_score[k]) & (height[k] < limit) & (barred[k] != number)
      best[k] = if is_better { number } else { best[k] }
      best_score[k] = if is_better { score } else { best_score[k] }
    }
  }

  for k in 0..lane_count {
    best[k] = if container[k] == nothing { nothing } else { best[k] }
  }

  best
}

data Counts {
  extra_moves: Row = [0; lane_count],
  day: Row = [0; lane_count],
  day_moves: Row = [0; lane_count],
  worst_day: Row = [0; lane_count],
  worst_day_moves: Row = [0; lane_count],
}

// Counts a move in each lane that's digging in a stack, unless it's still warming up.
inline fn Counts.add(edit self, day: Row, digging_in: Row) {
  for k in 0..lane_count {
    moves: i32 = if (digging_in[k] != nothing) & (day[k] >= 1) { 1 } else { 0 }
    @extra_moves[k] = @extra_moves[k] +% moves
    @day_moves[k] = (if day[k] == @day[k] { @day_moves[k] } else { 0 }) +% moves
    @day[k] = day[k]
    @worst_day[k] = if @day_moves[k] > @worst_day_moves[k] { day[k] } else { @worst_day[k] }
    @worst_day_moves[k] = max(@worst_day_moves[k], @day_moves[k])
  }
}

simd fn Bays.run(edit self, rule: Rule, batch: Batch) -> Counts {
  var counts = Counts {}, at = batch.starts
  loop {
    var wanted: Row = [0; lane_count], arriving: Row = [0; lane_count], day: Row = [0; lane_count]
    for k in 0..lane_count {
      step = batch.steps[at[k]]
      (wanted[k], arriving[k], day[k]) = (step.leaving, step.arriving, step.day)
    }

    var latest = nothing
    for k in 0..lane_count { latest = max(latest, arriving[k]) }
    if latest == nothing { return counts }

    from = @find(wanted)
    lifted = @lift(from)
    var container: Row = [0; lane_count], digging_in: Row = [0; lane_count]
    for k in 0..lane_count {
      is_reached = lifted[k] == wanted[k]
      container[k] = if is_reached { arriving[k] } else { lifted[k] }
      digging_in[k] = if is_reached { nothing } else { from[k] }
      at[k] = if is_reached & (arriving[k] != nothing) { at[k] +% 1 } else { at[k] }
    }

    @put(@choose(rule, container, digging_in), container)
    counts.add(day, digging_in)
  }
}

// Returns the outcome of each trial.
pub fn Batch.play(self, shape: Shape, rule: Rule) -> List<Outcome> {
  require @containers <= shape.capacity()

  var bays = Bays.new(shape)
  counts = bays.run(rule, self)
  List.filled_by(@trial_count, lane => Outcome {
    extra_moves: counts.extra_moves[lane],
    worst_day: counts.worst_day[lane],
    worst_day_moves: counts.worst_day_moves[lane],
  })
}
