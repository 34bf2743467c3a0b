// One sequence of arrivals and pickups. It doesn't depend on any rule, so all of them can play it.
import ./bay { Container, Hour, Ticket, max_hour }

pub const minutes_per_day = 24 * 60

// Minutes since a trial began.
pub type Minute = Int where 0 <= it < (max_hour + 1) * 60

// A truck really comes at `minute`, for the container that has `ticket`. The container that arrives
// in its place is booked for `next_booked`.
pub data Visit { minute: Minute, ticket: Ticket, next_booked: Hour }

pub fn Visit.arrival(self) -> Container { Container { ticket: @ticket, booked: @next_booked } }

// `opening` has the booked hour of each container that the bay starts with, by ticket. The days
// that count come after the warm-up, in two parts.
pub data Trial {
  opening: List<Hour>,
  visits: List<Visit>,
  warm_up_days: Size,
  first_part_days: Size,
} where every visit in visits { visit.ticket < opening.size }

pub spec fn Trial.is_in_order(self) -> Bool {
  every b in 0..@visits.size {
    every a in 0..b { @visits[a].minute <= @visits[b].minute }
  }
}

// Days that count are numbered from 1, so those of the warm-up are 0 or less.
pub fn Trial.day_of(self, visit: Visit) -> Int {
  visit.minute / minutes_per_day + 1 - @warm_up_days
}

// How many of a trial's pickups count, and how many of those are in the second part of its days.
pub data Pickups { all: Size, second_part: Size }

// A log's days aren't split in two parts, since it isn't judged for whether it has settled.
pub fn Pickups.unsplit(all: Size) -> Pickups { Pickups { all, second_part: 0 } }

// Counts the pickups that come after the warm-up.
pub fn Trial.pickups(self) -> Pickups {
  claim result.second_part <= @visits.size

  // The second part's are the last of a trial that's in order.
  claim if @is_in_order() {
    every at, visit in @visits {
      (@day_of(visit) > @first_part_days) == (at >= @visits.size - result.second_part)
    }
  }

  split = @visits.partition_point(visit => @day_of(visit) <= @first_part_days)
  Pickups { all: @visits.count(visit => @day_of(visit) >= 1), second_part: @visits.size - split }
}

// What a trial cost under one rule, which both simulations count.
pub data Cost { extra_moves: Int = 0, second_part_moves: Int = 0, worst_day_moves: Int = 0 }

// The plain simulation also finds which day was the worst, for a replay. That's the first that had
// the most extra moves, or 0 if none had any.
pub data Outcome { cost: Cost, worst_day: Int }
