// Makes up trials from what the planner knows of the terminal's traffic.
import random
import ./bay { Hour, ticket_count }
import ./model { are_within, present, steps_of }
import ./stays { Span, Stays }
import ./trial { Trial, Visit, minutes_per_day }

part proofs/traffic

pub type Percent = Int where 0 <= it <= 100

// The warm-up, these days and one more stay have to fit in an Hour.
pub const max_days = 365
pub type DayCount = Int where 1 <= it <= max_days

pub data Traffic {
  stays: Stays,
  spread: Span,     // How far a truck can be from its booked hour, early or late.
  missed: Percent,  // These miss their appointment, and are late by a stay that's drawn afresh.
  days: DayCount,
  seed: u64,
}

// Long enough for the opening containers, which were all stacked at once, to be due to leave.
pub fn Traffic.warm_up_days(self) -> Size { @stays.longest_hours().ceil_div(24) }

// The days that count are split in two, to see whether the bay has settled.
pub fn Traffic.first_part_days(self) -> Size { @days / 2 }

// Every booking is for an hour before this one.
pub fn Traffic.booking_end(self) -> Hour { (@warm_up_days() + @days) * 24 + @stays.longest_hours() }

// The most that two bookings can be apart, while both containers are in the bay. One can be a whole
// stay ahead, and the other overdue by a missed appointment and the spread.
pub fn Traffic.booking_span(self) -> Hour { 2 * @stays.longest_hours() + @spread.hours }

// Draws the minute at which a truck really comes.
fn Traffic.truck_minute(self, edit rng: random.Rng, arrived: Int, booked: Hour) -> Int {
  require arrived < booked * 60
  claim arrived < result and result / 60 <= @last_hour(booked)

  missed_by = if rng.below(100) < @missed { @stays.draw_hours(edit rng) } else { 0 }
  choices = @spread.hours * 60 + 1
  loop {
    // The difference of two draws makes small errors likelier than large ones.
    error = rng.below(choices) - rng.below(choices)
    minute = (booked + missed_by) * 60 + rng.below(60) + error
    if minute > arrived { return minute }
  }
}

// Returns the trial with this number, for a bay that always has this many containers.
pub fn Traffic.trial(self, number: Int, containers: Size) -> Trial {
  require containers <= ticket_count
  claim result.opening.size == containers and result.is_in_order()

  // The span covers every two bookings that are ever in the bay together.
  claim every done in 0..steps_of(result).size + 1 {
    are_within(present(steps_of(result), done), @booking_span())
  }

  var rng = random.stream(@seed, number), opening = List<Hour>(), visits = List<Visit>()
  warm_up_days = @warm_up_days()
  end = (warm_up_days + @days) * minutes_per_day

  // Follows each ticket through all the containers that have it, one after another.
  for ticket in 0..containers {
    // Each container so far has a truck that comes for it in time, or outlasts the trial.
    invariant @is_followed(opening, visits, none)

    // An opening container is already partway through its stay.
    first_stay = @stays.draw_hours(edit rng)
    first_booked = rng.below(first_stay)
    opening.push(first_booked)
    var minute = @truck_minute(edit rng, -1, first_booked)
    spec var pending = Pending { ticket, arrived: -1, booked: first_booked }
    while minute < end {
      invariant @is_followed(opening, visits, pending) and pending.ticket == ticket
      invariant pending.arrived < minute
        and 0 <= minute
        and minute / 60 <= @last_hour(pending.booked)

      next_booked = minute / 60 + @stays.draw_hours(edit rng)
      visits.push(Visit { minute, ticket, next_booked })
      spec pending = Pending { ticket, arrived: minute, booked: next_booked }
      minute = @truck_minute(edit rng, minute, next_booked)
    }
  }

  spec unsorted = visits
  visits.sort_by_int(visit => visit.minute)
  prove every visit in unsorted { visits.has(visit) }

  // allow(slow-guard): it's one quick pass over visits that took far longer to draw.
  trial = Trial { opening, visits, warm_up_days, first_part_days: @first_part_days() }
  prove every done in 0..steps_of(trial).size + 1 {
    are_within(present(steps_of(trial), done), @booking_span())
  } by {
    span_is_kept(self, trial, done)
  }

  trial
}
