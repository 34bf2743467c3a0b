// Why no two bookings in a bay are further apart than the traffic's span.
part of traffic

// A truck comes by the end of this hour, even if it misses its appointment and is late as well.
spec fn Traffic.last_hour(self, booked: Int) -> Int {
  booked + @stays.longest_hours() + @spread.hours
}

spec fn Traffic.end(self) -> Int { (@warm_up_days() + @days) * minutes_per_day }

// A container in the bay. An opening one arrived at minute -1.
spec data Pending { ticket: Int, arrived: Int, booked: Int }

// A truck comes for the container in time, or else the trial ends first.
spec fn Traffic.is_collected(self, container: Pending, visits: [Visit]) -> Bool {
  @end() / 60 <= @last_hour(container.booked) or any visit in visits {
    visit.ticket == container.ticket
      and container.arrived < visit.minute
      and visit.minute / 60 <= @last_hour(container.booked)
  }
}

spec fn arrival_of(visit: Visit) -> Pending {
  Pending { ticket: visit.ticket, arrived: visit.minute, booked: visit.next_booked }
}

// Every container is booked for within a stay of its arrival, and all but `latest` are collected.
spec fn Traffic.is_followed(self, opening: [Hour], visits: [Visit], latest: Pending?) -> Bool {
  (every ticket, booked in opening {
    container = Pending { ticket, arrived: -1, booked }
    booked <= @stays.longest_hours() and (latest == container or @is_collected(container, visits))
  })
    and every visit in visits {
      visit.minute < @end()
        and visit.next_booked <= visit.minute / 60 + @stays.longest_hours()
        and (latest == arrival_of(visit) or @is_collected(arrival_of(visit), visits))
    }
}

// The hour of the last truck in the first `done` steps, or 0 if there was none.
spec fn hour_after(trial: Trial, done: Int) -> Int {
  (trial.visits.get(done - 1 - trial.opening.size)?.minute else 0) / 60
}

// One of the visits from `first` on comes for the container in time, or else the trial ends first.
spec fn Traffic.is_awaited(self, ticket: Int, booked: Int, trial: Trial, first: Int) -> Bool {
  @end() / 60 <= @last_hour(booked) or any at in max(first, 0)..trial.visits.size {
    trial.visits[at].ticket == ticket and trial.visits[at].minute / 60 <= @last_hour(booked)
  }
}

proof fn bookings_are_near(traffic: Traffic, trial: Trial, done: Int) {
  require trial.opening.size <= ticket_count and 0 <= done <= trial.opening.size + trial.visits.size
  require trial.is_in_order() and traffic.is_followed(trial.opening, trial.visits, none)

  spec containers = present(steps_of(trial), done)
  claim containers.size == min(done, trial.opening.size)
  claim every ticket, each in containers {
    each.booked <= hour_after(trial, done) + traffic.stays.longest_hours()
      and traffic.is_awaited(ticket, each.booked, trial, done - trial.opening.size)
  }

  if done > 0 { bookings_are_near(traffic, trial, done - 1) }
}

proof fn span_is_kept(traffic: Traffic, trial: Trial, done: Int) {
  require trial.opening.size <= ticket_count and 0 <= done <= trial.opening.size + trial.visits.size
  require trial.is_in_order() and traffic.is_followed(trial.opening, trial.visits, none)
  claim are_within(present(steps_of(trial), done), traffic.booking_span())

  bookings_are_near(traffic, trial, done)
}
