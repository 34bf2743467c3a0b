// What happened in one bay of a gate log. It doesn't depend on any rule, or on any other bay.
import time
import ./bay { Container, Ticket }
import ./gate_log { Stay }
import ./log_order { Kind, Passage }
import ./trial { Minute, Pickups, minutes_per_day }
import ./typical_stay { Finished, is_typical }

// A container arrives, or its truck comes for it. `name` is what the log calls it. If it isn't
// booked, its booked hour is an estimate.
pub data Event { minute: Minute, kind: Kind, container: Container, name: Text, is_booked: Bool }

pub fn Event.day(self) -> Size { @minute / minutes_per_day }

// Minutes, booked hours and days are counted from 0 at `start`, which is a midnight. `fullest` is
// the most containers that are in the bay together.
pub data History { bay: Text, start: Moment, events: List<Event>, fullest: Size }

pub fn History.date(self, day: Int) -> time.Date { time.date(@start + 24h * day) }

pub fn History.pickups(self) -> Pickups {
  Pickups.unsplit(@events.count(event => event.kind is :pickup))
}

// The lengths of the stays that end in the first `done` passages.
spec fn lengths_by(stays: [Stay], passages: [Passage], done: Int) -> [Duration] {
  if done <= 0 or done > passages.size { return [] }
  (passage, earlier) = (passages[done - 1], lengths_by(stays, passages, done - 1))
  if passage.kind is :arrival or passage.stay >= stays.size { return earlier }
  earlier + [passage.time - stays[passage.stay].arrived]
}

spec fn is_in_hour(moment: Moment, start: Moment, hour: Int) -> Bool {
  hour == (moment - start).seconds() / 3600
}

// `hour` is that of the stay's booking, or else of an estimate from these lengths alone.
spec fn is_due(stay: Stay, lengths: [Duration], start: Moment, hour: Int) -> Bool {
  if stay.booked is some(booked) { return is_in_hour(booked, start, hour) }
  any typical: Duration {
    is_typical(typical, lengths) and is_in_hour(stay.arrived + typical, start, hour)
  }
}

// The stays are those of one bay, from a log that has passed its check.
fn History.of(stays: [Stay]) -> History {
  // Each passage is an event, and an arrival's hour owes nothing to the pickups after it.
  spec in_order = log_order.passages(stays)
  claim result.events.size == in_order.size
  claim every at, passage in in_order {
    event = result.events[at]
    event.kind == passage.kind
      and if passage.kind is :arrival {
        lengths = lengths_by(stays, in_order, at)
        is_due(stays[passage.stay], lengths, result.start, event.container.booked)
      }
  }

  first = stays.min_by(stay => stay.earliest()) else panic("a bay has a stay")
  start = time.date(first.earliest()).start_of_day()
  var events = List<Event>(), finished = Finished()

  // An arrival gets a ticket that has been handed back, or else a new one.
  var containers = List.filled(stays.size, Container { ticket: 0, booked: 0 })
  var handed_back = List<Ticket>(), tickets_made: Size = 0
  passages = log_order.passages(stays)
  for done, passage in passages {
    invariant events.size == done
    invariant is_permutation(finished.lengths(), lengths_by(stays, passages, done))
    invariant every at in 0..done {
      (each, event) = (passages[at], events[at])
      each.stay < stays.size
        and event.kind == each.kind
        and if each.kind is :arrival {
          is_due(stays[each.stay], lengths_by(stays, passages, at), start, event.container.booked)
        }
    }

    stay = stays[passage.stay]
    edit container = containers[passage.stay]
    match passage.kind {
      :pickup => {
        handed_back.push(container.ticket)
        finished.add(passage.time - stay.arrived)
      }
      :arrival => {
        ticket = handed_back.pop() else tickets_made
        if ticket == tickets_made { tickets_made += 1 }

        // A rule will see this, so an estimate can draw only on the pickups so far.
        booked = stay.booked else (stay.arrived + finished.typical())
        container = Container { ticket, booked: (booked - start).seconds() / 3600 }
      }
    }

    events.push(Event {
      minute: (passage.time - start).seconds() / 60,
      kind: passage.kind,
      container,
      name: stay.container,
      is_booked: stay.booked is not none,
    })
  }

  // A ticket is made only when all the others are in the bay, so their number is the most it held.
  History { bay: first.bay, start, events, fullest: tickets_made }
}

// Returns the bays in the order of their names.
pub fn by_bay(stays: [Stay]) -> List<History> {
  var bays = stays.group_by(stay => stay.bay).map((_, own) => History.of(own))
  bays.sort_by(each => each.bay[..])
  bays
}
