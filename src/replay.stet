// Plays a bad day again in the plain simulation, and tells it move by move.
import printf
import ./bay { Bay, Container, Hour, Shape, Ticket }
import ./crane { Pickup, Service }
import ./drawn_study { DrawnStudy, Level }
import ./history { Event }
import ./log_study { LogStudy }
import ./ranking { Standing }
import ./report { counted }
import ./rule { Rule }
import ./trial { Trial, Visit, minutes_per_day }

// Numbers the day's containers from 1 in the order of their bookings, so that a reader can see in a
// drawing what a rule saw. `arrivals` has the numbers of those that are still to come.
type Labels { by_ticket: Map<Ticket, Int>, arrivals: Deque<Int>, width: Size }

fn Labels.new(bay: Bay, arrivals: [Container]) -> Labels {
  present = bay.stacks.flat_map(stack => copy stack)
  containers = present + arrivals
  var numbers = List.filled(containers.size, 0)
  in_booked_order = List.filled_by(containers.size, at => at).sorted_by(at => containers[at].booked)
  for earlier, at in in_booked_order { numbers[at] = earlier + 1 }

  var labels = Labels { by_ticket: Map(), arrivals: Deque(), width: "{containers.size}".size }
  for at, container in present { labels.by_ticket[container.ticket] = numbers[at] }
  for number in numbers[present.size..] { labels.arrivals.push_back(number) }
  labels
}

fn Labels.of(self, container: Container) -> Int {
  @by_ticket.get(container.ticket) else panic("every container in the bay has a label")
}

fn Labels.admit(edit self, container: Container) {
  @by_ticket[container.ticket] = @arrivals.pop_front() else panic("every arrival has a label")
}

fn letter(stack: Size) -> Char { Char(u8('A' + stack)) }

// Returns lines of equal length, from the top tier down to the stacks' letters.
fn drawing(bay: Bay, labels: Labels, wanted: Ticket?) -> List<Text> {
  var lines = List<Text>()
  for tier in reverse 0..bay.shape.tiers {
    cells = bay.stacks.map(stack => {
      container = stack.get(tier) else return " {".".pad_start(labels.width)} "
      label = "{labels.of(container)}".pad_start(labels.width)
      if wanted == container.ticket { "[{label}]" } else { " {label} " }
    })

    lines.push(cells.join(""))
  }

  letters =
    List.filled_by(bay.stacks.size, stack => " {"{letter(stack)}".pad_start(labels.width)} ")
  lines.push(letters.join(""))
  lines
}

fn side_by_side(picture: [Text], words: [Text]) -> Text {
  lines = List.filled_by(max(picture.size, words.size), at => {
    left = picture.get(at) else " ".repeat(picture[0].size)
    "{"  {left}   {words.get(at) else ""}".trim_end()}\n"
  })

  lines.join("")
}

fn clock(minute: Size) -> Text {
  "{(minute % minutes_per_day / 60).zero_pad(2)}:{(minute % 60).zero_pad(2)}"
}

// Words a booked hour, or the estimate that stands for one, as it would be said at the minute
// `now`.
fn booking(booked: Hour, now: Size, is_booked: Bool = true) -> Text {
  days = booked / 24 - now / minutes_per_day
  day = match days {
    0 => "today"
    1 => "tomorrow"
    -1 => "yesterday"
    else => if days > 0 { "in {days} days" } else { "{-days} days ago" }
  }

  "{if is_booked { "booked for" } else { "expected at" }} {clock(booked * 60)} {day}"
}

fn moves_of(pickup: Pickup, labels: Labels) -> List<Text> {
  from = letter(pickup.from)
  var moves = pickup.extra_moves.map(
    move => "{labels.of(move.container)} moves from {from} to {letter(move.to)}"
  )
  moves.push("{labels.of(pickup.container)} leaves from {from}")
  moves
}

fn truck_line(minute: Size, wanted: Str, due: Str) -> Text {
  "\n{clock(minute)}  A truck comes for {wanted}, {due}\n"
}

fn arrival_words(arrival: Str, due: Str, to: Size) -> Text {
  "{arrival} arrives on {letter(to)}, {due}"
}

// Tells of one truck, with the crane's moves beside a picture of the bay as the truck found it.
fn tell_visit(edit labels: Labels, visit: Visit, service: Service, picture: [Text]) -> Text {
  wanted = service.pickup.container
  truck = truck_line(visit.minute, "{labels.of(wanted)}", booking(wanted.booked, visit.minute))
  var moves = moves_of(service.pickup, labels)
  labels.admit(visit.arrival())
  arrival = "{labels.of(visit.arrival())}"
  moves.push(arrival_words(arrival, booking(visit.next_booked, visit.minute), service.arrival_to))
  truck + side_by_side(picture, moves)
}

fn tell_end(bay: Bay, labels: Labels, extra_moves: Int, pickups: Int) -> Text {
  cost = "{counted(extra_moves, "extra move")} for {counted(pickups, "pickup")}"
  "\n24:00  The day ends, after {cost}\n" + side_by_side(drawing(bay, labels, none), [])
}

// Returns the story of one day, and its number of extra moves.
fn drawn_story(shape: Shape, rule: Rule, trial: Trial, day: Int) -> (Text, Int) {
  first = trial.visits.partition_point(visit => trial.day_of(visit) < day)
  visits = trial.visits[first..trial.visits.partition_point(visit => trial.day_of(visit) <= day)]
  var bay = crane.drawn_bay_after(shape, rule, trial, first)
  var labels = Labels.new(bay, visits.map(visit => visit.arrival())), text = "", extra_moves = 0
  for visit in visits {
    picture = drawing(bay, labels, visit.ticket)
    service = crane.serve(edit bay, rule, visit.ticket, visit.arrival())
    text.add(tell_visit(edit labels, visit, service, picture))
    extra_moves += service.pickup.extra_moves.size
  }

  (text + tell_end(bay, labels, extra_moves, visits.size), extra_moves)
}

fn no_bad_day(subject: Str) -> Text {
  "There's no bad day to replay: {subject} never had to dig.\n"
}

fn introduction(subject: Str, day: Str) -> Text {
  "The worst day for {subject} was {day}.\n"
    + "Containers are numbered in the order of their bookings, so 1 is due first.\n"
}

pub fn drawn_worst_day(study: DrawnStudy, level: Level, standing: Standing) -> Text {
  subject = "{standing.entry.name} at {level.percent}% full"
  worst = standing.tally.worst else return no_bad_day(subject)
  trial = study.traffic.trial(worst.trial, level.containers)
  day = crane.drawn_outcome(study.shape, standing.entry.rule, trial).worst_day
  (story, extra_moves) = drawn_story(study.shape, standing.entry.rule, trial, day)
  if extra_moves != worst.extra_moves { panic("the lanes and the plain simulation disagree") }

  introduction(subject, "day {day} of trial {(worst.trial + 1).with_commas()}") + story
}

// A log's names come from someone else's file, so they mustn't be able to control the terminal.
fn named(event: Event, labels: Labels) -> Text {
  "{labels.of(event.container)} ({printf.replace_control_chars(event.name)})"
}

// Arrivals get no picture, and those that follow one another make one paragraph.
fn log_story(shape: Shape, rule: Rule, all: [Event], day: Int) -> Text {
  first = all.partition_point(event => event.day() < day)
  events = all[first..all.partition_point(event => event.day() <= day)]
  arrivals = events.filter(event => event.kind is :arrival).map(event => event.container)
  var bay = crane.log_bay_after(shape, rule, all, first)
  var labels = Labels.new(bay, arrivals), text = "", extra_moves = 0
  for at, event in events {
    Event { minute, container, .. } = event
    due = booking(container.booked, minute, event.is_booked)
    match event.kind {
      :pickup => {
        picture = drawing(bay, labels, container.ticket)
        pickup = crane.pick_up(edit bay, rule, container.ticket)
        text.add(truck_line(minute, named(event, labels), due))
        text.add(side_by_side(picture, moves_of(pickup, labels)))
        extra_moves += pickup.extra_moves.size
      }
      :arrival => {
        to = crane.admit(edit bay, rule, container)
        labels.admit(container)
        if at == 0 or events[at - 1].kind is :pickup { text.add("\n") }
        text.add("{clock(minute)}  {arrival_words(named(event, labels), due, to)}\n")
      }
    }
  }

  text + tell_end(bay, labels, extra_moves, events.size - arrivals.size)
}

pub fn log_worst_day(study: LogStudy, standing: Standing) -> Text {
  (name, rule) = (standing.entry.name, standing.entry.rule)
  worst = standing.tally.worst else return no_bad_day(name)
  played = study.ranked[worst.trial]
  day = crane.log_outcome(study.shape, rule, played.events).worst_day
  introduction(name, "{played.date(day)} in bay {printf.replace_control_chars(played.bay)}")
    + log_story(study.shape, rule, played.events, day)
}
