import sim
import ./bay { Shape }
import ./log_samples { any_log, stays_of }
import ./rule { NamedRule }
import ./samples { any_rule, any_shape, traffic_of }

test "a day is told move by move" {
  visits: List<Visit> = [
    Visit { minute: 100, ticket: 2, next_booked: 30 },
    Visit { minute: 1440 + 65, ticket: 0, next_booked: 72 },
    Visit { minute: 2880, ticket: 1, next_booked: 90 },
  ]

  trial = Trial { opening: [23, 50, 1], visits, warm_up_days: 1, first_part_days: 1 }
  expected = """

    01:05  A truck comes for 1, booked for 23:00 yesterday
       2  .    2 moves from A to B
       3  .    3 moves from A to B
      [1] .    1 leaves from A
       A  B    4 arrives on A, booked for 00:00 in 2 days

    24:00  The day ends, after 2 extra moves for 1 pickup
       .  .
       .  3
       4  2
       A  B

    """

  expect drawn_story(Shape { stacks: 2, tiers: 3 }, Rule {}, trial, 1) == (expected, 2)
}

// Reads a drawing back into stacks of labels, from the ground up.
fn read_drawing(lines: [Str], shape: Shape) -> List<List<Text>> {
  var stacks = List.filled(shape.stacks, List<Text>())
  for tier in 0..shape.tiers {
    line = lines[shape.tiers - 1 - tier].replace("[", " ").replace("]", " ")
    for at, cell in line.words().list()[..shape.stacks] {
      if cell == "." { continue }
      expect stacks[at].size == tier
      stacks[at].push(cell)
    }
  }

  stacks
}

// The lines of each paragraph after the introduction.
fn paragraphs_of(text: Str) -> List<List<Str>> {
  text.split_text("\n\n").list()[1..].map(paragraph => paragraph.lines())
}

fn has_drawing(paragraph: [Str]) -> Bool { not paragraph[0].contains("arrives") }

// Follows the printed moves as a reader would, from the first drawing on, checks each, and returns
// how many were extra. `after_label` is what follows a container's number in its truck's line.
fn audit(paragraphs: [List<Str>], shape: Shape, after_label: Str) -> Int {
  var stacks = read_drawing(paragraphs[0][1..], shape), extra_moves = 0
  for lines in paragraphs {
    if has_drawing(lines) { expect read_drawing(lines[1..], shape) == stacks }
    labels = stacks.flat_map(stack => copy stack)
    expect Set.of(labels).size == labels.size
    for line in lines[Int(has_drawing(lines))..] {
      words = line.words().filter(word => not word.starts_with("("))
      verb = words.find_where(word => word is "moves" | "leaves" | "arrives") else continue
      (label, stack) = (words[verb - 1], Int(words[verb + 2][0] - 'A'))
      match words[verb] {
        "moves" => {
          expect stacks[stack].pop() == label
          stacks[Int(words[verb + 4][0] - 'A')].push(label)
          extra_moves += 1
        }
        "leaves" => {
          expect stacks[stack].pop() == label
          expect lines[0].contains("comes for {label}{after_label}")
        }
        else => stacks[stack].push(label)
      }

      expect stacks.all(each => each.size <= shape.tiers)
    }
  }

  extra_moves
}

// In a drawn trial, every paragraph has a drawing, with the same number of containers.
fn drawn_audit(text: Str, shape: Shape, containers: Size) -> Int {
  paragraphs = paragraphs_of(text)
  for lines in paragraphs {
    expect has_drawing(lines)
    expect read_drawing(lines[1..], shape).sum(stack => stack.size) == containers
  }

  audit(paragraphs, shape, after_label: ",")
}

// A log's day may begin with arrivals, which its first drawing already shows.
fn log_audit(text: Str, shape: Shape) -> Int {
  paragraphs = paragraphs_of(text)
  first_drawing = if has_drawing(paragraphs[0]) { 0 } else { 1 }
  audit(paragraphs[first_drawing..], shape, after_label: " (")
}

test "a reader who follows the replay finds legal moves, and the report's count" (seed: u64) {
  shape = any_shape()
  traffic =
    traffic_of(sim.one_of(["8h-20h", "1h:1,3d:1"]), spread: Sim.below(9), missed: 10, days: 2, seed)
  study = DrawnStudy { shape, traffic, trials: 2 }
  level = Level { percent: 50, containers: sim.one_of([shape.capacity(), shape.slots() / 2]) }
  standing = study.rank(level, [NamedRule { name: "any", rule: any_rule() }]).standings[0]
  text = drawn_worst_day(study, level, standing)
  match standing.tally.worst {
    some(worst) => expect drawn_audit(text, shape, level.containers) == worst.extra_moves
    none => expect text == "There's no bad day to replay: any at 50% full never had to dig.\n"
  }
}

fn replay_of(study: LogStudy, rule: Rule) -> (Text, Int) {
  standing = study.rank([NamedRule { name: "any", rule }]).standings[0]
  (log_worst_day(study, standing), standing.tally.worst_day_moves())
}

test "a log's first bad day is told with names, from the bay that the day before left" {
  rows = """
    N\u{1b}1,C,2027-01-05 00:00,2027-01-04 23:59,
    N\u{1b}1,"B\n",2027-01-05 01:00:59,2027-01-04 23:00,2027-01-05 23:59:59
    N\u{1b}1,Z,2027-01-04 23:59:59,2027-01-09 08:00,2027-01-05 23:59:59
    N\u{1b}1,D,2027-01-05 23:59:59,2027-01-06 08:00,2027-01-06 00:00
    N\u{1b}1,E,2027-01-05 23:59:59,2027-01-06 08:00,
    S2,F,2027-01-01 08:00,2027-01-02 08:00,2027-01-02 08:00
    S2,G,2027-01-01 08:00,2027-01-02 08:00,
    """

  expected = """
    The worst day for any was 2027-01-05 in bay N\u{fffd}1.
    Containers are numbered in the order of their bookings, so 1 is due first.

    00:00  1 (C) arrives on A, booked for 23:00 yesterday
    01:00  2 (B\u{fffd}) arrives on B, booked for 23:00 yesterday

    23:59  A truck comes for 2 (B\u{fffd}), booked for 23:00 yesterday
       1  .    2 leaves from B
       5 [2]
       A  B

    23:59  A truck comes for 5 (Z), booked for 08:00 in 4 days
       1  .    1 moves from A to B
      [5] .    5 leaves from A
       A  B

    23:59  3 (D) arrives on A, booked for 08:00 tomorrow
    23:59  4 (E) arrives on A, booked for 08:00 tomorrow

    24:00  The day ends, after 1 extra move for 2 pickups
       4  .
       3  1
       A  B

    """

  study = LogStudy(Shape { stacks: 2, tiers: 2 }, stays_of(rows))
  expect replay_of(study, Rule {}) == (expected, 1)
}

test "an unbooked container is expected at its estimate, and numbered by it" {
  rows = """
    1,A,2027-01-04 08:30,,2027-01-05 09:00
    1,B,2027-01-04 09:00,2027-01-06 12:00,
    1,A,2027-01-05 10:30,2027-01-05 18:00,
    1,C,2027-01-05 10:30,,
    """

  study = LogStudy(Shape { stacks: 2, tiers: 2 }, stays_of(rows))
  expect replay_of(study, Rule {}).0.lines().filter(line => line.contains("(")) == [
    "09:00  A truck comes for 4 (A), expected at 08:00 in 2 days",
    "10:30  1 (A) arrives on A, booked for 18:00 today",
    "10:30  2 (C) arrives on A, expected at 11:00 tomorrow",
  ]
}

test "a reader who follows a log's replay finds legal moves, and the report's count" (_run: u8) {
  shape = any_shape()
  (text, extra_moves) = replay_of(LogStudy(shape, any_log(shape, 2)), any_rule())
  if extra_moves > 0 {
    expect log_audit(text, shape) == extra_moves
  } else {
    expect text == "There's no bad day to replay: any never had to dig.\n"
  }
}
