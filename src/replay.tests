import sim
import ./bay { Shape }
import ./rule { NamedRule }
import ./samples { any_rule, any_shape }
import ./stays { Span, Stays }
import ./traffic { Traffic }

test "a day is told move by move" {
  visits: List<Visit> = [
    Visit { minute: 100, ticket: 2, next_booked: 30 },
    Visit { minute: 1440 + 65, ticket: 0, next_booked: 72 },
    Visit { minute: 2880, ticket: 1, next_booked: 90 },
  ]

  trial = Trial { opening: [23, 50, 1], visits, warm_up_days: 1, first_part_days: 1 }
  expected = """

    01:05  A truck comes for 1, booked for 23:00 yesterday
       2  .    2 moves from A to B
       3  .    3 moves from A to B
      [1] .    1 leaves from A
       A  B    4 arrives on A, booked for 00:00 in 2 days

    24:00  The day ends, after 2 extra moves for 1 pickup
       .  .
       .  3
       4  2
       A  B

    """

  expect tell_day(Shape { stacks: 2, tiers: 3 }, Rule {}, trial, 1) == (expected, 2)
}

// Reads a drawing back into stacks of labels, from the ground up.
fn read_drawing(lines: [Str], shape: Shape) -> List<List<Text>> {
  var stacks = List.filled(shape.stacks, List<Text>())
  for tier in 0..shape.tiers {
    line = lines[shape.tiers - 1 - tier].replace("[", " ").replace("]", " ")
    for at, cell in line.words().list()[..shape.stacks] {
      if cell == "." { continue }
      expect stacks[at].size == tier
      stacks[at].push(cell)
    }
  }

  stacks
}

// Follows the printed moves as a reader would, checks each, and returns how many were extra.
fn audit(text: Str, shape: Shape, containers: Size) -> Int {
  paragraphs = text.split_text("\n\n").list()[1..].map(paragraph => paragraph.lines())
  var stacks = read_drawing(paragraphs[0][1..], shape), extra_moves = 0
  for lines in paragraphs {
    expect read_drawing(lines[1..], shape) == stacks
    expect Set.of(stacks.flat_map(stack => copy stack)).size == containers
    for line in lines[1..] {
      words = line.words().list()
      verb = words.find_where(word => word is "moves" | "leaves" | "arrives") else continue
      (label, stack) = (words[verb - 1], Int(words[verb + 2][0] - 'A'))
      match words[verb] {
        "moves" => {
          expect stacks[stack].pop() == label
          stacks[Int(words[verb + 4][0] - 'A')].push(label)
          extra_moves += 1
        }
        "leaves" => {
          expect stacks[stack].pop() == label
          expect lines[0].contains("comes for {label},")
        }
        else => stacks[stack].push(label)
      }

      expect stacks.all(each => each.size <= shape.tiers)
    }
  }

  extra_moves
}

test "a reader who follows the replay finds legal moves, and the report's count" (seed: u64) {
  shape = any_shape()
  stays = Stays.read(sim.one_of(["8h-20h", "1h:1,3d:1"])) else panic("refused")
  traffic = Traffic { stays, spread: Span { hours: Sim.below(9) }, missed: 10, days: 2, seed }
  study = Study { shape, traffic, trials: 2 }
  level = Level { percent: 50, containers: sim.one_of([shape.capacity(), shape.slots() / 2]) }
  standing = study.rank(level, [NamedRule { name: "any", rule: any_rule() }]).standings[0]
  text = worst_day(study, level, standing)
  match standing.tally.worst {
    some(worst) => expect audit(text, shape, level.containers) == worst.extra_moves
    none => expect text == "There's no bad day to replay: any at 50% full never had to dig.\n"
  }
}
