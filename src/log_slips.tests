import sim
import ./log_csv { parse }
import ./log_samples { fault_in, good_row, header, stays_of }

// The bays of a log with a row for each of these names, or else its fault.
fn bays_read(names: [Text]) -> List<Text> {
  rows = names.map(name => "{name},A,2027-01-04 08:00,,\n").join("")
  stays_of(rows).map(stay => stay.bay) catch fault { [fault.message] }
}

fn second_spelling(line: Int, second: Str, first: Str) -> Text {
  "line {line}: bay \"{second}\" looks like another spelling of \"{first}\""
}

const different_bays: List<Text> = [
  "7",
  "70",
  "B7",
  "B07",
  "B 7",
  "B  7",
  "Az",
  "é",
  "É",
  "\t7",
  "7\u{a0}",
]

fn any_spelling(bay: Str) -> Text {
  var spelling = " ".repeat(Sim.below(3)) + "0".repeat(Sim.below(3))
  for letter in bay.chars {
    spelling.add(sim.one_of(["{letter}".lower_ascii(), "{letter}".upper_ascii()]))
  }

  spelling + " ".repeat(Sim.below(3))
}

test "bays are read as written, until a row spells one of them a second way" (_run: u8) {
  var first_spellings = Map<Text, Text>(), names = List<Text>()
  for line in 2..12 {
    bay = sim.one_of(different_bays)
    first = copy first_spellings.get_or_insert(bay, any_spelling(bay))
    name = if names.has(first) and Sim.below(3) == 0 { any_spelling(bay) } else { copy first }
    names.push(name)
    if name != first {
      expect bays_read(names + [name, any_spelling(bay)]) == [second_spelling(line, name, first)]
      return
    }

    expect bays_read(names) == names
  }
}

test "spaces are dropped before zeros, and nothing need be left of a name" {
  zero = each("00", "0 ", " ")
  expect bays_read(["0", zero]) == [second_spelling(3, zero, "0")]
  expect bays_read(["0 7", "7"]) == ["0 7", "7"]
}

fn hidden_rows(line: Int) -> Text {
  "line {line}: a quote may be hiding rows: a cell has a line break and a row's worth of commas"
}

// Returns the lines of a log, header first, with ignored columns that may hold a lone quote.
fn any_lines_with_dittos(notes: Size) -> List<Text> {
  places = List.filled_by(notes, _ => Sim.below(6))
  List.filled_by(2 + Sim.below(5), number => {
    line = if number == 0 { header } else { good_row }
    var cells = line.trim_end().split(',').map(cell => "{cell}")
    for place in places { cells.insert(place, sim.one_of(["dry", "", "\""])) }
    cells.join(",") + sim.one_of(["\n", "\r\n"])
  })
}

// Marks pair up in order. If the second is further left, their cell can be under the limit.
fn has_backward_pair(lines: [Text]) -> Bool {
  var columns = List<Size>()
  for line in lines {
    for column, cell in line.trim_end().split(',').list() {
      if cell == "\"" { columns.push(column) }
    }
  }

  columns.chunks(2).any(pair => not pair.is_sorted())
}

test "a log that's read has lost no row to ditto marks, unless a pair goes backward" (_run: u8) {
  lines = any_lines_with_dittos(1 + Sim.below(3))
  stays = parse(lines.join("")) catch _ {
    expect lines.any(line => line.contains("\""))
    return
  }

  expect stays.size == lines.size - 1 or has_backward_pair(lines)
}

// No cell here is over the limit. The last two logs lose rows unnoticed, as README.md warns.
test "a backward pair leaves too many cells, unless other marks make up for it" {
  (names, row) = (header.trim_end(), good_row.trim_end())
  expect fault_in("{names},a,b\n{row},x,\"\n{row},\",x")
    == "line 2: the header has 7 cells, but this row has 8"
  expect parse("{names},a,b,c\n{row},x,\",x\n{row},\",\",\"").size == 1
  expect parse("a,{names},\"\n\",{row},x\n\",{row},x\n\",{row},\"\n\",{row},x").size == 1
}

test "ditto marks in one column are refused at the first of them" (_run: u8) {
  lines = any_lines_with_dittos(1)
  first = lines.find_where(line => line.contains("\"")) else return
  if lines.count(line => line.contains("\"")) > 1 {
    expect fault_in(lines.join("")) == hidden_rows(first + 1)
  }
}

test "any cell can have a line feed or a row's worth of commas, but not both" {
  (words, hides) =
    each(("\n,,,,", false), ("\r,,,,,,", false), ("\n,,,,,", true), (",,,,,,\n", true))
  (cell, times) = ("\"{words}\"", "2027-01-04 08:00,,")
  (file, line) = each(
    ("\n{cell},{header}dry,1,A,{times}", 2),
    ("note,{header}{cell},1,A,{times}", 2),
    ("note,{header}\n\"two\nlines\",1,{cell},{times}", 3),
  )

  expect fault_in(file) == if hides { hidden_rows(line) } else { "none" }
}

test "hidden rows are blamed for the wrong number of cells that they leave" {
  expect fault_in("a,b,{header}\",dry,{good_row}dry,\",{good_row}") == hidden_rows(2)
}
