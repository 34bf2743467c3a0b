import sim
import ./log_samples { fault_in, good_row, header, stays_of }

fn at(timestamp: Str) -> Moment { time.parse("{timestamp}Z") else panic("refused") }

test "columns are found by name, among others, in a spreadsheet's CSV" {
  file = "\u{feff}left,note,container,note,bay,booked,arrived\r\n\r\n"
    + "2028-03-01 09:00,\"Road,\r\nRail\",\"D\"\"4\",,North 2,2028-02-01 10:59,2028-02-29 12:00:30\r\n"
    + "  \r\n"
    + "\"\",,E5,,07,1969-12-31 23:59:59,2028-02-28 00:00"
  expect parse(file) == [
    Stay {
      line: 3,
      bay: "North 2",
      container: "D\"4",
      arrived: at("2028-02-29T12:00:30"),
      booked: at("2028-02-01T10:59:00"),
      left: at("2028-03-01T09:00:00"),
    },
    Stay {
      line: 6,
      bay: "07",
      container: "E5",
      arrived: at("2028-02-28T00:00:00"),
      booked: at("1969-12-31T23:59:59"),
      left: none,
    },
  ]
}

test "a stay needn't be booked" {
  stay = stays_of("1,A,2027-01-04 08:00,{each("", "\"\"")},2027-01-05 09:00")[0]
  expect stay.booked is none and stay.left == at("2027-01-05T09:00:00")
}

test "each of the five columns has to be there once" {
  name = each("bay", "container", "arrived", "booked", "left")
  expect fault_in(header.replace(name, name.upper_ascii()) + good_row)
    == "the header has no column named {name}"
  expect fault_in("{name},{header}x,{good_row}")
    == "the header has more than one column named {name}"
}

test "a log has to have a stay" {
  expect fault_in(each("", "\u{feff}", "\n \n")) == "there's no header, and no stays"
  expect fault_in("{header}\n") == "there are no stays"
}

test "a bad row is named by its line, counting blank lines and those inside quotes" {
  (row, problem) = each(
    ("1,B,2027-01-04 08:00,2027-01-05 09:00", "the header has 5 cells, but this row has 4"),
    ("1,B,2027-01-04 08:00,2027-01-05 09:00,,", "the header has 5 cells, but this row has 6"),
    ("\"\"", "the header has 5 cells, but this row has 1"),
    ("1,\"B,2027-01-04 08:00,2027-01-05 09:00,", "a quote isn't closed"),
    (",B,2027-01-04 08:00,2027-01-05 09:00,", "bay is empty"),
    ("1,\"\",2027-01-04 08:00,2027-01-05 09:00,", "container is empty"),
    ("1,B,,2027-01-05 09:00,", "arrived is empty"),
    ("1,\"B\nC\",,,", "arrived is empty"),
    ("1,B,2027-01-04 08:00,2027-01-05 09:00,2027-01-04 08:00:00", "left must be after arrived"),
    ("1,B,2027-01-04 08:00:01,2027-01-05 09:00,2027-01-04 08:00", "left must be after arrived"),
  )

  before = "\n{header}\"North\n2\",A,2027-01-04 08:00,2027-01-05 09:00,\n\n"
  expect fault_in("{before}{row}\n{good_row}") == "line 6: {problem}"
}

test "a time has to be real, and written in full" {
  bad = each(
    "2027-02-29 08:00",
    "2027-13-01 08:00",
    "2027-01-05 24:00",
    "2027-01-05 08:60",
    "2027-01-05 08:00:60",
    "2027-01-05 08:00:00.5",
    "2027-01-05 08:00Z",
    "2027-01-05T08:00",
    "2027-01-05 8:00",
    "2027-01-05 +8:00",
    "2027-1-5 08:00",
    "2027-01-05",
    " ",
  )

  good = "2027-01-04 08:00"
  (cells, column) =
    each(("{bad},{good},", "arrived"), ("{good},{bad},", "booked"), ("{good},{good},{bad}", "left"))

  expect fault_in("{header}1,A,{cells}")
    == "line 2: {column} must be a real time, such as 2027-01-04 08:15"
}

test "a line that isn't UTF-8 is named" {
  expect fault_in(concat([header, good_row, [0xfc], good_row])) == "line 3: the text isn't UTF-8"
}

// The bays of a log with a row for each of these names, or else its fault.
fn bays_read(names: [Text]) -> List<Text> {
  rows = names.map(name => "{name},A,2027-01-04 08:00,,\n").join("")
  stays_of(rows).map(stay => stay.bay) catch fault { [fault.message] }
}

fn second_spelling(line: Int, second: Str, first: Str) -> Text {
  "line {line}: bay \"{second}\" looks like another spelling of \"{first}\""
}

const different_bays: List<Text> = [
  "7",
  "70",
  "B7",
  "B07",
  "B 7",
  "B  7",
  "Az",
  "é",
  "É",
  "\t7",
  "7\u{a0}",
]

fn any_spelling(bay: Str) -> Text {
  var spelling = " ".repeat(Sim.below(3)) + "0".repeat(Sim.below(3))
  for letter in bay.chars {
    spelling.add(sim.one_of(["{letter}".lower_ascii(), "{letter}".upper_ascii()]))
  }

  spelling + " ".repeat(Sim.below(3))
}

test "bays are read as written, until a row spells one of them a second way" (_run: u8) {
  var first_spellings = Map<Text, Text>(), names = List<Text>()
  for line in 2..12 {
    bay = sim.one_of(different_bays)
    first = copy first_spellings.get_or_insert(bay, any_spelling(bay))
    name = if names.has(first) and Sim.below(3) == 0 { any_spelling(bay) } else { copy first }
    names.push(name)
    if name != first {
      expect bays_read(names + [name, any_spelling(bay)]) == [second_spelling(line, name, first)]
      return
    }

    expect bays_read(names) == names
  }
}

test "spaces are dropped before zeros, and nothing need be left of a name" {
  zero = each("00", "0 ", " ")
  expect bays_read(["0", zero]) == [second_spelling(3, zero, "0")]
  expect bays_read(["0 7", "7"]) == ["0 7", "7"]
}

fn hidden_rows(line: Int) -> Text {
  "line {line}: a quote may be hiding rows: a cell has a line break and a row's worth of commas"
}

// Returns the lines of a log, header first, with ignored columns that may hold a lone quote.
fn any_lines_with_dittos(notes: Size) -> List<Text> {
  places = List.filled_by(notes, _ => Sim.below(6))
  List.filled_by(2 + Sim.below(5), number => {
    line = if number == 0 { header } else { good_row }
    var cells = line.trim_end().split(',').map(cell => "{cell}")
    for place in places { cells.insert(place, sim.one_of(["dry", "", "\""])) }
    cells.join(",") + sim.one_of(["\n", "\r\n"])
  })
}

// Marks pair up in order. If the second is further left, their cell can be under the limit.
fn has_backward_pair(lines: [Text]) -> Bool {
  var columns = List<Size>()
  for line in lines {
    for column, cell in line.trim_end().split(',').list() {
      if cell == "\"" { columns.push(column) }
    }
  }

  columns.chunks(2).any(pair => not pair.is_sorted())
}

test "a log that's read has lost no row to ditto marks, unless a pair goes backward" (_run: u8) {
  lines = any_lines_with_dittos(1 + Sim.below(3))
  stays = parse(lines.join("")) catch _ {
    expect lines.any(line => line.contains("\""))
    return
  }

  expect stays.size == lines.size - 1 or has_backward_pair(lines)
}

// No cell here is over the limit. The last two logs lose rows unnoticed, as README.md warns.
test "a backward pair leaves too many cells, unless other marks make up for it" {
  (names, row) = (header.trim_end(), good_row.trim_end())
  expect fault_in("{names},a,b\n{row},x,\"\n{row},\",x")
    == "line 2: the header has 7 cells, but this row has 8"
  expect parse("{names},a,b,c\n{row},x,\",x\n{row},\",\",\"").size == 1
  expect parse("a,{names},\"\n\",{row},x\n\",{row},x\n\",{row},\"\n\",{row},x").size == 1
}

test "ditto marks in one column are refused at the first of them" (_run: u8) {
  lines = any_lines_with_dittos(1)
  first = lines.find_where(line => line.contains("\"")) else return
  if lines.count(line => line.contains("\"")) > 1 {
    expect fault_in(lines.join("")) == hidden_rows(first + 1)
  }
}

test "any cell can have a line feed or a row's worth of commas, but not both" {
  (words, hides) =
    each(("\n,,,,", false), ("\r,,,,,,", false), ("\n,,,,,", true), (",,,,,,\n", true))
  (cell, times) = ("\"{words}\"", "2027-01-04 08:00,,")
  (file, line) = each(
    ("\n{cell},{header}dry,1,A,{times}", 2),
    ("note,{header}{cell},1,A,{times}", 2),
    ("note,{header}\n\"two\nlines\",1,{cell},{times}", 3),
  )

  expect fault_in(file) == if hides { hidden_rows(line) } else { "none" }
}

test "hidden rows are blamed for the wrong number of cells that they leave" {
  expect fault_in("a,b,{header}\",dry,{good_row}dry,\",{good_row}") == hidden_rows(2)
}
