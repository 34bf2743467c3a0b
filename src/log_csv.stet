// Reads a gate log from CSV, which has a row for each stay.
import csv
import time
import ./gate_log { Fault, Stay, fault_at }
import ./log_slips { check_no_hidden_rows, check_spelling }

type Column = bay | container | arrived | booked | left

// Returns the place in a row of each Column.
fn places_in(header: [Text]) -> List<Size> {
  Column.all.map(column => {
    place = header.find_where(name => name == column.name)
      else fail Fault { message: "the header has no column named {column.name}" }
    if header[place + 1..].any(name => name == column.name) {
      fail Fault { message: "the header has more than one column named {column.name}" }
    }

    place
  })
}

// Reads "2027-01-04 08:15", with or without seconds.
fn parse_time(text: Str) -> Moment? {
  (date, some(clock)) = text.cut(' ') else return none
  if clock.size > "08:15:00".size { return none }  // The library would take a fraction too.
  (try time.Date.parse(date)).at(try time.TimeOfDay.parse(clock))
}

data CsvRow { line: Size, cells: [Text], places: [Size] }

fn CsvRow.cell(self, column: Column) -> Str { @cells[@places[Int(column)]] }

fn CsvRow.text(self, column: Column) -> Text {
  if @cell(column).is_empty() { fail fault_at(@line, "{column.name} is empty") }
  @cell(column)
}

fn CsvRow.time(self, column: Column) -> Moment {
  parse_time(@text(column))
    else fail fault_at(@line, "{column.name} must be a real time, such as 2027-01-04 08:15")
}

fn CsvRow.time_if_any(self, column: Column) -> Moment? {
  if @cell(column).is_empty() { none } else { @time(column) }
}

fn CsvRow.stay(self) -> Stay {
  stay = Stay {
    line: @line,
    bay: @text(:bay),
    container: @text(:container),
    arrived: @time(:arrived),
    booked: @time_if_any(:booked),
    left: @time_if_any(:left),
  }

  if stay.left is some(left) and left <= stay.arrived {
    fail fault_at(@line, "left must be after arrived")
  }

  stay
}

// The reader skips empty lines, but not those that have only spaces.
fn next_row(edit reader: csv.Reader) -> Bool {
  loop {
    has_row = reader.next() catch e { fail fault_at(e.line, "{e.kind.message()}") }
    if not has_row { return false }
    [only] = reader.row else return true
    if only.is_empty() or not only.is_blank() { return true }
  }
}

fn text_of(file: [u8]) -> Str {
  if file.utf8() is some(text) { return text }
  at = file.split('\n').list().find_where(line => line.utf8() is none)
    else panic("a line break is never inside a character")
  fail fault_at(at + 1, "the text isn't UTF-8")
}

// Returns the stays in the order of their rows.
pub fn parse(file: [u8]) -> List<Stay> {
  var reader = csv.reader(text_of(file), ','), stays = List<Stay>()
  if not next_row(edit reader) { fail Fault { message: "there's no header, and no stays" } }
  width = reader.row.size
  check_no_hidden_rows(reader, width)
  places = places_in(reader.row)
  var spellings = Map<Text, Text>()
  while next_row(edit reader) {
    check_no_hidden_rows(reader, width)
    if reader.row.size != width {
      fail fault_at(reader.line, "the header has {width} cells, but this row has {reader.row.size}")
    }

    stay = CsvRow { line: reader.line, cells: reader.row, places }.stay()
    check_spelling(edit spellings, stay)
    stays.push(stay)
  }

  if stays.is_empty() { fail Fault { message: "there are no stays" } }
  stays
}
