// Guesses at slips that leave a log readable, but would have it played as something else.
import csv
import ./gate_log { Stay, fault_at }

// What all the spellings of one bay have in common.
fn bay_key(name: Str) -> Text { name.trim_chars(" ").trim_start_chars("0").lower_ascii() }

// `spellings` has the name of each bay so far, by its key.
pub fn check_spelling(edit spellings: Map<Text, Text>, stay: Stay) {
  first = spellings.get_or_insert(bay_key(stay.bay), stay.bay)
  if stay.bay != first {
    fail fault_at(stay.line, "bay \"{stay.bay}\" looks like another spelling of \"{first}\"")
  }
}

// Two lone quotes, such as ditto marks, make one cell of the rows between them.
pub fn check_no_hidden_rows(reader: csv.Reader, columns: Size) {
  if reader.row.any(cell => cell.has('\n') and cell.count(",") >= columns - 1) {
    sign = "a cell has a line break and a row's worth of commas"
    fail fault_at(reader.line, "a quote may be hiding rows: {sign}")
  }
}
