import ./log_samples { fault_in, good_row, header, stays_of }

fn at(timestamp: Str) -> Moment { time.parse("{timestamp}Z") else panic("refused") }

test "columns are found by name, among others, in a spreadsheet's CSV" {
  file = "\u{feff}left,note,container,note,bay,booked,arrived\r\n\r\n"
    + "2028-03-01 09:00,\"Road,\r\nRail\",\"D\"\"4\",,North 2,2028-02-01 10:59,2028-02-29 12:00:30\r\n"
    + "  \r\n"
    + "\"\",,E5,,07,1969-12-31 23:59:59,2028-02-28 00:00"
  expect parse(file) == [
    Stay {
      line: 3,
      bay: "North 2",
      container: "D\"4",
      arrived: at("2028-02-29T12:00:30"),
      booked: at("2028-02-01T10:59:00"),
      left: at("2028-03-01T09:00:00"),
    },
    Stay {
      line: 6,
      bay: "07",
      container: "E5",
      arrived: at("2028-02-28T00:00:00"),
      booked: at("1969-12-31T23:59:59"),
      left: none,
    },
  ]
}

test "a stay needn't be booked" {
  stay = stays_of("1,A,2027-01-04 08:00,{each("", "\"\"")},2027-01-05 09:00")[0]
  expect stay.booked is none and stay.left == at("2027-01-05T09:00:00")
}

test "each of the five columns has to be there once" {
  name = each("bay", "container", "arrived", "booked", "left")
  expect fault_in(header.replace(name, name.upper_ascii()) + good_row)
    == "the header has no column named {name}"
  expect fault_in("{name},{header}x,{good_row}")
    == "the header has more than one column named {name}"
}

test "a log has to have a stay" {
  expect fault_in(each("", "\u{feff}", "\n \n")) == "there's no header, and no stays"
  expect fault_in("{header}\n") == "there are no stays"
}

test "a bad row is named by its line, counting blank lines and those inside quotes" {
  (row, problem) = each(
    ("1,B,2027-01-04 08:00,2027-01-05 09:00", "the header has 5 cells, but this row has 4"),
    ("1,B,2027-01-04 08:00,2027-01-05 09:00,,", "the header has 5 cells, but this row has 6"),
    ("\"\"", "the header has 5 cells, but this row has 1"),
    ("1,\"B,2027-01-04 08:00,2027-01-05 09:00,", "a quote isn't closed"),
    (",B,2027-01-04 08:00,2027-01-05 09:00,", "bay is empty"),
    ("1,\"\",2027-01-04 08:00,2027-01-05 09:00,", "container is empty"),
    ("1,B,,2027-01-05 09:00,", "arrived is empty"),
    ("1,\"B\nC\",,,", "arrived is empty"),
    ("1,B,2027-01-04 08:00,2027-01-05 09:00,2027-01-04 08:00:00", "left must be after arrived"),
    ("1,B,2027-01-04 08:00:01,2027-01-05 09:00,2027-01-04 08:00", "left must be after arrived"),
  )

  before = "\n{header}\"North\n2\",A,2027-01-04 08:00,2027-01-05 09:00,\n\n"
  expect fault_in("{before}{row}\n{good_row}") == "line 6: {problem}"
}

test "a time has to be real, and written in full" {
  bad = each(
    "2027-02-29 08:00",
    "2027-13-01 08:00",
    "2027-01-05 24:00",
    "2027-01-05 08:60",
    "2027-01-05 08:00:60",
    "2027-01-05 08:00:00.5",
    "2027-01-05 08:00Z",
    "2027-01-05T08:00",
    "2027-01-05 8:00",
    "2027-01-05 +8:00",
    "2027-1-5 08:00",
    "2027-01-05",
    " ",
  )

  good = "2027-01-04 08:00"
  (cells, column) =
    each(("{bad},{good},", "arrived"), ("{good},{bad},", "booked"), ("{good},{good},{bad}", "left"))

  expect fault_in("{header}1,A,{cells}")
    == "line 2: {column} must be a real time, such as 2027-01-04 08:15"
}

test "a line that isn't UTF-8 is named" {
  expect fault_in(concat([header, good_row, [0xfc], good_row])) == "line 3: the text isn't UTF-8"
}
