import ./log_samples { fault_in, good_row, header }

test "two times can be 1,000 days apart, but not a second more" {
  (start, end) = ("2027-01-04 08:30", "2029-09-30 08:30")
  for seconds in ["00", "01"] {
    rows = [
      "1,A,{start},{start},\n2,B,{end}:{seconds},{end},",
      "1,A,{start},{start},\n2,B,{end},{end}:{seconds},",
      "1,A,{end},{start},\n2,B,{start},{end},{end}:{seconds}",
      "1,A,{end},{start},\n2,B,{end}:{seconds},{end},",
      "1,A,{start},,\n2,B,{end}:{seconds},,",
      "1,A,{start},,\n2,B,{start},,{end}:{seconds}",
    ]

    expected = if seconds == "00" {
      "none"
    } else {
      "2027-01-04 on line 2 and 2029-09-30 on line 3 are over 1,000 days apart"
    }

    for two in rows { expect fault_in(header + two) == expected }
  }
}

test "a container can come back to any bay, once it has left" {
  back = "{header}{each(1, 2)},A,2027-01-06 08:00,2027-01-09 09:00,\n"
  first = "1,A,2027-01-04 08:00,2027-01-05 09:00"
  expect fault_in("{back}{first},2027-01-06 08:00") == "none"
  expect fault_in("{back}{first},{each("2027-01-06 08:00:01", "")}")
    == "line 2: A arrives while it's still in bay 1"
}

test "a row that's there twice is refused the second time" {
  expect fault_in(header + good_row + good_row) == "line 3: A arrives while it's still in bay 1"
}

test "an arrival has to leave its own bay room to dig" {
  rows = """
    1,D,2027-01-05 09:00,2027-01-08 09:00,
    2,E,2027-01-04 08:00,2027-01-08 09:00,
    1,B,2027-01-04 08:02,2027-01-06 09:00,
    1,C,2027-01-04 08:04,2027-01-07 09:00,
    1,A,2027-01-04 08:00,2027-01-05 09:00,2027-01-05 09:00
    """

  expect fault_in(header + rows) == "none"
  expect fault_in("{header}{rows}:01")
    == "line 2: D overfills bay 1: with these --stacks and --tiers, a bay holds 3 and has room to dig"
}
