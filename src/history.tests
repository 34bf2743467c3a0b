fn histories(rows: Str) -> List<History> {
  by_bay(gate_log.parse("bay,container,arrived,booked,left\n{rows}"))
}

test "bays are in the order of their first rows, and each has only its own stays" {
  rows = """
    7,A,2027-01-09 08:00,2027-01-10 09:00,
    07,B,2027-01-04 08:00,2027-01-10 09:00,2027-01-05 08:00
    7,C,2027-01-06 08:00,2027-01-10 09:00,
    """

  expect histories(rows).map(each => "{each.bay} {each.date(0)} {each.fullest} {each.pickups()}")
    == ["7 2027-01-06 2 0", "07 2027-01-04 1 1"]
}

test "times run from a midnight, bookings are rounded down, and tickets are used again" {
  rows = """
    1,A,1970-01-01 08:00:59,1969-12-31 22:59:59,1970-01-02 00:00
    1,B,1970-01-01 09:00,1970-01-02 01:00,
    1,A,1970-01-02 00:00,1970-01-02 01:30,
    """

  history = histories(rows)[0]
  expect "{history.date(2)}" == "1970-01-02" and history.fullest == 2
  expect history.events.map(event => (event.minute, event.kind, event.name[..]))
    == [(1920, :arrival, "A"), (1980, :arrival, "B"), (2880, :pickup, "A"), (2880, :arrival, "A")]
  expect history.events.map(event => (event.container.ticket, event.container.booked))
    == [(0, 22), (1, 49), (0, 22), (0, 49)]
}

test "the longest log fits" {
  history = histories("1,A,2027-01-04 23:59:59,2029-09-30 23:59:59,2029-09-30 23:59:59")[0]
  expect (history.events[1].day(), history.events[1].container.booked) == (1000, 24_023)
}
