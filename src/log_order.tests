import ./log_samples { stays_of }

test "at the same time, pickups go before arrivals, each in the order of their names" {
  rows = """
    1,D,2027-01-04 08:00,2027-01-05 09:00,2027-01-04 09:00
    1,C,2027-01-04 09:00:00,2027-01-05 09:00,2027-01-04 09:00:01
    1,B,2027-01-04 08:00:01,2027-01-05 09:00,2027-01-04 09:00
    1,A,2027-01-04 09:00,2027-01-05 09:00,
    """

  stays = stays_of(rows)
  expect passages(stays).map(each => "{each.kind} {stays[each.stay].container}").join(", ")
    == "arrival D, arrival B, pickup B, pickup D, arrival A, arrival C, pickup C"
}
