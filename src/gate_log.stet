// A terminal's own records, as a list of stays. log_csv.stet reads them, log_check.stet checks that
// they can be played, and history.stet turns them into each bay's events.

// `booked` is none if the truck has no appointment, and `left` if the container is still there. A
// time has no zone, so it's kept as if in UTC.
pub data Stay {
  line: Size,
  bay: Text,
  container: Text,
  arrived: Moment,
  booked: Moment?,
  left: Moment?,
}

pub fn Stay.earliest(self) -> Moment { min(@arrived, @booked else @arrived) }

pub fn Stay.latest(self) -> Moment { max(@left else @arrived, @booked else @arrived) }

// What's wrong with a log.
pub data Fault { message: Text }

pub fn fault_at(line: Size, problem: Str) -> Fault { Fault { message: "line {line}: {problem}" } }
