// Trials in the form that the lanes read. They're packed once, for all the rules.
import ./bay { Container }
import ./trial { Trial }

// A container is packed as a key, which has its booked hour above its ticket. So one comparison
// orders two bookings, and no two containers in a bay have the same key.
pub const tie_bits = 8
pub const key_mask: u32 = (1 << 23) - 1

// A step is two words: the key that leaves, and the key that arrives. The bit above a key marks
// the special cases.
const nothing = key_mask + 1  // What leaves when an opening container arrives.
const day_ends = key_mask + 1  // Is added to the last arrival before each day that counts.
pub const trial_ends = key_mask + day_ends  // What arrives in the step after a trial's last.

// Where a trial's steps are, and what a tally needs to know of it.
pub data Track { number: Int, start: Size, steps: Size, pickups: Int }

// The lanes read a step ahead, so the words always end with a spare step.
pub type Tape {
  pub readonly words: List<u32> = [0, 0],
  pub readonly tracks: List<Track> = [],
  pub readonly most_containers: Size = 0,
}

pub fn Tape.new() -> Tape { Tape {} }

fn key_of(container: Container) -> u32 { u32((container.booked << tie_bits) | container.ticket) }

fn Tape.push(edit self, leaving: u32, arriving: u32) { @words.extend([leaving, arriving]) }

pub fn Tape.add(edit self, number: Int, trial: Trial) {
  require trial.opening.size > 0

  @words.truncate(@words.size - 2)
  steps = trial.opening.size + trial.visits.size
  @tracks.push(Track { number, start: @words.size / 2, steps, pickups: trial.pickups() })
  @most_containers = max(@most_containers, trial.opening.size)
  var by_ticket = List<u32>(), day = 0
  for ticket, booked in trial.opening {
    arriving = key_of(Container { ticket, booked })
    @push(nothing, arriving)
    by_ticket.push(arriving)
  }

  for visit in trial.visits {
    if trial.day_of(visit) > day {
      day = trial.day_of(visit)
      @words[@words.size - 1] += day_ends
    }

    arriving = key_of(visit.arrival())
    @push(replace(edit by_ticket[visit.ticket], arriving), arriving)
  }

  @push(nothing, trial_ends)
  @push(0, 0)
}

// With the short trials left until last, the lanes run out of work at nearly the same time.
pub fn Tape.put_longest_first(edit self) { @tracks.sort_by(track => -track.steps) }
