// How long a container usually stays in a bay, going by those that have left it so far.

const when_unknown = 3 * 24h

// This keeps an estimate within the range of an Hour, even at the end of the longest log.
const longest = 90 * 24h

// The lengths of some finished stays, in two halves, so that the median is always on top of
// `shorter`. That half has the odd one.
pub type Finished { shorter: Heap<Duration>, longer: Heap<Duration> }

pub fn Finished.new() -> Finished { Finished { shorter: Heap(), longer: Heap() } }

// The new length goes through the half that isn't to grow, which passes on its nearest to the
// middle.
pub fn Finished.add(edit self, length: Duration) {
  if @shorter.size == @longer.size {
    @longer.push(length, (a, b) => a < b)
    middle = @longer.pop((a, b) => a < b) else panic("one was just pushed")
    @shorter.push(middle, (a, b) => a > b)
  } else {
    @shorter.push(length, (a, b) => a > b)
    middle = @shorter.pop((a, b) => a > b) else panic("one was just pushed")
    @longer.push(middle, (a, b) => a < b)
  }
}

pub fn Finished.typical(self) -> Duration {
  median = @shorter.peek() else return when_unknown
  min(median, longest)
}
