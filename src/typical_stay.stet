// How long a container usually stays in a bay, going by those that have left it so far.

const when_unknown = 3 * 24h

// This keeps an estimate within the range of an Hour, even at the end of the longest log.
const longest = 90 * 24h

// It's the median, or the shorter of the middle two: under half of the stays are shorter, and at
// least half are no longer. Just one time fits any list.
pub spec fn is_typical(time: Duration, lengths: [Duration]) -> Bool {
  if lengths.is_empty() { return time == 72h }
  time <= 2160h
    and 2 * lengths.count(each => each < time) < lengths.size
    and (time == 2160h or 2 * lengths.count(each => each <= time) >= lengths.size)
}

// The lengths of some finished stays, in two halves, so that the median is always on top of
// `shorter`. That half has the odd one.
pub type Finished { shorter: Heap<Duration>, longer: Heap<Duration> }
  claim 0 <= @shorter.size - @longer.size <= 1
  claim is_heap(@shorter.items(), (a, b) => a > b) and is_heap(@longer.items(), (a, b) => a < b)
  claim every short in @shorter.items() {
    every long in @longer.items() { short <= long }
  }

pub spec fn Finished.lengths(self) -> [Duration] { @shorter.items() + @longer.items() }

pub fn Finished.new() -> Finished {
  claim result.lengths().is_empty()

  Finished { shorter: Heap(), longer: Heap() }
}

// The new length goes through the half that isn't to grow, which passes on its nearest to the
// middle.
pub fn Finished.add(edit self, length: Duration) {
  claim is_permutation(@lengths(), (old self).lengths() + [length])

  if @shorter.size == @longer.size {
    @longer.push(length, (a, b) => a < b)
    middle = @longer.pop((a, b) => a < b) else panic("one was just pushed")
    @shorter.push(middle, (a, b) => a > b)
  } else {
    @shorter.push(length, (a, b) => a > b)
    middle = @shorter.pop((a, b) => a > b) else panic("one was just pushed")
    @longer.push(middle, (a, b) => a < b)
  }
}

pub fn Finished.typical(self) -> Duration {
  claim is_typical(result, @lengths())

  median = @shorter.peek() else return when_unknown
  min(median, longest)
}
