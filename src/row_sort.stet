// Sorts 16 lists at once, one in each lane, by a bitonic network. That compares the same places
// whatever is in them, so it needs no branches.
import cpu/simd512
import ./mask { lanes_where }

pub const lane_count = 16
pub type Row = [u32; lane_count]

// Rows are taken eight at a time, for three of the network's layers to share a load and a store.
pub const block = 8
type Block = [Row; block]

// Pads a list, since it sorts last.
pub const last: Row = [u32.max_value(); lane_count]

// Puts the lower of two rows first. A processor can do only one `min` or `max` at a time, so the
// other comes from an exclusive or.
inline fn order(edit rows: Block, first: Size, second: Size) {
  (a, b) = (rows[first], rows[second])
  for k in 0..lane_count {
    lower = min(a[k], b[k])
    (rows[first][k], rows[second][k]) = (lower, a[k] ^ b[k] ^ lower)
  }
}

// Orders each of four pairs whose places differ by the bits of `flip`.
inline fn layer(edit rows: Block, flip: Size) {
  for at in 0..block {
    if at < at ^ flip { order(edit rows, at, at ^ flip) }
  }
}

// Runs `step` on the eight rows at these places. Those past the end count as `last`.
inline fn with_block(edit rows: [Row], place: fn(Size) -> Size, step: fn(edit Block)) {
  var held: Block = [last; block]
  for at in 0..block {
    if place(at) < rows.size { held[at] = rows[place(at)] }
  }

  step(edit held)
  for at in 0..block {
    if place(at) < rows.size { rows[place(at)] = held[at] }
  }
}

inline fn is_sorted(rows: [Row]) -> Bool {
  claim result == every at in 1..rows.size {
    every k in 0..lane_count { rows[at - 1][k] <= rows[at][k] }
  }

  var disordered: u64 = 0
  for at in 1..rows.size {
    disordered |= lanes_where<lane_count>(k => rows[at - 1][k] > rows[at][k])
  }

  disordered == 0
}

// Sorts each lane from the first row to the last.
pub simd fn sort(edit rows: [Row]) {
  // The network isn't proved. This holds because every call checks it.
  claim every at in 1..rows.size {
    every k in 0..lane_count { rows[at - 1][k] <= rows[at][k] }
  }

  simd512.enable()
  for start in 0..rows.size by block {
    with_block(
      edit rows,
      at => start + at,
      (edit held) => {
        layer(edit held, 1)
        layer(edit held, 3)
        layer(edit held, 1)
        layer(edit held, 7)
        layer(edit held, 2)
        layer(edit held, 1)
      },
    )
  }

  var sorted: Size = block
  while sorted < rows.size {
    // A merge starts by folding the second run back over the first.
    var gap = sorted / 4
    for start in 0..rows.size - sorted by 2 * sorted {
      for offset in 0..gap {
        (lower, upper) = (start + offset, start + gap - 1 - offset)
        with_block(
          edit rows,
          at => (if at < 4 { lower } else { upper }) + at * gap,
          (edit held) => {
            layer(edit held, 7)
            layer(edit held, 2)
            layer(edit held, 1)
          },
        )
      }
    }

    // Then it orders rows that are ever closer together. The last pass may repeat a layer, which
    // changes nothing.
    while gap > 1 {
      gap = max(gap / block, 1)
      for start in 0..rows.size by block * gap {
        for first in start..min(start + gap, rows.size) {
          with_block(
            edit rows,
            at => first + at * gap,
            (edit held) => {
              layer(edit held, 4)
              layer(edit held, 2)
              layer(edit held, 1)
            },
          )
        }
      }
    }

    sorted *= 2
  }

  if not is_sorted(rows) { panic("the network left a lane out of order") }
}
