// A mask has a bit for each lane. With AVX-512 it stays in a mask register, and costs nothing to
// make or to read. With AVX2 it costs several instructions each way.

pub inline fn lanes_where<n>(is_set: fn(Size) -> Bool) -> u64 {
  var mask: u64 = 0
  for k in 0..n {
    mask |= if is_set(k) { u64(1) << k } else { 0 }
  }

  mask
}

pub inline fn has(mask: u64, lane: Int) -> Bool { (mask >> lane) & 1 != 0 }
