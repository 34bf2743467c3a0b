// A mask has a bit for each lane. With AVX-512 it stays in a mask register, and costs nothing to
// make or to read. With AVX2 it costs several instructions each way.

pub inline fn lanes_where<n>(is_set: fn(Size) -> Bool) -> u64 {
  claim every k in 0..64 { has(result, k) == (k < n and is_set(k)) }
  claim (result == 0) == every k in 0..n { not is_set(k) }

  var mask: u64 = 0
  for k in 0..n {
    invariant every lane in 0..64 { has(mask, lane) == (lane < k and is_set(lane)) }
    invariant (mask == 0) == every lane in 0..k { not is_set(lane) }

    mask |= if is_set(k) { u64(1) << k } else { 0 }
  }

  mask
}

pub inline fn has(mask: u64, lane: Int) -> Bool { (mask >> lane) & 1 != 0 }

// Takes the mask's lanes from `set`, and the others from `clear`.
pub inline fn blend<T: Plain, n>(mask: u64, set: [T; n], clear: [T; n]) -> [T; n] {
  claim every k in 0..n {
    identical(result[k], if has(mask, k) { set[k] } else { clear[k] })
  }

  var row = copy clear
  for k in 0..n {
    row[k] = if has(mask, k) { set[k] } else { clear[k] }
  }

  row
}
