// Why two 32-bit products give the number that an Rng makes of a 64-bit draw.
part of draws

spec fn Generators.next_draw(self, k: Int) -> u64 {
  require 0 <= k < lane_count

  (@b[k] *% 5).rotate_left(7) *% 9
}

// An Rng would keep this draw, and give the product's upper half for it.
spec fn is_scaled(draw: u64, bound: u32, product: Int) -> Bool {
  opaque

  claim if result {
    random.is_unbiased_draw(bound, draw) and product >> 32 == random.scale_to_range(bound, draw)
  }

  random.is_unbiased_draw(bound, draw) and product >> 32 == random.scale_to_range(bound, draw)
}

proof fn halves_give_the_product(draw: u64, bound: u32) {
  spec upper = (draw >> 32) * bound
  spec whole = upper + (((draw & 0xffff_ffff) * bound) >> 32)

  require bound >= 1

  claim whole <= u64.max_value()
  claim whole % (1 << 32) == 0 or is_scaled(draw, bound, whole)
  claim upper % (1 << 32) == 0
    or upper % (1 << 32) + bound >= 1 << 32
    or is_scaled(draw, bound, upper)
}
