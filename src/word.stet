// The unsigned numbers that a lane can work in. A vector holds twice as many lanes for each halving
// of the word. Arithmetic is modulo the word's size, as the instructions' is.

pub type Shift = Int where 0 <= it <= 8

pub trait Word: Plain + Ordered {
  const most: Self
  modulo(number: Int) -> Self
  low_bits_of(word: u32) -> Self
  number(self) -> Int
  plus(self, other: Self) -> Self
  minus(self, other: Self) -> Self
  times(self, other: Self) -> Self
  high_times(self, other: Self) -> Self  // The word above `times`, taking both as signed.
  is_below_signed(self, other: Self) -> Bool
  masked(self, mask: Self) -> Self
  shifted_down(self, bits: Shift) -> Self
  shifted_up(self, bits: Shift) -> Self
}

pub u8 is Word {
  most = u8.max_value()
  inline fn modulo(number: Int) -> u8 { u8.wrap(number) }
  inline fn low_bits_of(word: u32) -> u8 { u8.wrap(word) }
  inline fn number(self) -> Int { self }
  inline fn plus(self, other: u8) -> u8 { self +% other }
  inline fn minus(self, other: u8) -> u8 { self -% other }
  inline fn times(self, other: u8) -> u8 { self *% other }

  inline fn high_times(self, other: u8) -> u8 {
    u8.wrap((i16(i8.wrap(self)) * i8.wrap(other)) >> 8)
  }

  inline fn is_below_signed(self, other: u8) -> Bool { i8.wrap(self) < i8.wrap(other) }
  inline fn masked(self, mask: u8) -> u8 { self & mask }
  inline fn shifted_down(self, bits: Shift) -> u8 { u8.wrap(u16(self) >> bits) }
  inline fn shifted_up(self, bits: Shift) -> u8 { u8.wrap(u16(self) <<% bits) }
}

pub u16 is Word {
  most = u16.max_value()
  inline fn modulo(number: Int) -> u16 { u16.wrap(number) }
  inline fn low_bits_of(word: u32) -> u16 { u16.wrap(word) }
  inline fn number(self) -> Int { self }
  inline fn plus(self, other: u16) -> u16 { self +% other }
  inline fn minus(self, other: u16) -> u16 { self -% other }
  inline fn times(self, other: u16) -> u16 { self *% other }

  inline fn high_times(self, other: u16) -> u16 {
    u16.wrap((i32(i16.wrap(self)) * i16.wrap(other)) >> 16)
  }

  inline fn is_below_signed(self, other: u16) -> Bool { i16.wrap(self) < i16.wrap(other) }
  inline fn masked(self, mask: u16) -> u16 { self & mask }
  inline fn shifted_down(self, bits: Shift) -> u16 { self >> bits }
  inline fn shifted_up(self, bits: Shift) -> u16 { self <<% bits }
}

pub u32 is Word {
  most = u32.max_value()
  inline fn modulo(number: Int) -> u32 { u32.wrap(number) }
  inline fn low_bits_of(word: u32) -> u32 { word }
  inline fn number(self) -> Int { self }
  inline fn plus(self, other: u32) -> u32 { self +% other }
  inline fn minus(self, other: u32) -> u32 { self -% other }
  inline fn times(self, other: u32) -> u32 { self *% other }

  inline fn high_times(self, other: u32) -> u32 {
    u32.wrap((Int(i32.wrap(self)) * i32.wrap(other)) >> 32)
  }

  inline fn is_below_signed(self, other: u32) -> Bool { i32.wrap(self) < i32.wrap(other) }
  inline fn masked(self, mask: u32) -> u32 { self & mask }
  inline fn shifted_down(self, bits: Shift) -> u32 { self >> bits }
  inline fn shifted_up(self, bits: Shift) -> u32 { self <<% bits }
}
