// Lets one text of vector code run on bytes, which is four times as fast, and on whole scores.

// Scores are worked out and searched in groups of this many candidates. That many bytes fill a
// 512-bit vector, and a 64-bit mask has a bit for each.
pub const score_lanes = 64

pub trait Lane: Number {
  from_score(score: Int) -> Self  // It has to fit.
  score(self) -> u32
  plus_up_to_full(self, more: Self) -> Self
  is_full(self) -> Bool  // If so, it stands for "at least this much".
}

pub u8 is Lane {
  fn from_score(score: Int) -> u8 { u8(score) }
  fn score(self) -> u32 { self }
  fn plus_up_to_full(self, more: u8) -> u8 { @saturating_add(more) }
  fn is_full(self) -> Bool { self == u8.max_value() }
}

// This is the lane of last resort, so a sum that didn't fit would panic.
pub u32 is Lane {
  fn from_score(score: Int) -> u32 { u32(score) }
  fn score(self) -> u32 { self }
  fn plus_up_to_full(self, more: u32) -> u32 { add_counts(self, more) }
  fn is_full(self) -> Bool { false }
}

// These count candidates, so they only panic in a field of 2^32 or more.
pub inline fn as_count(candidates: Size) -> u32 { u32(candidates) }
pub inline fn add_counts(a: u32, b: u32) -> u32 { a + b }

pub spec fn is_byte<T: Lane>() -> Bool { T.from_score(255).is_full() }

pub spec fn fits<T: Lane>(score: Int) -> Bool {
  0 <= score < if is_byte<T>() { 256 } else { 1 << 32 }
}
