// Lets one text of vector code run on bytes, which is four times as fast, and on whole scores.

pub trait Lane: Number {
  from_score(score: u32) -> Self  // It has to fit.
  score(self) -> u32
}

pub u8 is Lane {
  fn from_score(score: u32) -> u8 { u8(score) }
  fn score(self) -> u32 { self }
}

pub u32 is Lane {
  fn from_score(score: u32) -> u32 { score }
  fn score(self) -> u32 { self }
}
