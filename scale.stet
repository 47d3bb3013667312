// The scale that questions are answered on, and the points that each pair of answers earns.

pub module

// A position on the scale, counted from 0, which is the most opposed.
pub type Choice = u8

pub type ChoiceCount = Int where 2 <= it <= 256
pub type BadTable = wrong_size(Int) | not_square(Int)

BadTable is Shown {
  fn text(self) -> Text {
    match self {
      :wrong_size(rows) => "a table of points needs 2 to 256 rows, and this has {rows}"
      :not_square(row) => "row {row} of the table of points needs one entry for each choice"
    }
  }
}

// There is a row for each choice of the voter, and a column for each choice of the candidate.
pub type Scale { pub readonly choices: ChoiceCount, pub readonly rows: List<List<u8>> }
  where rows.size == choices and rows.all(row => row.size == choices)

// The usual scoring: full points for the same answer, and one fewer for each step apart.
pub fn Scale.by_distance(choices: ChoiceCount) -> Scale {
  claim result.choices == choices
  claim every mine, row in result.rows {
    every theirs, points in row { points == choices - 1 - max(mine - theirs, theirs - mine) }
  }

  rows = List.filled_by(choices, voter => {
    List.filled_by(choices, candidate => u8(choices - 1 - (voter - candidate).abs()))
  })

  Scale { choices, rows }
}

// Any other scoring, where a candidate earns `rows[voter's choice][candidate's choice]`. Points
// can't be negative, so no table can make an answer worth less than a skip.
pub fn Scale.of_table(take rows: List<List<u8>>) -> Scale fails BadTable {
  claim succeeds == (2 <= rows.size <= 256 and every row in rows { row.size == rows.size })
  claim if succeeds { result.rows == rows }
  claim if fails problem {
    match problem {
      :wrong_size(size) => size == rows.size and not (2 <= size <= 256)
      :not_square(at) => rows.get(at) is some(row) and row.size != rows.size
    }
  }

  choices = ChoiceCount.of(rows.size) else fail :wrong_size(rows.size)
  if rows.find_where(row => row.size != choices) is some(row) { fail :not_square(row) }
  Scale { choices, rows }
}

// The points that a candidate earns on one question, before the voter's weight is applied.
pub fn Scale.points(self, voter: Choice, candidate: Choice?) -> u8 {
  require voter < @choices, (candidate else 0) < @choices

  if candidate is some(choice) { @rows[voter][choice] } else { 0 }
}

// The most that any candidate could earn from a voter who made this choice.
pub fn Scale.best_points(self, voter: Choice) -> u8 {
  require voter < @choices

  @rows[voter].max() else panic("a scale has at least two choices")
}

// True if both choices are below the middle, both above it, or both exactly on it. Only a scale
// with an odd number of choices has a choice in the middle.
pub fn Scale.is_same_side(self, a: Choice, b: Choice) -> Bool {
  (2 * Int(a) - (@choices - 1)).sign() == (2 * Int(b) - (@choices - 1)).sign()
}
