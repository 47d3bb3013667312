// Scores two questions for 64 candidates with one table lookup, if the scale is short.
//
// A candidate's answer takes three bits, so the answers to two questions make an index into 64
// bytes. The voter's own two answers and weights decide what those bytes hold. All sums stop at
// `full`, which stands for "at least this much", and the caller has to look out for it.
import cpu/simd512
import ../questionnaire { Candidate }
import ../scale { Scale }
import ./lane { Lane }
import ./sheet { Sheet, block }

pub const lanes = 64
pub const full = 255

// A candidate's answer is its choice, or `skipped`. So a short scale has at most 7 choices.
pub const skipped = 7
pub const codes = 8

// The points and the weight that this table is good for. Their product fits in a byte.
const max_factor = 15
type Factor = u8 where it <= max_factor

pub type Code = u8 where it < codes
type PairCode = u8 where it < codes * codes

// The weighted points for each PairCode.
pub type Lookup = [u8; codes * codes]

pub type PairTable {
  pub readonly max_weight: u8,  // Up to this, one pair's points stay below `full`.
  pub readonly pairs: Size,
  answers: List<[PairCode; lanes]>,  // For each group of 64 candidates, a row for each pair.
  // Each question's half of a Lookup, by the voter's weight and then choice.
  as_first: List<Lookup>,
  as_second: List<Lookup>,
  // The same answers by candidate, in blocks of questions, and the points by voter's and
  // candidate's.
  by_candidate: List<List<[Code; block]>>,
  points: [Factor; codes * codes],
}

// Returns none unless the scale is short and its points are small. The candidates have to fit it.
pub fn PairTable.new(scale: Scale, questions: Size, field: [Candidate]) -> PairTable? {
  if scale.choices > skipped { return none }
  top_points = scale.rows.flatten().max() else panic("a scale has at least two choices")
  if top_points > max_factor { return none }

  pairs = questions.ceil_div(2)
  var answers = List<[PairCode; lanes]>()
  for group in field.chunks(lanes) {
    for pair in 0..pairs {
      var row = [PairCode(skipped * codes + skipped); lanes]
      for k, candidate in group {
        row[k] = code_of(candidate, 2 * pair) * codes + code_of(candidate, 2 * pair + 1)
      }

      answers.push(row)
    }
  }

  max_weight = min(max_factor, (full / 2) / max(top_points, 1))
  var as_first = List.filled((max_weight + 1) * codes, [u8(0); codes * codes])
  var as_second = copy as_first
  for weight in 1..=max_weight {
    for choice, row in scale.rows {
      at = weight * codes + choice
      for theirs, points in row {
        for other in 0..codes {
          as_first[at][theirs * codes + other] = points * weight
          as_second[at][other * codes + theirs] = points * weight
        }
      }
    }
  }

  by_candidate = List.filled_by(questions.ceil_div(block), at => {
    field.map(candidate => {
      var row = [Code(0); block]
      for k in 0..block { row[k] = code_of(candidate, at * block + k) }
      row
    })
  })

  var points = [Factor(0); codes * codes]
  for choice, row in scale.rows {
    for theirs, earned in row { points[choice * codes + theirs] = earned }
  }

  PairTable { max_weight, pairs, answers, as_first, as_second, by_candidate, points }
}

// See `PointsTable.each_two`.
pub inline fn PairTable.each_two<T: Lane>(
  self,
  sheet: Sheet,
  at: Size,
  candidates: [Size],
  visit: fn(Size, Size, Size, [T; 2 * block]),
) {
  (choices, weights) = (sheet.choices[at * block..][..block], sheet.weights[at * block..][..block])
  var mine = [Code(0); 2 * block], factors = [Factor(0); 2 * block]
  for k in 0..block { (mine[k], mine[block + k]) = (choices[k], choices[k]) }
  for k in 0..block { (factors[k], factors[block + k]) = (weights[k], weights[k]) }

  (answers, points) = (@by_candidate[at][..], copy @points)
  for i in 0..candidates.size.ceil_div(2) {
    (a, b) = (candidates[2 * i], candidates[min(2 * i + 1, candidates.size - 1)])
    (of_a, of_b) = (answers[a], answers[b])
    var theirs = [Code(0); 2 * block], earned = [T.from_score(0); 2 * block]
    for k in 0..block { (theirs[k], theirs[block + k]) = (of_a[k], of_b[k]) }
    for k in 0..2 * block {
      product = points[mine[k] * codes + theirs[k]] * factors[k]
      earned[k] = T.from_score(product)
    }

    visit(i, a, b, earned)
  }
}

// A question past the end counts as skipped.
pub fn code_of(candidate: Candidate, question: Size) -> Code {
  (candidate.choices.get(question) else none) else skipped
}

// Makes the voter's Lookup for each pair. No weight can be above `max_weight`.
pub simd fn PairTable.prepare(self, sheet: Sheet, edit lookups: [Lookup]) {
  simd512.enable()
  choices = sheet.choices[..2 * lookups.size]
  weights = sheet.weights[..2 * lookups.size]
  for pair in 0..lookups.size {
    first = @as_first[Int(weights[2 * pair]) * codes + choices[2 * pair]]
    second = @as_second[Int(weights[2 * pair + 1]) * codes + choices[2 * pair + 1]]
    var both = [u8(0); codes * codes]
    for k in 0..codes * codes { both[k] = first[k].saturating_add(second[k]) }
    lookups[pair] = both
  }
}

// Gives each candidate the sum of `lookups`, which are for the pairs from `first` on, and returns
// the highest sum. `sums` is padded to whole groups, and the padding gets 0.
pub simd fn PairTable.add_up(self, first: Size, lookups: [Lookup], edit sums: [u8]) -> u8 {
  simd512.enable()
  groups = sums.size / lanes
  var best = [u8(0); lanes], group: Size = 0
  while group + 4 <= groups {
    @add_groups<4>(group, first, lookups, edit sums, edit best)
    group += 4
  }

  for last in group..groups { @add_groups<1>(last, first, lookups, edit sums, edit best) }

  var highest = u8(0)
  for k in 0..lanes { highest = max(highest, best[k]) }
  highest
}

inline fn PairTable.add_groups<n>(
  self,
  group: Size,
  first: Size,
  lookups: [Lookup],
  edit sums: [u8],
  edit best: [u8; lanes],
) {
  var totals = [[u8(0); lanes]; n]
  rows = @answers[group * @pairs + first..]
  for pair in 0..lookups.size {
    lookup = lookups[pair]
    for j in 0..n {
      row = rows[j * @pairs + pair]
      for k in 0..lanes { totals[j][k] = totals[j][k].saturating_add(lookup[row[k]]) }
    }
  }

  edit out = sums[group * lanes..][..n * lanes]
  for j in 0..n {
    for k in 0..lanes { out[j * lanes + k] = totals[j][k] }
    for k in 0..lanes { best[k] = max(best[k], totals[j][k]) }
  }
}
