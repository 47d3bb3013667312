// Scores two questions for 64 candidates with one table lookup, if the scale is short.
//
// A candidate's answer takes three bits, so the answers to two questions make an index into 64
// bytes. The voter's own two answers and weights decide what those bytes hold. All sums stop at
// `full`, which stands for "at least this much", and the caller has to look out for it.
part proofs/pairs

import cpu/simd512
import ../proved
import ../questionnaire { Candidate }
import ../scale { Scale }
import ./lane { Lane, score_lanes }
import ./sheet { Sheet, block, choices_at, is_on_scale, table_size }

pub const full = 255

// A candidate's answer is its choice, or `skipped`. So a short scale has at most 7 choices.
pub const skipped = 7
pub const codes = 8

// The points and the weight that this table is good for. Their product fits in a byte.
const max_factor = 15
type Factor = u8 where it <= max_factor

pub type Code = u8 where it < codes
type PairCode = u8 where it < codes * codes

// The weighted points for each PairCode.
pub type Lookup = [u8; codes * codes]

pub type PairTable {
  pub readonly max_weight: u8,  // Up to this, one pair's points stay below `full`.
  pub readonly pairs: Size,
  answers: List<[PairCode; score_lanes]>,  // For each group of 64 candidates, a row for each pair.
  // Each question's half of a Lookup, by the voter's weight and then choice.
  as_first: List<Lookup>,
  as_second: List<Lookup>,
  // The same answers by candidate, in blocks of questions, and the points by voter's and
  // candidate's.
  by_candidate: List<List<[Code; block]>>,
  points: [Factor; codes * codes],
  pub readonly scale: ProofOnly<Scale>,
  pub readonly field: ProofOnly<List<Candidate>>,
}
  claim @scale.choices <= skipped, is_on_scale(@field, @scale), @max_weight <= max_factor
  claim are_light(@scale, @max_weight)
  claim are_answers(@answers, @field, @pairs), are_blocks(@by_candidate, @field)
  claim @by_candidate.size == (2 * @pairs).ceil_div(block)
  claim are_points(@points, @scale, @scale.choices)
  claim are_halves(@as_first, @as_second, @scale, (@max_weight + 1) * codes)

// True if no answer earns more than half of a byte with this weight.
pub spec fn are_light(scale: Scale, weight: Int) -> Bool {
  opaque
  every choice in 0..scale.choices { weight * proved.ideal_points(scale, choice) <= full / 2 }
}

pub spec fn code_at(field: [Candidate], at: Int, question: Int) -> Int {
  (choices_at(field, at).get(question) else none) else skipped
}

spec fn pair_code_at(field: [Candidate], at: Int, pair: Int) -> Int {
  code_at(field, at, 2 * pair) * codes + code_at(field, at, 2 * pair + 1)
}

spec fn are_answers(answers: [[PairCode; score_lanes]], field: [Candidate], pairs: Int) -> Bool {
  opaque
  pairs >= 1
    and answers.size == field.size.ceil_div(score_lanes) * pairs
    and every at, row in answers { is_pair_row(row, field, at / pairs, at % pairs) }
}

spec fn is_pair_row(
  row: [PairCode; score_lanes],
  field: [Candidate],
  group: Int,
  pair: Int,
) -> Bool {
  every k in 0..score_lanes { row[k] == pair_code_at(field, group * score_lanes + k, pair) }
}

// What a candidate's Code earns from a voter with this weight and choice.
pub spec fn weighted(scale: Scale, weight: Int, choice: Int, code: Int) -> Int {
  if 0 <= code < skipped { weight * proved.points(scale, choice, u8(code)) } else { 0 }
}

spec fn are_halves_for(
  first: Lookup,
  second: Lookup,
  scale: Scale,
  weight: Int,
  choice: Int,
) -> Bool {
  every code in 0..codes * codes {
    first[code] == weighted(scale, weight, choice, code / codes)
      and second[code] == weighted(scale, weight, choice, code % codes)
  }
}

spec fn are_halves(as_first: [Lookup], as_second: [Lookup], scale: Scale, size: Int) -> Bool {
  opaque
  as_first.size == size and as_second.size == size and every at in 0..size {
    if at % codes < scale.choices {
      are_halves_for(as_first[at], as_second[at], scale, at / codes, at % codes)
    }
  }
}

spec fn are_blocks(by_candidate: [List<[Code; block]>], field: [Candidate]) -> Bool {
  opaque
  every at, rows in by_candidate { is_block(rows, field, at) }
}

spec fn is_block(rows: [[Code; block]], field: [Candidate], at: Int) -> Bool {
  rows.size == field.size and every candidate, row in rows {
    every k in 0..block { row[k] == code_at(field, candidate, at * block + k) }
  }
}

// True if it has the first `rows` rows of the scale, and zeros for the rest.
spec fn are_points(points: [Factor; codes * codes], scale: Scale, rows: Int) -> Bool {
  every at in 0..codes * codes {
    points[at] == if at / codes < rows { weighted(scale, 1, at / codes, at % codes) } else { 0 }
  }
}

// Returns none unless the scale is short and its points are small.
pub fn PairTable.new(scale: Scale, questions: Size, field: [Candidate]) -> PairTable? {
  proved require questions >= 1, is_on_scale(field, scale)
  claim if result is some(table) {
    table.scale == scale and table.field == field and table.pairs == questions.ceil_div(2)
  }

  if scale.choices > skipped { return none }
  top_points = top_points_of(scale)
  if top_points > max_factor { return none }

  pairs = questions.ceil_div(2)
  answers = List.filled_by(
    table_size(field.size.ceil_div(score_lanes), pairs),
    at => pair_row(field, at / pairs, at % pairs),
  )
  max_weight = min(max_factor, (full / 2) / max(top_points, 1))
  (as_first, as_second) = all_halves(scale, max_weight)
  by_candidate = List.filled_by(questions.ceil_div(block), at => block_of(field, at))
  points = points_of(scale)
  PairTable {
    max_weight,
    pairs,
    answers,
    as_first,
    as_second,
    by_candidate,
    points,
    scale: proof_only(scale),
    field: proof_only(field),
  }
}

fn block_of(field: [Candidate], at: Size) -> List<[Code; block]> {
  claim is_block(result, field, at)

  field.map(candidate => codes_of(candidate, at))
}

inline fn codes_of(candidate: Candidate, at: Size) -> [Code; block] {
  claim every k in 0..block {
    result[k] == ((candidate.choices.get(at * block + k) else none) else skipped)
  }

  var row = [Code(0); block]
  for k in 0..block { row[k] = code_of(candidate, at * block + k) }
  row
}

fn points_of(scale: Scale) -> [Factor; codes * codes] {
  require scale.choices <= skipped

  claim are_points(result, scale, scale.choices)

  var points = [Factor(0); codes * codes]
  for choice, row in scale.rows {
    for theirs, earned in row { points[choice * codes + theirs] = earned }
  }

  points
}

fn top_points_of(scale: Scale) -> u8 {
  claim every choice in 0..scale.choices { proved.ideal_points(scale, choice) <= result }

  var top = u8(0)
  for choice in 0..scale.choices { top = max(top, scale.best_points(u8(choice))) }
  top
}

// The answers of one group of candidates to one pair of questions.
fn pair_row(field: [Candidate], group: Size, pair: Size) -> [PairCode; score_lanes] {
  claim is_pair_row(result, field, group, pair)

  var row = [PairCode(skipped * codes + skipped); score_lanes]
  for k, candidate in field[group * score_lanes..].first_items(score_lanes) {
    row[k] = code_of(candidate, 2 * pair) * codes + code_of(candidate, 2 * pair + 1)
  }

  row
}

fn all_halves(scale: Scale, max_weight: u8) -> (List<Lookup>, List<Lookup>) {
  require scale.choices <= skipped

  claim are_halves(result.0, result.1, scale, (max_weight + 1) * codes)

  size = (Int(max_weight) + 1) * codes
  var as_first = List.filled(size, [u8(0); codes * codes])
  var as_second = copy as_first
  for weight in 1..Int(max_weight) + 1 {
    for choice in 0..scale.choices {
      invariant every at in 0..weight * codes + choice {
        if at % codes < scale.choices {
          are_halves_for(as_first[at], as_second[at], scale, at / codes, at % codes)
        }
      }

      at = weight * codes + choice
      (as_first[at], as_second[at]) = halves(scale, u8(weight), choice)
    }
  }

  (as_first, as_second)
}

inline fn halves(scale: Scale, weight: u8, choice: Size) -> (Lookup, Lookup) {
  require choice < scale.choices <= skipped

  claim are_halves_for(result.0, result.1, scale, weight, choice)

  var by_code = [u8(0); codes]
  for theirs, points in scale.rows[choice] { by_code[theirs] = points * weight }

  var first = [u8(0); codes * codes], second = [u8(0); codes * codes]
  for k in 0..codes * codes {
    (first[k], second[k]) = (by_code[k / codes], by_code[k % codes])
  }

  (first, second)
}

// One voter's side of a block of questions, twice over, to score two candidates at a time with.
pub type VoterBlock {
  mine: [Code; 2 * block],
  factors: [Factor; 2 * block],
  points: [Factor; codes * codes],
  answers: [[Code; block]],
}

pub spec fn VoterBlock.candidates(self) -> Int { @answers.size }

pub spec fn VoterBlock.is_for(
  self,
  scale: Scale,
  field: [Candidate],
  sheet: Sheet,
  at: Int,
) -> Bool {
  opaque
  scale.choices <= skipped
    and are_points(@points, scale, scale.choices)
    and is_block(@answers, field, at)
    and every k in 0..2 * block {
      sheet.choices.get(at * block + k % block) == @mine[k]
        and sheet.weights.get(at * block + k % block) == @factors[k]
    }
}

pub inline fn PairTable.voter_block(self, sheet: Sheet, at: Size) -> VoterBlock {
  proved require at * block < 2 * @pairs
  claim result.is_for(@scale, @field, sheet, at), result.candidates() == @field.size

  (choices, weights) = (sheet.choices[at * block..][..block], sheet.weights[at * block..][..block])
  var mine = [Code(0); 2 * block], factors = [Factor(0); 2 * block]
  for k in 0..block { (mine[k], mine[block + k]) = (choices[k], choices[k]) }
  for k in 0..block { (factors[k], factors[block + k]) = (weights[k], weights[k]) }
  VoterBlock { mine, factors, points: copy @points, answers: @by_candidate[at][..] }
}

// A faster `PointsTable.earned_by_two`.
pub inline fn VoterBlock.earned_by_two<T: Lane>(self, a: Size, b: Size) -> [T; 2 * block] {
  proved require a < @candidates(), b < @candidates()
  claim @gives(result, a, b)

  (of_a, of_b) = (@answers[a], @answers[b])
  var theirs = [Code(0); 2 * block], earned = [T.from_score(0); 2 * block]
  for k in 0..block { (theirs[k], theirs[block + k]) = (of_a[k], of_b[k]) }
  prove every k in 0..2 * block {
    theirs[k] == if k < block { of_a[k] } else { of_b[k - block] }
  }

  for k in 0..2 * block {
    product = @points[@mine[k] * codes + theirs[k]] * @factors[k]
    earned[k] = T.from_score(product)
  }

  earned
}

spec fn VoterBlock.product(self, k: Int, theirs: Int) -> Int {
  Int(@points.get((@mine.get(k) else 0) * codes + theirs) else 0) * (@factors.get(k) else 0)
}

pub spec fn VoterBlock.gives<T: Lane>(self, earned: [T; 2 * block], a: Int, b: Int) -> Bool {
  opaque
  0 <= a < @answers.size and 0 <= b < @answers.size and every k in 0..block {
    earned[k].score() == @product(k, @answers[a][k])
      and earned[block + k].score() == @product(block + k, @answers[b][k])
  }
}

// A question past the end counts as skipped.
pub fn code_of(candidate: Candidate, question: Size) -> Code {
  (candidate.choices.get(question) else none) else skipped
}

// True if each Lookup has what every PairCode earns from this voter.
pub spec fn PairTable.is_prepared(self, sheet: Sheet, lookups: [Lookup]) -> Bool {
  opaque
  lookups.size == @pairs
    and every pair, lookup in lookups { is_lookup(lookup, @scale, sheet, pair) }
}

spec fn is_lookup(lookup: Lookup, scale: Scale, sheet: Sheet, pair: Int) -> Bool {
  (a, b) = (2 * pair, 2 * pair + 1)
  0 <= a and b < sheet.weights.size and b < sheet.choices.size and every code in 0..codes * codes {
    lookup[code]
      == weighted(scale, sheet.weights[a], sheet.choices[a], code / codes)
        + weighted(scale, sheet.weights[b], sheet.choices[b], code % codes)
  }
}

pub spec fn PairTable.takes(self, sheet: Sheet) -> Bool {
  sheet.choices.size == sheet.weights.size and every question, weight in sheet.weights {
    weight <= @max_weight and sheet.choices[question] < @scale.choices
  }
}

// Makes the voter's Lookup for each pair.
pub simd fn PairTable.prepare(self, sheet: Sheet, edit lookups: [Lookup]) {
  proved require @takes(sheet), lookups.size == @pairs
  claim lookups.size == @pairs, @is_prepared(sheet, lookups)

  simd512.enable()
  choices = sheet.choices[..2 * lookups.size]
  weights = sheet.weights[..2 * lookups.size]
  for pair in 0..lookups.size {
    invariant every done in 0..pair { is_lookup(lookups[done], @scale, sheet, done) }

    first = @as_first[Int(weights[2 * pair]) * codes + choices[2 * pair]]
    second = @as_second[Int(weights[2 * pair + 1]) * codes + choices[2 * pair + 1]]
    proof halves_are_right(self, weights[2 * pair], choices[2 * pair])
    proof halves_are_right(self, weights[2 * pair + 1], choices[2 * pair + 1])
    var both = [u8(0); codes * codes]
    for k in 0..codes * codes { both[k] = first[k].saturating_add(second[k]) }
    lookups[pair] = both
  }
}

// What a candidate gets from the first `count` of `lookups`, which are for the pairs from `first`
// on.
pub spec fn PairTable.total(self, first: Int, lookups: [Lookup], count: Int, at: Int) -> Int {
  decreases count
  claim result >= 0

  if count <= 0 or count > lookups.size { return 0 }
  @total(first, lookups, count - 1, at)
    + (lookups[count - 1].get(pair_code_at(@field, at, first + count - 1)) else 0)
}

// True if the sums before `end` are done, and `best` has the highest.
spec fn PairTable.are_sums(
  self,
  first: Int,
  lookups: [Lookup],
  sums: [u8],
  end: Int,
  best: [u8; score_lanes],
) -> Bool {
  0 <= end <= sums.size
    and (every at in 0..end {
      sums[at] == min(@total(first, lookups, lookups.size, at), full)
        and sums[at] <= best[at % score_lanes]
    })
    and every k in 0..score_lanes {
      best[k] == 0 or any at in 0..end { sums[at] == best[k] }
    }
}

// Gives each candidate the sum of `lookups`, which are for the pairs from `first` on, and returns
// the highest sum. `sums` is padded to whole groups, and the padding gets 0.
pub simd fn PairTable.add_up(self, first: Size, lookups: [Lookup], edit sums: [u8]) -> u8 {
  proved require sums.size == @field.size.round_up(score_lanes), first + lookups.size <= @pairs
  claim sums.size == old sums.size
  claim every at, sum in sums { sum == min(@total(first, lookups, lookups.size, at), full) }
  claim every sum in sums { sum <= result }
  claim result == 0 or sums.has(result)

  simd512.enable()
  groups = sums.size / score_lanes
  var best = [u8(0); score_lanes], group: Size = 0
  while group + 4 <= groups {
    invariant group <= groups, @are_sums(first, lookups, sums, group * score_lanes, best)

    @add_groups<4>(group, first, lookups, edit sums, edit best)
    group += 4
  }

  for last in group..groups {
    invariant @are_sums(first, lookups, sums, last * score_lanes, best)

    @add_groups<1>(last, first, lookups, edit sums, edit best)
  }

  var highest = u8(0)
  for k in 0..score_lanes {
    invariant every j in 0..k { best[j] <= highest }
    invariant highest == 0 or any j in 0..k { best[j] == highest }

    highest = max(highest, best[k])
  }

  highest
}

inline fn PairTable.add_groups<n>(
  self,
  group: Size,
  first: Size,
  lookups: [Lookup],
  edit sums: [u8],
  edit best: [u8; score_lanes],
) {
  proved require group + n <= @field.size.ceil_div(score_lanes), first + lookups.size <= @pairs
  proved require @are_sums(first, lookups, sums, group * score_lanes, best)
  claim sums.size == old sums.size, @are_sums(first, lookups, sums, (group + n) * score_lanes, best)

  var totals = [[u8(0); score_lanes]; n]
  rows = @answers[group * @pairs + first..]
  for pair in 0..lookups.size {
    invariant every i in 0..n { @are_totals(first, lookups, pair, group + i, totals[i]) }

    lookup = lookups[pair]
    for j in 0..n {
      invariant every i in 0..n {
        @are_totals(first, lookups, if i < j { pair + 1 } else { pair }, group + i, totals[i])
      }

      row = rows[j * @pairs + pair]
      proof answers_are_right(self, group + j, first + pair)
      prove is_pair_row(row, @field, group + j, first + pair)
      spec before = totals
      for k in 0..score_lanes {
        invariant every i in 0..n { i == j or totals[i] == before[i] }
        invariant every m in 0..score_lanes {
          totals[j][m]
            == if m < k { min(before[j][m] + lookup[row[m]], full) } else { before[j][m] }
        }

        totals[j][k] = totals[j][k].saturating_add(lookup[row[k]])
      }

      prove @are_totals(first, lookups, pair + 1, group + j, totals[j])
    }
  }

  for j in 0..n {
    invariant sums.size == old sums.size,
      @are_sums(first, lookups, sums, (group + j) * score_lanes, best)

    spec (sums_before, best_before) = (sums, best)
    store(totals[j], (group + j) * score_lanes, edit sums, edit best)
    proof one_more_group(
      self,
      first,
      lookups,
      group + j,
      totals[j],
      sums_before,
      best_before,
      sums,
      best,
    )
  }
}

spec fn PairTable.are_totals(
  self,
  first: Int,
  lookups: [Lookup],
  count: Int,
  group: Int,
  totals: [u8; score_lanes],
) -> Bool {
  every k in 0..score_lanes {
    totals[k] == min(@total(first, lookups, count, group * score_lanes + k), full)
  }
}

inline fn store(
  totals: [u8; score_lanes],
  start: Size,
  edit sums: [u8],
  edit best: [u8; score_lanes],
) {
  claim sums.size == old sums.size, start + score_lanes <= sums.size
  claim every at in 0..start { sums[at] == (old sums)[at] }
  claim every k in 0..score_lanes {
    sums[start + k] == totals[k] and best[k] == max((old best)[k], totals[k])
  }

  edit out = sums[start..][..score_lanes]
  for k in 0..score_lanes { out[k] = totals[k] }
  for k in 0..score_lanes { best[k] = max(best[k], totals[k]) }
}

// The Lookups of a run of pairs add up to what the candidate earns on those questions.
pub proof fn PairTable.totals_are_scores(
  self,
  sheet: Sheet,
  lookups: [Lookup],
  start: Int,
  end: Int,
  count: Int,
  at: Int,
) {
  require @is_prepared(sheet, lookups), 0 <= start, 0 <= count, start + count <= end <= lookups.size
  decreases count

  claim @total(start, lookups[start..end], count, at)
    == sheet.subtotal(@scale, choices_at(@field, at), 2 * (start + count))
      - sheet.subtotal(@scale, choices_at(@field, at), 2 * start)

  if count > 0 {
    @totals_are_scores(sheet, lookups, start, end, count - 1, at)
  }
}
