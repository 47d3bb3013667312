// Scores one voter against every candidate at once, with a candidate in each vector lane.
part proofs/points

import ../proved
import ../questionnaire { Candidate }
import ../scale { Scale }
import ./lane { Lane, fits }
import ./pairs { PairTable }
import ./quick_reasons { ReasonTable }
import ./sheet {
  Sheet, are_best_points, block, choices_at, earns_at_most, is_on_scale, skips_add_nothing,
  table_size,
}

// This many 16-bit sums stay in registers: eight of AVX2's sixteen.
const tile = 128
const lane_limit = 65_535

// There's a row of `bytes` for each question and each choice that a voter could make. It holds the
// points that every candidate would earn, so scoring is only a weighted sum of rows, with no test
// for skips. Rows are padded with zeros to whole tiles.
pub type PointsTable {
  bytes: List<u8>,
  row_size: Size,
  pub readonly questions: Size,
  choices: Size,
  best_points: List<u8>,  // By the voter's choice.
  pub readonly candidates: Size,
  pub readonly by_pairs: PairTable?,         // A faster way, for a short scale and light weights.
  pub readonly quick_reasons: ReasonTable?,  // The same for reasons. It needs `by_pairs` to apply.
  pub readonly scale: ProofOnly<Scale>,
  pub readonly field: ProofOnly<List<Candidate>>,
}
  claim 1 <= @questions <= 65_535, @choices == @scale.choices, @candidates == @field.size
  claim @candidates <= @row_size < @candidates + tile, @row_size % tile == 0
  claim are_best_points(@best_points, @scale)
  claim if @by_pairs is some(pairs) {
    pairs.scale == @scale and pairs.field == @field and pairs.pairs == @questions.ceil_div(2)
  }
  claim if @quick_reasons is some(quick) {
    quick.scale == @scale
      and quick.field == @field
      and quick.questions == @questions
      and @by_pairs?.max_weight == quick.max_weight
  }
  claim has_rows(@bytes, @row_size, @scale, @field, @questions * @choices)

// True if `bytes` is the first `rows` rows of the table.
spec fn has_rows(bytes: [u8], row_size: Int, scale: Scale, field: [Candidate], rows: Int) -> Bool {
  opaque
  bytes.size == rows * row_size and every row in 0..rows {
    is_row(bytes, row * row_size, row_size, scale, field, row / scale.choices, row % scale.choices)
  }
}

spec fn is_row(
  bytes: [u8],
  start: Int,
  row_size: Int,
  scale: Scale,
  field: [Candidate],
  question: Int,
  choice: Int,
) -> Bool {
  0 <= start <= bytes.size - row_size and every at in 0..row_size {
    bytes[start + at] == proved.points(scale, choice, choices_at(field, at).get(question) else none)
  }
}

// What the table and a voter's sheet say that a candidate has earned before the question `end`.
pub spec fn PointsTable.subtotal(self, sheet: Sheet, at: Int, end: Int) -> Int {
  sheet.subtotal(@scale, choices_at(@field, at), end)
}

pub spec fn PointsTable.scores(self, sheet: Sheet) -> [Int] {
  opaque

  claim result.size == @candidates
  claim every at, score in result { score == @subtotal(sheet, at, @questions) }

  range_list(0, @candidates).map(at => @subtotal(sheet, at, @questions))
}

// The scores without what one question adds.
pub spec fn PointsTable.scores_without(self, sheet: Sheet, question: Int) -> [Int] {
  opaque

  claim result.size == @candidates
  claim every at, score in result {
    score == @scores(sheet)[at] - sheet.earned(@scale, choices_at(@field, at), question)
  }

  range_list(0, @candidates).map(at => {
    (@scores(sheet).get(at) else 0) - sheet.earned(@scale, choices_at(@field, at), question)
  })
}

pub spec fn PointsTable.takes(self, sheet: Sheet) -> Bool { sheet.is_filled(@scale, @questions) }

// One answered question's part in a voter's scores. `most` is the most that it can add to one.
pub data Term { question: Size, row_start: Size, choice: u8, weight: u8, most: u16 }

pub fn PointsTable.new(scale: Scale, questions: Size, field: [Candidate]) -> PointsTable {
  proved require 1 <= questions <= 65_535, is_on_scale(field, scale)
  proved require every candidate in field { candidate.choices.size == questions }
  claim result.scale == scale, result.field == field, result.questions == questions

  row_size = field.size.round_up(tile)
  var bytes = List<u8>()
  bytes.reserve(table_size(questions * scale.choices, row_size))
  for question in 0..questions {
    column = field.map(candidate => candidate.choices[question])
    for voter_choice in 0..scale.choices {
      // The rows so far are right, and each pass adds one.
      invariant has_rows(bytes, row_size, scale, field, question * scale.choices + voter_choice)

      spec before = bytes
      for done, choice in column {
        invariant bytes.size == before.size + done, before.is_prefix_of(bytes)
        invariant every at in 0..done {
          bytes[before.size + at] == proved.points(scale, voter_choice, column[at])
        }

        bytes.push(scale.points(u8(voter_choice), choice))
      }

      bytes.grow_by(row_size - field.size, 0)
      proof one_more_row(before, bytes, row_size, scale, field, question, voter_choice)
    }
  }

  by_pairs = PairTable.new(scale, questions, field)
  quick_reasons = if by_pairs is some(pairs) {
    ReasonTable.new(scale, pairs.max_weight, questions, field)
  } else {
    none
  }

  PointsTable {
    bytes,
    row_size,
    questions,
    choices: scale.choices,
    best_points: List.filled_by(scale.choices, choice => scale.best_points(u8(choice))),
    candidates: field.size,
    by_pairs,
    quick_reasons,
    scale: proof_only(scale),
    field: proof_only(field),
  }
}

pub fn PointsTable.blank_sheet(self) -> Sheet {
  claim result.is_for(@scale, @questions)

  Sheet.new(@questions, @best_points)
}

// Returns the faster table, if there is one and this voter's weights are light enough for it.
pub inline fn PointsTable.pairs_for(self, sheet: Sheet) -> read PairTable? {
  by_pairs = try @by_pairs
  if sheet.max_weight <= by_pairs.max_weight { by_pairs } else { none }
}

// The question that follows the first `count` terms.
pub spec fn end_of(terms: [Term], count: Int) -> Int {
  if 0 < count <= terms.size { terms[count - 1].question + 1 } else { 0 }
}

// True if there's a term for each question before `end` that the voter answered, in order.
pub spec fn PointsTable.has_terms(self, sheet: Sheet, terms: [Term], end: Int) -> Bool {
  end_of(terms, terms.size) <= end
    and sheet.skips(end_of(terms, terms.size), end)
    and every i, term in terms {
      end_of(terms, i) <= term.question
        and sheet.skips(end_of(terms, i), term.question)
        and @is_term(sheet, term)
    }
}

pub spec fn PointsTable.is_term(self, sheet: Sheet, term: Term) -> Bool {
  @has_row_for(term)
    and sheet.choices.get(term.question) == term.choice
    and sheet.weights.get(term.question) == term.weight
    and sheet.most.get(term.question) == term.most
    and term.weight > 0
}

pub spec fn PointsTable.has_row_for(self, term: Term) -> Bool {
  term.question < @questions
    and term.choice < @choices
    and term.row_start == (term.question * @choices + term.choice) * @row_size
}

// Returns a term for each question that the voter answered, in order.
pub fn PointsTable.terms(self, sheet: Sheet) -> List<Term> {
  proved require @takes(sheet)
  claim @has_terms(sheet, result, sheet.weights.size)

  var terms = List<Term>()
  terms.reserve(sheet.answered)
  for question, weight in sheet.weights {
    if weight == 0 { continue }

    choice = sheet.choices[question]
    proof row_is_there(self, question, choice)
    row_start = (question * @choices + choice) * @row_size
    terms.push(Term { question, row_start, choice, weight, most: sheet.most[question] })
  }

  terms
}

// Returns the points that a candidate earns in this term, before its weight.
pub inline fn PointsTable.points(self, term: Term, at: Size) -> u8 {
  proved require at < @candidates, @has_row_for(term)
  claim result
    == proved.points(@scale, term.choice, @field[at].choices.get(term.question) else none)

  proof row_is_right(self, term.question, term.choice, at)
  @bytes[term.row_start..][..@candidates][at]
}

// Returns the weighted points that one candidate and then another earns on a block of questions.
pub fn PointsTable.earned_by_two<T: Lane>(
  self,
  sheet: Sheet,
  at: Size,
  a: Size,
  b: Size,
) -> [T; 2 * block] {
  proved require @takes(sheet), a < @candidates, b < @candidates, fits<T>(sheet.margin)
  claim sheet.is_earned(result, @scale, @field, at, a, b)

  var earned = [T.from_score(0); 2 * block]
  for k in 0..min(block, @questions - at * block) {
    invariant every j in 0..block {
      earned[j].score()
          == (if j < k { sheet.earned(@scale, choices_at(@field, a), at * block + j) } else { 0 })
        and earned[block + j].score()
          == (if j < k { sheet.earned(@scale, choices_at(@field, b), at * block + j) } else { 0 })
    }

    question = at * block + k
    proof row_is_right(self, question, sheet.choices[question], a)
    proof row_is_right(self, question, sheet.choices[question], b)
    row = @bytes[(question * @choices + sheet.choices[question]) * @row_size..]
    weight = u32(sheet.weights[question])
    (earned[k], earned[block + k]) = (T.from_score(row[a] * weight), T.from_score(row[b] * weight))
  }

  earned
}

// Gives each candidate's score, and then zeros up to a whole tile. The terms are added in runs that
// can't overflow a 16-bit lane, and an ordinary questionnaire needs only one run.
pub fn PointsTable.fill_scores(self, sheet: Sheet, edit scores: List<u32>) {
  proved require @takes(sheet)
  claim scores.size >= @candidates, scores.size % tile == 0
  claim every at, score in scores { score == @subtotal(sheet, at, @questions) }

  terms = @terms(sheet)
  prove every term in terms { term.row_start + @row_size <= @bytes.size }

  scores.clear()
  scores.grow_by(@row_size, 0)
  var run_start = 0, run_most = 0
  for next, term in terms {
    invariant run_most == most_of(terms[run_start..next]), run_most <= lane_limit
    invariant every at, score in scores { score == sum_of(@bytes, terms[..run_start], at) }

    if run_most + term.most > lane_limit {
      proof run_fits(self, sheet, terms, run_start, next)
      add_run(@bytes, terms[run_start..next], edit scores)
      (run_start, run_most) = (next, 0)
    }

    run_most += term.most
  }

  proof run_fits(self, sheet, terms, run_start, terms.size)
  add_run(@bytes, terms[run_start..], edit scores)
  prove every at in 0..scores.size {
    sum_of(@bytes, terms, at) == @subtotal(sheet, at, @questions)
  } by {
    terms_add_up(self, sheet, terms, terms.size, at)
    skips_add_nothing(sheet, @scale, choices_at(@field, at), end_of(terms, terms.size), @questions)
  }
}

spec fn most_of(terms: [Term]) -> Int { terms.sum(term => term.most) }

spec fn Term.earned(self, bytes: [u8], at: Int) -> Int {
  claim result >= 0

  Int(bytes.get(@row_start + at) else 0) * @weight
}

spec fn sum_of(bytes: [u8], terms: [Term], at: Int) -> Int {
  claim result >= 0

  terms.sum(term => term.earned(bytes, at))
}

// The claim's sum is exact, so neither `+%` ever wraps. A plain `+` would test every lane.
simd fn add_run(bytes: [u8], run: [Term], edit scores: [u32]) {
  require scores.size % tile == 0
  proved require every term in run { term.row_start + scores.size <= bytes.size }
  proved require every at, score in scores {
    sum_of(bytes, run, at) <= lane_limit and score + sum_of(bytes, run, at) < 1 << 32
  }

  claim scores.size == old scores.size
  claim every at, score in scores { score == (old scores)[at] + sum_of(bytes, run, at) }

  for start in 0..scores.size by tile {
    invariant every at, score in scores {
      score == (old scores)[at] + if at < start { sum_of(bytes, run, at) } else { 0 }
    }

    prove start % tile == 0, start + tile <= scores.size
    prove every k in 0..tile { sum_of(bytes, run, start + k) <= lane_limit }

    var sums = [u16(0); tile]
    for done, term in run {
      invariant every k in 0..tile { sums[k] == sum_of(bytes, run[..done], start + k) }

      points = bytes[term.row_start + start..][..tile]

      // This addition never wraps, since the caller keeps a run within 16 bits.
      prove every k in 0..tile { sums[k] + Int(points[k]) * term.weight <= lane_limit } by {
        prove sums[k] + Int(points[k]) * term.weight == sum_of(bytes, run[..done + 1], start + k)
      }

      for k in 0..tile { sums[k] = sums[k] +% u16(points[k]) * u16(term.weight) }
    }

    // Nor does this one, since QuestionCount keeps a whole score within 32.
    prove every k in 0..tile { scores[start + k] + sums[k] < 1 << 32 }

    edit totals = scores[start..][..tile]
    for k in 0..tile { totals[k] = totals[k] +% u32(sums[k]) }
  }
}
