// Scores one voter against every candidate at once, with a candidate in each vector lane.
import ../questionnaire { Candidate }
import ../scale { Scale }
import ./lane { Lane }
import ./pairs { PairTable }
import ./quick_reasons { ReasonTable }
import ./sheet { Sheet, block }

// This many 16-bit sums stay in registers: eight of AVX2's sixteen.
const tile = 128
const lane_limit = 65_535

// There's a row of `bytes` for each question and each choice that a voter could make. It holds the
// points that every candidate would earn, so scoring is only a weighted sum of rows, with no test
// for skips. Rows are padded with zeros to whole tiles.
pub type PointsTable {
  bytes: List<u8>,
  row_size: Size,
  questions: Size,
  choices: Size,
  best_points: List<u8>,  // By the voter's choice.
  pub readonly candidates: Size,
  pub readonly by_pairs: PairTable?,         // A faster way, for a short scale and light weights.
  pub readonly quick_reasons: ReasonTable?,  // The same for reasons. It needs `by_pairs` to apply.
}

// One answered question's part in a voter's scores. `most` is the most that it can add to one.
pub data Term { question: Size, row_start: Size, choice: u8, weight: u8, most: u16 }

// The candidates have to fit the scale and the number of questions.
pub fn PointsTable.new(scale: Scale, questions: Size, field: [Candidate]) -> PointsTable {
  row_size = field.size.round_up(tile)
  var bytes = List<u8>()
  bytes.reserve(questions * scale.choices * row_size)
  for question in 0..questions {
    column = field.map(candidate => candidate.choices[question])
    for voter_choice in 0..scale.choices {
      for choice in column { bytes.push(scale.points(u8(voter_choice), choice)) }
      bytes.grow_by(row_size - field.size, 0)
    }
  }

  by_pairs = PairTable.new(scale, questions, field)
  quick_reasons = if by_pairs is some(pairs) {
    ReasonTable.new(scale, pairs.max_weight, questions, field)
  } else {
    none
  }

  PointsTable {
    bytes,
    row_size,
    questions,
    choices: scale.choices,
    best_points: List.filled_by(scale.choices, choice => scale.best_points(u8(choice))),
    candidates: field.size,
    by_pairs,
    quick_reasons,
  }
}

pub fn PointsTable.blank_sheet(self) -> Sheet { Sheet.new(@questions, @best_points) }

// Returns the faster table, if there is one and this voter's weights are light enough for it.
pub inline fn PointsTable.pairs_for(self, sheet: Sheet) -> read PairTable? {
  by_pairs = try @by_pairs
  if sheet.max_weight <= by_pairs.max_weight { by_pairs } else { none }
}

// Returns a term for each question that the voter answered, in order.
pub fn PointsTable.terms(self, sheet: Sheet) -> List<Term> {
  var terms = List<Term>()
  terms.reserve(sheet.answered)
  for question, weight in sheet.weights {
    if weight == 0 { continue }

    choice = sheet.choices[question]
    row_start = (question * @choices + choice) * @row_size
    terms.push(Term { question, row_start, choice, weight, most: sheet.most[question] })
  }

  terms
}

// Returns the points that each candidate earns in this term, before its weight.
pub fn PointsTable.row(self, term: Term) -> [u8] { @bytes[term.row_start..][..@candidates] }

// Takes the candidates two at a time, and an odd one out twice. `visit` gets the pair's number, the
// two, and the weighted points that one and then the other earns on a block of questions.
pub inline fn PointsTable.each_two<T: Lane>(
  self,
  sheet: Sheet,
  at: Size,
  candidates: [Size],
  visit: fn(Size, Size, Size, [T; 2 * block]),
) {
  if @pairs_for(sheet) is some(by_pairs) {
    return by_pairs.each_two<T>(sheet, at, candidates, visit)
  }

  for i in 0..candidates.size.ceil_div(2) {
    (a, b) = (candidates[2 * i], candidates[min(2 * i + 1, candidates.size - 1)])
    visit(i, a, b, @earned_by_two<T>(sheet, at, a, b))
  }
}

fn PointsTable.earned_by_two<T: Lane>(
  self,
  sheet: Sheet,
  at: Size,
  a: Size,
  b: Size,
) -> [T; 2 * block] {
  var earned = [T.from_score(0); 2 * block]
  for k in 0..min(block, @questions - at * block) {
    question = at * block + k
    row = @bytes[(question * @choices + sheet.choices[question]) * @row_size..]
    weight = u32(sheet.weights[question])
    (earned[k], earned[block + k]) = (T.from_score(row[a] * weight), T.from_score(row[b] * weight))
  }

  earned
}

// Gives each candidate's score, and then zeros up to a whole tile. The terms are added in runs that
// can't overflow a 16-bit lane, and an ordinary questionnaire needs only one run.
pub fn PointsTable.fill_scores(self, terms: [Term], edit scores: List<u32>) {
  scores.clear()
  scores.grow_by(@row_size, 0)
  var run_start = 0, run_most = 0
  for at, term in terms {
    if run_most + term.most > lane_limit {
      add_run(@bytes, terms[run_start..at], edit scores)
      (run_start, run_most) = (at, 0)
    }

    run_most += term.most
  }

  add_run(@bytes, terms[run_start..], edit scores)
}

// Neither `+%` ever wraps. The caller keeps a run within 16 bits, and QuestionCount keeps a whole
// score within 32. A plain `+` would test every lane.
simd fn add_run(bytes: [u8], run: [Term], edit scores: [u32]) {
  require scores.size % tile == 0

  for start in 0..scores.size by tile {
    var sums = [u16(0); tile]
    for term in run {
      points = bytes[term.row_start + start..][..tile]
      for k in 0..tile { sums[k] = sums[k] +% u16(points[k]) * u16(term.weight) }
    }

    edit totals = scores[start..][..tile]
    for k in 0..tile { totals[k] = totals[k] +% u32(sums[k]) }
  }
}
