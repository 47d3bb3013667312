// Picks the same reasons as reasons.stet, for 16 matches at once, with one in each vector lane.
import cpu/simd512
import ../questionnaire { Candidate }
import ../scale { Scale }
import ./leaders { Leader }
import ./pairs { code_of, codes, skipped }
import ./reasons { Match, Reason, Reasons, are_of, match_of }
import ./sheet { Sheet }

const lanes = 16

// A reason as one number. From the top, it has two bits for its kind, seven for its points, and
// seven that count down from 127 with the question. So within a kind, a larger key comes first.
type Key = u16
type Keys = [Key; lanes]

const max_questions = 127  // So that no key's last seven bits are 0.
const max_points = 127

// The lowest key that each kind could have. Questions that the voter skipped are below them all.
const agreement = Key(3) << 14
const disagreement = Key(2) << 14
const unanswered = Key(1) << 14
const kinds = [agreement, disagreement, unanswered]
const kind_span = (Key(1) << 14) - 1

// One pass over the questions finds this many reasons of each kind.
const per_pass = 3

// A word holds a candidate's answers to this many questions.
const per_word = 4

pub type ReasonTable {
  words: Size,
  answers: List<u16>,  // The words of each candidate in turn.
  // Without the question, by the voter's weight and choice, then the candidate's.
  keys: List<Keys>,
}

// Returns none if there are too many questions. The scale has to be one that a PairTable takes, and
// `max_weight` is that table's.
pub fn ReasonTable.new(
  scale: Scale,
  max_weight: u8,
  questions: Size,
  field: [Candidate],
) -> ReasonTable? {
  if questions > max_questions { return none }

  words = questions.ceil_div(per_word)
  var answers = List.filled(field.size * words, u16(0))
  for at, candidate in field {
    for question in 0..words * per_word {
      answers[at * words + question / per_word] |= u16(code_of(candidate, question))
        << (4 * (question % per_word))
    }
  }

  var keys = List.filled((max_weight + 1) * codes, [Key(0); lanes])
  for weight in 1..=max_weight {
    for mine, row in scale.rows {
      most = scale.best_points(u8(mine)) * weight
      edit by_theirs = keys[weight * codes + mine]
      by_theirs[skipped] = key_of(unanswered, most)
      for theirs, points in row {
        by_theirs[theirs] = if scale.is_same_side(u8(mine), u8(theirs)) {
          key_of(agreement, points * weight)
        } else {
          key_of(disagreement, most - points * weight)
        }
      }
    }
  }

  ReasonTable { words, answers, keys }
}

fn key_of(kind: Key, points: u8) -> Key {
  require points <= max_points

  kind | (Key(points) << 7)
}

inline fn reason_of(key: Key) -> Reason {
  Reason { question: max_questions - (key & 127), points: (key >> 7) & max_points }
}

// What one pass found for each kind: how many reasons, and their keys from the best down.
type Pass { counts: [[u16; lanes]; 3], keys: [[Keys; per_pass]; 3] }

// Returns a match for each leader, with at most `limit` reasons of each kind.
pub inline fn ReasonTable.explain(
  self,
  sheet: Sheet,
  leaders: [Leader],
  limit: Size,
) -> List<Match> {
  claim are_of(result, leaders, leaders.size)

  var matches = List<Match>()
  matches.reserve_exact(leaders.size)
  while matches.size < leaders.size {
    invariant are_of(matches, leaders, matches.size)

    spec start = matches.size
    group = leaders[matches.size..].first_items(lanes)
    first = @pass(sheet, group, none)
    later = if limit > per_pass { @later_passes(sheet, group, first, limit) } else { [] }
    for k, leader in group {
      invariant are_of(matches, leaders, start + k)

      matches.push(match_of(leader, Reasons {
        agreements: listed(first, later, 0, k, limit),
        disagreements: listed(first, later, 1, k, limit),
        unanswered: listed(first, later, 2, k, limit),
      }))
    }
  }

  matches
}

fn ReasonTable.later_passes(
  self,
  sheet: Sheet,
  group: [Leader],
  first: Pass,
  limit: Size,
) -> List<Pass> {
  var passes = List<Pass>()
  for _ in 1..min(limit, sheet.answered).ceil_div(per_pass) {
    passes.push(@pass(sheet, group, passes.last() else first))
  }

  passes
}

// Making all of a pass's reasons and cutting the list short avoids a loop that can't be predicted.
inline fn listed(first: Pass, later: [Pass], kind: Size, k: Size, limit: Size) -> List<Reason> {
  size = min(Int(first.counts[kind][k]), limit)
  if size == 0 { return [] }

  var found = List.filled_by(per_pass, i => reason_of(first.keys[kind][i][k]))
  found.truncate(size)
  for pass in later {
    for i in 0..min(Int(pass.counts[kind][k]), limit - found.size) {
      found.push(reason_of(pass.keys[kind][i][k]))
    }
  }

  found
}

// Finds each kind's next best keys. They're the nearest below a ceiling, and distances are measured
// around the circle of 16-bit numbers, so that any key above the ceiling is far away.
simd fn ReasonTable.pass(self, sheet: Sheet, group: [Leader], previous: read Pass?) -> Pass {
  require group.size <= lanes

  simd512.enable()
  var ceilings = [[Key(0); lanes]; 3]
  for kind in 0..3 { ceilings[kind] = [kinds[kind] + kind_span; lanes] }
  if previous is some(last) {
    for kind in 0..3 {
      for k in 0..lanes {
        ceilings[kind][k] = if last.counts[kind][k] == per_pass {
          last.keys[kind][per_pass - 1][k] - 1
        } else {
          kinds[kind]
        }
      }
    }
  }

  var nearest = [[[Key.max_value(); lanes]; per_pass]; 3]
  var words = [[u16(0); lanes]; 32]
  for k, leader in group {
    for word, answers in @answers[leader.candidate * @words..][..@words] {
      words[word][k] = answers
    }
  }

  (choices, weights) = (sheet.choices[..@words * per_word], sheet.weights[..@words * per_word])
  for word in 0..@words {
    answers = words[word]
    for j in 0..per_word {
      question = word * per_word + j
      by_theirs = @keys[Int(weights[question]) * codes + choices[question]]
      order = Key(max_questions - question)
      for kind in 0..3 {
        for k in 0..lanes {
          key = by_theirs[(answers[k] >> (4 * j)) & 15] | order
          distance = ceilings[kind][k] -% key
          nearest[kind][2][k] = min(nearest[kind][2][k], max(nearest[kind][1][k], distance))
          nearest[kind][1][k] = min(nearest[kind][1][k], max(nearest[kind][0][k], distance))
          nearest[kind][0][k] = min(nearest[kind][0][k], distance)
        }
      }
    }
  }

  var found = Pass { counts: [[0; lanes]; 3], keys: [[[0; lanes]; per_pass]; 3] }
  for kind in 0..3 {
    for i in 0..per_pass {
      for k in 0..lanes {
        found.keys[kind][i][k] = ceilings[kind][k] -% nearest[kind][i][k]
        found.counts[kind][k] += u16(nearest[kind][i][k] <= (ceilings[kind][k] & kind_span))
      }
    }
  }

  found
}
