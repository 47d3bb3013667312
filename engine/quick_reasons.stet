// Picks the same reasons as reasons.stet, for 16 matches at once, with one in each vector lane.
part proofs/quick_reasons

import cpu/simd512
import ../proved { Kind }
import ../questionnaire { Candidate }
import ../scale { Choice, Scale }
import ./keys { Coding, descending, goes_on_after, largest_are_main, skips_a_gap, takes_the_next }
import ./leaders { Leader }
import ./pairs { code_of, codes, skipped }
import ./reasons { Match, Reason, Reasons, are_explained, are_main, are_of, explains, match_of }
import ./sheet { Sheet, choices_at, earns_at_most, is_on_scale }

// This many matches are explained at once. Their 16-bit keys fill a 256-bit vector.
const match_lanes = 16

// A reason as one number. From the top, it has two bits for its kind, seven for its points, and
// seven that count down from 127 with the question. So within a kind, a larger key comes first.
type Key = u16
type Keys = [Key; match_lanes]

const max_questions = 127  // So that no key's last seven bits are 0.
const max_points = 127

// Where each kind of reason is, in an array that has an entry for each kind.
const agreement = 0
const disagreement = 1
const unanswered = 2
const kind_count = 3

// The lowest key that each kind could have. Questions that the voter skipped are below them all.
const agreement_base = Key(3) << 14
const disagreement_base = Key(2) << 14
const unanswered_base = Key(1) << 14
const bases = [agreement_base, disagreement_base, unanswered_base]
const kind_span = (Key(1) << 14) - 1

// One pass over the questions finds this many reasons of each kind: a first, a second and a third.
const per_pass = 3

// A word holds a candidate's answers to this many questions, in four bits each.
const per_word = 4
const max_words = (max_questions + per_word - 1) / per_word

pub type ReasonTable {
  words: Size,
  answers: List<u16>,  // The words of each candidate in turn.
  // Without the question, by the voter's weight and choice, then the candidate's.
  keys: List<Keys>,
  pub readonly scale: ProofOnly<Scale>,
  pub readonly field: ProofOnly<List<Candidate>>,
  pub readonly questions: ProofOnly<Size>,
  pub readonly max_weight: ProofOnly<u8>,
}
  claim 1 <= @questions <= max_questions, @words == @questions.ceil_div(per_word)
  claim @scale.choices <= skipped, is_on_scale(@field, @scale)
  claim are_words(@answers, @field, @words), are_keys(@keys, @scale, (@max_weight + 1) * codes)

// Returns none if there are too many questions. `max_weight` is that of the scale's PairTable.
pub fn ReasonTable.new(
  scale: Scale,
  max_weight: u8,
  questions: Size,
  field: [Candidate],
) -> ReasonTable? {
  proved require questions >= 1, scale.choices <= skipped, is_on_scale(field, scale)
  claim if result is some(table) {
    table.scale == scale
      and table.field == field
      and table.questions == questions
      and table.max_weight == max_weight
  }

  if questions > max_questions { return none }

  words = questions.ceil_div(per_word)
  var answers = List<u16>()
  answers.reserve_exact(field.size * words)
  for at, candidate in field {
    invariant answers.size == at * words, begins_words(answers, field, words)

    for word in 0..words {
      invariant answers.size == at * words + word, begins_words(answers, field, words)

      prove answers.size / words == at, answers.size % words == word
      answers.push(word_of(candidate, word))
    }
  }

  keys = List.filled_by(
    (Int(max_weight) + 1) * codes,
    at => keys_for(scale, u8(at / codes), u8(at % codes)),
  )
  ReasonTable {
    words,
    answers,
    keys,
    scale: proof_only(scale),
    field: proof_only(field),
    questions: proof_only(questions),
    max_weight: proof_only(max_weight),
  }
}

inline fn word_of(candidate: Candidate, word: Size) -> u16 {
  claim is_word(result, candidate.choices, word)

  first = word * per_word
  u16(code_of(candidate, first))
    + 16 * u16(code_of(candidate, first + 1))
    + 256 * u16(code_of(candidate, first + 2))
    + 4096 * u16(code_of(candidate, first + 3))
}

// A voter's keys for one question, by the candidate's Code.
inline fn keys_for(scale: Scale, weight: u8, mine: Choice) -> Keys {
  require scale.choices <= skipped

  claim if mine < scale.choices { are_keys_for(result, scale, weight, mine) }

  var by_theirs = [Key(0); match_lanes]
  if weight == 0 or mine >= scale.choices { return by_theirs }

  most = scale.best_points(mine) * weight
  by_theirs[skipped] = key_of(unanswered_base, most)
  for theirs, points in scale.rows[mine] {
    by_theirs[theirs] = if scale.is_same_side(mine, u8(theirs)) {
      key_of(agreement_base, points * weight)
    } else {
      key_of(disagreement_base, most - points * weight)
    }
  }

  by_theirs
}

fn key_of(base: Key, points: u8) -> Key {
  require points <= max_points

  claim if base % (kind_span + 1) == 0 { result == base + 128 * points }

  base | (Key(points) << 7)
}

inline fn reason_of(key: Key) -> Reason {
  claim result.question == max_questions - key % 128, result.points == key / 128 % 128

  Reason { question: max_questions - (key & 127), points: (key >> 7) & max_points }
}

// What one pass found for each kind: how many reasons, and their keys from the best down.
type Pass { counts: [[u16; match_lanes]; kind_count], keys: [[Keys; per_pass]; kind_count] }

pub spec fn ReasonTable.takes(self, sheet: Sheet) -> Bool {
  sheet.is_filled(@scale, @questions) and sheet.max_weight <= @max_weight
}

// Returns a match for each leader, with at most `limit` reasons of each kind.
pub inline fn ReasonTable.explain(
  self,
  sheet: Sheet,
  leaders: [Leader],
  limit: Size,
) -> List<Match> {
  proved require @takes(sheet),
    limit >= 1,
    every leader in leaders { leader.candidate < @field.size }
  claim are_of(result, leaders, leaders.size)
  claim are_explained(result, @scale, sheet, @field, @questions, limit)

  var matches = List<Match>()
  matches.reserve_exact(leaders.size)
  while matches.size < leaders.size {
    invariant are_explained(matches, @scale, sheet, @field, @questions, limit)

    spec start = matches.size
    group = leaders[matches.size..].first_items(match_lanes)
    first = @pass(sheet, group, none, proof_only(0))
    later = if limit > per_pass { @later_passes(sheet, group, first, limit) } else { [] }
    for k, leader in group {
      invariant are_of(matches, leaders, start + k)

      why = @reasons_of(first, later, k, limit, proof_only(sheet), proof_only(group))
      matches.push(match_of(leader, why))
    }
  }

  matches
}

// Goes on until there are `limit` reasons of each kind, or no more.
fn ReasonTable.later_passes(
  self,
  sheet: Sheet,
  group: [Leader],
  first: Pass,
  limit: Size,
) -> List<Pass> {
  proved require @takes(sheet), every leader in group { leader.candidate < @field.size }
  proved require @is_pass(sheet, group, first, 0), group.size <= match_lanes
  claim @are_passes(sheet, group, first, result, limit)

  var passes = List<Pass>()
  for number in 1..limit.ceil_div(per_pass) {
    invariant passes.size == number - 1, passes.size <= kind_span

    // Each pass takes up where the one before it stopped.
    invariant every at, pass in passes { @is_pass(sheet, group, pass, at + 1) }

    last = passes.last() else first
    if not last.may_have_more(group.size) { break }
    passes.push(@pass(sheet, group, last, proof_only(number)))
  }

  passes
}

// True if any list of the first `size` matches got all that a pass can give.
fn Pass.may_have_more(self, size: Size) -> Bool {
  require size <= match_lanes

  claim result != @is_last(size)

  @counts[agreement][..size].has(per_pass)
    or @counts[disagreement][..size].has(per_pass)
    or @counts[unanswered][..size].has(per_pass)
}

inline fn ReasonTable.reasons_of(
  self,
  first: Pass,
  later: [Pass],
  k: Size,
  limit: Size,
  sheet: ProofOnly<Sheet>,
  group: ProofOnly<List<Leader>>,
) -> Reasons {
  proved require @takes(sheet),
    limit >= 1,
    k < group.size <= match_lanes,
    group[k].candidate < @field.size
  proved require @are_passes(sheet, group, first, later, limit)
  claim explains(result, @scale, sheet, choices_at(@field, group[k].candidate), @questions, limit)

  spec at = group[k].candidate
  proof {
    passes_cover(self, sheet, group, first, later, limit, agreement, k)
    passes_cover(self, sheet, group, first, later, limit, disagreement, k)
    passes_cover(self, sheet, group, first, later, limit, unanswered, k)
  }

  why = Reasons {
    agreements: listed(
      first,
      later,
      agreement,
      k,
      limit,
      proof_only(@ranked(sheet, at, agreement)),
    ),
    disagreements: listed(
      first,
      later,
      disagreement,
      k,
      limit,
      proof_only(@ranked(sheet, at, disagreement)),
    ),
    unanswered: listed(
      first,
      later,
      unanswered,
      k,
      limit,
      proof_only(@ranked(sheet, at, unanswered)),
    ),
  }

  proof {
    keys_give_main(self, sheet, at, agreement, why.agreements, limit)
    keys_give_main(self, sheet, at, disagreement, why.disagreements, limit)
    keys_give_main(self, sheet, at, unanswered, why.unanswered, limit)
  }

  why
}

// Making all of a pass's reasons and cutting the list short avoids a loop that can't be predicted.
inline fn listed(
  first: Pass,
  later: [Pass],
  kind: Size,
  k: Size,
  limit: Size,
  all: ProofOnly<List<Int>>,
) -> List<Reason> {
  proved require kind < kind_count,
    k < match_lanes,
    limit >= 1,
    covers(first, later, kind, k, all, limit)
  claim coding(kind).spells(result, all, min(limit, all.size))

  size = min(Int(first.counts[kind][k]), limit)
  if size == 0 { return [] }

  var found = List.filled_by(per_pass, i => reason_of(first.keys[kind][i][k]))
  found.truncate(size)
  for done, pass in later {
    invariant coding(kind).spells(found, all, min(min(limit, all.size), (done + 1) * per_pass))

    spec start = found.size
    prove pass.has_keys(kind, k, all, done + 1)
    for i in 0..min(Int(pass.counts[kind][k]), limit - found.size) {
      invariant coding(kind).spells(found, all, start + i)

      found.push(reason_of(pass.keys[kind][i][k]))
    }
  }

  found
}

// Finds each kind's next best keys. They're the nearest below a ceiling, and distances are measured
// around the circle of 16-bit numbers, so that any key above the ceiling is far away.
simd fn ReasonTable.pass(
  self,
  sheet: Sheet,
  group: [Leader],
  previous: read Pass?,
  number: ProofOnly<Int>,
) -> Pass {
  require group.size <= match_lanes
  proved require @takes(sheet), every leader in group { leader.candidate < @field.size }
  proved require if previous is some(last) {
    number >= 1 and @is_pass(sheet, group, last, number - 1)
  } else {
    number == 0
  }

  claim @is_pass(sheet, group, result, number)

  simd512.enable()
  ceilings = ceilings_after(previous)
  nearest = @nearest_to(ceilings, sheet, group)
  found = pass_of(ceilings, nearest)
  prove every k in 0..group.size {
    every kind in 0..kind_count {
      found.has_keys(kind, k, @ranked(sheet, group[k].candidate, kind), number)
    }
  } by {
    keys = @keys_of(sheet, group[k].candidate)
    keys_fit(self, sheet, group[k].candidate)
    if previous is some(last) { ceiling_follows(last, keys, kind, k, number - 1) }
    nearest_are_next(keys, kind, k, number, ceilings[kind][k], nearest[kind], found)
  }

  found
}

inline fn ceilings_after(previous: read Pass?) -> [Keys; kind_count] {
  claim every kind in 0..kind_count {
    every k in 0..match_lanes {
      result[kind][k]
        == if previous is some(last) { last.ceiling(kind, k) } else { coding(kind).top }
    }
  }

  var ceilings = [[Key(0); match_lanes]; kind_count]
  for kind in 0..kind_count { ceilings[kind] = [bases[kind] + kind_span; match_lanes] }
  if previous is some(last) {
    for kind in 0..kind_count {
      var row = [Key(0); match_lanes]
      for k in 0..match_lanes {
        row[k] = if last.counts[kind][k] == per_pass {
          last.keys[kind][per_pass - 1][k] -% 1
        } else {
          bases[kind]
        }
      }

      ceilings[kind] = row
    }
  }

  ceilings
}

// One kind's three smallest distances in each lane, from the smallest up.
type Nearest = [Keys; per_pass]

inline fn ReasonTable.nearest_to(
  self,
  ceilings: [Keys; kind_count],
  sheet: Sheet,
  group: [Leader],
) -> [Nearest; kind_count] {
  require group.size <= match_lanes
  proved require @takes(sheet), every leader in group { leader.candidate < @field.size }

  claim @have_seen(result, ceilings, sheet, group, @words * per_word)

  var nearest = [[[Key.max_value(); match_lanes]; per_pass]; kind_count]
  var words = [[u16(0); match_lanes]; max_words]
  for k, leader in group {
    invariant every m in 0..k { @has_words(words, m, group[m].candidate, @words) }

    for word, answers in @answers[leader.candidate * @words..][..@words] {
      words[word][k] = answers
    }
  }

  (choices, weights) = (sheet.choices[..@words * per_word], sheet.weights[..@words * per_word])
  for word in 0..@words {
    answers = words[word]
    for j in 0..per_word {
      invariant @have_seen(nearest, ceilings, sheet, group, word * per_word + j)

      question = word * per_word + j
      by_theirs = @keys[Int(weights[question]) * codes + choices[question]]
      order = Key(max_questions - question)
      var keys = [Key(0); match_lanes]
      for k in 0..match_lanes { keys[k] = by_theirs[(answers[k] >> (4 * j)) & 15] | order }
      prove every k in 0..group.size {
        keys[k] == @keys_of(sheet, group[k].candidate)[question]
      } by {
        key_is_right(self, sheet, group[k].candidate, word, j, answers[k])
      }

      spec before = nearest
      nearest = [
        with_keys(nearest[agreement], ceilings[agreement], keys),
        with_keys(nearest[disagreement], ceilings[disagreement], keys),
        with_keys(nearest[unanswered], ceilings[unanswered], keys),
      ]
      prove every k in 0..group.size {
        every kind in 0..kind_count {
          lane_of(nearest[kind], k)
            == smallest(@keys_of(sheet, group[k].candidate), ceilings[kind][k], question + 1)
        }
      } by {
        prove lane_of(nearest[kind], k)
          == with_distance(lane_of(before[kind], k), distance(ceilings[kind][k], keys[k]))
      }
    }
  }

  nearest
}

inline fn with_keys(nearest: Nearest, ceilings: Keys, keys: Keys) -> Nearest {
  claim every k in 0..match_lanes {
    lane_of(result, k) == with_distance(lane_of(nearest, k), distance(ceilings[k], keys[k]))
  }

  var first = [Key(0); match_lanes], second = [Key(0); match_lanes], third = [Key(0); match_lanes]
  for k in 0..match_lanes {
    away = ceilings[k] -% keys[k]
    third[k] = min(nearest[2][k], max(nearest[1][k], away))
    second[k] = min(nearest[1][k], max(nearest[0][k], away))
    first[k] = min(nearest[0][k], away)
  }

  [first, second, third]
}

inline fn pass_of(ceilings: [Keys; kind_count], nearest: [Nearest; kind_count]) -> Pass {
  claim every kind in 0..kind_count {
    every k in 0..match_lanes { result.is_from(kind, k, ceilings[kind][k], nearest[kind]) }
  }

  (a, b, c) = (
    keys_at(ceilings[agreement], nearest[agreement]),
    keys_at(ceilings[disagreement], nearest[disagreement]),
    keys_at(ceilings[unanswered], nearest[unanswered]),
  )
  Pass { counts: [a.0, b.0, c.0], keys: [a.1, b.1, c.1] }
}

// Returns how many of the distances lead to a key of the ceiling's kind, and where they lead.
inline fn keys_at(ceilings: Keys, nearest: Nearest) -> ([u16; match_lanes], [Keys; per_pass]) {
  claim every k in 0..match_lanes {
    result.0[k] == count_within(lane_of(nearest, k), ceilings[k] % (kind_span + 1))
      and every i in 0..per_pass { result.1[i][k] == distance(ceilings[k], nearest[i][k]) }
  }

  var counts = [u16(0); match_lanes]
  var first = [Key(0); match_lanes], second = [Key(0); match_lanes], third = [Key(0); match_lanes]
  for k in 0..match_lanes {
    reach = ceilings[k] & kind_span
    counts[k] =
      u16(nearest[0][k] <= reach) + u16(nearest[1][k] <= reach) + u16(nearest[2][k] <= reach)
    first[k] = ceilings[k] -% nearest[0][k]
    second[k] = ceilings[k] -% nearest[1][k]
    third[k] = ceilings[k] -% nearest[2][k]
  }

  (counts, [first, second, third])
}
