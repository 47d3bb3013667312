// Picks the questions that best explain a candidate's score for one voter.
part proofs/reasons

import ../proved { Kind }
import ../questionnaire { Candidate }
import ../scale { Choice, Scale }
import ./keys { Coding, descending, largest_are_main, skips_a_gap, takes_the_next }
import ./leaders { Leader }
import ./points { PointsTable, Term, end_of }
import ./sheet { Sheet, choices_at, earns_at_most }

// `points` includes the voter's weight. For an agreement it's what the candidate earned, and
// otherwise what the candidate lost against an ideal answer.
pub data Reason { question: Size, points: u16 }

// Each list has the most points first, and equal ones in the questionnaire's order. `unanswered`
// is there so that a candidate can't hide a disagreement by skipping the question.
pub data Reasons {
  agreements: List<Reason> = [],     // Both took the same side, or both chose the middle.
  disagreements: List<Reason> = [],  // Both answered, and they didn't.
  unanswered: List<Reason> = [],     // The voter answered, and the candidate skipped.
}

pub data Match { candidate: Size, rank: Size, score: u32, reasons: Reasons }

pub inline fn match_of(leader: Leader, take reasons: Reasons) -> Match {
  Match { candidate: leader.candidate, rank: leader.rank, score: leader.score, reasons }
}

pub spec fn beats(reason: Reason, question: Int, points: Int) -> Bool {
  reason.points > points or (reason.points == points and reason.question < question)
}

// True if `found` has the best `limit` of the `offered` reasons in order, or all if they're fewer.
pub spec fn are_main(found: [Reason], offered: [Int?], limit: Int) -> Bool {
  found.size <= limit
    and (every reason in found {
      offered.get(reason.question) is some(some(points)) and points == reason.points
    })
    and (every j in 0..found.size {
      every i in 0..j { beats(found[i], found[j].question, found[j].points) }
    })
    and every question, entry in offered {
      if entry is some(points) {
        (any reason in found { reason.question == question })
          or (found.size == limit and every reason in found { beats(reason, question, points) })
      }
    }
}

// The same for all three kinds, for the voter on this sheet.
pub spec fn explains(
  why: Reasons,
  scale: Scale,
  sheet: Sheet,
  theirs: [Choice?],
  questions: Int,
  limit: Int,
) -> Bool {
  opaque
  are_main(why.agreements, sheet.reasons(scale, theirs, :agreement, questions), limit)
    and are_main(why.disagreements, sheet.reasons(scale, theirs, :disagreement, questions), limit)
    and are_main(why.unanswered, sheet.reasons(scale, theirs, :unanswered, questions), limit)
}

// A reason as one number, which is larger for more points and then for an earlier question. It's
// never 0, since the last question is 65,534, and so 0 can stand for no reason.
type Key = u32

// The search for the largest key takes this many at a time, which fill a 512-bit vector.
const key_lanes = 16

fn key_of(question: Size, points: u16) -> Key {
  proved require question < 65_535
  claim result == coding().key(question, points)

  (u32(points) << 16) | u32(65_535 - question)
}

fn reason_of(key: Key) -> Reason {
  claim result.question < 65_536, coding().key(result.question, result.points) == key

  Reason { question: 65_535 - (key & 0xffff), points: u16(key >> 16) }
}

// True if `matches` is the first `count` leaders.
pub spec fn are_of(matches: [Match], leaders: [Leader], count: Int) -> Bool {
  matches.size == count and count <= leaders.size and every at, found in matches {
    found.candidate == leaders[at].candidate
      and found.rank == leaders[at].rank
      and found.score == leaders[at].score
  }
}

pub spec fn are_explained(
  matches: [Match],
  scale: Scale,
  sheet: Sheet,
  field: [Candidate],
  questions: Int,
  limit: Int,
) -> Bool {
  every found in matches {
    explains(found.reasons, scale, sheet, choices_at(field, found.candidate), questions, limit)
  }
}

// Returns a match for each leader, with at most `limit` reasons of each kind.
pub inline fn explain_all(
  scale: Scale,
  table: PointsTable,
  field: [Candidate],
  sheet: Sheet,
  leaders: [Leader],
  limit: Size,
) -> List<Match> {
  proved require scale == table.scale, field == table.field, table.takes(sheet)
  proved require every leader in leaders { leader.candidate < field.size }
  claim are_of(result, leaders, leaders.size)
  claim are_explained(result, scale, sheet, field, table.questions, limit)

  if limit == 0 { return leaders.map(leader => match_of(leader, Reasons {})) }
  if table.pairs_for(sheet) is not none and table.quick_reasons is some(quick) {
    return quick.explain(sheet, leaders, limit)
  }

  terms = table.terms(sheet)
  var matches = List<Match>()
  matches.reserve_exact(leaders.size)
  for leader in leaders {
    at = leader.candidate
    why = explain(scale, table, terms, at, field[at], limit, proof_only(sheet))
    matches.push(match_of(leader, why))
  }

  matches
}

// Returns at most `limit` reasons of each kind, for the candidate at position `at` in the table.
// Which kind a question is can't be predicted, so the loop writes all three, and doesn't branch.
fn explain(
  scale: Scale,
  table: PointsTable,
  terms: [Term],
  at: Size,
  candidate: Candidate,
  limit: Size,
  sheet: ProofOnly<Sheet>,
) -> Reasons {
  proved require scale == table.scale, table.field.get(at) == candidate
  proved require table.takes(sheet), table.has_terms(sheet, terms, sheet.weights.size)
  claim explains(result, scale, sheet, candidate.choices, table.questions, limit)

  size = terms.size.round_up(key_lanes)
  var keys = List.filled(3 * size, Key(0))
  for i, term in terms {
    invariant every j in 0..size {
      keys[j] == key_for(scale, sheet, candidate.choices, terms[..i], j, :agreement)
        and keys[size + j] == key_for(scale, sheet, candidate.choices, terms[..i], j, :disagreement)
        and keys[2 * size + j]
          == key_for(scale, sheet, candidate.choices, terms[..i], j, :unanswered)
    }

    (keys[i], keys[size + i], keys[2 * size + i]) =
      keys_of(scale, table, term, at, candidate, sheet)
  }

  found = Reasons {
    agreements: largest(keys[..size], limit),
    disagreements: largest(keys[size..2 * size], limit),
    unanswered: largest(keys[2 * size..], limit),
  }

  proof {
    terms_give_main(
      table,
      sheet,
      candidate.choices,
      terms,
      :agreement,
      keys[..size],
      found.agreements,
      limit,
    )
    terms_give_main(
      table,
      sheet,
      candidate.choices,
      terms,
      :disagreement,
      keys[size..2 * size],
      found.disagreements,
      limit,
    )
    terms_give_main(
      table,
      sheet,
      candidate.choices,
      terms,
      :unanswered,
      keys[2 * size..],
      found.unanswered,
      limit,
    )
  }

  found
}

// The term's key as an agreement, a disagreement and an unanswered question. Two of them are 0.
inline fn keys_of(
  scale: Scale,
  table: PointsTable,
  term: Term,
  at: Size,
  candidate: Candidate,
  sheet: ProofOnly<Sheet>,
) -> (Key, Key, Key) {
  proved require scale == table.scale, table.field.get(at) == candidate
  proved require table.takes(sheet), table.is_term(sheet, term)
  claim result.0 == key_at(scale, sheet, candidate.choices, term.question, :agreement)
  claim result.1 == key_at(scale, sheet, candidate.choices, term.question, :disagreement)
  claim result.2 == key_at(scale, sheet, candidate.choices, term.question, :unanswered)

  proof earns_at_most(sheet, scale, table.questions, candidate.choices, term.question)
  theirs = candidate.choices[term.question]
  is_answered = theirs is not none
  agrees = is_answered & scale.is_same_side(term.choice, theirs else 0)
  earned = u16(table.points(term, at)) * u16(term.weight)
  loss = key_of(term.question, term.most - earned)
  (
    key_of(term.question, earned) * u32(agrees),
    loss * u32(is_answered & (not agrees)),
    loss * u32(not is_answered),
  )
}

// A few passes that each find the next largest key are much faster than a sort.
simd fn largest(keys: [Key], limit: Size) -> List<Reason> {
  require keys.size % key_lanes == 0

  spec all = descending(numbers(keys), 0, coding().top)

  claim coding().spells(result, all, min(limit, all.size))

  var found = List<Reason>(), ceiling = u32.max_value()
  for count in 0..limit {
    invariant coding().spells(found, all, count),
      all[count..] == descending(numbers(keys), 0, ceiling)

    next = largest_up_to(keys, ceiling)
    if next == 0 {
      proof skips_a_gap(numbers(keys), 0, 0, ceiling)
      break
    }

    proof takes_the_next(numbers(keys), 0, next, ceiling)
    found.push(reason_of(next))
    ceiling = next - 1
  }

  found
}

// Returns 0 if there's none.
inline fn largest_up_to(keys: [Key], ceiling: Key) -> Key {
  proved require keys.size % key_lanes == 0
  claim result <= ceiling, result == 0 or keys.has(result)
  claim every key in keys { key <= result or key > ceiling }

  var best = [u32(0); key_lanes]
  for start in 0..keys.size by key_lanes {
    block = keys[start..][..key_lanes]
    for k in 0..key_lanes {
      best[k] = max(best[k], if block[k] <= ceiling { block[k] } else { 0 })
    }
  }

  var next = u32(0)
  for key in best { next = max(next, key) }
  next
}
