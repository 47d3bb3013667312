// Picks the questions that best explain a candidate's score for one voter.
import ../questionnaire { Candidate }
import ../scale { Scale }
import ./leaders { Leader }
import ./points { PointsTable, Term }
import ./sheet { Sheet }

// `points` includes the voter's weight. For an agreement it's what the candidate earned, and
// otherwise what the candidate lost against an ideal answer.
pub data Reason { question: Size, points: u16 }

// Each list has the most points first, and equal ones in the questionnaire's order. `unanswered`
// is there so that a candidate can't hide a disagreement by skipping the question.
pub data Reasons {
  agreements: List<Reason> = [],     // Both took the same side, or both chose the middle.
  disagreements: List<Reason> = [],  // Both answered, and they didn't.
  unanswered: List<Reason> = [],     // The voter answered, and the candidate skipped.
}

pub data Match { candidate: Size, rank: Size, score: u32, reasons: Reasons }

pub inline fn match_of(leader: Leader, take reasons: Reasons) -> Match {
  Match { candidate: leader.candidate, rank: leader.rank, score: leader.score, reasons }
}

// A reason as one number, which is larger for more points and then for an earlier question. It's
// never 0, since the last question is 65,534, and so 0 can stand for no reason.
type Key = u32

const lanes = 16

fn key_of(question: Size, points: u16) -> Key { (u32(points) << 16) | u32(65_535 - question) }

fn reason_of(key: Key) -> Reason {
  Reason { question: 65_535 - (key & 0xffff), points: u16(key >> 16) }
}

// True if `matches` is the first `count` leaders.
pub spec fn are_of(matches: [Match], leaders: [Leader], count: Int) -> Bool {
  matches.size == count and count <= leaders.size and every at, found in matches {
    found.candidate == leaders[at].candidate
      and found.rank == leaders[at].rank
      and found.score == leaders[at].score
  }
}

// Returns a match for each leader, with at most `limit` reasons of each kind.
pub inline fn explain_all(
  scale: Scale,
  table: PointsTable,
  field: [Candidate],
  sheet: Sheet,
  leaders: [Leader],
  limit: Size,
) -> List<Match> {
  claim are_of(result, leaders, leaders.size)

  if limit == 0 { return leaders.map(leader => match_of(leader, Reasons {})) }
  if table.pairs_for(sheet) is not none and table.quick_reasons is some(quick) {
    return quick.explain(sheet, leaders, limit)
  }

  terms = table.terms(sheet)
  leaders.map(leader => {
    match_of(leader, explain(scale, table, terms, leader.candidate, field[leader.candidate], limit))
  })
}

// Returns at most `limit` reasons of each kind, for the candidate at position `at` in the table.
// Which kind a question is can't be predicted, so the loop writes all three, and doesn't branch.
fn explain(
  scale: Scale,
  table: PointsTable,
  terms: [Term],
  at: Size,
  candidate: Candidate,
  limit: Size,
) -> Reasons {
  size = terms.size.round_up(lanes)
  var keys = List.filled(3 * size, Key(0))
  for i, term in terms {
    theirs = candidate.choices[term.question]
    is_answered = theirs is not none
    agrees = is_answered & scale.is_same_side(term.choice, theirs else 0)
    earned = u16(table.row(term)[at]) * u16(term.weight)
    loss = key_of(term.question, term.most - earned)
    keys[i] = key_of(term.question, earned) * u32(agrees)
    keys[size + i] = loss * u32(is_answered & (not agrees))
    keys[2 * size + i] = loss * u32(not is_answered)
  }

  Reasons {
    agreements: largest(keys[..size], limit),
    disagreements: largest(keys[size..2 * size], limit),
    unanswered: largest(keys[2 * size..], limit),
  }
}

// A few passes that each find the next largest key are much faster than a sort.
simd fn largest(keys: [Key], limit: Size) -> List<Reason> {
  require keys.size % lanes == 0

  var found = List<Reason>(), ceiling = u32.max_value()
  for _ in 0..limit {
    var best = [u32(0); lanes]
    for start in 0..keys.size by lanes {
      block = keys[start..][..lanes]
      for k in 0..lanes {
        best[k] = max(best[k], if block[k] <= ceiling { block[k] } else { 0 })
      }
    }

    var next = u32(0)
    for key in best { next = max(next, key) }
    if next == 0 { break }

    found.push(reason_of(next))
    ceiling = next - 1
  }

  found
}
