// Picks the questions that best explain one candidate's score for one voter.
import ../questionnaire { Candidate, Voter }
import ../scale { Scale }

// `points` includes the voter's weight. For an agreement it's what the candidate earned, and
// otherwise what the candidate lost against an ideal answer.
pub data Reason { question: Size, points: u16 }

// Each list has the most points first, and equal ones in the questionnaire's order. `unanswered`
// is there so that a candidate can't hide a disagreement by skipping the question.
pub data Reasons {
  agreements: List<Reason> = [],     // Both took the same side, or both chose the middle.
  disagreements: List<Reason> = [],  // Both answered, and they didn't.
  unanswered: List<Reason> = [],     // The voter answered, and the candidate skipped.
}

// Returns at most `limit` reasons of each kind. Both sets of answers have to fit the scale.
pub fn explain(scale: Scale, voter: Voter, candidate: Candidate, limit: Size) -> Reasons {
  var reasons = Reasons {}
  if limit == 0 { return reasons }

  for question, entry in voter.answers {
    answer = entry else continue
    theirs = candidate.choices[question]
    earned = u16(answer.weight) * u16(scale.points(answer.choice, theirs))
    lost = u16(answer.weight) * u16(scale.best_points(answer.choice)) - earned
    match theirs {
      none => keep_largest(edit reasons.unanswered, Reason { question, points: lost }, limit)
      some(choice) if scale.side(choice) == scale.side(answer.choice) => {
        keep_largest(edit reasons.agreements, Reason { question, points: earned }, limit)
      }
      some(_) => keep_largest(edit reasons.disagreements, Reason { question, points: lost }, limit)
    }
  }

  reasons
}

fn keep_largest(edit kept: List<Reason>, reason: Reason, limit: Size) {
  var at = kept.size
  while at > 0 and kept[at - 1].points < reason.points { at -= 1 }
  if at >= limit { return }

  kept.truncate(limit - 1)
  kept.insert(at, reason)
}
