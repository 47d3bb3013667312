// The rules in NOTES.md, for the shortlists that a caller gets. Nothing here is built into a
// program.
part proofs/deal_breaker_laws

import ./compass { Compass, Match, Options, Ranking, Reason, Shortlist, are_answered }
import ./engine/reasons { are_main }
import ./laws { does_as_well, evades }
import ./proved { is_ruled_out, shortlist_rank }
import ./questionnaire { Voter }

// True if both answered, on the same side or both in the middle. This doesn't use `proved.side` or
// `is_ruled_out`, so that a slip there can't hide.
pub spec fn is_on_my_side(compass: Compass, voter: Voter, who: Int, question: Int) -> Bool {
  top = compass.questionnaire.scale.choices - 1
  voter.answers.get(question) is some(some(mine))
    and compass.candidates.get(who) is some(candidate)
    and candidate.choices.get(question) is some(some(theirs))
    and (2 * Int(mine.choice) < top) == (2 * Int(theirs) < top)
    and (2 * Int(mine.choice) > top) == (2 * Int(theirs) > top)
}

pub spec fn is_on_my_side_of_all(
  compass: Compass,
  voter: Voter,
  who: Int,
  questions: [Int],
) -> Bool {
  every question in questions { is_on_my_side(compass, voter, who, question) }
}

// I'm never recommended a candidate who is against me on a deal-breaker, or won't say. Nor am I
// told of an agreement that isn't one.
pub proof fn the_shortlisted_are_on_my_side(
  compass: Compass,
  voter: Voter,
  deal_breakers: [Int],
  options: Options,
  shortlist: Shortlist,
) {
  require are_answered(voter, deal_breakers)
  require compass.is_shortlist(voter, deal_breakers, options, shortlist)

  claim every found in shortlist.matches {
    is_on_my_side_of_all(compass, voter, found.candidate, deal_breakers)
  }

  claim every found in shortlist.matches {
    every reason in found.reasons.agreements {
      is_on_my_side(compass, voter, found.candidate, reason.question)
    }
  }
}

// Deal-breakers never cost me a recommended candidate who is on my side of them all.
pub proof fn those_on_my_side_lose_nothing(
  compass: Compass,
  voter: Voter,
  deal_breakers: [Int],
  options: Options,
  ranking: Ranking,
  shortlist: Shortlist,
) {
  require compass.is_ranking(voter, options, ranking)
  require compass.is_shortlist(voter, deal_breakers, options, shortlist)

  claim every found in ranking.matches {
    if is_on_my_side_of_all(compass, voter, found.candidate, deal_breakers) {
      does_as_well(shortlist.matches, found.candidate, found)
    }
  }

  // They aren't ruled out, and ruling out others can only move them up.
  (scale, field) = (compass.questionnaire.scale, compass.candidates)
  prove every found in ranking.matches {
    if is_on_my_side_of_all(compass, voter, found.candidate, deal_breakers) {
      not is_ruled_out(scale, voter, deal_breakers, field[found.candidate])
        and shortlist_rank(scale, voter, deal_breakers, field, field[found.candidate]) <= found.rank
    }
  }
}

// The usual ranking may have any number of places, so this covers everyone who's shortlisted.
pub proof fn deal_breakers_change_no_score_or_reason(
  compass: Compass,
  voter: Voter,
  deal_breakers: [Int],
  options: Options,
  usual_options: Options,
  ranking: Ranking,
  shortlist: Shortlist,
) {
  require usual_options.reasons == options.reasons,
    compass.is_ranking(voter, usual_options, ranking)
  require compass.is_shortlist(voter, deal_breakers, options, shortlist)

  claim shortlist.best_possible == ranking.best_possible
  claim every found in shortlist.matches {
    every usual in ranking.matches {
      if usual.candidate == found.candidate {
        usual.score == found.score and usual.reasons == found.reasons
      }
    }
  } by {
    reasons_are_unique(compass, voter, options.reasons, usual, found)
  }
}

// The deal-breakers' order doesn't matter, and nor does giving one twice.
pub proof fn only_the_set_of_deal_breakers_matters(
  compass: Compass,
  voter: Voter,
  deal_breakers: [Int],
  reordered: [Int],
  options: Options,
  shortlist: Shortlist,
  other: Shortlist,
) {
  require every question in deal_breakers { reordered.has(question) }
  require every question in reordered { deal_breakers.has(question) }
  require compass.is_shortlist(voter, deal_breakers, options, shortlist)
  require compass.is_shortlist(voter, reordered, options, other)

  claim other == shortlist

  scale = compass.questionnaire.scale
  prove every candidate in compass.candidates {
    is_ruled_out(scale, voter, deal_breakers, candidate)
      == is_ruled_out(scale, voter, reordered, candidate)
  }

  matches_are_unique(compass, voter, deal_breakers, options, shortlist.matches, other.matches)
}

pub proof fn no_deal_breakers_change_nothing(
  compass: Compass,
  voter: Voter,
  options: Options,
  ranking: Ranking,
  shortlist: Shortlist,
) {
  require compass.is_ranking(voter, options, ranking),
    compass.is_shortlist(voter, [], options, shortlist)

  claim shortlist.matches == ranking.matches, shortlist.ruled_out == 0

  matches_are_unique(compass, voter, [], options, shortlist.matches, ranking.matches)
}

// A candidate who is shortlisted after skipping would have been anyway, and at least as highly. And
// every other candidate who would have been shortlisted still is. This would be false if skipping a
// deal-breaker didn't rule a candidate out.
pub proof fn skipping_gains_nothing_with_deal_breakers(
  candid: Compass,
  evasive: Compass,
  who: Int,
  voter: Voter,
  deal_breakers: [Int],
  options: Options,
  before: Shortlist,
  after: Shortlist,
) {
  require evades(candid, evasive, who)
  require candid.is_shortlist(voter, deal_breakers, options, before)
  require evasive.is_shortlist(voter, deal_breakers, options, after)

  claim every found in after.matches {
    if found.candidate == who { does_as_well(before.matches, who, found) }
  }

  claim every found in before.matches {
    if found.candidate != who { does_as_well(after.matches, found.candidate, found) }
  }

  (scale, was, now) = (candid.questionnaire.scale, candid.candidates, evasive.candidates)
  proved.skipping_never_raises_a_score(scale, voter, was[who], now[who])
  prove if is_ruled_out(scale, voter, deal_breakers, was[who]) {
    is_ruled_out(scale, voter, deal_breakers, now[who])
  }

  prove shortlist_rank(scale, voter, deal_breakers, now, now[who])
    >= shortlist_rank(scale, voter, deal_breakers, was, was[who])
  prove every other in was {
    shortlist_rank(scale, voter, deal_breakers, now, other)
      <= shortlist_rank(scale, voter, deal_breakers, was, other)
  }
}

// Equal scores share a rank, and a higher one gets a better rank. Nobody on my side of the
// deal-breakers is left out who has as high a score as someone who's listed, so a tie is never cut.
pub proof fn shortlists_follow_scores(
  compass: Compass,
  voter: Voter,
  deal_breakers: [Int],
  options: Options,
  shortlist: Shortlist,
  scores: List<u32>,
) {
  require compass.is_shortlist(voter, deal_breakers, options, shortlist),
    compass.are_scores(voter, scores)

  claim every a in shortlist.matches {
    every b in shortlist.matches {
      (a.score == b.score) == (a.rank == b.rank) and (a.score > b.score) == (a.rank < b.rank)
    }
  }

  claim every found in shortlist.matches {
    every at, score in scores {
      if score >= found.score and is_on_my_side_of_all(compass, voter, at, deal_breakers) {
        any other in shortlist.matches { other.candidate == at }
      }
    }
  }
}

// Wherever a candidate is moved to in the input, they're still listed, with the same rank and
// score.
pub proof fn shortlists_ignore_input_order(
  compass: Compass,
  shuffled: Compass,
  voter: Voter,
  deal_breakers: [Int],
  options: Options,
  shortlist: Shortlist,
  other: Shortlist,
) {
  require shuffled.questionnaire == compass.questionnaire,
    is_permutation(compass.candidates, shuffled.candidates)
  require compass.is_shortlist(voter, deal_breakers, options, shortlist)
  require shuffled.is_shortlist(voter, deal_breakers, options, other)

  claim other.ruled_out == shortlist.ruled_out
  claim every found in shortlist.matches {
    every at, candidate in shuffled.candidates {
      if candidate == compass.candidates[found.candidate] {
        any moved in other.matches {
          moved.candidate == at and moved.rank == found.rank and moved.score == found.score
        }
      }
    }
  }
}
