// The rules in NOTES.md, for the rankings that a caller gets. The calls claim `is_ranking` of each
// one. Nothing here is built into a program.
import ./compass { Compass, Match, Options, Ranking }
import ./proved { only_skips }
import ./questionnaire { Voter }

// True if the two differ only in that the candidate at `who` skips more questions in `evasive`.
pub spec fn evades(candid: Compass, evasive: Compass, who: Int) -> Bool {
  candid.questionnaire == evasive.questionnaire
    and 0 <= who < candid.candidates.size
    and evasive.candidates.size == candid.candidates.size
    and only_skips(candid.candidates[who], evasive.candidates[who])
    and every at, candidate in candid.candidates {
      at == who or evasive.candidates[at] == candidate
    }
}

// True if this candidate is in `matches`, with a rank and a score at least as good as `other`'s.
pub spec fn does_as_well(matches: [Match], candidate: Int, other: Match) -> Bool {
  any found in matches {
    found.candidate == candidate and found.rank <= other.rank and found.score >= other.score
  }
}

pub proof fn skipping_raises_no_score(
  candid: Compass,
  evasive: Compass,
  who: Int,
  voter: Voter,
  before: List<u32>,
  after: List<u32>,
) {
  require evades(candid, evasive, who)
  require candid.are_scores(voter, before), evasive.are_scores(voter, after)

  claim after[who] <= before[who]

  proved.skipping_never_raises_a_score(
    candid.questionnaire.scale,
    voter,
    candid.candidates[who],
    evasive.candidates[who],
  )
}

// A candidate who is recommended after skipping would have been anyway, and at least as highly. And
// every other candidate who would have been recommended still is.
pub proof fn skipping_gains_nothing(
  candid: Compass,
  evasive: Compass,
  who: Int,
  voter: Voter,
  options: Options,
  before: Ranking,
  after: Ranking,
) {
  require evades(candid, evasive, who)
  require candid.is_ranking(voter, options, before), evasive.is_ranking(voter, options, after)

  claim every found in after.matches {
    if found.candidate == who { does_as_well(before.matches, who, found) }
  }

  claim every found in before.matches {
    if found.candidate != who { does_as_well(after.matches, found.candidate, found) }
  }

  (scale, was, now) = (candid.questionnaire.scale, candid.candidates, evasive.candidates)
  prove was == was[..who] + [was[who]] + was[who + 1..],
    now == was[..who] + [now[who]] + was[who + 1..]
  proved.skipping_never_raises_a_score(scale, voter, was[who], now[who])
  prove proved.rank(scale, voter, now, now[who]) >= proved.rank(scale, voter, was, was[who])
  prove every other in was {
    proved.rank(scale, voter, now, other) <= proved.rank(scale, voter, was, other)
  }
}

// Equal scores share a rank, and a higher one gets a better rank. Nobody is left out who has as
// high a score as someone who's listed, so a tie is never cut.
pub proof fn rankings_follow_scores(
  compass: Compass,
  voter: Voter,
  options: Options,
  ranking: Ranking,
  scores: List<u32>,
) {
  require compass.is_ranking(voter, options, ranking), compass.are_scores(voter, scores)

  claim every a in ranking.matches {
    every b in ranking.matches {
      (a.score == b.score) == (a.rank == b.rank) and (a.score > b.score) == (a.rank < b.rank)
    }
  }

  claim every found in ranking.matches {
    every at, score in scores {
      if score >= found.score { does_as_well(ranking.matches, at, found) }
    }
  }
}

// Wherever a candidate is moved to in the input, they're still listed, with the same rank and
// score.
pub proof fn rankings_ignore_input_order(
  compass: Compass,
  shuffled: Compass,
  voter: Voter,
  options: Options,
  ranking: Ranking,
  other: Ranking,
) {
  require shuffled.questionnaire == compass.questionnaire,
    is_permutation(compass.candidates, shuffled.candidates)
  require compass.is_ranking(voter, options, ranking), shuffled.is_ranking(voter, options, other)

  claim every found in ranking.matches {
    every at, candidate in shuffled.candidates {
      if candidate == compass.candidates[found.candidate] {
        any moved in other.matches {
          moved.candidate == at and moved.rank == found.rank and moved.score == found.score
        }
      }
    }
  }
}

pub proof fn a_ranking_is_never_empty(
  compass: Compass,
  voter: Voter,
  options: Options,
  ranking: Ranking,
) {
  require compass.is_ranking(voter, options, ranking), not compass.candidates.is_empty()

  claim not ranking.matches.is_empty()

  (scale, field) = (compass.questionnaire.scale, compass.candidates)
  winner = field[find_best(proved.scores(scale, voter, field), field.size - 1)]
  prove proved.rank(scale, voter, field, winner) == 1
}

// Where the highest score up to `last` is.
spec fn find_best(all: [Int], last: Int) -> Int {
  require 0 <= last < all.size
  decreases last

  claim 0 <= result <= last and every at in 0..last + 1 { all[at] <= all[result] }

  if last == 0 { return 0 }
  earlier = find_best(all, last - 1)
  if all[last] > all[earlier] { last } else { earlier }
}

// I'm never told that I agree with a candidate who took another side or didn't answer, or about a
// question that I skipped. This doesn't use `proved.side`, so that a slip there can't hide.
pub proof fn agreements_are_real(
  compass: Compass,
  voter: Voter,
  options: Options,
  ranking: Ranking,
) {
  require compass.is_ranking(voter, options, ranking)

  spec top = compass.questionnaire.scale.choices - 1

  claim every found in ranking.matches {
    every reason in found.reasons.agreements {
      voter.answers.get(reason.question) is some(some(mine))
        and compass.candidates[found.candidate].choices.get(reason.question) is some(some(theirs))
        and (2 * Int(mine.choice) < top) == (2 * Int(theirs) < top)
        and (2 * Int(mine.choice) > top) == (2 * Int(theirs) > top)
    }
  }
}
