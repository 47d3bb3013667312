// The rules in NOTES.md, for the rankings and the trials that a caller gets. The calls claim
// `is_ranking` or `Trial.is_of` of each one. Nothing here is built into a program.
part proofs/laws

import ./audit { Trial }
import ./compass { Compass, Match, Options, Ranking }
import ./proved { TrialCounts, only_skips }
import ./questionnaire { Candidate, Voter }
import ./scale { Scale }

// True if the two differ only in that the candidate at `who` skips more questions in `evasive`.
pub spec fn evades(candid: Compass, evasive: Compass, who: Int) -> Bool {
  candid.questionnaire == evasive.questionnaire
    and 0 <= who < candid.candidates.size
    and evasive.candidates.size == candid.candidates.size
    and only_skips(candid.candidates[who], evasive.candidates[who])
    and every at, candidate in candid.candidates {
      at == who or evasive.candidates[at] == candidate
    }
}

// True if `ranking` lists this candidate, with a rank and a score that are at least as good.
pub spec fn does_as_well(ranking: Ranking, candidate: Int, other: Match) -> Bool {
  any found in ranking.matches {
    found.candidate == candidate and found.rank <= other.rank and found.score >= other.score
  }
}

pub proof fn skipping_raises_no_score(
  candid: Compass,
  evasive: Compass,
  who: Int,
  voter: Voter,
  before: List<u32>,
  after: List<u32>,
) {
  require evades(candid, evasive, who)
  require candid.are_scores(voter, before), evasive.are_scores(voter, after)

  claim after[who] <= before[who]

  proved.skipping_never_raises_a_score(
    candid.questionnaire.scale,
    voter,
    candid.candidates[who],
    evasive.candidates[who],
  )
}

// A candidate who is recommended after skipping would have been anyway, and at least as highly. And
// every rival who would have been recommended still is.
pub proof fn skipping_gains_nothing(
  candid: Compass,
  evasive: Compass,
  who: Int,
  voter: Voter,
  options: Options,
  before: Ranking,
  after: Ranking,
) {
  require evades(candid, evasive, who)
  require candid.is_ranking(voter, options, before), evasive.is_ranking(voter, options, after)

  claim every found in after.matches {
    if found.candidate == who { does_as_well(before, who, found) }
  }

  claim every found in before.matches {
    if found.candidate != who { does_as_well(after, found.candidate, found) }
  }

  (scale, was, now) = (candid.questionnaire.scale, candid.candidates, evasive.candidates)
  prove was == was[..who] + [was[who]] + was[who + 1..],
    now == was[..who] + [now[who]] + was[who + 1..]
  proved.skipping_never_raises_a_score(scale, voter, was[who], now[who])
  prove proved.rank(scale, voter, now, now[who]) >= proved.rank(scale, voter, was, was[who])
  prove every rival in was {
    proved.rank(scale, voter, now, rival) <= proved.rank(scale, voter, was, rival)
  }
}

// Equal scores share a rank, and a higher one gets a better rank. Nobody is left out who has as
// high a score as someone who's listed, so a tie is never cut.
pub proof fn rankings_follow_scores(
  compass: Compass,
  voter: Voter,
  options: Options,
  ranking: Ranking,
  scores: List<u32>,
) {
  require compass.is_ranking(voter, options, ranking), compass.are_scores(voter, scores)

  claim every a in ranking.matches {
    every b in ranking.matches {
      (a.score == b.score) == (a.rank == b.rank) and (a.score > b.score) == (a.rank < b.rank)
    }
  }

  claim every found in ranking.matches {
    every at, score in scores {
      if score >= found.score { does_as_well(ranking, at, found) }
    }
  }
}

// Wherever a candidate is moved to in the input, they're still listed, with the same rank and
// score.
pub proof fn rankings_ignore_input_order(
  compass: Compass,
  shuffled: Compass,
  voter: Voter,
  options: Options,
  ranking: Ranking,
  other: Ranking,
) {
  require shuffled.questionnaire == compass.questionnaire,
    is_permutation(compass.candidates, shuffled.candidates)
  require compass.is_ranking(voter, options, ranking), shuffled.is_ranking(voter, options, other)

  claim every found in ranking.matches {
    every at, candidate in shuffled.candidates {
      if candidate == compass.candidates[found.candidate] {
        any moved in other.matches {
          moved.candidate == at and moved.rank == found.rank and moved.score == found.score
        }
      }
    }
  }
}

pub proof fn a_ranking_is_never_empty(
  compass: Compass,
  voter: Voter,
  options: Options,
  ranking: Ranking,
) {
  require compass.is_ranking(voter, options, ranking), not compass.candidates.is_empty()

  claim not ranking.matches.is_empty()

  (scale, field) = (compass.questionnaire.scale, compass.candidates)
  winner = field[find_best(proved.scores(scale, voter, field), field.size - 1)]
  prove proved.rank(scale, voter, field, winner) == 1
}

// Where the highest score up to `last` is.
spec fn find_best(all: [Int], last: Int) -> Int {
  require 0 <= last < all.size
  decreases last

  claim 0 <= result <= last and every at in 0..last + 1 { all[at] <= all[result] }

  if last == 0 { return 0 }
  earlier = find_best(all, last - 1)
  if all[last] > all[earlier] { last } else { earlier }
}

// I'm never told that I agree with a candidate who took another side or didn't answer, or about a
// question that I skipped. This doesn't use `proved.side`, so that a slip there can't hide.
pub proof fn agreements_are_real(
  compass: Compass,
  voter: Voter,
  options: Options,
  ranking: Ranking,
) {
  require compass.is_ranking(voter, options, ranking)

  spec top = compass.questionnaire.scale.choices - 1

  claim every found in ranking.matches {
    every reason in found.reasons.agreements {
      voter.answers.get(reason.question) is some(some(mine))
        and compass.candidates[found.candidate].choices.get(reason.question) is some(some(theirs))
        and (2 * Int(mine.choice) < top) == (2 * Int(theirs) < top)
        and (2 * Int(mine.choice) > top) == (2 * Int(theirs) > top)
    }
  }
}

// Real candidates who answered nothing can be added or removed, anywhere in the list, and a trial
// stays the same. So does its verdict, which reads only the trial.
pub proof fn blank_candidates_change_no_trial(
  compass: Compass,
  other: Compass,
  newcomer: Candidate,
  voters: [Voter],
  places: Int,
  before: Trial,
  after: Trial,
) {
  require other.questionnaire == compass.questionnaire
  require proved.rivals(other.candidates) == proved.rivals(compass.candidates)
  require before.is_of(compass, newcomer, voters, places),
    after.is_of(other, newcomer, voters, places)

  claim after == before

  prove every voter in voters {
    proved.trial(other.questionnaire, other.candidates, newcomer, places, voter)
      == proved.trial(compass.questionnaire, compass.candidates, newcomer, places, voter)
  } by {
    only_rivals_count(compass, other, newcomer, places, voter)
  }

  prove after.voters == before.voters, after.wins == before.wins, after.losses == before.losses
  prove after.first == before.first, after.rivals_first == before.rivals_first
  prove after.recommended == before.recommended,
    after.rivals_recommended == before.rivals_recommended
}

// An audit never says that the scoring favors a candidate who answers nothing.
pub proof fn silence_is_never_favored(
  compass: Compass,
  silent: Candidate,
  voters: [Voter],
  places: Int,
  trial: Trial,
) {
  require every choice in silent.choices { choice is none }
  require trial.is_of(compass, silent, voters, places)

  claim not trial.is_favored()

  (form, field) = (compass.questionnaire, compass.candidates)
  rivals = proved.rivals(field).size
  prove every voter in voters {
    counts = proved.trial(form, field, silent, places, voter)
    counts.wins == 0
      and counts.losses >= 0
      and counts.rivals_first >= 0
      and counts.rivals_recommended >= 0
      and counts.first * rivals <= counts.rivals_first
      and counts.recommended * rivals <= counts.rivals_recommended
  } by {
    silence_wins_nothing(compass, silent, places, voter)
  }

  sum_le(
    voters,
    voter => proved.trial(form, field, silent, places, voter).first * rivals,
    voter => proved.trial(form, field, silent, places, voter).rivals_first,
  )
  sum_le(
    voters,
    voter => proved.trial(form, field, silent, places, voter).recommended * rivals,
    voter => proved.trial(form, field, silent, places, voter).rivals_recommended,
  )
  prove trial.wins == 0, trial.losses >= 0, trial.rivals_first >= 0, trial.rivals_recommended >= 0
  prove trial.first * trial.rivals <= trial.rivals_first
  prove trial.recommended * trial.rivals <= trial.rivals_recommended
}

// Nor is a candidate ever favored because of its skips. It would be favored without them too.
pub proof fn skipping_earns_no_favor(
  compass: Compass,
  candid: Candidate,
  evasive: Candidate,
  voters: [Voter],
  places: Int,
  before: Trial,
  after: Trial,
) {
  require only_skips(candid, evasive)
  require before.is_of(compass, candid, voters, places),
    after.is_of(compass, evasive, voters, places)

  claim if after.is_favored() { before.is_favored() }

  (form, field) = (compass.questionnaire, compass.candidates)
  prove every voter in voters {
    (was, now) = (
      proved.trial(form, field, candid, places, voter),
      proved.trial(form, field, evasive, places, voter),
    )
    now.wins <= was.wins
      and now.losses >= was.losses
      and now.first <= was.first
      and now.rivals_first >= was.rivals_first
      and now.recommended <= was.recommended
      and now.rivals_recommended >= was.rivals_recommended
  } by {
    skipping_wins_no_more(compass, candid, evasive, places, voter)
  }

  prove after.wins <= before.wins, after.losses >= before.losses
  prove after.first <= before.first, after.rivals_first >= before.rivals_first
  prove after.recommended <= before.recommended,
    after.rivals_recommended >= before.rivals_recommended
}

// And an audit never clears a candidate whom every ranked voter puts ahead of all its rivals.
pub proof fn a_sure_winner_is_favored(
  compass: Compass,
  winner: Candidate,
  voters: [Voter],
  places: Int,
  trial: Trial,
) {
  spec form = compass.questionnaire

  require audit.trial_refusal(compass, voters) is none, compass.fits(voters, 0, voters.size)
  require trial.is_of(compass, winner, voters, places)
  require every voter in voters {
    form.is_too_few(voter) or every rival in proved.rivals(compass.candidates) {
      proved.score(form.scale, voter, rival.choices)
        < proved.score(form.scale, voter, winner.choices)
    }
  }

  claim trial.is_favored()

  prove every voter in voters {
    counts = proved.trial(form, compass.candidates, winner, places, voter)
    counts.losses == 0 and counts.wins == if form.is_too_few(voter) { 0 } else { trial.rivals }
  }

  prove trial.losses == 0, trial.wins > 0
}
