// The rules in NOTES.md, for the trials that a caller gets. The calls claim `Trial.is_of` of each
// one. Nothing here is built into a program.
part proofs/trial_laws

import ./audit { Trial }
import ./compass { Compass }
import ./proved { TrialCounts, only_skips }
import ./questionnaire { Candidate, Voter }
import ./scale { Scale }

// Real candidates who answered nothing can be added or removed, anywhere in the list, and a trial
// stays the same. So does its verdict, which reads only the trial.
pub proof fn blank_candidates_change_no_trial(
  compass: Compass,
  other: Compass,
  newcomer: Candidate,
  voters: [Voter],
  places: Int,
  before: Trial,
  after: Trial,
) {
  require other.questionnaire == compass.questionnaire
  require proved.rivals(other.candidates) == proved.rivals(compass.candidates)
  require before.is_of(compass, newcomer, voters, places),
    after.is_of(other, newcomer, voters, places)

  claim after == before

  prove every voter in voters {
    proved.trial(other.questionnaire, other.candidates, newcomer, places, voter)
      == proved.trial(compass.questionnaire, compass.candidates, newcomer, places, voter)
  } by {
    only_rivals_count(compass, other, newcomer, places, voter)
  }

  prove after.voters == before.voters, after.wins == before.wins, after.losses == before.losses
  prove after.first == before.first, after.rivals_first == before.rivals_first
  prove after.recommended == before.recommended,
    after.rivals_recommended == before.rivals_recommended
}

// An audit never says that the scoring favors a candidate who answers nothing.
pub proof fn silence_is_never_favored(
  compass: Compass,
  silent: Candidate,
  voters: [Voter],
  places: Int,
  trial: Trial,
) {
  require every choice in silent.choices { choice is none }
  require trial.is_of(compass, silent, voters, places)

  claim not trial.is_favored()

  (form, field) = (compass.questionnaire, compass.candidates)
  rivals = proved.rivals(field).size
  prove every voter in voters {
    counts = proved.trial(form, field, silent, places, voter)
    counts.wins == 0
      and counts.losses >= 0
      and counts.rivals_first >= 0
      and counts.rivals_recommended >= 0
      and counts.first * rivals <= counts.rivals_first
      and counts.recommended * rivals <= counts.rivals_recommended
  } by {
    silence_wins_nothing(compass, silent, places, voter)
  }

  sum_le(
    voters,
    voter => proved.trial(form, field, silent, places, voter).first * rivals,
    voter => proved.trial(form, field, silent, places, voter).rivals_first,
  )
  sum_le(
    voters,
    voter => proved.trial(form, field, silent, places, voter).recommended * rivals,
    voter => proved.trial(form, field, silent, places, voter).rivals_recommended,
  )
  prove trial.wins == 0, trial.losses >= 0, trial.rivals_first >= 0, trial.rivals_recommended >= 0
  prove trial.first * trial.rivals <= trial.rivals_first
  prove trial.recommended * trial.rivals <= trial.rivals_recommended
}

// Nor is a candidate ever favored because of its skips. It would be favored without them too.
pub proof fn skipping_earns_no_favor(
  compass: Compass,
  candid: Candidate,
  evasive: Candidate,
  voters: [Voter],
  places: Int,
  before: Trial,
  after: Trial,
) {
  require only_skips(candid, evasive)
  require before.is_of(compass, candid, voters, places),
    after.is_of(compass, evasive, voters, places)

  claim if after.is_favored() { before.is_favored() }

  (form, field) = (compass.questionnaire, compass.candidates)
  prove every voter in voters {
    (was, now) = (
      proved.trial(form, field, candid, places, voter),
      proved.trial(form, field, evasive, places, voter),
    )
    now.wins <= was.wins
      and now.losses >= was.losses
      and now.first <= was.first
      and now.rivals_first >= was.rivals_first
      and now.recommended <= was.recommended
      and now.rivals_recommended >= was.rivals_recommended
  } by {
    skipping_wins_no_more(compass, candid, evasive, places, voter)
  }

  prove after.wins <= before.wins, after.losses >= before.losses
  prove after.first <= before.first, after.rivals_first >= before.rivals_first
  prove after.recommended <= before.recommended,
    after.rivals_recommended >= before.rivals_recommended
}

// And an audit never clears a candidate whom every ranked voter puts ahead of all its rivals.
pub proof fn a_sure_winner_is_favored(
  compass: Compass,
  winner: Candidate,
  voters: [Voter],
  places: Int,
  trial: Trial,
) {
  spec form = compass.questionnaire

  require audit.trial_refusal(compass, voters) is none, compass.fits(voters, 0, voters.size)
  require trial.is_of(compass, winner, voters, places)
  require every voter in voters {
    form.is_too_few(voter) or every rival in proved.rivals(compass.candidates) {
      proved.score(form.scale, voter, rival.choices)
        < proved.score(form.scale, voter, winner.choices)
    }
  }

  claim trial.is_favored()

  prove every voter in voters {
    counts = proved.trial(form, compass.candidates, winner, places, voter)
    counts.losses == 0 and counts.wins == if form.is_too_few(voter) { 0 } else { trial.rivals }
  }

  prove trial.losses == 0, trial.wins > 0
}
