// What one voter adds to a trial, for the laws about its verdict.
part of trial_laws

spec fn trial_of(compass: Compass, newcomer: Candidate, places: Int, voter: Voter) -> TrialCounts {
  proved.trial(compass.questionnaire, compass.candidates, newcomer, places, voter)
}

// A score of 0 is above nobody's.
proof fn blanks_change_no_rank(
  scale: Scale,
  voter: Voter,
  field: [Candidate],
  newcomer: Candidate,
  candidate: Candidate,
) {
  claim proved.rank(scale, voter, field + [newcomer], candidate)
    == proved.rank(scale, voter, proved.rivals(field) + [newcomer], candidate)

  own = proved.score(scale, voter, candidate.choices)
  proved.counts_only_rivals(scale, voter, field, score => score > own)
}

proof fn only_rivals_count(
  compass: Compass,
  other: Compass,
  newcomer: Candidate,
  places: Int,
  voter: Voter,
) {
  require other.questionnaire == compass.questionnaire
  require proved.rivals(other.candidates) == proved.rivals(compass.candidates)

  claim trial_of(other, newcomer, places, voter) == trial_of(compass, newcomer, places, voter)

  scale = compass.questionnaire.scale
  prove every candidate: Candidate {
    proved.rank(scale, voter, other.candidates + [newcomer], candidate)
      == proved.rank(scale, voter, compass.candidates + [newcomer], candidate)
  } by {
    blanks_change_no_rank(scale, voter, compass.candidates, newcomer, candidate)
    blanks_change_no_rank(scale, voter, other.candidates, newcomer, candidate)
  }
}

// A newcomer with no points beats nobody, and is only first or recommended if everyone is.
proof fn silence_wins_nothing(compass: Compass, silent: Candidate, places: Int, voter: Voter) {
  spec counts = trial_of(compass, silent, places, voter)

  require every choice in silent.choices { choice is none }

  claim counts.wins == 0,
    counts.losses >= 0,
    counts.rivals_first >= 0,
    counts.rivals_recommended >= 0
  claim counts.first * proved.rivals(compass.candidates).size <= counts.rivals_first
  claim counts.recommended * proved.rivals(compass.candidates).size <= counts.rivals_recommended

  (scale, joined) = (compass.questionnaire.scale, compass.candidates + [silent])
  prove proved.score(scale, voter, silent.choices) == 0
  prove every rival in proved.rivals(compass.candidates) {
    proved.score(scale, voter, rival.choices) >= 0
  }

  prove every rival in proved.rivals(compass.candidates) {
    proved.rank(scale, voter, joined, rival) <= proved.rank(scale, voter, joined, silent)
  }
}

proof fn skipping_wins_no_more(
  compass: Compass,
  candid: Candidate,
  evasive: Candidate,
  places: Int,
  voter: Voter,
) {
  spec before = trial_of(compass, candid, places, voter)
  spec after = trial_of(compass, evasive, places, voter)

  require only_skips(candid, evasive)

  claim after.wins <= before.wins, after.losses >= before.losses
  claim after.first <= before.first, after.rivals_first >= before.rivals_first
  claim after.recommended <= before.recommended,
    after.rivals_recommended >= before.rivals_recommended

  (scale, field) = (compass.questionnaire.scale, compass.candidates)
  proved.skipping_never_raises_a_score(scale, voter, candid, evasive)
  prove every rival in proved.rivals(field) {
    proved.rank(scale, voter, field + [evasive], rival)
      <= proved.rank(scale, voter, field + [candid], rival)
  }
}
