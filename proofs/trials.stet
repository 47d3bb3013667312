// Why a trial's shortcuts count what really adding the candidate would.
part of audit

spec fn Trial.counts(self) -> TrialCounts {
  TrialCounts {
    voters: @voters,
    first: @first,
    rivals_first: @rivals_first,
    recommended: @recommended,
    rivals_recommended: @rivals_recommended,
    wins: @wins,
    losses: @losses,
  }
}

proof fn trials_add_up(
  compass: Compass,
  newcomer: Candidate,
  done: [Voter],
  more: [Voter],
  places: Int,
) {
  claim total_trial(compass, newcomer, done + more, places)
    == total_trial(compass, newcomer, done, places)
      .plus(total_trial(compass, newcomer, more, places))
}

proof fn one_more_trials(
  compass: Compass,
  artificial: [Candidate],
  done: [Voter],
  voter: Voter,
  places: Int,
) {
  spec (form, field) = (compass.questionnaire, compass.candidates)

  claim every newcomer in artificial {
    total_trial(compass, newcomer, done + [voter], places)
      == total_trial(compass, newcomer, done, places)
        .plus(proved.trial(form, field, newcomer, places, voter))
  }
}

// True if a real candidate with this score is within the places, once the newcomer has joined.
spec fn stays_placed(all: [Int], own: Int, places: Int, score: Int) -> Bool {
  count_above(all, score) + Int(own > score) < places
}

// How many of the `rivals` are. The other scores are the zeros of those who answered nothing.
spec fn rivals_placed(all: [Int], rivals: Int, own: Int, places: Int) -> Int {
  all.count(score => stays_placed(all, own, places, score))
    - if stays_placed(all, own, places, 0) { all.size - rivals } else { 0 }
}

// The same as `proved.trial`, from the scores alone.
spec fn trial_by_scores(all: [Int], rivals: Int, own: Int, places: Int) -> TrialCounts {
  TrialCounts {
    voters: 1,
    first: Int(count_above(all, own) == 0),
    rivals_first: rivals_placed(all, rivals, own, 1),
    recommended: Int(count_above(all, own) < places),
    rivals_recommended: rivals_placed(all, rivals, own, places),
    wins: if own > 0 { rivals - count_above(all, own - 1) } else { 0 },
    losses: count_above(all, own),
  }
}

proof fn ranks_with_newcomer(
  scale: Scale,
  voter: Voter,
  field: [Candidate],
  newcomer: Candidate,
  candidate: Candidate,
) {
  spec own = proved.score(scale, voter, candidate.choices)

  claim proved.rank(scale, voter, field + [newcomer], candidate)
    == 1
      + count_above(proved.scores(scale, voter, field), own)
      + Int(proved.score(scale, voter, newcomer.choices) > own)
}

proof fn scores_place_rivals(
  scale: Scale,
  voter: Voter,
  field: [Candidate],
  newcomer: Candidate,
  places: Int,
) {
  spec (all, rivals) = (proved.scores(scale, voter, field), proved.rivals(field))
  spec own = proved.score(scale, voter, newcomer.choices)

  claim rivals.count(rival => proved.rank(scale, voter, field + [newcomer], rival) <= places)
    == rivals_placed(all, rivals.size, own, places)

  prove every rival in rivals {
    (proved.rank(scale, voter, field + [newcomer], rival) <= places)
      == stays_placed(all, own, places, proved.score(scale, voter, rival.choices))
  }

  proved.counts_only_rivals(scale, voter, field, score => stays_placed(all, own, places, score))
}

proof fn scores_give_trial(compass: Compass, newcomer: Candidate, places: Int, voter: Voter) {
  spec (form, field) = (compass.questionnaire, compass.candidates)
  spec all = proved.scores(form.scale, voter, field)
  spec own = proved.score(form.scale, voter, newcomer.choices)

  require not form.is_too_few(voter)

  claim proved.trial(form, field, newcomer, places, voter)
    == trial_by_scores(all, compass.rivals, own, places)

  ranks_with_newcomer(form.scale, voter, field, newcomer, newcomer)
  scores_place_rivals(form.scale, voter, field, newcomer, 1)
  scores_place_rivals(form.scale, voter, field, newcomer, places)
  prove proved.rivals(field)
      .count(rival => proved.rank(form.scale, voter, field + [newcomer], rival) == 1)
    == proved.rivals(field)
      .count(rival => proved.rank(form.scale, voter, field + [newcomer], rival) <= 1)
  prove all.count(score => score < own) == all.size - count_above(all, own - 1)
  prove own >= 0, every score in all { score >= 0 }
  proved.counts_only_rivals(form.scale, voter, field, score => score < own)
  proved.counts_only_rivals(form.scale, voter, field, score => score > own)
}

proof fn blanks_score_nothing(compass: Compass, voter: Voter) {
  spec (scale, field) = (compass.questionnaire.scale, compass.candidates)

  claim compass.rivals == field.size or proved.scores(scale, voter, field).has(0)
}

proof fn pushes_out_the_last(all: [Int], rivals: Int, own: Int, last: Cutoff, places: Int) {
  require last.is_last_place(all, places), every score in all { score >= 0 }
  require rivals == all.size or all.has(0)

  spec floor = if own > last.score and last.above + 1 == places {
    last.score + 1
  } else {
    Int(last.score)
  }

  claim rivals_placed(all, rivals, own, places)
    == if floor == 0 { rivals } else { count_above(all, floor - 1) }

  prove every at, score in all { stays_placed(all, own, places, score) == (score > floor - 1) } by {
    reaching_is_placing(all, last.score, places, at)
  }
}
