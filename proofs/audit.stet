// Why the audits' shortcuts count what the definitions in proved.stet do.
part of audit

spec fn part_of(voters: [Voter], size: Int, part: Int) -> [Voter] {
  start = max(min(part * size, voters.size), 0)
  voters[start..max(min(part * size + size, voters.size), start)]
}

spec fn Trial.counts(self) -> TrialCounts {
  TrialCounts {
    voters: @voters,
    first: @first,
    recommended: @recommended,
    rivals_recommended: @rivals_recommended,
    wins: @wins,
    losses: @losses,
  }
}

spec fn Trial.adds(self, before: Trial, more: TrialCounts) -> Bool {
  @rivals == before.rivals
    and @voters == before.voters + more.voters
    and @first == before.first + more.first
    and @recommended == before.recommended + more.recommended
    and @rivals_recommended == before.rivals_recommended + more.rivals_recommended
    and @wins == before.wins + more.wins
    and @losses == before.losses + more.losses
}

proof fn trials_add_up(
  a: Trial,
  b: Trial,
  both: Trial,
  compass: Compass,
  newcomer: Candidate,
  done: [Voter],
  more: [Voter],
  places: Int,
) {
  require a.is_of(compass, newcomer, done, places), b.is_of(compass, newcomer, more, places)
  require both.adds(a, b.counts())

  claim both.is_of(compass, newcomer, done + more, places)
}

proof fn counts_one_more(
  before: Trial,
  after: Trial,
  compass: Compass,
  newcomer: Candidate,
  done: [Voter],
  voter: Voter,
  places: Int,
) {
  require before.is_of(compass, newcomer, done, places)
  require after.adds(
    before,
    proved.trial(compass.questionnaire, compass.candidates, newcomer, places, voter),
  )

  claim after.is_of(compass, newcomer, done + [voter], places)
}

// The same as `proved.trial`, from the scores alone.
spec fn trial_by_scores(rivals: [Int], own: Int, places: Int) -> TrialCounts {
  TrialCounts {
    voters: 1,
    first: Int(count_above(rivals, own) == 0),
    recommended: Int(count_above(rivals, own) < places),
    rivals_recommended: rivals.count(
      score => count_above(rivals, score) + Int(own > score) < places
    ),
    wins: rivals.size - count_above(rivals, own - 1),
    losses: count_above(rivals, own),
  }
}

proof fn ranks_with_newcomer(
  scale: Scale,
  voter: Voter,
  field: [Candidate],
  newcomer: Candidate,
  candidate: Candidate,
) {
  spec own = proved.score(scale, voter, candidate.choices)

  claim proved.rank(scale, voter, field + [newcomer], candidate)
    == 1
      + count_above(proved.scores(scale, voter, field), own)
      + Int(proved.score(scale, voter, newcomer.choices) > own)
}

proof fn scores_give_trial(compass: Compass, newcomer: Candidate, places: Int, voter: Voter) {
  spec (form, field) = (compass.questionnaire, compass.candidates)
  spec all = proved.scores(form.scale, voter, field)
  spec own = proved.score(form.scale, voter, newcomer.choices)

  require not form.is_too_few(voter)

  claim proved.trial(form, field, newcomer, places, voter) == trial_by_scores(all, own, places)

  ranks_with_newcomer(form.scale, voter, field, newcomer, newcomer)
  prove every rival in field {
    (proved.rank(form.scale, voter, field + [newcomer], rival) <= places)
      == (count_above(all, proved.score(form.scale, voter, rival.choices))
          + Int(own > proved.score(form.scale, voter, rival.choices))
        < places)
  } by {
    ranks_with_newcomer(form.scale, voter, field, newcomer, rival)
  }

  prove field.count(rival => proved.rank(form.scale, voter, field + [newcomer], rival) <= places)
    == all.count(score => count_above(all, score) + Int(own > score) < places)
  prove field.count(rival => proved.score(form.scale, voter, rival.choices) < own)
    == all.size - count_above(all, own - 1)
}

// Whoever beats the last place has fewer above them than it has.
proof fn beats_the_last(all: [Int], last: Int, at: Int) {
  require 0 <= at < all.size, all[at] > last

  claim count_above(all, all[at]) < count_above(all, last)
}

proof fn pushes_out_the_last(all: [Int], own: Int, last: Cutoff, places: Int) {
  require last.is_last_place(all, places)

  spec floor = if own > last.score and last.above + 1 == places {
    last.score + 1
  } else {
    Int(last.score)
  }

  claim all.count(score => count_above(all, score) + Int(own > score) < places)
    == count_above(all, floor - 1)

  prove every at, score in all {
    (count_above(all, score) + Int(own > score) < places) == (score > floor - 1)
  } by {
    reaching_is_placing(all, last.score, places, at)
    if score > last.score { beats_the_last(all, last.score, at) }
  }
}
