// What a score, a rank, a reason and the audits' counts mean, and two lemmas about them. Nothing
// here is built into a program. The fast code's claims refer to these definitions, and the laws
// files say what follows for what a caller gets.
import ./questionnaire { Answer, Candidate, Questionnaire, Voter }
import ./scale { Choice, Scale }

// What a candidate's answer is worth to a voter who chose `mine`, before the weight.
pub spec fn points(scale: Scale, mine: Int, theirs: Choice?) -> Int {
  claim 0 <= result <= 255

  column = theirs else return 0
  row = scale.rows.get(mine) else return 0
  row.get(column) else 0
}

// The same for the best answer that a candidate could give.
pub spec fn ideal_points(scale: Scale, mine: Int) -> Int {
  claim 0 <= result <= 255

  row = scale.rows.get(mine) else return 0
  row.max() else 0
}

// What one question adds to a score.
pub spec fn earned(scale: Scale, answer: Answer?, choice: Choice?) -> Int {
  claim result >= 0

  given = answer else return 0
  Int(given.weight) * points(scale, given.choice, choice)
}

// What it adds to an ideal candidate's.
pub spec fn at_stake(scale: Scale, answer: Answer?) -> Int {
  given = answer else return 0
  Int(given.weight) * ideal_points(scale, given.choice)
}

pub spec fn score(scale: Scale, voter: Voter, choices: [Choice?]) -> Int {
  range_list(0, voter.answers.size).sum(question => {
    earned(scale, voter.answers.get(question) else none, choices.get(question) else none)
  })
}

pub spec fn scores(scale: Scale, voter: Voter, field: [Candidate]) -> [Int] {
  field.map(candidate => score(scale, voter, candidate.choices))
}

pub spec fn count_above(all: [Int], own: Int) -> Int { all.count(other => other > own) }

// Tied candidates share the best of their places, as in 1, 2, 2, 4.
pub spec fn rank(scale: Scale, voter: Voter, field: [Candidate], candidate: Candidate) -> Int {
  own = score(scale, voter, candidate.choices)
  1 + field.count(other => score(scale, voter, other.choices) > own)
}

// One answer is enough to be a rival in a trial.
pub spec fn is_rival(candidate: Candidate) -> Bool {
  any choice in candidate.choices { choice is not none }
}

pub spec fn rivals(field: [Candidate]) -> [Candidate] {
  field.filter(candidate => is_rival(candidate))
}

// What one voter adds to the trial of a newcomer. trials.stet says what each count is.
pub spec data TrialCounts {
  voters: Int = 0,
  first: Int = 0,
  rivals_first: Int = 0,
  recommended: Int = 0,
  rivals_recommended: Int = 0,
  wins: Int = 0,
  losses: Int = 0,
}

pub spec fn TrialCounts.plus(self, more: TrialCounts) -> TrialCounts {
  TrialCounts {
    voters: @voters + more.voters,
    first: @first + more.first,
    rivals_first: @rivals_first + more.rivals_first,
    recommended: @recommended + more.recommended,
    rivals_recommended: @rivals_recommended + more.rivals_recommended,
    wins: @wins + more.wins,
    losses: @losses + more.losses,
  }
}

// Really adds the newcomer to the field, and ranks everyone again. Only its rivals are counted.
pub spec fn trial(
  form: Questionnaire,
  field: [Candidate],
  newcomer: Candidate,
  places: Int,
  voter: Voter,
) -> TrialCounts {
  opaque
  if form.is_too_few(voter) { return TrialCounts {} }

  (scale, joined) = (form.scale, field + [newcomer])
  own = score(scale, voter, newcomer.choices)
  TrialCounts {
    voters: 1,
    first: Int(rank(scale, voter, joined, newcomer) == 1),
    rivals_first: rivals(field).count(rival => rank(scale, voter, joined, rival) == 1),
    recommended: Int(rank(scale, voter, joined, newcomer) <= places),
    rivals_recommended: rivals(field).count(rival => rank(scale, voter, joined, rival) <= places),
    wins: rivals(field).count(rival => score(scale, voter, rival.choices) < own),
    losses: rivals(field).count(rival => score(scale, voter, rival.choices) > own),
  }
}

// What one voter adds to the sway of a question. question_sways.stet says what each count is.
pub spec data SwayCounts {
  unranked: Int = 0,
  new_first: Int = 0,
  new_recommendations: Int = 0,
  dropped: Int = 0,
  added: Int = 0,
}

pub spec fn SwayCounts.plus(self, more: SwayCounts) -> SwayCounts {
  SwayCounts {
    unranked: @unranked + more.unranked,
    new_first: @new_first + more.new_first,
    new_recommendations: @new_recommendations + more.new_recommendations,
    dropped: @dropped + more.dropped,
    added: @added + more.added,
  }
}

// True if the rank of the score at `at` is within the places.
pub spec fn is_placed(all: [Int], places: Int, at: Int) -> Bool {
  1 + count_above(all, all.get(at) else 0) <= places
}

// How many candidates are within the places by the first scores, and not by the second.
pub spec fn count_leaving(before: [Int], after: [Int], places: Int) -> Int {
  range_list(0, before.size)
    .count(at => is_placed(before, places, at) and not is_placed(after, places, at))
}

// What changes for a voter whose scores do.
pub spec fn change(before: [Int], after: [Int], places: Int) -> SwayCounts {
  opaque
  (dropped, added) = (count_leaving(before, after, places), count_leaving(after, before, places))
  SwayCounts {
    new_first: Int(count_leaving(before, after, 1) + count_leaving(after, before, 1) > 0),
    new_recommendations: Int(dropped + added > 0),
    dropped,
    added,
  }
}

pub spec fn omitting<T: Exact>(entries: [T], question: Int) -> [T] {
  if 0 <= question < entries.size { entries[..question] + entries[question + 1..] } else { entries }
}

// Really removes the question from everyone's answers, and ranks everyone again. If every question
// had to be answered, then every remaining one has to be.
pub spec fn sway(
  form: Questionnaire,
  field: [Candidate],
  question: Int,
  places: Int,
  voter: Voter,
) -> SwayCounts {
  opaque
  if form.is_too_few(voter) { return SwayCounts {} }

  shorter = Voter { answers: omitting(voter.answers, question) }
  remaining = max(form.questions - 1, 1)
  if shorter.answers.count(entry => entry is not none) < min(form.min_answers, remaining) {
    return SwayCounts { unranked: 1 }
  }

  after = field.map(candidate => score(form.scale, shorter, omitting(candidate.choices, question)))
  change(scores(form.scale, voter, field), after, places)
}

// -1 below the middle of the scale, 0 exactly on it, and 1 above it.
pub spec fn side(scale: Scale, choice: Int) -> Int {
  (steps_down, steps_up) = (choice, scale.choices - 1 - choice)
  if steps_down < steps_up { -1 } else if steps_down == steps_up { 0 } else { 1 }
}

// What a question that the voter answered can be a reason for.
pub spec type Kind = agreement | disagreement | unanswered

pub spec fn kind_of(scale: Scale, mine: Int, theirs: Choice?) -> Kind {
  choice = theirs else return :unanswered
  if side(scale, mine) == side(scale, choice) { :agreement } else { :disagreement }
}

// An agreement counts for what it earned, and the others for what they lost.
pub spec fn reason_points(scale: Scale, weight: Int, mine: Int, theirs: Choice?) -> Int {
  won = weight * points(scale, mine, theirs)
  if kind_of(scale, mine, theirs) is :agreement {
    won
  } else {
    weight * ideal_points(scale, mine) - won
  }
}

// A question's points as a reason of this kind, or none if it isn't one.
pub spec fn reason(scale: Scale, answer: Answer?, choice: Choice?, kind: Kind) -> Int? {
  given = answer else return none
  if kind_of(scale, given.choice, choice) != kind { return none }
  reason_points(scale, given.weight, given.choice, choice)
}

pub spec fn reasons(scale: Scale, voter: Voter, choices: [Choice?], kind: Kind) -> [Int?] {
  range_list(0, voter.answers.size).map(question => {
    reason(scale, voter.answers.get(question) else none, choices.get(question) else none, kind)
  })
}

// Anything but an agreement on a deal-breaker rules a candidate out, and that includes a skip.
pub spec fn is_ruled_out(
  scale: Scale,
  voter: Voter,
  deal_breakers: [Int],
  candidate: Candidate,
) -> Bool {
  any question in deal_breakers {
    voter.answers.get(question) is some(some(mine))
      and kind_of(scale, mine.choice, candidate.choices.get(question) else none) != :agreement
  }
}

// A candidate's rank among those who aren't ruled out.
pub spec fn shortlist_rank(
  scale: Scale,
  voter: Voter,
  deal_breakers: [Int],
  field: [Candidate],
  candidate: Candidate,
) -> Int {
  own = score(scale, voter, candidate.choices)
  1 + field.count(other => {
    not is_ruled_out(scale, voter, deal_breakers, other)
      and score(scale, voter, other.choices) > own
  })
}

// True if `evasive` has the answers of `candid`, apart from any that it skips.
pub spec fn only_skips(candid: Candidate, evasive: Candidate) -> Bool {
  evasive.choices.size == candid.choices.size and every question, choice in evasive.choices {
    choice is none or choice == candid.choices[question]
  }
}

// Those who aren't rivals all score 0, so a count by score has either all of them or none.
pub proof fn counts_only_rivals(
  scale: Scale,
  voter: Voter,
  field: [Candidate],
  is_counted: fn(Int) -> Bool,
) {
  decreases field.size

  claim rivals(field).count(rival => is_counted(score(scale, voter, rival.choices)))
    == scores(scale, voter, field).count(is_counted)
      - if is_counted(0) { field.size - rivals(field).size } else { 0 }

  if field.last() is some(last) {
    earlier = field[..field.size - 1]
    counts_only_rivals(scale, voter, earlier, is_counted)
    prove is_rival(last) or score(scale, voter, last.choices) == 0
  }
}

pub proof fn skipping_never_raises_a_score(
  scale: Scale,
  voter: Voter,
  candid: Candidate,
  evasive: Candidate,
) {
  require only_skips(candid, evasive)

  claim score(scale, voter, evasive.choices) <= score(scale, voter, candid.choices)
}
