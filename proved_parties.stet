// What a party's score and rank mean, in terms of its candidates' scores in proved.stet. Nothing
// here is built into a program. party_laws.stet has the laws that follow.
import ./engine/slate { Stance }
import ./proved { omitting }
import ./questionnaire { Candidate, Questionnaire, Voter }
import ./scale { Choice, Scale }

// The positions of a party's candidates.
pub spec fn members(party_of: [Int?], party: Int) -> [Int] {
  opaque

  claim every at in result { 0 <= at < party_of.size and party_of[at] == party }
  claim every at, entry in party_of {
    if entry == party { result.has(at) }
  }

  claim every j in 0..result.size {
    every i in 0..j { result[i] < result[j] }
  }

  range_list(0, party_of.size).filter(at => (party_of.get(at) else none) == party)
}

pub spec fn size(party_of: [Int?], party: Int) -> Int { members(party_of, party).size }

// The parties that have candidates, in number order.
pub spec fn running(party_of: [Int?], count: Int) -> [Int] {
  opaque

  claim every party in result { 0 <= party < count and size(party_of, party) > 0 }
  claim every party in 0..count {
    if size(party_of, party) > 0 { result.has(party) }
  }

  claim every j in 0..result.size {
    every i in 0..j { result[i] < result[j] }
  }

  range_list(0, count).filter(party => size(party_of, party) > 0)
}

// `all` is one voter's score for every candidate.
pub spec fn total(party_of: [Int?], all: [Int], party: Int) -> Int {
  members(party_of, party).sum(at => all.get(at) else 0)
}

// True if `a` has a higher average than `b`. It's false if either has no candidates.
pub spec fn outscores(party_of: [Int?], all: [Int], a: Int, b: Int) -> Bool {
  total(party_of, all, a) * size(party_of, b) > total(party_of, all, b) * size(party_of, a)
}

// Tied parties share the best of their places, as in 1, 2, 2, 4.
pub spec fn rank(party_of: [Int?], count: Int, all: [Int], party: Int) -> Int {
  1 + running(party_of, count).count(other => outscores(party_of, all, other, party))
}

// What a party's candidates together earn on a question from a voter who chose `mine`, before the
// weight. `own` is their positions in the field.
pub spec fn joint_points(
  scale: Scale,
  field: [Candidate],
  own: [Int],
  question: Int,
  mine: Int,
) -> Int {
  own.sum(at => proved.points(scale, mine, choice_of(field, at, question)))
}

pub spec fn choice_of(field: [Candidate], at: Int, question: Int) -> Choice? {
  candidate = field.get(at) else return none
  candidate.choices.get(question) else none
}

// The rank among a party's candidates of one who has this score.
pub spec fn rank_within(party_of: [Int?], all: [Int], party: Int, score: Int) -> Int {
  1 + members(party_of, party).count(at => (all.get(at) else 0) > score)
}

// What more than half of the candidates at the positions `own` say to a voter who chose `mine`.
pub spec fn stance(
  scale: Scale,
  field: [Candidate],
  own: [Int],
  question: Int,
  mine: Int,
) -> Stance {
  agree = own.count(at => proved.kind_of(scale, mine, choice_of(field, at, question)) is :agreement)
  disagree =
    own.count(at => proved.kind_of(scale, mine, choice_of(field, at, question)) is :disagreement)
  if 2 * agree > own.size {
    :agreement
  } else if 2 * disagree > own.size {
    :disagreement
  } else {
    :unclear
  }
}

// A question's points as a reason of this kind, or none if it isn't one. An agreement counts for
// what the candidates earned, and the others for what they lost.
pub spec fn reason(
  scale: Scale,
  voter: Voter,
  field: [Candidate],
  own: [Int],
  kind: Stance,
  question: Int,
) -> Int? {
  given = (voter.answers.get(question) else none) else return none
  if stance(scale, field, own, question, given.choice) != kind { return none }

  won = own.sum(at => proved.earned(scale, given, choice_of(field, at, question)))
  if kind is :agreement { won } else { own.size * proved.at_stake(scale, given) - won }
}

pub spec fn reasons(
  scale: Scale,
  voter: Voter,
  field: [Candidate],
  own: [Int],
  kind: Stance,
) -> [Int?] {
  opaque

  claim result.size == voter.answers.size
  claim every question, points in result {
    points == reason(scale, voter, field, own, kind, question)
  }

  range_list(0, voter.answers.size)
    .map(question => reason(scale, voter, field, own, kind, question))
}

pub spec fn is_first(party_of: [Int?], count: Int, all: [Int], party: Int) -> Bool {
  opaque

  claim if result { running(party_of, count).has(party) }

  running(party_of, count).has(party) and rank(party_of, count, all, party) == 1
}

// True if the voter has enough answers with this question, and too few without it. If every
// question had to be answered, then every remaining one has to be.
pub spec fn is_left_unranked(form: Questionnaire, question: Int, voter: Voter) -> Bool {
  opaque
  left = omitting(voter.answers, question).count(entry => entry is not none)
  not form.is_too_few(voter) and left < min(form.min_answers, max(form.questions - 1, 1))
}

// Really removes the question from everyone's answers, and scores everyone again.
pub spec fn scores_without(scale: Scale, voter: Voter, field: [Candidate], question: Int) -> [Int] {
  shorter = Voter { answers: omitting(voter.answers, question) }
  field.map(candidate => proved.score(scale, shorter, omitting(candidate.choices, question)))
}
