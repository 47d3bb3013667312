// Treats a party's candidates as one. A score is a sum over the questions, so a party's total can
// be too, and then it takes no longer to work out for a large party than for a small one.
part proofs/slate

import ../proved
import ../proved_parties
import ../questionnaire { Candidate, Questionnaire, Voter }
import ../scale { Choice, Scale }
import ./sheet { Sheet, choices_at, is_on_scale, table_size }

// What more than half of a party's candidates say to a voter's answer.
pub type Stance = agreement | disagreement | unclear

// `points` includes the voter's weight. For an agreement it's what all the party's candidates
// earned, and otherwise what they lost against an ideal answer.
pub data PartyReason { question: Size, points: Int }

// Each list has the most points first, and equal ones in the questionnaire's order.
pub data PartyReasons {
  agreements: List<PartyReason> = [],     // More than half of all the party's candidates agree.
  disagreements: List<PartyReason> = [],  // More than half of them answered, and disagree.
  unclear: List<PartyReason> = [],        // Neither, because they're split or too many skipped.
}

// A party that has candidates.
pub type Slate {
  pub readonly party: Size,
  pub readonly members: List<Size>,  // Their positions in the field, in order.
  pub readonly questions: Size,
  choices: Size,
  // Both are by question and then by the voter's choice.
  points: List<Int>,  // What the candidates earn together, before the weight.
  stances: List<Stance>,
  pub readonly scale: ProofOnly<Scale>,
  pub readonly field: ProofOnly<List<Candidate>>,
}
  claim @members.size > 0, @choices == @scale.choices, @points.size == @questions * @choices
  claim has_points(@points, @scale, @field, @members)
  claim @stances.size == @points.size, has_stances(@stances, @scale, @field, @members)

pub spec fn Slate.takes(self, sheet: Sheet) -> Bool { sheet.is_filled(@scale, @questions) }

pub spec fn Slate.joint_earned(self, sheet: Sheet, question: Int) -> Int {
  @members.sum(at => sheet.earned(@scale, choices_at(@field, at), question))
}

// What the candidates have earned together before the question `end`.
pub spec fn Slate.subtotal(self, sheet: Sheet, end: Int) -> Int {
  @members.sum(at => sheet.subtotal(@scale, choices_at(@field, at), end))
}

pub spec fn are_in_range(party_of: [Int?], count: Int) -> Bool {
  every entry in party_of {
    if entry is some(party) { 0 <= party < count }
  }
}

pub spec fn are_slates(
  slates: [Slate],
  form: Questionnaire,
  field: [Candidate],
  party_of: [Int?],
  count: Int,
) -> Bool {
  running = proved_parties.running(party_of, count)
  slates.size == running.size and every at, slate in slates {
    slate.party == running[at]
      and slate.members == proved_parties.members(party_of, slate.party)
      and slate.scale == form.scale
      and slate.questions == form.questions
      and slate.field == field
  }
}

// Returns a slate for each party that has candidates, in number order. The others take no room.
pub fn group(
  form: Questionnaire,
  field: [Candidate],
  party_of: [Int?],
  count: ProofOnly<Size>,
) -> List<Slate> {
  proved require party_of.size == field.size, are_in_range(party_of, count)
  proved require every candidate in field { form.fits_candidate(candidate) }
  claim are_slates(result, form, field, party_of, count)

  var members = Map<Int, List<Size>>()
  for candidate, entry in party_of {
    invariant every party, found in members {
      0 <= party < count and found.size > 0 and found == members_before(party_of, party, candidate)
    }

    invariant every party in 0..count {
      members.has(party) or members_before(party_of, party, candidate).size == 0
    }

    if entry is some(party) { members.get_or_insert(party, []).push(candidate) }
  }

  running = members.keys().sorted()
  prove every party in 0..count {
    members_before(party_of, party, party_of.size) == proved_parties.members(party_of, party)
  }

  proof same_members_sorted(running, proved_parties.running(party_of, count), (a, b) => a < b)
  running.map(party => Slate.new(form, field, party, members[party]))
}

fn Slate.new(
  form: Questionnaire,
  field: [Candidate],
  party: Size,
  take members: List<Size>,
) -> Slate {
  proved require members.size > 0, are_in(field, members, form.scale, form.questions)
  claim result.party == party, result.members == members, result.questions == form.questions
  claim result.scale == form.scale, result.field == field

  (questions, choices) = (form.questions, form.scale.choices)
  points = List.filled_by(table_size(questions, choices), cell => {
    joint_points(form.scale, field, members, cell / choices, u8(cell % choices))
  })

  stances = List.filled_by(points.size, cell => {
    joint_stance(form.scale, field, members, cell / choices, u8(cell % choices))
  })

  Slate {
    party,
    members,
    questions,
    choices,
    points,
    stances,
    scale: proof_only(form.scale),
    field: proof_only(field),
  }
}

fn joint_points(
  scale: Scale,
  field: [Candidate],
  members: [Size],
  question: Size,
  mine: Choice,
) -> Int {
  proved require mine < scale.choices, is_on_scale(field, scale)
  claim result == proved_parties.joint_points(scale, field, members, question, mine)

  members.sum(at => Int(scale.points(mine, field[at].choices[question])))
}

fn joint_stance(
  scale: Scale,
  field: [Candidate],
  members: [Size],
  question: Size,
  mine: Choice,
) -> Stance {
  proved require mine < scale.choices, is_on_scale(field, scale)
  claim result == proved_parties.stance(scale, field, members, question, mine)

  agree = members.count(at => {
    field[at].choices[question] is some(theirs) and scale.is_same_side(mine, theirs)
  })

  disagree = members.count(at => {
    field[at].choices[question] is some(theirs) and not scale.is_same_side(mine, theirs)
  })

  if 2 * agree > members.size {
    :agreement
  } else if 2 * disagree > members.size {
    :disagreement
  } else {
    :unclear
  }
}

// What the candidates together earn on one question.
pub inline fn Slate.earned(self, sheet: Sheet, question: Size) -> Int {
  proved require @takes(sheet), question < @questions
  claim result == @joint_earned(sheet, question)

  proof weight_scales_points(self, sheet, question)
  Int(sheet.weights[question]) * @points[question * @choices + sheet.choices[question]]
}

// The sum of the candidates' scores.
pub fn Slate.total(self, sheet: Sheet) -> Int {
  proved require @takes(sheet)
  claim result == @subtotal(sheet, @questions)

  var total = 0
  for question in 0..@questions {
    invariant total == @subtotal(sheet, question)

    total += @earned(sheet, question)
  }

  total
}

pub spec fn PartyReason.beats(self, question: Int, points: Int) -> Bool {
  @points > points or (@points == points and @question < question)
}

// True if `found` has the best `limit` of the `offered` reasons in order, or all if they're fewer.
pub spec fn are_main(found: [PartyReason], offered: [Int?], limit: Int) -> Bool {
  found.size <= limit
    and (every reason in found {
      offered.get(reason.question) is some(some(points)) and points == reason.points
    })
    and (every j in 0..found.size {
      every i in 0..j { found[i].beats(found[j].question, found[j].points) }
    })
    and every question, entry in offered {
      if entry is some(points) {
        (any reason in found { reason.question == question })
          or (found.size == limit and every reason in found { reason.beats(question, points) })
      }
    }
}

// The same for all three kinds, for the candidates at the positions `own`.
pub spec fn explains(
  why: PartyReasons,
  scale: Scale,
  voter: Voter,
  field: [Candidate],
  own: [Int],
  limit: Int,
) -> Bool {
  opaque
  are_main(why.agreements, proved_parties.reasons(scale, voter, field, own, :agreement), limit)
    and are_main(
      why.disagreements,
      proved_parties.reasons(scale, voter, field, own, :disagreement),
      limit,
    )
    and are_main(why.unclear, proved_parties.reasons(scale, voter, field, own, :unclear), limit)
}

// Returns at most `limit` reasons of each kind. `all` is only a place to work in.
pub fn Slate.explain(
  self,
  sheet: Sheet,
  limit: Size,
  edit all: List<PartyReason>,
  voter: ProofOnly<Voter>,
) -> PartyReasons {
  proved require sheet.holds(@scale, voter), voter.answers.size == @questions
  claim explains(result, @scale, voter, @field, @members, limit)

  if limit == 0 { return PartyReasons {} }

  PartyReasons {
    agreements: @main_reasons(sheet, :agreement, limit, edit all, voter),
    disagreements: @main_reasons(sheet, :disagreement, limit, edit all, voter),
    unclear: @main_reasons(sheet, :unclear, limit, edit all, voter),
  }
}

fn Slate.main_reasons(
  self,
  sheet: Sheet,
  kind: Stance,
  limit: Size,
  edit all: List<PartyReason>,
  voter: ProofOnly<Voter>,
) -> List<PartyReason> {
  proved require sheet.holds(@scale, voter), voter.answers.size == @questions
  claim are_main(result, @offers(voter, kind), limit)

  all.clear()
  for question in 0..@questions {
    invariant are_offered(all, @offers(voter, kind), question)

    proof sheet_gives_reason(self, sheet, voter, kind, question)
    stance = @stances[question * @choices + sheet.choices[question]]
    if sheet.weights[question] > 0 and stance == kind {
      all.push(PartyReason { question, points: @reason_points(sheet, question, kind) })
    }
  }

  all.sort_by_int(reason => -reason.points)
  prove every j in 0..all.size {
    every i in 0..j { all[i].beats(all[j].question, all[j].points) }
  }

  copy all.first_items(limit)
}

inline fn Slate.reason_points(self, sheet: Sheet, question: Size, kind: Stance) -> Int {
  proved require @takes(sheet), question < @questions
  claim result == @points_as(sheet, question, kind)

  earned = @earned(sheet, question)
  if kind is :agreement { earned } else { @members.size * sheet.most[question] - earned }
}
