// Why a slate's tables give what its candidates would one by one.
part of slate

spec fn members_before(party_of: [Int?], party: Int, end: Int) -> [Int] {
  range_list(0, end).filter(at => (party_of.get(at) else none) == party)
}

spec fn are_in(field: [Candidate], members: [Size], scale: Scale, questions: Int) -> Bool {
  is_on_scale(field, scale)
    and every at in members { at < field.size and field[at].choices.size == questions }
}

spec fn has_points(points: [Int], scale: Scale, field: [Candidate], members: [Size]) -> Bool {
  opaque
  every cell, found in points {
    found == proved_parties.joint_points(
      scale,
      field,
      members,
      cell / scale.choices,
      cell % scale.choices,
    )
  }
}

spec fn has_stances(stances: [Stance], scale: Scale, field: [Candidate], members: [Size]) -> Bool {
  opaque
  every cell, found in stances {
    found
      == proved_parties.stance(scale, field, members, cell / scale.choices, cell % scale.choices)
  }
}

proof fn weight_scales_points(slate: Slate, sheet: Sheet, question: Int) {
  require 0 <= question < sheet.weights.size, sheet.choices.size == sheet.weights.size

  spec mine = sheet.choices[question]

  claim slate.joint_earned(sheet, question)
    == Int(sheet.weights[question])
      * proved_parties.joint_points(slate.scale, slate.field, slate.members, question, mine)

  sum_scaled(
    slate.members,
    sheet.weights[question],
    at => proved.points(slate.scale, mine, proved_parties.choice_of(slate.field, at, question)),
    at => sheet.earned(slate.scale, choices_at(slate.field, at), question),
  )
}

// True if `found` has the `offered` reasons before the question `end`, in the questionnaire's
// order.
spec fn are_offered(found: [PartyReason], offered: [Int?], end: Int) -> Bool {
  (every reason in found {
    reason.question < end
      and offered.get(reason.question) is some(some(points))
      and points == reason.points
  })
    and (every j in 0..found.size {
      every i in 0..j { found[i].question < found[j].question }
    })
    and every question, entry in offered {
      if question < end and entry is not none {
        any reason in found { reason.question == question }
      }
    }
}

proof fn sheet_gives_reason(slate: Slate, sheet: Sheet, voter: Voter, kind: Stance, question: Int) {
  require sheet.holds(slate.scale, voter), voter.answers.size == slate.questions
  require 0 <= question < slate.questions

  spec mine = sheet.choices[question]

  claim slate.offers(voter, kind)[question]
    == if sheet.weights[question] > 0
        and proved_parties.stance(slate.scale, slate.field, slate.members, question, mine) == kind {
          slate.points_as(sheet, question, kind)
        } else {
          none
        }

  if voter.answers[question] is some(given) {
    sum_same(
      slate.members,
      at => proved.earned(slate.scale, given, proved_parties.choice_of(slate.field, at, question)),
      at => sheet.earned(slate.scale, choices_at(slate.field, at), question),
    )
  }
}

spec fn Slate.points_as(self, sheet: Sheet, question: Int, kind: Stance) -> Int {
  earned = @joint_earned(sheet, question)
  if kind is :agreement {
    earned
  } else {
    @members.size * (sheet.most.get(question) else 0) - earned
  }
}

spec fn Slate.offers(self, voter: Voter, kind: Stance) -> [Int?] {
  proved_parties.reasons(@scale, voter, @field, @members, kind)
}
