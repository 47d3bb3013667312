// Why a slate's tables give what its candidates would one by one.
part of slate

spec fn members_before(party_of: [Int?], party: Int, end: Int) -> [Int] {
  range_list(0, end).filter(at => (party_of.get(at) else none) == party)
}

spec fn are_in(field: [Candidate], members: [Size], scale: Scale, questions: Int) -> Bool {
  is_on_scale(field, scale)
    and every at in members { at < field.size and field[at].choices.size == questions }
}

spec fn has_points(points: [Int], scale: Scale, field: [Candidate], members: [Size]) -> Bool {
  opaque
  every cell, found in points {
    found == proved_parties.joint_points(
      scale,
      field,
      members,
      cell / scale.choices,
      cell % scale.choices,
    )
  }
}

proof fn cell_is_right(slate: Slate, question: Int, mine: Int) {
  require 0 <= question < slate.questions, 0 <= mine < slate.choices

  spec cell = question * slate.choices + mine

  claim 0 <= cell < slate.points.size
  claim slate.points[cell]
    == proved_parties.joint_points(slate.scale, slate.field, slate.members, question, mine)

  prove cell / slate.choices == question, cell % slate.choices == mine
}

proof fn weight_scales_points(slate: Slate, sheet: Sheet, question: Int) {
  require 0 <= question < sheet.weights.size, sheet.choices.size == sheet.weights.size

  spec mine = sheet.choices[question]

  claim slate.joint_earned(sheet, question)
    == Int(sheet.weights[question])
      * proved_parties.joint_points(slate.scale, slate.field, slate.members, question, mine)

  sum_scaled(
    slate.members,
    sheet.weights[question],
    at => proved.points(slate.scale, mine, proved_parties.choice_of(slate.field, at, question)),
    at => sheet.earned(slate.scale, choices_at(slate.field, at), question),
  )
}
