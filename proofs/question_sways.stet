// Why taking one question's points off each score counts what ranking everyone again would.
part of audit

spec fn Sway.counts(self) -> SwayCounts {
  SwayCounts {
    unranked: @unranked,
    new_first: @new_first,
    new_recommendations: @new_recommendations,
    dropped: @dropped,
    added: @added,
  }
}

spec fn are_sways(sways: [Sway], compass: Compass, voters: [Voter], places: Int) -> Bool {
  sways.size == compass.questionnaire.questions and every question, sway in sways {
    sway.question == question and sway.is_of(compass, voters, places)
  }
}

// The same while some of the counts are still in `removals`.
spec fn are_split(
  sways: [Sway],
  removals: Removals,
  compass: Compass,
  voters: [Voter],
  places: Int,
) -> Bool {
  sways.size == compass.questionnaire.questions and every question, sway in sways {
    sway.question == question
      and sway.counts().plus(removals.of(question)) == total_sway(compass, voters, question, places)
  }
}

spec fn sway_of(compass: Compass, voter: Voter, question: Int, places: Int) -> SwayCounts {
  proved.sway(compass.questionnaire, compass.candidates, question, places, voter)
}

proof fn sways_add_up(compass: Compass, done: [Voter], more: [Voter], question: Int, places: Int) {
  claim total_sway(compass, done + more, question, places)
    == total_sway(compass, done, question, places).plus(total_sway(compass, more, question, places))
}

proof fn one_more_sways(compass: Compass, done: [Voter], voter: Voter, places: Int) {
  claim every question in 0..compass.questionnaire.questions {
    total_sway(compass, done + [voter], question, places)
      == total_sway(compass, done, question, places).plus(sway_of(compass, voter, question, places))
  }
}

proof fn too_few_sway_nothing(compass: Compass, voter: Voter, places: Int) {
  require compass.questionnaire.is_too_few(voter)

  claim every question in 0..compass.questionnaire.questions {
    sway_of(compass, voter, question, places) == SwayCounts {}
  }
}

proof fn sheet_gives_sway(
  compass: Compass,
  voter: Voter,
  sheet: Sheet,
  needed: Int,
  question: Int,
  places: Int,
) {
  spec (form, table) = (compass.questionnaire, compass.table)

  require sheet.holds(form.scale, voter), form.fits_voter(voter), not form.is_too_few(voter)
  require needed == max(min(form.min_answers, form.questions - 1), 1),
    0 <= question < form.questions

  claim sway_of(compass, voter, question, places)
    == if sheet.answered - 1 < needed {
      SwayCounts { unranked: Int(sheet.weights[question] > 0) }
    } else {
      proved.change(table.scores(sheet), table.scores_without(sheet, question), places)
    }

  sheet_gives_scores(compass, voter, sheet)
  shorter = Voter { answers: omitting(voter.answers, question) }
  prove every at, candidate in compass.candidates {
    table.scores_without(sheet, question)[at]
      == proved.score(form.scale, shorter, omitting(candidate.choices, question))
  } by {
    omitting_takes_out_a_term(
      form.scale,
      voter.answers,
      candidate.choices,
      question,
      form.questions - 1,
    )
  }

  prove table.scores_without(sheet, question) == compass.candidates.map(
    candidate => proved.score(form.scale, shorter, omitting(candidate.choices, question))
  )
  if sheet.weights[question] == 0 {
    prove table.scores_without(sheet, question) == table.scores(sheet)
    prove proved.change(table.scores(sheet), table.scores(sheet), places) == SwayCounts {}
  }
}

proof fn sheet_gives_sways(compass: Compass, voter: Voter, sheet: Sheet, needed: Int, places: Int) {
  spec (form, table) = (compass.questionnaire, compass.table)

  require sheet.holds(form.scale, voter), form.fits_voter(voter), not form.is_too_few(voter)
  require needed == max(min(form.min_answers, form.questions - 1), 1)

  claim every question in 0..form.questions {
    sway_of(compass, voter, question, places)
      == if sheet.answered - 1 < needed {
        SwayCounts { unranked: Int(sheet.weights[question] > 0) }
      } else {
        proved.change(table.scores(sheet), table.scores_without(sheet, question), places)
      }
  } by {
    sheet_gives_sway(compass, voter, sheet, needed, question, places)
  }
}
