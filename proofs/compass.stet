// Ties what the engine claims of its tables and lists to the definitions in proved.stet.
part of compass

internal proof fn sheet_gives_scores(compass: Compass, voter: Voter, sheet: Sheet) {
  require sheet.holds(compass.table.scale, voter), compass.questionnaire.fits_voter(voter)

  claim compass.table.scores(sheet)
    == proved.scores(compass.questionnaire.scale, voter, compass.candidates)

  prove every at, candidate in compass.candidates {
    compass.table.scores(sheet)[at]
      == proved.score(compass.questionnaire.scale, voter, candidate.choices)
  } by {
    adds_up_to_score(sheet, compass.table.scale, voter, candidate.choices)
  }
}

proof fn leaders_are_best(
  compass: Compass,
  voter: Voter,
  places: Int,
  found: [Leader],
  matches: [Match],
) {
  spec scale = compass.questionnaire.scale
  spec all = proved.scores(scale, voter, compass.candidates)

  require leaders.are_leaders(found, all, places), reasons.are_of(matches, found, found.size)

  claim compass.are_best(voter, places, matches)
}

proof fn sheet_gives_reasons(
  compass: Compass,
  voter: Voter,
  sheet: Sheet,
  limit: Int,
  found: Match,
) {
  spec scale = compass.questionnaire.scale

  require sheet.holds(scale, voter), found.candidate < compass.candidates.size
  require reasons.explains(
    found.reasons,
    scale,
    sheet,
    compass.candidates[found.candidate].choices,
    voter.answers.size,
    limit,
  )

  claim compass.has_main_reasons(voter, limit, found)

  theirs = compass.candidates[found.candidate].choices
  has_the_reasons(sheet, scale, voter, theirs, :agreement)
}
