// Ties a ranking of some positions in the field to the definitions in proved.stet.
part of compass

// Those before `end` who aren't ruled out.
spec fn Compass.positions_left(self, voter: Voter, deal_breakers: [Int], end: Int) -> [Int] {
  range_list(0, end).filter(at => {
    @candidates.get(at) is some(candidate)
      and not proved.is_ruled_out(@questionnaire.scale, voter, deal_breakers, candidate)
  })
}

// True if `matches` has the best of the candidates at the positions `left`.
spec fn Compass.are_best_among(
  self,
  voter: Voter,
  left: [Size],
  places: Int,
  matches: [Match],
) -> Bool {
  all = proved.scores(@questionnaire.scale, voter, @candidates)
  found = matches.map(m => Leader { candidate: m.candidate, rank: m.rank, score: m.score })
  leaders.are_leaders_among(found, all, left, places)
}

proof fn best_among_are_shortlisted(
  compass: Compass,
  voter: Voter,
  deal_breakers: [Int],
  places: Int,
  left: [Size],
  matches: [Match],
) {
  require left == compass.positions_left(voter, deal_breakers, compass.candidates.size)
  require compass.are_best_among(voter, left, places, matches)

  claim compass.are_best_left(voter, deal_breakers, places, matches)

  // Counting the higher scores of those who are left gives a rank among them.
  (scale, field) = (compass.questionnaire.scale, compass.candidates)
  theirs = leaders.scores_of(proved.scores(scale, voter, field), left)
  prove every candidate in field {
    proved.shortlist_rank(scale, voter, deal_breakers, field, candidate)
      == 1 + proved.count_above(theirs, proved.score(scale, voter, candidate.choices))
  }
}
