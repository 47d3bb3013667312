// Why only one list of matches, and of reasons, can be right.
part of deal_breaker_laws

proof fn main_reasons_are_unique(a: [Reason], b: [Reason], offered: [Int?], limit: Int) {
  require are_main(a, offered, limit), are_main(b, offered, limit)

  claim a == b
}

proof fn reasons_are_unique(compass: Compass, voter: Voter, limit: Int, a: Match, b: Match) {
  require compass.has_main_reasons(voter, limit, a), compass.has_main_reasons(voter, limit, b)

  claim if a.candidate == b.candidate { a.reasons == b.reasons }

  if a.candidate == b.candidate {
    (scale, theirs) = (compass.questionnaire.scale, compass.candidates[a.candidate].choices)
    main_reasons_are_unique(
      a.reasons.agreements,
      b.reasons.agreements,
      proved.reasons(scale, voter, theirs, :agreement),
      limit,
    )
    main_reasons_are_unique(
      a.reasons.disagreements,
      b.reasons.disagreements,
      proved.reasons(scale, voter, theirs, :disagreement),
      limit,
    )
    main_reasons_are_unique(
      a.reasons.unanswered,
      b.reasons.unanswered,
      proved.reasons(scale, voter, theirs, :unanswered),
      limit,
    )
  }
}

proof fn matches_are_unique(
  compass: Compass,
  voter: Voter,
  deal_breakers: [Int],
  options: Options,
  a: [Match],
  b: [Match],
) {
  require compass.are_best_left(voter, deal_breakers, options.places, a)
  require compass.are_best_left(voter, deal_breakers, options.places, b)
  require every found in a { compass.has_main_reasons(voter, options.reasons, found) }
  require every found in b { compass.has_main_reasons(voter, options.reasons, found) }

  claim a == b

  prove every x in a {
    every y in b {
      if x.candidate == y.candidate { x == y }
    }
  } by {
    reasons_are_unique(compass, voter, options.reasons, x, y)
  }

  same_members_sorted(
    a,
    b,
    (x, y) => x.score > y.score or (x.score == y.score and x.candidate < y.candidate),
  )
}
