import random
import ./helpers {
  FewReasons, SomePlaces, any_election, candidate_of, each_pair_of_kinds, five_point, in_one_part,
  largest_election, voter_of,
}
import ./test/plain { listed }
import ./questionnaire { Answer }
import ./scale { Scale }

test "a score is the weighted sum of points, and a skip on either side adds nothing" {
  compass = five_point(["0413", "4040", "0-1-", "----"])
  expect compass.scores(voter_of("041-", [3, 2, 1])) == [24, 1, 16, 0]
}

test "a voter with too few answers gets no scores" {
  compass = five_point(["0413"])
  expect compass.score_all([voter_of("0---"), voter_of("04--")]) == [none, [8]]
  expect compass.scores(voter_of("0---")) is none
}

test "answers that don't fit are refused, and the first at fault is named" {
  expect five_point(["04", "05", "0"]) fails BadCandidate { candidate: 1, problem: :off_scale(1) }

  compass = five_point(["04"])
  voters = [voter_of("04"), voter_of("0"), voter_of("77")]
  expect compass.score_all(voters) fails BadVoter { voter: 1, problem: :wrong_size(1) }
}

test "the first voter at fault is named, whichever parts of a batch the faults are in" {
  compass = five_point(["04"])
  var voters = List.filled(3 * parts, voter_of("04"))
  first = each(0, 2, 3, 100)
  for at in [first, first + 1, voters.size - 1] { voters[at] = voter_of("05") }
  fault = BadVoter { voter: first, problem: :off_scale(1) }
  expect (compass.score_all(voters) catch found {
    expect found == fault
    []
  }).is_empty()

  expect (compass.rank_all(voters) catch found {
    expect found == fault
    []
  }).is_empty()
}

test "scores equal the plain version's" (seed: u32, is_long: Bool) {
  election = in_one_part(any_election(seed, is_long))
  batch = Compass.new(election.form, election.field).score_all(election.voters)
  for at, voter in election.voters {
    scores = batch[at].map(row => row.map(score => Int(score)))
    expect scores == plain.scores(election.form, election.field, voter)
  }
}

test "a voter's results in a batch don't depend on who came before" {
  election = each_pair_of_kinds()
  compass = Compass.new(election.form, election.field)
  options = Options { places: each(1, 3) }
  expect compass.score_all(election.voters).map(row => row.map(all => all.map(score => Int(score))))
    == election.voters.map(voter => plain.scores(election.form, election.field, voter))
  expect compass.rank_all(election.voters, options)
    == election.voters.map(voter => compass.rank(voter, options))
}

test "scores are exact on both sides of the 8-bit limit" {
  // An ideal candidate earns 240 from the first four questions, and 12 to 20 from the last.
  last_weight = u8(each(3, 4, 5))
  voter = voter_of("00000", [15, 15, 15, 15, last_weight])
  for theirs in 0..5 {
    best = u32(240 + (4 - theirs) * last_weight)
    expect five_point(["0000{theirs}", "44440"]).scores(voter) == [best, 4 * last_weight]
  }
}

test "scores are exact on both sides of the 16-bit limit" {
  // With weights that add up to 257, a perfect score is exactly 65,535.
  last_weight = u8(each(1, 2, 3, 255))
  form = Questionnaire.new(Scale.by_distance(256), 2)
  compass = Compass.new(form, [candidate_of("00"), candidate_of("01")])
  best = u32(255) * (255 + u32(last_weight))
  expect compass.scores(voter_of("00", [255, last_weight])) == [best, best - last_weight]
}

test "the largest possible score is exact" {
  (compass, voter) = largest_election([none])
  expect compass.scores(voter) == [4_261_413_375]
}

// Each match as its candidate and its rank.
fn standings(ranking: Ranking?) -> List<(Int, Int)> {
  found = ranking else panic("the voter has no ranking")
  found.matches.map(entry => (Int(entry.candidate), Int(entry.rank)))
}

test "equal scores share a rank, and a tie for the last place is kept whole" {
  compass = five_point(["02", "10", "00", "01", "44"])
  voter = voter_of("00")
  expect standings(compass.rank(voter)) == [(2, 1), (1, 2), (3, 2), (0, 4), (4, 5)]
  expect standings(compass.rank(voter, Options { places: 1 })) == [(2, 1)]
  expect standings(compass.rank(voter, Options { places: each(2, 3) })) == [(2, 1), (1, 2), (3, 2)]
}

test "a blank candidate is listed in a small field, even first" {
  reasons = Reasons {
    unanswered: [Reason { question: 2, points: 4 }, Reason { question: 3, points: 4 }],
  }

  expect five_point(["00--", "----"]).rank(voter_of("--44")) == Ranking {
    matches: List.filled_by(2, candidate => Match { candidate, rank: 1, score: 0, reasons }),
    best_possible: 8,
  }
}

test "the best possible score counts only what the voter answered" {
  expect five_point(["444"]).rank(voter_of("0-2", [3, 9, 2]))?.best_possible == 20
}

test "a batch ranks each voter who has enough answers" {
  compass = five_point(["0413"])
  rankings = compass.rank_all([voter_of("----"), voter_of("0---"), voter_of("04--")])
  expect rankings.map(ranking => ranking is none) == [true, true, false]
  expect compass.rank_all([voter_of("5---")]) fails BadVoter { voter: 0, problem: :off_scale(0) }
}

test "the winner is found at every position in the field" {
  size = each(31, 32, 33, 129)
  for winner in 0..size {
    field: List<Str> = List.filled_by(size, at => if at == winner { "0" } else { "1" })
    expect standings(five_point(field).rank(voter_of("0"), Options { places: 1 })) == [(winner, 1)]
  }
}

test "rankings equal the plain version's" (seed: u32, places: SomePlaces, is_long: Bool) {
  election = in_one_part(any_election(seed, is_long))
  batch = Compass.new(election.form, election.field).rank_all(election.voters, Options { places })
  for at, voter in election.voters {
    scores = plain.scores(election.form, election.field, voter) else {
      expect batch[at] is none
      continue
    }

    ranks = plain.ranks(scores)
    expected = plain.recommended(scores, places)
      .sorted_by(candidate => ranks[candidate])
      .map(candidate => (candidate, ranks[candidate], scores[candidate]))
    ranking = batch[at] else panic("the voter has no ranking")
    expect ranking.matches.map(m => (Int(m.candidate), Int(m.rank), Int(m.score))) == expected
  }
}

test "shuffling the candidates changes nobody's rank" (seed: u32, places: SomePlaces) {
  election = any_election(seed)
  var order = List.filled_by(election.field.size, at => at), rng = random.new(seed)
  rng.shuffle(edit order)
  original = Compass.new(election.form, election.field)
  shuffled = Compass.new(election.form, order.map(at => election.field[at]))
  for voter in election.voters.filter(voter => election.form.has_enough_answers(voter)) {
    moved =
      standings(shuffled.rank(voter, Options { places })).map(((at, rank)) => (order[at], rank))
    expect moved.sorted() == standings(original.rank(voter, Options { places })).sorted()
  }
}

test "a candidate who skips a question gains nothing" (seed: u32, who: u16, which: u8) {
  election = any_election(seed)
  if election.field.is_empty() { return }

  evader = who % election.field.size
  var evasive = copy election.field
  evasive[evader].choices[which % election.form.questions] = none
  everyone = Options { places: evasive.size }
  before = Compass.new(election.form, election.field).rank_all(election.voters, everyone)
  after = Compass.new(election.form, evasive).rank_all(election.voters, everyone)
  for at, ranking in before {
    if ranking is some(was) and after[at] is some(now) {
      expect match_of(now, evader).score <= match_of(was, evader).score
      expect match_of(now, evader).rank >= match_of(was, evader).rank
    }
  }
}

fn match_of(ranking: Ranking, candidate: Size) -> Match {
  ranking.matches.first_where(entry => entry.candidate == candidate) else panic("it isn't ranked")
}

test "a match comes with its main agreements, disagreements and unanswered questions" {
  voter = voter_of("0440124-", [1, 3, 1, 2, 1, 1, 2, 5])
  ranking = five_point(["030422-4"]).rank(voter, Options { reasons: 2 }) else panic("no ranking")
  why = ranking.matches[0].reasons
  expect listed(why.agreements) == [(1, 9), (0, 4)]
  expect listed(why.disagreements) == [(3, 8), (2, 4)]
  expect listed(why.unanswered) == [(6, 8)]
}

test "a candidate in the middle doesn't agree with a voter who took a side" {
  ranking = five_point(["22"]).rank(voter_of("13")) else panic("no ranking")
  expect ranking.matches[0].reasons.agreements.is_empty()
  expect listed(ranking.matches[0].reasons.disagreements) == [(0, 1), (1, 1)]
}

test "reasons equal the plain version's" (seed: u32, limit: FewReasons, is_long: Bool) {
  election = any_election(seed, is_long)
  compass = Compass.new(election.form, election.field)
  options = Options { places: 2, reasons: limit }
  batch = compass.rank_all(in_one_part(election).voters, options)
  for at, voter in election.voters {
    expect batch[at] == compass.rank(voter, options)
    ranking = batch[at] else continue
    for found in ranking.matches {
      (agreements, disagreements, unanswered) =
        plain.reasons(election.form, voter, election.field[found.candidate])
      expect listed(found.reasons.agreements) == agreements.first_items(limit)
      expect listed(found.reasons.disagreements) == disagreements.first_items(limit)
      expect listed(found.reasons.unanswered) == unanswered.first_items(limit)
    }
  }
}

test "reasons are exact for every match, at the limits of the quick way to find them" {
  questions = each(126, 127, 128)
  weight = u8(each(8, 9))
  limit = each(1, 3, 4, 200)
  form = Questionnaire.new(Scale.of_table([[15, 0], [3, 0]]), questions)
  field = List.filled_by(17, at => {
    candidate_of(
      List<Text>
        .filled_by(questions, question => ["0", "1", "-"][(question * at / 4 + at) % 3])
        .join("")
    )
  })

  voter = voter_of("0110".repeat(32)[..questions], List.filled(questions, weight))
  ranking = Compass.new(form, field).rank(voter, Options { places: 17, reasons: limit })
    else panic("no ranking")
  for found in ranking.matches {
    (agreements, disagreements, unanswered) = plain.reasons(form, voter, field[found.candidate])
    expect listed(found.reasons.agreements) == agreements.first_items(limit)
    expect listed(found.reasons.disagreements) == disagreements.first_items(limit)
    expect listed(found.reasons.unanswered) == unanswered.first_items(limit)
  }
}

test "a refusal says who is at fault, and where" {
  candidate = BadCandidate { candidate: 4, problem: :off_scale(2) }
  voter = BadVoter { voter: 7, problem: :wrong_size(3) }
  expect "{candidate}" == "candidate 4: the answer to question 2 isn't on the scale"
  expect "{voter}" == "voter 7: each question needs one answer or skip, but there are 3 in all"
}
