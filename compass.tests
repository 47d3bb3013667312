import ./helpers { any_election, candidate_of, voter_of }
import ./plain
import ./questionnaire { Answer }
import ./scale { Scale }

fn five_point(field: [Str]) -> Compass {
  Compass.new(Questionnaire.new(Scale.by_distance(5), field[0].size), field.map(candidate_of))
}

test "a score is the weighted sum of points, and a skip on either side adds nothing" {
  compass = five_point(["0413", "4040", "0-1-", "----"])
  expect compass.scores(voter_of("041-", [3, 2, 1])) == [24, 1, 16, 0]
}

test "a voter with too few answers gets no scores" {
  compass = five_point(["0413"])
  expect compass.score_all([voter_of("0---"), voter_of("04--")]) == [none, [8]]
}

test "answers that don't fit are refused, and the first at fault is named" {
  expect five_point(["04", "05", "0"]) fails BadCandidate { candidate: 1, problem: :off_scale(1) }

  compass = five_point(["04"])
  voters = [voter_of("04"), voter_of("0"), voter_of("77")]
  expect compass.score_all(voters) fails BadVoter { voter: 1, problem: :wrong_size(1) }
}

test "scores equal the plain version's" (seed: u32) {
  election = any_election(seed)
  batch = Compass.new(election.form, election.field).score_all(election.voters)
  for at, voter in election.voters {
    scores = batch[at].map(row => row.map(score => Int(score)))
    expect scores == plain.scores(election.form, election.field, voter)
  }
}

test "scores are exact on both sides of the 16-bit limit" {
  // With weights that add up to 257, a perfect score is exactly 65,535.
  last_weight = u8(each(1, 2, 3, 255))
  form = Questionnaire.new(Scale.by_distance(256), 2)
  compass = Compass.new(form, [candidate_of("00"), candidate_of("01")])
  best = u32(255) * (255 + u32(last_weight))
  expect compass.scores(voter_of("00", [255, last_weight])) == [best, best - last_weight]
}

test "the largest possible score is exact" {
  form = Questionnaire.new(Scale.of_table([[255, 0], [0, 255]]), 65_535)
  compass = Compass.new(form, [Candidate { choices: List<u8?>.filled(65_535, 1) }])
  voter = Voter { answers: List<Answer?>.filled(65_535, Answer { choice: 1, weight: 255 }) }
  expect compass.scores(voter) == [4_261_413_375]
}
