import ./helpers { candidate_of, voter_of }

// A questionnaire on a five-point scale.
fn form_with(questions: QuestionCount) -> Questionnaire {
  Questionnaire.new(Scale.by_distance(5), questions)
}

test "by default, a voter has to answer half of the questions, rounded up" {
  expect form_with(4).has_enough_answers(voter_of("0--4"))
  expect not form_with(4).has_enough_answers(voter_of("0---"))
  expect not form_with(5).has_enough_answers(voter_of("0---4"))
  expect not form_with(1).has_enough_answers(voter_of("-"))
}

test "a heavy weight doesn't make up for missing answers" {
  expect not form_with(4).has_enough_answers(voter_of("0---", [255]))
}

test "a voter's answers have to fit the questionnaire" {
  expect form_with(3).check_voter(voter_of("0-4")) succeeds
  expect form_with(3).check_voter(voter_of("04")) fails :wrong_size(2)
  expect form_with(3).check_voter(voter_of("0-5")) fails :off_scale(2)
}

test "a candidate's answers have to fit the questionnaire" {
  expect form_with(3).check_candidate(candidate_of("---")) succeeds
  expect form_with(3).check_candidate(candidate_of("0123")) fails :wrong_size(4)
  expect form_with(3).check_candidate(candidate_of("59-")) fails :off_scale(0)
}
