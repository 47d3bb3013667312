// What holds of several audits.
import ./helpers {
  candidate_of, each_pair_of_kinds, five_point, has_something_to_audit, largest_election, voter_of,
}
import ./test/plain

test "an audit refuses bad input, and having nothing to count" {
  compass = five_point(["04"])
  nobody = Compass.new(compass.questionnaire, [])
  expect fence_sitters(nobody, [voter_of("04")]) fails :no_candidates
  expect fence_sitters(compass, []) fails :no_ranked_voters
  expect question_sway(nobody, [voter_of("04")]) fails :no_candidates
  expect question_sway(compass, [voter_of("9-")]) fails BadVoter { voter: 0, .. }
  expect fence_sitters(compass, [voter_of("--")]) fails :no_ranked_voters
  expect fence_sitters(compass, [voter_of("04"), voter_of("9-")]) fails BadVoter { voter: 1, .. }
  expect fence_sitters(compass, [voter_of("")]) fails BadVoter { voter: 0, problem: :wrong_size(0) }
  expect question_sway(compass, [voter_of("")]) fails BadVoter { voter: 0, problem: :wrong_size(0) }
  expect try_candidates(compass, [candidate_of("2")], [voter_of("04")]) fails BadCandidate { .. }
}

test "a refusal says why there's nothing to audit" {
  expect "{NothingToAudit.no_candidates}" == "there are no candidates to audit"
  expect "{NothingToAudit.no_ranked_voters}" == "none of the voters has enough answers to be ranked"
}

test "what a voter adds to an audit doesn't depend on who came before" {
  election = each_pair_of_kinds()
  if not has_something_to_audit(election) { return }

  compass = Compass.new(election.form, election.field)
  (newcomer, places) = (candidate_of("00440-44"), each(1, 3))
  expect try_candidates(compass, [newcomer], election.voters, places)
    == [plain.trial(election, newcomer, places)]
  expect question_sway(compass, election.voters, places) == plain.sways(election, places)
}

test "the audits are exact at the largest possible score" {
  (compass, voter) = largest_election([none, 65_534])
  ideal = compass.candidates[0]
  expect try_candidates(compass, [ideal], [voter], 1) == [
    Trial {
      voters: 1,
      rivals: 2,
      first: 1,
      rivals_first: 1,
      recommended: 1,
      rivals_recommended: 1,
      wins: 1,
    },
  ]
  expect question_sway(compass, [voter], 1).first_items(2) == [
    Sway { question: 65_534, new_first: 1, new_recommendations: 1, added: 1 },
    Sway { question: 0 },
  ]
}
