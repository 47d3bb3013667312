import ./helpers {
  SomePlaces, any_election, candidate_of, crowd_of, crowded_election, five_point,
  has_something_to_audit, in_one_part, voter_of,
}
import ./test/plain { Election }

test "the question that decides the winner comes first, and one that all agree on sways nothing" {
  compass = five_point(["210", "204"])
  expect question_sway(compass, [voter_of("214"), voter_of("21-"), voter_of("--4")], 1) == [
    Sway { question: 2, new_first: 1, new_recommendations: 1, dropped: 1, added: 1 },
    Sway { question: 0, unranked: 1 },
    Sway { question: 1, unranked: 1 },
  ]
}

test "the question that decides the winner comes first when everyone is recommended anyway" {
  // There are fewer candidates than places, so nobody can be dropped or added.
  expect question_sway(five_point(["2220", "2224"]), [voter_of("2220"), voter_of("-22-")]) == [
    Sway { question: 3, new_first: 1 },
    Sway { question: 1, unranked: 1 },
    Sway { question: 2, unranked: 1 },
    Sway { question: 0 },
  ]
}

test "a question that decides for voters with no answer to spare shows only in unranked" {
  voters = crowd_of([(99, "40--"), (1, "-000")])
  expect question_sway(five_point(["4000", "0040"]), voters, 1) == [
    Sway { question: 2, new_first: 1, new_recommendations: 1, added: 1 },
    Sway { question: 0, unranked: 99 },
    Sway { question: 1, unranked: 99 },
    Sway { question: 3 },
  ]
}

test "if all questions have to be answered, removing one doesn't take every ranking away" {
  form = Questionnaire { scale: Scale.by_distance(5), questions: 2, min_answers: 2 }
  compass = Compass.new(form, [candidate_of("00"), candidate_of("04")])
  expect question_sway(compass, [voter_of("00")], 1)
    == [Sway { question: 1, new_first: 1, new_recommendations: 1, added: 1 }, Sway { question: 0 }]
}

test "removing the only question leaves nobody ranked" {
  expect question_sway(five_point(["0"]), [voter_of("0")]) == [Sway { question: 0, unranked: 1 }]
}

test "sways equal the plain version's" (seed: u32, places: SomePlaces, is_long: Bool) {
  election = in_one_part(any_election(seed, is_long))
  if not has_something_to_audit(election) { return }

  compass = Compass.new(election.form, election.field)
  expect question_sway(compass, election.voters, places) == plain.sways(election, places)
}

test "sways are exact when more candidates move than a byte can count" {
  size = each(254, 255, 256, 600)
  compass = five_point(List<Str>.filled(size, "01") + ["10", "00"])
  election = plain.Election {
    form: compass.questionnaire,
    field: compass.candidates,
    voters: [voter_of("00")],
  }

  places = each(1, 2, 256)
  expect question_sway(compass, election.voters, places) == plain.sways(election, places)
}

test "sways add up over a large batch" {
  election = crowded_election()
  compass = Compass.new(election.form, election.field)
  expect question_sway(compass, election.voters, 3) == plain.sways(election, 3)
}

// The audits aren't proved never to panic, so these try the edges of the lanes that they count in.
test "sways are exact on both sides of the limit for counting in bytes" {
  // A lane has to hold three margins and the winner's lead. A margin is the heaviest weight here.
  (margin, lead) = (u8(each(63, 64, 65, 84, 85)), u8(each(1, 2, 3, 61, 62, 63)))
  form = Questionnaire { scale: Scale.by_distance(2), questions: 4, min_answers: 1 }
  field = ["0000", "0001", "1001", "0101", "1100", "1111"].map(candidate_of)
  election = plain.Election { form, field, voters: [voter_of("0000", [margin, margin, 1, lead])] }
  places = each(1, 2, 3, 6)
  expect question_sway(Compass.new(form, field), election.voters, places)
    == plain.sways(election, places)
}
