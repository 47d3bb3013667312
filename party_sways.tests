import random
import ./helpers {
  any_election, any_lineup, candidate_of, crowd_of, crowded_election, five_point,
  has_something_to_audit, in_one_part, largest_parties, parties_of, town, town_voter, voter_of,
}
import ./made_up { Population }
import ./test/plain_parties { Lineup }

test "the party audit counts first places, and what each party gains and loses" {
  voters = [town_voter()] + ["04-", "300", "4--", "134", "440"].map(choices => voter_of(choices))
  expect party_sway(town(), voters) == PartyAudit {
    voters: 5,
    first: [1, 3, 1, 0],
    sways: [
      PartySway { question: 2, gained: [2, 0, 0, 0], lost: [0, 1, 1, 0] },
      PartySway { question: 0, unranked: 1, gained: [1, 0, 0, 0], lost: [0, 1, 0, 0] },
      PartySway { question: 1, unranked: 1, gained: [0, 0, 1, 0], lost: [0, 1, 0, 0] },
    ],
  }
}

test "a question that's asked twice can show no sway" {
  parties = Parties.new(five_point(["444", "000"]), 2, [0, 1])
  expect party_sway(parties, crowd_of([(99, "442"), (1, "224")])) == PartyAudit {
    voters: 100,
    first: [100, 0],
    sways: [
      PartySway { question: 2, gained: [0, 1], lost: [0, 0] },
      PartySway { question: 0, gained: [0, 0], lost: [0, 0] },
      PartySway { question: 1, gained: [0, 0], lost: [0, 0] },
    ],
  }
}

// The README warns of this, and tells editors where to look.
test "the party audit's first places show that the average favors a party of one" {
  var rng = random.new(1), first = List.filled(5, 0)
  form = Questionnaire.new(Scale.by_distance(5), 30)
  party_of: List<Int?> = List.filled_by(401, at => at.ceil_div(100))
  for seed in 0..40 {
    lines = List.filled_by(5, _ => List.filled_by(30, _ => rng.below(5)))
    field = List.filled_by(party_of.size, at => {
      choices: List<u8?> =
        lines[at.ceil_div(100)].map(line => u8(if rng.chance(0.5) { line } else { rng.below(5) }))
      Candidate { choices }
    })

    parties = Parties.new(Compass.new(copy form, field), 5, copy party_of)
    voters = made_up.voters(parties.compass, made_up.Population { size: 100, seed, loyalty: 0 })
    for party, count in party_sway(parties, voters).first { first[party] += count }
  }

  expect first[1..].all(large => 2 * first[0] > 3 * large)
}

test "questions go by one party's difference either way, then by all moves, then in order" {
  var sways: List<PartySway> = [
    PartySway { question: 0, gained: [0, 0, 0], lost: [0, 0, 0] },
    PartySway { question: 1, unranked: 9, gained: [0, 0, 0], lost: [0, 0, 0] },
    PartySway { question: 2, gained: [9, 9, 0], lost: [9, 9, 0] },
    PartySway { question: 3, gained: [2, 0, 0], lost: [0, 1, 1] },
    PartySway { question: 4, gained: [2, 2, 0], lost: [0, 2, 2] },
    PartySway { question: 5, gained: [0, 0, 0], lost: [0, 0, 3] },
  ]

  sort_by_difference(edit sways)
  expect sways.map(sway => sway.question) == [5, 4, 3, 2, 0, 1]
}

test "the party audit refuses bad input, and having nothing to count" {
  bad = [town_voter(), voter_of("453"), voter_of("41")]
  expect party_sway(town(), bad) fails BadVoter { voter: 1, problem: :off_scale(1) }
  expect party_sway(town(), [voter_of("4--")]) fails :no_ranked_voters
  expect party_sway(town(), []) fails :no_ranked_voters
  expect party_sway(town(), [voter_of("9--")]) fails BadVoter { voter: 0, .. }

  independents = Parties.new(town().compass, 4, List<Int?>.filled(7, none))
  expect party_sway(independents, [town_voter()]) fails NoPartyCandidates {}
  expect party_sway(independents, bad) fails NoPartyCandidates {}
  expect party_sway(independents, []) fails NoPartyCandidates {}
  expect "{NoPartyCandidates {}}" == "no party has a candidate to audit"
}

test "the party audit keeps the minimum number of answers as the other one does" {
  form = Questionnaire { scale: Scale.by_distance(5), questions: 2, min_answers: 2 }
  parties = Parties.new(Compass.new(form, ["00", "04"].map(candidate_of)), 2, [0, 1])
  expect party_sway(parties, [voter_of("00")]).sways[0]
    == PartySway { question: 1, gained: [0, 1], lost: [0, 0] }
  expect party_sway(Parties.new(five_point(["0"]), 1, [0]), [voter_of("0")]).sways
    == [PartySway { question: 0, unranked: 1, gained: [0], lost: [0] }]
}

test "the party audit equals the plain version's" (seed: u32, is_long: Bool) {
  election = in_one_part(any_election(seed, is_long))
  lineup = any_lineup(seed, election.field.size)
  if not has_something_to_audit(election) or lineup.party_of.all(entry => entry is none) { return }

  expect party_sway(parties_of(election, lineup), election.voters)
    == plain_parties.audit_of(election, lineup)
}

test "the party audit adds up over a large batch" {
  election = crowded_election()
  lineup = plain_parties.Lineup { count: each(4, 9), party_of: [3, 0, 0, 1, 1, none, 1] }
  expect party_sway(parties_of(election, lineup), election.voters)
    == plain_parties.audit_of(election, lineup)
}

test "the party audit is exact at the largest possible totals" {
  (parties, voter) = largest_parties()
  found = party_sway(parties, [voter])
  expect found.first == [0, 1]
  expect found.sways.first_items(2) == [
    PartySway { question: 0, gained: [1, 0], lost: [0, 0] },
    PartySway { question: 1, gained: [0, 0], lost: [0, 0] },
  ]
}
