// How parties' ranks follow their candidates' scores, for the laws about them.
part of party_laws

spec fn only_lowers(was: [Int], now: [Int], who: Int) -> Bool {
  now.size == was.size and every at, score in now {
    if at == who { score <= was[at] } else { score == was[at] }
  }
}

proof fn lower_score_lowers_total(party_of: [Int?], was: [Int], now: [Int], who: Int, party: Int) {
  require only_lowers(was, now, who), 0 <= who < party_of.size

  claim total(party_of, now, party) <= total(party_of, was, party)
  claim party_of[who] == party or total(party_of, now, party) == total(party_of, was, party)
}

proof fn lower_score_lowers_rank(
  party_of: [Int?],
  count: Int,
  was: [Int],
  now: [Int],
  who: Int,
  party: Int,
) {
  require only_lowers(was, now, who), 0 <= who < party_of.size

  claim if party_of[who] == party {
    rank(party_of, count, now, party) >= rank(party_of, count, was, party)
  } else {
    rank(party_of, count, now, party) <= rank(party_of, count, was, party)
  }

  prove every other in running(party_of, count) {
    (did, does) = (outscores(party_of, was, other, party), outscores(party_of, now, other, party))
    if party_of[who] == party { does or not did } else { did or not does }
  } by {
    lower_score_lowers_total(party_of, was, now, who, other)
  }
}

proof fn ranks_follow_averages(party_of: [Int?], count: Int, all: [Int], a: Int, b: Int) {
  require running(party_of, count).has(a), running(party_of, count).has(b)

  claim if not outscores(party_of, all, b, a) {
    rank(party_of, count, all, a) <= rank(party_of, count, all, b)
  }

  claim if outscores(party_of, all, a, b) {
    rank(party_of, count, all, a) < rank(party_of, count, all, b)
  }

  prove every other in running(party_of, count) {
    not outscores(party_of, all, other, a)
      or outscores(party_of, all, other, b)
      or outscores(party_of, all, b, a)
  }
}

proof fn first_is_shown(
  parties: Parties,
  voter: Voter,
  options: PartyOptions,
  ranking: PartyRanking,
  party: Int,
) {
  require parties.is_ranking(voter, options, ranking)

  claim proved_parties.is_first(parties.party_of, parties.count, parties.scores(voter), party)
    == shows_first(ranking, party)
}

proof fn agreement_is_a_majority(parties: Parties, voter: Voter, party: Int, question: Int) {
  spec (scale, field) = (parties.compass.questionnaire.scale, parties.compass.candidates)
  spec own = members(parties.party_of, party)

  claim if proved_parties.reason(scale, voter, field, own, :agreement, question) is not none {
    voter.answers.get(question) is some(some(mine))
      and 2 * on_my_side(parties, party, question, mine.choice) > own.size
  }
}
