// The rules in NOTES.md, for the party rankings and audits that a caller gets. Nothing here is
// built into a program.
part proofs/party_laws

import ./audit
import ./laws { evades }
import ./parties { Parties, PartyMatch, PartyOptions, PartyRanking }
import ./proved { omitting }
import ./proved_parties { is_left_unranked, members, outscores, rank, running, size, total }
import ./questionnaire { Voter }

// True if `ranking` lists the same party, with a rank and an average that are at least as good.
pub spec fn does_as_well(ranking: PartyRanking, other: PartyMatch) -> Bool {
  any found in ranking.matches {
    found.party == other.party
      and found.rank <= other.rank
      and found.candidates == other.candidates
      and found.total >= other.total
  }
}

// A party that's listed after its candidate skips would have been anyway, and at least as highly.
// And every other party that would have been listed still is.
pub proof fn skipping_gains_a_party_nothing(
  candid: Parties,
  evasive: Parties,
  who: Int,
  voter: Voter,
  options: PartyOptions,
  before: PartyRanking,
  after: PartyRanking,
) {
  require evades(candid.compass, evasive.compass, who)
  require evasive.party_of == candid.party_of, evasive.count == candid.count
  require candid.is_ranking(voter, options, before), evasive.is_ranking(voter, options, after)

  claim every found in after.matches {
    if candid.party_of[who] == found.party { does_as_well(before, found) }
  }

  claim every found in before.matches {
    if candid.party_of[who] != found.party { does_as_well(after, found) }
  }

  (party_of, was, now) = (candid.party_of, candid.scores(voter), evasive.scores(voter))
  proved.skipping_never_raises_a_score(
    candid.compass.questionnaire.scale,
    voter,
    candid.compass.candidates[who],
    evasive.compass.candidates[who],
  )
  prove every party in running(party_of, candid.count) {
    if party_of[who] == party {
      total(party_of, now, party) <= total(party_of, was, party)
        and rank(party_of, candid.count, now, party) >= rank(party_of, candid.count, was, party)
    } else {
      total(party_of, now, party) == total(party_of, was, party)
        and rank(party_of, candid.count, now, party) <= rank(party_of, candid.count, was, party)
    }
  } by {
    lower_score_lowers_rank(party_of, candid.count, was, now, who, party)
  }
}

// Equal averages share a rank, and a higher one gets a better rank. No party is left out that has
// as high an average as one that's listed, so a tie is never cut.
pub proof fn party_ranks_follow_averages(
  parties: Parties,
  voter: Voter,
  options: PartyOptions,
  ranking: PartyRanking,
) {
  require parties.is_ranking(voter, options, ranking)

  spec (party_of, all) = (parties.party_of, parties.scores(voter))

  claim every a in ranking.matches {
    every b in ranking.matches {
      lead = a.total * b.candidates - b.total * a.candidates
      (lead == 0) == (a.rank == b.rank) and (lead > 0) == (a.rank < b.rank)
    }
  } by {
    ranks_follow_averages(party_of, parties.count, all, a.party, b.party)
  }

  claim every found in ranking.matches {
    every party in running(party_of, parties.count) {
      outscores(party_of, all, found.party, party)
        or any other in ranking.matches { other.party == party }
    }
  } by {
    ranks_follow_averages(party_of, parties.count, all, party, found.party)
  }
}

// True if `shorter` is what the editors would set up without the question.
pub spec fn is_without(parties: Parties, shorter: Parties, question: Int) -> Bool {
  (was, now) = (parties.compass.questionnaire, shorter.compass.questionnaire)
  shorter.party_of == parties.party_of
    and shorter.count == parties.count
    and 0 <= question < was.questions
    and now.scale == was.scale
    and now.questions == was.questions - 1
    and now.min_answers == min(was.min_answers, now.questions)
    and every at, candidate in parties.compass.candidates {
      shorter.compass.candidates[at].choices == omitting(candidate.choices, question)
    }
}

pub spec fn shows_first(ranking: PartyRanking, party: Int) -> Bool {
  any found in ranking.matches { found.party == party and found.rank == 1 }
}

// What the audit counts for a voter is what `rank` shows them, with the question and without it.
pub proof fn the_audit_counts_what_is_shown(
  parties: Parties,
  shorter: Parties,
  question: Int,
  voter: Voter,
  same_voter: Voter,
  options: PartyOptions,
  before: PartyRanking,
  after: PartyRanking?,
  party: Int,
) {
  require is_without(parties, shorter, question),
    same_voter.answers == omitting(voter.answers, question)
  require parties.is_ranking(voter, options, before), shorter.is_ranking(same_voter, options, after)

  claim audit.puts_first(parties, voter, party) == shows_first(before, party)
  claim is_left_unranked(parties.compass.questionnaire, question, voter) == (after is none)
  claim audit.shift(parties, voter, question, party)
    == if after is some(now) {
      Int(shows_first(now, party)) - Int(shows_first(before, party))
    } else {
      0
    }

  prove audit.scores_without(parties, voter, question) == shorter.scores(same_voter)

  if after is some(now) { first_is_shown(shorter, same_voter, options, now, party) }
}

// I'm never told that I agree with a party unless most of its candidates answered on my side. This
// doesn't use `proved.side` or `stance`, so that a slip there can't hide.
pub proof fn party_agreements_are_real(
  parties: Parties,
  voter: Voter,
  options: PartyOptions,
  ranking: PartyRanking,
) {
  require parties.is_ranking(voter, options, ranking)

  claim every found in ranking.matches {
    every reason in found.reasons.agreements {
      voter.answers.get(reason.question) is some(some(mine))
        and 2 * on_my_side(parties, found.party, reason.question, mine.choice) > found.candidates
    }
  } by {
    agreement_is_a_majority(parties, voter, found.party, reason.question)
  }
}

pub spec fn on_my_side(parties: Parties, party: Int, question: Int, mine: Int) -> Int {
  top = parties.compass.questionnaire.scale.choices - 1
  members(parties.party_of, party).count(at => {
    parties.compass.candidates.get(at) is some(candidate)
      and candidate.choices.get(question) is some(some(theirs))
      and (2 * mine < top) == (2 * Int(theirs) < top)
      and (2 * mine > top) == (2 * Int(theirs) > top)
  })
}
