// Matches voters to the parties whose candidates' answers are closest to their own.

pub module

part proofs/parties

import ./compass { BadVoter, Compass, Job, Places, run_batch, sheet_gives_scores }
import ./engine/leaders { Leader, Picked }
import ./engine/scores { Scores }
import ./engine/sheet { Sheet }
import ./engine/slate { Slate, are_in_range, are_slates, explains }
import ./engine/standings { Average, Standing }
import ./proved
import ./proved_parties
import ./questionnaire { BadAnswers, Voter }

pub type PartyCount = Size where it >= 1

// `wrong_size` holds how many entries there were, and `out_of_range` the first candidate at fault.
pub type BadParties = wrong_size(Int) | out_of_range(Int)

BadParties is Shown {
  fn text(self) -> Text {
    match self {
      :wrong_size(size) => "each candidate needs a party or none, but there are {size} in all"
      :out_of_range(candidate) => "candidate {candidate}: there is no such party"
    }
  }
}

// True if this is the first thing that's wrong with the list.
pub spec fn BadParties.is_true_of(self, party_of: [Int?], candidates: Int, count: Int) -> Bool {
  match self {
    :wrong_size(size) => size == party_of.size and size != candidates
    :out_of_range(at) => party_of.size == candidates
      and party_of.get(at) is some(some(party))
      and not (0 <= party < count)
      and are_in_range(party_of[..at], count)
  }
}

pub data PartyOptions {
  places: Places = 10,  // For the parties.
  closest: Places = 3,  // The places for each party's closest candidates.
  reasons: Size = 3,    // How many of each kind come with each party.
}

pub type PartyReason = slate.PartyReason
pub type PartyReasons = slate.PartyReasons

// A candidate, their rank within their party, and their score.
pub type Member = Leader

// A party's score is the average of its candidates' scores, which is `total` over `candidates`. The
// rank is 1 plus the number of parties with a higher average, so ties go 1, 2, 2, 4.
pub data PartyMatch {
  party: Size,
  rank: Size,
  total: Int,
  candidates: Size,
  closest: List<Member>,  // The best is first, and tied ones are in the candidates' order.
  reasons: PartyReasons,
}

// The best match is first, and tied ones are in number order. `best_possible` is the score of an
// ideal candidate for this voter, and so the highest that an average can be.
pub data PartyRanking { matches: List<PartyMatch>, best_possible: u32 }

// A compass with each candidate's party, laid out for scoring. It never changes.
pub type Parties {
  pub readonly compass: Compass,
  pub readonly count: PartyCount,
  pub readonly party_of: List<Int?>,      // By candidate. It's none for an independent.
  internal readonly slates: List<Slate>,  // The parties that have candidates, in number order.
}
  claim @party_of.size == @compass.candidates.size, are_in_range(@party_of, @count)
  claim are_slates(@slates, @compass.questionnaire, @compass.candidates, @party_of, @count)

// `party_of` has each candidate's party, counted from 0, or none for an independent.
pub fn Parties.new(take compass: Compass, count: PartyCount, take party_of: List<Int?>) -> Parties
    fails BadParties {
  claim succeeds == (party_of.size == compass.candidates.size and are_in_range(party_of, count))
  claim if fails problem { problem.is_true_of(party_of, compass.candidates.size, count) }
  claim if succeeds {
    identical(result.compass, compass) and result.count == count and result.party_of == party_of
  }

  claim never panics
  claim terminates

  if party_of.size != compass.candidates.size { fail :wrong_size(party_of.size) }
  stray = party_of.find_where(entry => entry is some(party) and not (0 <= party < count))
  if stray is some(candidate) { fail :out_of_range(candidate) }

  slates = slate.group(compass.questionnaire, compass.candidates, party_of, proof_only(count))
  Parties { compass, count, party_of, slates }
}

// Returns the voter's best parties, or none for too few answers.
pub fn Parties.rank(self, voter: Voter, options: PartyOptions = PartyOptions {}) -> PartyRanking?
    fails BadAnswers {
  spec form = @compass.questionnaire

  claim succeeds == form.fits_voter(voter)
  claim if fails problem { form.is_problem(voter.choices(), problem) }
  claim if succeeds { (result is none) == form.is_too_few(voter) }
  claim if succeeds { @is_ranking(voter, options, result) }
  claim terminates

  // Only a total can overflow, and that takes 2^31 candidates in one party.
  claim never panics except [Slate.earned, Slate.total, Slate.reason_points]

  var sheet = @compass.table.blank_sheet()
  sheet.read(@compass.questionnaire, voter)
  if sheet.answered < @compass.questionnaire.min_answers { return none }

  var desk = Desk.new(self)
  desk.rank(self, sheet, options, proof_only(voter))
}

// The voter's score for every candidate.
pub spec fn Parties.scores(self, voter: Voter) -> [Int] {
  proved.scores(@compass.questionnaire.scale, voter, @compass.candidates)
}

// True if `ranking` is what this voter has to be given.
pub spec fn Parties.is_ranking(
  self,
  voter: Voter,
  options: PartyOptions,
  ranking: PartyRanking?,
) -> Bool {
  opaque
  form = @compass.questionnaire
  found = ranking else return form.is_too_few(voter)
  not form.is_too_few(voter)
    and found.best_possible == voter.answers.sum(entry => proved.at_stake(form.scale, entry))
    and @are_best(@scores(voter), options.places, found.matches)
    and every entry in found.matches { @has_details(voter, options, entry) }
}

pub spec fn Parties.has_details(
  self,
  voter: Voter,
  options: PartyOptions,
  found: PartyMatch,
) -> Bool {
  (scale, own) = (@compass.questionnaire.scale, proved_parties.members(@party_of, found.party))
  @are_closest(@scores(voter), found.party, options.closest, found.closest)
    and explains(found.reasons, scale, voter, @compass.candidates, own, options.reasons)
}

// True if `closest` has the party's candidates who are within the places and nobody else, with
// their own score and rank, once each and best first.
pub spec fn Parties.are_closest(
  self,
  all: [Int],
  party: Int,
  places: Int,
  closest: [Member],
) -> Bool {
  opaque
  (every member in closest {
    @party_of.get(member.candidate) is some(some(theirs))
      and theirs == party
      and all.get(member.candidate) == member.score
      and member.rank == proved_parties.rank_within(@party_of, all, party, member.score)
      and member.rank <= places
  })
    and (every at in proved_parties.members(@party_of, party) {
      if proved_parties.rank_within(@party_of, all, party, all.get(at) else 0) <= places {
        any member in closest { member.candidate == at }
      }
    })
    and every j in 0..closest.size {
      every i in 0..j { closest[i].is_before(closest[j]) }
    }
}

// True if `matches` has every party that has candidates and is within the places, and no other,
// with its own total and rank. The order is strict, so none comes twice.
pub spec fn Parties.are_best(self, all: [Int], places: Int, matches: [PartyMatch]) -> Bool {
  (every found in matches {
    found.party < @count
      and found.candidates == proved_parties.size(@party_of, found.party)
      and found.candidates > 0
      and found.total == proved_parties.total(@party_of, all, found.party)
      and found.rank == proved_parties.rank(@party_of, @count, all, found.party)
      and found.rank <= places
  })
    and (every party in proved_parties.running(@party_of, @count) {
      if proved_parties.rank(@party_of, @count, all, party) <= places {
        any found in matches { found.party == party }
      }
    })
    and every j, later in matches {
      every earlier in matches[..j] {
        not proved_parties.outscores(@party_of, all, later.party, earlier.party)
          and (proved_parties.outscores(@party_of, all, earlier.party, later.party)
            or earlier.party < later.party)
      }
    }
}

// Ranks a batch on all cores.
pub fn Parties.rank_all(
  self,
  voters: [Voter],
  options: PartyOptions = PartyOptions {},
) -> List<PartyRanking?> fails BadVoter {
  claim succeeds == @compass.fits(voters, 0, voters.size)
  claim if fails fault { @compass.is_first_fault(voters, 0, voters.size, fault) }
  claim if succeeds {
    result.size == voters.size
      and every at, voter in voters { @is_ranking(voter, options, result[at]) }
  }

  run_batch(RankingJob { parties: self, options }, voters)
}

type RankingJob { parties: read Parties, options: PartyOptions }

RankingJob is Job {
  fn compass(self) -> read Compass { @parties.compass }

  spec fn is_result(self, voter: Voter, ranking: PartyRanking) -> Bool {
    @parties.is_ranking(voter, @options, ranking)
  }

  spec fn is_ready(self, desk: Desk) -> Bool { desk.everyone.is_for(@parties.compass.table) }
  fn new_buffers(self) -> Desk { Desk.new(@parties) }

  fn run(self, edit desk: Desk, sheet: Sheet, voter: ProofOnly<Voter>) -> PartyRanking {
    desk.rank(@parties, sheet, @options, voter)
  }
}

// The buffers that a ranking is worked out in.
type Desk { everyone: Scores, members: Scores, picked: Picked, reasons: List<PartyReason> = [] }

fn Desk.new(parties: Parties) -> Desk {
  Desk {
    everyone: Scores.new(parties.compass.table),
    members: Scores.empty(),
    picked: Picked.new(),
  }
}

fn Desk.rank(
  edit self,
  parties: Parties,
  sheet: Sheet,
  options: PartyOptions,
  voter: ProofOnly<Voter>,
) -> PartyRanking {
  spec form = parties.compass.questionnaire

  proved require @everyone.is_for(parties.compass.table), sheet.holds(form.scale, voter)
  proved require form.fits_voter(voter), not form.is_too_few(voter)
  claim @everyone.is_for(parties.compass.table), parties.is_ranking(voter, options, result)

  proof sheet_gives_scores(parties.compass, voter, sheet)
  proof slates_give_totals(parties, voter, sheet)
  @everyone.fill(parties.compass.table, sheet)
  averages = standings.averages(parties.slates, sheet)
  listed = standings.find(averages, options.places)
  var matches = List<PartyMatch>()
  matches.reserve_exact(listed.size)
  for done, standing in listed {
    invariant parties.are_of(matches, listed[..done], averages)
    invariant every found in matches { parties.has_details(voter, options, found) }
    invariant @everyone.is_for(parties.compass.table),
      @everyone.is_filled(),
      @everyone.all == parties.scores(voter)

    (slate, average) = (parties.slates[standing.at], averages[standing.at])
    matches.push(PartyMatch {
      party: slate.party,
      rank: standing.rank,
      total: average.total,
      candidates: average.candidates,
      closest: @closest(slate, options.closest, proof_only(parties)),
      reasons: slate.explain(sheet, options.reasons, edit @reasons, voter),
    })
  }

  proof standings_are_best(
    parties,
    parties.scores(voter),
    options.places,
    averages,
    listed,
    matches,
  )
  PartyRanking { matches, best_possible: sheet.best_possible }
}

fn Desk.closest(
  edit self,
  slate: Slate,
  places: Places,
  parties: ProofOnly<Parties>,
) -> List<Member> {
  proved require @everyone.is_filled(), @everyone.size == parties.party_of.size
  proved require slate.members == proved_parties.members(parties.party_of, slate.party)
  claim parties.are_closest(@everyone.all, slate.party, places, result)
  claim identical(@everyone, old @everyone)

  leaders.find_among(@everyone, slate.members, places, edit @members, edit @picked)
}
