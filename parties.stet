// Matches voters to the parties whose candidates' answers are closest to their own.

pub module

import parallel
import ./compass { BadVoter, Compass, Places, part_size }
import ./engine/leaders { Leader, Picked }
import ./engine/scores { Scores }
import ./engine/sheet { Sheet }
import ./engine/slate { Slate, are_in_range, are_slates }
import ./engine/standings
import ./questionnaire { BadAnswers, Voter }

pub type PartyCount = Size where it >= 1

// `wrong_size` holds how many entries there were, and `out_of_range` the first candidate at fault.
pub type BadParties = wrong_size(Int) | out_of_range(Int)

BadParties is Shown {
  fn text(self) -> Text {
    match self {
      :wrong_size(size) => "each candidate needs a party or none, but there are {size} in all"
      :out_of_range(candidate) => "candidate {candidate}: there is no such party"
    }
  }
}

// True if this is the first thing that's wrong with the list.
pub spec fn BadParties.is_true_of(self, party_of: [Int?], candidates: Int, count: Int) -> Bool {
  match self {
    :wrong_size(size) => size == party_of.size and size != candidates
    :out_of_range(at) => party_of.size == candidates
      and party_of.get(at) is some(some(party))
      and not (0 <= party < count)
      and are_in_range(party_of[..at], count)
  }
}

pub data PartyOptions {
  places: Places = 10,  // For the parties.
  closest: Places = 3,  // The places for each party's closest candidates.
  reasons: Size = 3,    // How many of each kind come with each party.
}

pub type PartyReason = slate.PartyReason
pub type PartyReasons = slate.PartyReasons

// A candidate, their rank within their party, and their score.
pub type Member = Leader

// A party's score is the average of its candidates' scores, which is `total` over `candidates`. The
// rank is 1 plus the number of parties with a higher average, so ties go 1, 2, 2, 4.
pub data PartyMatch {
  party: Size,
  rank: Size,
  total: Int,
  candidates: Size,
  closest: List<Member>,  // The best is first, and tied ones are in the candidates' order.
  reasons: PartyReasons,
}

// The best match is first, and tied ones are in number order. `best_possible` is the score of an
// ideal candidate for this voter, and so the highest that an average can be.
pub data PartyRanking { matches: List<PartyMatch>, best_possible: u32 }

// A compass with each candidate's party, laid out for scoring. It never changes.
pub type Parties {
  pub readonly compass: Compass,
  pub readonly count: PartyCount,
  pub readonly party_of: List<Int?>,      // By candidate. It's none for an independent.
  internal readonly slates: List<Slate>,  // The parties that have candidates, in number order.
}
  claim @party_of.size == @compass.candidates.size, are_in_range(@party_of, @count)
  claim are_slates(@slates, @compass.questionnaire, @compass.candidates, @party_of, @count)

// `party_of` has each candidate's party, counted from 0, or none for an independent.
pub fn Parties.new(take compass: Compass, count: PartyCount, take party_of: List<Int?>) -> Parties
    fails BadParties {
  claim succeeds == (party_of.size == compass.candidates.size and are_in_range(party_of, count))
  claim if fails problem { problem.is_true_of(party_of, compass.candidates.size, count) }
  claim if succeeds {
    identical(result.compass, compass) and result.count == count and result.party_of == party_of
  }

  if party_of.size != compass.candidates.size { fail :wrong_size(party_of.size) }
  stray = party_of.find_where(entry => entry is some(party) and not (0 <= party < count))
  if stray is some(candidate) { fail :out_of_range(candidate) }

  slates = slate.group(compass.questionnaire, compass.candidates, party_of, proof_only(count))
  Parties { compass, count, party_of, slates }
}

// Returns the voter's best parties, or none for too few answers.
pub fn Parties.rank(self, voter: Voter, options: PartyOptions = PartyOptions {}) -> PartyRanking?
    fails BadAnswers {
  var sheet = @compass.table.blank_sheet()
  sheet.read(@compass.questionnaire, voter)
  if sheet.answered < @compass.questionnaire.min_answers { return none }

  var desk = Desk.new(self)
  desk.rank(self, sheet, options)
}

// Ranks a batch on all cores.
pub fn Parties.rank_all(
  self,
  voters: [Voter],
  options: PartyOptions = PartyOptions {},
) -> List<PartyRanking?> fails BadVoter {
  size = part_size(voters)
  var all = List<PartyRanking?>.filled(voters.size, none)
  var faults = List<BadVoter?>.filled(voters.size.ceil_div(size), none)
  parallel.each_index(faults.size, part => {
    @rank_part(voters, part * size, options, edit all.chunk_up_to(part, size)) catch fault {
      faults[part] = fault
    }
  })

  @compass.refuse_first(voters, size, faults)
  all
}

fn Parties.rank_part(
  self,
  voters: [Voter],
  start: Size,
  options: PartyOptions,
  edit part: [PartyRanking?],
) fails BadVoter {
  require start + part.size <= voters.size

  var sheet = @compass.table.blank_sheet(), desk = Desk.new(self)
  for at in 0..part.size {
    if @compass.read_voter(voters, start + at, edit sheet) {
      part[at] = desk.rank(self, sheet, options)
    } else {
      part[at] = none
    }
  }
}

// The buffers that a ranking is worked out in.
type Desk { everyone: Scores, members: Scores, picked: Picked, reasons: List<PartyReason> = [] }

fn Desk.new(parties: Parties) -> Desk {
  Desk {
    everyone: Scores.new(parties.compass.table),
    members: Scores.empty(),
    picked: Picked.new(),
  }
}

fn Desk.rank(edit self, parties: Parties, sheet: Sheet, options: PartyOptions) -> PartyRanking {
  @everyone.fill(parties.compass.table, sheet)
  averages = standings.averages(parties.slates, sheet)
  listed = standings.find(averages, options.places)
  var matches = List<PartyMatch>()
  matches.reserve_exact(listed.size)
  for standing in listed {
    (slate, average) = (parties.slates[standing.at], averages[standing.at])
    matches.push(PartyMatch {
      party: slate.party,
      rank: standing.rank,
      total: average.total,
      candidates: average.candidates,
      closest: @closest(slate, options.closest),
      reasons: slate.explain(sheet, options.reasons, edit @reasons),
    })
  }

  PartyRanking { matches, best_possible: sheet.best_possible }
}

fn Desk.closest(edit self, slate: Slate, places: Places) -> List<Member> {
  @members.select(@everyone, slate.members)
  var found = List<Member>()
  leaders.find(@members, places, edit @picked, edit found)
  for edit member in found { member.candidate = slate.members[member.candidate] }
  found
}
