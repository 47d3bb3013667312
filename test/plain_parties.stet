// The slow and obvious version of parties. It calls none of the package's code.
import compass/audit { PartyAudit, PartySway }
import compass/parties {
  Member, PartyCount, PartyMatch, PartyOptions, PartyRanking, PartyReason, PartyReasons,
}
import compass/questionnaire { Candidate, Questionnaire, Voter }
import ./plain { Election }

pub data Lineup { count: PartyCount, party_of: List<Int?> }

fn members(lineup: Lineup, party: Int) -> List<Int> {
  List.filled_by(lineup.party_of.size, at => at).filter(at => lineup.party_of[at] == party)
}

// The whole part and the remainder are compared apart, which isn't how the package does it.
fn is_higher(a: [Int], b: [Int]) -> Bool {
  (a.sum() / a.size, a.sum() % a.size * b.size) > (b.sum() / b.size, b.sum() % b.size * a.size)
}

// Each party's rank, or none if it has no candidates.
fn ranks(lineup: Lineup, all_scores: [Int]) -> List<Int?> {
  by_party = List.filled_by(lineup.count, party => members(lineup, party).map(at => all_scores[at]))
  by_party.map(own => {
    if own.is_empty() { return none }
    1 + by_party.count(other => not other.is_empty() and is_higher(other, own))
  })
}

fn closest(own: [Int], all_scores: [Int], places: Int) -> List<Member> {
  own_ranks = plain.ranks(own.map(at => all_scores[at]))
  List
    .filled_by(own.size, i => {
      Member { candidate: own[i], rank: own_ranks[i], score: u32(all_scores[own[i]]) }
    })
    .filter(member => member.rank <= places)
    .sorted_by(member => (member.rank, member.candidate))
}

// Puts together what `plain.reasons` says of each candidate.
fn reasons(form: Questionnaire, voter: Voter, own: [Candidate], limit: Size) -> PartyReasons {
  each_own = own.map(candidate => plain.reasons(form, voter, candidate))
  var agree = List.filled(form.questions, 0), disagree = List.filled(form.questions, 0)
  for (agreements, disagreements, _) in each_own {
    for (question, _) in agreements { agree[question] += 1 }
    for (question, _) in disagreements { disagree[question] += 1 }
  }

  var why = PartyReasons {}
  for question, entry in voter.answers {
    answer = entry else continue
    row = form.scale.rows[answer.choice].map(points => Int(points) * answer.weight)
    earned = own.map(candidate => candidate.choices[question].map(choice => row[choice]) else 0)
    lost = earned.sum(points => row.sorted()[row.size - 1] - points)
    if agree[question] > own.size / 2 {
      why.agreements.push(PartyReason { question, points: earned.sum() })
    } else if disagree[question] > own.size / 2 {
      why.disagreements.push(PartyReason { question, points: lost })
    } else {
      why.unclear.push(PartyReason { question, points: lost })
    }
  }

  PartyReasons {
    agreements: main_of(why.agreements, limit),
    disagreements: main_of(why.disagreements, limit),
    unclear: main_of(why.unclear, limit),
  }
}

fn main_of(all: [PartyReason], limit: Size) -> List<PartyReason> {
  copy all.sorted_by(reason => (-reason.points, reason.question)).first_items(limit)
}

pub fn ranking(
  form: Questionnaire,
  field: [Candidate],
  lineup: Lineup,
  voter: Voter,
  options: PartyOptions,
) -> PartyRanking? {
  all_scores = try plain.scores(form, field, voter)
  var matches = List<PartyMatch>()
  for party, entry in ranks(lineup, all_scores) {
    rank = entry else continue
    if rank > options.places { continue }

    own = members(lineup, party)
    matches.push(PartyMatch {
      party,
      rank,
      total: own.sum(at => all_scores[at]),
      candidates: own.size,
      closest: closest(own, all_scores, options.closest),
      reasons: reasons(form, voter, own.map(at => field[at]), options.reasons),
    })
  }

  best_possible = voter.answers.filter_map(entry => entry).sum(answer => {
    Int(answer.weight) * form.scale.rows[answer.choice].sorted()[form.scale.choices - 1]
  })

  PartyRanking {
    matches: matches.sorted_by(found => (found.rank, found.party)),
    best_possible: u32(best_possible),
  }
}

// Really removes the question from everyone's answers, and ranks the parties again.
fn sway(election: Election, lineup: Lineup, question: Size) -> PartySway {
  questions = max(election.form.questions - 1, 1)
  min_answers = min(election.form.min_answers, questions)
  form = Questionnaire { scale: election.form.scale, questions, min_answers }
  zeros = List.filled(lineup.count, 0)
  var field = copy election.field, counts = PartySway { question, gained: zeros, lost: zeros }
  for edit candidate in field { _ = candidate.choices.remove(question) }
  for voter in election.voters {
    before = plain.scores(election.form, election.field, voter) else continue
    var shorter = copy voter
    _ = shorter.answers.remove(question)
    after = plain.scores(form, field, shorter) else {
      counts.unranked += 1
      continue
    }

    (was, now) = (ranks(lineup, before), ranks(lineup, after))
    for party in 0..lineup.count {
      counts.gained[party] += Int(was[party] != 1 and now[party] == 1)
      counts.lost[party] += Int(was[party] == 1 and now[party] != 1)
    }
  }

  counts
}

pub fn audit_of(election: Election, lineup: Lineup) -> PartyAudit {
  all_ranks = election.voters
    .filter_map(voter => plain.scores(election.form, election.field, voter))
    .map(all_scores => ranks(lineup, all_scores))
  sways = List
    .filled_by(election.form.questions, question => sway(election, lineup, question))
    .sorted_by(found => {
      net = List.filled_by(lineup.count, party => found.gained[party] - found.lost[party]).sorted()
      (min(net[0], -net[net.size - 1]), -(found.gained + found.lost).sum(), found.question)
    })

  first = List.filled_by(lineup.count, party => all_ranks.count(own => own[party] == 1))
  PartyAudit { voters: all_ranks.size, first, sways }
}
