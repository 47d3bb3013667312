// Tells the editors which parties each question helps and hurts.
part of audit

// Like `NothingToAudit.no_candidates`, but there may be independents.
pub data NoPartyCandidates {}

NoPartyCandidates is Shown {
  fn text(self) -> Text { "no party has a candidate to audit" }
}

// What would change for the voters who get a ranking, if one question were removed. So the question
// hurts a party that gains more than it loses here, and helps one that loses more.
pub data PartySway {
  question: Size,
  unranked: Int = 0,  // The voters left with too few answers. They're in no other count.
  gained: List<Int>,  // By party, the voters who would newly put it first, alone or tied.
  lost: List<Int>,    // By party, those who no longer would.
}

pub data PartyAudit {
  voters: Int = 0,   // Those with enough answers to be ranked. The others aren't counted anywhere.
  first: List<Int>,  // By party, the voters who put it first, alone or tied.
  sways: List<PartySway>,
}

// True if the party has rank 1 for this voter.
pub spec fn puts_first(parties: Parties, voter: Voter, party: Int) -> Bool {
  not parties.compass.questionnaire.is_too_few(voter)
    and proved_parties.is_first(parties.party_of, parties.count, parties.scores(voter), party)
}

pub spec fn scores_without(parties: Parties, voter: Voter, question: Int) -> [Int] {
  compass = parties.compass
  proved_parties.scores_without(compass.questionnaire.scale, voter, compass.candidates, question)
}

// 1 if the party would gain this voter by the question's removal, -1 if it would lose them, and
// otherwise 0.
pub spec fn shift(parties: Parties, voter: Voter, question: Int, party: Int) -> Int {
  opaque
  form = parties.compass.questionnaire
  if form.is_too_few(voter) or proved_parties.is_left_unranked(form, question, voter) { return 0 }

  after = scores_without(parties, voter, question)
  Int(proved_parties.is_first(parties.party_of, parties.count, after, party))
    - Int(puts_first(parties, voter, party))
}

// True if these are the counts for what these voters would be shown, with the question removed.
pub spec fn PartySway.is_of(self, parties: Parties, voters: [Voter]) -> Bool {
  opaque
  form = parties.compass.questionnaire
  @unranked == voters.count(voter => proved_parties.is_left_unranked(form, @question, voter))
    and @gained.size == parties.count
    and @lost.size == parties.count
    and every party in 0..parties.count {
      @gained[party] == voters.count(voter => shift(parties, voter, @question, party) > 0)
        and @lost[party] == voters.count(voter => shift(parties, voter, @question, party) < 0)
    }
}

pub spec fn PartyAudit.has_firsts_of(self, parties: Parties, voters: [Voter]) -> Bool {
  @voters == voters.count(voter => not parties.compass.questionnaire.is_too_few(voter))
    and @first.size == parties.count
    and every party, found in @first {
      found == voters.count(voter => puts_first(parties, voter, party))
    }
}

pub spec fn has_party_candidates(parties: Parties) -> Bool {
  any entry in parties.party_of { entry is not none }
}

// The largest difference, either way, between the gained and lost of a party before `end`.
pub spec fn PartySway.difference(self, end: Int) -> Int {
  decreases end

  if end <= 0 { return 0 }
  net = (@gained.get(end - 1) else 0) - (@lost.get(end - 1) else 0)
  max(@difference(end - 1), max(net, -net))
}

pub spec fn PartySway.is_before(self, other: PartySway) -> Bool {
  lead = @difference(@gained.size) - other.difference(other.gained.size)
  more_moves = @gained.sum() + @lost.sum() - other.gained.sum() - other.lost.sum()
  lead > 0 or (lead == 0 and (more_moves > 0 or (more_moves == 0 and @question < other.question)))
}

pub spec fn is_by_difference(sways: [PartySway]) -> Bool {
  every at in 1..sways.size { sways[at - 1].is_before(sways[at]) }
}

// Removes each question in turn. The one with the largest difference between a party's gained and
// lost comes first. Among equals it's the one with the most gained and lost in all.
pub fn party_sway(parties: Parties, voters: [Voter]) -> PartyAudit
    fails BadVoter | NoPartyCandidates | NothingToAudit {
  spec compass = parties.compass

  claim succeeds == (has_party_candidates(parties) and can_audit(compass, voters))
  claim (fails NoPartyCandidates) != has_party_candidates(parties)
  claim if fails BadVoter(fault) { compass.is_first_fault(voters, 0, voters.size, fault) }
  claim if fails NothingToAudit(why) {
    why is :no_ranked_voters and why.is_true_of(compass, voters)
  }

  claim if succeeds {
    result.has_firsts_of(parties, voters)
      and every sway in result.sways { sway.is_of(parties, voters) }
  }

  claim if succeeds {
    result.sways.size == compass.questionnaire.questions
      and every question in 0..result.sways.size {
        any sway in result.sways { sway.question == question }
      }
  }

  claim if succeeds { is_by_difference(result.sways) }

  proof candidates_make_slates(parties)
  if parties.slates.is_empty() { fail NoPartyCandidates {} }

  // Each part has counts for every party. With at least as many voters as that in a part, they take
  // no more than a few times the memory of the batch.
  size = max(part_size(voters), parties.count)
  var totals = count_batch(PartyCounter { parties }, voters, size)
  sort_by_difference(edit totals.sways)
  totals
}

fn sort_by_difference(edit sways: List<PartySway>) {
  proved require every question, sway in sways { sway.question == question }
  claim sways.size == old sways.size, every sway in sways { (old sways).has(sway) }
  claim every question in 0..sways.size {
    any sway in sways { sway.question == question }
  }

  claim is_by_difference(sways)

  sways.sort_by(sway => (-sway.largest_difference(), -sway.moves()))
}

fn PartySway.largest_difference(self) -> Int {
  claim result == @difference(@gained.size)

  var largest = 0
  for party, gained in @gained { largest = max(largest, (gained - @lost[party]).abs()) }
  largest
}

fn PartySway.moves(self) -> Int { @gained.sum() + @lost.sum() }

// Counts first places, and a sway for each question in the questionnaire's order.
type PartyCounter { parties: read Parties }
  claim not @parties.slates.is_empty()

PartyCounter is Counter {
  fn compass(self) -> read Compass { @parties.compass }

  spec fn are_counts(self, counts: PartyAudit, voters: [Voter]) -> Bool {
    counts.is_in_order_of(@parties, voters)
  }

  fn blank(self) -> PartyAudit {
    zeros = List.filled(@parties.count, 0)
    sways = List.filled_by(@parties.compass.questionnaire.questions, question => {
      PartySway { question, gained: zeros, lost: zeros }
    })

    PartyAudit { first: zeros, sways }
  }

  fn count(self, voters: [Voter], start: Size, end: Size) -> PartyAudit fails BadVoter {
    var counts = Counter.blank(self), sheet = @parties.compass.table.blank_sheet()
    for at in start..end {
      // The counts are right for the voters so far, and each pass adds one.
      invariant counts.is_in_order_of(@parties, voters[start..at])

      spec (done, voter) = (voters[start..at], voters[at])
      if @parties.compass.read_voter(voters, at, edit sheet) {
        counts.record(@parties, sheet, proof_only(done), proof_only(voter))
      } else {
        proof too_few_count_for_no_party(counts, @parties, done, voter)
      }
    }

    counts
  }

  fn add(
    self,
    edit totals: PartyAudit,
    more: PartyAudit,
    done: ProofOnly<List<Voter>>,
    next: ProofOnly<List<Voter>>,
  ) {
    totals.voters += more.voters
    add_by_party(edit totals.first, more.first)
    for question, edit sway in totals.sways { sway.add(more.sways[question]) }
    proof audits_add_up(old totals, more, totals, @parties, done, next)
  }
}

// Counts a voter who has enough answers.
fn PartyAudit.record(
  edit self,
  parties: Parties,
  sheet: Sheet,
  done: ProofOnly<List<Voter>>,
  voter: ProofOnly<Voter>,
) {
  spec form = parties.compass.questionnaire

  proved require not parties.slates.is_empty(), @is_in_order_of(parties, done)
  proved require sheet.holds(form.scale, voter), form.fits_voter(voter), not form.is_too_few(voter)
  claim @is_in_order_of(parties, done + [voter])

  proof slates_give_totals(parties, voter, sheet)
  before = standings.averages(parties.slates, sheet)
  best = standings.highest(before)
  proof highest_are_first(parties, before, parties.scores(voter), best)
  was_first = before.map(average => not best.beats(average))
  @voters += 1
  count_first(parties, was_first, edit @first, voter)

  has_spare = sheet.answered > still_needed(parties.compass.questionnaire)
  var after = copy before
  for question, edit sway in @sways {
    invariant every at, counted in @sways {
      counted.question == at
        and counted.is_of(parties, if at < question { done + [voter] } else { done })
    }

    spec was = sway
    prove sway.gained.size == parties.count, sway.lost.size == parties.count
    proof sheet_gives_unranked(form, voter, sheet, question)
    if sheet.weights[question] == 0 {
      proof a_skip_shifts_nothing(parties, voter, sheet, question)
    } else if has_spare {
      for at, slate in parties.slates {
        invariant after.size == before.size,
          every i, average in after {
            average.candidates == before[i].candidates
              and (i >= at
                or average.total
                  == before[i].total - parties.slates[i].joint_earned(sheet, question))
          }

        after[at].total = before[at].total - slate.earned(sheet, question)
      }

      proof totals_lose_a_term(parties, voter, sheet, question)
      sway.record(parties, was_first, after, voter)
    } else {
      sway.unranked += 1
    }

    proof sway_counts_one_more(was, sway, parties, done, voter)
  }
}

// `was_first` is by slate, and `counts` by party.
fn count_first(parties: Parties, was_first: [Bool], edit counts: [Int], voter: ProofOnly<Voter>) {
  proved require are_first(was_first, parties, voter), counts.size == parties.count
  claim counts.size == old counts.size
  claim every party, count in counts {
    count == (old counts)[party] + Int(is_first(parties, parties.scores(voter), party))
  }

  for at, slate in parties.slates {
    invariant every party, count in counts {
      count
        == (old counts)[party]
          + Int(is_counted(parties, at, party) and is_first(parties, parties.scores(voter), party))
    }

    counts[slate.party] += Int(was_first[at])
  }
}

// Both lists are by slate. `after` has the averages without this question.
fn PartySway.record(
  edit self,
  parties: Parties,
  was_first: [Bool],
  after: [Average],
  voter: ProofOnly<Voter>,
) {
  spec form = parties.compass.questionnaire
  spec all = scores_without(parties, voter, old @question)

  proved require not parties.slates.is_empty(),
    @gained.size == parties.count,
    @lost.size == parties.count
  proved require are_first(was_first, parties, voter), parties.are_averages(after, all)
  proved require not form.is_too_few(voter),
    not proved_parties.is_left_unranked(form, @question, voter)
  claim @adds(old self, parties, voter)

  best = standings.highest(after)
  proof highest_are_first(parties, after, all, best)
  prove every party in 0..parties.count {
    shift(parties, voter, @question, party)
      == Int(is_first(parties, all, party)) - Int(is_first(parties, parties.scores(voter), party))
  }

  for at, slate in parties.slates {
    invariant every party in 0..parties.count {
      moves = if is_counted(parties, at, party) {
        shift(parties, voter, @question, party)
      } else {
        0
      }

      @gained[party] == (old @gained)[party] + Int(moves > 0)
        and @lost[party] == (old @lost)[party] + Int(moves < 0)
    }

    proof only_slates_are_first(parties, parties.scores(voter), at)
    now_first = not best.beats(after[at])
    if now_first and not was_first[at] { @gained[slate.party] += 1 }
    if was_first[at] and not now_first { @lost[slate.party] += 1 }
  }

  proof only_slates_are_first(parties, parties.scores(voter), parties.slates.size)
  proof only_slates_are_first(parties, all, parties.slates.size)
}

fn PartySway.add(edit self, more: PartySway) {
  claim @is_sum(old self, more)

  @unranked += more.unranked
  add_by_party(edit @gained, more.gained)
  add_by_party(edit @lost, more.lost)
}

fn add_by_party(edit counts: [Int], more: [Int]) {
  claim are_sums(counts, old counts, more)

  for party, edit count in counts { count += more[party] }
}
