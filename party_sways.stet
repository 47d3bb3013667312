// Tells the editors which parties each question helps and hurts.
part of audit

// Like `NothingToAudit.no_candidates`, but there may be independents.
pub data NoPartyCandidates {}

NoPartyCandidates is Shown {
  fn text(self) -> Text { "no party has a candidate to audit" }
}

// What would change for the voters who get a ranking, if one question were removed. So the question
// hurts a party that gains more than it loses here, and helps one that loses more.
pub data PartySway {
  question: Size,
  unranked: Int = 0,  // The voters left with too few answers. They're in no other count.
  gained: List<Int>,  // By party, the voters who would newly put it first, alone or tied.
  lost: List<Int>,    // By party, those who no longer would.
}

pub data PartyAudit {
  voters: Int = 0,   // Those with enough answers to be ranked. The others aren't counted anywhere.
  first: List<Int>,  // By party, the voters who put it first, alone or tied.
  sways: List<PartySway>,
}

// Removes each question in turn. The one with the largest difference between a party's gained and
// lost comes first. Among equals it's the one with the most gained and lost in all.
pub fn party_sway(parties: Parties, voters: [Voter]) -> PartyAudit
    fails BadVoter | NoPartyCandidates | NothingToAudit {
  if parties.slates.is_empty() { fail NoPartyCandidates {} }

  // Each part has counts for every party. With at least as many voters as that in a part, they take
  // no more than a few times the memory of the batch.
  size = max(part_size(voters), parties.count)
  var faults = List<BadVoter?>.filled(voters.size.ceil_div(size), none)
  var subtotals = List.filled(faults.size, PartyAudit { first: [], sways: [] })
  parallel.each_index(faults.size, part => {
    (start, end) = (part * size, min(part * size + size, voters.size))
    subtotals[part] = party_sway_part(parties, voters, start, end) catch fault {
      faults[part] = fault
      PartyAudit { first: [], sways: [] }
    }
  })

  parties.compass.refuse_first(voters, size, faults)
  refuse_if_none_is_ranked(parties.compass.questionnaire, voters)
  var totals = PartyAudit.blank(parties)
  for subtotal in subtotals { totals.add(subtotal) }
  sort_by_difference(edit totals.sways)
  totals
}

fn sort_by_difference(edit sways: List<PartySway>) {
  sways.sort_by(sway => (-sway.largest_difference(), -sway.moves()))
}

fn PartySway.largest_difference(self) -> Int {
  var largest = 0
  for party, gained in @gained { largest = max(largest, (gained - @lost[party]).abs()) }
  largest
}

fn PartySway.moves(self) -> Int { @gained.sum() + @lost.sum() }

fn PartyAudit.blank(parties: Parties) -> PartyAudit {
  zeros = List.filled(parties.count, 0)
  sways = List.filled_by(parties.compass.questionnaire.questions, question => {
    PartySway { question, gained: zeros, lost: zeros }
  })

  PartyAudit { first: zeros, sways }
}

// Counts the voters from `start` up to `end`.
fn party_sway_part(parties: Parties, voters: [Voter], start: Size, end: Size) -> PartyAudit
    fails BadVoter {
  require start <= end <= voters.size

  var counts = PartyAudit.blank(parties), sheet = parties.compass.table.blank_sheet()
  for at in start..end {
    if parties.compass.read_voter(voters, at, edit sheet) { counts.record(parties, sheet) }
  }

  counts
}

// Counts a voter who has enough answers.
fn PartyAudit.record(edit self, parties: Parties, sheet: Sheet) {
  slates = parties.slates
  before = standings.averages(slates, sheet)
  best = standings.highest(before)
  was_first = before.map(average => not best.beats(average))
  @voters += 1
  for at, slate in slates { @first[slate.party] += Int(was_first[at]) }

  has_spare = sheet.answered > still_needed(parties.compass.questionnaire)
  var after = copy before
  for question, edit sway in @sways {
    if sheet.weights[question] == 0 { continue }

    if has_spare {
      for at, slate in slates {
        after[at].total = before[at].total - slate.earned(sheet, question)
      }

      sway.record(slates, was_first, after)
    } else {
      sway.unranked += 1
    }
  }
}

// Both lists are by slate. `after` has the averages without this question.
fn PartySway.record(edit self, slates: [Slate], was_first: [Bool], after: [Average]) {
  best = standings.highest(after)
  for at, slate in slates {
    is_first = not best.beats(after[at])
    if is_first and not was_first[at] { @gained[slate.party] += 1 }
    if was_first[at] and not is_first { @lost[slate.party] += 1 }
  }
}

fn PartyAudit.add(edit self, more: PartyAudit) {
  @voters += more.voters
  add_by_party(edit @first, more.first)
  for question, edit sway in @sways { sway.add(more.sways[question]) }
}

fn PartySway.add(edit self, more: PartySway) {
  @unranked += more.unranked
  add_by_party(edit @gained, more.gained)
  add_by_party(edit @lost, more.lost)
}

fn add_by_party(edit counts: [Int], more: [Int]) {
  for party, edit count in counts { count += more[party] }
}
