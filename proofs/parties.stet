// Ties what the engine claims of its slates to the definitions in proved_parties.stet.
part of parties

// True if there's an average for each slate, and it's the party's by the scores in `all`.
internal spec fn Parties.are_averages(self, averages: [Average], all: [Int]) -> Bool {
  averages.size == @slates.size and every at, average in averages {
    average.total == proved_parties.total(@party_of, all, @slates[at].party)
      and average.candidates == proved_parties.size(@party_of, @slates[at].party)
  }
}

internal proof fn slates_give_totals(parties: Parties, voter: Voter, sheet: Sheet) {
  spec form = parties.compass.questionnaire

  require sheet.holds(form.scale, voter), form.fits_voter(voter)

  claim every slate in parties.slates {
    slate.takes(sheet)
      and slate.subtotal(sheet, slate.questions)
        == proved_parties.total(parties.party_of, parties.scores(voter), slate.party)
  }

  sheet_gives_scores(parties.compass, voter, sheet)
}

internal proof fn averages_give_ranks(parties: Parties, averages: [Average], all: [Int]) {
  require parties.are_averages(averages, all)

  claim every at, own in averages {
    standings.rank_of(averages, own)
      == proved_parties.rank(parties.party_of, parties.count, all, parties.slates[at].party)
  }
}

// True if `matches` is the first `count` standings.
spec fn Parties.are_of(
  self,
  matches: [PartyMatch],
  listed: [Standing],
  averages: [Average],
) -> Bool {
  matches.size == listed.size and every i, found in matches {
    @slates.get(listed[i].at) is some(slate)
      and averages.get(listed[i].at) is some(average)
      and found.party == slate.party
      and found.rank == listed[i].rank
      and found.total == average.total
      and found.candidates == average.candidates
  }
}

proof fn standings_are_best(
  parties: Parties,
  all: [Int],
  places: Int,
  averages: [Average],
  listed: [Standing],
  matches: [PartyMatch],
) {
  require parties.are_averages(averages, all), standings.are_standings(listed, averages, places)
  require parties.are_of(matches, listed, averages)

  claim parties.are_best(all, places, matches)

  averages_give_ranks(parties, averages, all)
}
