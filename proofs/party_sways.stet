// Why taking one question's points off each total counts what ranking the parties again would.
part of audit

spec fn is_first(parties: Parties, all: [Int], party: Int) -> Bool {
  proved_parties.is_first(parties.party_of, parties.count, all, party)
}

proof fn candidates_make_slates(parties: Parties) {
  claim parties.slates.is_empty() != has_party_candidates(parties)

  prove every at, entry in parties.party_of {
    if entry is some(party) {
      proved_parties.members(parties.party_of, party).has(at)
        and proved_parties.running(parties.party_of, parties.count).has(party)
    }
  }
}

// True if the first `count` slates go as far as this party's number.
spec fn is_counted(parties: Parties, count: Int, party: Int) -> Bool {
  count > 0 and parties.slates.get(count - 1) is some(last) and party <= last.party
}

// No party between two slates' is ever first.
proof fn only_slates_are_first(parties: Parties, all: [Int], at: Int) {
  require 0 <= at <= parties.slates.size

  claim every party in 0..parties.count {
    if is_first(parties, all, party) and not is_counted(parties, at, party) {
      parties.slates.get(at) is some(next) and party >= next.party
    }
  }
}

proof fn highest_are_first(parties: Parties, averages: [Average], all: [Int], best: Average) {
  require parties.are_averages(averages, all), standings.is_highest(best, averages)

  claim every at, own in averages {
    is_first(parties, all, parties.slates[at].party) != best.is_above(own)
  }

  averages_give_ranks(parties, averages, all)
  prove every own in averages {
    (standings.rank_of(averages, own) == 1) != best.is_above(own)
  } by {
    standings.highest_is_first(averages, best, own)
  }
}

proof fn scores_lose_a_term(compass: Compass, voter: Voter, sheet: Sheet, question: Int) {
  spec (form, field) = (compass.questionnaire, compass.candidates)

  require sheet.holds(form.scale, voter), form.fits_voter(voter), 0 <= question < form.questions

  claim every at, candidate in field {
    proved_parties.scores_without(form.scale, voter, field, question)[at]
      == proved.scores(form.scale, voter, field)[at]
        - sheet.earned(form.scale, candidate.choices, question)
  } by {
    omitting_takes_out_a_term(
      form.scale,
      voter.answers,
      candidate.choices,
      question,
      form.questions - 1,
    )
  }
}

proof fn totals_lose_a_term(parties: Parties, voter: Voter, sheet: Sheet, question: Int) {
  spec form = parties.compass.questionnaire
  spec (before, after) = (parties.scores(voter), scores_without(parties, voter, question))

  require sheet.holds(form.scale, voter), form.fits_voter(voter), 0 <= question < form.questions

  claim every slate in parties.slates {
    proved_parties.total(parties.party_of, after, slate.party)
      == proved_parties.total(parties.party_of, before, slate.party)
        - slate.joint_earned(sheet, question)
  } by {
    scores_lose_a_term(parties.compass, voter, sheet, question)
    prove every at in slate.members {
      (after.get(at) else 0)
        == (before.get(at) else 0)
          - sheet.earned(slate.scale, choices_at(slate.field, at), question)
    }
  }
}

proof fn sheet_gives_unranked(form: Questionnaire, voter: Voter, sheet: Sheet, question: Int) {
  require sheet.holds(form.scale, voter), form.fits_voter(voter), not form.is_too_few(voter)
  require 0 <= question < form.questions

  claim proved_parties.is_left_unranked(form, question, voter)
    == (sheet.weights[question] > 0 and sheet.answered <= still_needed(form))
}

proof fn a_skip_shifts_nothing(parties: Parties, voter: Voter, sheet: Sheet, question: Int) {
  spec form = parties.compass.questionnaire

  require sheet.holds(form.scale, voter), form.fits_voter(voter), 0 <= question < form.questions
  require sheet.weights[question] == 0

  claim every party in 0..parties.count { shift(parties, voter, question, party) == 0 }

  scores_lose_a_term(parties.compass, voter, sheet, question)
  prove scores_without(parties, voter, question) == parties.scores(voter)
}

// True if this is `before` with one more voter counted.
spec fn PartySway.adds(self, before: PartySway, parties: Parties, voter: Voter) -> Bool {
  @question == before.question
    and @unranked
      == before.unranked
        + Int(proved_parties.is_left_unranked(parties.compass.questionnaire, @question, voter))
    and @gained.size == parties.count
    and @lost.size == parties.count
    and every party in 0..parties.count {
      @gained[party]
          == (before.gained.get(party) else 0) + Int(shift(parties, voter, @question, party) > 0)
        and @lost[party]
          == (before.lost.get(party) else 0) + Int(shift(parties, voter, @question, party) < 0)
    }
}

proof fn sway_counts_one_more(
  before: PartySway,
  after: PartySway,
  parties: Parties,
  done: [Voter],
  voter: Voter,
) {
  require before.is_of(parties, done), after.adds(before, parties, voter)

  claim after.is_of(parties, done + [voter])
}

proof fn too_few_count_for_no_party(
  counts: PartyAudit,
  parties: Parties,
  done: [Voter],
  voter: Voter,
) {
  require counts.is_in_order_of(parties, done), parties.compass.questionnaire.is_too_few(voter)

  claim counts.is_in_order_of(parties, done + [voter])

  prove every sway in counts.sways { sway.is_of(parties, done + [voter]) }
}

// The counts are right, and the questions haven't been sorted yet.
spec fn PartyAudit.is_in_order_of(self, parties: Parties, voters: [Voter]) -> Bool {
  @has_firsts_of(parties, voters)
    and @sways.size == parties.compass.questionnaire.questions
    and every question, sway in @sways { sway.question == question and sway.is_of(parties, voters) }
}

spec fn are_first(flags: [Bool], parties: Parties, voter: Voter) -> Bool {
  flags.size == parties.slates.size and every at, flag in flags {
    flag == is_first(parties, parties.scores(voter), parties.slates[at].party)
  }
}

spec fn are_sums(sums: [Int], a: [Int], b: [Int]) -> Bool {
  sums.size == a.size and every at, sum in sums { sum == a[at] + (b.get(at) else 0) }
}

spec fn PartySway.is_sum(self, a: PartySway, b: PartySway) -> Bool {
  @question == a.question
    and @unranked == a.unranked + b.unranked
    and are_sums(@gained, a.gained, b.gained)
    and are_sums(@lost, a.lost, b.lost)
}

spec fn PartyAudit.is_sum(self, a: PartyAudit, b: PartyAudit) -> Bool {
  @voters == a.voters + b.voters
    and are_sums(@first, a.first, b.first)
    and @sways.size == a.sways.size
    and every at, sway in @sways {
      b.sways.get(at) is some(more) and sway.is_sum(a.sways[at], more)
    }
}

proof fn party_sways_add_up(
  a: PartySway,
  b: PartySway,
  both: PartySway,
  parties: Parties,
  done: [Voter],
  more: [Voter],
) {
  require a.is_of(parties, done),
    b.is_of(parties, more),
    a.question == b.question,
    both.is_sum(a, b)

  claim both.is_of(parties, done + more)
}

proof fn audits_add_up(
  a: PartyAudit,
  b: PartyAudit,
  both: PartyAudit,
  parties: Parties,
  done: [Voter],
  more: [Voter],
) {
  require a.is_in_order_of(parties, done), b.is_in_order_of(parties, more), both.is_sum(a, b)

  claim both.is_in_order_of(parties, done + more)

  prove every at, sway in both.sways { sway.is_of(parties, done + more) } by {
    party_sways_add_up(a.sways[at], b.sways[at], sway, parties, done, more)
  }
}
