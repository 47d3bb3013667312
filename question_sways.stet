// Tells the editors which questions sway the voters' recommendations.
part of audit

// What would change for the voters who get a ranking, if one question were removed.
pub data Sway {
  question: Size,
  unranked: Int = 0,  // The voters left with too few answers. They're in no other count.
  new_first: Int = 0,  // The voters whose first place goes to a different set of candidates.
  new_recommendations: Int = 0,  // The voters who are recommended a different set.
  dropped: Int = 0,  // The recommendations that would be withdrawn, over all voters.
  added: Int = 0,  // Those that would be made. With ties, the two can differ.
}

// True if these are the counts for what these voters would be shown, with the question removed.
pub spec fn Sway.is_of(self, compass: Compass, voters: [Voter], places: Int) -> Bool {
  @counts() == total_sway(compass, voters, @question, places)
}

spec fn total_sway(compass: Compass, voters: [Voter], question: Int, places: Int) -> SwayCounts {
  opaque
  (form, field) = (compass.questionnaire, compass.candidates)
  SwayCounts {
    unranked: voters.sum(voter => proved.sway(form, field, question, places, voter).unranked),
    new_first: voters.sum(voter => proved.sway(form, field, question, places, voter).new_first),
    new_recommendations: voters.sum(
      voter => proved.sway(form, field, question, places, voter).new_recommendations
    ),
    dropped: voters.sum(voter => proved.sway(form, field, question, places, voter).dropped),
    added: voters.sum(voter => proved.sway(form, field, question, places, voter).added),
  }
}

pub spec fn is_largest_first(sways: [Sway]) -> Bool {
  every at in 1..sways.size {
    (earlier, later) = (sways[at - 1], sways[at])
    earlier.dropped + earlier.added >= later.dropped + later.added
      and (earlier.counts() != later.counts() or earlier.question < later.question)
  }
}

// True if removing this question changes more than removing the other in some way, and less in
// none.
pub spec fn Sway.outdoes(self, other: Sway) -> Bool {
  @counts() != other.counts()
    and @unranked >= other.unranked
    and @new_first >= other.new_first
    and @new_recommendations >= other.new_recommendations
    and @dropped >= other.dropped
    and @added >= other.added
}

// An editor who reads from the top never meets a question before one that plainly matters more.
pub spec fn buries_none(sways: [Sway]) -> Bool {
  every at, later in sways {
    every earlier in sways[..at] { not later.outdoes(earlier) }
  }
}

// Removes each question in turn. The one that drops and adds the most recommendations comes first.
// If everyone is within the places, none does. So among equals it's the one that changes the most
// first places, then the most voters' recommendations, and then leaves the most voters unranked.
pub fn question_sway(compass: Compass, voters: [Voter], places: Places = 10) -> List<Sway>
    fails BadVoter | NothingToAudit {
  claim succeeds == can_audit(compass, voters)
  claim if fails BadVoter(fault) { compass.is_first_fault(voters, 0, voters.size, fault) }
  claim if fails NothingToAudit(why) { why.is_true_of(compass, voters) }
  claim if succeeds {
    every sway in result { sway.is_of(compass, voters, places) }
  }

  claim if succeeds {
    result.size == compass.questionnaire.questions and every question in 0..result.size {
      any sway in result { sway.question == question }
    }
  }

  claim if succeeds { is_largest_first(result) and buries_none(result) }

  if compass.candidates.is_empty() { fail NothingToAudit.no_candidates }

  largest_first(count_batch(SwayCounter { source: compass, places }, voters, part_size(voters)))
}

fn largest_first(take sways: List<Sway>) -> List<Sway> {
  proved require every question, sway in sways { sway.question == question }
  claim result.size == sways.size, every sway in result { sways.has(sway) }
  claim every question in 0..result.size {
    any sway in result { sway.question == question }
  }

  claim is_largest_first(result), buries_none(result)

  sways.sort_by(sway => {
    moves = i128(sway.dropped) + i128(sway.added)
    (-moves, -i128(sway.new_first), -i128(sway.new_recommendations), -i128(sway.unranked))
  })

  sways
}

// Counts a sway for each question, in the questionnaire's order.
type SwayCounter { source: read Compass, places: Places }
  claim not @source.candidates.is_empty()

SwayCounter is Counter {
  fn compass(self) -> read Compass { @source }

  spec fn are_counts(self, sways: List<Sway>, voters: [Voter]) -> Bool {
    are_sways(sways, @source, voters, @places)
  }

  fn blank(self) -> List<Sway> {
    List.filled_by(@source.questionnaire.questions, question => Sway { question })
  }

  fn count(self, voters: [Voter], start: Size, end: Size) -> List<Sway> fails BadVoter {
    // Only a count can overflow, and that takes 2^32 candidates, or 2^63 pairs of one and a voter.
    claim never panics except [
      count_unranked,
      Sway.record,
      removal.Changes.add,
      lane.as_count,
      lane.add_counts,
    ]

    (compass, places) = (@source, @places)
    form = compass.questionnaire
    needed = still_needed(form)
    var sways = Counter.blank(self), removals = Removals.new(form.questions)
    var sheet = compass.table.blank_sheet(), scores = Scores.new(compass.table)
    for at in start..end {
      invariant are_split(sways, removals, compass, voters[start..at], places)

      spec (done, voter) = (voters[start..at], voters[at])
      prove voters[start..at + 1] == done + [voter]
      proof one_more_sways(compass, done, voter, places)
      if not compass.read_voter(voters, at, edit sheet) {
        proof too_few_sway_nothing(compass, voter, places)
        continue
      }

      proof sheet_gives_sways(compass, voter, sheet, needed, places)
      if sheet.answered - 1 < needed {
        count_unranked(sheet, edit sways)
      } else {
        scores.fill(compass.table, sheet)
        removals.add(compass.table, sheet, scores, places)
      }
    }

    for edit sway in sways { sway.record(removals) }

    sways
  }

  fn add(
    self,
    edit totals: List<Sway>,
    more: List<Sway>,
    done: ProofOnly<List<Voter>>,
    next: ProofOnly<List<Voter>>,
  ) {
    for question, sway in more {
      invariant every at, total in totals {
        total.question == at
          and total.is_of(@source, if at < question { done + next } else { done }, @places)
      }

      proof sways_add_up(@source, done, next, question, @places)
      totals[question].add(sway)
    }
  }
}

// Counts a voter who has no answer to spare.
fn count_unranked(sheet: Sheet, edit sways: [Sway]) {
  claim sways.size == old sways.size
  claim every question, sway in sways {
    sway.question == (old sways)[question].question
      and sway.counts() == (old sways)[question].counts()
        .plus(SwayCounts { unranked: Int((sheet.weights.get(question) else 0) > 0) })
  }

  for question, edit sway in sways { sway.unranked += Int(sheet.weights[question] > 0) }
}

fn Sway.record(edit self, removals: Removals) {
  claim @question == old @question, @counts() == (old self).counts().plus(removals.of(@question))

  (changes, k) = (removals.changes[@question / block], @question % block)
  @new_first += changes.new_first[k]
  @new_recommendations += changes.new_recommendations[k]
  @dropped += changes.dropped[k]
  @added += changes.added[k]
}

fn Sway.add(edit self, more: Sway) {
  claim @question == old @question, @counts() == (old self).counts().plus(more.counts())

  @unranked += more.unranked
  @new_first += more.new_first
  @new_recommendations += more.new_recommendations
  @dropped += more.dropped
  @added += more.added
}
