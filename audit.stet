// Tells the editors whether the scoring favors fence-sitters, and which questions sway it. Each
// audit is a part of its own, and this file has what they share.

pub module

part trials, question_sways, party_sways
part proofs/audit, proofs/trials, proofs/question_sways, proofs/party_sways

import parallel
import ./compass { BadCandidate, BadVoter, Compass, Places, part_size, sheet_gives_scores }
import ./engine/lane
import ./engine/leaders { Cutoff, reaching_is_placing }
import ./engine/removal { Removals }
import ./engine/scores { Scores }
import ./engine/sheet { Sheet, block, choices_at }
import ./engine/standings { Average }
import ./parties { Parties, averages_give_ranks, slates_give_totals }
import ./proved { SwayCounts, TrialCounts, count_above, omitting }
import ./proved_parties
import ./questionnaire { Answer, Candidate, Questionnaire, Voter }
import ./scale { Choice, Scale }

// An audit of nothing would find no bias, which would read as a clean result. A trial also fails
// with `no_candidates` if none of them answered a question.
pub type NothingToAudit = no_candidates | no_ranked_voters

NothingToAudit is Shown {
  fn text(self) -> Text {
    match self {
      :no_candidates => "there are no candidates to audit"
      :no_ranked_voters => "none of the voters has enough answers to be ranked"
    }
  }
}

// Voters whose answers don't fit are never passed off as having too few.
pub spec fn NothingToAudit.is_true_of(self, compass: Compass, voters: [Voter]) -> Bool {
  match self {
    :no_candidates => compass.candidates.is_empty()
    :no_ranked_voters => compass.fits(voters, 0, voters.size)
      and every voter in voters { compass.questionnaire.is_too_few(voter) }
  }
}

pub spec fn can_audit(compass: Compass, voters: [Voter]) -> Bool {
  not compass.candidates.is_empty()
    and compass.fits(voters, 0, voters.size)
    and any voter in voters { not compass.questionnaire.is_too_few(voter) }
}

// What an audit has to supply for `count_batch` to do the rest.
trait Counter {
  type Counts: Owned + Copy

  compass(self) -> read Compass

  // True if these are the right counts for these voters.
  spec are_counts(self, counts: Self.Counts, voters: [Voter]) -> Bool

  blank(self) -> Self.Counts
    claim @are_counts(result, [])

  // Counts the voters from `start` up to `end`, on one core.
  count(self, voters: [Voter], start: Size, end: Size) -> Self.Counts fails BadVoter
    require start <= end <= voters.size
    claim succeeds == @compass().fits(voters, start, end)
    claim if fails fault { @compass().is_first_fault(voters, start, end, fault) }
    claim if succeeds { @are_counts(result, voters[start..end]) }
    claim terminates

  // Adds the counts of the `next` voters to those of the ones that are `done`.
  add(
    self,
    edit totals: Self.Counts,
    more: Self.Counts,
    done: ProofOnly<List<Voter>>,
    next: ProofOnly<List<Voter>>,
  )
    proved require @are_counts(totals, done), @are_counts(more, next)
    claim @are_counts(totals, done + next)
}

// Counts a batch on all cores, in parts of `size` voters, and adds the parts up.
fn count_batch<C: Counter>(counter: C, voters: [Voter], size: Size) -> C.Counts
    fails BadVoter | NothingToAudit {
  proved require size >= 1, not counter.compass().candidates.is_empty()
  claim succeeds == can_audit(counter.compass(), voters)
  claim if fails BadVoter(fault) {
    counter.compass().is_first_fault(voters, 0, voters.size, fault)
  }

  claim if fails NothingToAudit(why) {
    why is :no_ranked_voters and why.is_true_of(counter.compass(), voters)
  }

  claim if succeeds { counter.are_counts(result, voters) }

  compass = counter.compass()
  var faults = List<BadVoter?>.filled(voters.size.ceil_div(size), none)
  var subtotals = List<C.Counts?>.filled(faults.size, none)
  parallel.each_index(faults.size, part => {
    invariant every done in 0..part {
      faults[done] is not none
        or (subtotals[done] is some(counts)
          and counter.are_counts(counts, part_of(voters, size, done)))
    }

    (start, end) = (part * size, min(part * size + size, voters.size))
    subtotals[part] = counter.count(voters, start, end) catch fault {
      faults[part] = fault
      none
    }
  })

  compass.refuse_first(voters, size, faults)
  if not voters.any(voter => compass.questionnaire.has_enough_answers(voter)) {
    fail NothingToAudit.no_ranked_voters
  }

  var totals = counter.blank()
  for part, subtotal in subtotals {
    spec done = voters[..min(part * size, voters.size)]

    // The totals are right for the parts so far, and each pass adds one.
    invariant counter.are_counts(totals, done)

    spec next = part_of(voters, size, part)
    more = subtotal else panic("a part that has no fault has counts")
    counter.add(edit totals, more, proof_only(done), proof_only(next))
  }

  totals
}

// How many answers a voter needs once a question is removed. If every question had to be answered,
// then every remaining one has to be.
fn still_needed(form: Questionnaire) -> Int { max(min(form.min_answers, form.questions - 1), 1) }
