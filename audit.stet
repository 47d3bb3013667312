// Tells the editors whether the scoring favors fence-sitters, and which questions sway it. Each
// audit is a part of its own, and this file has what they share.

pub module

part trials, question_sways, party_sways
part proofs/audit, proofs/trials, proofs/question_sways, proofs/party_sways

import parallel
import ./compass { BadCandidate, BadVoter, Compass, Places, part_size, sheet_gives_scores }
import ./engine/lane
import ./engine/leaders { Cutoff, reaching_is_placing }
import ./engine/removal { Removals }
import ./engine/scores { Scores }
import ./engine/sheet { Sheet, block, choices_at }
import ./engine/standings { Average }
import ./parties { Parties, averages_give_ranks, slates_give_totals }
import ./proved { SwayCounts, TrialCounts, count_above, omitting }
import ./proved_parties
import ./questionnaire { Answer, Candidate, Questionnaire, Voter }
import ./scale { Choice, Scale }

// An audit of nothing would find no bias, which would read as a clean result. A trial also fails
// with `no_candidates` if none of them answered a question.
pub type NothingToAudit = no_candidates | no_ranked_voters

NothingToAudit is Shown {
  fn text(self) -> Text {
    match self {
      :no_candidates => "there are no candidates to audit"
      :no_ranked_voters => "none of the voters has enough answers to be ranked"
    }
  }
}

// Voters whose answers don't fit are never passed off as having too few.
pub spec fn NothingToAudit.is_true_of(self, compass: Compass, voters: [Voter]) -> Bool {
  match self {
    :no_candidates => compass.candidates.is_empty()
    :no_ranked_voters => compass.fits(voters, 0, voters.size)
      and every voter in voters { compass.questionnaire.is_too_few(voter) }
  }
}

pub spec fn can_audit(compass: Compass, voters: [Voter]) -> Bool {
  not compass.candidates.is_empty()
    and compass.fits(voters, 0, voters.size)
    and any voter in voters { not compass.questionnaire.is_too_few(voter) }
}

fn refuse_if_none_is_ranked(form: Questionnaire, voters: [Voter]) fails NothingToAudit {
  claim succeeds == any voter in voters { not form.is_too_few(voter) }
  claim if fails why { why is :no_ranked_voters }

  if not voters.any(voter => form.has_enough_answers(voter)) { fail :no_ranked_voters }
}

// How many answers a voter needs once a question is removed. If every question had to be answered,
// then every remaining one has to be.
fn still_needed(form: Questionnaire) -> Int { max(min(form.min_answers, form.questions - 1), 1) }
