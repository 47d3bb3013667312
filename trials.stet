// Tells the editors how a fence-sitter, or any other artificial candidate, would fare.
part of audit

// How an artificial candidate fares when it alone is added to the real ones. Those who answered
// nothing aren't its rivals, and aren't counted anywhere.
pub data Trial {
  voters: Int,  // Those with enough answers to be ranked. The others aren't counted anywhere.
  rivals: Int,  // The real candidates who answered at least one question.
  first: Int = 0,  // The voters who rank it first, alone or tied.
  rivals_first: Int = 0,  // The same, added up over its rivals.
  recommended: Int = 0,  // The voters who are recommended it.
  rivals_recommended: Int = 0,  // The same, added up over its rivals.
  wins: Int = 0,  // The pairs of a voter and a rival in which it has the higher score.
  losses: Int = 0,  // Those in which it has the lower.
}

// True if these are the counts for what these voters would be shown, with the newcomer added.
pub spec fn Trial.is_of(
  self,
  compass: Compass,
  newcomer: Candidate,
  voters: [Voter],
  places: Int,
) -> Bool {
  @rivals == proved.rivals(compass.candidates).size
    and @counts() == total_trial(compass, newcomer, voters, places)
}

spec fn total_trial(
  compass: Compass,
  newcomer: Candidate,
  voters: [Voter],
  places: Int,
) -> TrialCounts {
  opaque
  (form, field) = (compass.questionnaire, compass.candidates)
  TrialCounts {
    voters: voters.sum(voter => proved.trial(form, field, newcomer, places, voter).voters),
    first: voters.sum(voter => proved.trial(form, field, newcomer, places, voter).first),
    rivals_first: voters.sum(
      voter => proved.trial(form, field, newcomer, places, voter).rivals_first
    ),
    recommended: voters.sum(
      voter => proved.trial(form, field, newcomer, places, voter).recommended
    ),
    rivals_recommended: voters.sum(
      voter => proved.trial(form, field, newcomer, places, voter).rivals_recommended
    ),
    wins: voters.sum(voter => proved.trial(form, field, newcomer, places, voter).wins),
    losses: voters.sum(voter => proved.trial(form, field, newcomer, places, voter).losses),
  }
}

// Why a trial would have nothing to count, or none if it has something. Voters whose answers don't
// fit are refused for that, and never passed off as having too few.
pub spec fn trial_refusal(compass: Compass, voters: [Voter]) -> NothingToAudit? {
  if proved.rivals(compass.candidates).is_empty() { return :no_candidates }
  if not compass.fits(voters, 0, voters.size) { return none }
  if every voter in voters { compass.questionnaire.is_too_few(voter) } { return :no_ranked_voters }
  none
}

// Nothing here needs these two. They're public, so a caller's own claims may name them.
pub spec fn has_rival(compass: Compass) -> Bool { not proved.rivals(compass.candidates).is_empty() }

pub spec fn NothingToAudit.is_true_of_trial(self, compass: Compass, voters: [Voter]) -> Bool {
  trial_refusal(compass, voters) == self
}

// True if `own` is more than a tenth above `usual`. A lead of precisely a tenth isn't enough.
pub spec fn leads_by_margin(own: Int, usual: Int) -> Bool { 10 * (own - usual) > usual }

// Rounding down changes no answer, since `own` is whole. Multiplying it by 10 could overflow.
fn is_clear_lead(own: i128, usual: Int) -> Bool { own > (11 * i128(usual)).floor_div(10) }

pub fn Trial.is_first_more_than_average(self) -> Bool {
  claim result == leads_by_margin(@first * @rivals, @rivals_first)

  is_clear_lead(i128(@first) * @rivals, @rivals_first)
}

pub fn Trial.is_recommended_more_than_average(self) -> Bool {
  claim result == leads_by_margin(@recommended * @rivals, @rivals_recommended)

  is_clear_lead(i128(@recommended) * @rivals, @rivals_recommended)
}

// The average real candidate wins exactly as often as it loses.
pub fn Trial.is_ranked_above_average(self) -> Bool {
  claim result == leads_by_margin(@wins, @losses)

  is_clear_lead(@wins, @losses)
}

// True if it leads by more than a tenth in first places, recommendations or wins. This is no
// statistical test, so small counts can cross the line by chance.
pub fn Trial.is_favored(self) -> Bool {
  claim result
    == (leads_by_margin(@first * @rivals, @rivals_first)
      or leads_by_margin(@recommended * @rivals, @rivals_recommended)
      or leads_by_margin(@wins, @losses))
  claim never panics

  @is_first_more_than_average() or @is_recommended_more_than_average() or @is_ranked_above_average()
}

// A scale with no middle gets the two choices on either side of it. `middle_or_skip` skips every
// second question, and gives the middle, or the choice just below it, to the rest. If it's favored,
// that's for those answers, since it would do at least as well without its skips.
pub type Tactic = always_middle | just_below_middle | just_above_middle | middle_or_skip | skips_all

pub spec fn Tactic.suits(self, scale: Scale) -> Bool {
  has_middle = any choice in 0..scale.choices { proved.side(scale, choice) == 0 }
  match self {
    :always_middle => has_middle
    :just_below_middle | :just_above_middle => not has_middle
    :middle_or_skip | :skips_all => true
  }
}

// True if this is the tactic's answer to a question, on a scale that it suits.
pub spec fn Tactic.gives(self, scale: Scale, question: Int, entry: Choice?) -> Bool {
  skips = self is :skips_all or (self is :middle_or_skip and question % 2 == 1)
  choice = entry else return skips
  (lower, own, higher) =
    (proved.side(scale, choice - 1), proved.side(scale, choice), proved.side(scale, choice + 1))
  not skips and match self {
    :always_middle => own == 0
    :just_below_middle => own < 0 < higher
    :just_above_middle => lower < 0 < own
    :middle_or_skip | :skips_all => own <= 0 < higher
  }
}

pub data FenceSitter { tactic: Tactic, trial: Trial }

// Tries each way of sitting on the fence that the scale allows.
pub fn fence_sitters(compass: Compass, voters: [Voter], places: Places = 10) -> List<FenceSitter>
    fails BadVoter | NothingToAudit {
  claim succeeds
    == (trial_refusal(compass, voters) is none and compass.fits(voters, 0, voters.size))
  claim if fails BadVoter(fault) { compass.is_first_fault(voters, 0, voters.size, fault) }
  claim if fails NothingToAudit(why) { trial_refusal(compass, voters) == why }
  claim if succeeds {
    every found in result {
      found.trial.is_of(compass, fence_sitter(compass.questionnaire, found.tactic), voters, places)
    }
  }

  claim if succeeds {
    every tactic: Tactic {
      result.count(found => found.tactic == tactic)
        == Int(tactic.suits(compass.questionnaire.scale))
    }
  }

  form = compass.questionnaire
  tactics: List<Tactic> = if form.scale.choices % 2 == 1 {
    [:always_middle, :middle_or_skip, :skips_all]
  } else {
    [:just_below_middle, :just_above_middle, :middle_or_skip, :skips_all]
  }

  prove (proved.side(form.scale, form.scale.choices / 2) == 0) == (form.scale.choices % 2 == 1)
  sitters = tactics.map(tactic => fence_sitter(form, tactic))
  trials = try_candidates(compass, sitters, voters, places) catch BadCandidate(_) {
    panic("a fence-sitter is made to fit the questionnaire")
  }

  List.filled_by(tactics.size, at => FenceSitter { tactic: tactics[at], trial: trials[at] })
}

fn fence_sitter(form: Questionnaire, tactic: Tactic) -> Candidate {
  claim form.fits_candidate(result)
  claim if tactic.suits(form.scale) {
    every question, entry in result.choices { tactic.gives(form.scale, question, entry) }
  }

  (below, above) = (u8((form.scale.choices - 1) / 2), u8(form.scale.choices / 2))
  choices: List<Choice?> = List.filled_by(form.questions, question => {
    match tactic {
      :always_middle | :just_below_middle => below
      :just_above_middle => above
      :middle_or_skip => if question % 2 == 0 { below } else { none }
      :skips_all => none
    }
  })

  Candidate { choices }
}

// Returns a trial for each of the editors' own artificial candidates. They don't meet each other.
pub fn try_candidates(
  compass: Compass,
  artificial: [Candidate],
  voters: [Voter],
  places: Places = 10,
) -> List<Trial> fails BadCandidate | BadVoter | NothingToAudit {
  claim succeeds
    == (trial_refusal(compass, voters) is none
      and compass.fits(voters, 0, voters.size)
      and every newcomer in artificial { compass.questionnaire.fits_candidate(newcomer) })
  claim if fails BadCandidate(fault) { fault.is_first_in(artificial, compass.questionnaire) }
  claim if fails BadVoter(fault) { compass.is_first_fault(voters, 0, voters.size, fault) }
  claim if fails NothingToAudit(why) { trial_refusal(compass, voters) == why }
  claim if succeeds { are_trials(result, compass, artificial, voters, places) }

  newcomers = Compass.new(compass.questionnaire, artificial)
  if compass.rivals == 0 { fail NothingToAudit.no_candidates }

  count_batch(TrialCounter { source: compass, newcomers, places }, voters, part_size(voters))
}

pub spec fn are_trials(
  trials: [Trial],
  compass: Compass,
  artificial: [Candidate],
  voters: [Voter],
  places: Int,
) -> Bool {
  trials.size == artificial.size
    and every at, trial in trials { trial.is_of(compass, artificial[at], voters, places) }
}

// Counts a trial for each of the newcomers.
type TrialCounter { source: read Compass, newcomers: read Compass, places: Places }
  claim @newcomers.questionnaire == @source.questionnaire, not @source.candidates.is_empty()

TrialCounter is Counter {
  fn compass(self) -> read Compass { @source }

  spec fn are_counts(self, trials: List<Trial>, voters: [Voter]) -> Bool {
    are_trials(trials, @source, @newcomers.candidates, voters, @places)
  }

  fn blank(self) -> List<Trial> {
    List.filled(@newcomers.candidates.size, Trial { voters: 0, rivals: @source.rivals })
  }

  fn count(self, voters: [Voter], start: Size, end: Size) -> List<Trial> fails BadVoter {
    claim never panics except [Trial.record]  // Its counts hold 2^63 pairs of a voter and a rival.

    (compass, newcomers, places) = (@source, @newcomers, @places)
    var trials = Counter.blank(self)
    var sheet = compass.table.blank_sheet()
    var field = Scores.new(compass.table), own = Scores.new(newcomers.table)
    for at in start..end {
      invariant are_trials(trials, compass, newcomers.candidates, voters[start..at], places)

      spec (done, voter) = (voters[start..at], voters[at])
      prove voters[start..at + 1] == done + [voter]
      proof one_more_trials(compass, newcomers.candidates, done, voter, places)
      if not compass.read_voter(voters, at, edit sheet) { continue }

      field.fill(compass.table, sheet)
      own.fill(newcomers.table, sheet)
      proof sheet_gives_scores(newcomers, voter, sheet)
      proof blanks_score_nothing(compass, voter)
      contest = Contest.new(field, compass.rivals, places)
      for newcomer in 0..trials.size {
        invariant every i, trial in trials {
          trial.is_of(
            compass,
            newcomers.candidates[i],
            if i < newcomer { done + [voter] } else { done },
            places,
          )
        }

        proof scores_give_trial(compass, newcomers.candidates[newcomer], places, voter)
        trials[newcomer].record(contest, own.of(newcomer))
      }
    }

    trials
  }

  fn add(
    self,
    edit totals: List<Trial>,
    more: List<Trial>,
    done: ProofOnly<List<Voter>>,
    next: ProofOnly<List<Voter>>,
  ) {
    spec artificial = @newcomers.candidates

    for newcomer, trial in more {
      invariant totals.size == artificial.size
      invariant every at, total in totals {
        total.is_of(
          @source,
          artificial[at],
          if at < newcomer { done + next } else { done },
          @places,
        )
      }

      proof trials_add_up(@source, artificial[newcomer], done, next, @places)
      totals[newcomer].add(trial)
    }
  }
}

// One voter's scores for the real candidates, which each newcomer is set against in turn.
type Contest {
  field: read Scores,
  rivals: Size,  // The rest of the field answered nothing, and so scores 0.
  places: Places,
  first: Cutoff,  // The first and last places, before a newcomer joins.
  last: Cutoff,
}
  claim @field.is_filled(), @rivals == @field.size or @field.all.has(0)
  claim @first.is_last_place(@field.all, 1), @last.is_last_place(@field.all, @places)

inline fn Contest.new(field: Scores, rivals: Size, places: Places) -> Contest {
  proved require field.is_filled(), field.size >= 1, rivals == field.size or field.all.has(0)

  Contest { field, rivals, places, first: leaders.top(field), last: leaders.cutoff(field, places) }
}

// This is the only count that a blank candidate could get into. Its 0 is above no score, and only
// reaches a score of 0, which every rival reaches too.
inline fn Contest.rivals_reaching(self, cutoff: Cutoff) -> Size {
  if cutoff.score == 0 { @rivals } else { cutoff.reaching }
}

// How many rivals stay within the places. A newcomer who beats the last of them moves those who are
// at it down by one rank, and can't push out anyone higher.
inline fn Contest.rivals_within(self, places: Size, last: Cutoff, own: u32) -> Size {
  proved require last.is_last_place(@field.all, places)
  claim result == rivals_placed(@field.all, @rivals, own, places)

  proof pushes_out_the_last(@field.all, @rivals, own, last, places)
  pushes_out = (own > last.score) & (last.above + 1 == places)
  if pushes_out { last.above } else { @rivals_reaching(last) }
}

// Counts one voter, who gives the newcomer the score `own`.
fn Trial.record(edit self, contest: Contest, own: u32) {
  spec counts = trial_by_scores(contest.field.all, contest.rivals, own, contest.places)

  claim @rivals == old @rivals, @counts() == (old self).counts().plus(counts)

  around = leaders.count_around(contest.field, own)
  @voters += 1
  @first += Int(around.above == 0)
  @rivals_first += contest.rivals_within(1, contest.first, own)
  @recommended += Int(around.above < contest.places)
  @rivals_recommended += contest.rivals_within(contest.places, contest.last, own)
  @wins += contest.rivals - contest.rivals_reaching(around)
  @losses += around.above
}

fn Trial.add(edit self, more: Trial) {
  claim @rivals == old @rivals, @counts() == (old self).counts().plus(more.counts())

  @voters += more.voters
  @first += more.first
  @rivals_first += more.rivals_first
  @recommended += more.recommended
  @rivals_recommended += more.rivals_recommended
  @wins += more.wins
  @losses += more.losses
}
