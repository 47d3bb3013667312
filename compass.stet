// Matches voters to the candidates whose answers are closest to their own.

pub module

part batches, deal_breakers, proofs/compass, proofs/deal_breakers

import parallel
import ./engine/leaders { Leader, Picked }
import ./engine/points { PointsTable }
import ./engine/reasons
import ./engine/scores { Scores }
import ./engine/sheet { Sheet, adds_up_to_score, has_the_reasons, table_size }
import ./engine/slate { Slate }
import ./proved
import ./questionnaire { BadAnswers, Candidate, Questionnaire, Voter }

// Each names the first one at fault, by its position in the list that was passed.
pub data BadCandidate { candidate: Size, problem: BadAnswers }
pub data BadVoter { voter: Size, problem: BadAnswers }

BadCandidate is Shown {
  fn text(self) -> Text { "candidate {@candidate}: {@problem}" }
}

BadVoter is Shown {
  fn text(self) -> Text { "voter {@voter}: {@problem}" }
}

pub spec fn BadCandidate.is_first_in(self, field: [Candidate], form: Questionnaire) -> Bool {
  @candidate < field.size
    and form.is_problem(field[@candidate].choices, @problem)
    and every earlier in 0..@candidate { form.fits_candidate(field[earlier]) }
}

// A voter is recommended the candidates whose rank is at most this. A tie for the last place is
// kept whole, so there may be more candidates than places.
pub type Places = Size where it >= 1

// How many places a ranking has, and how many reasons of each kind come with each match.
pub data Options { places: Places = 10, reasons: Size = 3 }

pub type Reason = reasons.Reason
pub type Reasons = reasons.Reasons

// A candidate, their rank and score, and the reasons. The rank is 1 plus the number of candidates
// with a higher score, so ties go 1, 2, 2, 4.
pub type Match = reasons.Match

// The best match is first. Tied ones are in the candidates' order, which says nothing about them.
// `best_possible` is the score of an ideal candidate for this voter.
pub data Ranking { matches: List<Match>, best_possible: u32 }

// A questionnaire with its candidates' answers, laid out for scoring. It never changes.
pub type Compass {
  pub readonly questionnaire: Questionnaire,
  pub readonly candidates: List<Candidate>,
  internal readonly table: PointsTable,
  internal readonly rivals: Size,  // The candidates who answered at least one question.
}
  claim every candidate in @candidates { @questionnaire.fits_candidate(candidate) }
  claim @table.scale == @questionnaire.scale, @table.questions == @questionnaire.questions
  claim @table.field == @candidates, @rivals == proved.rivals(@candidates).size

pub fn Compass.new(take questionnaire: Questionnaire, take candidates: List<Candidate>) -> Compass
    fails BadCandidate {
  claim succeeds == every candidate in candidates { questionnaire.fits_candidate(candidate) }
  claim if fails fault { fault.is_first_in(candidates, questionnaire) }
  claim if succeeds {
    result.questionnaire == questionnaire and result.candidates == candidates
  }

  claim never panics except [table_size]
  claim terminates

  for at, candidate in candidates {
    questionnaire.check_candidate(candidate) catch problem {
      fail BadCandidate { candidate: at, problem }
    }
  }

  table = PointsTable.new(questionnaire.scale, questionnaire.questions, candidates)
  rivals = candidates.count(candidate => candidate.choices.any(choice => choice is not none))
  Compass { questionnaire, candidates, table, rivals }
}

// Returns every candidate's score, in the candidates' order, or none for too few answers.
pub fn Compass.scores(self, voter: Voter) -> List<u32>? fails BadAnswers {
  claim succeeds == @questionnaire.fits_voter(voter)
  claim if fails problem { @questionnaire.is_problem(voter.choices(), problem) }
  claim if succeeds { (result is none) == @questionnaire.is_too_few(voter) }
  claim if succeeds { @are_scores(voter, result) }
  claim never panics
  claim terminates

  var sheet = @table.blank_sheet()
  sheet.read(@questionnaire, voter)
  if sheet.answered < @questionnaire.min_answers { return none }

  var all = Scores.new(@table)
  all.fill(@table, sheet)
  proof sheet_gives_scores(self, voter, sheet)
  all.list()
}

// True if `scores` is what this voter has to be given.
pub spec fn Compass.are_scores(self, voter: Voter, scores: List<u32>?) -> Bool {
  opaque
  found = scores else return @questionnaire.is_too_few(voter)
  not @questionnaire.is_too_few(voter)
    and found.size == @candidates.size
    and every at, score in found {
      score == proved.score(@questionnaire.scale, voter, @candidates[at].choices)
    }
}

// Returns the voter's best matches, or none for too few answers. To rank every candidate, ask for
// at least as many places as there are candidates, and at least one.
pub fn Compass.rank(self, voter: Voter, options: Options = Options {}) -> Ranking?
    fails BadAnswers {
  claim succeeds == @questionnaire.fits_voter(voter)
  claim if fails problem { @questionnaire.is_problem(voter.choices(), problem) }
  claim if succeeds { (result is none) == @questionnaire.is_too_few(voter) }
  claim if succeeds { @is_ranking(voter, options, result) }
  claim terminates
  claim never panics

  var sheet = @table.blank_sheet()
  sheet.read(@questionnaire, voter)
  if sheet.answered < @questionnaire.min_answers { return none }

  var desk = Desk.new(self)
  desk.rank(self, sheet, options, proof_only(voter))
}

// True if `ranking` is what this voter has to be given.
pub spec fn Compass.is_ranking(self, voter: Voter, options: Options, ranking: Ranking?) -> Bool {
  opaque
  found = ranking else return @questionnaire.is_too_few(voter)
  not @questionnaire.is_too_few(voter)
    and found.best_possible
      == voter.answers.sum(entry => proved.at_stake(@questionnaire.scale, entry))
    and @are_best(voter, options.places, found.matches)
    and every entry in found.matches { @has_main_reasons(voter, options.reasons, entry) }
}

pub spec fn Compass.has_main_reasons(self, voter: Voter, limit: Int, found: Match) -> Bool {
  candidate = @candidates.get(found.candidate) else return false
  (scale, theirs, why) = (@questionnaire.scale, candidate.choices, found.reasons)
  reasons.are_main(why.agreements, proved.reasons(scale, voter, theirs, :agreement), limit)
    and reasons.are_main(
      why.disagreements,
      proved.reasons(scale, voter, theirs, :disagreement),
      limit,
    )
    and reasons.are_main(why.unanswered, proved.reasons(scale, voter, theirs, :unanswered), limit)
}

// True if `matches` has everyone within the places and nobody else, with their own score and rank.
// The order is strict, so nobody comes twice.
pub spec fn Compass.are_best(self, voter: Voter, places: Int, matches: [Match]) -> Bool {
  scale = @questionnaire.scale
  (every found in matches {
    @candidates.get(found.candidate) is some(candidate)
      and found.score == proved.score(scale, voter, candidate.choices)
      and found.rank == proved.rank(scale, voter, @candidates, candidate)
      and found.rank <= places
  })
    and (every at, candidate in @candidates {
      if proved.rank(scale, voter, @candidates, candidate) <= places {
        any found in matches { found.candidate == at }
      }
    })
    and every j, later in matches {
      every earlier in matches[..j] {
        earlier.score > later.score
          or (earlier.score == later.score and earlier.candidate < later.candidate)
      }
    }
}

// The buffers that a ranking is worked out in.
type Desk { scores: Scores, picked: Picked, leaders: List<Leader> = [] }

fn Desk.new(compass: Compass) -> Desk {
  Desk { scores: Scores.new(compass.table), picked: Picked.new() }
}

fn Desk.rank(
  edit self,
  compass: Compass,
  sheet: Sheet,
  options: Options,
  voter: ProofOnly<Voter>,
) -> Ranking {
  proved require @scores.is_for(compass.table), sheet.holds(compass.table.scale, voter)
  proved require compass.questionnaire.fits_voter(voter),
    not compass.questionnaire.is_too_few(voter)
  claim @scores.is_for(compass.table), compass.is_ranking(voter, options, result)

  @scores.fill(compass.table, sheet)
  leaders.find(@scores, options.places, edit @picked, edit @leaders)
  matches = reasons.explain_all(
    compass.questionnaire.scale, compass.table, compass.candidates, sheet, @leaders,
    options.reasons,
  )

  proof sheet_gives_scores(compass, voter, sheet)
  proof leaders_are_best(compass, voter, options.places, @leaders, matches)
  prove every found in matches { compass.has_main_reasons(voter, options.reasons, found) } by {
    sheet_gives_reasons(compass, voter, sheet, options.reasons, found)
  }

  Ranking { matches, best_possible: sheet.best_possible }
}
