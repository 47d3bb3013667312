// Matches voters to the candidates whose answers are closest to their own.

pub module

part batches

import parallel
import ./engine/leaders { Leader, Picked }
import ./engine/points { PointsTable }
import ./engine/reasons
import ./engine/scores { Scores }
import ./engine/sheet { Sheet, adds_up_to_score }
import ./proved
import ./questionnaire { BadAnswers, Candidate, Questionnaire, Voter }

// Each names the first one at fault, by its position in the list that was passed.
pub data BadCandidate { candidate: Size, problem: BadAnswers }
pub data BadVoter { voter: Size, problem: BadAnswers }

BadCandidate is Shown {
  fn text(self) -> Text { "candidate {@candidate}: {@problem}" }
}

BadVoter is Shown {
  fn text(self) -> Text { "voter {@voter}: {@problem}" }
}

// A voter is recommended the candidates whose rank is at most this. A tie for the last place is
// kept whole, so there may be more candidates than places.
pub type Places = Size where it >= 1

// How many places a ranking has, and how many reasons of each kind come with each match.
pub data Options { places: Places = 10, reasons: Size = 3 }

pub type Reason = reasons.Reason
pub type Reasons = reasons.Reasons

// `rank` is 1 plus the number of candidates with a higher score, so ties go 1, 2, 2, 4.
pub data Match { candidate: Size, rank: Size, score: u32, reasons: Reasons }

// The best match is first. Tied ones are in the candidates' order, which says nothing about them.
// `best_possible` is the score of an ideal candidate for this voter.
pub data Ranking { matches: List<Match>, best_possible: u32 }

// A questionnaire with its candidates' answers, laid out for scoring. It never changes.
pub type Compass {
  pub readonly questionnaire: Questionnaire,
  pub readonly candidates: List<Candidate>,
  internal readonly table: PointsTable,
}
  claim every candidate in @candidates { @questionnaire.fits_candidate(candidate) }
  claim @table == PointsTable.new(@questionnaire.scale, @questionnaire.questions, @candidates)
  claim @table.scale == @questionnaire.scale, @table.questions == @questionnaire.questions
  claim @table.field == @candidates

pub fn Compass.new(take questionnaire: Questionnaire, take candidates: List<Candidate>) -> Compass
    fails BadCandidate {
  for at, candidate in candidates {
    questionnaire.check_candidate(candidate) catch problem {
      fail BadCandidate { candidate: at, problem }
    }
  }

  table = PointsTable.new(questionnaire.scale, questionnaire.questions, candidates)
  Compass { questionnaire, candidates, table }
}

// Returns every candidate's score, in the candidates' order, or none for too few answers.
pub fn Compass.scores(self, voter: Voter) -> List<u32>? fails BadAnswers {
  claim succeeds == @questionnaire.fits_voter(voter)
  claim if succeeds { (result is none) == @questionnaire.is_too_few(voter) }
  claim if succeeds { @are_scores(voter, result) }

  var sheet = @table.blank_sheet()
  sheet.read(@questionnaire, voter)
  if sheet.answered < @questionnaire.min_answers { return none }

  var all = Scores.new(@table)
  all.fill(@table, sheet)
  proof sheet_gives_scores(self, voter, sheet)
  all.list()
}

// True if `scores` is what this voter has to be given.
pub spec fn Compass.are_scores(self, voter: Voter, scores: List<u32>?) -> Bool {
  opaque
  found = scores else return @questionnaire.is_too_few(voter)
  not @questionnaire.is_too_few(voter)
    and found.size == @candidates.size
    and every at, score in found {
      score == proved.score(@questionnaire.scale, voter, @candidates[at].choices)
    }
}

internal proof fn sheet_gives_scores(compass: Compass, voter: Voter, sheet: Sheet) {
  require sheet.holds(compass.table.scale, voter), compass.questionnaire.fits_voter(voter)

  claim compass.table.scores(sheet)
    == proved.scores(compass.questionnaire.scale, voter, compass.candidates)

  prove every at, candidate in compass.candidates {
    compass.table.scores(sheet)[at]
      == proved.score(compass.questionnaire.scale, voter, candidate.choices)
  } by {
    adds_up_to_score(sheet, compass.table.scale, voter, candidate.choices)
  }
}

pub spec fn Compass.is_ranking(self, voter: Voter, ranking: Ranking?) -> Bool {
  opaque
  (ranking is none) == @questionnaire.is_too_few(voter)
}

// Returns the voter's best matches, or none for too few answers. To rank every candidate, ask for
// as many places as there are candidates.
pub fn Compass.rank(self, voter: Voter, options: Options = Options {}) -> Ranking?
    fails BadAnswers {
  claim succeeds == @questionnaire.fits_voter(voter)
  claim if succeeds { (result is none) == @questionnaire.is_too_few(voter) }
  tested claim if succeeds and result is some(ranking) {
    every found in ranking.matches {
      found.rank
        == proved.rank(@questionnaire.scale, voter, @candidates, @candidates[found.candidate])
    }
  }

  var sheet = @table.blank_sheet()
  sheet.read(@questionnaire, voter)
  if sheet.answered < @questionnaire.min_answers { return none }

  var desk = Desk.new(self)
  desk.rank(self, sheet, options)
}

// The buffers that a ranking is worked out in.
type Desk { scores: Scores, picked: Picked, leaders: List<Leader> = [] }

fn Desk.new(compass: Compass) -> Desk {
  Desk { scores: Scores.new(compass.table), picked: Picked.new() }
}

fn Desk.rank(edit self, compass: Compass, sheet: Sheet, options: Options) -> Ranking {
  proved require @scores.is_for(compass.table), compass.table.takes(sheet)
  claim @scores.is_for(compass.table)

  @scores.fill(compass.table, sheet)
  leaders.find(@scores, options.places, edit @picked, edit @leaders)
  var matches = List<Match>()
  matches.reserve_exact(@leaders.size)
  reasons.explain_all(
    compass.questionnaire.scale,
    compass.table,
    compass.candidates,
    sheet,
    @leaders,
    options.reasons,
    (leader, take why) => {
      matches.push(Match {
        candidate: leader.candidate,
        rank: leader.rank,
        score: leader.score,
        reasons: why,
      })
    },
  )

  Ranking { matches, best_possible: sheet.best_possible }
}
