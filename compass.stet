// Matches voters to the candidates whose answers are closest to their own.

pub module

import ./engine/leaders { Leader, Picked }
import ./engine/points { PointsTable }
import ./engine/reasons
import ./engine/scores { Scores }
import ./engine/sheet { Sheet }
import ./proved
import ./questionnaire { BadAnswers, Candidate, Questionnaire, Voter }

// A batch is split into this many parts for the cores to share. Each part has its own buffers.
internal const parts = 64

// Each names the first one at fault, by its position in the list that was passed.
pub data BadCandidate { candidate: Size, problem: BadAnswers }
pub data BadVoter { voter: Size, problem: BadAnswers }

BadCandidate is Shown {
  fn text(self) -> Text { "candidate {@candidate}: {@problem}" }
}

BadVoter is Shown {
  fn text(self) -> Text { "voter {@voter}: {@problem}" }
}

// A voter is recommended the candidates whose rank is at most this. A tie for the last place is
// kept whole, so there may be more candidates than places.
pub type Places = Size where it >= 1

// How many places a ranking has, and how many reasons of each kind come with each match.
pub data Options { places: Places = 10, reasons: Size = 3 }

pub type Reason = reasons.Reason
pub type Reasons = reasons.Reasons

// `rank` is 1 plus the number of candidates with a higher score, so ties go 1, 2, 2, 4.
pub data Match { candidate: Size, rank: Size, score: u32, reasons: Reasons }

// The best match is first. Tied ones are in the candidates' order, which says nothing about them.
// `best_possible` is the score of an ideal candidate for this voter.
pub data Ranking { matches: List<Match>, best_possible: u32 }

// A questionnaire with its candidates' answers, laid out for scoring. It never changes.
pub type Compass {
  pub readonly questionnaire: Questionnaire,
  pub readonly candidates: List<Candidate>,
  internal readonly table: PointsTable,
}
  claim every candidate in @candidates { @questionnaire.fits_candidate(candidate) }
  claim @table == PointsTable.new(@questionnaire.scale, @questionnaire.questions, @candidates)

pub fn Compass.new(take questionnaire: Questionnaire, take candidates: List<Candidate>) -> Compass
    fails BadCandidate {
  for at, candidate in candidates {
    questionnaire.check_candidate(candidate) catch problem {
      fail BadCandidate { candidate: at, problem }
    }
  }

  table = PointsTable.new(questionnaire.scale, questionnaire.questions, candidates)
  Compass { questionnaire, candidates, table }
}

// Returns every candidate's score, in the candidates' order, or none for too few answers.
pub fn Compass.scores(self, voter: Voter) -> List<u32>? fails BadAnswers {
  claim succeeds == @questionnaire.fits_voter(voter)
  claim if succeeds { (result is none) == @questionnaire.is_too_few(voter) }
  tested claim if succeeds and result is some(scores) {
    scores.size == @candidates.size and every at, candidate in @candidates {
      scores[at] == proved.score(@questionnaire.scale, voter, candidate.choices)
    }
  }

  var sheet = @table.blank_sheet()
  sheet.read(@questionnaire, voter)
  if sheet.answered < @questionnaire.min_answers { return none }

  var all = Scores.new(@table)
  all.fill(@table, sheet)
  all.list()
}

// Scores a batch on all cores. The result takes four bytes for each voter and candidate.
pub fn Compass.score_all(self, voters: [Voter]) -> List<List<u32>?> fails BadVoter {
  var all = List<List<u32>?>.filled(voters.size, none)
  all.parallel_chunks(part_size(voters), (start, edit part) => {
    var found = Scores.new(@table)
    @each_ranked(voters, start, start + part.size, (at, sheet) => {
      found.fill(@table, sheet)
      part[at - start] = found.list()
    })
  })

  all
}

// Returns the voter's best matches, or none for too few answers. To rank every candidate, ask for
// as many places as there are candidates.
pub fn Compass.rank(self, voter: Voter, options: Options = Options {}) -> Ranking?
    fails BadAnswers {
  claim succeeds == @questionnaire.fits_voter(voter)
  claim if succeeds { (result is none) == @questionnaire.is_too_few(voter) }
  tested claim if succeeds and result is some(ranking) {
    every found in ranking.matches {
      found.rank
        == proved.rank(@questionnaire.scale, voter, @candidates, @candidates[found.candidate])
    }
  }

  var sheet = @table.blank_sheet()
  sheet.read(@questionnaire, voter)
  if sheet.answered < @questionnaire.min_answers { return none }

  var desk = Desk.new(self)
  desk.rank(self, sheet, options)
}

// The buffers that a ranking is worked out in.
type Desk { scores: Scores, picked: Picked, leaders: List<Leader> = [] }

fn Desk.new(compass: Compass) -> Desk {
  Desk { scores: Scores.new(compass.table), picked: Picked.new() }
}

fn Desk.rank(edit self, compass: Compass, sheet: Sheet, options: Options) -> Ranking {
  if compass.candidates.is_empty() {
    return Ranking { matches: [], best_possible: sheet.best_possible }
  }

  @scores.fill(compass.table, sheet)
  @picked.fill(@scores, leaders.cutoff(@scores, options.places).score)
  leaders.rank(@scores, @picked.candidates(), edit @leaders)
  var matches = List<Match>()
  matches.reserve_exact(@leaders.size)
  reasons.explain_all(
    compass.questionnaire.scale,
    compass.table,
    compass.candidates,
    sheet,
    @leaders,
    options.reasons,
    (leader, take why) => {
      matches.push(Match {
        candidate: leader.candidate,
        rank: leader.rank,
        score: leader.score,
        reasons: why,
      })
    },
  )

  Ranking { matches, best_possible: sheet.best_possible }
}

// Ranks a batch on all cores.
pub fn Compass.rank_all(self, voters: [Voter], options: Options = Options {}) -> List<Ranking?>
    fails BadVoter {
  var all = List<Ranking?>.filled(voters.size, none)
  all.parallel_chunks(part_size(voters), (start, edit part) => {
    var desk = Desk.new(self)
    @each_ranked(voters, start, start + part.size, (at, sheet) => {
      part[at - start] = desk.rank(self, sheet, options)
    })
  })

  all
}

internal fn part_size(voters: [Voter]) -> Size { max(voters.size.ceil_div(parts), 1) }

// Checks the voters from `start` up to `end`, and visits each one who has enough answers. Returns
// how many did.
internal inline fn Compass.each_ranked(
  self,
  voters: [Voter],
  start: Size,
  end: Size,
  visit: fn(Size, Sheet),
) -> ignorable Size fails BadVoter {
  var sheet = @table.blank_sheet(), ranked: Size = 0
  for at in start..end {
    if voters.get(at + 4) is some(later) {
      later.answers.prefetch(0)
      later.answers.prefetch(later.answers.size - 1)
    }

    sheet.read(@questionnaire, voters[at]) catch problem { fail BadVoter { voter: at, problem } }
    if sheet.answered < @questionnaire.min_answers { continue }

    visit(at, sheet)
    ranked += 1
  }

  ranked
}
