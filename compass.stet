// Matches voters to the candidates whose answers are closest to their own.

pub module

import ./engine/leaders { Entry }
import ./engine/points { PointsTable }
import ./engine/reasons
import ./engine/sheet { Sheet }
import ./proved
import ./questionnaire { BadAnswers, Candidate, Questionnaire, Voter }

// A batch is split into this many parts for the cores to share. Each part has its own buffers.
internal const parts = 64

// Each names the first one at fault, by its position in the list that was passed.
pub data BadCandidate { candidate: Size, problem: BadAnswers }
pub data BadVoter { voter: Size, problem: BadAnswers }

BadCandidate is Shown {
  fn text(self) -> Text { "candidate {@candidate}: {@problem}" }
}

BadVoter is Shown {
  fn text(self) -> Text { "voter {@voter}: {@problem}" }
}

// A voter is recommended the candidates whose rank is at most this. A tie for the last place is
// kept whole, so there may be more candidates than places.
pub type Places = Size where it >= 1

// How many places a ranking has, and how many reasons of each kind come with each match.
pub data Options { places: Places = 10, reasons: Size = 3 }

pub type Reason = reasons.Reason
pub type Reasons = reasons.Reasons

// `rank` is 1 plus the number of candidates with a higher score, so ties go 1, 2, 2, 4.
pub data Match { candidate: Size, rank: Size, score: u32, reasons: Reasons }

// The best match is first. Tied ones are in the candidates' order, which says nothing about them.
// `best_possible` is the score of an ideal candidate for this voter.
pub data Ranking { matches: List<Match>, best_possible: u32 }

// A questionnaire with its candidates' answers, laid out for scoring. It never changes.
pub type Compass {
  pub readonly questionnaire: Questionnaire,
  pub readonly candidates: List<Candidate>,
  internal readonly table: PointsTable,
}
  claim every candidate in @candidates { @questionnaire.fits_candidate(candidate) }
  claim @table == PointsTable.new(@questionnaire.scale, @questionnaire.questions, @candidates)

pub fn Compass.new(take questionnaire: Questionnaire, take candidates: List<Candidate>) -> Compass
    fails BadCandidate {
  for at, candidate in candidates {
    questionnaire.check_candidate(candidate) catch problem {
      fail BadCandidate { candidate: at, problem }
    }
  }

  table = PointsTable.new(questionnaire.scale, questionnaire.questions, candidates)
  Compass { questionnaire, candidates, table }
}

// Returns every candidate's score, in the candidates' order, or none for too few answers.
pub fn Compass.scores(self, voter: Voter) -> List<u32>? fails BadAnswers {
  tested claim succeeds == @questionnaire.fits_voter(voter)
  tested claim if succeeds { (result is none) == @questionnaire.is_too_few(voter) }
  tested claim if succeeds and result is some(scores) {
    scores.size == @candidates.size and every at, candidate in @candidates {
      scores[at] == proved.score(@questionnaire.scale, voter, candidate.choices)
    }
  }

  var sheet = Sheet.new(@questionnaire)
  sheet.read(@questionnaire, voter)
  if sheet.answered < @questionnaire.min_answers { return none }
  @scores_of(sheet)
}

fn Compass.scores_of(self, sheet: Sheet) -> List<u32> { @table.scores(@table.terms(sheet)) }

// Scores a batch on all cores. The result takes four bytes for each voter and candidate.
pub fn Compass.score_all(self, voters: [Voter]) -> List<List<u32>?> fails BadVoter {
  var all = List<List<u32>?>.filled(voters.size, none)
  all.parallel_chunks(part_size(voters), (start, edit part) => {
    @each_ranked(voters, start, start + part.size, (at, sheet) => {
      part[at - start] = @scores_of(sheet)
    })
  })

  all
}

// Returns the voter's best matches, or none for too few answers. To rank every candidate, ask for
// as many places as there are candidates.
pub fn Compass.rank(self, voter: Voter, options: Options = Options {}) -> Ranking?
    fails BadAnswers {
  tested claim succeeds == @questionnaire.fits_voter(voter)
  tested claim if succeeds { (result is none) == @questionnaire.is_too_few(voter) }
  tested claim if succeeds and result is some(ranking) {
    every found in ranking.matches {
      found.rank
        == proved.rank(@questionnaire.scale, voter, @candidates, @candidates[found.candidate])
    }
  }

  var sheet = Sheet.new(@questionnaire)
  sheet.read(@questionnaire, voter)
  if sheet.answered < @questionnaire.min_answers { return none }
  @ranking_of(sheet, options)
}

fn Compass.ranking_of(self, sheet: Sheet, options: Options) -> Ranking {
  terms = @table.terms(sheet)
  entries = leaders.contenders(@table.scores(terms), options.places, 0)
  var matches = List<Match>()
  for at, rank in leaders.leading_ranks(entries, options.places) {
    Entry { candidate, score } = entries[at]
    why = reasons.explain(
      @questionnaire.scale,
      @table,
      terms,
      candidate,
      @candidates[candidate],
      options.reasons,
    )
    matches.push(Match { candidate, rank, score, reasons: why })
  }

  Ranking { matches, best_possible: u32(terms.sum(term => term.most)) }
}

// Ranks a batch on all cores.
pub fn Compass.rank_all(self, voters: [Voter], options: Options = Options {}) -> List<Ranking?>
    fails BadVoter {
  var all = List<Ranking?>.filled(voters.size, none)
  all.parallel_chunks(part_size(voters), (start, edit part) => {
    @each_ranked(voters, start, start + part.size, (at, sheet) => {
      part[at - start] = @ranking_of(sheet, options)
    })
  })

  all
}

internal fn part_size(voters: [Voter]) -> Size { max(voters.size.ceil_div(parts), 1) }

// Checks the voters from `start` up to `end`, and visits each one who has enough answers.
internal inline fn Compass.each_ranked(
  self,
  voters: [Voter],
  start: Size,
  end: Size,
  visit: fn(Size, Sheet),
) fails BadVoter {
  var sheet = Sheet.new(@questionnaire)
  for at in start..end {
    sheet.read(@questionnaire, voters[at]) catch problem { fail BadVoter { voter: at, problem } }
    if sheet.answered >= @questionnaire.min_answers { visit(at, sheet) }
  }
}
