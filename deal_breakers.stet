// Ranks only the candidates who are on the voter's side of the questions that matter most to them.
part of compass

// The first number in the list that isn't a question that the voter answered.
pub data BadDealBreaker { question: Int }

BadDealBreaker is Shown {
  fn text(self) -> Text {
    "deal-breaker {@question} isn't a question that the voter answered"
  }
}

pub spec fn BadDealBreaker.is_first_in(self, deal_breakers: [Int], voter: Voter) -> Bool {
  not is_answered(voter, @question) and any at, question in deal_breakers {
    question == @question and are_answered(voter, deal_breakers[..at])
  }
}

pub spec fn is_answered(voter: Voter, question: Int) -> Bool {
  0 <= question < voter.answers.size and voter.answers[question] is not none
}

pub spec fn are_answered(voter: Voter, questions: [Int]) -> Bool {
  every question in questions { is_answered(voter, question) }
}

// The same as a Ranking, of the candidates who are left. `ruled_out` counts all the others.
pub data Shortlist { matches: List<Match>, best_possible: u32, ruled_out: Size }

// Rules out everyone who disagrees on a deal-breaker or skipped one, and ranks the rest among
// themselves. `deal_breakers` has question numbers. Returns none for too few answers.
pub fn Compass.shortlist(
  self,
  voter: Voter,
  deal_breakers: [Int],
  options: Options = Options {},
) -> Shortlist? fails BadAnswers | BadDealBreaker {
  claim succeeds == (@questionnaire.fits_voter(voter) and are_answered(voter, deal_breakers))
  claim (fails BadAnswers) != @questionnaire.fits_voter(voter)
  claim if fails BadAnswers(problem) { @questionnaire.is_problem(voter.choices(), problem) }
  claim if fails BadDealBreaker(fault) { fault.is_first_in(deal_breakers, voter) }
  claim if succeeds { (result is none) == @questionnaire.is_too_few(voter) }
  claim if succeeds { @is_shortlist(voter, deal_breakers, options, result) }
  claim terminates
  claim never panics

  var sheet = @table.blank_sheet()
  sheet.read(@questionnaire, voter)
  stray = deal_breakers.find_where(question => voter.answers.get(question) is not some(some(_)))
  if stray is some(at) { fail BadDealBreaker { question: deal_breakers[at] } }
  if sheet.answered < @questionnaire.min_answers { return none }

  left = @find_left(voter, deal_breakers)
  matches = @rank_among(left, sheet, options, proof_only(voter))
  proof best_among_are_shortlisted(self, voter, deal_breakers, options.places, left, matches)
  Shortlist { matches, best_possible: sheet.best_possible, ruled_out: @candidates.size - left.size }
}

// True if `shortlist` is what this voter has to be given.
pub spec fn Compass.is_shortlist(
  self,
  voter: Voter,
  deal_breakers: [Int],
  options: Options,
  shortlist: Shortlist?,
) -> Bool {
  opaque
  scale = @questionnaire.scale
  found = shortlist else return @questionnaire.is_too_few(voter)
  not @questionnaire.is_too_few(voter)
    and found.best_possible == voter.answers.sum(entry => proved.at_stake(scale, entry))
    and found.ruled_out
      == @candidates.count(candidate => proved.is_ruled_out(scale, voter, deal_breakers, candidate))
    and @are_best_left(voter, deal_breakers, options.places, found.matches)
    and every entry in found.matches { @has_main_reasons(voter, options.reasons, entry) }
}

// The same as `are_best`, among those who aren't ruled out.
pub spec fn Compass.are_best_left(
  self,
  voter: Voter,
  deal_breakers: [Int],
  places: Int,
  matches: [Match],
) -> Bool {
  scale = @questionnaire.scale
  (every found in matches {
    @candidates.get(found.candidate) is some(candidate)
      and not proved.is_ruled_out(scale, voter, deal_breakers, candidate)
      and found.score == proved.score(scale, voter, candidate.choices)
      and found.rank == proved.shortlist_rank(scale, voter, deal_breakers, @candidates, candidate)
      and found.rank <= places
  })
    and (every at, candidate in @candidates {
      if not proved.is_ruled_out(scale, voter, deal_breakers, candidate)
          and proved.shortlist_rank(scale, voter, deal_breakers, @candidates, candidate) <= places {
        any found in matches { found.candidate == at }
      }
    })
    and every j, later in matches {
      every earlier in matches[..j] {
        earlier.score > later.score
          or (earlier.score == later.score and earlier.candidate < later.candidate)
      }
    }
}

// The positions of the candidates who aren't ruled out, in order.
fn Compass.find_left(self, voter: Voter, deal_breakers: [Int]) -> List<Size> {
  proved require @questionnaire.fits_voter(voter), are_answered(voter, deal_breakers)
  claim result == @positions_left(voter, deal_breakers, @candidates.size)

  questions = Set.of(deal_breakers)
  var left = List<Size>()
  for at, candidate in @candidates {
    // The list is right for the candidates so far.
    invariant left == @positions_left(voter, deal_breakers, at)

    passes = questions.all(question => @agrees(voter, candidate, question))
    prove passes != proved.is_ruled_out(@questionnaire.scale, voter, deal_breakers, candidate)
    if passes { left.push(at) }
  }

  left
}

// A skip mustn't pass, or a candidate who disagrees could get back on the list by skipping.
fn Compass.agrees(self, voter: Voter, candidate: Candidate, question: Int) -> Bool {
  voter.answers[question] is some(mine)
    and candidate.choices[question] is some(theirs)
    and @questionnaire.scale.is_same_side(mine.choice, theirs)
}

// Ranks the candidates at the positions `left`, as if there were no others.
fn Compass.rank_among(
  self,
  left: [Size],
  sheet: Sheet,
  options: Options,
  voter: ProofOnly<Voter>,
) -> List<Match> {
  proved require sheet.holds(@table.scale, voter), @questionnaire.fits_voter(voter)
  proved require leaders.are_in_order(left, @candidates.size)
  claim @are_best_among(voter, left, options.places, result)
  claim every found in result { @has_main_reasons(voter, options.reasons, found) }

  var everyone = Scores.new(@table), theirs = Scores.empty(), picked = Picked.new()
  everyone.fill(@table, sheet)
  found = leaders.find_among(everyone, left, options.places, edit theirs, edit picked)
  matches =
    reasons.explain_all(@questionnaire.scale, @table, @candidates, sheet, found, options.reasons)
  proof sheet_gives_scores(self, voter, sheet)
  prove every entry in matches { @has_main_reasons(voter, options.reasons, entry) } by {
    sheet_gives_reasons(self, voter, sheet, options.reasons, entry)
  }

  matches
}
