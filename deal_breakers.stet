// Ranks only the candidates who are on the voter's side of the questions that matter most to them.
part of compass

// The first number in the list that isn't a question that the voter answered.
pub data BadDealBreaker { question: Int }

BadDealBreaker is Shown {
  fn text(self) -> Text {
    "deal-breaker {@question} isn't a question that the voter answered"
  }
}

// The same as a Ranking, of the candidates who are left. `ruled_out` counts all the others.
pub data Shortlist { matches: List<Match>, best_possible: u32, ruled_out: Size }

// Rules out everyone who disagrees on a deal-breaker or skipped one, and ranks the rest among
// themselves. `deal_breakers` has question numbers. Returns none for too few answers.
pub fn Compass.shortlist(
  self,
  voter: Voter,
  deal_breakers: [Int],
  options: Options = Options {},
) -> Shortlist? fails BadAnswers | BadDealBreaker {
  var sheet = @table.blank_sheet()
  sheet.read(@questionnaire, voter)
  stray = deal_breakers.find_where(question => voter.answers.get(question) is not some(some(_)))
  if stray is some(at) { fail BadDealBreaker { question: deal_breakers[at] } }
  if sheet.answered < @questionnaire.min_answers { return none }

  left = @find_left(voter, deal_breakers)
  Shortlist {
    matches: @rank_among(left, sheet, options),
    best_possible: sheet.best_possible,
    ruled_out: @candidates.size - left.size,
  }
}

// The positions of the candidates who aren't ruled out, in order.
fn Compass.find_left(self, voter: Voter, deal_breakers: [Int]) -> List<Size> {
  questions = Set.of(deal_breakers)
  List<Size>.filled_by(@candidates.size, at => at).filter(at => {
    questions.all(question => @agrees(voter, @candidates[at], question))
  })
}

// A skip mustn't pass, or a candidate who disagrees could get back on the list by skipping.
fn Compass.agrees(self, voter: Voter, candidate: Candidate, question: Int) -> Bool {
  voter.answers[question] is some(mine)
    and candidate.choices[question] is some(theirs)
    and @questionnaire.scale.is_same_side(mine.choice, theirs)
}

// Ranks the candidates at the positions `left`, as if there were no others.
fn Compass.rank_among(self, left: [Size], sheet: Sheet, options: Options) -> List<Match> {
  var everyone = Scores.new(@table), theirs = Scores.empty()
  everyone.fill(@table, sheet)
  theirs.select(everyone, left)

  var picked = Picked.new(), found = List<Leader>()
  leaders.find(theirs, options.places, edit picked, edit found)
  for edit leader in found { leader.candidate = left[leader.candidate] }
  reasons.explain_all(@questionnaire.scale, @table, @candidates, sheet, found, options.reasons)
}
