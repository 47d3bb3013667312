// The questionnaire, the answers that people give to it, and the checks on those answers.

pub module

import ./scale { Choice, Scale }

// The limit is what lets a score fit in 32 bits, with the largest points and weights.
pub type QuestionCount = Int where 1 <= it <= 65_535

// How much a question matters to a voter. One that doesn't matter at all is skipped.
pub type Weight = u8 where it >= 1

pub data Answer { choice: Choice, weight: Weight = 1 }

// Both have an entry for each question, which is none if it was skipped. Neither has a name, so a
// name can't affect a result. A candidate is known by its position in the list of candidates.
pub data Voter { answers: List<Answer?> }
pub data Candidate { choices: List<Choice?> }

pub data Questionnaire { scale: Scale, questions: QuestionCount, min_answers: QuestionCount }
  where min_answers <= questions

// `wrong_size` holds how many entries there were, and `off_scale` the first question at fault.
pub type BadAnswers = wrong_size(Int) | off_scale(Int)

BadAnswers is Shown {
  fn text(self) -> Text {
    match self {
      :wrong_size(size) => "each question needs one answer or skip, but there are {size} in all"
      :off_scale(question) => "the answer to question {question} isn't on the scale"
    }
  }
}

// Makes a questionnaire on which a voter has to answer at least half of the questions.
pub fn Questionnaire.new(take scale: Scale, questions: QuestionCount) -> Questionnaire {
  claim result.scale == scale, result.questions == questions
  claim 2 * (result.min_answers - 1) < questions <= 2 * result.min_answers

  Questionnaire { scale, questions, min_answers: questions.ceil_div(2) }
}

pub fn Voter.answer_count(self) -> Size { @answers.count(answer => answer is not none) }

pub fn Questionnaire.has_enough_answers(self, voter: Voter) -> Bool {
  claim result != @is_too_few(voter)

  voter.answer_count() >= @min_answers
}

pub fn Questionnaire.check_voter(self, voter: Voter) fails BadAnswers {
  claim succeeds == @fits_voter(voter)
  claim if fails problem { @is_problem(voter.choices(), problem) }

  if voter.answers.size != @questions { fail :wrong_size(voter.answers.size) }
  stray =
    voter.answers.find_where(entry => entry is some(answer) and not @has_choice(answer.choice))
  if stray is some(question) { fail :off_scale(question) }
}

pub fn Questionnaire.check_candidate(self, candidate: Candidate) fails BadAnswers {
  claim succeeds == @fits_candidate(candidate)
  claim if fails problem { @is_problem(candidate.choices, problem) }

  if candidate.choices.size != @questions { fail :wrong_size(candidate.choices.size) }
  stray = candidate.choices.find_where(entry => entry is some(choice) and not @has_choice(choice))
  if stray is some(question) { fail :off_scale(question) }
}

fn Questionnaire.has_choice(self, choice: Choice) -> Bool { choice < @scale.choices }

pub spec fn Questionnaire.fits_voter(self, voter: Voter) -> Bool {
  voter.answers.size == @questions and every entry in voter.answers {
    if entry is some(answer) { answer.choice < @scale.choices }
  }
}

pub spec fn Questionnaire.fits_candidate(self, candidate: Candidate) -> Bool {
  candidate.choices.size == @questions and every entry in candidate.choices {
    if entry is some(choice) { choice < @scale.choices }
  }
}

pub spec fn Voter.choices(self) -> [Choice?] { @answers.map(entry => entry?.choice) }

// True if this is the first thing that's wrong with a voter's or a candidate's choices.
pub spec fn Questionnaire.is_problem(self, choices: [Choice?], problem: BadAnswers) -> Bool {
  match problem {
    :wrong_size(size) => size == choices.size and size != @questions
    :off_scale(question) => choices.size == @questions
      and 0 <= question < choices.size
      and (choices[question] else 0) >= @scale.choices
      and every earlier in 0..question { (choices[earlier] else 0) < @scale.choices }
  }
}

pub spec fn Questionnaire.is_too_few(self, voter: Voter) -> Bool {
  voter.answers.count(entry => entry is not none) < @min_answers
}
