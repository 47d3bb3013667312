// Checks a voter's answers, and lays them out for vector code.
import ../questionnaire { BadAnswers, Questionnaire, Voter }

// Vector code takes this many questions at a time.
pub const block = 32

// One voter's answers, by question. A skip has a weight of 0, and so does the padding that fills
// the last block. A batch reads one voter after another into the same sheet.
pub type Sheet {
  pub readonly choices: List<u8>,
  pub readonly weights: List<u8>,
  pub readonly answered: Size = 0,
}

pub fn Sheet.new(form: Questionnaire) -> Sheet {
  size = form.questions.round_up(block)
  Sheet { choices: List.filled(size, u8(0)), weights: List.filled(size, u8(0)) }
}

// Does the work of `check_voter` and `answer_count` in the same pass.
pub fn Sheet.read(edit self, form: Questionnaire, voter: Voter) fails BadAnswers {
  tested claim succeeds == form.fits_voter(voter)
  tested claim if succeeds { @answered == voter.answers.count(entry => entry is not none) }

  if voter.answers.size != form.questions { fail :wrong_size(voter.answers.size) }

  edit choices = @choices[..form.questions]
  edit weights = @weights[..form.questions]
  var answered: Size = 0
  for question, entry in voter.answers {
    if entry is some(answer) {
      if answer.choice >= form.scale.choices { fail :off_scale(question) }
      (choices[question], weights[question]) = (answer.choice, answer.weight)
      answered += 1
    } else {
      (choices[question], weights[question]) = (0, 0)
    }
  }

  @answered = answered
}
