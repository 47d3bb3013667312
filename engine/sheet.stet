// Checks a voter's answers, and lays them out for vector code.
import ../questionnaire { BadAnswers, Questionnaire, Voter }

// Vector code takes this many questions at a time.
pub const block = 32

// One voter's answers, by question. A skip is all zeros, and so is the padding that fills
// the last block. A batch reads one voter after another into the same sheet.
pub type Sheet {
  pub readonly choices: List<u8>,
  pub readonly weights: List<u8>,
  pub readonly most: List<u16>,  // The most that each question can add to a score.
  pub readonly answered: Size = 0,
  pub readonly max_weight: u8 = 0,
  pub readonly margin: u16 = 0,  // The largest of `most`.
  pub readonly best_possible: u32 = 0,
  best_points: List<u8>,  // By the voter's choice.
}

// `best_points` has an entry for each choice on the scale.
pub fn Sheet.new(questions: Size, take best_points: List<u8>) -> Sheet {
  size = questions.round_up(block)
  Sheet {
    choices: List.filled(size, u8(0)),
    weights: List.filled(size, u8(0)),
    most: List.filled(size, u16(0)),
    best_points,
  }
}

// Does the work of `check_voter` and `answer_count` in the same pass.
pub fn Sheet.read(edit self, form: Questionnaire, voter: Voter) fails BadAnswers {
  require @best_points.size == form.scale.choices

  claim succeeds == form.fits_voter(voter)
  claim if succeeds { @answered == voter.answers.count(entry => entry is not none) }

  if voter.answers.size != form.questions { fail :wrong_size(voter.answers.size) }

  edit choices = @choices[..form.questions]
  edit weights = @weights[..form.questions]
  edit most = @most[..form.questions]
  var answered: Size = 0, max_weight = u8(0), margin = u16(0), best_possible = u32(0)
  for question, entry in voter.answers {
    if entry is some(answer) {
      best = @best_points.get(answer.choice) else fail :off_scale(question)
      (choices[question], weights[question]) = (answer.choice, answer.weight)
      most[question] = u16(best) * u16(answer.weight)
      answered += 1
      max_weight = max(max_weight, answer.weight)
      margin = max(margin, most[question])
      best_possible += most[question]
    } else {
      (choices[question], weights[question], most[question]) = (0, 0, 0)
    }
  }

  (@answered, @max_weight, @margin, @best_possible) = (answered, max_weight, margin, best_possible)
}
