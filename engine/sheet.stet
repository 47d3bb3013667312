// Checks a voter's answers, and lays them out for vector code.
import ../proved { Kind }
import ../questionnaire { BadAnswers, Candidate, Questionnaire, Voter }
import ../scale { Choice, Scale }
import ./lane { Lane }

// Vector code takes this many questions at a time.
pub const block = 32

// This only overflows for a table that no memory could hold.
pub fn table_size(rows: Size, row_size: Size) -> Size { rows * row_size }

// One voter's answers, by question. A skip is all zeros, and so is the padding that fills
// the last block. A batch reads one voter after another into the same sheet.
pub type Sheet {
  pub readonly choices: List<u8>,
  pub readonly weights: List<u8>,
  pub readonly most: List<u16>,  // The most that each question can add to a score.
  pub readonly answered: Size = 0,
  pub readonly max_weight: u8 = 0,
  pub readonly margin: u16 = 0,  // The largest of `most`.
  pub readonly best_possible: u32 = 0,
  best_points: List<u8>,  // By the voter's choice.
}

// True if it was made for this scale and this many questions, whatever has been read into it.
pub spec fn Sheet.is_for(self, scale: Scale, questions: Int) -> Bool {
  1 <= questions <= 65_535
    and questions <= @weights.size < questions + block
    and @weights.size % block == 0
    and @choices.size == @weights.size
    and @most.size == @weights.size
    and are_best_points(@best_points, scale)
    and every question in questions..@weights.size {
      @choices[question] == 0 and @weights[question] == 0 and @most[question] == 0
    }
}

pub spec fn are_best_points(best_points: [u8], scale: Scale) -> Bool {
  best_points.size == scale.choices
    and every choice, best in best_points { best == proved.ideal_points(scale, choice) }
}

// True after a voter has been read without fault. It's all that the vector code relies on.
pub spec fn Sheet.is_filled(self, scale: Scale, questions: Int) -> Bool {
  @is_for(scale, questions) and every question in 0..@weights.size {
    @choices[question] < scale.choices
      and @weights[question] <= @max_weight
      and @most[question] == @weights[question] * proved.ideal_points(scale, @choices[question])
      and @most[question] <= @margin
  }
}

// True if that was this voter.
pub spec fn Sheet.holds(self, scale: Scale, voter: Voter) -> Bool {
  @is_filled(scale, voter.answers.size)
    and @answered == voter.answers.count(entry => entry is not none)
    and @best_possible == voter.answers.sum(entry => proved.at_stake(scale, entry))
    and every question, entry in voter.answers {
      @choices[question] == (entry?.choice else 0) and @weights[question] == (entry?.weight else 0)
    }
}

pub spec fn Sheet.skips(self, start: Int, end: Int) -> Bool {
  every question in start..end { (@weights.get(question) else 0) == 0 }
}

pub spec fn is_on_scale(field: [Candidate], scale: Scale) -> Bool {
  every candidate in field {
    every entry in candidate.choices {
      if entry is some(choice) { choice < scale.choices }
    }
  }
}

// The choices of the candidate in a lane. Those in the padding skip everything.
pub spec fn choices_at(field: [Candidate], at: Int) -> [Choice?] {
  if 0 <= at < field.size { field[at].choices } else { [] }
}

// What one question adds to the score of a candidate who made `theirs` choices.
pub spec fn Sheet.earned(self, scale: Scale, theirs: [Choice?], question: Int) -> Int {
  claim 0 <= result <= 255 * 255

  Int(@weights.get(question) else 0)
    * proved.points(scale, @choices.get(question) else 0, theirs.get(question) else none)
}

// True if `row` has what the candidates `a` and then `b` earn on each question of a block.
pub spec fn Sheet.is_earned<T: Lane>(
  self,
  row: [T; 2 * block],
  scale: Scale,
  field: [Candidate],
  at: Int,
  a: Int,
  b: Int,
) -> Bool {
  every k in 0..block {
    row[k].score() == @earned(scale, choices_at(field, a), at * block + k)
      and row[block + k].score() == @earned(scale, choices_at(field, b), at * block + k)
  }
}

// A question's points as a reason of this kind, or none if it isn't one.
pub spec fn Sheet.reason(self, scale: Scale, theirs: [Choice?], kind: Kind, question: Int) -> Int? {
  (weight, mine) = (@weights.get(question) else 0, @choices.get(question) else 0)
  choice = theirs.get(question) else none
  if weight == 0 or proved.kind_of(scale, mine, choice) != kind { return none }
  proved.reason_points(scale, weight, mine, choice)
}

pub spec fn Sheet.reasons(
  self,
  scale: Scale,
  theirs: [Choice?],
  kind: Kind,
  questions: Int,
) -> [Int?] {
  opaque

  claim result.size == max(questions, 0)
  claim every question, points in result { points == @reason(scale, theirs, kind, question) }

  range_list(0, questions).map(question => @reason(scale, theirs, kind, question))
}

// What the questions before `end` add up to.
pub spec fn Sheet.subtotal(self, scale: Scale, theirs: [Choice?], end: Int) -> Int {
  decreases end
  claim 0 <= result <= 255 * 255 * max(end, 0)

  if end <= 0 {
    0
  } else {
    @subtotal(scale, theirs, end - 1) + @earned(scale, theirs, end - 1)
  }
}

// `best_points` has an entry for each choice on the scale.
pub fn Sheet.new(questions: Size, take best_points: List<u8>) -> Sheet {
  claim every scale: Scale {
    if 1 <= questions <= 65_535 and are_best_points(best_points, scale) {
      result.is_for(scale, questions)
    }
  }

  size = questions.round_up(block)
  Sheet {
    choices: List.filled(size, u8(0)),
    weights: List.filled(size, u8(0)),
    most: List.filled(size, u16(0)),
    best_points,
  }
}

// Does the work of `check_voter` and `answer_count` in the same pass.
pub fn Sheet.read(edit self, form: Questionnaire, voter: Voter) fails BadAnswers {
  require @best_points.size == form.scale.choices

  claim succeeds == form.fits_voter(voter)
  claim if fails problem { form.is_problem(voter.choices(), problem) }
  claim if succeeds { @answered == voter.answers.count(entry => entry is not none) }
  claim if (old self).is_for(form.scale, form.questions) { @is_for(form.scale, form.questions) }
  claim if (old self).is_for(form.scale, form.questions) and succeeds { @holds(form.scale, voter) }

  if voter.answers.size != form.questions { fail :wrong_size(voter.answers.size) }

  edit choices = @choices[..form.questions]
  edit weights = @weights[..form.questions]
  edit most = @most[..form.questions]
  var answered: Size = 0, max_weight = u8(0), margin = u16(0), best_possible = u32(0)
  for question, entry in voter.answers {
    invariant if are_best_points(@best_points, form.scale) {
      best_possible == voter.answers[..question].sum(done => proved.at_stake(form.scale, done))
    }

    invariant every done in 0..question {
      choices[done] == (voter.answers[done]?.choice else 0)
        and weights[done] == (voter.answers[done]?.weight else 0)
        and choices[done] < @best_points.size
        and most[done] == weights[done] * @best_points[choices[done]]
        and weights[done] <= max_weight
        and most[done] <= margin
    }

    if entry is some(answer) {
      best = @best_points.get(answer.choice) else fail :off_scale(question)
      (choices[question], weights[question]) = (answer.choice, answer.weight)
      most[question] = u16(best) * u16(answer.weight)
      answered += 1
      max_weight = max(max_weight, answer.weight)
      margin = max(margin, most[question])
      best_possible += most[question]
    } else {
      (choices[question], weights[question], most[question]) = (0, 0, 0)
    }
  }

  (@answered, @max_weight, @margin, @best_possible) = (answered, max_weight, margin, best_possible)
}

// The sheet's subtotals lead up to the voter's score.
pub proof fn adds_up_to_score(sheet: Sheet, scale: Scale, voter: Voter, theirs: [Choice?]) {
  require sheet.holds(scale, voter)

  claim sheet.subtotal(scale, theirs, voter.answers.size) == proved.score(scale, voter, theirs)
}

pub proof fn has_the_reasons(
  sheet: Sheet,
  scale: Scale,
  voter: Voter,
  theirs: [Choice?],
  kind: Kind,
) {
  require sheet.holds(scale, voter)

  claim sheet.reasons(scale, theirs, kind, voter.answers.size)
    == proved.reasons(scale, voter, theirs, kind)
}

pub proof fn earns_at_most(
  sheet: Sheet,
  scale: Scale,
  questions: Int,
  theirs: [Choice?],
  question: Int,
) {
  require sheet.is_filled(scale, questions), 0 <= question < sheet.most.size

  claim sheet.earned(scale, theirs, question) <= sheet.most[question]
}

pub proof fn skips_add_nothing(
  sheet: Sheet,
  scale: Scale,
  theirs: [Choice?],
  start: Int,
  end: Int,
) {
  require 0 <= start <= end, sheet.skips(start, end)
  decreases end - start

  claim sheet.subtotal(scale, theirs, end) == sheet.subtotal(scale, theirs, start)

  if start < end { skips_add_nothing(sheet, scale, theirs, start, end - 1) }
}
