// What the proofs of several audits share.
part of audit

spec fn part_of(voters: [Voter], size: Int, part: Int) -> [Voter] {
  start = max(min(part * size, voters.size), 0)
  voters[start..max(min(part * size + size, voters.size), start)]
}

spec fn earned_before(scale: Scale, answers: [Answer?], choices: [Choice?], end: Int) -> Int {
  range_list(0, end).sum(question => {
    proved.earned(scale, answers.get(question) else none, choices.get(question) else none)
  })
}

proof fn omitting_takes_out_a_term(
  scale: Scale,
  answers: [Answer?],
  choices: [Choice?],
  question: Int,
  end: Int,
) {
  require 0 <= question < answers.size, choices.size == answers.size, 0 <= end < answers.size
  decreases end

  claim earned_before(scale, omitting(answers, question), omitting(choices, question), end)
    == if end < question {
      earned_before(scale, answers, choices, end)
    } else {
      earned_before(scale, answers, choices, end + 1)
        - proved.earned(scale, answers[question], choices[question])
    }

  if end > 0 {
    omitting_takes_out_a_term(scale, answers, choices, question, end - 1)
  }
}
