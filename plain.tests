// The slow and obvious version that the package is compared with. It calls none of its code.
import ./questionnaire { Candidate, Questionnaire, Voter }

pub fn scores(form: Questionnaire, field: [Candidate], voter: Voter) -> List<Int>? {
  if voter.answers.filter_map(entry => entry).size < form.min_answers { return none }

  field.map(candidate => {
    var score = 0
    for question, entry in voter.answers {
      if entry is some(answer) and candidate.choices[question] is some(choice) {
        score += Int(answer.weight) * form.scale.rows[answer.choice][choice]
      }
    }

    score
  })
}
