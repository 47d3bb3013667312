// Short ways to write answers in tests. Each character is a question: a digit, or "-" for a skip.
import ./questionnaire { Answer, Candidate, Voter }

pub fn candidate_of(choices: Str) -> Candidate {
  Candidate { choices: choices.bytes.map(digit => if digit == '-' { none } else { digit - '0' }) }
}

// Questions beyond the end of `weights` have a weight of 1.
pub fn voter_of(choices: Str, weights: [u8] = []) -> Voter {
  var answers = List<Answer?>()
  for question, entry in candidate_of(choices).choices {
    answers.push(entry.map(choice => Answer { choice, weight: weights.get(question) else 1 }))
  }

  Voter { answers }
}
