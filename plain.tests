// The slow and obvious version that the package is compared with. It calls none of its code.
import ./questionnaire { Candidate, Questionnaire, Voter }

pub fn scores(form: Questionnaire, field: [Candidate], voter: Voter) -> List<Int>? {
  if voter.answers.filter_map(entry => entry).size < form.min_answers { return none }

  field.map(candidate => {
    var score = 0
    for question, entry in voter.answers {
      if entry is some(answer) and candidate.choices[question] is some(choice) {
        score += Int(answer.weight) * form.scale.rows[answer.choice][choice]
      }
    }

    score
  })
}

pub fn ranks(all_scores: [Int]) -> List<Int> {
  all_scores.map(own => 1 + all_scores.count(other => other > own))
}

// The candidates whose rank is at most `places`, in their input order.
pub fn recommended(all_scores: [Int], places: Int) -> List<Int> {
  all_ranks = ranks(all_scores)
  List.filled_by(all_ranks.size, at => at).filter(at => all_ranks[at] <= places)
}

// Questions with their points, most points first.
pub type Listed = List<(Int, Int)>

// All the agreements, disagreements and unanswered questions.
pub fn reasons(
  form: Questionnaire,
  voter: Voter,
  candidate: Candidate,
) -> (Listed, Listed, Listed) {
  var agreements: Listed = [], disagreements: Listed = [], unanswered: Listed = []
  middle = F64(form.scale.choices - 1) / 2.0
  for question, entry in voter.answers {
    answer = entry else continue
    row = form.scale.rows[answer.choice].map(points => Int(points) * answer.weight)
    ideal = row.sorted()[row.size - 1]
    choice = candidate.choices[question] else {
      unanswered.push((question, ideal))
      continue
    }

    (mine, theirs) = (F64(answer.choice), F64(choice))
    if mine == theirs or (mine - middle) * (theirs - middle) > 0.0 {
      agreements.push((question, row[choice]))
    } else {
      disagreements.push((question, ideal - row[choice]))
    }
  }

  (most_first(agreements), most_first(disagreements), most_first(unanswered))
}

fn most_first(found: Listed) -> Listed {
  found.sorted_by(((question, points)) => (-points, question))
}
