// A town's election with six questions. It ranks one voter, and then audits the scoring.
import compass { Compass, Options, Reason }
import compass/audit
import compass/made_up { Population }
import compass/questionnaire { Answer, Candidate, Questionnaire, Voter }
import compass/scale { Scale }

const topics: List<Text> = [
  "tram", "tax cut", "wind farm", "school merger", "parking fees", "stadium",
]

// The package knows candidates by position, so their names stay here.
data Nominee { name: Text, choices: List<u8?> }

const nominees: List<Nominee> = [
  Nominee { name: "Aino", choices: [4, 0, 4, 1, 4, 0] },
  Nominee { name: "Bo", choices: [0, 4, 0, 3, 0, 1] },
  Nominee { name: "Cleo", choices: [4, 1, 3, 0, 3, 1] },
  Nominee { name: "Dev", choices: [1, 4, 4, 4, 0, 0] },
  Nominee { name: "Eli", choices: [4, none, 4, 0, none, 0] },
  Nominee { name: "Fay", choices: [0, 0, 1, 0, 1, 1] },
]

fn print_reasons(label: Str, reasons: [Reason]) {
  if reasons.is_empty() { return }
  Console.print("   {label} {reasons.map(reason => topics[reason.question]).join(", ")}")
}

fn print_ranking(town: Compass, voter: Voter) {
  ranking = town.rank(voter, Options { places: 3, reasons: 2 }) else {
    Console.print("Answer at least {town.questionnaire.min_answers} questions to see your matches.")
    return
  }

  for found in ranking.matches {
    name = nominees[found.candidate].name
    Console.print("{found.rank}. {name}, {found.score} of {ranking.best_possible} points")
    print_reasons("agrees on", found.reasons.agreements)
    print_reasons("differs on", found.reasons.disagreements)
    print_reasons("didn't answer on", found.reasons.unanswered)
  }
}

fn percent(part: Int, whole: Int) -> Text { "{(100.0 * F64(part) / F64(whole)).to_fixed(0)}%" }

fn print_audit(town: Compass) {
  voters = made_up.voters(town, Population { size: 10_000 })

  Console.print("\nHow often a fence-sitter would be in the top 2:")
  for sitter in audit.fence_sitters(town, voters, 2) {
    trial = sitter.trial
    own = percent(trial.recommended, trial.voters)
    average = percent(trial.rivals_recommended, trial.voters * trial.rivals)
    verdict = if trial.is_favored() { "favored" } else { "not favored" }
    Console.print("   {sitter.tactic.name}: {own}, against {average} for the others ({verdict})")
  }

  Console.print("\nVoters whose top 2 would change without a question:")
  for sway in audit.question_sway(town, voters, 2) {
    Console.print("   {topics[sway.question]}: {sway.new_recommendations}")
  }
}

fn main() {
  form = Questionnaire.new(Scale.by_distance(5), topics.size)
  town = Compass.new(form, nominees.map(nominee => Candidate { choices: nominee.choices }))
  answers: List<Answer?> = [
    Answer { choice: 4, weight: 2 },
    Answer { choice: 1 },
    Answer { choice: 4 },
    none,
    Answer { choice: 3 },
    Answer { choice: 3 },
  ]

  print_ranking(town, Voter { answers })
  print_audit(town)
}
