// A town's election with six questions. It ranks one voter's candidates and parties, and then
// audits the scoring.
import compass { Compass, Options }
import compass/audit
import compass/made_up { Population }
import compass/parties { Parties, PartyOptions }
import compass/questionnaire { Answer, Candidate, Questionnaire, Voter }
import compass/scale { Scale }

const topics: List<Text> = [
  "tram", "tax cut", "wind farm", "school merger", "parking fees", "stadium",
]

// The package knows parties and candidates by position, so their names stay here.
const party_names: List<Text> = ["Meadow", "Harbor", "Village"]

data Nominee { name: Text, party: Int?, choices: List<u8?> }

const nominees: List<Nominee> = [
  Nominee { name: "Aino", party: 0, choices: [4, 0, 4, 1, 4, 0] },
  Nominee { name: "Bo", party: 1, choices: [0, 4, 0, 3, 0, 1] },
  Nominee { name: "Cleo", party: 0, choices: [4, 1, 3, 0, 3, 1] },
  Nominee { name: "Dev", party: 1, choices: [1, 4, 4, 4, 0, 0] },
  Nominee { name: "Eli", party: none, choices: [4, none, 4, 0, none, 0] },
  Nominee { name: "Fay", party: 2, choices: [0, 0, 1, 0, 1, 1] },
]

fn print_reasons(label: Str, questions: [Size]) {
  if questions.is_empty() { return }
  Console.print("   {label} {questions.map(question => topics[question]).join(", ")}")
}

fn print_ranking(town: Compass, voter: Voter) {
  ranking = town.rank(voter, Options { places: 3, reasons: 2 }) else {
    Console.print("Answer at least {town.questionnaire.min_answers} questions to see your matches.")
    return
  }

  for found in ranking.matches {
    name = nominees[found.candidate].name
    Console.print("{found.rank}. {name}, {found.score} of {ranking.best_possible} points")
    print_reasons("agrees on", found.reasons.agreements.map(reason => reason.question))
    print_reasons("differs on", found.reasons.disagreements.map(reason => reason.question))
    print_reasons("didn't answer on", found.reasons.unanswered.map(reason => reason.question))
  }
}

fn print_parties(by_party: Parties, voter: Voter) {
  ranking = by_party.rank(voter, PartyOptions { closest: 1, reasons: 2 }) else return

  Console.print("\nParties:")
  for found in ranking.matches {
    name = party_names[found.party]
    average = (F64(found.total) / F64(found.candidates)).to_fixed(1)
    Console.print("{found.rank}. {name}, {average} of {ranking.best_possible} points on average")
    closest = found.closest.map(member => nominees[member.candidate].name)
    Console.print("   closest: {closest.join(", ")}")
    print_reasons("agrees on", found.reasons.agreements.map(reason => reason.question))
    print_reasons("differs on", found.reasons.disagreements.map(reason => reason.question))
    print_reasons("is unclear on", found.reasons.unclear.map(reason => reason.question))
  }
}

fn percent(part: Int, whole: Int) -> Text { "{(100.0 * F64(part) / F64(whole)).to_fixed(0)}%" }

fn print_audit(town: Compass, voters: [Voter]) {
  Console.print("\nHow often a fence-sitter would be in the top 2:")
  for sitter in audit.fence_sitters(town, voters, 2) {
    trial = sitter.trial
    own = percent(trial.recommended, trial.voters)
    average = percent(trial.rivals_recommended, trial.voters * trial.rivals)
    verdict = if trial.is_favored() { "favored" } else { "not favored" }
    Console.print("   {sitter.tactic.name}: {own}, against {average} for the others ({verdict})")
  }

  Console.print("\nVoters whose top 2 would change without a question:")
  for sway in audit.question_sway(town, voters, 2) {
    Console.print("   {topics[sway.question]}: {sway.new_recommendations}")
  }
}

fn print_party_audit(by_party: Parties, voters: [Voter]) {
  report = audit.party_sway(by_party, voters)

  Console.print("\nVoters who put each party first:")
  for party, name in party_names {
    Console.print("   {name}: {percent(report.first[party], report.voters)}")
  }

  Console.print("\nA question hurts the parties that would gain first places without it:")
  for sway in report.sways {
    effects = List.filled_by(party_names.size, party => {
      effect(party_names[party], sway.gained[party] - sway.lost[party])
    })

    Console.print("   {topics[sway.question]}: {effects.join(", ")}")
  }
}

fn effect(name: Str, gain_without: Int) -> Text {
  if gain_without == 0 { return "makes no difference to {name}" }
  if gain_without > 0 {
    "hurts {name} by {gain_without}"
  } else {
    "helps {name} by {-gain_without}"
  }
}

fn main() {
  form = Questionnaire.new(Scale.by_distance(5), topics.size)
  town = Compass.new(form, nominees.map(nominee => Candidate { choices: nominee.choices }))
  answers: List<Answer?> = [
    Answer { choice: 4, weight: 2 },
    Answer { choice: 1 },
    Answer { choice: 4 },
    none,
    Answer { choice: 3 },
    Answer { choice: 3 },
  ]

  by_party = Parties.new(town, party_names.size, nominees.map(nominee => nominee.party))
  print_ranking(town, Voter { answers })
  print_parties(by_party, Voter { answers })

  voters = made_up.voters(town, Population { size: 10_000 })
  print_party_audit(by_party, voters)
  print_audit(town, voters)
}
