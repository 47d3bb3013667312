// Times elections that are tiny or unusual, so that tuning for the usual one can't quietly slow
// them.
import compass { Compass, Options }
import compass/audit
import compass/made_up { Population }
import compass/questionnaire { QuestionCount, Questionnaire, Weight }
import compass/scale { ChoiceCount, Scale }
import ../test/fields { random_field }

data Shape {
  name: Text,
  choices: ChoiceCount = 5,
  questions: QuestionCount = 30,
  candidates: Size = 300,
  max_weight: Weight = 3,
  places: Size = 10,
  reasons: Size = 3,
  voters: Size = 20_000,
  repeats: Size = 1,
}

const shapes: List<Shape> = [
  Shape { name: "tiny", questions: 3, candidates: 2, voters: 1, repeats: 20_000 },
  Shape { name: "one voter", voters: 1, repeats: 2000 },
  Shape { name: "usual" },
  Shape { name: "60 questions", questions: 60 },
  Shape { name: "7 choices, weights to 10", choices: 7, max_weight: 10 },
  Shape { name: "11 choices", choices: 11 },
  Shape { name: "heavy weights", max_weight: 255 },
  Shape { name: "sliders", choices: 256, max_weight: 255 },
  Shape {
    name: "many ties",
    choices: 2,
    questions: 4,
    max_weight: 1,
    candidates: 2500,
    voters: 2000,
  },
  Shape { name: "everything listed", places: 300, reasons: 30, voters: 1000 },
  Shape { name: "5,000 questions", questions: 5000, voters: 200 },
  Shape { name: "100,000 candidates", candidates: 100_000, voters: 200 },
]

// Prints the time, and returns the last answer.
fn timed<T: Owned, E>(shape: Shape, edit line: Text, label: Str, work: fn() -> T fails E) -> T
    fails E {
  start = Clock.monotonic()
  var answer = work()
  for _ in 1..shape.repeats { answer = work() }
  line.add("  {label} {"{(Clock.monotonic() - start).ms()}".pad_start(4)}")
  answer
}

fn main() {
  for shape in shapes {
    var line = shape.name.pad_end(25)
    form = Questionnaire.new(Scale.by_distance(shape.choices), shape.questions)
    field = random_field(form, shape.candidates, 1)
    town = timed(shape, edit line, "new", () => Compass.new(copy form, copy field))
    population = Population { size: shape.voters, max_weight: shape.max_weight }
    voters = timed(shape, edit line, "voters", () => made_up.voters(town, population))
    options = Options { places: max(shape.places, 1), reasons: shape.reasons }
    scores = timed(shape, edit line, "scores", () => town.score_all(voters))
    rankings = timed(shape, edit line, "rank_all", () => town.rank_all(voters, options))
    first = timed(shape, edit line, "rank", () => town.rank(voters[0], options))
    sitters =
      timed(shape, edit line, "sitters", () => audit.fence_sitters(town, voters, options.places))
    sways = timed(shape, edit line, "sway", () => audit.question_sway(town, voters, options.places))
    Log.line("{line}")

    // Standard output is for comparing two builds.
    Console.print("{scores.map(row => row?.sum(score => Int(score)) else 0)} {sitters} {sways}")
    for ranking in [first] + rankings.first_items(500) {
      if ranking is some(found) { Console.print("{found}") }
    }
  }
}
