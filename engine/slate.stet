// Treats a party's candidates as one. A score is a sum over the questions, so a party's total can
// be too, and then it takes no longer to work out for a large party than for a small one.
import ../questionnaire { Candidate, Questionnaire }
import ../scale { Choice, Scale }
import ./sheet { Sheet, table_size }

// A party that has candidates.
pub type Slate {
  pub readonly party: Size,
  pub readonly members: List<Size>,  // Their positions in the field, in order.
  questions: Size,
  choices: Size,
  // What they earn together before the weight, by question and then by the voter's choice.
  points: List<Int>,
}

// Returns a slate for each party that has candidates, in number order. The others take no room.
pub fn group(form: Questionnaire, field: [Candidate], party_of: [Int?]) -> List<Slate> {
  var members = Map<Int, List<Size>>()
  for candidate, entry in party_of {
    if entry is some(party) { members.get_or_insert(party, []).push(candidate) }
  }

  members.keys().sorted().map(party => Slate.new(form, field, party, members[party]))
}

fn Slate.new(
  form: Questionnaire,
  field: [Candidate],
  party: Size,
  take members: List<Size>,
) -> Slate {
  (questions, choices) = (form.questions, form.scale.choices)
  points = List.filled_by(table_size(questions, choices), cell => {
    joint_points(form.scale, field, members, cell / choices, u8(cell % choices))
  })

  Slate { party, members, questions, choices, points }
}

fn joint_points(
  scale: Scale,
  field: [Candidate],
  members: [Size],
  question: Size,
  mine: Choice,
) -> Int {
  members.sum(at => Int(scale.points(mine, field[at].choices[question])))
}

// What the candidates together earn on one question.
pub inline fn Slate.earned(self, sheet: Sheet, question: Size) -> Int {
  Int(sheet.weights[question]) * @points[question * @choices + sheet.choices[question]]
}

// The sum of the candidates' scores.
pub fn Slate.total(self, sheet: Sheet) -> Int {
  var total = 0
  for question in 0..@questions { total += @earned(sheet, question) }
  total
}
