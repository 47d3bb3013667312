// Short ways to write answers in tests, and whole elections that are drawn from a seed.
import random
import ./compass { Compass, parts }
import ./made_up { Population }
import ./parties { Parties }
import ./questionnaire { Answer, Candidate, QuestionCount, Questionnaire, Voter }
import ./scale { Scale }
import ./test/plain { Election }
import ./test/plain_parties { Lineup }

pub type SomePlaces = Int where 1 <= it <= 40
pub type FewReasons = Int where 0 <= it <= 9

// Each character is a question: a digit, or "-" for a skip.
pub fn candidate_of(choices: Str) -> Candidate {
  Candidate { choices: choices.bytes.map(digit => if digit == '-' { none } else { digit - '0' }) }
}

// Questions beyond the end of `weights` have a weight of 1.
pub fn voter_of(choices: Str, weights: [u8] = []) -> Voter {
  var answers = List<Answer?>()
  for question, entry in candidate_of(choices).choices {
    answers.push(entry.map(choice => Answer { choice, weight: weights.get(question) else 1 }))
  }

  Voter { answers }
}

// A compass on a five-point scale, where a voter has to answer half of the questions.
pub fn five_point(field: [Str]) -> Compass {
  Compass.new(Questionnaire.new(Scale.by_distance(5), field[0].size), field.map(candidate_of))
}

// A batch gives each of its parts fresh buffers. So this adds voters who skip everything, until the
// election's own are all in the first part, and each gets the buffers that the one before it left.
pub fn in_one_part(election: Election) -> Election {
  blank = Voter { answers: List<Answer?>.filled(election.form.questions, none) }
  padding = List.filled((parts - 1) * election.voters.size, blank)
  Election { ..election, voters: election.voters + padding }
}

// A voter for each way of scoring, on a five-point scale with eight questions.
fn voters_of_each_kind() -> List<Voter> {
  [
    voter_of("01234012"),                                     // The scores fit in bytes.
    voter_of("4-3-2-0-", [2, 1, 3]),                          // So do these, with skips.
    voter_of("00440044", List.filled(8, u8(9))),              // Bytes are tried, and fill up.
    voter_of("13131313", List.filled(8, u8(9))),              // Bytes are tried, and are enough.
    voter_of("44004400", List.filled(8, u8(15))),             // They're added up in runs of bytes.
    voter_of("04040404", [255, 1, 200, 16, 255, 255, 3, 9]),  // They need the general code.
    voter_of("2------4", [255]),                              // There are too few answers.
  ]
}

// Two of those voters in a row, for every choice of the two.
pub fn each_pair_of_kinds() -> Election {
  compass = five_point(["00440044", "44004400", "0404-404", "22222222", "01234012", "3-1-3-1-"])
  kinds = voters_of_each_kind()
  voters = [kinds[each(0..kinds.size)], kinds[each(0..kinds.size)]]
  in_one_part(Election { form: compass.questionnaire, field: compass.candidates, voters })
}

pub fn has_something_to_audit(election: Election) -> Bool {
  not election.field.is_empty()
    and election.voters.any(voter => election.form.has_enough_answers(voter))
}

pub fn crowd_of(groups: [(Size, Str)]) -> List<Voter> {
  groups.flat_map(((size, choices)) => List.filled(size, voter_of(choices)))
}

// More voters than parts, so that each part adds up several.
pub fn crowded_election() -> Election {
  compass = five_point(["0044", "44-0", "0404", "1313", "3-31", "0044", "2104"])
  voters = made_up.voters(compass, Population { size: 3 * parts + 1, skipping: 30 })
  Election { form: compass.questionnaire, field: compass.candidates, voters }
}

// Short scales make ties, and heavy weights with large points overflow 8 or 16 bits. The fields'
// sizes lie on both sides of a vector's width and of a tile's. A long election has fewer candidates
// and more questions, and there it's their number that lies on both sides of a vector's width.
pub fn any_election(seed: u32, is_long: Bool = false) -> Election {
  var rng = random.new(seed)
  if is_long {
    questions = pick(edit rng, [15, 30, 31, 32, 33, 50, 65, 127, 128])
    size = pick(edit rng, [1, 2, 7, 17, 24])
    election_of(edit rng, questions, size)
  } else {
    questions = rng.between(1, 8)
    size = pick(edit rng, [0, 1, 2, 3, 5, 9, 20, 31, 32, 33, 64, 70, 127, 128, 129, 260])
    election_of(edit rng, questions, size)
  }
}

fn election_of(edit rng: random.Rng, questions: QuestionCount, size: Size) -> Election {
  choices = pick(edit rng, [2, 3, 4, 5, 7, 8, 11])
  scale = if rng.chance(0.5) { Scale.by_distance(choices) } else { any_scale(edit rng, choices) }
  form = Questionnaire { scale, questions, min_answers: rng.between(1, questions) }
  field = List.filled_by(size, _ => any_candidate(edit rng, form))
  voters = List.filled_by(4, _ => {
    max_weight = pick(edit rng, [1, 3, 16, 255])
    answers = any_candidate(edit rng, form).choices.map(entry => {
      entry.map(choice => Answer { choice, weight: u8(rng.between(1, max_weight)) })
    })

    Voter { answers }
  })

  Election { form, field, voters }
}

fn any_scale(edit rng: random.Rng, choices: Size) -> Scale {
  top = pick(edit rng, [0, 2, 15, 16, 255])
  rows = List.filled_by(choices, _ => List.filled_by(choices, _ => u8(rng.between(0, top))))
  Scale.of_table(rows) catch _ { panic("the table is square") }
}

fn any_candidate(edit rng: random.Rng, form: Questionnaire) -> Candidate {
  choices: List<u8?> = List.filled_by(form.questions, _ => {
    if rng.chance(0.15) { none } else { u8(rng.below(form.scale.choices)) }
  })

  Candidate { choices }
}

fn pick(edit rng: random.Rng, options: [Int]) -> Int { options[rng.below(options.size)] }

// The town that the parties are tried on. Candidate 4 is an independent, and party 3 has nobody.
pub fn town(field: [Str] = town_field) -> Parties {
  Parties.new(five_point(field), 4, [0, 0, 1, 2, none, 0, 2])
}

const town_field: [Str; 7] = ["403", "41-", "041", "302", "413", "233", "4-0"]

pub fn town_voter() -> Voter { voter_of("413", [2]) }

// Few parties make large ones, and many make ties and parties that have nobody.
pub fn any_lineup(seed: u32, candidates: Size) -> Lineup {
  var rng = random.stream(seed, 1)
  count = pick(edit rng, [1, 2, 3, 5, 12, 40])
  party_of: List<Int?> =
    List.filled_by(candidates, _ => if rng.chance(0.15) { none } else { rng.below(count) })
  Lineup { count, party_of }
}

pub fn parties_of(election: Election, lineup: Lineup) -> Parties {
  Parties.new(Compass.new(election.form, election.field), lineup.count, lineup.party_of)
}

// The most questions, each worth the most that one can be to this voter. There's a candidate for
// each entry of `mistakes`, who gets only that question wrong, if any.
pub fn largest_election(mistakes: [Size?]) -> (Compass, Voter) {
  form = Questionnaire.new(Scale.of_table([[255, 0], [0, 255]]), 65_535)
  field = mistakes.map(wrong => {
    Candidate { choices: List<u8?>.filled_by(form.questions, question => u8(question != wrong)) }
  })

  answers = List<Answer?>.filled(form.questions, Answer { choice: 1, weight: 255 })
  (Compass.new(form, field), Voter { answers })
}

pub fn largest_parties() -> (Parties, Voter) {
  (compass, voter) = largest_election([none, none, none, 0])
  (Parties.new(compass, 2, [1, 1, 0, 0]), voter)
}
