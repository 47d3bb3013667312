import random
import ./helpers { SomePlaces, any_election, candidate_of, five_point, voter_of }
import ./test/plain
import ./questionnaire { Answer }
import ./scale { Scale }

fn village() -> Compass { five_point(["4031", "1130", "314-", "2130", "4330", "3022"]) }
fn villager() -> Voter { voter_of("4130") }

// Each match as its candidate, its rank and its score, and then how many were ruled out.
fn outcome(shortlist: Shortlist?) -> (List<(Int, Int, Int)>, Int) {
  found = shortlist else panic("the voter has no ranking")
  (found.matches.map(m => (Int(m.candidate), Int(m.rank), Int(m.score))), found.ruled_out)
}

test "with no deal-breakers, nobody is ruled out" {
  found = village().shortlist(villager(), [])
  expect outcome(found)
    == ([(0, 1, 14), (3, 1, 14), (4, 1, 14), (1, 4, 13), (5, 5, 11), (2, 6, 10)], 0)
  expect found?.best_possible == 16
}

test "those on the other side or in the middle are ruled out, and the rest move up" {
  found = village().shortlist(villager(), [0]) else panic("no ranking")
  expect outcome(found) == ([(0, 1, 14), (4, 1, 14), (5, 3, 11), (2, 4, 10)], 2)
  expect found.best_possible == 16
  expect found.matches[2].reasons == Reasons {
    agreements: [Reason { question: 0, points: 3 }, Reason { question: 1, points: 3 }],
    disagreements: [Reason { question: 3, points: 2 }, Reason { question: 2, points: 1 }],
  }
}

test "the places are filled from further down, and the count is of the whole field" {
  expect outcome(village().shortlist(villager(), [0], Options { places: 3 }))
    == ([(0, 1, 14), (4, 1, 14), (5, 3, 11)], 2)
  expect outcome(village().shortlist(villager(), [0], Options { places: 1 }))
    == ([(0, 1, 14), (4, 1, 14)], 2)
}

test "the deal-breakers' order doesn't matter, and one given twice counts once" {
  found = village().shortlist(villager(), [1, 0, 1])
  expect outcome(found) == ([(0, 1, 14), (5, 2, 11), (2, 3, 10)], 3)
  expect found == village().shortlist(villager(), [0, 1])
}

test "only the middle agrees with the middle, and ruling everyone out leaves an empty ranking" {
  voter = voter_of("24--")
  expect outcome(village().shortlist(voter, [0])) == ([(3, 1, 5)], 5)
  expect village().shortlist(voter, [0])?.best_possible == 8
  expect village().shortlist(voter, [0, 1])
    == Shortlist { matches: [], best_possible: 8, ruled_out: 6 }
}

test "a candidate can't get past a deal-breaker by skipping it" {
  // Candidate 2 skipped question 3, and candidate 5 answered it in the middle.
  expect outcome(village().shortlist(villager(), [3]))
    == ([(0, 1, 14), (3, 1, 14), (4, 1, 14), (1, 4, 13)], 2)

  // Candidate 0 has the higher score either way.
  compass = five_point([each("0444", "-444"), "4000"])
  expect outcome(compass.shortlist(voter_of("4444"), [0])) == ([(1, 1, 4)], 1)
}

test "the first deal-breaker that the voter didn't answer is refused" {
  voter = voter_of("4-30")
  expect village().shortlist(voter, [0, 7, 1]) fails BadDealBreaker { question: 7 }
  expect village().shortlist(voter, [1, 7]) fails BadDealBreaker { question: 1 }
  expect village().shortlist(voter, [3, 4]) fails BadDealBreaker { question: 4 }
  expect village().shortlist(voter, [-1]) fails BadDealBreaker { question: -1 }
  expect "{BadDealBreaker { question: 7 }}"
    == "deal-breaker 7 isn't a question that the voter answered"
}

test "answers that don't fit are checked before the deal-breakers, and too few answers after" {
  expect village().shortlist(voter_of("4530"), [7]) fails BadAnswers.off_scale(1)
  expect village().shortlist(voter_of("413"), [7]) fails BadAnswers.wrong_size(3)
  expect village().shortlist(voter_of("4---"), [0]) is none
  expect village().shortlist(voter_of("4---"), [1]) fails BadDealBreaker { question: 1 }
}

test "a scale with no middle has two sides" {
  form = Questionnaire.new(Scale.by_distance(4), 1)
  compass = Compass.new(form, ["0", "1", "2", "3"].map(candidate_of))
  expect outcome(compass.shortlist(voter_of("2"), [0])) == ([(2, 1, 3), (3, 2, 2)], 2)
}

test "a slider's middle is one choice wide" {
  compass = Compass.new(Questionnaire.new(Scale.by_distance(101), 2), [
    Candidate { choices: [49, 100] },
    Candidate { choices: [51, 100] },
    Candidate { choices: [50, 0] },
  ])

  voter = Voter { answers: [Answer { choice: 50 }, Answer { choice: 100 }] }
  expect compass.scores(voter) == [199, 199, 100]
  expect compass.shortlist(voter, [0])?.best_possible == 200
  expect outcome(compass.shortlist(voter, [0])) == ([(2, 1, 100)], 2)
}

test "the scale's sides decide who is ruled out, even if its table rewards the other side" {
  form = Questionnaire.new(Scale.of_table([[0, 5], [5, 0]]), 2)
  compass = Compass.new(form, ["00", "10", "11"].map(candidate_of))
  expect compass.scores(voter_of("11")) == [10, 5, 0]
  expect outcome(compass.shortlist(voter_of("11"), [0])) == ([(1, 1, 5), (2, 2, 0)], 1)
}

test "ties stay whole in a large field" {
  compass = five_point(List.filled_by(2500, at => "4".repeat(29) + "{at % 5}").map(row => row[..]))
  voter = voter_of("4".repeat(30))
  first = List.filled_by(500, i => (5 * i + 4, 1, 120))
  second = List.filled_by(500, i => (5 * i + 3, 501, 119))
  expect outcome(compass.shortlist(voter, [29])) == (first, 1500)
  expect outcome(compass.shortlist(voter, [29], Options { places: 501 })) == (first + second, 1500)
}

test "a field with no candidates gives an empty ranking" {
  compass = Compass.new(Questionnaire.new(Scale.by_distance(5), 1), [])
  expect outcome(compass.shortlist(voter_of("4"), [0])) == ([], 0)
}

test "the default is ten places, and three reasons of each kind" {
  compass =
    five_point(List.filled_by(12, at => "4".repeat(12 - at) + "0".repeat(at)).map(row => row[..]))
  found = compass.shortlist(voter_of("4".repeat(12)), [0]) else panic("no ranking")
  expect found.matches.size == 10
  expect found.matches[9].reasons.disagreements.size == 3
}

// Up to three of the questions that the voter answered, in any order and perhaps with repeats.
fn any_deal_breakers(edit rng: random.Rng, voter: Voter) -> List<Int> {
  answered =
    List.filled_by(voter.answers.size, at => at).filter(at => voter.answers[at] is not none)
  if answered.is_empty() { return [] }
  List.filled_by(rng.below(4), _ => answered[rng.below(answered.size)])
}

test "shortlists equal the plain version's" (seed: u32, places: SomePlaces, is_long: Bool) {
  election = any_election(seed, is_long)
  compass = Compass.new(election.form, election.field)
  var rng = random.stream(seed, 1)
  for voter in election.voters {
    deal_breakers = any_deal_breakers(edit rng, voter)
    options = Options { places, reasons: rng.below(6) }
    expect compass.shortlist(voter, deal_breakers, options)
      == plain.shortlist(election.form, election.field, voter, deal_breakers, options)
  }
}

test "deal-breakers change no score or reason, and an empty list changes nothing" (seed: u32) {
  election = any_election(seed)
  compass = Compass.new(election.form, election.field)
  everyone = Options { places: election.field.size + 1 }
  var rng = random.stream(seed, 1)
  for voter in election.voters {
    expect compass.shortlist(voter, [])?.matches == compass.rank(voter)?.matches

    ranking = compass.rank(voter, everyone) else continue
    found = compass.shortlist(voter, any_deal_breakers(edit rng, voter)) else panic("no ranking")
    expect found.best_possible == ranking.best_possible
    for kept in found.matches {
      expect ranking.matches.any(usual => Match { ..usual, rank: kept.rank } == kept)
    }
  }
}

test "nobody gains by skipping a deal-breaker or another question" (seed: u32, who: u16) {
  election = any_election(seed)
  if election.field.is_empty() { return }

  (evader, voter) = (who % election.field.size, election.voters[0])
  var rng = random.stream(seed, 1), evasive = copy election.field
  deal_breakers = any_deal_breakers(edit rng, voter)
  skipped = deal_breakers.get(rng.below(2)) else rng.below(election.form.questions)
  evasive[evader].choices[skipped] = none
  before = Compass.new(election.form, election.field).shortlist(voter, deal_breakers) else return
  after =
    Compass.new(election.form, evasive).shortlist(voter, deal_breakers) else panic("no ranking")
  if after.matches.first_where(found => found.candidate == evader) is some(now) {
    expect before.matches.any(was => {
      was.candidate == evader and was.rank <= now.rank and was.score >= now.score
    })
  }
}
