import ./helpers {
  SomePlaces, any_election, candidate_of, crowd_of, crowded_election, five_point,
  has_something_to_audit, in_one_part, voter_of,
}
import ./made_up { Population }
import ./test/plain { Election }

test "a trial counts what the voters would be shown" {
  compass = five_point(["00", "44", "11"])
  voters = [voter_of("00"), voter_of("22"), voter_of("33"), voter_of("--")]
  expect try_candidates(compass, [candidate_of("22")], voters, 2) == [
    Trial {
      voters: 3,
      rivals: 3,
      first: 2,
      rivals_first: 2,
      recommended: 2,
      rivals_recommended: 4,
      wins: 6,
      losses: 2,
    },
  ]
}

// Each voter copies one of these, and the middle is as near to them as the average candidate is.
const corners: [Str; 4] = ["0000", "4444", "0044", "4400"]

fn corner_voters() -> List<Voter> { corners.map(choices => voter_of(choices)) }

test "candidates who answered nothing don't make a fence-sitter favored" {
  var field = corners.map(candidate_of)
  (blanks, at) = (each(0, 1, 3), each(0..=4))
  for _ in 0..blanks { field.insert(at, candidate_of("----")) }

  compass = Compass.new(five_point(corners).questionnaire, field)
  found = fence_sitters(compass, corner_voters())
  expect not found.any(sitter => sitter.trial.is_favored())
  expect found == fence_sitters(five_point(corners), corner_voters())
  expect found[0].trial == Trial {
    voters: 4,
    rivals: 4,
    rivals_first: 4,
    recommended: 4,
    rivals_recommended: 16,
    wins: 4,
    losses: 4,
  }

  expect try_candidates(compass, [candidate_of("2222")], corner_voters()) == [found[0].trial]
}

test "voters who are made up with a blank candidate in the field can change the verdict" {
  (answering, padded) = (five_point(corners), five_point(corners + ["----"]))
  population = made_up.Population { size: 10_000, loyalty: 100 }
  voters = made_up.voters(answering, population)
  middle = fence_sitters(answering, voters)[0].trial
  expect (middle.wins, middle.losses, middle.is_favored()) == (17_950, 17_950, false)
  expect fence_sitters(padded, voters)[0].trial == middle

  again = fence_sitters(padded, made_up.voters(padded, population))[0].trial
  expect (again.wins, again.losses, again.is_favored()) == (20_451, 15_580, true)
}

test "one answer is enough to be a rival" {
  middle = fence_sitters(five_point(corners + ["0---"]), corner_voters())[0].trial
  expect (middle.rivals, middle.wins, middle.losses) == (5, 8, 4)
  expect middle.is_favored()
}

test "with no rival, trials fail as with no candidates, and questions are still audited" {
  compass = five_point(["----", "----"])
  voters = each(corner_voters(), [], [voter_of("9---")])
  expect fence_sitters(compass, voters) fails :no_candidates
  expect try_candidates(compass, [candidate_of("2222")], voters) fails :no_candidates
  expect try_candidates(compass, [candidate_of("2")], voters) fails BadCandidate { .. }
  expect question_sway(compass, corner_voters()) == List.filled_by(4, question => Sway { question })
}

// Each of three candidates is copied by `loyal` voters, and `undecided` more answer in the middle.
fn near_the_top(loyal: Size, undecided: Size, places: Places = 10) -> List<Trial> {
  voters = crowd_of([(loyal, "443"), (loyal, "434"), (loyal, "344"), (undecided, "222")])
  fence_sitters(five_point(["443", "434", "344"]), voters, places).map(found => found.trial)
}

// Whether it leads in first places, in recommendations and in wins.
fn leads(trial: Trial) -> (Bool, Bool, Bool) {
  (
    trial.is_first_more_than_average(),
    trial.is_recommended_more_than_average(),
    trial.is_ranked_above_average(),
  )
}

test "a fence-sitter who takes the most first places is favored, whatever the places" {
  expect near_the_top(18, 46, each(1, 2, 3, 4, 10))[0].is_favored()
}

test "first places alone can decide, and the rivals' are counted with the newcomer in the field" {
  trials = near_the_top(18, 46)
  (middle, silent) = (trials[0], trials[2])
  expect middle == Trial {
    voters: 100,
    rivals: 3,
    first: 46,
    rivals_first: 54,
    recommended: 100,
    rivals_recommended: 300,
    wins: 138,
    losses: 162,
  }

  expect leads(middle) == (true, false, false)
  expect (silent.first, silent.rivals_first) == (0, 192)
  expect not silent.is_favored()
}

test "a fair yes-or-no questionnaire favors no fence-sitter" {
  form = Questionnaire.new(Scale.by_distance(2), 2)
  compass = Compass.new(form, ["00", "01", "10", "11"].map(candidate_of))
  seed = each(0..100)
  found = fence_sitters(compass, made_up.voters(compass, made_up.Population { size: 10_000, seed }))
  if seed == 0 {
    below = found[0].trial
    expect (below.first, below.rivals_first) == (2954, 11_691)
    expect (below.wins, below.losses) == (13_318, 13_269)
  }

  expect not found.any(sitter => sitter.trial.is_favored())
}

test "a lead in first places has to be more than a tenth" {
  (at_the_line, over) = (near_the_top(20, 22)[0], near_the_top(20, 23)[0])
  expect (at_the_line.first, at_the_line.rivals_first) == (22, 60)
  expect not at_the_line.is_favored()
  expect (over.first, over.rivals_first) == (23, 60)
  expect over.is_favored()
}

test "a lead in recommendations has to be more than a tenth" {
  compass = five_point(["0", "0", "1", "4"])
  at_the_line = fence_sitters(compass, crowd_of([(29, "0"), (22, "4")]), 2)[0].trial
  expect (at_the_line.first, at_the_line.recommended, at_the_line.rivals_recommended) == (0, 22, 80)
  expect (at_the_line.wins, at_the_line.losses) == (95, 109)
  expect not at_the_line.is_favored()

  over = fence_sitters(compass, crowd_of([(29, "0"), (23, "4")]), 2)[0].trial
  expect (over.recommended, over.rivals_recommended, over.wins, over.losses) == (23, 81, 98, 110)
  expect over.is_favored() and leads(over) == (false, true, false)
}

test "a lead in wins has to be more than a tenth" {
  compass = five_point(["4"])
  at_the_line = fence_sitters(compass, crowd_of([(10, "4"), (11, "2")]))[0].trial
  expect (at_the_line.first, at_the_line.rivals_first) == (11, 10)
  expect (at_the_line.wins, at_the_line.losses) == (11, 10)
  expect not at_the_line.is_favored()

  over = fence_sitters(compass, crowd_of([(10, "4"), (12, "2")]))[0].trial
  expect over.is_favored() and leads(over) == (true, false, true)
}

test "being exactly average isn't being favored, and a clear lead in any one count is" {
  average = Trial {
    voters: 9,
    rivals: 4,
    first: 1,
    rivals_first: 4,
    recommended: 2,
    rivals_recommended: 8,
    wins: 5,
    losses: 5,
  }

  expect not average.is_favored()
  expect Trial { ..average, first: 2 }.is_favored()
  expect Trial { ..average, recommended: 3 }.is_favored()
  expect Trial { ..average, wins: 6 }.is_favored()
}

test "the margin is exact for the largest counts" {
  (tenth, most) = (Int.max_value() / 11, Int.max_value())
  at_the_line = Trial { voters: most, rivals: 1, wins: 11 * tenth, losses: 10 * tenth }
  expect not at_the_line.is_favored()
  expect Trial { ..at_the_line, wins: 11 * tenth + 1 }.is_favored()
  expect leads(Trial { voters: most, rivals: most, first: most, recommended: most })
    == (true, true, false)
}

fn favored_tactics(scale: Scale, field: [Str], loyalty: made_up.Percent) -> List<Tactic> {
  compass = Compass.new(Questionnaire.new(scale, field[0].size), field.map(candidate_of))
  voters = made_up.voters(compass, made_up.Population { size: 400, loyalty })
  fence_sitters(compass, voters, 1)
    .filter(found => found.trial.is_favored())
    .map(found => found.tactic)
}

test "scoring by distance favors the middle among polarized candidates, and another table doesn't" {
  field = ["00440044", "44004400", "04040404", "40404040"]
  expect favored_tactics(Scale.by_distance(5), field, 0) == [:always_middle]

  by_side = Scale.of_table([
    [4, 3, 0, 0, 0],
    [3, 4, 0, 0, 0],
    [1, 1, 2, 1, 1],
    [0, 0, 0, 4, 3],
    [0, 0, 0, 3, 4],
  ])

  expect favored_tactics(by_side, field, 0).is_empty()
}

test "a scale with no middle is tried on both sides of it" {
  field = ["00330033", "33003300", "03030303", "30303030"]
  expect favored_tactics(Scale.by_distance(4), field, 0) == [:just_below_middle, :just_above_middle]
}

test "each tactic gives its own answers" {
  odd = Questionnaire.new(Scale.by_distance(5), 3)
  expect fence_sitter(odd, :always_middle) == candidate_of("222")
  expect fence_sitter(odd, :middle_or_skip) == candidate_of("2-2")
  expect fence_sitter(odd, :skips_all) == candidate_of("---")

  even = Questionnaire.new(Scale.by_distance(4), 3)
  expect fence_sitter(even, :just_below_middle) == candidate_of("111")
  expect fence_sitter(even, :just_above_middle) == candidate_of("222")
  expect fence_sitter(even, :middle_or_skip) == candidate_of("1-1")
}

test "trials equal the plain version's" (seed: u32, places: SomePlaces, is_long: Bool) {
  election = in_one_part(any_election(seed, is_long))
  if not has_something_to_audit(election) or plain.rivals_in(election.field).is_empty() { return }

  compass = Compass.new(election.form, election.field)
  found = fence_sitters(compass, election.voters, places)
  for sitter in found {
    expect sitter.trial == plain.trial(election, fence_sitter(election.form, sitter.tactic), places)
    if sitter.tactic is :skips_all { expect not sitter.trial.is_favored() }
  }

  twin = election.field[0]
  expect try_candidates(compass, [twin], election.voters, places)
    == [plain.trial(election, twin, places)]
}

test "blank candidates change no trial" (seed: u32, places: SomePlaces, spots: List<u8>) {
  election = any_election(seed)
  var field = copy election.field
  blank = fence_sitter(election.form, :skips_all)
  for spot in spots { field.insert(spot % (field.size + 1), blank) }

  (without, padded) =
    (Compass.new(election.form, election.field), Compass.new(election.form, field))
  if plain.rivals_in(field).is_empty() {
    expect fence_sitters(padded, election.voters, places) fails :no_candidates
  } else if has_something_to_audit(election) {
    expect fence_sitters(padded, election.voters, places)
      == fence_sitters(without, election.voters, places)
  }
}

test "a rival who scores nothing is counted, and a blank candidate who ties with it isn't" {
  compass = five_point(["--", "4-", "--", "-0", "44"])
  election = plain.Election {
    form: compass.questionnaire,
    field: compass.candidates,
    voters: [voter_of(each("0-", "04", "44", "2-"))],
  }

  (newcomer, places) = (candidate_of(each("--", "4-", "22", "04")), each(1..=6))
  expect try_candidates(compass, [newcomer], election.voters, places)
    == [plain.trial(election, newcomer, places)]
}

test "trials add up over a large batch" {
  election = crowded_election()
  newcomer = candidate_of("2222")
  found = try_candidates(Compass.new(election.form, election.field), [newcomer], election.voters, 3)
  expect found == [plain.trial(election, newcomer, 3)]
}
