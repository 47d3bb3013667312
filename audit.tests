import random
import ./compass { parts }
import ./helpers {
  any_election, any_lineup, any_long_election, candidate_of, each_pair_of_kinds, five_point,
  in_one_part, largest_parties, parties_of, town, voter_a, voter_of,
}
import ./made_up { Population }
import ./test/plain { Election }
import ./test/plain_parties { Lineup }
import ./scale { Scale }

type SomePlaces = Int where 1 <= it <= 40

fn has_something_to_audit(election: Election) -> Bool {
  not election.field.is_empty()
    and election.voters.any(voter => election.form.has_enough_answers(voter))
}

test "a trial counts what the voters would be shown" {
  compass = five_point(["00", "44", "11"])
  voters = [voter_of("00"), voter_of("22"), voter_of("33"), voter_of("--")]
  expect try_candidates(compass, [candidate_of("22")], voters, 2) == [
    Trial {
      voters: 3,
      rivals: 3,
      first: 2,
      rivals_first: 2,
      recommended: 2,
      rivals_recommended: 4,
      wins: 6,
      losses: 2,
    },
  ]
}

// Each voter copies one of these, and the middle is as near to them as the average candidate is.
const corners: [Str; 4] = ["0000", "4444", "0044", "4400"]

fn corner_voters() -> List<Voter> { corners.map(choices => voter_of(choices)) }

test "candidates who answered nothing don't make a fence-sitter favored" {
  var field = corners.map(candidate_of)
  (blanks, at) = (each(0, 1, 3), each(0..=4))
  for _ in 0..blanks { field.insert(at, candidate_of("----")) }

  compass = Compass.new(five_point(corners).questionnaire, field)
  found = fence_sitters(compass, corner_voters())
  expect not found.any(sitter => sitter.trial.is_favored())
  expect found == fence_sitters(five_point(corners), corner_voters())
  expect found[0].trial == Trial {
    voters: 4,
    rivals: 4,
    rivals_first: 4,
    recommended: 4,
    rivals_recommended: 16,
    wins: 4,
    losses: 4,
  }

  expect try_candidates(compass, [candidate_of("2222")], corner_voters()) == [found[0].trial]
}

test "voters who are made up with a blank candidate in the field can change the verdict" {
  (answering, padded) = (five_point(corners), five_point(corners + ["----"]))
  population = Population { size: 10_000, loyalty: 100 }
  voters = made_up.voters(answering, population)
  middle = fence_sitters(answering, voters)[0].trial
  expect (middle.wins, middle.losses, middle.is_favored()) == (17_950, 17_950, false)
  expect fence_sitters(padded, voters)[0].trial == middle

  again = fence_sitters(padded, made_up.voters(padded, population))[0].trial
  expect (again.wins, again.losses, again.is_favored()) == (20_451, 15_580, true)
}

test "one answer is enough to be a rival" {
  middle = fence_sitters(five_point(corners + ["0---"]), corner_voters())[0].trial
  expect (middle.rivals, middle.wins, middle.losses) == (5, 8, 4)
  expect middle.is_favored()
}

test "with no rival, trials fail as with no candidates, and questions are still audited" {
  compass = five_point(["----", "----"])
  voters = each(corner_voters(), [], [voter_of("9---")])
  expect fence_sitters(compass, voters) fails :no_candidates
  expect try_candidates(compass, [candidate_of("2222")], voters) fails :no_candidates
  expect try_candidates(compass, [candidate_of("2")], voters) fails BadCandidate { .. }
  expect question_sway(compass, corner_voters()) == List.filled_by(4, question => Sway { question })
}

fn crowd_of(groups: [(Size, Str)]) -> List<Voter> {
  groups.flat_map(((size, choices)) => List.filled(size, voter_of(choices)))
}

// Each of three candidates is copied by `loyal` voters, and `undecided` more answer in the middle.
fn near_the_top(loyal: Size, undecided: Size, places: Places = 10) -> List<Trial> {
  voters = crowd_of([(loyal, "443"), (loyal, "434"), (loyal, "344"), (undecided, "222")])
  fence_sitters(five_point(["443", "434", "344"]), voters, places).map(found => found.trial)
}

// Whether it leads in first places, in recommendations and in wins.
fn leads(trial: Trial) -> (Bool, Bool, Bool) {
  (
    trial.is_first_more_than_average(),
    trial.is_recommended_more_than_average(),
    trial.is_ranked_above_average(),
  )
}

test "a fence-sitter who takes the most first places is favored, whatever the places" {
  expect near_the_top(18, 46, each(1, 2, 3, 4, 10))[0].is_favored()
}

test "first places alone can decide, and the rivals' are counted with the newcomer in the field" {
  trials = near_the_top(18, 46)
  (middle, silent) = (trials[0], trials[2])
  expect middle == Trial {
    voters: 100,
    rivals: 3,
    first: 46,
    rivals_first: 54,
    recommended: 100,
    rivals_recommended: 300,
    wins: 138,
    losses: 162,
  }

  expect leads(middle) == (true, false, false)
  expect (silent.first, silent.rivals_first) == (0, 192)
  expect not silent.is_favored()
}

test "a fair yes-or-no questionnaire favors no fence-sitter" {
  form = Questionnaire.new(Scale.by_distance(2), 2)
  compass = Compass.new(form, ["00", "01", "10", "11"].map(candidate_of))
  seed = each(0..100)
  found = fence_sitters(compass, made_up.voters(compass, Population { size: 10_000, seed }))
  if seed == 0 {
    below = found[0].trial
    expect (below.first, below.rivals_first) == (2954, 11_691)
    expect (below.wins, below.losses) == (13_318, 13_269)
  }

  expect not found.any(sitter => sitter.trial.is_favored())
}

test "a lead in first places has to be more than a tenth" {
  (at_the_line, over) = (near_the_top(20, 22)[0], near_the_top(20, 23)[0])
  expect (at_the_line.first, at_the_line.rivals_first) == (22, 60)
  expect not at_the_line.is_favored()
  expect (over.first, over.rivals_first) == (23, 60)
  expect over.is_favored()
}

test "a lead in recommendations has to be more than a tenth" {
  compass = five_point(["0", "0", "1", "4"])
  at_the_line = fence_sitters(compass, crowd_of([(29, "0"), (22, "4")]), 2)[0].trial
  expect (at_the_line.first, at_the_line.recommended, at_the_line.rivals_recommended) == (0, 22, 80)
  expect (at_the_line.wins, at_the_line.losses) == (95, 109)
  expect not at_the_line.is_favored()

  over = fence_sitters(compass, crowd_of([(29, "0"), (23, "4")]), 2)[0].trial
  expect (over.recommended, over.rivals_recommended, over.wins, over.losses) == (23, 81, 98, 110)
  expect over.is_favored() and leads(over) == (false, true, false)
}

test "a lead in wins has to be more than a tenth" {
  compass = five_point(["4"])
  at_the_line = fence_sitters(compass, crowd_of([(10, "4"), (11, "2")]))[0].trial
  expect (at_the_line.first, at_the_line.rivals_first) == (11, 10)
  expect (at_the_line.wins, at_the_line.losses) == (11, 10)
  expect not at_the_line.is_favored()

  over = fence_sitters(compass, crowd_of([(10, "4"), (12, "2")]))[0].trial
  expect over.is_favored() and leads(over) == (true, false, true)
}

test "being exactly average isn't being favored, and any advantage is" {
  average = Trial {
    voters: 9,
    rivals: 4,
    first: 1,
    rivals_first: 4,
    recommended: 2,
    rivals_recommended: 8,
    wins: 5,
    losses: 5,
  }

  expect not average.is_favored()
  expect Trial { ..average, first: 2 }.is_favored()
  expect Trial { ..average, recommended: 3 }.is_favored()
  expect Trial { ..average, wins: 6 }.is_favored()
}

test "the margin is exact for the largest counts" {
  (tenth, most) = (Int.max_value() / 11, Int.max_value())
  at_the_line = Trial { voters: most, rivals: 1, wins: 11 * tenth, losses: 10 * tenth }
  expect not at_the_line.is_favored()
  expect Trial { ..at_the_line, wins: 11 * tenth + 1 }.is_favored()
  expect leads(Trial { voters: most, rivals: most, first: most, recommended: most })
    == (true, true, false)
}

fn favored_tactics(scale: Scale, field: [Str], loyalty: made_up.Percent) -> List<Tactic> {
  compass = Compass.new(Questionnaire.new(scale, field[0].size), field.map(candidate_of))
  voters = made_up.voters(compass, Population { size: 400, loyalty })
  fence_sitters(compass, voters, 1)
    .filter(found => found.trial.is_favored())
    .map(found => found.tactic)
}

test "scoring by distance favors the middle among polarized candidates, and another table doesn't" {
  field = ["00440044", "44004400", "04040404", "40404040"]
  expect favored_tactics(Scale.by_distance(5), field, 0) == [:always_middle]

  by_side = Scale.of_table([
    [4, 3, 0, 0, 0],
    [3, 4, 0, 0, 0],
    [1, 1, 2, 1, 1],
    [0, 0, 0, 4, 3],
    [0, 0, 0, 3, 4],
  ])

  expect favored_tactics(by_side, field, 0).is_empty()
}

test "a scale with no middle is tried on both sides of it" {
  field = ["00330033", "33003300", "03030303", "30303030"]
  expect favored_tactics(Scale.by_distance(4), field, 0) == [:just_below_middle, :just_above_middle]
}

test "each tactic gives its own answers" {
  odd = Questionnaire.new(Scale.by_distance(5), 3)
  expect fence_sitter(odd, :always_middle) == candidate_of("222")
  expect fence_sitter(odd, :middle_or_skip) == candidate_of("2-2")
  expect fence_sitter(odd, :skips_all) == candidate_of("---")

  even = Questionnaire.new(Scale.by_distance(4), 3)
  expect fence_sitter(even, :just_below_middle) == candidate_of("111")
  expect fence_sitter(even, :just_above_middle) == candidate_of("222")
  expect fence_sitter(even, :middle_or_skip) == candidate_of("1-1")
}

test "an audit refuses bad input, and having nothing to count" {
  compass = five_point(["04"])
  nobody = Compass.new(compass.questionnaire, [])
  expect fence_sitters(nobody, [voter_of("04")]) fails :no_candidates
  expect fence_sitters(compass, []) fails :no_ranked_voters
  expect question_sway(nobody, [voter_of("04")]) fails :no_candidates
  expect question_sway(compass, [voter_of("9-")]) fails BadVoter { voter: 0, .. }
  expect fence_sitters(compass, [voter_of("--")]) fails :no_ranked_voters
  expect fence_sitters(compass, [voter_of("04"), voter_of("9-")]) fails BadVoter { voter: 1, .. }
  expect fence_sitters(compass, [voter_of("")]) fails BadVoter { voter: 0, problem: :wrong_size(0) }
  expect question_sway(compass, [voter_of("")]) fails BadVoter { voter: 0, problem: :wrong_size(0) }
  expect try_candidates(compass, [candidate_of("2")], [voter_of("04")]) fails BadCandidate { .. }
}

test "a refusal says why there's nothing to audit" {
  expect "{NothingToAudit.no_candidates}" == "there are no candidates to audit"
  expect "{NothingToAudit.no_ranked_voters}" == "none of the voters has enough answers to be ranked"
}

test "trials equal the plain version's" (seed: u32, places: SomePlaces, is_long: Bool) {
  election = in_one_part(if is_long { any_long_election(seed) } else { any_election(seed) })
  if not has_something_to_audit(election) or plain.rivals_in(election.field).is_empty() { return }

  compass = Compass.new(election.form, election.field)
  found = fence_sitters(compass, election.voters, places)
  for sitter in found {
    expect sitter.trial == plain.trial(election, fence_sitter(election.form, sitter.tactic), places)
    if sitter.tactic is :skips_all { expect not sitter.trial.is_favored() }
  }

  twin = election.field[0]
  expect try_candidates(compass, [twin], election.voters, places)
    == [plain.trial(election, twin, places)]
}

test "blank candidates change no trial" (seed: u32, places: SomePlaces, spots: List<u8>) {
  election = any_election(seed)
  var field = copy election.field
  blank = fence_sitter(election.form, :skips_all)
  for spot in spots { field.insert(spot % (field.size + 1), blank) }

  (without, padded) =
    (Compass.new(election.form, election.field), Compass.new(election.form, field))
  if plain.rivals_in(field).is_empty() {
    expect fence_sitters(padded, election.voters, places) fails :no_candidates
  } else if has_something_to_audit(election) {
    expect fence_sitters(padded, election.voters, places)
      == fence_sitters(without, election.voters, places)
  }
}

test "a rival who scores nothing is counted, and a blank candidate who ties with it isn't" {
  compass = five_point(["--", "4-", "--", "-0", "44"])
  election = Election {
    form: compass.questionnaire,
    field: compass.candidates,
    voters: [voter_of(each("0-", "04", "44", "2-"))],
  }

  (newcomer, places) = (candidate_of(each("--", "4-", "22", "04")), each(1..=6))
  expect try_candidates(compass, [newcomer], election.voters, places)
    == [plain.trial(election, newcomer, places)]
}

// More voters than parts, so that each part adds up several.
fn crowded_election() -> Election {
  compass = five_point(["0044", "44-0", "0404", "1313", "3-31", "0044", "2104"])
  voters = made_up.voters(compass, Population { size: 3 * parts + 1, skipping: 30 })
  Election { form: compass.questionnaire, field: compass.candidates, voters }
}

test "trials add up over a large batch" {
  election = crowded_election()
  newcomer = candidate_of("2222")
  found = try_candidates(Compass.new(election.form, election.field), [newcomer], election.voters, 3)
  expect found == [plain.trial(election, newcomer, 3)]
}

test "the question that decides the winner comes first, and one that all agree on sways nothing" {
  compass = five_point(["210", "204"])
  expect question_sway(compass, [voter_of("214"), voter_of("21-"), voter_of("--4")], 1) == [
    Sway { question: 2, new_first: 1, new_recommendations: 1, dropped: 1, added: 1 },
    Sway { question: 0, unranked: 1 },
    Sway { question: 1, unranked: 1 },
  ]
}

test "the question that decides the winner comes first when everyone is recommended anyway" {
  // There are fewer candidates than places, so nobody can be dropped or added.
  expect question_sway(five_point(["2220", "2224"]), [voter_of("2220"), voter_of("-22-")]) == [
    Sway { question: 3, new_first: 1 },
    Sway { question: 1, unranked: 1 },
    Sway { question: 2, unranked: 1 },
    Sway { question: 0 },
  ]
}

test "a question that decides for voters with no answer to spare shows only in unranked" {
  voters = crowd_of([(99, "40--"), (1, "-000")])
  expect question_sway(five_point(["4000", "0040"]), voters, 1) == [
    Sway { question: 2, new_first: 1, new_recommendations: 1, added: 1 },
    Sway { question: 0, unranked: 99 },
    Sway { question: 1, unranked: 99 },
    Sway { question: 3 },
  ]
}

test "if all questions have to be answered, removing one doesn't take every ranking away" {
  form = Questionnaire { scale: Scale.by_distance(5), questions: 2, min_answers: 2 }
  compass = Compass.new(form, [candidate_of("00"), candidate_of("04")])
  expect question_sway(compass, [voter_of("00")], 1)
    == [Sway { question: 1, new_first: 1, new_recommendations: 1, added: 1 }, Sway { question: 0 }]
}

test "removing the only question leaves nobody ranked" {
  expect question_sway(five_point(["0"]), [voter_of("0")]) == [Sway { question: 0, unranked: 1 }]
}

test "sways equal the plain version's" (seed: u32, places: SomePlaces, is_long: Bool) {
  election = in_one_part(if is_long { any_long_election(seed) } else { any_election(seed) })
  if not has_something_to_audit(election) { return }

  compass = Compass.new(election.form, election.field)
  expect question_sway(compass, election.voters, places) == plain.sways(election, places)
}

test "sways are exact when more candidates move than a byte can count" {
  size = each(254, 255, 256, 600)
  compass = five_point(List<Str>.filled(size, "01") + ["10", "00"])
  election = Election {
    form: compass.questionnaire,
    field: compass.candidates,
    voters: [voter_of("00")],
  }

  places = each(1, 2, 256)
  expect question_sway(compass, election.voters, places) == plain.sways(election, places)
}

test "sways add up over a large batch" {
  election = crowded_election()
  compass = Compass.new(election.form, election.field)
  expect question_sway(compass, election.voters, 3) == plain.sways(election, 3)
}

test "what a voter adds to an audit doesn't depend on who came before" {
  election = each_pair_of_kinds()
  if not has_something_to_audit(election) { return }

  compass = Compass.new(election.form, election.field)
  (newcomer, places) = (candidate_of("00440-44"), each(1, 3))
  expect try_candidates(compass, [newcomer], election.voters, places)
    == [plain.trial(election, newcomer, places)]
  expect question_sway(compass, election.voters, places) == plain.sways(election, places)
}

// The audits aren't proved never to panic, so these try the edges of the lanes that they count in.
test "sways are exact on both sides of the limit for counting in bytes" {
  // A lane has to hold three margins and the winner's lead. A margin is the heaviest weight here.
  (margin, lead) = (u8(each(63, 64, 65, 84, 85)), u8(each(1, 2, 3, 61, 62, 63)))
  form = Questionnaire { scale: Scale.by_distance(2), questions: 4, min_answers: 1 }
  field = ["0000", "0001", "1001", "0101", "1100", "1111"].map(candidate_of)
  election = Election { form, field, voters: [voter_of("0000", [margin, margin, 1, lead])] }
  places = each(1, 2, 3, 6)
  expect question_sway(Compass.new(form, field), election.voters, places)
    == plain.sways(election, places)
}

test "the audits are exact at the largest possible score" {
  form = Questionnaire.new(Scale.of_table([[255, 0], [0, 255]]), 65_535)
  ideal = Candidate { choices: List<u8?>.filled(65_535, 1) }
  var close = copy ideal
  close.choices[65_534] = 0
  compass = Compass.new(form, [ideal, close])
  voters = [Voter { answers: List<Answer?>.filled(65_535, Answer { choice: 1, weight: 255 }) }]
  expect try_candidates(compass, [ideal], voters, 1) == [
    Trial {
      voters: 1,
      rivals: 2,
      first: 1,
      rivals_first: 1,
      recommended: 1,
      rivals_recommended: 1,
      wins: 1,
    },
  ]
  expect question_sway(compass, voters, 1).first_items(2) == [
    Sway { question: 65_534, new_first: 1, new_recommendations: 1, added: 1 },
    Sway { question: 0 },
  ]
}

test "the party audit counts first places, and what each party gains and loses" {
  voters = [voter_a()] + ["04-", "300", "4--", "134", "440"].map(choices => voter_of(choices))
  expect party_sway(town(), voters) == PartyAudit {
    voters: 5,
    first: [1, 3, 1, 0],
    sways: [
      PartySway { question: 2, gained: [2, 0, 0, 0], lost: [0, 1, 1, 0] },
      PartySway { question: 0, unranked: 1, gained: [1, 0, 0, 0], lost: [0, 1, 0, 0] },
      PartySway { question: 1, unranked: 1, gained: [0, 0, 1, 0], lost: [0, 1, 0, 0] },
    ],
  }
}

test "a question that's asked twice can show no sway" {
  parties = Parties.new(five_point(["444", "000"]), 2, [0, 1])
  expect party_sway(parties, crowd_of([(99, "442"), (1, "224")])) == PartyAudit {
    voters: 100,
    first: [100, 0],
    sways: [
      PartySway { question: 2, gained: [0, 1], lost: [0, 0] },
      PartySway { question: 0, gained: [0, 0], lost: [0, 0] },
      PartySway { question: 1, gained: [0, 0], lost: [0, 0] },
    ],
  }
}

// The README warns of this, and tells editors where to look.
test "the party audit's first places show that the average favors a party of one" {
  var rng = random.new(1), first = List.filled(5, 0)
  form = Questionnaire.new(Scale.by_distance(5), 30)
  party_of: List<Int?> = List.filled_by(401, at => at.ceil_div(100))
  for seed in 0..40 {
    lines = List.filled_by(5, _ => List.filled_by(30, _ => rng.below(5)))
    field = List.filled_by(party_of.size, at => {
      choices: List<u8?> =
        lines[at.ceil_div(100)].map(line => u8(if rng.chance(0.5) { line } else { rng.below(5) }))
      Candidate { choices }
    })

    parties = Parties.new(Compass.new(copy form, field), 5, copy party_of)
    voters = made_up.voters(parties.compass, Population { size: 100, seed, loyalty: 0 })
    for party, count in party_sway(parties, voters).first { first[party] += count }
  }

  expect first[1..].all(large => 2 * first[0] > 3 * large)
}

test "questions go by one party's difference either way, then by all moves, then in order" {
  var sways: List<PartySway> = [
    PartySway { question: 0, gained: [0, 0, 0], lost: [0, 0, 0] },
    PartySway { question: 1, unranked: 9, gained: [0, 0, 0], lost: [0, 0, 0] },
    PartySway { question: 2, gained: [9, 9, 0], lost: [9, 9, 0] },
    PartySway { question: 3, gained: [2, 0, 0], lost: [0, 1, 1] },
    PartySway { question: 4, gained: [2, 2, 0], lost: [0, 2, 2] },
    PartySway { question: 5, gained: [0, 0, 0], lost: [0, 0, 3] },
  ]

  sort_by_difference(edit sways)
  expect sways.map(sway => sway.question) == [5, 4, 3, 2, 0, 1]
}

test "the party audit refuses bad input, and having nothing to count" {
  bad = [voter_a(), voter_of("453"), voter_of("41")]
  expect party_sway(town(), bad) fails BadVoter { voter: 1, problem: :off_scale(1) }
  expect party_sway(town(), [voter_of("4--")]) fails :no_ranked_voters
  expect party_sway(town(), []) fails :no_ranked_voters
  expect party_sway(town(), [voter_of("9--")]) fails BadVoter { voter: 0, .. }

  independents = Parties.new(town().compass, 4, List<Int?>.filled(7, none))
  expect party_sway(independents, [voter_a()]) fails NoPartyCandidates {}
  expect party_sway(independents, bad) fails NoPartyCandidates {}
  expect party_sway(independents, []) fails NoPartyCandidates {}
  expect "{NoPartyCandidates {}}" == "no party has a candidate to audit"
}

test "the party audit keeps the minimum number of answers as the other one does" {
  form = Questionnaire { scale: Scale.by_distance(5), questions: 2, min_answers: 2 }
  parties = Parties.new(Compass.new(form, ["00", "04"].map(candidate_of)), 2, [0, 1])
  expect party_sway(parties, [voter_of("00")]).sways[0]
    == PartySway { question: 1, gained: [0, 1], lost: [0, 0] }
  expect party_sway(Parties.new(five_point(["0"]), 1, [0]), [voter_of("0")]).sways
    == [PartySway { question: 0, unranked: 1, gained: [0], lost: [0] }]
}

test "the party audit equals the plain version's" (seed: u32, is_long: Bool) {
  election = in_one_part(if is_long { any_long_election(seed) } else { any_election(seed) })
  lineup = any_lineup(seed, election.field.size)
  if not has_something_to_audit(election) or lineup.party_of.all(entry => entry is none) { return }

  expect party_sway(parties_of(election, lineup), election.voters)
    == plain_parties.audit_of(election, lineup)
}

test "the party audit adds up over a large batch" {
  election = crowded_election()
  lineup = Lineup { count: each(4, 9), party_of: [3, 0, 0, 1, 1, none, 1] }
  expect party_sway(parties_of(election, lineup), election.voters)
    == plain_parties.audit_of(election, lineup)
}

test "the party audit is exact at the largest possible totals" {
  (parties, voter) = largest_parties()
  found = party_sway(parties, [voter])
  expect found.first == [0, 1]
  expect found.sways.first_items(2) == [
    PartySway { question: 0, gained: [1, 0], lost: [0, 0] },
    PartySway { question: 1, gained: [0, 0], lost: [0, 0] },
  ]
}
