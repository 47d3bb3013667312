import ./helpers { any_election, five_point, voter_of }
import ./scale { Scale }
import ./test/plain

test "made-up voters fit their questionnaire" (seed: u32, loyalty: Percent, max_weight: Weight) {
  election = any_election(seed)
  compass = Compass.new(election.form, election.field)
  batch = voters(compass, Population { size: 5, seed, loyalty, max_weight })
  expect batch.size == 5
  for voter in batch {
    expect election.form.check_voter(voter) succeeds
    expect voter.answers.all(entry => (entry?.weight else 1) <= max_weight)
  }
}

test "the voters depend on the seed, and not on the candidates' order" {
  batch = voters(five_point(["000", "4-4", "123"]), Population { size: 20 })
  reordered = five_point(["123", "000", "4-4"])
  expect voters(reordered, Population { size: 20 }) == batch
  expect voters(reordered, Population { size: 20, seed: 1 }) != batch
}

test "wholly loyal voters copy one candidate each" {
  population = Population { size: 40, loyalty: 100, skipping: 0, max_weight: 1 }
  batch = voters(five_point(["0123", "4444"]), population)
  expect Set.of(batch) == Set.of([voter_of("0123"), voter_of("4444")])
}

test "voters with no loyalty use the whole scale, and skip as often as asked" {
  batch = voters(five_point(["0000"]), Population { size: 1000, loyalty: 0, skipping: 25 })
  answers = batch.flat_map(voter => voter.answers.filter_map(entry => entry))
  expect 2900 < answers.size < 3100
  for choice in 0..5 {
    expect 520 < answers.count(answer => answer.choice == choice) < 680
  }

  for weight in 1..=3 {
    expect 900 < answers.count(answer => answer.weight == weight) < 1100
  }
}

test "made-up voters equal the plain version's" (seed: u32, size: u8, shape: Population) {
  election = any_election(seed)
  population = Population { ..shape, size: size % (3 * stream_lanes) }
  expect voters(Compass.new(election.form, election.field), population)
    == plain.voters(election.form, election.field, population)
}

test "they do so across the chunks that cores take, and on the longest scale" {
  form = Questionnaire.new(Scale.by_distance(256), 2)
  field = [Candidate { choices: [255, none] }, Candidate { choices: [0, 254] }]
  population = Population { size: 2 * voters_per_chunk + 1, max_weight: u8(each(1, 255)) }
  expect voters(Compass.new(form, field), population) == plain.voters(form, field, population)
}

test "they do so when a draw's low bits decide the answer" {
  // This seed was searched for. The second voter's choice is one more than the top 32 bits give.
  form = Questionnaire.new(Scale.by_distance(255), 1)
  population = Population { size: 3, seed: 58236053, skipping: 0 }
  expect voters(Compass.new(form, []), population) == plain.voters(form, [], population)
}

// That takes about one voter in a hundred thousand, so the tests above hardly ever get there.
test "a voter who has to be drawn again is the plain version's too" (seed: u32, shape: Population) {
  election = any_election(seed)
  population = Population { ..shape, size: 3 }
  field = election.field.map(leads_of).sorted()
  expect List.filled_by(3, at => one_voter(election.form, field, population, at))
    == plain.voters(election.form, election.field, population)
}
