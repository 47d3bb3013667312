// Compares the package with the plain version on elections of real size, and at the limits.
import compass { BadVoter, Compass, Options }
import random
import compass/audit
import compass/made_up { Population }
import compass/parties { Parties, PartyOptions }
import compass/questionnaire { Answer, Candidate, QuestionCount, Questionnaire, Voter, Weight }
import compass/scale { ChoiceCount, Scale }
import ./fields { random_field }
import ./plain { Election, listed }
import ./plain_parties { Lineup }

data Shape { choices: ChoiceCount, questions: QuestionCount, candidates: Size, max_weight: Weight }
data Mismatch { what: Text }

fn election_of(shape: Shape, voter_count: Size) -> Election {
  form = Questionnaire.new(Scale.by_distance(shape.choices), shape.questions)
  field = random_field(form, shape.candidates, 7)
  population = Population { size: voter_count, max_weight: shape.max_weight }
  Election { form, field, voters: made_up.voters(Compass.new(form, field), population) }
}

fn check(is_same: Bool, what: Str) {
  if not is_same { fail Mismatch { what } }
}

fn check_rankings(election: Election) {
  tested = Compass.new(election.form, election.field)
  all_scores = tested.score_all(election.voters)
  rankings = tested.rank_all(election.voters, Options { places: 10, reasons: 3 })
  for at, voter in election.voters {
    scores = plain.scores(election.form, election.field, voter) else panic("too few answers")
    check(all_scores[at].map(row => row.map(score => Int(score))) == scores, "scores")

    ranks = plain.ranks(scores)
    expected =
      plain.recommended(scores, 10).map(candidate => (ranks[candidate], candidate)).sorted()
    ranking = rankings[at] else fail Mismatch { what: "a missing ranking" }
    check(
      ranking.matches.map(found => (Int(found.rank), Int(found.candidate))) == expected,
      "ranks",
    )

    why = ranking.matches[0].reasons
    (agreements, disagreements, unanswered) =
      plain.reasons(election.form, voter, election.field[ranking.matches[0].candidate])
    check(listed(why.agreements) == agreements.first_items(3), "agreements")
    check(listed(why.disagreements) == disagreements.first_items(3), "disagreements")
    check(listed(why.unanswered) == unanswered.first_items(3), "unanswered questions")
  }
}

// The voters have from none to three deal-breakers.
fn check_shortlists(election: Election) {
  tested = Compass.new(election.form, election.field)
  for at, voter in election.voters {
    answered = List
      .filled_by(voter.answers.size, question => question)
      .filter(question => voter.answers[question] is not none)
    deal_breakers = answered.last_items(at % 4)
    expected = plain.shortlist(election.form, election.field, voter, deal_breakers, Options {})
    check(tested.shortlist(voter, deal_breakers) == expected, "shortlists")
  }
}

// Every question is a deal-breaker many times over, and the last one alone rules anybody out.
fn check_most_deal_breakers() {
  form = Questionnaire.new(Scale.by_distance(5), 65_535)
  var field = List.filled(40, Candidate { choices: List<u8?>.filled(form.questions, 4) })
  for at in 0..field.size { field[at].choices[form.questions - 1] = u8(at % 5) }
  voter = Voter { answers: List<Answer?>.filled(form.questions, Answer { choice: 4, weight: 255 }) }
  deal_breakers = List.filled_by(16 * form.questions, at => at % form.questions)
  found = Compass.new(form, field).shortlist(voter, deal_breakers)
  check(found?.ruled_out == 24 and found?.matches.size == 16, "the most deal-breakers")
}

fn check_audit(election: Election) {
  tested = Compass.new(election.form, election.field)
  twin = election.field[0]
  trials = audit.try_candidates(tested, [twin], election.voters)
  check(trials == [plain.trial(election, twin, 10)], "trials")
  check(audit.question_sway(tested, election.voters) == plain.sways(election, 10), "sways")
}

// Every seventh candidate answered nothing. With a place for everyone, voters are shown them too.
fn check_blank_candidates(election: Election) {
  var padded = copy election
  for at in 0..padded.field.size by 7 {
    padded.field[at].choices = List<u8?>.filled(padded.form.questions, none)
  }

  tested = Compass.new(padded.form, padded.field)
  twins = padded.field[1..2]
  for places in [10, padded.field.size] {
    trials = audit.try_candidates(tested, twins, padded.voters, places)
    check(trials == [plain.trial(padded, twins[0], places)], "trials with blank candidates")
  }
}

// The parties are of very different sizes, and the last has nobody.
fn lineup_of(election: Election) -> Lineup {
  var rng = random.new(8)
  party_of: List<Int?> = election.field.map(_ => {
    if rng.chance(0.05) { none } else { rng.below(1 + rng.below(10)) }
  })

  Lineup { count: 11, party_of }
}

fn parties_of(election: Election) -> Parties {
  lineup = lineup_of(election)
  Parties.new(Compass.new(election.form, election.field), lineup.count, lineup.party_of)
}

fn check_party_rankings(election: Election) {
  lineup = lineup_of(election)
  expected = election.voters.map(voter => {
    plain_parties.ranking(election.form, election.field, lineup, voter, PartyOptions {})
  })

  check(parties_of(election).rank_all(election.voters) == expected, "parties")
}

fn check_party_audit(election: Election) {
  expected = plain_parties.audit_of(election, lineup_of(election))
  check(audit.party_sway(parties_of(election), election.voters) == expected, "the party audit")
}

// Only a built program shares a batch among threads, where a later part can fail first.
fn check_large_batch(shape: Shape) {
  election = election_of(shape, 0)
  tested = Compass.new(election.form, election.field)
  population = Population { size: 5000, max_weight: shape.max_weight }
  var voters = made_up.voters(tested, population)
  check(voters == plain.voters(election.form, election.field, population), "made-up voters")
  check(tested.rank_all(voters) == voters.map(voter => tested.rank(voter)), "a batch's rankings")

  by_party = parties_of(election)
  rankings = voters.map(voter => by_party.rank(voter))
  check(by_party.rank_all(voters) == rankings, "a batch's parties")
  firsts = List.filled_by(by_party.count, party => {
    rankings.filter_map(ranking => ranking).count(ranking => {
      ranking.matches.any(found => found.party == party and found.rank == 1)
    })
  })

  check(audit.party_sway(by_party, voters).first == firsts, "a batch's first parties")

  first = 1263  // The last voter of a part.
  for at in first..voters.size { voters[at].answers.clear() }
  check(at_fault(() => tested.score_all(voters).size) == first, "the fault in scores")
  check(at_fault(() => tested.rank_all(voters).size) == first, "the fault in rankings")
  check(at_fault(() => audit.fence_sitters(tested, voters).size) == first, "the fault in trials")
  check(at_fault(() => audit.question_sway(tested, voters).size) == first, "the fault in sways")
  check(at_fault(() => by_party.rank_all(voters).size) == first, "the fault in parties")
  check(
    at_fault(() => audit.party_sway(by_party, voters).first.size) == first,
    "the fault in the party audit",
  )
}

fn at_fault<E>(call: fn() -> Size fails BadVoter | E) -> Size? fails E {
  _ = call() catch BadVoter { voter, .. } { return voter }
  none
}

fn main() {
  nation = Shape { choices: 5, questions: 30, candidates: 2500, max_weight: 3 }
  sliders = Shape { choices: 256, questions: 40, candidates: 300, max_weight: 255 }
  check_rankings(election_of(nation, 100))
  check_audit(election_of(nation, 2))
  check_large_batch(nation)

  // Its scores don't fit in bytes, and its questions take two blocks.
  longer = Shape { choices: 7, questions: 60, candidates: 200, max_weight: 10 }
  check_rankings(election_of(longer, 100))
  check_audit(election_of(longer, 10))

  check_rankings(election_of(sliders, 100))
  check_audit(election_of(sliders, 20))
  check_rankings(
    election_of(Shape { ..nation, questions: 65_535, candidates: 40, max_weight: 255 }, 3)
  )

  check_most_deal_breakers()
  for shape in [nation, longer, sliders] {
    check_blank_candidates(election_of(shape, 20))
    check_shortlists(election_of(shape, 100))
    check_party_rankings(election_of(shape, 100))
    check_party_audit(election_of(shape, 100))
  }

  check_party_rankings(
    election_of(Shape { ..nation, questions: 65_535, candidates: 40, max_weight: 255 }, 3)
  )
}
