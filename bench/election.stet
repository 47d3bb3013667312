// Times the editors' check of a whole election: 13 districts and one nationwide field. For each, it
// makes up voters, scores and ranks them in batches, and puts them through both audits.
//
// It takes the number of voters for each field, which is a million by default. Standard output gets
// a digest of the answers, for comparing two builds, and standard error gets the times.
import compass { Compass, Options, Ranking, Reason }
import random
import compass/audit
import compass/made_up { Population }
import compass/questionnaire { Candidate, Questionnaire }
import compass/scale { Scale }

const questions = 30
const choices = 5
const parties = 10
const batch_size = 10_000
const field_sizes = [100, 130, 170, 200, 230, 270, 300, 330, 370, 400, 430, 470, 500, 2500]

// A candidate mostly gives the party's answer, and otherwise one that's a step away from it.
fn any_candidate(edit rng: random.Rng, party_line: [Int]) -> Candidate {
  answers: List<u8?> = party_line.map(line => {
    step = if rng.chance(0.6) { 0 } else { 2 * rng.below(2) - 1 }
    if rng.chance(0.05) { none } else { u8((line + step).clamp(0, choices - 1)) }
  })

  Candidate { choices: answers }
}

// Adds the time that `work` takes to the stage's total.
fn timed<T: Owned, E>(edit times: Map<Text, Duration>, stage: Str, work: fn() -> T fails E) -> T
    fails E {
  start = Clock.monotonic()
  answer = work()
  times.get_or_insert(stage, 0s) += Clock.monotonic() - start
  answer
}

fn digest_of_reasons(reasons: [Reason]) -> Int {
  reasons.sum(reason => reason.question * reason.points)
}

// Reads the last match, which depends on all the others.
fn digest_of_ranking(ranking: Ranking?) -> Int {
  last = ranking?.matches.last() else return 0
  last.candidate * last.rank
    + last.score
    + digest_of_reasons(last.reasons.agreements)
    + digest_of_reasons(last.reasons.disagreements)
    + digest_of_reasons(last.reasons.unanswered)
}

fn check_field(field: Compass, population: Population, edit times: Map<Text, Duration>) {
  voters = timed(edit times, "making up voters", () => made_up.voters(field, population))
  var scores = 0, rankings = 0
  for batch in voters.chunks(batch_size) {
    scores += timed(
      edit times,
      "scores",
      () => field.score_all(batch).sum(row => row?.last() else 0),
    )
    rankings += timed(edit times, "rankings", () => {
      field.rank_all(batch, Options { places: 10, reasons: 3 }).sum(digest_of_ranking)
    })
  }

  Console.print("{field.candidates.size} candidates: scores {scores}, rankings {rankings}")
  Console.print("{timed(edit times, "fence-sitters", () => audit.fence_sitters(field, voters))}")
  Console.print("{timed(edit times, "question sway", () => audit.question_sway(field, voters))}")
}

fn main() {
  size = Env.args().first()?.to_int() else 1_000_000
  form = Questionnaire.new(Scale.by_distance(choices), questions)
  var rng = random.new(1), times = Map<Text, Duration>()
  party_lines = List.filled_by(parties, _ => List.filled_by(questions, _ => rng.below(choices)))
  start = Clock.monotonic()
  for seed, field_size in field_sizes {
    field =
      List.filled_by(field_size, _ => any_candidate(edit rng, party_lines[rng.below(parties)]))
    population = Population { size, seed, skipping: 10, max_weight: 3 }
    check_field(Compass.new(copy form, field), population, edit times)
  }

  for stage, time in times { Log.line("{stage.pad_end(18)} {time.ms()} ms") }
  Log.line("{"in all".pad_end(18)} {(Clock.monotonic() - start).ms()} ms")
}
