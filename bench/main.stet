// Times each call on an election of national size.
import compass { Compass, Options }
import compass/audit
import compass/made_up { Population }
import compass/parties { Parties }
import compass/questionnaire { Questionnaire }
import compass/scale { Scale }
import ../test/fields { random_field }
import ../test/plain

const questions = 30
const candidates = 2500
const party_count = 10
const voter_count = 1_000_000
const batch_size = 10_000

fn national_compass() -> Compass {
  form = Questionnaire.new(Scale.by_distance(5), questions)
  Compass.new(form, random_field(form, candidates, 1))
}

// Prints what `work` returns too, so that the compiler can't drop it.
fn time<E>(label: Str, work: fn() -> Int fails E) fails E {
  start = Clock.monotonic()
  checksum = work()
  Console.print("{label.pad_end(24)} {(Clock.monotonic() - start).ms()} ms ({checksum})")
}

fn main() {
  nation = national_compass()
  voters = made_up.voters(nation, Population { size: voter_count })
  batches = voters.chunks(batch_size).list()
  time("plain scores, 1% of them", () => {
    voters[..voter_count / 100].sum(voter => {
      plain.scores(nation.questionnaire, nation.candidates, voter)?.first() else 0
    })
  })

  time("scores", () => {
    batches.sum(batch => nation.score_all(batch).sum(row => row?.first() else 0))
  })

  for reasons in [0, 3] {
    time("top 10, {reasons} reasons", () => {
      batches.sum(batch => {
        nation.rank_all(batch, Options { reasons }).sum(ranking => ranking?.matches.size else 0)
      })
    })
  }

  time("shortlists, 1% of them", () => {
    voters[..voter_count / 100].sum(voter => {
      answered = List.filled_by(questions, at => at).filter(at => voter.answers[at] is not none)
      nation.shortlist(voter, answered.first_items(2))?.ruled_out else 0
    })
  })

  time("fence-sitters", () => audit.fence_sitters(nation, voters).sum(sitter => sitter.trial.wins))
  time("question sway", () => audit.question_sway(nation, voters).sum(sway => sway.dropped))

  party_of: List<Int?> = List.filled_by(candidates, candidate => candidate % party_count)
  by_party = Parties.new(nation, party_count, party_of)
  time("parties, with reasons", () => {
    batches.sum(batch => by_party.rank_all(batch).sum(ranking => ranking?.matches[0].party else 0))
  })

  time("party sway", () => audit.party_sway(by_party, voters).sways[0].gained.sum())
}
