// Makes up voters to try a compass on.

pub module

import random
import cpu/simd512
import ./compass { Compass }
import ./engine/streams { Streams, stream_lanes }
import ./questionnaire { Answer, Candidate, Questionnaire, Voter, Weight }

pub type Percent = Int where 0 <= it <= 100

// Each voter leans toward one candidate, picked at random. `loyalty` is the chance that an answer
// is that candidate's, if the candidate gave one. Every other answer is drawn evenly from the
// scale, and so is each weight from 1 to `max_weight`. `skipping` is the chance of a skip.
pub data Population {
  size: Size,
  seed: Int = 0,
  loyalty: Percent = 50,
  skipping: Percent = 10,
  max_weight: Weight = 3,
}

// The same population always gives the same voters, whatever order the candidates are in. Some of
// them may have too few answers to be ranked, as real ones do.
pub fn voters(compass: Compass, population: Population) -> List<Voter> {
  claim result.size == population.size
  claim every voter in result { compass.questionnaire.fits_voter(voter) }
  claim never panics
  claim terminates

  // Sorting them is what makes their order not matter.
  field = compass.candidates.map(leads_of).sorted()
  var all = List.filled(population.size, Voter { answers: [] })
  all.parallel_chunks(voters_per_chunk, (start, edit part) => {
    var drawn = List.filled(compass.questionnaire.questions, [u16(0); stream_lanes])
    for at in 0..part.size by stream_lanes {
      fill_group(
        compass.questionnaire,
        field,
        population,
        start + at,
        edit drawn,
        edit part[at..min(at + stream_lanes, part.size)],
      )
    }
  })

  all
}

// A core makes up this many voters at a time. It's a whole number of groups, so no lane is wasted.
const voters_per_chunk = 16 * stream_lanes

// A candidate's answers, where 0 is a skip and anything else is one more than the choice.
type Leads = List<u16>

spec fn are_on_scale(field: [Leads], form: Questionnaire) -> Bool {
  every leads in field {
    leads.size == form.questions and every lead in leads { lead <= form.scale.choices }
  }
}

fn leads_of(candidate: Candidate) -> Leads {
  candidate.choices.map(entry => if entry is some(choice) { u16(choice) + 1 } else { 0 })
}

// This defines the voter at each position. `fill_group` is a faster way to the same ones.
fn one_voter(form: Questionnaire, field: [Leads], population: Population, at: Size) -> Voter {
  proved require are_on_scale(field, form)
  claim form.fits_voter(result)

  var rng = random.stream(population.seed, at)
  favorite = if field.is_empty() { none } else { rng.below(field.size) }
  answers = List.filled_by(form.questions, question => {
    lead = if favorite is some(candidate) {
      u8.of(Int(field[candidate][question]) - 1)
    } else {
      none
    }

    any_answer(edit rng, population, form.scale.choices, lead)
  })

  Voter { answers }
}

fn any_answer(edit rng: random.Rng, population: Population, choices: Size, lead: u8?) -> Answer? {
  if rng.below(100) < population.skipping { return none }

  is_loyal = rng.below(100) < population.loyalty
  choice = if is_loyal and lead is some(copied) { copied } else { u8(rng.below(choices)) }
  Answer { choice, weight: u8(rng.between(1, population.max_weight)) }
}

// Makes up the voters from position `start` on, with one in each vector lane. `drawn` has a row for
// each question. It holds the favorites' leads at first, and then the answers.
simd fn fill_group(
  form: Questionnaire,
  field: [Leads],
  population: Population,
  start: Size,
  edit drawn: [[u16; stream_lanes]],
  edit group: [Voter],
) {
  require group.size <= stream_lanes
  proved require start + stream_lanes <= 1 << 56
  proved require are_on_scale(field, form), drawn.size == form.questions

  claim drawn.size == old drawn.size, group.size == old group.size
  claim every voter in group { form.fits_voter(voter) }

  simd512.enable()
  var generators = [random.new(0); stream_lanes]
  for k in 0..stream_lanes {
    invariant every row in drawn {
      every j in 0..k { row[j] <= form.scale.choices }
    }

    generators[k] = random.stream(population.seed, start + k)
    if field.is_empty() {
      for edit row in drawn { row[k] = 0 }
    } else {
      favorite = field[generators[k].below(field.size)][..drawn.size]
      for question, edit row in drawn { row[k] = favorite[question] }
    }
  }

  var draws = Streams.new(generators)
  (skipping, loyalty) = (u64(population.skipping), u64(population.loyalty))
  for question, edit row in drawn {
    invariant every at, held in drawn {
      every k in 0..stream_lanes {
        if at < question {
          held[k] % 256 < form.scale.choices
        } else {
          held[k] <= form.scale.choices
        }
      }
    }

    leads = copy row
    skips = draws.below(100, _ => true)
    loyal = draws.below(100, k => skips[k] >= skipping)
    own = draws.below(
      u64(form.scale.choices),
      k => (skips[k] >= skipping) & ((loyal[k] >= loyalty) | (u64(leads[k]) == 0)),
    )
    weights = draws.below(u64(population.max_weight), k => skips[k] >= skipping)
    for k in 0..stream_lanes {
      invariant every j in 0..k { row[j] % 256 < form.scale.choices }

      lead = u64(leads[k])
      choice = if (loyal[k] < loyalty) & (lead > 0) { max(lead, 1) - 1 } else { own[k] }
      prove choice < form.scale.choices
      prove (((weights[k] + 1) << 8) | choice) == (weights[k] + 1) * 256 + choice
      row[k] = u16(if skips[k] < skipping { 0 } else { ((weights[k] + 1) << 8) | choice })
    }
  }

  for k, edit voter in group {
    invariant every done in 0..k { form.fits_voter(group[done]) }

    voter = if draws.is_in_doubt(k) {
      one_voter(form, field, population, start + k)
    } else {
      Voter { answers: drawn.map(row => answer_of(row[k])) }
    }
  }
}

// The high byte is the weight, or 0 for a skip, and the low byte is the choice.
inline fn answer_of(drawn: u16) -> Answer? {
  claim if result is some(answer) { answer.choice == drawn % 256 }

  (choice, weight) = (u8(drawn & 0xff), u8(drawn >> 8))
  if weight == 0 { none } else { Answer { choice, weight } }
}
