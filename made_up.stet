// Makes up voters to try a compass on.

pub module

import parallel
import random
import ./compass { Compass }
import ./questionnaire { Answer, Candidate, Voter, Weight }

pub type Percent = Int where 0 <= it <= 100

// Each voter leans toward one candidate, picked at random. `loyalty` is the chance that an answer
// is that candidate's, if the candidate gave one. Every other answer is drawn evenly from the
// scale, and so is each weight from 1 to `max_weight`. `skipping` is the chance of a skip.
pub data Population {
  size: Size,
  seed: Int = 0,
  loyalty: Percent = 50,
  skipping: Percent = 10,
  max_weight: Weight = 3,
}

// The same population always gives the same voters, whatever order the candidates are in. Some of
// them may have too few answers to be ranked, as real ones do.
pub fn voters(compass: Compass, population: Population) -> List<Voter> {
  field = compass.candidates.sorted_by(sort_key)
  choices = compass.questionnaire.scale.choices
  parallel.filled_by(population.size, at => {
    var rng = random.stream(population.seed, at)
    favorite = if field.is_empty() { none } else { rng.below(field.size) }
    answers = List.filled_by(compass.questionnaire.questions, question => {
      lead = if favorite is some(candidate) { field[candidate].choices[question] } else { none }
      any_answer(edit rng, population, choices, lead)
    })

    Voter { answers }
  })
}

fn sort_key(candidate: Candidate) -> List<Int> {
  candidate.choices.map(entry => if entry is some(choice) { Int(choice) } else { -1 })
}

fn any_answer(edit rng: random.Rng, population: Population, choices: Size, lead: u8?) -> Answer? {
  if rng.below(100) < population.skipping { return none }

  is_loyal = rng.below(100) < population.loyalty
  choice = if is_loyal and lead is some(copied) { copied } else { u8(rng.below(choices)) }
  Answer { choice, weight: u8(rng.between(1, population.max_weight)) }
}
