// The random field of candidates that full_size.stet and the benchmarks share.
import random
import compass/questionnaire { Candidate, Questionnaire }

// Each candidate skips about one question in twenty, and draws the rest evenly from the scale.
pub fn random_field(form: Questionnaire, size: Size, seed: Int) -> List<Candidate> {
  var rng = random.new(seed)
  List.filled_by(size, _ => {
    choices: List<u8?> = List.filled_by(form.questions, _ => {
      if rng.chance(0.05) { none } else { u8(rng.below(form.scale.choices)) }
    })

    Candidate { choices }
  })
}
