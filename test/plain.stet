// The slow and obvious version that the package is compared with. It calls none of its code.
import compass { Match, Options, Reason, Reasons, Shortlist }
import random
import compass/audit { Sway, Trial }
import compass/made_up { Population }
import compass/questionnaire { Answer, Candidate, Questionnaire, Voter }

pub data Election { form: Questionnaire, field: List<Candidate>, voters: List<Voter> }

pub fn scores(form: Questionnaire, field: [Candidate], voter: Voter) -> List<Int>? {
  if voter.answers.filter_map(entry => entry).size < form.min_answers { return none }

  field.map(candidate => {
    var score = 0
    for question, entry in voter.answers {
      if entry is some(answer) and candidate.choices[question] is some(choice) {
        score += Int(answer.weight) * form.scale.rows[answer.choice][choice]
      }
    }

    score
  })
}

pub fn ranks(all_scores: [Int]) -> List<Int> {
  all_scores.map(own => 1 + all_scores.count(other => other > own))
}

// The candidates whose rank is at most `places`, in their input order.
pub fn recommended(all_scores: [Int], places: Int) -> List<Int> {
  all_ranks = ranks(all_scores)
  List.filled_by(all_ranks.size, at => at).filter(at => all_ranks[at] <= places)
}

// Questions with their points, most points first.
pub type Listed = List<(Int, Int)>

// The package's reasons in that form, to compare with these.
pub fn listed(found: [Reason]) -> Listed {
  found.map(reason => (Int(reason.question), Int(reason.points)))
}

// All the agreements, disagreements and unanswered questions.
pub fn reasons(
  form: Questionnaire,
  voter: Voter,
  candidate: Candidate,
) -> (Listed, Listed, Listed) {
  var agreements: Listed = [], disagreements: Listed = [], unanswered: Listed = []
  middle = F64(form.scale.choices - 1) / 2.0
  for question, entry in voter.answers {
    answer = entry else continue
    row = form.scale.rows[answer.choice].map(points => Int(points) * answer.weight)
    ideal = row.sorted()[row.size - 1]
    choice = candidate.choices[question] else {
      unanswered.push((question, ideal))
      continue
    }

    (mine, theirs) = (F64(answer.choice), F64(choice))
    if mine == theirs or (mine - middle) * (theirs - middle) > 0.0 {
      agreements.push((question, row[choice]))
    } else {
      disagreements.push((question, ideal - row[choice]))
    }
  }

  (most_first(agreements), most_first(disagreements), most_first(unanswered))
}

fn most_first(found: Listed) -> Listed {
  found.sorted_by(((question, points)) => (-points, question))
}

// Really takes out whoever disagrees on a deal-breaker or skipped one, and ranks the rest.
pub fn shortlist(
  form: Questionnaire,
  field: [Candidate],
  voter: Voter,
  deal_breakers: [Int],
  options: Options,
) -> Shortlist? {
  left = List.filled_by(field.size, at => at).filter(at => {
    (_, disagreements, unanswered) = reasons(form, voter, field[at])
    not (disagreements + unanswered).any(((question, _)) => deal_breakers.has(question))
  })

  all_scores = try scores(form, left.map(at => field[at]), voter)
  all_ranks = ranks(all_scores)
  matches = recommended(all_scores, options.places).sorted_by(i => all_ranks[i]).map(i => {
    (agreements, disagreements, unanswered) = reasons(form, voter, field[left[i]])
    why = Reasons {
      agreements: main_reasons(agreements, options.reasons),
      disagreements: main_reasons(disagreements, options.reasons),
      unanswered: main_reasons(unanswered, options.reasons),
    }

    Match { candidate: left[i], rank: all_ranks[i], score: u32(all_scores[i]), reasons: why }
  })

  best_possible = voter.answers.filter_map(entry => entry).sum(answer => {
    Int(answer.weight) * form.scale.rows[answer.choice].sorted()[form.scale.choices - 1]
  })

  Shortlist { matches, best_possible: u32(best_possible), ruled_out: field.size - left.size }
}

fn main_reasons(all: Listed, limit: Size) -> List<Reason> {
  all.first_items(limit).map(((question, points)) => Reason { question, points: u16(points) })
}

// The positions of the candidates who answered something.
pub fn rivals_in(field: [Candidate]) -> List<Int> {
  List
    .filled_by(field.size, at => at)
    .filter(at => not field[at].choices.filter_map(entry => entry).is_empty())
}

// Really adds the newcomer to the field, and ranks everyone again. Only its rivals are counted.
pub fn trial(election: Election, newcomer: Candidate, places: Int) -> Trial {
  rivals = rivals_in(election.field)
  field = election.field + [newcomer]
  var counts = Trial { voters: 0, rivals: rivals.size }
  for voter in election.voters {
    all_scores = scores(election.form, field, voter) else continue
    all_ranks = ranks(all_scores)
    (own, theirs) = (all_ranks[election.field.size], rivals.map(at => all_ranks[at]))
    counts.voters += 1
    counts.first += Int(own == 1)
    counts.rivals_first += theirs.count(rank => rank == 1)
    counts.recommended += Int(own <= places)
    counts.rivals_recommended += theirs.count(rank => rank <= places)
    counts.wins += theirs.count(rank => rank > own)
    counts.losses += theirs.count(rank => rank < own)
  }

  counts
}

// Really removes the question from everyone's answers, and ranks everyone again.
fn sway(election: Election, question: Size, places: Int) -> Sway {
  questions = max(election.form.questions - 1, 1)
  min_answers = min(election.form.min_answers, questions)
  form = Questionnaire { scale: election.form.scale, questions, min_answers }
  var field = copy election.field, counts = Sway { question }
  for edit candidate in field { _ = candidate.choices.remove(question) }
  for voter in election.voters {
    before = scores(election.form, election.field, voter) else continue
    var shorter = copy voter
    _ = shorter.answers.remove(question)
    after = scores(form, field, shorter) else {
      counts.unranked += 1
      continue
    }

    (was, now) = (recommended(before, places), recommended(after, places))
    counts.new_first += Int(recommended(before, 1) != recommended(after, 1))
    counts.new_recommendations += Int(was != now)
    counts.dropped += was.count(candidate => not now.has(candidate))
    counts.added += now.count(candidate => not was.has(candidate))
  }

  counts
}

pub fn sways(election: Election, places: Int) -> List<Sway> {
  List
    .filled_by(election.form.questions, question => sway(election, question, places))
    .sorted_by(found => {
      sizes = [
        found.dropped + found.added,
        found.new_first,
        found.new_recommendations,
        found.unranked,
      ]
      (sizes.map(size => -size), found.question)
    })
}

// Draws each voter's answers one after another.
pub fn voters(form: Questionnaire, field: [Candidate], population: Population) -> List<Voter> {
  sorted = field.sorted_by(candidate => {
    candidate.choices.map(entry => if entry is some(choice) { Int(choice) } else { -1 })
  })

  List.filled_by(population.size, at => {
    var rng = random.stream(population.seed, at), answers = List<Answer?>()
    leads = if sorted.is_empty() { [] } else { sorted[rng.below(sorted.size)].choices }
    for question in 0..form.questions {
      if rng.below(100) < population.skipping {
        answers.push(none)
        continue
      }

      lead = if rng.below(100) < population.loyalty { leads.get(question) else none } else { none }
      choice = lead else u8(rng.below(form.scale.choices))
      answers.push(Answer { choice, weight: u8(rng.between(1, population.max_weight)) })
    }

    Voter { answers }
  })
}
