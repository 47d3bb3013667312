// Works out how one voter's recommendations change when a question is removed.
//
// Removing a question takes its term out of each score, and so lowers a score by at most the term's
// `most`. A candidate who trails the last place by more than that can't catch up, so only a few
// contenders have to be scored again.
import ./leaders { Leader, Picked }
import ./points { PointsTable, Term }
import ./scores { Scores }

pub data Change { has_new_first: Bool, dropped: Int, added: Int }

// Calls `visit` for each term, with what would change without it. There has to be a candidate.
pub fn each_change(
  table: PointsTable,
  terms: [Term],
  scores: Scores,
  places: Size,
  visit: fn(Term, Change),
) {
  require places >= 1

  margin = terms.map(term => term.most).max() else return
  var picked = Picked.new(), entries = List<Leader>()
  picked.fill(scores, leaders.cutoff(scores, places).score.saturating_sub(margin))
  leaders.rank(scores, picked.candidates(), edit entries)
  before = entries.map(entry => entry.score)
  filled = min(places, before.size)
  cutoff = before[filled - 1]
  var after = List.filled(before.size, u32(0))
  for term in terms {
    floor = cutoff.saturating_sub(term.most)
    in_reach = before.partition_point(score => score >= floor)
    points = table.row(term)
    for at, entry in entries[..in_reach] {
      after[at] = entry.score - u32(points[entry.candidate]) * u32(term.weight)
    }

    visit(term, compare(before[..in_reach], after[..in_reach], filled, floor))
  }
}

// `before` falls from left to right, and the score in last place is at least `floor` afterward.
simd fn compare(before: [u32], after: [u32], places: Size, floor: u32) -> Change {
  require before.size == after.size, 1 <= places <= before.size

  (old_best, old_cutoff) = (before[0], before[places - 1])
  new_cutoff = nth_best(after, places, floor, old_cutoff)
  var new_best = u32(0)
  for score in after { new_best = max(new_best, score) }

  var moved_at_first = 0, dropped = 0, added = 0
  for at in 0..before.size {
    moved_at_first += Int((before[at] == old_best) != (after[at] == new_best))
    dropped += Int((before[at] >= old_cutoff) & (after[at] < new_cutoff))
    added += Int((before[at] < old_cutoff) & (after[at] >= new_cutoff))
  }

  Change { has_new_first: moved_at_first > 0, dropped, added }
}

// Finds the nth best score, which is known to be from `floor` to `ceiling`, by bisecting that
// range. It's usually only a few points wide.
inline fn nth_best(scores: [u32], n: Size, floor: u32, ceiling: u32) -> u32 {
  var low = floor, high = ceiling
  while low < high {
    decreases high - low

    guess = high - (high - low) / 2
    var as_good = 0
    for score in scores { as_good += Int(score >= guess) }
    (low, high) = if as_good >= n { (guess, high) } else { (low, guess - 1) }
  }

  low
}
