// Finds and ranks the best few of a voter's scores, without sorting them all.
import masks
import cpu/simd512
import ./lane { Lane }
import ./pairs { lanes }
import ./scores { Scores }

// The score in last place, how many candidates beat it, and how many reach it.
pub data Cutoff { score: u32, above: Size, reaching: Size }

pub data Leader { candidate: Size, rank: Size, score: u32 }

// There has to be a candidate. With more places than candidates, the last candidate is last.
pub fn cutoff(scores: Scores, places: Size) -> Cutoff {
  require places >= 1, scores.size >= 1

  filled = min(places, scores.size)
  found = if scores.is_narrow {
    cutoff_in(scores.narrow, scores.best, filled)
  } else {
    cutoff_in(scores.wide, scores.best, filled)
  }

  if found.score == 0 { Cutoff { ..found, reaching: scores.size } } else { found }
}

// Each lane's two best scores belong to different candidates, so the nth best of those is no higher
// than the nth best of all. It's nearly always the same, which one more pass shows.
simd fn cutoff_in<T: Lane>(scores: [T], best: u32, places: Size) -> Cutoff {
  simd512.enable()
  var top = [[T.from_score(0); lanes]; 2]
  for start in 0..scores.size - lanes + 1 by lanes {
    group = scores[start..][..lanes]
    for k in 0..lanes {
      top[1][k] = max(top[1][k], min(top[0][k], group[k]))
      top[0][k] = max(top[0][k], group[k])
    }
  }

  bound = last_where(0, best, guess => {
    floor = T.from_score(guess)
    masks.bitmask_x64(k => top[0][k] >= floor).count_ones()
        + masks.bitmask_x64(k => top[1][k] >= floor).count_ones()
      >= places
  })

  found = count_from(scores, bound)
  if found.above < places { return found }
  count_from(scores, last_where(bound, best, guess => count_from(scores, guess).reaching >= places))
}

// Bisects for the highest number from `low` to `high` that passes, given that `low` does.
inline fn last_where(low: u32, high: u32, passes: fn(u32) -> Bool) -> u32 {
  var found = low, choices = Int(high - low) + 1
  while choices > 1 {
    half = choices / 2
    guess = u32(found + half)
    found = if passes(guess) { guess } else { found }
    choices -= half
  }

  found
}

// The padding counts as reaching a score of 0.
inline fn count_from<T: Lane>(scores: [T], score: u32) -> Cutoff {
  floor = T.from_score(score)
  var above = 0, reaching = 0
  for start in 0..scores.size - lanes + 1 by lanes {
    group = scores[start..][..lanes]
    above += masks.bitmask_x64(k => group[k] > floor).count_ones()
    reaching += masks.bitmask_x64(k => group[k] >= floor).count_ones()
  }

  Cutoff { score, above, reaching }
}

// Returns how many of the scores are higher than `own`, and how many are lower.
pub simd fn count_around(scores: Scores, own: u32) -> (Size, Size) {
  simd512.enable()
  if own > scores.best { return (0, scores.size) }

  found = if scores.is_narrow {
    count_from(scores.narrow, own)
  } else {
    count_from(scores.wide, own)
  }

  (found.above, if own == 0 { 0 } else { scores.size - found.reaching })
}

// A list of candidates in their input order, with spare room so that it's quick to refill.
pub type Picked { room: List<Size> = [], size: Size = 0 }

pub fn Picked.new() -> Picked { Picked {} }
pub fn Picked.candidates(self) -> [Size] { @room[..@size] }

// Picks everyone whose score is at least `floor`, which can't be above the best.
pub fn Picked.fill(edit self, scores: Scores, floor: u32) {
  found = if scores.is_narrow {
    pick(scores.narrow, floor, edit @room)
  } else {
    pick(scores.wide, floor, edit @room)
  }

  @size = if floor == 0 { scores.size } else { found }
}

// How many a group holds can't be predicted. So this writes four at a time, whether or not there
// are that many, and the next group overwrites the rest.
simd fn pick<T: Lane>(scores: [T], score: u32, edit room: List<Size>) -> Size {
  simd512.enable()
  floor = T.from_score(score)
  var size: Size = 0
  for start in 0..scores.size - lanes + 1 by lanes {
    if room.size < size + lanes + 4 { room.grow_to(2 * size + lanes + 4, 0) }

    group = scores[start..][..lanes]
    var found = masks.bitmask_x64(k => group[k] >= floor), at = size
    size += found.count_ones()
    loop {
      edit four = room[at..][..4]
      for j in 0..4 {
        four[j] = start + masks.first_set_bit(found)
        found = masks.clear_first_set_bit(found)
      }

      if found == 0 { break }
      at += 4
    }
  }

  size
}

// Up to this many leaders are ranked by comparing each with all the others at once.
const few = 32

// Puts the picked candidates in order of rank, and tied ones in their input order. Nobody who's
// left out can have a score as high as theirs.
pub simd fn rank(scores: Scores, picked: [Size], edit leaders: List<Leader>) {
  simd512.enable()
  leaders.clear()
  if picked.size > few { return rank_by_sorting(scores, picked, edit leaders) }

  var theirs = [u32(0); few]
  for at, candidate in picked { theirs[at] = scores.of(candidate) }

  leaders.grow_by(picked.size, Leader { candidate: 0, rank: 0, score: 0 })
  for at, candidate in picked {
    score = theirs[at]
    higher = masks.bitmask_x32(k => theirs[k] > score).count_ones()
    tied_earlier = masks.bitmask_x32(k => theirs[k] == score) & ((u32(1) << at) - 1)
    leaders[higher + tied_earlier.count_ones()] = Leader { candidate, rank: higher + 1, score }
  }
}

fn rank_by_sorting(scores: Scores, picked: [Size], edit leaders: List<Leader>) {
  for candidate in picked {
    leaders.push(Leader { candidate, rank: 1, score: scores.of(candidate) })
  }

  leaders.sort_by_int(leader => -Int(leader.score))
  for at in 1..leaders.size {
    is_tied = leaders[at].score == leaders[at - 1].score
    leaders[at].rank = if is_tied { leaders[at - 1].rank } else { at + 1 }
  }
}
