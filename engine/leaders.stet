// Finds and ranks the best few of a voter's scores, without sorting them all.
part proofs/leaders

import masks
import cpu/simd512
import ../proved { count_above }
import ./lane { Lane, fits, score_lanes }
import ./scores { Scores }

// A score, such as the one in last place, with how many candidates beat it and how many reach it.
pub data Cutoff { score: u32, above: Size, reaching: Size }

pub data Leader { candidate: Size, rank: Size, score: u32 }

pub spec fn Cutoff.counts(self, all: [Int]) -> Bool {
  @above == count_above(all, @score) and @reaching == count_above(all, @score - 1)
}

// With more places than candidates, the last candidate is last.
pub spec fn is_last_score(all: [Int], score: Int, places: Int) -> Bool {
  count_above(all, score) < min(places, all.size) <= count_above(all, score - 1)
}

pub spec fn Cutoff.is_last_place(self, all: [Int], places: Int) -> Bool {
  @counts(all) and is_last_score(all, @score, places)
}

// There has to be a candidate.
pub fn cutoff(scores: Scores, places: Size) -> Cutoff {
  require places >= 1, scores.size >= 1
  proved require scores.is_filled()

  claim result.is_last_place(scores.all, places), result.score <= scores.best

  proof counts_skip_padding(scores)
  filled = min(places, scores.size)
  found = if scores.is_narrow {
    cutoff_in(scores.narrow, scores.best, filled)
  } else {
    cutoff_in(scores.wide, scores.best, filled)
  }

  if found.score == 0 { Cutoff { ..found, reaching: scores.size } } else { found }
}

// The same as the cutoff for one place, without the search.
pub simd fn top(scores: Scores) -> Cutoff {
  proved require scores.is_filled(), scores.size >= 1
  claim result.is_last_place(scores.all, 1)

  simd512.enable()
  proof counts_skip_padding(scores)
  reaching = if scores.best == 0 {
    scores.size
  } else if scores.is_narrow {
    count_from(scores.narrow, scores.best).reaching
  } else {
    count_from(scores.wide, scores.best).reaching
  }

  Cutoff { score: scores.best, above: 0, reaching }
}

spec fn values<T: Lane>(buffer: [T]) -> [Int] {
  opaque

  claim result.size == buffer.size, every at, value in result { value == buffer[at].score() }

  buffer.map(lane => Int(lane.score()))
}

// Each lane's two best scores belong to different candidates, so the nth best of those is no higher
// than the nth best of all. It's nearly always the same. One more pass shows whether it is, so the
// answer doesn't rest on that guess.
simd fn cutoff_in<T: Lane>(scores: [T], best: u32, places: Size) -> Cutoff {
  proved require scores.size % score_lanes == 0, 1 <= places <= scores.size
  proved require count_above(values(scores), best) == 0, fits<T>(best)
  claim result.is_last_place(values(scores), places)

  simd512.enable()
  guess = guess_cutoff(scores, best, places)
  found = count_from(scores, guess)
  if found.above < places <= found.reaching { return found }

  var low = if found.reaching >= places { guess } else { 0 }, high = best
  while low < high {
    invariant count_above(values(scores), high) < places <= count_above(values(scores), low - 1)
    invariant high <= best

    middle = high - (high - low) / 2
    if count_from(scores, middle).reaching >= places { low = middle } else { high = middle - 1 }
  }

  count_from(scores, low)
}

inline fn guess_cutoff<T: Lane>(scores: [T], best: u32, places: Size) -> u32 {
  proved require fits<T>(best)
  claim result <= best

  var top = [[T.from_score(0); score_lanes]; 2]
  for start in 0..scores.size - score_lanes + 1 by score_lanes {
    group = scores[start..][..score_lanes]
    for k in 0..score_lanes {
      top[1][k] = max(top[1][k], min(top[0][k], group[k]))
      top[0][k] = max(top[0][k], group[k])
    }
  }

  last_where(0, best, guess => {
    floor = T.from_score(guess)
    masks.bitmask_x64(k => top[0][k] >= floor).count_ones()
        + masks.bitmask_x64(k => top[1][k] >= floor).count_ones()
      >= places
  })
}

// Bisects for the highest number from `low` to `high` that passes, given that `low` does.
inline fn last_where(low: u32, high: u32, passes: fn(u32) -> Bool) -> u32 {
  var found = low, choices = Int(high - low) + 1
  while choices > 1 {
    half = choices / 2
    guess = u32(found + half)
    found = if passes(guess) { guess } else { found }
    choices -= half
  }

  found
}

// The padding counts as reaching a score of 0.
inline fn count_from<T: Lane>(scores: [T], score: u32) -> Cutoff {
  proved require scores.size % score_lanes == 0, fits<T>(score)
  claim result.score == score, result.counts(values(scores))

  floor = T.from_score(score)
  var above = 0, reaching = 0
  for group in 0..scores.size / score_lanes {
    // A mask's bits count its group, so these count all the groups so far.
    invariant above == count_above(values(scores)[..group * score_lanes], score)

    // To reach a score is to beat the one below it.
    invariant reaching == count_above(values(scores)[..group * score_lanes], score - 1)

    row = scores[group * score_lanes..][..score_lanes]
    higher = masks.bitmask_x64(k => row[k] > floor)
    as_high = masks.bitmask_x64(k => row[k] >= floor)
    proof mask_counts(higher, values(scores), group * score_lanes, score)
    proof mask_counts(as_high, values(scores), group * score_lanes, score - 1)
    above += higher.count_ones()
    reaching += as_high.count_ones()
  }

  Cutoff { score, above, reaching }
}

// Counts the scores that beat `own`, and those that reach it.
pub simd fn count_around(scores: Scores, own: u32) -> Cutoff {
  proved require scores.is_filled()
  claim result.score == own, result.counts(scores.all)

  simd512.enable()
  proof counts_skip_padding(scores)
  if own > scores.best { return Cutoff { score: own, above: 0, reaching: 0 } }

  found = if scores.is_narrow {
    count_from(scores.narrow, own)
  } else {
    count_from(scores.wide, own)
  }

  if own == 0 { Cutoff { ..found, reaching: scores.size } } else { found }
}

// The candidates before `end` whose score is at least `floor`, in their input order.
pub spec fn picks(all: [Int], floor: Int, end: Int) -> [Int] {
  opaque

  decreases end
  claim every at in result { 0 <= at < end and at < all.size and all[at] >= floor }

  if end <= 0 { return [] }
  picks(all, floor, end - 1)
    + if end <= all.size and all[end - 1] >= floor { [end - 1] } else { [] }
}

// A list of candidates in their input order, with spare room so that it's quick to refill.
pub type Picked { room: List<Size> = [], size: Size = 0 }

pub fn Picked.new() -> Picked { Picked {} }
pub fn Picked.candidates(self) -> [Size] { @room[..@size] }

pub spec fn Picked.holds(self, picked: [Int]) -> Bool {
  @size == picked.size and begins(@room, picked)
}

spec fn begins(room: [Size], picked: [Int]) -> Bool {
  picked.size <= room.size and every i, at in picked { room[i] == at }
}

// Picks everyone whose score is at least `floor`, which can't be above the best.
pub fn Picked.fill(edit self, scores: Scores, floor: u32) {
  proved require scores.is_filled(), floor <= scores.best
  claim @holds(picks(scores.all, floor, scores.size))

  found = if scores.is_narrow {
    proof picks_skip_padding(values(scores.narrow), scores.all, floor, scores.narrow.size)
    pick(scores.narrow, floor, edit @room)
  } else {
    proof picks_skip_padding(values(scores.wide), scores.all, floor, scores.wide.size)
    pick(scores.wide, floor, edit @room)
  }

  @size = if floor == 0 { scores.size } else { found }
}

// How many a group holds can't be predicted. So this writes four at a time, whether or not there
// are that many, and the next group overwrites the rest.
simd fn pick<T: Lane>(scores: [T], score: u32, edit room: List<Size>) -> Size {
  proved require scores.size % score_lanes == 0, fits<T>(score)
  claim result == picks(values(scores), score, scores.size).size
  claim begins(room, picks(values(scores), score, scores.size))

  simd512.enable()
  spec all = values(scores)
  floor = T.from_score(score)
  var size: Size = 0
  for group in 0..scores.size / score_lanes {
    invariant size == picks(all, score, group * score_lanes).size,
      begins(room, picks(all, score, group * score_lanes))

    if room.size < size + score_lanes + 4 { room.grow_to(2 * size + score_lanes + 4, 0) }

    start = group * score_lanes
    row = scores[start..][..score_lanes]
    var found = masks.bitmask_x64(k => row[k] >= floor), at = size
    spec var next = 0
    spec first = size
    proof mask_counts(found, all, start, score - 1)
    proof picks_size(all, score, start)
    size += found.count_ones()
    loop {
      invariant is_picking(all, score, start, next, found, room, at)
      decreases first + score_lanes - at

      for j in 0..4 {
        invariant is_picking(all, score, start, next, found, room, at + j)
        invariant found == 0 or at + j <= first + next, room.size >= first + score_lanes + 4

        spec before = room
        room[at + j] = start + masks.first_set_bit(found)
        proof picks_one(all, score, start, next, found, before, room, at + j)
        spec next = min(masks.first_set_bit(found) + 1, score_lanes)
        found = masks.clear_first_set_bit(found)
      }

      if found == 0 { break }
      at += 4
    }

    proof picks_none(all, score, start + next, start + score_lanes)
  }

  size
}

// True if `found` has the group's picks from lane `next` on, and `room` has all the earlier ones.
// Any that's left goes at `at`.
spec fn is_picking(
  all: [Int],
  floor: Int,
  start: Int,
  next: Int,
  found: u64,
  room: [Size],
  at: Int,
) -> Bool {
  done = picks(all, floor, start + next)
  0 <= start <= all.size - score_lanes
    and 0 <= next <= score_lanes
    and (every k in 0..score_lanes { has_bit(found, k) == (k >= next and all[start + k] >= floor) })
    and begins(room, done)
    and done.size <= at
    and (found == 0 or done.size == at)
}

// Up to this many leaders are ranked by comparing each with all the others at once.
const few = 32

pub spec fn Leader.is_before(self, other: Leader) -> Bool {
  @score > other.score or (@score == other.score and @candidate < other.candidate)
}

// True if `leaders` has the picked candidates, best first, and ranked among themselves.
spec fn are_ranked(leaders: [Leader], all: [Int], picked: [Size]) -> Bool {
  (every leader in leaders {
    picked.has(leader.candidate)
      and all.get(leader.candidate) == leader.score
      and leader.rank == 1 + count_above(scores_of(all, picked), leader.score)
  })
    and (every at in picked {
      any leader in leaders { leader.candidate == at }
    })
    and every j in 0..leaders.size {
      every i in 0..j { leaders[i].is_before(leaders[j]) }
    }
}

pub spec fn scores_of(all: [Int], picked: [Size]) -> [Int] { picked.map(at => all.get(at) else 0) }

pub spec fn are_in_order(picked: [Size], size: Int) -> Bool {
  every j in 0..picked.size {
    picked[j] < size and every i in 0..j { picked[i] < picked[j] }
  }
}

// Puts the picked candidates in order of rank, and tied ones in their input order. Nobody who's
// left out can have a score as high as theirs.
simd fn rank(scores: Scores, picked: [Size], edit leaders: List<Leader>) {
  proved require scores.is_filled(), are_in_order(picked, scores.size)
  claim are_ranked(leaders, scores.all, picked)

  simd512.enable()
  leaders.clear()
  if picked.size > few { return rank_by_sorting(scores, picked, edit leaders) }

  spec all = scores_of(scores.all, picked)
  var theirs = [u32(0); few]
  for at, candidate in picked {
    invariant every k in 0..few {
      theirs[k] == if k < at { all[k] } else { 0 }
    }

    theirs[at] = scores.of(candidate)
  }

  leaders.grow_by(picked.size, Leader { candidate: 0, rank: 0, score: 0 })
  for at, candidate in picked {
    invariant leaders.size == picked.size
    invariant every done in 0..at { is_placed(leaders, all, picked, done) }

    score = theirs[at]
    higher = masks.bitmask_x32(k => theirs[k] > score)
    tied = masks.bitmask_x32(k => theirs[k] == score)
    tied_earlier = tied & ((u32(1) << at) - 1)
    proof masks_give_position(all, at, higher, tied)
    prove every done in 0..at { position(all, done) != position(all, at) } by {
      positions_follow_scores(all, done, at)
      positions_follow_scores(all, at, done)
    }

    above = higher.count_ones()
    leaders[above + tied_earlier.count_ones()] = Leader { candidate, rank: above + 1, score }
  }

  proof placed_are_ranked(leaders, scores.all, picked)
}

// Where the score at `at` goes when they're all put in order.
spec fn position(all: [Int], at: Int) -> Int {
  opaque
  own = all.get(at) else return 0
  count_above(all, own) + all[..at].count(other => other == own)
}

spec fn is_placed(leaders: [Leader], all: [Int], picked: [Size], at: Int) -> Bool {
  leaders.get(position(all, at)) is some(leader)
    and picked.get(at) == leader.candidate
    and all.get(at) == leader.score
    and leader.rank == 1 + count_above(all, leader.score)
}

fn rank_by_sorting(scores: Scores, picked: [Size], edit leaders: List<Leader>) {
  proved require scores.is_filled(), are_in_order(picked, scores.size), leaders.is_empty()
  claim are_ranked(leaders, scores.all, picked)

  spec all = scores_of(scores.all, picked)
  for at, candidate in picked {
    invariant leaders.size == at

    leaders.push(Leader { candidate, rank: 1, score: scores.of(candidate) })
  }

  spec unsorted = leaders
  leaders.sort_by_int(leader => -Int(leader.score))
  spec sorted = leaders
  prove every j in 0..sorted.size {
    every i in 0..j { sorted[i].is_before(sorted[j]) }
  }

  prove every leader in sorted {
    picked.has(leader.candidate)
      and scores.all.get(leader.candidate) == leader.score
      and leader.rank == 1
  }

  proof sorted_ranks(sorted, unsorted, all)
  for at in 1..leaders.size {
    invariant every i, leader in leaders {
      leader.candidate == sorted[i].candidate
        and leader.score == sorted[i].score
        and (i >= at or leader.rank == 1 + count_above(all, leader.score))
    }

    is_tied = leaders[at].score == leaders[at - 1].score
    leaders[at].rank = if is_tied { leaders[at - 1].rank } else { at + 1 }
  }
}

// True if `leaders` has everyone whose rank is within the places, once each and best first.
pub spec fn are_leaders(leaders: [Leader], all: [Int], places: Int) -> Bool {
  (every leader in leaders {
    all.get(leader.candidate) == leader.score
      and leader.rank == 1 + count_above(all, leader.score)
      and leader.rank <= places
  })
    and (every at, score in all {
      if count_above(all, score) < places {
        any leader in leaders { leader.candidate == at }
      }
    })
    and every j in 0..leaders.size {
      every i in 0..j { leaders[i].is_before(leaders[j]) }
    }
}

// `picked` is only a place to work in.
pub inline fn find(scores: Scores, places: Size, edit picked: Picked, edit leaders: List<Leader>) {
  require places >= 1
  proved require scores.is_filled()

  claim are_leaders(leaders, scores.all, places)

  if scores.size == 0 { return leaders.clear() }

  last = cutoff(scores, places)
  picked.fill(scores, last.score)
  proof picks_are(scores.all, last.score, scores.size)
  rank(scores, picked.candidates(), edit leaders)
  proof ranked_are_leaders(leaders, scores.all, picked.candidates(), last, places)
}

// The same as `are_leaders`, among those at the positions `chosen`, as if there were no others.
pub spec fn are_leaders_among(leaders: [Leader], all: [Int], chosen: [Size], places: Int) -> Bool {
  theirs = scores_of(all, chosen)
  (every leader in leaders {
    chosen.has(leader.candidate)
      and all.get(leader.candidate) == leader.score
      and leader.rank == 1 + count_above(theirs, leader.score)
      and leader.rank <= places
  })
    and (every i, at in chosen {
      if count_above(theirs, theirs[i]) < places {
        any leader in leaders { leader.candidate == at }
      }
    })
    and every j in 0..leaders.size {
      every i in 0..j { leaders[i].is_before(leaders[j]) }
    }
}

// Finds the leaders among the candidates at the positions `chosen`, and gives their positions in
// the whole field. `theirs` and `picked` are only places to work in.
pub inline fn find_among(
  everyone: Scores,
  chosen: [Size],
  places: Size,
  edit theirs: Scores,
  edit picked: Picked,
) -> List<Leader> {
  require places >= 1
  proved require everyone.is_filled(), are_in_order(chosen, everyone.size)

  claim are_leaders_among(result, everyone.all, chosen, places)

  theirs.select(everyone, chosen)
  var found = List<Leader>()
  find(theirs, places, edit picked, edit found)
  for edit leader in found { leader.candidate = chosen[leader.candidate] }
  found
}
