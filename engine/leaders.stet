// Finds and ranks the best few of a voter's scores, without sorting them all.
import masks

const lanes = 32

pub data Entry { candidate: Size, score: u32 }

// Returns candidates by falling score, and tied ones in their input order. It has at least all that
// are within `places`, or that trail the last of those by no more than `margin` points. Anyone
// who's left out has a lower score than all who are in.
pub fn contenders(scores: [u32], places: Size, margin: u32) -> List<Entry> {
  require places >= 1

  var entries = at_least(scores, cutoff_bound(scores, places).saturating_sub(margin))
  entries.sort_by_int(entry => -Int(entry.score))
  entries
}

// Returns the rank of each leading entry that's within `places`. A tie is never cut in two.
pub fn leading_ranks(entries: [Entry], places: Size) -> List<Size> {
  var ranks = List<Size>()
  for at, entry in entries {
    rank = if at > 0 and entry.score == entries[at - 1].score { ranks[at - 1] } else { at + 1 }
    if rank > places { break }
    ranks.push(rank)
  }

  ranks
}

// Returns how many of the scores are higher than `own`, and how many are lower.
pub simd fn count_around(scores: [u32], own: u32) -> (Int, Int) {
  var higher = 0, lower = 0
  for score in scores {
    higher += Int(score > own)
    lower += Int(score < own)
  }

  (higher, lower)
}

// Returns a number that the score in last place is sure to reach. Each lane's best score belongs to
// a different candidate, so the nth best of those is no higher than the nth best of all.
simd fn cutoff_bound(scores: [u32], places: Size) -> u32 {
  require places >= 1

  if places > lanes { return 0 }

  var best = [u32(0); lanes]
  for start in 0..scores.size - lanes + 1 by lanes {
    block = scores[start..][..lanes]
    for k in 0..lanes { best[k] = max(best[k], block[k]) }
  }

  var bound = u32(0)
  for score in best {
    var as_good = u32(0)
    for k in 0..lanes { as_good += u32(best[k] >= score) }
    bound = max(bound, if as_good >= places { score } else { 0 })
  }

  bound
}

simd fn at_least(scores: [u32], floor: u32) -> List<Entry> {
  var entries = List<Entry>(), start: Size = 0
  entries.reserve(lanes)
  while start + lanes <= scores.size {
    block = scores[start..][..lanes]
    var found = u64(masks.bitmask_x32(k => block[k] >= floor))
    while found != 0 {
      candidate = start + masks.first_set_bit(found)
      entries.push(Entry { candidate, score: scores[candidate] })
      found = masks.clear_first_set_bit(found)
    }

    start += lanes
  }

  for candidate in start..scores.size {
    if scores[candidate] >= floor { entries.push(Entry { candidate, score: scores[candidate] }) }
  }

  entries
}
