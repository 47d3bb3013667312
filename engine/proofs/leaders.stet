// Why counting bits finds the last place, the candidates who reach it, and their order.
part of leaders

proof fn padding_counts(padded: [Int], all: [Int], own: Int) {
  require padded.size >= all.size, every at, value in padded { value == (all.get(at) else 0) }
  require own >= 0

  claim count_above(padded, own) == count_above(all, own)
}

proof fn counts_skip_padding(scores: Scores) {
  require scores.is_filled()

  spec padded = if scores.is_narrow { values(scores.narrow) } else { values(scores.wide) }

  claim every own in 0..1 << 32 { count_above(padded, own) == count_above(scores.all, own) } by {
    padding_counts(padded, scores.all, own)
  }

  claim every own in Int(scores.best)..1 << 32 { count_above(scores.all, own) == 0 }
  claim count_above(scores.all, -1) == scores.size
}

proof fn bits_are_counted(mask: u64, row: [Int], own: Int) {
  require row.size == score_lanes, every k in 0..score_lanes { has_bit(mask, k) == (row[k] > own) }

  claim mask.count_ones() == count_above(row, own)

  prove mask.count_ones() == range_list(0, score_lanes).count(k => has_bit(mask, k))
}

proof fn mask_counts(mask: u64, all: [Int], start: Int, own: Int) {
  require 0 <= start <= all.size - score_lanes
  require every k in 0..score_lanes { has_bit(mask, k) == (all[start + k] > own) }

  claim count_above(all[..start + score_lanes], own)
    == count_above(all[..start], own) + mask.count_ones()

  bits_are_counted(mask, all[start..start + score_lanes], own)
}

proof fn picks_size(all: [Int], floor: Int, end: Int) {
  require 0 <= end <= all.size
  decreases end

  claim picks(all, floor, end).size == count_above(all[..end], floor - 1)

  if end > 0 { picks_size(all, floor, end - 1) }
}

pub proof fn picks_are(all: [Int], floor: Int, end: Int) {
  require 0 <= end <= all.size
  decreases end

  spec picked = picks(all, floor, end)

  claim every j in 0..picked.size {
    every i in 0..j { picked[i] < picked[j] }
  }

  claim every at in 0..end {
    if all[at] >= floor { picked.has(at) }
  }

  if end > 0 { picks_are(all, floor, end - 1) }
}

proof fn picks_none(all: [Int], floor: Int, start: Int, end: Int) {
  require 0 <= start <= end <= all.size, every at in start..end { all[at] < floor }
  decreases end

  claim picks(all, floor, end) == picks(all, floor, start)

  if end > start { picks_none(all, floor, start, end - 1) }
}

proof fn picks_one(
  all: [Int],
  floor: Int,
  start: Int,
  next: Int,
  found: u64,
  before: [Size],
  room: [Size],
  at: Int,
) {
  require is_picking(all, floor, start, next, found, before, at)
  require 0 <= at < before.size, room.size == before.size
  require room[at] == start + masks.first_set_bit(found), every i in 0..at { room[i] == before[i] }

  claim is_picking(
    all,
    floor,
    start,
    min(masks.first_set_bit(found) + 1, score_lanes),
    masks.clear_first_set_bit(found),
    room,
    at + 1,
  )

  first = masks.first_set_bit(found)

  picks_none(all, floor, start + next, start + first)
  if found != 0 {
    prove picks(all, floor, start + first + 1) == picks(all, floor, start + next) + [start + first]
  }
}

proof fn picks_skip_padding(padded: [Int], all: [Int], floor: Int, end: Int) {
  require padded.size >= all.size, every at, value in padded { value == (all.get(at) else 0) }
  require every score in all { score >= 0 }
  require 0 <= end <= padded.size, floor >= 0
  decreases end

  spec picked = picks(all, floor, min(end, all.size))

  claim if floor > 0 or end <= all.size { picks(padded, floor, end) == picked }
  claim if floor == 0 {
    picked.is_prefix_of(picks(padded, floor, end)) and picked.size == min(end, all.size)
  }

  if end > 0 { picks_skip_padding(padded, all, floor, end - 1) }
}

proof fn bits_are_counted_32(mask: u32) {
  claim mask.count_ones() == range_list(0, few).count(k => has_bit32(mask, k))
}

proof fn low_bits_are_kept(mask: u32, at: Int) {
  require 0 <= at < few

  claim every k in 0..32 {
    has_bit32(mask & ((u32(1) << at) - 1), k) == (k < at and has_bit32(mask, k))
  }
}

proof fn masks_give_position(all: [Int], at: Int, higher: u32, tied: u32) {
  require 0 <= at < all.size <= few, all[at] >= 0
  require every k in 0..few { has_bit32(higher, k) == ((all.get(k) else 0) > all[at]) }
  require every k in 0..few { has_bit32(tied, k) == ((all.get(k) else 0) == all[at]) }

  spec earlier = tied & ((u32(1) << at) - 1)

  claim higher.count_ones() == count_above(all, all[at])
  claim higher.count_ones() + earlier.count_ones() == position(all, at)

  bits_are_counted_32(higher)
  bits_are_counted_32(earlier)
  low_bits_are_kept(tied, at)
  prove every n in 0..few + 1 {
    range_list(0, n).count(k => has_bit32(higher, k))
      == count_above(all[..min(n, all.size)], all[at])
  }

  prove every n in 0..few + 1 {
    range_list(0, n).count(k => has_bit32(earlier, k))
      == all[..min(n, at)].count(other => other == all[at])
  }
}

proof fn ties_are_counted(all: [Int], at: Int, end: Int) {
  require 0 <= at < end <= all.size

  claim all[..at].count(other => other == all[at]) < all[..end].count(other => other == all[at])
  claim count_above(all, all[at]) + all.count(other => other == all[at])
    == count_above(all, all[at] - 1)
}

proof fn positions_follow_scores(all: [Int], a: Int, b: Int) {
  require 0 <= a < all.size, 0 <= b < all.size

  claim 0 <= position(all, a) < all.size
  claim if all[a] > all[b] or (all[a] == all[b] and a < b) { position(all, a) < position(all, b) }

  ties_are_counted(all, a, all.size)
  if all[a] > all[b] {
    prove count_above(all, all[a] - 1) <= count_above(all, all[b])
  }

  if a < b { ties_are_counted(all, a, b) }
}

proof fn positions_are_all_taken(all: [Int]) {
  claim every i in 0..all.size {
    any at in 0..all.size { position(all, at) == i }
  }

  prove every b in 0..all.size {
    every a in 0..b { position(all, a) != position(all, b) }
  } by {
    positions_follow_scores(all, a, b)
    positions_follow_scores(all, b, a)
  }

  prove every at in 0..all.size { 0 <= position(all, at) < all.size } by {
    positions_follow_scores(all, at, at)
  }

  pigeonhole_in_range(range_list(0, all.size), at => position(all, at), 0, all.size)
}

proof fn placed_are_ranked(leaders: [Leader], all: [Int], picked: [Size]) {
  require are_in_order(picked, all.size), leaders.size == picked.size
  require every at in 0..picked.size { is_placed(leaders, scores_of(all, picked), picked, at) }

  claim are_ranked(leaders, all, picked)

  theirs = scores_of(all, picked)
  positions_are_all_taken(theirs)
  prove every b in 0..picked.size {
    every a in 0..picked.size {
      if position(theirs, a) < position(theirs, b) {
        leaders[position(theirs, a)].is_before(leaders[position(theirs, b)])
      }
    }
  } by {
    positions_follow_scores(theirs, b, a)
  }
}

// In a sorted list, the first of those who tie comes after all who beat them.
proof fn sorted_ranks(sorted: [Leader], unsorted: [Leader], all: [Int]) {
  require is_permutation(sorted, unsorted), all == unsorted.map(leader => Int(leader.score))
  require every j in 0..sorted.size {
    every i in 0..j { sorted[i].score >= sorted[j].score }
  }

  claim every at in 0..sorted.size {
    if at == 0 or sorted[at].score != sorted[at - 1].score {
      count_above(all, sorted[at].score) == at
    }
  } by {
    own = sorted[at].score
    prove count_above(all, own) == unsorted.count(leader => leader.score > own)
    prove sorted[..at].count(leader => leader.score > own) == at
  }
}

proof fn picks_keep_counts(all: [Int], floor: Int, end: Int, own: Int) {
  require 0 <= end <= all.size, own >= floor
  decreases end

  claim picks(all, floor, end).count(at => (all.get(at) else 0) > own)
    == count_above(all[..end], own)

  if end > 0 { picks_keep_counts(all, floor, end - 1, own) }
}

// A candidate is within the places exactly when their score reaches that of the last place.
pub proof fn reaching_is_placing(all: [Int], last: Int, places: Int, at: Int) {
  require is_last_score(all, last, places), 0 <= at < all.size

  claim (count_above(all, all[at]) < places) == (all[at] >= last)
}

proof fn ranked_are_leaders(
  leaders: [Leader],
  all: [Int],
  picked: [Size],
  last: Cutoff,
  places: Int,
) {
  require last.is_last_place(all, places), picked == picks(all, last.score, all.size)
  require are_ranked(leaders, all, picked)

  claim are_leaders(leaders, all, places)

  prove every at in 0..all.size {
    (count_above(all, all[at]) < places) == (all[at] >= last.score)
  }

  prove every leader in leaders {
    count_above(scores_of(all, picked), leader.score) == count_above(all, leader.score)
  } by {
    picks_keep_counts(all, last.score, all.size, leader.score)
  }
}
