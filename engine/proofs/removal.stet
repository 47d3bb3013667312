// Why counting in the contenders' rows gives what ranking everyone again would.
part of removal

// How the rows are laid out.

// One question's lanes, with an entry for each contender and then for the padding.
spec fn column<T: Lane>(rows: [Row<T>], k: Int) -> [Int] {
  opaque

  require 0 <= k < block

  claim result.size == 2 * rows.size
  claim every j, value in result { value == rows[j / 2][k + block * (j % 2)].score() }

  range_list(0, 2 * rows.size).map(j => cell(rows, k, j))
}

spec fn cell<T: Lane>(rows: [Row<T>], k: Int, j: Int) -> Int {
  row = rows.get(j / 2) else return 0
  lane = row.get(k + block * (j % 2)) else return 0
  lane.score()
}

spec fn is_highest(best: Int, all: [Int]) -> Bool {
  (every score in all { score <= best }) and (best == 0 or all.has(best))
}

// True if `column` has the contenders' scores, counted from `base`, and then zeros.
spec fn is_column(column: [Int], all: [Int], contenders: [Size], base: Int) -> Bool {
  column.size >= contenders.size and every j, value in column {
    value == if j < contenders.size { (all.get(contenders[j]) else 0) - base } else { 0 }
  }
}

spec fn Case.without(self, at: Int, k: Int) -> [Int] {
  @table.scores_without(@sheet, at * block + k)
}

spec fn Case.are_laid_out<T: Lane>(self, at: Int, before: [Row<T>], after: [Row<T>]) -> Bool {
  opaque
  before.size == after.size and every k in 0..block {
    is_column(column(before, k), @scores.all, @contenders, @base)
      and is_column(column(after, k), @without(at, k), @contenders, @base)
  }
}

// The last contender stands in for any beyond it.
spec fn Case.contender(self, j: Int) -> Int { @contenders.get(min(j, @contenders.size - 1)) else 0 }

spec fn Case.is_pair<T: Lane>(self, at: Int, i: Int, was: Row<T>, now: Row<T>) -> Bool {
  (a, b) = (@contender(2 * i), @contender(2 * i + 1))
  every k in 0..block {
    was[k].score() == (@scores.all.get(a) else 0) - @base
      and was[block + k].score() == (@scores.all.get(b) else 0) - @base
      and now[k].score() == (@without(at, k).get(a) else 0) - @base
      and now[block + k].score() == (@without(at, k).get(b) else 0) - @base
  }
}

// True if the first `count` rows are filled, and `best` has each lane's highest in `after`.
spec fn Case.has_rescored<T: Lane>(
  self,
  at: Int,
  count: Int,
  before: [Row<T>],
  after: [Row<T>],
  best: Row<T>,
) -> Bool {
  count <= before.size
    and count <= after.size
    and (every i in 0..count { @is_pair(at, i, before[i], after[i]) })
    and every k in 0..2 * block {
      (every i in 0..count { after[i][k].score() <= best[k].score() })
        and (best[k].score() == 0 or any i in 0..count { after[i][k].score() == best[k].score() })
    }
}

spec fn is_padded<T: Lane>(rows: [Row<T>], paired: [Row<T>], contenders: Int) -> Bool {
  size = contenders.ceil_div(2).round_up(stride)
  rows.size == paired.size and size <= rows.size and every i in 0..size {
    every k in 0..2 * block {
      rows[i][k].score() == if 2 * i + k / block < contenders { paired[i][k].score() } else { 0 }
    }
  }
}

proof fn padded_column<T: Lane>(rows: [Row<T>], paired: [Row<T>], contenders: Int, k: Int) {
  require is_padded(rows, paired, contenders), contenders >= 0, 0 <= k < block

  spec size = contenders.ceil_div(2).round_up(stride)

  claim every j, value in column(rows[..size], k) {
    value == if j < contenders { paired[j / 2][k + block * (j % 2)].score() } else { 0 }
  }
}

proof fn column_is_laid_out<T: Lane>(
  case: Case,
  at: Int,
  paired_before: [Row<T>],
  paired_after: [Row<T>],
  before: [Row<T>],
  after: [Row<T>],
  best: Row<T>,
  k: Int,
) {
  spec count = case.contenders.size
  spec size = count.ceil_div(2).round_up(stride)

  require case.has_rescored(at, count.ceil_div(2), paired_before, paired_after, best),
    0 <= k < block
  require is_padded(before, paired_before, count), is_padded(after, paired_after, count)

  claim is_column(column(before[..size], k), case.scores.all, case.contenders, case.base)
  claim is_column(column(after[..size], k), case.without(at, k), case.contenders, case.base)
  claim is_highest(max(best[k].score(), best[block + k].score()), column(after[..size], k))

  padded_column(after, paired_after, count, k)
}

proof fn padded_are_laid_out<T: Lane>(
  case: Case,
  at: Int,
  paired_before: [Row<T>],
  paired_after: [Row<T>],
  before: [Row<T>],
  after: [Row<T>],
  best: Row<T>,
) {
  spec count = case.contenders.size
  spec size = count.ceil_div(2).round_up(stride)

  require case.has_rescored(at, count.ceil_div(2), paired_before, paired_after, best)
  require is_padded(before, paired_before, count), is_padded(after, paired_after, count)

  claim case.are_laid_out(at, before[..size], after[..size]) by {
    prove every k in 0..block {
      is_column(column(before[..size], k), case.scores.all, case.contenders, case.base)
        and is_column(column(after[..size], k), case.without(at, k), case.contenders, case.base)
    } by {
      column_is_laid_out(case, at, paired_before, paired_after, before, after, best, k)
    }
  }

  claim every k in 0..block {
    is_highest(max(best[k].score(), best[block + k].score()), column(after[..size], k))
  } by {
    column_is_laid_out(case, at, paired_before, paired_after, before, after, best, k)
  }
}

// Counting in lanes.

// What a lane holds for a count.
spec fn up_to_full<T: Lane>(count: Int) -> Int {
  if is_byte<T>() { min(count, 255) } else { count }
}

spec fn is_doubled<T: Lane>(row: Row<T>) -> Bool {
  every k in 0..block { row[k] == row[block + k] }
}

spec fn is_at_most(all: [Int], best: Int) -> Bool {
  every score in all { score <= best }
}

spec fn is_nth_best_within(all: [Int], n: Int, low: Int, range: Int) -> Bool {
  count_above(all, low + range) < n <= count_above(all, low - 1)
}

spec fn lane_at<T: Lane>(rows: [Row<T>], i: Int, k: Int) -> Int {
  row = rows.get(i) else return 0
  lane = row.get(k) else return 0
  lane.score()
}

spec fn lane_reaching<T: Lane>(rows: [Row<T>], floor: Int, k: Int, end: Int) -> Int {
  decreases end
  claim result >= 0

  if end <= 0 {
    0
  } else {
    lane_reaching(rows, floor, k, end - 1) + Int(lane_at(rows, end - 1, k) >= floor)
  }
}

spec fn is_with_row<T: Lane>(more: Row<T>, counts: Row<T>, row: Row<T>, floor: Row<T>) -> Bool {
  every k in 0..2 * block {
    more[k].score() == up_to_full<T>(counts[k].score() + Int(row[k] >= floor[k]))
  }
}

spec fn have_reached<T: Lane>(
  even: Row<T>,
  odd: Row<T>,
  rows: [Row<T>],
  floor: Row<T>,
  end: Int,
) -> Bool {
  every k in 0..2 * block {
    up_to_full<T>(even[k].score() + odd[k].score())
      == up_to_full<T>(lane_reaching(rows, floor[k].score(), k, end))
  }
}

proof fn halves_reach<T: Lane>(rows: [Row<T>], floor: Int, k: Int, end: Int) {
  require 0 <= k < block, 0 <= end <= rows.size
  decreases end

  claim lane_reaching(rows, floor, k, end) + lane_reaching(rows, floor, block + k, end)
    == count_above(column(rows, k)[..2 * end], floor - 1)

  if end > 0 { halves_reach(rows, floor, k, end - 1) }
}

// Why the contenders are enough.

// How many of the first `end` entries reach `a_floor` in `a`, and don't reach `b_floor` in `b`.
spec fn crossing(a: [Int], a_floor: Int, b: [Int], b_floor: Int, end: Int) -> Int {
  decreases end
  claim result >= 0

  if end <= 0 { return 0 }
  crossing(a, a_floor, b, b_floor, end - 1) + Int(crosses(a, a_floor, b, b_floor, end - 1))
}

spec fn crosses(a: [Int], a_floor: Int, b: [Int], b_floor: Int, at: Int) -> Bool {
  (a.get(at) else 0) >= a_floor and (b.get(at) else 0) < b_floor
}

// True if no score in `lower` is higher than in `all`, or more than `margin` lower.
spec fn is_within(lower: [Int], all: [Int], margin: Int) -> Bool {
  lower.size == all.size and every at, score in lower { all[at] - margin <= score <= all[at] }
}

proof fn counts_are_within(lower: [Int], all: [Int], margin: Int, score: Int, end: Int) {
  require is_within(lower, all, margin), 0 <= end <= all.size
  decreases end

  claim count_above(lower[..end], score) <= count_above(all[..end], score)
  claim count_above(all[..end], score - 1) <= count_above(lower[..end], score - 1 - margin)

  if end > 0 { counts_are_within(lower, all, margin, score, end - 1) }
}

proof fn picks_cross(
  all: [Int],
  floor: Int,
  a: [Int],
  a_floor: Int,
  b: [Int],
  b_floor: Int,
  end: Int,
) {
  require 0 <= end <= all.size, a.size == all.size
  require every at, score in a { score < a_floor or all[at] >= floor }
  decreases end

  claim picks(all, floor, end).count(at => crosses(a, a_floor, b, b_floor, at))
    == crossing(a, a_floor, b, b_floor, end)

  if end > 0 { picks_cross(all, floor, a, a_floor, b, b_floor, end - 1) }
}

proof fn columns_cross(
  a_column: [Int],
  a: [Int],
  a_floor: Int,
  b_column: [Int],
  b: [Int],
  b_floor: Int,
  contenders: [Size],
  base: Int,
  end: Int,
) {
  require is_column(a_column, a, contenders, base), is_column(b_column, b, contenders, base)
  require 0 <= end <= a_column.size, a_column.size == b_column.size, a_floor > base
  decreases end

  claim crossing(a_column, a_floor - base, b_column, b_floor - base, end)
    == contenders[..min(end, contenders.size)].count(at => crosses(a, a_floor, b, b_floor, at))

  if end > 0 {
    columns_cross(a_column, a, a_floor, b_column, b, b_floor, contenders, base, end - 1)
  }
}

// Nobody else comes within the margin of the last place, with or without a question.
proof fn contenders_cross(
  case: Case,
  a_column: [Int],
  a: [Int],
  a_floor: Int,
  b_column: [Int],
  b: [Int],
  b_floor: Int,
) {
  require case.is_valid(),
    is_within(a, case.scores.all, case.sheet.margin),
    a_floor >= Int(case.cutoff) - case.sheet.margin
  require is_column(a_column, a, case.contenders, case.base),
    is_column(b_column, b, case.contenders, case.base)
  require a_column.size == b_column.size

  claim crossing(a_column, a_floor - case.base, b_column, b_floor - case.base, a_column.size)
    == crossing(a, a_floor, b, b_floor, a.size)

  columns_cross(
    a_column, a, a_floor, b_column, b, b_floor, case.contenders, case.base, a_column.size,
  )
  picks_cross(case.scores.all, case.floor(), a, a_floor, b, b_floor, a.size)
}

proof fn crossing_is_reaching(a: [Int], floor: Int, ceiling: Int, end: Int) {
  require is_at_most(a, ceiling - 1), 0 <= end <= a.size
  decreases end

  claim crossing(a, floor, a, ceiling, end) == count_above(a[..end], floor - 1)

  if end > 0 { crossing_is_reaching(a, floor, ceiling, end - 1) }
}

proof fn contenders_reach(case: Case, lanes: [Int], a: [Int], floor: Int) {
  require case.is_valid(),
    is_within(a, case.scores.all, case.sheet.margin),
    floor >= Int(case.cutoff) - case.sheet.margin
  require is_column(lanes, a, case.contenders, case.base)

  claim count_above(lanes, floor - case.base - 1) == count_above(a, floor - 1)

  contenders_cross(case, lanes, a, floor, lanes, a, 1 << 32)
  crossing_is_reaching(lanes, floor - case.base, (1 << 32) - case.base, lanes.size)
}

proof fn columns_are_in_range(case: Case, at: Int, k: Int, before: [Int], after: [Int]) {
  spec margin = Int(case.sheet.margin)

  require case.is_valid(), is_column(before, case.scores.all, case.contenders, case.base)
  require is_column(after, case.without(at, k), case.contenders, case.base)

  claim is_nth_best_within(after, min(case.places, case.scores.size), margin + 1, margin)
  claim case.scores.best >= case.cutoff, is_at_most(before, case.scores.best - case.base)

  counts_are_within(case.without(at, k), case.scores.all, margin, case.cutoff, case.scores.size)
  contenders_reach(case, after, case.without(at, k), case.cutoff - margin)
  contenders_reach(case, after, case.without(at, k), case.cutoff + 1)
}

// Who is dropped and added.

spec fn lane_crossing<T: Lane>(
  a: [Row<T>],
  a_floor: Int,
  b: [Row<T>],
  b_floor: Int,
  k: Int,
  end: Int,
) -> Int {
  decreases end
  claim result >= 0

  if end <= 0 { return 0 }
  lane_crossing(a, a_floor, b, b_floor, k, end - 1)
    + Int(lane_at(a, end - 1, k) >= a_floor and lane_at(b, end - 1, k) < b_floor)
}

proof fn halves_cross<T: Lane>(
  a: [Row<T>],
  a_floor: Int,
  b: [Row<T>],
  b_floor: Int,
  k: Int,
  end: Int,
) {
  require 0 <= k < block, 0 <= end <= a.size, a.size == b.size
  decreases end

  claim lane_crossing(a, a_floor, b, b_floor, k, end)
      + lane_crossing(a, a_floor, b, b_floor, block + k, end)
    == crossing(column(a, k), a_floor, column(b, k), b_floor, 2 * end)

  if end > 0 { halves_cross(a, a_floor, b, b_floor, k, end - 1) }
}

spec fn are_lane_counts<T: Lane>(
  dropped: T,
  added: T,
  moved: T,
  before: [Row<T>],
  after: [Row<T>],
  old_cutoff: T,
  new_cutoff: T,
  old_best: T,
  new_best: T,
  k: Int,
  end: Int,
) -> Bool {
  dropped.score()
      == up_to_full<T>(lane_crossing(before, old_cutoff.score(), after, new_cutoff.score(), k, end))
    and added.score()
      == up_to_full<T>(lane_crossing(after, new_cutoff.score(), before, old_cutoff.score(), k, end))
    and (moved.score() > 0)
      == (lane_crossing(before, old_best.score(), after, new_best.score(), k, end)
          + lane_crossing(after, new_best.score(), before, old_best.score(), k, end)
        > 0)
}

// The same as `proved.change`, given the scores in first and last place.
spec fn moves(
  before: [Int],
  after: [Int],
  old_cutoff: Int,
  new_cutoff: Int,
  old_best: Int,
  new_best: Int,
) -> SwayCounts {
  dropped = crossing(before, old_cutoff, after, new_cutoff, before.size)
  added = crossing(after, new_cutoff, before, old_cutoff, before.size)
  at_first = crossing(before, old_best, after, new_best, before.size)
    + crossing(after, new_best, before, old_best, before.size)
  SwayCounts {
    new_first: Int(at_first > 0),
    new_recommendations: Int(dropped + added > 0),
    dropped,
    added,
  }
}

spec fn are_counts<T: Lane>(dropped: T, added: T, moved: T, counts: SwayCounts) -> Bool {
  dropped.score() == up_to_full<T>(counts.dropped)
    and added.score() == up_to_full<T>(counts.added)
    and counts.new_first == Int(moved.score() > 0)
    and counts.new_recommendations == Int(counts.dropped + counts.added > 0)
    and counts.unranked == 0
}

spec fn Case.change(self, at: Int, k: Int) -> SwayCounts {
  proved.change(@scores.all, @without(at, k), @places)
}

spec fn Case.is_counted(self, at: Int, earlier: Changes, changes: Changes) -> Bool {
  every k in 0..block { changes.of(k) == earlier.of(k).plus(@change(at, k)) }
}

proof fn crossing_is_leaving(a: [Int], a_last: Int, b: [Int], b_last: Int, places: Int, end: Int) {
  require is_last_score(a, a_last, places), is_last_score(b, b_last, places)
  require a.size == b.size, 0 <= end <= a.size
  decreases end

  claim crossing(a, a_last, b, b_last, end)
    == range_list(0, end).count(at => is_placed(a, places, at) and not is_placed(b, places, at))

  if end > 0 {
    crossing_is_leaving(a, a_last, b, b_last, places, end - 1)
    reaching_is_placing(a, a_last, places, end - 1)
    reaching_is_placing(b, b_last, places, end - 1)
  }
}

proof fn columns_leave(
  case: Case,
  before: [Int],
  after: [Int],
  lower: [Int],
  places: Int,
  old_last: Int,
  new_last: Int,
) {
  spec (all, base) = (case.scores.all, case.base)

  require case.is_valid(), is_within(lower, all, case.sheet.margin), before.size == after.size
  require is_column(before, all, case.contenders, base),
    is_column(after, lower, case.contenders, base)
  require old_last >= case.cutoff, is_last_score(all, old_last, places)
  require new_last > case.sheet.margin,
    is_nth_best_within(after, min(places, all.size), new_last, 0)

  claim crossing(before, old_last - base, after, new_last, before.size)
    == count_leaving(all, lower, places)
  claim crossing(after, new_last, before, old_last - base, before.size)
    == count_leaving(lower, all, places)

  contenders_reach(case, after, lower, new_last + base)
  contenders_reach(case, after, lower, new_last + base + 1)
  contenders_cross(case, before, all, old_last, after, lower, new_last + base)
  contenders_cross(case, after, lower, new_last + base, before, all, old_last)
  crossing_is_leaving(all, old_last, lower, new_last + base, places, all.size)
  crossing_is_leaving(lower, new_last + base, all, old_last, places, all.size)
}

proof fn columns_give_change(
  case: Case,
  at: Int,
  k: Int,
  before: [Int],
  after: [Int],
  new_cutoff: Int,
  new_best: Int,
) {
  require case.is_valid(),
    before.size == after.size,
    is_column(before, case.scores.all, case.contenders, case.base)
  require is_column(after, case.without(at, k), case.contenders, case.base),
    is_highest(new_best, after)
  require new_cutoff > case.sheet.margin,
    is_nth_best_within(after, min(case.places, case.scores.size), new_cutoff, 0)

  claim moves(
    before,
    after,
    case.cutoff - case.base,
    new_cutoff,
    case.scores.best - case.base,
    new_best,
  ) == case.change(at, k)

  columns_are_in_range(case, at, k, before, after)
  prove new_best >= new_cutoff, is_nth_best_within(after, 1, new_best, 0)
  prove is_last_score(case.scores.all, case.scores.best, 1)
  columns_leave(case, before, after, case.without(at, k), case.places, case.cutoff, new_cutoff)
  columns_leave(case, before, after, case.without(at, k), 1, case.scores.best, new_best)
}
