// Why counting in the contenders' rows gives what ranking everyone again would.
part of removal

// How the rows are laid out.

// One question's lanes, with an entry for each contender and then for the padding.
spec fn column<T: Lane>(rows: [Row<T>], k: Int) -> [Int] {
  opaque

  require 0 <= k < block

  claim result.size == 2 * rows.size
  claim every j, value in result { value == rows[j / 2][k + block * (j % 2)].score() }

  range_list(0, 2 * rows.size).map(j => cell(rows, k, j))
}

spec fn cell<T: Lane>(rows: [Row<T>], k: Int, j: Int) -> Int {
  row = rows.get(j / 2) else return 0
  lane = row.get(k + block * (j % 2)) else return 0
  lane.score()
}

spec fn is_highest(best: Int, all: [Int]) -> Bool {
  (every score in all { score <= best }) and (best == 0 or all.has(best))
}

// True if `column` has the contenders' scores, counted from `base`, and then zeros.
spec fn is_column(column: [Int], all: [Int], contenders: [Size], base: Int) -> Bool {
  column.size >= contenders.size and every j, value in column {
    value == if j < contenders.size { (all.get(contenders[j]) else 0) - base } else { 0 }
  }
}

spec fn Case.without(self, at: Int, k: Int) -> [Int] {
  @table.scores_without(@sheet, at * block + k)
}

spec fn Case.are_laid_out<T: Lane>(self, at: Int, before: [Row<T>], after: [Row<T>]) -> Bool {
  opaque
  before.size == after.size and every k in 0..block {
    is_column(column(before, k), @scores.all, @contenders, @base)
      and is_column(column(after, k), @without(at, k), @contenders, @base)
  }
}

// The last contender stands in for any beyond it.
spec fn Case.contender(self, j: Int) -> Int { @contenders.get(min(j, @contenders.size - 1)) else 0 }

spec fn Case.is_pair<T: Lane>(self, at: Int, i: Int, was: Row<T>, now: Row<T>) -> Bool {
  (a, b) = (@contender(2 * i), @contender(2 * i + 1))
  every k in 0..block {
    was[k].score() == (@scores.all.get(a) else 0) - @base
      and was[block + k].score() == (@scores.all.get(b) else 0) - @base
      and now[k].score() == (@without(at, k).get(a) else 0) - @base
      and now[block + k].score() == (@without(at, k).get(b) else 0) - @base
  }
}

// True if the first `count` rows are filled, and `best` has each lane's highest in `after`.
spec fn Case.has_rescored<T: Lane>(
  self,
  at: Int,
  count: Int,
  before: [Row<T>],
  after: [Row<T>],
  best: Row<T>,
) -> Bool {
  count <= before.size
    and count <= after.size
    and (every i in 0..count { @is_pair(at, i, before[i], after[i]) })
    and every k in 0..2 * block {
      (every i in 0..count { after[i][k].score() <= best[k].score() })
        and (best[k].score() == 0 or any i in 0..count { after[i][k].score() == best[k].score() })
    }
}

spec fn is_padded<T: Lane>(rows: [Row<T>], paired: [Row<T>], contenders: Int) -> Bool {
  size = contenders.ceil_div(2).round_up(stride)
  rows.size == paired.size and size <= rows.size and every i in 0..size {
    every k in 0..2 * block {
      rows[i][k].score() == if 2 * i + k / block < contenders { paired[i][k].score() } else { 0 }
    }
  }
}

proof fn padded_column<T: Lane>(rows: [Row<T>], paired: [Row<T>], contenders: Int, k: Int) {
  require is_padded(rows, paired, contenders), contenders >= 0, 0 <= k < block

  spec size = contenders.ceil_div(2).round_up(stride)

  claim every j, value in column(rows[..size], k) {
    value == if j < contenders { paired[j / 2][k + block * (j % 2)].score() } else { 0 }
  }
}

proof fn column_is_laid_out<T: Lane>(
  case: Case,
  at: Int,
  paired_before: [Row<T>],
  paired_after: [Row<T>],
  before: [Row<T>],
  after: [Row<T>],
  best: Row<T>,
  k: Int,
) {
  spec count = case.contenders.size
  spec size = count.ceil_div(2).round_up(stride)

  require case.has_rescored(at, count.ceil_div(2), paired_before, paired_after, best),
    0 <= k < block
  require is_padded(before, paired_before, count), is_padded(after, paired_after, count)

  claim is_column(column(before[..size], k), case.scores.all, case.contenders, case.base)
  claim is_column(column(after[..size], k), case.without(at, k), case.contenders, case.base)
  claim is_highest(max(best[k].score(), best[block + k].score()), column(after[..size], k))

  padded_column(before, paired_before, count, k)
  padded_column(after, paired_after, count, k)
  prove every j in 0..count {
    paired_before[j / 2][k + block * (j % 2)].score()
        == (case.scores.all.get(case.contenders[j]) else 0) - case.base
      and paired_after[j / 2][k + block * (j % 2)].score()
        == (case.without(at, k).get(case.contenders[j]) else 0) - case.base
  } by {
    prove case.is_pair(at, j / 2, paired_before[j / 2], paired_after[j / 2])
    cases j % 2 == 0
  }

  prove every i in 0..count.ceil_div(2) {
    column(after[..size], k)[2 * i] == paired_after[i][k].score()
      and column(after[..size], k)[min(2 * i + 1, count - 1)] == paired_after[i][block + k].score()
  } by {
    prove case.is_pair(at, i, paired_before[i], paired_after[i])
  }
}

proof fn padded_are_laid_out<T: Lane>(
  case: Case,
  at: Int,
  paired_before: [Row<T>],
  paired_after: [Row<T>],
  before: [Row<T>],
  after: [Row<T>],
  best: Row<T>,
) {
  spec count = case.contenders.size
  spec size = count.ceil_div(2).round_up(stride)

  require case.has_rescored(at, count.ceil_div(2), paired_before, paired_after, best)
  require is_padded(before, paired_before, count), is_padded(after, paired_after, count)

  claim case.are_laid_out(at, before[..size], after[..size]) by {
    prove every k in 0..block {
      is_column(column(before[..size], k), case.scores.all, case.contenders, case.base)
        and is_column(column(after[..size], k), case.without(at, k), case.contenders, case.base)
    } by {
      column_is_laid_out(case, at, paired_before, paired_after, before, after, best, k)
    }
  }

  claim every k in 0..block {
    is_highest(max(best[k].score(), best[block + k].score()), column(after[..size], k))
  } by {
    column_is_laid_out(case, at, paired_before, paired_after, before, after, best, k)
  }
}
