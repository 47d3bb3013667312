// Works out how voters' recommendations change when each question is removed, with a question in
// each vector lane.
//
// Removing a question takes its points out of each score, and so lowers a score by at most the
// voter's `margin`. A candidate who trails the last place by more than that can't catch up, so only
// a few contenders have to be scored again.
part proofs/removal

import masks
import cpu/simd512
import ../proved { SwayCounts, count_above, count_leaving, is_placed }
import ./lane { Lane, as_count, fits, is_byte }
import ./leaders { Picked, is_last_score, picks, reaching_is_placing }
import ./points { PointsTable }
import ./scores { Scores }
import ./sheet { Sheet, block, choices_at, earns_at_most }

// The counts that `audit.Sway` describes, for one block of questions.
pub data Changes {
  new_first: [Int; block] = [0; block],
  new_recommendations: [Int; block] = [0; block],
  dropped: [Int; block] = [0; block],
  added: [Int; block] = [0; block],
}

pub spec fn Changes.of(self, k: Int) -> SwayCounts {
  SwayCounts {
    new_first: @new_first.get(k) else 0,
    new_recommendations: @new_recommendations.get(k) else 0,
    dropped: @dropped.get(k) else 0,
    added: @added.get(k) else 0,
  }
}

// Two candidates' scores, with a lane for each question of a block. They're counted from a `base`
// that usually makes them fit in bytes and always leaves them above 0, so that 0 stands for nobody.
type Row<T> = [T; 2 * block]

// The contenders' scores with all the questions, and without each lane's.
type Rows<T> { before: List<Row<T>> = [], after: List<Row<T>> = [] }

// Rows are padded to a multiple of this, so that loops over them have no odd ones to finish.
const stride = 4

// Adds up the changes over many voters.
pub type Removals {
  pub readonly changes: List<Changes>,
  contenders: Picked,
  narrow: Rows<u8> = Rows {},
  wide: Rows<u32> = Rows {},
}

pub spec fn Removals.of(self, question: Int) -> SwayCounts {
  changes = @changes.get(question / block) else return SwayCounts {}
  changes.of(question % block)
}

pub fn Removals.new(questions: Size) -> Removals {
  claim result.changes.size == questions.ceil_div(block)
  claim every question in 0..questions { result.of(question) == SwayCounts {} }

  Removals { changes: List.filled(questions.ceil_div(block), Changes {}), contenders: Picked.new() }
}

// One voter, with all the questions.
type Case {
  table: read PointsTable,
  sheet: read Sheet,
  scores: read Scores,
  contenders: [Size],
  places: Size,
  cutoff: u32,
  base: Int where -(1 << 32) < it < 1 << 32,
}

// The lowest score that makes a contender.
spec fn Case.floor(self) -> Int { max(Int(@cutoff) - @sheet.margin, 0) }

spec fn Case.is_valid(self) -> Bool {
  @table.takes(@sheet)
    and @scores.is_filled()
    and @scores.all == @table.scores(@sheet)
    and is_last_score(@scores.all, @cutoff, @places)
    and @contenders == picks(@scores.all, @floor(), @scores.size)
    and @base == Int(@cutoff) - 2 * @sheet.margin - 1
}

// True if these lanes hold all that's worked out in them, apart from the counts.
spec fn Case.suits<T: Lane>(self) -> Bool {
  fits<T>(@scores.best - @base + @sheet.margin)
    and (not is_byte<T>() or min(@places, @scores.size) <= 255)
}

// Counts one voter.
pub fn Removals.add(edit self, table: PointsTable, sheet: Sheet, scores: Scores, places: Size) {
  require places >= 1
  proved require table.takes(sheet), scores.is_filled(), scores.all == table.scores(sheet)
  proved require scores.size >= 1, @changes.size == table.questions.ceil_div(block)

  claim @changes.size == old @changes.size
  claim every question in 0..@changes.size * block {
    @of(question) == (old self).of(question)
      .plus(proved.change(scores.all, table.scores_without(sheet, question), places))
  }

  cutoff = leaders.cutoff(scores, places).score
  @contenders.fill(scores, cutoff.saturating_sub(sheet.margin))
  case = Case {
    table,
    sheet,
    scores,
    contenders: @contenders.candidates(),
    places,
    cutoff,
    base: Int(cutoff) - 2 * Int(sheet.margin) - 1,
  }

  // A lane also has to hold a guess that's a margin too high.
  may_fit_bytes = max(scores.best - case.base + sheet.margin, case.filled()) <= u8.max_value()
  spec earlier = @changes
  for at in 0..@changes.size {
    invariant every i, counted in @changes {
      if i < at { case.is_counted(i, earlier[i], counted) } else { counted == earlier[i] }
    }

    edit changes = @changes[at]
    is_counted = may_fit_bytes and case.count(at, edit @narrow, edit changes)

    // `count` claims that it only gives up on bytes, so the wide count always succeeds.
    if not is_counted { _ = case.count(at, edit @wide, edit changes) }
  }
}

// How many places there are candidates for.
inline fn Case.filled(self) -> Size { min(@places, @scores.size) }

inline fn Case.lane_of<T: Lane>(self, score: u32) -> T {
  proved require fits<T>(score - @base)

  T.from_score(score - @base)
}

// Counts one block of questions. Returns false, and counts nothing, if a count fills its lane.
simd fn Case.count<T: Lane>(self, at: Size, edit rows: Rows<T>, edit changes: Changes) -> Bool {
  proved require @is_valid(), @suits<T>(), at * block < @table.questions
  claim if result {
    @is_counted(at, old changes, changes)
  } else {
    changes == old changes and is_byte<T>()
  }

  simd512.enable()
  zero = T.from_score(0)
  size = @contenders.size.ceil_div(2).round_up(stride)
  rows.before.grow_to(size + stride, [zero; 2 * block])
  rows.after.grow_to(size + stride, [zero; 2 * block])
  new_best = @rescore(at, edit rows.before, edit rows.after)

  (before, after) = (rows.before[..size], rows.after[..size])
  prove every k in 0..block {
    is_nth_best_within(column(after, k), @filled(), Int(@sheet.margin) + 1, @sheet.margin)
      and is_at_most(column(before, k), @scores.best - @base)
  } by {
    columns_are_in_range(self, at, k, column(before, k), column(after, k))
  }

  new_cutoff = nth_best(after, as_count(@filled()), u32(@sheet.margin) + 1, @sheet.margin)
  (old_best, old_cutoff) = (@lane_of<T>(@scores.best), @lane_of<T>(@cutoff))
  (dropped, added, moved) = count_moves(before, after, old_cutoff, new_cutoff, old_best, new_best)
  prove every k in 0..block { are_counts(dropped[k], added[k], moved[k], @change(at, k)) } by {
    columns_give_change(
      self,
      at,
      k,
      column(before, k),
      column(after, k),
      new_cutoff[k].score(),
      new_best[k].score(),
    )
  }

  if masks.bitmask_x32(k => max(dropped[k], added[k]).is_full()) != 0 { return false }

  changes.add(dropped, added, moved)
  true
}

pub inline fn Changes.add<T: Lane>(edit self, dropped: Row<T>, added: Row<T>, moved: Row<T>) {
  zero = T.from_score(0)
  for k in 0..block {
    @dropped[k] += dropped[k].score()
    @added[k] += added[k].score()
    @new_recommendations[k] += Int(max(dropped[k], added[k]) != zero)
    @new_first[k] += Int(moved[k] != zero)
  }
}

// Returns how many contenders each question's removal drops and adds, and whether it moves any into
// or out of first place.
inline fn count_moves<T: Lane>(
  before: [Row<T>],
  after: [Row<T>],
  old_cutoff: T,
  new_cutoff: Row<T>,
  old_best: T,
  new_best: Row<T>,
) -> (Row<T>, Row<T>, Row<T>) {
  proved require before.size == after.size, is_doubled(new_cutoff), is_doubled(new_best)
  proved require every k in 0..block {
    is_at_most(column(before, k), old_best.score())
      and is_at_most(column(after, k), new_best[k].score())
  }

  claim every k in 0..block {
    are_counts(
      result.0[k],
      result.1[k],
      result.2[k],
      moves(
        column(before, k),
        column(after, k),
        old_cutoff.score(),
        new_cutoff[k].score(),
        old_best.score(),
        new_best[k].score(),
      ),
    )
  }

  (zero, one) = (T.from_score(0), T.from_score(1))
  var dropped = [zero; 2 * block], added = [zero; 2 * block], moved = [zero; 2 * block]
  for i in 0..before.size {
    invariant every k in 0..2 * block {
      are_lane_counts(
        dropped[k],
        added[k],
        moved[k],
        before,
        after,
        old_cutoff,
        new_cutoff[k],
        old_best,
        new_best[k],
        k,
        i,
      )
    }

    (was, now) = (before[i], after[i])
    prove every k in 0..2 * block { was[k] <= old_best and now[k] <= new_best[k] } by {
      prove column(before, k % block)[2 * i + k / block] == was[k].score()
    }

    for k in 0..2 * block {
      (was_in, is_in) = (was[k] >= old_cutoff, now[k] >= new_cutoff[k])
      dropped[k] = if was_in & (not is_in) { dropped[k].plus_up_to_full(one) } else { dropped[k] }
      added[k] = if is_in & (not was_in) { added[k].plus_up_to_full(one) } else { added[k] }
      moved[k] = if (was[k] == old_best) != (now[k] == new_best[k]) { one } else { moved[k] }
    }
  }

  (all_dropped, all_added, all_moved) =
    (both_halves(dropped), both_halves(added), both_halves(moved))
  prove every k in 0..block {
    are_counts(
      all_dropped[k],
      all_added[k],
      all_moved[k],
      moves(
        column(before, k),
        column(after, k),
        old_cutoff.score(),
        new_cutoff[k].score(),
        old_best.score(),
        new_best[k].score(),
      ),
    )
  } by {
    halves_cross(before, old_cutoff.score(), after, new_cutoff[k].score(), k, before.size)
    halves_cross(after, new_cutoff[k].score(), before, old_cutoff.score(), k, before.size)
    halves_cross(before, old_best.score(), after, new_best[k].score(), k, before.size)
    halves_cross(after, new_best[k].score(), before, old_best.score(), k, before.size)
  }

  (all_dropped, all_added, all_moved)
}

// Fills the rows and their padding, and returns the best score without each question.
inline fn Case.rescore<T: Lane>(
  self,
  at: Size,
  edit before: [Row<T>],
  edit after: [Row<T>],
) -> Row<T> {
  spec size = @contenders.size.ceil_div(2).round_up(stride)

  proved require @is_valid(), @suits<T>(), at * block < @table.questions
  proved require before.size >= size + stride, after.size >= size + stride
  claim before.size == old before.size, after.size == old after.size
  claim size <= before.size
    and size <= after.size
    and @are_laid_out(at, before[..size], after[..size])
  claim every k in 0..block {
    result[k] == result[block + k] and is_highest(result[k].score(), column(after[..size], k))
  }

  zero = T.from_score(0)
  var best = [zero; 2 * block]
  pairs = @contenders.size.ceil_div(2)
  if @table.pairs_for(@sheet) is some(by_pairs) {
    voter = by_pairs.voter_block(@sheet, at)
    for i in 0..pairs {
      (a, b) = @pair(i)
      earned = voter.earned_by_two<T>(a, b)
      proof voter.gives_what_is_earned(earned, @table.scale, @table.field, @sheet, at, a, b)
      @rescore_pair(at, i, earned, edit before, edit after, edit best)
    }
  } else {
    for i in 0..pairs {
      (a, b) = @pair(i)
      earned = @table.earned_by_two<T>(@sheet, at, a, b)
      @rescore_pair(at, i, earned, edit before, edit after, edit best)
    }
  }

  spec (paired_before, paired_after) = (before, after)
  pad(@contenders.size, edit before)
  pad(@contenders.size, edit after)
  var both = [zero; 2 * block]
  for k in 0..block {
    (both[k], both[block + k]) = (max(best[k], best[block + k]), max(best[k], best[block + k]))
  }

  proof padded_are_laid_out(self, at, paired_before, paired_after, before, after, best)
  both
}

// The contenders go two at a time, and an odd one out is paired with itself.
inline fn Case.pair(self, i: Size) -> (Size, Size) {
  (@contenders[2 * i], @contenders[min(2 * i + 1, @contenders.size - 1)])
}

inline fn Case.rescore_pair<T: Lane>(
  self,
  at: Size,
  i: Size,
  earned: Row<T>,
  edit before: [Row<T>],
  edit after: [Row<T>],
  edit best: Row<T>,
) {
  proved require @suits<T>(), i < before.size, i < after.size
  proved require @is_valid(), 2 * i < @contenders.size, @has_rescored(at, i, before, after, best)
  proved require @sheet.is_earned(
    earned,
    @table.scale,
    @table.field,
    at,
    @contender(2 * i),
    @contender(2 * i + 1),
  )
  claim before.size == old before.size,
    after.size == old after.size,
    @has_rescored(at, i + 1, before, after, best)

  (a, b) = @pair(i)
  (of_a, of_b) = (@lane_of<T>(@scores.of(a)), @lane_of<T>(@scores.of(b)))
  zero = T.from_score(0)
  var was = [zero; 2 * block], now = [zero; 2 * block]
  for k in 0..block { (was[k], was[block + k]) = (of_a, of_b) }
  prove every k in 0..2 * block {
    earned[k].score() <= @sheet.margin and was[k].score() > @sheet.margin
  }

  for k in 0..2 * block { now[k] = was[k] - earned[k] }
  prove @is_pair(at, i, was, now)
  for k in 0..2 * block { best[k] = max(best[k], now[k]) }
  (before[i], after[i]) = (was, now)
}

// Clears the second half of an odd one out's row, and the rows up to a whole stride.
inline fn pad<T: Lane>(contenders: Size, edit rows: [Row<T>]) {
  proved require rows.size >= contenders.ceil_div(2) + stride
  claim is_padded(rows, old rows, contenders)

  zero = T.from_score(0)
  whole = contenders / 2
  if contenders % 2 == 1 {
    edit row = rows[whole]
    for k in block..2 * block { row[k] = zero }
  }

  for j in 0..stride - 1 { rows[contenders - whole + j] = [zero; 2 * block] }
}

// Finds each question's nth best score a bit at a time, given that it's from `low` to
// `low + range`.
inline fn nth_best<T: Lane>(rows: [Row<T>], n: Size, low: u32, range: u16) -> Row<T> {
  proved require rows.size % stride == 0,
    every k in 0..block { is_nth_best_within(column(rows, k), n, low, range) }
  proved require fits<T>(n), fits<T>(low + 2 * range)
  claim is_doubled(result)
  claim every k in 0..block {
    result[k].score() >= low and is_nth_best_within(column(rows, k), n, result[k].score(), 0)
  }

  (zero, enough) = (T.from_score(0), T.from_score(n))
  var found = [T.from_score(low); 2 * block]
  prove (1 << range.bit_width()) > range, (1 << range.bit_width()) <= 2 * range + 1
  prove every k in 0..block {
    count_above(column(rows, k), low + (1 << range.bit_width()) - 1)
      <= count_above(column(rows, k), Int(low) + range)
  }

  for bit in reverse 0..range.bit_width() {
    invariant is_doubled(found)
    invariant every k in 0..2 * block {
      found[k].score() + (1 << bit) <= low + (1 << range.bit_width())
    }

    invariant every k in 0..block {
      found[k].score() >= low
        and is_nth_best_within(column(rows, k), n, found[k].score(), (1 << bit) - 1)
    }

    step = T.from_score(1 << bit)
    prove 1 << (bit + 1) == 2 * step.score()
    var guess = [zero; 2 * block]
    for k in 0..2 * block { guess[k] = found[k] + step }
    reaching = count_reaching(rows, guess)
    for k in 0..2 * block {
      found[k] = if reaching[k] >= enough { guess[k] } else { found[k] }
    }
  }

  found
}

// Counts each question's scores that are at least its `floor`.
inline fn count_reaching<T: Lane>(rows: [Row<T>], floor: Row<T>) -> Row<T> {
  proved require rows.size % stride == 0, is_doubled(floor)
  claim is_doubled(result)
  claim every k in 0..block {
    result[k].score() == up_to_full<T>(count_above(column(rows, k), floor[k].score() - 1))
  }

  zero = T.from_score(0)
  var even = [zero; 2 * block], odd = [zero; 2 * block]
  for group in 0..rows.size / stride {
    four = rows[group * stride..][..stride]
    for j in 0..stride / 2 {
      invariant have_reached(even, odd, rows, floor, group * stride + 2 * j)

      even = with_row(even, four[2 * j], floor)
      odd = with_row(odd, four[2 * j + 1], floor)
    }
  }

  var counts = [zero; 2 * block]
  for k in 0..2 * block { counts[k] = even[k].plus_up_to_full(odd[k]) }

  prove every k in 0..block {
    lane_reaching(rows, floor[k].score(), k, rows.size)
        + lane_reaching(rows, floor[k].score(), block + k, rows.size)
      == count_above(column(rows, k), floor[k].score() - 1)
  } by {
    halves_reach(rows, floor[k].score(), k, rows.size)
  }

  both_halves(counts)
}

inline fn with_row<T: Lane>(counts: Row<T>, row: Row<T>, floor: Row<T>) -> Row<T> {
  claim is_with_row(result, counts, row, floor)

  one = T.from_score(1)
  var more = [one; 2 * block]
  for k in 0..2 * block {
    more[k] = if row[k] >= floor[k] { counts[k].plus_up_to_full(one) } else { counts[k] }
  }

  more
}

// Adds up each question's two counts, and gives the sum in both halves.
inline fn both_halves<T: Lane>(counts: Row<T>) -> Row<T> {
  claim is_doubled(result)
  claim every k in 0..block {
    result[k].score() == up_to_full<T>(counts[k].score() + counts[block + k].score())
  }

  var sums = [T.from_score(0); 2 * block]
  for k in 0..2 * block { sums[k] = counts[k].plus_up_to_full(counts[k ^ block]) }
  prove every k in 0..block { k ^ block == block + k and (block + k) ^ block == k }
  sums
}
