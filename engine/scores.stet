// Holds one voter's score for every candidate, and picks the fastest way to work them out.
part proofs/scores

import cpu/simd512
import ./lane { Lane, score_lanes }
import ./leaders { scores_of }
import ./pairs { Lookup, PairTable, codes, full }
import ./points { PointsTable }
import ./sheet { Sheet, choices_at, earns_at_most, skips_add_nothing }

// A batch scores one voter after another into the same buffers.
pub type Scores {
  pub readonly size: Size,
  pub readonly best: u32 = 0,
  // The scores are in `narrow` if they're known to fit in bytes, and otherwise in `wide`. Either is
  // padded with zeros to whole groups of `score_lanes`.
  pub readonly is_narrow: Bool = true,
  pub readonly narrow: List<u8>,
  pub readonly wide: List<u32> = [],
  lookups: List<Lookup>,
  pub readonly all: ProofOnly<List<Int>> = proof_only([]),
}

// True if these were made for this table, whatever they've been filled with since.
pub spec fn Scores.is_for(self, table: PointsTable) -> Bool {
  @size == table.candidates
    and @narrow.size == @size.round_up(score_lanes)
    and if table.by_pairs is some(by_pairs) { @lookups.size == by_pairs.pairs } else { true }
}

// True if the buffer that's in use has the scores in `all`, and `best` is the highest of them.
pub spec fn Scores.is_filled(self) -> Bool {
  @all.size == @size
    and (if @is_narrow { is_padded(@narrow, @all) } else { is_padded(@wide, @all) })
    and (every score in @all { 0 <= score <= @best })
    and (@best == 0 or @all.has(@best))
}

pub spec fn is_padded<T: Lane>(buffer: [T], all: [Int]) -> Bool {
  buffer.size >= all.size
    and buffer.size % score_lanes == 0
    and every at, lane in buffer { lane.score() == (all.get(at) else 0) }
}

// Hardly any candidate is ideal, so bytes are worth a try up to this best possible score.
const worth_trying = 320

pub fn Scores.new(table: PointsTable) -> Scores {
  claim result.is_for(table)

  Scores {
    size: table.candidates,
    narrow: List.filled(table.candidates.round_up(score_lanes), u8(0)),
    lookups: List.filled(table.by_pairs?.pairs else 0, [u8(0); codes * codes]),
  }
}

pub fn Scores.fill(edit self, table: PointsTable, sheet: Sheet) {
  proved require @is_for(table), table.takes(sheet)
  claim @is_for(table), @is_filled(), @all == table.scores(sheet)

  @all = proof_only(table.scores(sheet))
  proof padding_scores_nothing(table, sheet)
  if table.pairs_for(sheet) is some(by_pairs) {
    by_pairs.prepare(sheet, edit @lookups)
    if sheet.best_possible <= worth_trying {
      @best = by_pairs.add_up(0, @lookups, edit @narrow)

      // Each byte is exact or full. So if the best isn't full, they're all exact.
      prove every at in 0..@narrow.size {
        @narrow[at] == min(table.subtotal(sheet, at, table.questions), full)
      } by {
        by_pairs.totals_are_scores(sheet, @lookups, 0, @lookups.size, @lookups.size, at)
      }

      @is_narrow = @best < full
      if @is_narrow { return }
    }

    add_in_runs(by_pairs, sheet, @lookups, edit @narrow, edit @wide, proof_only(table.questions))
  } else {
    table.fill_scores(sheet, edit @wide)
  }

  prove every at, score in @wide { score == table.subtotal(sheet, at, table.questions) }
  (@is_narrow, @best) = (false, highest(@wide))
}

// A place for `select` to put some of the scores.
pub fn Scores.empty() -> Scores { Scores { size: 0, narrow: [], lookups: [] } }

// Takes the scores of some of the candidates, in the order given, as if there were no others.
pub fn Scores.select(edit self, everyone: Scores, candidates: [Size]) {
  proved require everyone.is_filled(), every at in candidates { at < everyone.size }
  claim @is_filled(), @all == scores_of(everyone.all, candidates)

  @all = proof_only(scores_of(everyone.all, candidates))
  (@size, @is_narrow) = (candidates.size, everyone.is_narrow)
  @best = if @is_narrow {
    gather(everyone.narrow, candidates, edit @narrow)
  } else {
    gather(everyone.wide, candidates, edit @wide)
  }
}

// Returns the highest of them.
simd fn gather<T: Lane>(scores: [T], candidates: [Size], edit found: List<T>) -> u32 {
  proved require every at in candidates { at < scores.size }
  claim found.size == candidates.size.round_up(score_lanes)
  claim every at, lane in found {
    lane.score() == if at < candidates.size { scores[candidates[at]].score() } else { 0 }
  }

  claim every lane in found { lane.score() <= result }
  claim result == 0 or any lane in found { lane.score() == result }

  found.clear()
  found.grow_by(candidates.size.round_up(score_lanes), T.from_score(0))
  edit own = found[..candidates.size]
  for at, candidate in candidates { own[at] = scores[candidate] }

  var best = T.from_score(0)
  for score in found { best = max(best, score) }
  best.score()
}

// Adds up the pairs in runs that can't exceed a byte. `sums` is only a place to work in.
fn add_in_runs(
  by_pairs: PairTable,
  sheet: Sheet,
  lookups: [Lookup],
  edit sums: [u8],
  edit scores: List<u32>,
  questions: ProofOnly<Size>,
) {
  proved require sheet.is_filled(by_pairs.scale, questions), by_pairs.takes(sheet)
  proved require by_pairs.is_prepared(sheet, lookups), lookups.size == by_pairs.pairs
  proved require lookups.size == questions.ceil_div(2),
    sums.size == by_pairs.field.size.round_up(score_lanes)
  claim sums.size == old sums.size, scores.size == sums.size
  claim every at, score in scores { score == earned_before(by_pairs, sheet, at, questions) }

  scores.clear()
  scores.grow_by(sums.size, 0)
  var start: Size = 0, run_most = 0
  for pair in 0..lookups.size {
    invariant start <= pair, run_most <= full, scores.size == sums.size, sums.size == old sums.size
    invariant every at, score in scores { score == earned_before(by_pairs, sheet, at, 2 * start) }
    invariant every at in 0..sums.size {
      earned_before(by_pairs, sheet, at, 2 * pair) - earned_before(by_pairs, sheet, at, 2 * start)
        <= run_most
    }

    most = Int(sheet.most[2 * pair]) + sheet.most[2 * pair + 1]
    proof pair_fits(by_pairs, sheet, questions, pair, sums.size)
    if run_most + most > full {
      add_run(by_pairs, lookups, start, pair, edit sums, edit scores, proof_only(sheet))
      (start, run_most) = (pair, 0)
    }

    run_most += most
  }

  add_run(by_pairs, lookups, start, lookups.size, edit sums, edit scores, proof_only(sheet))
}

spec fn earned_before(by_pairs: PairTable, sheet: Sheet, at: Int, end: Int) -> Int {
  sheet.subtotal(by_pairs.scale, choices_at(by_pairs.field, at), end)
}

simd fn add_run(
  by_pairs: PairTable,
  lookups: [Lookup],
  start: Size,
  end: Size,
  edit sums: [u8],
  edit scores: [u32],
  sheet: ProofOnly<Sheet>,
) {
  proved require by_pairs.is_prepared(sheet, lookups),
    start <= end <= lookups.size,
    lookups.size == by_pairs.pairs
  proved require sums.size == by_pairs.field.size.round_up(score_lanes), scores.size == sums.size
  proved require every at, score in scores {
    score == earned_before(by_pairs, sheet, at, 2 * start)
      and earned_before(by_pairs, sheet, at, 2 * end) - score <= full
  }

  claim sums.size == old sums.size, scores.size == sums.size
  claim every at, score in scores { score == earned_before(by_pairs, sheet, at, 2 * end) }

  simd512.enable()
  _ = by_pairs.add_up(start, lookups[start..end], edit sums)
  prove every at in 0..sums.size {
    scores[at] + sums[at] == earned_before(by_pairs, sheet, at, 2 * end)
  } by {
    by_pairs.totals_are_scores(sheet, lookups, start, end, end - start, at)
  }

  edit totals = scores[..sums.size]
  for at, sum in sums { totals[at] += sum }
}

simd fn highest(scores: [u32]) -> u32 {
  claim every score in scores { score <= result }
  claim result == 0 or scores.has(result)

  var best = u32(0)
  for score in scores { best = max(best, score) }
  best
}

pub inline fn Scores.of(self, candidate: Size) -> u32 {
  claim if @is_filled() and candidate < @size { result == @all[candidate] }

  if @is_narrow { @narrow[candidate] } else { @wide[candidate] }
}

pub simd fn Scores.list(self) -> List<u32> {
  proved require @is_filled()
  claim result.size == @all.size, every at, score in result { score == @all[at] }

  simd512.enable()
  if @is_narrow { @narrow[..@size].map(score => u32(score)) } else { copy @wide[..@size] }
}
