// Holds one voter's score for every candidate, and picks the fastest way to work them out.
import cpu/simd512
import ./pairs { Lookup, PairTable, full, lanes }
import ./points { PointsTable }
import ./sheet { Sheet }

// A batch scores one voter after another into the same buffers.
pub type Scores {
  pub readonly size: Size,
  pub readonly best: u32 = 0,
  // The scores are in `narrow` if they're known to fit in bytes, and otherwise in `wide`. Either is
  // padded with zeros to whole groups of `lanes`.
  pub readonly is_narrow: Bool = true,
  pub readonly narrow: List<u8>,
  pub readonly wide: List<u32> = [],
  lookups: List<Lookup>,
}

// Hardly any candidate is ideal, so bytes are worth a try up to this best possible score.
const worth_trying = 320

pub fn Scores.new(table: PointsTable) -> Scores {
  Scores {
    size: table.candidates,
    narrow: List.filled(table.candidates.round_up(lanes), u8(0)),
    lookups: List.filled(table.by_pairs?.pairs else 0, [u8(0); lanes]),
  }
}

// `table` has to be the one that these were made for.
pub fn Scores.fill(edit self, table: PointsTable, sheet: Sheet) {
  proved require table.takes(sheet)

  if table.pairs_for(sheet) is some(by_pairs) {
    by_pairs.prepare(sheet, edit @lookups)
    if sheet.best_possible <= worth_trying {
      @best = by_pairs.add_up(0, @lookups, edit @narrow)
      @is_narrow = @best < full
      if @is_narrow { return }
    }

    @add_in_runs(by_pairs, sheet)
  } else {
    table.fill_scores(sheet, edit @wide)
  }

  (@is_narrow, @best) = (false, highest(@wide))
}

// Adds up the pairs in runs that can't exceed a byte.
fn Scores.add_in_runs(edit self, by_pairs: PairTable, sheet: Sheet) {
  @wide.clear()
  @wide.grow_by(@narrow.size, 0)
  var start: Size = 0, run_most = 0
  for pair in 0..@lookups.size {
    most = Int(sheet.most[2 * pair]) + sheet.most[2 * pair + 1]
    if run_most + most > full {
      @add_run(by_pairs, start, pair)
      (start, run_most) = (pair, 0)
    }

    run_most += most
  }

  @add_run(by_pairs, start, @lookups.size)
}

simd fn Scores.add_run(edit self, by_pairs: PairTable, start: Size, end: Size) {
  simd512.enable()
  _ = by_pairs.add_up(start, @lookups[start..end], edit @narrow)
  edit totals = @wide[..@narrow.size]
  for at, sum in @narrow { totals[at] += sum }
}

simd fn highest(scores: [u32]) -> u32 {
  var best = u32(0)
  for score in scores { best = max(best, score) }
  best
}

pub inline fn Scores.of(self, candidate: Size) -> u32 {
  if @is_narrow { @narrow[candidate] } else { @wide[candidate] }
}

pub simd fn Scores.list(self) -> List<u32> {
  simd512.enable()
  if @is_narrow { @narrow[..@size].map(score => u32(score)) } else { copy @wide[..@size] }
}
