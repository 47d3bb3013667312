// Why the Lookups, added up in bytes, are the voter's scores.
part of pairs

proof fn halves_are_right(table: PairTable, weight: Int, choice: Int) {
  require 0 <= weight <= table.max_weight, 0 <= choice < table.scale.choices

  spec at = weight * codes + choice

  claim at < table.as_first.size, at < table.as_second.size
  claim are_halves_for(table.as_first[at], table.as_second[at], table.scale, weight, choice)
  claim every code in 0..codes { weighted(table.scale, weight, choice, code) <= full / 2 }
}

proof fn answers_are_right(table: PairTable, group: Int, pair: Int) {
  require 0 <= group < table.field.size.ceil_div(score_lanes), 0 <= pair < table.pairs

  spec at = group * table.pairs + pair

  claim 0 <= at < table.answers.size and is_pair_row(table.answers[at], table.field, group, pair)
}

proof fn one_more_group(
  table: PairTable,
  first: Int,
  lookups: [Lookup],
  group: Int,
  totals: [u8; score_lanes],
  sums_before: [u8],
  best_before: [u8; score_lanes],
  sums: [u8],
  best: [u8; score_lanes],
) {
  require table.are_sums(first, lookups, sums_before, group * score_lanes, best_before)
  require table.are_totals(first, lookups, lookups.size, group, totals)
  require (group + 1) * score_lanes <= sums.size
  require every at in 0..group * score_lanes { sums[at] == sums_before[at] }
  require every k in 0..score_lanes {
    sums[group * score_lanes + k] == totals[k] and best[k] == max(best_before[k], totals[k])
  }

  claim table.are_sums(first, lookups, sums, (group + 1) * score_lanes, best)
}

pub proof fn PairTable.stays_light(self, weight: Int, choice: Int) {
  require 0 <= weight <= @max_weight, 0 <= choice < @scale.choices

  spec ideal = proved.ideal_points(@scale, choice)

  claim weight * ideal <= full / 2
}

pub proof fn VoterBlock.gives_what_is_earned<T: Lane>(
  self,
  earned: [T; 2 * block],
  scale: Scale,
  field: [Candidate],
  sheet: Sheet,
  at: Int,
  a: Int,
  b: Int,
) {
  require @is_for(scale, field, sheet, at), @gives(earned, a, b)

  claim sheet.is_earned(earned, scale, field, at, a, b)
}
