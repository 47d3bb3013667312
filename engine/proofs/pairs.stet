// Why the Lookups, added up in bytes, are the voter's scores.
part of pairs

proof fn is_light(scale: Scale, top_points: Int, weight: Int) {
  require every choice in 0..scale.choices { proved.ideal_points(scale, choice) <= top_points }
  require 0 <= weight <= (full / 2) / max(top_points, 1)

  claim are_light(scale, weight)

  prove weight * max(top_points, 1) <= full / 2
  prove every choice in 0..scale.choices {
    weight * proved.ideal_points(scale, choice) <= weight * max(top_points, 1)
  }
}

proof fn halves_are_right(table: PairTable, weight: Int, choice: Int) {
  require 0 <= weight <= table.max_weight, 0 <= choice < table.scale.choices

  spec at = weight * codes + choice

  claim at < table.as_first.size, at < table.as_second.size
  claim are_halves_for(table.as_first[at], table.as_second[at], table.scale, weight, choice)
  claim every code in 0..codes { weighted(table.scale, weight, choice, code) <= full / 2 } by {
    prove weighted(table.scale, weight, choice, code)
      <= weight * proved.ideal_points(table.scale, choice)
    table.stays_light(weight, choice)
  }
}

proof fn answers_are_right(table: PairTable, group: Int, pair: Int) {
  require 0 <= group < table.field.size.ceil_div(lanes), 0 <= pair < table.pairs

  spec at = group * table.pairs + pair

  claim 0 <= at < table.answers.size and is_pair_row(table.answers[at], table.field, group, pair)

  prove at / table.pairs == group, at % table.pairs == pair
}

proof fn lookup_is_right(table: PairTable, sheet: Sheet, lookup: Lookup, pair: Int, at: Int) {
  require is_lookup(lookup, table.scale, sheet, pair)

  claim (lookup.get(pair_code_at(table.field, at, pair)) else 0)
    == sheet.earned(table.scale, choices_at(table.field, at), 2 * pair)
      + sheet.earned(table.scale, choices_at(table.field, at), 2 * pair + 1)

  (a, b) = (code_at(table.field, at, 2 * pair), code_at(table.field, at, 2 * pair + 1))
  prove 0 <= a < codes, 0 <= b < codes
  prove (a * codes + b) / codes == a, (a * codes + b) % codes == b
}

proof fn one_more_group(
  table: PairTable,
  first: Int,
  lookups: [Lookup],
  group: Int,
  totals: [u8; lanes],
  sums_before: [u8],
  best_before: [u8; lanes],
  sums: [u8],
  best: [u8; lanes],
) {
  require table.are_sums(first, lookups, sums_before, group * lanes, best_before)
  require table.are_totals(first, lookups, lookups.size, group, totals)
  require (group + 1) * lanes <= sums.size
  require every at in 0..group * lanes { sums[at] == sums_before[at] }
  require every k in 0..lanes {
    sums[group * lanes + k] == totals[k] and best[k] == max(best_before[k], totals[k])
  }

  claim table.are_sums(first, lookups, sums, (group + 1) * lanes, best)

  prove every at in group * lanes..(group + 1) * lanes { sums[at] == totals[at % lanes] }
}

pub proof fn PairTable.stays_light(self, weight: Int, choice: Int) {
  require 0 <= weight <= @max_weight, 0 <= choice < @scale.choices

  spec ideal = proved.ideal_points(@scale, choice)

  claim weight * ideal <= full / 2

  prove weight * ideal <= @max_weight * ideal
}

proof fn product_is_earned(
  voter: VoterBlock,
  scale: Scale,
  field: [Candidate],
  sheet: Sheet,
  at: Int,
  a: Int,
  k: Int,
) {
  require voter.is_for(scale, field, sheet, at), 0 <= a < voter.answers.size, 0 <= k < 2 * block

  claim voter.product(k, voter.answers[a][k % block])
    == sheet.earned(scale, choices_at(field, a), at * block + k % block)

  (mine, theirs) = (voter.mine[k], voter.answers[a][k % block])
  prove theirs == code_at(field, a, at * block + k % block)
  prove (Int(mine) * codes + theirs) / codes == mine, (Int(mine) * codes + theirs) % codes == theirs
  prove voter.points[Int(mine) * codes + theirs]
    == proved.points(scale, mine, choices_at(field, a).get(at * block + k % block) else none)
}

pub proof fn VoterBlock.gives_what_is_earned<T: Lane>(
  self,
  earned: [T; 2 * block],
  scale: Scale,
  field: [Candidate],
  sheet: Sheet,
  at: Int,
  a: Int,
  b: Int,
) {
  require @is_for(scale, field, sheet, at), @gives(earned, a, b)

  claim sheet.is_earned(earned, scale, field, at, a, b)

  prove every k in 0..block {
    earned[k].score() == sheet.earned(scale, choices_at(field, a), at * block + k)
      and earned[block + k].score() == sheet.earned(scale, choices_at(field, b), at * block + k)
  } by {
    product_is_earned(self, scale, field, sheet, at, a, k)
    product_is_earned(self, scale, field, sheet, at, b, block + k)
  }
}
