// Why the padding scores nothing, and why a run of pairs fits in a byte.
part of scores

proof fn padding_scores_nothing(table: PointsTable, sheet: Sheet) {
  claim every at in table.candidates..1 << 64 { table.subtotal(sheet, at, table.questions) == 0 }
}

proof fn pair_fits(by_pairs: PairTable, sheet: Sheet, questions: Int, pair: Int, size: Int) {
  require sheet.is_filled(by_pairs.scale, questions), by_pairs.takes(sheet)
  require 0 <= pair < questions.ceil_div(2)

  spec most = Int(sheet.most.get(2 * pair) else 0) + (sheet.most.get(2 * pair + 1) else 0)

  claim most <= full
  claim every at in 0..size {
    earned_before(by_pairs, sheet, at, 2 * pair + 2) - earned_before(by_pairs, sheet, at, 2 * pair)
      <= most
  }

  by_pairs.stays_light(sheet.weights[2 * pair], sheet.choices[2 * pair])
  by_pairs.stays_light(sheet.weights[2 * pair + 1], sheet.choices[2 * pair + 1])
}
