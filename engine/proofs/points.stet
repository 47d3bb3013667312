// Why the table's rows, added up in runs, are the voter's scores.
part of points

proof fn one_more_row(
  before: [u8],
  bytes: [u8],
  row_size: Int,
  scale: Scale,
  field: [Candidate],
  question: Int,
  choice: Int,
) {
  require row_size >= 0, question >= 0, 0 <= choice < scale.choices
  require has_rows(before, row_size, scale, field, question * scale.choices + choice)
  require before.is_prefix_of(bytes), bytes.size == before.size + row_size
  require is_row(bytes, before.size, row_size, scale, field, question, choice)

  claim has_rows(bytes, row_size, scale, field, question * scale.choices + choice + 1)
}

proof fn row_is_there(table: PointsTable, question: Int, choice: Int) {
  require 0 <= question < table.questions, 0 <= choice < table.choices

  spec row = question * table.choices + choice

  claim 0 <= row * table.row_size <= table.bytes.size - table.row_size
}

proof fn row_is_right(table: PointsTable, question: Int, choice: Int, at: Int) {
  require 0 <= question < table.questions, 0 <= choice < table.choices, 0 <= at < table.row_size

  claim (table.bytes.get((question * table.choices + choice) * table.row_size + at) else 0)
    == proved.points(table.scale, choice, choices_at(table.field, at).get(question) else none)

  row = question * table.choices + choice
  prove is_row(
    table.bytes,
    row * table.row_size,
    table.row_size,
    table.scale,
    table.field,
    question,
    choice,
  )
}

proof fn term_is_right(table: PointsTable, sheet: Sheet, terms: [Term], i: Int, at: Int) {
  require table.takes(sheet), table.has_terms(sheet, terms, sheet.weights.size)
  require 0 <= i < terms.size, 0 <= at < table.row_size

  claim terms[i].earned(table.bytes, at)
    == sheet.earned(table.scale, choices_at(table.field, at), terms[i].question)
  claim terms[i].earned(table.bytes, at) <= terms[i].most

  row_is_right(table, terms[i].question, terms[i].choice, at)
  earns_at_most(sheet, table.scale, table.questions, choices_at(table.field, at), terms[i].question)
}

proof fn terms_add_up(table: PointsTable, sheet: Sheet, terms: [Term], count: Int, at: Int) {
  require table.takes(sheet), table.has_terms(sheet, terms, sheet.weights.size)
  require 0 <= count <= terms.size, 0 <= at < table.row_size
  decreases count

  claim sum_of(table.bytes, terms[..count], at) == table.subtotal(sheet, at, end_of(terms, count))

  if count > 0 {
    terms_add_up(table, sheet, terms, count - 1, at)
    term_is_right(table, sheet, terms, count - 1, at)
    skips_add_nothing(
      sheet,
      table.scale,
      choices_at(table.field, at),
      end_of(terms, count - 1),
      terms[count - 1].question,
    )
  }
}

// A run earns no more than its terms' `most`, and the limit on questions keeps a score in 32 bits.
proof fn run_fits(table: PointsTable, sheet: Sheet, terms: [Term], start: Int, end: Int) {
  require table.takes(sheet), table.has_terms(sheet, terms, sheet.weights.size)
  require 0 <= start <= end <= terms.size

  claim every at in 0..table.row_size {
    sum_of(table.bytes, terms[start..end], at) <= most_of(terms[start..end])
      and sum_of(table.bytes, terms[..start], at) + sum_of(table.bytes, terms[start..end], at)
        == sum_of(table.bytes, terms[..end], at)
      and sum_of(table.bytes, terms[..end], at) < 1 << 32
  } by {
    prove every i in start..end { terms[i].earned(table.bytes, at) <= terms[i].most } by {
      term_is_right(table, sheet, terms, i, at)
    }

    terms_add_up(table, sheet, terms, end, at)
  }
}
