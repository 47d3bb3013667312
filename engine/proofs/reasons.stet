// Why the terms' largest keys are the main reasons.
part of reasons

spec fn coding() -> Coding { Coding { base: 0, top: (1 << 32) - 1, step: 65_536 } }

spec fn numbers(keys: [Key]) -> [Int] {
  opaque

  claim result.size == keys.size, every at, key in result { key == keys[at] }

  keys.map(key => Int(key))
}

spec fn key_at(scale: Scale, sheet: Sheet, theirs: [Choice?], question: Int, kind: Kind) -> Int {
  points = sheet.reason(scale, theirs, kind, question) else return 0
  coding().key(question, points)
}

spec fn key_for(
  scale: Scale,
  sheet: Sheet,
  theirs: [Choice?],
  terms: [Term],
  at: Int,
  kind: Kind,
) -> Int {
  term = terms.get(at) else return 0
  key_at(scale, sheet, theirs, term.question, kind)
}

proof fn has_a_term(table: PointsTable, sheet: Sheet, terms: [Term], count: Int, question: Int) {
  require table.has_terms(sheet, terms, sheet.weights.size), 0 <= count <= terms.size
  require 0 <= question < end_of(terms, count), (sheet.weights.get(question) else 0) > 0
  decreases count

  claim any term in terms { term.question == question }

  if question < end_of(terms, count - 1) { has_a_term(table, sheet, terms, count - 1, question) }
}

proof fn terms_give_main(
  table: PointsTable,
  sheet: Sheet,
  theirs: [Choice?],
  terms: [Term],
  kind: Kind,
  keys: [Key],
  found: [Reason],
  limit: Int,
) {
  spec all = descending(numbers(keys), 0, coding().top)
  spec offered = sheet.reasons(table.scale, theirs, kind, table.questions)

  require table.takes(sheet),
    table.has_terms(sheet, terms, sheet.weights.size),
    keys.size >= terms.size
  require every at, key in keys { key == key_for(table.scale, sheet, theirs, terms, at, kind) }
  require coding().spells(found, all, min(limit, all.size))

  claim are_main(found, offered, limit)

  prove every question, entry in offered {
    if entry is some(points) {
      points >= 0 and numbers(keys).has(coding().key(question, points))
    }
  } by {
    if entry is not none { has_a_term(table, sheet, terms, terms.size, question) }
  }

  prove every at, key in numbers(keys) {
    if key > 0 {
      at < terms.size
        and offered.get(terms[at].question) is some(some(points))
        and key == coding().key(terms[at].question, points)
    }
  }

  largest_are_main(coding(), numbers(keys), offered, found, limit)
}
