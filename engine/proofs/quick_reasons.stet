// Why the nearest keys below a ceiling are the main reasons.
part of quick_reasons

spec fn kind_at(kind: Int) -> Kind {
  if kind == agreement {
    :agreement
  } else if kind == disagreement {
    :disagreement
  } else {
    :unanswered
  }
}

spec fn base_of(kind: Kind) -> Int {
  match kind {
    :agreement => agreement_base
    :disagreement => disagreement_base
    :unanswered => unanswered_base
  }
}

spec fn coding(kind: Int) -> Coding {
  base = base_of(kind_at(kind))
  Coding { base, top: base + kind_span, step: 128 }
}

// What the table holds.

spec fn is_word(bits: u16, theirs: [Choice?], word: Int) -> Bool {
  every j in 0..per_word {
    (bits >> (4 * j)) & 15 == ((theirs.get(word * per_word + j) else none) else skipped)
  }
}

spec fn begins_words(answers: [u16], field: [Candidate], words: Int) -> Bool {
  words >= 1
    and every at, bits in answers { is_word(bits, choices_at(field, at / words), at % words) }
}

spec fn are_words(answers: [u16], field: [Candidate], words: Int) -> Bool {
  opaque
  answers.size == field.size * words and begins_words(answers, field, words)
}

// A key without its question.
spec fn bare_key(scale: Scale, weight: Int, mine: Int, theirs: Choice?) -> Int {
  if weight == 0 { return 0 }
  base_of(proved.kind_of(scale, mine, theirs))
    + 128 * proved.reason_points(scale, weight, mine, theirs)
}

spec fn are_keys_for(by_theirs: Keys, scale: Scale, weight: Int, mine: Int) -> Bool {
  weight * proved.ideal_points(scale, mine) <= max_points
    and by_theirs[skipped] == bare_key(scale, weight, mine, none)
    and every theirs in 0..min(scale.choices, skipped) {
      by_theirs[theirs] == bare_key(scale, weight, mine, u8(theirs))
    }
}

spec fn are_keys(keys: [Keys], scale: Scale, size: Int) -> Bool {
  opaque
  keys.size == size and every at, by_theirs in keys {
    if at % codes < scale.choices { are_keys_for(by_theirs, scale, at / codes, at % codes) }
  }
}

spec fn ReasonTable.has_words(
  self,
  words: [[u16; match_lanes]; max_words],
  k: Int,
  at: Int,
  count: Int,
) -> Bool {
  0 <= k < match_lanes
    and count <= max_words
    and every word in 0..count { is_word(words[word][k], choices_at(@field, at), word) }
}

// A candidate's keys.

spec fn ReasonTable.key_at(self, sheet: Sheet, at: Int, question: Int) -> Int {
  theirs = choices_at(@field, at).get(question) else none
  bare_key(@scale, sheet.weights.get(question) else 0, sheet.choices.get(question) else 0, theirs)
    + max_questions
    - question
}

spec fn ReasonTable.keys_of(self, sheet: Sheet, at: Int) -> [Int] {
  opaque

  claim result.size == @words * per_word
  claim every question, key in result { key == @key_at(sheet, at, question) }

  range_list(0, @words * per_word).map(question => @key_at(sheet, at, question))
}

// Those of one kind, from the best down.
spec fn ReasonTable.ranked(self, sheet: Sheet, at: Int, kind: Int) -> [Int] {
  descending(@keys_of(sheet, at), coding(kind).base, coding(kind).top)
}

proof fn points_fit(table: ReasonTable, sheet: Sheet, at: Int, question: Int) {
  require table.takes(sheet), 0 <= question < table.words * per_word

  spec (weight, mine) = (sheet.weights.get(question) else 0, sheet.choices.get(question) else 0)
  spec theirs = choices_at(table.field, at).get(question) else none
  spec row = Int(weight) * codes + mine

  claim question < sheet.weights.size, row < table.keys.size
  claim are_keys_for(table.keys[row], table.scale, weight, mine)
  claim 0 <= proved.reason_points(table.scale, weight, mine, theirs) <= max_points
}

proof fn adds_the_question(bare: Key, order: Key) {
  require bare % 128 == 0, order < 128

  claim bare | order == bare + order by bits
}

proof fn key_is_right(table: ReasonTable, sheet: Sheet, at: Int, word: Int, j: Int, bits: u16) {
  require table.takes(sheet), 0 <= word < table.words, 0 <= j < per_word
  require is_word(bits, choices_at(table.field, at), word)

  spec question = word * per_word + j
  spec row = Int(sheet.weights.get(question) else 0) * codes + (sheet.choices.get(question) else 0)

  claim row < table.keys.size
    and table.keys[row][(bits >> (4 * j)) & 15] | Key(max_questions - question)
      == table.key_at(sheet, at, question)

  points_fit(table, sheet, at, question)
  theirs = choices_at(table.field, at).get(question) else none
  bare = table.keys[row][theirs else skipped]
  adds_the_question(bare, Key(max_questions - question))
}

// True if the keys are different 16-bit numbers, and none is a kind's base.
spec fn are_distinct(keys: [Int]) -> Bool {
  every j, key in keys {
    0 <= key < 65_536
      and key % 128 == max_questions - j
      and (key % 128 > 0 or key < unanswered_base)
  }
}

proof fn keys_fit(table: ReasonTable, sheet: Sheet, at: Int) {
  require table.takes(sheet)

  claim are_distinct(table.keys_of(sheet, at))

  prove every j, key in table.keys_of(sheet, at) {
    0 <= key < 65_536
      and key % 128 == max_questions - j
      and (key % 128 > 0 or key < unanswered_base)
  } by {
    points_fit(table, sheet, at, j)
  }
}

proof fn keys_give_main(
  table: ReasonTable,
  sheet: Sheet,
  at: Int,
  kind: Int,
  found: [Reason],
  limit: Int,
) {
  spec all = table.ranked(sheet, at, kind)
  spec offered =
    sheet.reasons(table.scale, choices_at(table.field, at), kind_at(kind), table.questions)

  require table.takes(sheet), coding(kind).spells(found, all, min(limit, all.size))

  claim are_main(found, offered, limit)

  keys = table.keys_of(sheet, at)
  prove every question, entry in offered {
    if entry is some(points) {
      0 <= points <= max_points and keys[question] == coding(kind).key(question, points)
    }
  } by {
    points_fit(table, sheet, at, question)
  }

  prove every question, key in keys {
    if coding(kind).base < key <= coding(kind).top { offered.get(question) is some(some(_)) }
  } by {
    points_fit(table, sheet, at, question)
  }

  largest_are_main(coding(kind), keys, offered, found, limit)
}

// The three smallest distances.

spec fn distance(ceiling: Int, key: Int) -> Int {
  if key <= ceiling { ceiling - key } else { ceiling - key + 65_536 }
}

spec fn lane_of(nearest: Nearest, k: Int) -> (Int, Int, Int) {
  (nearest[0].get(k) else 0, nearest[1].get(k) else 0, nearest[2].get(k) else 0)
}

spec fn with_distance(three: (Int, Int, Int), away: Int) -> (Int, Int, Int) {
  (min(three.0, away), min(three.1, max(three.0, away)), min(three.2, max(three.1, away)))
}

spec fn smallest(keys: [Int], ceiling: Int, count: Int) -> (Int, Int, Int) {
  decreases count

  if count <= 0 or count > keys.size { return (65_535, 65_535, 65_535) }
  with_distance(smallest(keys, ceiling, count - 1), distance(ceiling, keys[count - 1]))
}

spec fn ReasonTable.have_seen(
  self,
  nearest: [Nearest; kind_count],
  ceilings: [Keys; kind_count],
  sheet: Sheet,
  group: [Leader],
  count: Int,
) -> Bool {
  group.size <= match_lanes and every k in 0..group.size {
    every kind in 0..kind_count {
      lane_of(nearest[kind], k)
        == smallest(@keys_of(sheet, group[k].candidate), ceilings[kind][k], count)
    }
  }
}

spec fn is_distance(away: Int, keys: [Int], ceiling: Int, count: Int) -> Bool {
  away == 65_535 or any at, key in keys { at < count and away == distance(ceiling, key) }
}

proof fn smallest_are(keys: [Int], ceiling: Int, count: Int) {
  require are_distinct(keys), 0 <= ceiling < 65_536, 0 <= count <= keys.size
  decreases count

  spec three = smallest(keys, ceiling, count)
  spec (a, b, c) = (three.0, three.1, three.2)

  claim 0 <= a <= b <= c <= 65_535, a < b or a == 65_535, b < c or b == 65_535
  claim is_distance(a, keys, ceiling, count),
    is_distance(b, keys, ceiling, count),
    is_distance(c, keys, ceiling, count)
  claim every at in 0..count {
    distance(ceiling, keys[at]) == a
      or distance(ceiling, keys[at]) == b
      or distance(ceiling, keys[at]) >= c
  }

  if count > 0 { smallest_are(keys, ceiling, count - 1) }
}

// What the passes find.

spec fn count_within(three: (Int, Int, Int), reach: Int) -> Int {
  Int(three.0 <= reach) + Int(three.1 <= reach) + Int(three.2 <= reach)
}

spec fn Pass.is_from(self, kind: Int, k: Int, ceiling: Int, nearest: Nearest) -> Bool {
  0 <= kind < kind_count
    and 0 <= k < match_lanes
    and @counts[kind][k] == count_within(lane_of(nearest, k), ceiling % (kind_span + 1))
    and every i in 0..per_pass { @keys[kind][i][k] == distance(ceiling, nearest[i][k]) }
}

// True if pass `number`, counting from 0, has its three of `all`, or as many as are left.
spec fn Pass.has_keys(self, kind: Int, k: Int, all: [Int], number: Int) -> Bool {
  0 <= kind < kind_count
    and 0 <= k < match_lanes
    and number >= 0
    and @counts[kind][k] == max(min(all.size - number * per_pass, per_pass), 0)
    and every i in 0..Int(@counts[kind][k]) { @keys[kind][i][k] == all[number * per_pass + i] }
}

spec fn Pass.ceiling(self, kind: Int, k: Int) -> Int {
  require 0 <= kind < kind_count, 0 <= k < match_lanes

  if @counts[kind][k] == per_pass {
    distance(@keys[kind][per_pass - 1][k], 1)
  } else {
    coding(kind).base
  }
}

spec fn ReasonTable.is_pass(self, sheet: Sheet, group: [Leader], pass: Pass, number: Int) -> Bool {
  every k in 0..group.size {
    every kind in 0..kind_count {
      pass.has_keys(kind, k, @ranked(sheet, group[k].candidate, kind), number)
    }
  }
}

spec fn Pass.is_last(self, size: Int) -> Bool {
  every k in 0..min(size, match_lanes) {
    @counts[agreement][k] != per_pass
      and @counts[disagreement][k] != per_pass
      and @counts[unanswered][k] != per_pass
  }
}

spec fn ReasonTable.are_passes(
  self,
  sheet: Sheet,
  group: [Leader],
  first: Pass,
  later: [Pass],
  limit: Int,
) -> Bool {
  opaque
  @is_pass(sheet, group, first, 0)
    and (every at, pass in later { @is_pass(sheet, group, pass, at + 1) })
    and ((later.size + 1) * per_pass >= limit or (later.last() else first).is_last(group.size))
}

// True if the passes have the first `limit` of `all`.
spec fn covers(first: Pass, later: [Pass], kind: Int, k: Int, all: [Int], limit: Int) -> Bool {
  first.has_keys(kind, k, all, 0)
    and (every at, pass in later { pass.has_keys(kind, k, all, at + 1) })
    and (later.size + 1) * per_pass >= min(limit, all.size)
    and every key in all { coding(kind).base < key <= coding(kind).top }
}

proof fn passes_cover(
  table: ReasonTable,
  sheet: Sheet,
  group: [Leader],
  first: Pass,
  later: [Pass],
  limit: Int,
  kind: Int,
  k: Int,
) {
  require table.are_passes(sheet, group, first, later, limit),
    0 <= kind < kind_count,
    0 <= k < group.size

  claim covers(first, later, kind, k, table.ranked(sheet, group[k].candidate, kind), limit)
}

// True if the keys up to `ceiling` are those that the first `number` passes left.
spec fn leaves(keys: [Int], kind: Int, ceiling: Int, number: Int) -> Bool {
  all = descending(keys, coding(kind).base, coding(kind).top)
  number >= 0
    and coding(kind).base <= ceiling <= coding(kind).top
    and descending(keys, coding(kind).base, ceiling) == all[min(number * per_pass, all.size)..]
}

proof fn ceiling_follows(last: Pass, keys: [Int], kind: Int, k: Int, number: Int) {
  spec all = descending(keys, coding(kind).base, coding(kind).top)

  require last.has_keys(kind, k, all, number)

  claim leaves(keys, kind, last.ceiling(kind, k), number + 1)

  if last.counts[kind][k] == per_pass {
    goes_on_after(keys, coding(kind).base, coding(kind).top, number * per_pass + per_pass - 1)
  }
}

proof fn nearest_are_next(
  keys: [Int],
  kind: Int,
  k: Int,
  number: Int,
  ceiling: Int,
  nearest: Nearest,
  found: Pass,
) {
  require are_distinct(keys),
    leaves(keys, kind, ceiling, number),
    found.is_from(kind, k, ceiling, nearest)
  require lane_of(nearest, k) == smallest(keys, ceiling, keys.size)

  claim found.has_keys(kind, k, descending(keys, coding(kind).base, coding(kind).top), number)

  base = coding(kind).base
  (a, b, c) = lane_of(nearest, k)
  smallest_come_first(keys, base, ceiling, a, b, c)
}

proof fn smallest_come_first(keys: [Int], base: Int, ceiling: Int, a: Int, b: Int, c: Int) {
  require are_distinct(keys), (a, b, c) == smallest(keys, ceiling, keys.size)
  require base >= unanswered_base, base % 128 == 0, base <= ceiling < 65_536

  spec rest = descending(keys, base, ceiling)

  claim count_within((a, b, c), ceiling - base) == min(rest.size, per_pass)
  claim if rest.size > 0 { rest[0] == ceiling - a }
  claim if rest.size > 1 { rest[1] == ceiling - b }
  claim if rest.size > 2 { rest[2] == ceiling - c }

  smallest_are(keys, ceiling, keys.size)
  prove every key in keys {
    key > ceiling or key == ceiling - a or key == ceiling - b or key <= ceiling - c
  }

  if a > ceiling - base {} else {
    takes_the_next(keys, base, ceiling - a, ceiling)
    if b > ceiling - base {
      skips_a_gap(keys, base, base, ceiling - a - 1)
    } else {
      takes_the_next(keys, base, ceiling - b, ceiling - a - 1)
      if c > ceiling - base {
        skips_a_gap(keys, base, base, ceiling - b - 1)
      } else {
        takes_the_next(keys, base, ceiling - c, ceiling - b - 1)
      }
    }
  }
}
