// Proves what both ways of picking reasons share. Each turns a reason into a key, a number that's
// larger for a better reason, and takes the keys from the largest down. None of this is built.
import ./reasons { Reason, are_main, beats }

// A key is above `base` and at most `top`. It goes up by `step` for each point, and down by one for
// each question.
pub spec data Coding { base: Int, top: Int, step: Int }
  where (step == 128 or step == 65_536) and base >= 0 and base % step == 0

pub spec fn Coding.key(self, question: Int, points: Int) -> Int {
  @base
    + if @step == 128 { 128 * points + 127 - question } else { 65_536 * points + 65_535 - question }
}

// True if the keys that are in range are just those of the `offered` reasons.
pub spec fn Coding.encodes(self, keys: [Int], offered: [Int?]) -> Bool {
  offered.size < @step
    and (every question, entry in offered {
      if entry is some(points) {
        points >= 0 and @key(question, points) <= @top and keys.has(@key(question, points))
      }
    })
    and every key in keys {
      if @base < key <= @top {
        any question, entry in offered { entry is some(points) and key == @key(question, points) }
      }
    }
}

// The keys above `base` and up to `ceiling`, from the largest down.
pub spec fn descending(keys: [Int], base: Int, ceiling: Int) -> [Int] {
  opaque

  decreases ceiling - base
  claim result.size <= max(ceiling - base, 0)
  claim every key in result { base < key <= ceiling and keys.has(key) }

  if ceiling <= base { return [] }
  (if keys.has(ceiling) { [ceiling] } else { [] }) + descending(keys, base, ceiling - 1)
}

// True if `found` has the reasons for the first `count` of `keys`.
pub spec fn Coding.spells(self, found: [Reason], keys: [Int], count: Int) -> Bool {
  found.size == count and count <= keys.size and every at, reason in found {
    reason.question < @step and @key(reason.question, reason.points) == keys[at]
  }
}

pub proof fn skips_a_gap(keys: [Int], base: Int, low: Int, high: Int) {
  require base <= low <= high, every key in keys { key <= low or key > high }
  decreases high - low

  claim descending(keys, base, high) == descending(keys, base, low)

  if low < high { skips_a_gap(keys, base, low, high - 1) }
}

// The largest key under a ceiling comes first.
pub proof fn takes_the_next(keys: [Int], base: Int, next: Int, ceiling: Int) {
  require base < next <= ceiling, keys.has(next), every key in keys { key <= next or key > ceiling }

  claim descending(keys, base, ceiling) == [next] + descending(keys, base, next - 1)
}

// A ceiling just below one of the keys leaves those that follow it.
pub proof fn goes_on_after(keys: [Int], base: Int, ceiling: Int, at: Int) {
  spec all = descending(keys, base, ceiling)

  require 0 <= at < all.size
  decreases ceiling - base

  claim descending(keys, base, all[at] - 1) == all[at + 1..]

  if not keys.has(ceiling) {
    goes_on_after(keys, base, ceiling - 1, at)
  } else if at > 0 {
    goes_on_after(keys, base, ceiling - 1, at - 1)
  }
}

proof fn descending_is(keys: [Int], base: Int, ceiling: Int) {
  decreases ceiling - base

  spec all = descending(keys, base, ceiling)

  claim every key in keys {
    if base < key <= ceiling { all.has(key) }
  }

  claim every j in 0..all.size {
    every i in 0..j { all[i] > all[j] }
  }

  if ceiling > base { descending_is(keys, base, ceiling - 1) }
}

pub proof fn largest_are_main(
  coding: Coding,
  keys: [Int],
  offered: [Int?],
  found: [Reason],
  limit: Int,
) {
  spec all = descending(keys, coding.base, coding.top)

  require coding.encodes(keys, offered), coding.spells(found, all, min(limit, all.size))

  claim are_main(found, offered, limit)

  descending_is(keys, coding.base, coding.top)
  prove every at, reason in found {
    offered.get(reason.question) is some(some(points)) and points == reason.points
  } by {
    prove keys.has(all[at]), coding.base < all[at] <= coding.top
  }
}
