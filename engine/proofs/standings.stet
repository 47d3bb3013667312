// Why sorting by exact averages gives the ranks.
part of standings

proof fn all_are_ordered(all: [Average]) {
  require have_candidates(all)

  claim every a in all {
    every b in all {
      every c in all { not a.is_above(c) or a.is_above(b) or b.is_above(c) }
    }
  }
}

// True if `order` has each position once, with the best average first, and tied ones in order.
spec fn is_best_first(order: [Size], all: [Average]) -> Bool {
  is_permutation(order, range_list(0, all.size))
    and order.size == all.size
    and (every at in order { at < all.size })
    and every j in 0..order.size {
      every i in 0..j { is_before(all, order[i], order[j]) }
    }
}

// The first of those who tie comes after all who beat them, and the rest share that rank.
proof fn sorted_ranks(order: [Size], all: [Average], position: Int) {
  require have_candidates(all), is_best_first(order, all), 0 <= position < order.size

  spec own = all[order[position]]

  claim rank_of(all, own)
    == if position == 0 or all[order[position - 1]].is_above(own) {
      position + 1
    } else {
      rank_of(all, all[order[position - 1]])
    }

  claim every later in order[position..] { rank_of(all, all[later]) >= rank_of(all, own) }

  all_are_ordered(all)
  prove all.count(other => other.is_above(own))
    == range_list(0, all.size).count(at => all.get(at) is some(other) and other.is_above(own))
  if position == 0 or all[order[position - 1]].is_above(own) {
    prove order[..position].count(at => all.get(at) is some(other) and other.is_above(own))
      == position
    prove order[position..].count(at => all.get(at) is some(other) and other.is_above(own)) == 0
  }
}

pub proof fn highest_is_first(all: [Average], best: Average, own: Average) {
  require have_candidates(all), is_highest(best, all), all.has(own)

  claim (rank_of(all, own) == 1) != best.is_above(own)
}
