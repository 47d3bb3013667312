// Ranks parties by their exact averages.
part proofs/standings

import ./sheet { Sheet }
import ./slate { Slate }

// A fraction, so that it's never rounded.
pub data Average { total: Int, candidates: Size }

pub spec fn Average.is_above(self, other: Average) -> Bool {
  @total * other.candidates > other.total * @candidates
}

pub inline fn Average.beats(self, other: Average) -> Bool {
  claim result == @is_above(other)

  i128(@total) * i128(other.candidates) > i128(other.total) * i128(@candidates)
}

pub spec fn have_candidates(all: [Average]) -> Bool {
  every average in all { average.candidates > 0 }
}

pub spec fn rank_of(all: [Average], own: Average) -> Int {
  1 + all.count(other => other.is_above(own))
}

// Returns one voter's average for each slate.
pub fn averages(slates: [Slate], sheet: Sheet) -> List<Average> {
  proved require every slate in slates { slate.takes(sheet) }
  claim result.size == slates.size, have_candidates(result)
  claim every at, average in result {
    average.total == slates[at].subtotal(sheet, slates[at].questions)
      and average.candidates == slates[at].members.size
  }

  slates.map(slate => Average { total: slate.total(sheet), candidates: slate.members.size })
}

pub spec fn is_highest(best: Average, all: [Average]) -> Bool {
  all.has(best) and every other in all { not other.is_above(best) }
}

pub inline fn highest(all: [Average]) -> Average {
  proved require all.size > 0, have_candidates(all)
  claim is_highest(result, all)

  var best = all[0]
  for at in 1..all.size {
    if all[at].beats(best) { best = all[at] }
  }

  best
}

// `at` is a position in the list of averages.
pub data Standing { at: Size, rank: Size }

pub spec fn is_before(all: [Average], a: Int, b: Int) -> Bool {
  all.get(a) is some(first)
    and all.get(b) is some(second)
    and not second.is_above(first)
    and (first.is_above(second) or a < b)
}

// True if `found` has all whose rank is within the places, once each and best first.
pub spec fn are_standings(found: [Standing], all: [Average], places: Int) -> Bool {
  (every standing in found {
    all.get(standing.at) is some(own)
      and standing.rank == rank_of(all, own)
      and standing.rank <= places
  })
    and (every at, own in all {
      if rank_of(all, own) <= places {
        any standing in found { standing.at == at }
      }
    })
    and every j in 0..found.size {
      every i in 0..j { is_before(all, found[i].at, found[j].at) }
    }
}

// Returns all whose rank is within the places, best first, and tied ones in their input order.
pub fn find(all: [Average], places: Size) -> List<Standing> {
  proved require have_candidates(all)
  claim are_standings(result, all, places)

  order = best_first(all)
  var found = List<Standing>(), rank: Size = 1
  for position, at in order {
    invariant found.size == position,
      every i, standing in found {
        standing.at == order[i]
          and standing.rank == rank_of(all, all[order[i]])
          and standing.rank <= places
      }

    invariant rank == if position == 0 { 1 } else { rank_of(all, all[order[position - 1]]) }

    proof sorted_ranks(order, all, position)
    if position > 0 and all[order[position - 1]].beats(all[at]) { rank = position + 1 }
    if rank > places { break }
    found.push(Standing { at, rank })
  }

  prove every at in 0..all.size { order.has(at) }
  found
}

fn best_first(all: [Average]) -> List<Size> {
  proved require have_candidates(all)
  claim is_best_first(result, all)

  var order = List<Size>.filled_by(all.size, at => at)
  prove order == range_list(0, all.size)

  // Comparing by cross-multiplication is a valid order, since every party here has candidates.
  proof all_are_ordered(all)
  order.sort_with((a, b) => all[a].beats(all[b]))
  order
}
