// Ranks parties by their exact averages.
import ./sheet { Sheet }
import ./slate { Slate }

// A fraction, so that it's never rounded.
pub data Average { total: Int, candidates: Size }

pub inline fn Average.beats(self, other: Average) -> Bool {
  i128(@total) * i128(other.candidates) > i128(other.total) * i128(@candidates)
}

// Returns one voter's average for each slate.
pub fn averages(slates: [Slate], sheet: Sheet) -> List<Average> {
  slates.map(slate => Average { total: slate.total(sheet), candidates: slate.members.size })
}

// There has to be one.
pub inline fn highest(all: [Average]) -> Average {
  var best = all[0]
  for average in all[1..] {
    if average.beats(best) { best = average }
  }

  best
}

// `at` is a position in the list of averages.
pub data Standing { at: Size, rank: Size }

// Returns all whose rank is within the places, best first, and tied ones in their input order.
pub fn find(all: [Average], places: Size) -> List<Standing> {
  var order = List<Size>.filled_by(all.size, at => at)
  order.sort_with((a, b) => all[a].beats(all[b]))

  var found = List<Standing>(), rank: Size = 1
  for position, at in order {
    if position > 0 and all[order[position - 1]].beats(all[at]) { rank = position + 1 }
    if rank > places { break }
    found.push(Standing { at, rank })
  }

  found
}
