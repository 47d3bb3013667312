// Matches voters to the parties whose candidates' answers are closest to their own.

pub module

import ./compass { Compass }
import ./engine/slate { Slate }

pub type PartyCount = Size where it >= 1

// `wrong_size` holds how many entries there were, and `out_of_range` the first candidate at fault.
pub type BadParties = wrong_size(Int) | out_of_range(Int)

BadParties is Shown {
  fn text(self) -> Text {
    match self {
      :wrong_size(size) => "each candidate needs a party or none, but there are {size} in all"
      :out_of_range(candidate) => "candidate {candidate}: there is no such party"
    }
  }
}

// A compass with each candidate's party, laid out for scoring. It never changes.
pub type Parties {
  pub readonly compass: Compass,
  pub readonly count: PartyCount,
  pub readonly party_of: List<Int?>,      // By candidate. It's none for an independent.
  internal readonly slates: List<Slate>,  // The parties that have candidates, in number order.
}

// `party_of` has each candidate's party, counted from 0, or none for an independent.
pub fn Parties.new(take compass: Compass, count: PartyCount, take party_of: List<Int?>) -> Parties
    fails BadParties {
  if party_of.size != compass.candidates.size { fail :wrong_size(party_of.size) }
  stray = party_of.find_where(entry => entry is some(party) and not (0 <= party < count))
  if stray is some(candidate) { fail :out_of_range(candidate) }

  slates = slate.group(party_of)
  Parties { compass, count, party_of, slates }
}
