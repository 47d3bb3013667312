// Treats a party's candidates as one.

// A party that has candidates. `members` is their positions in the field, in order.
pub type Slate { pub readonly party: Size, pub readonly members: List<Size> }

// Returns a slate for each party that has candidates, in number order. The others take no room.
pub fn group(party_of: [Int?]) -> List<Slate> {
  var members = Map<Int, List<Size>>()
  for candidate, entry in party_of {
    if entry is some(party) { members.get_or_insert(party, []).push(candidate) }
  }

  members.keys().sorted().map(party => Slate { party, members: members[party] })
}
