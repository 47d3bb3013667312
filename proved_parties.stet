// What a party's score and rank mean, in terms of its candidates' scores in proved.stet. Nothing
// here is built into a program. party_laws.stet has the laws that follow.

// The positions of a party's candidates.
pub spec fn members(party_of: [Int?], party: Int) -> [Int] {
  opaque

  claim every at in result { 0 <= at < party_of.size and party_of[at] == party }
  claim every at, entry in party_of {
    if entry == party { result.has(at) }
  }

  claim every j in 0..result.size {
    every i in 0..j { result[i] < result[j] }
  }

  range_list(0, party_of.size).filter(at => (party_of.get(at) else none) == party)
}

pub spec fn size(party_of: [Int?], party: Int) -> Int { members(party_of, party).size }

// The parties that have candidates, in number order.
pub spec fn running(party_of: [Int?], count: Int) -> [Int] {
  opaque

  claim every party in result { 0 <= party < count and size(party_of, party) > 0 }
  claim every party in 0..count {
    if size(party_of, party) > 0 { result.has(party) }
  }

  claim every j in 0..result.size {
    every i in 0..j { result[i] < result[j] }
  }

  range_list(0, count).filter(party => size(party_of, party) > 0)
}
