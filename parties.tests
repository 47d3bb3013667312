import ./helpers { town }

test "candidates are grouped by party, without independents or parties that have nobody" {
  expect town().slates.map(slate => (slate.party, slate.members))
    == [(0, [0, 1, 5]), (1, [2]), (2, [3, 6])]
}

test "a list of parties is refused for its length, and then for the first that's out of range" {
  compass = town().compass
  expect Parties.new(compass, 4, [0, 0, 1, 2, none, 9]) fails :wrong_size(6)
  expect Parties.new(compass, 4, [0, 0, 1, 2, none, 0, 2, 0]) fails :wrong_size(8)
  expect Parties.new(compass, 4, [0, 0, 4, 2, none, 7, 2]) fails :out_of_range(2)
  expect Parties.new(compass, 4, [0, 0, 3, 2, -1, 0, 2]) fails :out_of_range(4)
}

test "a refusal says what's wrong with the list" {
  expect "{BadParties.wrong_size(6)}"
    == "each candidate needs a party or none, but there are 6 in all"
  expect "{BadParties.out_of_range(2)}" == "candidate 2: there is no such party"
}
