import random
import ./helpers {
  FewReasons, SomePlaces, any_election, any_lineup, each_pair_of_kinds, five_point, in_one_part,
  largest_parties, parties_of, town, town_voter, voter_of,
}
import ./questionnaire { Candidate, Questionnaire }
import ./scale { Scale }
import ./test/plain { Election }
import ./test/plain_parties { Lineup }

test "candidates are grouped by party, without independents or parties that have nobody" {
  expect town().slates.map(slate => (slate.party, slate.members))
    == [(0, [0, 1, 5]), (1, [2]), (2, [3, 6])]
}

test "a list of parties is refused for its length, and then for the first that's out of range" {
  compass = town().compass
  expect Parties.new(compass, 4, [0, 0, 1, 2, none, 9]) fails :wrong_size(6)
  expect Parties.new(compass, 4, [0, 0, 1, 2, none, 0, 2, 0]) fails :wrong_size(8)
  expect Parties.new(compass, 4, [0, 0, 4, 2, none, 7, 2]) fails :out_of_range(2)
  expect Parties.new(compass, 4, [0, 0, 3, 2, -1, 0, 2]) fails :out_of_range(4)
}

test "a refusal says what's wrong with the list" {
  expect "{BadParties.wrong_size(6)}"
    == "each candidate needs a party or none, but there are 6 in all"
  expect "{BadParties.out_of_range(2)}" == "candidate 2: there is no such party"
}

fn matches_of(ranking: PartyRanking?) -> List<PartyMatch> {
  ranking?.matches else panic("the voter has no ranking")
}

// Each match as its party, rank, total and number of candidates.
fn table_of(ranking: PartyRanking?) -> List<(Int, Int, Int, Int)> {
  matches_of(ranking).map(m => (Int(m.party), Int(m.rank), m.total, Int(m.candidates)))
}

test "parties are ranked by their candidates' average, and one that has nobody isn't" {
  ranking = town().rank(town_voter())
  expect ranking?.best_possible == 16
  expect table_of(ranking) == [(0, 1, 37, 3), (2, 2, 21, 2), (1, 3, 3, 1)]
}

fn town_with_a_silent_candidate() -> Parties {
  town(["403", "---", "041", "302", "413", "233", "4-0"])
}

test "a candidate who skipped everything still counts toward the average" {
  expect table_of(town_with_a_silent_candidate().rank(town_voter()))
    == [(2, 1, 21, 2), (0, 2, 25, 3), (1, 3, 3, 1)]
}

test "a blank candidate lowers their party's average, unless they're given no party" {
  (compass, voter) = (five_point(["44", "--", "32"]), voter_of("44"))
  expect table_of(Parties.new(compass, 2, [0, 0, 1]).rank(voter)) == [(1, 1, 5, 1), (0, 2, 8, 2)]
  expect table_of(Parties.new(compass, 2, [0, none, 1]).rank(voter)) == [(0, 1, 8, 1), (1, 2, 5, 1)]
}

fn tied_parties() -> Parties {
  compass = five_point(["3", "3", "4", "4", "3", "4", "3", "4", "3"])
  Parties.new(compass, 3, [0, 0, 0, 1, 1, 2, 2, 2, 2])
}

test "equal averages share a rank, and a tie for the last place is kept whole" {
  (parties, voter) = (tied_parties(), voter_of("4"))
  expect table_of(parties.rank(voter)) == [(1, 1, 7, 2), (2, 1, 14, 4), (0, 3, 10, 3)]
  expect table_of(parties.rank(voter, PartyOptions { places: each(1, 2) }))
    == [(1, 1, 7, 2), (2, 1, 14, 4)]
}

// Each party's closest candidates, with their ranks and scores.
fn closest_of(ranking: PartyRanking?) -> List<List<(Int, Int, Int)>> {
  matches_of(ranking).map(found => {
    found.closest.map(member => (Int(member.candidate), Int(member.rank), Int(member.score)))
  })
}

test "a party comes with its closest candidates, and an independent appears nowhere" {
  expect closest_of(town().rank(town_voter()))
    == [[(0, 1, 15), (1, 2, 12), (5, 3, 10)], [(3, 1, 12), (6, 2, 9)], [(2, 1, 3)]]
  expect closest_of(town_with_a_silent_candidate().rank(town_voter()))[1]
    == [(0, 1, 15), (5, 2, 10), (1, 3, 0)]
}

test "a tie among the closest candidates is kept whole" {
  expect closest_of(tied_parties().rank(voter_of("4"), PartyOptions { places: 1, closest: 1 }))
    == [[(3, 1, 4)], [(5, 1, 4), (7, 1, 4)]]
}

// Each party's agreements, disagreements and unclear questions, as question:points.
fn reasons_of(ranking: PartyRanking?) -> List<(Text, Text, Text)> {
  matches_of(ranking).map(found => {
    why = found.reasons
    (written(why.agreements), written(why.disagreements), written(why.unclear))
  })
}

fn written(reasons: [PartyReason]) -> Text {
  reasons.map(reason => "{reason.question}:{reason.points}").join(" ")
}

test "a party comes with its main agreements, disagreements and unclear questions" {
  expect reasons_of(town().rank(town_voter()))
    == [("0:20 1:9 2:8", "", ""), ("0:14", "2:4", "1:5"), ("", "0:8 1:3 2:2", "")]
  expect reasons_of(town().rank(town_voter(), PartyOptions { reasons: 1 }))
    == [("0:20", "", ""), ("0:14", "2:4", "1:5"), ("", "0:8", "")]
}

test "a majority is of all the party's candidates, and not of those who answered" {
  expect reasons_of(town_with_a_silent_candidate().rank(town_voter()))[1] == ("2:8", "", "0:12 1:7")

  // Two of the three who answered are on one side, but that's only half of the party.
  parties = Parties.new(five_point(["40", "40", "04", "--"]), 1, [0, 0, 0, 0])
  expect reasons_of(parties.rank(voter_of("44"))) == [("", "", "1:12 0:8")]
}

test "a question that the voter skipped is no reason" {
  expect reasons_of(town().rank(voter_of("4-3")))
    == [("0:10 2:8", "", ""), ("0:7", "2:4", ""), ("", "0:4 2:2", "")]
}

test "by default there are ten parties, with three candidates and three reasons of each kind" {
  // Each candidate scores a point less than the one before, and each party has four of them.
  field = List.filled_by(48, at => {
    Candidate { choices: List<u8?>.filled_by(48, question => u8(question >= at)) }
  })

  compass = Compass.new(Questionnaire.new(Scale.by_distance(2), 48), field)
  parties = Parties.new(compass, 12, List<Int?>.filled_by(48, at => at / 4))
  matches = matches_of(parties.rank(voter_of("1".repeat(48))))
  expect matches.size == 10
  expect matches.all(found => found.closest.size == 3 and found.reasons.agreements.size == 3)
}

test "too few answers give no ranking, and answers that don't fit fail" {
  expect town().rank(voter_of("4--")) is none
  expect town().rank(voter_of("453")) fails :off_scale(1)
  expect town().rank(voter_of("41")) fails :wrong_size(2)
}

test "if no party has a candidate, the ranking is empty" {
  empty = PartyRanking { matches: [], best_possible: 16 }
  compass = town().compass
  expect Parties.new(compass, 4, List<Int?>.filled(7, none)).rank(town_voter()) == empty
  expect Parties.new(Compass.new(compass.questionnaire, []), 1, []).rank(town_voter()) == empty
}

test "parties that have nobody take no room, however many there are" {
  count = 1 << 50
  parties = Parties.new(five_point(["4", "4"]), count, [count - 1, 7])
  expect table_of(parties.rank(voter_of("4"))) == [(7, 1, 4, 1), (count - 1, 1, 4, 1)]
}

test "totals are exact beyond 32 bits, and reasons beyond 16" {
  (parties, voter) = largest_parties()
  ranking = parties.rank(voter)
  expect table_of(ranking) == [(1, 1, 8_522_826_750, 2), (0, 2, 8_522_761_725, 2)]
  expect reasons_of(ranking)[1] == ("1:130050 2:130050 3:130050", "", "0:65025")
}

test "averages are compared exactly, where floats would tie and 64 bits would overflow" {
  // Both are a hair over 4 billion, by one part in a million and in a million and one.
  higher = standings.Average { total: 4_000_000_000_000_001, candidates: 1_000_000 }
  lower = standings.Average { total: 4_000_004_000_000_001, candidates: 1_000_001 }
  expect higher.beats(lower) and not lower.beats(higher)
}

// Most lineups have few parties, so more places than this would seldom leave one out.
type PartyPlaces = Int where 1 <= it <= 12

test "rankings equal the plain version's" (
  seed: u32,
  places: PartyPlaces,
  closest: SomePlaces,
  reasons: FewReasons,
  is_long: Bool,
) {
  election = any_election(seed, is_long)
  lineup = any_lineup(seed, election.field.size)
  (parties, options) = (parties_of(election, lineup), PartyOptions { places, closest, reasons })
  batch = parties.rank_all(in_one_part(election).voters, options)
  for at, voter in election.voters {
    expected = plain_parties.ranking(election.form, election.field, lineup, voter, options)
    expect parties.rank(voter, options) == expected
    expect batch[at] == expected
  }
}

test "a voter's parties in a batch don't depend on who came before" {
  election = each_pair_of_kinds()
  lineup = Lineup { count: 3, party_of: [2, 0, 2, 2, none, 2] }
  options = PartyOptions { closest: each(1, 4) }
  expect parties_of(election, lineup).rank_all(election.voters, options)
    == election.voters.map(voter => {
      plain_parties.ranking(election.form, election.field, lineup, voter, options)
    })
}

test "a batch names the first voter whose answers don't fit" {
  voters = [town_voter(), voter_of("453"), voter_of("41")]
  expect town().rank_all(voters) fails BadVoter { voter: 1, problem: :off_scale(1) }
  expect town().rank_all([]).is_empty()
}

test "reordering candidates and renumbering parties changes no rank" (
  seed: u32,
  places: PartyPlaces,
) {
  election = any_election(seed)
  lineup = any_lineup(seed, election.field.size)
  var order = List.filled_by(election.field.size, at => at), rng = random.new(seed)
  var numbers = List.filled_by(lineup.count, party => party)
  rng.shuffle(edit order)
  rng.shuffle(edit numbers)
  original = parties_of(election, lineup)
  shuffled = parties_of(
    Election { ..election, field: order.map(at => election.field[at]) },
    Lineup { ..lineup, party_of: order.map(at => lineup.party_of[at].map(was => numbers[was])) },
  )

  for voter in election.voters.filter(voter => election.form.has_enough_answers(voter)) {
    renumbered = table_of(original.rank(voter, PartyOptions { places }))
      .map(((party, rank, total, size)) => (numbers[party], rank, total, size))
    expect renumbered.sorted() == table_of(shuffled.rank(voter, PartyOptions { places })).sorted()
  }
}

test "a party gains nothing when one of its candidates skips a question" (
  seed: u32,
  places: PartyPlaces,
  who: u16,
  which: u8,
) {
  election = any_election(seed)
  if election.field.is_empty() { return }

  (lineup, evader) = (any_lineup(seed, election.field.size), who % election.field.size)
  var evasive = copy election
  evasive.field[evader].choices[which % election.form.questions] = none
  (before, after) = (parties_of(election, lineup), parties_of(evasive, lineup))
  for voter in election.voters.filter(voter => election.form.has_enough_answers(voter)) {
    now = matches_of(after.rank(voter, PartyOptions { places }))
        .first_where(found => found.party == lineup.party_of[evader])
      else continue
    expect matches_of(before.rank(voter, PartyOptions { places })).any(was => {
      was.party == now.party
        and was.rank <= now.rank
        and was.total >= now.total
        and was.candidates == now.candidates
    })
  }
}
