// Ties a ranking of some positions in the field to the definitions in proved.stet.
part of compass

// Those before `end` who aren't ruled out.
spec fn Compass.positions_left(self, voter: Voter, deal_breakers: [Int], end: Int) -> [Int] {
  range_list(0, end).filter(at => {
    @candidates.get(at) is some(candidate)
      and not proved.is_ruled_out(@questionnaire.scale, voter, deal_breakers, candidate)
  })
}

// True if `matches` has the best of the candidates at the positions `left`.
spec fn Compass.are_best_among(
  self,
  voter: Voter,
  left: [Size],
  places: Int,
  matches: [Match],
) -> Bool {
  all = proved.scores(@questionnaire.scale, voter, @candidates)
  theirs = leaders.scores_of(all, left)
  (every found in matches {
    left.has(found.candidate)
      and all.get(found.candidate) == found.score
      and found.rank == 1 + proved.count_above(theirs, found.score)
      and found.rank <= places
  })
    and (every i, at in left {
      if proved.count_above(theirs, theirs[i]) < places {
        any found in matches { found.candidate == at }
      }
    })
    and every j, later in matches {
      every earlier in matches[..j] {
        earlier.score > later.score
          or (earlier.score == later.score and earlier.candidate < later.candidate)
      }
    }
}

proof fn best_among_are_shortlisted(
  compass: Compass,
  voter: Voter,
  deal_breakers: [Int],
  places: Int,
  left: [Size],
  matches: [Match],
) {
  require left == compass.positions_left(voter, deal_breakers, compass.candidates.size)
  require compass.are_best_among(voter, left, places, matches)

  claim compass.are_best_left(voter, deal_breakers, places, matches)
}
