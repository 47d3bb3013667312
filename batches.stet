// Scores and ranks many voters at once, on all cores.
part of compass

// A batch is split into this many parts for the cores to share. Each part has its own buffers.
internal const parts = 64

// Scores a batch on all cores. The result takes four bytes for each voter and candidate.
pub fn Compass.score_all(self, voters: [Voter]) -> List<List<u32>?> fails BadVoter {
  claim succeeds == @fits(voters, 0, voters.size)
  claim if fails fault { @is_first_fault(voters, 0, voters.size, fault) }
  claim if succeeds {
    result.size == voters.size and every at, voter in voters { @are_scores(voter, result[at]) }
  }

  claim never panics
  claim terminates

  size = part_size(voters)
  var all = List<List<u32>?>.filled(voters.size, none)
  var faults = List<BadVoter?>.filled(voters.size.ceil_div(size), none)
  parallel.each_index(faults.size, part => {
    spec done = min(part * size, voters.size)

    invariant if @fits(voters, 0, done) {
      every at in 0..done { @are_scores(voters[at], all[at]) }
    }

    @score_part(voters, part * size, edit all.chunk_up_to(part, size)) catch fault {
      faults[part] = fault
    }
  })

  @refuse_first(voters, size, faults)
  all
}

fn Compass.score_part(self, voters: [Voter], start: Size, edit part: [List<u32>?]) fails BadVoter {
  require start + part.size <= voters.size

  claim part.size == old part.size
  claim succeeds == @fits(voters, start, start + part.size)
  claim if fails fault { @is_first_fault(voters, start, start + part.size, fault) }
  claim if succeeds {
    every at, scores in part { @are_scores(voters[start + at], scores) }
  }

  var sheet = @table.blank_sheet(), found = Scores.new(@table)
  for at in 0..part.size {
    invariant every done in 0..at { @are_scores(voters[start + done], part[done]) }

    if @read_voter(voters, start + at, edit sheet) {
      found.fill(@table, sheet)
      proof sheet_gives_scores(self, voters[start + at], sheet)
      part[at] = found.list()
    } else {
      part[at] = none
    }
  }
}

// Ranks a batch on all cores.
pub fn Compass.rank_all(self, voters: [Voter], options: Options = Options {}) -> List<Ranking?>
    fails BadVoter {
  claim succeeds == @fits(voters, 0, voters.size)
  claim if fails fault { @is_first_fault(voters, 0, voters.size, fault) }
  claim if succeeds {
    result.size == voters.size
      and every at, voter in voters { @is_ranking(voter, options, result[at]) }
  }

  claim never panics
  claim terminates

  size = part_size(voters)
  var all = List<Ranking?>.filled(voters.size, none)
  var faults = List<BadVoter?>.filled(voters.size.ceil_div(size), none)
  parallel.each_index(faults.size, part => {
    spec done = min(part * size, voters.size)

    invariant if @fits(voters, 0, done) {
      every at in 0..done { @is_ranking(voters[at], options, all[at]) }
    }

    @rank_part(voters, part * size, options, edit all.chunk_up_to(part, size)) catch fault {
      faults[part] = fault
    }
  })

  @refuse_first(voters, size, faults)
  all
}

fn Compass.rank_part(self, voters: [Voter], start: Size, options: Options, edit part: [Ranking?])
    fails BadVoter {
  require start + part.size <= voters.size

  claim part.size == old part.size
  claim succeeds == @fits(voters, start, start + part.size)
  claim if fails fault { @is_first_fault(voters, start, start + part.size, fault) }
  claim if succeeds {
    every at, ranking in part { @is_ranking(voters[start + at], options, ranking) }
  }

  var sheet = @table.blank_sheet(), desk = Desk.new(self)
  for at in 0..part.size {
    // Each voter's ranking is right, whatever the one before left in the buffers.
    invariant every done in 0..at { @is_ranking(voters[start + done], options, part[done]) }

    if @read_voter(voters, start + at, edit sheet) {
      part[at] = desk.rank(self, sheet, options, proof_only(voters[start + at]))
    } else {
      part[at] = none
    }
  }
}

internal fn part_size(voters: [Voter]) -> Size { max(voters.size.ceil_div(parts), 1) }

// True if the answers of the voters from `start` up to `end` fit the questionnaire.
pub spec fn Compass.fits(self, voters: [Voter], start: Int, end: Int) -> Bool {
  every at in start..end {
    0 <= at < voters.size and @questionnaire.fits_voter(voters[at])
  }
}

pub spec fn Compass.is_first_fault(
  self,
  voters: [Voter],
  start: Int,
  end: Int,
  fault: BadVoter,
) -> Bool {
  start <= fault.voter < end
    and fault.voter < voters.size
    and @fits(voters, start, fault.voter)
    and not @questionnaire.fits_voter(voters[fault.voter])
    and @questionnaire.is_problem(voters[fault.voter].choices(), fault.problem)
}

// True if the first `count` parts of a batch have each noted their first fault, if they had one.
internal spec fn Compass.are_faults(
  self,
  voters: [Voter],
  size: Int,
  faults: [BadVoter?],
  count: Int,
) -> Bool {
  size >= 1 and faults.size == voters.size.ceil_div(size) and every part, noted in faults {
    (start, end) = (part * size, min(part * size + size, voters.size))
    if noted is some(fault) {
      @is_first_fault(voters, start, end, fault)
    } else {
      part >= count or @fits(voters, start, end)
    }
  }
}

// The parts note their faults and don't fail, since a proof can't see which failure a parallel loop
// would pass on.
internal fn Compass.refuse_first(self, voters: [Voter], size: Size, faults: [BadVoter?])
    fails BadVoter {
  proved require @are_faults(voters, size, faults, faults.size)
  claim succeeds == @fits(voters, 0, voters.size)
  claim if fails fault { @is_first_fault(voters, 0, voters.size, fault) }

  for part, noted in faults {
    invariant @fits(voters, 0, min(part * size, voters.size))

    if noted is some(fault) { fail fault }
  }
}

// Checks one voter of a batch and reads their answers. Returns false if there are too few.
internal inline fn Compass.read_voter(self, voters: [Voter], at: Size, edit sheet: Sheet) -> Bool
    fails BadVoter {
  require at < voters.size
  proved require sheet.is_for(@table.scale, @table.questions)

  claim sheet.is_for(@table.scale, @table.questions)
  claim if succeeds {
    sheet.holds(@table.scale, voters[at]) and @table.takes(sheet)
  }

  claim succeeds == @questionnaire.fits_voter(voters[at])
  claim if fails fault {
    fault.voter == at and @questionnaire.is_problem(voters[at].choices(), fault.problem)
  }

  claim if succeeds { result != @questionnaire.is_too_few(voters[at]) }

  if voters.get(at + 4) is some(later) {
    later.answers.prefetch(0)
    later.answers.prefetch(later.answers.size - 1)
  }

  sheet.read(@questionnaire, voters[at]) catch problem { fail BadVoter { voter: at, problem } }
  sheet.answered >= @questionnaire.min_answers
}
