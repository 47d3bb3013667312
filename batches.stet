// Scores and ranks many voters at once, on all cores.
part of compass

// A batch is split into this many parts for the cores to share. Each part has its own buffers.
internal const parts = 64

// Scores a batch on all cores. The result takes four bytes for each voter and candidate.
pub fn Compass.score_all(self, voters: [Voter]) -> List<List<u32>?> fails BadVoter {
  claim succeeds == @fits(voters, 0, voters.size)
  claim if fails fault { @is_first_fault(voters, 0, voters.size, fault) }
  claim if succeeds {
    result.size == voters.size and every at, voter in voters { @are_scores(voter, result[at]) }
  }

  claim never panics
  claim terminates

  run_batch(ScoringJob { source: self }, voters)
}

type ScoringJob { source: read Compass }

ScoringJob is Job {
  fn compass(self) -> read Compass { @source }

  spec fn is_result(self, voter: Voter, scores: List<u32>) -> Bool {
    @source.are_scores(voter, scores)
  }

  spec fn is_ready(self, scores: Scores) -> Bool { scores.is_for(@source.table) }
  fn new_buffers(self) -> Scores { Scores.new(@source.table) }

  fn run(self, edit scores: Scores, sheet: Sheet, voter: ProofOnly<Voter>) -> List<u32> {
    scores.fill(@source.table, sheet)
    proof sheet_gives_scores(@source, voter, sheet)
    scores.list()
  }
}

// Ranks a batch on all cores.
pub fn Compass.rank_all(self, voters: [Voter], options: Options = Options {}) -> List<Ranking?>
    fails BadVoter {
  claim succeeds == @fits(voters, 0, voters.size)
  claim if fails fault { @is_first_fault(voters, 0, voters.size, fault) }
  claim if succeeds {
    result.size == voters.size
      and every at, voter in voters { @is_ranking(voter, options, result[at]) }
  }

  claim never panics
  claim terminates

  run_batch(RankingJob { source: self, options }, voters)
}

type RankingJob { source: read Compass, options: Options }

RankingJob is Job {
  fn compass(self) -> read Compass { @source }

  spec fn is_result(self, voter: Voter, ranking: Ranking) -> Bool {
    @source.is_ranking(voter, @options, ranking)
  }

  spec fn is_ready(self, desk: Desk) -> Bool { desk.scores.is_for(@source.table) }
  fn new_buffers(self) -> Desk { Desk.new(@source) }

  fn run(self, edit desk: Desk, sheet: Sheet, voter: ProofOnly<Voter>) -> Ranking {
    desk.rank(@source, sheet, @options, voter)
  }
}

// What a call that gives each voter a result has to supply for `run_batch` to do the rest.
internal trait Job {
  type Result: Owned + Copy
  type Buffers

  compass(self) -> read Compass

  // True if this is what a voter with enough answers has to be given.
  spec is_result(self, voter: Voter, found: Self.Result) -> Bool

  // True if these were made for this job, whatever an earlier voter left in them.
  spec is_ready(self, buffers: Self.Buffers) -> Bool

  new_buffers(self) -> Self.Buffers
    claim @is_ready(result)

  // Works out the result of the voter whose answers are on the sheet.
  run(self, edit buffers: Self.Buffers, sheet: Sheet, voter: ProofOnly<Voter>) -> Self.Result
    proved require @is_ready(buffers), sheet.holds(@compass().questionnaire.scale, voter)
    proved require @compass().questionnaire.fits_voter(voter),
      not @compass().questionnaire.is_too_few(voter)
    claim @is_ready(buffers), @is_result(voter, result)
}

// True if the voter got their result, or none for too few answers.
internal spec fn is_served<J: Job>(job: J, voter: Voter, entry: J.Result?) -> Bool {
  found = entry else return job.compass().questionnaire.is_too_few(voter)
  job.is_result(voter, found)
}

// Runs a job on all cores. The audits' `count_batch` has a loop much like this one. They're apart
// for speed: here each part writes straight into the one list that's returned.
internal fn run_batch<J: Job>(job: J, voters: [Voter]) -> List<J.Result?> fails BadVoter {
  claim succeeds == job.compass().fits(voters, 0, voters.size)
  claim if fails fault { job.compass().is_first_fault(voters, 0, voters.size, fault) }
  claim if succeeds {
    result.size == voters.size and every at, voter in voters { is_served(job, voter, result[at]) }
  }

  size = part_size(voters)
  var all = List<J.Result?>.filled(voters.size, none)
  var faults = List<BadVoter?>.filled(voters.size.ceil_div(size), none)
  parallel.each_index(faults.size, part => {
    spec done = min(part * size, voters.size)

    invariant if job.compass().fits(voters, 0, done) {
      every at in 0..done { is_served(job, voters[at], all[at]) }
    }

    run_part(job, voters, part * size, edit all.chunk_up_to(part, size)) catch fault {
      faults[part] = fault
    }
  })

  job.compass().refuse_first(voters, size, faults)
  all
}

fn run_part<J: Job>(job: J, voters: [Voter], start: Size, edit part: [J.Result?]) fails BadVoter {
  require start + part.size <= voters.size

  claim part.size == old part.size
  claim succeeds == job.compass().fits(voters, start, start + part.size)
  claim if fails fault {
    job.compass().is_first_fault(voters, start, start + part.size, fault)
  }

  claim if succeeds {
    every at, entry in part { is_served(job, voters[start + at], entry) }
  }

  // Only a party's total can overflow. `Parties.rank_all` can't claim this itself, since a claim
  // about a parallel loop can have no exceptions.
  claim never panics except [Slate.earned, Slate.total, Slate.reason_points]
  claim terminates

  compass = job.compass()
  var sheet = compass.table.blank_sheet(), buffers = job.new_buffers()
  for at in 0..part.size {
    // Each voter's result is right, whatever the one before left in the buffers.
    invariant every done in 0..at { is_served(job, voters[start + done], part[done]) }

    if compass.read_voter(voters, start + at, edit sheet) {
      part[at] = job.run(edit buffers, sheet, proof_only(voters[start + at]))
    } else {
      part[at] = none
    }
  }
}

// How many voters each part of this batch has. The last may have fewer.
internal fn part_size(voters: [Voter]) -> Size { max(voters.size.ceil_div(parts), 1) }

// True if the answers of the voters from `start` up to `end` fit the questionnaire.
pub spec fn Compass.fits(self, voters: [Voter], start: Int, end: Int) -> Bool {
  every at in start..end {
    0 <= at < voters.size and @questionnaire.fits_voter(voters[at])
  }
}

pub spec fn Compass.is_first_fault(
  self,
  voters: [Voter],
  start: Int,
  end: Int,
  fault: BadVoter,
) -> Bool {
  start <= fault.voter < end
    and fault.voter < voters.size
    and @fits(voters, start, fault.voter)
    and not @questionnaire.fits_voter(voters[fault.voter])
    and @questionnaire.is_problem(voters[fault.voter].choices(), fault.problem)
}

// True if the first `count` parts of a batch have each noted their first fault, if they had one.
internal spec fn Compass.are_faults(
  self,
  voters: [Voter],
  size: Int,
  faults: [BadVoter?],
  count: Int,
) -> Bool {
  size >= 1 and faults.size == voters.size.ceil_div(size) and every part, noted in faults {
    (start, end) = (part * size, min(part * size + size, voters.size))
    if noted is some(fault) {
      @is_first_fault(voters, start, end, fault)
    } else {
      part >= count or @fits(voters, start, end)
    }
  }
}

// The parts note their faults and don't fail, since a proof can't see which failure a parallel loop
// would pass on.
internal fn Compass.refuse_first(self, voters: [Voter], size: Size, faults: [BadVoter?])
    fails BadVoter {
  proved require @are_faults(voters, size, faults, faults.size)
  claim succeeds == @fits(voters, 0, voters.size)
  claim if fails fault { @is_first_fault(voters, 0, voters.size, fault) }

  for part, noted in faults {
    invariant @fits(voters, 0, min(part * size, voters.size))

    if noted is some(fault) { fail fault }
  }
}

// Checks one voter of a batch and reads their answers. Returns false if there are too few.
internal inline fn Compass.read_voter(self, voters: [Voter], at: Size, edit sheet: Sheet) -> Bool
    fails BadVoter {
  require at < voters.size
  proved require sheet.is_for(@table.scale, @table.questions)

  claim sheet.is_for(@table.scale, @table.questions)
  claim if succeeds {
    sheet.holds(@table.scale, voters[at]) and @table.takes(sheet)
  }

  claim succeeds == @questionnaire.fits_voter(voters[at])
  claim if fails fault {
    fault.voter == at and @questionnaire.is_problem(voters[at].choices(), fault.problem)
  }

  claim if succeeds { result != @questionnaire.is_too_few(voters[at]) }

  if voters.get(at + 4) is some(later) {
    later.answers.prefetch(0)
    later.answers.prefetch(later.answers.size - 1)
  }

  sheet.read(@questionnaire, voters[at]) catch problem { fail BadVoter { voter: at, problem } }
  sheet.answered >= @questionnaire.min_answers
}
