# compass
This is a Stet package for an election questionnaire. It matches a voter's answers to candidates and parties, and explains each match. It also tells the editors whether the scoring favors candidates who sit on the fence, and which questions sway the result. It does no input or output.

## A first example
In your own project, run `stet add DIR vote/compass`, where DIR is this folder. Put this in src/main.stet, and run it with `stet run`. It ranks four candidates for one voter, and then audits the scoring with made-up voters.

```stet
import vote/compass { Compass }
import vote/compass/audit
import vote/compass/made_up { Population }
import vote/compass/questionnaire { Answer, Candidate, Questionnaire, Voter }
import vote/compass/scale { Scale }

fn main() {
  form = Questionnaire.new(Scale.by_distance(5), 3)  // Three questions, answered from 0 to 4.
  town = Compass.new(form, [
    Candidate { choices: [4, 0, 4] },
    Candidate { choices: [0, 4, none] },  // none is a skip.
    Candidate { choices: [0, 0, 0] },
    Candidate { choices: [4, 4, 0] },
  ])

  voter = Voter { answers: [Answer { choice: 4, weight: 2 }, Answer { choice: 1 }, none] }
  if town.rank(voter) is some(ranking) {
    for found in ranking.matches {
      Console.print("{found.rank}. candidate {found.candidate}, score {found.score}")
    }
  }

  voters = made_up.voters(town, Population { size: 10_000 })
  for sitter in audit.fence_sitters(town, voters, places: 1) {
    Console.print("{sitter.tactic.name} is favored: {sitter.trial.is_favored()}")
  }
}
```

It prints this:

```text
1. candidate 0, score 11
2. candidate 3, score 9
3. candidate 2, score 3
4. candidate 1, score 1
always_middle is favored: true
middle_or_skip is favored: false
skips_all is favored: false
```

demo/main.stet is a longer example, with reasons, parties and the other audits. Run it here with `stet run demo/main.stet`.

## The calls
| Call | What it gives |
|-|-|
| `Scale.by_distance(n)`, `Scale.of_table(rows)` | The usual scoring for n choices, or your own points for each pair of answers |
| `Questionnaire.new(scale, questions)` | A questionnaire where a voter has to answer half, unless you set `min_answers` |
| `Compass.new(questionnaire, candidates)` | One district's candidates, ready for scoring |
| `rank(voter)`, `rank_all(voters)` | The top 10, each with 3 agreements, disagreements and unanswered questions. `Options` changes both numbers |
| `shortlist(voter, deal_breakers)` | The same, among those who agree with the voter on each of these questions |
| `scores(voter)`, `score_all(voters)` | Every candidate's score |
| `Parties.new(compass, count, party_of)` | The compass with each candidate's party, or none for an independent |
| Its `rank(voter)`, `rank_all(voters)` | The top 10 parties, each with its 3 closest candidates and 3 reasons of each kind. `PartyOptions` changes the numbers |
| `made_up.voters(compass, population)` | Voters drawn from a seed, who each lean toward a candidate by `loyalty` |
| `audit.fence_sitters(compass, voters)` | A trial for a candidate who answers in the middle, skips, or does both |
| `audit.try_candidates(compass, artificial, voters)` | The same for artificial candidates of your own |
| `audit.question_sway(compass, voters)` | What removing each question would change, with the most recommendations dropped and added first |
| `audit.party_sway(parties, voters)` | Each party's first places, and those that it would gain and lose without each question |

Choices, questions, candidates and parties are counted from 0, and the package never sees a name. A scale has 2 to 256 choices, a weight is 1 to 255, and there can be 65,535 questions. Stet can't interpolate a ranking, a shortlist, a match or a party audit, so print its fields.

A score adds up the voter's weight times the scale's points, over the questions that both answered. Two answers agree if they're on the same side of the middle, or both in it. Ranks go 1, 2, 2, 4, and a tie is never cut. A party's score is the average of all its candidates' scores, which you get as an exact `total` and a number of `candidates`. A voter with too few answers gets `none`, and answers that don't fit the questionnaire make the call fail.

A trial adds one artificial candidate, and sets it against its rivals, the real candidates who answered something. `is_favored()` is true if it's more than a tenth above the average rival in first places or in recommendations, or if its wins are more than a tenth above its losses.

## Warnings for editors
### When you show results
- **Tied candidates come in input order,** which means nothing, so shuffle them. A top 10 may hold many more than ten.
- **A blank candidate is listed in a small field, even first.** That's one who answered nothing. They score 0, and share first place if everyone else does too.
- **Skipping a deal-breaker rules a candidate out,** or anyone could stay listed by not answering. So don't tell the voter that all of the `ruled_out` disagree.
- **A slider's middle is one choice wide, so a deal-breaker there rules out nearly everyone.** With 101 choices, a voter at 50 loses the candidates at 49 and 51.
- **Candidates who never answered lower their party's average.** To prevent that, give them no party. Round an average only to show it.
- **The average can favor a very small party,** since a large party's differences even out. Over many made-up elections, a party of one came first for 32% of voters, and four parties of 100 for about 17% each. To check yours, give `party_sway` voters with `loyalty: 0`, and set its `first` beside the parties' sizes. Other loyalties can hide the effect, and its `sways` don't show it.

### When you read a trial
- **The verdict is no statistical test.** Small counts can cross the line by chance, a lead of a tenth or less shows only in the counts, and an audit is only as realistic as its voters. So use a large batch, try several values of `loyalty`, and read the counts.
- **Give it the number of `places` that voters really heed.** The default is 10, and in a smaller field everyone is recommended, so only first places, wins and losses count.
- **One answer is enough to be a rival.** A fence-sitter easily beats someone who gave only a few, which can tip the verdict.
- **Make up the voters from a compass without the blank candidates.** A made-up voter who leans toward a blank one answers at random, which suits the middle and can change the verdict.
- **If `middle_or_skip` is favored, that's for its middle answers,** since a skip earns nothing.

### When you read an audit of questions
- **A question that decides the match of voters with just enough answers shows only in `unranked`.** Without it they get no ranking, so it may come low in the list.
- **A question that's asked twice can show no sway,** since each copy stands in for the other.
- **A question hurts the parties that gain by its removal.** It hurts one whose `gained` is above its `lost`, and helps one whose `lost` is higher. A tie for first place counts for each party in it, so gains and losses needn't balance.

## Speed and memory
Scoring uses vector instructions, and batches use all cores. These times are for a million voters, 30 questions and 2,500 candidates in ten parties, on four cores of an AMD EPYC with AVX-512. They vary by about a third, and the two on one core are scaled up from 10,000 voters. To repeat them, run `stet build bench/main.stet -o tmp/bench`, and then `tmp/bench`.

| Call | Time |
|-|-:|
| All scores | 0.4 s |
| The same by the plain version, on one core | 120 s |
| The top 10 candidates, with reasons | 0.6 s |
| Shortlists with two deal-breakers, on one core | 11 s |
| The parties, with reasons | 2.4 s |
| The fence-sitters' trials | 0.2 s |
| The audit of questions | 0.3 s |
| The party audit | 0.6 s |

The fastest code is for up to 7 choices and 127 questions, with points and weights of up to 15 whose product is at most 127. Anything else takes several times as long, as bench/shapes.stet shows. Time also grows with the reasons that you ask for, the deal-breakers and the number of parties. A compass takes about questions × (choices + 2) × candidates bytes, and each party 9 × questions × choices.

**Ties can make a batch of rankings run out of memory,** and fewer places don't help. This is what one voter's results take in the election above:

| Memory for one voter | `Compass.rank_all` | `Parties.rank_all` |
|-|-:|-:|
| With few ties | 2.5 KB | 3 KB |
| If all candidates give their party's answers | 41 KB | 68 KB |
| To allow if all 2,500 tie | 750 KB | 140 KB |

In any field, allow 300 bytes for each matched candidate, or 400 for each party and 55 for each of its closest. Add 50 bytes to a match for each reason of a kind beyond 3. Size a batch for a tie among everyone, or else count the matches in a sample that includes voters with the fewest answers. Drop each batch before you make the next. The audits keep no rankings, so they need no batches.

## What is proved
The proofs are about the vector code itself, for every scale, field and voter, and for single calls and batches alike. They say what a call gives if it returns. They assume that memory doesn't run out, that work shared among cores gives what a plain loop would, and that Stet's own libraries do what they say.

The plain definitions are in proved.stet and proved_parties.stet. The rules that follow from them are in laws.stet, deal_breaker_laws.stet, party_laws.stet and trial_laws.stet. **Read those laws files in this repository,** since `stet add` doesn't copy them. `stet prove` checks all the proofs.

- **Setting up.** A scale has the points that it was asked for, and the default minimum is half of the questions, rounded up. There are as many made-up voters as you ask for, and their answers fit.
- **Refusals.** A call fails exactly when its input doesn't fit, or an audit has no candidate or ranked voter to count. The reason is true, and names the first voter, candidate or deal-breaker at fault. Otherwise, a voter gets no result exactly when they have too few answers.
- **Scores and rankings.** Every score is exactly the plain sum. A ranking lists all the candidates or parties within the places and no others, best first, with the right scores, ranks, reasons and closest candidates.
- **Ties.** Equal scores or averages share a rank, a higher one gets a better rank, and a tie is never cut. The candidates' order changes no candidate's score or rank, or who is listed.
- **Skipping.** A skip never gives a candidate or their party a higher score, a better rank or a place on the list, and never pushes anyone else down or off it. For candidates, that holds with deal-breakers too.
- **Agreements.** An agreement is always a question that both answered, on the same side or both in the middle. For a party, that's so of more than half of all its candidates.
- **Deal-breakers.** A candidate is ruled out exactly when they disagree on one or skipped one, and the rest are ranked among themselves. Deal-breakers change no score or reason, their order and repeats don't matter, and with none the matches are those of `rank`.
- **Audits.** For the voters that you pass in, every count is what you'd get by really adding the candidate or removing the question, and ranking again. Each tactic that suits the scale is tried once, with the answers that its name says. Each question is reported once, in order of the recommendations dropped and added, or of the largest net change for one party.
- **Verdicts.** A candidate is called favored exactly when it leads by more than a tenth, as above. For the same voters, blank candidates change no trial. One who answers nothing is never favored, none becomes favored by skipping, and one who beats every rival for every ranked voter always is.
- **Ending.** Scoring and ranking candidates, shortlists, making up voters and setting up parties always end and never panic, and `is_favored` never panics. Making a compass and ranking one voter's parties always end, and could only panic with billions of candidates.

For the audits and for batches of party rankings, only each core's part of the work is proved to end. Except in the party audit, that part could only panic with billions of candidates, or about 2^63 pairs of a voter and a candidate. The rest of those calls is checked as it runs.

## What is only tested
- The margin of a tenth clears a fair questionnaire. One is tried, with 10,000 made-up voters from each of 100 seeds.
- Reordering the candidates or renumbering the parties changes no party's rank.
- Questions that drop and add equally many recommendations come in the order that NOTES.md gives. Only part of that order is proved.
- The defaults in `Options` and `PartyOptions` are as above, and refusals are worded as they should be.
- Made-up voters give the same answers and weights as ones drawn one at a time from `random`.
- The compiled vector instructions and real threads do what the source says. test/optimized.sh compares them with the plain versions in test/ at full size, with and without AVX-512.

`stet test --scripts` runs all the tests, which also compare the results with the plain versions on generated elections, and run the example above.
