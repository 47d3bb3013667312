# compass
A Stet package for an election questionnaire. It matches voters' answers to candidates and parties, and explains each match. A voter can name deal-breakers. It tells the editors whether the scoring favors fence-sitters, which questions sway the result, and which parties each question helps or hurts. It does no input or output.

## Using it
Add this folder to your project with `stet add DIR vote/compass`.

```stet
import vote/compass { Compass }
import vote/compass/audit
import vote/compass/made_up { Population }
import vote/compass/parties { Parties }
import vote/compass/questionnaire { Answer, Candidate, Questionnaire, Voter }
import vote/compass/scale { Scale }

fn main() {
  form = Questionnaire.new(Scale.by_distance(5), 3)  // Three questions, answered from 0 to 4.
  town = Compass.new(form, [
    Candidate { choices: [4, 0, 3] },
    Candidate { choices: [0, 4, none] },  // none is a skip.
  ])

  voter = Voter { answers: [Answer { choice: 4, weight: 2 }, Answer { choice: 1 }, none] }
  if town.rank(voter) is some(ranking) {
    for found in ranking.matches {
      Console.print("{found.rank}. candidate {found.candidate}, {found.score} points")
    }
  }

  if town.shortlist(voter, [0]) is some(shortlist) {  // Question 0 is a deal-breaker.
    Console.print("{shortlist.ruled_out} ruled out for disagreeing or not answering")
    for found in shortlist.matches { Console.print("{found.rank}. candidate {found.candidate}") }
  }

  voters = made_up.voters(town, Population { size: 10_000 })
  for sitter in audit.fence_sitters(town, voters, places: 1) {
    Console.print("{sitter.tactic.name} is favored: {sitter.trial.is_favored()}")
  }

  Console.print("question {audit.question_sway(town, voters, places: 1)[0].question} sways most")

  by_party = Parties.new(town, 2, [0, 1])  // Each candidate's party, or none for an independent.
  if by_party.rank(voter) is some(ranking) {
    for found in ranking.matches {
      Console.print("{found.rank}. party {found.party}, {found.total} from {found.candidates}")
    }
  }

  for sway in audit.party_sway(by_party, voters).sways {
    // A question hurts the parties that gain by its removal.
    if sway.gained[0] > sway.lost[0] { Console.print("question {sway.question} hurts party 0") }
  }
}
```

demo/main.stet is a longer example, which also prints the reasons for each match. Build it with `stet build demo/main.stet -o tmp/demo`, and run `tmp/demo`.

| Call | What it gives |
|-|-|
| `Scale.by_distance(n)`, `Scale.of_table(rows)` | The usual scoring on a scale of n choices, or your own points for each pair of answers |
| `Questionnaire.new(scale, questions)` | A questionnaire where a voter has to answer half. Set `min_answers` for another limit |
| `Compass.new(questionnaire, candidates)` | The candidates, ready for scoring. Make one for each district |
| `rank(voter)`, `rank_all(voters)` | The top 10, each with its 3 main agreements, disagreements and unanswered questions. `Options` changes both numbers |
| `shortlist(voter, deal_breakers)` | The same as `rank`, among those who agree with the voter on every deal-breaker, and how many were ruled out. It takes `Options` too |
| `scores(voter)`, `score_all(voters)` | Every candidate's score |
| `made_up.voters(compass, population)` | Voters drawn from a seed, who lean toward a candidate as much as you choose |
| `audit.fence_sitters(compass, voters)` | How a candidate who answers in the middle, skips, or does both would fare |
| `audit.try_candidates(compass, artificial, voters)` | The same for artificial candidates of your own |
| `audit.question_sway(compass, voters)` | What removing each question would change, with the largest change first |
| `Parties.new(compass, count, party_of)` | The compass with each candidate's party, or none for an independent |
| Its `rank(voter)`, `rank_all(voters)` | The top 10 parties, each with its 3 closest candidates and its 3 main agreements, disagreements and unclear questions. `PartyOptions` changes all three numbers |
| `audit.party_sway(parties, voters)` | How many voters put each party first, and how many each would gain and lose without each question |

A score adds up the voter's weight times the scale's points, over the questions that both answered. Ranks go 1, 2, 2, 4, and a tie is never cut, so a top 10 may hold more than ten. A voter with too few answers gets `none`. Answers that don't fit the questionnaire make the call fail.

Stet doesn't interpolate another package's records if they hold lists, so print the fields of a ranking, a shortlist, a match or a party audit, or use `trace` while you debug.

Choices, questions, candidates and parties are counted from 0, and the package never sees a name. Tied candidates come in input order, so shuffle them before you show them. A scale has 2 to 256 choices, a weight is 1 to 255, and there can be 65,535 questions.

### Fence-sitters
`is_favored()` is true if any of these is, and you can ask a trial about each alone:

| Method | True if |
|-|-|
| `is_first_more_than_average()` | Its `first` places are more than a tenth above the average rival's, which is `rivals_first` over `rivals` |
| `is_recommended_more_than_average()` | `recommended` is more than a tenth above the average rival's, which is `rivals_recommended` over `rivals` |
| `is_ranked_above_average()` | Its `wins` are more than a tenth above its `losses` |

The rivals' counts are added up with the artificial candidate in the field, and a tie for first place counts for everyone in it. The comparison is exact, so a lead of precisely a tenth isn't enough.

**This is no statistical test.** Small counts can still cross the line by chance, and a real lead of a tenth or less shows only in the counts. An audit is also only as realistic as its voters. So use a large batch, try several values of `loyalty`, and read the counts. Give it the number of `places` that voters really heed. The default is 10, and in a smaller field everyone is recommended, so the verdict rests on first places, wins and losses. A skip earns nothing, so if `middle_or_skip` is favored, that's for its middle answers.

A trial sets an artificial candidate against its `rivals`, the real candidates who answered at least one question. Those who answered nothing are in none of its counts, and with no rival it fails with `no_candidates`. **One answer is enough to be a rival,** and a fence-sitter easily beats someone who gave only a few, which can tip the verdict. Rankings, shortlists and the audits of questions still include everyone.

`made_up.voters` includes everyone too, and a voter who leans toward a blank candidate answers at random, which suits the middle. So make up the voters for a trial from a compass without the blank candidates.

### Deal-breakers
`shortlist` takes one voter and a list of question numbers, in any order and with any repeats. It rules out every candidate who disagrees with the voter on one of them, and the middle disagrees with a voter who took a side. The rest are ranked among themselves from 1, with their usual scores and reasons. `ruled_out` counts the whole field, whatever the places, and if everyone is ruled out, `matches` is empty. Batches, parties and the audits take no deal-breakers.

**A candidate who skipped a deal-breaker is ruled out too,** and is counted in `ruled_out`. Otherwise anyone who disagrees could stay on the list by not answering. So don't tell the voter that all of them disagree.

Answers that don't fit make the call fail, as they do `rank`. After that, it fails with `BadDealBreaker`, whose `question` is the first number in the list that isn't a question that the voter answered. Only then does a voter with too few answers get `none`.

### Parties
A party's score is the average of all its candidates' scores. You get it as their `total` and the number of `candidates`, and averages are compared exactly, so round one only to show it. A question is an agreement or a disagreement if more than half of all the party's candidates make it so, and is otherwise unclear. A reason's points are those of all its candidates together.

**A question hurts the parties that gain by its removal.** The audit's `gained` counts the voters who would newly put a party first without the question, and `lost` those who no longer would. So the question hurts a party whose `gained` is above its `lost`, and helps one whose `lost` is higher. The question with the largest such difference comes first. A tie for first place counts for each party in it, so the gains and losses needn't balance.

The audit fails as the others do, except that it fails with `audit.NoPartyCandidates` if no party has a candidate.

**The average can favor a very small party.** A large party's candidates differ, so its average is seldom a voter's best, while a party of one has nothing to even it out. Take a party of one and four of 100, on 30 questions, where each candidate gives their party's answer half the time and otherwise a random one. Among made-up voters with no loyalty, the party of one comes first for 32%, and each other for about 17%. That's over many such elections, and a single one can be far from it.

To see this in your own election, give `audit.party_sway` voters made up with `loyalty: 0`. Its `first` has each party's first places, out of `voters`, so set those beside the parties' sizes. The audit gives no verdict on them, and its `sways` don't show it. Any other `loyalty` can hide it, since made-up voters lean toward candidates, and a party with more candidates then has more voters who lean its way.

## Speed
Scoring puts a candidate in each vector lane, and batches use all cores. These times are for four cores of a 2.7 GHz Xeon with AVX-512, and vary by about a third between runs. To repeat them, build a file in bench/, as in `stet build bench/election.stet -o tmp/election`, and run it.

| A million voters, 30 questions | 2,500 candidates (bench/main.stet) | 14 fields of 100 to 2,500 (bench/election.stet), in all |
|-|-:|-:|
| All scores by the plain version, on one core | 190 s | |
| Making up the voters | | 0.6 s |
| All scores | 0.6 s | 1.8 s |
| Top 10, with reasons | 0.8 s | 8 s |
| Fence-sitters | 0.3 s | 1.2 s |
| Removing each question | 0.4 s | 2.2 s |

The whole election takes 14 s, and about twice that without AVX-512. It peaks at 237 MB, nearly all of which is the caller's million voters and one batch of scores.

Most of the time for rankings goes on freeing their many small lists, which the caller does on one core. If you only need a summary of each, `parallel.map(voters, voter => summary(compass.rank(voter)))` frees them on all cores, and takes about half as long as `rank_all`.

The fastest code is for a scale of up to 7 choices, with points and weights of up to 15 whose product is at most 127. Its reasons are for up to 127 questions. Anything else gets the same answers from more general code, which takes several times as long. bench/shapes.stet times such elections, and tiny ones. A match's reasons take time in proportion to the questions times the reasons asked for, so all the reasons for 65,535 questions take 0.15 s a match.

A compass takes about questions × (choices + 2) × candidates bytes, with the candidates rounded up to a multiple of 128, and up to 20 KB for tables.

With the 2,500 candidates in ten parties, ranking the parties for a million voters takes 2.5 s, and the party audit 0.6 s. That's bench/main.stet on four cores of an AMD EPYC, where the top 10 candidates take 0.6 s. Both grow with the parties that have candidates, so with 2,500 parties of one, they take 5 s and 15 s for 100,000 voters. Each such party takes 9 × questions × choices bytes.

On that machine, a shortlist of the 2,500 candidates with two deal-breakers takes 13 µs on one core. Its time grows with the candidates times the different deal-breakers, so with 65,535 of those it takes 0.8 s.

### Sizing a batch of rankings
**Ties are never cut, so a ranking's size depends on the answers, and not just on the places.** If candidates give their party's answers, a top 10 holds at least a whole party, and each party's 3 closest are all its candidates. Fewer places don't help. These figures are measured, for the default options, 30 questions and 2,500 candidates in ten parties.

| Memory for one voter | `Compass.rank_all` | `Parties.rank_all` |
|-|-:|-:|
| With few ties | 2.5 KB | 3 KB |
| If all candidates give their party's answers | 41 KB | 68 KB |
| To allow, in any field | 300 bytes for each entry in `matches` | 400 bytes for each entry in `matches`, and 55 for each in its `closest` |
| So if all 2,500 tie, allow | 750 KB | 140 KB |

The allowances include a list's spare room, which can double its size. For each reason of a kind beyond the default 3, add 50 bytes to a match.

Divide the memory that you can spare by the figure for one voter, and drop each batch's rankings before you make the next. The safe figure is the one where every candidate ties, so here a gigabyte holds 1,300 voters' candidates, or 7,000 voters' parties. For larger batches, first rank a sample of your voters and count those entries. Include some who gave the fewest answers allowed, since they tend to have the most ties. The audits keep no rankings, so they need no batches.

## What's proved, and what's tested
The proofs are about the vector code itself, for every scale, field and voter, and for single calls and batches alike. They tie it to the plain definitions in proved.stet and proved_parties.stet. To check one, read the public call's claims, and the spec functions that they name, such as `is_ranking`.

All of them assume that memory doesn't run out, that work shared among cores gives what a plain loop would, and that Stet's own libraries do what they say, not all of which is proved. They say what a call gives if it returns, and "Ending and panics" says which calls are sure to return.

### Setting up
- A scale has the points that it was asked for, and the default minimum is half of the questions, rounded up.
- A compass is refused exactly when a candidate's answers don't fit. The failure names the first such candidate, and what's wrong.
- A list of parties is refused exactly when its length is wrong or a party is out of range. The failure gives the real length, or the first candidate at fault.
- There are as many made-up voters as were asked for, and their answers fit the questionnaire.

### Scores and rankings of candidates
- Every score is exactly the plain sum.
- A ranking lists everyone within the places and nobody else, once each and best first, with their own score and rank. It's never empty if there's a candidate, and its `best_possible` is an ideal candidate's score.
- Each match has its main reasons of each kind, with the right points and in order, and as many as were asked for if there are that many.
- A call fails exactly when a voter's answers are off the scale or of the wrong length, and a batch names the first such voter. The failure gives the real length, or the first question that's off the scale.
- Otherwise, a voter gets no result exactly when they have too few answers.

These rules hold with deal-breakers (deal_breaker_laws.stet) and without (laws.stet):
- By skipping questions, a candidate never gets a higher score, a better rank or a place on the list, and never pushes anyone else down or off it.
- Equal scores share a rank, a higher score gets a better one, and a tie is never cut.
- The candidates' order changes nobody's score or rank, or who is listed. It does decide which of two tied candidates comes first.
- An agreement is always a question that both answered, on the same side or both in the middle.

### Shortlists
- A candidate is ruled out exactly when they disagree with the voter on a deal-breaker, or skipped one. Nobody who's ruled out is listed, and `ruled_out` counts them all.
- Of the rest, a shortlist has everyone within the places and nobody else, once each and best first, ranked among themselves. So one whom `rank` recommends is still listed, at least as highly.
- Deal-breakers change no score, no reason and no `best_possible`, and with none the matches are those of `rank`. Their order and repeats change nothing in a shortlist.
- The call fails exactly when the answers don't fit, or else when a deal-breaker isn't a question that the voter answered, and then it gives the first such number. Otherwise, a voter gets no result exactly when they have too few answers.

### Rankings of parties
- A ranking lists every party that has candidates and is within the places, and no other, in order, with its exact total, number of candidates and rank. Its closest candidates and its reasons are the right ones, in order, and as many as were asked for if there are that many.
- Too few answers, and answers that don't fit, are treated exactly as for candidates.

And, in party_laws.stet:
- When one of its candidates skips questions, a party never gets a higher score, a better rank or a place on the list, and never pushes another party down or off it.
- Equal averages share a rank, a higher average gets a better one, and a tie is never cut.
- An agreement is always a question on which more than half of the party's candidates agree with the voter: both answered on the same side, or both in the middle.

### Audits
What's proved is that the counts are right for the voters that you pass in. Whether a fence-sitter would be favored by other voters isn't, and in a close case the verdict is down to chance.
- Every count is what you'd get by really adding the candidate or removing the question, and ranking the candidates or parties again. For parties, the counts are also proved to match what `rank` shows each voter, with the question and in a questionnaire made without it.
- A trial counts only the real candidates who answered something. Adding or removing the others, anywhere in the list, changes none of its counts, and so doesn't change its verdict.
- Each tactic that suits the scale is tried once, with the answers that its name says. `middle_or_skip` skips every second question, and on a scale with no middle it gives the choice just below.
- A candidate is called favored exactly when it leads by more than a tenth in first places, recommendations or wins. Each of the three methods is true exactly when its own count does.
- An artificial candidate who answers nothing is never called favored, and none becomes favored by skipping. One who beats every rival for every ranked voter is always called favored.
- `question_sway` reports each question once, with the most recommendations dropped and added first. A question never comes below one that it beats on some count and trails on none.
- `party_sway` reports each question once, in order of its largest difference, then all its gains and losses, then its number.
- An audit fails exactly when someone's answers don't fit, no voter is ranked, or there are no candidates (for a trial, none who answered, and for `party_sway`, none in a party). The reason that it gives is true, and a voter or an artificial candidate that it names is the first at fault.

### Ending and panics
- Scoring and ranking candidates, shortlists, making up voters and setting up parties always end and never panic.
- `is_favored` never panics, whatever the counts.
- Making a compass and ranking one voter's parties always end. They could only panic by an overflow that takes billions of candidates.
- For the audits and for batches of party rankings, only the work on each part of a batch is proved to end. Except in the party audit, that work could only panic by an overflow that takes billions of candidates, or about 2^63 pairs of a voter and a candidate. The other indexes and arithmetic in those calls are checked at run time.

### Only tested
- That the margin clears a fair questionnaire. One is tried, with 10,000 made-up voters from each of 100 seeds.
- The rest of `question_sway`'s order among questions that drop and add equally. That those with the same counts keep the questionnaire's order is proved only where they come next to each other.
- That reordering the candidates or renumbering the parties changes no party's rank.
- The defaults in `Options` and `PartyOptions`, and the wording of a refusal.
- Which answers and weights the made-up voters give. They're compared with ones drawn one at a time from `random`.
- That the compiled vector instructions and real threads do what the source says. test/optimized.sh compares them with test/plain.stet and test/plain_parties.stet at full size, with and without AVX-512.

The lemmas are in proofs/ and engine/proofs/. The tests also compare all the results with the plain versions on generated elections, whose voters share a batch's buffers.
