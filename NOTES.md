# Notes

## Open questions about the spec
- **Should made-up voters stop leaning toward candidates who answered nothing?** For the same voters, such a candidate changes no trial (rule 12). But `made_up.voters` can pick one as a favorite, and that voter then answers at random, which suits the middle. Take the candidates `0 0 0 0`, `4 4 4 4`, `0 0 4 4` and `4 4 0 0`, and 10,000 voters with `loyalty` 100. Always-middle has 17,950 wins and 17,950 losses. Add a blank candidate and make up the voters again, and it has 20,451 and 15,580, and is favored. Changing whom they lean toward would also change the audits of questions that use those voters, which have to keep their answers. So the voters stay as they are, and the README tells editors to make them up without the blank candidates.

## Rules that must always hold
1. My score for a candidate is exactly what the plain sum gives, however it's computed.
2. Candidates with equal scores share a rank. Neither a name nor a place in the input changes a rank, or who is recommended.
3. A candidate never gains by skipping a question: not in score, not in rank, and not by being recommended. There is no exception, so one who skipped a deal-breaker is ruled out.
4. If I answered too few questions I get no ranking, and if I answered enough I get one.
5. I'm never told that I agree with a candidate who took another side, or who didn't answer.
6. The audit reports what voters would really be shown, with that candidate added or that question removed. A trial counts only its rivals: the real candidates who answered something.
7. A party never gains when one of its candidates skips a question: not in score, not in rank, and not by being listed.
8. Parties with equal averages share a rank, whatever their sizes, their numbers or the candidates' order.
9. The party audit reports what voters would really be shown with that question removed.
10. I'm never recommended a candidate who disagrees with me on one of my deal-breakers.
11. Deal-breakers change no candidate's score or reasons, and with none I get the same matches as from a ranking without them.
12. For the same voters, adding or removing real candidates who answered nothing never changes a trial's counts or verdict.
13. A candidate is called favored exactly when it leads by more than a tenth in first places, recommendations or wins.
14. An artificial candidate who answers nothing is never called favored, none becomes favored by skipping, and one who beats every rival for every ranked voter always is.

## Other rules
- The editors choose a table of points for each pair of answers, and the usual one, by distance, is built in. A skip earns nothing.
- The editors choose how few answers are too few. The default is fewer than half of the questions.
- Tied candidates share a rank and come in input order, which means nothing. A page that lists them should shuffle them.
- A match has no text form.
- An agreement is a question where both answered on the same side of the middle, or both in the middle. Any other pair of answers is a disagreement, so the middle doesn't agree with a voter who took a side.
- The main agreements are those that earned the most points. The main disagreements and unanswered questions are those that lost the most. Among equals, the earlier question comes first.
- Only voters give weights, and weights don't count toward having enough answers.
- A candidate who skipped everything is still ranked, with a score of 0.
- One voter whose answers don't fit fails the whole batch, and the failure names the first such voter.
- An audit leaves out voters with too few answers. It fails if that leaves none, or if there are no candidates.
- Each artificial candidate is added to the real ones alone. A scale with no middle is tried with the choice on each side of it. That includes a yes-or-no scale, where those fence-sitters always say no or always say yes.
- Removing a question keeps the minimum number of answers, unless that's more than the questions that remain. Voters who fall below it are counted apart.
- Questions are listed by the recommendations that their removal drops and adds. Among equals, the one that changes more first places comes first, then more voters' recommendations, then more unranked voters, and then the earlier question.

### Deal-breakers
- A deal-breaker that's negative, or past the last question, is refused like one that the voter skipped.
- The scale's sides decide who is ruled out, even with a table of points that rewards the other side.

### Parties
- There is at least one party. A list of the candidates' parties is refused for its length first, and otherwise for the first candidate whose party is out of range, which includes a negative one.
- A party with no candidates is allowed, and is never ranked. Independents count toward no party. If no party has a candidate, a voter with enough answers gets an empty ranking.
- A party's score is the exact average of all its candidates' scores, including those who skipped everything. Places, ranks and uncut ties work as for candidates, and tied parties come in number order.
- A party's closest candidates are ranked within the party. Ties stay whole, in input order.
- A question that the voter answered is an agreement if more than half of all the party's candidates agree with the voter. It's a disagreement if more than half of all of them gave an answer that disagrees. Otherwise it's unclear.
- An agreement carries the points that all the party's candidates together earned on it. The others carry the points that they together lost against an ideal answer. Most points come first, then the earlier question.
- The party audit counts first places, alone or tied, and has counts for every party, zeros included. A voter whom a removal leaves unranked is in none of that question's other counts.
- It lists questions by the largest difference, either way, between any one party's gained and lost. Among equals, the one with the most gained and lost over all parties comes first, and then the earlier question.
- It fails if no party has a candidate, then for the first voter whose answers don't fit, and then if no voter is ranked.
