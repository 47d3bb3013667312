# Notes

## Rules that must always hold
1. My score for a candidate is exactly what the plain sum gives, however it's computed.
2. Candidates with equal scores share a rank, and so do parties with equal averages, whatever their sizes. No name, party number or place in the input changes a rank, or who is recommended.
3. Skipping a question never helps a candidate or their party: not in score, not in rank, and not by being recommended. There is no exception, so one who skipped a deal-breaker is ruled out.
4. If I answered too few questions I get no ranking, and if I answered enough I get one.
5. I'm never told that I agree with a candidate who took another side, or who didn't answer.
6. Every audit, of candidates or of parties, reports what voters would really be shown with that candidate added or that question removed.
7. I'm never recommended a candidate who disagrees with me on one of my deal-breakers.
8. Deal-breakers change no candidate's score or reasons, and with none I get the same matches as from a ranking without them.
9. A trial counts only its rivals: the real candidates who answered something. So for the same voters, adding or removing the others never changes its counts or verdict.
10. A candidate is called favored exactly when it leads by more than a tenth in first places, recommendations or wins.
11. An artificial candidate who answers nothing is never called favored, none becomes favored by skipping, and one who beats every rival for every ranked voter always is.

## Other rules
These are the ones that neither SPEC.md nor README.md gives.

### Rankings
- Only voters give weights, and weights don't count toward having enough answers.
- The main agreements are those that earned the most points. The main disagreements and unanswered questions are those that lost the most against an ideal answer. Among equals, the earlier question comes first.
- One voter whose answers don't fit fails the whole batch.

### Deal-breakers
- A shortlist fails first for answers that don't fit, and then for a deal-breaker that the voter skipped, that's negative or that's past the last question. Only then does a voter with too few answers get no result.
- `ruled_out` counts the whole field, whatever the places. If everyone is ruled out, the shortlist is empty.
- The scale's sides decide who a deal-breaker rules out, even with a table of points that rewards the other side.

### Parties
- There is at least one party. A list of the candidates' parties is refused for its length first, and otherwise for the first candidate whose party is out of range, which includes a negative one.
- A party with no candidates is allowed, and is never ranked. Independents count toward no party. If no party has a candidate, a voter with enough answers gets an empty ranking.
- Tied parties come in number order. A party's closest candidates are ranked within the party, and their ties stay whole, in input order.
- A question that the voter answered is a disagreement with a party if more than half of all its candidates gave an answer that disagrees. If it's neither that nor an agreement, it's unclear.
- A party's reasons are chosen and ordered as a candidate's are, by the points that all its candidates together earned or lost.

### Audits
- An audit leaves out voters with too few answers.
- A trial's rivals are counted with the artificial candidate in the field, and a tie for first place counts for everyone in it. Candidates who answered nothing are left out of trials only, and not of the audits of questions.
- `middle_or_skip` skips every second question, and gives the rest the middle, or else the choice just below it.
- On a scale with no middle, a fence-sitter is tried with the choice on each side of it. That includes a yes-or-no scale, where those fence-sitters always say no or always say yes.
- Removing a question keeps the minimum number of answers, unless that's more than the questions that remain. A voter who falls below it is counted in `unranked`, and in none of that question's other counts.
- Among questions whose removal drops and adds equally many recommendations, the one that changes more first places comes first, then more voters' recommendations, then more unranked voters, and then the earlier question.
- The party audit has counts for every party, zeros included. It lists questions by the largest difference, either way, between any one party's gained and lost. Among equals, the one with the most gained and lost over all parties comes first, and then the earlier question.
- An audit fails first if it has no candidates to count (for a trial no rival, and for the party audit none in a party), then for the first voter whose answers don't fit, and then if no voter is ranked. An artificial candidate whose answers don't fit is refused before any of those.
