# Notes

## Open questions about the spec
- **How is a match scored?** The spec doesn't say. The editors choose a table of points for each pair of answers, and the usual one, by distance, is built in. A skip earns nothing.
- **How few answers are too few?** The editors choose. The default is fewer than half of the questions.
- **When does the scoring "favor" a fence-sitter?** Here, when it's recommended more often than the average real candidate, or beats real candidates more often than it loses to them. The audit returns the counts, so editors can draw another line.
- **Should first places count toward that verdict?** They don't. With fewer candidates than places, everyone is recommended, so only wins and losses decide. Against three like-minded candidates, a fence-sitter who is first for 45% of the voters and last for the rest is "not favored" with the default ten places, and "favored" with one. The alternative is to also compare its first places with the average candidate's.
- **Is there a fence on a yes-or-no scale?** The choices on each side of the middle are tried there too, so the audit's fence-sitters always say no or always say yes. The alternative is to try only skipping.
- **In what order are tied candidates shown?** They share a rank and come in input order, which means nothing. A page that lists them should shuffle them.

## Rules that must always hold
1. My score for a candidate is exactly what the plain sum gives, however it's computed.
2. Candidates with equal scores share a rank. Neither a name nor a place in the input changes a rank, or who is recommended.
3. A candidate never gains by skipping a question: not in score, not in rank, and not by being recommended.
4. If I answered too few questions I get no ranking, and if I answered enough I get one.
5. I'm never told that I agree with a candidate who took another side, or who didn't answer.
6. The audit reports what voters would really be shown, with that candidate added or that question removed.

## Other rules
- An agreement is a question where both answered on the same side of the middle, or both in the middle. Any other pair of answers is a disagreement, so the middle doesn't agree with a voter who took a side.
- The main agreements are those that earned the most points. The main disagreements and unanswered questions are those that lost the most. Among equals, the earlier question comes first.
- Only voters give weights, and weights don't count toward having enough answers.
- A candidate who skipped everything is still ranked, with a score of 0.
- One voter whose answers don't fit fails the whole batch, and the failure names the first such voter.
- An audit leaves out voters with too few answers. It fails if that leaves none, or if there are no candidates.
- Each artificial candidate is added to the real ones alone. A scale with no middle is tried with the choice on each side of it.
- Removing a question keeps the minimum number of answers, unless that's more than the questions that remain. Voters who fall below it are counted apart.
- Questions are listed by the recommendations that their removal drops and adds. Among equals, the one that changes more first places comes first, then more voters' recommendations, then more unranked voters, and then the earlier question.
