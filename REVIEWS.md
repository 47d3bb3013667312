# Reviews

## 2027-01-09, after deal-breakers: no bug found

### What was tried
All from a separate project that added the package, in optimized builds.
- About 24,000 generated elections, with and without AVX-512, comparing every call with test/plain.stet and test/plain_parties.stet. They had odd tables of points (all zeros too), cloned and blank candidates, extreme seeds, up to 2^56 places and reasons, and sizes and weights on both sides of the fast code's limits. Nothing differed.
- 100,003 voters and 2,500 candidates, with the voters and candidates reversed, the parties renumbered, the batch split in two, and shortlists made on all cores at once. The answers agreed.
- Times with everyone tied, everyone listed, 256 choices, 65,535 questions, a million candidates and 100,000 party numbers. No call took over 4 s.
- Empty batches, bad answers, deal-breakers at the ends of Int, the README's example and the demo.

### For the owner to decide
Each follows NOTES.md, so none is counted as a bug, but each could mislead an editor or a voter. Scales are by distance, with five choices unless it says otherwise. Weights are 1, options are the defaults, and a dash is a skip.

1. **A fair yes-or-no questionnaire is reported as favoring a fence-sitter, however large the batch.** Take two yes-or-no questions and the candidates `0 0`, `0 1`, `1 0` and `1 1`, where no answer has an advantage. With one voter of each kind, `fence_sitters` rightly finds nobody favored. With `made_up.voters`, it called a fence-sitter favored for all of the seeds 0 to 99, both with 10,000 voters and with a million. Which one is chance: "always no" was favored for 53 and 43 of the seeds. The README warns that the verdict has no margin, but its advice to use a large batch doesn't help here. Should the verdict have a margin?
2. **A fence-sitter who takes the most first places can be cleared.** The candidates are `4 4 3`, `4 3 4` and `3 4 4`. Each is copied by 18 voters, and 46 more answer `2 2 2`. `always_middle` comes first alone for 46 of the 100, against 18 for each real candidate, and `is_favored()` is false (138 wins, 162 losses). With `places` at 10, first places don't count. Should they?
3. **A candidate who skipped a deal-breaker is ruled out,** which is the open question in NOTES.md. In the ticket's village, voter A with deal-breaker 3 gets `ruled_out` 2, and loses candidate 2, who left it blank. The ticket's words give 1, and list candidate 2 fifth. But they would let a candidate gain by skipping, which SPEC.md forbids.
4. **The question that decides most voters' match can be reported as swaying nothing.** The candidates are `4 0 0 0` and `0 0 4 0`. 99 voters answer `4 0 - -`, which is just the minimum, and one answers `- 0 0 0`. Question 0 alone decides the match for the 99. Both `question_sway` (one place) and `party_sway` (a party each) put question 2 first, which matters to one voter. Question 0 has `unranked` 99 and every other count 0, so an editor has to read `unranked` too.
5. **A candidate who answered nothing can be recommended, even first.** With the candidates `0 0 - -` and `- - - -`, the voter `- - 4 4` gets both at rank 1, with 0 points. In any field of up to ten, a blank candidate is recommended to everyone. Should a score of 0 be listed?
6. **On a slider, a deal-breaker in the middle rules out nearly everyone.** With 101 choices, the voter `50 100` makes question 0 a deal-breaker. The candidates `49 100` and `51 100` are ruled out, and `50 0` is the only match, with 100 of 200 points. Should a long scale's middle be wider than one choice?
