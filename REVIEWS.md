# Reviews

## 2027-01-09, after deal-breakers: no bug found

### What was tried
All from a separate project that added the package, in optimized builds.
- About 24,000 generated elections, with and without AVX-512, comparing every call with test/plain.stet and test/plain_parties.stet. They had odd tables of points (all zeros too), cloned and blank candidates, extreme seeds, up to 2^56 places and reasons, and sizes and weights on both sides of the fast code's limits. Nothing differed.
- 100,003 voters and 2,500 candidates, with the voters and candidates reversed, the parties renumbered, the batch split in two, and shortlists made on all cores at once. The answers agreed.
- Times with everyone tied, everyone listed, 256 choices, 65,535 questions, a million candidates and 100,000 party numbers. No call took over 4 s.
- Empty batches, bad answers, deal-breakers at the ends of Int, the README's example and the demo.

### For the owner to decide
Each follows NOTES.md, so none is counted as a bug, but each could mislead an editor or a voter. Scales are by distance, with five choices unless it says otherwise. Weights are 1, options are the defaults, and a dash is a skip.

1. **A fair yes-or-no questionnaire is reported as favoring a fence-sitter, however large the batch.** Take two yes-or-no questions and the candidates `0 0`, `0 1`, `1 0` and `1 1`, where no answer has an advantage. With one voter of each kind, `fence_sitters` rightly finds nobody favored. With `made_up.voters`, it called a fence-sitter favored for all of the seeds 0 to 99, both with 10,000 voters and with a million. Which one is chance: "always no" was favored for 53 and 43 of the seeds. The README warns that the verdict has no margin, but its advice to use a large batch doesn't help here. Should the verdict have a margin?
2. **A fence-sitter who takes the most first places can be cleared.** The candidates are `4 4 3`, `4 3 4` and `3 4 4`. Each is copied by 18 voters, and 46 more answer `2 2 2`. `always_middle` comes first alone for 46 of the 100, against 18 for each real candidate, and `is_favored()` is false (138 wins, 162 losses). With `places` at 10, first places don't count. Should they?
3. **A candidate who skipped a deal-breaker is ruled out,** which is the open question in NOTES.md. In the ticket's village, voter A with deal-breaker 3 gets `ruled_out` 2, and loses candidate 2, who left it blank. The ticket's words give 1, and list candidate 2 fifth. But they would let a candidate gain by skipping, which SPEC.md forbids.
4. **The question that decides most voters' match can be reported as swaying nothing.** The candidates are `4 0 0 0` and `0 0 4 0`. 99 voters answer `4 0 - -`, which is just the minimum, and one answers `- 0 0 0`. Question 0 alone decides the match for the 99. Both `question_sway` (one place) and `party_sway` (a party each) put question 2 first, which matters to one voter. Question 0 has `unranked` 99 and every other count 0, so an editor has to read `unranked` too.
5. **A candidate who answered nothing can be recommended, even first.** With the candidates `0 0 - -` and `- - - -`, the voter `- - 4 4` gets both at rank 1, with 0 points. In any field of up to ten, a blank candidate is recommended to everyone. Should a score of 0 be listed?
6. **On a slider, a deal-breaker in the middle rules out nearly everyone.** With 101 choices, the voter `50 100` makes question 0 a deal-breaker. The candidates `49 100` and `51 100` are ruled out, and `50 0` is the only match, with 100 of 200 points. Should a long scale's middle be wider than one choice?

## 2027-01-09, a second look: no bug found

### What was tried
Only what the review above left out, and again from a separate project that added the package.
- **Another judge than test/plain.stet.** I wrote the rules again in Python, and compared the scores, rankings, shortlists, party rankings and all the audits on 2,000 generated elections. In many of them, candidates and voters follow a party line. Nothing differed.
- **Other builds.** Those elections gave the same answers, and the same made-up voters, in a release, plain, `--dev`, `--min` and `--no-avx512` build, as JavaScript, as Wasm, on one core, and under valgrind, which reported nothing. ARM wasn't tried, since the toolchain here has no runtime for it.
- **Whether made-up voters are really random.** Their favorites are evenly spread, and unrelated between neighboring voters and neighboring seeds. Ten seeds gave 500,000 voters with no repeat.
- **Ways of calling it.** A compass made as a constant, audits inside a parallel loop, and an audit after a batch was stopped by a memory limit all gave the usual answers. A caller can't edit a compass, and a weight of 0 or an impossible minimum stops at the caller's own line.
- **Time and memory for a million voters** with party-line answers, sliders, 200 parties and party numbers up to a million. No audit took over 9 s. For rankings, see point 7.

### For the owner to decide
These go on from the six above, with the same conventions. Each follows SPEC.md, a ticket or NOTES.md, so none is counted as a bug.

7. **Party-line answers make a batch of rankings about 20 times as large, and it can run out of memory.** Take 30 questions and 2,500 candidates in ten parties, where each gives their party's answers. Ties are never cut, so a top 10 holds at least 250 matches, and each party's 3 closest are all its 250 candidates. For 50,000 made-up voters, `Compass.rank_all` peaked at 2.0 GB and `Parties.rank_all` at 3.2 GB, against 0.1 GB each with random answers. That's 65 KB for a voter's parties, where the README says about 3 KB. For a million voters, both were killed at 23 GB, though they take 2 and 3 GB if one answer in ten is the candidate's own. Should the README say to size a batch by the ties?
8. **Candidates who never answered can make the audit blame the scoring.** The candidates are `0 0 0 0`, `4 4 4 4`, `0 0 4 4` and `4 4 0 0`, and one voter copies each. No fence-sitter is favored. Add one blank candidate, and `always_middle` is (8 wins, 4 losses). With three blank ones, so is `middle_or_skip` (16 and 12), though it loses 12 of its 16 comparisons with those who answered. It also happened in a field of 225, with a table of points that cleared the middle until 25 of them were blank. Should blank candidates count as rivals?
9. **The party average favors a party of one, and no audit points that out.** One party has a single candidate, and four have 100 each. On 30 questions, each party has a random line, and a candidate's answer is that line half the time and otherwise random. Over 100 such elections, with `loyalty` 0, the lone candidate's party came first for 32% of voters, and each of the others for 17%. With no party lines it was 46% against 13 to 14%, and with answers 90% on the line it was about even. A large party's differences average out, so it's seldom anyone's best. The README only mentions an effect of size that runs the other way. Should it warn of this one?
10. **A question that's asked twice can be reported as swaying nothing.** The candidates are `4 4 4` and `0 0 0`. 99 voters answer `4 4 2`, and one answers `2 2 4`. Questions 0 and 1 alone decide the match for the 99, but each stands in for the other when it's removed. So `question_sway` (one place) and `party_sway` (a party each) give both nothing but zeros, and put question 2 first, which matters to one voter. Unlike in point 4, `unranked` gives no hint. Should editors be told, or be able to remove a topic's questions together?
