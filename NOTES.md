# Notes

## Rules that must always hold
1. I'm never shown a forbidden combination, or the same offer twice in one set.
2. Once my study opens, nobody can change its features or its exclusion rules.
3. Once I've made a choice, nobody can change it, and nobody learns anything from it until the study closes.
4. Every response to my study is counted exactly once, as used or as excluded, in its tally and in its results, which agree once it has closed. Only the used ones shape the scores.
5. I'm never given a prediction for a level that nobody was shown.
6. No other analyst can see or change my studies.
7. I can never open a study whose forbidden combinations make a feature impossible to measure, and I'm told that a feature is tied only if it really is.
8. A split has every used response in exactly one segment, and no other response in any. Each segment has at least 10 people, and its scores are fitted to just them.
9. My opened study keeps working in later releases, and the results and splits that I've been given never change. Asking for a tally or a split changes nothing else.
10. In any study that I open, no choice that decides the attention check shapes a score.
11. If my offers may have at most one or two of several extras, no score's standard error is over twice what random sets give.

## Other rules
These are the ones that neither SPEC.md nor README.md gives.

**Drafts**
- A title or a name has at most 200 characters. One that has only spaces and invisible characters is refused as blank, when a draft is created or replaced.
- A forbidden combination or an offer has to spell each name exactly as the study does.
- A design is refused if its forbidden combinations rule out a level altogether, leave too few offers for that many different sets, or are too tangled to search.
- Every other refusal comes before one for ties, including a 404, `not_draft` and the quota on studies.
- If the search for ties runs out of steps, the answer is `too_tangled`, even if it had found some.

**Questionnaires**
- In the last third of a panelist's sets, the features that forbidden combinations name are left to chance. If a feature's levels would still be over two showings apart, it's the last half.
- Where balance is out of reach, a panelist gets the most even of several tries.
- The repeat comes last, and has every offer in a new position. It's of a set from the first half, so never of one that was left to chance.
- A set has no "none of these" choice, so predicted shares add up to 1.

**Panelists**
- A lost token can't be shown again, so the analyst invites that person afresh. Labels needn't be unique, so it's up to the analyst to give each person one token.
- How far a panelist has got isn't sealed, and nor is how long they took.
- A second choice for a set gets 409 `already_chosen`, even if it's the same one. After a lost reply, `GET /survey` shows where to go on.
- A panelist's routes ignore an idempotency key, and so does asking for a split.
- Deleting an analyst's account deletes its studies, even open ones.

**Results and predictions**
- A level counts as shown only if it was in a fitted set of a used response. Any other has a null score.
- A feature's importance is null if fewer than two of its levels were shown, or if no feature made any difference.
- An analyst may predict for a forbidden combination, since a competitor might sell it.

**Splits**
- In a match, a level that the segment has no score for counts as 0, which is its feature's average.
- Nobody is moved to bring a segment up to 10.
- A split that's asked for before the study's own fit has finished begins after that fit. An analyst's splits are worked out one at a time, and the server's two at a time, so one may get `fitting` while it waits its turn.
- `not_segmented` comes after 400, 404 and `not_closed`, and before any 422 for the offers.
- A null or empty `segments` is the same as none.
- If segments lack several of a prediction's levels, the refusal is for the first, by the order of the offers and then of the study's features.
