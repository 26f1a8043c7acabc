# Notes

## Rules that must always hold
1. I'm never shown a forbidden combination, or the same offer twice in one set.
2. Once my study opens, nobody can change its features or its exclusion rules.
3. Once I've made a choice, nobody can change it, and nobody learns anything from it until the study closes.
4. Every response to my study is counted exactly once, as used or as excluded, and only the used ones shape the scores.
5. I'm never given a prediction for a level that nobody was shown.
6. No other analyst can see or change my studies.
7. I can never open a study whose forbidden combinations make a feature impossible to measure.
8. I'm told that a feature is tied only if it really is.
9. A study that has already opened keeps working, and its results and splits don't change.
10. Every used response is in exactly one segment of a split, no other response is in any, and a segment's scores are fitted to just its members.
11. I'm never shown a segment of fewer than 10 people, or a prediction from one.
12. Once I've been given a split, it never changes, and splitting never changes my study's other results.
13. A tally counts each response once.
14. Once my study has closed, its tally agrees with its results.
15. Asking for a tally changes nothing.
16. In a study that I open from now on, no choice that decides the attention check shapes a score.
17. If my offers may have at most one or two of several extras, no score's standard error is over twice what random sets give.

## Other rules
- A sealed choice can't be changed, and nothing is worked out from it until the study closes. No route shows one panelist's choices, even after closing, though their segment shows their tastes. How far a panelist has got isn't sealed, and nor is how long they took.
- Analysts are trusted with their panelists' tokens, and a study's results need no minimum panel.
- Anyone who can reach the server may sign up.
- A level that only excluded panelists saw counts as not shown. So does one that was only in a repeated set whose answers aren't fitted.
- An analyst may predict for a forbidden combination, since a competitor might sell it.
- Deleting an analyst's account deletes its studies, even open ones.
- A response begins when the panelist starts. Someone who never starts is counted as invited, and is neither used nor excluded.
- A response that breaks several rules is counted under the first of `incomplete`, `failed_attention` and `too_fast`.
- A count in an open study's tally is null just when different choices could make it different. Otherwise it's exact, and never a guess. `too_fast` can be null too, since someone who also failed the attention check is counted under that.
- A design is refused if its forbidden combinations rule out a level altogether, leave too few offers for that many different sets, or are too tangled to search.
- A design with a tied feature, such as one that another feature settles, is refused when a draft is saved and when it's opened. Every other refusal comes first, including a 404, `not_draft` and the quota on studies.
- If the search for ties runs out of steps, the answer is `too_tangled`, even if it had found some. A list of tied features is always whole.
- Names in a study that differ only in case, spacing or invisible characters are refused, when a draft is saved and when it's opened. Other lookalikes, such as a Latin and a Cyrillic "a", aren't. Elsewhere, a name has to be spelled exactly as in the study.
- A title, feature name or level that has only spaces and invisible characters is refused as blank, when a draft is created or replaced. A study or a draft that was already saved with one still opens and works.
- Balance is a goal, which forbidden combinations or very few possible offers can put out of reach. A panelist then gets the most even of several tries.
- Measuring comes before balance, which could hide the very offers that tell two features apart. In the last third of a panelist's sets, the features that forbidden combinations name are left to chance, and the other sets even them out as far as they can. If a feature's levels would still be over two showings apart, the last half are left to chance. The repeated set is never one of those.
- The repeated set comes last, is one from the first half, and has every offer in a new position. Its second answer is never fitted, or counted in `times_shown`. Whether its first is gets settled when the study opens, so a draft that an earlier release saved gets today's rule.
- A set has no "none of these" choice, so predicted shares add up to 1.
- A second choice for a set gets 409 `already_chosen`, even if it's the same one. After a lost reply, `GET /survey` shows where to go on. A panelist's routes ignore an idempotency key.
- A lost token can't be shown again, so the analyst invites that person afresh. Labels needn't be unique, so it's up to the analyst to give each person one token.
- A level that wasn't shown has a null score. A feature's importance is null if fewer than two of its levels were shown, or if no feature made any difference.
- In a match, a level that the segment has no score for counts as 0, which is its feature's average.
- Segments of two splits of one study may differ by fewer than 10 people, though comparing their scores says something about those few. README.md warns of it.
- Rounding apart, no response matches another segment better than its own. Nobody is moved to bring a segment up to 10, but a less likely split is given if the likeliest has too small a segment.
- A count's outcome is final, even if it's `segment_too_small`. Asking for a split ignores an idempotency key, since asking again changes nothing.
- A split that's asked for before the study's own fit has finished begins after that fit. An analyst's splits are worked out one at a time, and the server's two at a time, so one may get `fitting` while it waits its turn.
- A count that's still being split, or was refused, is `not_segmented`. That comes after 400, 404 and `not_closed`, and before any 422 for the offers.
- A null or empty `segments` is the same as none.
- The first level that a segment lacks goes by the order of the offers, and then of the study's features.
