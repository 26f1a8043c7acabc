# Reviews

## 2027-01-08, at ea810aa
One bug was found. Everything here was seen on the built server.

### Bug: with "at most one extra", panelists hardly ever see the plain offer, so the extras aren't measured
**Input.** The features are `price` ($30, $40, $50), and `extra 1` to `extra 11`, each with the levels `no` and `yes`. All 55 pairs of extras are forbidden, as in `{"extra 1": "yes", "extra 2": "yes"}`, so an offer has one extra or none. There are 8 sets of 3, and `failed_attention` is false. The study opens, and 400 panelists finish. They choose by the logit model, with the prices worth 0.5, 0 and −0.5, and each extra worth 1 more than going without.

**The right answer.** Each `yes` scores about 0.5, and price's importance is about 1/12. At the same price, an offer with an extra takes 73% against the plain offer, which has none. The plain offer is all that keeps the extras from being tied, so panelists have to see it. It's 3 of the 36 allowed offers, so random sets show it about 800 times in 9,600. Fitted the same way, those gave scores of 0.43 to 0.58, with a standard error of 0.06.

**What it did.** In eight runs, the whole panel saw the plain offer 0, 0, 0, 0, 1, 1, 1 and 2 times. The standard error was 0.78 to 1.07.
- In the four runs that never showed it, every `yes` scored within 0.07 of 0, price's importance was 0.60 to 0.79, and the predicted share was 48% to 52%.
- In another, every `yes` scored −0.49 or less, and the share was 25%, as if shoppers disliked every extra.
- Nothing was refused, and `times_shown` can't show the gap, since every level is shown often. Only the standard errors do, after the panel has been paid and the study closed.

A run with 5,000 panelists saw it only 16 times in 120,000. Smaller designs suffer too:

| Extras | Forbidden pairs | Plain offers in 9,600 | Standard error | With random sets |
|-|-|-|-|-|
| 3 | 3 | 288 | 0.089 | 0.033 |
| 5 | 10 | 90, 92 | 0.13, 0.15 | 0.041 |
| 8 | 28 | 6, 13 | 0.42, 0.33 | 0.054 |

"At most two of 11 extras" is alike: 9,586 of the 9,600 offers had exactly two.

**Why it's a bug.** The sets that are shown have the very tie that README.md gives as an example, "each offer has exactly one of three extras", and this design is the cure that it advises, to allow more combinations. So the analyst suffers the harm that rule 7 is there to prevent. README.md also said that balancing around a few forbidden combinations keeps a standard error under three times what random sets give, which fails from five extras on.

### For the owner to decide
README.md or NOTES.md names each of these gaps, so they aren't counted as bugs.
- **Clear small camps can be refused for good.** With camps of 400, 400, 12, 10 and 10, features of 4, 3, 4, 3 and 5 levels, and 12 sets of 3, `count` 5 got `segment_too_small` in four of six runs. In three of those four, the true camps were a valid split, with everyone in their best match. The refusal is final, so the analyst can't ask for a longer search.
- **The default study's tally doesn't say when to close.** With the attention check on, `used` was null from the first finisher who wasn't too fast. This is the open question in NOTES.md.
- **A tiny panel isn't sealed after closing.** With one used response, predictions gave away all eight of its fitted choices.
- **Names are both too loose and too strict.** `Acme` and `Аcme`, with a Cyrillic А, are accepted as two levels, so a set can seem to have the same offer twice. `100 Mb/s` and `100 MB/s` are refused as the same, and so are `1 1/2 in` and `11/2 in`.

### Also tried, with no bug found
- 3,654 random designs of up to four features, whose refusals and tied features were checked against a list of all their offers. The 2,241 that opened each had 60 panelists. Their sets, tallies, counts, scores and log likelihoods agreed with a separate calculation, and their splits' shares added up to 1.
- 75 panels with 2 to 5 known camps. Two were refused as too small, and the rest got a split about as likely as the true one.
- The largest study with 5,000 panelists, three ways: all alike, choosing by a strict rule, and with mixed tastes and 910 forbidden pairs. Tallies took 0.1 s, fits 2 to 8 s, and splits 26 to 93 s, with three servers running at once.
- Six stops and kills during one split, which then gave the same `bic`. A kill just after closing, and an account deleted during a split. A second server on the same data, and a journal cut short, both of which refuse to start.
- Another analyst on each of a study's routes, tokens of the wrong kind, twelve racing choices, and an invitation repeated under an idempotency key.
- Misspelled, repeated and null fields, numbers out of range, odd names, and a study with no used response.
