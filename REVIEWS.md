# Reviews

## 2027-01-08, at ea810aa
One bug was found. Everything here was seen on the built server.

### Bug: with "at most one extra", panelists hardly ever see the plain offer, so the extras aren't measured
**Input.** The features are `price` ($30, $40, $50), and `extra 1` to `extra 11`, each with the levels `no` and `yes`. All 55 pairs of extras are forbidden, as in `{"extra 1": "yes", "extra 2": "yes"}`, so an offer has one extra or none. There are 8 sets of 3, and `failed_attention` is false. The study opens, and 400 panelists finish. They choose by the logit model, with the prices worth 0.5, 0 and −0.5, and each extra worth 1 more than going without.

**The right answer.** Each `yes` scores about 0.5, and price's importance is about 1/12. At the same price, an offer with an extra takes 73% against the plain offer, which has none. The plain offer is all that keeps the extras from being tied, so panelists have to see it. It's 3 of the 36 allowed offers, so random sets show it about 800 times in 9,600. Fitted the same way, those gave scores of 0.43 to 0.58, with a standard error of 0.06.

**What it did.** In eight runs, the whole panel saw the plain offer 0, 0, 0, 0, 1, 1, 1 and 2 times. The standard error was 0.78 to 1.07.
- In the four runs that never showed it, every `yes` scored within 0.07 of 0, price's importance was 0.60 to 0.79, and the predicted share was 48% to 52%.
- In another, every `yes` scored −0.49 or less, and the share was 25%, as if shoppers disliked every extra.
- Nothing was refused, and `times_shown` can't show the gap, since every level is shown often. Only the standard errors do, after the panel has been paid and the study closed.

A run with 5,000 panelists saw it only 16 times in 120,000. Smaller designs suffer too:

| Extras | Forbidden pairs | Plain offers in 9,600 | Standard error | With random sets |
|-|-|-|-|-|
| 3 | 3 | 288 | 0.089 | 0.033 |
| 5 | 10 | 90, 92 | 0.13, 0.15 | 0.041 |
| 8 | 28 | 6, 13 | 0.42, 0.33 | 0.054 |

"At most two of 11 extras" is alike: 9,586 of the 9,600 offers had exactly two.

**Why it's a bug.** The sets that are shown have the very tie that README.md gives as an example, "each offer has exactly one of three extras", and this design is the cure that it advises, to allow more combinations. So the analyst suffers the harm that rule 7 is there to prevent. README.md also said that balancing around a few forbidden combinations keeps a standard error under three times what random sets give, which fails from five extras on.

### For the owner to decide
README.md or NOTES.md names each of these gaps, so they aren't counted as bugs.
- **Clear small camps can be refused for good.** With camps of 400, 400, 12, 10 and 10, features of 4, 3, 4, 3 and 5 levels, and 12 sets of 3, `count` 5 got `segment_too_small` in four of six runs. In three of those four, the true camps were a valid split, with everyone in their best match. The refusal is final, so the analyst can't ask for a longer search.
- **The default study's tally doesn't say when to close.** With the attention check on, `used` was null from the first finisher who wasn't too fast. This is the open question in NOTES.md.
- **A tiny panel isn't sealed after closing.** With one used response, predictions gave away all eight of its fitted choices.
- **Names are both too loose and too strict.** `Acme` and `Аcme`, with a Cyrillic А, are accepted as two levels, so a set can seem to have the same offer twice. `100 Mb/s` and `100 MB/s` are refused as the same, and so are `1 1/2 in` and `11/2 in`.

### Also tried, with no bug found
- 3,654 random designs of up to four features, whose refusals and tied features were checked against a list of all their offers. The 2,241 that opened each had 60 panelists. Their sets, tallies, counts, scores and log likelihoods agreed with a separate calculation, and their splits' shares added up to 1.
- 75 panels with 2 to 5 known camps. Two were refused as too small, and the rest got a split about as likely as the true one.
- The largest study with 5,000 panelists, three ways: all alike, choosing by a strict rule, and with mixed tastes and 910 forbidden pairs. Tallies took 0.1 s, fits 2 to 8 s, and splits 26 to 93 s, with three servers running at once.
- Six stops and kills during one split, which then gave the same `bic`. A kill just after closing, and an account deleted during a split. A second server on the same data, and a journal cut short, both of which refuse to start.
- Another analyst on each of a study's routes, tokens of the wrong kind, twelve racing choices, and an invitation repeated under an idempotency key.
- Misspelled, repeated and null fields, numbers out of range, odd names, and a study with no used response.

## 2027-01-08, a second review, at df08603
No new bug was found. The code hasn't changed since the review above, so its bug is still open. Everything here was seen on the built server.

### For the owner to decide
The first two aren't in README.md or NOTES.md. The rest are gaps that README.md names.

**The attention check, which is on by default, makes tastes look stronger than they are.** The features were brand (3 levels), delivery (2), warranty (3) and price (4), in sets of 3. Every panelist chose by the logit model, afresh at the repeat too. The scores were 0 for each brand, ±0.4 for delivery, −0.5, 0 and 0.5 for warranty, and 0.9, 0.3, −0.3 and −0.9 for price. So an offer at the highest price should take 14.2% against the same one at the lowest.

| Sets | Check | Panelists | Runs | Lowest price's score | Predicted share | Its standard error |
|-|-|-|-|-|-|-|
| 8 | on | 5,000 | 3 | 0.96 to 0.99 | 12.4% to 12.9% | 0.3 points |
| 4 | on | 3,000 | 3 | 1.03 to 1.06 | 11.1% to 11.6% | 0.5 to 0.6 |
| 2 | on | 3,000 | 3 | 1.24 to 1.31 | 7.1% to 8.2% | 0.6 |
| 8, 4 or 2 | off | 3,000 | 6 | 0.86 to 0.93 | 13.6% to 14.3% | 0.3 to 0.6 |

The check also excluded half of these panelists, though none was careless. Fitting the same used responses separately, without either answer to the repeated set, gave 13.2% to 14.9%. It isn't counted as a bug, since the fit takes just the choices that README.md says it does, and people who remember their first answer would be affected less. But nothing warns of it, and a larger panel doesn't cure it.

**The largest study takes minutes to split if it has no clear camps,** where README.md says "20 seconds to a minute". With 5,000 panelists who share their tastes, `count` 5 took 156 s, and `count` 2 took 71 s. With 980 forbidden pairs that keep one feature within a level of another, `count` 5 took 204 to 267 s. Other servers were running, but the fits took 7 to 8 s, about what README.md says. It isn't counted as a bug, since the ticket allowed five minutes, and every split finished.

**A tiny panel's prediction can be far off and have a small standard error,** which is what README.md says to look at. Five panelists chose at random among features of 15, 3 and 4 levels, so every share of two offers should be 50%. One was 0.3%, with a standard error of 0.6 points. Of 168 predictions, 26 were off by over four standard errors. With 20 panelists, 3 were.

**Overlapping camps get exaggerated scores and wrong sizes,** while README.md warns only that their standard errors are too small. With the features above and 10 sets, 1,000 people scored two brands 0.5 and −0.5, and 500 the reverse. The smaller segment had 354 members in one run and 242 in another, and its −0.5 came out as −0.84 and −1.11, each with a standard error of about 0.05. The predicted share was still within a point.

**Segments that differ by one person are common.** In 12 of 20 panels of 90 people in three camps, asking for counts 2 to 5 gave two segments that differed by exactly one member. The list shows who that is.

### Also tried, with no bug found
- An upgrade from the first release, ab63910, after a kill just after closing. Its results, list and half-finished survey were unchanged, its studies could be tallied and split, and its tied draft was refused. The old release then refused to start, since it would have lost the splits.
- 1,015 random designs of up to five features and three forbidden combinations, with 2 to 30 sets of 2 to 6. No score's standard error was over 2.5 times what random sets give.
- 25 designs with heavier rules, such as price bands, tiers, extras that need one another, and a catalog of 24 products. Each showed every level, and its slowest invitation took 1.3 s.
- 45 panels of brand fans, on designs of 2 to 12 features. The camps were found in all of them, and exactly in 42.
- Another study run from start to results while two analysts split large ones, on four cores, two and one. It took 0.2 s at most.
- Racing invitations at the quotas of 5,000 and 50,000, then a kill and paging through a full study. 100 studies, half of them with a body of nearly 1 MiB.
- Writes that begin to fail partway through a survey. Choices got 507, and after a restart just the accepted ones were there.
- Idempotency keys on creating, opening and inviting, odd ids and query strings, and signing up again under a deleted account's name.
