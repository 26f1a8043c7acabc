# Product Choice Study

An HTTP service that asks panelists to choose between invented offers, and then works out from their sealed choices how much each feature matters. An analyst lists features and their levels. Each panelist gets their own balanced sets of offers, with one set repeated to check attention. When the study closes, the service fits a multinomial logit model, and can then predict the shares of competing offers. If shoppers disagree, it can find the segments in the panel, and predict from those.

    stet build
    tmp/main

It listens on http://127.0.0.1:8080 and keeps its data in data/. HOST, PORT and DATA change those.

The server is meant for a trusted team. Anyone who can reach `POST /join` can sign up as an analyst, and an analyst can use up much of the server's memory. So let strangers reach only the panelist's routes, which are `/survey` and those under it.

## A study from start to finish
This needs curl and jq.

```sh
# call TOKEN PATH [BODY] sends a GET, or a POST if there's a body.
call() {
  curl -s "127.0.0.1:8080$2" -H "Authorization: Bearer $1" ${3:+--json} ${3:+"$3"}
}

ann=$(curl -s 127.0.0.1:8080/join --json '{"name": "ann", "password": "a long password"}' | jq -r .token)
study=/studies/$(call $ann /studies '{
  "title": "Kettles",
  "features": [
    {"name": "delivery", "levels": ["free", "paid"]},
    {"name": "warranty", "levels": ["1 year", "2 years", "5 years"]},
    {"name": "price", "levels": ["$30", "$40", "$50"]}
  ],
  "forbidden": [{"warranty": "5 years", "price": "$30"}],
  "offers_per_set": 3,
  "sets": 8,
  "exclusions": {"failed_attention": true, "min_seconds": 0}
}' | jq -r .id)
call $ann $study/open '{}'

# A panelist who takes the longest warranty each time. They see 9 sets, counting the repeat.
pat=$(call $ann $study/panelists '{"label": "pat"}' | jq -r .token)
survey=$(call $pat /survey/start '{}')
for set in 1 2 3 4 5 6 7 8 9; do
  offer=$(echo "$survey" | jq '.set.offers | to_entries | max_by([.value.warranty, .value]).key + 1')
  survey=$(call $pat /survey/choices "{\"set\": $set, \"offer\": $offer}")
done

call $ann $study/tally | jq
call $ann $study/close '{}'
call $ann $study/results | jq
call $ann $study/predictions '{"offers": [
  {"delivery": "free", "warranty": "1 year", "price": "$40"},
  {"delivery": "paid", "warranty": "5 years", "price": "$40"}
]}' | jq
```

## Routes
Analysts get a bearer token from `POST /join` or `POST /login`, and leave by `POST /logout` or `DELETE /me`. A panelist's token comes with their invitation. A refusal has an `error` code and a `message`, and a `field` if one is at fault.

| Analyst | |
|-|-|
| `POST /studies` | Creates a draft. Only `title` and `features` are required. `forbidden` is empty by default, and the other defaults are as above |
| `GET /studies`, `GET /studies/:id` | Lists the analyst's studies, or shows one |
| `PUT /studies/:id` | Replaces a draft |
| `POST /studies/:id/open`, `POST /studies/:id/close` | Opens a draft, or closes an open study. Neither can be undone |
| `DELETE /studies/:id` | Deletes a study that isn't open, with all of its responses |
| `POST /studies/:id/panelists` | Invites a panelist to an open study, and shows their token once |
| `GET /studies/:id/panelists` | Lists each panelist's `progress`, and after closing their `verdict`. It takes `limit`, and `from` with the last page's `next`. `segments=3` adds each used panelist's `segment` in that split |
| `GET /studies/:id/tally` | Gives the counts that an open study would have if it closed now, apart from any that are sealed, or those in a closed study's results. A draft gets 409 `not_open` |
| `GET /studies/:id/results` | Counts the used and excluded responses, and gives each level's score and each feature's importance |
| `POST /studies/:id/predictions` | Gives the shares of 2 to 100 offers, or 422 `level_not_shown`. With `"segments": 3`, it predicts from that split |
| `POST /studies/:id/segments` | Splits the used responses into `count` segments, from 2 to 5, or gives 422 `segment_too_small` |

| Panelist | |
|-|-|
| `POST /survey/start` | Starts their clock, and shows the next set |
| `GET /survey` | Shows where they are |
| `POST /survey/choices` | Seals their choice, and shows the next set. Sets and offers count from 1 |

A study has up to 12 features of 2 to 15 levels, 1,000 forbidden combinations, 2 to 30 sets of 2 to 6 offers, and 5,000 panelists. An analyst can keep 100 studies and 50,000 panelists. A request's body can be up to 1 MiB. Names that differ only in case, spacing or invisible characters are refused, but other lookalikes, such as a Latin and a Cyrillic "a", aren't. The largest study takes about 7 seconds and 200 MB to fit. Results, predictions and a closed study's tally wait up to 20 seconds for a fit, and then answer 409 `fitting`.

## Deciding when to close
Closing can't be undone, so look at the tally first. It has the counts from the results, as they'd be if you closed now, and no scores. Someone who is partway through is `incomplete` for now, and someone who hasn't started is only `invited`. Asking changes nothing, and takes under a tenth of a second for the largest study.

```json
{
  "invited": 460, "responses": 431, "used": 392, "excluded": 39,
  "excluded_for": {"incomplete": 27, "failed_attention": 0, "too_fast": 12}
}
```

If you need 400 usable responses, that study is 8 short. You could wait for the 27 who are partway and the 29 who haven't started, or invite more. `used` never goes down, so it's safe to close once that's high enough:

```sh
call $ann $study/tally | jq -e '.used >= 400' && call $ann $study/close '{}'
```

**With the attention check on, as it is by default, `used` isn't known until you close.** Whether someone passed comes from their choices, which are sealed, and a tally from before and after their last choice would give it away. So each count that the check could change is null while the study is open, and the line above never closes it:

| Count | It's null once |
|-|-|
| `failed_attention` | anyone has finished |
| `used` and `excluded` | anyone has finished without being too fast |
| `too_fast` | anyone has finished too fast, since they may be counted under `failed_attention` instead |

The others are always exact. `responses` less `incomplete` is how many have finished, which is the most that could be used, so leave a margin for those who'll be excluded. If you expect to lose one in ten, wait for 445:

```sh
call $ann $study/tally | jq '.responses - .excluded_for.incomplete'
```

If you need the exact number more than the check, set `failed_attention` to false before you open the study.

## Tied features
Say that you sell Value at $20 or $30, and Luxe at $50 or $60, and forbid the other four pairs. A panelist who takes Luxe might like the brand, or might like its prices. Adding a point to Luxe's score, and taking one from both $50 and $60, leaves every allowed offer's total as it was, so no panel of any size can say which scores are right. Creating that draft, or replacing one with it, gets 422 and saves nothing:

```json
{
  "error": "tied_features",
  "message": "features[0]: no panel could measure this feature or features[1], so allow more combinations of them, or merge them into one feature",
  "field": "features[0]"
}
```

Either allow more combinations, such as Luxe at $30, or merge the two into one feature with levels such as "Value at $20".

In general, an offer's total is the sum of its levels' scores. A feature is *tied* if the scores could be changed so that the gap between two of its levels changes, while the gap between the totals of every two allowed offers stays the same. A tie can run through three or more features, as when each offer has exactly one of three extras, or through just some levels, as when the plan "none" always has the length "n/a". The message names every tied feature, and `field` is the first. If the question is too hard to settle, the answer is 422 `too_tangled`.

A draft that an earlier release saved gets the same refusal when it's opened, and can still be edited. A study that had already opened goes on as before. If it has tied features, their scores and importance can't be trusted, and only their large standard errors show it.

## Forbidden combinations and balance
With nothing forbidden, each panelist sees a feature's levels equally often, to within one, unless there are very few possible offers. With forbidden combinations, balance can hide the offers that you most need. If an offer has at most one of several extras, the most even sets never show the plain offer, which is all that measures the extras. So a third to a half of each panelist's sets are drawn at random from the allowed offers, and the others even out the levels as far as they can.

With at most one or two extras, no score's standard error is over twice what wholly random sets would give. It's usually 1.1 to 1.4 times. The worst was 1.7, both in 440 such designs and in 818 with up to 30 combinations forbidden at random.

**An offer can still go unmeasured if no small change leads to it.** The draw moves among the allowed offers by changing one feature at a time, so it seldom reaches an offer that's two or more changes from all the rest. If an offer has either no extras or exactly two, the extras' standard errors were 1.4 times those of random sets with 5 extras, about 2.6 times with 8, and 4 to 12 times with 11. Nothing refuses such a design, and only the standard errors show it, after closing. Allow the offers in between, such as those with one extra.

## Reading the results
- A response is excluded if it's `incomplete`, if it `failed_attention` by choosing different offers from the repeated set, or if it was `too_fast`, taking less than `min_seconds` from its start to its last choice. It's counted under the first of those that applies. Only `incomplete` can't be turned off.
- With `failed_attention` on, neither answer to the repeated set is fitted, since people who chose the same offer twice have mostly chosen the set's best, which would exaggerate their tastes. So a used response to 8 sets adds 7 to `choices_fitted`, and the repeated set isn't in `times_shown` or in anything about a split. With the check off, the first answer is fitted.
- A study that opened before that rule still fits the first answer, so with the check on its tastes are exaggerated. A true share of 14.2% came out as 12.9% with 8 sets, and 8.3% with 2.
- A feature's scores add up to 0. An offer's share is in proportion to e raised to the sum of its levels' scores.
- A feature's importance is the range of its scores, as a fraction of all the features' ranges.
- Each score has a weak prior (normal, with a standard deviation of 5), so a level that always wins still gets a finite one.
- The model pools the whole panel, and its standard errors treat every choice as independent. They're too small if panelists' tastes differ a lot.
- **A tiny panel's results can give its choices away.** There's no minimum panel, and with one used response, predictions can show all that the person chose. Analysts are also trusted with their panelists' tokens.

## When to trust a standard error
**Trust a standard error only if `choices_fitted` is at least 50 times the number of levels,** counting those of every feature. Features of 15, 3 and 4 levels need 1,100 choices, which is 158 used responses to 8 sets with the attention check on. Each segment of a split needs that many from its own members. Nothing enforces this, and one showing of a level is enough to get a prediction. So a smaller panel's prediction can be far off and still look precise: five people who chose at random gave a share of 0.2%, give or take 0.4 points, when the truth was 50%.

The rule was measured on nine designs of 4 to 180 levels, with simulated panels whose tastes ran from none to strong. This is how often a predicted share of two offers missed the truth:

| Fitted choices for each level | By over two standard errors | By over four |
|-|-|-|
| 2 | 14% to 65% | 3% to 60% |
| 10 | 4% to 35% | up to 20% |
| 20 | 4% to 22% | up to 8% |
| 50 | 4% to 12% | up to 2% |
| If standard errors were exact | 5% | almost never |

The highest figures are for the largest design with strong tastes. With 50, the other designs missed by over four standard errors less than 1% of the time.

## Segments
One model for everyone misleads when shoppers disagree. If half are loyal to Acme and half to Bolt, it gives Bolt about a third of a market that has two Acme offers, when the truth is half. A split finds such camps from the choices, and fits a model to each. Every segment needs 10 members, so these calls need a closed study with a larger panel than the one above.

```sh
# Split the panel each way, and choose the count with the lowest bic.
for count in 2 3 4 5; do
  call $ann $study/segments "{\"count\": $count}" | jq -c '{bic, pooled_bic, error}'
done

# Read that split's scores, see who is in each segment, and predict from it.
call $ann $study/segments '{"count": 2}' | jq .segments
call $ann "$study/panelists?segments=2" | jq
call $ann $study/predictions '{"segments": 2, "offers": [
  {"delivery": "free", "warranty": "1 year", "price": "$40"},
  {"delivery": "paid", "warranty": "5 years", "price": "$40"}
]}' | jq
```

**Splitting.** The reply has `used`, `log_likelihood`, `bic`, `pooled_bic` and `segments`. Each segment has its `number`, its count of `members`, its `size` as a fraction of `used`, and `features` as in the results. The largest is first, and of equal ones, the one whose member is first in the list of panelists. A response's *match* with a segment is the segment's size, times the chance of the response's fitted choices under its scores. Each response is in the segment that it matches best, and `log_likelihood` adds up the log of each response's total match.

A request waits up to 20 seconds, and then gets 409 `fitting` while the work goes on, so ask again. 600 panelists take about a second. The largest study takes 20 seconds to a minute, and about 200 MB. A count's outcome, whether a split or `segment_too_small`, is final until the study is deleted.

**Choosing a count.** `bic` is −2 × `log_likelihood` + (count × (L − F + 1) − 1) × ln(`used`), for F features with L levels in all, and lower is better. `pooled_bic` is the same for the study's one model, so if that's the lowest, predict without `segments`.

**Predicting.** Each offer's `by_segment` is its share in each segment, and its `share` is their average, weighted by size. Its `standard_error` covers both the segments' scores and their sizes. If some segment's members were never shown a level, predicting for it gets 422 `level_not_shown`, which names the segment. Neither a prediction nor the list starts a split or waits for one: without a finished split of that count, they get 409 `not_segmented`.

- **A better split may exist.** The search tries 16 to 40 starts, and keeps the likeliest split whose segments are large enough. So `segment_too_small` only means that it found none. It can miss camps of about 10 in a large panel.
- **Camps that overlap get wrong sizes and exaggerated scores,** and nothing in the reply warns of it. Each person goes wholly to the segment that they match best, so a small segment keeps just its keenest members. In eight simulated panels with 10 sets of 3, 1,000 people scored two brands 0.5 and −0.5, and 500 the reverse. The smaller segment had 192 to 364 members, and its −0.5 came out as −0.75 to −1.11, give or take about 0.04, though `bic` clearly favored the split. With scores of 1 and −1, the sizes and scores were right.
- **Their shares in `by_segment` suffer too, but the overall `share` hardly does.** In those panels, a brand that should take 73% of the smaller camp was given 82% to 89%, and other offers were off by up to 30 points. The errors in size and score mostly cancel, so over 4,000 markets the overall share was off by 0.6 points on average, and 3.4 at worst, which was about four standard errors. So where camps may overlap, rely on `share`, and read `size`, the scores and `by_segment` only as a rough sketch.
- **Standard errors take the membership as given.** They leave out the doubt about who belongs where, so they're too small if segments overlap. Even a panel that agrees may be split into segments that look different, so compare `bic` with `pooled_bic` first.
- **A segment reveals its members' tastes.** No route shows anyone's choices, but the list says who is in each segment, and its scores say what they like. If segments of two splits differ by only a few people, comparing them tells more about those few.

## What is proved, and what is only tested
The numbers are those of the rules in NOTES.md. Every proof assumes that the store keeps its rows, and starts from a known caller, so matching a token to its owner is only tested. A proof about "no route or job" covers the whole server. The others cover the functions that do the work, and it's only tested that the routes and jobs give those the right data and pass their answers on.

1. **No set has a forbidden combination, or an offer twice.** Every questionnaire is checked at run time, when it's built and when it's saved. It's proved that a set which passes keeps the rule, and that no route or job replaces a questionnaire. Refusing blank and lookalike names is only tested.
2. **An opened study is fixed.** It's proved that no route or job changes one, except to close it or to delete it whole.
3. **Choices are final and sealed.** It's proved that a choice is saved as its own panelist sent it, from their own set, while the study is open, and never changes. It's also proved that choices reach the survey, the list of panelists, the tally, the results, the segments and the predictions only through saved verdicts, results and splits, and that the fit can't read them before closing. That covers refusals, but not how long a reply takes. The compiler checks that only the jobs and the rules on saved data read choices. That the other routes give nothing away is only tested.
4. **Every response is counted once.** It's proved that a response is used exactly when it's finished and breaks none of the study's rules, that it's counted once under a reason that's true of it, and that only used responses are fitted. So is that each count in a tally, unless it's null, is what the results would have. The verdicts and counts are checked again when they're saved. It's only tested which of several reasons a response gets, that a tally is up to date, and that with the attention check on it has no needless null.
5. **There's no prediction for a level that wasn't shown.** It's proved, given the check under 1, that a prediction is refused exactly when one of its levels wasn't in a fitted set of a used response, or in one of each segment's.
6. **Analysts are kept apart.** It's proved that no route or job changes, closes or deletes a study, invites to it or begins a split of it for anyone but its analyst, and that the function which reads a row refuses anyone else's. It's only tested that no reply shows another analyst's data, or that it exists.
7. **No study opens with a tied feature.** It's proved that no route or job opens one unless the search for ties finishes and finds none. It's only tested that the search finds just the tied features, that the refusal names them, and that such a draft isn't saved.
8. **Segments divide the used responses.** It's proved that the search puts each response that it's given in exactly one segment of at least 10, which is fitted to just its members. That those are the used responses is checked when the split is saved. It's only tested that the search finds clear camps, and puts everyone in their best match.
9. **Results and splits are final.** It's proved that no route or job changes a saved split or its refusal. That results and verdicts don't change is checked at run time, and the compiler checks that a tally saves nothing. That an earlier release's studies keep working is only tested.
10. **The attention check shapes no score.** It's proved that a study which opens with the check on leaves out the repeated set, and that the answers to that set then do nothing to its model but decide who is used. For a split, that's only tested, apart from a check of how many choices were fitted.
11. **Extras are measured.** This is only tested, on random designs with up to 11 extras.

The quotas are checked at run time. Everything else is only tested, including the scores, shares, standard errors and `bic`, the balance of the sets, that valid requests are accepted, and that races, crashes and a failing disk lose no accepted choice and change no answer.

test/largest_study.py runs the largest design through the built server, and slow/largest_study.sh does so with 5,000 panelists. test/largest_ties.py times the search for ties on the largest designs. test/largest_split.py times tallies and splits on the built server. slow/largest_split.sh does so with 5,000 panelists, which is long enough to run another study, kill the server and delete the study partway through.
