# Product Choice Study

Would shoppers give up free delivery for a longer warranty? This HTTP service lets a market researcher find out. An analyst lists a product's features and their levels, and each panelist chooses from their own balanced sets of invented offers, with one set repeated to check attention. The choices stay sealed until the study closes. The service then fits a multinomial logit model, which gives each level a score, and predicts the shares of competing offers. If shoppers disagree, it can split the panel into segments and predict from those.

## A study from start to finish
Build the server and start it. It listens on http://127.0.0.1:8080 and keeps its data in data/, unless you set HOST, PORT or DATA.

    stet build
    tmp/main

**The server is meant for a trusted team.** Anyone who can reach `POST /join` can sign up as an analyst, and use up much of its memory. So let strangers reach only `/survey` and the routes under it.

Run this in another shell. It needs curl and jq.

```sh
# call TOKEN PATH [BODY] sends a GET, or a POST if there's a body.
call() {
  curl -s "127.0.0.1:8080$2" -H "Authorization: Bearer $1" ${3:+--json} ${3:+"$3"}
}

# Sign up, create a draft and open it.
ann=$(curl -s 127.0.0.1:8080/join --json '{"name": "ann", "password": "a long password"}' | jq -r .token)
study=/studies/$(call $ann /studies '{
  "title": "Kettles",
  "features": [
    {"name": "delivery", "levels": ["free", "paid"]},
    {"name": "warranty", "levels": ["1 year", "2 years", "5 years"]},
    {"name": "price", "levels": ["$30", "$40", "$50"]}
  ],
  "forbidden": [{"warranty": "5 years", "price": "$30"}],
  "offers_per_set": 3,
  "sets": 8,
  "exclusions": {"failed_attention": true, "min_seconds": 0}
}' | jq -r .id)
call $ann $study/open '{}' | jq .status

# Fifteen panelists take the longest warranty, and fifteen the lowest price.
# Each sees 9 sets, counting the repeat.
for taste in 'max_by([.value.warranty, .value])' 'min_by([.value.price, .value])'; do
  for person in $(seq 15); do
    pat=$(call $ann $study/panelists '{"label": "pat"}' | jq -r .token)
    survey=$(call $pat /survey/start '{}')
    for set in $(seq 9); do
      offer=$(echo "$survey" | jq ".set.offers | to_entries | $taste.key + 1")
      survey=$(call $pat /survey/choices "{\"set\": $set, \"offer\": $offer}")
    done
  done
done

# See how many have responded, close the study, and read its scores and a prediction.
call $ann $study/tally | jq
call $ann $study/close '{}' | jq .status
call $ann $study/results | jq
call $ann $study/predictions '{"offers": [
  {"delivery": "free", "warranty": "1 year", "price": "$40"},
  {"delivery": "paid", "warranty": "5 years", "price": "$40"}
]}' | jq
```

## What is proved, and what is only tested
The numbers are those of the rules in NOTES.md. Every proof assumes that the store keeps its rows, and starts from a known caller, so matching a token to its owner is only tested. A proof about "no route or job" covers the whole server. The others cover the functions that do the work, and it's only tested that the routes and jobs give those the right data and pass their answers on.

1. **No set has a forbidden combination, or an offer twice.** Every questionnaire is checked at run time, when it's built and when it's saved. It's proved that a set which passes keeps the rule, and that no route or job replaces a questionnaire. Refusing blank and lookalike names is only tested.
2. **An opened study is fixed.** It's proved that no route or job changes one, except to close it or to delete it whole.
3. **Choices are final and sealed.** It's proved that a choice is saved as its own panelist sent it, from their own set, while the study is open, and never changes. It's also proved that choices reach the survey, the list of panelists, the tally, the results, the segments and the predictions only through saved verdicts, results and splits, and that the fit can't read them before closing. That covers refusals, but not how long a reply takes. That those are saved only after closing is checked at run time. The compiler checks that only the jobs and the rules on saved data read choices. That the other routes give nothing away is only tested.
4. **Every response is counted once.** It's proved that a response is timed from its start to its last choice, that it's used exactly when it's finished and breaks none of the study's rules, that it's counted once under a verdict that's true of it, and that only used responses are fitted. So is that each count in a tally, unless it's null, is what the results have, or would have if the study closed then. The verdicts and counts are checked again when they're saved. It's only tested which of several reasons a response gets, that a tally is up to date, and that with the attention check on it has no needless null.
5. **There's no prediction for a level that wasn't shown.** It's proved, given the check under 1, that a prediction is refused exactly when one of its levels wasn't in a fitted set of a used response. With a split, each segment has to have been shown each level.
6. **Analysts are kept apart.** It's proved that no route or job changes, closes or deletes a study, invites to it or begins a split of it for anyone but its analyst, and that the function which reads a row refuses anyone else's. It's only tested that no reply shows another analyst's data, or that it exists.
7. **No study opens with a tied feature.** It's proved that no route or job opens one unless the search for ties finishes and finds none. It's only tested that the search finds just the tied features, that the refusal names them, and that such a draft isn't saved.
8. **Segments divide the used responses.** It's proved that the search puts each response that it's given in exactly one segment of at least 10, which is fitted to just its members. That those are the used responses is checked when the split is saved. It's only tested that the search finds clear camps, and puts everyone in their best match.
9. **Results and splits are final.** It's proved that no route or job changes a saved split or its refusal. That results and verdicts don't change is checked at run time, and the compiler checks that a tally saves nothing. That an earlier release's studies keep working is only tested.
10. **The attention check shapes no score.** It's proved that a study which opens with the check on leaves out the repeated set, and that the answers to that set then do nothing to its model but decide who is used. For a split, that's only tested, apart from a check of how many choices were fitted.
11. **Extras are measured.** This is only tested, on random designs with up to 11 extras.

The quotas are checked at run time. Everything else is only tested, including the scores, shares, standard errors and `bic`, the balance of the sets, that valid requests are accepted, and that races, crashes and a failing disk lose no accepted choice and change no split.

## Routes
An analyst gets a bearer token from `POST /join` or `POST /login`, and leaves by `POST /logout` or `DELETE /me`. A panelist's token comes with their invitation. A refusal has an `error` code and a `message`, and a `field` if one is at fault.

| Analyst | |
|-|-|
| `POST /studies` | Creates a draft. Only `title` and `features` are required. `forbidden` is empty by default, and the other defaults are as in the example |
| `GET /studies`, `GET /studies/:id` | Lists the analyst's studies, or shows one |
| `PUT /studies/:id` | Replaces a draft |
| `POST /studies/:id/open`, `POST /studies/:id/close` | Opens a draft, or closes an open study. Neither can be undone |
| `DELETE /studies/:id` | Deletes a study that isn't open, with all of its responses |
| `POST /studies/:id/panelists` | Invites a panelist to an open study, and shows their token once |
| `GET /studies/:id/panelists` | Lists each panelist's `progress`, and after closing their `verdict`. It takes a `limit` of up to 200, or else gives 50, and `from` with the last page's `next`. `segments=3` adds each used panelist's `segment` in that split |
| `GET /studies/:id/tally` | Counts the responses to an open or closed study. A draft gets 409 `not_open` |
| `GET /studies/:id/results` | Counts the used and excluded responses, and gives each level's score and each feature's importance |
| `POST /studies/:id/predictions` | Gives the shares of 2 to 100 offers, or 422 `level_not_shown`. With `"segments": 3`, it predicts from that split |
| `POST /studies/:id/segments` | Splits the used responses into `count` segments, from 2 to 5, or gives 422 `segment_too_small` |

| Panelist | |
|-|-|
| `POST /survey/start` | Starts their response and its clock, and shows the next set |
| `GET /survey` | Shows where they are |
| `POST /survey/choices` | Seals their choice, and shows the next set. Sets and offers count from 1 |

## Limits
- A study has up to 12 features of 2 to 15 levels, 1,000 forbidden combinations, 2 to 30 sets of 2 to 6 offers, and 5,000 panelists.
- An analyst can keep 100 studies and 50,000 panelists. A request's body can be up to 1 MiB.
- Names that differ only in case, spacing or invisible characters are refused. Other lookalikes, such as a Latin and a Cyrillic "a", aren't.
- The largest study takes under a tenth of a second to tally, and about 7 seconds and 200 MB to fit.
- Splitting 600 panelists takes about a second. The largest study needs about 200 MB, and with clear camps it takes 20 seconds to a minute. With no clear camps it took 93 seconds, and up to 267 on a busy machine.
- Results, predictions and a closed study's tally wait up to 20 seconds for the fit, as a request for a split does for the split. They then get 409 `fitting` while the work goes on, so ask again.

## Forbidding combinations
### Tied features
Say that you sell Value at $20 or $30, and Luxe at $50 or $60, and forbid the other four pairs. A panelist who takes Luxe might like the brand or might like its prices, and no panel of any size can say which. Such a draft isn't saved, and gets 422 `tied_features`, with every tied feature in the message and the first in `field`. Either allow more combinations, such as Luxe at $30, or merge the two into one feature with levels such as "Value at $20". If the question is too hard to settle, the answer is 422 `too_tangled`.

In general, an offer's total is the sum of its levels' scores. A feature is *tied* if the scores could be changed so that the gap between two of its levels changes, while the gap between the totals of every two allowed offers stays the same. A tie can run through three or more features, as when each offer has exactly one of three extras, or through just some levels, as when the plan "none" always has the length "n/a".

### Balance
With nothing forbidden, each panelist sees a feature's levels equally often, to within one, unless there are very few possible offers. With forbidden combinations, balance can hide the offers that you most need. If an offer has at most one of several extras, the most even sets never show the plain offer, which is all that measures the extras. So a third to a half of each panelist's sets are drawn at random from the allowed offers, and the others even out the levels as far as they can.

With at most one or two extras, a score's standard error is usually 1.1 to 1.4 times what wholly random sets would give. The worst was 1.7, both in 440 such designs and in 818 with up to 30 combinations forbidden at random. That takes a panel of some size, since a handful of people may never be shown the plain offer.

**Even with no tie, an offer can go unmeasured if no small change leads to it.** The draw changes one feature at a time, so it seldom reaches an offer that's two or more changes from all the rest. If an offer has either no extras or exactly two, the extras' standard errors were 1.4 times those of random sets with 5 extras, about 2.6 times with 8, and 4 to 12 times with 11. Nothing refuses such a design, and only the standard errors show it, after closing. Allow the offers in between, such as those with one extra.

## Deciding when to close
An open study's tally has the counts that its results would have if you closed it now. Someone who is partway through is `incomplete` for now, and someone who hasn't started is only `invited`, and is neither used nor excluded. `used` never goes down, so it's safe to close once that's high enough.

```json
{
  "invited": 460, "responses": 431, "used": 392, "excluded": 39,
  "excluded_for": {"incomplete": 27, "failed_attention": 0, "too_fast": 12}
}
```

**With the attention check on, as it is by default, `used` isn't known until you close.** Whether someone passed comes from their sealed choices, so each count that the check could change is null until then. The others are always exact.

| Count | It's null once |
|-|-|
| `failed_attention` | anyone has finished |
| `used` and `excluded` | anyone has finished without being too fast |
| `too_fast` | anyone has finished too fast, since they may be counted under `failed_attention` instead |

`responses` less `incomplete` is how many have finished, which is the most that could be used. **Leave a wide margin, since about half of simulated attentive panelists fail the check** when they choose afresh at the repeat. At that rate, 400 usable responses take 800 finished ones. If you need the exact number more than the check, set `failed_attention` to false before you open the study.

## Reading the results
- A response is excluded if it's `incomplete`, if it `failed_attention` by choosing different offers from the repeated set, or if it was `too_fast`, taking less than `min_seconds` from its start to its last choice. It's counted under the first of those that applies. Only `incomplete` can't be turned off.
- With the attention check on, neither answer to the repeated set is fitted, since people who chose the same offer twice have mostly chosen the set's best, which would exaggerate their tastes. So a used response to 8 sets adds 7 to `choices_fitted`, and the repeated set isn't in `times_shown` or in anything about a split. With the check off, just the first answer is fitted.
- A feature's scores add up to 0. An offer's share is in proportion to e raised to the sum of its levels' scores.
- A feature's importance is the range of its scores, as a fraction of all the features' ranges.
- Each score has a weak prior (normal, with a standard deviation of 5), so a level that always wins still gets a finite one.
- The model pools the whole panel, and its standard errors treat every choice as independent. They're too small if panelists' tastes differ a lot.

### When to trust a standard error
**Trust a standard error only if `choices_fitted` is at least 50 times the number of levels,** counting those of every feature. Features of 15, 3 and 4 levels need 1,100 choices, which is 158 used responses to 8 sets with the attention check on. Each segment of a split needs that many from its own members. Nothing enforces this, and one showing of a level is enough to get a prediction. So a small panel's can be far off and still look precise: five people who chose at random gave a share of 0.2%, give or take 0.4 points, when the truth was 50%.

This is how often a predicted share of two offers missed the truth, in simulated panels on nine designs of 4 to 180 levels:

| Fitted choices for each level | By over two standard errors | By over four |
|-|-|-|
| 2 | 14% to 65% | 3% to 60% |
| 10 | 4% to 35% | up to 20% |
| 20 | 4% to 22% | up to 8% |
| 50 | 4% to 12% | up to 2% |
| If standard errors were exact | 5% | almost never |

The highest figures are for the largest design with strong tastes. With 50, the other designs missed by over four standard errors less than 1% of the time.

## Segments
One model for everyone misleads when shoppers disagree. If half are loyal to Acme and half to Bolt, it gives Bolt about a third of a market that has two Acme offers, when the truth is half. A split finds such camps from the choices, and fits a model to each. This goes on from the example above, whose 30 panelists are too few for most counts, since a segment needs 10 members.

```sh
# Split the panel each way, and choose the count with the lowest bic.
for count in 2 3 4 5; do
  call $ann $study/segments "{\"count\": $count}" | jq -c '{bic, pooled_bic, error}'
done

# Read that split's scores, see who is in each segment, and predict from it.
call $ann $study/segments '{"count": 2}' | jq .segments
call $ann "$study/panelists?segments=2" | jq
call $ann $study/predictions '{"segments": 2, "offers": [
  {"delivery": "free", "warranty": "1 year", "price": "$40"},
  {"delivery": "paid", "warranty": "5 years", "price": "$40"}
]}' | jq
```

**Splitting.** Each segment has its `number`, its count of `members`, its `size` as a fraction of `used`, and `features` as in the results. The largest is first, and of equal ones, the one whose member is first in the list of panelists. A response's *match* with a segment is the segment's size, times the chance of the response's fitted choices under its scores. Each response is in the segment that it matches best, and `log_likelihood` adds up the log of each response's total match. A count's outcome, whether a split or `segment_too_small`, is final until the study is deleted.

**Choosing a count.** `bic` is −2 × `log_likelihood` + (count × (L − F + 1) − 1) × ln(`used`), for F features with L levels in all, and lower is better. `pooled_bic` is the same for the study's one model. Even a panel that agrees may be split into segments that look different, so if `pooled_bic` is the lowest, predict without `segments`.

**Predicting.** Each offer's `by_segment` is its share in each segment, and its `share` is their average, weighted by size. Its `standard_error` covers both the segments' scores and their sizes. If some segment was never shown a level, `level_not_shown` names the segment. Neither a prediction nor the list starts a split or waits for one: without a finished split of that count, they get 409 `not_segmented`.

- **A better split may exist.** The search tries 16 to 40 starts, and keeps the likeliest split whose segments are large enough. So `segment_too_small` only means that it found none, and it can miss clear camps of about 10 in a large panel.
- **Camps that overlap get wrong sizes and exaggerated scores,** and nothing in the reply warns of it. Each person goes wholly to one segment, so a small one keeps just its keenest members. In eight simulated panels with 10 sets of 3, 1,000 people scored two brands 0.5 and −0.5, and 500 the reverse. The smaller segment had 192 to 364 members, and its −0.5 came out as −0.75 to −1.11, give or take about 0.04, though `bic` clearly favored the split. With scores of 1 and −1, the sizes and scores were right.
- **Where camps may overlap, rely on `share`, and not on `by_segment`.** In those panels, a share within a segment was off by up to 30 points. The errors mostly cancel, so over 4,000 markets the overall share was off by 0.6 points on average, and 3.4 at worst, which was about four standard errors.
- **Standard errors take the membership as given.** They leave out the doubt about who belongs where, so they're too small if segments overlap.

## What an analyst can learn about a panelist
No route shows anyone's choices, even after closing, but there are three gaps.
- **Analysts are trusted with their panelists' tokens.**
- **A tiny panel's results can give its choices away.** There's no minimum panel, and with one used response, predictions can show all that the person chose.
- **A segment reveals its members' tastes.** The list says who is in it, and its scores say what they like. Segments of two splits may differ by only a few people, and comparing them tells more about those few.

## Data from earlier releases
- A study that has opened goes on as it did. If it has tied features, their scores and importance can't be trusted, and only their large standard errors show it.
- A study that opened before the repeated set was left out still fits the first answer to it, so with the check on its tastes are exaggerated. A true share of 14.2% came out as 12.9% with 8 sets, and 8.3% with 2.
- A draft gets today's rules when it's opened. So it's refused if it has tied features or lookalike names, and can still be edited.
- A study or a draft that was saved with an invisible name still opens and works.

## Working on the code
NOTES.md has the rules, and AGENTS.md says where things are. .ci/run runs the proofs, the tests and the scripts in test/, which send the largest designs through the built server. The scripts in slow/ do so with 5,000 panelists, and take minutes.
