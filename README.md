# Product Choice Study

An HTTP service that asks panelists to choose between invented offers, and then works out from their sealed choices how much each feature matters. An analyst lists features and their levels. Each panelist gets their own balanced sets of offers, with one set repeated to check attention. When the study closes, the service fits a multinomial logit model, and can then predict the shares of competing offers.

    stet build
    tmp/main

It listens on http://127.0.0.1:8080 and keeps its data in data/. HOST, PORT and DATA change those.

## A study from start to finish
This needs curl and jq.

```sh
# call TOKEN PATH [BODY] sends a GET, or a POST if there's a body.
call() {
  curl -s "127.0.0.1:8080$2" -H "Authorization: Bearer $1" ${3:+--json} ${3:+"$3"}
}

ann=$(curl -s 127.0.0.1:8080/join --json '{"name": "ann", "password": "a long password"}' | jq -r .token)
study=/studies/$(call $ann /studies '{
  "title": "Kettles",
  "features": [
    {"name": "delivery", "levels": ["free", "paid"]},
    {"name": "warranty", "levels": ["1 year", "2 years", "5 years"]},
    {"name": "price", "levels": ["$30", "$40", "$50"]}
  ],
  "forbidden": [{"warranty": "5 years", "price": "$30"}],
  "offers_per_set": 3,
  "sets": 8,
  "exclusions": {"failed_attention": true, "min_seconds": 0}
}' | jq -r .id)
call $ann $study/open '{}'

# A panelist who takes the longest warranty each time. They see 9 sets, counting the repeat.
pat=$(call $ann $study/panelists '{"label": "pat"}' | jq -r .token)
survey=$(call $pat /survey/start '{}')
for set in 1 2 3 4 5 6 7 8 9; do
  offer=$(echo "$survey" | jq '.set.offers | to_entries | max_by([.value.warranty, .value]).key + 1')
  survey=$(call $pat /survey/choices "{\"set\": $set, \"offer\": $offer}")
done

call $ann $study/close '{}'
call $ann $study/results | jq
call $ann $study/predictions '{"offers": [
  {"delivery": "free", "warranty": "1 year", "price": "$40"},
  {"delivery": "paid", "warranty": "5 years", "price": "$40"}
]}' | jq
```

## Routes
Analysts get a bearer token from `POST /join` or `POST /login`, and leave by `POST /logout` or `DELETE /me`. A panelist's token comes with their invitation. A refusal has an `error` code and a `message`, and a `field` if one is at fault.

| Analyst | |
|-|-|
| `POST /studies` | Creates a draft. Only `title` and `features` are required. `forbidden` is empty by default, and the other defaults are as above |
| `GET /studies`, `GET /studies/:id` | Lists the analyst's studies, or shows one |
| `PUT /studies/:id` | Replaces a draft |
| `POST /studies/:id/open`, `POST /studies/:id/close` | Opens a draft, or closes an open study. Neither can be undone |
| `DELETE /studies/:id` | Deletes a study that isn't open, with all of its responses |
| `POST /studies/:id/panelists` | Invites a panelist to an open study, and shows their token once |
| `GET /studies/:id/panelists` | Lists each panelist's `progress`, and after closing their `verdict`. It takes `limit`, and `from` with the last page's `next` |
| `GET /studies/:id/results` | Counts the used and excluded responses, and gives each level's score and each feature's importance |
| `POST /studies/:id/predictions` | Gives the shares of 2 to 100 offers, or 422 `level_not_shown` |

| Panelist | |
|-|-|
| `POST /survey/start` | Starts their clock, and shows the next set |
| `GET /survey` | Shows where they are |
| `POST /survey/choices` | Seals their choice, and shows the next set. Sets and offers count from 1 |

A study has up to 12 features of 2 to 15 levels, 1,000 forbidden combinations, 2 to 30 sets of 2 to 6 offers, and 5,000 panelists. An analyst can keep 100 studies and 50,000 panelists. The largest study takes about 7 seconds and 200 MB to fit. Results and predictions wait up to 20 seconds for a fit, and then answer 409 `fitting`.

## Reading the results
- A response is excluded if it's `incomplete`, if it `failed_attention` by choosing different offers from the repeated set, or if it was `too_fast`, taking less than `min_seconds` from its start to its last choice. Only the first can't be turned off.
- A feature's scores add up to 0. An offer's share is in proportion to e raised to the sum of its levels' scores.
- A feature's importance is the range of its scores, as a fraction of all the features' ranges.
- Each score has a weak prior (normal, with a standard deviation of 5), so a level that always wins still gets a finite one.
- The model pools the whole panel, and its standard errors treat every choice as independent. They're too small if panelists' tastes differ a lot.

## What's checked
**Proved**
- No route or job changes a study once it has opened, exclusion rules included, except to close or delete it. Only its analyst can do either.
- A choice is only added by its panelist, while the study is open. It's never changed, and is only removed along with its study.
- Only one function reads choices out, no route calls it directly, and it gives nothing for a study that hasn't closed.
- A response is used exactly when it's finished and breaks none of the study's rules, and nobody is excluded for a reason that isn't true of them. The analysis counts each response that it's given as used or excluded, and gives the model just the used ones. Collecting the responses and timing them is only tested.
- A prediction is refused if one of its levels has a count of no showings, and a level has that count exactly when no offer in the fit had it. Turning responses into the fit's offers, and names into levels, is only tested.

**Checked at run time**
- Every questionnaire is checked when it's built and again when it's saved. It's proved that one that passes has no forbidden combination, and no two identical offers in a set. Showing the saved sets by name is only tested.
- Results are saved only once, and only if they count every stored response.

**Only tested**
- That levels, pairs of levels and positions are balanced, and that exactly one set is repeated.
- That a design is accepted exactly when it can be carried out, against a list of all its offers.
- The scores, shares and standard errors, against textbook cases and simulated panels with known tastes.
- That analysts can't see each other's studies, and that races, crashes and a failing disk lose no accepted choice.

test/largest_study.py runs the largest design through the built server, and slow/largest_panel.sh does so with 5,000 panelists.
