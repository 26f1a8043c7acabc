# Notes

## Open questions
- **What does "sealed" cover?** Here a choice can't be changed once it's made, nothing is worked out from the choices until the study closes, and no route ever shows one panelist's choices. So there's no export of raw answers.
- **Does a level count as shown if only excluded panelists saw it?** Here it doesn't. Their choices aren't in the model, so it knows nothing about that level, and a prediction for it is refused.
- **May an analyst predict for a forbidden combination?** Here they may, since a competitor might sell it. Its share comes with a standard error, which is large when the choices can't tell its levels apart.

## Rules that must always hold
1. I'm never shown a forbidden combination, or the same offer twice in one set.
2. Once my study opens, nobody can change its features or its exclusion rules.
3. Once I've made a choice, nobody can change it, and nobody learns anything from it until the study closes.
4. Every response to my study is counted exactly once, as used or as excluded, and only the used ones shape the scores.
5. I'm never given a prediction for a level that nobody was shown.
6. No other analyst can see or change my studies.
