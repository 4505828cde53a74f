# Notes

## Open questions
- SPEC.md doesn't say how blocks enter the score. Here each block adds a random shift of its own, as
  in the usual split-plot model, whose variance is by default that of one run's noise.
- SPEC.md doesn't say whether a block that's partly done may be carried on. Here it is: completed
  runs fill the sheet from the top, and the rest of their block keeps their hard-to-change settings.

## What must always hold
1. My sheet has exactly as many runs as I asked for, counting those that I've done.
2. Every run that I've done is on the sheet, just as I gave it.
3. I'm never asked to run a forbidden combination, or a setting that I didn't offer.
4. I never have to change a hard-to-change factor inside a block.
5. An exchange is accepted only if it improves the score.
6. If my runs are too few to estimate my effects, I'm told so, and get no sheet.
7. The precision that I'm told is that of the sheet that I'm given.
