# Notes

## Open questions
- SPEC.md doesn't say how blocks enter the score. Here each block adds a random shift of its own, as
  in the usual split-plot model, whose variance is by default that of one run's noise.
- SPEC.md doesn't say whether a block that's partly done may be carried on. Here it is: completed
  runs fill the sheet from the top, and the rest of their block keeps their hard-to-change settings.
- SPEC.md says that one setting changes at a time, but rules can tie settings so that none can
  change alone. So once single changes stop helping, a forbidden one is also tried with the settings
  that are tied to it drawn again. Without that, some studies that have a sheet would be refused.
- SPEC.md sets no limit on the variance between blocks. Here one above 1e9 is refused, since
  rounding would soon swamp what a comparison between blocks is worth.
- SPEC.md says that an exchange has to improve the score. Here two kinds of start are first prepared
  by a stand-in score: one that's singular, and so has none, and one whose `block_variance` is above
  100, which is taken as 100. Without that, tight studies would be refused or get a poor sheet.
- SPEC.md doesn't say when an effect is too faint to estimate. Here it's when the others explain it
  to all but 1e-11, with the blocks' shifts counted. That can refuse a study that has a sheet in
  exact arithmetic: a quadratic with a completed run about a thousand times outside its range, a
  quintic over doses from 1 to 100,000, or an effect that's only seen faintly between blocks of a
  huge variance. Accepting those would take a QR factoring and columns that are recoded to suit.
- SPEC.md doesn't say how many weak spots have to be right. Here a scan vouches for the first, and
  the rest come from a search. Climbing from every combination would vouch for all, but would make
  that part up to twenty times as slow.

## What must always hold
1. My sheet has exactly as many runs as I asked for, counting those that I've done.
2. Every run that I've done is on the sheet, just as I gave it.
3. I'm never asked to run a setting that I didn't offer, or a combination that I forbade, unless
   it's past a sum's limit by at most 1e-14 of the terms' sizes added together.
4. I never have to change a hard-to-change factor inside a block.
5. An exchange is accepted only if it improves the score.
6. If my runs are too few to estimate my effects, I'm told so, and get no sheet.
7. The precision that I'm told is that of the sheet that I'm given.
8. A sum that's exactly on my limit, as I'd work it out on paper, doesn't count as past it.

## Other rules
- Too few runs also means too few once the completed ones are counted for what they tell: three
  copies of one run settle only one coefficient. The number in a refusal is a lower bound.
- A sheet may have exactly as many runs as coefficients, which leaves none to estimate the noise.
- Hard-to-change factors need blocks: at least one for the intercept, and one for each coefficient
  that involves only hard factors.
- Completed runs that change a hard factor inside a block are refused. So is a started block that
  can only be finished with forbidden runs. Ending it early, with `:sizes`, gets past both.
- A completed run's label has to be one of its factor's labels.
- `:equals` with a setting that its factor doesn't have is refused, since it would forbid nothing.
- The last tenth of a sum's margin is kept back for rounding, so a sum there may be forbidden.
- A rule with no conditions forbids every run.
- A start that reaches `max_dead_ends` is left out, and so is a draw in the search for weak spots.
  A study is only refused for it if that leaves no sheet, or no weak spot when some are wanted.
- A range's inner level that's only rounding error away from a 14-digit decimal is that decimal, so
  0.3 is exactly 0.3. Others keep all their digits, so a third of 1 is `1.0 / 3.0`.
- The random order keeps each block together, and only swaps blocks of the same size.
- An effect that's asked for twice is estimated once. A factor in no effect is set at random.
- Each weak spot is a local peak: no allowed change to one of its settings is weaker. So there may
  be fewer than were asked for.
