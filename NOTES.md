# Notes

## Open questions
None.

## What must always hold
1. My sheet has exactly as many runs as I asked for, counting those that I've done.
2. Every run that I've done is on the sheet, just as I gave it.
3. I'm never asked to run a setting that I didn't offer, or a combination that I forbade, unless
   it's past a sum's limit by at most 1e-14 of the terms' sizes added together.
4. I never have to change a hard-to-change factor inside a block.
5. An exchange is accepted only if it improves the score. A start may first be prepared by a
   stand-in score, but from then on, each exchange has to improve my study's own, which counts
   the effects that I suspect.
6. If my runs are too few to estimate my effects, I'm told so, and get no sheet.
7. The precision that I'm told is that of the sheet that I'm given.
8. A sum that's exactly on my limit, as I'd work it out on paper, doesn't count as past it.
9. Guarding against suspected effects never takes my sheet below the least efficiency that I set,
   allowing 1e-9 for rounding.
10. Suspecting an effect never makes my runs or blocks too few.
11. The efficiency, leaks and standard errors that I'm told are those of the sheet that I'm given.
12. My sheet never scores less than the plain sheet would, which is the one that I'd get with
    nothing suspected. More starts may lower my score only by changing the plain sheet.
13. My sheet has at least as many center runs as I asked for.
14. If I ask for no center runs and have no rule on a sum, a study with at most 2,000 suspected
    coefficients gets the same design as it did before center runs could be asked for. Only rule 17
    outranks this, by renaming the sheet's own columns or refusing the study.
15. If rules leave my blend plenty of allowed runs, I get a sheet, and none of its new runs is
    forbidden.
16. If I ask for the number of runs that I was told I need, I'm not told again that they're too few,
    up to 2,000 required coefficients.
17. No two columns of my sheet share a name, and no two coefficients do.

## Other rules
- Each block adds a random shift of its own, as in the usual split-plot model. Its variance is 1 by
  default, which is that of one run's noise.
- A `block_variance` above 1e9 is refused, since rounding would swamp comparisons between blocks.
- A block that's partly done is carried on: completed runs fill the sheet from the top, and the rest
  of their block keeps their hard-to-change settings.
- Settings that rules tie together may change together. Once single changes stop helping, a
  forbidden one is also tried with the settings that are tied to it drawn again. Under a limit on a
  sum, a few of those are moved just far enough instead, and only a sample of the levels is tried.
- Three kinds of start are prepared by a stand-in score: one that's singular, and so has no score;
  one whose `block_variance` is above 100, which is taken as 100; and one with suspected effects,
  which may fall short of the least efficiency at a price. If it ends short, it's left out.
- Only the first weak spot has to be exact. A scan vouches for it, and the rest come from a search.
- An effect that the others explain to all but 1e-11, with the blocks' shifts counted, is refused,
  even if the study has a sheet in exact arithmetic. Bunched levels can do that, and so can a
  completed run far outside its range, or an effect seen only faintly between blocks of a huge
  variance.
- Too few runs also means too few once the completed ones are counted for what they tell: three
  copies of one run settle only one coefficient. It's said before any fault in the rules or blocks.
- A sheet may have exactly as many runs as coefficients, which leaves none to estimate the noise.
- Hard-to-change factors need blocks: at least one for the intercept, and one for each coefficient
  that involves only hard factors.
- Completed runs that change a hard factor inside a block are refused. So is a started block that
  can only be finished with forbidden runs. Ending it early, with `:sizes`, gets past both.
- A completed run's label has to be one of its factor's labels.
- `:equals` with a setting that its factor doesn't have is refused, since it would forbid nothing.
- The last tenth of a sum's margin is kept back for rounding, so a sum there may be forbidden.
- A rule with no conditions forbids every run.
- A start that reaches `max_dead_ends` is left out, and so is a draw in the search for weak spots.
  A study is only refused for it if that leaves no sheet, or no weak spot when some are wanted.
- A range's inner level that's only rounding error away from a 14-digit decimal is that decimal, so
  0.3 is exactly 0.3. Others keep all their digits, so a third of 1 is `1.0 / 3.0`.
- A range's levels stay as they are, and sums go by the listed numbers, in rules 3 and 8 too. From
  -4.6 to 9.3 in 4 levels, 1/30 is listed as 0.033333333333333805, so 30 times it is above 1.
- The random order keeps each block together, and only swaps blocks of the same size.
- An effect that's asked for twice is estimated once. A factor in no effect, required or
  suspected, is set at random.
- A size or a least efficiency that's out of bounds is refused even if it would have no effect, as
  when the suspected effect is also required.
- A suspected coefficient has no standard error if requiring its effect would leave any coefficient
  explained to all but 1e-11. That limit never refuses a study for an effect that's only suspected.
- A completed run is refused if it's so far out of range that a suspected effect overflows, as it is
  for a required one.
- Each weak spot is a local peak: no allowed change to one of its settings is weaker. So there may
  be fewer than were asked for.
- A study with more than 2,000 suspected coefficients is refused at once, before its runs are
  counted. An effect that's also required doesn't count toward that.
- With any hard-to-change factor, evenness counts for neither the plain sheet nor the guarded one.
  With none, new center runs go first to the blocks that have the fewest, counting completed ones.
  One sharing is more even than another if more blocks have a center run, or else more have two, and
  so on. Among those that are equally even, the score decides, and then chance.
- Only the center runs that were asked for are shared evenly. Any more go where they score best.
- A started block takes no center run unless its hard-to-change factors are at their center.
- A forbidden center run is only refused if a new one is needed. Completed ones count regardless.
