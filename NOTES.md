# Notes

## Open questions
None.

## What must always hold
1. My sheet has exactly as many runs as I asked for, counting those that I've done, and each of
   those is on it just as I gave it.
2. I'm never asked to run a setting that I didn't offer, or a combination that I forbade. A sum of
   the listed numbers that's exactly on my limit, as I'd work it out on paper, is allowed, and one
   that's past it by more than 1e-14 of the terms' sizes added together never is.
3. I never have to change a hard-to-change factor inside a block.
4. An exchange is accepted only if it improves the score. A start may first be prepared by a
   stand-in score, but from then on, each exchange has to improve my study's own, which counts
   the effects that I suspect.
5. If my runs are too few to estimate my effects, I get no sheet, and I'm told how many I need. If I
   then ask for that many, I'm not told so again, up to 2,000 required coefficients. Suspecting an
   effect never makes my runs or blocks too few.
6. The precision, efficiency, leaks and standard errors that I'm told are those of the sheet that
   I'm given.
7. Guarding against suspected effects never takes my sheet below the least efficiency that I set,
   allowing 1e-9 for rounding.
8. My sheet never scores less than the plain sheet would, which is the one that I'd get with
   nothing suspected. More starts may lower my score only by changing the plain sheet.
9. My sheet has at least as many center runs as I asked for.
10. If rules leave my blend plenty of allowed runs, I get a sheet.
11. No two columns of my sheet share a name, and no two coefficients do.

## Other rules
Effects and levels:
- An effect that's asked for twice is estimated once. A factor in no effect, required or
  suspected, is set at random.
- A sheet may have exactly as many runs as coefficients, which leaves none to estimate the noise.
- The limit of 1e-11, at which the other effects explain one, counts the blocks' shifts. So a
  completed run far outside its range can reach it, and so can an effect that's seen only faintly
  between blocks of a huge variance.
- A suspected coefficient has no standard error if requiring its effect would take any coefficient
  past that limit. The limit never refuses a study for an effect that's only suspected.
- A range's inner level that's only rounding error away from a 14-digit decimal is that decimal, so
  0.3 is exactly 0.3. Others keep all their digits, so a third of 1 is `1.0 / 3.0`.

Refusals:
- "Too few runs" is said before any fault in the rules or blocks, but after the refusal for more
  than 2,000 suspected coefficients.
- A size or a least efficiency that's out of bounds is refused even if it would have no effect, as
  when the suspected effect is also required.
- A completed run is refused if it has a label that its factor doesn't, or if it's so far out of
  range that a required or suspected effect overflows.
- `:equals` with a setting that its factor doesn't have is refused, since it would forbid nothing.

Rules:
- A rule with no conditions forbids every run.
- The last tenth of a sum's margin is kept back for rounding, so a sum there may be forbidden.

Blocks:
- Hard-to-change factors need blocks: at least one for the intercept, and one for each coefficient
  that involves only hard factors.
- Completed runs that change a hard factor inside a block are refused. So is a started block that
  can only be finished with forbidden runs. Ending it early, with `:sizes`, gets past both.
- The random order keeps each block together, and only swaps blocks of the same size.
- One sharing of center runs is more even than another if more blocks have one, counting completed
  runs, or else more have two, and so on. Among those that are equally even, the score decides, and
  then chance. Only the center runs that were asked for are shared evenly, and any more go where
  they score best.

The search:
- Settings that rules tie together may change together. Once single changes stop helping, a
  forbidden one is also tried with the settings that are tied to it drawn again. Under a limit on a
  sum, a few of those are moved just far enough instead, and only a sample of the levels is tried.
- Three kinds of start are prepared by a stand-in score: one that's singular, and so has no score;
  one whose `block_variance` is above 100, which is taken as 100; and one with suspected effects,
  which may fall short of the least efficiency at a price. If it ends short, it's left out.
- A start that reaches `max_dead_ends` is left out, and so is a draw in the search for weak spots.
  A study is only refused for it if that leaves no sheet, or no weak spot when some are wanted.
- Only local peaks are listed as weak spots, so there may be fewer than were asked for.
