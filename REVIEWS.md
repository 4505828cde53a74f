# Reviews

## 2027-01-09, after center runs (e8b9649)
**No bug found.** Everything below went through an optimized build of a throwaway caller.

### What I tried
- The ticket's eight cases, and the README's figures for six knobs.
- 6,000 random studies that mix center runs, uneven blocks, hard factors, rules, completed runs and
  suspected effects. Each sheet's rules and figures were checked against a model written apart from
  the package. One sheet, at a block variance of 1e9, was too near singular for that model.
- 5,000 more with 200 starts and with 2,000, and again with part of the sheet completed, or with one
  center run fewer. None was refused or shared less evenly where another try had done better.
- 2,500 split plots of up to 16 uneven blocks, against the most even sharing by a count of ranks.
  All matched, and five were rightly refused.
- 4,000 studies without center runs gave the same output as before the ticket. 1,000 gave the same
  on one core as on four. Over 1,800 seeds, center runs fell evenly on all 18 places.
- Factorials and split plots with no run to spare (up to 128 runs), sheets of 5,000 runs, no factors,
  2^56 center runs, minus zero, 2,000 and 2,001 suspected coefficients, and odd labels in the CSV.

### Known gaps that could hurt a user, for the owner to decide
1. **One center run for each block costs a hard factor most of its precision, and the design gives
   no warning.** This is the open question in NOTES.md. Take six knobs, one of them hard, in 2,000
   runs and 20 blocks. With 200 center runs, 19 blocks hold it at 0, and its standard error goes
   from 0.225 to 1.031, though two blocks could hold them all. With one hard knob alone, in four
   blocks of four, asking for 4 center runs gives 12, and the knob is never run at one of its ends.
   Should evenness give way to the score there?
2. **The limit of 2,000 suspected coefficients allows about 3 GB, not 1.** All the pairs of 63
   switches in 70 runs took 2,900 MB and five minutes with 64 starts. The 950 MB in the README is for
   four starts, and the default is 200. Is that the bound that you meant?
3. **Giving up blocks is slow.** Take 14 knobs, six of them hard, with pairs and squares, in 40
   blocks of five. They take 7 s with no center runs, and 55 s with 40.
4. **The number in "too few runs" can itself be too few.** Take six knobs with 2 center runs asked
   for and 3 completed. Six runs are told "at least 8", and eight are then told "at least 9".
   NOTES.md calls it a lower bound, but the ticket says that it allows for repeats.
5. **The CSV changes some labels.** "+", "-" and "-20C" come out as `'+`, `'-` and `'-20C`, so that a
   spreadsheet won't run them. A script that reads the file sees the `'`. Only the comment on
   `Design.csv` says so.

I also saw the gaps that the README states and the owner has accepted. Doses from 0.001 to 10 are
refused for a fourth power. A rule on the difference of two times in microseconds lets through a
run that's 10 past its limit. And a searched first weak spot fell 2% short in one of 12 mixtures,
which had 101 levels and only 20 starts.
