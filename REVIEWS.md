# Reviews

## 2027-01-09, after center runs (e8b9649)
**No bug found.** Everything below went through an optimized build of a throwaway caller.

### What I tried
- The ticket's eight cases, and the README's figures for six knobs.
- 6,000 random studies that mix center runs, uneven blocks, hard factors, rules, completed runs and
  suspected effects. Each sheet's rules and figures were checked against a model written apart from
  the package. One sheet, at a block variance of 1e9, was too near singular for that model.
- 5,000 more with 200 starts and with 2,000, and again with part of the sheet completed, or with one
  center run fewer. None was refused or shared less evenly where another try had done better.
- 2,500 split plots of up to 16 uneven blocks, against the most even sharing by a count of ranks.
  All matched, and five were rightly refused.
- 4,000 studies without center runs gave the same output as before the ticket. 1,000 gave the same
  on one core as on four. Over 1,800 seeds, center runs fell evenly on all 18 places.
- Factorials and split plots with no run to spare (up to 128 runs), sheets of 5,000 runs, no factors,
  2^56 center runs, minus zero, 2,000 and 2,001 suspected coefficients, and odd labels in the CSV.

### Known gaps that could hurt a user, for the owner to decide
1. **One center run for each block costs a hard factor most of its precision, and the design gives
   no warning.** This is the open question in NOTES.md. Take six knobs, one of them hard, in 2,000
   runs and 20 blocks. With 200 center runs, 19 blocks hold it at 0, and its standard error goes
   from 0.225 to 1.031, though two blocks could hold them all. With one hard knob alone, in four
   blocks of four, asking for 4 center runs gives 12, and the knob is never run at one of its ends.
   Should evenness give way to the score there?
2. **The limit of 2,000 suspected coefficients allows about 3 GB, not 1.** All the pairs of 63
   switches in 70 runs took 2,900 MB and five minutes with 64 starts. The 950 MB in the README is for
   four starts, and the default is 200. Is that the bound that you meant?
3. **Giving up blocks is slow.** Take 14 knobs, six of them hard, with pairs and squares, in 40
   blocks of five. They take 7 s with no center runs, and 55 s with 40.
4. **The number in "too few runs" can itself be too few.** Take six knobs with 2 center runs asked
   for and 3 completed. Six runs are told "at least 8", and eight are then told "at least 9".
   NOTES.md calls it a lower bound, but the ticket says that it allows for repeats.
5. **The CSV changes some labels.** "+", "-" and "-20C" come out as `'+`, `'-` and `'-20C`, so that a
   spreadsheet won't run them. A script that reads the file sees the `'`. Only the comment on
   `Design.csv` says so.

I also saw the gaps that the README states and the owner has accepted. Doses from 0.001 to 10 are
refused for a fourth power. A rule on the difference of two times in microseconds lets through a
run that's 10 past its limit. And a searched first weak spot fell 2% short in one of 12 mixtures,
which had 101 levels and only 20 starts.

## 2027-01-09, a second look (e12446f)
**One bug found.** Everything below went through an optimized build of a throwaway caller, on four
cores, with the default options unless it says otherwise.

### Bug: an ordinary blend with two limits is refused, or takes minutes
**Input.** A feed has eight ingredients, each `Factor.range(name, 0.0, 100.0, count: 101)`:

| | corn | wheat | barley | oats | bran | soy | fish | pea |
|-|-|-|-|-|-|-|-|-|
| protein | 8 | 12 | 11 | 11 | 15 | 46 | 62 | 22 |
| cost | 20 | 23 | 19 | 21 | 15 | 45 | 140 | 30 |

The effects are `:term([name])` for each but corn, and `runs` is 40. There are four rules, each with
one condition over all eight: `:sum_above` and `:sum_below` 100 with weights of 1, `:sum_below` 2200
with the protein weights, and `:sum_above` 3200 with the cost weights.

**The right answer** is a sheet, in seconds. Allowed runs aren't rare: one in 29 of the blends that
add up to 100 meets both limits, such as 70 of bran with 30 of soy. A plain exchange search in
Python, on one core, found an allowed sheet in 3 s, and the package scores that sheet 13.202.

**What it did.**

| Study | Time | Answer |
|-|-|-|
| As above, with seed 1, 2 or 3 | 35 to 37 s | "gave up looking for an allowed run: loosen the rules, or raise max_dead_ends" |
| With `max_dead_ends` at 1,000,000, as that advises | 17 minutes | A score of 13.009 |
| With 16 runs in place of 40 | 149 s | A score of 5.326, where the Python search reached 5.855 in 1 s |
| With `count: 21`, which allows only some of the same runs | 74 s | A score of 12.323 |

So asking for more runs, or offering more levels, turns a sheet into a refusal. The sheet of 16 runs
is 6% short in each coefficient's information, with no warning, where the README says about 1%.

NOTES.md does allow a refusal when every start reaches `max_dead_ends`, and the README warns that
tied factors are slow. I count this anyway, since `Options` describes that limit as being for rules
that "interlock like a puzzle", and here the only way past it takes minutes where seconds would do.

### What else I tried, without finding a bug
- 594 random sheets against exact fractions, with units from 1e-200 to 1e200, large offsets, hard
  factors, center runs, suspected cubic terms and block variances up to 1e9. Scores, precisions,
  weak spots and the suspects' figures all agreed within 4e-6, and each CSV read back exactly.
- Studies with a known best sheet. It found those of factorials of labels with no run to spare (up
  to 256 runs), a factorial's last missing runs, at most two of 16 switches on with all their pairs,
  and plain mixtures of up to 20 parts. It came within 1.2% for quadratic mixtures of up to 12
  parts, and for up to 12 times that have to rise.
- 5,000 ranges whose middle was given, as a decimal, in a completed run. Each counted as a center run.
- 50,000 completed runs (5 s), 689 rules (12 s), and six factors of 1,001 levels, two hard (28 s).
- Rules that can't be met, and a started block that can't be finished. All were refused within 30 s.
- The README's three programs, by way of `stet add`, and the largest and smallest seeds.

### Known gaps that could hurt a user, for the owner to decide
The five above still stand, since the code hasn't changed.

6. **A blend is slow even with one mild limit.** The feed in 16 runs takes 12 s with neither limit,
   and 222 s with just the one on protein, which half of all blends meet. One start reached the same
   score in 6 s. The README's timings don't lead a user to expect minutes for eight coefficients.
7. **Names can collide in the output.** A factor named "run", "block" or "status" can give the CSV
   two columns of that name, so a script that reads by name loses one. A factor named "a*b" shares
   its name in `precisions` with the product of a and b.
