# doptimal
This Stet package helps you plan an experiment when you can only afford a few runs. You describe the
factors that you can set, the effects that you want to estimate, any forbidden settings and the runs
that you've already done. It returns a run sheet, which lists the settings for each run. It also
tells you how precise each estimate will be, and where predictions will be weakest.

It starts from many random sheets, and changes one setting at a time to raise the determinant that
measures a sheet's information. This method is called D-optimal coordinate exchange. You get the
best sheet that it finds, which isn't always the best there is.

## Planning a sheet
Add the package to your project with `stet add PATH/TO/THIS/FOLDER lab/doptimal`. Then describe your
experiment as a `Study`, and pass that to `plan`.

This study has eight runs, and one of them is done. Acrylic can't take more than 180 degrees. The
heat is slow to change, so the runs are made in blocks of two at the same heat.

```stet
import lab/doptimal { Factor, Study }

fn main() {
  study = Study {
    factors: [
      Factor.range("heat", 150.0, 200.0, count: 3),
      Factor.numbers("minutes", [10.0, 20.0, 40.0]),
      Factor.labels("resin", ["epoxy", "acrylic"]),
    ],
    effects: [:main_effects, :term(["heat", "minutes"])],
    runs: 8,
    forbidden: [[:equals("resin", :label("acrylic")), :above("heat", 180.0)]],
    completed: [[:number(160.0), :number(20.0), :label("epoxy")]],
    blocks: :of_size(2),
    hard_to_change: ["heat"],
  }

  design = doptimal.plan(study)
  Console.print("{design}")  // Or design.csv(), for just the sheet.
}
```

It prints this:

```
Run sheet (score 6.945)
run  block  heat  minutes  resin    status
1    1      160   20       epoxy    done
2    1      160   40       acrylic  new
3    2      150   10       epoxy    new
4    2      150   40       acrylic  new
5    3      150   40       epoxy    new
6    3      150   10       acrylic  new
7    4      200   10       epoxy    new
8    4      200   40       epoxy    new

Precision, in units of one run's noise
effect        std error
intercept     0.709
heat          0.773
minutes       0.418
resin[epoxy]  0.418
heat*minutes  0.431

Weakest predictions
heat  minutes  resin    std error
200   10       epoxy    1.399
175   10       acrylic  1.061
```

- **The run sheet** says what to do. Make the new runs in the order shown, which is already random.
  Run 2 stays at 160 because it finishes the block that run 1 started. A higher score means a more
  informative sheet for the same study.
- **The precision** is the standard error that each coefficient will have. Multiply it by the
  standard deviation of one run's noise. If repeated runs scatter by 2, you'll know the coefficient
  of minutes to about 0.84. Heat is less precise, since it only changes between blocks.
- **The weakest predictions** are the allowed settings where the fitted model will be least certain,
  in the same unit. Here the worst is epoxy at 200 degrees for 10 minutes.

A number's coefficient is the change in the result over half of its range. A label's is its
difference from the mean of the labels. The last label has none, since it's minus the sum of the
others.

demo/main.stet is a larger example, which plans eighteen loaves with six knobs. Build it with
`stet build demo/main.stet`.

### What goes in
| In a Study | What it means |
|-|-|
| `factors` | These give the settings that a new run may use. Make each with `Factor.range`, `Factor.numbers` or `Factor.labels`. |
| `effects` | These are estimated along with the intercept. The default is `:main_effects`. Add `:interactions` for every pair, `:squares` for every factor with three or more numbers, or `:term(names)` for one product. Repeat a name for a power. |
| `runs` | This is the size of the whole sheet, counting the completed runs. |
| `forbidden` | These are rules. A run is forbidden if it meets all the conditions of any one. The conditions are `:equals(name, setting)`; `:above`, `:below`, `:at_least` and `:at_most(name, number)`; and `:sum_above` and `:sum_below([(name, weight), …], limit)`. |
| `completed` | These runs are already done, and list their settings in the factors' order. They head the sheet, even if they're now forbidden or their numbers aren't among the levels. |
| `blocks` | This is `:unblocked` (the default), `:of_size(n)` or `:sizes([…])`. Blocks cover the whole sheet in order, and each is taken to add a random shift of its own to its runs. |
| `hard_to_change` | These factors stay constant within a block. If completed runs have started a block, the rest of it keeps their settings for these. |
| `block_variance` | This is the variance of a block's shift, over that of a run's noise. It's 1 by default. At 1e9, blocks are as good as fixed effects, and more than that is refused. |
| `center_runs` | At least this many of the runs have every factor at its center. It's 0 by default. See "Center runs". |
| `suspected` | These effects are guarded against without being required. See "Effects that you only suspect". |
| `least_efficiency` | Guarding leaves at least this `efficiency`, from 0 to 1. It's 0.8 by default. |

`plan` also takes an `Options` as an optional second argument. The same study and options always
give the same design.

| In the Options | What it means |
|-|-|
| `starts` | The search climbs from this many random sheets. It's 200 by default. |
| `seed` | Another seed gives other random sheets, and another run order. It's 1 by default. |
| `weak_spots` | At most this many weak spots are listed. It's 5 by default. |
| `max_scan` | With at most this many combinations of settings, every one is tried in looking for the weakest. It's 100,000 by default. |
| `max_dead_ends` | The search for one allowed run gives up after this many dead ends. It's 100,000 by default. |

### What comes out
| In a Design | What it means |
|-|-|
| `runs` | Each run has its `settings`, `block` and `is_completed`. New runs come in a random order, within their blocks. |
| `precisions` | Each coefficient has its `standard_error`, in units of one run's noise. |
| `weak_spots` | These are the allowed settings where the predicted mean has the largest `standard_error`. If `is_weakest_exact` is true, the first is the weakest of all. The rest always come from a search that may have missed a worse one. |
| `score` | This is the logarithm of the determinant, with any suspected effects counted. To score a sheet of your own, give all of it as `completed`. |
| `efficiency` | This is the determinant for the required effects over the plain sheet's, to the power of one over their number of coefficients. The plain sheet is the one that you'd get with nothing suspected. |
| `suspects` | Each suspected coefficient has its `standard_error` and `leaks`. |

If a study can't have a sheet, `plan` fails with a `Refusal`, which prints as a sentence. That
happens if there are too few runs or blocks, if the rules leave no way to estimate an effect, if the
center runs can't be had, or if the study has a mistake such as a misspelled name.

## Blends
In a blend, the ingredients add up to a fixed total. State that as two rules, which forbid a sum
above the total and a sum below it. Then leave one ingredient out of the effects. The others
determine its amount, so a study that asks for all of them is refused.

```stet
import lab/doptimal { Factor, Study }

fn main() {
  names: List<Text> = ["corn", "wheat", "soy"]
  total = names.map(name => (name, 1.0))
  study = Study {
    factors: names.map(name => Factor.range(name, 0.0, 100.0, count: 21)),
    effects: [:term(["wheat"]), :term(["soy"])],
    runs: 4,
    forbidden: [[:sum_above(total, 100.0)], [:sum_below(total, 100.0)], [:above("soy", 40.0)]],
  }

  Console.print(doptimal.plan(study).csv())
}
```

The third rule keeps the soy to at most 40. The sheet has the four corners of what's allowed:

```
run,corn,wheat,soy,status
1,100,0,0,new
2,0,100,0,new
3,0,60,40,new
4,60,0,40,new
```

Corn is left out, so each coefficient is the effect of using that ingredient in place of corn. To
limit something like cost or protein, add a rule on a sum with those as its weights. Limits that
conflict are refused at once, and so is a total that the levels can't add up to.

## Center runs
The best sheet for straight-line effects keeps to the ends of each range. To see curvature, and to
measure your noise from repeats, ask for some runs in the middle:

```stet
import lab/doptimal { Factor, Study }

fn main() {
  names: List<Text> = ["heat", "time", "speed", "load", "flow", "gap"]
  study = Study {
    factors: names.map(name => Factor.numbers(name, [-1.0, 0.0, 1.0])),
    runs: 18,
    center_runs: 2,
  }

  Console.print("{doptimal.plan(study)}")
}
```

Two of the 18 runs are then all 0, in random places, and the other 16 are chosen around them.
The score is 19.526, and each knob's standard error is 0.250.

In a center run, a factor with numbers is at its middle level by size, or the lower of the middle
two. A factor with labels takes its first. **A two-level knob needs a third level to have a true
middle.** Without one, its center is just its low setting.
- A completed run with exactly those settings counts as one. The sheet may have more than you asked
  for, if that scores best.
- Every figure counts them, and the plain sheet has them too, so they don't lower `efficiency`.
- They settle only one coefficient between them, so six knobs with three center runs need nine runs.
- With blocks and no hard-to-change factor, they're shared as evenly as the blocks' sizes and the
  completed runs allow. Any block may get an extra one.
- A block with a center run has its hard-to-change factors at their center throughout. So with any
  such factor, the center runs go wherever the sheet scores best, which is often in a few blocks.
  Placing them is then a search, which may fall slightly short of the best placing.

The study is refused if it needs a new center run and the rules forbid that, if a block that was
started off center leaves too little room, or if too few blocks are left to vary the hard factors.
A blend's rules forbid a center run unless its middle levels happen to add up to its total.

## Effects that you only suspect
Six two-level knobs need 22 runs to estimate all their pairs. If you only have 18, require the main
effects and suspect the pairs, so that the spare runs go to guarding against them:

```stet
import lab/doptimal { Factor, Study, Suspicion }

fn main() {
  names: List<Text> = ["heat", "time", "speed", "load", "flow", "gap"]
  study = Study {
    factors: names.map(name => Factor.numbers(name, [-1.0, 1.0])),
    runs: 18,
    suspected: [Suspicion { effect: :interactions, size: 1.0 }],
  }

  Console.print("{doptimal.plan(study)}")
}
```

The printed design then ends with a table that begins like this:

```
Suspected effects (efficiency 0.971)
effect      std error  leaks into  leak
heat*time   0.253      speed       0.250
heat*speed  0.271      time        0.250
heat*load   0.253      speed       0.250
```

For 3% of efficiency, no pair biases a main effect by more than 0.28 of its own size. On a plain
sheet, the worst is typically from 0.45 to 0.83.
- The standard error is what you'd get by requiring that whole effect, and no other. It's none, and
  prints as a dash, if this sheet couldn't then estimate the effect.
- A leak is how far a required estimate would be off if the suspected coefficient were really 1.
  `leaks` has one for each precision. The table shows the largest outside the intercept, or dashes
  if none is above 0.0005.

Both count the blocks' shifts, and neither uses the sizes. Precisions and weak spots are still those
of the required effects alone, and only required effects count toward too few runs or blocks. An
effect that's also required is only required, and one that's suspected twice takes the larger size.

**Choosing a size.** It's how large you expect the effect's coefficients to be, over the standard
deviation of one run's noise, from 0.01 to 100. If runs scatter by 2 and a pair might shift the
result by 1 either way, it's 0.5. If you have no idea, start with 1.
- A small size mostly chooses among sheets that are equally efficient. At 0.1, the six knobs keep an
  efficiency of 1.000, and no pair leaks more than 0.091.
- A large size works to make the suspected effects estimable, as if they were required. That can
  cost efficiency, down to your `least_efficiency`, and needn't make the leaks smaller.

So try a few sizes, and compare their tables. Their scores aren't comparable, since the score adds
1/size² to each suspected coefficient's information. With labels, it adds that times the mean
products of the label codes, so their order doesn't matter.

The search looks for the best score among the sheets that reach `least_efficiency`, allowing 1e-9
for rounding. More starts only lower the score if they change the plain sheet. The efficiency can be
above 1, if this search happens on a better sheet for the required effects than the plain one did.

## Time and memory
These times are for four cores and the default options. The time is proportional to `starts`, and
more starts than cores take little more memory. The programs in bench/ measure both.
- Eighteen runs of six factors take about 10 ms, 96 runs for 66 coefficients take 1 s, and 240 runs
  for 211 coefficients take 10 s. Hard factors make it about three times as slow, and so does a
  limit on a sum.
- A blend of eight ingredients in 101 levels, with a fixed total and two limits, takes about 0.6 s
  in 16 runs and 1.5 s in 40. Four limits take twice as long, and 1,001 levels take four times as
  long. In trials with 4 to 12 ingredients, the sheet came within 0.5% of the best known in each
  coefficient's information.
- A blend with many rules on sums, mixed step sizes or either/or rules may take over 10 seconds.
- Where rules tie factors together without a sum, the time grows with the square of their levels, or
  faster.
- The time grows with the square or the cube of the number of coefficients, suspected ones included.
  With all pairs suspected, six switches take about 25 ms, 20 take 2.5 s, 30 take 16 s, and 40 take
  a minute and a half and 150 MB.
- A study with more than 2,000 suspected coefficients is refused at once, not counting those that
  are also required. All the pairs of 63 switches make 1,953. They take about 750 MB however many
  starts there are, and over a minute even with only four.

## What's proved, and what's only tested
The compiler proves these of every design that's returned, in the study's own words:
- The sheet has exactly the requested number of runs, and starts with all the completed ones,
  unchanged.
- No new run is forbidden. For a sum, the proof goes by the package's own addition of floats. That
  this keeps within the margin of 1e-14, and allows a sum that's on its limit, is only tested,
  against whole numbers, with up to 3000 terms.
- Each new run uses offered settings, except that a block that's been started keeps its hard ones.
- Each run has the block number that `blocks` gives it, and no two runs of a block differ in a
  hard-to-change factor.
- The sheet has at least as many center runs as were asked for, counting completed ones.
- `precisions` has an entry for each coefficient of the required effects and the intercept. Their
  names and order are only tested.
- The sheet has at least as many runs as those coefficients. That it has more where runs repeat, as
  center runs do, is only tested.
- Each weak spot has offered settings and isn't forbidden, with sums added in the same way.
- `efficiency` is at least `least_efficiency`, less 1e-9. That's checked on every call: a sheet that
  falls short gives way to the plain one.

The next rules are proved of the numbers as the package computes them. That those numbers are right
is only tested. That includes the use of your `block_variance`, and the shortcuts that work out what
one change would do to a score or a weak spot.
- The score, the efficiency, the precisions, the weak spots and the suspects' standard errors and
  leaks are worked out afresh from the runs on the sheet.
- With suspected effects, the search first finds a plain sheet by ignoring them. You get that sheet
  or one that scores more, with its efficiency measured against it. That's checked on every call.
  That you'd get the same plain sheet by suspecting nothing is only tested.
- The search only makes an exchange that it computes to be a gain. After each pass over the sheet,
  it checks the score afresh, and drops the pass unless that rose. While a start is being prepared,
  both go by a stand-in score, which NOTES.md describes.
- No allowed change to one setting makes a weak spot weaker by more than 1e-9 of its variance.
- If `is_weakest_exact` is true, no allowed combination at all is weaker than the first weak spot.

The proofs only cover calls that return a design, so they don't rule out a refusal, a panic or a
long wait. They assume that the helpers which the claims call return too.

Code apart from the search also checks every sheet, and panics if it finds a fault. It checks that
no new run is forbidden, has a setting that wasn't offered, or changes a hard factor from the run
before it in its block. The proofs above don't rely on this check, which is itself only tested.

The rest is only tested:
- `Factor.range` makes the right levels. The proofs start from those that a Factor lists.
- The model's columns and all the linear algebra are right. Random studies are compared with a slow
  textbook version, which checks each figure and each weak spot.
- The right effects count as suspected, at the right size, and suspecting one never makes the runs
  or blocks too few.
- The sheet is good. The textbook confirms that no single exchange would improve it, leaving aside
  those that change a center run, and other tests expect known optima, such as Hadamard matrices and
  the classical split-plot design. A small guarded study is compared with every sheet that it could
  have.
- Center runs are shared evenly among blocks, or with hard-to-change factors go where they score
  best. For that, 260 small studies are compared with every sheet that they could have.
- A blend with plenty of allowed runs gets a sheet, and a good one. Limits are only said to forbid
  every run if they do.
- A study isn't refused without cause. One is refused if it has enough runs by count but can't
  estimate an effect, or if it has more than 2,000 suspected coefficients.
- The number in "too few runs" is the same for any size that's too small, and is enough.
- The order of new runs is random, and a seed repeats its design.
- More starts never lower the score, unless they change the plain sheet of a study with suspected
  effects.
- The printed tables and the CSV are right, and no two columns or coefficients share a name.
- A few large studies keep within limits on time and memory. test/optimized.sh and the scripts in
  slow/ check those.

## Fine print
### Refusals
"Too few runs" gives the full number that the study needs, whatever you asked for, with completed
and center runs counted for what they tell. A model of more than 2,000 required coefficients,
counting the intercept, may get a rough number at once instead, and so be refused again at that
size.

An effect that the others explain to all but 1e-11 is refused too, with "found no sheet that can
tell … from the other effects". That needn't mean that the study is impossible, since levels that
are bunched at one end of their range can cause it. Give them on a scale that spreads them out:
doses of 0.001, 0.01, 0.1, 1 and 10 are refused for a curve up to the fourth power, but their
logarithms aren't. The effects are then those of the logarithm.

### Sums
A sum that's exactly on its limit is allowed, so 0.1 + 0.2 isn't above 0.3, and three thirds make 1.
To cover rounding, a sum may count as on its limit when it's past it by at most 1e-14 of its terms'
sizes added together, but never by more. For the difference of two times in milliseconds since 1970,
that's under 0.04 ms. If your settings have more digits, such as times in microseconds, subtract an
origin first.

A sum goes by the numbers that a factor lists. If an end of a `Factor.range` isn't whole, a small
fraction among its levels can be off by more than that margin, as 1/30 is in 4 levels from -4.6 to
9.3. If a sum has to land on such a level, list it with `Factor.numbers`, as `1.0 / 30.0`.

### Names and the CSV
Factors keep their names. If one is named "run", "block" or "status", the sheet's own column takes
"_" at its end until no factor has that name, in the CSV and the printed sheet alike. So does
"std error" in the table of weak spots. A study is refused if two coefficients, required or
suspected, would share a name, as a factor "a*b" does with the product of a and b.

So that a spreadsheet won't run it as a formula, the CSV puts a ' before a name or label that starts
with =, @, a tab or a line ending. One that starts with + or - gets it too, unless it's written like
a number or a phone number. So "+" and "-20C" come out as `'+` and `'-20C`, while "-20" and "-5%"
stay as they are. The same goes for such a sign after a comma, semicolon, tab or line ending inside
a name or label, and `'+` itself gets a second '. In Stet, `csv.unescape_formula` takes them off
again. The printed sheet has none.
