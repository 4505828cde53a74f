# doptimal
A Stet package that chooses the most informative runs for an experiment. You describe the factors,
the effects to estimate, any forbidden settings and the runs already done. It returns a run sheet,
the precision of each effect, and where predictions will be weakest.

From many random sheets, it changes one setting at a time to raise the determinant of the
information matrix (D-optimal coordinate exchange). It keeps the best that it finds, which isn't
always the best there is.

## Using it
Add it to your project with `stet add PATH/TO/THIS/FOLDER lab/doptimal`.

```stet
import lab/doptimal { Factor, Study }

fn main() {
  study = Study {
    factors: [
      Factor.range("heat", 150.0, 200.0, count: 3),
      Factor.numbers("minutes", [10.0, 20.0, 40.0]),
      Factor.labels("resin", ["epoxy", "acrylic"]),
    ],
    effects: [:main_effects, :term(["heat", "minutes"])],
    runs: 8,
    forbidden: [[:equals("resin", :label("acrylic")), :above("heat", 180.0)]],
    completed: [[:number(160.0), :number(20.0), :label("epoxy")]],
    blocks: :of_size(2),
    hard_to_change: ["heat"],
  }

  design = doptimal.plan(study)
  Console.print("{design}")  // Or design.csv(), for just the sheet.
}
```

demo/main.stet plans eighteen loaves with six knobs. Build it with `stet build demo/main.stet`.

| In a Study | Says |
|-|-|
| `factors` | The settings that a new run may use. |
| `effects` | What to estimate, besides the intercept: `:main_effects` (the default), `:interactions` for every pair, `:squares` for every factor with three or more numbers, or `:term(names)` for one product. Repeat a name for a power. |
| `runs` | The size of the whole sheet, counting the completed runs. |
| `forbidden` | Rules. A run is forbidden if it meets all the conditions of any one. The conditions are `:equals(name, setting)`; `:above`, `:below`, `:at_least` and `:at_most(name, number)`; and `:sum_above` and `:sum_below([(name, weight), …], limit)`. |
| `completed` | Runs already done, with their settings in the factors' order. They head the sheet, even if they're now forbidden or their numbers aren't among the levels. |
| `blocks` | `:unblocked` (the default), `:of_size(n)` or `:sizes([…])`. Blocks cover the whole sheet, in order. |
| `hard_to_change` | The factors that stay constant within a block. |
| `block_variance` | The variance of the shift between blocks, over that of a run's noise. It's 1 by default, and at most 1e9, where blocks are as good as fixed effects. |

| In a Design | Says |
|-|-|
| `runs` | Each run's `settings`, `block` and `is_completed`. New runs come in a random order. |
| `precisions` | Each coefficient's `standard_error`. Multiply it by the standard deviation of a run's noise. |
| `weak_spots` | The allowed settings where the predicted mean has the largest `standard_error`, in the same unit. If `is_weakest_exact` is false, they come from a search that may have missed a worse one. |
| `score` | The logarithm of the determinant. To score a sheet of your own, give all of it as `completed`. |

A number's coefficient is the change over half of its range. A label's is its difference from the
mean of the labels, and the last label has none, since it's minus the sum of the others.

`plan` fails with a `Refusal`, which prints as a sentence, if there are too few runs or blocks, the
rules leave no way to estimate an effect, or the study has a mistake such as a misspelled name. Its
optional second argument is an `Options`, with `starts` (200), `seed` (1), `weak_spots` (5),
`max_scan` and `max_dead_ends`. The same study and options always give the same design.

On four cores, eighteen runs of six factors take about 10 ms, 96 runs for 66 coefficients 1 s, and
240 runs for 211 coefficients 15 s. Hard factors make it about three times as slow, and a limit on
a sum about ten times. The time is proportional to `starts`. bench/main.stet measures it.

## What's proved, and what isn't
Proved of every design that's returned:
- The sheet has exactly the requested number of runs, and starts with all the completed ones,
  unchanged.
- It has at least as many runs as there are coefficients in `precisions`.

Proved of the search: an exchange is only picked as worth making if its computed gain is positive,
and a climb never ends with a lower computed score than it began with. That the gains are right,
and that the search makes just the exchanges that it picked, is only tested.

Checked on every call, by code apart from the search, which panics if it finds a fault: no new run
is forbidden, has a setting that wasn't offered, or changes a hard factor from the run before it in
its block. It's proved that no design skips this check. The check itself is only tested.

Only tested: the model's columns, the numbering of blocks, the score, the precisions, the weak
spots, and that a study isn't refused without cause. Random studies are compared with a slow
textbook version, which also confirms that no single exchange would improve the sheet. Other tests
expect known optima, such as Hadamard matrices and the classical split-plot design.
