// The search for a sheet that guards against suspected effects, and keeps to a floor on efficiency.
part of exchange

// Single exchanges soon get stuck against the floor, and a random sheet is far below it. So a start
// may fall short at a price, and is drawn up to the floor by raising that. Each begins at a random
// one of these, since some studies' best sheets are only found from low prices, and some from high.
const shortfall_prices = [0.0, 1.0, 2.0, 4.0, 8.0, 32.0, 256.0]

// Returns the best sheet that any start reaches. The plain sheet is the first, so there is one.
pub fn guarded_sheet(problem: Problem, plain: [Point], starts: Size, seed: Int) -> Sheet {
  require starts > 0
  proved require is_valid_sheet(problem, plain)
  claim if succeeds { is_valid_sheet(problem, result.points) }

  var rng = chance.stream(seed, :climb_from_plain)
  var best = improved(problem, plain, edit rng)
  outcome = best_outcome(problem, starts, seed)
  if is_better(outcome.score(), best.merit.score()) and outcome is :found(sheet) { best = sheet }

  // The plain sheet is in a random order already.
  if best.points == plain { best } else { reordered(problem, best, seed) }
}

// Climbs by way of finite prices, and a mild block variance. The sheet may still end up short.
fn priced_in(problem: Problem, plain: [Point], points: [Point], edit rng: random.Rng) -> Sheet {
  proved require is_valid_sheet(problem, points)
  claim if succeeds {
    is_valid_sheet(problem, result.points) and result.is_fresh(problem, 0.0)
  }

  mild = problem.with_block_variance(min(problem.layout.variance, mild_variance))
  var current = copy points
  for price in shortfall_prices[rng.below(shortfall_prices.size)..] {
    sheet = improved(mild.guarded(plain, price), current, edit rng)
    current = sheet.points
    if not sheet.merit.falls_short() { break }
  }

  improved(problem, current, edit rng)
}
