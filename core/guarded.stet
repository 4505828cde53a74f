// The search for a sheet that guards against suspected effects, and keeps to a floor on efficiency.
part of exchange

// Returns the best sheet that the plain one leads to.
pub fn guarded_sheet(problem: Problem, plain: [Point], seed: Int) -> Sheet {
  proved require is_valid_sheet(problem, plain)
  claim if succeeds { is_valid_sheet(problem, result.points) }

  var rng = random.stream(seed, -3)
  reordered(problem, improved(problem, plain, edit rng), seed)
}
