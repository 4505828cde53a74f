// Where the search gets its random numbers. Each job has a stream of its own, so it can be run
// again, and the answer doesn't depend on how many cores share the work.
import random

pub type Stream =
  | start(Size)       // One start, from its random sheet to the end of its climb.
  | weak_spots        // The origins of the climbs to weak spots.
  | run_order         // The order of the finished sheet.
  | climb_from_plain  // The guarded search's climb from the plain sheet.

// Changing one of these numbers would change the design that a seed gives.
pub fn stream(seed: Int, job: Stream) -> random.Rng {
  random.stream(seed, match job {
    :start(number) => number
    :weak_spots => -1
    :run_order => -2
    :climb_from_plain => -3
  })
}

// The numbers from..to, in a random order.
pub fn shuffled(from: Size, to: Size, edit rng: random.Rng) -> List<Size> {
  claim every item in result { from <= item < to }

  var order = List.filled_by(to - from, at => Size(from + at))
  rng.shuffle(edit order)
  order
}
