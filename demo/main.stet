// A baker can afford eighteen loaves, and has six knobs to turn. The oven is slow to change, so it
// bakes three loaves at a time, and the first batch is already done.
import doptimal { Factor, Study }

fn main() {
  study = Study {
    factors: [
      Factor.range("oven", 200.0, 240.0, count: 3),
      Factor.range("minutes", 30.0, 50.0, count: 5),
      Factor.range("water", 60.0, 80.0, count: 5),
      Factor.numbers("yeast", [0.5, 1.0, 2.0]),
      Factor.labels("flour", ["wheat", "spelt", "rye"]),
      Factor.labels("steam", ["on", "off"]),
    ],
    effects: [
      :main_effects,
      :term(["oven", "minutes"]),
      :term(["water", "flour"]),
      :term(["water", "water"]),
    ],
    runs: 18,
    forbidden: [
      // The loaf would burn.
      [:sum_above([("oven", 1.0), ("minutes", 2.0)], 320.0)],
      // The dough would be too stiff.
      [:equals("flour", :label("rye")), :below("water", 70.0)],
    ],
    completed: [
      [:number(220.0), :number(40.0), :number(70.0), :number(1.0), :label("wheat"), :label("on")],
      [:number(220.0), :number(33.0), :number(80.0), :number(2.0), :label("rye"), :label("off")],
      [:number(220.0), :number(50.0), :number(60.0), :number(0.5), :label("spelt"), :label("on")],
    ],
    blocks: :of_size(3),
    hard_to_change: ["oven"],
  }

  Console.print("{doptimal.plan(study)}".trim_end())
}
