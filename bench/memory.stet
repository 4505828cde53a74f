// Plans the named study with 4 starts and then with many, which may take at most half as much
// memory again. Run it on Linux, with STET_CORES at 4 or less.
import doptimal { Factor, Options, Study, Suspicion, plan }
import io

fn switches(count: Size) -> List<Factor> {
  List.filled_by(count, at => Factor.numbers("x{at}", [-1.0, 1.0]))
}

fn pairs_suspected(count: Size, runs: Size) -> Study {
  Study {
    factors: switches(count),
    runs,
    suspected: [Suspicion { effect: :interactions, size: 1.0 }],
  }
}

// The most memory that this process has had so far, in kB.
fn peak() -> Int {
  status = io.read("/proc/self/status").into_text() else panic("the status is text")
  line = status.lines().first_where(line => line.starts_with("VmHWM:")) else panic("it has a peak")
  line.words().get(1)?.to_int() else panic("the peak is a number")
}

fn main() -> u8 {
  [name] = Env.args() else panic("name one study")
  (study, starts): (Study, Int) = match "{name}" {
    "forty_switches" => (pairs_suspected(40, 48), 64)
    "wide_model" => (pairs_suspected(25, 28), 64)
    "long_sheet" => (Study { factors: switches(6), runs: 5000 }, 64)
    "many_starts" => (Study { factors: switches(6), effects: [], runs: 1 }, 100_000)
    else => panic("no study is named {name}")
  }

  _ = plan(study, Options { starts: 4 })
  few = peak()
  score = plan(study, Options { starts }).score.to_fixed(3)
  many = peak()
  Console.print("{name}: {few} kB with 4 starts, {many} kB with {starts}, and a score of {score}")
  if 2 * many <= 3 * few { 0 } else { 1 }
}
