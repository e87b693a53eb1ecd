// What the scripts in this folder share. A script is a built program, which can measure real time
// and memory, as the tests in tests/ can't. This file has no main, so it isn't run as one.

pub fn check(holds: Bool, what: Str) {
  if not holds {
    Log.line("failed: {what}")
    panic("a check failed")
  }
}

// The last size is to be 16 times the first. Linear work then takes 16 times as long, and quadratic
// work 256 times. The best of three runs leaves out the machine's pauses.
pub fn check_growth<E>(what: Str, sizes: [Size], run: fn(Size) -> Duration fails E) fails E {
  require sizes.size > 0, sizes[sizes.size - 1] == 16 * sizes[0]

  times = sizes.map(size => {
    best = List.filled_by(3, _ => run(size)).min() else never
    Console.print("{size} {what}: {best}")
    best
  })

  check(times[times.size - 1] < times[0] * 100, "the time for the most {what}")
}
