// Times each function over a million angles, phases and paths, both moderate and huge. It prints
// the nanoseconds for one result, and fails if that's slow, or depends much on the input's size.
import hugetrig { Phase }
import random

const count = 1_000_000
const powers_of_ten = [1, 10, 300]

// A million in 3 seconds. Both limits leave room for a slow and busy machine.
const most_nanoseconds = 3000.0
const most_ratio = 2.0

// This phase's tangent is so near a midpoint between doubles that it needs every attempt. Even a
// million of those should take only a few seconds.
const hardest = Phase { high: 1.5348115637934423, low: -1.0104072819854016e-19 }
const most_nanoseconds_for_hardest = 5000.0

// So does this path's, at a wavelength of 1, since it's so near a quarter of one.
const hardest_path: List<F64> = [1e300, 0.25, 1e-300, -1e200]

// And so does this one's brightness, which is all but 0.
const dark_path: List<F64> = [1e300, 0.5, 1e-150, -1e200]

const wavelength = 0.7
const legs_in_path = 4

// Paths take longer, so they're timed fewer times.
const path_rounds = 3

fn nanoseconds_each(work: fn() -> List<F64>) -> F64 {
  start = Clock.monotonic()
  results = work()
  seconds = (Clock.monotonic() - start).float_seconds()
  if results.size != count or results.any(x => not x.is_finite()) { panic("a result is missing") }
  seconds * 1e9 / F64(count)
}

// Prints a row of times, and returns whether they're within the limits. The sizes take turns and
// each keeps its best time, so that a busy moment doesn't count against one of them.
fn measure<T>(
  name: Str,
  inputs: [List<T>],
  function: fn([T]) -> List<F64>,
  rounds: Int = 7,
) -> Bool {
  var times = inputs.map(_ => F64.infinity())
  for _ in 0..rounds {
    for i, input in inputs {
      times[i] = min(times[i], nanoseconds_each(() => function(input)))
    }
  }

  print_row(name, times.map(time => time.to_fixed(1)))
  times.all(time => time <= most_nanoseconds and time <= most_ratio * times[0])
}

fn measure_paths(
  name: Str,
  inputs: [List<List<F64>>],
  function: fn([List<F64>], F64) -> List<F64>,
) -> Bool {
  measure(name, inputs, paths => function(paths, wavelength), path_rounds)
}

fn measure_hardest(name: Str, work: fn() -> List<F64>) -> Bool {
  var time = F64.infinity()
  for _ in 0..3 { time = min(time, nanoseconds_each(work)) }

  print_row(name, [time.to_fixed(1)])
  time <= most_nanoseconds_for_hardest
}

// Times one path that has the legs of all of these, so the row is the time for each four legs.
fn measure_longest(paths: [List<F64>]) -> Bool {
  legs = paths.flat_map(path => path)
  time = nanoseconds_each(() => List.filled(count, hugetrig.sin_path(legs, wavelength)))
  print_row("all in one path", [time.to_fixed(1)])
  time <= most_nanoseconds
}

fn print_row(name: Str, cells: [Text]) {
  Console.print(name.pad_end(16) + cells.map(cell => cell.pad_start(8)).join(""))
}

fn main() -> u8 {
  var rng = random.new(1)
  sizes = powers_of_ten.map(power => F64(10).powi(power))
  angles = sizes.map(size => List.filled_by(count, _ => size * (2.0 * rng.float() - 1.0)))
  phases = angles.map(highs => {
    highs.map(high => Phase { high, low: high * 1e-16 * (rng.float() - 0.5) })
  })

  paths = sizes.map(size => {
    List.filled_by(count, _ => List.filled_by(legs_in_path, _ => size * (rng.float() - 0.5)))
  })

  hardest_phases = List.filled(count, hardest)
  hardest_paths = List.filled(count, hardest_path)
  dark_paths = List.filled(count, dark_path)

  print_row("ns each, up to", powers_of_ten.map(power => "1e{power}"))
  verdicts = [
    measure("sin_each", angles, hugetrig.sin_each),
    measure("cos_each", angles, hugetrig.cos_each),
    measure("tan_each", angles, hugetrig.tan_each),
    measure("wrap_each", angles, hugetrig.wrap_each),
    measure("sin_each_phase", phases, hugetrig.sin_each_phase),
    measure("cos_each_phase", phases, hugetrig.cos_each_phase),
    measure("tan_each_phase", phases, hugetrig.tan_each_phase),
    measure("wrap_each_phase", phases, hugetrig.wrap_each_phase),
    measure_paths("sin_each_path", paths, hugetrig.sin_each_path),
    measure_paths("cos_each_path", paths, hugetrig.cos_each_path),
    measure_paths("tan_each_path", paths, hugetrig.tan_each_path),
    measure_paths("wrap_each_path", paths, hugetrig.wrap_each_path),
    measure_paths("brightness", paths, hugetrig.brightness_each_path),
    measure_hardest("hardest tangent", () => hugetrig.tan_each_phase(hardest_phases)),
    measure_hardest("hardest path", () => hugetrig.tan_each_path(hardest_paths, 1.0)),
    measure_hardest("dark fringe", () => hugetrig.brightness_each_path(dark_paths, 1.0)),
    measure_longest(paths[2]),
  ]

  if verdicts.all(is_fast => is_fast) { return 0 }
  Log.line("too slow, or slower for huge angles than for moderate ones")
  1
}
