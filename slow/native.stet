// Prints random inputs and their native results, for slow/library.mjs to compare its own with.
// A line has the bits of three doubles, and then those of the 13 single calls' results.
import hugetrig { Phase }
import random

const edges = [0.0, -0.0, 0.25, 0.5, 1.0, 5e-324, F64.max_value(), F64.infinity(), F64.nan()]

fn any_double(edit rng: random.Rng) -> F64 {
  size = match rng.below(4) {
    0 => edges[rng.below(edges.size)]
    1 => rng.float().ldexp(rng.below(2099) - 1074)
    else => rng.float().ldexp(rng.below(80) - 40)
  }

  if rng.below(4) == 0 { -size } else { size }
}

fn main() {
  var rng = random.new(1)
  for _ in 0..20_000 {
    high = any_double(edit rng)
    low = any_double(edit rng)
    wavelength = any_double(edit rng)
    phase = Phase { high, low }
    row = [
      high,
      low,
      wavelength,
      hugetrig.sin(high),
      hugetrig.cos(high),
      hugetrig.tan(high),
      hugetrig.wrap(high),
      phase.sin(),
      phase.cos(),
      phase.tan(),
      phase.wrap(),
      hugetrig.sin_path([high, low], wavelength),
      hugetrig.cos_path([high, low], wavelength),
      hugetrig.tan_path([high, low], wavelength),
      hugetrig.wrap_path([high, low], wavelength),
      hugetrig.brightness_path([high, low], wavelength),
    ]

    Console.print(row.map(value => "{value.bits()}").join(" "))
  }
}
