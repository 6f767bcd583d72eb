// X-rays with a wavelength of 0.1 nm reach a detector by way of five points on a mirror. Each ray's
// phase is some 2 million million radians, so rounding it to one double leaves only about 4 good
// digits in its sine. Held as two doubles, it loses none.
import hugetrig { Phase }

const wavenumber = 62_831_853_071.79586  // Radians per meter.

// A fused multiply-add recovers exactly what the product lost in rounding.
fn phase_after(meters: F64) -> Phase {
  high = wavenumber * meters
  Phase { high, low: wavenumber.mul_add(meters, -high) }
}

fn column(value: F64) -> Text { value.to_fixed(16).pad_start(21) }

fn main() {
  paths = List.filled_by(5, point => 30.0 + F64(point + 1) * 17e-12)
  phases = paths.map(meters => phase_after(meters))
  exact = hugetrig.sin_each_phase(phases)
  rounded = hugetrig.sin_each(phases.map(phase => phase.high))

  Console.print("       path (m)    sine of the phase      with one double")
  for i, meters in paths {
    Console.print(meters.to_fixed(12) + column(exact[i]) + column(rounded[i]))
  }

  Console.print("sin(1e300) = {hugetrig.sin(1e300)}")
}
