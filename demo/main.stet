// X-rays with a wavelength of 0.1 nm reach a detector by way of five points on a mirror. Each ray's
// path is 30 m and a small step, so its phase is some 2 million million radians. Working that out
// in doubles leaves only 3 or 4 good digits in its sine. Given as legs and a wavelength, it loses
// none.
import hugetrig
import math { tau }

const wavelength = 1e-10  // Meters.
const distance = 30.0

fn column(value: F64) -> Text { value.to_fixed(16).pad_start(21) }

fn main() {
  steps = List.filled_by(5, point => F64(point + 1) * 17e-12)
  paths = steps.map(step => [distance, step].list())
  wrapped = hugetrig.wrap_each_path(paths, wavelength)
  exact = hugetrig.sin_each_path(paths, wavelength)
  rounded = hugetrig.sin_each(steps.map(step => tau * (distance + step) / wavelength))

  Console.print("      step (m)        wrapped phase    sine of the phase      with one double")
  for i, step in steps {
    Console.print(step.to_fixed(12) + column(wrapped[i]) + column(exact[i]) + column(rounded[i]))
  }

  Console.print("sin(1e300) = {hugetrig.sin(1e300)}")
}
