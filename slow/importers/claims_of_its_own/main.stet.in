import local/hugetrig { Phase }

fn slope(angle: F64) -> F64 {
  claim if not angle.is_finite() { result.is_nan() }
  claim never panics
  claim terminates
  claim never allocates

  hugetrig.tan(angle)
}

fn of_phase(phase: Phase) -> [F64; 4] {
  claim never allocates

  [phase.sin(), phase.cos(), phase.tan(), phase.wrap()]
}

fn amplitudes(phases: [Phase]) -> List<F64> {
  claim result.size == phases.size
  claim every i, phase in phases { identical(result[i], phase.sin()) }

  hugetrig.sin_each_phase(phases)
}

fn plotted(angle: F64) -> F64 {
  claim if angle.abs() <= 3.141592653589793 { identical(result, angle) }

  hugetrig.wrap(angle)
}

fn field(legs: [F64], wavelength: F64) -> F64 {
  claim if wavelength <= 0.0 { result.is_nan() }
  claim never panics
  claim terminates
  claim never allocates

  hugetrig.sin_path(legs, wavelength)
}

fn wavefront(paths: [List<F64>]) -> List<F64> {
  claim result.size == paths.size
  claim every i, legs in paths { identical(result[i], hugetrig.wrap_path(legs, 1.0)) }

  hugetrig.wrap_each_path(paths, 1.0)
}

fn pixel(legs: [F64], wavelength: F64) -> F64 {
  claim if wavelength <= 0.0 { result.is_nan() }
  claim never panics
  claim terminates
  claim never allocates

  hugetrig.brightness_path(legs, wavelength)
}

fn fringes(paths: [List<F64>]) -> List<F64> {
  claim result.size == paths.size
  claim every i, legs in paths { identical(result[i], hugetrig.brightness_path(legs, 1.0)) }

  hugetrig.brightness_each_path(paths, 1.0)
}

fn main() {
  Console.print("{slope(1.0)} {amplitudes([Phase { high: 1.0, low: 0.0 }])}")
  Console.print("{plotted(1.0)} {field([30.0], 360.0)} {wavefront([[0.25, 0.25]])}")
  Console.print("{pixel([60.0], 360.0)} {fringes([[0.5], []])}")
  Console.print("{of_phase(Phase { high: 1.0, low: -1.0 })}")
}
