#!/bin/sh
# Releases programs that import the package, as their authors would. A release proves those of the
# package's claims that it relies on again, without the package's proofs/, so it can fail when
# `stet prove` passes here. Run this from the project's top, after any change to the package.
set -eu
package=$PWD
work=$(mktemp -d)
trap 'rm -rf "$work"' EXIT

# Releases the program on standard input with no cache, and compares what it prints with $2.
check() (
  stet new "$work/$1" tool empty > /dev/null
  cd "$work/$1"
  cat > src/main.stet
  stet add "$package" local/hugetrig > /dev/null 2>&1
  stet release --fresh -o out/main > log 2>&1 || { cat log; return 1; }
  printed=$(out/main)
  [ "$printed" = "$2" ] || { echo "$1 printed $printed"; return 1; }
)

status=0
report() {
  if check "$@"; then echo "$1: passed"; else echo "$1: FAILED"; status=1; fi
}

sed -n '/^```stet$/,/^```$/p' README.md | grep -v '^```' > "$work/example.stet"
report readme '-0.8522008497671888
-0.4970340746900952
[1, -0.5753861119575491]
0.87627359447182
1.0680728291464654
0.7408773385396461' < "$work/example.stet"

report every_call_without_panics '[0.479425538604203, 0.8775825618903728, 0.5463024898437905, 0.5]
true true true
[1, 0, Infinity, 1.5707963267948966] true
0.5 [0.5, 0.75]' <<'END'
must not panic

import local/hugetrig { Phase }

fn main() {
  angle = 0.5
  phase = Phase { high: 0.25, low: 0.25 }
  singly: List<F64> =
    [hugetrig.sin(angle), hugetrig.cos(angle), hugetrig.tan(angle), hugetrig.wrap(angle)]
  of_phase: List<F64> = [phase.sin(), phase.cos(), phase.tan(), phase.wrap()]
  of_angles = hugetrig.sin_each([angle]) + hugetrig.cos_each([angle]) + hugetrig.tan_each([angle])
    + hugetrig.wrap_each([angle])
  of_phases = hugetrig.sin_each_phase([phase])
    + hugetrig.cos_each_phase([phase])
    + hugetrig.tan_each_phase([phase])
    + hugetrig.wrap_each_phase([phase])

  legs: List<F64> = [100.0, -40.0, 30.0]
  of_path: List<F64> = [
    hugetrig.sin_path(legs, 360.0),
    hugetrig.cos_path(legs, 360.0),
    hugetrig.tan_path(legs, 360.0),
    hugetrig.wrap_path(legs, 360.0),
  ]

  of_paths = hugetrig.sin_each_path([legs], 360.0)
    + hugetrig.cos_each_path([legs], 360.0)
    + hugetrig.tan_each_path([legs], 360.0)
    + hugetrig.wrap_each_path([legs], 360.0)

  Console.print("{singly}")
  Console.print("{of_phase == singly} {of_angles == singly} {of_phases == singly}")
  Console.print("{of_path} {of_paths == of_path}")

  fringes = hugetrig.brightness_each_path([legs, [60.0]], 360.0)
  Console.print("{hugetrig.brightness_path(legs, 360.0)} {fringes}")
}
END

report claims_of_its_own '1.5574077246549023 [0.8414709848078965]
1 0.5 [3.141592653589793]
0.75 [0, 1]' <<'END'
import local/hugetrig { Phase }

fn slope(angle: F64) -> F64 {
  claim if not angle.is_finite() { result.is_nan() }
  claim never panics
  claim terminates
  claim never allocates

  hugetrig.tan(angle)
}

fn amplitudes(phases: [Phase]) -> List<F64> {
  claim result.size == phases.size
  claim every i, phase in phases { identical(result[i], phase.sin()) }

  hugetrig.sin_each_phase(phases)
}

fn plotted(angle: F64) -> F64 {
  claim if angle.abs() <= 3.141592653589793 { identical(result, angle) }

  hugetrig.wrap(angle)
}

fn field(legs: [F64], wavelength: F64) -> F64 {
  claim if wavelength <= 0.0 { result.is_nan() }
  claim never panics
  claim terminates
  claim never allocates

  hugetrig.sin_path(legs, wavelength)
}

fn wavefront(paths: [List<F64>]) -> List<F64> {
  claim result.size == paths.size
  claim every i, legs in paths { identical(result[i], hugetrig.wrap_path(legs, 1.0)) }

  hugetrig.wrap_each_path(paths, 1.0)
}

fn pixel(legs: [F64], wavelength: F64) -> F64 {
  claim if wavelength <= 0.0 { result.is_nan() }
  claim never panics
  claim terminates
  claim never allocates

  hugetrig.brightness_path(legs, wavelength)
}

fn fringes(paths: [List<F64>]) -> List<F64> {
  claim result.size == paths.size
  claim every i, legs in paths { identical(result[i], hugetrig.brightness_path(legs, 1.0)) }

  hugetrig.brightness_each_path(paths, 1.0)
}

fn main() {
  Console.print("{slope(1.0)} {amplitudes([Phase { high: 1.0, low: 0.0 }])}")
  Console.print("{plotted(1.0)} {field([30.0], 360.0)} {wavefront([[0.25, 0.25]])}")
  Console.print("{pixel([60.0], 360.0)} {fringes([[0.5], []])}")
}
END

exit $status
