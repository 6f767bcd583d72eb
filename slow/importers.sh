#!/bin/sh
# Releases programs that import the package, as their authors would. A release proves those of the
# package's claims that it relies on again, without the package's proofs/, so it can fail when
# `stet prove` passes here. Run this from the project's top, after any change to the package.
set -eu
package=$PWD
work=$(mktemp -d)
trap 'rm -rf "$work"' EXIT

# Releases the program on standard input with no cache, and compares what it prints with $2.
check() (
  stet new "$work/$1" tool empty > /dev/null
  cd "$work/$1"
  cat > src/main.stet
  stet add "$package" local/hugetrig > /dev/null 2>&1
  stet release --fresh -o out/main > log 2>&1 || { cat log; return 1; }
  printed=$(out/main)
  [ "$printed" = "$2" ] || { echo "$1 printed $printed"; return 1; }
)

status=0
report() {
  if check "$@"; then echo "$1: passed"; else echo "$1: FAILED"; status=1; fi
}

sed -n '/^```stet$/,/^```$/p' README.md | grep -v '^```' > "$work/example.stet"
report readme '-0.8522008497671888
-0.4970340746900952
[1, -0.5753861119575491]' < "$work/example.stet"

report every_call_without_panics '[0.479425538604203, 0.8775825618903728, 0.5463024898437905]
true true true' <<'END'
must not panic

import local/hugetrig { Phase }

fn main() {
  angle = 0.5
  phase = Phase { high: 0.25, low: 0.25 }
  singly: List<F64> = [hugetrig.sin(angle), hugetrig.cos(angle), hugetrig.tan(angle)]
  of_phase: List<F64> = [phase.sin(), phase.cos(), phase.tan()]
  of_angles = hugetrig.sin_each([angle]) + hugetrig.cos_each([angle]) + hugetrig.tan_each([angle])
  of_phases = hugetrig.sin_each_phase([phase])
    + hugetrig.cos_each_phase([phase])
    + hugetrig.tan_each_phase([phase])

  Console.print("{singly}")
  Console.print("{of_phase == singly} {of_angles == singly} {of_phases == singly}")
}
END

report claims_of_its_own '1.5574077246549023 [0.8414709848078965]' <<'END'
import local/hugetrig { Phase }

fn slope(angle: F64) -> F64 {
  claim if not angle.is_finite() { result.is_nan() }
  claim never panics
  claim terminates
  claim never allocates

  hugetrig.tan(angle)
}

fn amplitudes(phases: [Phase]) -> List<F64> {
  claim result.size == phases.size
  claim every i, phase in phases { identical(result[i], phase.sin()) }

  hugetrig.sin_each_phase(phases)
}

fn main() { Console.print("{slope(1.0)} {amplitudes([Phase { high: 1.0, low: 0.0 }])}") }
END

exit $status
