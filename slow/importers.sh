#!/bin/sh
# Releases programs, libraries and a page that import the package, and the package's own library,
# with no cache. An importer proves those of the package's claims that it relies on again, without
# the package's proofs/, so it can fail when `stet prove` passes here. Run this from the project's
# top, after any change to the package. To run only some checks, give their names.
set -eu
package=$PWD
chosen=$*
work=$(mktemp -d)
trap 'rm -rf "$work"' EXIT

# Runs a command, and shows what it printed only if it fails.
quietly() {
  "$@" > "$work/log" 2>&1 || { cat "$work/log"; return 1; }
}

# Goes into a new project that has the package. Its arguments are those of `stet new`.
enter_importer() {
  (cd "$work" && quietly stet new "$@") &&
    cd "$work/$1" &&
    quietly stet add "$package" local/hugetrig
}

# Compares what a command prints with $1.
prints() {
  expected=$1
  shift
  printed=$("$@") && [ "$printed" = "$expected" ] || { echo "It printed: $printed"; return 1; }
}

# Releases the program on standard input, which should print $2.
program() {
  enter_importer "$1" tool empty &&
    cat > src/main.stet &&
    quietly stet release --fresh -o out/main &&
    prints "$2" out/main
}

# Releases the exports on standard input as JavaScript, under `must not panic`. The list of
# expressions in $2, which call it as `lib`, should give $3.
library() {
  enter_importer "$1" package empty &&
    { printf 'pub module\n\nmust not panic\n\nimport local/hugetrig\n\n'; cat; } > "$1.stet" &&
    quietly stet release "$1.stet" --lib js --fresh -o out/js &&
    prints "$3" node --input-type=module -e "
      import * as lib from './out/js/index.js';
      console.log(...[$2].flat());"
}

# Releases a page that calls the module on standard input, which runs the page's test.
page() {
  enter_importer "$1" web || return 1
  cat > site/src/fringe.stet
  cat > site/src/app.stet <<'END'
import ./fringe

var leg = 0.0

view Page() {
  <main>
    <h1>"{fringe.pixel([@leg], 360.0)}"</h1>
    <button on.click={@leg += 60.0}>"Lengthen"</button>
  </main>
}
END
  cat > site/src/app.tests <<'END'
import test_tabs { css, open_tab }

test "the brightness follows the leg" with test_tabs {
  tab = open_tab("/")
  expect tab.texts(css("h1")) == ["1"]
  tab.click("Lengthen")
  expect tab.texts(css("h1")) == ["0.75"]
}
END
  quietly stet release --fresh
}

# Releases a copy of the package itself for $1, by the README's command, and calls it.
own() {
  command=$(grep "^stet release .* --lib $1 " README.md) &&
    cp -R "$package" "$work/$1" &&
    cd "$work/$1" &&
    rm -rf out &&
    quietly $command --fresh &&
    quietly stet build slow/native.stet -o out/native &&
    out/native > out/results &&
    node slow/library.mjs "out/$1" out/results
}

# Runs one of the checks above, whose first argument is its name.
status=0
report() {
  case " ${chosen:-$2} " in *" $2 "*) ;; *) return 0 ;; esac
  if ("$@"); then echo "$2: passed"; else echo "$2: FAILED"; status=1; fi
}

sed -n '/^```stet$/,/^```$/p' README.md | grep -v '^```' > "$work/example.stet"
report program readme '-0.8522008497671888
-0.4970340746900952
[1, -0.5753861119575491]
0.87627359447182
1.0680728291464654
0.7408773385396461' < "$work/example.stet"

report program every_call_without_panics '[0.479425538604203, 0.8775825618903728, 0.5463024898437905, 0.5]
true true true
[1, 0, Infinity, 1.5707963267948966] true
0.5 [0.5, 0.75]' <<'END'
must not panic

import local/hugetrig { Phase }

fn main() {
  angle = 0.5
  phase = Phase { high: 0.25, low: 0.25 }
  singly: List<F64> =
    [hugetrig.sin(angle), hugetrig.cos(angle), hugetrig.tan(angle), hugetrig.wrap(angle)]
  of_phase: List<F64> = [phase.sin(), phase.cos(), phase.tan(), phase.wrap()]
  of_angles = hugetrig.sin_each([angle]) + hugetrig.cos_each([angle]) + hugetrig.tan_each([angle])
    + hugetrig.wrap_each([angle])
  of_phases = hugetrig.sin_each_phase([phase])
    + hugetrig.cos_each_phase([phase])
    + hugetrig.tan_each_phase([phase])
    + hugetrig.wrap_each_phase([phase])

  legs: List<F64> = [100.0, -40.0, 30.0]
  of_path: List<F64> = [
    hugetrig.sin_path(legs, 360.0),
    hugetrig.cos_path(legs, 360.0),
    hugetrig.tan_path(legs, 360.0),
    hugetrig.wrap_path(legs, 360.0),
  ]

  of_paths = hugetrig.sin_each_path([legs], 360.0)
    + hugetrig.cos_each_path([legs], 360.0)
    + hugetrig.tan_each_path([legs], 360.0)
    + hugetrig.wrap_each_path([legs], 360.0)

  Console.print("{singly}")
  Console.print("{of_phase == singly} {of_angles == singly} {of_phases == singly}")
  Console.print("{of_path} {of_paths == of_path}")

  fringes = hugetrig.brightness_each_path([legs, [60.0]], 360.0)
  Console.print("{hugetrig.brightness_path(legs, 360.0)} {fringes}")
}
END

report program claims_of_its_own '1.5574077246549023 [0.8414709848078965]
1 0.5 [3.141592653589793]
0.75 [0, 1]
[0, 1, 0, 0]' <<'END'
import local/hugetrig { Phase }

fn slope(angle: F64) -> F64 {
  claim if not angle.is_finite() { result.is_nan() }
  claim never panics
  claim terminates
  claim never allocates

  hugetrig.tan(angle)
}

fn of_phase(phase: Phase) -> [F64; 4] {
  claim never allocates

  [phase.sin(), phase.cos(), phase.tan(), phase.wrap()]
}

fn amplitudes(phases: [Phase]) -> List<F64> {
  claim result.size == phases.size
  claim every i, phase in phases { identical(result[i], phase.sin()) }

  hugetrig.sin_each_phase(phases)
}

fn plotted(angle: F64) -> F64 {
  claim if angle.abs() <= 3.141592653589793 { identical(result, angle) }

  hugetrig.wrap(angle)
}

fn field(legs: [F64], wavelength: F64) -> F64 {
  claim if wavelength <= 0.0 { result.is_nan() }
  claim never panics
  claim terminates
  claim never allocates

  hugetrig.sin_path(legs, wavelength)
}

fn wavefront(paths: [List<F64>]) -> List<F64> {
  claim result.size == paths.size
  claim every i, legs in paths { identical(result[i], hugetrig.wrap_path(legs, 1.0)) }

  hugetrig.wrap_each_path(paths, 1.0)
}

fn pixel(legs: [F64], wavelength: F64) -> F64 {
  claim if wavelength <= 0.0 { result.is_nan() }
  claim never panics
  claim terminates
  claim never allocates

  hugetrig.brightness_path(legs, wavelength)
}

fn fringes(paths: [List<F64>]) -> List<F64> {
  claim result.size == paths.size
  claim every i, legs in paths { identical(result[i], hugetrig.brightness_path(legs, 1.0)) }

  hugetrig.brightness_each_path(paths, 1.0)
}

fn main() {
  Console.print("{slope(1.0)} {amplitudes([Phase { high: 1.0, low: 0.0 }])}")
  Console.print("{plotted(1.0)} {field([30.0], 360.0)} {wavefront([[0.25, 0.25]])}")
  Console.print("{pixel([60.0], 360.0)} {fringes([[0.5], []])}")
  Console.print("{of_phase(Phase { high: 1.0, low: -1.0 })}")
}
END

report program swapping_beams '0.5' <<'END'
import local/hugetrig

fn pixel(x: F64) -> F64 {
  claim identical(result, hugetrig.brightness_path([-x], 1.0))

  proof hugetrig.swapping_beams_changes_nothing([x], [-x], 1.0)
  hugetrig.brightness_path([x], 1.0)
}

fn main() { Console.print("{pixel(0.25)}") }
END

report program reordering_legs '0.7071067811865476' <<'END'
import local/hugetrig

fn field(x: F64, y: F64) -> F64 {
  require x.is_finite(), y.is_finite()
  claim identical(result, hugetrig.sin_path([y, x], 1.0))

  proof hugetrig.whole_wavelengths_change_nothing([x, y], [y, x], 1.0, 0)
  hugetrig.sin_path([x, y], 1.0)
}

fn main() { Console.print("{field(1e300, 0.125)}") }
END

report library only_brightness \
  'lib.pixel([30, 17e-12, -29.5], 1e-10), lib.pixel([0.5, 1e-10], 1)' \
  '0.7408773385396461 9.869604401089359e-20' <<'END'
export fn pixel(legs: [F64], wavelength: F64) -> F64 { hugetrig.brightness_path(legs, wavelength) }
END

report library only_sine 'lib.field([30], 360)' '0.5' <<'END'
export fn field(legs: [F64], wavelength: F64) -> F64 { hugetrig.sin_path(legs, wavelength) }
END

report library every_call_as_script '
  ...["sin", "cos", "tan", "wrap", "brightness"].map(f => lib[f + "Path"]([100, -40, 30], 360)),
  lib.brightnessEachPath([[60], [], [Infinity]], 360)' \
  '1 0 Infinity 1.5707963267948966 0.5 0.75 1 NaN' <<'END'
export fn sin(angle: F64) -> F64 { hugetrig.sin(angle) }
export fn cos(angle: F64) -> F64 { hugetrig.cos(angle) }
export fn tan(angle: F64) -> F64 { hugetrig.tan(angle) }
export fn wrap(angle: F64) -> F64 { hugetrig.wrap(angle) }
export fn sin_phase(phase: hugetrig.Phase) -> F64 { phase.sin() }
export fn cos_phase(phase: hugetrig.Phase) -> F64 { phase.cos() }
export fn tan_phase(phase: hugetrig.Phase) -> F64 { phase.tan() }
export fn wrap_phase(phase: hugetrig.Phase) -> F64 { phase.wrap() }
export fn sin_path(legs: [F64], w: F64) -> F64 { hugetrig.sin_path(legs, w) }
export fn cos_path(legs: [F64], w: F64) -> F64 { hugetrig.cos_path(legs, w) }
export fn tan_path(legs: [F64], w: F64) -> F64 { hugetrig.tan_path(legs, w) }
export fn wrap_path(legs: [F64], w: F64) -> F64 { hugetrig.wrap_path(legs, w) }
export fn brightness_path(legs: [F64], w: F64) -> F64 { hugetrig.brightness_path(legs, w) }
export fn sin_each(angles: [F64]) -> List<F64> { hugetrig.sin_each(angles) }
export fn cos_each(angles: [F64]) -> List<F64> { hugetrig.cos_each(angles) }
export fn tan_each(angles: [F64]) -> List<F64> { hugetrig.tan_each(angles) }
export fn wrap_each(angles: [F64]) -> List<F64> { hugetrig.wrap_each(angles) }
export fn sin_each_phase(p: [hugetrig.Phase]) -> List<F64> { hugetrig.sin_each_phase(p) }
export fn cos_each_phase(p: [hugetrig.Phase]) -> List<F64> { hugetrig.cos_each_phase(p) }
export fn tan_each_phase(p: [hugetrig.Phase]) -> List<F64> { hugetrig.tan_each_phase(p) }
export fn wrap_each_phase(p: [hugetrig.Phase]) -> List<F64> { hugetrig.wrap_each_phase(p) }
export fn sin_each_path(p: [List<F64>], w: F64) -> List<F64> { hugetrig.sin_each_path(p, w) }
export fn cos_each_path(p: [List<F64>], w: F64) -> List<F64> { hugetrig.cos_each_path(p, w) }
export fn tan_each_path(p: [List<F64>], w: F64) -> List<F64> { hugetrig.tan_each_path(p, w) }
export fn wrap_each_path(p: [List<F64>], w: F64) -> List<F64> { hugetrig.wrap_each_path(p, w) }
export fn brightness_each_path(p: [List<F64>], w: F64) -> List<F64> {
  hugetrig.brightness_each_path(p, w)
}
END

# Both lemmas, cited for paths of any size, from code and from the importer's own lemmas.
report library lemmas_for_any_path 'lib.swapped([60], [-60], 360), lib.rotated([50, -5], 360)' \
  '0.75 1' <<'END'
export fn swapped(a: [F64], b: [F64], wavelength: F64) -> F64 {
  claim if a.size == b.size and every i, leg in a { identical(b[i], -leg) } {
    identical(result, hugetrig.brightness_path(b, wavelength))
  } by {
    hugetrig.swapping_beams_changes_nothing(a, b, wavelength)
  }

  hugetrig.brightness_path(a, wavelength)
}

export fn rotated(legs: [F64], wavelength: F64) -> F64 {
  claim if legs.size > 0 and is_valid(legs, wavelength) {
    identical(result, hugetrig.tan_path(legs[1..] + legs[..1], wavelength))
  } by {
    hugetrig.whole_wavelengths_change_nothing(legs, legs[1..] + legs[..1], wavelength, 0)
  }

  hugetrig.tan_path(legs, wavelength)
}

spec fn is_valid(legs: [F64], wavelength: F64) -> Bool {
  legs.all(leg => leg.is_finite()) and wavelength.is_finite() and wavelength > 0.0
}

pub proof fn swapping_back(a: [F64], b: [F64], wavelength: F64) {
  require a.size == b.size, every i, leg in b { identical(a[i], -leg) }
  claim identical(hugetrig.brightness_path(a, wavelength), hugetrig.brightness_path(b, wavelength))

  hugetrig.swapping_beams_changes_nothing(b, a, wavelength)
}

pub proof fn one_more_wavelength(legs: [F64], longer: [F64], wavelength: F64) {
  require is_valid(legs, wavelength), identical(longer, legs + [wavelength])
  claim identical(hugetrig.wrap_path(legs, wavelength), hugetrig.wrap_path(longer, wavelength))

  hugetrig.whole_wavelengths_change_nothing(legs, longer, wavelength, 1)
}
END

report page fringe_page <<'END'
must not panic

import local/hugetrig

pub fn pixel(legs: [F64], wavelength: F64) -> F64 { hugetrig.brightness_path(legs, wavelength) }
END

report own js
report own wasm

exit $status
