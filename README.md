# hugetrig
hugetrig is a Stet package for people who model waves over long distances, such as X-rays off a mirror or the two beams of an interferometer. Their phases run to billions of radians, where ordinary floating-point arithmetic throws away the digits that matter. This package gives the sine, cosine, tangent and wrapped phase, and the brightness where two beams meet. Each is accurate to the last place of a double, however large the angle or long the path.

## A first program
In an empty folder, create a program and add the package. Replace PATH/TO/HUGETRIG with the folder that this README is in.

```sh
stet new . tool empty
stet add PATH/TO/HUGETRIG local/hugetrig
```

Put this in src/main.stet:

```stet
import local/hugetrig { Phase }

fn main() {
  // X-rays with a wavelength of 0.1 nm travel 30 m, and then a small step. A path is the exact sum
  // of its legs, so the step loses no digit.
  legs = [30.0, 17e-12]
  Console.print("sine of the path: {hugetrig.sin_path(legs, wavelength: 1e-10)}")
  Console.print("wrapped phase: {hugetrig.wrap_path(legs, wavelength: 1e-10)}")

  // They meet a beam that has come 29.5 m.
  difference = [30.0, 17e-12, -29.5]
  Console.print("brightness: {hugetrig.brightness_path(difference, wavelength: 1e-10)}")

  // An angle is in radians, and may be any size.
  Console.print("sine of an angle: {hugetrig.sin(1e22)}")
  Console.print("cosines of two: {hugetrig.cos_each([0.0, 1e300])}")

  // A phase is the exact sum of two doubles. One double would lose the 0.5.
  phase = Phase { high: 1e22, low: 0.5 }
  Console.print("sine of a phase: {phase.sin()}")
}
```

Then run it:

```sh
stet run
```

It prints:

```text
sine of the path: 0.87627359447182
wrapped phase: 1.0680728291464654
brightness: 0.7408773385396461
sine of an angle: -0.8522008497671888
cosines of two: [1, -0.5753861119575491]
sine of a phase: -0.4970340746900952
```

For a longer example, run `stet run demo/main.stet` in this package's folder. It works out the phases of X-rays off a mirror, beside what plain doubles would give.

## The calls
| For | Call |
|-|-|
| One angle | `sin(angle)`, `cos(angle)`, `tan(angle)`, `wrap(angle)` |
| One phase | `phase.sin()`, `phase.cos()`, `phase.tan()`, `phase.wrap()` |
| One path | `sin_path(legs, wavelength)`, `cos_path`, `tan_path`, `wrap_path`, `brightness_path` |
| A slice of angles, giving a List | `sin_each`, `cos_each`, `tan_each`, `wrap_each` |
| A slice of phases, giving a List | `sin_each_phase`, `cos_each_phase`, `tan_each_phase`, `wrap_each_phase` |
| A slice of paths, each a List of legs, giving a List | `sin_each_path(paths, wavelength)`, `cos_each_path`, `tan_each_path`, `wrap_each_path`, `brightness_each_path` |

Angles are in radians, and are taken as exact. An infinity or a NaN gives NaN. A phase's two parts may have any sizes and signs.

Every finite result is within one unit in the last place, which means that the true value is strictly between the doubles on either side of it. For an angle or a phase, it's been the nearest double in every case tried. A path's result can be the second nearest, if it's subnormal or the true value is almost exactly halfway between two doubles. For example, at a wavelength of 1, the legs 0.08252443440982601, -3.6880399755650824e-18, -1.251003306169851e-34, -7.767024585212686e-51 and 5.460566079961824e-67 give the sine 0.49559202004942315, though the true value is just past halfway to 0.4955920200494232.

A wrapped phase is the phase less the nearest whole number of turns, in radians. Its size is never above 3.141592653589793, and an angle that's no larger comes back unchanged.

### Paths
A path is any number of legs, of any sizes and signs, and its length is their exact sum. Its phase is exactly 2 pi times its length, over the wavelength, which is in the same unit. So a wavelength of 1 gives angles in turns, and 360 gives degrees. To take one path from another, negate its legs.

**A wavelength such as `1e-10` means the nearest double,** which is then taken as exact, and so does each leg. That double is 3.6e-27 more than a tenth of a nanometer, which over 30 m moves the phase by 6.9e-5 radians. If that matters, choose a unit in which the wavelength is a whole number.

| Past a whole number of wavelengths by exactly | Sine | Cosine | Tangent | Wrapped phase | Brightness |
|-|-|-|-|-|-|
| Nothing | +0 | 1 | +0 | +0 | 1 |
| A quarter | 1 | +0 | +infinity | 1.5707963267948966 | 0.5 |
| A half | +0 | -1 | +0 | 3.141592653589793 | +0 |
| Three quarters | -1 | +0 | -infinity | -1.5707963267948966 | 0.5 |

Very near those, a result that's too small for a normal double becomes a subnormal or a zero, and a tangent that's too large becomes an infinity. Each has the true value's sign. Every result is NaN if a leg isn't finite, or if the wavelength isn't finite and positive. In a slice, a bad leg spoils only its own path.

### Brightness
A path's brightness is 1 plus the cosine of its phase, all divided by 2. It's what two equal beams give when their paths differ by that length, as a share of the most that they can give. It's from 0 to 1 and never -0, or else NaN where the cosine is. Swapping the beams, which negates every leg, changes no bit of it.

It's within one unit in the last place even beside a dark fringe, where working it out from `cos_path` loses every digit. At a wavelength of 1, the legs 0.5 and 1e-10 have a cosine that rounds to -1, and a brightness of 9.869604401089359e-20.

### Releasing your program
Your program's first `stet prove` or `stet release` takes a minute or two, since it proves some of the package's claims again. A program, page or library can make any call under `must not panic`. `stet add` warns of 2 unproved guards (run-time checks), but the proof that no call panics rules out their failing.

Your own proofs can cite two lemmas, `swapping_beams_changes_nothing` and `whole_wavelengths_change_nothing`, for any path that a program can hold.

## From JavaScript
Either command, run in this folder, releases an npm package that has all 26 calls and gives the native results:

```sh
stet release hugetrig.stet --lib js -o out/js
stet release hugetrig.stet --lib wasm -o out/wasm
```

Both have the same interface, with names in camelCase:

```js
import { Phase, brightnessPath, sin } from "./out/wasm/index.js";

sin(1e22); // -0.8522008497671888
Phase.sin({ high: 1e22, low: 0.5 }); // -0.4970340746900952
brightnessPath([30, 17e-12, -29.5], 1e-10); // 0.7408773385396461
```

**Choose Wasm for heavy work.** The JavaScript is about 20 times slower, as these times in node 22 show. A native build is faster than either.

| A million | `--lib js` | `--lib wasm` |
|-|-|-|
| Brightnesses of paths of four legs | 27 s | 1.3 s |
| Sines of phases | 3 s | 0.2 s |

## Speed
In a native build, on one core of a recent Xeon, a million sines or cosines take about 30 ms, and tangents 60 ms. Phases take 10 ms more, and wrapping a million angles takes about 20 ms. The times are the same for angles near 10, 1e10 and 1e300.

A million paths of four legs take 0.4 to 0.5 s, for their brightness too, whether they're ten wavelengths long or 1e300. Each further leg adds about 50 ns to a path.

The rare inputs that are hardest to round take longer, at about 1.4 microseconds for a phase and 1.6 for a path. test/speed.sh measures all of these.

## What's proved, and what's only tested
### Proved
- **A result is within one unit in the last place.** The proof takes the package's digits of pi as right, and stops just before the answer is stored in a double. Those steps are only tested, as the next list says. It covers:
  - the sine, cosine, tangent and wrapped phase of every finite angle or phase that isn't tiny (smaller than 2^-54)
  - those four and the brightness of every path with finite legs and a finite, positive wavelength, however near the result is to 0.
- **At exactly a whole number of quarter wavelengths,** a path's results are those in the table under "Paths", bit for bit.
- **Wrapping leaves an angle unchanged** if its size is at most 3.141592653589793. A phase wraps to `high + low` if that sum's size is below that number.
- **Negating every leg changes no bit of the brightness,** for any legs and any wavelength.
- **Two paths whose lengths differ by whole wavelengths give the same bits.** That includes reordering the legs or splitting one exactly, which leave the length as it was.
- **An infinite or undefined angle gives NaN.** So does a phase with such a part, a path with such a leg, or a wavelength that isn't finite and positive.
- **A slice's call gives one result for each item,** in order, identical to the single call's.
- **No call panics.** A call for one angle, phase or path also ends, and doesn't allocate. That leaves out JavaScript, whose engine decides what's allocated, and the copying of a phase from another language.

### Only tested
The accuracy proof leaves these to tests:
- **The package's digits of pi are right.** It stores them as bits of 2/pi, and a test checks each bit against a pi that's computed independently.
- **The answer is stored in a double correctly.** The proof ends with the answer's sign, digits and exponent. Tests show that storing them is exact for a normal double, and that an angle or a phase that isn't tiny always gives one.
- **A path's result that's too small or too large for a normal double is right.** A subnormal is still within one place, too large a tangent is an infinity, and these and the zeros have the true value's sign.
- **The sine, cosine and tangent of a tiny angle are right,** and so are the signs of their zeros. That includes a phase whose parts cancel to below 2^-54, or exactly.
- **The brightness is 1 plus the cosine, halved.** The proof takes it to be the squared cosine of half the phase, which is the same number.
- **Each result is in its range.** A finite angle or phase gives a finite result, and a valid path never gives NaN. A sine or cosine is from -1 to 1, a brightness is from 0 to 1 and never -0, and a wrapped phase's size is at most 3.141592653589793.

These are only tested too:
- **Results are usually the nearest double.** The tests compare them with a slow version in big integers, which shares no code with the package or its claims. They try angles at every exponent, each exponent's closest double to a multiple of a right angle, and phases that cancel, overflow or nearly tie. They also try random paths at every distance from a quarter wavelength. All give the nearest double, apart from a path's subnormal results.
- **Taking right angles out of an angle agrees with long division** in that slow version.
- **The calls are fast,** and huge inputs cost about the same as moderate ones.
- **Programs, JavaScript libraries and pages that import the package can be released.** Between them, those that are tried make every call and cite both lemmas.
- **The package's own JavaScript and Wasm libraries give the native results.** No proof covers the code that's generated for them.

## Changing the package
The rest of this README is for the package's programmers. NOTES.md has the rules that a change has to keep.

| Where | What |
|-|-|
| hugetrig.stet, proved.stet | The 26 calls, the two public lemmas and their claims |
| core/ | The code, with each module's claims and tests. truth.stet and accuracy.stet say what the claims mean by the true value |
| core/proofs/ | The lemmas, with plain facts about division in division.stet |
| hugetrig.tests, paths.tests | The tests of the public calls |
| test_helpers/ | What the tests share, including the slow version in reference.tests |
| test/ | The scripts that `stet test --scripts` runs, one of which times bench/ |
| slow/ | The checks that importers and libraries can be released |

After any change to the code or the proofs, run all three of these. The last takes about twenty minutes, and can fail even when the others pass.

```sh
stet prove --thorough
stet test --thorough --scripts
slow/importers.sh
```

### How it works
core/reduction.stet multiplies the angle by a window of the stored bits of 2/pi (Payne-Hanek reduction), which gives the quadrant and a remainder. core/series.stet sums a Taylor series in 64-bit words, and core/estimate.stet tracks a bound on the error. If the bound reaches the midpoint between two doubles, or the remainder has lost too many bits, core/attempts.stet starts again with more words.

| Attempt | Words to reduce in | Words to sum in | What's left for the next |
|-|-|-|-|
| First | 2 | 1 | About 1.5% of sines and cosines, and 5% of tangents |
| Second | 4 | 2 | Inputs that were searched for, and paths within about 2^-126 wavelengths of a quarter |
| Last | 38 | 4 | Nothing. Even if in doubt, it's within one unit in the last place |

An angle below 2^-54 needs no series, since its sine and tangent round to the angle itself, apart from ties. Nor does a wrapped phase, which is the remainder after whole turns in place of right angles. core/evaluation.stet picks out the inputs that need no attempt at all.

A path needs no bits of 2/pi. core/path.stet adds up its legs in 36 words and divides by the wavelength, which leaves an exact fraction of a turn. Unless that's a whole number of quarters, it goes through the same attempts.

core/brightness.stet works out a brightness as the squared cosine of half the phase, which is the same number with nothing to cancel. The fraction of a turn is first folded to at most a half, exactly, so a path and its negation are the same from there on.

### What's proved of the parts
- For every input that's reduced, the true value is inside the tracked error bound at every step, and a result from the first two attempts is the nearest possible in 53 bits. The share of results that each attempt settles is only tested.
- The last attempt always has enough words to be within one place, however close the input is to a multiple of a right angle. It may not give the nearest double.
- The multiword sums, products, shifts and quotients are exact, apart from rounding down or wrapping where they say so.
- `stet check` proves every index, sum and range in this folder.

Proofs have no real numbers, so the claims are about every pi that fits the stored bits, and every partial sum of Taylor's series from the 28th on.

### Code for importers' proofs
A program that imports the package proves the claims that it relies on again, with its own search and without the saved proofs in proofs/. So it can fail where `stet prove` passes here, and its author can't mend that. It happens in two ways:
- A proof that takes a long search here may not be found there.
- A guard (a run-time check) that only a long claim rules out may be accepted here, and refused under an importer's `must not panic`. A page or a JavaScript library refuses the most, so test/guards.sh allows no guard in the package's JavaScript.

So some code is written in a roundabout way, to keep a proof short or to remove a guard. Each such place has a comment that begins "For importers", and says what fails without it. Run slow/importers.sh before you simplify one.
