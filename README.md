# hugetrig
Sine, cosine, tangent, wrapped phase and brightness that stay accurate to the last place, however large the angle or long the path. Add it to a Stet program with `stet add PATH/TO/THIS/FOLDER local/hugetrig`.

```stet
import local/hugetrig { Phase }

fn main() {
  Console.print("{hugetrig.sin(1e22)}")  // -0.8522008497671888

  // A phase is the exact sum of two doubles. One double would lose the 0.5.
  phase = Phase { high: 1e22, low: 0.5 }
  Console.print("{phase.sin()}")  // -0.4970340746900952

  Console.print("{hugetrig.cos_each([0.0, 1e300])}")  // [1, -0.5753861119575491]

  // A path is the exact sum of its legs. This one is 30 m and a small step, at 0.1 nm.
  legs = [30.0, 17e-12]
  Console.print("{hugetrig.sin_path(legs, wavelength: 1e-10)}")  // 0.87627359447182
  Console.print("{hugetrig.wrap_path(legs, wavelength: 1e-10)}")  // 1.0680728291464654

  // It meets a beam that has come 29.5 m.
  difference = [30.0, 17e-12, -29.5]
  Console.print("{hugetrig.brightness_path(difference, wavelength: 1e-10)}")  // 0.7408773385396461
}
```

| For | Call |
|-|-|
| One angle | `sin(angle)`, `cos(angle)`, `tan(angle)`, `wrap(angle)` |
| One phase | `phase.sin()`, `phase.cos()`, `phase.tan()`, `phase.wrap()` |
| One path | `sin_path(legs, wavelength)`, `cos_path`, `tan_path`, `wrap_path`, `brightness_path` |
| A slice of angles, giving a List | `sin_each`, `cos_each`, `tan_each`, `wrap_each` |
| A slice of phases, giving a List | `sin_each_phase`, `cos_each_phase`, `tan_each_phase`, `wrap_each_phase` |
| A slice of paths, each a List of legs, giving a List | `sin_each_path(paths, wavelength)`, `cos_each_path`, `tan_each_path`, `wrap_each_path`, `brightness_each_path` |

Angles are in radians, and are taken as exact. An infinity or a NaN gives NaN. A phase's two parts may have any sizes and signs.

Every finite result is within one unit in the last place. For an angle or a phase, it's been the nearest double in every case tried. A path's result can be the second nearest, if it's subnormal or the true value is almost exactly halfway between two doubles.

A wrapped phase is the phase less the nearest whole number of turns, in radians. Its size is never above 3.141592653589793, and an angle that's no larger comes back unchanged.

### Paths
A path is any number of legs, of any sizes and signs, and its length is their exact sum. Its phase is exactly 2 pi times its length, over the wavelength, which is in the same unit. So a wavelength of 1 gives angles in turns, and 360 gives degrees. To take one path from another, negate its legs.

**A wavelength such as `1e-10` means the nearest double,** which is then taken as exact, and so does each leg. That double is 3.6e-27 more than a tenth of a nanometer, which over 30 m moves the phase by 6.9e-5 radians. If that matters, choose a unit in which the wavelength is a whole number.

| Past a whole number of wavelengths by exactly | Sine | Cosine | Tangent | Wrapped phase | Brightness |
|-|-|-|-|-|-|
| Nothing | +0 | 1 | +0 | +0 | 1 |
| A quarter | 1 | +0 | +infinity | 1.5707963267948966 | 0.5 |
| A half | +0 | -1 | +0 | 3.141592653589793 | +0 |
| Three quarters | -1 | +0 | -infinity | -1.5707963267948966 | 0.5 |

Very near those, a result that's too small for a normal double becomes a subnormal or a zero, and a tangent that's too large becomes an infinity. Each has the true value's sign. Every result is NaN if a leg isn't finite, or if the wavelength isn't finite and positive. In a slice, a bad leg spoils only its own path.

### Brightness
A path's brightness is 1 plus the cosine of its phase, all divided by 2. It's what two equal beams give when their paths differ by that length, as a share of the most that they can give. It's from 0 to 1 and never -0, or else NaN where the cosine is. Swapping the beams, which negates every leg, changes no bit of it.

It's within one unit in the last place even beside a dark fringe, where working it out from `cos_path` loses every digit. At a wavelength of 1, the legs 0.5 and 1e-10 have a cosine that rounds to -1, and a brightness of 9.869604401089359e-20.

### Using it
Your program's first `stet prove` or `stet release` takes a minute or two, since it proves some of the package's claims again. A program, page or library can make any call under `must not panic`.

Your own proofs can cite two lemmas, `swapping_beams_changes_nothing` and `whole_wavelengths_change_nothing`, for any path that a program can hold.

demo/main.stet works out the phases of X-rays off a mirror, from their legs and wavelength. Build it with `stet build demo/main.stet -o tmp/demo`, and run `tmp/demo`.

### From JavaScript
Either command, run in this folder, releases an npm package that has all 26 calls and gives the native results:

```sh
stet release hugetrig.stet --lib js -o out/js
stet release hugetrig.stet --lib wasm -o out/wasm
```

Both have the same interface, with names in camelCase:

```js
import { Phase, brightnessPath, sin } from "./out/wasm/index.js";

sin(1e22); // -0.8522008497671888
Phase.sin({ high: 1e22, low: 0.5 }); // -0.4970340746900952
brightnessPath([30, 17e-12, -29.5], 1e-10); // 0.7408773385396461
```

**Choose Wasm for heavy work.** The JavaScript is about 20 times slower, as these times in node 22 show. A native build is faster than either.

| A million | `--lib js` | `--lib wasm` |
|-|-|-|
| Brightnesses of paths of four legs | 27 s | 1.3 s |
| Sines of phases | 3 s | 0.2 s |

## Speed
In a native build, on one core of a recent Xeon, a million sines or cosines take about 30 ms, and tangents 60 ms. Phases take 10 ms more. The times are the same for angles near 10, 1e10 and 1e300. A phase that needs every attempt takes about 1.4 microseconds.

Wrapping a million angles takes about 20 ms. A million paths of four legs take 0.4 to 0.5 s, for their brightness too, whether they're ten wavelengths long or 1e300, and each further leg adds about 50 ns to a path. A path that needs every attempt takes about 1.6 microseconds. test/speed.sh measures all of these.

## How it works
core/reduction.stet multiplies the angle by a window of the stored bits of 2/pi (Payne-Hanek reduction), which gives the quadrant and a remainder. core/series.stet sums a Taylor series in 64-bit words, and core/estimate.stet tracks a bound on the error. If the bound reaches the midpoint between two doubles, or the remainder has lost too many bits, core/attempts.stet starts again with more words.

| Attempt | Words to reduce in | Words to sum in | What's left for the next |
|-|-|-|-|
| First | 2 | 1 | About 1.5% of sines and cosines, and 5% of tangents |
| Second | 4 | 2 | Inputs that were searched for, and paths within about 2^-126 wavelengths of a quarter |
| Last | 38 | 4 | Nothing. Even if in doubt, it's within one unit in the last place |

An angle below 2^-54 needs no series, since its sine and tangent round to the angle itself, apart from ties. Nor does a wrapped phase, which is the remainder after whole turns in place of right angles.

A path needs no bits of 2/pi. core/path.stet adds up its legs in 36 words and divides by the wavelength, which leaves an exact fraction of a turn. Unless that's a whole number of quarters, it goes through the same attempts.

A brightness is the squared cosine of half the phase, which is the same number with nothing to cancel. The fraction of a turn is first folded to at most a half, exactly, so a path and its negation are the same from there on.

## What's proved, and what's tested
### Proved
- **A result is within one unit in the last place,** which means that the true value is strictly between the result's two neighbors. The proof runs from the bits of the input to the result's sign, 53 bits and exponent. Packing those in a double is only tested, as are the other steps under "Where the accuracy proof stops". It covers:
  - the sine, cosine, tangent and wrapped phase of every finite angle or phase that isn't tiny (smaller than 2^-54)
  - those four and the brightness of every path with finite legs and a finite, positive wavelength, however near the result is to 0.
- **At exactly a whole number of quarter wavelengths,** a path's results are those in the table above, bit for bit.
- **Wrapping leaves an angle unchanged** if its size is at most 3.141592653589793. A phase wraps to `high + low` if that sum's size is below that number.
- **Negating every leg changes no bit of the brightness,** for any legs and any wavelength.
- **Two paths whose lengths differ by whole wavelengths give the same bits.** That includes reordering the legs or splitting one exactly, which leave the length as it was.
- For every input that's reduced, the true value is inside the tracked error bound at every step, and a result from the first two attempts is the nearest possible in 53 bits.
- The last attempt always has enough words to be within one place, however close the input is to a multiple of a right angle. It may not give the nearest double.
- The multiword sums, products, shifts and quotients are exact, apart from rounding down or wrapping where they say so.
- An infinite or undefined angle, or a phase with such a part, gives NaN. So does a path with such a leg, or a wavelength that isn't finite and positive.
- No call panics. A call for one angle, phase or path also ends, and doesn't allocate. That leaves out JavaScript, whose engine decides what's allocated, and the copying of a phase from another language.
- A slice's call gives one result for each item, in order, identical to the single call's.

The claims about each call are in hugetrig.stet and proved.stet, and the rest are beside their code in core/. core/truth.stet and core/accuracy.stet say what they mean by the true value, and the lemmas are in core/proofs/.

### Where the accuracy proof stops
Each of these is only tested:
- **The stored bits of 2/pi.** Proofs have no real numbers, so the claims are about every pi that fits those bits, and every partial sum of Taylor's series from the 28th on. A test checks each bit against a pi from Machin's formula.
- **The formula for brightness.** The claim takes the true brightness to be the squared cosine of half the phase. Tests compare it with 1 plus the cosine, halved.
- **Packing the result in a double,** which scales it by `ldexp` and sets its sign bit. Tests show that it's exact for normal doubles. They also show, by continued fractions, that an angle or a phase that isn't tiny always gives a normal double.
- **The range of each result:** that a finite angle or phase gives a finite result, that a valid path never gives NaN, that a sine or cosine is from -1 to 1, that a brightness is from 0 to 1 and never -0, and that a wrapped phase's size is at most 3.141592653589793.
- **A path's results that are too small or too large for a normal double.** Packing rounds a subnormal a second time, so it may not be the nearest double. Tests show that it's still within one place, that too large a tangent is an infinity, and that these and the zeros have the true value's sign.
- **The sine, cosine and tangent of tiny angles,** the ties that they break, and the signs of their zeros. That includes a phase whose parts cancel to below 2^-54, or exactly.

### Also only tested
The tests compare with a slow version in big integers (test_helpers/reference.tests), which shares no code with the package or its claims:
- Reduction agrees with long division.
- Results are the nearest doubles, even from the last attempt: at every exponent, for each exponent's closest double to a multiple of a right angle, and for phases that cancel, overflow or nearly tie.
- So are the results of random paths, at every distance from a quarter wavelength, apart from subnormals. A path that's built to nearly tie can get the second nearest, and paths.tests has one.

Speed is tested too, as is the share of results that each attempt settles.

slow/importers.sh tests, with no cache, that these can be released:
- programs, JavaScript libraries and a page that import the package, and between them make every call and cite both lemmas
- the package's own JavaScript and Wasm libraries, whose results it compares with native ones. No proof covers the code that's generated for them.

That can fail even when `stet prove` passes here. It takes about twenty minutes and `stet test` doesn't run it, so run it after any change to the code or the proofs.

`stet check` proves every index, sum and range in this folder, and test/guards.sh tests that the JavaScript keeps no guard (run-time check). In your program, `stet add` still warns of 2 unproved guards. The claim that no call panics rules out their failing.

## Code for importers' proofs
A program that imports the package proves the claims that it relies on again, with its own search and without the saved proofs in proofs/. So it can fail where `stet prove` passes here, and its author can't mend that. It happens in two ways:
- A proof that takes a long search here may not be found there.
- A guard (a run-time check) that only a long claim rules out may be accepted here, and refused under an importer's `must not panic`. A page or a JavaScript library refuses the most, so test/guards.sh allows no guard in the package's JavaScript.

So some code is written in a roundabout way, to keep a proof short or to remove a guard. Each such place has a comment that begins "For importers", and says what fails without it. Run slow/importers.sh before you simplify one.
