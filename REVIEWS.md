# Reviews

## 2027-01-06, at 9711657
**No bug found.**

### What was tried
- **113,265 angles, phases and paths against mpmath,** through a program that imports the package, by both the single and the slice calls. Every finite result was within one place, with the right sign. Every result for an angle or a phase was the nearest double.
  - Angles and phases: every exponent, each one's closest double to a multiple of a right angle, low parts that cancel the remainder, tiny ties, parts that cancel or overflow, both zeros, infinities and NaN.
  - Paths: on and beside quarter wavelengths, every whole degree, subnormal, huge and bad wavelengths, results at the edges of underflow and overflow, and results built to be almost halfway between two doubles. Every valid path's brightness was from +0 to 1.
- **Speed.** A million tangents take about 70 ms at 1, 1e10 or 1e300, and 1.5 s for a phase that needs every attempt. A million brightnesses of four legs take 0.3 to 1.4 s, at wavelengths from 5e-324 to 1e300. One path of 20 million of the most negative double takes 0.9 s, and its sine is right.
- **Importing it.** slow/importers.sh passes. So do releases of two programs that each make just one call, on run-time input, under `must not panic`, and so does an importer's `stet prove deps`.

### For the owner to decide
Neither of these breaks the spec.
1. **Is one place enough for a path, or should it be the nearest double?** README.md said that only subnormal results had missed the nearest, and now names both cases.
   - At wavelength 1, the legs 0.08252443440982601, -3.6880399755650824e-18, -1.251003306169851e-34, -7.767024585212686e-51 and 5.460566079961824e-67 give the sine 0.49559202004942315. The true value is 3e-66 of a place past the midpoint, so 0.4955920200494232 is nearer. About half of the paths built that way with five or six legs miss, in all five calls, and none did with fewer. Rule 4 in NOTES.md says that a rounding in doubt is done again with more words, but the last attempt's isn't.
   - At wavelength 2.325883917745942e137, the leg 2.5876317902081226e-172 gives the subnormal sine 6.990275791744146e-309, which is 0.53 of a place off.
2. **Is a warning to importers acceptable?** `stet add` prints "has 4 unproved guards that could panic. Its claims may rule those out", though `stet check` here finds none. The claims do rule them out, and nothing panicked. README.md said that no check remains at run time, and now explains the warning.

These gaps could surprise a user too, but the tickets ask for them, and they behave as README.md says:
- An infinity or a zero doesn't show that a path is exactly on a quarter. At wavelength 1, the legs 0.25 and 5e-324 give the tangent -infinity, and 0.5 and 1e-170 give the brightness +0.
- A decimal wavelength means its nearest double. The leg 30 at wavelength 1e-10 gives the sine -6.9e-5, where 3e11 at wavelength 1 gives 0.

## 2027-01-06, at 8f8881b
**Two bugs found. Each stops an importer's release.** No result was wrong. The last review used a native Stet program, so this one tried the other ways to use the package.

### Bugs
1. **A web page or a JavaScript library can't be released if it makes a path's call under `must not panic`.**
   - Input: run `stet new fringe package empty`, add this package as local/hugetrig, and put this in fringe.stet. Then run `stet release fringe.stet --lib js -o out/js`, with or without `--fresh`.
     ```stet
     pub module

     must not panic

     import local/hugetrig

     export fn pixel(legs: [F64], wavelength: F64) -> F64 { hugetrig.brightness_path(legs, wavelength) }
     ```
   - Right answer: it's released. Rule 8 in NOTES.md says that an importer can be, "even under `must not panic`", and README.md says that the package can be called under it.
   - What happened: the release fails with "`brightness_path` may panic … It reaches an unproved guard at deps/local.hugetrig/core/path.stet:155, and 1 other place". So does `stet release` of a page from `stet new DIR web` that has that function in a `must not panic` module. The library fails with `sin_path`, `cos_path`, `tan_path` or `wrap_path` too, at core/evaluation.stet:66.
   - It passes for `--lib c` and `--lib wasm`, or under `must only panic explicitly`, or if it calls `sin`, `cos`, `tan`, `wrap` or `Phase.sin` instead.
2. **A program that uses either public lemma can't be proved or released.** Those are `swapping_beams_changes_nothing` and `whole_wavelengths_change_nothing`.
   - Input: run `stet new DIR tool empty`, add this package, and put this in src/main.stet. Then run `stet release --fresh -o out/main`.
     ```stet
     import local/hugetrig

     fn pixel(x: F64) -> F64 {
       claim identical(result, hugetrig.brightness_path([-x], 1.0))

       proof hugetrig.swapping_beams_changes_nothing([x], [-x], 1.0)
       hugetrig.brightness_path([x], 1.0)
     }

     fn main() { Console.print("{pixel(0.25)}") }
     ```
   - Right answer: it's proved and released, by rule 8. The claim is just the lemma's own, AGENTS.md says that callers can use whatever is `pub`, and `stet prove --thorough` passes with the same code in a subfolder of this package.
   - What happened: the release fails with "the proof obligation on hugetrig.stet:268 isn't proved … It couldn't prove `a.size <= 1 << 48`", though the path has one leg. A proof that calls `whole_wavelengths_change_nothing([x, y], [y, x], 1.0, 0)`, for finite x and y, fails the same way at core/path.stet:121. `stet prove --thorough` fails too, while the importer's `stet prove deps` passes.

### What else was tried
- **31,341 phases and 12,638 paths against mpmath,** through the Python library. All 188,554 results were the nearest double, apart from 23 subnormals of paths, which were next to it.
  - Phases: two huge parts whose remainders cancel, to as little as 2^-116 of a right angle (found by lattice reduction), results that nearly tie, and ties at every small exponent.
  - Paths: every exponent of the wavelength, long carries, up to 3,000 legs, and subnormal brightnesses.
- **The same inputs from C, and from unreleased JavaScript and Wasm builds,** gave the same bits. So did several threads at once, each of a host's rounding modes, flush-to-zero, and a stack of 96 KB.
- **Other uses.** Constants worked out at build time match the same calls made in tasks, by `stet run` and in a release. `stet publish` passes. Without `must not panic`, so do the releases of an importing page, package, and C, JavaScript or Wasm library.

### For the owner to decide
1. **Does "a million in a few seconds" (rule 7) cover JavaScript?** Without its `must` line, bug 1's library takes 28 s in node for a million paths `[30, i * 17e-12, -29.5, 0.25]` at wavelength 1e-10. As Wasm it takes 1.3 s. A million phases take 3 s for sines and 6.5 s for tangents in JavaScript. README.md gives only native times.
2. **Should the package itself be releasable for JavaScript and Wasm?** AGENTS.md says that other languages can call each `export fn`, but the spec and README.md name none. `stet release hugetrig.stet --lib LANGUAGE -o DIR` passes for c, python and rust. For js it fails on an unproved guard at core/reduction.stet:245, and for wasm on `claim never allocates` in all four of `Phase`'s methods.
