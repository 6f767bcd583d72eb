# Reviews

## 2027-01-06, at 9711657
**No bug found.**

### What was tried
- **113,265 angles, phases and paths against mpmath,** through a program that imports the package, by both the single and the slice calls. Every finite result was within one place, with the right sign. Every result for an angle or a phase was the nearest double.
  - Angles and phases: every exponent, each one's closest double to a multiple of a right angle, low parts that cancel the remainder, tiny ties, parts that cancel or overflow, both zeros, infinities and NaN.
  - Paths: on and beside quarter wavelengths, every whole degree, subnormal, huge and bad wavelengths, results at the edges of underflow and overflow, and results built to be almost halfway between two doubles. Every valid path's brightness was from +0 to 1.
- **Speed.** A million tangents take about 70 ms at 1, 1e10 or 1e300, and 1.5 s for a phase that needs every attempt. A million brightnesses of four legs take 0.3 to 1.4 s, at wavelengths from 5e-324 to 1e300. One path of 20 million of the most negative double takes 0.9 s, and its sine is right.
- **Importing it.** slow/importers.sh passes. So do releases of two programs that each make just one call, on run-time input, under `must not panic`, and so does an importer's `stet prove deps`.

### For the owner to decide
Neither of these breaks the spec.
1. **Is one place enough for a path, or should it be the nearest double?** README.md said that only subnormal results had missed the nearest, and now names both cases.
   - At wavelength 1, the legs 0.08252443440982601, -3.6880399755650824e-18, -1.251003306169851e-34, -7.767024585212686e-51 and 5.460566079961824e-67 give the sine 0.49559202004942315. The true value is 3e-66 of a place past the midpoint, so 0.4955920200494232 is nearer. About half of the paths built that way with five or six legs miss, in all five calls, and none did with fewer. Rule 4 in NOTES.md says that a rounding in doubt is done again with more words, but the last attempt's isn't.
   - At wavelength 2.325883917745942e137, the leg 2.5876317902081226e-172 gives the subnormal sine 6.990275791744146e-309, which is 0.53 of a place off.
2. **Is a warning to importers acceptable?** `stet add` prints "has 4 unproved guards that could panic. Its claims may rule those out", though `stet check` here finds none. The claims do rule them out, and nothing panicked. README.md said that no check remains at run time, and now explains the warning.

These gaps could surprise a user too, but the tickets ask for them, and they behave as README.md says:
- An infinity or a zero doesn't show that a path is exactly on a quarter. At wavelength 1, the legs 0.25 and 5e-324 give the tangent -infinity, and 0.5 and 1e-170 give the brightness +0.
- A decimal wavelength means its nearest double. The leg 30 at wavelength 1e-10 gives the sine -6.9e-5, where 3e11 at wavelength 1 gives 0.
