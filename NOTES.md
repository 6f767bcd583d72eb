# Notes

## Open questions
None.

## Rules that must always hold
1. Taking my input as exact, every finite result is within one unit in the last place, however large the angle or the path is and however close to a multiple of a right angle. That includes a brightness, however close to dark.
2. A phase held as two doubles loses no digit of either, and a path loses no digit of any leg.
3. Reduction agrees with slow long division by an independently computed pi, and so does every stored bit of two over pi.
4. The true value is always inside the tracked error bound, and a rounding that the bound leaves in doubt is done again with more words. The last attempt isn't done again, and is still within one unit in the last place, which is enough for a path too.
5. An infinite or undefined input gives an undefined result (NaN), and so does a wavelength that isn't positive. Every other input gets an answer.
6. A slice gives the same results as its angles, phases or paths would singly, in the same order.
7. In a native build, a million phases, or a million paths of four legs, take no more than a few seconds, and huge ones cost about the same as moderate ones. More legs cost at most in proportion.
8. A program, page or library that imports the package can be proved and released, even under `must not panic`, whichever calls and public lemmas it uses. No call panics.
9. Adding whole wavelengths to a path, reordering its legs or splitting one exactly changes no bit of any result.
10. A wrapped phase's size is never above 3.141592653589793.
11. A brightness that isn't NaN is from 0 to 1, and is never -0.
12. Swapping the two beams, which negates every leg, changes no bit of the brightness.
13. In a program that imports the package, a call for one angle, phase or path never allocates.
14. The package's own library can be released as JavaScript and as Wasm, with all 26 calls and the native results.

## Other rules
- A phase's parts may be any two doubles, in either order. Their exact sum is the angle, even if it's too large for a double.
- The sine, tangent and wrapped phase of a zero angle keep its sign. A phase that adds up to zero has the sign that adding its parts as doubles gives, so `Phase { high: -0.0, low: 0.0 }` is +0.
- A path's length is the exact sum of its legs, even if that's too large for a double, and 0 if it has none. Its phase is exactly 2 pi times its length, over the wavelength.
- At exactly a whole number of quarter wavelengths, the sine and cosine are exactly 0, 1 or -1. The tangent is +infinity a quarter past a whole number of wavelengths, and -infinity three quarters past.
- A path's result whose true value is exactly zero is +0, whatever the signs of its legs.
- A result too small for a normal double becomes a subnormal or a zero, and a tangent too large becomes an infinity. Each has the true value's sign.
- A wrapped phase is the phase less the nearest whole number of turns, in radians. A path of exactly an odd number of half wavelengths gives +3.141592653589793, and an angle whose size is at most that comes back unchanged.
- A path's brightness is 1 plus the true cosine of its phase, all divided by 2. It's exactly 1 at a whole number of wavelengths, 0.5 at an odd number of quarters and +0 at an odd number of halves, and NaN wherever the path's cosine is.
