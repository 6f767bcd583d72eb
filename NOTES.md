# Notes

## Open questions
None.

## Rules that must always hold
1. Every digit of an angle, a phase's parts and a path's legs is taken as exact, and every finite result is within one unit in the last place. That holds however large the input is, and however close to a multiple of a right angle or to dark.
2. Reduction agrees with slow long division by an independently computed pi, and so does every stored bit of two over pi.
3. The true value is always inside the tracked error bound. A rounding that the bound leaves in doubt is done again with more words, apart from the last attempt's.
4. An infinite or undefined input gives an undefined result (NaN), and so does a wavelength that isn't positive. Every other input gets an answer, and no call panics.
5. A wrapped phase's size is never above 3.141592653589793. A brightness that isn't NaN is from 0 to 1, and is never -0.
6. A slice gives the same results as its angles, phases or paths would singly, in the same order.
7. Adding whole wavelengths to a path, reordering its legs or splitting one exactly changes no bit of any result. Negating every leg, which swaps the two beams, changes no bit of the brightness.
8. In a native build, a million phases, or a million paths of four legs, take no more than a few seconds, and huge ones cost about the same as moderate ones. More legs cost at most in proportion.
9. In a program that imports the package, a call for one angle, phase or path never allocates.
10. A program, page or library that imports the package can be proved and released, even under `must not panic`, whichever calls and public lemmas it uses. The package's own library can be released as JavaScript and as Wasm, with all 26 calls and the native results.

## Other rules
- A phase or a path counts as its exact sum even if that's too large for a double. A path with no legs has length 0.
- The sine, tangent and wrapped phase of a zero angle keep its sign. A phase that adds up to zero has the sign that adding its parts as doubles gives, so `Phase { high: -0.0, low: 0.0 }` is +0.
