# Notes

## Open questions
- SPEC.md doesn't say whether the two doubles of a phase have to be a large part and a small correction. Any two are accepted, in either order, and their exact sum is the angle, even if it's too large for a double.

## Rules that must always hold
1. Taking my input as exact, every finite result is within one unit in the last place, however large the angle is and however close to a multiple of a right angle.
2. A phase held as two doubles loses no digit of either.
3. Reduction agrees with slow long division by an independently computed pi, and so does every stored bit of two over pi.
4. The true value is always inside the tracked error bound, and a rounding that the bound leaves in doubt is done again with more words.
5. An infinite or undefined input gives an undefined result (NaN), and every other input gets an answer.
6. A slice gives the same results as its angles would singly, in the same order.
7. A million phases take no more than a few seconds, and huge angles cost about the same as moderate ones.
8. A program that imports the package can be proved and released, even under `must not panic`.

## Other rules
- The sine and tangent of a zero keep its sign. A phase that adds up to zero has the sign that adding its parts as doubles gives, so `Phase { high: -0.0, low: 0.0 }` is +0.
