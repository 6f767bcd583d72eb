# hugetrig
Sine, cosine and tangent that stay accurate to the last place, however large the angle. Add it to a Stet program with `stet add PATH/TO/THIS/FOLDER local/hugetrig`.

```stet
import local/hugetrig { Phase }

fn main() {
  Console.print("{hugetrig.sin(1e22)}")  // -0.8522008497671888

  // A phase is the exact sum of two doubles. One double would lose the 0.5.
  phase = Phase { high: 1e22, low: 0.5 }
  Console.print("{phase.sin()}")  // -0.4970340746900952

  Console.print("{hugetrig.cos_each([0.0, 1e300])}")  // [1, -0.5753861119575491]
}
```

| For | Call |
|-|-|
| One angle | `sin(angle)`, `cos(angle)`, `tan(angle)` |
| One phase | `phase.sin()`, `phase.cos()`, `phase.tan()` |
| A slice of angles, giving a List | `sin_each`, `cos_each`, `tan_each` |
| A slice of phases, giving a List | `sin_each_phase`, `cos_each_phase`, `tan_each_phase` |

Angles are in radians, and are taken as exact. Every finite result is within one unit in the last place, and in every case tried it's the nearest double. An infinity or a NaN gives NaN. A phase's two parts may have any sizes and signs.

Your program's first `stet prove` or `stet release` takes a minute or two, since it proves some of the package's claims again. The package can be called under `must not panic`.

demo/main.stet works out the phases of X-rays off a mirror. Build it with `stet build demo/main.stet -o tmp/demo`, and run `tmp/demo`.

## Speed
On one core of a recent Xeon, a million sines or cosines take about 30 ms, and tangents 60 ms. Phases take 10 ms more. The times are the same for angles near 10, 1e10 and 1e300. A phase that needs every attempt takes about 1.4 microseconds. test/speed.sh measures them.

## How it works
core/reduction.stet multiplies the angle by a window of the stored bits of 2/pi (Payne-Hanek reduction), which gives the quadrant and a remainder. core/series.stet sums a Taylor series in 64-bit words, and core/estimate.stet tracks a bound on the error. If the bound reaches the midpoint between two doubles, or the remainder has lost too many bits, core/evaluation.stet starts again with more words.

| Attempt | Words to reduce in | Words to sum in | What's left for the next |
|-|-|-|-|
| First | 2 | 1 | About 1.5% of sines and cosines, and 5% of tangents |
| Second | 4 | 2 | Only inputs that were searched for |
| Last | 38 | 4 | Nothing. Even if in doubt, it's within one unit in the last place |

An angle below 2^-54 needs no series, since its sine and tangent round to the angle itself, apart from ties.

## What's proved, and what's tested
### Proved
- **The result is within one unit in the last place,** for every finite angle or phase that isn't tiny (below 2^-54). The true value is strictly between the result's two neighbors. The proof runs from the bits of the input, with both parts of a phase taken exactly, to the result's sign, 53-bit significand and exponent, before they're packed in a double.
- For those same inputs, the true value is inside the tracked error bound at every step, and a result from the first two attempts is the nearest possible.
- The last attempt always has enough words, since no sum of two doubles but 0 is close enough to a multiple of a right angle to use them up.
- The multiword sums, products, shifts and quotients are exact, apart from rounding down or wrapping where they say so.
- An infinite or undefined angle, or a phase with such a part, gives NaN.
- No call panics. A call for one angle or phase also ends, and doesn't allocate.
- A slice's call gives one result for each item, in order, identical to the single call's.

The claims about each call are in hugetrig.stet, and the rest are beside their code in core/. core/truth.stet and core/accuracy.stet say what they mean by the true value, and the lemmas are in core/proofs/.

### Where the accuracy proof stops
Each of these is only tested:
- **The stored bits of 2/pi.** Proofs have no real numbers, so the claims are about every pi that fits those bits, and every partial sum of Taylor's series from the 28th on. A test checks each bit against a pi from Machin's formula.
- **Packing the result in a double,** which scales it by `ldexp` and sets its sign bit. Tests show that it's exact at every normal exponent, and show by continued fractions that no result is outside that range. So it's only tested that a finite input gives a finite result, and that a sine or cosine is from -1 to 1.
- **Tiny angles,** the ties that they break, and the signs of zeros. That includes a phase whose parts cancel to below 2^-54, or exactly.

### Also only tested
The tests compare with a slow version in big integers (tests/reference.tests), which shares no code with the package or its claims:
- Reduction agrees with long division.
- Results are the nearest doubles, even from the last attempt: at every exponent, for each exponent's closest double to a multiple of a right angle, and for phases that cancel, overflow or nearly tie.

Speed is tested too, as is the share of results that each attempt settles.

slow/importers.sh tests that programs which import the package can be released. That can fail even when `stet prove` passes here. It takes about five minutes and `stet test` doesn't run it, so run it after any change to the code or the proofs.

One check remains at run time, on a remainder's range. It's proved never to fail.
