// Sine, cosine and tangent that stay accurate to the last place, however large the angle.
//
// Angles are in radians, and are taken as exact. Every finite result is within one unit in the last
// place. An infinite angle or a NaN gives NaN.

pub module

import ./core/angle { Angle }
import ./core/evaluation { evaluate }

export fn sin(angle: F64) -> F64 { evaluate(:sine, Angle.of(angle)) }

export fn cos(angle: F64) -> F64 { evaluate(:cosine, Angle.of(angle)) }

export fn tan(angle: F64) -> F64 { evaluate(:tangent, Angle.of(angle)) }

// An angle that's the exact sum of two doubles, for when one has too few digits. Usually `low` is a
// small correction to `high`, but any two will do, even if their sum is too large for a double.
pub data Phase { high: F64, low: F64 }

export fn Phase.sin(self) -> F64 { evaluate(:sine, Angle.of_sum(@high, @low)) }

export fn Phase.cos(self) -> F64 { evaluate(:cosine, Angle.of_sum(@high, @low)) }

export fn Phase.tan(self) -> F64 { evaluate(:tangent, Angle.of_sum(@high, @low)) }

// Each of these returns a result for every item, in order. An undefined one affects only its own.

export fn sin_each(angles: [F64]) -> List<F64> { angles.map(angle => sin(angle)) }

export fn cos_each(angles: [F64]) -> List<F64> { angles.map(angle => cos(angle)) }

export fn tan_each(angles: [F64]) -> List<F64> { angles.map(angle => tan(angle)) }

export fn sin_each_phase(phases: [Phase]) -> List<F64> { phases.map(phase => phase.sin()) }

export fn cos_each_phase(phases: [Phase]) -> List<F64> { phases.map(phase => phase.cos()) }

export fn tan_each_phase(phases: [Phase]) -> List<F64> { phases.map(phase => phase.tan()) }
