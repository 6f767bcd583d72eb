// Sine, cosine and tangent that stay accurate to the last place, however large the angle.
//
// Angles are in radians, and are taken as exact. Every finite result is within one unit in the last
// place. An infinite angle or a NaN gives NaN.

pub module

import ./core/evaluation { evaluate }

export fn sin(angle: F64) -> F64 { evaluate(:sine, angle) }

export fn cos(angle: F64) -> F64 { evaluate(:cosine, angle) }

export fn tan(angle: F64) -> F64 { evaluate(:tangent, angle) }
