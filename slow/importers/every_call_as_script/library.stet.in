pub module

must not panic

import local/hugetrig

export fn sin(angle: F64) -> F64 { hugetrig.sin(angle) }
export fn cos(angle: F64) -> F64 { hugetrig.cos(angle) }
export fn tan(angle: F64) -> F64 { hugetrig.tan(angle) }
export fn wrap(angle: F64) -> F64 { hugetrig.wrap(angle) }
export fn sin_phase(phase: hugetrig.Phase) -> F64 { phase.sin() }
export fn cos_phase(phase: hugetrig.Phase) -> F64 { phase.cos() }
export fn tan_phase(phase: hugetrig.Phase) -> F64 { phase.tan() }
export fn wrap_phase(phase: hugetrig.Phase) -> F64 { phase.wrap() }
export fn sin_path(legs: [F64], w: F64) -> F64 { hugetrig.sin_path(legs, w) }
export fn cos_path(legs: [F64], w: F64) -> F64 { hugetrig.cos_path(legs, w) }
export fn tan_path(legs: [F64], w: F64) -> F64 { hugetrig.tan_path(legs, w) }
export fn wrap_path(legs: [F64], w: F64) -> F64 { hugetrig.wrap_path(legs, w) }
export fn brightness_path(legs: [F64], w: F64) -> F64 { hugetrig.brightness_path(legs, w) }
export fn sin_each(angles: [F64]) -> List<F64> { hugetrig.sin_each(angles) }
export fn cos_each(angles: [F64]) -> List<F64> { hugetrig.cos_each(angles) }
export fn tan_each(angles: [F64]) -> List<F64> { hugetrig.tan_each(angles) }
export fn wrap_each(angles: [F64]) -> List<F64> { hugetrig.wrap_each(angles) }
export fn sin_each_phase(p: [hugetrig.Phase]) -> List<F64> { hugetrig.sin_each_phase(p) }
export fn cos_each_phase(p: [hugetrig.Phase]) -> List<F64> { hugetrig.cos_each_phase(p) }
export fn tan_each_phase(p: [hugetrig.Phase]) -> List<F64> { hugetrig.tan_each_phase(p) }
export fn wrap_each_phase(p: [hugetrig.Phase]) -> List<F64> { hugetrig.wrap_each_phase(p) }
export fn sin_each_path(p: [List<F64>], w: F64) -> List<F64> { hugetrig.sin_each_path(p, w) }
export fn cos_each_path(p: [List<F64>], w: F64) -> List<F64> { hugetrig.cos_each_path(p, w) }
export fn tan_each_path(p: [List<F64>], w: F64) -> List<F64> { hugetrig.tan_each_path(p, w) }
export fn wrap_each_path(p: [List<F64>], w: F64) -> List<F64> { hugetrig.wrap_each_path(p, w) }
export fn brightness_each_path(p: [List<F64>], w: F64) -> List<F64> {
  hugetrig.brightness_each_path(p, w)
}
