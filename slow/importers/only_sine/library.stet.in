pub module

must not panic

import local/hugetrig

export fn field(legs: [F64], wavelength: F64) -> F64 { hugetrig.sin_path(legs, wavelength) }
