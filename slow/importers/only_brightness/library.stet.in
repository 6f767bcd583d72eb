pub module

must not panic

import local/hugetrig

export fn pixel(legs: [F64], wavelength: F64) -> F64 { hugetrig.brightness_path(legs, wavelength) }
