pub module

must not panic

import local/hugetrig

export fn swapped(a: [F64], b: [F64], wavelength: F64) -> F64 {
  claim if a.size == b.size and every i, leg in a { identical(b[i], -leg) } {
    identical(result, hugetrig.brightness_path(b, wavelength))
  } by {
    hugetrig.swapping_beams_changes_nothing(a, b, wavelength)
  }

  hugetrig.brightness_path(a, wavelength)
}

export fn rotated(legs: [F64], wavelength: F64) -> F64 {
  claim if legs.size > 0 and is_valid(legs, wavelength) {
    identical(result, hugetrig.tan_path(legs[1..] + legs[..1], wavelength))
  } by {
    hugetrig.whole_wavelengths_change_nothing(legs, legs[1..] + legs[..1], wavelength, 0)
  }

  hugetrig.tan_path(legs, wavelength)
}

spec fn is_valid(legs: [F64], wavelength: F64) -> Bool {
  legs.all(leg => leg.is_finite()) and wavelength.is_finite() and wavelength > 0.0
}

pub proof fn swapping_back(a: [F64], b: [F64], wavelength: F64) {
  require a.size == b.size, every i, leg in b { identical(a[i], -leg) }
  claim identical(hugetrig.brightness_path(a, wavelength), hugetrig.brightness_path(b, wavelength))

  hugetrig.swapping_beams_changes_nothing(b, a, wavelength)
}

pub proof fn one_more_wavelength(legs: [F64], longer: [F64], wavelength: F64) {
  require is_valid(legs, wavelength), identical(longer, legs + [wavelength])
  claim identical(hugetrig.wrap_path(legs, wavelength), hugetrig.wrap_path(longer, wavelength))

  hugetrig.whole_wavelengths_change_nothing(legs, longer, wavelength, 1)
}
