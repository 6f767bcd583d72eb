must not panic

import local/hugetrig { Phase }

fn main() {
  angle = 0.5
  phase = Phase { high: 0.25, low: 0.25 }
  singly: List<F64> =
    [hugetrig.sin(angle), hugetrig.cos(angle), hugetrig.tan(angle), hugetrig.wrap(angle)]
  of_phase: List<F64> = [phase.sin(), phase.cos(), phase.tan(), phase.wrap()]
  of_angles = hugetrig.sin_each([angle]) + hugetrig.cos_each([angle]) + hugetrig.tan_each([angle])
    + hugetrig.wrap_each([angle])
  of_phases = hugetrig.sin_each_phase([phase])
    + hugetrig.cos_each_phase([phase])
    + hugetrig.tan_each_phase([phase])
    + hugetrig.wrap_each_phase([phase])

  legs: List<F64> = [100.0, -40.0, 30.0]
  of_path: List<F64> = [
    hugetrig.sin_path(legs, 360.0),
    hugetrig.cos_path(legs, 360.0),
    hugetrig.tan_path(legs, 360.0),
    hugetrig.wrap_path(legs, 360.0),
  ]

  of_paths = hugetrig.sin_each_path([legs], 360.0)
    + hugetrig.cos_each_path([legs], 360.0)
    + hugetrig.tan_each_path([legs], 360.0)
    + hugetrig.wrap_each_path([legs], 360.0)

  Console.print("{singly}")
  Console.print("{of_phase == singly} {of_angles == singly} {of_phases == singly}")
  Console.print("{of_path} {of_paths == of_path}")

  fringes = hugetrig.brightness_each_path([legs, [60.0]], 360.0)
  Console.print("{hugetrig.brightness_path(legs, 360.0)} {fringes}")
}
