import local/hugetrig

fn pixel(x: F64) -> F64 {
  claim identical(result, hugetrig.brightness_path([-x], 1.0))

  proof hugetrig.swapping_beams_changes_nothing([x], [-x], 1.0)
  hugetrig.brightness_path([x], 1.0)
}

fn main() { Console.print("{pixel(0.25)}") }
