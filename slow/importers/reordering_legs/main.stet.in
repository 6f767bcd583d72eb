import local/hugetrig

fn field(x: F64, y: F64) -> F64 {
  require x.is_finite(), y.is_finite()
  claim identical(result, hugetrig.sin_path([y, x], 1.0))

  proof hugetrig.whole_wavelengths_change_nothing([x, y], [y, x], 1.0, 0)
  hugetrig.sin_path([x, y], 1.0)
}

fn main() { Console.print("{field(1e300, 0.125)}") }
