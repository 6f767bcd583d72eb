import random
import ../test_helpers/angles { any_double, double_between }
import ../test_helpers/reference { scaled }

fn check_sum(a: F64, b: F64) {
  angle = Angle.of_sum(a, b) else panic("both are finite")
  expect scaled(angle.high).add(scaled(angle.low)) == scaled(a).add(scaled(b))
  expect angle.nearest == a + b
  if angle.nearest.is_finite() {
    expect scaled(angle.nearest).add(scaled(angle.rounding_error())) == scaled(a).add(scaled(b))
  }
}

test "a sum loses no digit" (seed: u64) {
  var rng = random.new(seed)
  check_sum(any_double(edit rng), any_double(edit rng))
  for low in [-1074, -30, 960] {
    check_sum(double_between(edit rng, low, low + 63), double_between(edit rng, low, low + 63))
  }
}

test "a sum loses no digit at the ends of the range" {
  ends = [0.0, 5e-324, 1.0, F64(3).ldexp(970), F64.max_value()]
  check_sum(each(ends) * each(1.0, -1.0), each(ends))
}

fn neighbor_of(a: F64, b: F64) -> F64? { (try Angle.of_sum(a, b)).tied_neighbor() }

test "only an angle that's exactly halfway has a tied neighbor" {
  half_place = F64.epsilon() / 2.0
  expect neighbor_of(1.0, half_place) == F64(1).nextafter(2.0)
  expect neighbor_of(1.0, -half_place / 2.0) == F64(1).nextafter(0.0)
  expect neighbor_of(1.0, half_place.nextafter(0.0)) is none
  expect neighbor_of(1.0, half_place.nextafter(1.0)) is none
  expect neighbor_of(1.0, 0.0) is none
}
