import ../test_helpers/exact { power_of_two, quotient, units }
import ../test_helpers/reference { pi, precision }

test "every stored bit of 2/pi agrees with long division by Machin's pi" {
  expect units(two_over_pi) == quotient(power_of_two(1 + precision + 64 * stored_words), pi)
}

test "pi/4 is rounded down from Machin's pi" {
  expect units(quarter_pi) == pi.shr(2 + precision - 64 * max_series_words)
}
