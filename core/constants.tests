import ../tests/exact { power_of_two, quotient, units }
import ../tests/reference { pi, precision }

test "every stored bit of 2/pi agrees with long division by Machin's pi" {
  expect units(two_over_pi) == quotient(power_of_two(1 + precision + 64 * stored_words), pi)
}
