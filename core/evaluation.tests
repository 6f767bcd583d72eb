import ../test_helpers/angles { finite }

test "the squared cosine is 1 at a tiny angle, and 1 or 0 at a whole number of right angles" {
  expect evaluate(:squared_cosine, finite(1e-300)) == 1.0
  count = each(0..4)
  expect evaluate_path(:squared_cosine, Residue.of([F64(count)], 4.0)) == F64(1 - count % 2)
}
