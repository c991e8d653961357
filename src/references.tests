test "a float's error doesn't move a reference off the halfway point" {
  expect 0.1 + 0.005 != 0.105 and to_reference(0.1 + 0.005) == 0.105
}

test "every finite, positive price makes a reference" {
  expect to_reference(F64.max_value()) == 10_000_000_000
  expect to_reference(F64.from_bits(1)) == 0
}
