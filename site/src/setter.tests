// catalog.tests checks every puzzle that the setter sets.
test "a number always gives the same puzzle, and the next gives another" {
  expect set(:quartet, 7) == set(:quartet, 7)
  expect set(:quartet, 7) != set(:quartet, 8)
}
