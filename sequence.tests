expect unwrap(7, near: 5) == 7
expect unwrap(1, near: 65_535) == 65_537
expect unwrap(65_535, near: 65_537) == 65_535
expect unwrap(65_535, near: 0) == -1

test "a number that's half a cycle away counts as old" {
  expect unwrap(32_767, near: 65_536) == 65_536 + 32_767
  expect unwrap(32_768, near: 65_536) == 32_768
}
