test "a depth is counted in quarter inches" {
  expect Depth(0, 0).quarters == 0
  expect Depth(1, 0).quarters == 48
  expect Depth(13, 7, fraction: :three_quarters).quarters == 655
}

test "a depth prints in feet and inches" {
  expect "{Depth(13, 7, fraction: :three_quarters)}" == "13 ft 7¾ in"
  expect "{Depth(1, 0, fraction: :quarter)}" == "1 ft 0¼ in"
  expect "{Depth(0, 11)}" == "0 ft 11 in"
}
