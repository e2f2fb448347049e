test "each tank is empty at the bottom, and close to its nominal size at the top" {
  expect Tank.all.all(tank => tank.barrels_at(Depth(0, 0)) == 0)
  expect Tank.all.map(tank => "{tank.barrels_at(tank.top())}") == ["208.51", "300.07", "249.20"]
}

test "the same depth is a different amount in each tank" {
  depth = Depth(7, 3, fraction: :quarter)
  expect Tank.north.barrels_at(depth) == 100.27   // 96 × 0.2710 + 253 × 0.2935
  expect Tank.middle.barrels_at(depth) == 145.46  // 288 × 0.4212 + 61 × 0.3960
  expect Tank.south.barrels_at(depth) == 226.29   // 48 × 0.5980 + 144 × 0.6583 + 157 × 0.6547
}

test "a foot across the dent holds less than a foot at the bottom" {
  tank = Tank.middle
  expect tank.barrels_at(Depth(7, 0)) - tank.barrels_at(Depth(6, 0)) == 19.00
  expect tank.barrels_at(Depth(1, 0)) == 20.22
}

test "a table stops at the top of its tank" {
  expect Tank.south.has_entry_for(Depth(8, 0))
  expect not Tank.south.has_entry_for(Depth(8, 0, fraction: :quarter))
}
