import ../sample { gauge }

test "a sale matches one that was worked by hand" {
  sold = sale(:north, gauge(14, 0, 0, 80), gauge(1, 6, 0, 41), 0.40)

  // 96 × 0.2710 + 384 × 0.2935 + 192 × 0.2908 is 194.5536, and 194.55 × 0.9905 is 192.7018.
  expect sold.opening.observed == 194.55 and sold.opening.standard == 192.70

  // 72 × 0.2710 is 19.512, and 19.51 × 1.0089 is 19.6836.
  expect sold.closing.observed == 19.51 and sold.closing.standard == 19.68
  expect sold.gross == 173.02 and sold.deduction == 0.69 and sold.net == 172.33
}

test "subtracting the depths first would overcharge for oil beside the dent" {
  expect sale(:middle, gauge(8, 0, 0, 60), gauge(6, 0, 0, 60), 0).net == 38.01
  expect Tank.middle.barrels_at(Depth(2, 0)) == 40.44
}

test "half a hundredth of a barrel rounds up" {
  // 25% of 20.22 is 5.055.
  expect sale(:middle, gauge(1, 0, 0, 60), gauge(0, 0, 0, 60), 25).deduction == 5.06
}

test "gauges have to show that oil left the tank" {
  expect gauge_fault(:south, gauge(8, 0, 0, 60), gauge(7, 11, 0, 60)) is none
  expect gauge_fault(:south, gauge(8, 1, 0, 60), gauge(1, 0, 0, 60)) == :above_the_table
  expect gauge_fault(:south, gauge(5, 0, 0, 40), gauge(5, 0, 0, 90)) == :level_did_not_fall
  expect gauge_fault(:south, gauge(5, 0, 0, 60), gauge(9, 0, 0, 60)) == :level_did_not_fall
  expect gauge_fault(:south, gauge(8, 0, 0, 90), gauge(7, 11, 0, 50)) == :no_oil_at_standard
}
