import ../sample { gauge }
import ./fixtures { accepted, rejected }

test "a load at the limit is accepted, and one just above it isn't" {
  run = accepted(:north, "1", "2")
  expect Run { ..run, sediment: 1.00 }.fault() is none
  expect Run { ..run, sediment: 1.01 }.fault() == :over_sediment_limit
}

test "any load can be rejected, and then nothing is sold" (sediment: Percent) {
  run = Run { ..rejected(:north, "1"), sediment }
  expect run.fault() is none and run.sale() is none
  expect run.last_gauge() == run.opening and run.seals.left_on() == "1"
}

test "a valve that was opened needs a new seal" {
  run = accepted(:north, "1", "1")
  expect run.fault() == :cut_seal_refitted
  expect Run { ..run, seals: Seals { found: "1", fitted: none } }.fault() == :valve_left_unsealed
}

test "even a rejected load's depth has to be in the tank's table" {
  expect Run { ..rejected(:south, "1"), opening: gauge(9, 0, 0, 60) }.fault()
    == :gauges(:above_the_table)
}
