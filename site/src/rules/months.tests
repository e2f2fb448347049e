import ./fixtures {
  december, end_of_february, february, february_close, january, january_close, march,
  start_of_january,
}

const december_close = Close {
  month: december,
  opening: end_of_february,
  closing: start_of_january,
}

test "a month can be closed from the day after its last" {
  expect Months().obstacle_to(february, february.last_day()) == :not_over
  expect Months().obstacle_to(february, march(1)) is none
  expect Months().obstacle_to(march(1).year_month(), march(31)) == :not_over
}

test "any month may be the first, and after that only the next" {
  var months = Months()
  expect months.close(december_close, march(1))
  expect months.obstacle_to(february, march(1)) == :not_next(december)
  expect not months.close(february_close, march(1)) and not months.close(december_close, march(1))
  expect months.close(january_close, march(1)) and months.close(february_close, march(1))

  var late = Months()
  expect late.close(february_close, march(1)) and not late.close(january_close, march(1))
}

test "a month can't open with other gauges than the one before closed with" {
  var months = Months()
  expect months.close(january_close, march(1))
  expect not months.close(Close { ..february_close, opening: start_of_january }, march(1))
}

test "the lock runs to the last day of the latest closed month" {
  var months = Months()
  expect months.lock_on(january.first_day()) is none
  expect months.close(february_close, march(1))
  expect months.lock_on(each(february.last_day(), december.last_day())) == february
  expect months.lock_on(march(1)) is none
}
