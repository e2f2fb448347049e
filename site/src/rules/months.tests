import ./fixtures {
  december, end_of_february, february, february_close, january, january_close, march,
  start_of_january,
}

const december_close = Close {
  month: december,
  opening: end_of_february,
  closing: start_of_january,
}

test "a month can be closed from the day after its last" {
  expect Months().obstacle_to(february, february.last_day()) == :month_not_over(february)
  expect Months().obstacle_to(february, march(1)) is none
  expect Months().obstacle_to(march(1).year_month(), march(31)) is some(:month_not_over(_))
}

test "any month may be the first, and after that only the next" {
  var months = Months()
  months.close(december_close, march(1))
  expect months.obstacle_to(february, march(1)) == :not_next_month(february, december)
  expect months.close(february_close, march(1)) fails Refusal.not_next_month(_, _)
  expect months.close(december_close, march(1)) fails Refusal.already_closed(_)
  months.close(january_close, march(1))
  months.close(february_close, march(1))

  var late = Months()
  late.close(february_close, march(1))
  expect late.close(january_close, march(1)) fails Refusal.not_next_month(_, _)
}

test "a month can't open with other gauges than the one before closed with" {
  var months = Months()
  months.close(january_close, march(1))
  expect months.close(
    Close { ..february_close, opening: start_of_january },
    march(1),
  ) fails Refusal.stock_not_carried_over
}

test "the lock runs to the last day of the latest closed month" {
  var months = Months()
  expect months.lock_on(january.first_day()) is none
  months.close(february_close, march(1))
  expect months.lock_on(each(february.last_day(), december.last_day())) == february
  expect months.lock_on(march(1)) is none
}
