// Which months are closed, the gauges that each was closed with, and why any was reopened.
import json { Json }
import time { Date, YearMonth }
import ./seals { Words }
import ./tanks { Tank }
import ./volume { Gauge }

// No ticket is issued, and no month is closed, for an earlier day. A year that's typed with two
// digits would otherwise be taken at its word.
pub const first_day = Date { year: 2000, month: 1, day: 1 }

pub fn title(month: YearMonth) -> Text { "{time.month_names[month.month - 1]} {month.year}" }

// How all three tanks stood at one moment.
pub data Gauges { north: Gauge, middle: Gauge, south: Gauge }
  where Tank.north.has_entry_for(north.depth)
    and Tank.middle.has_entry_for(middle.depth)
    and Tank.south.has_entry_for(south.depth)

pub Gauges is Json

pub fn Gauges.at(self, tank: Tank) -> Gauge {
  match tank {
    :north => @north
    :middle => @middle
    :south => @south
  }
}

pub data Close { month: YearMonth, opening: Gauges, closing: Gauges }
pub Close is Json

// A close that was undone. It's kept for good, since the month's next statement counts it.
pub data Reopening { close: Close, reason: Words }
pub Reopening is Json

pub type Months { pub readonly closed: List<Close>, pub readonly reopenings: List<Reopening> }
  // There's no gap between closed months, and none is closed twice.
  claim every at in 0..@closed.size { @closed[0].month.months_until(@closed[at].month) == at }
  claim every at in 1..@closed.size { @closed[at].opening == @closed[at - 1].closing }

pub Months is Json

pub fn Months.new() -> Months {
  claim result.closed.is_empty() and result.reopenings.is_empty()

  Months { closed: [], reopenings: [] }
}

pub fn Months.latest(self) -> Close? { @closed.last() }

// Returns none for a month that isn't closed.
pub fn Months.close_of(self, month: YearMonth) -> Close? {
  claim if result is some(found) { found.month == month and @closed.has(found) }
  claim every close in @closed {
    if close.month == month { result == close }
  }

  @closed.first_where(close => close.month == month)
}

// Returns the latest closed month, if this day is in it or before it.
pub fn Months.lock_on(self, day: Date) -> YearMonth? {
  claim (result is not none) == any close in @closed {
    (day.year, day.month) <= (close.month.year, close.month.month)
  }

  claim if result is some(named) {
    @close_of(named) is not none and every close in @closed { close.month <= named }
  }

  latest = (try @latest()).month
  if day.year_month() <= latest { latest } else { none }
}

pub type Obstacle = too_early | not_over | already_closed | not_next(latest: YearMonth)

// Says why a month can't be closed.
pub fn Months.obstacle_to(self, month: YearMonth, today: Date) -> Obstacle? {
  spec is_over = (month.year, month.month) < (today.year, today.month)
  claim (result is none)
    == (month.year >= 2000
      and is_over
      and if @closed.last() is some(last) { last.month.months_until(month) == 1 })

  if @close_of(month) is not none { return :already_closed }
  if month < first_day.year_month() { return :too_early }
  if month >= today.year_month() { return :not_over }
  latest = (try @latest()).month
  if latest.months_until(month) == 1 { none } else { :not_next(latest) }
}

pub fn Months.close(edit self, close: Close, today: Date) -> Bool {
  spec is_carried_over = if (old @closed).last() is some(last) { last.closing == close.opening }
  claim result == (old @obstacle_to(close.month, today) is none and is_carried_over)
  claim @closed == if result { old @closed + [close] } else { old @closed }
  claim @reopenings == old @reopenings

  if @obstacle_to(close.month, today) is not none { return false }
  if @latest() is some(before) and before.closing != close.opening { return false }
  @closed.push(close)
  true
}

pub fn Months.can_reopen(self, month: YearMonth) -> Bool { @latest()?.month == month }

pub fn Months.reopen(edit self, month: YearMonth, reason: Words) -> Bool {
  claim result == any close in old @closed {
    close.month == month and every other in old @closed { other.month <= month }
  }

  // The month's gauges and the reason are kept, after those of any earlier reopening.
  claim if result {
    old @close_of(month) is some(undone)
      and @closed + [undone] == old @closed
      and @reopenings == old @reopenings + [Reopening { close: undone, reason }]
  } else {
    identical(self, old self)
  }

  if not @can_reopen(month) { return false }
  close = @closed.pop() else panic("a month that can be reopened is closed")
  @reopenings.push(Reopening { close, reason })
  true
}

// Returns a month's reopenings, the earliest first.
pub fn Months.reopenings_of(self, month: YearMonth) -> List<Reopening> {
  @reopenings.filter(reopening => reopening.close.month == month)
}

pub fn describe_obstacle(month: YearMonth, obstacle: Obstacle) -> Text {
  match obstacle {
    :too_early =>
      "{title(month)} can't be closed, since it's before January {first_day.year}. Check the year."
    :not_over => "{title(month)} isn't over, so it can't be closed yet."
    :already_closed => "{title(month)} is already closed."
    :not_next(latest) =>
      "{title(month)} can't be closed, since only the month after {title(latest)} can."
  }
}
