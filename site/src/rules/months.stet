// Which months are closed, the gauges that each was closed with, and why any was reopened.
import json { Json }
import time { Date, YearMonth }
import ./dates { first_day }
import ./refusals { Refusal }
import ./tanks { Tank }
import ./volume { Gauge }
import ./words { Words }

// How all three tanks stood at one moment.
pub data Gauges { north: Gauge, middle: Gauge, south: Gauge }
  where Tank.north.has_entry_for(north.depth)
    and Tank.middle.has_entry_for(middle.depth)
    and Tank.south.has_entry_for(south.depth)

pub Gauges is Json

pub fn Gauges.at(self, tank: Tank) -> Gauge {
  match tank {
    :north => @north
    :middle => @middle
    :south => @south
  }
}

pub data Close { month: YearMonth, opening: Gauges, closing: Gauges }
pub Close is Json

// A close that was undone. It's kept for good, since the month's next statement counts it.
pub data Reopening { close: Close, reason: Words }
pub Reopening is Json

pub type Months { pub readonly closed: List<Close>, pub readonly reopenings: List<Reopening> }
  // There's no gap between closed months, and none is closed twice.
  claim every at in 0..@closed.size { @closed[0].month.months_until(@closed[at].month) == at }
  claim every at in 1..@closed.size { @closed[at].opening == @closed[at - 1].closing }

pub Months is Json

pub fn Months.new() -> Months {
  claim result.closed.is_empty() and result.reopenings.is_empty()

  Months { closed: [], reopenings: [] }
}

pub fn Months.latest(self) -> Close? { @closed.last() }

// Returns none for a month that isn't closed.
pub fn Months.close_of(self, month: YearMonth) -> Close? {
  claim if result is some(found) { found.month == month and @closed.has(found) }
  claim every close in @closed {
    if close.month == month { result == close }
  }

  @closed.first_where(close => close.month == month)
}

// Returns the latest closed month, if this day is in it or before it.
pub fn Months.lock_on(self, day: Date) -> YearMonth? {
  claim (result is not none) == any close in @closed {
    (day.year, day.month) <= (close.month.year, close.month.month)
  }

  claim if result is some(named) {
    @close_of(named) is not none and every close in @closed { close.month <= named }
  }

  latest = (try @latest()).month
  if day.year_month() <= latest { latest } else { none }
}

// Says why a month can't be closed.
pub fn Months.obstacle_to(self, month: YearMonth, today: Date) -> Refusal? {
  spec is_over = (month.year, month.month) < (today.year, today.month)
  claim (result is none)
    == (month.year >= 2000
      and is_over
      and if @closed.last() is some(last) { last.month.months_until(month) == 1 })

  if @close_of(month) is not none { return :already_closed(month) }
  if month < first_day.year_month() { return :month_too_early(month) }
  if month >= today.year_month() { return :month_not_over(month) }
  latest = (try @latest()).month
  if latest.months_until(month) == 1 { none } else { :not_next_month(month, latest) }
}

pub fn Months.close(edit self, close: Close, today: Date) {
  spec is_carried_over = if (old @closed).last() is some(last) { last.closing == close.opening }
  claim succeeds == (old @obstacle_to(close.month, today) is none and is_carried_over)
  claim @closed == if succeeds { old @closed + [close] } else { old @closed }
  claim @reopenings == old @reopenings

  if @obstacle_to(close.month, today) is some(obstacle) { fail obstacle }
  if @latest() is some(before) and before.closing != close.opening {
    fail Refusal.stock_not_carried_over
  }

  @closed.push(close)
}

pub fn Months.can_reopen(self, month: YearMonth) -> Bool { @latest()?.month == month }

pub fn Months.reopen(edit self, month: YearMonth, reason: Words) {
  claim succeeds == any close in old @closed {
    close.month == month and every other in old @closed { other.month <= month }
  }

  // The month's gauges and the reason are kept, after those of any earlier reopening.
  claim if succeeds {
    old @close_of(month) is some(undone)
      and @closed + [undone] == old @closed
      and @reopenings == old @reopenings + [Reopening { close: undone, reason }]
  } else {
    identical(self, old self)
  }

  if not @can_reopen(month) { fail Refusal.not_latest_month }
  close = @closed.pop() else panic("a month that can be reopened is closed")
  @reopenings.push(Reopening { close, reason })
}

// Returns a month's reopenings, the earliest first.
pub fn Months.reopenings_of(self, month: YearMonth) -> List<Reopening> {
  @reopenings.filter(reopening => reopening.close.month == month)
}
