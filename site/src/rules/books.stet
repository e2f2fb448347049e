// The ticket book, and every way that it can change. Other modules can't write its fields, and its
// two parts only read them, so its claims hold whatever the page does.
import json { Json }
import time { Date, YearMonth }
import ./dates { first_day }
import ./lease
import ./months { Close, Months }
import ./refusals { Refusal }
import ./runs { Run }
import ./seals { Seal }
import ./tanks { Tank }
import ./tickets { Correction, Ticket, first_number, seal_after }
import ./volume { Percent }
import ./words { Words }

part book_lookups, book_seals

// A book that was saved before there were practice books is real, and one from before there were
// months has none closed.
pub type Book {
  pub readonly tickets: List<Ticket>,
  pub readonly is_practice: Bool = false,
  pub readonly months: Months = Months(),
}
  // No number is skipped or used twice.
  claim every at in 0..@tickets.size { @tickets[at].number == first_number + at }
  claim every at in 0..@tickets.size { is_linked(@tickets, at) }
  claim every method { keeps_closed_months(old self, self) }
  claim every method { keeps_what_was_written(old self, self) }
  claim every method { adds_nothing_before_2000(old self, self) }

pub Book is Json

pub fn Book.new(is_practice: Bool = false) -> Book {
  claim result.tickets.is_empty() and result.is_practice == is_practice
  claim result.months.closed.is_empty() and result.months.reopenings.is_empty()

  Book { tickets: [], is_practice }
}

// Puts a run on the next ticket, and returns its number.
pub fn Book.issue(edit self, run: Run) -> Int {
  claim succeeds == old @takes(run)
  claim if fails { identical(self, old self) }
  claim @is_practice == old @is_practice and @months == old @months
  claim if succeeds {
    @tickets
      == old @tickets + [Ticket { number: result, run, follows: (old @latest(run.tank))?.number }]
  }

  // A seal is fitted only once.
  claim if succeeds and run.seals.fitted is some(seal) { not (old self).has_used(seal) }

  // The buyer isn't billed for a load with the very seals of one that he has to pay for already.
  claim if succeeds and run.outcome is :accepted(_) {
    every earlier in old @tickets {
      earlier.is_void()
        or earlier.run.seals.found != run.seals.found
        or earlier.run.seals.fitted != run.seals.fitted
    }
  }

  // The tank's next ticket expects the seal that this one left, and other tanks aren't affected.
  claim if succeeds {
    @expected_seal(run.tank) == (run.seals.fitted else run.seals.found)
  }

  claim every other: Tank {
    other == run.tank or @expected_seal(other) == old @expected_seal(other)
  }

  if run.fault() is some(fault) { fail Refusal.unfit_run(:unsound(fault)) }
  if run.day < first_day { fail Refusal.unfit_run(:too_early) }
  if @months.lock_on(run.day) is some(latest) { fail Refusal.locked(latest) }
  previous = @latest(run.tank)
  if not run.seals.account_for(seal_after(previous, run.tank)) {
    fail Refusal.unfit_run(:seal_not_explained)
  }

  if run.seals.fitted is some(seal) and @first_use_of(seal) is not none {
    fail Refusal.unfit_run(:seal_already_used)
  }

  number = @next_number()
  @tickets.push(Ticket { number, run, follows: previous?.number })
  number
}

// Issues a run that the pumper has checked against `previous`. An explanation excuses any seal, so
// the seal alone can't show that his form is up to date.
pub fn Book.issue_after(edit self, previous: Ticket?, run: Run) -> Int {
  claim succeeds == (previous == old @latest(run.tank) and old @takes(run))
  claim if fails { identical(self, old self) }
  claim @is_practice == old @is_practice and @months == old @months
  claim if succeeds {
    @tickets == old @tickets + [Ticket { number: result, run, follows: previous?.number }]
  }

  // The same form, sent a second time, is refused.
  claim if succeeds { @latest(run.tank) != previous }

  if @latest(run.tank) != previous { fail Refusal.unfit_run(:tank_has_moved_on) }
  @issue(run)
}

// A void ticket keeps its number and its place in the book, but sells nothing and leaves the chain.
pub fn Book.void(edit self, number: Int, reason: Words) {
  claim succeeds == old @can_void(number)
  claim @tickets.size == old @tickets.size and @is_practice == old @is_practice
  claim @months == old @months
  claim every at in 0..@tickets.size {
    was = (old @tickets)[at]
    is_chosen = succeeds and was.number == number
    @tickets[at] == if is_chosen { Ticket { ..was, void_reason: reason } } else { was }
  }

  ticket = @ticket(number) else fail Refusal.no_such_ticket
  if @months.lock_on(ticket.run.day) is some(latest) { fail Refusal.locked(latest) }
  if not @can_void(number) { fail Refusal.not_latest_ticket }

  @tickets[number - first_number].void_reason = reason
}

pub fn Book.correct_sediment(edit self, number: Int, sediment: Percent, reason: Words) {
  claim succeeds == any ticket in old @tickets {
    ticket.number == number and (old self).can_correct(ticket, sediment)
  }

  claim if fails { identical(self, old self) }
  claim @tickets.size == old @tickets.size and @is_practice == old @is_practice
  claim @months == old @months

  // The ticket gains this one correction. No gauge, seal or other ticket changes.
  claim every at in 0..@tickets.size {
    (was, now) = ((old @tickets)[at], @tickets[at])
    if succeeds and was.number == number {
      now.corrections == was.corrections + [Correction { sediment, reason }]
        and Ticket { ..now, corrections: was.corrections } == was
    } else {
      now == was
    }
  }

  claim every tank: Tank { @expected_seal(tank) == old @expected_seal(tank) }

  ticket = @ticket(number) else fail Refusal.no_such_ticket
  if @obstacle_to_correcting(ticket) is some(obstacle) { fail obstacle }
  if lease.is_over_limit(sediment) { fail Refusal.over_sediment_limit }
  if sediment == ticket.sediment() { fail Refusal.same_figure(sediment) }

  @tickets[number - first_number].corrections.push(Correction { sediment, reason })
}

pub fn Book.close_month(edit self, close: Close, today: Date) {
  // A month's gauges are no part of any ticket's comparison, or of the chain of seals.
  claim @tickets == old @tickets

  @months.close(close, today)
}

pub fn Book.reopen_month(edit self, month: YearMonth, reason: Words) {
  claim @tickets == old @tickets

  @months.reopen(month, reason)
}

// Whether each month that's closed before and after a change has all that it had.
pub spec fn keeps_closed_months(was: Book, now: Book) -> Bool {
  was.is_practice == now.is_practice and every month: YearMonth {
    if was.months.close_of(month) is not none and now.months.close_of(month) is not none {
      now.months.close_of(month) == was.months.close_of(month)
        and now.months.reopenings_of(month) == was.months.reopenings_of(month)
        and now.tickets_in(month) == was.tickets_in(month)
    }
  }
}

// Whether each ticket still has all that was first written on it, and every correction since.
spec fn keeps_what_was_written(was: Book, now: Book) -> Bool {
  was.tickets.size <= now.tickets.size and every at in 0..was.tickets.size {
    (before, after) = (was.tickets[at], now.tickets[at])
    after.run == before.run
      and after.follows == before.follows
      and before.corrections.size <= after.corrections.size
      and every step in 0..before.corrections.size {
        after.corrections[step] == before.corrections[step]
      }
  }
}

// This is about what's added, since a book that already has such a ticket or close has to open.
spec fn adds_nothing_before_2000(was: Book, now: Book) -> Bool {
  (every at in was.tickets.size..now.tickets.size { now.tickets[at].run.day.year >= 2000 })
    and every close in now.months.closed {
      close.month.year >= 2000 or was.months.closed.has(close)
    }
}
