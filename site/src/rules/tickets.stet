// The ticket book. Other files can only change it through the methods here, so its claims hold
// whatever the page does.
import json { Json }
import time { Date, YearMonth }
import ./dates { first_day }
import ./lease
import ./months { Close, Months }
import ./refusals { Refusal }
import ./runs { Run, SoundRun }
import ./seals { Seal }
import ./tanks { Tank }
import ./volume { Percent, Sale }
import ./words { Words }

pub const first_number = 1001
pub const practice_mark = "Practice ticket, not a sale"

// A new figure for a load's sediment and water, from the buyer's lab.
pub data Correction { sediment: Percent, reason: Words } where not lease.is_over_limit(sediment)
pub Correction is Json

pub data Ticket {
  key number: Int,
  run: SoundRun,  // This stays as it was first written.
  follows: Int?,  // The number of the tank's previous ticket, when this one was written.
  void_reason: Words? = none,
  corrections: List<Correction> = [],  // The earliest is first.
}
  where (corrections.is_empty() or run.outcome is :accepted(_))
    and every at in 0..corrections.size {
      corrections[at].sediment != if at == 0 { run.sediment } else { corrections[at - 1].sediment }
    }

// A ticket with no corrections is saved just as it was before there were any, so an earlier book
// takes no more of the browser's room.
pub Ticket is Json { omits_defaults = true }

pub fn Ticket.is_corrected(self) -> Bool { not @corrections.is_empty() }

// The figure that counts.
pub fn Ticket.sediment(self) -> Percent {
  claim result
    == if @corrections.size == 0 {
      @run.sediment
    } else {
      @corrections[@corrections.size - 1].sediment
    }

  @corrections.last()?.sediment else @run.sediment
}

// The run as it would have been written with the figure that counts.
pub fn Ticket.corrected_run(self) -> SoundRun {
  claim result.sediment == @sediment() and Run { ..result, sediment: @run.sediment } == @run

  Run { ..@run, sediment: @sediment() }
}

// Returns none for a rejected load.
pub fn Ticket.sale(self) -> Sale? {
  // The totals have the very figures that the ticket's calculation prints.
  claim result == @corrected_run().sale()

  // Whatever the lab finds, the same oil left the tank, and the lease is paid for some of it.
  claim if @run.sale() is some(first) {
    result is some(sold) and sold.gross == first.gross and 0 < sold.net <= sold.gross
  }

  :accepted(closing) = @run.outcome else return none
  volume.sale(@run.tank, @run.opening, closing, @sediment())
}

pub fn Ticket.is_void(self) -> Bool { @void_reason is not none }

pub table Status | label: Str {
  accepted       | "Accepted"
  rejected       | "Rejected"
  void           | "Void"
}

pub fn Ticket.status(self) -> Status {
  claim (result == :void) == (@void_reason is not none)
  claim (result == :accepted) == (@void_reason is none and @run.outcome is :accepted(_))

  if @is_void() { :void } else if @run.outcome is :accepted(_) { :accepted } else { :rejected }
}

// Whether this ticket is one of the links in a tank's chain.
pub fn Ticket.stands_for(self, tank: Tank) -> Bool {
  // A rejected load is a link too, since its seal may have been cut.
  claim result == (@run.tank == tank and @void_reason is none)

  @run.tank == tank and not @is_void()
}

// A book that was saved before there were practice books is real, and one from before there were
// months has none closed.
pub type Book {
  pub readonly tickets: List<Ticket>,
  pub readonly is_practice: Bool = false,
  pub readonly months: Months = Months(),
}
  // No number is skipped or used twice.
  claim every at in 0..@tickets.size { @tickets[at].number == first_number + at }
  claim every at in 0..@tickets.size { is_linked(@tickets, at) }
  claim every method { keeps_closed_months(old self, self) }
  claim every method { keeps_what_was_written(old self, self) }
  claim every method { adds_nothing_before_2000(old self, self) }

pub Book is Json

// Whether each month that's closed before and after a change has all that it had.
pub spec fn keeps_closed_months(was: Book, now: Book) -> Bool {
  was.is_practice == now.is_practice and every month: YearMonth {
    if was.months.close_of(month) is not none and now.months.close_of(month) is not none {
      now.months.close_of(month) == was.months.close_of(month)
        and now.months.reopenings_of(month) == was.months.reopenings_of(month)
        and now.tickets_in(month) == was.tickets_in(month)
    }
  }
}

// Whether each ticket still has all that was first written on it, and every correction since.
spec fn keeps_what_was_written(was: Book, now: Book) -> Bool {
  was.tickets.size <= now.tickets.size and every at in 0..was.tickets.size {
    (before, after) = (was.tickets[at], now.tickets[at])
    after.run == before.run
      and after.follows == before.follows
      and before.corrections.size <= after.corrections.size
      and every step in 0..before.corrections.size {
        after.corrections[step] == before.corrections[step]
      }
  }
}

// This is about what's added, since a book that already has such a ticket or close has to open.
spec fn adds_nothing_before_2000(was: Book, now: Book) -> Bool {
  (every at in was.tickets.size..now.tickets.size { now.tickets[at].run.day.year >= 2000 })
    and every close in now.months.closed {
      close.month.year >= 2000 or was.months.closed.has(close)
    }
}

// Whether a ticket names the right predecessor, and accounts for the seal which that one left.
fn is_linked(tickets: [Ticket], at: Int) -> Bool {
  require 0 <= at < tickets.size

  ticket = tickets[at]
  tank = ticket.run.tank
  number = ticket.follows
    else return ticket.run.seals.account_for(lease.first_seal(tank))
      and (ticket.is_void() or every earlier in 0..at { not tickets[earlier].stands_for(tank) })

  if not (first_number <= number < first_number + at) { return false }
  from = number - first_number
  is_nearest = tickets[from].stands_for(tank)
    and every between in from + 1..at { not tickets[between].stands_for(tank) }
  ticket.run.seals.account_for(tickets[from].run.seals.left_on())
    and (ticket.is_void() or is_nearest)
}

pub fn Book.new(is_practice: Bool = false) -> Book {
  claim result.tickets.is_empty() and result.is_practice == is_practice
  claim result.months.closed.is_empty() and result.months.reopenings.is_empty()

  Book { tickets: [], is_practice }
}

pub fn Book.next_number(self) -> Int { first_number + @tickets.size }

pub fn Book.ticket(self, number: Int) -> Ticket? {
  claim if result is some(found) { found.number == number and @tickets.has(found) }
  claim every ticket in @tickets {
    if ticket.number == number { result == ticket }
  }

  if number < first_number { none } else { @tickets.get(number - first_number) }
}

pub fn Book.tickets_in(self, month: YearMonth) -> List<Ticket> {
  @tickets.filter(ticket => ticket.run.day.year_month() == month)
}

// Returns the ticket that this one's readings and seal were checked against.
pub fn Book.previous(self, ticket: Ticket) -> Ticket? { @ticket(try ticket.follows) }

// Returns the tank's newest ticket that isn't void.
pub fn Book.latest(self, tank: Tank) -> Ticket? {
  @tickets[try @tickets.find_last_where(ticket => ticket.stands_for(tank))]
}

// Returns the seal that a tank's valve should have after this ticket, or before it has had any.
pub fn seal_after(ticket: Ticket?, tank: Tank) -> Seal {
  if ticket is some(last) { last.run.seals.left_on() } else { lease.first_seal(tank) }
}

// The seal that the tank's latest ticket left on its valve. A rejected load may only have found it.
pub fn Book.expected_seal(self, tank: Tank) -> Seal { seal_after(@latest(tank), tank) }

// Whether this seal has been on a valve, as far as the book knows.
pub spec fn Book.has_used(self, seal: Str) -> Bool {
  seal == "48101"
    or seal == "48102"
    or seal == "48103"
    or any ticket in @tickets { ticket.has_seal(seal) }
}

spec fn Ticket.has_seal(self, seal: Str) -> Bool {
  @void_reason is none and (@run.seals.found == seal or @run.seals.fitted == seal)
}

pub type SealUse = on_ticket(number: Int) | first_on(Tank)

// Finds the earliest ticket that has this seal and isn't void, or else the tank that began with it.
pub fn Book.first_use_of(self, seal: Str) -> SealUse? {
  claim (result is not none) == @has_used(seal)
  claim if result is some(:on_ticket(number)) {
    any ticket in @tickets { ticket.number == number and ticket.has_seal(seal) }
  }

  claim every ticket in @tickets {
    if ticket.has_seal(seal) {
      result is some(:on_ticket(number)) and number <= ticket.number
    }
  }

  claim if result is some(:first_on(tank)) { lease.first_seal(tank) == seal }

  earliest: read Ticket? =
    @tickets.first_where(ticket => not ticket.is_void() and ticket.run.seals.include(seal))
  if earliest is some(ticket) { return :on_ticket(ticket.number) }
  :first_on(try Tank.all.first_where(tank => lease.first_seal(tank) == seal))
}

// Returns the tank whose valve has had this seal, if any has.
pub fn Book.tank_sealed_by(self, seal: Str) -> Tank? {
  Tank.all.first_where(
    tank => lease.first_seal(tank) == seal
      or @tickets.any(ticket => ticket.stands_for(tank) and ticket.run.seals.include(seal))
  )
}

// Whether this run could go on the next ticket. That its new seal is unused, and its year 2000 or
// later, aren't claims of Book, since a book that was saved before those rules still has to open.
pub spec fn Book.takes(self, run: Run) -> Bool {
  run.fault() is none
    and run.day.year >= 2000
    and @months.lock_on(run.day) is none
    and run.seals.account_for(@expected_seal(run.tank))
    and if run.seals.fitted is some(seal) { not @has_used(seal) }
}

// Puts a run on the next ticket, and returns its number.
pub fn Book.issue(edit self, run: Run) -> Int {
  claim succeeds == old @takes(run)
  claim if fails { identical(self, old self) }
  claim @is_practice == old @is_practice and @months == old @months
  claim if succeeds {
    @tickets
      == old @tickets + [Ticket { number: result, run, follows: (old @latest(run.tank))?.number }]
  }

  // A seal is fitted only once.
  claim if succeeds and run.seals.fitted is some(seal) { not (old self).has_used(seal) }

  // The buyer isn't billed for a load with the very seals of one that he has to pay for already.
  claim if succeeds and run.outcome is :accepted(_) {
    every earlier in old @tickets {
      earlier.is_void()
        or earlier.run.seals.found != run.seals.found
        or earlier.run.seals.fitted != run.seals.fitted
    }
  }

  // The tank's next ticket expects the seal that this one left, and other tanks aren't affected.
  claim if succeeds {
    @expected_seal(run.tank) == (run.seals.fitted else run.seals.found)
  }

  claim every other: Tank {
    other == run.tank or @expected_seal(other) == old @expected_seal(other)
  }

  if run.fault() is some(fault) { fail Refusal.unfit_run(:unsound(fault)) }
  if run.day < first_day { fail Refusal.unfit_run(:too_early) }
  if @months.lock_on(run.day) is some(latest) { fail Refusal.locked(latest) }
  previous = @latest(run.tank)
  if not run.seals.account_for(seal_after(previous, run.tank)) {
    fail Refusal.unfit_run(:seal_not_explained)
  }

  if run.seals.fitted is some(seal) and @first_use_of(seal) is not none {
    fail Refusal.unfit_run(:seal_already_used)
  }

  number = @next_number()
  @tickets.push(Ticket { number, run, follows: previous?.number })
  number
}

// Issues a run that the pumper has checked against `previous`. An explanation excuses any seal, so
// the seal alone can't show that his form is up to date.
pub fn Book.issue_after(edit self, previous: Ticket?, run: Run) -> Int {
  claim succeeds == (previous == old @latest(run.tank) and old @takes(run))
  claim if fails { identical(self, old self) }
  claim @is_practice == old @is_practice and @months == old @months
  claim if succeeds {
    @tickets == old @tickets + [Ticket { number: result, run, follows: previous?.number }]
  }

  // The same form, sent a second time, is refused.
  claim if succeeds { @latest(run.tank) != previous }

  if @latest(run.tank) != previous { fail Refusal.unfit_run(:tank_has_moved_on) }
  @issue(run)
}

// Only a tank's latest ticket can be voided, since a later one was checked against its seal.
pub fn Book.can_void(self, number: Int) -> Bool {
  claim result == any ticket in @tickets {
    ticket.number == number
      and ticket.void_reason is none
      and @months.lock_on(ticket.run.day) is none
      and every later in @tickets {
        later.number <= number or not later.stands_for(ticket.run.tank)
      }
  }

  ticket = @ticket(number) else return false
  @latest(ticket.run.tank)?.number == number and @months.lock_on(ticket.run.day) is none
}

// A void ticket keeps its number and its place in the book, but sells nothing and leaves the chain.
pub fn Book.void(edit self, number: Int, reason: Words) {
  claim succeeds == old @can_void(number)
  claim @tickets.size == old @tickets.size and @is_practice == old @is_practice
  claim @months == old @months
  claim every at in 0..@tickets.size {
    was = (old @tickets)[at]
    is_chosen = succeeds and was.number == number
    @tickets[at] == if is_chosen { Ticket { ..was, void_reason: reason } } else { was }
  }

  ticket = @ticket(number) else fail Refusal.no_such_ticket
  if @months.lock_on(ticket.run.day) is some(latest) { fail Refusal.locked(latest) }
  if not @can_void(number) { fail Refusal.not_latest_ticket }

  @tickets[number - first_number].void_reason = reason
}

// Says why a ticket can't be corrected, whatever the figure.
pub fn Book.obstacle_to_correcting(self, ticket: Ticket) -> Refusal? {
  if ticket.is_void() { return :ticket_is_void }
  if ticket.run.outcome is :rejected(_) { return :load_was_rejected }

  // Only its own month's statement would change, so a later month's close is no obstacle.
  :month_is_closed((try @months.close_of(ticket.run.day.year_month())).month)
}

pub spec fn Book.can_correct(self, ticket: Ticket, sediment: Percent) -> Bool {
  ticket.status() == :accepted
    and @months.close_of(ticket.run.day.year_month()) is none
    and sediment.units <= 100
    and sediment != ticket.sediment()
}

pub fn Book.correct_sediment(edit self, number: Int, sediment: Percent, reason: Words) {
  claim succeeds == any ticket in old @tickets {
    ticket.number == number and (old self).can_correct(ticket, sediment)
  }

  claim if fails { identical(self, old self) }
  claim @tickets.size == old @tickets.size and @is_practice == old @is_practice
  claim @months == old @months

  // The ticket gains this one correction. No gauge, seal or other ticket changes.
  claim every at in 0..@tickets.size {
    (was, now) = ((old @tickets)[at], @tickets[at])
    if succeeds and was.number == number {
      now.corrections == was.corrections + [Correction { sediment, reason }]
        and Ticket { ..now, corrections: was.corrections } == was
    } else {
      now == was
    }
  }

  claim every tank: Tank { @expected_seal(tank) == old @expected_seal(tank) }

  ticket = @ticket(number) else fail Refusal.no_such_ticket
  if @obstacle_to_correcting(ticket) is some(obstacle) { fail obstacle }
  if lease.is_over_limit(sediment) { fail Refusal.over_sediment_limit }
  if sediment == ticket.sediment() { fail Refusal.same_figure(sediment) }

  @tickets[number - first_number].corrections.push(Correction { sediment, reason })
}

pub fn Book.close_month(edit self, close: Close, today: Date) {
  // A month's gauges are no part of any ticket's comparison, or of the chain of seals.
  claim @tickets == old @tickets

  @months.close(close, today)
}

pub fn Book.reopen_month(edit self, month: YearMonth, reason: Words) {
  claim @tickets == old @tickets

  @months.reopen(month, reason)
}

// The buyer never takes a load that's more than 1.00% sediment and water.
pub proof fn no_wet_load_is_accepted(ticket: Ticket) {
  claim if ticket.run.outcome is :accepted(_) {
    ticket.run.sediment.units <= 100 and ticket.sediment().units <= 100
  }
}

// A valve that oil was sold through is never left open, or with the seal that was cut.
pub proof fn every_sale_is_resealed(ticket: Ticket) {
  claim if ticket.run.outcome is :accepted(_) { ticket.run.seals.fitted is not none }
  claim ticket.run.seals.fitted != ticket.run.seals.found
}

// Wherever a seal changed between one of a tank's tickets and its next, the later one says why.
pub proof fn no_seal_changes_unexplained(book: Book, tank: Tank, earlier: Int, later: Int) {
  require 0 <= earlier < later < book.tickets.size
  require book.tickets[earlier].stands_for(tank) and book.tickets[later].stands_for(tank)
  require every between in earlier + 1..later { not book.tickets[between].stands_for(tank) }

  spec before = book.tickets[earlier].run.seals
  spec after = book.tickets[later].run.seals
  claim after.found == (before.fitted else before.found) or after.explanation is not none
}
