// Finds a book's tickets, and says what may be done with them. Nothing here changes a book.
part of books

pub fn Book.next_number(self) -> Int { first_number + @tickets.size }

pub fn Book.ticket(self, number: Int) -> Ticket? {
  claim if result is some(found) { found.number == number and @tickets.has(found) }
  claim every ticket in @tickets {
    if ticket.number == number { result == ticket }
  }

  if number < first_number { none } else { @tickets.get(number - first_number) }
}

pub fn Book.tickets_in(self, month: YearMonth) -> List<Ticket> {
  @tickets.filter(ticket => ticket.run.day.year_month() == month)
}

// Returns the ticket that this one's readings and seal were checked against.
pub fn Book.previous(self, ticket: Ticket) -> Ticket? { @ticket(try ticket.follows) }

// Returns the tank's newest ticket that isn't void.
pub fn Book.latest(self, tank: Tank) -> Ticket? {
  @tickets[try @tickets.find_last_where(ticket => ticket.stands_for(tank))]
}

// Whether this run could go on the next ticket. That its new seal is unused, and its year 2000 or
// later, aren't claims of Book, since a book that was saved before those rules still has to open.
pub spec fn Book.takes(self, run: Run) -> Bool {
  run.fault() is none
    and run.day.year >= 2000
    and @months.lock_on(run.day) is none
    and run.seals.account_for(@expected_seal(run.tank))
    and if run.seals.fitted is some(seal) { not @has_used(seal) }
}

// Only a tank's latest ticket can be voided, since a later one was checked against its seal.
pub fn Book.can_void(self, number: Int) -> Bool {
  claim result == any ticket in @tickets {
    ticket.number == number
      and ticket.void_reason is none
      and @months.lock_on(ticket.run.day) is none
      and every later in @tickets {
        later.number <= number or not later.stands_for(ticket.run.tank)
      }
  }

  ticket = @ticket(number) else return false
  @latest(ticket.run.tank)?.number == number and @months.lock_on(ticket.run.day) is none
}

// Says why a ticket can't be corrected, whatever the figure.
pub fn Book.obstacle_to_correcting(self, ticket: Ticket) -> Refusal? {
  if ticket.is_void() { return :ticket_is_void }
  if ticket.run.outcome is :rejected(_) { return :load_was_rejected }

  // Only its own month's statement would change, so a later month's close is no obstacle.
  :month_is_closed((try @months.close_of(ticket.run.day.year_month())).month)
}

pub spec fn Book.can_correct(self, ticket: Ticket, sediment: Percent) -> Bool {
  ticket.status() == :accepted
    and @months.close_of(ticket.run.day.year_month()) is none
    and sediment.units <= 100
    and sediment != ticket.sediment()
}
