// The proofs that statements agree with the book and with each other. None of this is built.
import time { Date, YearMonth }
import ./books { Book }
import ./ledger
import ./months { Close }
import ./statements { Statement, listed_months }
import ./tanks { Tank }
import ./tickets { Ticket, owed_for }
import ./volume

// While a month stays closed, nothing on its statement changes. Every method of Book keeps what
// this requires.
pub proof fn closed_statement_never_changes(was: Book, now: Book, month: YearMonth) {
  require books.keeps_closed_months(was, now)
  require was.months.close_of(month) is not none and now.months.close_of(month) is not none
  claim Statement(now, month) == Statement(was, month)
}

// A ticket is on its own month's statement, under its own tank, and on no other.
pub proof fn ticket_is_on_one_statement(book: Book, ticket: Ticket, month: YearMonth, tank: Tank) {
  require book.tickets.has(ticket)

  spec part = Statement(book, month).tanks[Int(tank)]
  spec day = ticket.run.day
  spec belongs = day.year == month.year and day.month == month.month and ticket.run.tank == tank
  claim part.tank == tank
  claim part.lines.count(line => line.number == ticket.number) == if belongs { 1 } else { 0 }

  dated = book.tickets_in(month)
  prove part.lines.count(line => line.number == ticket.number)
    == dated.count(other => other.run.tank == tank and other.number == ticket.number)
  prove book.tickets.count(other => other.number == ticket.number) == 1
  prove dated.count(other => other.run.tank == tank and other.number == ticket.number)
    == book.tickets.count(other => belongs and other.number == ticket.number)
}

// The statements of the months that are listed add up to the book's total.
pub proof fn months_add_up_to_the_book(book: Book, today: Date, printed: [Statement]) {
  require printed.map(statement => statement.month) == listed_months(book, today)
  require every statement in printed {
    Statement(book, statement.month) returns _ and statement == Statement(book, statement.month)
  }

  claim printed.sum(statement => statement.sold.net.units) == ledger.total_sold(book).units

  listed = listed_months(book, today)
  months_share_out(book, listed)
  sum_same(
    printed,
    statement => statement.sold.net.units,
    statement => sold_in(book, statement.month),
  )
  prove printed.sum(statement => sold_in(book, statement.month))
    == listed.sum(month => sold_in(book, month))
}

spec fn sold_in(book: Book, month: YearMonth) -> Int {
  book.tickets.filter(ticket => ticket.run.day.year_month() == month).sum(owed_for)
}

spec fn owed_in(listed: [YearMonth], ticket: Ticket) -> Int {
  if listed.has(ticket.run.day.year_month()) { owed_for(ticket) } else { 0 }
}

// Adding up month by month counts each of those months' tickets once.
proof fn months_share_out(book: Book, listed: [YearMonth]) {
  require every later in 0..listed.size {
    every earlier in 0..later { listed[earlier] != listed[later] }
  }

  decreases listed.size
  claim listed.sum(month => sold_in(book, month))
    == book.tickets.sum(ticket => owed_in(listed, ticket))

  if listed.size > 0 {
    (first, rest) = (listed[0], listed[1..])
    months_share_out(book, rest)
    prove not rest.has(first)
    prove every ticket in book.tickets {
      owed_in(listed, ticket) == owed_in(rest, ticket) + owed_in([first], ticket)
    }

    prove sold_in(book, first) == book.tickets.sum(ticket => owed_in([first], ticket))
    prove book.tickets.sum(ticket => owed_in(listed, ticket))
      == book.tickets.sum(ticket => owed_in(rest, ticket)) + sold_in(book, first)
  }
}

// No oil appears or vanishes between two closed months, in any tank or on the lease.
pub proof fn stock_is_carried_over(book: Book, month: YearMonth, next: YearMonth) {
  require month.months_until(next) == 1
  claim if Statement(book, month).production is some(before)
      and Statement(book, next).production is some(after) {
    after.balance.opening == before.balance.closing and every at in 0..3 {
      after.tanks[at].opening == before.tanks[at].closing
        and after.tanks[at].balance.opening == before.tanks[at].balance.closing
    }
  }

  first = book.months.close_of(month) else return
  second = book.months.close_of(next) else return
  prove second.opening == first.closing
  tank_balances(book, first, :north)
  tank_balances(book, first, :middle)
  tank_balances(book, first, :south)
  tank_balances(book, second, :north)
  tank_balances(book, second, :middle)
  tank_balances(book, second, :south)
  lease_adds_up(book, month)
  lease_adds_up(book, next)
}

// A closed statement works each tank's figures from its own gauges and its own tickets.
pub proof fn tank_balances(book: Book, close: Close, tank: Tank) {
  require book.months.closed.has(close)

  spec statement = Statement(book, close.month)
  spec sold = statement.tanks[Int(tank)].sold
  claim statement.production is some(production) and {
    part = production.tanks[Int(tank)]
    (opening, closing) = (part.opening.standard, part.closing.standard)
    part.tank == tank
      and part.opening == volume.stock(tank, close.opening.at(tank))
      and part.closing == volume.stock(tank, close.closing.at(tank))
      and part.balance.opening == opening
      and part.balance.closing == closing
      and part.balance.sold == sold.net
      and part.balance.produced == closing + sold.net - opening
      and (part.warning is not none) == (closing + sold.gross < opening)
  }
}

// Each of the lease's figures is the sum of the three tanks'.
pub proof fn lease_adds_up(book: Book, month: YearMonth) {
  spec statement = Statement(book, month)
  claim statement.tanks.size == 3
    and statement.sold.gross == statement.tanks.sum(part => part.sold.gross)
    and statement.sold.deduction == statement.tanks.sum(part => part.sold.deduction)
    and statement.sold.net == statement.tanks.sum(part => part.sold.net)
  claim if statement.production is some(lease) {
    lease.tanks.size == 3
      and lease.balance.opening == lease.tanks.sum(part => part.balance.opening)
      and lease.balance.closing == lease.tanks.sum(part => part.balance.closing)
      and lease.balance.sold == statement.sold.net
      and lease.balance.produced == lease.tanks.sum(part => part.balance.produced)
  }
}
