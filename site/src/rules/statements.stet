// A month's statement, with all that's printed on it.
import time { Date, YearMonth }
import ./tanks { Barrels, Tank }
import ./tickets { Book, Status, Ticket }

pub const practice_mark = "Practice statement, not for reporting"

// The barrels that are printed on a ticket, or those of several added up.
pub data Sold { gross: Barrels = 0, deduction: Barrels = 0, net: Barrels = 0 }

pub data Line { key number: Int, day: Date, status: Status, sold: Sold }
pub data TankSales { key tank: Tank, lines: List<Line>, sold: Sold }
pub data Statement { month: YearMonth, is_practice: Bool, tanks: List<TankSales>, sold: Sold }

pub fn Statement.new(book: Book, month: YearMonth) -> Statement {
  dated = book.tickets_in(month)
  sales = Tank.all.map(tank => sales_of(tank, dated))
  Statement {
    month,
    is_practice: book.is_practice,
    sold: total(sales.map(part => part.sold)),
    tanks: sales,
  }
}

fn sales_of(tank: Tank, dated: [Ticket]) -> TankSales {
  var lines = dated.filter(ticket => ticket.run.tank == tank).map(line_for)
  lines.sort_by(line => (line.day, line.number))
  TankSales { tank, sold: total(lines.map(line => line.sold)), lines }
}

fn line_for(ticket: Ticket) -> Line {
  Line {
    number: ticket.number,
    day: ticket.run.day,
    status: ticket.status(),
    sold: sold_on(ticket),
  }
}

fn sold_on(ticket: Ticket) -> Sold {
  if ticket.is_void() { return Sold {} }
  sale = ticket.run.sale() else return Sold {}
  Sold { gross: sale.gross, deduction: sale.deduction, net: sale.net }
}

fn total(parts: [Sold]) -> Sold {
  Sold {
    gross: parts.sum(part => part.gross),
    deduction: parts.sum(part => part.deduction),
    net: parts.sum(part => part.net),
  }
}

pub fn figure(barrels: Barrels) -> Text { "{barrels}".with_commas() }

expect figure(1043.75) == "1,043.75" and figure(-0.54) == "-0.54" and figure(0) == "0.00"

// The months that are worth listing: this one, the last, and any that has a ticket.
pub fn listed_months(book: Book, today: Date) -> List<YearMonth> {
  var listed = Set.of(book.tickets.map(ticket => ticket.run.day.year_month()))
  listed.add(today.year_month())
  if today.year_month().plus_months(-1) is some(last) { listed.add(last) }
  listed.keys()
}

// A clock that was wrong can leave a ticket in a month that's still to come, and it has to be on a
// statement too.
pub fn has_statement(book: Book, month: YearMonth, today: Date) -> Bool {
  month <= today.year_month() or listed_months(book, today).has(month)
}
