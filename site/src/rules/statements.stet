// A month's statement, with all that's printed on it.
import time { Date, YearMonth }
import ./tanks { Barrels, Tank }
import ./tickets { Book, Status, Ticket }

// The barrels that are printed on a ticket, or those of several added up.
pub data Sold { gross: Barrels = 0, deduction: Barrels = 0, net: Barrels = 0 }

pub data Line { key number: Int, day: Date, status: Status, sold: Sold }
pub data TankSales { key tank: Tank, lines: List<Line>, sold: Sold }
pub data Statement { month: YearMonth, is_practice: Bool, tanks: List<TankSales>, sold: Sold }

pub fn Statement.new(book: Book, month: YearMonth) -> Statement {
  dated = book.tickets_in(month)
  sales = Tank.all.map(tank => sales_of(tank, dated))
  Statement {
    month,
    is_practice: book.is_practice,
    sold: total(sales.map(part => part.sold)),
    tanks: sales,
  }
}

fn sales_of(tank: Tank, dated: [Ticket]) -> TankSales {
  var lines = dated.filter(ticket => ticket.run.tank == tank).map(line_for)
  lines.sort_by(line => (line.day, line.number))
  TankSales { tank, sold: total(lines.map(line => line.sold)), lines }
}

fn line_for(ticket: Ticket) -> Line {
  Line {
    number: ticket.number,
    day: ticket.run.day,
    status: ticket.status(),
    sold: sold_on(ticket),
  }
}

fn sold_on(ticket: Ticket) -> Sold {
  if ticket.is_void() { return Sold {} }
  sale = ticket.run.sale() else return Sold {}
  Sold { gross: sale.gross, deduction: sale.deduction, net: sale.net }
}

fn total(parts: [Sold]) -> Sold {
  Sold {
    gross: parts.sum(part => part.gross),
    deduction: parts.sum(part => part.deduction),
    net: parts.sum(part => part.net),
  }
}
