// A month's statement, with all that's printed on it.
import time { Date, YearMonth }
import ./books { Book }
import ./months { Close }
import ./tanks { Barrels, Tank }
import ./tickets { Sold, Status, Ticket, owed_for }
import ./volume { Stock }
import ./words { Words }

pub const practice_mark = "Practice statement, not for reporting"

pub data Line { key number: Int, day: Date, status: Status, sold: Sold }
pub data TankSales { key tank: Tank, lines: List<Line>, sold: Sold }

// Barrels at 60 °F, for one tank or for the lease.
pub data Balance { opening: Barrels, closing: Barrels, sold: Barrels, produced: Barrels }

pub data TankStock {
  key tank: Tank,
  opening: Stock,
  closing: Stock,
  balance: Balance,
  warning: Text?,
}

pub data Production { tanks: List<TankStock>, balance: Balance }

pub data Statement {
  month: YearMonth,
  is_practice: Bool,
  tanks: List<TankSales>,
  sold: Sold,
  production: Production?,  // This is none unless the month is closed.
  reasons: List<Words>,     // Why it was reopened, which only a closed month gives.
}

pub fn Statement.revision(self) -> Int { @reasons.size + 1 }

pub fn Statement.new(book: Book, month: YearMonth) -> Statement {
  claim result.month == month and result.is_practice == book.is_practice
  claim result.sold.net.units == book.tickets_in(month).sum(owed_for)
  claim (result.production is none) == (book.months.close_of(month) is none)
  claim result.reasons
    == if result.production is none {
      List<Words>()
    } else {
      book.months.reopenings_of(month).map(reopening => reopening.reason)
    }

  draw_up(book, month, book.months.close_of(month))
}

// The statement that a month would have once it was closed with these gauges.
pub fn preview(book: Book, close: Close) -> Statement { draw_up(book, close.month, close) }

fn draw_up(book: Book, month: YearMonth, close: Close?) -> Statement {
  dated = book.tickets_in(month)
  sales = Tank.all.map(tank => sales_of(tank, dated))
  reasons = book.months.reopenings_of(month).map(reopening => reopening.reason)
  Statement {
    month,
    is_practice: book.is_practice,
    sold: total(sales.map(part => part.sold)),
    production: close.map(gauges => production_of(gauges, sales)),
    reasons: if close is none { [] } else { reasons },
    tanks: sales,
  }
}

fn sales_of(tank: Tank, dated: [Ticket]) -> TankSales {
  spec own = dated.filter(ticket => ticket.run.tank == tank)
  claim result.tank == tank and is_permutation(result.lines, own.map(line_for))
  claim every at in 1..result.lines.size {
    (before, after) = (result.lines[at - 1], result.lines[at])
    before.day < after.day or (before.day == after.day and before.number <= after.number)
  }

  claim every number: Int {
    result.lines.count(line => line.number == number)
      == dated.count(ticket => ticket.run.tank == tank and ticket.number == number)
  }

  claim result.sold.gross == result.lines.sum(line => line.sold.gross)
  claim result.sold.deduction == result.lines.sum(line => line.sold.deduction)
  claim result.sold.net == result.lines.sum(line => line.sold.net)
  claim result.sold.net.units == own.sum(owed_for)

  var lines = dated.filter(ticket => ticket.run.tank == tank).map(line_for)
  lines.sort_by(line => (line.day, line.number))
  TankSales { tank, sold: total(lines.map(line => line.sold)), lines }
}

fn line_for(ticket: Ticket) -> Line {
  claim result.number == ticket.number and result.day == ticket.run.day
  claim result.status == ticket.status() and result.sold == ticket.sold()

  Line { number: ticket.number, day: ticket.run.day, status: ticket.status(), sold: ticket.sold() }
}

fn total(parts: [Sold]) -> Sold {
  Sold {
    gross: parts.sum(part => part.gross),
    deduction: parts.sum(part => part.deduction),
    net: parts.sum(part => part.net),
  }
}

fn production_of(close: Close, sales: [TankSales]) -> Production {
  claim result.tanks == sales.map(part => stock_of(part.tank, close, part.sold))
  claim result.balance.opening == result.tanks.sum(part => part.balance.opening)
  claim result.balance.closing == result.tanks.sum(part => part.balance.closing)
  claim result.balance.sold == sales.sum(part => part.sold.net)
  claim result.balance.produced == result.tanks.sum(part => part.balance.produced)

  stocks = sales.map(part => stock_of(part.tank, close, part.sold))
  balance = balance_of(
    stocks.sum(part => part.balance.opening),
    stocks.sum(part => part.balance.closing),
    stocks.sum(part => part.balance.sold),
  )
  Production { tanks: stocks, balance }
}

fn stock_of(tank: Tank, close: Close, sold: Sold) -> TankStock {
  opening = volume.stock(tank, close.opening.at(tank))
  closing = volume.stock(tank, close.closing.at(tank))

  // Sediment and water left the tank with the oil, so this goes by gross barrels.
  is_short = closing.standard + sold.gross < opening.standard
  warning = "Oil is unaccounted for in {tank.title()}. Check its gauges and tickets."
  TankStock {
    tank,
    opening,
    closing,
    balance: balance_of(opening.standard, closing.standard, sold.net),
    warning: if is_short { warning } else { none },
  }
}

fn balance_of(opening: Barrels, closing: Barrels, sold: Barrels) -> Balance {
  Balance { opening, closing, sold, produced: closing + sold - opening }
}

pub fn figure(barrels: Barrels) -> Text { "{barrels}".with_commas() }

expect figure(1043.75) == "1,043.75" and figure(-0.54) == "-0.54" and figure(0) == "0.00"

// The months that are worth listing: this one, the last, any that has a ticket or was ever closed,
// and the next to close.
pub fn listed_months(book: Book, today: Date) -> List<YearMonth> {
  claim every ticket in book.tickets { result.has(ticket.run.day.year_month()) }
  claim every later in 0..result.size {
    every earlier in 0..later { result[earlier] != result[later] }
  }

  this_month = today.year_month()
  var wanted = book.tickets.map(ticket => ticket.run.day.year_month())
    + book.months.closed.map(close => close.month)
    + book.months.reopenings.map(reopening => reopening.close.month)
    + [this_month]
  if this_month.plus_months(-1) is some(last) { wanted.push(last) }
  if book.months.latest()?.month.plus_months(1) is some(next) and next < this_month {
    wanted.push(next)
  }

  Set.of(wanted).keys()
}

// A clock that was wrong can leave a ticket in a month that's still to come, and it has to be on a
// statement too.
pub fn has_statement(book: Book, month: YearMonth, today: Date) -> Bool {
  month <= today.year_month() or listed_months(book, today).has(month)
}
