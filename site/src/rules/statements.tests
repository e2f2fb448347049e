import ../sample { gauge }
import ./fixtures { accepted, february, january, march }
import ./ledger
import ./months { Gauges }

fn net_barrels(statement: Statement) -> List<Barrels> {
  statement.tanks.map(part => part.sold.net) + [statement.sold.net]
}

fn numbers(statement: Statement) -> List<List<Int>> {
  statement.tanks.map(part => part.lines.map(line => line.number))
}

fn sell_on(edit book: Book, day: Str) {
  var run = accepted(:north, book.expected_seal(:north), "S{book.next_number()}")
  run.day = Date.parse(day) else panic("{day} isn't a date")
  fixtures.issue_with_any_date(edit book, run)
}

test "the samples' statements add up each tank, and count rejected and void tickets as nothing" {
  book = sample.book(march(1))
  expect numbers(Statement(book, january)) == [[1001], [1002], []]
  expect net_barrels(Statement(book, january)) == [172.14, 176.71, 0, 348.85]

  statement = Statement(book, february)
  expect numbers(statement) == [[1004, 1009], [1005, 1006], [1003, 1007, 1008]]
  expect net_barrels(statement) == [352.60, 178.17, 358.35, 889.12]
  expect statement.sold == Sold { gross: 891.79, deduction: 2.67, net: 889.12 }
  (wet, misread) = (statement.tanks[1].lines[0], statement.tanks[2].lines[1])
  expect (wet.status, wet.sold) == (:rejected, Sold {})
  expect (misread.status, misread.sold) == (:void, Sold {})
}

test "a month has the tickets from its first day to its last, by date and then by number" {
  var book = Book()
  for day in ["2027-02-28", "2027-03-01", "2027-02-01", "2027-01-31", "2027-02-28", "2026-02-10"] {
    sell_on(edit book, day)
  }

  expect numbers(Statement(book, february)) == [[1003, 1001, 1005], [], []]
}

type Recent = Int where 0 <= it < 120

test "each ticket is on one listed month's statement, whatever its date" (
  far: List<Date>,
  near: List<Recent>,
) {
  var book = sample.book(march(1))
  for day in far + near.filter_map(days => march(31).plus_days(-days)) {
    sell_on(edit book, "{day}")
  }

  listed = listed_months(book, march(1))
  all = listed.map(month => Statement(book, month))
  expect listed.all(month => has_statement(book, month, march(1)))
  expect all.flat_map(statement => numbers(statement).flat_map(part => copy part)).sorted()
    == book.tickets.map(ticket => ticket.number)
  expect all.sum(statement => statement.sold.net) == ledger.total_sold(book)
}

test "oil is unaccounted for from a hundredth short, and sediment doesn't count as short" {
  level = Gauges {
    north: gauge(7, 0, 0, 60),
    middle: gauge(0, 0, 0, 60),
    south: gauge(0, 0, 0, 60),
  }

  close = Close {
    month: january,
    opening: level,
    closing: Gauges { ..level, north: gauge(1, 0, 0, 60) },
  }

  // The tank fell from 96.46 barrels to 13.01.
  (gross, is_warned) = each((Barrels.units(8345), false), (Barrels.units(8344), true))
  stock = stock_of(:north, close, Sold { gross, deduction: 0.33, net: gross - 0.33 })
  expect (stock.warning is not none) == is_warned and stock.balance.produced < 0
}

test "closed months are listed though they have no tickets, and so is the next to close" {
  var book = Book()
  june = YearMonth { year: 2026, month: 6 }
  book.close_month(Close { ..fixtures.january_close, month: june }, march(1))
  expect listed_months(book, march(1)).sorted().map(month => "{month}")
    == ["2026-06", "2026-07", "2027-02", "2027-03"]
}

test "a statement, the book's list and its total follow a ticket's latest correction" {
  var book = sample.book(march(1))
  book.correct_sediment(1004, 0.90, "Lab report 7730")
  book.correct_sediment(1004, 0.60, "Lab report 7731")
  statement = Statement(book, february)
  expect net_barrels(statement) == [352.16, 178.17, 358.35, 888.68]
  expect statement.sold == Sold { gross: 891.79, deduction: 3.11, net: 888.68 }

  row = ledger.rows(book)[3]
  expect row.sediment == 0.60 and row.net_barrels == 175.48
  expect ledger.total_sold(book) == 1237.53
}
