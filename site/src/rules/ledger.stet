// The book as the office sees it: a row for each ticket, and the totals.
import csv
import fields
import time { Date }
import ./books { Book }
import ./tanks { Barrels }
import ./tickets { Status, Ticket, owed_for }
import ./volume { Hundredths }

pub data Row {
  number: Int,
  day: Date,
  tank: Text,
  status: Status,
  seal_found: Text,
  seal_left: Text,
  driver: Text,
  sediment: Hundredths,
  net_barrels: Barrels,
}

pub Row is fields.Fields
pub Row is csv.Csv

pub fn total_sold(book: Book) -> Barrels {
  claim result.units == book.tickets.sum(owed_for)

  book.tickets.sum(ticket => ticket.sold().net)
}

pub fn count(book: Book, status: Status) -> Int {
  book.tickets.count(ticket => ticket.status() == status)
}

pub fn seal_breaks(book: Book) -> Int {
  book.tickets.count(ticket => not ticket.is_void() and ticket.run.seals.explanation is not none)
}

pub fn rows(book: Book) -> List<Row> {
  claim result.size == book.tickets.size
  claim every at in 0..result.size {
    result[at].number == book.tickets[at].number
      and result[at].sediment == book.tickets[at].sediment()
      and result[at].net_barrels.units == owed_for(book.tickets[at])
  }

  book.tickets.map(row_for)
}

fn row_for(ticket: Ticket) -> Row {
  Row {
    number: ticket.number,
    day: ticket.run.day,
    tank: ticket.run.tank.title(),
    status: ticket.status(),
    seal_found: ticket.run.seals.found,
    seal_left: ticket.run.seals.left_on(),
    driver: ticket.run.driver,
    sediment: ticket.sediment(),
    net_barrels: ticket.sold().net,
  }
}
