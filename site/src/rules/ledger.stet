// The book as the office sees it: a row for each ticket, and the totals.
import csv
import fields
import format { Flat }
import time { Date }
import ./books { Book }
import ./seals
import ./tanks { Barrels }
import ./tickets { Status, Ticket }
import ./volume { Hundredths }

pub data Row {
  number: Int,
  day: Date,
  tank: Text,
  status: Status,
  seal_found: Text,
  seal_left: Text,
  driver: Text,
  sediment: Hundredths,
  net_barrels: Barrels,
}

pub Row is fields.Fields
Row is csv.Csv

// A row can be copied out of its spreadsheet, so each of a practice book's has the mark.
data PracticeRow { row: Flat<Row>, note: Text }
PracticeRow is csv.Csv

// The net barrels that are printed on a ticket, in hundredths, or nothing if it's void.
pub spec fn owed_for(ticket: Ticket) -> Int {
  if ticket.void_reason is none and ticket.sale() is some(sale) { sale.net.units } else { 0 }
}

fn barrels_sold(ticket: Ticket) -> Barrels {
  claim result.units == owed_for(ticket)

  // The buyer owes something for each accepted ticket, and nothing for a rejected or a void one.
  claim if ticket.void_reason is none and ticket.run.outcome is :accepted(_) {
    result > 0
  } else {
    result == 0
  }

  if ticket.is_void() { return 0 }
  ticket.sale()?.net else 0
}

pub fn total_sold(book: Book) -> Barrels {
  claim result.units == book.tickets.sum(owed_for)

  book.tickets.sum(barrels_sold)
}

pub fn count(book: Book, status: Status) -> Int {
  book.tickets.count(ticket => ticket.status() == status)
}

pub fn seal_breaks(book: Book) -> Int {
  book.tickets.count(ticket => not ticket.is_void() and ticket.run.seals.explanation is not none)
}

pub fn rows(book: Book) -> List<Row> {
  claim result.size == book.tickets.size
  claim every at in 0..result.size {
    result[at].number == book.tickets[at].number
      and result[at].sediment == book.tickets[at].sediment()
      and result[at].net_barrels.units == owed_for(book.tickets[at])
  }

  book.tickets.map(row_for)
}

fn row_for(ticket: Ticket) -> Row {
  Row {
    number: ticket.number,
    day: ticket.run.day,
    tank: ticket.run.tank.title(),
    status: ticket.status(),
    seal_found: ticket.run.seals.found,
    seal_left: ticket.run.seals.left_on(),
    driver: ticket.run.driver,
    sediment: ticket.sediment(),
    net_barrels: barrels_sold(ticket),
  }
}

// The book's table looks for each word of a search in a row's text, in either case. Returns the
// words that it would miss in a seal, such as those with a hyphen. Hyphens alone aren't a seal.
pub fn spelled_otherwise(words: [Text]) -> List<Text> {
  if words.all(word => seals.as_kept(word).is_empty()) { return [] }
  words.filter(word => seals.as_kept(word) != word.upper_ascii())
}

// A row, with those of the words that are part of one of its seals, for the table to find it by.
pub data SearchedRow { row: Flat<Row>, seal_words: Text }
pub SearchedRow is fields.Fields

pub fn with_seal_words(listed: [Row], words: [Text]) -> List<SearchedRow> {
  listed.map(row => {
    seal_words = words.filter(word => row.has_in_a_seal(seals.as_kept(word))).join(" ")
    SearchedRow { row: Flat(row), seal_words }
  })
}

fn Row.has_in_a_seal(self, part: Str) -> Bool {
  @seal_found.contains(part) or @seal_left.contains(part)
}

pub fn spreadsheet(book: Book) -> Text {
  if not book.is_practice { return sheet_of(rows(book)) }
  sheet_of(rows(book).map(row => PracticeRow { row: Flat(row), note: tickets.practice_mark }))
}

fn sheet_of<Record: csv.Csv>(records: [Record]) -> Text {
  // The seals' columns hold words, or a spreadsheet would drop the zeros from the front of them.
  var sheet = csv.Writer.for_people(',', columns: [
    :general, :general, :words, :words, :words, :words, :words,
  ])
  sheet.write_header<Record>()
  for record in records {
    sheet.write_record(record) catch _ { panic("a row has only plain cells") }
  }

  "\u{feff}{sheet.take_text()}"  // Excel needs this mark to read UTF-8.
}
