// The book's list as a CSV file. It's a summary, and can't be loaded back.
import csv
import format { Flat }
import ./books { Book }
import ./ledger { Row }
import ./tickets { practice_mark }

// A row can be copied out of its spreadsheet, so each of a practice book's has the mark.
data PracticeRow { row: Flat<Row>, note: Text }
PracticeRow is csv.Csv

pub fn text_of(book: Book) -> Text {
  rows = ledger.rows(book)
  if not book.is_practice { return sheet_of(rows) }
  sheet_of(rows.map(row => PracticeRow { row: Flat(row), note: practice_mark }))
}

fn sheet_of<Record: csv.Csv>(records: [Record]) -> Text {
  // The seals' columns hold words, or a spreadsheet would drop the zeros from the front of them.
  var sheet = csv.Writer.for_people(',', columns: [
    :general, :general, :words, :words, :words, :words, :words,
  ])
  sheet.write_header<Record>()
  for record in records {
    sheet.write_record(record) catch _ { panic("a row has only plain cells") }
  }

  "\u{feff}{sheet.take_text()}"  // Excel needs this mark to read UTF-8.
}
