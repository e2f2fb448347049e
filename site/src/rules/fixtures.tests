// Runs and months for the tests to start from.
import json
import time { Date, YearMonth }
import ../sample { gauge }
import ./books { Book }
import ./months { Close, Gauges }
import ./runs { Run }
import ./seals { Seals }
import ./tanks { Tank }

pub fn march(day: Int) -> Date { Date.of(2027, 3, day) else panic("March has no day {day}") }

pub const december = YearMonth { year: 2026, month: 12 }
pub const january = YearMonth { year: 2027, month: 1 }
pub const february = YearMonth { year: 2027, month: 2 }

pub fn accepted(tank: Tank, removed: Str, fitted: Str) -> Run {
  Run {
    tank,
    day: march(1),
    opening: gauge(7, 0, 0, 60),
    sediment: 0.40,
    outcome: :accepted(gauge(1, 0, 0, 60)),
    seals: Seals { found: removed, fitted },
    pumper: "Ada",
    driver: "Bo",
  }
}

pub fn rejected(tank: Tank, found: Str) -> Run {
  Run {
    ..accepted(tank, found, found),
    sediment: 2.50,
    outcome: :rejected("Too wet"),
    seals: Seals { found, fitted: none },
  }
}

// This can be an empty book's first, and comes to 154.88 barrels.
pub const first_load = Run {
  ..accepted(:north, "48101", "48104"),
  opening: gauge(12, 7, 0, 72),
  sediment: 0.35,
  outcome: :accepted(gauge(1, 5, 0, 68)),
}

pub const start_of_january = Gauges {
  north: gauge(4, 2, 0, 50),
  middle: gauge(3, 0, 1, 48),
  south: gauge(2, 6, 2, 45),
}

pub const end_of_january = Gauges {
  north: gauge(7, 1, 3, 55),
  middle: gauge(2, 11, 0, 60),
  south: gauge(6, 9, 1, 56),
}

pub const end_of_february = Gauges {
  north: gauge(11, 10, 2, 70),
  middle: gauge(6, 4, 1, 66),
  south: gauge(4, 0, 3, 58),
}

pub const january_close = Close {
  month: january,
  opening: start_of_january,
  closing: end_of_january,
}

pub const february_close = Close {
  month: february,
  opening: end_of_january,
  closing: end_of_february,
}

// Every gauge is at 4 ft 1 in and 50 °F.
pub const level = Gauges {
  north: gauge(4, 1, 0, 50),
  middle: gauge(4, 1, 0, 50),
  south: gauge(4, 1, 0, 50),
}

pub const level_december = Close { month: december, opening: level, closing: level }

pub fn book_of(runs: [Run], is_practice: Bool = false) -> Book {
  var book = Book(is_practice: is_practice)
  for run in runs {
    _ = book.issue(run) catch _ { panic("the fixture is refused") }
  }

  book
}

// Issues a run on Tank 101, whatever its date. One before 2000 is put into the book's saved text,
// since only an earlier build could have issued it.
pub fn issue_with_any_date(edit book: Book, run: Run) {
  day = if run.day.year < 2000 { march(1) } else { run.day }
  number = book.issue(Run { ..run, day }) catch _ { panic("the fixture is refused") }
  if day == run.day { return }

  start = `"number":` + "{number}" + `,"run":{"tank":"north","day":"`
  saved = json.encode(book).replace("{start}{day}", "{start}{run.day}")
  book = json.try_decode<Book>(saved) else panic("an earlier build's book doesn't open")
  expect book.ticket(number)?.run == run
}

pub fn with_closes(take book: Book, closes: [Close]) -> Book {
  for close in closes {
    book.close_month(close, march(1)) catch _ { panic("{close.month} can't be closed") }
  }

  book
}

pub fn samples_with(closes: [Close]) -> Book { with_closes(sample.book(march(1)), closes) }
