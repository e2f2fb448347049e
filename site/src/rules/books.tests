import time { Date }
import ./fixtures { accepted, january_close, rejected, samples_with }

fn explained(take run: Run) -> Run {
  run.seals.explanation = "The hot oiler resealed it"
  run
}

test "tickets are numbered in one series, and each tank has a chain of its own" {
  var book = Book()
  expect book.issue(accepted(:north, "48101", "A")) == 1001
  expect book.issue(accepted(:south, "48103", "B")) == 1002
  expect book.issue(accepted(:north, "B", "C")) fails Refusal.unfit_run(:seal_not_explained)
  expect book.issue(accepted(:north, "A", "C")) == 1003
  expect book.tickets.map(ticket => ticket.follows else 0) == [0, 0, 1001]
  expect Tank.all.map(tank => "{book.expected_seal(tank)}") == ["C", "48102", "B"]
}

test "a different seal needs an explanation, even on the first ticket" {
  var book = Book()
  expect book.issue(accepted(:north, "X", "A")) fails Refusal.unfit_run(:seal_not_explained)
  expect book.issue(explained(accepted(:north, "X", "A"))) == 1001
}

test "a rejected load is a link in the chain too" {
  var book = Book()
  expect book.issue(rejected(:north, "X")) fails Refusal.unfit_run(:seal_not_explained)
  _ = book.issue(explained(rejected(:north, "X")))
  expect book.expected_seal(:north) == "X"
}

test "an explanation doesn't excuse a wet load" {
  var book = Book()
  wet = Run { ..explained(accepted(:north, "X", "A")), sediment: 1.01 }
  expect book.issue(wet) fails Refusal.unfit_run(:unsound(:over_sediment_limit))
}

test "a saved book reads back, unless it has been edited to break a rule" {
  var book = Book()
  _ = book.issue(accepted(:north, "48101", "A"))
  _ = book.issue(accepted(:north, "A", "B"))
  saved = json.encode(book)
  expect json.try_decode<Book>(saved) == book
  expect json.try_decode<Book>(saved.replace(`"found":"A"`, `"found":"Z"`)) is none
  expect json.try_decode<Book>(saved.replace("0.40", "1.40")) is none
  expect json.try_decode<Book>(saved.replace("1002", "1003")) is none
  expect json.try_decode<Book>(saved.replace(`"follows":1001`, `"follows":1002`)) is none
}

test "no entry makes a book that can't be opened again" (text: Text, day: Date, sediment: Percent) {
  words: Words = "a{text}"
  var book = Book()
  sold = Run { ..accepted(:north, "48101", "007"), day, pumper: words, remarks: text }
  fixtures.issue_with_any_date(edit book, sold)
  var refused = Run {
    ..rejected(:north, "1E5"),
    sediment,
    outcome: :rejected(words),
    driver: words,
  }

  refused.seals.explanation = words
  book.void(book.issue(refused), words)
  expect json.try_decode<Book>(json.encode(book)) == book
}

test "voiding a tank's latest ticket takes its chain back one link" {
  var book = Book()
  _ = book.issue(accepted(:north, "48101", "A"))
  _ = book.issue(accepted(:north, "A", "B"))
  _ = book.issue(accepted(:south, "48103", "C"))
  expect book.void(1001, "Too late") fails Refusal.not_latest_ticket
  expect book.void(7, "No such ticket") fails Refusal.no_such_ticket
  book.void(1002, "Wrong depth")
  expect book.void(1002, "Twice") fails Refusal.not_latest_ticket
  expect book.expected_seal(:north) == "A"
  expect book.issue(accepted(:north, "A", "B")) == 1004
}

test "a ticket in a closed month is refused for that, even if it isn't its tank's latest" {
  var book = samples_with([january_close])
  expect book.void(1001, "Too late") fails Refusal.locked(_)
}

test "a seal is laid to the earliest ticket that has it and isn't void, or else to its tank" {
  var book = Book()
  expect book.first_use_of("48101") == :first_on(:north) and book.first_use_of("A") is none
  _ = book.issue(accepted(:north, "48101", "A"))
  _ = book.issue(explained(rejected(:south, "A")))
  expect ["48101", "A"].all(seal => book.first_use_of(seal) == :on_ticket(1001))

  book.void(1001, "A slip")
  expect book.first_use_of("48101") == :first_on(:north)
  expect book.first_use_of("A") == :on_ticket(1002)
  expect book.issue(accepted(:north, "48101", "A")) fails Refusal.unfit_run(:seal_already_used)
}

// The first three of these are the tanks' first seals.
type Serial = Int where 48_101 <= it <= 48_112
type Step = load(Tank, found: Serial, fitted: Serial, is_explained: Bool) | void_latest(Tank)

test "each tank's chain behaves as a stack of seals, and none is fitted twice" (steps: List<Step>) {
  var book = Book()

  // Each link has the seal that was found, and then the one that was fitted.
  var stacks: List<List<(Int, Int)>> = [[(0, 48_101)], [(0, 48_102)], [(0, 48_103)]]
  for step in steps {
    match step {
      :load(tank, found, fitted, is_explained) => {
        run = accepted(tank, "{found}", "{fitted}")
        is_used = stacks.any(stack => stack.any(link => link.0 == fitted or link.1 == fitted))
        is_expected = stacks[Int(tank)].last()?.1 == found
        is_allowed = found != fitted and not is_used and (is_explained or is_expected)
        number = book.issue(if is_explained { explained(run) } else { run }) catch _ { 0 }
        expect (number > 0) == is_allowed
        if is_allowed { stacks[Int(tank)].push((found, fitted)) }
      }
      :void_latest(tank) => {
        number = book.latest(tank)?.number else continue
        book.void(number, "A slip")
        _ = stacks[Int(tank)].pop()
      }
    }

    expect Tank.all.all(tank => stacks[Int(tank)].last()?.1 == book.expected_seal(tank).to_int())
  }
}

test "a correction is added to its own ticket, though later ones follow it" {
  var book = samples_with([])
  book.correct_sediment(1004, 0.60, "Lab report 7731")
  book.correct_sediment(1004, 0.35, "The lab mixed up two samples")

  var expected = copy samples_with([]).tickets
  expected[3].corrections = [
    Correction { sediment: 0.60, reason: "Lab report 7731" },
    Correction { sediment: 0.35, reason: "The lab mixed up two samples" },
  ]
  expect book.tickets == expected and book.tickets[3].sediment() == 0.35
}

test "a correction that's refused says why, and changes nothing" {
  var book = samples_with([january_close])
  book.correct_sediment(1004, 1.00, "At the limit")
  before = copy book
  expect book.correct_sediment(1010, 0.60, "Lab") fails Refusal.no_such_ticket
  expect book.correct_sediment(1007, 0.60, "Lab") fails Refusal.ticket_is_void
  expect book.correct_sediment(1005, 0.60, "Lab") fails Refusal.load_was_rejected
  expect book.correct_sediment(1001, 0.60, "Lab") fails Refusal.month_is_closed(_)
  expect book.correct_sediment(1004, 1.01, "Lab") fails Refusal.over_sediment_limit
  expect book.correct_sediment(1004, 1.00, "Lab") fails Refusal.same_figure(_)
  expect book.correct_sediment(1009, 0.30, "Lab") fails Refusal.same_figure(_)
  expect book == before
}

test "the book takes a load, accepted or rejected, from the first day of 2000" {
  run = each(accepted(:north, "48101", "A"), rejected(:north, "48101"))
  var book = Book()
  last_of_1999 = Date { year: 1999, month: 12, day: 31 }
  expect book.issue(Run { ..run, day: last_of_1999 }) fails Refusal.unfit_run(:too_early)
  expect book.issue(Run { ..run, day: Date { year: 2000, month: 1, day: 1 } }) == 1001
}
