import ../rules/books { Book }
import ../rules/fixtures { accepted, march, rejected }

fn review_with(changes: [(Field, Text)], is_rejected: Bool = false) -> Review {
  var draft = Draft { ..Draft.from_run(accepted(:south, "48103", "B")), is_rejected }
  draft.typed[:rejection_reason] = "Too wet"
  for (field, text) in changes { draft.typed[field] = text }
  Review(draft, Book(), march(1))
}

fn problems_with(field: Field, text: Str) -> List<Field> {
  review_with([(field, text)]).problems.keys()
}

test "a run that's copied into the form reads back the same" {
  run = each(accepted(:south, "48103", "B"), rejected(:south, "48103"))
  expect Review(Draft.from_run(run), Book(), march(9)).run == run
}

test "each fraction of an inch is read as itself, on either gauge" {
  (name, extra) = each(("", 0), ("zero", 0), ("quarter", 1), ("half", 2), ("three_quarters", 3))
  expect review_with([(:opening_fraction, name)]).arrival.depth?.quarters == 7 * 48 + extra
  expect review_with([(:closing_fraction, name)]).closing_depth?.quarters == 48 + extra
}

test "each mistake is laid at its own field" {
  expect problems_with(:opening_feet, each("", "9", "-1", "7.5", "seven")) == [:opening_feet]
  expect problems_with(:closing_inches, each("", "12", "3.25")) == [:closing_inches]
  expect problems_with(:opening_temperature, each("-21", "161", "60.5")) == [:opening_temperature]
  expect problems_with(:closing_feet, "7") == [:closing_feet]
  expect problems_with(:sediment, "1.01") == [:sediment]
  expect problems_with(:seal_found, "48104") == [:explanation]
  expect problems_with(:seal_fitted, each("", "48-103")) == [:seal_fitted]
  expect problems_with(:day, each("", "2027-03-02")) == [:day]
  expect problems_with(:driver, " ") == [:driver]
}

test "an explanation has to have a letter or a digit that can be seen" {
  blank = each("", " ", "...", "\u{3164}")
  expect review_with([(:seal_found, "X"), (:explanation, blank)]).problems.keys() == [:explanation]
}

test "a rejected load keeps a new seal, but doesn't need one" {
  expect review_with([(:seal_fitted, "c-7")], is_rejected: true).run?.seals.fitted == "C7"
  expect review_with([(:seal_fitted, " ")], is_rejected: true).run is some(run)
    and run.seals.fitted is none
  expect review_with([(:seal_fitted, each("#", "-", "48103"))], is_rejected: true).problems.keys()
    == [:seal_fitted]
}

test "remarks are kept as they were typed, whatever became of the load" {
  reviewed = review_with([(:remarks, " Gate <open> & unlocked ")], is_rejected: each(false, true))
  expect reviewed.run?.remarks == "Gate <open> & unlocked"
}

test "each problem says what to do about it" {
  (field, typed, message) = each(
    (Field.opening_feet, "x", "Enter whole feet, up to 8."),
    (Field.opening_inches, "12", "Enter whole inches, 0 to 11."),
    (Field.closing_temperature, "161", "Enter whole degrees, -20 to 160."),
    (Field.sediment, "1.004", "Enter a percentage, such as 0.35."),
    (Field.closing_feet, "7", "The closing depth has to be below the opening depth."),
    (Field.seal_found, "#", "Enter the seal's number, in up to 16 letters and digits."),
    (
      Field.seal_fitted,
      "48103",
      "A seal is fitted only once, and 48103 was the first on Tank 103.",
    ),
    (Field.day, "", "Enter the date."),
    (Field.day, "2027-03-02", "That day hasn't come yet."),
    (Field.day, "1999-12-31", "A ticket can't be dated before January 1, 2000. Check the year."),
    (Field.pumper, "", "Enter the pumper's name."),
    (Field.driver, "", "Enter the driver's name."),
    (Field.rejection_reason, "", "Say why the load was rejected."),
  )
  reviewed = review_with([(field, typed)], is_rejected: field == :rejection_reason)
  expect reviewed.problems.get(field) == message
}

test "a seal that the book doesn't know can't be both removed and fitted" {
  reviewed = review_with([(:seal_found, "X"), (:explanation, "Repacked"), (:seal_fitted, "x")])
  expect reviewed.problems.values() == ["A seal that was cut can't be fitted again."]
}

test "a used seal is pointed out before the found one has been entered" {
  expect review_with([(:seal_found, ""), (:seal_fitted, "48101")]).problems.keys()
    == [:seal_found, :seal_fitted]
}

test "a drop that cooling explains is refused, with that reason" {
  cooled =
    review_with([(:closing_feet, "6"), (:closing_inches, "11"), (:closing_temperature, "20")])
  expect cooled.problems.values()
    == ["Cooling alone explains that drop. Check both depths and temperatures."]
}

test "fields that no longer apply are left off the ticket" {
  run = review_with([(:explanation, "A typo"), (:closing_feet, "x")], is_rejected: true).run
  expect run is some(kept)
    and kept.seals.explanation is none
    and kept.outcome == :rejected("Too wet")
}

const likely_entries: List<Text> = [
  "", "0", "1", "6", "7", "8", "11", "160", "1.01", "48103", "half", "?",
]

test "the form either names a problem or gives a run that the book takes" (
  edits: [(Field, u8); 3],
  is_rejected: Bool,
) {
  changes = edits.map(((field, pick)) => (field, likely_entries[Int(pick) % likely_entries.size]))
  reviewed = review_with(changes, is_rejected: is_rejected)
  expect (reviewed.run is none) == (reviewed.first_problem() is not none)

  run = reviewed.run else return
  var book = Book()
  expect book.issue(run) == 1001
  expect reviewed.sale == run.sale()
}
