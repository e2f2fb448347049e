import ../rules/fixtures

test "any entry but the pumper's name is worth asking about before it's discarded" {
  for field in Field.all {
    var draft = Draft {}
    draft.typed[field] = " "
    expect draft.is_blank()
    draft.typed[field] = "7"
    expect draft.is_blank() == (field == :pumper)
  }
}

test "a ticket is written again with its latest sediment" {
  var book = fixtures.samples_with([])
  book.correct_sediment(1009, 0.90, "Lab report 7730")
  book.correct_sediment(1009, 0.50, "Lab report 7731")
  book.void(1009, "A slip")
  expect Draft.from_ticket(book, book.tickets[8]).text(:sediment) == "0.50"
}

test "a form that an earlier build saved counts as typed from blank" {
  saved = `{"tank":"south","is_rejected":false,"typed":[["driver","Bo"]]}`
  expect json.try_decode<Draft>(saved) is some(draft)
    and draft.text(:driver) == "Bo"
    and draft.made_up == :nothing
}
