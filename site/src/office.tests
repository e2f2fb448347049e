// Starting over, saving a backup and loading it, as the pumper does.
import json
import test_tabs { BrowserTab, css, open_tab }
import ./rules/fixtures { february_close, january_close }
import ./screens/loads { cooling_load, example_load, fill_in, odd_load }
import ./screens/steps {
  asks, begin_to_start_over, load, save, saved_book, start_an_empty_book, store_closes, store_text,
  total_sold,
}

with test_tabs

// The samples, and the example load as a void ticket.
fn save_ten_tickets(tab: BrowserTab) -> Text {
  fill_in(tab, example_load)
  tab.click("Issue ticket")
  steps.void_this_ticket(tab, "Wrong tank")
  save(tab)
}

test "the book is erased only after asking, and an empty one can be used" {
  tab = open_tab("/tickets")
  for (answer, total) in [("Cancel", "1,237.97"), ("Erase", "0.00")] {
    begin_to_start_over(tab)
    tab.click(answer)
    tab.reload()
    expect tab.texts(css(".stats dd"))[0] == total
  }

  expect tab.is_visible("No tickets have been written yet.")
  tab.click("Seal chain")
  expect tab.texts(css(".tag")) == ["48101", "48102", "48103"]
  tab.click("New ticket")
  fill_in(tab, cooling_load)
  tab.type("Seal removed", "48101")
  tab.click("Issue ticket")
  expect tab.address() == "/tickets/1001"
  expect tab.is_visible("This tank had no earlier ticket to compare with.")

  steps.start_over_with_the_samples(tab)
  expect tab.texts(css(".stats dd"))[0] == "1,237.97"
}

test "a backup replaces the book only after a yes, and brings back all of it" {
  set_time_limit(120s)
  tab = open_tab("/")
  file = save_ten_tickets(tab)
  before = saved_book(tab)
  start_an_empty_book(tab)
  empty = saved_book(tab)

  load(tab, file)
  expect asks(tab, "This book has no tickets. The file has 10 tickets, and is a practice book.")
  if each(false, true) { tab.click("Cancel") } else { tab.press("escape") }
  expect saved_book(tab) == empty
  expect tab.is_visible("No tickets have been written yet.")
  expect not tab.is_visible(steps.practice_notice)

  load(tab, file)
  tab.click("Replace")
  tab.reload()
  expect saved_book(tab) == before
  expect tab.is_visible(steps.practice_notice) and total_sold(tab) == "1,237.97"
  tab.click("1010")
  expect tab.texts(css(".note")) == ["Voided because: Wrong tank"]
  tab.click("New ticket")
  expect tab.has_text(css("form"), "The book expects 48110.")
  expect tab.texts(css("h1")) == ["Write run ticket 1011"]
}

test "a file that's damaged, breaks a rule or isn't a book is refused, and changes nothing" {
  set_time_limit(120s)
  tab = open_tab("/")
  file = save_ten_tickets(tab)
  sheet = save(tab, button: "Download CSV")
  too_wet = file.replace(`"sediment":0.40`, `"sediment":1.40`)
  expect file.split_text(`"sediment":0.40`).list().size == 2  // Only ticket 1006 has that figure.

  before = saved_book(tab)
  refusal = "That file is damaged, breaks a rule or isn't a ticket book, so nothing has changed."
  for bad in [file.first_bytes(file.size / 2), "", sheet, too_wet] {
    load(tab, bad)
    expect tab.is_visible(refusal) and tab.count(css("dialog")) == 0
    expect saved_book(tab) == before and total_sold(tab) == "1,237.97"
    tab.reload()
  }
}

test "a backup ends the damage to a saved book, but only after a yes" {
  set_time_limit(120s)
  tab = open_tab("/")
  file = if each(true, false) { save_ten_tickets(tab) } else { save(tab) }
  steps.damage_the_book(tab, is_heard: each(true, false))
  load(tab, file)
  expect asks(tab, "This book is damaged, so its tickets can't be counted.")
  tab.click("Cancel")
  expect saved_book(tab) == steps.damaged_book
  expect tab.count(css(".alert"), showing: "damaged") == 1

  load(tab, file)
  tab.click("Replace")
  expect tab.count(css(".alert"), showing: "damaged") == 0 and save(tab) == file
  tab.click("New ticket")
  fill_in(tab, example_load)
  tab.click("Issue ticket")
  expect total_sold(tab) == "1,392.60"
}

test "a real book's backup makes a practice book real, and the form keeps its readings" {
  (real, tab) = (open_tab("/", browser: "other"), open_tab("/"))
  start_an_empty_book(real)
  real.click("New ticket")
  fill_in(real, example_load)
  real.type("Seal removed", "48101")
  real.click("Issue ticket")

  fill_in(tab, odd_load)
  form = tab.stored(:unsent, "ticket-draft")
  load(tab, save(real))
  expect asks(tab, "This book has 9 tickets. The file has 1 ticket, and is a real book.")
  tab.click("Replace")
  expect total_sold(tab) == "154.63" and not tab.is_visible(steps.practice_notice)
  tab.click("New ticket")
  expect tab.value("Opening inches") == "3" and tab.stored(:unsent, "ticket-draft") == form
}

test "if another tab issues a ticket while the question is open, it's asked again" {
  (loading, writing) = (open_tab("/"), open_tab("/"))
  load(loading, save(loading))
  expect asks(loading, "This book has 9 tickets.")
  fill_in(writing, example_load)
  writing.click("Issue ticket")
  loading.click("Replace")
  expect asks(loading, "This book has 10 tickets. The file has 9 tickets")
  expect total_sold(writing) == "1,392.60"
  (answer, total) = each(("Cancel", "1,392.60"), ("Replace", "1,237.97"))
  loading.click(answer)
  expect total_sold(writing) == total
}

// An earlier build saved this, and showed a total of 309.40. It fits seal 48104 twice.
const earlier_book: Text = `{"tickets":[{"number":1001,"run":{"tank":"north","day":"2027-03-01",`
  + `"opening":{"depth":{"quarters":605},"temperature":72},"sediment":0.35,`
  + `"outcome":{"accepted":{"depth":{"quarters":70},"temperature":68}},`
  + `"seals":{"found":"48101","fitted":"48104"},`
  + `"pumper":"Wade Tolliver","driver":"Luz Herrera","remarks":""}},`
  + `{"number":1002,"run":{"tank":"north","day":"2027-03-01",`
  + `"opening":{"depth":{"quarters":605},"temperature":72},"sediment":0.35,`
  + `"outcome":{"accepted":{"depth":{"quarters":70},"temperature":83}},`
  + `"seals":{"found":"48101","fitted":"48104","explanation":"Same truck"},`
  + `"pumper":"Wade Tolliver","driver":"Luz Herrera","remarks":""},"follows":1001}]}`

test "an earlier build's book is real, and outlasts a backup though it reuses a seal" {
  set_time_limit(120s)
  (first, second) = (open_tab("/", browser: "other"), open_tab("/"))
  store_text(first, earlier_book)
  load(second, save(first))
  second.click("Replace")
  for tab in [first, second] {
    tab.reload()
    expect total_sold(tab) == "309.40" and tab.count(css(".alert")) == 0
    tab.click("1002")
    expect tab.texts(css(".paper header")) == ["Run ticket 1002 Accepted"]
    expect tab.is_visible(steps.temperature_warning)

    tab.click("New ticket")
    fill_in(tab, example_load)
    tab.type("Seal removed", "48104")
    tab.click("Issue ticket")
    expect total_sold(tab) == "464.03"
  }
}

test "closed months are erased by starting over, and come back with a backup" {
  set_time_limit(120s)
  tab = open_tab("/")
  store_closes(tab, [january_close, february_close])
  steps.revise_february(tab)
  before = steps.statements(tab)
  expect before[1].contains("Revision 2") and before[1].contains("Buyer's test on 1009")
  file = save(tab)
  begin_to_start_over(tab)
  expect asks(tab, "2 months are closed in this book.")
  tab.click("Erase")
  steps.open_month(tab, "February 2027")
  expect tab.is_visible("Not closed") and tab.value("Tank 101 end feet") == ""

  // Tank 103 ended January, and so began February, at 325 quarter inches. This makes that 9 ft.
  load(tab, file.replace(`"quarters":325},"temperature":56`, `"quarters":432},"temperature":56`))
  expect tab.has_text(css(".toast"), "breaks a rule") and tab.count(css("dialog")) == 0

  load(tab, file)
  expect not asks(tab, "closed")
  tab.click("Replace")
  tab.reload()
  expect steps.statements(tab) == before
  tab.click("1010")
  expect tab.is_visible(steps.february_lock) and not tab.is_visible("Void this ticket")
}

test "each question says what this book has, and what would take its place" {
  set_time_limit(120s)
  tab = open_tab("/months/2027-01")
  steps.fill_in_level_gauges(tab)
  steps.close(tab, "January 2027")
  tab.click("Start an empty book")
  expect tab.texts(css("dialog h2, dialog p")) == [
    "Erase every ticket in this book?",
    "This book has 9 tickets, and is a practice book. 1 month is closed in this book. This can't be undone. Print or download whatever you need first.",
  ]

  tab.click("Cancel")
  load(tab, json.encode(fixtures.book_of([fixtures.first_load])))
  expect tab.texts(css("dialog h2, dialog p")) == [
    "Replace this book with the backup?",
    "This book has 9 tickets. 1 month is closed in this book. The file has 1 ticket, and is a real book. The two aren't merged, and this can't be undone.",
  ]
}

test "a backup from before there were months loads with none closed" {
  tab = open_tab("/")
  store_closes(tab, [january_close])
  load(tab, earlier_book.replace(`"follows":1001}]`, `"follows":1001}],"is_practice":true`))
  expect asks(
    tab,
    "This book has 9 tickets. 1 month is closed in this book. The file has 2 tickets",
  )
  tab.click("Replace")
  tab.click("Months")
  expect tab.texts(css("tbody tr"))
    == ["March 2027 Not closed 309.40", "February 2027 Not closed 0.00"]
}

test "if another tab closes a month while starting over is asked about, it's asked again" {
  tab = open_tab("/")
  tab.click("Start an empty book")
  expect not asks(tab, "closed")
  store_closes(tab, [january_close], is_heard: each(true, false))
  tab.click("Erase")
  expect asks(tab, "1 month is closed in this book.")
  tab.click("Cancel")
  expect total_sold(tab) == "1,237.97"
}

test "corrections come back with a backup, and an earlier build's backup has none" {
  set_time_limit(120s)
  tab = open_tab("/tickets/1004")
  steps.correct_this_ticket(tab, "0.60", "Lab report 7731")
  steps.correct_this_ticket(tab, "0.35", "The lab mixed up two samples")
  expect tab.is_visible("Corrected") and tab.texts(css(".figure")).last() == "175.92"
  expect steps.corrections(tab) == [
    "Sediment and water 0.35% to 0.60%, net barrels 175.92 to 175.48. Reason: Lab report 7731",
    "Sediment and water 0.60% to 0.35%, net barrels 175.48 to 175.92. Reason: The lab mixed up two samples",
  ]
  printed = tab.texts(css(".paper"))
  expect total_sold(tab) == "1,237.97"

  file = save(tab)
  start_an_empty_book(tab)
  load(tab, file)
  tab.click("Replace")
  tab.reload()
  tab.click("1004")
  expect tab.texts(css(".paper")) == printed

  load(tab, earlier_book)
  tab.click("Replace")
  expect total_sold(tab) == "309.40" and save(tab).starts_with(earlier_book.replace(`]}`, `],`))
  for number in [1001, 1002] {
    tab.visit("/tickets/{number}")
    expect tab.is_visible("Correct sediment") and not tab.is_visible("Corrected")
  }
}
