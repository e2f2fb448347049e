// Closing a month, as the pumper does.
import test_tabs { BrowserTab, css, open_tab }
import ./rules/books { Book }
import ./rules/fixtures { end_of_february, end_of_january, january_close, start_of_january }
import ./rules/months { Gauges }
import ./sample { gauge }
import ./screens/loads { example_load, fill_in }
import ./screens/steps {
  balances, fill_in_gauges, open_month, saved_book, start_an_empty_book, store_closes,
}

with test_tabs

fn stamp(tab: BrowserTab) -> Text { tab.texts(css(".stamp"))[0] }
fn asked_balances(tab: BrowserTab) -> List<Text> { tab.texts(css("dialog .balances tbody tr")) }

fn open_january_with_gauges() -> BrowserTab {
  tab = open_tab("/months/2027-01")
  fill_in_gauges(tab, "start", start_of_january)
  fill_in_gauges(tab, "end", end_of_january)
  tab
}

fn ask_about_february() -> BrowserTab {
  tab = open_tab("/months/2027-02")
  store_closes(tab, [january_close])
  fill_in_gauges(tab, "end", end_of_february)
  tab.click("Close February 2027")
  expect asked_balances(tab) == steps.february_balances
  tab
}

test "the first month is closed with two sets of gauges, and the next with one" {
  set_time_limit(120s)
  tab = open_january_with_gauges()
  tab.click("Close January 2027")
  expect asked_balances(tab) == steps.january_balances and stamp(tab) == "Not closed"
  tab.click("Close it")
  expect stamp(tab) == "Closed" and balances(tab) == steps.january_balances

  open_month(tab, "February 2027")
  expect tab.texts(css("form h2")) == ["Gauges at the end of February 2027"]
  expect tab.value("Tank 101 end feet") == "" and tab.count(css(".problem")) == 0
  fill_in_gauges(tab, "end", end_of_february)
  tab.click("Close February 2027")
  tab.click("Close it")
  tab.reload()
  expect balances(tab) == steps.february_balances and tab.count(css("form, .caution")) == 0
}

test "a month has no form unless it's over and is the next" {
  set_time_limit(120s)
  tab = open_tab("/months/2027-03")
  expect tab.is_visible("March 2027 isn't over, so it can't be closed yet.")
  expect tab.count(css("form")) == 0

  tab.visit("/months/2026-12")
  fill_in_gauges(tab, "start", start_of_january)
  fill_in_gauges(tab, "end", start_of_january)
  tab.click("Close December 2026")
  tab.click("Close it")
  open_month(tab, "February 2027")
  expect tab.is_visible(
    "February 2027 can't be closed, since only the month after December 2026 can."
  )
  expect tab.count(css("form")) == 0

  open_month(tab, "January 2027")
  fill_in_gauges(tab, "end", end_of_january)
  tab.click("Close January 2027")
  tab.click("Close it")
  expect balances(tab) == steps.january_balances
  open_month(tab, "February 2027")
  expect tab.is_visible("Close February 2027")

  store_closes(tab, [fixtures.february_close])
  open_month(tab, "January 2027")
  expect tab.is_visible(
    "January 2027 can't be closed, since only the month after February 2027 can."
  )
  expect tab.count(css("form")) == 0 and stamp(tab) == "Not closed"
}

test "an impossible gauge is refused beside its field" {
  set_time_limit(120s)
  tab = open_january_with_gauges()
  for (label, id, typed, problem) in [
    (
      "Tank 102 start temp. °F",
      "middle-opening_temperature",
      "161",
      "Enter whole degrees, -20 to 160.",
    ),
    ("Tank 101 end temp. °F", "north-closing_temperature", "", "Enter whole degrees, -20 to 160."),
    ("Tank 103 end feet", "south-closing_feet", "8", "Tank 103 is only 8 ft high."),
  ] {
    good = tab.value(label)
    if typed == "8" { tab.type("Tank 103 end inches", "0") }
    tab.type(label, typed)
    tab.click("Close January 2027")
    expect tab.texts(css("#problem-{id}")) == [problem] and tab.count(css(".problem, dialog")) == 1
    expect tab.is_focused(label)
    tab.type(label, good)
  }

  // A tank may be full to the brim.
  tab.type("Tank 103 end feet", "8")
  tab.type("Tank 103 end fraction", "0")
  tab.click("Close January 2027")
  expect tab.is_visible("Close it")
}

test "a no closes nothing, and the gauges outlast a reload" {
  tab = open_january_with_gauges()
  tab.click("Close January 2027")
  if each(true, false) { tab.click("Not yet") } else { tab.press("escape") }
  tab.reload()
  expect stamp(tab) == "Not closed" and tab.stored_keys(:unsent) == ["month-gauges"]
  tab.click("Close January 2027")
  expect asked_balances(tab) == steps.january_balances
}

test "what's typed stays in its own month's field, and outlasts starting over and a backup" {
  set_time_limit(120s)
  tab = open_tab("/months/2027-01")
  tab.type("Tank 101 end feet", "7")
  open_month(tab, "February 2027")
  tab.type("Tank 101 end feet", "11")
  start_an_empty_book(tab)
  steps.replace_the_book(tab, Book())

  for (month, typed) in [("2026-12", ""), ("2027-01", "7"), ("2027-02", "11")] {
    tab.visit("/months/{month}")
    expect tab.value("Tank 101 end feet") == typed
    expect tab.value("Tank 102 end feet") == "" and tab.value("Tank 101 start feet") == ""
  }

  tab.click("New ticket")
  expect tab.value("Closing feet") == ""
}

test "the browser asks before it drops gauges that couldn't be saved" {
  tab = open_tab("/months/2027-01")
  tab.set_storage_full(true)
  tab.type("Tank 101 start feet", "4")
  tab.reload()
  expect tab.browser_messages() == ["Leave site?"]
}

test "a close that couldn't be saved leaves its gauges for another try" {
  tab = ask_about_february()
  tab.set_storage_full(true)
  tab.click("Close it")
  expect stamp(tab) == "Closed" and tab.has_text(css(".alert.danger"), "couldn't save the book")
  tab.reload()
  expect stamp(tab) == "Not closed" and tab.value("Tank 101 end feet") == "11"
}

test "missing oil is warned of before the yes and on the statement, but isn't refused" {
  set_time_limit(120s)
  tab = open_tab("/")
  start_an_empty_book(tab)
  tab.click("New ticket")
  fill_in(tab, example_load)
  for (label, text) in [
    ("Seal removed", "48101"), ("Seal fitted", "48104"), ("Date", "2027-01-31"),
  ] {
    tab.type(label, text)
  }

  tab.click("Issue ticket")
  open_month(tab, "January 2027")
  start = Gauges {
    north: gauge(12, 7, 1, 72),
    middle: gauge(10, 5, 0, 59),
    south: gauge(0, 0, 0, 60),
  }

  end = Gauges { ..start, north: gauge(1, 5, 2, 68), middle: gauge(10, 5, 0, 84) }
  fill_in_gauges(tab, "start", start)
  fill_in_gauges(tab, "end", end)
  tab.click("Close January 2027")
  warning = "Oil is unaccounted for in Tank 102. Check its gauges and tickets."
  expect tab.texts(css("dialog .caution")) == [warning]
  tab.click("Close it")
  expect tab.texts(css(".balances td:last-child")) == ["-0.54", "-2.47", "0.00", "-3.01"]
  expect tab.texts(css(".paper .caution")) == [warning]
  expect not tab.screen().lower_ascii().contains("practice")

  open_month(tab, "February 2027")
  fill_in_gauges(tab, "end", end)
  tab.click("Close February 2027")
  tab.click("Close it")
  expect balances(tab).last() == "Lease 224.44 0.00 224.44 0.00" and tab.count(css(".caution")) == 0
  expect tab.texts(css(".sales td[colspan]")) == ["No tickets", "No tickets", "No tickets"]
}

test "if another tab issues a ticket in the month, the question is asked again" {
  set_time_limit(120s)
  first = ask_about_february()
  second = open_tab("/")
  steps.issue_the_example_load(second, "2027-02-28")
  steps.begin_a_void(second, "A slip")

  first.click("Close it")
  expect stamp(first) == "Not closed" and first.has_text(css("dialog"), "Another tab changed")
  expect asked_balances(first).last() == "Lease 417.37 1,043.75 368.68 1,092.44"
  first.click("Close it")
  second.click("Void it")
  expect second.has_text(css("dialog"), steps.february_lock)
  expect stamp(first) == "Closed"
  expect balances(first).last() == "Lease 417.37 1,043.75 368.68 1,092.44"
}

test "if another tab changes a gauge, the question is asked again or the problem is shown" {
  first = ask_about_february()
  typed = each("60", "")
  open_tab("/months/2027-02").type("Tank 103 end temp. °F", typed)
  first.click("Close it")
  expect stamp(first) == "Not closed"
  if typed == "60" {
    expect asked_balances(first)[2] == "Tank 103 125.46 358.35 210.97 272.84"
  } else {
    expect first.count(css("dialog")) == 0 and first.count(css(".problem")) == 1
  }
}

test "if another tab corrects a ticket in the month, the question is asked again" {
  first = ask_about_february()
  steps.correct_this_ticket(open_tab("/tickets/1004"), "0.60", "Lab report 7731")
  first.click("Close it")
  expect stamp(first) == "Not closed" and first.has_text(css("dialog"), "Another tab changed")
  expect asked_balances(first).last() == "Lease 417.37 888.68 368.68 937.37"
}

test "a double click doesn't agree to figures that have changed" {
  set_time_limit(120s)
  first = ask_about_february()
  steps.issue_the_example_load(open_tab("/"), "2027-02-28")
  first.double_click("Close it")
  expect stamp(first) == "Not closed" and first.has_text(css("dialog"), "1,043.75")
}

test "a ticket in a later month doesn't put the question again" {
  first = ask_about_february()
  steps.issue_the_example_load(open_tab("/"), "2027-03-01")
  first.click("Close it")
  expect stamp(first) == "Closed" and steps.total_sold(first) == "1,392.60"
}

test "a tab that missed a change to the month before asks again, with the stock that's carried over" {
  tab = ask_about_february()
  store_closes(tab, [months.Close { ..january_close, closing: start_of_january }], is_heard: false)
  tab.click("Close it")
  expect stamp(tab) == "Not closed" and tab.count(css(".toast")) == 0
  expect steps.refusal(tab)
    == ["Another tab changed this month, so it wasn't closed. Check the figures again."]
  expect asked_balances(tab).last() == "Lease 417.37 889.12 196.18 1,110.31"
}

test "a month that another tab has closed isn't closed over" {
  tab = ask_about_february()
  theirs = months.Close { ..fixtures.february_close, closing: start_of_january }
  store_closes(tab, [january_close, theirs], is_heard: false)
  before = saved_book(tab)
  tab.click("Close it")
  expect tab.is_visible("February 2027 is already closed.")
  expect saved_book(tab) == before
}

test "no month is closed while the saved book is damaged" {
  set_time_limit(120s)
  tab = open_january_with_gauges()
  is_asked_first = each(false, true)
  if is_asked_first { tab.click("Close January 2027") }
  steps.damage_the_book(tab, is_heard: each(true, false))
  tab.click(if is_asked_first { "Close it" } else { "Close January 2027" })
  expect tab.is_visible("No month can be closed while the saved book is damaged.")
  expect saved_book(tab) == steps.damaged_book and tab.count(css("dialog")) == 0
}

test "random use of a month's screen doesn't break the page" {
  set_time_limit(120s)
  tab = ask_about_february()
  tab.click(each("Not yet", "Close it"))
  tab.run_random_steps(30)
}
