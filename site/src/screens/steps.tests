// Steps that several of the page's tests take.
import json
import test_tabs { BrowserTab, css }
import ../rules/books { Book }
import ../rules/fixtures
import ../rules/months { Close, Gauges }
import ../rules/tanks { Tank }
import ./loads { example_load, fill_in }

// An address for each kind of screen, including those for a ticket and a page that don't exist.
pub const screens: List<Text> = [
  "/", "/tickets", "/tickets/1001", "/tickets/12", "/months", "/months/2027-02", "/seals",
  "/tables", "/nowhere",
]

// Marks the load on the form as rejected, with a reason.
pub fn reject_the_load(tab: BrowserTab) {
  tab.click("Rejected")
  tab.type("Why was it rejected?", "It smelled sour.")
}

// Opens the ticket book, and returns its net barrels.
pub fn total_sold(tab: BrowserTab) -> Text {
  tab.click("Ticket book")
  tab.texts(css(".stats dd"))[0]
}

pub fn begin_to_start_over(tab: BrowserTab, choice: Str = "With an empty book") {
  tab.click("Ticket book")
  tab.click("Start over")
  tab.click(choice)
}

pub fn start_an_empty_book(tab: BrowserTab) {
  begin_to_start_over(tab)
  tab.click("Erase")
}

pub fn start_over_with_the_samples(tab: BrowserTab) {
  begin_to_start_over(tab, choice: "With the sample tickets")
  tab.click("Erase")
}

pub fn save(tab: BrowserTab, button: Str = "Save a backup") -> Text {
  tab.click("Ticket book")
  tab.click(button)
  tab.downloads().last()?.text() else panic("nothing was downloaded")
}

pub fn load(tab: BrowserTab, file: Str) {
  tab.click("Ticket book")
  tab.add_file("backup.json", "application/json", file.bytes)
  tab.type(css("input[type=file]"), "backup.json")
}

pub fn asks(tab: BrowserTab, words: Str) -> Bool { tab.has_text(css("dialog"), words) }

pub fn replace_the_book(tab: BrowserTab, book: Book) {
  load(tab, json.encode(book))
  tab.click("Replace")
}

// This is spelled apart from office.stet's, since changing it there would lose every saved book.
pub const book_key = "ticket-book"

pub const damaged_book = `{"tickets":[{}]}`

pub fn saved_book(tab: BrowserTab) -> Text? { tab.stored(:unsent, book_key) }

// Saves text in the book's place, as another tab would. A tab that hasn't heard goes on showing the
// book that it had.
pub fn store_text(tab: BrowserTab, text: Str, is_heard: Bool = true) {
  tab.store(:unsent, book_key, text, is_heard: is_heard)
}

pub fn store_book(tab: BrowserTab, book: Book, is_heard: Bool = true) {
  store_text(tab, json.encode(book), is_heard: is_heard)
}

pub fn damage_the_book(tab: BrowserTab, is_heard: Bool = true) {
  store_text(tab, damaged_book, is_heard: is_heard)
}

// Gives a tab the book that another browser has saved.
pub fn copy_book(from: BrowserTab, to: BrowserTab, is_heard: Bool = true) {
  store_text(to, saved_book(from) else panic("no book was saved"), is_heard: is_heard)
}

// What a dialog says once its yes has been refused.
pub fn refusal(tab: BrowserTab) -> List<Text> { tab.texts(css("dialog [role=alert]")) }

pub fn begin_a_void(tab: BrowserTab, reason: Str) {
  tab.click("Void this ticket")
  tab.type("Reason", reason)
}

pub fn void_this_ticket(tab: BrowserTab, reason: Str) {
  begin_a_void(tab, reason)
  tab.click("Void it")
}

pub fn begin_a_correction(tab: BrowserTab, sediment: Str, reason: Str) {
  tab.click("Correct sediment")
  tab.type("Sediment and water, %", sediment)
  tab.type("Reason", reason)
}

pub fn correct_this_ticket(tab: BrowserTab, sediment: Str, reason: Str) {
  begin_a_correction(tab, sediment, reason)
  tab.click("Correct it")
}

pub fn corrections(tab: BrowserTab) -> List<Text> { tab.texts(css(".corrections li")) }

// Issues the example load, or tries to.
pub fn issue_the_example_load(tab: BrowserTab, day: Str) {
  tab.click("New ticket")
  fill_in(tab, example_load)
  tab.type("Date", day)
  tab.click("Issue ticket")
}

// Saves the samples with these months closed, as another tab would.
pub fn store_closes(tab: BrowserTab, closes: [Close], is_heard: Bool = true) {
  store_book(tab, fixtures.samples_with(closes), is_heard: is_heard)
}

pub const february_lock =
  "February 2027 is closed, so no ticket dated in or before it can be issued or voided."

pub const temperature_warning =
  "The temperature changed by more than 10 °F during loading. Check both readings."

pub const practice_notice = "This is a practice book. Its tickets aren't sales."
pub const practice_mark = "Practice ticket, not a sale"
pub const practice_statement = "Practice statement, not for reporting"

// Each row has the closing stock, the net barrels sold, the opening stock, and what was produced.
pub fn balances(tab: BrowserTab) -> List<Text> { tab.texts(css(".balances tbody tr")) }

pub const january_balances: List<Text> = [
  "Tank 101 98.74 172.14 56.81 214.07",
  "Tank 102 58.97 176.71 61.41 174.27",
  "Tank 103 210.97 0.00 77.96 133.01",
  "Lease 368.68 348.85 196.18 521.35",
]

pub const february_balances: List<Text> = [
  "Tank 101 164.12 352.60 98.74 417.98",
  "Tank 102 127.68 178.17 58.97 246.88",
  "Tank 103 125.57 358.35 210.97 272.95",
  "Lease 417.37 889.12 368.68 937.81",
]

// Returns all that January's and February's statements say.
pub fn statements(tab: BrowserTab) -> List<Text> {
  ["January 2027", "February 2027"].map(month => {
    open_month(tab, month)
    tab.texts(css(".paper"))[0]
  })
}

pub fn open_month(tab: BrowserTab, month: Str) {
  tab.click("Months")
  tab.click(month)
}

// `moment` is "start" or "end".
pub fn fill_in_gauges(tab: BrowserTab, moment: Str, gauges: Gauges) {
  for tank in Tank.all {
    (name, gauge) = ("{tank.title()} {moment}", gauges.at(tank))
    tab.type("{name} feet", "{gauge.depth.feet()}")
    tab.type("{name} inches", "{gauge.depth.inches()}")
    tab.type("{name} fraction", ["0", "¼", "½", "¾"][gauge.depth.quarters % 4])
    tab.type("{name} temp. °F", "{gauge.temperature}")
  }
}

// Fills in the form of the first month to be closed, with every gauge at 4 ft 1 in and 50 °F.
pub fn fill_in_level_gauges(tab: BrowserTab) {
  for moment in ["start", "end"] { fill_in_gauges(tab, moment, fixtures.level) }
}

pub fn begin_to_reopen(tab: BrowserTab, month: Str, reason: Str) {
  open_month(tab, month)
  tab.click("Reopen this month")
  tab.type("Reason", reason)
}

pub fn reopen(tab: BrowserTab, month: Str, reason: Str) {
  begin_to_reopen(tab, month, reason)
  tab.click("Reopen it")
}

// Closes a month with the gauges that its form has.
pub fn close(tab: BrowserTab, month: Str) {
  open_month(tab, month)
  tab.click("Close {month}")
  tab.click("Close it")
}

// Reopens February to write ticket 1009 again with 0.50% sediment, and closes it again.
pub fn revise_february(tab: BrowserTab) {
  reopen(tab, "February 2027", "Buyer's test on 1009")
  tab.click("1009")
  void_this_ticket(tab, "Wrong sediment")
  tab.click("Write it again")
  tab.type("Sediment and water, %", "0.50")
  tab.click("Issue ticket")
  close(tab, "February 2027")
}
