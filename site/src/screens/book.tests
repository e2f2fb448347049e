import test_tabs { css, open_tab, wait }
import ./loads { cooling_load, fill_in }
import ./steps

with test_tabs

test "the book lists each ticket, and leaves rejected and void ones out of the total" {
  tab = open_tab("/tickets")
  expect tab.texts(css("tbody td:last-child"))
    == ["176.68", "176.64", "0.00", "178.17", "0.00", "175.92", "181.71", "176.71", "172.14"]
  expect tab.texts(css(".stats dd")) == ["1,237.97", "7", "1", "1"]
}

test "a ticket can be found by its seal or its number, and opened" {
  tab = open_tab("/tickets")
  tab.type("Search", each("77310", "1006"))
  wait(1s)
  expect tab.texts(css("tbody tr"))
    == ["1006 Feb 14, 2027 Tank 102 Accepted 77310 48108 Curtis Boyd 0.40% 178.17"]
  tab.click("1006")
  expect tab.address() == "/tickets/1006"
}

test "the spreadsheet names its columns, and shows what rejected and void tickets sold" {
  tab = open_tab("/tickets")
  tab.click("Download CSV")
  lines = tab.downloads()[0].text().replace(`"`, "").lines()
  expect tab.downloads()[0].body.starts_with("\u{feff}")
  expect lines[0] == "number,day,tank,status,seal_found,seal_left,driver,sediment,net_barrels,note"
  expect lines[5..8] == [
    "1005,2027-02-12,Tank 102,rejected,48105,48105,Curtis Boyd,1.80,0.00,{steps.practice_mark}",
    "1006,2027-02-14,Tank 102,accepted,77310,48108,Curtis Boyd,0.40,178.17,{steps.practice_mark}",
    "1007,2027-02-16,Tank 103,void,48106,48109,Luz Herrera,0.25,0.00,{steps.practice_mark}",
  ]
}

test "the spreadsheet has a new ticket, with its seal's zeros and no formula" {
  tab = open_tab("/")
  is_real = each(false, true)
  if is_real { steps.start_an_empty_book(tab) }
  tab.click("New ticket")
  fill_in(tab, cooling_load)
  if is_real { tab.type("Seal removed", "48101") }
  tab.type("Seal fitted", "007")
  tab.type("Driver", "=Bo")
  tab.click("Issue ticket")
  tab.click("Ticket book")
  tab.click("Download CSV")
  sheet = tab.downloads()[0].text().replace(`"`, "")
  if is_real {
    expect tab.downloads()[0].name == "run-tickets.csv"
    expect sheet.lines() == [
      "number,day,tank,status,seal_found,seal_left,driver,sediment,net_barrels",
      "1001,2027-03-01,Tank 101,accepted,48101,'007,'=Bo,0.40,172.07",
    ]
  } else {
    expect sheet.lines().size == 11
    expect sheet.lines().last()
      == "1010,2027-03-01,Tank 101,accepted,48110,'007,'=Bo,0.40,172.07,{steps.practice_mark}"
  }
}

test "a backup has a ticket that this tab hadn't heard of" {
  (other, stale) = (open_tab("/", browser: "other"), open_tab("/tickets"))
  fill_in(other, cooling_load)
  other.click("Issue ticket")
  steps.copy_book(other, stale, is_heard: false)
  stale.click("Save a backup")
  expect stale.downloads().map(file => file.name) == ["practice-ticket-book-2027-03-01.json"]
  expect stale.downloads()[0].text() == steps.saved_book(other)
}

test "a backup has a ticket that the browser couldn't save" {
  tab = open_tab("/")
  tab.set_storage_full(true)
  fill_in(tab, cooling_load)
  tab.click("Issue ticket")
  tab.click("Ticket book")
  tab.click("Save a backup")
  expect backup.book_in(tab.downloads()[0].body)?.tickets.size == 10
}
