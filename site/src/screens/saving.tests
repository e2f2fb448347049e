// What the browser keeps when its storage is full, after a crash, and from an earlier build.
import test_tabs { BrowserTab, TabStorageArea, css, open_tab }
import ./loads { cooling_load, fill_in, odd_load }
import ./steps { void_this_ticket }

with test_tabs

test "a ticket that couldn't be saved can be printed, and is saved with the next one" {
  tab = open_tab("/")
  tab.set_storage_full(true)
  fill_in(tab, cooling_load)
  tab.click("Issue ticket")
  expect tab.has_text(css(".alert"), "couldn't save the book")
  expect tab.texts(css(".figure")).last() == "172.07"

  tab.set_storage_full(false)
  tab.click("New ticket")
  tab.click("Try an example")
  tab.click("An ordinary load")
  tab.click("Issue ticket")
  tab.visit("/tickets/1010")
  expect tab.texts(css(".figure")).last() == "172.07" and tab.count(css(".alert.danger")) == 0
}

test "the browser asks before it drops a ticket that couldn't be saved" {
  tab = open_tab("/")
  fill_in(tab, cooling_load)
  tab.set_storage_full(true)
  tab.click("Issue ticket")
  tab.reload()
  expect tab.browser_messages() == ["Leave site?"]
}

test "the browser asks before leaving just when that would lose something" {
  set_time_limit(120s)
  tab = open_tab("/")
  tab.set_storage_full(each(false, true))
  match each("readings", "a void", "a ticket") {
    "readings" => fill_in(tab, cooling_load)
    "a void" => {
      tab.click("ticket 1009")
      void_this_ticket(tab, "A slip")
    }
    else => {
      fill_in(tab, cooling_load)
      tab.click("Issue ticket")
    }
  }

  // Moving about the page loses nothing, and is never held up.
  tab.click("Seal chain")
  tab.click("New ticket")
  tab.back()
  expect tab.address() == "/seals" and tab.browser_messages().is_empty()

  tab.forward()
  shown = tab.texts(css("h1, form, aside"))
  tab.reload()
  is_lost = tab.texts(css("h1, form, aside")) != shown
  expect tab.browser_messages() == if is_lost { ["Leave site?"] } else { List<Text>() }
}

// A browser that's killed forgets its last minute of saves, other than those in :unsent.
fn crash_after(tab: BrowserTab, last_minute: fn()) {
  on_disk = Map.of(tab.stored_keys(:local), key => (key, tab.stored(:local, key)))
  last_minute()
  for key in tab.stored_keys(:local) {
    tab.store(:local, key, on_disk.get(key) else none, is_heard: false)
  }

  tab.visit("/")
}

test "a crash neither loses readings nor brings back a form that was issued" {
  tab = open_tab("/")
  crash_after(tab, () => fill_in(tab, odd_load))
  expect tab.value("Opening inches") == "3"

  crash_after(tab, () => tab.click("Issue ticket"))
  expect tab.texts(css("h1")) == ["Write run ticket 1011"] and tab.value("Opening inches") == ""
}

test "all that the page saves is in the area that outlasts a crash" {
  tab = open_tab("/")
  always(
    () => TabStorageArea.all.all(area => area == :unsent or tab.stored_keys(area).is_empty()),
    () => {
      fill_in(tab, odd_load)
      tab.click("Issue ticket")
      void_this_ticket(tab, "A slip")
      tab.click("Write it again")
      tab.click("Tank 102")
      tab.click("Rejected")
    },
  )
  expect tab.stored_keys(:unsent) == [steps.book_key, "ticket-draft"]
}

test "a form that an earlier build saved is taken up, and doesn't come back once it's issued" {
  (earlier, tab) = (open_tab("/", browser: "other"), open_tab("/"))
  fill_in(earlier, cooling_load)
  tab.store(:local, "ticket-draft", earlier.stored(:unsent, "ticket-draft"))
  tab.reload()
  tab.type("Remarks, if any", "Finished later")
  tab.click("Issue ticket")
  expect tab.texts(css(".figure")).last() == "172.07"
  tab.visit("/")
  expect tab.value("Opening feet") == ""
}
