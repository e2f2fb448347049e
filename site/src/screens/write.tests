import test_tabs { TabStorageArea, css, open_blank_tab, open_tab, wait }
import ./loads { cooling_load, example_load, fill_in, odd_comparison, odd_load }
import ./steps { copy_book, reject_the_load, start_an_empty_book }

with test_tabs

test "a load is issued once, and the next form follows on from it" {
  tab = open_tab("/")
  fill_in(tab, cooling_load)
  tab.press_in("Driver", "enter")
  tab.press_in("Date", "enter")
  expect tab.address() == "/"
  tab.double_click("Issue ticket")
  expect tab.address() == "/tickets/1010"
  expect tab.texts(css(".figure"))
    == ["194.84", "0.9905", "192.99", "20.05", "1.0089", "20.23", "172.76", "0.69", "172.07"]
  expect tab.texts(css(".paper footer p")) == ["Pumper: Ada", "Driver: Bo"]

  tab.visit("/")
  expect tab.texts(css("h1")) == ["Write run ticket 1011"]
  expect tab.value("Pumper") == "Ada" and tab.value("Opening feet") == ""
  expect tab.has_text(css("form"), "The book expects 48111.")
  expect tab.texts(css(".left-at"))
    == ["Left at 1 ft 6½ in", "Left at 1 ft 2½ in", "Left at 1 ft 2 in"]
}

test "Enter on the outcome, or with Shift held, doesn't issue a ticket" {
  tab = open_tab("/")
  fill_in(tab, cooling_load)
  (control, key) = each(("Accepted", "enter"), ("Driver", "shift+enter"))
  tab.press_in(control, key)
  expect tab.address() == "/"
}

test "Enter only issues a ticket on the button that says so" {
  set_time_limit(120s)
  tab = open_tab("/")
  fill_in(tab, odd_load)
  reject_the_load(tab)
  tab.click(each("Accepted", "Rejected"))

  tab.focus("Tank 101")
  while not tab.is_focused("ticket 1009") {
    for held in ["", "shift+", "ctrl+", "alt+", "meta+"] {
      tab.press("{held}enter")
      expect tab.address() == "/"
    }

    tab.press("tab")
  }

  tab.press_in("Issue ticket", "enter")
  expect tab.address() == "/tickets/1010"
}

test "nothing but the pumper's name is carried over to the next form" {
  (used, fresh) = (open_tab("/"), open_tab("/", browser: "other"))
  fill_in(used, odd_load)
  used.click("Issue ticket")
  used.click("New ticket")
  copy_book(used, fresh)
  fresh.type("Pumper", "Ada")

  // A strange seal brings the explanation's field into view.
  for tab in [used, fresh] { tab.type("Seal removed", "9") }
  expect used.screen() == fresh.screen()
}

test "each fraction that's chosen reaches its own gauge, even when it's changed back to 0" {
  tab = open_tab("/")
  fill_in(tab, cooling_load)
  for (opening, closing) in [("¾", "0"), ("½", "¼"), ("¼", "½"), ("0", "¾")] {
    tab.type("Opening fraction", opening)
    tab.type("Closing fraction", closing)
    expect tab.texts(css(".level .depth"))
      == ["14 ft 0{opening.replace("0", "")} in", "1 ft 6{closing.replace("0", "")} in"]
  }
}

test "a ticket is dated by the pumper's own calendar" {
  tab = open_blank_tab()
  tab.set_time_zone("Pacific/Honolulu")  // It's already March 1 in UTC.
  tab.visit("/")
  fill_in(tab, cooling_load)
  tab.click("Issue ticket")
  expect tab.texts(css(".boxes > div"))[2] == "Date Feb 28, 2027"
}

test "an empty form isn't scolded until it's sent" {
  tab = open_tab("/")
  expect tab.count(css(".problem")) == 0
  tab.click("Issue ticket")
  expect tab.count(css(".problem")) == 11 and tab.is_focused("Opening feet")
  expect tab.is_visible("Not issued: 11 entries need attention.")
}

test "a wet load can only be issued as rejected" {
  tab = open_tab("/")
  fill_in(tab, cooling_load)
  tab.type("Sediment and water, %", "1.01")
  tab.click("Issue ticket")
  expect tab.texts(css(".problem")) == ["A load above 1.00% can't be ticketed as accepted."]

  tab.click("Reject this load")
  expect tab.has_text(css("form .caution"), "leave out your closing gauge")
  tab.click("Accepted")
  tab.click("Issue ticket")
  expect tab.address() == "/" and tab.value("Closing inches") == "6"

  tab.click("Rejected")
  tab.click("Issue ticket")
  expect tab.is_visible(css(".stamp-rejected")) and tab.texts(css(".figure")).last() == "0.00"
}

test "rejecting a wet load fills in the reason, unless one has been typed" {
  tab = open_tab("/")
  tab.type("Sediment and water, %", "1.01")
  expect tab.texts(css(".waiting")) == ["This oil is too wet for the buyer to take."]
  tab.click("Reject this load")
  expect tab.texts(css(".waiting")) == ["A rejected load stays in the tank, so nothing is sold."]
  expect tab.value("Why was it rejected?") == "Sediment and water are above the buyer's limit."

  tab.type("Why was it rejected?", "Wet and sour")
  tab.click("Accepted")
  tab.click("Reject this load")
  expect tab.value("Why was it rejected?") == "Wet and sour"
}

test "a wet load can be rejected from the keyboard" {
  tab = open_tab("/")
  tab.type("Sediment and water, %", "1.01")
  tab.press_in("Reject this load", "enter")
  expect tab.is_checked("Rejected") and tab.is_focused("Why was it rejected?")
}

test "a different seal, even the start of the right one, has to be explained" {
  tab = open_tab("/")
  fill_in(tab, cooling_load)
  tab.type("Seal removed", each("48109", "4811"))
  tab.click("Issue ticket")
  expect tab.is_focused("Why does the seal differ?")
  tab.type("Why does the seal differ?", " . ")
  tab.click("Issue ticket")
  expect tab.texts(css(".problem")) == ["Say what happened to seal 48110."]

  tab.type("Why does the seal differ?", "The valve was repacked.")
  tab.click("Issue ticket")
  expect tab.texts(css(".note")) == ["Why the seal differs: The valve was repacked."]
}

test "an explanation that would be printed is never hidden on the form" {
  tab = open_tab("/")
  tab.type("Seal removed", "4811")
  expect tab.count(css(".mismatch")) == 0

  tab.type("Seal removed", "48109")
  tab.type("Why does the seal differ?", "The valve was repacked.")
  tab.type("Seal removed", "4811")
  expect tab.value("Why does the seal differ?") == "The valve was repacked."

  // The field doesn't vanish from under someone who empties it to begin again.
  tab.type("Why does the seal differ?", "")
  expect tab.count(css(".mismatch")) == 1
  tab.type("Seal removed", "48110")
  expect tab.count(css(".mismatch")) == 0
}

test "changing the tank checks the readings against that tank" {
  tab = open_tab("/")
  fill_in(tab, cooling_load)
  tab.click("Tank 103")
  expect tab.texts(css(".problem")) == ["Tank 103 is only 8 ft high."]
  expect tab.has_text(css(".mismatch"), "That isn't seal 48109")
  expect tab.texts(css("svg .name, svg .seal")).map(it => it.lower_ascii()) == ["tank 103", "48109"]
  expect tab.texts(css("aside h2")) == ["Compared with ticket 1008"]
  tab.reload()
  expect tab.is_checked("Tank 103")
}

test "a half-filled form outlasts a reload, and its date follows the calendar" {
  tab = open_tab("/")
  tab.type("Opening feet", "13")
  tab.type("Opening fraction", "¾")
  tab.reload()
  expect tab.value("Opening feet") == "13" and tab.value("Opening fraction") == "three_quarters"
  expect tab.value("Date") == "2027-03-01"
  wait(16h)
  expect tab.value("Date") == "2027-03-02"
}

test "two tabs can't issue the same load" {
  (first, second) = (open_tab("/"), open_tab("/"))
  fill_in(first, cooling_load)
  expect second.value("Seal fitted") == "48111"
  first.click("Issue ticket")
  second.click("Issue ticket")
  expect second.texts(css("h1")) == ["Write run ticket 1011"]
}

test "a tab that missed another's ticket is refused by the book" {
  (other, stale) = (open_tab("/", browser: "other"), open_tab("/"))
  fill_in(other, cooling_load)
  fill_in(stale, cooling_load)
  other.click("Issue ticket")
  copy_book(other, stale, is_heard: false)
  stale.click("Issue ticket")
  expect stale.has_text(css(".mismatch"), "That isn't seal 48111")
  expect stale.is_visible("The book has just changed in another tab. Check the seal again.")
}

test "a tab that missed another's ticket is refused even if its seal is explained" {
  (other, stale) = (open_tab("/", browser: "other"), open_tab("/"))
  fill_in(other, odd_load)
  fill_in(stale, odd_load)
  other.click("Issue ticket")
  copy_book(other, stale, is_heard: false)
  stale.click("Issue ticket")
  expect stale.address() == "/"
}

test "no kind of load gets a second ticket from a tab that missed the first" {
  set_time_limit(120s)
  (other, stale) = (open_tab("/", browser: "other"), open_tab("/"))
  is_explained = each(false, true)
  (is_rejected, new_seal) = each((false, "48111"), (true, "48111"), (true, ""))
  for tab in [other, stale] {
    if is_explained { fill_in(tab, odd_load) } else { fill_in(tab, cooling_load) }
    tab.type("Seal fitted", new_seal)
    if is_rejected { reject_the_load(tab) }
  }

  other.click("Issue ticket")
  for area in TabStorageArea.all {
    for key in other.stored_keys(area) {
      stale.store(area, key, other.stored(area, key), is_heard: false)
    }
  }

  // Someone who is refused will try again.
  for _ in 0..2 {
    stale.click("Issue ticket")
    expect stale.texts(css("h1")) == ["Write run ticket 1011"]
  }

  expect stale.value("Opening feet") == ""
}

test "the sum, the drawing and the comparison follow the readings" {
  tab = open_tab("/")
  expect tab.texts(css(".level text")) == ["Last left at", "1 ft 4½ in"]
  fill_in(tab, cooling_load)
  expect tab.texts(css(".figures p")) == [
    "Opening, 194.84 × 0.9905 192.99",
    "Less closing, 20.05 × 1.0089 20.23",
    "Less sediment and water, 0.40% 0.69",
    "Net barrels 172.07",
  ]
  expect tab.texts(css(".difference"))
    == ["11 days later", "+176.95 bbl", "+17 °F", "+0.10 points", "matches"]

  // The drawing has one pixel to the inch.
  expect tab.attribute(css(".sold"), "height") == "168.25"
  expect tab.attribute(css(".remaining"), "height") == "18.5"
  expect tab.texts(css(".level text")) == ["Opening", "14 ft 0¼ in", "Closing", "1 ft 6½ in"]

  tab.type("Closing feet", "15")
  expect tab.texts(css(".net b")) == ["---.--"]
  tab.type("Closing feet", "1")
  tab.click("Rejected")
  expect tab.texts(css(".net b")) == ["0.00"]
  expect tab.attribute(css(".remaining"), "height") == "168.25"
}

test "each odd reading is warned of in words, on the form and then on the ticket" {
  tab = open_tab("/")
  fill_in(tab, cooling_load)
  expect tab.count(css(".comparisons .caution")) == 0

  fill_in(tab, odd_load)
  expect tab.texts(css(".comparisons > div")) == odd_comparison
  tab.click("Issue ticket")
  expect tab.texts(css(".paper .comparisons > div")) == odd_comparison
}

test "the form warns just when a load's temperatures are over 10 °F apart" {
  set_time_limit(120s)
  tab = open_tab("/")
  if each(false, true) { start_an_empty_book(tab) }
  tab.click("New ticket")
  temperatures = [-20, -10, -9, 61, 71, 72, 160]
  for opening in temperatures {
    tab.type("Opening temp. °F", "{opening}")
    for closing in temperatures {
      tab.type("Closing temp. °F", "{closing}")
      is_odd = closing > opening + 10 or opening > closing + 10
      expect tab.is_visible(steps.temperature_warning) == is_odd
    }
  }
}

test "the ticket has that warning just when the form did, and the same figures either way" {
  set_time_limit(120s)
  tab = open_tab("/")
  fill_in(tab, example_load)
  (closing, net, is_odd) =
    each((62, "154.58", false), (82, "154.76", false), (61, "154.57", true), (83, "154.77", true))
  tab.type("Closing temp. °F", "{closing}")
  expect tab.is_visible(steps.temperature_warning) == is_odd
  tab.click("Issue ticket")
  expect tab.texts(css(".figure")).last() == net
  expect tab.is_visible(steps.temperature_warning) == is_odd
}

test "a closing temperature that's left on a rejected load isn't warned of" {
  tab = open_tab("/")
  fill_in(tab, example_load)
  tab.type("Closing temp. °F", "6")
  expect tab.is_visible(steps.temperature_warning)
  reject_the_load(tab)
  expect not tab.is_visible(steps.temperature_warning)
  tab.click("Issue ticket")
  expect tab.address() == "/tickets/1010" and not tab.is_visible(steps.temperature_warning)
}

test "a found seal from another tank gets a caution" {
  tab = open_tab("/")
  fill_in(tab, example_load)
  expect tab.count(css("form .caution")) == 0
  tab.type("Seal removed", "48108")
  expect tab.texts(css("form .caution"))
    == ["That seal was recorded on Tank 102. Is the right tank chosen?"]
}

test "a seal that a ticket found or fitted, on any tank, can't be fitted on any load" {
  set_time_limit(120s)
  tab = open_tab("/")
  fill_in(tab, example_load)
  tab.click("Tank 102")
  tab.type("Seal removed", "48108")
  if each(false, true) { reject_the_load(tab) }

  for (typed, seal, number) in [("4810-7", "48107", 1004), ("77310", "77310", 1006)] {
    tab.type(css("#field-seal_fitted"), typed)
    tab.click("Issue ticket")
    expect tab.texts(css(".problem"))
      == ["A seal is fitted only once, and {seal} is already on ticket {number}."]
  }

  tab.click("Accepted")
  tab.type("Seal fitted", "048107")
  tab.click("Issue ticket")
  expect tab.address() == "/tickets/1010" and tab.texts(css(".figure")).last() == "220.32"
}

test "a tank's first seal can't be fitted, even in an empty book" {
  tab = open_tab("/")
  start_an_empty_book(tab)
  tab.click("New ticket")
  fill_in(tab, example_load)
  tab.type("Seal removed", "48101")
  tab.type("Seal fitted", "48103")
  tab.click("Issue ticket")
  expect tab.texts(css(".problem"))
    == ["A seal is fitted only once, and 48103 was the first on Tank 103."]
}

test "a tab that missed a ticket on another tank can't fit the same seal" {
  (other, stale) = (open_tab("/", browser: "other"), open_tab("/"))
  fill_in(other, example_load)
  other.click("Issue ticket")
  fill_in(stale, example_load)
  stale.click("Tank 102")
  stale.type("Seal removed", "48108")
  copy_book(other, stale, is_heard: false)
  stale.click("Issue ticket")
  expect stale.texts(css(".problem"))
    == ["A seal is fitted only once, and 48111 is already on ticket 1010."]
}

test "a load that's entered again is refused at its seal, until the first ticket is void" {
  tab = open_tab("/")
  fill_in(tab, example_load)
  tab.click("Issue ticket")
  expect tab.address() == "/tickets/1010" and tab.texts(css(".figure")).last() == "154.63"

  tab.click("New ticket")
  fill_in(tab, example_load)
  tab.type("Why does the seal differ?", "Same truck")
  tab.click("Issue ticket")
  expect tab.address() == "/" and tab.is_focused("Seal fitted")
  expect tab.texts(css("#problem-seal_fitted"))
    == ["A seal is fitted only once, and 48111 is already on ticket 1010."]
  expect steps.total_sold(tab) == "1,392.60"

  tab.click("1010")
  steps.void_this_ticket(tab, "A slip")
  tab.click("Write it again")
  tab.click("Discard")
  tab.click("Issue ticket")
  expect tab.address() == "/tickets/1011"
  expect tab.texts(css(".boxes > div")).last() == "Seal fitted 48111"
  expect steps.total_sold(tab) == "1,392.60"
}

test "each example does what it says, on any tank" {
  set_time_limit(120s)
  tab = open_tab("/")
  tab.click(each("Tank 101", "Tank 102", "Tank 103"))
  (example, result) = each(
    ("An ordinary load", "Run ticket 1010"),
    ("A load that's too wet", "can't be ticketed as accepted"),
    ("A seal that doesn't match", "Say what happened to seal"),
  )
  tab.click("Try an example")
  tab.click(example)
  tab.click("Issue ticket")
  expect tab.has_text(css("main"), result)
}

test "readings aren't discarded without asking" {
  tab = open_tab("/")
  tab.type("Opening feet", "9")
  tab.click("Issue ticket")
  tab.click("Try an example")
  tab.click("An ordinary load")
  tab.click("Cancel")
  expect tab.value("Opening feet") == "9"

  tab.click("Clear the form")
  tab.click("Discard")
  expect tab.value("Opening feet") == "" and tab.count(css(".problem")) == 0
}
