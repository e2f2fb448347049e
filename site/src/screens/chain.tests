import test_tabs { css, open_tab }

with test_tabs

test "each tank's chain runs from its present seal back to its first" {
  tab = open_tab("/seals")
  expect tab.texts(css(".tag")) == ["48110", "48108", "48109"]
  expect tab.texts(css("#chain-102 li p")) == [
    "Ticket 1006, accepted Feb 14, 2027",
    "Removed 77310 and fitted 48108.",
    "Expected 48105. The hot oiler cut 48105 to treat the tank, and fitted one of his own.",
    "Ticket 1005, rejected Feb 12, 2027",
    "Found 48105 and left it on.",
    "Ticket 1002, accepted Jan 28, 2027",
    "Removed 48102 and fitted 48105.",
    "The book opened with seal 48102.",
  ]
  expect tab.count(css(".broken")) == 1
}

test "a void ticket isn't a link" {
  expect open_tab("/seals").texts(css("#chain-103 a")) == ["Ticket 1008", "Ticket 1003"]
}
