import test_tabs { css, open_tab, wait }

with test_tabs

test "a ticket's figures can be looked up in the tables" {
  tab = open_tab("/tickets/1006")
  tab.click("Look up its tables")
  expect tab.texts(css(".barrels tbody tr"))[3] == "10 ft 3 in 204.56 204.98 205.40 205.82"
  expect tab.texts(css(".barrels thead th")) == ["Depth", "Even", "+¼ in", "+½ in", "+¾ in"]
  tab.click("1 ft")
  expect tab.texts(css(".barrels tbody tr"))[2] == "1 ft 2 in 23.59 24.01 24.43 24.85"
  tab.type("Find a temperature", "88")
  wait(1s)
  expect tab.texts(css(".factors tbody tr", showing: "88")) == ["88 0.9867"]
}

test "a shorter tank's table stops at its top" {
  tab = open_tab("/tables?foot=14")
  tab.click("Tank 103")
  expect tab.texts(css(".barrels tbody tr")) == ["8 ft 0 in 249.20"]
}
