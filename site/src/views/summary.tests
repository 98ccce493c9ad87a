import test_tabs { css, open_tab }

with test_tabs

test "the invoice's summary names the wait and counts the rest" {
  tab = open_tab("/")
  tab.click("The late invoice")
  expect tab.is_focused(css("#verdict"))
  expect tab.is_visible("Invoice 2041 for €8,450, due today")
  expect tab.texts(css("#verdict")) == [
    "It waited at least 8h 59m 24s between queue7.postwagon.example and mx1.harborline.example.",
  ]
  expect tab.texts(css(".summary dd")) == ["9h 1m 44s", "8h 59m 24s", "1", "1", "0 of 6"]
  tab.click("Hop 5 is mine")
  expect tab.texts(css(".summary dd"))[4] == "2 of 6"
  expect tab.has_text(css(".detail"), "before it reached your servers")
  expect tab.count(css(".summary .alert")) == 0
}

test "a prompt message still gets a warning if it borrows our name" {
  tab = open_tab("/")
  tab.click("The boss's request")
  tab.click("Mark harborline.example as mine")
  expect tab.texts(css(".summary dd")) == ["11s", "None", "0", "1", "2 of 3"]
  expect tab.has_text(css(".summary .alert"), "may be forged")
}

test "a single hop has no overall time" {
  tab = open_tab("/")
  tab.type("Paste raw headers", "Received: by a; 5 Jan 2027 10:00 +0000")
  expect tab.texts(css(".summary dd")) == ["Unknown", "0", "0", "0 of 1"]
  expect tab.count(css(".sum")) == 0
}
