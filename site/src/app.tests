import test_tabs { css, open_tab }
import ./samples { Sample }

with test_tabs

test "headers can be pasted, replaced and cleared" {
  set_time_limit(120s)
  tab = open_tab("/")
  expect tab.is_disabled("Clear")
  tab.paste("Paste raw headers", Sample.invoice.headers)
  expect tab.count(css(".hop")) == 6 and not tab.is_visible("The late invoice")
  tab.type("Paste raw headers", Sample.forgery.headers)
  expect tab.count(css(".hop")) == 3
  tab.click("Clear")
  expect tab.count(css(".hop")) == 0 and tab.is_visible("The late invoice")
}

test "text with no Received lines gets advice" {
  tab = open_tab("/")
  tab.type("Paste raw headers", "From: a@b.example\nSubject: Hello")
  expect tab.has_text(css(".inbox .alert"), "There are no Received lines here.")
}

test "Received lines that were left out are owned up to" {
  tab = open_tab("/")
  tab.type("Paste raw headers", "Received: by a\nTo: me\n\nReceived: by b\nReceived: by c")
  expect tab.count(css(".hop")) == 1
  expect tab.has_text(css(".inbox .alert"), "2 Received lines were left out, starting at line 4.")
}
