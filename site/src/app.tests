import test_tabs { css, open_tab }
import ./samples { Sample }

with test_tabs

test "headers can be pasted, replaced and cleared" {
  tab = open_tab("/")
  expect tab.is_disabled("Clear")
  tab.paste("Paste raw headers", Sample.invoice.headers)
  expect tab.count(css(".hop")) == 6 and not tab.is_visible("The late invoice")
  tab.paste("Paste raw headers", Sample.forgery.headers)
  expect tab.count(css(".hop")) == 3
  tab.click("Clear")
  expect tab.count(css(".hop")) == 0 and tab.is_visible("The late invoice")
}

test "text with no Received lines gets advice" {
  tab = open_tab("/")
  tab.type("Paste raw headers", "From: a@b.example\nSubject: Hello")
  expect tab.has_text(css(".inbox .alert"), "There are no Received lines here.")
}

test "Received lines that were left out are owned up to" {
  tab = open_tab("/")
  tab.type("Paste raw headers", "Received: by a\nTo: me\n\nReceived: by b\nReceived: by c")
  expect tab.count(css(".hop")) == 1
  expect tab.has_text(css(".inbox .alert"), "2 Received lines were left out, starting at line 4.")
}

test "fields that have run together are owned up to, and lend the first no time" {
  tab = open_tab("/")
  fields: List<Text> = [
    "Received: by c; 5 Jan 2027 10:00 +0000", "Received: by b; 5 Jan 2027 01:01 +0000",
    "Received: by a; 5 Jan 2027 01:00 +0000", "From: a@b",
  ]
  (between, line) = each((" ", 1), ("\n ", 2))
  tab.paste("Paste raw headers", fields.join(between))
  expect tab.texts(css(".hop .when strong, .hop .server")) == ["10:00:00", "c"]
  expect tab.has_text(
    css(".inbox .alert"),
    "2 Received lines were left out, starting at line {line}.",
  )
  expect tab.has_text(css(".hop .flaw"), "Only the start of it was read")
  tab.click("Copy report")
  expect tab.copied()?.contains("10:00:00 UTC [unverified]\n   Another field runs into this line.")
    == true
}

test "the page fits a phone, even with long names" {
  tab = open_tab("/")
  tab.resize(340, 700)
  expect not tab.overflows_horizontally(css("html"))
  name = "{"long".repeat(15)}.example"
  tab.paste("Paste raw headers", Sample.invoice.headers.replace("harborline.example", name))
  tab.click("Details of hop 4")
  expect not tab.overflows_horizontally(css("html"))
  tab.click("Hop 4 is mine")
  expect not tab.overflows_horizontally(css("html"))
}

test "a mail loop of 300 hops is drawn whole" {
  set_time_limit(120s)
  tab = open_tab("/")
  lines = List.filled_by(
    300,
    i => "Received: from a by a; 5 Jan 2027 1{i / 60}:{(i % 60).zero_pad(2)} +0000",
  )
  tab.paste("Paste raw headers", lines.reversed().join("\n"))
  expect tab.count(css(".hop")) == 300
  expect tab.texts(css(".sum strong")) == ["= 4h 59m"]
}

test "random use doesn't break the page" {
  set_time_limit(120s)
  tab = open_tab("/")
  tab.click(each("The late invoice", "The boss's request"))
  tab.run_random_steps(30)
  expect tab.is_visible("Where the Email Waited")
}
