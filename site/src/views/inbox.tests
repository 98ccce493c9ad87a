import test_tabs { css, open_tab }

with test_tabs

test "text with no Received lines gets advice" {
  tab = open_tab("/")
  tab.type("Paste raw headers", "From: a@b.example\nSubject: Hello")
  expect tab.has_text(css(".inbox .alert"), "There are no Received lines here.")
}

test "Received lines that were left out are owned up to" {
  tab = open_tab("/")
  tab.type("Paste raw headers", "Received: by a\nTo: me\n\nReceived: by b\nReceived: by c")
  expect tab.count(css(".hop")) == 1
  expect tab.has_text(css(".inbox .alert"), "2 Received lines were left out, starting at line 4.")
}

test "fields that have run together are owned up to, and lend the first no time" {
  tab = open_tab("/")
  fields: List<Text> = [
    "Received: by c; 5 Jan 2027 10:00 +0000", "Received: by b; 5 Jan 2027 01:01 +0000",
    "Received: by a; 5 Jan 2027 01:00 +0000", "From: a@b",
  ]
  (between, line) = each((" ", 1), ("\n ", 2))
  tab.paste("Paste raw headers", fields.join(between))
  expect tab.texts(css(".hop .when strong, .hop .server")) == ["10:00:00", "c"]
  expect tab.has_text(
    css(".inbox .alert"),
    "2 Received lines were left out, starting at line {line}.",
  )
  expect tab.has_text(css(".hop .flaw"), "Only the start of it was read")
  tab.click("Copy report")
  expect tab.copied()?.contains("10:00:00 UTC [unverified]\n   Another field runs into this line.")
    == true
}
