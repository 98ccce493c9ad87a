import test_tabs { css, open_tab }
import ./page_steps { add_servers, verified_hops }
import ./rules/fixtures { early_date, in_full, late_headline, prompt_paste }
import ./samples { Sample }

with test_tabs

test "a second message replaces the first, which can be brought back" {
  tab = open_tab("/")
  tab.click("The late invoice")
  tab.paste("Paste raw headers", Sample.forgery.headers)
  expect tab.value("Paste raw headers") == Sample.forgery.headers
  tab.click("Undo")
  expect tab.value("Paste raw headers") == Sample.invoice.headers
}

test "a line that's pasted into the field is an edit, and elsewhere it's a new message" {
  tab = open_tab("/")
  tab.type("Paste raw headers", "Received: by b\n")
  tab.paste("Paste raw headers", "Received: by a")
  expect tab.texts(css(".server")) == ["a", "b"]
  tab.paste("Copy report", "Received: by c")
  tab.paste("Copy report", "a shopping list")
  expect tab.texts(css(".server")) == ["c"]
}

test "a large file is opened without its attachment" {
  set_time_limit(120s)
  tab = open_tab("/")
  attachment = "{"QUJD".repeat(19)}\n".repeat(30_000)
  tab.add_file("late.eml", "message/rfc822", "{Sample.invoice.headers}\n{attachment}".bytes)
  tab.drop_files(css(".drop-zone"), ["late.eml"])
  expect tab.count(css(".hop")) == 6
  expect tab.value("Paste raw headers") == Sample.invoice.headers.trim()
}

test "a file that isn't mail leaves the message as it was" {
  tab = open_tab("/")
  tab.click("The late invoice")
  tab.add_file("cat.jpg", "image/jpeg", [0xff, 0xd8, 0xff])
  tab.drop_files(css(".drop-zone"), ["cat.jpg"])
  expect tab.has_text(css(".toast"), "No Received lines could be read from cat.jpg.")
  expect tab.count(css(".hop")) == 6
}

test "headers that are pasted into the list of servers aren't saved as servers" {
  tab = open_tab("/")
  tab.paste("Add your servers", "Received: by a\nFrom: a@b\nSubject: Hi, evil.example")
  expect tab.count(css(".hop")) == 1
  expect tab.stored(:local, "my-servers") is none
}

test "wherever headers are pasted, whole or in part, the list of servers stays as she made it" {
  set_time_limit(120s)
  tab = open_tab("/")
  tab.paste("Add your servers", "ours.example, 2001:db8::/32")
  tab.press("enter")
  whole = Sample.forgery.headers
  (trace, rest) = whole.cut_text("Date:")
  for target in ["Add your servers", "Paste raw headers", "Copy report"] {
    for text in [whole, whole.replace("\n", " "), trace, "Date:{rest else ""}"] {
      tab.paste(target, text)
      tab.focus("Clear")
      expect tab.stored(:local, "my-servers") == `{"entries":["ours.example","2001:db8::/32"]}`
    }
  }
}

test "headers that were mended by hand can be brought back after Clear" {
  tab = open_tab("/")
  tab.type("Paste raw headers", "Received: by mended")
  tab.click("Clear")
  tab.click("Undo")
  expect tab.value("Paste raw headers") == "Received: by mended"
}

test "whatever replaces what she typed can be undone" {
  set_time_limit(120s)
  tab = open_tab("/")
  way = each("Clear", "The wrong clock", "Undo", "paste", "file")
  if way == "Undo" {
    tab.click("The late invoice")
    tab.paste("Paste raw headers", Sample.clock.headers)
  }

  tab.type("Paste raw headers", "half mended")
  tab.add_file("late.eml", "message/rfc822", Sample.clock.headers.bytes)
  match way {
    "paste" => tab.paste("Paste raw headers", Sample.clock.headers)
    "file" => tab.drop_files(css(".drop-zone"), ["late.eml"])
    else => tab.click(way)
  }

  expect tab.value("Paste raw headers") != "half mended"
  tab.click("Undo")
  expect tab.value("Paste raw headers") == "half mended" and not tab.is_visible("Undo")
}

test "a message on one line that starts with another field isn't said to have no Received lines" {
  tab = open_tab("/")
  tab.click("The late invoice")
  tab.paste("Copy report", "Return-Path: <a@b> Received: from a by b From: a@b")
  expect tab.count(css(".hop")) == 0 and tab.count(css(".inbox .alert")) == 1
  expect tab.has_text(css(".inbox .alert"), "1 Received line was left out")
}

test "however a message comes in, each of its Received lines is drawn or warned of" {
  set_time_limit(120s)
  tab = open_tab("/")
  between = each("\n", " ")
  text = "Return-Path: <a@b>\n{Sample.clock.headers}".replace("\n", between)
  tab.add_file("late.eml", "message/rfc822", text.bytes)
  match each("field", "page", "file") {
    "field" => tab.paste("Paste raw headers", text)
    "page" => tab.paste("The late invoice", text)
    else => tab.drop_files(css(".drop-zone"), ["late.eml"])
  }

  warnings = tab.texts(css(".inbox .alert")).map(it => Text(it.cut(',').0))
  if between == " " {
    expect warnings == ["4 Received lines were left out"]
  } else {
    expect warnings.is_empty() and tab.count(css(".hop")) == 4
  }
}

test "a Date below a folded field's line of spaces is read, from a paste or a file" {
  set_time_limit(120s)
  tab = open_tab("/")
  report = "X-Ham-Report: Not spam.\n \n Content preview: hello"
  text = "{prompt_paste}\n{report}\n{early_date}\n\nHello"
  tab.add_file("late.eml", "message/rfc822", text.replace("\n", "\r\n").bytes)
  match each("paste", "file") {
    "paste" => tab.paste("Paste raw headers", text)
    else => tab.drop_files(css(".drop-zone"), ["late.eml"])
  }

  tab.click("Mark ours.example as mine")
  expect tab.texts(css("#verdict")) == [late_headline]
  expect verified_hops(tab) == "2 of 3" and tab.count(css(".alert")) == 0
}

test "a byte order mark and no-break spaces in a file hide nothing" {
  tab = open_tab("/")
  add_servers(tab, "ours.example")
  report = "X-Ham-Report: Not spam.\n\u{a0}\n\u{a0}Content preview: hello"
  text = "\u{feff}{prompt_paste}\n{report}\n{early_date}\n\nHello"
  tab.add_file("late.eml", "message/rfc822", text.bytes)
  tab.drop_files(css(".drop-zone"), ["late.eml"])
  expect tab.texts(css("#verdict")) == [late_headline]
  expect verified_hops(tab) == "2 of 3" and tab.count(css(".alert")) == 0
}

test "a long paste keeps 200 lines past a server's line in its body, and none for plain text" {
  set_time_limit(120s)
  tab = open_tab("/")
  add_servers(tab, "ours.example")
  attachment = "{"QUJD".repeat(19)}\n".repeat(1000)
  forwarded = "{prompt_paste}\n\nReceived: by other.example; {in_full("00:30:00")}\n{attachment}"
  tab.paste("Paste raw headers", forwarded)
  expect tab.value("Paste raw headers") == forwarded.lines()[..206].join("\n")
  expect tab.has_text(css(".inbox .alert"), "1 Received line was left out, starting at line 6.")
  tab.paste("Paste raw headers", "{prompt_paste}\n\n{attachment}Received: 10 pallets")
  expect tab.value("Paste raw headers") == prompt_paste
  expect tab.texts(css(".postmark span")) == ["No delay"] and tab.count(css(".alert")) == 0
}
