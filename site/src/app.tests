import test_tabs { css, open_tab }
import ./page_steps { add_servers, verified_hops }
import ./samples { Sample }

with test_tabs

const readme: Str = embed "../../README.md"

test "README.md's example gives the verdict that it shows" {
  tab = open_tab("/")
  tab.paste("The late invoice", readme.split_text("```\n").list()[1])
  expect readme.contains("Type `ours.example` under")
  add_servers(tab, "ours.example")
  quoted = readme.lines().filter_map(line => line.strip_prefix("> ")).map(line => Text(line))
  expect tab.texts(css("#verdict, .detail")) == quoted
  expect tab.texts(css(".hop.unverified .node")) == ["1"] and verified_hops(tab) == "2 of 3"
  expect tab.count(css(".alert, .mismatch")) == 0
}

test "headers can be pasted, replaced and cleared" {
  tab = open_tab("/")
  expect tab.is_disabled("Clear")
  tab.paste("Paste raw headers", Sample.invoice.headers)
  expect tab.count(css(".hop")) == 6 and not tab.is_visible("The late invoice")
  tab.paste("Paste raw headers", Sample.forgery.headers)
  expect tab.count(css(".hop")) == 3
  tab.click("Clear")
  expect tab.count(css(".hop")) == 0 and tab.is_visible("The late invoice")
}

test "the page fits a phone, even with long names" {
  tab = open_tab("/")
  tab.resize(340, 700)
  expect not tab.overflows_horizontally(css("html"))
  name = "{"long".repeat(15)}.example"
  tab.paste("Paste raw headers", Sample.invoice.headers.replace("harborline.example", name))
  tab.click("Details of hop 4")
  expect not tab.overflows_horizontally(css("html"))
  tab.click("Hop 4 is mine")
  expect not tab.overflows_horizontally(css("html"))
}

test "a mail loop of 300 hops is drawn whole" {
  set_time_limit(120s)
  tab = open_tab("/")
  lines = List.filled_by(
    300,
    i => "Received: from a by a; 5 Jan 2027 1{i / 60}:{(i % 60).zero_pad(2)} +0000",
  )
  tab.paste("Paste raw headers", lines.reversed().join("\n"))
  expect tab.count(css(".hop")) == 300
  expect tab.texts(css(".sum strong")) == ["= 4h 59m"]
}

test "random use doesn't break the page" {
  set_time_limit(120s)
  tab = open_tab("/")
  tab.click(each("The late invoice", "The boss's request"))
  tab.run_random_steps(30)
  expect tab.is_visible("Where the Email Waited")
}
