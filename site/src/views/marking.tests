import test_tabs { css, open_tab }

with test_tabs

test "everything is shaded until a server is marked, and then only what came before it" {
  tab = open_tab("/")
  tab.click("The late invoice")
  expect tab.count(css(".hop.unverified")) == 6 and tab.count(css(".border")) == 0
  tab.click("Hop 4 is mine")
  expect tab.texts(css(".hop.unverified .node")) == ["1", "2", "3"]
  expect tab.texts(css(".gap.unverified .amount")) == ["+6s", "+3s", "+2s", "+9h 1m 32s"]
  expect tab.texts(css(".border + .hop .node")) == ["4"]
  expect tab.has_text(css(".border"), "from out-19.bulkpipe.example (203.0.113.19)")
  tab.click("Hop 4 is mine")
  expect tab.count(css(".hop.unverified")) == 6
}

test "a forged hop stays shaded though its name is marked, and the page says why" {
  tab = open_tab("/")
  tab.click("The boss's request")
  tab.click("Mark harborline.example as mine")
  expect tab.texts(css(".hop.unverified .node")) == ["1"]
  expect tab.has_text(css(".lookalike"), "hop 2 got the message from vps-66.cheaphost.example")
}

test "unmarking a hop removes the domain that covered it, which can be undone" {
  tab = open_tab("/")
  tab.click("The late invoice")
  tab.click("Mark harborline.example as mine")
  tab.click("Hop 5 is mine")
  expect tab.is_visible("Unmarked harborline.example") and tab.count(css(".hop.unverified")) == 6
  tab.click("Undo")
  expect tab.count(css(".hop.unverified")) == 3
}

test "typed marks outlast a reload, and the headers don't" {
  tab = open_tab("/")
  tab.click("The late invoice")
  tab.type("Add your servers", "10.20.0.0/16")
  tab.press("enter")
  expect tab.stored(:local, "my-servers") == `{"entries":["10.20.0.0/16"]}`
  tab.reload()
  expect tab.value("Paste raw headers") == ""
  tab.click("The late invoice")
  expect tab.texts(css(".border + .hop .node")) == ["5"]
}

test "a mistyped mark is pointed out" {
  tab = open_tab("/")
  tab.type("Add your servers", "10.20.0")
  tab.press("enter")
  expect tab.has_text(css(".chip"), "not a name or an address")
}

test "a handoff over a public address is trusted once that address is marked" {
  tab = open_tab("/")
  tab.type(
    "Paste raw headers",
    """
      Received: from MX.ours.example (2001:db8::20) by box.ours.example
      Received: from out.theirs.example (192.0.2.1) by mx.ours.example
      """,
  )
  tab.click("Mark ours.example as mine")
  expect tab.count(css(".hop.unverified .lookalike")) == 1
  tab.click("I know that 2001:db8::20 is mine")
  expect tab.count(css(".hop.unverified, .lookalike")) == 0
}

test "a wait that starts at an unverified time is shaded, even past the border" {
  tab = open_tab("/")
  tab.click("The customs papers")
  tab.click("Hop 3 is mine")
  expect tab.texts(css(".gap.unverified .amount")) == ["0s", "+5m 7s", "?", "+47m 10s"]
  tab.click("Hop 2 is mine")
  expect tab.texts(css(".gap.unverified .amount")) == ["0s", "+5m 7s"]
}

test "the message's own servers are suggested as she types" {
  tab = open_tab("/")
  tab.click("The late invoice")
  tab.type("Add your servers", "MX")
  expect tab.texts(css("[role=option]")) == ["mx1.harborline.example"]
  tab.click(css("[role=option]"))
  expect tab.texts(css(".border + .hop .node")) == ["4"]
}

test "a greeting that imitates a private address is seen through" {
  tab = open_tab("/")
  tab.paste(
    "Paste raw headers",
    """
      Received: from a ([10.0.0.1]) b (unknown [93.184.216.66]) by mx.ours.example
      Received: from boss ([10.0.0.9]) by box.ours.example
      """,
  )
  tab.click("Mark ours.example as mine")
  expect tab.texts(css(".hop.unverified .node")) == ["1"]
  expect tab.has_text(css(".lookalike"), "hop 2 may have got the message from 93.184.216.66.")
  expect tab.texts(css(".lookalike button")) == ["I know that 93.184.216.66 is mine"]
}

test "a line that has two times isn't verified, and the page says why" {
  tab = open_tab("/")
  tab.type("Paste raw headers", "Received: by a; 5 Jan 2027 10:00 GMT\n ; 5 Jan 2027 01:00 GMT")
  tab.click("Hop 1 is mine")
  expect tab.has_text(css(".hop.unverified .flaw"), "This line can be read in two ways")
}
