import test_tabs { css, open_tab }

with test_tabs

const zigzag = """
  Received: by e; 5 Jan 2027 13:00 +0100
  Received: by d; 5 Jan 2027 14:00 +0000
  Received: by c
  Received: by b; 5 Jan 2027 06:00 -0500
  Received: by a; 5 Jan 2027 10:00 +0000
  """

test "each leg runs between its hops' times, and doubles back where clocks disagree" {
  tab = open_tab("/")
  tab.type("Paste raw headers", zigzag)
  legs = ["text + .leg", ".leg + .leg.kind-delay", ".leg.kind-disagreement"].map(
    leg => ["x1", "y1", "x2", "y2"].map(name => tab.attribute(css(leg), name) else "").join(" ")
  )
  expect legs == ["0.0% 10.0% 25.0% 30.0%", "25.0% 30.0% 100.0% 70.0%", "100.0% 70.0% 50.0% 90.0%"]
  expect tab.count(css(".timeline circle")) == 4
  expect tab.attribute(css(".timeline circle:last-of-type"), "cx") == "50.0%"
  expect tab.texts(css(".timeline text")) == ["0s", "+1h", "+2h", "+3h", "+4h"]
  expect tab.texts(css(".legend li")) == ["Delay", "Clocks disagree", "Unverified"]
}

test "a stop is shaded as its rung is, and leads to it" {
  tab = open_tab("/")
  tab.type("Paste raw headers", zigzag)
  tab.click("Hop 3 is mine")
  expect tab.texts(css(".stop.unverified")) == ["1 a", "2 b"]
  expect tab.count(css("circle.hollow")) == 2
  tab.click("Go to hop 4, d")
  expect tab.is_focused(css("#hop-4"))
}
