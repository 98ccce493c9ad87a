import test_tabs { BrowserTab, css, open_blank_tab, open_tab }
import ./page_steps { add_servers }
import ./rules/fixtures { later_microsoft_lines, microsoft_lines, paste_of }

with test_tabs

const ordinary = paste_of(microsoft_lines)
const border = "Trust ends here."
const two_to_five = "Hops 2 to 5, inside Microsoft 365"
const two_to_four = "Hops 2 to 4, inside Microsoft 365"
const folded: List<Text> = ["1", "+9h 2m", border, two_to_five]
const inner: List<Text> = ["2", "+1s", "3", "+1s", "4", "+2s", "5"]

fn open_message(headers: Str, servers: Str = "Microsoft 365") -> BrowserTab {
  tab = open_blank_tab()
  tab.set_time_zone("Europe/Oslo")
  tab.visit("/")
  add_servers(tab, servers)
  tab.paste("Paste raw headers", headers)
  tab
}

// Reads the ladder from top to bottom, giving a hop by its number and a wait by its length.
fn ladder(tab: BrowserTab) -> List<Text> {
  tab.texts(css(".hop .node, .gap .amount, .border strong, .run h3"))
}

test "a run is one rung, and the graph, the sum and the figures still have its hops" {
  tab = open_message(ordinary)
  expect ladder(tab) == folded
  expect tab.texts(css(".meaning strong")) == ["Delay"]
  expect tab.texts(css(".run .when > *, .run .row > *"))
    == ["17:04:07", "5 Jan 2027", "Passed through in 4s", "Show 4 hops"]
  expect tab.count(css(".stop")) == 5
  expect tab.texts(css(".sum > *")) == ["+9h 2m", "+1s", "+1s", "+2s", "= 9h 2m 4s"]
  expect tab.texts(css(".summary dd")) == ["9h 2m 4s", "9h 2m", "0", "0", "4 of 5"]
}

test "a run opens in place and closes again, and the report is the same either way" {
  tab = open_message(ordinary)
  tab.click("Copy report")
  report = tab.copied() else panic("no report was copied")
  expect every number in 1..=5 { report.contains("\n{number}. ") }
  tab.click("Show 4 hops")
  expect ladder(tab) == folded + inner
  expect tab.texts(css(".hop:has(.mine[aria-pressed=true]) .node")) == ["2", "3", "4", "5"]
  tab.click("Details of hop 5")
  expect tab.has_text(css(".evidence"), "HTTPS")
  tab.click("Copy report")
  expect tab.copied() == report
  tab.click("Hide 4 hops")
  expect ladder(tab) == folded
}

test "the keyboard opens and closes a run, whose button keeps the focus" {
  tab = open_message(ordinary)
  tab.press_in("Show 4 hops", "enter")
  expect ladder(tab) == folded + inner and tab.attribute("Hide 4 hops", "aria-expanded") == "true"
  tab.press("space")
  expect ladder(tab) == folded and tab.attribute("Show 4 hops", "aria-expanded") == "false"
  expect tab.is_focused("Show 4 hops")
}

test "a run's time follows the zone, and picking one leaves it open" {
  tab = open_message(ordinary)
  tab.click("Show 4 hops")
  tab.click("My time zone")
  expect ladder(tab) == folded + inner
  expect tab.texts(css(".run .when > *")) == ["18:04:07", "5 Jan 2027", "UTC+1"]
}

test "unmarking a hop ends its run, and Undo brings it back closed" {
  tab = open_message(ordinary)
  tab.click("Show 4 hops")
  tab.click("Hop 3 is mine")
  expect tab.count(css(".hop.unverified")) == 5 and tab.count(css(".run")) == 0
  expect tab.is_focused("Hop 3 is mine")
  tab.click("Undo")
  expect ladder(tab) == folded
}

test "a run closes when the headers or the servers change, even if it's still the same run" {
  set_time_limit(120s)
  tab = open_message(ordinary)
  tab.click("Show 4 hops")
  tab.paste("Paste raw headers", ordinary)
  expect ladder(tab) == folded + inner
  tab.paste("Paste raw headers", ordinary.replace("billing@", "sales@"))
  expect ladder(tab) == folded
  tab.click("Show 4 hops")
  tab.type("Paste raw headers", ordinary)
  expect ladder(tab) == folded
  tab.click("Show 4 hops")
  add_servers(tab, "other.example")
  expect ladder(tab) == folded
}

test "an open run isn't saved, and closes when another tab changes the servers" {
  tab = open_message(ordinary)
  tab.click("Show 4 hops")
  other = open_tab("/")
  other.paste("Paste raw headers", ordinary)
  expect ladder(other) == folded and ladder(tab) == folded + inner
  add_servers(other, "other.example")
  expect ladder(tab) == folded
}

test "the graph opens a run only to go to one of its hops" {
  tab = open_message(ordinary)
  tab.click("Go to hop 1, out.sender.example")
  expect ladder(tab) == folded and tab.is_focused(css("#hop-1"))
  tab.click("Go to hop 4, mb1.prod.outlook.com")
  expect ladder(tab) == folded + inner and tab.is_focused(css("#hop-4"))
  tab.click("Go to hop 5, mb2.prod.outlook.com")
  expect ladder(tab) == folded + inner and tab.is_focused(css("#hop-5"))
}

test "a delay and the hop after it stay outside the run" {
  tab = open_message(ordinary.replace("17:04:11", "17:05:08"))
  expect ladder(tab) == folded and tab.is_visible("Passed through in 1m 1s")
  tab.paste("Paste raw headers", ordinary.replace("17:04:11", "17:05:09"))
  expect ladder(tab) == ["1", "+9h 2m", border, two_to_four, "+1m", "5"]
  expect tab.texts(css(".run .row > *")) == ["Passed through in 2s", "Show 3 hops"]
  expect tab.texts(css(".meaning strong")) == ["Delay", "Delay"]
}

test "two runs have the delay between them, and open separately" {
  lines = microsoft_lines + later_microsoft_lines
  second: List<Text> = ["+2h 30m", "Hops 6 to 8, inside Microsoft 365"]
  tab = open_message(paste_of(lines))
  expect ladder(tab) == folded + second
  expect tab.texts(css(".run p")) == ["Passed through in 4s", "Passed through in 0s"]
  tab.click("Show 4 hops")
  expect ladder(tab) == folded + inner + second
  tab.click("Show 3 hops")
  expect ladder(tab) == folded + inner + second + ["6", "0s", "7", "0s", "8"]
  tab.click("Hide 4 hops")
  expect ladder(tab) == folded + second + ["6", "0s", "7", "0s", "8"]
  tab.paste("Paste raw headers", paste_of(lines[..7]))
  expect ladder(tab) == folded + ["+2h 30m", "6", "0s", "7"]
}

test "a run can begin at the first hop, below a delay since the sender's date" {
  lines = List.filled_by(3, i => "by 2002:a05:7300::{i + 1} with SMTP; 10:00:0{i}")
  dated = "{paste_of(lines)}\nDate: 5 Jan 2027 09:40:00 +0000"
  tab = open_message(dated, servers: "Google Workspace")
  expect ladder(tab) == ["+20m", border, "Hops 1 to 3, inside Google Workspace"]
  expect tab.texts(css(".when strong")) == ["09:40:00", "10:00:00"]
}

test "a hop with no readable time isn't folded" {
  tab = open_message(ordinary.replace("5 Jan 2027 17:04:11 +0000", "soon"))
  expect ladder(tab) == ["1", "+9h 2m", border, two_to_four, "?", "5"]
  tab.paste("Paste raw headers", ordinary.replace("5 Jan 2027 17:04:08 +0000", "soon"))
  expect ladder(tab) == ["1", "+9h 2m", border, "2", "?", "3", "+2s", "4", "+2s", "5"]
}

test "a closed run says that its clocks disagree or its names don't match" {
  tab = open_message(ordinary.replace("17:04:11", "17:04:04").replace("in1.prod.outlook", "other"))
  expect ladder(tab) == folded
  expect tab.texts(css(".run .row > *"))
    == ["Passed through in −3s", "Clocks disagree", "Names don't match", "Show 4 hops"]
  tab.resize(340, 700)
  expect not tab.overflows_horizontally(css("html"))
}

test "nothing is folded while no service is chosen" {
  tab = open_message(ordinary, servers: "outlook.com, 2603:1080::/25")
  expect ladder(tab) == folded[..3] + inner
}

test "hops that only claim to be a service's aren't folded until they're verified" {
  name = "mb2.prod.outlook.com"
  last = "from {name} ({name} [IPv6:2603:10a6:20b::14]) by box.ours.example; 17:04:12"
  tab = open_message(paste_of(microsoft_lines + [last]), servers: "Microsoft 365, ours.example")
  expect tab.count(css(".hop.unverified")) == 5 and tab.count(css(".run")) == 0
  add_servers(tab, "2603:10a6:20b::14")
  expect ladder(tab) == folded + ["+1s", "6"]
}
