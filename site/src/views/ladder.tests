import test_tabs { css, open_blank_tab, open_tab }
import ../page_steps { add_servers, verified_hops }
import ../rules/fixtures {
  from_another_customer, google_lines, microsoft_lines, paste_of, prompt_paste, three_hops,
}

with test_tabs

test "the invoice's hops keep their order, though the fifth has an earlier time" {
  tab = open_tab("/")
  tab.click("The late invoice")
  expect tab.texts(css(".hop .server")) == [
    "mail.kaveri-paper.example", "in3.postwagon.example", "queue7.postwagon.example",
    "mx1.harborline.example", "scan.harborline.example", "mailbox.harborline.example",
  ]
  expect tab.texts(css(".hop .when strong"))
    == ["08:02:11", "08:02:14", "08:02:16", "17:03:48", "17:01:40", "17:03:55"]
  expect tab.texts(css(".hop .written"))[0] == "Its clock said 13:32:11, UTC+5:30."
}

test "each wait is signed, and a negative one is a clock disagreement" {
  tab = open_tab("/")
  tab.click("The late invoice")
  expect tab.texts(css(".gap .amount")) == ["+6s", "+3s", "+2s", "+9h 1m 32s", "−2m 8s", "+2m 15s"]
  expect tab.texts(css(".meaning strong"))
    == ["Prompt", "Prompt", "Prompt", "Delay", "Clocks disagree", "Probably a clock"]
  expect tab.has_text(
    css(".gap.kind-delay"),
    "At least 8h 59m 24s of this is real. The other 2m 8s",
  )
}

test "a wrong time zone isn't shown as a delay" {
  tab = open_tab("/")
  tab.click("The wrong clock")
  expect tab.texts(css(".meaning strong"))
    == ["Prompt", "Probably a clock", "Clocks disagree", "Prompt"]
  expect tab.has_text(css(".gap.kind-doubtful"), "It's very close to 3 hours")
}

test "a wait since 1970 is shown in full as a clock, and the real delay heads the page" {
  tab = open_tab("/")
  tab.paste("Paste raw headers", three_hops("1 Jan 1970 00:00:10 +0000", "01:00:00", "10:00:00"))
  tab.click("Mark ours.example as mine")
  expect tab.texts(css(".gap .amount")) == ["+20823d 59m 50s", "+9h"]
  expect tab.texts(css(".meaning strong")) == ["Probably a clock", "Delay"]
  expect tab.has_text(css(".gap.kind-doubtful"), "too long to believe")
  expect not tab.screen().contains("backward")
  expect tab.texts(css(".sum strong")) == ["= 20823d 9h 59m 50s"]
  expect tab.texts(css(".summary dd"))[..2] == ["20823d 9h 59m 50s", "9h"]
  expect tab.texts(css("#verdict"))
    == ["It waited 9h between mx.ours.example and box.ours.example."]
}

test "a hop with no time stays in its place, and the wait reaches across it" {
  tab = open_tab("/")
  tab.click("The customs papers")
  expect tab.texts(css(".hop .when strong")) == ["22:39:02", "22:44:09", "No time", "23:31:19"]
  expect tab.texts(css(".gap .amount")) == ["0s", "+5m 7s", "?", "+47m 10s"]
  expect tab.has_text(css(".ladder"), "It's measured from hop 2,")
}

test "a name that doesn't match is noted at its handoff, and nowhere else" {
  tab = open_tab("/")
  tab.click("The late invoice")
  expect tab.texts(css(".gap:has(.mismatch) + .hop .node")) == ["4"]
  expect tab.has_text(
    css(".mismatch"),
    "queue7.postwagon.example had it, but the next server got it from out-19.bulkpipe.example",
  )
  tab.type("Paste raw headers", "Received: from b.x.example by c\nReceived: by a.x.example")
  expect tab.count(css(".mismatch")) == 0
  expect tab.texts(css(".related")) == ["The next server knew a.x.example as b.x.example."]
}

test "a hop's details show its own lines, and close when the message changes" {
  tab = open_tab("/")
  tab.click("The boss's request")
  tab.click("Details of hop 2")
  expect tab.texts(css(".evidence dd")) == [
    "mailbox.harborline.example", "192.0.2.66", "vps-66.cheaphost.example", "ESMTP", "3D55A90F8",
    "accounts@harborline.example",
  ]
  expect tab.has_text(css(".evidence"), "Received: from mailbox.harborline.example")
  expect tab.has_text(css(".evidence"), "16:48:29 +0100")
  tab.type("Paste raw headers", "Received: by b\nReceived: by a")
  expect tab.count(css(".evidence")) == 0
}

test "a hop's details don't present a greeting as what the server saw" {
  tab = open_tab("/")
  tab.type("Paste raw headers", "Received: from bank (HELO a) (192.0.2.1) (198.51.100.7) by mx")
  tab.click("Details of hop 1")
  expect tab.texts(css(".evidence dt"))[2..] == ["Or perhaps", "Said to be"]
  expect tab.texts(css(".evidence dd")) == ["a", "192.0.2.1", "198.51.100.7", "bank"]
}

test "the sum shows each wait between hops, and leaves out the sender's date" {
  tab = open_tab("/")
  tab.click("The wrong clock")
  expect tab.texts(css(".date .when strong")) == ["14:20:01"]
  expect tab.texts(css(".sum > *")) == ["+3h 3s", "−2h 59m 56s", "+2s", "= 9s"]
  expect tab.is_visible("The waits add up to the time from hop 1 to hop 4.")
}

test "local times follow the change to summer time, and the wait stays the same" {
  tab = open_blank_tab()
  tab.set_time_zone("Europe/Oslo")
  tab.visit("/")
  tab.type(
    "Paste raw headers",
    "Received: by b; 28 Mar 2027 01:10 +0000\nReceived: by a; 27 Mar 2027 23:50 +0000",
  )
  expect tab.texts(css(".when > *")) == ["23:50:00", "27 Mar 2027", "01:10:00", "28 Mar 2027"]
  tab.click("My time zone")
  expect tab.texts(css(".when > *"))
    == ["00:50:00", "28 Mar 2027", "UTC+1", "03:10:00", "28 Mar 2027", "UTC+2"]
  expect tab.texts(css(".amount")) == ["+1h 20m"]
}

test "a chosen service is named at its verified hops, and another customer's only claims to be it" {
  tab = open_tab("/")
  tab.paste("Paste raw headers", paste_of(from_another_customer("2603:10a6:99::1")))
  expect tab.count(css(".service")) == 0 and tab.count(css(".mine")) == 5
  for typed in ["Microsoft 365", "outlook.com, 2603:1080::/25"] {
    add_servers(tab, typed)
    tab.click("Show 4 hops")
    expect tab.texts(css(".hop.unverified .service")) == ["Claims to be Microsoft 365"]
    expect tab.texts(css(".service"))[1..] == List.filled(4, Text("Microsoft 365"))
    expect tab.texts(css(".hop:has(.mine[aria-pressed=true]) .node")) == ["2", "3", "4", "5"]
    expect tab.count(css(".unverified .mine, .lookalike, .summary .alert")) == 0
  }
}

test "a service's hops are only claimed until our own server behind it vouches" {
  tab = open_tab("/")
  add_servers(tab, "Microsoft 365, ours.example")
  name = "mb2.prod.outlook.com"
  last = "from {name} ({name} [IPv6:2603:10a6:20b::14]) by box.ours.example; 17:04:12"
  tab.paste("Paste raw headers", paste_of(microsoft_lines + [last]))
  expect tab.count(css(".hop.unverified")) == 5
  expect tab.texts(css(".service")) == List.filled(4, Text("Claims to be Microsoft 365"))
  add_servers(tab, "2603:10a6:20b::14")
  expect tab.texts(css(".hop.unverified .node")) == ["1"]
}

test "a Gmail sender's hop only claims to be Google Workspace, even with google.com marked" {
  tab = open_tab("/")
  add_servers(tab, "google workspace, google.com")
  tab.paste("Paste raw headers", paste_of(google_lines))
  expect tab.texts(css(".service"))
    == ["Claims to be Google Workspace", "Google Workspace", "Google Workspace"]
  expect tab.count(css(".lookalike, .summary .alert, .message-id")) == 0
}

test "a mismatch quotes a bare greeting, but the border says that it's only a greeting" {
  tab = open_tab("/")
  add_servers(tab, "ours.example")
  sender = "out.sender.example (out.sender.example [93.184.216.34])"
  tab.paste("Paste raw headers", prompt_paste.replace(sender, "relay.other.example"))
  tab.click("Copy report")
  report = tab.copied() else panic("no report was copied")
  remark = "out.sender.example had it, but the next server got it from relay.other.example. "
    + "A hop may be missing, renamed or forged."
  expect tab.texts(css(".mismatch strong")) == ["Names don't match"]
  expect tab.has_text(css(".mismatch"), remark) and report.contains("Names don't match. {remark}")
  source = "from a machine calling itself relay.other.example."
  expect tab.has_text(css(".border"), source) and report.contains("It came {source}")
  tab.paste("Paste raw headers", prompt_paste.replace(sender, "unknown"))
  expect tab.has_text(css(".border"), "from an unnamed machine.")
}

test "each rung says why its time isn't used" {
  tab = open_tab("/")
  add_servers(tab, "ours.example")
  untimed = prompt_paste
    .replace("; 5 Jan 2027 10:00:00 +0000", "")
    .replace("5 Jan 2027 10:00:01 +0000", "soon")
    .replace("10:00:02 +0000", "10:00:02")
  tab.paste("Paste raw headers", untimed)
  expect tab.texts(css(".hop .written")) == [
    "It recorded no time.",
    "Its time, “soon”, can't be read.",
    "Its time, “5 Jan 2027 10:00:02”, has no clear zone, so it isn't used.",
  ]
  expect tab.texts(css("#verdict")) == ["There's no wait between servers to measure."]
  expect tab.count(css(".timeline")) == 0 and verified_hops(tab) == "2 of 3"
}
