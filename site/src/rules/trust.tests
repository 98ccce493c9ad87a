import ./fixtures {
  from_another_customer, from_clauses, google, google_lines, hops_from, hostile_greeting,
  journey_of, jumble, marks_of, microsoft, microsoft_entrance, microsoft_lines, midnight, ours,
  three_hops, through_our_filter,
}
import ./report { write_report }
import ./sender_wording { sender_as_seen }
import ./verdict { judge }

const theirs = "from pc ([10.1.1.1]) by out.theirs.example"
const gateway = "from out.theirs.example (out.theirs.example [192.0.2.1]) by mx.ours.example"
const mailbox = "from mx.ours.example (10.0.0.2) by box.ours.example (10.0.0.3)"
const forged = "from boss ([10.0.0.9]) by box.ours.example"

fn border(lines: List<Text>, typed: List<Text>) -> Int {
  find_border(hops_from(lines), marks_of(typed))
}

test "nothing is verified until one of the message's servers is marked" {
  expect border([], ["ours.example"]) == 0
  expect border([theirs, gateway, mailbox], []) == 3
  expect border([theirs, gateway, mailbox], ["other.example"]) == 3
}

test "trust begins where the message reached a marked server" {
  expect border([theirs, gateway, mailbox], [each("ours.example", "mx.ours.example")]) == 1
  expect border([theirs, gateway, mailbox], [each("box.ours.example", "10.0.0.0/8")]) == 2
  expect border([gateway, mailbox], ["ours.example"]) == 0
}

test "a forged line with our name is unverified, even right under our own" {
  greeted = "from box.ours.example (unknown [192.0.2.66]) by mx.ours.example"
  expect border([forged, theirs, gateway, mailbox], ["ours.example"]) == 2
  expect border([forged, greeted, mailbox], ["ours.example"]) == 1
}

test "a public handoff is vouched for by a marked address or a marked lookup" {
  by_address = "from mx.ours.example (198.51.100.2) by box.ours.example"
  by_lookup = "from mx (mx.ours.example [198.51.100.2]) by box.ours.example"
  expect border([gateway, by_address], ["ours.example"]) == 1
  expect border([gateway, by_address], ["ours.example", "198.51.100.0/24"]) == 0
  expect border([gateway, by_lookup], ["ours.example"]) == 0
}

test "steps inside one machine don't break the chain" {
  step = each(
    "(qmail 1 invoked by uid 89)",
    "from localhost by localhost",
    "from mx.ours.example by lda",
    "from localhost (localhost) by lda (8.14.4/8.14.4)",
    "from mx.ours.example ([unix socket]) by lda (Cyrus 2.5.10) with LMTPA",
  )
  expect border([theirs, gateway, step], ["mx.ours.example"]) == 1
}

test "a local step of any Sendmail vouches, and names no address" (
  program: (u8, u8, u8?),
  settings: (u8, u8, u8?),
) {
  versions = [program, settings].map(it => "8.{it.0}.{it.1}{it.2.map(n => ".{n}") else ""}")
  for start in ["", "(from root@localhost) ", "from localhost (localhost) "] {
    for build in ["", "/Submit", "/Debian-2+deb12u2", "/SUSE Linux 0.8"] {
      step = "{start}by box.ours.example ({versions.join("/")}{build}) id 2 for me@ours.example"
      expect border([theirs, gateway, step], ["ours.example"]) == 1
      expect hops_from([step])[0].other_addresses().is_empty()
    }
  }
}

test "Sendmail's version doesn't leave our gateway shaded" {
  var lines = three_hops("09:59:58", "10:00:00", "10:00:02").lines().map(line => Text(line))
  lines[0] = "Received: (from root@localhost) by box.ours.example (8.17.1.9/8.17.1.9/Submit) id 2; "
    + "5 Jan 2027 10:00:02 +0000"
  journey = ours(lines.join("\n"))
  verified = journey.hops[journey.border..]
  expect verified.map(hop => hop.label()) == ["mx.ours.example", "box.ours.example"]
  expect verified.map(hop => sender_as_seen(hop))
    == ["out.sender.example (93.184.216.34)", "a program on the same machine"]
}

test "a stranger whose address looks like Sendmail's version still breaks the chain" {
  line = each(
    "from a (unknown [8.17.1.9]) by mx.ours.example (8.17.1.9/8.17.1.9)",
    "from a by b (8.17.1.9/8.17.1.9) by mx.ours.example",
    "(from root@8.17.1.9) by mx.ours.example (8.17.1.9/8.17.1.9/Submit)",
    "from localhost by mx.ours.example (8.17.1.9)",
    "from localhost by mx.ours.example (8.17.1.9/8025)",
    "from localhost by mx.ours.example (8.17.1.9 via proxy/8.1)",
    "from localhost by mx.ours.example (8.17.1.9)(helo=a/8.17.1)",
    "from localhost by mx.ours.example (93.184.216.66/8.17.1.9)",
    "from localhost by mx.ours.example (8.17.1.9/8.17.1.9/8.8.8.8)",
    "from localhost by mx.ours.example (8.17.1.9/8.17.1.9) (client 8.17.1.9)",
    "by mx.ours.example from localhost by b (8.17.1.9/8.17.1.9 (8.17.1.9)",
  )
  expect border([forged, line], ["ours.example"]) == 1
}

test "a simscan step vouches, whichever scanners it lists" (pid: u32, picks: List<u8>) {
  scanners = [
    " attach: 1.4.0", " regex: 1.4.0", " clamav: 0.103.8/m:62/d:26800", " trophie: 7.0-1/2",
    " spam: 3.4.6", " dspam: 3.10.2",
  ]
  listed = jumble(scanners, picks)
  for ending in ["", " scanners:none", " scanners:{listed}", "\n\tscanners:{listed}"] {
    for time in ["", "; 5 Jan 2027 10:00 +0000"] {
      step = "by simscan 1.4.0 ppid: {pid}, pid: {pid}, t: 0.{pid}s{ending}{time}"
      expect border([theirs, gateway, step, mailbox], ["ours.example"]) == 1
      expect hops_from([step])[0].written_time == time.trim_prefix("; ")
    }
  }
}

test "a simscan line doesn't leave our gateway shaded" {
  (ending, seconds) = each(("", none), ("; 5 Jan 2027 10:00:01 +0000", some(36_001)))
  scan = "Received: by simscan 1.4.0 ppid: 1234, pid: 1235, t: 0.1234s "
    + "scanners: attach: 1.4.0 clamav: 0.103.8/m:62{ending}"
  pasted = three_hops("09:59:58", "10:00:00", "10:00:02")
    .replace("Received: from out", "{scan}\nReceived: from out")
  journey = ours(pasted)
  expect (journey.hops.size, journey.border) == (4, 1)
  expect journey.hops.all(hop => hop.flaw is none)
  expect journey.hops[2].time.instant().map(instant => instant - midnight) == seconds
  expect judge(journey).outcome == :prompt
}

test "simscan's words excuse no other field, no other server and no stranger" {
  line = each(
    "by simscan 1.4.0 ppid: 1, pid: 2, t: 0.1s Date: 5 Jan 2027 01:00 +0000",
    "by simscan 1.4.0 ppid: 1 scanners: attach: 1.4.0 subject: 1; 5 Jan 2027 01:00 +0000",
    "by simscan 1.4.0 ppid: 1 scanners: attach: 1.4.0 Spam: no",
    "by simscan 1.4.0 ppid: 1; 5 Jan 2027 10:00 +0000 spam: no",
    "by simscan 1.4.0 ppid: 1 Received: by mx.ours.example",
    "by simscan 1.4.0 ppid: 1, pid: 2 (93.184.216.66)",
    "by mx.ours.example spam: no",
    "from localhost by simscan 1.4.0 ppid: 1",
  )
  expect border([forged, line, mailbox], ["ours.example"]) == 2
}

test "a message that left and came back is verified only from its return" {
  left = "from pc ([10.0.0.9]) by mx.ours.example"
  list = "from mx.ours.example (mx.ours.example [198.51.100.2]) by out.theirs.example"
  expect border([left, list, gateway, mailbox], ["ours.example"]) == 2
}

test "a stranger's address breaks the chain, however it's written" {
  from = each(
    "from box.ours.example (unknown[93.184.216.66])",
    "from box.ours.example(mailfrom:a@b.example ip:93.184.216.66)",
    "from box.ours.example(mailfrom:a@box.ours.example ip:93.184.216.66)",
    "from box.ours.example a b (unknown [93.184.216.66])",
    "from localhost;x (93.184.216.66)",
    "from localhost by box.ours.example (unknown [93.184.216.66])",
    "from a ([10.0.0.1]) b (unknown [93.184.216.66])",
    "from a (box.ours.example [93.184.216.66]) b (unknown [93.184.216.66])",
    "from box.ours.example (HELO a) (93.184.216.66)",
    "(from 93.184.216.66)",
  )
  lines = [forged, "{from} by mx.ours.example"].map(line => "{line}; 5 Jan 2027 10:00 +0000")
  expect border(lines, ["ours.example"]) == 1
}

test "a greeting doesn't vouch beside an address that can't be read" {
  greeting = each("localhost", "box.ours.example", "[10.0.0.1]", "[127.0.0.1]")
  note =
    each("(unknown [93.184.x.x])", "(093.184.216.066)", "(redacted) (TLS) (Client CN 10.0.0.1)")
  for from in [
    "{greeting} {note}",
    "localhost (HELO a) (redacted)",
    "box.ours.example (HELO a) (redacted)",
  ] {
    expect border([forged, "from {from} by mx.ours.example"], ["ours.example"]) == 1
  }
}

test "a receiver's own public address and version don't break the chain" {
  exchange = "from mx (10.0.0.2) by box (198.51.100.3) with Microsoft SMTP Server id 14.3.123.3"
  expect border([theirs, gateway, exchange], ["ours.example"]) == 1
}

test "no greeting gets a stranger's line verified, in any server's style" (picks: List<u8>) {
  for address in ["93.184.216.66", "8.17.1.9", "2606:2800:220::66"] {
    for clause in from_clauses(hostile_greeting(picks), address) {
      line = "{clause} by mx.ours.example (10.0.0.2); 5 Jan 2027 10:00 +0000"
      expect 1 <= border([forged, line, mailbox], ["ours.example"]) <= 2
    }
  }
}

test "no greeting changes the name or the time of a verified hop" (picks: List<u8>) {
  for clause in from_clauses(hostile_greeting(picks), "93.184.216.66") {
    pasted = "Received: {clause} by mx.ours.example; 5 Jan 2027 00:00 +0000"
    journey = ours(pasted)
    for hop in journey.hops[journey.border..] {
      expect hop.label() == "mx.ours.example" and hop.time.instant() == midnight
    }
  }
}

test "what a sender puts after the gateway's name can't invent a delay between our servers" {
  ending = each(
    "; 5 Jan 2027 10:00 +0000\nX+A: ; 5 Jan 2027 01:00 +0000",
    "; 5 Jan 2027 10:00 GMT\n+09:00",
    `; 5 Jan 2027 10:00 +0000 (envelope-from ");5 Jan 2027 01:00 +0000("@evil.example)`,
  )
  pasted = "Received: from mx (10.0.0.2) by box.ours.example; 5 Jan 2027 10:00 +0000\n"
    + "Received: from a (unknown [93.184.216.66]) by mx.ours.example{ending}"
  report = write_report(ours(pasted))
  expect not report.contains("after it reached your servers")
}

// Each of these tries to close what the server opened, and then to write a clause or a time.
fn hostile_ending(picks: [u8]) -> Text {
  pieces = [") by fake ", "] by fake ", ") id 666 ", ")", "(", "; 5 Jan 2027 01:00 +0000", "+09:00"]
  jumble(pieces, picks)
}

test "no envelope or first header changes the name, the id or the time of a verified hop" (
  picks: List<u8>,
) {
  hostile = hostile_ending(picks)

  // A greeting can open a comment for the ending to close, with the receiver's words inside it.
  greeting = each("a", "a (b) by fake (", "a (b) by fake; 5 Jan 2027 01:00 +0000 (")
  (address, time) = ("\"{hostile}\"@evil.example", "5 Jan 2027 00:00 GMT")
  for ending in [
    "(envelope-from <{address}>) id 7; {time}",
    "id 7 for <{address}>; {time}",
    "id 7; {time} (envelope-from {address})",
    "id 7; {time}\n{hostile}",
    "id 7; {time}\n\t{hostile}",
    "id 7; {time}\nX+A: {hostile}",
  ] {
    pasted = "Received: from {greeting} (unknown [93.184.216.66]) by mx.ours.example {ending}"
    journey = journey_of(pasted, ["ours.example", "fake"])
    if greeting == "a" and picks.is_empty() { expect journey.border == 0 }
    for hop in journey.hops[journey.border..] {
      expect (hop.label(), hop.queue_id) == ("mx.ours.example", "7")
      expect (hop.time.instant() else midnight) == midnight
    }
  }
}

test "a private or marked address vouches, in any server's style" {
  for clause in from_clauses("mx.ours.example", each("10.0.0.2", "198.51.100.2", "fd00::2")) {
    expect border([gateway, "{clause} by box"], ["ours.example", "198.51.100.0/24"]) == 0
  }
}

test "a line that runs into another field isn't verified, and nor is any before it" {
  run_on = "from localhost by box.ours.example; 5 Jan 2027 01:00 +0000 Received: by mx"
  expect border([gateway, run_on, mailbox], ["ours.example"]) == 2
}

test "trust doesn't reach across a Received line that was left out" {
  hidden = "\nX-Spam: no{each("\n ", " ")}Received: {gateway}"
  expect border([forged, mailbox + hidden, mailbox], ["ours.example"]) == 1
  expect border([gateway + hidden, mailbox], ["ours.example"]) == 0
}

test "a forged line isn't verified for being the top one that was read" {
  pasted = "Delivered-To: me Received: {gateway}{each("\n", "\n\n")}Received: {forged}"
  expect ours(pasted).border == 1
}

test "a gateway's line that has run into another field is noticed, however it's spelled" {
  start = each(" RECEIVED: FROM ", " Received:\n from ", " --Received: from ", "\nReceived : from ")
  hidden = "\nX-Spam: no{start}{gateway.trim_prefix("from ")}"
  expect border([forged, mailbox + hidden], ["ours.example"]) == 1
}

test "trust begins at a service's entrance, once that service is chosen" {
  expect border(microsoft_lines, []) == 5 and border(microsoft_lines, [google]) == 5
  expect border(microsoft_lines, [microsoft]) == 1
  expect border(google_lines, [microsoft]) == 3
  expect border(google_lines, [google]) == 1 and border(google_lines, [google, "google.com"]) == 1
}

test "another customer's hops are unverified while the service is chosen, whatever is marked" {
  wide: List<Text> = ["outlook.com", "2603:1080::/25"]
  expect border(from_another_customer("2603:10a6:99::1"), [microsoft]) == 1
  expect border(from_another_customer("2603:10a6:99::1"), wide + [microsoft]) == 1
  expect border(from_another_customer("40.107.22.50"), [microsoft, "40.107.22.50"]) == 1
  expect border(from_another_customer("2603:10a6:99::1"), wide) == 0
}

test "an entrance doesn't vouch for its own service, however the line names it" {
  from = each(
    "from a.outlook.com (filter.ours.example [40.107.22.50])",
    "from [IPv6:2603:10a6::1] (filter.ours.example [40.107.22.50])",
    "from filter.ours.example ([40.107.22.50] helo=a.office365.com)",
    "from filter.ours.example (a.outlook.com. [40.107.22.50])",
    "from a.outlook.com (HELO filter.ours.example) (40.107.22.50)",
    "from filter.ours.example (2603:10a6::1)",
    "from filter.ours.example (40.107.22.50) a (2603:10a6::1)",
    "from filter.ours.example (40.107.22.50) a (a.outlook.com [40.107.22.50])",
  )
  marks: List<Text> = ["ours.example", "outlook.com", "0.0.0.0/0", "::/0"]
  expect border([forged, microsoft_entrance(from)], marks + [microsoft]) == 1
  expect border([forged, "{from} by mx.google.com"], marks + [microsoft, google]) == 0
}

test "an entrance vouches for our filter once its address is marked, even a private one" {
  address = each("93.184.216.34", "10.0.0.4")
  expect border(through_our_filter(address), [microsoft, "ours.example"]) == 1
  expect border(through_our_filter(address), [microsoft, "ours.example", address]) == 0
  for from in from_clauses(each("filter", "[{address}]"), address) {
    expect border([gateway, microsoft_entrance(from)], [microsoft, "ours.example"]) == 1
    expect border([gateway, microsoft_entrance(from)], [microsoft, "ours.example", address]) == 0
  }
}

test "an entrance vouches for an address that it looked up as ours" {
  entrance = "from filter (filter.ours.example. [93.184.216.34]) by mx.google.com"
  expect border([gateway, entrance], [google, "ours.example"]) == 0
}

test "an entrance doesn't vouch on a greeting, or with no sender" {
  from = each(
    "",
    "from localhost",
    "from filter.ours.example",
    "from [93.184.216.34]",
    "from [93.184.216.34] (redacted)",
    "from a (93.184.216.34) (10.0.0.66)",
  )
  expect border([forged, "{from} by mx.google.com"], [google, "ours.example", "93.184.216.34"]) == 1
}

test "a service's addresses and names don't vouch in our filter's line" {
  customer = "eur05.outbound.protection.outlook.com"
  var lines = through_our_filter("93.184.216.34")
  lines[0] = "from {customer} ({customer} [IPv6:2603:10a6:99::1]) by filter.ours.example"
  lines.insert(0, "by s2.prod.outlook.com with mapi; 08:02:00")
  expect border(lines, [microsoft, "ours.example", "93.184.216.34"]) == 1
}

test "our own server vouches for a service only once that address is marked" {
  (lines, name, address) = each(
    (microsoft_lines, "mb2.prod.outlook.com", "2603:10a6:20b::14"),
    (google_lines, "a.google.com", "2002:a05:7300::1"),
  )
  behind = lines + ["from {name} ({name} [IPv6:{address}]) by box.ours.example; 17:04:12"]
  expect border(behind, [microsoft, google, "ours.example"]) == lines.size
  expect border(behind, [microsoft, google, "ours.example", address]) == 1
}

test "an inner hop vouches for its own service's range and private addresses, and no others" {
  (address, expected) = each(
    ("2603:1080::17", 1),
    ("2603:10ff::17", 1),
    ("10.5.0.17", 1),
    ("2603:107f::17", 3),
    ("2603:1100::17", 3),
    ("2002:a05::17", 3),
  )
  var lines = microsoft_lines
  lines[3] = lines[3].replace("2603:10b6:10::17", address)
  expect border(lines, [microsoft]) == expected and border(lines, [microsoft, google]) == expected
  expect border(lines, [microsoft, address]) == 1
}

test "Google's addresses still vouch as private ones in mail that no choice bears on" {
  expect border(google_lines, ["google.com"]) == 0
  expect border(google_lines, ["google.com", microsoft]) == 0
}

test "the choice makes no greeting or looked-up name vouch in an inner hop's line" {
  (from, expected) = each(
    ("from a.outlook.com", 1),
    ("from a.outlook.com (a.outlook.com [93.184.216.66])", 1),
    ("from [IPv6:2603:10a6::1]", 1),
    ("from [IPv6:2603:10a6::1] (unknown [93.184.x.x])", 1),
    ("from [IPv6:2603:10a6::1] (2603:10a6::1)", 0),
    ("from localhost", 0),
  )
  lines: List<Text> = ["by a.outlook.com", "{from} by b.outlook.com (2603:10a6::2)"]
  expect border(lines, [microsoft]) == expected
}

test "a line with a megabyte of a service's addresses is judged in time" {
  line = "from {"2603:1080::1 ".repeat(75_000)}by b.outlook.com"
  expect border(["by a.outlook.com", line], [microsoft]) == 0
}

test "a hop is a service's by what the ladder calls it, and not by the address beside that" {
  expect border(["by mx.theirs.example (2603:10a6::1)"], [microsoft]) == 1
  expect border(["by [IPv6:2603:10a6::1]"], [microsoft]) == 0
}

test "a service's line that runs on, reads two ways or is below one left out stops trust" {
  (index, ending) = each(
    (2, " Subject: hi"),
    (2, "; 5 Jan 2027 10:00 GMT +0900"),
    (3, "\nX-Spam: no Received: by a.outlook.com"),
  )
  var lines = microsoft_lines
  lines[index] += ending
  expect border(lines, [microsoft]) == 3
}

test "no greeting gets a line before an entrance verified, whatever of the service's it borrows" (
  picks: List<u8>,
) {
  (service, entrance, inner, own_address) = each(
    (microsoft, "in1.mail.protection.outlook.com", "mb1.prod.outlook.com", "2603:10a6::1"),
    (google, "mx.google.com", "mail-f41.google.com", "2002:a05::1"),
  )
  greeting =
    hostile_greeting(picks).replace("box.ours.example", inner).replace("10.0.0.1", own_address)
  inside = "from {inner} ({own_address}) by {inner}"
  for address in ["93.184.216.66", "10.0.0.66", own_address] {
    for clause in from_clauses(greeting, address) {
      line = "{clause} by {entrance}; 5 Jan 2027 10:00 +0000"
      expect 1 <= border([inside, line, inside], [service]) <= 2
    }
  }
}

// The model knows each name and address by these tables, and not by reading it. An empty service or
// domain is none.
table Name        | host: Str                         | domain: Str    | service: Str | is_entrance: Bool {
  stranger        | "out.theirs.example"              | ""             | ""           | false
  filter          | "filter.ours.example"             | "ours.example" | ""           | false
  microsoft_inner | "mb1.prod.outlook.com"            | "outlook.com"  | microsoft    | false
  microsoft_door  | "in1.mail.protection.outlook.com" | "outlook.com"  | microsoft    | true
  google_inner    | "mail-f41.google.com"             | "google.com"   | google       | false
  google_door     | "mx.google.com"                   | "google.com"   | google       | true
}

table Address | written: Str    | service: Str | is_private: Bool {
  outside     | "93.184.216.34" | ""           | false
  inside      | "10.0.0.4"      | ""           | true
  microsofts  | "2603:10a6::1"  | microsoft    | false
  googles     | "2002:a05::1"   | google       | true
}

type Caller { greeting: Name, address: Address?, lookup: Name }
type Receipt { server: Name, caller: Caller? }

fn Receipt.line(self) -> Text {
  caller = @caller else return "by {@server.host}"
  note = caller.address.map(it => " ({caller.lookup.host} [{it.written}])") else ""
  "from {caller.greeting.host}{note} by {@server.host}"
}

fn Receipt.vouches(self, typed: List<Text>) -> Bool {
  service = @server.service
  is_hosted = typed.has(service)
  is_entrance = is_hosted and @server.is_entrance
  caller = @caller else return not is_entrance
  address = caller.address else return not is_entrance and typed.has(caller.greeting.domain)
  is_mine = typed.has(address.written) or typed.has(caller.lookup.domain)
  if is_entrance {
    return is_mine
      and not [caller.greeting.service, caller.lookup.service, address.service].has(service)
  }

  if is_mine or (is_hosted and address.service == service) { return true }
  address.is_private and not (address == :googles and (is_hosted or typed.has(google)))
}

test "the border is where a plain model puts it, for any choice and marks" (
  receipts: [Receipt; 4],
  is_typed: [Bool; 9],
) {
  entries: List<Text> = [microsoft, google, "ours.example", "outlook.com", "google.com"]
  var typed = List<Text>()
  for i, entry in entries + Address.all.map(it => Text(it.written)) {
    if is_typed[i] { typed.push(entry) }
  }

  for size in 1..=receipts.size {
    var expected = size
    for i, receipt in reverse receipts[..size] {
      if typed.has(receipt.server.service) or typed.has(receipt.server.domain) { expected = i }
      if not receipt.vouches(typed) { break }
    }

    expect border(receipts[..size].map(receipt => receipt.line()), typed) == expected
  }
}
