import ../samples { Sample }
import ./fixtures { from_clauses, hostile_greeting, journey_of, jumble, ours, pick, three_hops }
import ./report { write_report }
import ./sender_wording { sender_as_seen }
import ./verdict { judge }

// This is midnight UTC on 5 January 2027.
const midnight = 1_799_107_200

type QuarterHours = Int where -48 <= it <= 56
type Stop { seconds: u16?, zone: QuarterHours, is_folded: Bool }
type Margin = bare | indented | quoted
type LineEnd = unix | windows | double

test "the invoice's waits are measured across four time zones" {
  journey = read_journey(Sample.invoice.headers, [])
  expect journey.waits.map(wait => wait.seconds) == [3, 2, 32_492, -128, 135]
  expect journey.overall == 32_504
  expect journey.date_wait?.seconds == 6
  expect journey.origin.subject == "Invoice 2041 for €8,450, due today"
}

expect read_journey("Received: by a\nSubject: =?utf-8?Q?one=0D=0Atwo?=", []).origin.subject
  == "one two"

test "the first Message-ID is given as it was written" {
  (fields, id) = each(
    ("Message-Id: <1@a>\nReceived: by b\nMessage-ID: <2@a>", "<1@a>"),
    ("Received: by b\nX-Message-ID: <1@a>\nMESSAGE-ID:\n <Two@A>", "<Two@A>"),
    ("Received: by b\nMessage-ID: =?utf-8?Q?1?=", "=?utf-8?Q?1?="),
    ("Received: by b\nMessage-ID: <1\u{202e}@a>", "<1\u{fffd}@a>"),
    ("Received: by b\nFrom: a\n\nMessage-ID: <1@a>", ""),
  )
  expect read_journey(fields, []).origin.message_id == id
}

// Writes the time by hand, so that it shares nothing with the code that reads it.
fn Stop.lines(self, name: Str) -> List<Text> {
  seconds = @seconds else return ["Received: by {name}"]
  local = 5 * 86_400 + Int(seconds) + @zone * 900
  time = [local / 3600 % 24, local / 60 % 60, local % 60].map(it => it.zero_pad(2)).join(":")
  sign = if @zone < 0 { "-" } else { "+" }
  zone = (@zone.abs() / 4 * 100 + @zone.abs() % 4 * 15).zero_pad(4)
  written = "{local / 86_400} Jan 2027 {time} {sign}{zone}"
  if @is_folded {
    ["Received: by {name};", "\t{written}"]
  } else {
    ["Received: by {name}; {written}"]
  }
}

fn headers_for(stops: [Stop]) -> List<Text> {
  var lines = List<Text>()
  for i, stop in reverse stops {
    lines += stop.lines("s{i}")
    lines.push("X-Received: by x; 1 Jan 2020 00:00 +0000")
  }

  lines + ["Date: 2 Jan 2020 00:00 +0000"]
}

test "each hop reads back in order with its own time, in any zone and any style of paste" (
  stops: List<Stop>,
  margin: Margin,
  line_end: LineEnd,
  ticket_ends: List<LineEnd>,
) {
  lines = headers_for(stops).map(line => "{["", "    ", "> > "][Int(margin)]}{line}")
  ends = ["\n", "\r\n", "\n\n"]
  ticket = ticket_ends.map(end => "Please help.{ends[Int(end)]}").join("")
  journey = read_journey("{ticket}\n{lines.join(ends[Int(line_end)])}\n\n{ticket}", [])
  expect journey.hops.map(hop => hop.label()) == List.filled_by(stops.size, i => "s{i}")
  expect journey.hops.map(hop => hop.time.instant().map(instant => instant - midnight))
    == stops.map(stop => stop.seconds.map(seconds => Int(seconds)))
  expect journey.stray_lines.is_empty() and journey.hops.all(hop => hop.flaw is none)
}

test "where line breaks are lost, each hop is read or owned up to, and none has another's time" (
  stops: List<Stop>,
  picks: List<u8>,
) {
  var pasted = ""
  for i, line in headers_for(stops) {
    pasted += line + pick(["\n", " ", "\n "], picks.get(i) else 0)
  }

  journey = read_journey(pasted, [])
  expect journey.hops.size + journey.stray_lines.size == stops.size
  for hop in journey.hops {
    stop = stops[hop.label().trim_prefix("s").to_int() else panic("no stop has this name")]
    expect hop.time.instant().map(it => it - midnight) == stop.seconds.map(it => Int(it))
  }
}

test "no greeting changes the name or the time of a verified hop" (picks: List<u8>) {
  for clause in from_clauses(hostile_greeting(picks), "93.184.216.66") {
    pasted = "Received: {clause} by mx.ours.example; 5 Jan 2027 00:00 +0000"
    journey = ours(pasted)
    for hop in journey.hops[journey.border..] {
      expect hop.label() == "mx.ours.example" and hop.time.instant() == midnight
    }
  }
}

test "a paste that's cut short anywhere still gives a report of each hop" {
  headers = Sample.forgery.headers
  for size in 0..=headers.size {
    journey = journey_of(headers[..size], ["harborline.example"])
    has_servers_line = headers[..size].contains("Received: from")
    expect journey.hops.size
      == if has_servers_line { headers[..size].count("Received:") } else { 0 }
    expect journey.hops.size - journey.border <= 2
    expect write_report(journey).contains("\n{journey.hops.size}. ") == (journey.hops.size > 0)
  }
}

test "however a paste is mangled, its report lists each Received line or counts it above the hops" (
  stops: List<Stop>,
  picks: List<u8>,
) {
  var pasted = ""
  for i, line in headers_for(stops) {
    pasted += line + pick(["\n", "\n", "\n\n", " ", "\n "], picks.get(i) else 0)
  }

  // The verdict takes the first two lines, and may give the number too.
  var listed = 0, left_out = 0
  for line in write_report(read_journey(pasted, [])).lines()[2..] {
    if line.starts_with("{listed + 1}. ") { listed += 1 }
    if line.words_n(3) is [count, "Received", _] {
      left_out += count.to_int() else panic("the warning has no number")
      expect listed == 0 and left_out > 0
    }
  }

  expect listed + left_out == stops.size
}

test "what a sender puts after the gateway's name can't invent a delay between our servers" {
  ending = each(
    "; 5 Jan 2027 10:00 +0000\nX+A: ; 5 Jan 2027 01:00 +0000",
    "; 5 Jan 2027 10:00 GMT\n+09:00",
    `; 5 Jan 2027 10:00 +0000 (envelope-from ");5 Jan 2027 01:00 +0000("@evil.example)`,
  )
  pasted = "Received: from mx (10.0.0.2) by box.ours.example; 5 Jan 2027 10:00 +0000\n"
    + "Received: from a (unknown [93.184.216.66]) by mx.ours.example{ending}"
  report = write_report(ours(pasted))
  expect not report.contains("after it reached your servers")
}

// Each of these tries to close what the server opened, and then to write a clause or a time.
fn hostile_ending(picks: [u8]) -> Text {
  pieces = [") by fake ", "] by fake ", ") id 666 ", ")", "(", "; 5 Jan 2027 01:00 +0000", "+09:00"]
  jumble(pieces, picks)
}

test "no envelope or first header changes the name, the id or the time of a verified hop" (
  picks: List<u8>,
) {
  hostile = hostile_ending(picks)

  // A greeting can open a comment for the ending to close, with the receiver's words inside it.
  greeting = each("a", "a (b) by fake (", "a (b) by fake; 5 Jan 2027 01:00 +0000 (")
  (address, time) = ("\"{hostile}\"@evil.example", "5 Jan 2027 00:00 GMT")
  for ending in [
    "(envelope-from <{address}>) id 7; {time}",
    "id 7 for <{address}>; {time}",
    "id 7; {time} (envelope-from {address})",
    "id 7; {time}\n{hostile}",
    "id 7; {time}\n\t{hostile}",
    "id 7; {time}\nX+A: {hostile}",
  ] {
    pasted = "Received: from {greeting} (unknown [93.184.216.66]) by mx.ours.example {ending}"
    journey = journey_of(pasted, ["ours.example", "fake"])
    if greeting == "a" and picks.is_empty() { expect journey.border == 0 }
    for hop in journey.hops[journey.border..] {
      expect (hop.label(), hop.queue_id) == ("mx.ours.example", "7")
      expect (hop.time.instant() else midnight) == midnight
    }
  }
}

test "no header can break a line of the report, or turn one around" {
  (raw, encoded) =
    each(("\r", "0B"), ("\u{85}", "C2=85"), ("\u{2028}", "E2=80=A8"), ("\u{202e}", "E2=80=AE"))
  pasted = "Received: from x{raw}x by b{raw}b\n id 7{raw}7\nReceived: by a\nFrom: a{raw}a\n"
    + "Subject: =?utf-8?Q?a={encoded}a?="
  report = write_report(read_journey(pasted, [])).replace("\u{fffd}", "")
  expect report.bytes.all(byte => byte is '\n' | ' '..='~')
}

expect read_journey("Received: by a\nSubject: \u{200f}a\té", []).origin.subject == "a é"

test "Sendmail's version doesn't leave our gateway shaded" {
  var lines = three_hops("09:59:58", "10:00:00", "10:00:02").lines().map(line => Text(line))
  lines[0] = "Received: (from root@localhost) by box.ours.example (8.17.1.9/8.17.1.9/Submit) id 2; "
    + "5 Jan 2027 10:00:02 +0000"
  journey = ours(lines.join("\n"))
  verified = journey.hops[journey.border..]
  expect verified.map(hop => hop.label()) == ["mx.ours.example", "box.ours.example"]
  expect verified.map(hop => sender_as_seen(hop))
    == ["out.sender.example (93.184.216.34)", "a program on the same machine"]
}

test "a simscan line doesn't leave our gateway shaded" {
  (ending, seconds) = each(("", none), ("; 5 Jan 2027 10:00:01 +0000", some(36_001)))
  scan = "Received: by simscan 1.4.0 ppid: 1234, pid: 1235, t: 0.1234s "
    + "scanners: attach: 1.4.0 clamav: 0.103.8/m:62{ending}"
  pasted = three_hops("09:59:58", "10:00:00", "10:00:02")
    .replace("Received: from out", "{scan}\nReceived: from out")
  journey = ours(pasted)
  expect (journey.hops.size, journey.border) == (4, 1)
  expect journey.hops.all(hop => hop.flaw is none)
  expect journey.hops[2].time.instant().map(instant => instant - midnight) == seconds
  expect judge(journey).outcome == :prompt
}
