// The pastes and helpers that several files of tests share. Those that drive the page are in
// ../page_steps.tests.
import ./fields { Field }
import ./headers { Headers, read_headers }
import ./hop { Hop, read_hops }
import ./journey { Journey, read_journey }
import ./marks { Mark, read_mark }
import ./verdict { judge }

pub const microsoft = "Microsoft 365"
pub const google = "Google Workspace"

// Takes her servers as she would type them.
pub fn marks_of(typed: List<Text>) -> List<Mark> { typed.filter_map(entry => read_mark(entry)) }

pub fn journey_of(pasted: Str, typed: List<Text>) -> Journey {
  read_journey(pasted, marks_of(typed))
}

pub fn ours(pasted: Str) -> Journey { journey_of(pasted, ["ours.example"]) }

// Turns any generated number into one of the choices.
pub fn pick(choices: [Str], number: u8) -> Text { choices[Int(number) % choices.size] }

pub fn jumble(pieces: [Str], picks: [u8]) -> Text {
  picks.map(number => pick(pieces, number)).join("")
}

// These are in the order of the journey, and the second of each is the service's entrance.
pub const microsoft_lines: List<Text> = [
  "from pc ([192.168.1.5]) by out.sender.example with ESMTP id 4T6aaa; 08:02:07",
  "from out.sender.example (93.184.216.34) by in1.mail.protection.outlook.com (10.167.8.203); 17:04:07",
  "from in1.prod.outlook.com (2603:10b6:10:cafe::5d) by ca1.outlook.office365.com (2603:10b6:10::17); 17:04:08",
  "from ca1.prod.exchangelabs.com (2603:10b6:10::17) by mb1.prod.outlook.com (2603:10a6:20b::13) with Microsoft SMTP Server id 15.20.7135.25; 17:04:09",
  "from mb1.prod.outlook.com (2603:10a6:20b::13) by mb2.prod.outlook.com with HTTPS; 17:04:11",
]

pub const google_lines: List<Text> = [
  "by mail-f41.google.com with SMTP id a1; 10:00:00",
  "from mail-f41.google.com (mail-f41.google.com. [209.85.220.41]) by mx.google.com; 10:00:02",
  "by 2002:a05:7300::1 with SMTP id m4csp1; 10:40:00",
]

// These follow `microsoft_lines`, two and a half hours later.
pub const later_microsoft_lines: List<Text> = [
  "from mb2.prod.outlook.com (2603:10a6:20b::14) by mb3.prod.outlook.com; 19:34:11",
  "from mb3.prod.outlook.com (2603:10a6:20b::15) by mb4.prod.outlook.com; 19:34:11",
  "from mb4.prod.outlook.com (2603:10a6:20b::16) by mb5.prod.outlook.com; 19:34:11",
]

pub fn from_another_customer(address: Str) -> List<Text> {
  var lines = microsoft_lines
  lines[0] = "from s1.prod.outlook.com ([fe80::1]) by s2.prod.outlook.com with mapi; 08:02:07"
  lines[1] = microsoft_entrance("from eur05.outbound.protection.outlook.com ({address})")
  lines
}

pub fn through_our_filter(address: Str) -> List<Text> {
  var lines = microsoft_lines
  lines[0] = lines[0].replace("out.sender.example", "filter.ours.example")
  lines[1] = microsoft_entrance("from filter.ours.example ({address})")
  lines
}

pub fn microsoft_entrance(from: Str) -> Text {
  "{from} by in1.mail.protection.outlook.com (10.167.8.203); 17:04:07"
}

// Takes lines in the order of the journey, each of which ends in a bare time.
pub fn paste_of(lines: List<Text>) -> Text {
  fields = lines.reversed().map(line => {
    (clauses, some(time)) = line.cut_last(' ') else panic("the line has no time")
    "Received: {clauses} {in_full(time)}\n"
  })

  "{fields.join("")}From: billing@sender.example"
}

// Takes the values of Received fields in the order of the journey.
pub fn hops_from(values: List<Text>) -> List<Hop> {
  read_hops(read_headers(values.reversed().map(value => "Received: {value}").join("\n")))
}

// Reads one Received field's value just as it's given, even if it isn't like a server's.
pub fn hop_of(value: Str) -> Hop {
  field = Field { name: "received", value, first_line: 1, last_line: 1 }
  read_hops(Headers { fields: [field], stray_lines: [] })[0]
}

// A message goes from its sender's server to our gateway, and then to our mailbox. The times are in
// that order, and a bare one is on 5 January 2027 in UTC.
pub fn three_hops(submitted: Str, accepted: Str, delivered: Str) -> Text {
  """
    Received: from mx.ours.example (mx.ours.example [10.0.0.4]) by box.ours.example; {in_full(delivered)}
    Received: from out.sender.example (out.sender.example [93.184.216.34]) by mx.ours.example; {in_full(accepted)}
    Received: from pc ([192.168.1.5]) by out.sender.example; {in_full(submitted)}
    From: a@sender.example
    """
}

// With ours.example marked, this has no delay, and two of its three hops are verified.
pub const prompt_paste = three_hops("10:00:00", "10:00:01", "10:00:02")

// Adding this date to `prompt_paste` gives this headline.
pub const early_date = "Date: 5 Jan 2027 01:00:00 +0000"
pub const late_headline = "It waited 9h between the sender and out.sender.example."

// Returns the headline, how many hops are verified, and how many lines were left out.
pub fn findings(pasted: Str) -> (Text, Text, Int) {
  journey = ours(pasted)
  verified = "{journey.verified_count()} of {journey.hops.size}"
  (judge(journey).headline, verified, journey.stray_lines.size)
}

pub fn fields_in(pasted: Str) -> List<Text> {
  read_headers(pasted).fields.map(f => "{f.first_line}-{f.last_line} {f.name}={f.value}")
}

pub fn after_top_line(added: Str) -> Text { prompt_paste.replace_first("\n", "\n{added}\n") }

pub fn in_full(time: Str) -> Text {
  if time.has(' ') { time } else { "5 Jan 2027 {time} +0000" }
}

// These are the ways in which servers record a sender whose address has no name of ours.
pub fn from_clauses(greeting: Str, address: Str) -> List<Text> {
  [
    "from {greeting} (unknown [{address}])",
    "from {greeting} (vps.theirs.example[{address}])",
    "from {greeting} ([{address}])",
    "from {greeting} ({address})",
    "from {greeting} [{address}]",
    "from {greeting}(mailfrom:a@box.ours.example ip:{address})",
    "from [{address}] (helo={greeting})",
    "from vps.theirs.example ([{address}]:4021 helo={greeting})",
    "from unknown (HELO {greeting}) ({address})",
  ]
}

// Builds a greeting from the pieces that a forger would try.
pub fn hostile_greeting(picks: [u8]) -> Text {
  pieces = [
    "box.ours.example",
    "localhost",
    " ",
    " ",
    "(",
    ")",
    "[",
    "]",
    ";",
    " by ",
    " from ",
    " id ",
    "@",
    " a b ",
    "10.0.0.1",
    " ([10.0.0.1])",
    " (box.ours.example",
    " (HELO a)",
    " helo=",
    "é",
    " (box.ours.example [93.184.216.66])",
    " (bank.example [198.51.100.7])",
    " by box.ours.example",
    "; 5 Jan 2027 01:00 +0000",
    " Received: ",
    " Date: ",
    "(from root@localhost)",
    " by box.ours.example (8.17.1.9/8.17.1.9/Submit)",
    "by simscan 1.4.0 ppid: 1, pid: 2, t: 0.1s scanners: clamav: ",
  ]
  jumble(pieces, picks)
}

// This is midnight UTC on 5 January 2027.
pub const midnight = 1_799_107_200

pub type QuarterHours = Int where -48 <= it <= 56

// A stop is a hop to generate. Its seconds count from `midnight`, and it may have no time.
pub data Stop { seconds: u16?, zone: QuarterHours, is_folded: Bool }

// Writes the time by hand, so that it shares nothing with the code that reads it.
fn Stop.lines(self, name: Str) -> List<Text> {
  seconds = @seconds else return ["Received: by {name}"]
  local = 5 * 86_400 + Int(seconds) + @zone * 900
  time = [local / 3600 % 24, local / 60 % 60, local % 60].map(it => it.zero_pad(2)).join(":")
  sign = if @zone < 0 { "-" } else { "+" }
  zone = (@zone.abs() / 4 * 100 + @zone.abs() % 4 * 15).zero_pad(4)
  written = "{local / 86_400} Jan 2027 {time} {sign}{zone}"
  if @is_folded {
    ["Received: by {name};", "\t{written}"]
  } else {
    ["Received: by {name}; {written}"]
  }
}

pub fn headers_for(stops: [Stop]) -> List<Text> {
  var lines = List<Text>()
  for i, stop in reverse stops {
    lines += stop.lines("s{i}")
    lines.push("X-Received: by x; 1 Jan 2020 00:00 +0000")
  }

  lines + ["Date: 2 Jan 2020 00:00 +0000"]
}
