import ../samples { Sample }
import ./fixtures { Stop, headers_for, midnight, pick }

type Margin = bare | indented | quoted
type LineEnd = unix | windows | double

test "the invoice's waits are measured across four time zones" {
  journey = read_journey(Sample.invoice.headers, [])
  expect journey.waits.map(wait => wait.seconds) == [3, 2, 32_492, -128, 135]
  expect journey.overall == 32_504
  expect journey.date_wait?.seconds == 6
  expect journey.origin.subject == "Invoice 2041 for €8,450, due today"
}

expect read_journey("Received: by a\nSubject: =?utf-8?Q?one=0D=0Atwo?=", []).origin.subject
  == "one two"

test "the first Message-ID is given as it was written" {
  (fields, id) = each(
    ("Message-Id: <1@a>\nReceived: by b\nMessage-ID: <2@a>", "<1@a>"),
    ("Received: by b\nX-Message-ID: <1@a>\nMESSAGE-ID:\n <Two@A>", "<Two@A>"),
    ("Received: by b\nMessage-ID: =?utf-8?Q?1?=", "=?utf-8?Q?1?="),
    ("Received: by b\nMessage-ID: <1\u{202e}@a>", "<1\u{fffd}@a>"),
    ("Received: by b\nFrom: a\n\nMessage-ID: <1@a>", ""),
  )
  expect read_journey(fields, []).origin.message_id == id
}

test "each hop reads back in order with its own time, in any zone and any style of paste" (
  stops: List<Stop>,
  margin: Margin,
  line_end: LineEnd,
  ticket_ends: List<LineEnd>,
) {
  lines = headers_for(stops).map(line => "{["", "    ", "> > "][Int(margin)]}{line}")
  ends = ["\n", "\r\n", "\n\n"]
  ticket = ticket_ends.map(end => "Please help.{ends[Int(end)]}").join("")
  journey = read_journey("{ticket}\n{lines.join(ends[Int(line_end)])}\n\n{ticket}", [])
  expect journey.hops.map(hop => hop.label()) == List.filled_by(stops.size, i => "s{i}")
  expect journey.hops.map(hop => hop.time.instant().map(instant => instant - midnight))
    == stops.map(stop => stop.seconds.map(seconds => Int(seconds)))
  expect journey.stray_lines.is_empty() and journey.hops.all(hop => hop.flaw is none)
}

test "where line breaks are lost, each hop is read or owned up to, and none has another's time" (
  stops: List<Stop>,
  picks: List<u8>,
) {
  var pasted = ""
  for i, line in headers_for(stops) {
    pasted += line + pick(["\n", " ", "\n "], picks.get(i) else 0)
  }

  journey = read_journey(pasted, [])
  expect journey.hops.size + journey.stray_lines.size == stops.size
  for hop in journey.hops {
    stop = stops[hop.label().trim_prefix("s").to_int() else panic("no stop has this name")]
    expect hop.time.instant().map(it => it - midnight) == stop.seconds.map(it => Int(it))
  }
}

expect read_journey("Received: by a\nSubject: \u{200f}a\té", []).origin.subject == "a é"
