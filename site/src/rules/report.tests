import ../samples { Sample }
import ./fixtures {
  Stop, google, google_lines, headers_for, journey_of, microsoft, microsoft_lines, paste_of, pick,
}

fn numbered_lines(report: Str) -> List<Text> {
  report.lines().filter(line => line.bytes is ['1'..='9', ..]).map(line => Text(line))
}

test "the report names a chosen service, and has the ids that it can trace" {
  pasted = "{paste_of(microsoft_lines)}\nMessage-ID: <77@sender.example>"
  report = write_report(journey_of(pasted, [microsoft]))
  expect report.contains("Message-ID: <77@sender.example> [unverified]")
  expect report.contains("It came from 93.184.216.34.") and not report.contains("15.20.7135.25")
  expect numbered_lines(report) == [
    "1. out.sender.example, 5 Jan 2027 08:02:07 UTC, id 4T6aaa [unverified]",
    "2. in1.mail.protection.outlook.com (Microsoft 365), 5 Jan 2027 17:04:07 UTC",
    "3. ca1.outlook.office365.com (Microsoft 365), 5 Jan 2027 17:04:08 UTC",
    "4. mb1.prod.outlook.com (Microsoft 365), 5 Jan 2027 17:04:09 UTC",
    "5. mb2.prod.outlook.com (Microsoft 365), 5 Jan 2027 17:04:11 UTC",
  ]
  expect not write_report(journey_of(pasted, [google])).contains("Microsoft 365")
}

test "the report says that a service's unverified hop only claims to be its" {
  report = write_report(journey_of(paste_of(google_lines), [google]))
  expect numbered_lines(report)[0]
    == "1. mail-f41.google.com (Claims to be Google Workspace), 5 Jan 2027 10:00:00 UTC, "
      + "id a1 [unverified]"
}

test "a paste that's cut short anywhere still gives a report of each hop" {
  headers = Sample.forgery.headers
  for size in 0..=headers.size {
    journey = journey_of(headers[..size], ["harborline.example"])
    has_servers_line = headers[..size].contains("Received: from")
    expect journey.hops.size
      == if has_servers_line { headers[..size].count("Received:") } else { 0 }
    expect journey.hops.size - journey.border <= 2
    expect write_report(journey).contains("\n{journey.hops.size}. ") == (journey.hops.size > 0)
  }
}

test "however a paste is mangled, its report lists each Received line or counts it above the hops" (
  stops: List<Stop>,
  picks: List<u8>,
) {
  var pasted = ""
  for i, line in headers_for(stops) {
    pasted += line + pick(["\n", "\n", "\n\n", " ", "\n "], picks.get(i) else 0)
  }

  // The verdict takes the first two lines, and may give the number too.
  var listed = 0, left_out = 0
  for line in write_report(journey_of(pasted, [])).lines()[2..] {
    if line.starts_with("{listed + 1}. ") { listed += 1 }
    if line.words_n(3) is [count, "Received", _] {
      left_out += count.to_int() else panic("the warning has no number")
      expect listed == 0 and left_out > 0
    }
  }

  expect listed + left_out == stops.size
}

test "no header can break a line of the report, or turn one around" {
  (raw, encoded) =
    each(("\r", "0B"), ("\u{85}", "C2=85"), ("\u{2028}", "E2=80=A8"), ("\u{202e}", "E2=80=AE"))
  pasted = "Received: from x{raw}x by b{raw}b\n id 7{raw}7\nReceived: by a\nFrom: a{raw}a\n"
    + "Subject: =?utf-8?Q?a={encoded}a?="
  report = write_report(journey_of(pasted, [])).replace("\u{fffd}", "")
  expect report.bytes.all(byte => byte is '\n' | ' '..='~')
}
