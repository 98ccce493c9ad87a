import ./fixtures { google, google_lines, journey_of, microsoft, microsoft_lines, paste_of }

fn numbered_lines(report: Str) -> List<Text> {
  report.lines().filter(line => line.bytes is ['1'..='9', ..]).map(line => Text(line))
}

test "the report names a chosen service, and has the ids that it can trace" {
  pasted = "{paste_of(microsoft_lines)}\nMessage-ID: <77@sender.example>"
  report = write_report(journey_of(pasted, [microsoft]))
  expect report.contains("Message-ID: <77@sender.example> [unverified]")
  expect report.contains("It came from 93.184.216.34.") and not report.contains("15.20.7135.25")
  expect numbered_lines(report) == [
    "1. out.sender.example, 5 Jan 2027 08:02:07 UTC, id 4T6aaa [unverified]",
    "2. in1.mail.protection.outlook.com (Microsoft 365), 5 Jan 2027 17:04:07 UTC",
    "3. ca1.outlook.office365.com (Microsoft 365), 5 Jan 2027 17:04:08 UTC",
    "4. mb1.prod.outlook.com (Microsoft 365), 5 Jan 2027 17:04:09 UTC",
    "5. mb2.prod.outlook.com (Microsoft 365), 5 Jan 2027 17:04:11 UTC",
  ]
  expect not write_report(journey_of(pasted, [google])).contains("Microsoft 365")
}

test "the report says that a service's unverified hop only claims to be its" {
  report = write_report(journey_of(paste_of(google_lines), [google]))
  expect numbered_lines(report)[0]
    == "1. mail-f41.google.com (Claims to be Google Workspace), 5 Jan 2027 10:00:00 UTC, "
      + "id a1 [unverified]"
}
