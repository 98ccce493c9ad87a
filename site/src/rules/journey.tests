import ../samples { Sample }

test "the invoice's waits are measured across four time zones" {
  journey = read_journey(Sample.invoice.headers, [])
  expect journey.waits.map(wait => wait.seconds) == [3, 2, 32_492, -128, 135]
  expect journey.overall == 32_504
  expect journey.head_start?.seconds == 6
  expect journey.origin.subject == "Invoice 2041 for €8,450, due today"
}

expect read_journey("Received: by a\nSubject: =?utf-8?Q?one=0D=0Atwo?=", []).origin.subject
  == "one two"
