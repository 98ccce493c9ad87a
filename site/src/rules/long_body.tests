import ../samples { Sample }
import ./journey { read_journey }

test "dropping a long body leaves the journey as it was" {
  headers = each(Sample.all).headers.replace("\n", each("\n", "\r\n"))
  kept = without_long_body("{headers}\n{"body\n".repeat(10_000)}")
  expect not kept.contains("body")
  expect read_journey(kept, []) == read_journey(headers, [])
}

test "dropping a long body leaves the journey as it was, wherever a blank line falls" {
  lines = Sample.invoice.headers.lines()
  at = each(0..lines.size)
  pasted =
    "{lines[..at].join("\n")}\n\n{lines[at..].join("\n")}\n\n{"{"QUJD".repeat(19)}\n".repeat(700)}"
  expect read_journey(without_long_body(pasted), []) == read_journey(pasted, [])
}

test "a long message that forwards another still warns of the lines that were left out" {
  pasted = "Received: by desk\nFrom: me\n\n{Sample.invoice.headers}\n{"body\n".repeat(10_000)}"
  kept = without_long_body(pasted)
  expect kept.contains(Sample.invoice.headers.trim()) and kept.size < 5000
  expect read_journey(kept, []).stray_lines.size == 6
}
