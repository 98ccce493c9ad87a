import ./fixtures { after_top_line, fields_in, findings, pick }

expect fields_in("").is_empty()
expect fields_in("Hello,\nmy invoice is late.").is_empty()

test "headers are found inside a quoted reply" {
  pasted = "Note: see below\n\n> Received: from a\n> \u{a0}by b\n> To: me\n>\n> Dear: you"
  expect fields_in(pasted) == ["3-4 received=from a by b", "5-5 to=me"]
}

test "a Received line in the body or inside another field is reported, and not read" {
  pasted = "Received: by a\nSubject: Hi\n Received: by b\n\nReceived: by c"
  expect fields_in(pasted) == ["1-1 received=by a", "2-3 subject=Hi Received: by b"]
  expect read_headers(pasted).stray_lines == [3, 5]
}

test "a Received field that begins partway along a line is reported" {
  expect read_headers("Received: by c Received: from a by bReceived: (qmail)").stray_lines == [1, 1]
  expect read_headers("Received: by b\nTo: me Received: by a").stray_lines == [2]
  harmless = each("X-Received: by x", "DKIM-Signature: h=Received:from:to", "Subject: Received: 3")
  expect read_headers("Received: by a\n{harmless}").stray_lines.is_empty()
}

test "each Received field is read or reported, in any spelling" (picks: List<[u8; 6]>) {
  var pasted = "To: me"
  for it in picks {
    pasted += pick(["\n", "\n ", "\n\n", " ", "", " ---"], it[0])
      + pick(["Received", "received", "RECEIVED"], it[1])
      + pick([":", " :"], it[2])
      + pick([" ", "", "\t", "\n ", "\n"], it[3])
      + pick(["from", "FROM", "by", "By", "(qmail)"], it[4])
      + pick([" ", "\t", "\n "], it[5])
      + "mx"
  }

  headers = read_headers(pasted)
  expect headers.fields.count(it => it.is_received()) + headers.stray_lines.size == picks.size
}

test "a gateway's line inside another field is still left out" {
  pasted = after_top_line("X-Note: hi").replace("Received: from out", " Received: from out")
  expect findings(pasted) == ("The headers can't rule out a delay.", "1 of 2", 1)
}
