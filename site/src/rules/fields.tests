import ./fixtures {
  after_top_line, early_date, fields_in, findings, late_headline, ours, pick, prompt_paste,
}
import ./headers { read_headers }
import ./verdict { judge }

test "a folded field is joined, and remembers its lines" {
  pasted = "To: me\r\nRECEIVED:\r\n\tfrom a\r\n by b\r\nSubject:Hi\r\n"
  expect fields_in(pasted) == ["1-1 to=me", "2-4 received=from a by b", "5-5 subject=Hi"]
}

test "a line that lost its indent still continues its field" {
  pasted = "Received: from a by\nfe80::1; 5 Jan 2027\n10:00:00 +0000"
  expect fields_in(pasted) == ["1-3 received=from a by fe80::1; 5 Jan 2027 10:00:00 +0000"]
}

test "double-spaced headers end at a wider gap" {
  pasted = "Received: from a\n\n by b\n\nReceived: by a\n\n\n\nReceived: by body"
  expect fields_in(pasted) == ["1-3 received=from a by b", "5-5 received=by a"]
}

test "double-spaced headers are read though a signature follows them" {
  pasted = "Received: from a\n\n by b\n\nReceived: by a\n\nThanks,\nBob"
  expect fields_in(pasted) == ["1-3 received=from a by b", "5-5 received=by a"]
}

test "a line of only spaces in a spam filter's report hides nothing below it" {
  report = "X-Ham-Report: Not spam.\n{each(" ", "\t", " \n ")}\n Content preview: hello"
  headers = each("{prompt_paste}\n{report}", after_top_line(report))
  pasted = "{headers}\n{early_date}\n\nHello".replace("\n", each("\n", "\r\n"))
  expect findings(pasted) == (late_headline, "2 of 3", 0)
}

test "folded headers can be double-spaced with lines of one space" {
  folded = "{prompt_paste}\n{early_date}\n".replace(" by ", "\n by ")
  expect findings(folded.replace("\n", "\n \n")) == (late_headline, "2 of 3", 0)
}

test "headers end at an empty line, and at one of spaces that no folded line follows" {
  gap = each(" ", "\n Hello", " \n\n \n Hello", " \n> Hello")
  pasted = "{prompt_paste}\n{gap}\nReceived: by other.example; 5 Jan 2027 00:30:00 +0000"
  expect findings(pasted) == ("The headers can't rule out a delay.", "2 of 3", 1)
}

// Folds each field before some of its words. Each fold's second pick says which lines of spaces go
// into it, if any do.
fn fold(fields: [Text], picks: [[u8; 2]], margin: Str, has_spaces: Bool) -> Text {
  var pasted = "", count = 0
  for field in fields {
    pasted += margin
    for i, word in field.words().list() {
      picked = picks.get(count % max(1, picks.size)) else [0, 0]
      spaces = if has_spaces { pick([" \n", "", "\t\n", " \n \t\n"], picked[1]) } else { "" }
      if i > 0 {
        pasted += pick(["\n{spaces}{margin} ", " ", "\n{spaces}{margin}\t"], picked[0])
      }

      pasted += word
      count += 1
    }

    pasted += "\n"
  }

  pasted
}

test "lines of spaces in any folds of any fields change no hop, verdict or trust" (
  order: List<u8>,
  picks: List<[u8; 2]>,
  around: [u8; 3],
) {
  others = "X-Ham-Report: Not spam.\nReceived: with LMTP; 10:00:03\nReceived: 10 pallets; soon"
  known = "{prompt_paste}\n{early_date}\n{others}".lines()
  fields = order.first_items(8).map(number => pick(known, number))
  above = pick(["", "Date: 5 Jan 2027 05:00 +0000\n\n", "Please help.\n"], around[0])
  margin = pick(["", "    ", "> "], around[1])
  below = pick(["", "\nHello", "\n Hello\n\nReceived: by body\n"], around[2])
  plain = ours("{above}{fold(fields, picks, margin, false)}{below}")
  spaced = ours("{above}{fold(fields, picks, margin, true)}{below}")
  expect spaced.hops.map(hop => hop.field.value) == plain.hops.map(hop => hop.field.value)
  expect judge(spaced) == judge(plain) and spaced.origin == plain.origin
  expect spaced.border == plain.border and spaced.stray_lines.size == plain.stray_lines.size
}

test "a line of spaces is part of a fold in quoted text above the first Received line" {
  pasted = "Note: hi\n> From:\n{each("", " \n \n")}>  a@b\nReceived: by a"
  expect read_headers(pasted).fields.map(field => field.value) == ["hi From: a@b", "by a"]
}
