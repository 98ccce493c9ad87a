import ./fixtures { after_top_line, ours, pick, prompt_paste }
import ./verdict { judge }

const early_date = "Date: 5 Jan 2027 01:00:00 +0000"
const late_headline = "It waited 9h between the sender and out.sender.example."

fn fields_in(pasted: Str) -> List<Text> {
  read_headers(pasted).fields.map(f => "{f.first_line}-{f.last_line} {f.name}={f.value}")
}

expect fields_in("").is_empty()
expect fields_in("Hello,\nmy invoice is late.").is_empty()

test "a folded field is joined, and remembers its lines" {
  pasted = "To: me\r\nRECEIVED:\r\n\tfrom a\r\n by b\r\nSubject:Hi\r\n"
  expect fields_in(pasted) == ["1-1 to=me", "2-4 received=from a by b", "5-5 subject=Hi"]
}

test "headers are found inside a quoted reply" {
  pasted = "Note: see below\n\n> Received: from a\n> \u{a0}by b\n> To: me\n>\n> Dear: you"
  expect fields_in(pasted) == ["3-4 received=from a by b", "5-5 to=me"]
}

test "a line that lost its indent still continues its field" {
  pasted = "Received: from a by\nfe80::1; 5 Jan 2027\n10:00:00 +0000"
  expect fields_in(pasted) == ["1-3 received=from a by fe80::1; 5 Jan 2027 10:00:00 +0000"]
}

test "double-spaced headers end at a wider gap" {
  pasted = "Received: from a\n\n by b\n\nReceived: by a\n\n\n\nReceived: by body"
  expect fields_in(pasted) == ["1-3 received=from a by b", "5-5 received=by a"]
}

test "double-spaced headers are read though a signature follows them" {
  pasted = "Received: from a\n\n by b\n\nReceived: by a\n\nThanks,\nBob"
  expect fields_in(pasted) == ["1-3 received=from a by b", "5-5 received=by a"]
}

test "a Received line in the body or inside another field is reported, and not read" {
  pasted = "Received: by a\nSubject: Hi\n Received: by b\n\nReceived: by c"
  expect fields_in(pasted) == ["1-1 received=by a", "2-3 subject=Hi Received: by b"]
  expect read_headers(pasted).stray_lines == [3, 5]
}

test "a Received field that begins partway along a line is reported" {
  expect read_headers("Received: by c Received: from a by bReceived: (qmail)").stray_lines == [1, 1]
  expect read_headers("Received: by b\nTo: me Received: by a").stray_lines == [2]
  harmless = each("X-Received: by x", "DKIM-Signature: h=Received:from:to", "Subject: Received: 3")
  expect read_headers("Received: by a\n{harmless}").stray_lines.is_empty()
}

test "each Received field is read or reported, in any spelling" (picks: List<[u8; 6]>) {
  var pasted = "To: me"
  for it in picks {
    pasted += pick(["\n", "\n ", "\n\n", " ", "", " ---"], it[0])
      + pick(["Received", "received", "RECEIVED"], it[1])
      + pick([":", " :"], it[2])
      + pick([" ", "", "\t", "\n ", "\n"], it[3])
      + pick(["from", "FROM", "by", "By", "(qmail)"], it[4])
      + pick([" ", "\t", "\n "], it[5])
      + "mx"
  }

  headers = read_headers(pasted)
  expect headers.fields.count(it => it.is_received()) + headers.stray_lines.size == picks.size
}

// Returns the headline, how many hops are verified, and how many lines were left out.
fn findings(pasted: Str) -> (Text, Text, Int) {
  journey = ours(pasted)
  verified = "{journey.verified_count()} of {journey.hops.size}"
  (judge(journey).headline, verified, journey.stray_lines.size)
}

test "a line of only spaces in a spam filter's report hides nothing below it" {
  report = "X-Ham-Report: Not spam.\n{each(" ", "\t", " \n ")}\n Content preview: hello"
  headers = each("{prompt_paste}\n{report}", after_top_line(report))
  pasted = "{headers}\n{early_date}\n\nHello".replace("\n", each("\n", "\r\n"))
  expect findings(pasted) == (late_headline, "2 of 3", 0)
}

test "folded headers can be double-spaced with lines of one space" {
  folded = "{prompt_paste}\n{early_date}\n".replace(" by ", "\n by ")
  expect findings(folded.replace("\n", "\n \n")) == (late_headline, "2 of 3", 0)
}

test "headers end at an empty line, and at one of spaces that no folded line follows" {
  gap = each(" ", "\n Hello", " \n\n \n Hello", " \n> Hello")
  pasted = "{prompt_paste}\n{gap}\nReceived: by other.example; 5 Jan 2027 00:30:00 +0000"
  expect findings(pasted) == ("The headers can't rule out a delay.", "2 of 3", 1)
}

// Folds each field before some of its words. Each fold's second pick says which lines of spaces go
// into it, if any do.
fn fold(fields: [Text], picks: [[u8; 2]], margin: Str, has_spaces: Bool) -> Text {
  var pasted = "", count = 0
  for field in fields {
    pasted += margin
    for i, word in field.words().list() {
      picked = picks.get(count % max(1, picks.size)) else [0, 0]
      spaces = if has_spaces { pick([" \n", "", "\t\n", " \n \t\n"], picked[1]) } else { "" }
      if i > 0 {
        pasted += pick(["\n{spaces}{margin} ", " ", "\n{spaces}{margin}\t"], picked[0])
      }

      pasted += word
      count += 1
    }

    pasted += "\n"
  }

  pasted
}

test "lines of spaces in any folds of any fields change no hop, verdict or trust" (
  order: List<u8>,
  picks: List<[u8; 2]>,
  around: [u8; 3],
) {
  others = "X-Ham-Report: Not spam.\nReceived: with LMTP; 10:00:03\nReceived: 10 pallets; soon"
  known = "{prompt_paste}\n{early_date}\n{others}".lines()
  fields = order.first_items(8).map(number => pick(known, number))
  above = pick(["", "Date: 5 Jan 2027 05:00 +0000\n\n", "Please help.\n"], around[0])
  margin = pick(["", "    ", "> "], around[1])
  below = pick(["", "\nHello", "\n Hello\n\nReceived: by body\n"], around[2])
  plain = ours("{above}{fold(fields, picks, margin, false)}{below}")
  spaced = ours("{above}{fold(fields, picks, margin, true)}{below}")
  expect spaced.hops.map(hop => hop.field.value) == plain.hops.map(hop => hop.field.value)
  expect judge(spaced) == judge(plain) and spaced.origin == plain.origin
  expect spaced.border == plain.border and spaced.stray_lines.size == plain.stray_lines.size
}

test "a line of spaces is part of a fold in quoted text above the first Received line" {
  pasted = "Note: hi\n> From:\n{each("", " \n \n")}>  a@b\nReceived: by a"
  expect read_headers(pasted).fields.map(field => field.value) == ["hi From: a@b", "by a"]
}

test "an honest signature or an invoice's line leaves nothing out" {
  signature = "DKIM-Signature: v=1; d=ours.example; h=from:to:\n received:received; s=dkim"
  pasted = each(after_top_line(signature), "{prompt_paste}\n\nReceived: 10 pallets")
  expect findings(pasted) == ("The headers show no delay.", "2 of 3", 0)
}

test "a gateway's line inside another field is still left out" {
  pasted = after_top_line("X-Note: hi").replace("Received: from out", " Received: from out")
  expect findings(pasted) == ("The headers can't rule out a delay.", "1 of 2", 1)
}

test "a ticket's Received line above the headers is no hop" {
  ticket = each(
    "Ticket: 4411\nReceived: 5 Jan 2027 19:00:02 +0000\nHeaders:",
    "Received: Tuesday evening\n",
    "Received: 5 Jan 2027 10:00 by phone\n",
  )
  expect findings("{ticket}\n{prompt_paste}") == ("The headers show no delay.", "2 of 3", 0)
}

test "a server's line is a hop at the top, and any Received field is one below that" {
  pasted = each(
    "Received: with LMTP id 7; 5 Jan 2027 10:00:03 +0000\n{prompt_paste}",
    "Received: by phone\n{prompt_paste}",
    after_top_line("Received: soon"),
  )
  expect ours(pasted).hops.size == 4 and ours(pasted).stray_lines.is_empty()
}

const plain_values: List<Text> = [
  "",
  " 10 pallets",
  "received; s=dkim",
  "from:to:date; s=dkim",
  " from : to",
  " bypass valves",
  " 5 Jan 2027 19:00:02 +0000",
  " 19:00; by phone",
  " 3 crates; bay 45:61",
  " soon; 2001:db8:10:20::1",
  " 10 pallets\n  and 2 crates; dented",
  " 10 pallets\nThanks; see you at 10:30",
]

const servers_values: List<Text> = [
  " from a",
  "BY a",
  " by",
  " from(a)",
  " (qmail 1 invoked)",
  "\n  from a",
  "\nby a",
  " with LMTP; 9:05",
  " id 7; 2027-01-05T10:00:03Z",
  " with LMTP\n  id 7;\n \n \n  10:00:03",
  " with LMTP id 7;\n5 Jan 2027 10:00:03 +0000",
  " id 7; Tue,\n\n  5 Jan 2027 10:00:03 +0000",
]

type Place = above | paragraph_above | inside_top | inside_middle | inside_bottom | body

// Adds a line that begins "Received:" to a late message's headers, wherever text can stand.
fn add_received(value: Str, place: Place, margin: Str) -> Text {
  line = "Received:{value}"
  folded = "X-Note: hi\n {line.replace("\n ", "\n  ")}"
  pasted = match place {
    :above => "To: me\n{line}\n{prompt_paste}\n{early_date}"
    :paragraph_above => "{line}\n\n{prompt_paste}\n{early_date}"
    :inside_top => "{folded}\n{prompt_paste}\n{early_date}"
    :inside_middle => "{after_top_line(folded)}\n{early_date}"
    :inside_bottom => "{prompt_paste}\n{folded}\n{early_date}"
    :body => "{prompt_paste}\n{early_date}\n\n{line}"
  }

  pasted.lines().map(it => if it.is_blank() { Text(it) } else { "{margin}{it}" }).join("\n")
}

test "plain text that begins Received: changes nothing, above, inside or after the headers" {
  place = each(Place.all)
  pasted = add_received(each(plain_values), place, each("", "    ", "> "))
  expect findings(pasted) == (late_headline, "2 of 3", 0)
  if place == :above { expect ours(pasted).origin.to == "me" }
}

test "a server's line is a hop or is warned of, wherever it is and however it's folded" {
  pasted = add_received(each(servers_values), each(Place.all), each("", "    ", "> "))
  expect ours(pasted).hops.size + ours(pasted).stray_lines.size == 4
}

test "plain Received text inside a server's line isn't left out, but that line still runs on" {
  journey = ours(after_top_line(" Received: soon"))
  expect journey.hops.size == 3 and journey.stray_lines.is_empty()
  expect journey.hops[2].flaw == :run_on
}

test "a ticket's text has no headers by itself, and doesn't set the margin of those below it" {
  expect read_headers("Ticket: 4411\nReceived: 5 Jan 2027 19:00:02 +0000").is_empty()
  indented = prompt_paste.replace("\n", "\n    ")
  pasted = "Received: Tuesday{each("\n", "\n\n")}    {indented}"
  expect findings(pasted) == ("The headers show no delay.", "2 of 3", 0)
}
