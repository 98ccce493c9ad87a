import ./fixtures { after_top_line, early_date, findings, late_headline, ours, prompt_paste }
import ./headers { read_headers }

test "an honest signature or an invoice's line leaves nothing out" {
  signature = "DKIM-Signature: v=1; d=ours.example; h=from:to:\n received:received; s=dkim"
  pasted = each(after_top_line(signature), "{prompt_paste}\n\nReceived: 10 pallets")
  expect findings(pasted) == ("The headers show no delay.", "2 of 3", 0)
}

test "a ticket's Received line above the headers is no hop" {
  ticket = each(
    "Ticket: 4411\nReceived: 5 Jan 2027 19:00:02 +0000\nHeaders:",
    "Received: Tuesday evening\n",
    "Received: 5 Jan 2027 10:00 by phone\n",
  )
  expect findings("{ticket}\n{prompt_paste}") == ("The headers show no delay.", "2 of 3", 0)
}

test "a server's line is a hop at the top, and any Received field is one below that" {
  pasted = each(
    "Received: with LMTP id 7; 5 Jan 2027 10:00:03 +0000\n{prompt_paste}",
    "Received: by phone\n{prompt_paste}",
    after_top_line("Received: soon"),
  )
  expect ours(pasted).hops.size == 4 and ours(pasted).stray_lines.is_empty()
}

const plain_values: List<Text> = [
  "",
  " 10 pallets",
  "received; s=dkim",
  "from:to:date; s=dkim",
  " from : to",
  " bypass valves",
  " 5 Jan 2027 19:00:02 +0000",
  " 19:00; by phone",
  " 3 crates; bay 45:61",
  " soon; 2001:db8:10:20::1",
  " 10 pallets\n  and 2 crates; dented",
  " 10 pallets\nThanks; see you at 10:30",
]

const servers_values: List<Text> = [
  " from a",
  "BY a",
  " by",
  " from(a)",
  " (qmail 1 invoked)",
  "\n  from a",
  "\nby a",
  " with LMTP; 9:05",
  " id 7; 2027-01-05T10:00:03Z",
  " with LMTP\n  id 7;\n \n \n  10:00:03",
  " with LMTP id 7;\n5 Jan 2027 10:00:03 +0000",
  " id 7; Tue,\n\n  5 Jan 2027 10:00:03 +0000",
]

type Place = above | paragraph_above | inside_top | inside_middle | inside_bottom | body

// Adds a line that begins "Received:" to a late message's headers, wherever text can stand.
fn add_received(value: Str, place: Place, margin: Str) -> Text {
  line = "Received:{value}"
  folded = "X-Note: hi\n {line.replace("\n ", "\n  ")}"
  pasted = match place {
    :above => "To: me\n{line}\n{prompt_paste}\n{early_date}"
    :paragraph_above => "{line}\n\n{prompt_paste}\n{early_date}"
    :inside_top => "{folded}\n{prompt_paste}\n{early_date}"
    :inside_middle => "{after_top_line(folded)}\n{early_date}"
    :inside_bottom => "{prompt_paste}\n{folded}\n{early_date}"
    :body => "{prompt_paste}\n{early_date}\n\n{line}"
  }

  pasted.lines().map(it => if it.is_blank() { Text(it) } else { "{margin}{it}" }).join("\n")
}

test "plain text that begins Received: changes nothing, above, inside or after the headers" {
  place = each(Place.all)
  pasted = add_received(each(plain_values), place, each("", "    ", "> "))
  expect findings(pasted) == (late_headline, "2 of 3", 0)
  if place == :above { expect ours(pasted).origin.to == "me" }
}

test "a server's line is a hop or is warned of, wherever it is and however it's folded" {
  pasted = add_received(each(servers_values), each(Place.all), each("", "    ", "> "))
  expect ours(pasted).hops.size + ours(pasted).stray_lines.size == 4
}

test "plain Received text inside a server's line isn't left out, but that line still runs on" {
  journey = ours(after_top_line(" Received: soon"))
  expect journey.hops.size == 3 and journey.stray_lines.is_empty()
  expect journey.hops[2].flaw == :run_on
}

test "a ticket's text has no headers by itself, and doesn't set the margin of those below it" {
  expect read_headers("Ticket: 4411\nReceived: 5 Jan 2027 19:00:02 +0000").is_empty()
  indented = prompt_paste.replace("\n", "\n    ")
  pasted = "Received: Tuesday{each("\n", "\n\n")}    {indented}"
  expect findings(pasted) == ("The headers show no delay.", "2 of 3", 0)
}
