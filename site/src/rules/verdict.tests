import ./fixtures {
  google, google_lines, in_full, journey_of, microsoft, microsoft_lines, ours, paste_of, pick,
  prompt_paste, three_hops,
}
import ./report { write_report }

const unset_clock = "1 Jan 1970 00:00:10 +0000"

// The servers are named s1, s2 and so on, and the one at `border` is marked.
fn journey_at(times: List<Text>, date: Str = "?", border: Int = 0) -> Journey {
  var pasted = "Date: 5 Jan 2027 {date} +0000"
  for i, time in times {
    pasted = "Received: by s{i + 1}; 5 Jan 2027 {time} +0000\n{pasted}"
  }

  journey_of(pasted, ["s{border + 1}"])
}

fn hosted(lines: List<Text>) -> Verdict {
  judge(journey_of(paste_of(lines), [microsoft, google, "ours.example"]))
}

test "the longest real delay is named, and not the longest wait" {
  journey = journey_at(["01:00", "09:00", "01:00", "01:10", "01:40"])
  expect judge(journey).headline == "It waited 30m between s4 and s5."
  expect tally(journey) == Tally { real_delay: 2400, disagreements: 1, mismatches: 0 }
}

test "the blame follows the border" {
  (border, words) = each(
    (0, "after it reached"),
    (1, "during"),
    (2, "ended when"),
    (3, "before it reached"),
    (4, "Mark your"),
  )
  expect judge(journey_at(["01:00", "?", "02:00", "02:00"], border: border)).detail.contains(words)
}

test "a wait in the sender's outbox is named only if it's the longest" {
  expect judge(journey_at(["05:00", "06:00"], date: "01:00")).headline
    == "It waited 4h between the sender and s1."
  expect judge(journey_at(["05:00", "06:00"], date: "04:30")).headline
    == "It waited 1h between s1 and s2."
}

test "a wait since the sender's date isn't lost when the first hop has no time" {
  journey = journey_at(["?", "05:00", "05:00"], date: "01:00")
  expect judge(journey).headline == "It waited 4h between the sender and s2."
}

test "the sender isn't blamed for a wait that passed through our own untimed server" {
  journey = journey_at(["?", "10:00"], date: "01:00")
  expect judge(journey).detail.starts_with("It reached your servers during that wait")
}

test "our servers are named just when one of them had the message during the wait" {
  (from, to, border) = (each(-1..3), each(0..4), each(0..4))
  if from >= to { return }
  times: List<Text> =
    List.filled_by(4, i => if i <= from { "01:00" } else if i < to { "?" } else { "02:00" })
  detail = judge(journey_at(times, date: "01:00", border: border)).detail
  expect (detail.contains("after it reached") or detail.contains("during")) == (border < to)
}

test "a first server's wrong clock is no delay on either side of it" {
  (first, border) = each(("01:00", 1), ("01:00", 2), ("09:00", 0), ("09:00", 1), ("09:00", 2))
  expect judge(journey_at([first, "05:00"], date: "05:00", border: border)).outcome == :clocks
}

test "the sender's date can't cancel a delay between verified hops, but the verdict mentions it" {
  times: List<Text> = ["01:00:00", "01:00:02", "01:58:00", "01:58:01"]
  verdict = judge(journey_at(times, date: "02:00:00"))
  expect verdict.headline == "It waited 57m 58s between s2 and s3."
  expect verdict.detail
    == "That was after it reached your servers. "
      + "An unverified time contradicts all of this delay, so check whether hop 2's clock is slow."
  expect judge(journey_at(times, date: "01:10:02")).detail.contains("contradicts 10m of this delay")
  expect judge(journey_at(times, date: "00:59:59")).detail
    == "That was after it reached your servers."
  expect judge(journey_at(times, date: "02:00:00", border: each(2, 4))).outcome == :clocks
  expect judge(journey_at(["01:00", "05:00"], date: "05:00")).detail
    .contains("hop 1's clock is slow")
}

expect judge(journey_at(["01:00:01", "01:00:00", "01:00:59"])).outcome == :prompt
expect judge(journey_at(["01:00", "?"])).outcome == :unknown

test "a delay can't be ruled out when the last hop is untimed, but can when a middle one is" {
  expect judge(ours(three_hops("01:00:00", "01:00:02", "5 Jan 2027 10:00:02"))) == Verdict {
    outcome: :unknown,
    headline: "The headers can't rule out a delay.",
    detail: "The last hop, box.ours.example, has no readable time.",
  }

  expect judge(ours(three_hops("10:00:00", "5 Jan 2027 01:00:02", "10:00:02"))).outcome == :prompt
}

test "each reason that a delay can't be ruled out is given, whatever the sender's date" {
  (first, middle, last) = (each("01:00", "?"), each("01:00", "?"), each("01:00", "?"))
  var journey = journey_at([first, "01:00", middle, "01:00", last], date: each("01:00", "?"))
  var reasons = List<Text>()
  if first == "?" { reasons.push("The first hop, s1, has no readable time.") }
  if last == "?" { reasons.push("The last hop, s5, has no readable time.") }
  if each(false, true) {
    journey.stray_lines = [8, 9]
    reasons.push("2 Received lines were left out.")
  }

  verdict = judge(journey)
  if reasons.is_empty() {
    expect verdict.outcome == :prompt
  } else {
    expect verdict.outcome == :unknown and verdict.detail == reasons.join(" ")
  }
}

test "untimed ends and a line left out change no other verdict" {
  (time, headline) = each(
    ("03:00", "It waited 1h between s2 and s3."),
    ("01:00", "The clocks disagree, so no delay is certain."),
    ("?", "There's no wait between servers to measure."),
  )
  journey = Journey { ..journey_at(["?", "02:00", time, "?"]), stray_lines: [8] }
  expect judge(journey).headline == headline
}

test "90 days is a delay, and a second more is a clock" {
  longest = ours(three_hops("7 Oct 2026 10:00:00 +0000", "10:00:00", "10:00:02"))
  expect judge(longest).headline == "It waited 90d between out.sender.example and mx.ours.example."
  longer = ours(three_hops("7 Oct 2026 09:59:59 +0000", "10:00:00", "10:00:02"))
  expect judge(longer).outcome == :clocks and judge(longer).detail.contains("too long to believe")
  expect write_report(longer).contains("+90d 1s: Probably a clock. A wait of over 90 days is too")
  expect not write_report(longer).contains("backward")
}

test "a clock that says 1970 leaves only the delay that its neighbors show" {
  expect judge(journey_of(three_hops("01:00:00", unset_clock, "10:00:00"), [])).headline
    == "It waited at least 9h between mx.ours.example and box.ours.example."
  journey = journey_of(three_hops("10:06:00", unset_clock, "10:00:00"), [])
  expect judge(journey).outcome == :clocks and journey.overall == -360
  expect tally(journey).real_delay == 0
}

test "a date of 1970 is no delay, however many hops are timed" {
  (time, outcome) = each(("10:00:00", Outcome.clocks), ("?", Outcome.unknown))
  expect judge(ours("{three_hops("10:00:00", time, time)}\nDate: {unset_clock}")).outcome == outcome
}

test "time is said to run backward only if it does, and every verdict is explained" (
  picks: [u8; 4],
) {
  in_order = [
    unset_clock,
    "7 Oct 2026 09:59:59 +0000",
    "5 Jan 2027 09:59 +0000",
    "5 Jan 2027 10:00 +0000",
    "1 Jan 2038 00:00 +0000",
  ]
  times = picks.map(number => pick(in_order, number))
  ranks = times.map(time => in_order.find(time) else panic("it was picked from these"))
  pasted = "{three_hops(times[1], times[2], times[3])}\nDate: {times[0]}"
  runs_backward = ranks != ranks.sorted()
  for journey in [ours(pasted), journey_of(pasted, [])] {
    verdict = judge(journey)
    expect not verdict.detail.is_empty()
    expect runs_backward or not write_report(journey).contains("backward")
    if verdict.outcome == :clocks { expect verdict.detail.contains("backward") == runs_backward }
  }
}

test "the longest delay on our servers is added just when the headline names another" (
  picks: [u8; 5],
) {
  // The first is the wait from the sender's date. They're few hours, so that some tie.
  hours = picks.map(number => Int(number) % 3)
  times = List.filled_by(5, i => "{hours[..=i].sum().zero_pad(2)}:00")
  for border in 0..=5 {
    detail = judge(journey_at(times, date: "00:00", border: border)).detail
    added = detail.cut_text(" On your own servers, ").1
    (before, own) = (hours.first_items(border + 1), hours[min(border + 1, 5)..])
    if own.max() is some(most) and most > 0 and before.any(it => it >= most) {
      from = border + 1 + (own.find(most) else panic("the longest is one of them"))
      expect added == "it waited {most}h between s{from} and s{from + 1}."
    } else {
      expect added is none
    }
  }
}

test "the delay that's added is chosen and given by its real length" {
  times: List<Text> = ["10:00", "20:00", "10:30", "10:30", "13:30", "12:30"]
  expect judge(journey_at(times, date: "00:00")).detail
    .ends_with("it waited at least 2h between s4 and s5.")
}

test "a wait that ended at a service sends her to the sender, and one inside it is added" {
  var lines = copy microsoft_lines
  headline = "It waited 9h 2m between out.sender.example and in1.mail.protection.outlook.com."
  detail = "That wait ended when Microsoft 365 accepted it. "
    + "Ask the sender whether earlier tries were turned away."
  expect hosted(lines) == Verdict { outcome: :delayed, headline, detail }

  lines[4] = lines[4].replace("17:04:11", "19:34:09")
  inside = "waited 2h 30m between mb1.prod.outlook.com and mb2.prod.outlook.com."
  expect hosted(lines).headline == headline
  expect hosted(lines).detail == "{detail} Inside Microsoft 365, it {inside}"

  lines[0] = lines[0].replace("08:02:07", "17:04:00")
  expect hosted(lines).headline == "It {inside}"
  expect hosted(lines).detail == "That was inside Microsoft 365."
  expect journey_of(paste_of(lines), [microsoft]).overall.map(length) == "2h 30m 9s"
}

test "a delay is inside a service only while that's chosen" {
  expect hosted(google_lines) == Verdict {
    outcome: :delayed,
    headline: "It waited 39m 58s between mx.google.com and 2002:a05:7300::1.",
    detail: "That was inside Google Workspace.",
  }

  expect judge(journey_of(paste_of(google_lines), ["google.com"])).detail
    == "That was after it reached your servers."
}

test "a delay isn't inside a service if any other server had the message during it" {
  other = each("box.ours.example", "a.google.com")
  for at in 0..=3 {
    names = List.filled_by(3, i => if i == at { other } else { "a.outlook.com" })
    lines: List<Text> = ["by {names[0]}; 10:00", "by {names[1]}; ?", "by {names[2]}; 11:00"]
    (blamed, added) = if at == 3 {
      ("That was inside Microsoft 365.", " Inside Microsoft 365, it waited 1h")
    } else {
      ("That was after it reached your servers.", " On your own servers, it waited 1h")
    }

    expect hosted(lines).detail == blamed
    expect hosted(["by out.sender.example; 01:00"] + lines).detail.contains(added)
  }
}

test "a delay among another customer's hops isn't said to be inside the service" {
  expect hosted(["by a.google.com; 01:00"] + google_lines[..2]).detail
    == "That was before it reached your servers, if the unverified times are true."
}

test "a wait from the Date names a chosen service that accepted it, and no shaded hop" {
  lines: List<Text> = [
    "from out.sender.example (out.sender.example. [93.184.216.34]) by mx.google.com; 10:00:00",
    "by 2002:a05:7300::1 with SMTP id m4; 10:00:01",
  ]
  date = "Date: 5 Jan 2027 01:00:00 +0000"
  pasted = "{paste_of(lines)}\n{date}"
  expect judge(journey_of(pasted, [google])) == Verdict {
    outcome: :delayed,
    headline: "It waited 9h between the sender and mx.google.com.",
    detail: "That wait ended when Google Workspace accepted it. "
      + "Ask the sender whether earlier tries were turned away. "
      + "It may also have sat in the sender's outbox, or the sender's clock may be wrong.",
  }

  outbox = "It may have sat in the sender's outbox, or the sender's clock may be wrong."
  expect judge(journey_of(pasted, [])).detail == outbox
  expect judge(ours("{prompt_paste}\n{date}")).detail == outbox
}

test "a wait from the Date to our gateway is blamed first, and one on our servers is added" {
  blamed = "That wait ended when your server accepted it. "
    + "Its log will show whether it turned away earlier tries. "
    + "It may also have sat in the sender's outbox, or the sender's clock may be wrong."
  added = "On your own servers, it waited 3h between mx.ours.example and box.ours.example."
  (delivered, waited, detail) =
    each(("13:00:01", "9h", "{blamed} {added}"), ("09:58:01", "at least 8h 58m", blamed))
  lines = three_hops("?", "10:00:01", delivered).lines().filter(it => not it.contains("from pc"))
  expect judge(ours("{lines.join("\n")}\nDate: {in_full("01:00:01")}")) == Verdict {
    outcome: :delayed,
    headline: "It waited {waited} between the sender and mx.ours.example.",
    detail,
  }
}
