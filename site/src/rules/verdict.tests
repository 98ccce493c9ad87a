import ./journey { read_journey }

// The servers are named s1, s2 and so on.
fn journey_at(times: List<Text>, sent: Str = "?") -> Journey {
  var pasted = "Date: 5 Jan 2027 {sent} +0000"
  for i, time in times {
    pasted = "Received: by s{i + 1}; 5 Jan 2027 {time} +0000\n{pasted}"
  }

  read_journey(pasted)
}

test "the longest real delay is named, and not the longest wait" {
  journey = journey_at(["01:00", "09:00", "01:00", "01:10", "01:40"])
  expect judge(journey, 0).headline == "It waited 30m between s4 and s5."
  expect tally(journey) == Tally { real_delay: 2400, disagreements: 1, mismatches: 0 }
}

test "the blame follows the border" {
  journey = journey_at(["01:00", "?", "02:00", "02:00"])
  (border, words) = each(
    (0, "after it reached"),
    (1, "during"),
    (2, "ended when"),
    (3, "before it reached"),
    (4, "Mark your"),
  )
  expect judge(journey, border).detail.contains(words)
}

test "a wait in the sender's outbox is named only if it's the longest" {
  expect judge(journey_at(["05:00", "06:00"], sent: "01:00"), 0).headline
    == "It waited 4h between the sender and s1."
  expect judge(journey_at(["05:00", "06:00"], sent: "04:30"), 0).headline
    == "It waited 1h between s1 and s2."
}

test "a wait since the sender's date isn't lost when the first hop has no time" {
  journey = journey_at(["?", "05:00", "05:00"], sent: "01:00")
  expect judge(journey, 0).headline == "It waited 4h between the sender and s2."
}

test "a first server's wrong clock is no delay on either side of it" {
  expect judge(journey_at([each("01:00", "09:00"), "05:00"], sent: "05:00"), 0).outcome == :clocks
}

expect judge(journey_at(["01:00:01", "01:00:00", "01:00:59"]), 0).outcome == :prompt
expect judge(journey_at(["01:00", "?"]), 0).outcome == :unknown
