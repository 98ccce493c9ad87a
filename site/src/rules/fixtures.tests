import ./headers { read_headers }
import ./hop { Hop, read_hops }

// Takes the values of Received fields in the order of the journey.
pub fn hops_from(values: List<Text>) -> List<Hop> {
  read_hops(read_headers(values.reversed().map(value => "Received: {value}").join("\n")))
}

// A message goes from its sender's server to our gateway, and then to our mailbox. The times are in
// that order, and a bare one is on 5 January 2027 in UTC.
pub fn three_hops(sent: Str, accepted: Str, delivered: Str) -> Text {
  """
    Received: from mx.ours.example (mx.ours.example [10.0.0.4]) by box.ours.example; {in_full(delivered)}
    Received: from out.sender.example (out.sender.example [93.184.216.34]) by mx.ours.example; {in_full(accepted)}
    Received: from pc (pc.sender.example [192.168.1.5]) by out.sender.example; {in_full(sent)}
    From: a@sender.example
    """
}

fn in_full(time: Str) -> Text {
  if time.has(' ') { time } else { "5 Jan 2027 {time} +0000" }
}

// These are the ways in which servers record a sender whose address has no name of ours.
pub fn from_clauses(greeting: Str, address: Str) -> List<Text> {
  [
    "from {greeting} (unknown [{address}])",
    "from {greeting} (vps.theirs.example[{address}])",
    "from {greeting} ([{address}])",
    "from {greeting} ({address})",
    "from {greeting} [{address}]",
    "from {greeting}(mailfrom:a@box.ours.example ip:{address})",
    "from [{address}] (helo={greeting})",
    "from vps.theirs.example ([{address}]:4021 helo={greeting})",
    "from unknown (HELO {greeting}) ({address})",
  ]
}

// Builds a greeting from the pieces that a forger would try.
pub fn hostile_greeting(picks: [u8]) -> Text {
  pieces = [
    "box.ours.example",
    "localhost",
    " ",
    " ",
    "(",
    ")",
    "[",
    "]",
    ";",
    " by ",
    " from ",
    " id ",
    "@",
    " a b ",
    "10.0.0.1",
    " ([10.0.0.1])",
    " (box.ours.example",
    " (HELO a)",
    " helo=",
    "é",
    " (box.ours.example [93.184.216.66])",
    " (bank.example [198.51.100.7])",
    " by box.ours.example",
    "; 5 Jan 2027 01:00 +0000",
    " Received: ",
    " Date: ",
    "(from root@localhost)",
    " by box.ours.example (8.17.1.9/8.17.1.9/Submit)",
    "by simscan 1.4.0 ppid: 1, pid: 2, t: 0.1s scanners: clamav: ",
  ]
  picks.map(pick => pieces[Int(pick) % pieces.size]).join("")
}
