import ./fixtures { from_clauses, hops_from, hostile_greeting }
import ./journey { read_journey }
import ./marks { read_mark }

const theirs = "from pc ([10.1.1.1]) by out.theirs.example"
const gateway = "from out.theirs.example (out.theirs.example [192.0.2.1]) by mx.ours.example"
const mailbox = "from mx.ours.example (10.0.0.2) by box.ours.example (10.0.0.3)"
const forged = "from boss ([10.0.0.9]) by box.ours.example"

fn border(journey: List<Text>, typed: List<Text>) -> Int {
  find_border(hops_from(journey), typed.filter_map(text => read_mark(text)))
}

test "nothing is verified until one of the message's servers is marked" {
  expect border([], ["ours.example"]) == 0
  expect border([theirs, gateway, mailbox], []) == 3
  expect border([theirs, gateway, mailbox], ["other.example"]) == 3
}

test "trust begins where the message reached a marked server" {
  expect border([theirs, gateway, mailbox], [each("ours.example", "mx.ours.example")]) == 1
  expect border([theirs, gateway, mailbox], [each("box.ours.example", "10.0.0.0/8")]) == 2
  expect border([gateway, mailbox], ["ours.example"]) == 0
}

test "a forged line with our name is unverified, even right under our own" {
  greeted = "from box.ours.example (unknown [192.0.2.66]) by mx.ours.example"
  expect border([forged, theirs, gateway, mailbox], ["ours.example"]) == 2
  expect border([forged, greeted, mailbox], ["ours.example"]) == 1
}

test "a public handoff is vouched for by a marked address or a marked lookup" {
  by_address = "from mx.ours.example (198.51.100.2) by box.ours.example"
  by_lookup = "from mx (mx.ours.example [198.51.100.2]) by box.ours.example"
  expect border([gateway, by_address], ["ours.example"]) == 1
  expect border([gateway, by_address], ["ours.example", "198.51.100.0/24"]) == 0
  expect border([gateway, by_lookup], ["ours.example"]) == 0
}

test "steps inside one machine don't break the chain" {
  step = each(
    "(qmail 1 invoked by uid 89)",
    "from localhost by localhost",
    "from mx.ours.example by lda",
    "from localhost (localhost) by lda (8.14.4/8.14.4)",
    "from mx.ours.example ([unix socket]) by lda (Cyrus 2.5.10) with LMTPA",
  )
  expect border([theirs, gateway, step], ["mx.ours.example"]) == 1
}

test "a local step of any Sendmail vouches, and names no address" (
  program: (u8, u8, u8?),
  settings: (u8, u8, u8?),
) {
  versions = [program, settings].map(it => "8.{it.0}.{it.1}{it.2.map(n => ".{n}") else ""}")
  for start in ["", "(from root@localhost) ", "from localhost (localhost) "] {
    for build in ["", "/Submit", "/Debian-2+deb12u2", "/SUSE Linux 0.8"] {
      step = "{start}by box.ours.example ({versions.join("/")}{build}) id 2 for me@ours.example"
      expect border([theirs, gateway, step], ["ours.example"]) == 1
      expect hops_from([step])[0].other_addresses().is_empty()
    }
  }
}

test "a stranger whose address looks like Sendmail's version still breaks the chain" {
  line = each(
    "from a (unknown [8.17.1.9]) by mx.ours.example (8.17.1.9/8.17.1.9)",
    "from a by b (8.17.1.9/8.17.1.9) by mx.ours.example",
    "(from root@8.17.1.9) by mx.ours.example (8.17.1.9/8.17.1.9/Submit)",
    "from localhost by mx.ours.example (8.17.1.9)",
    "from localhost by mx.ours.example (8.17.1.9/8025)",
    "from localhost by mx.ours.example (8.17.1.9 via proxy/8.1)",
    "from localhost by mx.ours.example (8.17.1.9)(helo=a/8.17.1)",
    "from localhost by mx.ours.example (93.184.216.66/8.17.1.9)",
    "from localhost by mx.ours.example (8.17.1.9/8.17.1.9/8.8.8.8)",
    "from localhost by mx.ours.example (8.17.1.9/8.17.1.9) (client 8.17.1.9)",
    "by mx.ours.example from localhost by b (8.17.1.9/8.17.1.9 (8.17.1.9)",
  )
  expect border([forged, line], ["ours.example"]) == 1
}

test "a simscan step vouches, whichever scanners it lists" (pid: u32, picks: List<u8>) {
  scanners = [
    " attach: 1.4.0", " regex: 1.4.0", " clamav: 0.103.8/m:62/d:26800", " trophie: 7.0-1/2",
    " spam: 3.4.6", " dspam: 3.10.2",
  ]
  listed = picks.map(pick => scanners[Int(pick) % scanners.size]).join("")
  for ending in ["", " scanners:none", " scanners:{listed}", "\n\tscanners:{listed}"] {
    for time in ["", "; 5 Jan 2027 10:00 +0000"] {
      step = "by simscan 1.4.0 ppid: {pid}, pid: {pid}, t: 0.{pid}s{ending}{time}"
      expect border([theirs, gateway, step, mailbox], ["ours.example"]) == 1
      expect hops_from([step])[0].written_time == time.trim_prefix("; ")
    }
  }
}

test "simscan's words excuse no other field, no other server and no stranger" {
  line = each(
    "by simscan 1.4.0 ppid: 1, pid: 2, t: 0.1s Date: 5 Jan 2027 01:00 +0000",
    "by simscan 1.4.0 ppid: 1 scanners: attach: 1.4.0 subject: 1; 5 Jan 2027 01:00 +0000",
    "by simscan 1.4.0 ppid: 1 scanners: attach: 1.4.0 Spam: no",
    "by simscan 1.4.0 ppid: 1; 5 Jan 2027 10:00 +0000 spam: no",
    "by simscan 1.4.0 ppid: 1 Received: by mx.ours.example",
    "by simscan 1.4.0 ppid: 1, pid: 2 (93.184.216.66)",
    "by mx.ours.example spam: no",
    "from localhost by simscan 1.4.0 ppid: 1",
  )
  expect border([forged, line, mailbox], ["ours.example"]) == 2
}

test "a message that left and came back is verified only from its return" {
  left = "from pc ([10.0.0.9]) by mx.ours.example"
  list = "from mx.ours.example (mx.ours.example [198.51.100.2]) by out.theirs.example"
  expect border([left, list, gateway, mailbox], ["ours.example"]) == 2
}

test "a stranger's address breaks the chain, however it's written" {
  from = each(
    "from box.ours.example (unknown[93.184.216.66])",
    "from box.ours.example(mailfrom:a@b.example ip:93.184.216.66)",
    "from box.ours.example(mailfrom:a@box.ours.example ip:93.184.216.66)",
    "from box.ours.example a b (unknown [93.184.216.66])",
    "from localhost;x (93.184.216.66)",
    "from localhost by box.ours.example (unknown [93.184.216.66])",
    "from a ([10.0.0.1]) b (unknown [93.184.216.66])",
    "from a (box.ours.example [93.184.216.66]) b (unknown [93.184.216.66])",
    "from box.ours.example (HELO a) (93.184.216.66)",
    "(from 93.184.216.66)",
  )
  lines = [forged, "{from} by mx.ours.example"].map(line => "{line}; 5 Jan 2027 10:00 +0000")
  expect border(lines, ["ours.example"]) == 1
}

test "a greeting doesn't vouch beside an address that can't be read" {
  greeting = each("localhost", "box.ours.example", "[10.0.0.1]", "[127.0.0.1]")
  note =
    each("(unknown [93.184.x.x])", "(093.184.216.066)", "(redacted) (TLS) (Client CN 10.0.0.1)")
  for from in [
    "{greeting} {note}",
    "localhost (HELO a) (redacted)",
    "box.ours.example (HELO a) (redacted)",
  ] {
    expect border([forged, "from {from} by mx.ours.example"], ["ours.example"]) == 1
  }
}

test "a receiver's own public address and version don't break the chain" {
  exchange = "from mx (10.0.0.2) by box (198.51.100.3) with Microsoft SMTP Server id 14.3.123.3"
  expect border([theirs, gateway, exchange], ["ours.example"]) == 1
}

test "no greeting gets a stranger's line verified, in any server's style" (picks: List<u8>) {
  for address in ["93.184.216.66", "8.17.1.9", "2606:2800:220::66"] {
    for clause in from_clauses(hostile_greeting(picks), address) {
      line = "{clause} by mx.ours.example (10.0.0.2); 5 Jan 2027 10:00 +0000"
      expect 1 <= border([forged, line, mailbox], ["ours.example"]) <= 2
    }
  }
}

test "a private or marked address vouches, in any server's style" {
  for clause in from_clauses("mx.ours.example", each("10.0.0.2", "198.51.100.2", "fd00::2")) {
    expect border([gateway, "{clause} by box"], ["ours.example", "198.51.100.0/24"]) == 0
  }
}

test "a line that runs into another field isn't verified, and nor is any before it" {
  run_on = "from localhost by box.ours.example; 5 Jan 2027 01:00 +0000 Received: by mx"
  expect border([gateway, run_on, mailbox], ["ours.example"]) == 2
}

test "trust doesn't reach across a Received line that was left out" {
  hidden = "\nX-Spam: no{each("\n ", " ")}Received: {gateway}"
  expect border([forged, mailbox + hidden, mailbox], ["ours.example"]) == 1
  expect border([gateway + hidden, mailbox], ["ours.example"]) == 0
}

test "a forged line isn't verified for being the top one that was read" {
  pasted = "Delivered-To: me Received: {gateway}{each("\n", "\n\n")}Received: {forged}"
  expect read_journey(pasted, [Mark.domain("ours.example")]).border == 1
}

test "a gateway's line that has run into another field is noticed, however it's spelled" {
  start = each(" RECEIVED: FROM ", " Received:\n from ", " --Received: from ", "\nReceived : from ")
  hidden = "\nX-Spam: no{start}{gateway.trim_prefix("from ")}"
  expect border([forged, mailbox + hidden], ["ours.example"]) == 1
}
