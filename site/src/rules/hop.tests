import ./fixtures { hop_of, jumble }
import ./headers { read_headers }
import ./sender_wording { sender_as_seen }

test "every clause is read, and keywords in comments aren't" {
  hop = hop_of(
    "from a (a [192.0.2.1]) (using TLS with cipher X (256/256 bits); checked by nobody) "
      + "BY MX.Example (10.0.0.7) with Microsoft SMTP Server id 4F2 via Frontend "
      + "for <me@example.org>; Tue, 5 Jan 2027 11:00:00 +0100 (CET; winter)"
  )
  expect hop.hosts().map(host => host.label()) == ["mx.example", "10.0.0.7"]
  expect (hop.protocol, hop.queue_id) == ("Microsoft SMTP Server", "4F2")
  expect hop.recipient == "me@example.org"
  expect hop.time.instant() == 1_799_143_200
}

test "an id of four numbers is Exchange's version, and any other is a queue id" {
  for version in ["15.20.7135.25", "15.20.7135.025", "14.3.123.3"] {
    expect hop_of("by mx with mapi id {version}; 5 Jan 2027 10:00 +0000").queue_id == ""
  }

  for id in ["15", "15.20.7135", "15.20.7135.25.1", "15.20.7135.2a", "15.20..25", "15.20.-1.25"] {
    expect hop_of("by mx id {id}; 5 Jan 2027 10:00 +0000").queue_id == id
  }
}

test "a greeting can't supply the server, the protocol, the id or the time" {
  greeting = "a {each("", "(b)")} by fake with FAKE id 666{each("", "; 5 Jan 2027 01:00 +0000")}"
  note = each("(unknown [192.0.2.1])", "[192.0.2.1]")
  hop = hop_of("from {greeting} {note} by mx with SMTP id 7 for <a by b>; 5 Jan 2027 10:00 +0000")
  expect (hop.label(), hop.protocol, hop.queue_id, sender_as_seen(hop))
    == ("mx", "SMTP", "7", "192.0.2.1")
  expect hop.time.instant() == 1_799_143_200
}

test "a greeting's unmatched parenthesis can't hide the receiver's name" {
  clause = each(
    "a by fake( (unknown [192.0.2.1])",
    "[192.0.2.1] (helo=a) by fake)",
    "[192.0.2.1] (helo=a) by fake )",
    "[192.0.2.1] (helo=a) by fake ()",
  )
  expect hop_of("from {clause} by mx (Postfix); 5 Jan 2027 10:00 +0000").label() == "mx"
}

test "a line may lack its sender, its server, its semicolon or its time" {
  expect hop_of("by mx (Postfix, from userid 0); 5 Jan 2027 10:00 +0000").sender is none
  expect hop_of("(qmail 12 invoked by uid 89); 5 Jan 2027 10:00 -0000").server is none
  expect hop_of("from a by b").time == :missing
  untidy = each(
    "by mx with SMTP id 7 2027-01-05 10:00:00.5 +0000 UTC m=+1.5",
    "by mx (SG) with HTTP id 7 Tue, 05 Jan 2027 10:00:00.123 +0000 (UTC)",
    "by mx (never closed; 5 Jan 2027 10:00 +0000",
  )
  expect hop_of(untidy).time.instant() == 1_799_143_200
}

test "a hop takes nothing from a field that has run into its own" {
  next = each(
    " Received: from a (192.0.2.1) by b; 5 Jan 2027 01:00 +0000",
    "RECEIVED:from a by b; 5 Jan 2027 01:00 +0000",
    " X-Received: from a by b; 5 Jan 2027 01:00 +0000",
    " Date: 5 Jan 2027 01:00 +0000",
    " Subject: from me; 5 Jan 2027 01:00 +0000",
  )
  hop = hop_of("by c; 5 Jan 2027 10:00 +0000{next}")
  expect hop.flaw == :run_on and hop.label() == "c" and hop.sender is none
  expect hop.time.instant() == 1_799_143_200
  expect hop_of("by c{next}").time == :missing
}

test "a colon in a greeting, a comment or a clause doesn't begin a field" {
  hop = hop_of("from a: (Authenticated sender: me) by mx:25 id: 7; 5 Jan 2027 10:00 +0000")
  expect hop.flaw is none and hop.time.instant() == 1_799_143_200
}

test "a quoted address, a certificate or a zone's name doesn't make a line ambiguous" {
  line = each(
    `by mx for <"Jo Fenwick"@ours.example>; Tue, 5 Jan 2027 11:00:00 +0100 (CET; winter)`,
    `from a (Client CN "a", Issuer "b" (verified OK)) by mx; 5 Jan 2027 11:00 +0100 CET`,
    "from a (192.0.2.1); by mx; 2027-01-05 10:00:00.5 +0000 UTC m=+1.5",
    "by mx; Tue, 5 Jan 2027 10:00:00 GMT (envelope-from a@b.example)",
  )
  expect hop_of(line).flaw is none and hop_of(line).time.instant() == 1_799_143_200
}

test "hops follow the pasted lines from the bottom up, whatever their times" (hours: List<u8>) {
  var pasted = ""
  for i, hour in hours {
    pasted = "Received: by s{i};\n 5 Jan 2027 {hour % 30}:00 +0000\nX-Received: by x\n{pasted}"
  }

  hops = read_hops(read_headers(pasted))
  expect hops.map(hop => hop.label()) == List.filled_by(hours.size, i => "s{i}")
}

test "no jumble of a header's pieces causes a panic" (picks: List<u8>) {
  pieces = ["from", "by", " ", " ", "(", ")", ";", "[", "]", "é", "helo=", "::1", "@", ".", "\n"]
  value = jumble(pieces, picks)
  expect read_hops(read_headers("Received: by top\nTo: me\nReceived: {value}")).size == 2
  expect read_hops(read_headers("Received: {value}")).size <= 1
}
