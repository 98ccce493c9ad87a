import ./fixtures { from_clauses, hop_of, hostile_greeting }

test "a source has the address that the server saw, under no name of the sender's choosing" (
  picks: List<u8>,
) {
  expect sender_as_seen(hop_of("from a ([10.0.0.1]) by mx (192.0.2.1)")) == "10.0.0.1"
  expect sender_as_seen(hop_of("from a ([10.0.0.1]) b (192.0.2.1) by mx"))
    == "10.0.0.1, or perhaps from 192.0.2.1"
  for clause in from_clauses(hostile_greeting(picks), "93.184.216.66") {
    source = sender_as_seen(hop_of("{clause} by mx"))
    expect source.contains("93.184.216.66")
    expect not source.starts_with("box.ours.example (93.184.216.66)")
  }
}

test "a greeting can't pass itself off as where the message came from" {
  expect sender_as_seen(hop_of("from [93.184.216.66] (helo=a(198.51.100.7)) by mx"))
    == "198.51.100.7, or perhaps from 93.184.216.66"
  expect sender_as_seen(hop_of("from bank.example(HELO a) (unknown [93.184.216.66]) by mx"))
    == "93.184.216.66 (said to be bank.example)"
}
