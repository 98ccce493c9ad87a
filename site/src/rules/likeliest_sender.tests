import ./fixtures { hop_of }

// Returns the greeting, the name that was looked up, and the address.
fn sender_in(clause: Str) -> Text {
  sender = hop_of("from {clause} by mx; 5 Jan 2027 10:00 +0000").sender else return "nobody"
  address = sender.address.map(it => "{it}")
  [sender.greeting?.label(), sender.lookup?.label(), address].map(it => it else "-").join(" ")
}

test "each mail server's way of naming the sender is understood" {
  expect sender_in("said (found [192.0.2.1])") == "said found 192.0.2.1"
  expect sender_in("said (root@found [IPv6:2001:db8::1])") == "said found 2001:db8::1"
  expect sender_in("said (unknown [192.0.2.1])") == "said - 192.0.2.1"
  expect sender_in(each("said (192.0.2.1)", "said [192.0.2.1]")) == "said - 192.0.2.1"
  expect sender_in("found ([192.0.2.1]:4021 helo=said)") == "said found 192.0.2.1"
  expect sender_in("[192.0.2.1] (port=4021 helo=said)") == "said - 192.0.2.1"
  expect sender_in("found (HELO said) (me@192.0.2.1)") == "said found 192.0.2.1"
  expect sender_in("(found [192.0.2.1])") == "- found 192.0.2.1"
  expect sender_in("said") == "said - -"
}

test "an address is read from an untidy note, or after a greeting of several words" {
  expect sender_in("said (found[192.0.2.1])") == "said found 192.0.2.1"
  expect sender_in("said(mailfrom:a@b.example ip:192.0.2.1)") == "said - 192.0.2.1"
  expect sender_in("said a b (found [192.0.2.1])") == "said found 192.0.2.1"
  expect sender_in("said;x (192.0.2.1)") == "said - 192.0.2.1"
  expect sender_in("[10.0.0.1] (unknown[192.0.2.1])") == "10.0.0.1 - 192.0.2.1"
}

test "nothing that a sender says is taken for what the server saw" {
  expect sender_in("[10.0.0.1] (unknown [192.0.2.1])") == "10.0.0.1 - 192.0.2.1"
  expect sender_in("[192.0.2.1] (helo=[10.0.0.1])") == "10.0.0.1 - 192.0.2.1"
  expect sender_in("unknown (HELO 10.0.0.1) (192.0.2.1)") == "10.0.0.1 - 192.0.2.1"
  expect sender_in("said(ours [10.0.0.1]) (found [192.0.2.1])") == "said found 192.0.2.1"
  expect sender_in("said(ours [192.0.2.9]) (found [192.0.2.1])") == "said found 192.0.2.1"
  expect sender_in("said (ours [192.0.2.1] (may be forged))") == "said - 192.0.2.1"
  expect sender_in("by (found [192.0.2.1])") == "by found 192.0.2.1"
}

test "a sender's certificate or login can't supply its address or its lookup" {
  certified = "said (unknown [192.0.2.1]) (using TLSv1.3) (Client CN \"a helo b 192.0.2.9\")"
  expect sender_in(certified) == "said - 192.0.2.1"
  expect sender_in("found ([192.0.2.1] helo=said ident=a@192.0.2.9)") == "said found 192.0.2.1"
}
