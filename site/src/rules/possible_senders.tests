fn seen_in(value: Str) -> List<Text> {
  find_possible_senders(value).map(it => "{it.lookup?.label() else "-"} {it.address}")
}

test "an address is found whatever is around it" {
  note = each(
    "(unknown[192.0.2.1])",
    "(mailfrom:a@b.example ip:192.0.2.1)",
    "(é192.0.2.1:4021)",
    "client=192.0.2.1.",
    "[IPv6:::FFFF:192.0.2.1]",
  )
  expect seen_in("from said {note} by mx") == ["- 192.0.2.1"]
}

expect seen_in("from a ({each("", "IPv6:", "ip:")}2001:DB8::1{each("", "%4", ":51234")}) by mx")
  == ["- 2001:db8::1"]

test "a name that has numbers in it isn't an address" {
  expect seen_in("from 1.2.0.192.isp.example (host-192.0.2.1.isp.example) by mx").is_empty()
}

test "what follows the last by is skipped only if the sender has an address before it" {
  expect seen_in("from a (10.0.0.1) by mx (192.0.2.1) id 14.3.1.2") == ["- 10.0.0.1"]
  expect seen_in("from a (10.0.0.1) by b (192.0.2.1)BY mx") == ["- 10.0.0.1", "- 192.0.2.1"]
  expect seen_in("by mx from a (10.0.0.1) by b (192.0.2.1)") == ["- 10.0.0.1", "- 192.0.2.1"]
  expect seen_in("from a by mx (client 192.0.2.1)") == ["- 192.0.2.1"]
}

test "a lookup counts where only the receiver could have written it" {
  clause = each(
    "said (found [192.0.2.1])",
    "said (root@Found.[192.0.2.1]:25)",
    "found ([192.0.2.1]:25 helo=said)",
  )
  expect seen_in("from {clause} by mx") == ["found 192.0.2.1"]
}

test "a name that the sender could have written isn't a lookup" {
  clause = each(
    "said ([192.0.2.1])",
    "said (said [192.0.2.1]",
    "said (HELO said) (192.0.2.1)",
    "(HELO said [192.0.2.1])",
    "(mailfrom:a@said [192.0.2.1])",
    "said (said [192.0.2.1] (may be forged))",
    "said (10.0.0.1 [192.0.2.1])",
  )
  expect seen_in("from {clause} by mx").last() == "- 192.0.2.1"
}

expect has_only_greeting(each("from a by mx", "FROM [a.example]\tBY mx (Dovecot) with LMTP"))

expect not has_only_greeting(
  each(
    "",
    "from a",
    "from a (x) by mx",
    "from a ([█]) by mx",
    "from a;x by mx",
    "from a by b by mx",
  )
)
