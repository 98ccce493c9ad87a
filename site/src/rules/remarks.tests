import ./fixtures { hops_from }

test "a mismatch quotes the name that failed to match, and not just its address" {
  hops = hops_from(["by a.example", "from b.example (192.0.2.1) by c.example"])
  expect explain_handoff(hops[0], hops[1])?.contains("from b.example (192.0.2.1).") == true
}

test "a disputed handoff quotes the greeting that was given" {
  hops = hops_from(["by a.bank.example", "from b.bank.example (x.isp.example [192.0.2.1]) by c"])
  expect explain_handoff(hops[0], hops[1])
    == "The sender answered to b.bank.example, but it connected from x.isp.example (192.0.2.1)."
}

test "a break in the chain that has no address to blame is explained too" {
  hops = hops_from(["by a", "from b (hidden) by c", "by d To: me"])
  expect explain_break(1, hops[1], none)
    .contains("hop 2 got the message from a machine calling itself b,")
  expect explain_break(2, hops[2], none).starts_with("Hop 3 can't vouch for it")
  below = hops_from(["by a", "by d\nTo: me Received: by e"])[0]
  expect explain_break(0, below, none).starts_with("A later Received line was left out")
}
