import ./fixtures { hops_from, journey_of }

fn remark_on(before: Str, after: Str) -> Text? {
  explain_handoff(journey_of("Received: {after}\nReceived: {before}", []), 1)?.text
}

test "a mismatch quotes the name that failed to match, and not just its address" {
  remark = remark_on("by a.example", "from b.example (192.0.2.1) by c.example")
  expect remark?.contains("from b.example (192.0.2.1).") == true
}

test "a disputed handoff quotes the greeting that was given" {
  remark = remark_on("by a.bank.example", "from b.bank.example (x.isp.example [192.0.2.1]) by c")
  expect remark
    == "The sender answered to b.bank.example, but it connected from x.isp.example (192.0.2.1)."
}

test "a break in the chain that has no address to blame is explained too" {
  hops = hops_from(["by a", "from b (hidden) by c", "by d To: me"])
  expect explain_break(1, hops[1], none)
    .contains("hop 2 got the message from a machine calling itself b,")
  expect explain_break(2, hops[2], none).starts_with("Hop 3 can't vouch for it")
  below = hops_from(["by a", "by d\nTo: me Received: by e"])[0]
  expect explain_break(0, below, none).starts_with("A later Received line was left out")
}
