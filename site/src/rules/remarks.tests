import ./fixtures { hops_from }

test "a mismatch quotes the name that failed to match, and not just its address" {
  hops = hops_from(["by a.example", "from b.example (192.0.2.1) by c.example"])
  expect explain_handoff(hops[0], hops[1])?.contains("from b.example (192.0.2.1).") == true
}
