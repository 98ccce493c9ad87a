import ./fixtures { hops_from }

fn handoff(before: Str, after: Str) -> Handoff {
  hops = hops_from([before, after])
  compare(hops[0], hops[1])
}

test "a name or an address in common is a match" {
  expect handoff("by A.shop.example.", "from a.SHOP.example ([192.0.2.1]) by z") == :same
  expect handoff("by a.shop.example", "from pc (a.shop.example [192.0.2.1]) by z") == :same
  expect handoff("by a (192.0.2.1)", "from b ([192.0.2.1]) by z") == :same
  expect handoff("by a", "from localhost ([127.0.0.1]) by a") == :same
}

test "another name of the same owner is told apart from a stranger's" {
  expect handoff("by a.shop.example", "from b.shop.example by z") == :related
  expect handoff("by exch1", "from exch1.shop.example by z") == :related
  expect handoff("by a.shop.example", "from a.myshop.example by z") == :different
  expect handoff("by a.shop.co.uk", "from a.bank.co.uk by z") == :different
}

test "a borrowed greeting is disputed by the address behind it" {
  expect handoff("by a.bank.example", "from a.bank.example (x.isp.example [192.0.2.1])")
    == :disputed
  expect handoff("by a.bank.example", "from a.bank.example (x.bank.example [192.0.2.1])") == :same
}

test "a greeting that's only like the borrowed name is disputed too" {
  after = "from {each("a", "b.bank.example")} (x.isp.example [192.0.2.1])"
  expect handoff("by a.bank.example", after) == :disputed
}

test "a missing name is no mismatch" {
  expect handoff("by a", each("by z", "from unknown by z", "from [192.0.2.1] by z")) == :unknown
  expect handoff(each("by localhost", "(qmail 1)"), "from a by z") == :unknown
}
