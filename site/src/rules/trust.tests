import ./fixtures { hops_from }
import ./marks { read_mark }

const theirs = "from pc ([10.1.1.1]) by out.theirs.example"
const gateway = "from out.theirs.example (out.theirs.example [192.0.2.1]) by mx.ours.example"
const mailbox = "from mx.ours.example (10.0.0.2) by box.ours.example (10.0.0.3)"

fn border(journey: List<Text>, typed: List<Text>) -> Int {
  find_border(hops_from(journey), typed.filter_map(text => read_mark(text)))
}

test "nothing is verified until one of the message's servers is marked" {
  expect border([], ["ours.example"]) == 0
  expect border([theirs, gateway, mailbox], []) == 3
  expect border([theirs, gateway, mailbox], ["other.example"]) == 3
}

test "trust begins where the message reached a marked server" {
  expect border([theirs, gateway, mailbox], [each("ours.example", "mx.ours.example")]) == 1
  expect border([theirs, gateway, mailbox], [each("box.ours.example", "10.0.0.0/8")]) == 2
  expect border([gateway, mailbox], ["ours.example"]) == 0
}

test "a forged line with our name is unverified, even right under our own" {
  forged = "from boss ([10.0.0.9]) by box.ours.example"
  greeted = "from box.ours.example (unknown [192.0.2.66]) by mx.ours.example"
  expect border([forged, theirs, gateway, mailbox], ["ours.example"]) == 2
  expect border([forged, greeted, mailbox], ["ours.example"]) == 1
}

test "a public handoff is vouched for by a marked address or a marked lookup" {
  by_address = "from mx.ours.example (198.51.100.2) by box.ours.example"
  by_lookup = "from mx (mx.ours.example [198.51.100.2]) by box.ours.example"
  expect border([gateway, by_address], ["ours.example"]) == 1
  expect border([gateway, by_address], ["ours.example", "198.51.100.0/24"]) == 0
  expect border([gateway, by_lookup], ["ours.example"]) == 0
}

test "steps inside one machine don't break the chain" {
  step = each(
    "(qmail 1 invoked by uid 89)",
    "from localhost by localhost",
    "from mx.ours.example by lda",
  )
  expect border([theirs, gateway, step], ["mx.ours.example"]) == 1
}

test "a message that left and came back is verified only from its return" {
  left = "from pc ([10.0.0.9]) by mx.ours.example"
  list = "from mx.ours.example (mx.ours.example [198.51.100.2]) by out.theirs.example"
  expect border([left, list, gateway, mailbox], ["ours.example"]) == 2
}
