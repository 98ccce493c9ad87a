// Puts into words who handed a hop the message. The two wordings differ only where no name was
// looked up. Then the border plays the greeting down, since a sender can give any, but a remark on
// names has to quote it, since it's the name that was compared.
import ./hop { Hop }

// Names the sender by what the server saw, and not by what it was told.
pub fn sender_as_seen(hop: Hop) -> Text {
  likeliest = name_likeliest(hop)
  others = hop.other_addresses().map(address => "{address}").join(" or ")
  if others.is_empty() { likeliest } else { "{likeliest}, or perhaps from {others}" }
}

// Names the sender by the name that was compared with the hop before.
pub fn sender_as_compared(hop: Hop) -> Text {
  (none, some(greeting)) =
    (hop.sender?.lookup, hop.sender?.greeting) else return sender_as_seen(hop)
  address = hop.sender?.address else return greeting.label()
  "{greeting.label()} ({address})"
}

fn name_likeliest(hop: Hop) -> Text {
  sender = hop.sender else return "a program on the same machine"
  match (sender.lookup, sender.address, sender.greeting) {
    (some(name), some(address), _) if hop.is_lookup_sure() => "{name.label()} ({address})"
    (some(name), some(address), _) => "{address} (said to be {name.label()})"
    (none, some(address), _) => "{address}"
    (_, none, some(name)) => "a machine calling itself {name.label()}"
    (_, none, none) => "an unnamed machine"
  }
}
