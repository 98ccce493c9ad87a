// A server goes by a name or by an address. Both are kept in one spelling, so that they compare.
import addr { Addr }

const wrapping = ascii_set("[]<>\",")

pub type Host = name(Text) | address(Addr)

pub fn read_host(word: Str) -> Host? {
  if read_address(word) is some(address) { return :address(address) }
  name = word.trim_chars(wrapping).trim_suffix(".").lower_ascii()
  if name.is_empty() or name == "unknown" { none } else { :name(name) }
}

// Reads forms such as 192.0.2.1, [192.0.2.1]:25 and [IPv6:fe80::1%4].
pub fn read_address(word: Str) -> Addr? {
  lower = word.lower_ascii()
  bare = lower.cut(']').0.trim_chars(wrapping).trim_prefix("ipv6:").cut('%').0
  address = addr.parse(bare) else try addr.parse_endpoint(bare)?.address
  address.unmapped()
}

pub fn Host.label(self) -> Text {
  match self {
    :name(name) => name
    :address(address) => "{address}"
  }
}

// Nobody on the internet can connect from an internal address.
pub fn is_internal(address: Addr) -> Bool { address.scope() is :loopback | :private | :link_local }

pub fn Host.is_loopback(self) -> Bool {
  match self {
    :name(name) => name is "localhost" | "localhost.localdomain"
    :address(address) => address.scope() is :loopback
  }
}

// Guesses the domain that a name's owner registered. A short label under a country's code, as in
// co.uk, is taken to be shared, so a wrong guess tends to be too narrow and not too wide.
pub fn Host.domain(self) -> Text? {
  :name(name) = self else return none
  labels = name.split('.').list()
  count = labels.size
  if count < 2 or @is_loopback() { return none }
  is_shared = count > 2 and labels[count - 1].size == 2 and labels[count - 2].size <= 3
  labels[count - (if is_shared { 3 } else { 2 })..].join(".")
}
