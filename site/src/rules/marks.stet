// A mark is how the technician says that some servers are hers.
import addr { Net }
import ./hop { Hop }
import ./host { Host }
import ./services { Service, read_service }

const not_in_names = ascii_set(" \t/\\@*:,;()[]<>\"")

pub type Mark = domain(Text) | network(Net) | service(Service)

// Reads a name, a domain, an address, a network such as 192.0.2.0/24, or a service's name.
pub fn read_mark(typed: Str) -> Mark? {
  if read_service(typed) is some(service) { return :service(service) }
  if addr.parse_net_masked(typed.trim()) is some(network) { return :network(network) }
  name = typed.trim().trim_prefix("*").trim_prefix("@").trim_prefix(".").trim_suffix(".")
  labels = name.split('.').list()
  if name.bytes.find_in(not_in_names) is not none or labels.has("") { return none }

  // No name ends in a number, so that's a mistyped address.
  if (try labels.last()).to_int() is not none { return none }
  :domain(name.lower_ascii())
}

// A domain covers the names under it. A single word doesn't, or "com" would cover half the world.
// A service covers no host, since its other customers send from the same names and addresses.
pub fn Mark.covers(self, host: Host) -> Bool {
  // A name that only ends like ours, as yours.example does like ours.example, isn't covered.
  claim if result and self is :domain(domain) {
    host is :name(name)
      and name.ends_with(domain)
      and (name.size == domain.size or name[name.size - domain.size - 1] == '.')
  }

  claim if self is :service(_) { not result }

  match (self, host) {
    (:domain(domain), :name(name)) =>
      name == domain or (domain.has('.') and name.ends_with(".{domain}"))
    (:network(network), :address(address)) => network.contains(address)
    else => false
  }
}

pub fn is_marked(host: Host, marks: [Mark]) -> Bool { marks.any(mark => mark.covers(host)) }

// Says whether a hop bears a marked name or address, or a chosen service's, which isn't to say that
// it's genuine.
pub fn looks_like_ours(hop: Hop, marks: [Mark]) -> Bool {
  hop.hosts().any(host => is_marked(host, marks)) or chosen_service(hop, marks) is not none
}

// Returns the hop's service, if the technician has said that her mail is on it.
pub fn chosen_service(hop: Hop, marks: [Mark]) -> Service? {
  claim every service: Service {
    (result == service) == (hop.service() == service and marks.has(:service(service)))
  }

  Service.all.first_where(service => marks.has(:service(service)) and hop.service() == service)
}

// Returns what to type to mark this hop's server.
pub fn mark_for(hop: Hop) -> Text? { hop.hosts().first_where(can_be_marked)?.label() }

// The last named server delivered the message, so its domain is most likely the technician's.
pub fn likely_domain(hops: [Hop]) -> Text? {
  hops.filter_map(hop => hop.server).filter(can_be_marked).filter_map(host => host.domain()).last()
}

// Returns every domain, name and address on a journey, from its end to its start.
pub fn possible_marks(hops: [Hop]) -> List<Text> {
  var found = Set<Text>()
  for hop in reverse hops {
    for host in hop.hosts().filter(can_be_marked) {
      if host.domain() is some(domain) { _ = found.add(domain) }
      _ = found.add(host.label())
    }

    if hop.sender?.address is some(address) { _ = found.add("{address}") }
  }

  found.keys()
}

fn can_be_marked(host: Host) -> Bool { read_mark(host.label())?.covers(host) else false }
