// Finds where trust ends. A sender can put any Received lines it likes into a message, even ones
// that bear the technician's own names. It can't touch those that are added afterward, so trust
// starts at the last hop and reaches back only while each server vouches for the one before it.
import addr { Addr }
import ./hop { Hop }
import ./host { Host, is_internal }
import ./marks { Mark, chosen_service, is_marked, looks_like_ours }
import ./possible_senders { PossibleSender }
import ./services { Service, service_of }

// A hop is ordinary unless it belongs to a service that's chosen.
type Role = ordinary | inner(service: Service, is_address_a_greeting: Bool) | entrance(Service)

// Returns the first verified hop, or `hops.size` if there's none. All before it are unverified.
pub fn find_border(hops: [Hop], marks: [Mark]) -> Size {
  // The border is the earliest marked server that an unbroken chain leads back to.
  claim result <= hops.size
  claim if result < hops.size {
    can_be_border(hops[result], marks) and is_reached(hops, result, marks)
  }

  claim every i in 0..result {
    not (can_be_border(hops[i], marks) and is_reached(hops, i, marks))
  }

  // Nothing that a stranger handed over is verified, whatever it says.
  claim every i, hop in hops {
    if is_from_stranger(hop, marks) { result >= i }
  }

  // No choice excuses an outside address that isn't the hop's own service's, whatever its names.
  claim every i, hop in hops {
    every seen in hop.possible_senders {
      if is_outsider(seen.address, seen.lookup, marks) and result < i {
        is_hosted(hop, marks) and service_of(:address(seen.address)) == hop.service()
      }
    }
  }

  // Trust passes an entrance only toward a marked server that's outside the service.
  claim every i, hop in hops {
    if is_chosen_entrance(hop, marks) and result < i { is_from_own_server(hop, marks) }
  }

  // Trust doesn't reach across what wasn't read.
  claim every i in result..hops.size { hops[i].flaw is none and not hops[i].is_below_stray }

  claim if marks.is_empty() { result == hops.size }

  start = last_break(hops, marks) else 0
  for i in start..hops.size {
    if can_be_border(hops[i], marks) { return i }
  }

  hops.size
}

fn can_be_border(hop: Hop, marks: [Mark]) -> Bool { looks_like_ours(hop, marks) and is_intact(hop) }

// The sender may have written part of a line with a flaw, and one that was left out may name a
// stranger.
fn is_intact(hop: Hop) -> Bool { hop.flaw is none and not hop.is_below_stray }

// Returns the last hop that doesn't vouch for the one before it.
pub fn last_break(hops: [Hop], marks: [Mark]) -> Size? {
  hops.find_last_where(hop => not vouches(hop, marks))
}

// Says whether a hop got the message from its own machine, its own network or a marked server.
fn vouches(hop: Hop, marks: [Mark]) -> Bool {
  spec is_sound = hop.flaw is none
    and not (hop.is_below_stray or is_from_stranger(hop, marks))
    and (not is_chosen_entrance(hop, marks) or is_from_own_server(hop, marks))
  spec has_no_address = hop.sender is some(sender) and sender.address is none
  claim if not has_no_address { result == is_sound }
  claim if has_no_address {
    result
      == (is_sound
        and hop.has_only_greeting
        and hop.sender?.greeting is some(name)
        and (name.is_loopback() or is_marked(name, marks)))
  }

  if not is_intact(hop) or is_shut_entrance(hop, marks) { return false }
  if outside_address(hop, marks) is not none { return false }
  sender = hop.sender else return true
  if sender.address is not none { return true }

  // A greeting proves nothing, so it counts only when nothing else was recorded.
  greeting = sender.greeting else return false
  hop.has_only_greeting and (greeting.is_loopback() or is_marked(greeting, marks))
}

fn role_of(hop: Hop, marks: [Mark]) -> Role {
  (some(service), some(server)) = (chosen_service(hop, marks), hop.server) else return :ordinary
  if service.is_entrance(server) { return :entrance(service) }
  :inner(service, hop.is_address_a_greeting())
}

// No mark makes an entrance vouch if it recorded no address, or if its sender may be another
// customer of the same service.
fn is_shut_entrance(hop: Hop, marks: [Mark]) -> Bool {
  :entrance(service) = role_of(hop, marks) else return false
  sender = hop.sender else return true
  if sender.address is none or hop.is_address_a_greeting() { return true }
  sender.hosts().any(host => service_of(host) == service) or hop.possible_senders.any(seen => {
    service_of(:address(seen.address)) == service
      or (seen.lookup is some(name) and service_of(name) == service)
  })
}

// Returns an address that keeps the hop from vouching, unless marking it would be of no use.
pub fn address_to_mark(hop: Hop, marks: [Mark]) -> Addr? {
  if is_shut_entrance(hop, marks) { none } else { outside_address(hop, marks) }
}

// Returns an address that the hop may have got the message from, and that isn't the technician's.
fn outside_address(hop: Hop, marks: [Mark]) -> Addr? {
  role = role_of(hop, marks)
  if hop.sender?.address is some(address) {
    if not is_ours(PossibleSender { address, lookup: hop.sender?.lookup }, role, marks) {
      return address
    }
  }

  hop.possible_senders.last_where(seen => not is_ours(seen, role, marks))?.address
}

fn is_ours(seen: PossibleSender, role: Role, marks: [Mark]) -> Bool {
  if seen.lookup is some(name) and is_marked(name, marks) { return true }
  if is_marked(:address(seen.address), marks) { return true }

  // Google's addresses also read as private, so a service's are settled first.
  match (role, service_of(:address(seen.address))) {
    (:entrance(_), _) => false
    (:inner(service, is_greeting), some(owner)) => owner == service and not is_greeting
    (:ordinary, some(owner)) if marks.has(:service(owner)) => false
    else => is_internal(seen.address)
  }
}

spec fn is_reached(hops: [Hop], index: Int, marks: [Mark]) -> Bool {
  every later in index + 1..hops.size { vouches(hops[later], marks) }
}

// One stranger's address is enough, even if the line was read as naming another sender.
pub spec fn is_from_stranger(hop: Hop, marks: [Mark]) -> Bool {
  if hop.possible_senders.any(seen => is_stranger(seen.address, seen.lookup, hop, marks)) {
    return true
  }

  sender = hop.sender else return false
  sender.address is some(address) and is_stranger(address, sender.lookup, hop, marks)
}

// A stranger is an outsider. But where a choice bears on a service's address, it's a stranger's
// unless it's marked, or a hop of that same service recorded it.
spec fn is_stranger(address: Addr, lookup: Host?, hop: Hop, marks: [Mark]) -> Bool {
  if service_of(:address(address)) is some(owner)
      and (marks.has(:service(owner)) or is_hosted(hop, marks)) {
    is_inside = hop.service() == owner and not hop.is_address_a_greeting()
    return not (is_inside or is_known(address, lookup, marks))
  }

  is_outsider(address, lookup, marks)
}

spec fn is_outsider(address: Addr, lookup: Host?, marks: [Mark]) -> Bool {
  if address.scope() is :loopback | :private | :link_local { return false }
  not is_known(address, lookup, marks)
}

// The address is marked, or the name that it was looked up as is.
spec fn is_known(address: Addr, lookup: Host?, marks: [Mark]) -> Bool {
  is_marked(:address(address), marks) or (lookup is some(name) and is_marked(name, marks))
}

spec fn is_hosted(hop: Hop, marks: [Mark]) -> Bool {
  hop.service() is some(service) and marks.has(:service(service))
}

pub spec fn is_chosen_entrance(hop: Hop, marks: [Mark]) -> Bool {
  hop.server is some(server)
    and service_of(server) is some(service)
    and marks.has(:service(service))
    and service.is_entrance(server)
}

// The hop recorded an address. By every reading of its line, the sender is marked, and has no name
// or address of the hop's own service.
pub spec fn is_from_own_server(hop: Hop, marks: [Mark]) -> Bool {
  sender = hop.sender else return false
  address = sender.address else return false
  if sender.greeting is some(greeting) and service_of(greeting) == hop.service() { return false }
  not hop.is_address_a_greeting()
    and is_own_server(address, sender.lookup, hop, marks)
    and every seen in hop.possible_senders { is_own_server(seen.address, seen.lookup, hop, marks) }
}

spec fn is_own_server(address: Addr, lookup: Host?, hop: Hop, marks: [Mark]) -> Bool {
  if lookup is some(name) and service_of(name) == hop.service() { return false }
  is_known(address, lookup, marks) and service_of(:address(address)) != hop.service()
}

// With no service chosen, the table plays no part in who's marked or who vouches.
pub proof fn unchosen_services_change_nothing(hop: Hop, marks: [Mark], seen: PossibleSender) {
  require every mark in marks { mark is not :service(_) }
  claim looks_like_ours(hop, marks) == hop.hosts().any(host => is_marked(host, marks))
  claim not is_chosen_entrance(hop, marks)
  claim is_stranger(seen.address, seen.lookup, hop, marks)
    == is_outsider(seen.address, seen.lookup, marks)
}
