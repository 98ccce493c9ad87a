// Compares a server's name for itself with the next server's account of who sent it the message.
import ./hop { Hop }
import ./host { Host, is_internal }
import ./likeliest_sender { Sender }

pub type Handoff =
  | same
  | related   // The names differ, but seem to have one owner.
  | disputed  // The sender used a fitting name, but its address belongs to another domain.
  | different
  | unknown  // There's nothing to compare.

pub fn Handoff.is_mismatch(self) -> Bool { self is :different | :disputed }

pub fn compare(before: Hop, after: Hop) -> Handoff {
  // No greeting can hide that the message came from an outside address in another domain.
  claim if after.sender is some(it)
      and it.address is some(address)
      and it.lookup?.domain() is some(found)
      and before.server?.domain() is some(claimed) {
    found == claimed or is_internal(address) or result.is_mismatch()
  }

  sender = after.sender else return :unknown
  own = distinctive(before.hosts())

  // A server that was called from its own machine has named the sender by naming itself.
  is_local = sender.address?.scope() == :loopback
  told = distinctive(if is_local { sender.hosts() + after.hosts() } else { sender.hosts() })

  is_same = own.any(host => told.has(host))
  if is_same or own.any(a => told.any(b => are_related(a, b))) {
    if is_disputed(before, sender) { return :disputed }
    return if is_same { :same } else { :related }
  }

  if own.any(a => told.any(b => (a is :name(_)) == (b is :name(_)))) {
    :different
  } else {
    :unknown
  }
}

// Every machine can call itself localhost.
fn distinctive(hosts: [Host]) -> List<Host> { hosts.filter(host => not host.is_loopback()) }

fn is_disputed(before: Hop, sender: Sender) -> Bool {
  address = sender.address else return false
  found = sender.lookup?.domain() else return false
  claimed = before.server?.domain() else return false
  found != claimed and not is_internal(address)
}

fn are_related(a: Host, b: Host) -> Bool {
  if a.domain() is some(domain) and b.domain() == domain { return true }
  is_short_for(a, b) or is_short_for(b, a)
}

fn is_short_for(short: Host, long: Host) -> Bool { long.label().cut('.').0 == short.label() }
