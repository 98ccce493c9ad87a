// A hop is one server's receipt of the message, as its Received field tells it.
import addr { Addr }
import ./clauses { is_ambiguous, own_part, split_clauses }
import ./fields { Field, fields_are_in_order }
import ./headers { Headers }
import ./host { Host, is_internal, read_address, read_host }
import ./likeliest_sender { Sender, read_likeliest_sender }
import ./possible_senders {
  PossibleSender, find_possible_senders, has_only_greeting, misses_no_address,
}
import ./services { Service, service_of }
import ./stamp { Reading, read_time }

const angle_brackets = ascii_set("<>")

// The name and the time in a line that has a flaw may be the sender's own words.
pub type Flaw =
  | run_on  // Another field has run into it, and only what comes before that was read.
  | ambiguous

pub data Hop {
  field: Field,
  flaw: Flaw?,
  // A Received line was left out above this one, so a later part of the journey is missing.
  is_below_stray: Bool = false,
  server: Host?,
  server_address: Addr?,
  // This is the likeliest sender. There's none when one program passes the message to another on
  // the same machine.
  sender: Sender?,
  // These are all the addresses that could be the sender's, however the line is read.
  possible_senders: List<PossibleSender>,
  has_only_greeting: Bool,
  protocol: Text,
  queue_id: Text,
  recipient: Text,
  written_time: Text,
  time: Reading,
}

// Each server adds its field at the top, so the journey is the Received fields from the bottom up.
pub fn read_hops(headers: Headers) -> List<Hop> {
  spec received = headers.fields.filter(field => field.is_received())
  claim result.size == received.size
  claim every i, hop in result { hop.field == received[received.size - 1 - i] }
  claim every hop in result {
    misses_no_address(hop.field.value.lower_ascii(), hop.possible_senders)
  }

  claim every hop in result { has_own_time(hop) }
  claim every hop in result { hop.is_below_stray == headers.has_stray_above(hop.field) }
  claim if fields_are_in_order(headers.fields) { climbs_the_paste(result) }

  fields = headers.fields.filter(field => field.is_received()).reversed()
  fields.map(field => Hop { ..read_hop(field), is_below_stray: headers.has_stray_above(field) })
}

fn read_hop(field: Field) -> Hop {
  claim result.field == field and has_own_time(result)
  claim misses_no_address(field.value.lower_ascii(), result.possible_senders)

  own = own_part(field.value)
  clauses = split_clauses(own)
  has_sender = clauses.by_keyword.has("from")
  id = clauses.words("id").first() else ""
  Hop {
    field,
    flaw: find_flaw(field.value, own, clauses.time),
    server: read_host(clauses.words("by").first() else ""),
    server_address: clauses.tokens("by").filter_map(token => read_address(token.text)).first(),
    sender: if has_sender { read_likeliest_sender(clauses.tokens("from")) } else { none },
    possible_senders: find_possible_senders(field.value),
    has_only_greeting: has_only_greeting(field.value),
    protocol: clauses.words("with").join(" "),
    queue_id: if is_exchange_version(id) { "" } else { id },
    recipient: (clauses.words("for").first() else "").trim_chars(angle_brackets),
    written_time: clauses.time,
    time: read_time(clauses.time),
  }
}

// Exchange writes its version, such as 15.20.7135.25, where other servers write a queue id.
fn is_exchange_version(id: Str) -> Bool {
  parts = id.split('.').list()
  parts.size == 4 and parts.all(part => not part.is_empty() and part.bytes.all(it => it.is_digit()))
}

fn find_flaw(value: Str, own: Str, time: Str) -> Flaw? {
  if own.size < value.size { return :run_on }
  if is_ambiguous(own, time) { :ambiguous } else { none }
}

// These are the name and the address that the server gave for itself.
pub fn Hop.hosts(self) -> List<Host> {
  [@server, @server_address.map(address => Host.address(address))].filter_map(host => host)
}

pub fn Hop.label(self) -> Text { @server?.label() else "(unnamed server)" }

pub fn Hop.service(self) -> Service? { service_of(try @server) }

// A greeting can imitate any address, so an outside one is never passed over in silence.
pub fn Hop.other_addresses(self) -> List<Addr> {
  addresses = Set.of(@possible_senders.map(seen => seen.address)).keys()
  addresses.filter(address => not is_internal(address) and @sender?.address != address)
}

// Says whether the sender's name was looked up in a way that no greeting can imitate.
pub fn Hop.is_lookup_sure(self) -> Bool {
  sender = @sender else return false
  @possible_senders.all(seen => sender.address != seen.address or seen.lookup == sender.lookup)
}

// Says whether the address that was read as the sender's is in the line only as its greeting.
pub fn Hop.is_address_a_greeting(self) -> Bool {
  address = @sender?.address else return false
  @sender?.greeting == Host.address(address)
    and @possible_senders.count(seen => seen.address == address) < 2
}

// Each hop was pasted above the one before it, so no time stamp can have changed their order.
pub spec fn climbs_the_paste(hops: [Hop]) -> Bool {
  every i in 1..hops.size { hops[i].field.first_line < hops[i - 1].field.first_line }
}

// A hop's time is read from text in its own field, and not from one that has run into it.
pub spec fn has_own_time(hop: Hop) -> Bool {
  own_part(hop.field.value).contains(hop.written_time) and hop.time == read_time(hop.written_time)
}
