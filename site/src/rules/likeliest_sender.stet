// Finds the one likeliest sender in a "from" clause, which is a server's account of who handed it
// the message. It goes by the styles that servers write in, so a greeting that imitates one can
// fool it. That's why trust also looks at every sender that possible_senders.stet finds.
import addr { Addr }
import ./clauses { Token }
import ./host { Host, is_internal, read_address, read_host }
import ./possible_senders { PossibleSender, find_possible_senders }

pub data Sender {
  // This is the name that the sender gave for itself, and it can give any.
  greeting: Host? = none,
  // The receiver saw this address for itself, and found this name for it in the DNS.
  address: Addr? = none,
  lookup: Host? = none,
}

pub fn Sender.hosts(self) -> List<Host> {
  [@greeting, @lookup, @address.map(address => Host.address(address))].filter_map(host => host)
}

pub fn read_likeliest_sender(tokens: [Token]) -> Sender {
  has_word = tokens.first()?.is_comment == false
  first = if has_word { read_host(tokens[0].text) } else { none }

  // Later notes can quote the sender's certificate or login, which may say anything.
  rest = tokens[if has_word { 1 } else { 0 }..]
  notes = rest.first_items(if has_word { 2 } else { 3 }).map(words_in)
  noted = likeliest_in_notes(notes)
  match greeting_in(notes.first() else []) {
    some(greeting) => read_with_helo(first, greeting, noted)
    none => read_without_helo(first, rest, noted)
  }
}

// Exim writes "lookup ([address] helo=greeting)" and qmail "lookup (HELO greeting) (address)". The
// first word is the receiver's, and is the address if it found no name.
fn read_with_helo(first: Host?, greeting: Str, noted: PossibleSender?) -> Sender {
  Sender {
    greeting: read_host(greeting),
    address: if noted is some(seen) { seen.address } else { address_of(first) },
    lookup: if first is some(:name(_)) { first } else { none },
  }
}

// Postfix writes "greeting (lookup [address])" and Exchange "greeting (address)". Other servers
// write an untidy note, or only the address.
fn read_without_helo(first: Host?, rest: [Token], noted: PossibleSender?) -> Sender {
  likeliest = if noted is none { likeliest_in_untidy_notes(rest) } else { noted }
  seen = likeliest else return Sender { greeting: first, address: lone_address(first, rest) }
  Sender { greeting: first, address: seen.address, lookup: seen.lookup }
}

fn likeliest_in_notes(notes: [List<Text>]) -> PossibleSender? {
  likeliest_of(notes.flat_map(addresses_in_note))
}

// In any other style, the sender's address is in a word, the first comment or a "(name [address])".
fn likeliest_in_untidy_notes(tokens: [Token]) -> PossibleSender? {
  first_comment = tokens.first_where(token => token.is_comment)?.start
  notes =
    tokens.filter(it => not it.is_comment or it.start == first_comment or it.text.ends_with("]"))
  likeliest_of(notes.flat_map(token => find_possible_senders("({token.text})")))
}

// The last outside address wins, so a sender gains nothing by slipping one into its greeting.
fn likeliest_of(senders: [PossibleSender]) -> PossibleSender? {
  senders.reversed().max_by(seen => not is_internal(seen.address))
}

// A private address is a common greeting, and a note after it may have hidden the real one.
fn lone_address(first: Host?, rest: [Token]) -> Addr? {
  address = try address_of(first)
  if is_internal(address) and not rest.is_empty() { none } else { address }
}

fn address_of(host: Host?) -> Addr? {
  if host is some(:address(address)) { address } else { none }
}

fn words_in(token: Token) -> List<Text> {
  spaced = token.text.lower_ascii().replace("(", " ").replace(")", " ").replace("helo=", "helo ")
  spaced.words().list().map(word => Text(word))
}

fn greeting_in(words: List<Text>) -> Text? {
  words.get((try words.find_where(word => word is "helo" | "ehlo")) + 1)
}

fn addresses_in_note(words: List<Text>) -> List<PossibleSender> {
  var senders = List<PossibleSender>()
  for i, word in words {
    if i > 0 and words[i - 1] is "helo" | "ehlo" { continue }
    if word.starts_with("ident=") { continue }
    address = read_address(without_user(word)) else continue

    // Sendmail adds "may be forged" when the name doesn't lead back to the address.
    has_lookup = i == 1 and not words.has("forged")
    lookup = if has_lookup { read_host(without_user(words[0])) } else { none }
    senders.push(PossibleSender { address, lookup })
  }

  senders
}

fn without_user(word: Str) -> Str { word.cut_last('@').1 else word }
