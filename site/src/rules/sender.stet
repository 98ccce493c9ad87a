// Reads a "from" clause, which is a server's account of who handed it the message.
import addr { Addr }
import ./clauses { Token }
import ./host { Host, is_internal, read_address, read_host }
import ./sightings { Sighting, find_sightings }

pub data Sender {
  // This is the name that the sender gave for itself, and it can give any.
  greeting: Host? = none,
  // The receiver saw this address for itself, and found this name for it in the DNS.
  address: Addr? = none,
  lookup: Host? = none,
}

pub fn Sender.hosts(self) -> List<Host> {
  [@greeting, @lookup, @address.map(address => Host.address(address))].filter_map(host => host)
}

// Postfix writes "greeting (lookup [address])", Exchange "greeting (address)", Exim
// "lookup ([address] helo=greeting)" and qmail "lookup (HELO greeting) (address)".
pub fn read_sender(tokens: [Token]) -> Sender {
  has_word = tokens.first()?.is_comment == false
  first = if has_word { read_host(tokens[0].text) } else { none }

  // Later notes can quote the sender's certificate or login, which may say anything.
  rest = tokens[if has_word { 1 } else { 0 }..]
  notes = rest.first_items(if has_word { 2 } else { 3 }).map(words_in)
  greeted = greeting_in(notes.first() else [])
  var sightings = notes.flat_map(sightings_in)
  if sightings.is_empty() and greeted is none { sightings = untidy_sightings(rest) }
  if sightings.is_empty() and first is some(:address(address)) {
    // A private address is a common greeting, and the note after it may have hidden the real one.
    is_greeting = is_internal(address) and greeted is none and not rest.is_empty()
    if not is_greeting { sightings.push(Sighting { address, lookup: none }) }
  }

  // The last outside address wins, so a sender gains nothing by slipping one into its greeting.
  seen = sightings.reversed().max_by(sighting => not is_internal(sighting.address))
  greeting = greeted
    else return Sender { greeting: first, address: seen?.address, lookup: seen?.lookup }
  lookup = if first is some(:name(_)) { first } else { none }
  Sender { greeting: read_host(greeting), address: seen?.address, lookup }
}

// In any other style, the sender's address is in a word, the first comment or a "(name [address])".
fn untidy_sightings(tokens: [Token]) -> List<Sighting> {
  first_comment = tokens.first_where(token => token.is_comment)?.start
  notes =
    tokens.filter(it => not it.is_comment or it.start == first_comment or it.text.ends_with("]"))
  notes.flat_map(token => find_sightings("({token.text})"))
}

fn words_in(token: Token) -> List<Text> {
  spaced = token.text.lower_ascii().replace("(", " ").replace(")", " ").replace("helo=", "helo ")
  spaced.words().list().map(word => Text(word))
}

fn greeting_in(words: List<Text>) -> Text? {
  words.get((try words.find_where(word => word is "helo" | "ehlo")) + 1)
}

fn sightings_in(words: List<Text>) -> List<Sighting> {
  var sightings = List<Sighting>()
  for i, word in words {
    if i > 0 and words[i - 1] is "helo" | "ehlo" { continue }
    if word.starts_with("ident=") { continue }
    address = read_address(without_user(word)) else continue

    // Sendmail adds "may be forged" when the name doesn't lead back to the address.
    has_lookup = i == 1 and not words.has("forged")
    lookup = if has_lookup { read_host(without_user(words[0])) } else { none }
    sightings.push(Sighting { address, lookup })
  }

  sightings
}

fn without_user(word: Str) -> Str { word.cut_last('@').1 else word }
