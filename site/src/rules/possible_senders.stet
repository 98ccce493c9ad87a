// Finds every address in a Received line that could be the sender's. The sender's greeting is
// copied into the line, and can imitate any clause or comment, so this doesn't rely on telling
// those apart. It guards likeliest_sender.stet, whose one answer can be fooled: a hop vouches only
// if both readings allow it. So the two are kept separate.
import addr { Addr }
import ./host { Host, read_host }

const word_bytes = ascii_set_where(c => c is 'a'..='z' | '0'..='9' | '.' | ':' | '-' | '_')
const name_bytes = ascii_set_where(c => c is 'a'..='z' | '0'..='9' | '.' | '@' | '-' | '_')
const port_bytes = ascii_set(":0123456789")
const version_bytes = ascii_set(".0123456789")

// `lookup` is the name that the receiver found for the address in the DNS.
pub data PossibleSender { address: Addr, lookup: Host? }

type Word { start: Size, end: Size }

pub fn find_possible_senders(value: Str) -> List<PossibleSender> {
  claim misses_no_address(value.lower_ascii(), result)

  line = value.lower_ascii()
  words = split_words(line)
  by_index = last_by(line, words)
  before_by = possible_senders_among(line, words[..by_index])

  // The rest is the receiver's account of itself, with its own address, or a version like 14.3.1.2.
  if line.starts_with("from") and not before_by.is_empty() { return before_by }
  receiver = words.get(by_index + 1) else return before_by
  versions = sendmail_versions(line, receiver)
  before_by
    + possible_senders_among(line, words[by_index..].filter(word => not versions.has(word.start)))
}

// Sendmail follows its name with the versions of its program and its settings, as in
// "by mx (8.17.1.9/8.17.1.9/Submit)". Returns where they start. One alone could be an address.
fn sendmail_versions(line: Str, receiver: Word) -> List<Int> {
  if not line[receiver.end..].starts_with(" (8.") { return [] }
  start = receiver.end + " (".size
  end = line.bytes.skip(start, version_bytes)
  if line[end..].starts_with("/8.") { [start, end + 1] } else { [] }
}

// Says whether the line has nothing between "from" and "by" but one name. Anything more might be an
// address that can't be read.
pub fn has_only_greeting(value: Str) -> Bool {
  // These are how Sendmail and Cyrus say that there was no address to record.
  line = value.lower_ascii().replace(" (localhost) ", " ").replace(" ([unix socket]) ", " ")
  line.words_n(4) is ["from", _, "by", ..] and last_by(line, split_words(line)) == 2
}

// A greeting can include "by", but the receiver's own comes after it.
fn last_by(line: [u8], words: [Word]) -> Size {
  words.find_last_where(word => line[word.start..word.end] == "by") else words.size
}

fn possible_senders_among(line: Str, words: [Word]) -> List<PossibleSender> {
  claim every word in words { is_listed(line.bytes[word.start..word.end], result) }

  words.filter_map(word => possible_sender_at(line, word))
}

fn possible_sender_at(line: Str, word: Word) -> PossibleSender? {
  address = try address_in(line.bytes[word.start..word.end])
  lookup = lookup_beside(line[..word.start], line[word.end..])
  PossibleSender { address: address.unmapped(), lookup }
}

// An address may have a label or a port, as in ip:192.0.2.1:25.
fn address_in(word: [u8]) -> Addr? {
  claim if addr.parse(word) is some(address) { result == address }

  if addr.parse(word) is some(address) { return address }
  if not (word.has(':') or word.ends_with(".")) { return none }
  bare = word.strip_suffix(".") else word
  before_port(bare) else try before_port(try bare.cut(':').1)
}

fn before_port(text: [u8]) -> Addr? { addr.parse(text) else try addr.parse(text.cut_last(':').0) }

// A name counts only where no greeting could have put it: in Postfix's "(lookup [address])", or
// Exim's "from lookup ([address] helo=". qmail's "lookup (HELO greeting)" could all be a greeting.
fn lookup_beside(before: Str, after: Str) -> Host? {
  lead = try before.strip_suffix("[")
  tail = (try after.strip_prefix("]")).trim_start_chars(port_bytes)
  if tail.starts_with(")") { return lone_name(try lead.cut_last('(').1) }
  if not tail.starts_with(" helo=") { return none }
  lone_name(try (try lead.strip_prefix("from ")).strip_suffix("("))
}

// Sendmail puts the sender's login before the name, as in root@mx.example.
fn lone_name(text: Str) -> Host? {
  name = text.trim()
  if name.bytes.skip(0, name_bytes) < name.size { return none }
  host = try read_host(name.cut_last('@').1 else name)
  if host is :name(_) { host } else { none }
}

fn split_words(line: [u8]) -> List<Word> {
  claim every start in 0..line.size {
    if starts_word(line, start) { result.any(word => word.start == start) }
  }

  claim every word in result {
    word.start < line.size and word.end == line.skip(word.start, word_bytes)
  }

  claim every later in 0..result.size {
    every i in 0..later { result[i].start < result[later].start }
  }

  var words = List<Word>()
  for start, byte in line {
    invariant every word in words { word.start < start }

    if word_bytes.has(byte) and (start == 0 or not word_bytes.has(line[start - 1])) {
      words.push(Word { start, end: line.skip(start, word_bytes) })
    }
  }

  words
}

// Every address that stands anywhere before a "by" is found, whatever else the line has.
pub spec fn misses_no_address(line: [u8], senders: [PossibleSender]) -> Bool {
  every by_start in 0..line.size {
    every start in 0..by_start {
      if starts_word(line, by_start)
          and word_at(line, by_start) == "by"
          and starts_word(line, start) {
        is_listed(word_at(line, start), senders)
      }
    }
  }
}

spec fn is_listed(word: [u8], senders: [PossibleSender]) -> Bool {
  address = address_in(word) else return true
  senders.any(seen => seen.address == address.unmapped())
}

spec fn starts_word(line: [u8], at: Int) -> Bool {
  0 <= at < line.size and word_bytes.has(line[at]) and (at == 0 or not word_bytes.has(line[at - 1]))
}

spec fn word_at(line: [u8], start: Int) -> [u8] {
  require 0 <= start < line.size

  line[start..line.skip(start, word_bytes)]
}
