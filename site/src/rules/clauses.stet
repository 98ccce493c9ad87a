// Splits the value of a Received field into its clauses and its time (RFC 5321, section 4.4).
import ./stamp { Reading, read_time }

const keywords: List<Text> = ["from", "by", "via", "with", "id", "for"]
const word_ends = ascii_set(" \t(;")
const delimiters = ascii_set("()];")
const field_name_bytes = ascii_set_where(c => c is 'a'..='z' | '0'..='9' | '-' | '_')
const most_words_in_time = 8

const simscan_labels: List<Text> = [
  "ppid:", "pid:", "t:", "scanners:", "attach:", "regex:", "clamav:", "trophie:", "spam:", "dspam:",
]

// A token is a word, a semicolon, or what's inside a pair of parentheses.
pub data Token { text: Text, is_comment: Bool, start: Size }

pub data Clauses { by_keyword: Map<Text, List<Token>>, time: Text }

// A paste that has lost its line breaks, or gained indents, runs the next fields into this one.
// Returns what comes before them, since their clauses and times aren't this hop's.
pub fn own_part(value: Str) -> Str {
  claim value.starts_with(result)
  claim every at in 0..result.size { not appears_at(value.lower_ascii(), "received:", at) }

  line = value[..value.lower_ascii().bytes.find_bytes("received:") else value.size]
  tokens = tokenize(line)

  // simscan's labels look like fields. A greeting can imitate them, but can't begin the line.
  labels_end = if line.starts_with("by simscan ") { line.cut(';').0.size } else { 0 }
  for i, token in tokens {
    if token.start < labels_end and simscan_labels.has(token.text) { continue }
    is_greeting = i > 0 and tokens[i - 1].is_word("from")
    if token.is_field_name() and not is_greeting { return line[..token.start] }
  }

  line
}

pub fn split_clauses(value: Str) -> Clauses {
  claim value.contains(result.time)

  tokens = tokenize(value)
  end = find_time(value, tokens) else return Clauses { by_keyword: group(tokens), time: "" }
  time = value[tokens[end].start..].trim_prefix(";").trim()
  Clauses { by_keyword: group(tokens[..end]), time }
}

// A sender's text can also come after the receiver's: in an envelope address, or in a first header
// that has been taken for more of this field. Says whether that may have supplied a clause or the
// time.
pub fn is_ambiguous(value: Str, time: Str) -> Bool {
  has_delimiter_in_address(value) or has_rival_time(value, time)
}

fn has_delimiter_in_address(value: Str) -> Bool {
  end = value.bytes.find_last_bytes("\"@") else return false
  quoted = value[..end].cut('"').1 else return false
  quoted.bytes.find_in(delimiters) is not none
}

// There's either another time, or an ending that changes this one, as "+0900" does after "GMT".
fn has_rival_time(value: Str, time: Str) -> Bool {
  earlier = value.trim_end().trim_suffix(time).cut(';').1 else ""
  others = "{earlier};{time.cut(';').1 else ""}"
  if others.split(';').list().any(begins_with_date) { return true }
  instant = read_time(time).instant() else return false
  leading_times(time).any(it => (it.instant() else instant) != instant)
}

pub fn begins_with_date(text: Str) -> Bool { not leading_times(text).is_empty() }

// Returns the times that the first word reads as, or the first two, and so on.
fn leading_times(text: Str) -> List<Reading> {
  words = text.words().list()
  readings =
    List.filled_by(min(words.size, most_words_in_time), i => read_time(words[..=i].join(" ")))
  readings.filter(it => it is :readable(_) | :no_zone)
}

pub fn Clauses.tokens(self, keyword: Str) -> List<Token> { @by_keyword.get(keyword) else [] }

pub fn Clauses.words(self, keyword: Str) -> List<Text> {
  @tokens(keyword).filter(token => not token.is_comment).map(token => token.text)
}

// The time follows the last semicolon, though a few servers leave that out.
fn find_time(value: Str, tokens: [Token]) -> Int? {
  if tokens.find_last_where(token => token.is_word(";")) is some(found) { return found }

  for i in max(0, tokens.size - most_words_in_time)..tokens.size {
    if read_time(value[tokens[i].start..]) is :readable(_) | :no_zone { return i }
  }

  none
}

fn group(tokens: [Token]) -> Map<Text, List<Token>> {
  var clauses = Map<Text, List<Token>>(), keyword = ""
  from_end = find_receivers_by(tokens) else 0
  for i, token in tokens {
    word = token.text.lower_ascii()

    // The sender chooses the words after "from", and may have chosen "by".
    is_greeting = keyword == "from" and (clauses.get("from")?.size == 0 or i < from_end)
    if keywords.has(word) and not (token.is_comment or is_greeting or clauses.has(word)) {
      clauses[word] = []
      keyword = word
    } else if edit clauses.get(keyword) is some(clause) {
      clause.push(token)
    }
  }

  clauses
}

// The receiver's own "by" is the last that follows a note of the sender's address.
fn find_receivers_by(tokens: [Token]) -> Int? {
  for i in reverse 1..tokens.size {
    follows_note = tokens[i - 1].is_comment or tokens[i - 1].text.last_bytes(1) is "]" | ")"
    if follows_note and tokens[i].is_word("by") { return i }
  }

  none
}

fn Token.is_word(self, word: Str) -> Bool { not @is_comment and @text.equals_no_case_ascii(word) }

fn Token.is_field_name(self) -> Bool {
  if @is_comment or not @text.ends_with(":") { return false }
  name = @text.trim_suffix(":").lower_ascii()
  if name.is_empty() or keywords.has(name) { return false }
  name.bytes.skip(0, field_name_bytes) == name.size
}

fn tokenize(value: Str) -> List<Token> {
  var tokens = List<Token>(), start: Size = 0
  while start < value.size {
    rest = value[start..]
    size = match rest[0] {
      '(' => comment_size(rest)
      ' ' | '\t' | ';' => 1
      else => rest.bytes.find_in(word_ends) else rest.size
    }

    is_comment = rest[0] == '('
    text = if is_comment { rest[1..size].trim_suffix(")") } else { rest[..size] }
    if is_comment or not text.is_blank() { tokens.push(Token { text, is_comment, start }) }
    start += size
  }

  tokens
}

// Comments nest. One that's never closed may be a greeting's, so it ends before the receiver's
// "by". Failing that, it ends at the last semicolon, so that the time isn't lost.
fn comment_size(rest: Str) -> Int {
  var depth = 0
  for i, byte in rest.bytes {
    if byte == '(' { depth += 1 }
    if byte == ')' { depth -= 1 }
    if depth == 0 { return i + 1 }
  }

  rest.lower_ascii().bytes.find_last_bytes(" by ") else rest.bytes.find_last(';') else rest.size
}
