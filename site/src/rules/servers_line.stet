// Tells a server's Received line from a ticket's, an invoice's or a signature's.
import ./clauses { begins_with_date }
import ./fields { read_alone }
import ./lines { Line }

const keyword_ends = ascii_set_where(c => c.is_space() or c is '(' | '[')
const not_in_times = ascii_set_where(c => c is not '0'..='9' | ':')

pub fn is_servers_line(lines: [Line], index: Int) -> Bool {
  value = read_alone(lines, index) else return false

  // What follows the folded lines may be prose, so a time there has to be a whole date.
  begins_like_server(value.whole)
    or has_time_of_day(value.folded.cut(';').1 else "")
    or value.whole.split(';').list()[1..].any(it => has_time_of_day(it) and begins_with_date(it))
}

// A signature's list of fields, as in "h=Received : From : To", isn't a server's words.
fn begins_like_server(value: Str) -> Bool {
  text = value.trim_start()
  word = text.cut_in(keyword_ends).0
  is_listed = text[word.size..].trim_start().starts_with(":")
  text.starts_with("(") or (word.lower_ascii() is "from" | "by" and not is_listed)
}

fn has_time_of_day(text: Str) -> Bool {
  text.split_in(not_in_times).any(digits => match digits.trim_prefix(":").split(':').list() {
    [hour, minute] | [hour, minute, _] =>
      hour.to_int() is some(0..=23) and minute.size == 2 and minute.to_int() is some(0..=59)
    else => false
  })
}

// Counts the Received fields that begin partway along a line. The value may be on the next one.
pub fn count_received_inside(line: Str, next: Str) -> Int {
  if not line.has(':') { return 0 }
  text = "{line} {next}".lower_ascii()
  text.bytes.find_all_bytes("received").count(at => {
    0 < at < line.size
      and not ends_with_name_prefix(text[..at])
      and begins_received_value(text[at + "received".size..])
  })
}

// X-Received is another field.
fn ends_with_name_prefix(text: Str) -> Bool { text.bytes is [.., 'a'..='z' | '0'..='9', '-'] }

fn begins_received_value(after_name: Str) -> Bool {
  begins_like_server(after_name.trim_start().strip_prefix(":") else return false)
}
