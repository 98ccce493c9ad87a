// Finds the header fields in whatever was pasted. Headers often reach a help desk inside a ticket,
// so they may be quoted, indented, rewrapped or double-spaced, with other text around them.
import ./clauses { begins_with_date }
import ./safe_text { safe_to_show }

const space_bytes = ascii_set(" \t")
const margin_bytes = ascii_set(" \t>")
const name_bytes = ascii_set_where(c => c is 'a'..='z' | 'A'..='Z' | '0'..='9' | '-' | '_' | '.')
const keyword_ends = ascii_set_where(c => c.is_space() or c is '(' | '[')
const not_in_times = ascii_set_where(c => c is not '0'..='9' | ':')

// The name is in lower case, the value is on one line, and lines are numbered from 1.
pub data Field { name: Text, value: Text, first_line: Int, last_line: Int }

pub data Headers {
  fields: List<Field>,
  // This has a line for each server's Received field that's in the body or inside another field.
  stray_lines: List<Int>,
}

type Line {
  number: Int,
  indent: Size,
  text: Text,
  // Lines of only spaces or tabs, and no empty ones, part this line from one that's quoted alike.
  follows_spaces: Bool,
}

pub fn Field.is_received(self) -> Bool { @name == "received" }

pub fn read_headers(pasted: Str) -> Headers {
  claim fields_are_in_order(result.fields)

  // Each server's line either begins a Received field or is reported.
  spec filled = filled_lines(pasted)
  claim every i, line in filled {
    if is_servers_line(filled, i) {
      begins_received(result.fields, line.number) or result.stray_lines.has(line.number)
    }
  }

  lines = filled_lines(pasted)
  fields = read_fields(lines)
  Headers { fields, stray_lines: find_strays(lines, fields) }
}

pub fn Headers.is_empty(self) -> Bool { @fields.is_empty() and @stray_lines.is_empty() }

pub fn Headers.has_stray_above(self, field: Field) -> Bool {
  @stray_lines.any(line => line < field.first_line)
}

// Returns the lines that aren't blank, without their indents and quotation marks.
fn filled_lines(pasted: Str) -> List<Line> {
  claim lines_are_in_order(result)

  var lines = List<Line>(), spaces_above = 0, quotes_above = 0
  plain = pasted.replace("\u{a0}", " ").replace("\u{feff}", "")
  for index, line in plain.lines() {
    text = line.trim_start_chars(margin_bytes)
    if not line.is_empty() and line.trim_start_chars(space_bytes).is_empty() { spaces_above += 1 }
    if text.is_blank() { continue }
    indent = line.size - text.size
    quotes = line[..indent].count(">")
    gap = index - (lines.last()?.number else 0)
    lines.push(Line {
      number: index + 1,
      indent,
      text: text.trim(),
      follows_spaces: gap > 0 and spaces_above == gap and quotes == quotes_above,
    })

    spaces_above = 0
    quotes_above = quotes
  }

  lines
}

// The headers are the first paragraph that has a server's line. Any later ones belong to the body,
// which may quote the journey of a different message.
fn read_fields(lines: [Line]) -> List<Field> {
  for i, top in lines {
    if not is_servers_line(lines, i) { continue }
    fields = unfold(paragraph_around(lines, i), top.indent)
    return fields.filter(field => field.first_line >= top.number or not field.is_received())
  }

  []
}

fn paragraph_around(lines: [Line], found: Int) -> [Line] {
  is_double_spaced = begins_double_spacing(lines, found)
  spacing = if is_double_spaced { 2 } else { 1 }
  var start = found, end = found + 1
  while start > 0 and joins_line_above(lines, start, lines[found], spacing) { start -= 1 }
  while end < lines.size and joins_line_above(lines, end, lines[found], spacing) {
    if is_double_spaced and not has_blank_below(lines, end) { break }
    end += 1
  }

  lines[start..end]
}

fn joins_line_above(lines: [Line], index: Int, field_start: Line, spacing: Int) -> Bool {
  lines[index].number - lines[index - 1].number <= spacing
    or lines[index].is_folded_past_spaces(field_start)
}

// Lines of spaces in a field's folds are double spacing only if there's another beside the field.
fn begins_double_spacing(lines: [Line], first: Int) -> Bool {
  var last = first
  while lines.get(last + 1)?.is_folded_past_spaces(lines[first]) == true { last += 1 }
  is_beside_spaces = lines[first].follows_spaces or lines.get(last + 1)?.follows_spaces == true
  has_blank_below(lines, last) and (last == first or is_beside_spaces)
}

fn has_blank_below(lines: [Line], index: Int) -> Bool {
  lines.get(index + 1)?.number != lines[index].number + 1
}

// A line that has no name continues the field before it, even if it has lost its indent.
fn unfold(lines: [Line], margin: Size) -> List<Field> {
  claim if lines_are_in_order(lines) { fields_are_in_order(result) }

  // A Received line with no indent always begins a field of its own.
  claim every line in lines {
    if line.indent == 0 and line.is_received() {
      result.any(field => field.first_line == line.number and field.is_received())
    }
  }

  var fields = List<Field>()
  for i, line in lines {
    // Each field so far ends above this line, which keeps the proof of their order quick.
    invariant if lines_are_in_order(lines) {
      every field in fields {
        i > 0 and field.first_line <= field.last_line <= lines[i - 1].number
      }
    }

    if line.indent <= margin and line.as_field() is some(field) {
      fields.push(field)
    } else if not fields.is_empty() {
      edit last = fields[fields.size - 1]
      if not last.value.is_empty() { last.value.add(" ") }
      last.value.add(safe_to_show(line.text))
      last.last_line = line.number
    }
  }

  fields
}

fn find_strays(lines: [Line], fields: [Field]) -> List<Int> {
  claim every i, line in lines {
    if is_servers_line(lines, i) {
      begins_received(fields, line.number) or result.has(line.number)
    }
  }

  starts = Set.of(fields.filter(field => field.is_received()).map(field => field.first_line))
  var strays = List<Int>()
  for i, line in lines {
    if not starts.has(line.number) and is_servers_line(lines, i) { strays.push(line.number) }
    strays.grow_by(count_received_inside(line.text, lines.get(i + 1)?.text else ""), line.number)
  }

  strays
}

// Tells a server's Received line from a ticket's, an invoice's or a signature's.
fn is_servers_line(lines: [Line], index: Int) -> Bool {
  field = lines[index].as_field() else return false
  if not field.is_received() { return false }
  var value = copy field.value, folded_size = field.value.size
  for i in index + 1..lines.size {
    line = lines[i]
    is_indented = line.indent > lines[index].indent
    gap = if line.follows_spaces { 0 } else { line.number - lines[i - 1].number - 1 }
    if gap > 1 or line.is_received() or (not is_indented and line.as_field() is not none) { break }
    is_folded = is_indented and gap == 0 and folded_size == value.size
    value.add(" {safe_to_show(line.text)}")
    if is_folded { folded_size = value.size }
  }

  // What follows the plainly folded lines may have lost its indent or been double-spaced. But it
  // may also be prose, so a time in it has to be a whole date.
  begins_like_server(value)
    or has_time_of_day(value[..folded_size].cut(';').1 else "")
    or value.split(';').list()[1..].any(part => has_time_of_day(part) and begins_with_date(part))
}

// A signature's list of fields, as in "h=Received : From : To", isn't a server's words.
fn begins_like_server(value: Str) -> Bool {
  text = value.trim_start()
  word = text.cut_in(keyword_ends).0
  is_listed = text[word.size..].trim_start().starts_with(":")
  text.starts_with("(") or (word.lower_ascii() is "from" | "by" and not is_listed)
}

fn has_time_of_day(text: Str) -> Bool {
  text.split_in(not_in_times).any(digits => match digits.trim_prefix(":").split(':').list() {
    [hour, minute] | [hour, minute, _] =>
      hour.to_int() is some(0..=23) and minute.size == 2 and minute.to_int() is some(0..=59)
    else => false
  })
}

// Counts the Received fields that begin partway along a line. The value may be on the next one.
fn count_received_inside(line: Str, next: Str) -> Int {
  if not line.has(':') { return 0 }
  text = "{line} {next}".lower_ascii()
  text.bytes.find_all_bytes("received").count(at => {
    0 < at < line.size
      and not ends_with_name_prefix(text[..at])
      and begins_received_value(text[at + "received".size..])
  })
}

// X-Received is another field.
fn ends_with_name_prefix(text: Str) -> Bool { text.bytes is [.., 'a'..='z' | '0'..='9', '-'] }

fn begins_received_value(after_name: Str) -> Bool {
  begins_like_server(after_name.trim_start().strip_prefix(":") else return false)
}

// RFC 5322 has readers accept lines of only spaces inside a folded field (section 4.2).
fn Line.is_folded_past_spaces(self, field_start: Line) -> Bool {
  @follows_spaces and @indent > field_start.indent
}

fn Line.as_field(self) -> Field? {
  (before_colon, some(value)) = @text.cut(':') else return none
  name = before_colon.trim_end()
  if name.is_empty() or name.bytes.skip(0, name_bytes) < name.size { return none }

  // A rewrapped line can begin with a time or an IPv6 address, which have colons too.
  if name[0].is_digit() or value.starts_with(":") { return none }
  Field {
    name: name.lower_ascii(),
    value: safe_to_show(value),
    first_line: @number,
    last_line: @number,
  }
}

fn Line.is_received(self) -> Bool { @as_field()?.is_received() else false }

spec fn begins_received(fields: [Field], line_number: Int) -> Bool {
  fields.any(field => field.first_line == line_number and field.is_received())
}

spec fn lines_are_in_order(lines: [Line]) -> Bool {
  every later in 0..lines.size {
    every i in 0..later { lines[i].number < lines[later].number }
  }
}

pub spec fn fields_are_in_order(fields: [Field]) -> Bool {
  every later in 0..fields.size {
    every i in 0..later {
      fields[i].first_line <= fields[i].last_line < fields[later].first_line
    }
  }
}
