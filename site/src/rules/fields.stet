// Joins lines into fields. Whether a line continues a field is decided only here, by two questions:
// `link_of` asks what parts it from the line above, and `new_field` asks whether it has a name of
// its own. Throughout, `margin` is the indent of a field's first line.
import ./lines { Line, lines_are_in_order }
import ./safe_text { safe_to_show }

const name_bytes = ascii_set_where(c => c is 'a'..='z' | 'A'..='Z' | '0'..='9' | '-' | '_' | '.')

// The name is in lower case, the value is on one line, and lines are numbered from 1.
pub data Field { name: Text, value: Text, first_line: Int, last_line: Int }

pub fn Field.is_received(self) -> Bool { @name == "received" }

// How a line is linked to the one above it, and which readings go on across that link. The first
// two columns are for the headers, by how they're spaced. The last is for `read_alone`.
table Link           | joins_single_spaced: Bool | joins_double_spaced: Bool | is_in_reach: Bool {
  folded             | true                      | true                      | true
  folded_past_spaces | true                      | true                      | true
  unindented         | true                      | true                      | true
  past_one_blank     | false                     | true                      | true
  past_more_spaces   | false                     | false                     | true
  parted             | false                     | false                     | false
}

// RFC 5322 has readers accept lines of only spaces inside a folded field (section 4.2).
fn link_of(line: Line, margin: Size) -> Link {
  is_indented = line.indent > margin
  if line.blanks_above == 0 {
    return if is_indented { :folded } else { :unindented }
  }

  if line.follows_spaces and is_indented { return :folded_past_spaces }
  if line.blanks_above == 1 { return :past_one_blank }
  if line.follows_spaces { :past_more_spaces } else { :parted }
}

// Returns the field that a line begins. A line that's indented continues the field before it, and
// so does one with no name, which may have lost its indent.
fn new_field(line: Line, margin: Size) -> Field? {
  if line.indent > margin { none } else { as_field(line) }
}

// Returns the lines that belong to the same headers as the field that begins at `first`.
pub fn paragraph_around(lines: [Line], first: Int) -> [Line] {
  margin = lines[first].indent
  is_double_spaced = begins_double_spacing(lines, first)
  var start = first, end = first + 1
  while start > 0 and link_of(lines[start], margin).joins(is_double_spaced) { start -= 1 }
  while end < lines.size and link_of(lines[end], margin).joins(is_double_spaced) {
    // Double-spaced headers also end where single-spaced text begins, such as a signature.
    if is_double_spaced and not has_blank_below(lines, end) { break }
    end += 1
  }

  lines[start..end]
}

fn Link.joins(self, is_double_spaced: Bool) -> Bool {
  if is_double_spaced { @joins_double_spaced } else { @joins_single_spaced }
}

// Lines of spaces in a field's folds are double spacing only if there's another beside the field.
fn begins_double_spacing(lines: [Line], first: Int) -> Bool {
  margin = lines[first].indent
  var last = first
  while last + 1 < lines.size and link_of(lines[last + 1], margin) == :folded_past_spaces {
    last += 1
  }

  is_beside_spaces = lines[first].follows_spaces or lines.get(last + 1)?.follows_spaces == true
  has_blank_below(lines, last) and (last == first or is_beside_spaces)
}

fn has_blank_below(lines: [Line], index: Int) -> Bool { lines.get(index + 1)?.blanks_above != 0 }

// Joins a paragraph's lines into fields.
pub fn unfold(lines: [Line], margin: Size) -> List<Field> {
  claim if lines_are_in_order(lines) { fields_are_in_order(result) }

  // A Received line with no indent always begins a field of its own.
  claim every line in lines {
    if line.indent == 0 and is_received(line) {
      result.any(field => field.first_line == line.number and field.is_received())
    }
  }

  var fields = List<Field>()
  for i, line in lines {
    // Each field so far ends above this line, which keeps the proof of their order quick.
    invariant if lines_are_in_order(lines) {
      every field in fields {
        i > 0 and field.first_line <= field.last_line <= lines[i - 1].number
      }
    }

    if new_field(line, margin) is some(field) {
      fields.push(field)
    } else if not fields.is_empty() {
      fields[fields.size - 1].continue_with(line)
    }
  }

  fields
}

// `folded` is a value up to the end of its indented lines. `whole` goes on through lines that may
// have lost their indent or been double-spaced, but may also be prose.
pub data LoneValue { folded: Text, whole: Text }

// Returns the value of the Received field that a line would begin, wherever in the paste it is.
// That's needed to find the headers, so it differs from `unfold` in three ways:
// - The margin isn't known yet, so it's the line's own indent.
// - Nor is the spacing, so it reads on across any link that's in reach.
// - It stops at the next Received line, even an indented one, since that's read alone in its turn.
pub fn read_alone(lines: [Line], index: Int) -> LoneValue? {
  var field = try as_field(lines[index])
  if not field.is_received() { return none }
  margin = lines[index].indent
  var folded_size = field.value.size, is_folded = true
  for line in lines[index + 1..] {
    link = link_of(line, margin)
    if not link.is_in_reach or is_received(line) or new_field(line, margin) is not none { break }
    field.continue_with(line)
    is_folded = is_folded and link is :folded | :folded_past_spaces
    if is_folded { folded_size = field.value.size }
  }

  LoneValue { folded: field.value[..folded_size], whole: field.value }
}

fn Field.continue_with(edit self, line: Line) {
  if not @value.is_empty() { @value.add(" ") }
  @value.add(safe_to_show(line.text))
  @last_line = line.number
}

fn as_field(line: Line) -> Field? {
  (before_colon, some(value)) = line.text.cut(':') else return none
  name = before_colon.trim_end()
  if name.is_empty() or name.bytes.skip(0, name_bytes) < name.size { return none }

  // A rewrapped line can begin with a time or an IPv6 address, which have colons too.
  if name[0].is_digit() or value.starts_with(":") { return none }
  Field {
    name: name.lower_ascii(),
    value: safe_to_show(value),
    first_line: line.number,
    last_line: line.number,
  }
}

fn is_received(line: Line) -> Bool { as_field(line)?.is_received() else false }

pub spec fn fields_are_in_order(fields: [Field]) -> Bool {
  every later in 0..fields.size {
    every i in 0..later {
      fields[i].first_line <= fields[i].last_line < fields[later].first_line
    }
  }
}
