// Finds the header fields in whatever was pasted. Headers often reach a help desk inside a ticket,
// so they may be quoted, indented, rewrapped or double-spaced, with other text around them.
import ./fields { Field, fields_are_in_order, paragraph_around, unfold }
import ./lines { Line, filled_lines }
import ./servers_line { count_received_inside, is_servers_line }

pub data Headers {
  fields: List<Field>,
  // This has a line for each server's Received field that's in the body or inside another field.
  stray_lines: List<Int>,
}

pub fn read_headers(pasted: Str) -> Headers {
  claim fields_are_in_order(result.fields)

  // Each server's line either begins a Received field or is reported.
  spec filled = filled_lines(pasted)
  claim every i, line in filled {
    if is_servers_line(filled, i) {
      begins_received(result.fields, line.number) or result.stray_lines.has(line.number)
    }
  }

  lines = filled_lines(pasted)
  fields = read_fields(lines)
  Headers { fields, stray_lines: find_strays(lines, fields) }
}

pub fn Headers.is_empty(self) -> Bool { @fields.is_empty() and @stray_lines.is_empty() }

pub fn Headers.has_stray_above(self, field: Field) -> Bool {
  @stray_lines.any(line => line < field.first_line)
}

// The headers are the first paragraph that has a server's line. Any later ones belong to the body,
// which may quote the journey of a different message.
fn read_fields(lines: [Line]) -> List<Field> {
  for i, top in lines {
    if not is_servers_line(lines, i) { continue }
    fields = unfold(paragraph_around(lines, i), top.indent)
    return fields.filter(field => field.first_line >= top.number or not field.is_received())
  }

  []
}

fn find_strays(lines: [Line], fields: [Field]) -> List<Int> {
  claim every i, line in lines {
    if is_servers_line(lines, i) {
      begins_received(fields, line.number) or result.has(line.number)
    }
  }

  starts = Set.of(fields.filter(field => field.is_received()).map(field => field.first_line))
  var strays = List<Int>()
  for i, line in lines {
    if not starts.has(line.number) and is_servers_line(lines, i) { strays.push(line.number) }
    strays.grow_by(count_received_inside(line.text, lines.get(i + 1)?.text else ""), line.number)
  }

  strays
}

spec fn begins_received(fields: [Field], line_number: Int) -> Bool {
  fields.any(field => field.first_line == line_number and field.is_received())
}
