// Splits a paste into lines, and sets aside the blank lines, indents and quoting around their text.

const space_bytes = ascii_set(" \t")
const margin_bytes = ascii_set(" \t>")

pub data Line {
  number: Int,
  // This counts quotation marks too.
  indent: Size,
  text: Text,
  blanks_above: Int,
  // Lines of only spaces or tabs, and no empty ones, part this line from one that's quoted alike.
  follows_spaces: Bool,
}

// Returns the lines that aren't blank, without their indents and quotation marks.
pub fn filled_lines(pasted: Str) -> List<Line> {
  claim lines_are_in_order(result)

  var lines = List<Line>(), spaces_above = 0, quotes_above = 0
  plain = pasted.replace("\u{a0}", " ").replace("\u{feff}", "")
  for index, line in plain.lines() {
    text = line.trim_start_chars(margin_bytes)
    if text.is_blank() {
      if not line.is_empty() and line.trim_start_chars(space_bytes).is_empty() { spaces_above += 1 }
      continue
    }

    indent = line.size - text.size
    quotes = line[..indent].count(">")
    blanks_above = index - (lines.last()?.number else 0)
    lines.push(Line {
      number: index + 1,
      indent,
      text: text.trim(),
      blanks_above,
      follows_spaces: blanks_above > 0 and spaces_above == blanks_above and quotes == quotes_above,
    })

    spaces_above = 0
    quotes_above = quotes
  }

  lines
}

pub spec fn lines_are_in_order(lines: [Line]) -> Bool {
  every later in 0..lines.size {
    every i in 0..later { lines[i].number < lines[later].number }
  }
}
