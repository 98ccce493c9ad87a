// Drops the body of a long paste, since an attachment would make the page's field slow.
import ./headers { read_headers }

const long_paste_bytes = 50_000

// Only the first line of a Received field that was left out is known, and the rest of it and of its
// message's headers come below that. This is a guess at enough lines to hold them, so that the
// field still reads as a server's and can be put right, and few enough to keep the page quick.
const lines_kept_after_stray = 200

// Keeps the headers, and any Received lines that were left out, so that the page can warn of them.
pub fn without_long_body(pasted: Str) -> Text {
  if pasted.size < long_paste_bytes { return pasted }
  headers = read_headers(pasted)
  last = headers.fields.last() else return pasted
  strays_end = headers.stray_lines.last().map(line => line + lines_kept_after_stray) else 0
  pasted.lines().first_items(max(last.last_line, strays_end)).join("\n")
}
