// Cleans text that a sender wrote, before it's shown or reported.
import printf
import unicode

// A line break would add a line of the sender's to a report, and a direction mark could turn the
// page's own words around. Hebrew and Arabic mail often has the two mild ones, so they're dropped.
pub fn safe_to_show(text: Str) -> Text {
  unmarked = text.replace("\u{200e}", "").replace("\u{200f}", "")
  printf.replace_control_chars(unicode.words(unmarked).join(" "))
}
