// The technician's marks, which are saved as she typed them so that they serve for the next
// message.
import storage
import ./rules/hop { Hop }
import ./rules/marks { is_signed, mark_for, read_mark }

live saved = storage.slot("my-servers", List<Text>())
pub live entries = @saved.value
pub live marks = @entries.filter_map(entry => read_mark(entry))

pub fn set_entries(typed: List<Text>) { @saved.set(typed) }

pub fn add(entry: Str) {
  @saved.change(it => if not it.has(entry) { it.push(entry) })
}

pub fn mark(hop: Hop) {
  if mark_for(hop) is some(entry) { add(entry) }
}

// Returns the entries that were removed. One of them may be a domain that covered other hops too.
pub fn unmark(hop: Hop) -> List<Text> {
  covering = @entries.filter(entry => read_mark(entry) is some(it) and is_signed(hop, [it]))
  @saved.change(it => it.retain(entry => not covering.has(entry)))
  covering
}
