// The technician's marks, which are saved as she typed them so that they serve for the next
// message.
import json { Json }
import storage
import ./rules/hop { Hop }
import ./rules/marks { looks_like_ours, mark_for, read_mark }

data Saved { entries: List<Text> = [] }
Saved is Json

live saved = storage.slot("my-servers", Saved {})
pub live entries = @saved.value.entries
pub live marks = @entries.filter_map(entry => read_mark(entry))

// Returns false, and saves nothing, if what's being added has a header field in it.
pub fn set_entries(typed: List<Text>) -> Bool {
  if typed.any(entry => entry.contains(": ") and not @entries.has(entry)) { return false }
  @saved.set(Saved { entries: typed })
  true
}

pub fn add(entry: Str) {
  @saved.change(it => if not it.entries.has(entry) { it.entries.push(entry) })
}

pub fn mark(hop: Hop) {
  if mark_for(hop) is some(entry) { add(entry) }
}

// Returns the entries that were removed. One of them may be a domain that covered other hops too.
pub fn unmark(hop: Hop) -> List<Text> {
  covering = @entries.filter(entry => read_mark(entry) is some(it) and looks_like_ours(hop, [it]))
  @saved.change(it => it.entries.retain(entry => not covering.has(entry)))
  covering
}
