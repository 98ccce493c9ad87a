// The technician's marks, which are saved as she typed them so that they serve for the next
// message.
import json { Json }
import storage
import ./rules/hop { Hop }
import ./rules/marks { is_signed, mark_for, read_mark }

data Saved { entries: List<Text> = [] }
Saved is Json

live saved = storage.slot("my-servers", Saved {})
pub live entries = @saved.value.entries
pub live marks = @entries.filter_map(entry => read_mark(entry))

pub fn set_entries(typed: List<Text>) { @saved.set(Saved { entries: typed }) }

pub fn add(entry: Str) {
  @saved.change(it => if not it.entries.has(entry) { it.entries.push(entry) })
}

pub fn mark(hop: Hop) {
  if mark_for(hop) is some(entry) { add(entry) }
}

// Returns the entries that were removed. One of them may be a domain that covered other hops too.
pub fn unmark(hop: Hop) -> List<Text> {
  covering = @entries.filter(entry => read_mark(entry) is some(it) and is_signed(hop, [it]))
  @saved.change(it => it.entries.retain(entry => not covering.has(entry)))
  covering
}
