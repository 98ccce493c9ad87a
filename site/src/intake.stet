// Takes in a whole message, whether it's pasted anywhere on the page or opened as a file.
import widgets/toasts
import ./desk
import ./rules/headers { read_headers }
import ./rules/long_body { without_long_body }

// Mail servers refuse headers that are far shorter than this, so the rest of a file is its body.
const most_file_bytes = 1_000_000

// A whole message replaces the one before it, or the two would read as one journey. Anything less
// that's pasted into a field is an ordinary edit.
pub fn paste(event: TextEvent) {
  headers = read_headers(event.text)
  is_edit = event.in_text_field and not headers.fields.any(field => field.name == "from")
  if headers.is_empty() or is_edit { return }
  event.prevent_default()
  replace_message(event.text)
}

pub action open(files: List<File>) {
  restart if running

  file = files.first() else return
  bytes = await Files.read_bytes(Files.slice(file, 0, most_file_bytes))
  text = bytes?.utf8_lossy() else ""
  if read_headers(text).is_empty() {
    toasts.show(
      "No Received lines could be read from {Files.name(file)}. Try an .eml or text file.",
      kind: :error,
    )
  } else {
    replace_message(text)
  }
}

fn replace_message(text: Str) { desk.load(without_long_body(text)) }
