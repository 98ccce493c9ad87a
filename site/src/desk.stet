// The state of the page. The headers are private, so they're never saved.
import extra/code_view { CodeField }
import widgets/toasts
import ./my_servers
import ./rules/journey { read_journey }

pub var pasted = ""
pub live journey = read_journey(@pasted, my_servers.marks)

// What's in the field may have been mended by hand, so replacing it can always be undone.
pub action load(headers: Text) {
  overlap if running

  previous = copy @pasted
  show(headers)
  if previous.is_blank() or previous == headers { return }
  notice = if headers.is_empty() { "Cleared the headers" } else { "Replaced the previous headers" }
  if not await toasts.show_with_button(notice, "Undo") { return }
  if @pasted == headers { show(previous) } else { load(previous) }
}

fn show(headers: Str) {
  @pasted = headers
  Window.focus(if @journey.hops.is_empty() { "headers" } else { "verdict" })
}

// This view is here because only a var's own file can tie a field to it.
pub view HeadersField() {
  <CodeField
    id="headers"
    aria-label="Paste raw headers"
    placeholder="Paste them here."
    value={edit @pasted}
  />
}
