// The state of the page. The headers are private, so they're never saved.
import extra/code_view { CodeField }
import ./my_servers
import ./rules/journey { read_journey }

pub var pasted = ""
pub live journey = read_journey(@pasted, my_servers.marks)
pub live border = @journey.border

pub fn load(headers: Str) {
  @pasted = headers
  Window.focus(if @journey.hops.is_empty() { "headers" } else { "verdict" })
}

// This view is here because only a var's own file can tie a field to it.
pub view HeadersField() {
  <CodeField
    id="headers"
    aria-label="Paste raw headers"
    placeholder="Paste them here."
    value={edit @pasted}
  />
}
