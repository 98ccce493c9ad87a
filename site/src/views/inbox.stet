import uploads
import ../desk
import ../intake

pub view Inbox() {
  <section class="panel stack inbox">
    <header class="row">
      <h2>"Raw headers"</h2>
      <uploads.FileButton
        class="ghost small end"
        accept=".eml,.txt"
        multiple={false}
        on.files={intake.open(value)}
      >
        "Open a file"
      </uploads.FileButton>
      <button class="ghost small" disabled={desk.pasted.is_empty()} on.click={desk.load("")}>
        "Clear"
      </button>
    </header>
    <desk.HeadersField/>
    if desk.journey.stray_lines.first() is some(line) {
      count = desk.journey.stray_lines.size
      <p class="alert warning" role="alert">
        "{count.with_noun("Received line was", "Received lines were")} left out, starting at line {line}. "
        "Headers end at a blank line, and each field has to begin a line, with no indent."
      </p>
    } else if desk.journey.hops.is_empty() and not desk.pasted.is_blank() {
      <p class="alert warning" role="alert">
        "There are no Received lines here. Copy the full headers from the recipient's message, "
        "since a sent or forwarded copy doesn't have them."
      </p>
    }
  </section>
}
