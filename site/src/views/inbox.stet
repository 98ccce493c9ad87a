import uploads
import ../desk
import ../intake
import ../rules/remarks { warn_of_strays }

pub view Inbox() {
  <section class="panel stack inbox">
    <header class="row">
      <h2>"Raw headers"</h2>
      <uploads.FileButton
        class="ghost small end"
        accept=".eml,.txt"
        multiple={false}
        on.files={intake.open(value)}
      >
        "Open a file"
      </uploads.FileButton>
      <button class="ghost small" disabled={desk.pasted.is_empty()} on.click={desk.load("")}>
        "Clear"
      </button>
    </header>
    <desk.HeadersField/>
    if warn_of_strays(desk.journey.stray_lines) is some(warning) {
      <p class="alert warning" role="alert">{warning}</p>
    } else if desk.journey.hops.is_empty() and not desk.pasted.is_blank() {
      <p class="alert warning" role="alert">
        "There are no Received lines here. Copy the full headers from the recipient's message, "
        "since a sent or forwarded copy doesn't have them."
      </p>
    }
  </section>
}
