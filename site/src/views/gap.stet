// The space between two rungs, which has the wait and any difference in names.
import ../desk
import ../rules/remarks
import ../rules/wording { signed_length }

// Shows what happened on the way to the hop at `index`.
pub view Gap(index: Int) {
  live wait = desk.journey.wait_before(index)
  live start = @wait?.from else (index - 1)

  <li
    class="gap kind-{(@wait?.kind() else :prompt).name}"
    class.unverified={not desk.journey.is_verified(@start)}
  >
    <div class="amount">
      if @wait is some(wait) { {signed_length(wait.seconds)} } else { "?" }
    </div>
    <div class="rail"></div>
    <div class="body">
      if @wait is some(wait) {
        <p class="meaning">
          <strong>{remarks.title(wait.kind())}</strong> " " {remarks.explain_wait(wait)}
        </p>
      } else {
        <p class="meaning">"This wait can't be measured by itself."</p>
      }
      <Names index={index}/>
    </div>
  </li>
}

view Names(index: Int) {
  remark = remarks.explain_handoff(desk.journey, index) else return

  if remark.is_mismatch {
    <p class="note mismatch"><strong>{remarks.mismatch_title}</strong>{remark.text}</p>
  } else {
    <p class="muted related">{remark.text}</p>
  }
}
