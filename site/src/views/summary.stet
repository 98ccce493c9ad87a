// The answer, for someone who will read no further.
import icons { Icon }
import widgets/toasts
import ../desk
import ../rules/report { write_report }
import ../rules/verdict { judge, tally }
import ../rules/wording { length }

pub view Summary() {
  live verdict = judge(desk.journey)
  live has_lookalike = any index in 0..desk.journey.hops.size { desk.journey.is_lookalike(index) }

  <section class="panel summary outcome-{@verdict.outcome.name}">
    <div class="postmark" aria-hidden="true">
      <svg viewBox="0 0 60 44">
        for row in 0..4 { <path d="M0 {5 + row * 11} q7.5 -7 15 0 t15 0 t15 0 t15 0"/> }
      </svg>
      <span>{@verdict.outcome.postmark}</span>
    </div>
    <Letter/>
    <h2 id="verdict" tabindex="-1" aria-live="polite">{@verdict.headline}</h2>
    <div class="row">
      <p class="detail">{@verdict.detail}</p>
      <button on.click={copy_report()}><Icon name={icons.clipboard_copy}/>"Copy report"</button>
    </div>
    if @has_lookalike {
      <p class="alert warning">"An unverified hop bears one of your names. It may be forged."</p>
    }
    <MessageId id={desk.journey.origin.message_id}/>
    <Figures/>
  </section>
}

action copy_report() {
  skip if running

  if await Clipboard.write(write_report(desk.journey)) {
    toasts.show("The report is ready to paste into a ticket.", kind: :success)
  } else {
    toasts.show("This browser wouldn't copy the report.", kind: :error)
  }
}

view Letter() {
  origin = desk.journey.origin

  <p class="letter">
    if not origin.subject.is_empty() { <strong>{origin.subject}</strong> }
    if not origin.from.is_empty() { "Says it's from " <bdi>{origin.from}</bdi> " " }
    if not origin.to.is_empty() { "to " <bdi>{origin.to}</bdi> }
  </p>
}

view MessageId(id: Str) {
  if not id.is_empty() {
    <p class="message-id muted">
      "Message-ID: " <bdi>{id}</bdi> " " <span class="badge">"Unverified"</span>
    </p>
  }
}

view Figures() {
  live counts = tally(desk.journey)
  live hop_count = desk.journey.hops.size

  <dl>
    <div><dt>"Overall"</dt><dd>{desk.journey.overall.map(length) else "Unknown"}</dd></div>
    if desk.journey.overall is not none {
      <div>
        <dt>"Real delay in transit"</dt>
        <dd>
          if @counts.real_delay == 0 { "None found" } else { {length(@counts.real_delay)} }
        </dd>
      </div>
    }
    <div><dt>"Clock disagreements"</dt><dd>"{@counts.disagreements}"</dd></div>
    <div><dt>"Name mismatches"</dt><dd>"{@counts.mismatches}"</dd></div>
    <div><dt>"Verified hops"</dt><dd>"{desk.journey.verified_count()} of {@hop_count}"</dd></div>
  </dl>
}
