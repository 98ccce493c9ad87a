// Writes the findings as plain text, for a ticket. Its times are in UTC, like most servers' logs.
import ./journey { Journey }
import ./remarks {
  explain_flaw, explain_handoff, explain_wait, flaw_title, mismatch_title, name_service, title,
  warn_of_strays,
}
import ./sender_wording { sender_as_seen }
import ./stamp { Reading }
import ./verdict { judge }
import ./waits { Wait }
import ./wording { clock, day, length, signed_length }

pub fn write_report(journey: Journey) -> Text {
  verdict = judge(journey)
  var lines: List<Text> = [verdict.headline, verdict.detail, ""]
  if warn_of_strays(journey.stray_lines) is some(warning) { lines.push("{warning}\n") }
  lines.append(origin_lines(journey))
  for index in 0..journey.hops.size { lines.append(hop_lines(journey, index)) }
  if journey.overall is some(overall) { lines.push("\nOverall: {length(overall)}") }
  lines.join("\n")
}

fn origin_lines(journey: Journey) -> List<Text> {
  origin = journey.origin
  var lines = List<Text>()
  if not origin.subject.is_empty() { lines.push("Subject: {origin.subject}") }
  if not origin.from.is_empty() { lines.push("From: {origin.from} [unverified]") }
  if not origin.message_id.is_empty() { lines.push("Message-ID: {origin.message_id} [unverified]") }
  if origin.date != :missing { lines.push("Dated: {in_utc(origin.date)} [unverified]") }
  lines
}

fn hop_lines(journey: Journey, index: Int) -> List<Text> {
  hop = journey.hops[index]
  var lines = List<Text>()
  if journey.wait_before(index) is some(wait) { lines.push(wait_line(wait)) }
  if explain_handoff(journey, index) is some(remark) and remark.is_mismatch {
    lines.push("   {mismatch_title}. {remark.text}")
  }

  if index == journey.border {
    lines.push("--- Trust ends here. It came from {sender_as_seen(hop)}. ---")
  }

  is_verified = journey.is_verified(index)
  service = journey.service_at(index).map(it => " ({name_service(it, is_verified)})")
  id = if hop.queue_id.is_empty() { "" } else { ", id {hop.queue_id}" }
  standing = if is_verified { "" } else { " [unverified]" }
  lines.push("{index + 1}. {hop.label()}{service else ""}, {in_utc(hop.time)}{id}{standing}")
  if hop.flaw is some(flaw) { lines.push("   {flaw_title(flaw)}. {explain_flaw(flaw)}") }

  lines
}

fn wait_line(wait: Wait) -> Text {
  "   {signed_length(wait.seconds)}: {title(wait.kind())}. {explain_wait(wait)}".trim_end()
}

fn in_utc(time: Reading) -> Text {
  instant = time.instant() else return "no readable time"
  "{day(instant, 0)} {clock(instant, 0)} UTC"
}
