// Says in words what each wait, each handoff and each fault in a paste means.
import addr { Addr }
import ./hop { Flaw, Hop }
import ./journey { Journey }
import ./sender_wording { sender_as_compared, sender_as_seen }
import ./services { Service }
import ./waits { Kind, Wait, longest_believable_wait }
import ./wording { length }

const run_on_remark = "Only the start of it was read, and it can't be verified. "
  + "Each field should begin a line, with no indent."

const ambiguous_remark =
  "The sender may have supplied its name or its time, so it can't be verified."

pub const too_long_remark =
  "A wait of over {longest_believable_wait / 86_400} days is too long to believe, "
    + "so a clock is probably wrong."

pub const mismatch_title = "Names don't match"

// Names that differ but seem to have one owner get a remark, and aren't a mismatch.
pub data HandoffRemark { text: Text, is_mismatch: Bool }

pub table flaw_title(flaw: Flaw) -> Str {
  :run_on    => "Another field runs into this line"
  :ambiguous => "This line can be read in two ways"
}

pub table explain_flaw(flaw: Flaw) -> Text {
  :run_on    => run_on_remark
  :ambiguous => ambiguous_remark
}

// Returns none if no Received line was left out.
pub fn warn_of_strays(lines: [Int]) -> Text? {
  first = try lines.first()
  "{left_out(lines.size)}, starting at line {first}. "
    + "Headers end at a blank line, and each field has to begin a line, with no indent."
}

pub fn left_out(count: Int) -> Text {
  "{count.with_noun("Received line was", "Received lines were")} left out"
}

pub table title(kind: Kind) -> Str {
  :prompt       => "Prompt"
  :delay        => "Delay"
  :doubtful     => "Probably a clock"
  :disagreement => "Clocks disagree"
}

pub fn explain_wait(wait: Wait) -> Text {
  [meaning(wait), dispute(wait), zone_hint(wait), reach(wait)]
    .filter_map(sentence => sentence)
    .join(" ")
}

fn meaning(wait: Wait) -> Text? {
  match wait.kind() {
    :disagreement => "It seems to arrive before it left, so one of the two clocks is wrong."
    :doubtful if wait.is_too_long => too_long_remark
    :doubtful => "Time runs backward elsewhere on the way, by enough to explain this."
    :delay if wait.real < wait.seconds => "At least {length(wait.real)} of this is real. The other {length(wait.seconds - wait.real)} may be a wrong clock."
    :delay => "The message seems to have spent this long waiting to be passed on."
    :prompt => none
  }
}

pub fn dispute(wait: Wait) -> Text? {
  if wait.kind() != :delay or wait.disputed == 0 { return none }
  part = if wait.disputed == wait.real { "all" } else { length(wait.disputed) }
  "An unverified time contradicts {part} of this delay, so check whether hop {wait.from + 1}'s clock is slow."
}

fn zone_hint(wait: Wait) -> Text? {
  hours = (try wait.whole_hours()).with_noun("hour", "hours")
  "It's very close to {hours}, as it would be if a time zone were set wrong."
}

fn reach(wait: Wait) -> Text? {
  if wait.starts_at_date() {
    return "This counts from the sender's date, so it isn't in the sum."
  }

  if wait.to == wait.from + 1 { return none }
  "It's measured from hop {wait.from + 1}, the last one with a readable time."
}

// Returns none for the first hop, and if the names match or can't be compared.
pub fn explain_handoff(journey: Journey, index: Int) -> HandoffRemark? {
  if index == 0 { return none }
  before = journey.hops[index - 1]
  after = journey.hops[index]
  handoff = journey.handoff_to(index)
  text = match handoff {
    :same | :unknown => return none
    :related => "The next server knew {before.label()} as {sender_as_compared(after)}."
    :disputed => "The sender answered to {after.sender?.greeting?.label() else before.label()}, "
      + "but it connected from {sender_as_seen(after)}."
    :different => "{before.label()} had it, "
      + "but the next server got it from {sender_as_compared(after)}. "
      + "A hop may be missing, renamed or forged."
  }

  HandoffRemark { text, is_mismatch: handoff.is_mismatch() }
}

pub fn name_service(service: Service, is_verified: Bool) -> Text {
  if is_verified { service.title } else { "Claims to be {service.title}" }
}

// Says why the hop at `index` doesn't vouch for an earlier line.
pub fn explain_break(index: Int, hop: Hop, outside: Addr?) -> Text {
  if hop.is_below_stray {
    return "A later Received line was left out, so nothing vouches for it."
  }

  if hop.flaw is not none {
    return "Hop {index + 1} can't vouch for it, since that hop's line can't be read for certain."
  }

  start = "Afterward, hop {index + 1}"
  address = outside
    else return "{start} got the message from {sender_as_seen(hop)}, which could have written this line."
  source = if hop.sender?.address == address {
    "got the message from {sender_as_seen(hop)}"
  } else {
    "may have got the message from {address}"
  }

  "{start} {source}. That address isn't marked as yours, and could have written this line."
}
