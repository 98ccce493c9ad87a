// Answers the help desk's question: where did the message wait, and whose fault was that?
import ./journey { Journey }
import ./remarks { dispute, left_out, too_long_remark }
import ./services { Service }
import ./waits { Wait, least_delay }
import ./wording { length }

pub table Outcome | postmark: Str {
  delayed         | "Delayed"
  clocks          | "Clocks differ"
  prompt          | "No delay"
  unknown         | "Not timed"
}

pub data Verdict { outcome: Outcome, headline: Text, detail: Text }

pub data Tally { real_delay: Int, disagreements: Int, mismatches: Int }

// This is where a wait lies beside the border, which is the earliest verified hop.
type Side = before_border | up_to_border | across_border | after_border

pub fn judge(journey: Journey) -> Verdict {
  spec is_any_delay = journey.date_wait?.kind() == :delay
    or any wait in journey.waits { wait.kind() == :delay }
  claim (result.outcome == :delayed) == is_any_delay

  // The help desk is never told that there was no delay when some wait was long.
  claim if result.outcome == :prompt {
    not journey.waits.is_empty()
      and -60 < (journey.date_wait?.seconds else 0) < 60
      and every wait in journey.waits { -60 < wait.seconds < 60 }
  }

  // Nor is it told so when a delay could lie in a part of the journey that wasn't timed or read.
  claim if result.outcome == :prompt {
    journey.stray_lines.is_empty() and every i, hop in journey.hops {
      if i == 0 or i == journey.hops.size - 1 { hop.time is :readable(_) }
    }
  }

  // The longest delay between verified hops is named, whatever the other waits are.
  claim every i, own in journey.waits {
    if is_longest_own_delay(journey, i) {
      result.headline.contains(account(own, journey))
        or result.detail.contains(account(own, journey))
    }
  }

  // If the longest delay ended at the earliest verified hop, her side may have turned the message
  // away. She's told so first, wherever the delay began.
  claim every wait in journey.every_wait() {
    if is_sole_longest_delay(journey, wait) and ends_at_border(wait, journey) {
      result.detail.starts_with("That wait ended when")
    }
  }

  delays = journey.every_wait().filter(is_delay)
  wait = delays.max_by(it => it.real) else return without_delay(journey)
  var detail = blame(wait, journey)
  if dispute(wait) is some(doubt) { detail.add(" {doubt}") }

  own_delays = journey.waits.filter(it => is_delay(it) and journey.is_verified(it.from))
  if own_delays.max_by(it => it.real) is some(own) and own != wait {
    place = service_around(own, journey).map(it => "Inside {it.title}") else "On your own servers"
    detail.add(" {place}, it {account(own, journey)}.")
  }

  Verdict { outcome: :delayed, headline: "It {account(wait, journey)}.", detail }
}

pub fn tally(journey: Journey) -> Tally {
  waits = journey.every_wait()
  var mismatches = 0
  for index in 1..journey.hops.size {
    if journey.handoff_to(index).is_mismatch() { mismatches += 1 }
  }

  Tally {
    real_delay: journey.waits.filter(is_delay).sum(wait => wait.real),
    disagreements: waits.count(wait => wait.kind() == :disagreement),
    mismatches,
  }
}

fn without_delay(journey: Journey) -> Verdict {
  if journey.waits.is_empty() {
    return Verdict {
      outcome: :unknown,
      headline: "There's no wait between servers to measure.",
      detail: "That takes two hops with readable times.",
    }
  }

  if journey.every_wait().any(wait => wait.seconds.abs() >= least_delay) {
    return Verdict {
      outcome: :clocks,
      headline: "The clocks disagree, so no delay is certain.",
      detail: clock_faults(journey.every_wait()).join(" "),
    }
  }

  reasons = blind_spots(journey)
  if not reasons.is_empty() {
    return Verdict {
      outcome: :unknown,
      headline: "The headers can't rule out a delay.",
      detail: reasons.join(" "),
    }
  }

  Verdict {
    outcome: :prompt,
    headline: "The headers show no delay.",
    detail: "Every wait that can be measured is under a minute.",
  }
}

fn clock_faults(waits: [Wait]) -> List<Text> {
  var faults = List<Text>()
  if waits.any(wait => wait.kind() == :disagreement) {
    faults.push("Time runs backward on the way, so at least one clock is wrong.")
  }

  if waits.any(wait => wait.is_too_long) { faults.push(too_long_remark) }
  faults
}

// An untimed hop in the middle hides nothing, since the wait is measured across it.
fn blind_spots(journey: Journey) -> List<Text> {
  var reasons = List<Text>()
  if journey.hops.first() is some(hop) and hop.time is not :readable(_) {
    reasons.push("The first hop, {hop.label()}, has no readable time.")
  }

  if journey.hops.last() is some(hop) and hop.time is not :readable(_) {
    reasons.push("The last hop, {hop.label()}, has no readable time.")
  }

  if not journey.stray_lines.is_empty() { reasons.push("{left_out(journey.stray_lines.size)}.") }
  reasons
}

fn blame(wait: Wait, journey: Journey) -> Text {
  claim if ends_at_border(wait, journey) { result.starts_with("That wait ended when") }

  match side_of(wait, journey) {
    :before_border => blame_before_border(wait, journey)
    :up_to_border => blame_up_to_border(wait, journey)
    :across_border =>
      "It reached your servers during that wait, but they recorded no readable time for it."
    :after_border => blame_after_border(wait, journey)
  }
}

fn side_of(wait: Wait, journey: Journey) -> Side {
  if not journey.is_verified(wait.to) { return :before_border }
  if journey.is_verified(wait.from) { return :after_border }
  if wait.to == journey.border { :up_to_border } else { :across_border }
}

fn blame_before_border(wait: Wait, journey: Journey) -> Text {
  if wait.starts_at_date() {
    "It may have sat in the sender's outbox, or the sender's clock may be wrong."
  } else if journey.verified_count() == 0 {
    "Mark your servers to see which side of them that was."
  } else {
    "That was before it reached your servers, if the unverified times are true."
  }
}

// Her side may have turned away earlier tries, so that comes first, wherever the wait began.
fn blame_up_to_border(wait: Wait, journey: Journey) -> Text {
  var blamed: Text = if journey.service_at(wait.to) is some(service) {
    "That wait ended when {service.title} accepted it. "
      + "Ask the sender whether earlier tries were turned away."
  } else {
    "That wait ended when your server accepted it. "
      + "Its log will show whether it turned away earlier tries."
  }

  if wait.starts_at_date() {
    blamed.add(" It may also have sat in the sender's outbox, or the sender's clock may be wrong.")
  }

  blamed
}

fn blame_after_border(wait: Wait, journey: Journey) -> Text {
  service = service_around(wait, journey) else return "That was after it reached your servers."
  "That was inside {service.title}."
}

// Returns the chosen service, if the wait runs only through its verified hops, timed or not.
fn service_around(wait: Wait, journey: Journey) -> Service? {
  if not journey.is_verified(wait.from) { return none }
  service = try journey.service_at(wait.to)
  is_inside = every index in wait.from..wait.to { journey.service_at(index) == service }
  if is_inside { service } else { none }
}

fn is_delay(wait: Wait) -> Bool { wait.kind() == :delay }

fn account(wait: Wait, journey: Journey) -> Text {
  from = if wait.starts_at_date() { "the sender" } else { journey.hops[wait.from].label() }
  "waited {real_length(wait)} between {from} and {journey.hops[wait.to].label()}"
}

fn real_length(wait: Wait) -> Text {
  if wait.real < wait.seconds { "at least {length(wait.real)}" } else { length(wait.real) }
}

spec fn ends_at_border(wait: Wait, journey: Journey) -> Bool {
  wait.from < wait.to and wait.to == journey.border and journey.border < journey.hops.size
}

// Such a delay is the one that the headline names.
spec fn is_sole_longest_delay(journey: Journey, wait: Wait) -> Bool {
  wait.kind() == :delay and every other in journey.every_wait() {
    other == wait or other.kind() != :delay or other.real < wait.real
  }
}

// Of two that are equally long, it's the earlier.
spec fn is_longest_own_delay(journey: Journey, index: Int) -> Bool {
  wait = journey.waits.get(index) else return false
  wait.kind() == :delay and wait.from >= journey.border and every i, other in journey.waits {
    if other.kind() == :delay and other.from >= journey.border {
      other.real < wait.real or (other.real == wait.real and index <= i)
    }
  }
}
