// Answers the help desk's question: where did the message wait, and whose fault was that?
import ./journey { Journey }
import ./waits { Wait, least_delay }
import ./wording { length }

pub table Outcome | postmark: Str {
  delayed         | "Delayed"
  clocks          | "Clocks differ"
  prompt          | "No delay"
  unknown         | "Not timed"
}

pub data Verdict { outcome: Outcome, headline: Text, detail: Text }

pub data Tally { real_delay: Int, disagreements: Int, mismatches: Int }

pub fn judge(journey: Journey, border: Int) -> Verdict {
  longest = journey.waits.filter(is_delay).max_by(wait => wait.real)
  if journey.head_start() is some(early)
      and is_delay(early)
      and early.real > (longest?.real else 0) {
    return Verdict {
      outcome: :delayed,
      headline: "It waited {real_length(early)} before it reached the first server.",
      detail: "It sat in the sender's outbox, or else the sender's clock is wrong.",
    }
  }

  wait = longest else return without_delay(journey)
  (from, to) = (journey.hops[wait.from].label(), journey.hops[wait.to].label())
  Verdict {
    outcome: :delayed,
    headline: "It waited {real_length(wait)} between {from} and {to}.",
    detail: blame(wait, border, journey.hops.size),
  }
}

pub fn tally(journey: Journey) -> Tally {
  waits = every_wait(journey)
  var mismatches = 0
  for index in 1..journey.hops.size {
    if journey.handoff_to(index).is_mismatch() { mismatches += 1 }
  }

  Tally {
    real_delay: journey.waits.filter(is_delay).sum(wait => wait.real),
    disagreements: waits.count(wait => wait.kind() == :disagreement),
    mismatches,
  }
}

fn without_delay(journey: Journey) -> Verdict {
  if journey.waits.is_empty() {
    return Verdict {
      outcome: :unknown,
      headline: "There's no wait between servers to measure.",
      detail: "That takes two hops with readable times.",
    }
  }

  if every_wait(journey).any(wait => wait.seconds.abs() >= least_delay) {
    return Verdict {
      outcome: :clocks,
      headline: "The clocks disagree, and show no real delay.",
      detail: "Time runs backward on the way, so at least one clock is wrong.",
    }
  }

  Verdict {
    outcome: :prompt,
    headline: "The headers show no delay.",
    detail: "Every wait that can be measured is under a minute.",
  }
}

fn blame(wait: Wait, border: Int, hop_count: Int) -> Text {
  if border == hop_count {
    return "Mark your servers to see which side of them that was."
  }

  if wait.from >= border { return "That was after it reached your servers." }
  if wait.to < border {
    return "That was before it reached your servers, if the unverified times are true."
  }

  if wait.to > border {
    return "It reached your servers during that wait, but they recorded no readable time for it."
  }

  "That wait ended when your server accepted it. Its log will show whether it turned away earlier tries."
}

fn every_wait(journey: Journey) -> List<Wait> {
  [journey.head_start()].filter_map(wait => wait) + journey.waits
}

fn is_delay(wait: Wait) -> Bool { wait.kind() == :delay }

fn real_length(wait: Wait) -> Text {
  if wait.real < wait.seconds { "at least {length(wait.real)}" } else { length(wait.real) }
}
