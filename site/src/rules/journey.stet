// A journey is all that can be read from one paste, given the servers that are marked.
import extra/mime
import ./handoff { Handoff, compare }
import ./headers { Field, read_headers }
import ./hop { Hop, read_hops }
import ./marks { Mark }
import ./stamp { Instant, Reading, read_time }
import ./trust { find_border }
import ./waits { Wait, are_in_step, measure, overall, senders_date }

// The sender wrote all of this. Its date isn't a hop's, so it's no part of the overall difference.
pub data Origin { subject: Text, from: Text, to: Text, written_time: Text, time: Reading }

pub data Journey {
  origin: Origin,
  hops: List<Hop>,
  // This is the first verified hop, or the number of hops if there's none.
  border: Size,
  head_start: Wait?,
  waits: List<Wait>,
  overall: Int?,
  stray_lines: List<Int>,
}

pub fn read_journey(pasted: Str, marks: [Mark]) -> Journey {
  claim climbs_the_paste(result.hops)
  claim every wait in result.waits { is_between_hops(wait, result.hops) }
  claim adds_up(result.hops, result.waits)
  claim result.waits.sum(wait => wait.seconds) == (result.overall else 0)

  headers = read_headers(pasted)
  origin = read_origin(headers.fields)
  hops = read_hops(headers)
  border = find_border(hops, marks)
  times = hops.map(hop => hop.time.instant())
  Journey {
    origin,
    hops,
    border,
    head_start: head_start(origin, times),
    waits: measure(times, border: border, sent: origin.time.instant()),
    overall: overall(times),
    stray_lines: headers.stray_lines,
  }
}

// Each hop was pasted above the one before it, so no time stamp can have changed their order.
spec fn climbs_the_paste(hops: [Hop]) -> Bool {
  every i in 1..hops.size { hops[i].field.first_line < hops[i - 1].field.first_line }
}

spec fn is_between_hops(wait: Wait, hops: [Hop]) -> Bool {
  if not (0 <= wait.from < wait.to < hops.size) { return false }
  :readable(start) = hops[wait.from].time else return false
  :readable(end) = hops[wait.to].time else return false
  wait.seconds == end.instant - start.instant
}

// When every hop has a readable time, there's a wait from each to the next, and the signed waits
// add up to the last time minus the first.
spec fn adds_up(hops: [Hop], waits: [Wait]) -> Bool {
  if hops.is_empty() or hops.any(hop => hop.time is not :readable(_)) { return true }
  :readable(first) = hops[0].time else return false
  :readable(last) = hops[hops.size - 1].time else return false
  waits.size == hops.size - 1
    and are_in_step(waits)
    and waits.sum(wait => wait.seconds) == last.instant - first.instant
}

fn read_origin(fields: [Field]) -> Origin {
  Origin {
    subject: text_of(fields, "subject"),
    from: text_of(fields, "from"),
    to: text_of(fields, "to"),
    written_time: text_of(fields, "date"),
    time: read_time(text_of(fields, "date")),
  }
}

// An encoded value can hide a line break, which would add a line of the sender's to a report.
fn text_of(fields: [Field], name: Str) -> Text {
  field = fields.first_where(it => it.name == name) else return ""
  mime.decode_header_text(field.value).words().list().join(" ")
}

// Returns the wait from the sender's date to the first hop that has a time.
fn head_start(origin: Origin, times: [Instant?]) -> Wait? {
  wait = try measure([origin.time.instant()] + times).first_where(it => it.from == 0)
  Wait { ..wait, from: senders_date, to: wait.to - 1 }
}

pub fn Journey.every_wait(self) -> List<Wait> { [@head_start].filter_map(wait => wait) + @waits }

pub fn Journey.wait_before(self, index: Int) -> Wait? {
  if @head_start?.to == index { @head_start } else { @waits.first_where(wait => wait.to == index) }
}

pub fn Journey.handoff_to(self, index: Int) -> Handoff { compare(@hops[index - 1], @hops[index]) }
