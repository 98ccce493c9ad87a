// A journey is all that can be read from one paste, given the servers that are marked.
import extra/mime
import ./fields { Field }
import ./handoff { Handoff, compare }
import ./headers { read_headers }
import ./hop { Hop, climbs_the_paste, has_own_time, read_hops }
import ./marks { Mark, chosen_service, looks_like_ours }
import ./possible_senders { misses_no_address }
import ./safe_text { safe_to_show }
import ./services { Service }
import ./stamp { Reading, read_time }
import ./trust { find_border, is_chosen_entrance, is_from_own_server, is_from_stranger }
import ./waits {
  Wait, are_in_step, counts_in_full, date_position, is_weighed, measure, measure_from_date, overall,
  run_forward,
}

// The sender wrote all of this. Its date isn't a hop's, so it's no part of the overall difference.
pub data Origin {
  subject: Text,
  from: Text,
  to: Text,
  message_id: Text,
  written_date: Text,
  date: Reading,
}

pub data Journey {
  origin: Origin,
  hops: List<Hop>,
  marks: List<Mark>,
  // This is the first verified hop, or the number of hops if there's none.
  border: Size,
  // This runs from the sender's date to the first hop that has a time.
  date_wait: Wait?,
  waits: List<Wait>,
  overall: Int?,
  stray_lines: List<Int>,
}

pub fn read_journey(pasted: Str, marks: [Mark]) -> Journey {
  spec fields = read_headers(pasted).fields
  spec received = fields.filter(field => field.name == "received")
  claim result.hops.size == received.size
  claim every i, hop in result.hops { hop.field == received[received.size - 1 - i] }
  claim climbs_the_paste(result.hops)
  claim every hop in result.hops { has_own_time(hop) }

  claim every wait in result.waits { is_between_hops(wait, result.hops) }
  claim result.waits.size == max(0, result.hops.count(hop => hop.time is :readable(_)) - 1)
  claim every i in 1..result.waits.size { result.waits[i].from == result.waits[i - 1].to }
  claim adds_up(result.hops, result.waits)
  claim result.waits.sum(wait => wait.seconds) == (result.overall else 0)
  claim (result.overall is none) == result.waits.is_empty()
  claim is_date_wait(result.date_wait, result.origin.date, result.hops)

  claim result.border == find_border(result.hops, marks)
  claim every hop in result.hops {
    misses_no_address(hop.field.value.lower_ascii(), hop.possible_senders)
  }

  claim every i, hop in result.hops {
    if is_from_stranger(hop, marks) { result.border >= i }
  }

  claim every i, hop in result.hops {
    if is_chosen_entrance(hop, marks) and result.border < i { is_from_own_server(hop, marks) }
  }

  // A line that was left out may be the one that names a stranger, so none below it is verified.
  claim every line in result.stray_lines {
    every i in result.border..result.hops.size { result.hops[i].field.first_line <= line }
  }

  spec hop_times = result.hops.map(hop => hop.time.instant())
  claim every wait in result.waits {
    is_weighed(wait, hop_times, result.border, result.origin.date.instant())
  }

  // Whatever a sender writes, it can't hide a delay between verified hops whose clocks agree.
  claim if run_forward(hop_times, result.border) {
    every wait in result.waits {
      if wait.from >= result.border { counts_in_full(wait) }
    }
  }

  // No clock, however wrong, can make a delay of more than 90 days.
  claim (result.date_wait?.real else 0) <= 90 * 86_400
  claim every wait in result.waits { wait.real <= 90 * 86_400 }

  headers = read_headers(pasted)
  origin = read_origin(headers.fields)
  hops = read_hops(headers)
  border = find_border(hops, marks)
  times = hops.map(hop => hop.time.instant())
  proof same_count(hops)

  // The first time is that of the first timed hop, which keeps the proof of the date's wait quick.
  prove times.find_where(time => time is not none)
    == hops.find_where(hop => hop.time is :readable(_))
  prove is_date_wait(measure_from_date(origin.date.instant(), times), origin.date, hops)
  Journey {
    origin,
    hops,
    marks,
    border,
    date_wait: measure_from_date(origin.date.instant(), times),
    waits: measure(times, border, origin.date.instant()),
    overall: overall(times),
    stray_lines: headers.stray_lines,
  }
}

spec fn is_between_hops(wait: Wait, hops: [Hop]) -> Bool {
  if not (0 <= wait.from < wait.to < hops.size) { return false }
  :readable(start) = hops[wait.from].time else return false
  :readable(end) = hops[wait.to].time else return false
  wait.seconds == end.instant - start.instant and 0 <= wait.real <= max(0, wait.seconds)
}

// There's a wait from the sender's date to the first hop that has a time, just when there are both.
spec fn is_date_wait(found: Wait?, date: Reading, hops: [Hop]) -> Bool {
  :readable(start) = date else return found is none
  first = hops.find_where(hop => hop.time is :readable(_)) else return found is none
  :readable(end) = hops[first].time else return false
  found is some(wait)
    and wait.from == date_position
    and wait.to == first
    and wait.seconds == end.instant - start.instant
    and 0 <= wait.real <= max(0, wait.seconds)
}

// When every hop has a readable time, there's a wait from each to the next, and the signed waits
// add up to the last time minus the first.
spec fn adds_up(hops: [Hop], waits: [Wait]) -> Bool {
  if hops.is_empty() or hops.any(hop => hop.time is not :readable(_)) { return true }
  :readable(first) = hops[0].time else return false
  :readable(last) = hops[hops.size - 1].time else return false
  waits.size == hops.size - 1
    and are_in_step(waits)
    and waits.sum(wait => wait.seconds) == last.instant - first.instant
}

proof fn same_count(hops: [Hop]) {
  claim hops.map(hop => hop.time.instant()).count(time => time is not none)
    == hops.count(hop => hop.time is :readable(_))

  if hops.size > 0 { same_count(hops[..hops.size - 1]) }
}

fn read_origin(fields: [Field]) -> Origin {
  Origin {
    subject: text_of(fields, "subject"),
    from: text_of(fields, "from"),
    to: text_of(fields, "to"),
    // Mail is traced by the id as it was written, so it isn't decoded.
    message_id: fields.first_where(it => it.name == "message-id")?.value else "",
    written_date: text_of(fields, "date"),
    date: read_time(text_of(fields, "date")),
  }
}

// An encoded value can hide any character.
fn text_of(fields: [Field], name: Str) -> Text {
  field = fields.first_where(it => it.name == name) else return ""
  safe_to_show(mime.decode_header_text(field.value))
}

// The sender's date comes before every hop, so its position is never verified.
pub fn Journey.is_verified(self, position: Int) -> Bool { position >= @border }

pub fn Journey.verified_count(self) -> Int { @hops.size - @border }

pub fn Journey.every_wait(self) -> List<Wait> { [@date_wait].filter_map(wait => wait) + @waits }

pub fn Journey.wait_before(self, index: Int) -> Wait? {
  if @date_wait?.to == index { @date_wait } else { @waits.first_where(wait => wait.to == index) }
}

pub fn Journey.handoff_to(self, index: Int) -> Handoff { compare(@hops[index - 1], @hops[index]) }

// Returns the hop's service if that's chosen, whether or not the hop is verified.
pub fn Journey.service_at(self, index: Int) -> Service? { chosen_service(@hops[index], @marks) }

// Says whether an unverified hop bears one of the technician's names. A service's names don't
// count, since its other customers' honest mail has them too.
pub fn Journey.is_lookalike(self, index: Int) -> Bool {
  not @is_verified(index) and looks_like_ours(@hops[index], @marks) and @service_at(index) is none
}
