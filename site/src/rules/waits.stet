// Measures the waits between hops, and tells real delays from clocks that disagree. Throughout,
// `times` has each hop's time in the order of the journey, or none where it can't be read.
// `date` is the time in the Date header, which the sender wrote.
import ./stamp { Instant }

// A wait counts as a delay from this many seconds.
pub const least_delay = 60

// No queue keeps a message for more seconds than this, so a longer wait is a wrong clock.
pub const longest_believable_wait = 90 * 86_400

// Clocks that are merely neglected are seldom more seconds apart than this.
const ordinary_drift = 300

// This stands for the sender's date, where the position of a hop is expected.
pub const date_position = -1

// A wait runs from one hop that has a time to the next. `real` is how many of its seconds no other
// clock contradicts. Between verified hops only verified clocks count, or a sender could hide a
// delay there, and `disputed` is how many of the real seconds an unverified clock contradicts.
pub data Wait {
  from: Int,
  to: Int,
  seconds: Int,
  real: Int,
  disputed: Int = 0,
  // What no clock contradicts is too long to believe, so none of it is real.
  is_too_long: Bool = false,
}

pub type Kind = prompt | delay | doubtful | disagreement

pub fn Wait.starts_at_date(self) -> Bool { @from == date_position }

pub fn Wait.kind(self) -> Kind {
  claim (result == :disagreement) == (@seconds < 0)
  claim (result == :delay) == (@seconds >= 0 and @real >= 60)
  claim (result == :prompt) == (0 <= @seconds < 60 and @real < 60)

  if @seconds < 0 { return :disagreement }
  if @real >= least_delay { return :delay }
  if @seconds >= least_delay { :doubtful } else { :prompt }
}

// None of these waits starts at `date`, but it can show that the first clock is slow.
// `border` is the first verified hop.
pub fn measure(times: [Instant?], border: Size, date: Instant?) -> List<Wait> {
  claim every wait in result { is_measured(wait, times) }
  claim every wait in result { is_weighed(wait, times, border, date) }
  claim if run_forward(times, border) {
    every wait in result {
      if wait.from >= border { counts_in_full(wait) }
    }
  }

  claim result.sum(wait => wait.seconds) == (overall(times) else 0)
  claim (overall(times) is none) == result.is_empty()

  // The waits run end to end from the first time, and miss none.
  claim result.size == max(0, times.count(time => time is not none) - 1)
  claim if result.first() is some(wait) { wait.from == times.find_where(time => time is not none) }
  claim every i in 1..result.size { result[i].from == result[i - 1].to }
  claim if are_readable(times) {
    result.size == max(0, times.size - 1) and are_in_step(result)
  }

  var waits = List<Wait>()
  var previous: (Size, Instant)? = none
  for to, time in times {
    invariant previous?.0 == times[..to].find_last_where(it => it is not none)
    invariant if previous is some((from, start)) {
      times[from] == start and waits.sum(wait => wait.seconds) == start - first_time(times)
    } else {
      waits.is_empty()
    }

    invariant waits.size == max(0, times[..to].count(it => it is not none) - 1)
    invariant if waits.last() is some(last) { previous?.0 == last.to }
    invariant if previous is some((from, _)) {
      (waits.first()?.from else from) == times.find_where(it => it is not none)
    }

    // If no time is missing, each hop so far has a wait to the next.
    invariant if are_readable(times) { waits.size == max(0, to - 1) and are_in_step(waits) }

    end = time else continue
    if previous is some((from, start)) {
      later = times[to + 1..]
      agreed = uncontradicted(start, end, [date] + times[..from], later)
      real = if from < border {
        agreed
      } else {
        uncontradicted(start, end, times[border..from], later)
      }

      waits.push(believed(Wait { from, to, seconds: end - start, real, disputed: real - agreed }))
    }

    previous = (to, end)
  }

  waits
}

// Returns the wait from the sender's date to the first hop that has a time.
pub fn measure_from_date(date: Instant?, times: [Instant?]) -> Wait? {
  claim if result is some(wait) and date is some(start) {
    times[wait.to] is some(end) and has_real_part(wait, start, end, [], times[wait.to + 1..])
  }

  start = try date
  to = try times.find_where(time => time is not none)
  end = try times[to]
  real = uncontradicted(start, end, [], times[to + 1..])
  believed(Wait { from: date_position, to, seconds: end - start, real })
}

fn believed(wait: Wait) -> Wait {
  if wait.real <= longest_believable_wait { return wait }
  Wait { ..wait, real: 0, disputed: 0, is_too_long: true }
}

// Returns the last readable time minus the first, or none if there aren't two.
pub fn overall(times: [Instant?]) -> Int? {
  first = try times.find_where(time => time is not none)
  last = try times.find_last_where(time => time is not none)
  if first == last { none } else { (try times[last]) - (try times[first]) }
}

// A clock that runs fast stretches the wait before it, and then later hops have times inside that
// wait. One that runs slow does the same to the wait after it, with earlier hops. What's left is
// the stretch in which all of them agree that the message was on its way. A time that's far outside
// the wait, such as 1970, says nothing about it.
fn uncontradicted(start: Instant, end: Instant, earlier: [Instant?], later: [Instant?]) -> Int {
  claim 0 <= result <= max(0, end - start)
  spec earlier_agree = every time in earlier { (time else start) <= start }
  spec later_agree = every time in later { (time else end) >= end }
  claim if earlier_agree and later_agree { result == max(0, end - start) }
  claim is_real(result, start, end, earlier, later)

  var left = start, arrived = end
  for i, time in earlier {
    // `left` is the latest time so far that isn't too far out to count.
    invariant is_departure(left, start, end, earlier[..i])

    if time is some(seen) and seen <= end + ordinary_drift { left = max(left, seen) }
  }

  for i, time in later {
    // This mirrors the loop above, from the other end of the wait.
    invariant is_arrival(arrived, start, end, later[..i])

    if time is some(seen) and seen >= start - ordinary_drift { arrived = min(arrived, seen) }
  }

  max(0, arrived - left)
}

// A server with the right time and the wrong zone is out by a whole number of hours.
pub fn Wait.whole_hours(self) -> Int? {
  hours = (@seconds.abs() + 1800) / 3600
  if 1 <= hours <= 24 and (@seconds.abs() - hours * 3600).abs() <= 30 { hours } else { none }
}

spec fn are_readable(times: [Instant?]) -> Bool {
  every time in times { time is not none }
}

spec fn first_time(times: [Instant?]) -> Int {
  first = times.find_where(time => time is not none) else return 0
  times[first] else 0
}

pub spec fn are_in_step(waits: [Wait]) -> Bool {
  every i, wait in waits { wait.from == i and wait.to == i + 1 }
}

pub spec fn run_forward(times: [Instant?], first: Size) -> Bool {
  every later in first..times.size {
    every i in first..later {
      if times[i] is some(start) and times[later] is some(end) { start <= end }
    }
  }
}

spec fn is_measured(wait: Wait, times: [Instant?]) -> Bool {
  0 <= wait.from < wait.to < times.size
    and times[wait.from] is some(start)
    and times[wait.to] is some(end)
    and wait.seconds == end - start
    and 0 <= wait.real <= max(0, wait.seconds)
    and every between in wait.from + 1..wait.to { times[between] is none }
}

// The real part of a wait between verified hops comes from verified times alone. That of any other
// wait comes from all the times.
pub spec fn is_weighed(wait: Wait, times: [Instant?], border: Size, date: Instant?) -> Bool {
  if not (0 <= wait.from < wait.to < times.size) { return false }
  (some(start), some(end)) = (times[wait.from], times[wait.to]) else return false
  later = times[wait.to + 1..]
  earlier = [date] + times[..wait.from]
  if wait.from < border {
    return wait.disputed == 0 and has_real_part(wait, start, end, earlier, later)
  }

  has_real_part(wait, start, end, times[border..wait.from], later)
    and (wait.is_too_long or is_real(wait.real - wait.disputed, start, end, earlier, later))
}

// A wait is too long just when more than 90 days of it would be real, and then none of it is.
spec fn has_real_part(
  wait: Wait,
  start: Int,
  end: Int,
  earlier: [Instant?],
  later: [Instant?],
) -> Bool {
  if not wait.is_too_long {
    return wait.real <= 90 * 86_400 and is_real(wait.real, start, end, earlier, later)
  }

  wait.real == 0 and wait.disputed == 0 and any part: Int {
    part > 90 * 86_400 and is_real(part, start, end, earlier, later)
  }
}

// All of a wait is real, unless it's over 90 days.
pub spec fn counts_in_full(wait: Wait) -> Bool {
  wait.real == (if wait.seconds <= 90 * 86_400 { wait.seconds } else { 0 })
}

// What's real runs from the latest time before the wait to the earliest time after it. A time
// that's more than five minutes past the wait's other end doesn't count.
spec fn is_real(real: Int, start: Int, end: Int, earlier: [Instant?], later: [Instant?]) -> Bool {
  opaque

  any left: Instant {
    is_departure(left, start, end, earlier) and any arrived: Instant {
      is_arrival(arrived, start, end, later) and real == max(0, arrived - left)
    }
  }
}

spec fn is_departure(left: Instant, start: Int, end: Int, earlier: [Instant?]) -> Bool {
  (left == start or (start < left <= end + 300 and earlier.has(left))) and every time in earlier {
    if time is some(seen) { seen <= left or seen > end + 300 }
  }
}

spec fn is_arrival(arrived: Instant, start: Int, end: Int, later: [Instant?]) -> Bool {
  (arrived == end or (start - 300 <= arrived < end and later.has(arrived)))
    and every time in later {
      if time is some(seen) { seen >= arrived or seen < start - 300 }
    }
}
