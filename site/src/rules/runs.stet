// A run is a stretch of a service's routine hops, which the ladder folds into one rung.
import ./journey { Journey }
import ./remarks { mismatch_title, title }
import ./services { Service }
import ./waits { Kind }

const fewest_hops = 3

// `first` and `last` are positions of hops, and `seconds` is the signed time between them.
pub data Run { key first: Size, last: Size, service: Service, seconds: Int }

pub fn Run.hop_count(self) -> Int { @last - @first + 1 }

// A wrong clock or a name that doesn't match doesn't end a run, so its rung has to own up to them.
pub fn Run.warnings(self, journey: Journey) -> List<Text> {
  kinds = journey.waits.filter(wait => @first < wait.to <= @last).map(wait => wait.kind())
  clocks = Kind.all.filter(kind => kind != :prompt and kinds.has(kind)).map(it => Text(title(it)))
  has_mismatch = any index in @first + 1..=@last { journey.handoff_to(index).is_mismatch() }
  if has_mismatch { clocks + [mismatch_title] } else { clocks }
}

pub fn find_runs(journey: Journey) -> List<Run> {
  claim every run in result { is_run(run, journey) }
  claim every i in 1..result.size { result[i - 1].last < result[i].first }
  claim misses_none(result, journey, journey.hops.size)

  delayed = Set.of(journey.every_wait().filter(wait => wait.kind() == :delay).map(wait => wait.to))
  prove every i: Int { delayed.has(i) == follows_delay(journey, i) }
  var runs = List<Run>()
  var first: Size = 0
  for last in 0..journey.hops.size {
    invariant first == last or first < last < journey.hops.size
    invariant every run in runs { is_run(run, journey) and run.last < first }
    invariant every i in 1..runs.size { runs[i - 1].last < runs[i].first }
    invariant misses_none(runs, journey, first)
    invariant every i in first + 1..=last {
      routine_service(journey, i) == routine_service(journey, first) and not delayed.has(i)
    }

    invariant if 0 < first < journey.hops.size {
      routine_service(journey, first - 1) != routine_service(journey, first) or delayed.has(first)
    }

    next = last + 1
    service = routine_service(journey, last)
    goes_on = next < journey.hops.size
      and routine_service(journey, next) == service
      and not delayed.has(next)
    if goes_on { continue }
    if service is some(it) and next - first >= fewest_hops {
      seconds = time_at(journey, last) - time_at(journey, first)
      runs.push(Run { first, last, service: it, seconds })
    }

    first = next
  }

  runs
}

// Returns the hop's chosen service, if the hop is verified and has a readable time.
fn routine_service(journey: Journey, index: Int) -> Service? {
  if not journey.is_verified(index) or journey.hops[index].time is not :readable(_) { return none }
  journey.service_at(index)
}

fn time_at(journey: Journey, index: Int) -> Int {
  journey.hops[index].time.instant() else panic("every hop in a run has a time")
}

// Says what the ladder leaves out. `opened` has the first hop of each run that's open.
pub data Folds { runs: List<Run>, opened: List<Int> }

pub fn Folds.run_at(self, index: Int) -> Run? {
  @runs.first_where(run => run.first <= index <= run.last)
}

pub fn Folds.hides_hop(self, index: Int) -> Bool {
  @run_at(index) is some(run) and not @opened.has(run.first)
}

pub fn Folds.hides_wait_before(self, index: Int) -> Bool {
  @hides_hop(index) and @run_at(index)?.first != index
}

// A run has three or more routine hops, and can't be made longer at either end.
spec fn is_run(run: Run, journey: Journey) -> Bool {
  run.last - run.first >= 2
    and is_routine(journey, run.first, run.last, run.service)
    and not is_routine(journey, run.first - 1, run.last, run.service)
    and not is_routine(journey, run.first, run.last + 1, run.service)
    and journey.hops[run.first].time is :readable(start)
    and journey.hops[run.last].time is :readable(end)
    and run.seconds == end.instant - start.instant
}

// The hops are verified, belong to one chosen service, have readable times, and have no delay
// between them.
spec fn is_routine(journey: Journey, first: Int, last: Int, service: Service) -> Bool {
  journey.border <= first <= last < journey.hops.size
    and journey.marks.has(:service(service))
    and every i in first + 1..=last { not follows_delay(journey, i) }
    and every i in first..=last {
      journey.hops[i].service() == service and journey.hops[i].time is :readable(_)
    }
}

spec fn follows_delay(journey: Journey, index: Int) -> Bool {
  (journey.date_wait is some(start) and start.to == index and start.kind() == :delay)
    or journey.waits.any(wait => wait.to == index and wait.kind() == :delay)
}

// Any three routine hops in a row are in one run, if they begin before `end`.
spec fn misses_none(runs: [Run], journey: Journey, end: Int) -> Bool {
  every start in 0..end {
    every service: Service {
      if is_routine(journey, start, start + 2, service) {
        runs.any(run => run.first <= start and start + 2 <= run.last)
      }
    }
  }
}

// Whichever runs are open, no delay or unverified hop is hidden. With all of them open, nothing is.
pub proof fn folding_loses_nothing(journey: Journey, opened: List<Int>, index: Int) {
  spec folds = Folds { runs: find_runs(journey), opened }
  claim if index < journey.border { not folds.hides_hop(index) }
  claim if journey.wait_before(index)?.kind() == :delay { not folds.hides_wait_before(index) }
  claim if folds.runs.all(run => opened.has(run.first)) {
    not folds.hides_hop(index) and not folds.hides_wait_before(index)
  }
}
