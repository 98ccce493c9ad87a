// A run is a stretch of a service's routine hops, which the ladder folds into one rung.
import ./journey { Journey }
import ./remarks { title }
import ./services { Service }
import ./waits { Kind }

const fewest_hops = 3

// `first` and `last` are positions of hops, and `seconds` is the signed time between them.
pub data Run { key first: Size, last: Size, service: Service, seconds: Int }

pub fn Run.hop_count(self) -> Int { @last - @first + 1 }

// A wrong clock or a name that doesn't match doesn't end a run, so its rung has to own up to them.
pub fn Run.warnings(self, journey: Journey) -> List<Text> {
  kinds = journey.waits.filter(wait => @first < wait.to <= @last).map(wait => wait.kind())
  clocks = Kind.all.filter(kind => kind != :prompt and kinds.has(kind)).map(it => Text(title(it)))
  has_mismatch = any index in @first + 1..=@last { journey.handoff_to(index).is_mismatch() }
  if has_mismatch { clocks + ["Names don't match"] } else { clocks }
}

pub fn find_runs(journey: Journey) -> List<Run> {
  delayed = Set.of(journey.every_wait().filter(wait => wait.kind() == :delay).map(wait => wait.to))
  var runs = List<Run>()
  var first: Size = 0
  for last in 0..journey.hops.size {
    next = last + 1
    service = routine_service(journey, last)
    goes_on = next < journey.hops.size
      and routine_service(journey, next) == service
      and not delayed.has(next)
    if goes_on { continue }
    if service is some(it) and next - first >= fewest_hops {
      seconds = time_at(journey, last) - time_at(journey, first)
      runs.push(Run { first, last, service: it, seconds })
    }

    first = next
  }

  runs
}

// Returns the hop's chosen service, if the hop is verified and has a readable time.
fn routine_service(journey: Journey, index: Int) -> Service? {
  if index < journey.border or journey.hops[index].time is not :readable(_) { return none }
  journey.service_at(index)
}

fn time_at(journey: Journey, index: Int) -> Int {
  journey.hops[index].time.instant() else panic("every hop in a run has a time")
}

// Says what the ladder leaves out. `opened` has the first hop of each run that's open.
pub data Folds { runs: List<Run>, opened: List<Int> }

pub fn Folds.run_at(self, index: Int) -> Run? {
  @runs.first_where(run => run.first <= index <= run.last)
}

pub fn Folds.hides_hop(self, index: Int) -> Bool {
  @run_at(index) is some(run) and not @opened.has(run.first)
}

pub fn Folds.hides_wait_before(self, index: Int) -> Bool {
  @hides_hop(index) and @run_at(index)?.first != index
}
