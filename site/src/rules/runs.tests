import ./fixtures {
  google, journey_of, later_microsoft_lines, microsoft, microsoft_lines, paste_of,
}
import ./wording { clock }

// Gives the numbers of each run's first and last hops, and its seconds.
fn runs_in(pasted: Str, typed: List<Text>) -> List<(Int, Int, Int)> {
  find_runs(journey_of(pasted, typed)).map(run => (run.first + 1, run.last + 1, run.seconds))
}

expect runs_in("", [microsoft]) == []
expect runs_in(paste_of(microsoft_lines), [microsoft]) == [(2, 5, 4)]

test "a run may take over a minute, but a wait of a minute ends it" {
  pasted = paste_of(microsoft_lines)
  expect runs_in(pasted.replace("17:04:11", "17:05:08"), [microsoft]) == [(2, 5, 61)]
  expect runs_in(pasted.replace("17:04:11", "17:05:09"), [microsoft]) == [(2, 4, 2)]
}

test "a delay parts two runs, and two hops are too few for one" {
  lines = microsoft_lines + later_microsoft_lines
  expect runs_in(paste_of(lines), [microsoft]) == [(2, 5, 4), (6, 8, 0)]
  expect runs_in(paste_of(lines[..7]), [microsoft]) == [(2, 5, 4)]
}

test "a hop with no readable time is in no run" {
  pasted = paste_of(microsoft_lines)
  expect runs_in(pasted.replace("5 Jan 2027 17:04:11 +0000", "soon"), [microsoft]) == [(2, 4, 2)]
  expect runs_in(pasted.replace("5 Jan 2027 17:04:08 +0000", "soon"), [microsoft]) == []
}

test "a wrong clock isn't a delay, so it doesn't end a run" {
  pasted = paste_of(microsoft_lines)
  expect runs_in(pasted.replace("17:04:08", "18:04:08").replace("17:04:09", "17:04:07"), [
    microsoft,
  ]) == [(2, 5, 4)]
  expect runs_in(pasted.replace("17:04:11", "17:04:04"), [microsoft]) == [(2, 5, -3)]
}

test "verified hops of a service that isn't chosen are no run" {
  journey = journey_of(paste_of(microsoft_lines), ["outlook.com", "2603:1080::/25"])
  expect journey.border == 1 and find_runs(journey) == []
}

test "a run warns of the clocks and names between its hops, and not of those on either side" {
  (from, to, expected) = each(
    ("17:04:11", "17:04:04", "Clocks disagree"),
    ("17:04:08", "18:04:08", "Probably a clock, Clocks disagree"),
    ("from in1.prod.outlook.com", "from in1.other.example", "Names don't match"),
    (
      "from mb1.prod.outlook.com (2603:10a6:20b::13)",
      "from x.example (2603:10a6::1)",
      "Names don't match",
    ),
    ("08:02:07", "18:02:07", ""),
    ("from out.sender.example", "from out.other.example", ""),
    ("17:04:12", "17:04:10", ""),
    ("from mb2.prod.outlook.com", "from mb2.other.example", ""),
  )
  last = "from mb2.prod.outlook.com (10.0.0.1) by box.ours.example; 17:04:12"
  journey = journey_of(paste_of(microsoft_lines + [last]).replace(from, to), [microsoft])
  expect find_runs(journey).map(run => run.warnings(journey).join(", ")) == [expected]
}

table Server | host: Str          | service: Str {
  outlook    | "mb.outlook.com"   | microsoft
  office     | "mb.office365.com" | microsoft
  gmail      | "mb.google.com"    | google
  ours       | "box.ours.example" | ""
}

table Pace | seconds: Int {
  still    | 0
  brief    | 59
  slow     | 60
  backward | -70
}

// Runs need several like hops in a row, so a journey is drawn as stretches of them.
type Count = Int where 1 <= it <= 4
type Fault = sound | untimed | from_stranger
type Stretch { server: Server, count: Count, pace: Pace, fault: Fault }

fn lines_of(stretches: [Stretch]) -> Text {
  var pasted = "", now = 36_000
  for stretch in stretches {
    now += stretch.pace.seconds
    for i in 0..stretch.count {
      address = if i == 0 and stretch.fault == :from_stranger { "192.0.2.1" } else { "10.0.0.1" }
      time = if i == 0 and stretch.fault == :untimed { "soon" } else { clock(now, 0) }
      line = "Received: from a ({address}) by {stretch.server.host}; 5 Jan 2027 {time} +0000"
      pasted = "{line}\n{pasted}"
    }
  }

  pasted
}

test "the runs are the stretches that fit, and that lie in no longer one that does" (
  stretches: [Stretch; 4],
) {
  choices: List<List<Text>> = [[microsoft], [google], [microsoft, google]]
  for chosen in choices {
    journey = journey_of(lines_of(stretches), chosen + ["ours.example"])
    services = stretches.flat_map(it => List.filled(it.count, Text(it.server.service)))
    times = journey.hops.map(hop => hop.time.instant())
    var fitting = List<(Int, Int, Text, Int)>()
    for first in journey.border..times.size {
      for last in first + 2..times.size {
        (some(start), some(end)) = (times[first], times[last]) else continue
        fits = chosen.has(services[first])
          and services[first..=last].all(service => service == services[first])
          and times[first..=last].all(time => time is not none)
          and not journey.waits.any(it => first <= it.from and it.to <= last and it.real >= 60)
        if fits { fitting.push((first, last, services[first], end - start)) }
      }
    }

    expect find_runs(journey)
        .map(it => (Int(it.first), Int(it.last), Text(it.service.title), it.seconds))
      == fitting.filter(a => not fitting.any(b => b != a and b.0 <= a.0 and a.1 <= b.1))
  }
}
