// Reads the time that a server wrote, and puts it on one scale whatever its zone.
import time
import zone

const digits = ascii_set("0123456789")

// An instant counts seconds since 1970 in UTC. They're whole, so that waits add up exactly.
pub type Instant = Int where time.min_millis / 1000 <= it <= time.max_millis / 1000

// `offset` is how many seconds the writer's zone is ahead of UTC.
pub data Stamp { instant: Instant, offset: Int }

pub type Reading = readable(Stamp) | missing | no_zone | garbled

pub fn Reading.stamp(self) -> Stamp? {
  if self is :readable(stamp) { stamp } else { none }
}

pub fn Reading.instant(self) -> Instant? { @stamp()?.instant }

// A time with no known zone isn't taken for UTC, since a wrong guess would invent hours of delay.
pub fn read_time(written: Str) -> Reading {
  if written.is_blank() { return :missing }
  parsed = parse(written) else return :garbled
  offset = parsed.offset else return :no_zone
  moment = parsed.moment() else return :garbled
  instant = Instant.of(moment.seconds()) else return :garbled
  :readable(Stamp { instant, offset })
}

// Some bulk mailers write "2027-01-05 10:00:00.25 +0000 UTC m=+12.5", in place of an email date.
fn parse(written: Str) -> zone.ParsedTime? {
  words = written.words().list().map(without_fraction)
  if zone.parse_email_date(words.join(" ")) is some(parsed) { return parsed }
  zone.parse_iso8601(words[..min(3, words.size)].join(" "))
}

fn without_fraction(word: Str) -> Text {
  (whole, some(rest)) = word.cut('.') else return word
  if whole.count(":") == 2 { "{whole}{rest.trim_start_chars(digits)}" } else { word }
}
