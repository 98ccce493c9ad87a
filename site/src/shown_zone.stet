// The time zone that every hop's time is converted to.
import locale
import ./rules/stamp { Instant }

pub table Zone | label: Str {
  utc          | "UTC"
  local        | "My time zone"
}

pub var zone = Zone.utc

pub fn choose(choice: Zone) { @zone = choice }

// This is asked for each instant, since a journey can cross a change to summer time.
pub fn offset_at(instant: Instant) -> Int {
  match @zone {
    :utc => 0
    :local => locale.utc_offset(Moment.from_seconds(instant))?.seconds() else 0
  }
}
