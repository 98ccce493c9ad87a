// Writes lengths of time and times of day. Nothing is rounded, so that what's shown adds up too.
import zone
import ./stamp { Instant }

const units: List<(Int, Text)> = [(86_400, "d"), (3600, "h"), (60, "m"), (1, "s")]

pub fn length(seconds: Int) -> Text {
  if seconds == 0 { return "0s" }
  var parts = List<Text>(), left = seconds.abs()
  for (size, symbol) in units {
    if left >= size { parts.push("{left / size}{symbol}") }
    left %= size
  }

  if seconds < 0 { "−{parts.join(" ")}" } else { parts.join(" ") }
}

pub fn signed_length(seconds: Int) -> Text {
  if seconds > 0 { "+{length(seconds)}" } else { length(seconds) }
}

pub fn clock(instant: Instant, offset: Int) -> Text { format("%H:%M:%S", instant, offset) }

pub fn day(instant: Instant, offset: Int) -> Text { format("%-d %b %Y", instant, offset) }

pub fn zone_label(offset: Int) -> Text {
  if offset == 0 { return "UTC" }
  (hours, minutes) = (offset.abs() / 3600, offset.abs() / 60 % 60)
  whole = if offset < 0 { "UTC−{hours}" } else { "UTC+{hours}" }
  if minutes == 0 { whole } else { "{whole}:{minutes.zero_pad(2)}" }
}

fn format(pattern: Str, instant: Instant, offset: Int) -> Text {
  zone.format(pattern, Moment.from_seconds(instant + offset))
}
