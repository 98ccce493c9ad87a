// Measures a journey whose hops are all verified, and which has no date.
fn all_verified(times: List<Instant?>) -> List<Wait> { measure(times, border: 0, date: none) }

fn real_parts(times: List<Instant?>) -> List<Int> { all_verified(times).map(wait => wait.real) }

fn kinds(times: List<Instant?>) -> List<Kind> { all_verified(times).map(wait => wait.kind()) }

fn hours_in(seconds: Int) -> Int? { Wait { from: 0, to: 1, seconds, real: 0 }.whole_hours() }

expect kinds([0, 0, 59, 119]) == [:prompt, :prompt, :delay]
expect kinds([1, 0]) == [:disagreement]

test "there's nothing to measure without two times" {
  expect all_verified([]).is_empty() and overall([]) is none
  expect all_verified([none, 5, none]).is_empty() and overall([none, 5, none]) is none
}

test "a wait reaches across hops that have no time" {
  times: List<Instant?> = [none, 10, none, 100, none]
  expect all_verified(times) == [Wait { from: 1, to: 3, seconds: 90, real: 90 }]
  expect overall(times) == 90
}

test "a fast clock isn't a delay, even if it stamps twice" {
  expect kinds([3, 3600, 3602, 1]) == [:doubtful, :prompt, :disagreement]
}

test "a slow clock isn't a delay" { expect kinds([3600, 2, 3605]) == [:disagreement, :doubtful] }

test "the sender's date shows up a slow first clock" {
  expect measure([2, 3605], border: each(1, 2), date: 3600)
    == [Wait { from: 0, to: 1, seconds: 3603, real: 5 }]
}

test "an unverified time can dispute a wait between verified hops, but can't shorten it" {
  verified = Wait { from: 1, to: 2, seconds: 3603, real: 3603, disputed: 3598 }
  expect measure([none, 2, 3605], border: 1, date: 3600) == [verified]
  expect measure([3600, 2, 3605], border: 1, date: none).last() == verified
}

test "a delay beside a wrong clock keeps the part that all clocks allow" {
  expect real_parts([0, 9000, 8400, 9005]) == [8400, 0, 5]
}

test "a clock that's years out doesn't hide a delay elsewhere" {
  expect real_parts([1_000_000_000, 1_000_009_000, 0]) == [9000, 0]
  expect real_parts([4_000_000_000, 0, 9000]) == [0, 9000]
}

test "none of a wait is real if over 90 days of it would be, whoever timed it" {
  (limit, border) = (7_776_000, each(0, 1, 2))
  expect measure([0, limit], border: border, date: none)[0].real == limit
  expect measure_from_date(0, [limit])?.real == limit
  too_long = Wait { from: 0, to: 1, seconds: limit + 1, real: 0, is_too_long: true }
  expect measure([0, limit + 1], border: border, date: none) == [too_long]
    and too_long.kind() == :doubtful
  expect measure_from_date(0, [limit + 1]) == Wait { ..too_long, from: date_position, to: 0 }
}

test "an unverified time can't make months between verified hops believable" {
  expect measure([0, 9_000_000], border: 2, date: 8_000_000)[0].real == 1_000_000
  expect measure([0, 9_000_000], border: 0, date: 8_000_000)
    == [Wait { from: 0, to: 1, seconds: 9_000_000, real: 0, is_too_long: true }]
}

test "one wrong clock on the way never adds to the real delay" (
  gaps: List<u16>,
  pick: u8,
  error: i16,
) {
  if gaps.size < 2 { return }
  wrong = 1 + Int(pick) % (gaps.size - 1)
  var times = List<Instant?>()
  for i in 0..=gaps.size {
    times.push(
      Instant.of(gaps[..i].sum(gap => Int(gap)) + (if i == wrong { Int(error) } else { 0 }))
    )
  }

  expect real_parts(times).sum() <= gaps.sum(gap => Int(gap))
}

expect hours_in(each(7170, 7230, -7200)) == 2
expect hours_in(each(0, 7169, 7231, 90_000)) is none
