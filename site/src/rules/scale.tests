expect scale_for([]) is none and scale_for([7, 7]) is none

test "ticks count from the first hop, even when a later clock is behind it" {
  ticks = scale_for([150, 0, 200])?.ticks() else []
  expect ticks.map(tick => (tick.seconds, tick.percent)) == [(-120, 15.0), (-60, 45.0), (0, 75.0)]
}

test "there are a few ticks, and all are on the axis" (times: List<Instant>) {
  scale = scale_for(times) else return
  expect 1 <= scale.ticks().size <= 6
  expect scale.ticks().all(tick => 0.0 <= tick.percent <= 100.0)
}
