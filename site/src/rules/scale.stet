// Places times along the timeline's axis.
import ./stamp { Instant }

const most_steps = 5
const round_steps = [1, 2, 5, 10, 30, 60, 120, 300, 600, 900, 1800, 3600, 7200, 21_600, 43_200]

pub type Scale { start: Instant, earliest: Instant, latest: Instant }

// `seconds` counts from the first hop.
pub data Tick { seconds: Int, percent: F64 }

// The times are in the order of the journey. There's no scale unless two of them differ.
pub fn scale_for(times: [Instant]) -> Scale? {
  scale = Scale { start: try times.first(), earliest: try times.min(), latest: try times.max() }
  if scale.earliest < scale.latest { scale } else { none }
}

pub fn Scale.percent(self, instant: Int) -> F64 {
  100.0 * F64(instant - @earliest) / F64(@latest - @earliest)
}

pub fn Scale.ticks(self) -> List<Tick> {
  least = (@latest - @earliest).ceil_div(most_steps)
  step = round_steps.first_where(it => it >= least) else (least.ceil_div(86_400) * 86_400)
  var ticks = List<Tick>()
  for count in (@earliest - @start).ceil_div(step)..=(@latest - @start).floor_div(step) {
    ticks.push(Tick { seconds: count * step, percent: @percent(@start + count * step) })
  }

  ticks
}
