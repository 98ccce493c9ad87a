// Draws the journey as a railway graph does, with the stops down the side and time running across.
// A delay is a long run to the right, and a wrong clock makes the line double back.
import ../desk
import ../folding
import ../rules/remarks
import ../rules/scale { Scale, scale_for }
import ../rules/waits { Kind }
import ../rules/wording { signed_length }

pub view Timeline() {
  scale = scale_for(desk.journey.hops.filter_map(hop => hop.time.instant())) else return

  <section class="panel timeline">
    <header class="row"><h2>"To scale"</h2><Legend/></header>
    <div class="graph">
      for index, hop in desk.journey.hops key index {
        <button
          class="plain stop"
          class.unverified={not desk.journey.is_verified(index)}
          aria-label="Go to hop {index + 1}, {hop.label()}"
          on.click={go_to(index)}
        >
          <span><b>"{index + 1} "</b>{hop.label()}</span>
        </button>
      }
      <Plot scale={scale}/>
    </div>
  </section>
}

fn go_to(index: Int) {
  if folding.folds.run_at(index) is some(run) { folding.open(run) }
  Window.focus("hop-{index + 1}")
}

view Legend() {
  <ul class="legend end">
    for kind in Kind.all if desk.journey.waits.any(wait => wait.kind() == kind) {
      <li class="kind-{kind.name}">{remarks.title(kind)}</li>
    }
    if not desk.journey.is_verified(0) { <li class="shading">"Unverified"</li> }
  </ul>
}

view Plot(scale: Scale) {
  <svg role="img" aria-label="The waits drawn to scale. The ladder below has the same figures.">
    for tick in scale.ticks() key tick.seconds {
      x = "{tick.percent.to_fixed(1)}%"
      <line class="tick" x1={x} x2={x} y1="0" y2="100%"/>
      <text x={x} y="100%" dy="18">{signed_length(tick.seconds)}</text>
    }
    for wait in desk.journey.waits key wait.to {
      (x1, y1) = point(wait.from, scale) else continue
      (x2, y2) = point(wait.to, scale) else continue
      <line class="leg kind-{wait.kind().name}" x1={x1} y1={y1} x2={x2} y2={y2}/>
    }
    for index in 0..desk.journey.hops.size {
      (x, y) = point(index, scale) else continue
      <circle class.hollow={not desk.journey.is_verified(index)} cx={x} cy={y} r="5"/>
    }
  </svg>
}

// Returns a hop's place in percentages, so that the plot fits any width.
fn point(index: Int, scale: Scale) -> (Text, Text)? {
  x = scale.percent(try desk.journey.hops[index].time.instant())
  y = 100.0 * (F64(index) + 0.5) / F64(desk.journey.hops.size)
  ("{x.to_fixed(1)}%", "{y.to_fixed(1)}%")
}
