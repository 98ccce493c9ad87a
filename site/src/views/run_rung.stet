// A run's rung stands for its hops while they're folded, and heads them while they're shown.
import icons { Icon }
import ../desk
import ../folding
import ../rules/runs { Run }
import ../rules/wording { length }
import ./rung { Rung }

pub view RunRung(run: Run) {
  live is_open = not folding.folds.hides_hop(run.first)

  <Rung class="run" time={desk.journey.hops[run.first].time}>
    view node() { <Icon name={icons.layers}/> }
    <h3 id="run-{run.first + 1}">
      "Hops {run.first + 1} to {run.last + 1}, inside {run.service.title}"
    </h3>
    <div class="row">
      <p class="muted">"Passed through in {length(run.seconds)}"</p>
      for warning in run.warnings(desk.journey) { <span class="badge warning">{warning}</span> }
      <button
        class="link"
        aria-describedby="run-{run.first + 1}"
        aria-expanded={@is_open}
        on.click={if @is_open { folding.close(run) } else { folding.open(run) }}
      >
        if @is_open { "Hide {run.hop_count()} hops" } else { "Show {run.hop_count()} hops" }
      </button>
    </div>
  </Rung>
}
