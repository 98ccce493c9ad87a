// The ladder's rungs, each of which is one machine's claim to have had the message at some time.
import icons { Icon }
import ../desk
import ../folding
import ../my_servers
import ../rules/hop { Hop }
import ../rules/remarks { explain_break, explain_flaw, flaw_title, name_service }
import ../rules/runs { Run }
import ../rules/stamp { Reading }
import ../rules/trust { address_to_mark, last_break }
import ../rules/wording { clock, day, length, zone_label }
import ../shown_zone
import ./evidence { Evidence }
import ./marking { MarkHop }

// The sender wrote the date, so it's unverified whichever servers are marked.
pub view OriginRung() {
  <li class="origin unverified">
    <When time={desk.journey.origin.date}/>
    <div class="rail"><span class="node"><Icon name={icons.pen_line}/></span></div>
    <div class="body">
      <div class="row"><h3>"The sender's own date"</h3><span class="badge">"Unverified"</span></div>
      <Written time={desk.journey.origin.date} text={desk.journey.origin.written_date}/>
    </div>
  </li>
}

pub view HopRung(index: Int, hop: Hop) {
  var is_open = false
  live service = desk.journey.service_at(index)
  live is_verified = desk.journey.is_verified(index)

  <li id="hop-{index + 1}" tabindex="-1" class="hop" class.unverified={not @is_verified}>
    <When time={hop.time}/>
    <div class="rail"><span class="node">"{index + 1}"</span></div>
    <div class="body">
      <div class="row">
        <h3 class="server">{hop.label()}</h3>
        if @service is some(service) {
          <span class="badge service" class.primary={@is_verified}>
            {name_service(service, @is_verified)}
          </span>
        }
        if not @is_verified { <span class="badge">"Unverified"</span> }
        if @is_verified or @service is none { <MarkHop index={index} hop={hop}/> }
      </div>
      <div class="row">
        <Written time={hop.time} text={hop.written_time}/>
        <button
          class="link"
          aria-label="Details of hop {index + 1}"
          aria-expanded={@is_open}
          on.click={@is_open = not @is_open}
        >
          if @is_open { "Hide details" } else { "Details" }
        </button>
      </div>
      if @is_open { <Evidence hop={hop}/> }
      if hop.flaw is some(flaw) {
        <p class="note flaw"><strong>{flaw_title(flaw)}</strong>{explain_flaw(flaw)}</p>
      } else if desk.journey.is_lookalike(index) {
        <Lookalike/>
      }
    </div>
  </li>
}

// Stands for a run's hops while they're folded, and heads them while they're shown.
pub view RunRung(run: Run) {
  live is_open = not folding.folds.hides_hop(run.first)

  <li class="run">
    <When time={desk.journey.hops[run.first].time}/>
    <div class="rail"><span class="node"><Icon name={icons.layers}/></span></div>
    <div class="body">
      <h3 id="run-{run.first + 1}">
        "Hops {run.first + 1} to {run.last + 1}, inside {run.service.title}"
      </h3>
      <div class="row">
        <p class="muted">"Passed through in {length(run.seconds)}"</p>
        for warning in run.warnings(desk.journey) { <span class="badge warning">{warning}</span> }
        <button
          class="link"
          aria-describedby="run-{run.first + 1}"
          aria-expanded={@is_open}
          on.click={if @is_open { folding.close(run) } else { folding.open(run) }}
        >
          if @is_open { "Hide {run.hop_count()} hops" } else { "Show {run.hop_count()} hops" }
        </button>
      </div>
    </div>
  </li>
}

view Lookalike() {
  index = last_break(desk.journey.hops, my_servers.marks) else return
  later = desk.journey.hops[index]
  outside = address_to_mark(later, my_servers.marks)

  <p class="note lookalike">
    <strong>"It has your name, but it may be forged"</strong>
    "{explain_break(index, later, outside)} "
    if outside is some(address) {
      <button class="link" on.click={my_servers.add("{address}")}>
        "I know that {address} is mine"
      </button>
    }
  </p>
}

view When(time: Reading) {
  <div class="when">
    if time.instant() is some(instant) {
      offset = shown_zone.offset_at(instant)
      <strong>{clock(instant, offset)}</strong>
      <small>{day(instant, offset)}</small>
      if shown_zone.zone == :local { <small>{zone_label(offset)}</small> }
    } else {
      <strong class="muted">"No time"</strong>
    }
  </div>
}

view Written(time: Reading, text: Str) {
  <p class="written">
    match time {
      :readable(it) => "Its clock said {clock(it.instant, it.offset)}, {zone_label(it.offset)}."
      :missing => "It recorded no time."
      :no_zone => "Its time, “{text}”, has no clear zone, so it isn't used."
      :garbled => "Its time, “{text}”, can't be read."
    }
  </p>
}
