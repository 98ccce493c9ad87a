// A hop's rung is one machine's claim to have had the message at some time.
import ../desk
import ../my_servers
import ../rules/hop { Hop }
import ../rules/remarks { explain_break, explain_flaw, flaw_title, name_service }
import ../rules/trust { address_to_mark, last_break }
import ./evidence { Evidence }
import ./marking { MarkHop }
import ./rung { Rung, Written }

pub view HopRung(index: Int, hop: Hop) {
  var is_open = false
  live service = desk.journey.service_at(index)
  live is_verified = desk.journey.is_verified(index)

  <Rung
    id="hop-{index + 1}"
    tabindex="-1"
    class="hop"
    class.unverified={not @is_verified}
    time={hop.time}
  >
    view node() { "{index + 1}" }
    <div class="row">
      <h3 class="server">{hop.label()}</h3>
      if @service is some(service) {
        <span class="badge service" class.primary={@is_verified}>
          {name_service(service, @is_verified)}
        </span>
      }
      if not @is_verified { <span class="badge">"Unverified"</span> }
      if @is_verified or @service is none { <MarkHop index={index} hop={hop}/> }
    </div>
    <div class="row">
      <Written time={hop.time} text={hop.written_time}/>
      <button
        class="link"
        aria-label="Details of hop {index + 1}"
        aria-expanded={@is_open}
        on.click={@is_open = not @is_open}
      >
        if @is_open { "Hide details" } else { "Details" }
      </button>
    </div>
    if @is_open { <Evidence hop={hop}/> }
    if hop.flaw is some(flaw) {
      <p class="note flaw"><strong>{flaw_title(flaw)}</strong>{explain_flaw(flaw)}</p>
    } else if desk.journey.is_lookalike(index) {
      <Lookalike/>
    }
  </Rung>
}

view Lookalike() {
  index = last_break(desk.journey.hops, my_servers.marks) else return
  later = desk.journey.hops[index]
  outside = address_to_mark(later, my_servers.marks)

  <p class="note lookalike">
    <strong>"It has your name, but it may be forged"</strong>
    "{explain_break(index, later, outside)} "
    if outside is some(address) {
      <button class="link" on.click={my_servers.add("{address}")}>
        "I know that {address} is mine"
      </button>
    }
  </p>
}
